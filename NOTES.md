# Notes

## Open questions about the spec
None.

## Rules that must always hold
1. A crew's route for a day never has it in two places: the appointments don't overlap, and each
   starts no earlier than the previous one's projected finish plus the travel between them.
2. A push never moves an appointment earlier than its planned start.
3. A push never reorders a crew's route, and nothing loses an appointment or gives it to two crews.
4. An appointment is flagged exactly when its projected start is after its window closes.
5. A customer whose start moves is told, apart from the slips by the clock that are held back as
   below, and an older estimate never arrives after a newer one.
6. The dispatcher's screen ends up showing every change to the day.
7. A crew sees and taps only its own appointments, and only a dispatcher plans them.
8. A crew between jobs is never expected at its next address sooner than it could travel there after
   being sent.
9. A waiting customer whose note was rejected is marked on the dispatcher's screen until a note is
   accepted or their email address is changed. So is one whose note is overdue.
10. A change of time zone never double-books a crew.
11. No change to a travel time loses an appointment or changes what was booked.
12. Taking an offer never flags a customer, or makes one who ends up flagged any later.
13. Looking at offers changes nothing, and an offer that's taken in the same minute, with no other
    change, gives exactly the starts that it showed.
14. A trade moves both jobs or neither, even in a crash.
15. A job is never saved as finishing before it was started, or in the future.
16. Once a finish is saved, its time never changes.
17. A finish without `at` gives the same board and the same mail as it did before there was an
    `at`: the job ends, and the crew sets off for its next address, at the present minute.
18. A route that's wrong by the clock is put right or shown as out of date.
19. After a reset, neither a replaced password nor an earlier session works.

## Other rules
- Times are whole minutes. A tap counts as the minute that it's in, and so does a finish's `at`. A
  booking with seconds is refused.
- A planned start has to be inside its window, and the window and the planned job inside one local
  day. A new or changed window can't have closed already.
- A day that's over keeps its midnights after a change of time zone. An edit of one of its jobs goes
  by the new zone, so it may move the job to another date, or be refused as `outside_day`.
- A route goes in order of planned start, and ties in order of booking. Nothing is put ahead of a
  job that has begun.
- A job that's still going after its expected finish pushes the rest each minute, and so does a crew
  that hasn't started a job that's due.
- An early start is accepted and shown as it was tapped, but the schedule counts the job from no
  earlier than its planned start, or the last job's finish plus the travel.
- An early finish brings the later jobs forward again, as far as their planned starts.
- A crew is between jobs when it has finished a job on that route, and has none in progress there.
  It's sent when a booking, a swap, a trade, a cancellation, a rescheduling or a changed address
  then leaves it a different address to go to next, or one where it had none. While that job is
  waiting, it starts no earlier than that change's minute plus its travel time. Once the crew taps
  start, the time of the sending no longer counts.
- A crew that finishes with `at` has been between jobs since then. So a change of its next address
  after `at` has sent it, even though the job was still shown as in progress, and the journey counts
  from that change. That isn't known of a change that an older release saved during the job, so then
  the journey counts from `at`.
- If the clock has been set back to before a job's `started_at`, its finish is refused as
  `bad_finish_time` until the clock has caught up, even without `at`.
- The clock, a restart and a change that leaves the next address alone don't begin the journey
  again, even if another job is now next at that address. A changed travel time counts from the same
  minute. A route that was saved with no time of sending keeps its times until its crew is sent.
- A crew doesn't accept a swap in the service. The offer is made by phone, and the dispatcher then
  moves the appointment.
- A job that started after its window stays flagged. An edit of a job's `crew` may leave a job late,
  but taking an offer has to be safe.
- An offer is measured against the starts that are projected at this minute, even if the clock's
  push has yet to reach the board. A day that's over has no offers, since its windows have closed.
- The job that comes back in a trade is one of the other appointments. So it's in `shifts` and
  `delay_minutes` if its start changes, among the first crew's, and it may stay flagged.
- A maybe that travels a missing pair in both directions lists it once, as it's first traveled.
- Taking an offer is one edit. Customers are mailed only of how both routes end up, and
  `note_rejected` stays with its appointment.
- A repeated tap keeps the first one's time, moves nothing and mails nobody.
- A finish's body is read only if the job is in progress, so a repeat, a 404 or a `not_started` is
  answered as such even if the body is malformed. Fields other than `at` are ignored.
- A crew can't start a job before that job's day, or while it has one in progress on another day.
- The clock's last push of a day is at midnight, or at the next start if the server was down then.
  No note is sent for a day that's over, though a new tap or an edit still moves it.
- The dispatcher enters a travel time for each pair of addresses, and it's the same both ways. An
  edit that needs one that's missing is refused.
- Addresses match only if they're spelled the same. Two jobs at one address need no travel time, and
  a day's first job has none.
- A changed travel time applies to the jobs that haven't begun, on every day that isn't over.
- A move by a tap or by the dispatcher is mailed at once, however small. A start that slips by the
  minute is mailed each time it has slipped 15 minutes, and when it leaves the window. After that
  the customer is the dispatcher's to call, and gets the next note at the next tap or edit.
- A customer whose planned start is changed is mailed if the projected start then differs from it,
  even if that's the estimate that they last heard.
- A booking isn't mailed unless it's pushed, since the customer knows the planned start. A corrected
  email address is sent the estimate if the start has ever needed a note, even for a rescheduling in
  the same edit. For a booking that an older release saved, it's always sent one.
- A note gives the start that's projected as it's sent. One that's held up is tried until its day is
  over, or dropped if its job has begun or been canceled. After a crash, a note may arrive twice.
  One that the relay rejects isn't tried again. One that was dropped while a fast clock had ended
  its day is sent once the clock is put right.
- `note_rejected` becomes true when the relay rejects a note to a waiting appointment's present
  email address. It becomes false when the relay accepts a later one to that address, when the
  address is changed, or when the job begins, and nothing else changes it. The mark moves, flags and
  mails nothing. It starts out false, even if an older release had a note rejected.
- A note also counts as rejected if its address needs SMTPUTF8 and the relay doesn't offer that.
- A customer is owed a note from the moment that one is queued, so a slip that's held back doesn't
  count. `note_overdue` is true from five minutes after that, until the relay accepts or rejects a
  note to their present address, the job begins or the day is over. A newer estimate, a swap, a
  rescheduling, a corrected address and a restart don't begin those minutes again, though a clock
  that's set back to before they began does.
- If the estimate changes while a note is being sent, the next note is owed from the relay's answer.
  A note that an older release queued isn't counted until a tap, an edit or a slip calls for
  another.
- `note_overdue` and `out_of_date` go by the clock as a route is sent, so they need nothing saved.
  But a relay's answer only counts once it's saved.
- A route is `out_of_date` from a minute after the clock should have moved one of its times or ended
  its day, until that's saved. It also is while it's projected from more than a minute ahead of the
  clock. So it may be for a moment after a restart or a jump of the clock.
- A reset that can't be carried out, as for a name that no account may have, stops the server from
  starting. An empty `DISPATCHER_RESET` counts as not set.
- There can be 200 crews, each with 50 appointments a day. A customer's name may have 200 bytes, an
  email address 254, and an address 300.
