# Notes

## Open questions about the spec
None.

## Rules that must always hold
1. A crew's route for a day never has it in two places: the appointments don't overlap, and each
   starts no earlier than the previous one's projected finish plus the travel between them.
2. A push never moves an appointment earlier than its planned start, or reorders a route.
3. Nothing loses an appointment or gives it to two crews, and no change to a travel time changes
   what was booked.
4. An appointment is flagged exactly when its projected start is after its window closes.
5. A crew between jobs is never expected at its next address sooner than it could travel there after
   being sent.
6. A job is never saved as finishing before it was started, or in the future, and a saved finish
   never changes its time.
7. A customer whose start moves is told, apart from the slips by the clock that are held back, and
   an older estimate never arrives after a newer one.
8. A waiting customer whose note was rejected is marked on the dispatcher's screen until a note is
   accepted or their email address is changed. One whose note is overdue is marked while it is.
9. The dispatcher's screen ends up showing every change to the day.
10. A route that's wrong by the clock is put right or shown as out of date.
11. Taking an offer never flags a customer, or makes one who ends up flagged any later.
12. Looking at offers changes nothing, and an offer that's taken in the same minute, with no other
    change, gives exactly the starts that it showed.
13. A trade moves both jobs or neither, even in a crash.
14. A change of time zone never double-books a crew.
15. A crew sees and taps only its own appointments, and only a dispatcher plans them.
16. After a reset, neither a replaced password nor an earlier session works.

## Other rules
README.md gives the main rules, and explains words such as *sent*, *estimate* and *owed*.

### Bookings and travel
- There can be 200 crews, each with 50 appointments a day. A customer's name may have 200 bytes, an
  email address 254, and an address 300.
- Times are whole minutes. A tap counts as the minute that it's in, and a booking with seconds is
  refused.
- A planned start has to be inside its window, and the window and the planned job inside one local
  day. A new or changed window can't have closed already.
- A route goes in order of planned start, and ties in order of booking. Nothing is put ahead of a
  job that has begun.
- The dispatcher enters a travel time for each pair of addresses, and it's the same both ways. An
  edit that needs one that's missing is refused.
- Two jobs at one address need no travel time.
- A changed travel time applies to the jobs that haven't begun, on every day that isn't over.
- A day that's over keeps its midnights after a change of time zone. An edit of one of its jobs goes
  by the new zone, so it may move the job to another date, or be refused as `outside_day`.

### Taps and the clock
- An early start is accepted and shown as it was tapped, but the schedule counts the job from no
  earlier than its planned start, or the last job's finish plus the travel.
- A job that started after its window stays flagged.
- A crew can't start a job before that job's day, or while it has one in progress on another day.
- A repeated tap keeps the first one's time, moves nothing and mails nobody.
- A finish's body is read only if the job is in progress, so a repeat, a 404 or a `not_started` is
  answered as such even if the body is malformed.
- If the clock has been set back to before a job's `started_at`, its finish is refused as
  `bad_finish_time` until the clock has caught up, even without `at`.
- The clock's last push of a day is at midnight, or at the next start if the server was down then. A
  new tap or an edit still moves a day that's over.
- A route is also `out_of_date` from a minute after its day should have ended, until that's saved,
  and while it's projected from more than a minute ahead of the clock. So it may be for a moment
  after a restart or a jump of the clock.

### Sending a crew
- A sending counts until the crew taps start at that address. Only a different next address, or one
  where the crew had none, begins the journey again: not the clock, a restart, a changed travel time
  or another job becoming next at the same address. If an older release saved the route with no time
  of sending, the journey counts from the last finish until the crew is next sent.

### Offers
- A crew doesn't accept a swap in the service. The offer is made by phone, and the dispatcher then
  moves the appointment.
- An offer is measured against the starts that are projected at this minute, even if the clock's
  push has yet to reach the board. A day that's over has no offers, since its windows have closed.
- The job that comes back in a trade is one of the other appointments. So it's in `shifts` and
  `delay_minutes` if its start changes, among the first crew's, and it may stay flagged.
- A maybe that travels a missing pair in both directions lists it once, as it's first traveled.
- Taking an offer is one edit, so customers are mailed only of how both routes end up.

### Notes to customers
- A booking isn't mailed unless it's pushed, since the customer knows the planned start. A customer
  whose planned start is changed is mailed if the projected start then differs from it, even if
  that's the estimate that they last heard.
- A corrected email address is mailed the estimate if the start has ever needed a note, even for a
  rescheduling in the same edit. For a booking that an older release saved, it always is.
- A note that's held up is tried until its day is over, or dropped if its job has begun or been
  canceled.
- After a crash, a note may arrive twice. One that was dropped while a fast clock had ended its day
  is mailed once the clock is put right.
- `note_rejected` becomes false only when the relay accepts a later note to the present address,
  when that address is changed, or when the job begins. So it stays with its appointment in a swap.
  It moves, flags and mails nothing. It starts out false, even if an older release had a note
  rejected.
- A note also counts as rejected if its address needs SMTPUTF8 and the relay doesn't offer that.
- A slip that's held back doesn't make a note owed, and a relay's answer counts only once it's
  saved.
- A newer estimate, a swap, a rescheduling, a corrected address and a restart don't begin the five
  minutes of `note_overdue` again, though a clock that's set back to before they began does. If the
  estimate changes while a note is being mailed, the next is owed from the relay's answer. A note
  that an older release queued isn't counted until a tap, an edit or a slip calls for another.
- `note_overdue` and `out_of_date` go by the clock as a route is read, so they need nothing saved.
