# Reviews

## 2027-01-07, at 4a06b79
One bug was found. Nothing was found wrong with a route's times, its flags or a finish's `at`.

Tried on the built server, with a relay that speaks TLS:
- Odd names and addresses (tabs, newlines, quotes, non-ASCII), dates from year 0 to 9999, and
  malformed edits and `at`s.
- A stranger, and another crew, on the board, the stream, edits, offers and taps. A stream after its
  logout, and a crew's name as `DISPATCHER_NAME`.
- A booking sent twice, eight finishes at once, a kill during an overrun, and the largest day.
- Fourteen refusals of a recipient among good mail, a refused sender, and a slow relay.

The cases for the owner were run on a simulated clock, apart from the slow relay.

### Bug: some rejected notes are never marked, and are tried again every minute
**Input.** Book Red for Ann at A in an hour, for 60 minutes, and for Bo at B 75 minutes after her,
each with a window of 30 minutes. A to B takes 15. The relay answers Bo's `RCPT TO` with
`550 5.4.1 Recipient address rejected: Access denied`. Set A to B to 20, which moves Bo 5 minutes.

**Right answer.** Bo's `note_rejected` is true, so that the dispatcher phones him. That's rule 9 in
NOTES.md, which also says that a note that the relay rejects isn't tried again.

**What it did.** After four and a half minutes Bo was unflagged, `note_rejected` was false, no mail
had been delivered, and the relay had rejected the note five times. Only the log tells of it, so on
the board it looks like a delivered note.

The same happens with `550 5.7.1`, `554 5.7.1`, `504 5.5.2` and a plain `554`, even while the relay
accepts other customers' mail. `550 5.1.1`, `550 5.1.2`, `550 5.2.1`, `552 5.2.2`, `501 5.1.3`,
`556 5.1.10` and a plain `550` or `553` are marked, and tried once. The log says that such a refusal
may be "a sending limit or a setting", so the owner may want the retries, but the customer should
still be marked.

### For the owner to decide
These follow README.md, NOTES.md or the ticket, or aren't covered by them, and could hurt someone.
Jobs take an hour, windows are 30 minutes, and travel is 15.

1. **A crew that hasn't begun its day is offered as if it could be anywhere at once.** At 10:45 Bo's
   window is closing, and Blue's only job is at 15:00. Moving Bo to Blue is listed as safe, starting
   at 10:45.
2. **A job that's done early blocks the crew until its planned start.** Blue does its 15:00 job from
   09:05 to 10:05. Cy is then booked for 11:00, and is flagged and mailed 15:15, though Blue is
   free.
3. **`at` doesn't help if the start was late too,** as with no signal for a whole job. Red does Ann
   from 09:00 to 10:00, and both taps arrive at 10:15. The finish with `at` 10:00 is
   `bad_finish_time`. Without `at`, Ann stays flagged, and Bo shows at 10:30 though he starts at
   10:15.
4. **A misspelled `at` is ignored, and can't be put right.** At 10:40, a finish with `finished_at`
   10:00 gets 200, and leaves Bo and Cy flagged. Sending `at` after that is a repeat.
5. **Correcting an address's spelling counts as a new address.** In the ticket's case 2, "bo's
   house" becomes "Bo's house" at 10:38. The finish with `at` 10:00 then leaves Bo at 10:53 and Cy
   at 12:08, both flagged, until Red starts Bo.
6. **A customer hears nothing more from the clock once their window is missed.** If Ann's job is
   still going at 13:00, the board has Bo at 13:15, and his last note says 10:46.
7. **A note that can't get through isn't shown on the board,** whatever the reason. With a relay
   that took 12 seconds over each command, every try timed out for five minutes, and nothing was
   sent.
8. **Work past midnight doesn't push the next date.** Blue starts an hour's job at 23:30, and its
   next, at 00:00, stays there unflagged.
9. **A cancellation can be refused.** Canceling Bo is `unknown_travel` until Ann's to Cy's has a
   time.

## 2027-01-07, second review, at 944c0fb
The bug above is still there, and is wider than it was reported. No other bug was found.

Tried on the built server:
- Offers, maybes and swaps on 60 random days, against a new model: 885 looks and 461 swaps, all in
  one minute of each day.
- Bookings around midnight and each change of the clocks, in twelve zones, in 2027 and 2045.
- Data and waiting notes from three older releases (7e1d3db, 4d66f1a and a0db08d).
- A relay with a login, or with no SMTPUTF8. One that defers, stalls or hangs up on some customers
  among good mail, or is slow to confirm while the start moves or the server is stopped.
- A finish's body in other content types and in chunks, partial edits, and an idempotency key.
- Sixteen looks at offers and sixteen boards at once on the largest day, and a travel time that's on
  seven such days.
- Two servers on one data folder, a linked folder, and a journal that's cut short.

Cases 1 to 4 for the owner were run on a simulated clock and disk, and the rest on the built server.

### Bug: a note that's rejected after its text is sent isn't marked, even with `550 5.1.1`
**Input.** As for the bug above, but the relay accepts Bo's `RCPT TO`, and answers the end of the
message with `550 5.1.1 User unknown`.

**Right answer.** Bo's `note_rejected` is true, and the note isn't tried again (rule 9 in NOTES.md).
The same reply to `RCPT TO` does mark him.

**What it did.** After 130 seconds Bo was unflagged, `note_rejected` was false, nothing had been
delivered, and the relay had rejected the note three times.

The same happens at the end of the message with `552 5.2.2`, `554 5.7.1`, and a plain `550` or
`554`. `554 5.6.0` and `552 5.3.4` are marked there, and tried once.

### For the owner to decide
Jobs take an hour, windows are 30 minutes, and travel is 15. Red has Ann at 09:00 and Bo at 10:15.

1. **With a full or failing disk, the board stops and looks healthy.** The disk fills at 09:55, with
   Ann's job in progress. At 11:00 the board still has Bo at 10:15, unflagged, and he hasn't been
   mailed. The board and `/healthz` both answer 200, though a tap gets 507. It catches up once
   there's room.
2. **A clock that jumps ahead and is put right leaves the board ahead.** At 09:00 it's two hours
   fast for ten seconds. Bo is flagged and mailed 11:15, and that stands until a tap or an edit. If
   it was a day fast, today counts as over: the route ignores the clock and a changed travel time
   until it's tapped.
3. **A crew that's overrunning is offered as if it would finish this minute.** At 10:30 Blue is half
   an hour over, and Bo is flagged. Moving him to Blue is listed as safe, and he's mailed 10:45. At
   10:31 he's flagged again, and mailed 10:46.
4. **A crew that beats the travel time is flagged though it came in time.** Red finishes Ann at
   10:35 and starts Bo at 10:43, inside his window. He's shown at 10:50, flagged.
5. **A trade from a stale list can go to a crew that the dispatcher never saw.** One dispatcher is
   offered Bo for Gold's Ed. Another moves Bo to Green. Taking the trade then gets 200, and gives Ed
   to Green.
6. **A dispatcher's password can't be withdrawn.** After a restart with a new
   `DISPATCHER_PASSWORD`, the old one and its sessions still work, the new one gets 401, and the log
   doesn't say so. Whoever has left can still read every customer's address and cancel any job.
7. **A start that's tapped by mistake can't be put right.** It's accepted five hours early, and the
   job can then be neither swapped nor canceled.
8. **A travel time for a misspelled address gets 204,** and changes no route. The times can't be
   listed, so nothing shows the slip.
