# Notes

## Open questions about the spec
- **Does a job push the day before its finish is tapped?** Decided: yes. A job that's still going
  after its expected finish pushes the rest each minute, and so does a crew that hasn't started a
  job that's due. Otherwise a flag would come too late for a swap.
- **Is every move mailed?** Decided: a move by a tap or by the dispatcher is mailed at once, however
  small. A start that slips by the minute is mailed each time it has slipped 15 minutes, and when it
  leaves the window. After that the customer is the dispatcher's to call, and gets the next note at
  the next tap or edit. Otherwise an overrun would send a mail a minute.
- **What if a crew starts early?** The spec lets no appointment start before the last one's finish
  plus the travel. Decided: the tap is accepted and shown as it was, but the schedule counts the job
  from the earliest time that the rules allow.
- **Where do travel times come from?** Decided: the dispatcher enters one for each pair of
  addresses, and it's the same both ways. An edit that needs one that's missing is refused.
- **Does a crew accept a swap?** Decided: the offer is made by phone, and the dispatcher then moves
  the appointment.

## Rules that must always hold
1. A crew is never expected in two places: its appointments don't overlap, and each starts no
   earlier than the previous one's projected finish plus the travel between them.
2. A push never moves an appointment earlier than its planned start.
3. A push never reorders a crew's route, and nothing loses an appointment or gives it to two crews.
4. An appointment is flagged exactly when its projected start is after its window closes.
5. A customer whose start moves is told, and the last note that they get has the latest estimate.
6. The dispatcher's screen ends up showing every change to the day.
7. A crew sees and taps only its own appointments, and only a dispatcher plans them.
