# Cleaning Crew Day Rescheduler

An HTTP service for a cleaning company's dispatcher. Crews tap as they start and finish each job.
When one runs late, the rest of that crew's day moves back, any appointment that would miss its
window is flagged, the dispatcher's screen is told at once, and customers are mailed a new
estimate. The dispatcher can see which crews could safely take a job, or trade one for it. NOTES.md
has the finer rules.

A crew that's between jobs and is given a new address to go to gets its travel time from the minute
of that change. The service can't know where a crew is, so travel is counted from the last finished
job's address, wherever the crew really is.

## Running it

    stet build
    DISPATCHER_NAME=dana DISPATCHER_PASSWORD='a long password' \
      SMTP=log MAIL_FROM=office@example.com tmp/main

| Setting | Meaning |
|-|-|
| `DISPATCHER_NAME`, `DISPATCHER_PASSWORD` | Adds this dispatcher, once. Start with another name to add another |
| `DISPATCHER_RESET` | `yes` gives that dispatcher that password, and signs them out (see below) |
| `SMTP` | The mail relay's `HOST:PORT`, which needs TLS, or `log` to print the mail instead |
| `SMTP_LOGIN` | `user:password@HOST`, if the relay needs one |
| `MAIL_FROM` | The address that notes come from |
| `TIME_ZONE` | The company's zone, such as `Europe/London`, for its days and its mail. The default is UTC. Set it before the first booking (see Limits) |
| `HOST`, `PORT`, `DATA` | Where it listens and keeps its data: 127.0.0.1, 8080 and `data` by default |

Log in, add a crew, book a job and watch the day. `TOKEN` is the login's `token`, and `CREW` is the
crew's `id`.

    curl 127.0.0.1:8080/login --json '{"name": "dana", "password": "a long password"}'
    curl 127.0.0.1:8080/crews -H "Authorization: Bearer $TOKEN" \
      --json '{"name": "red", "password": "the red van password"}'
    curl 127.0.0.1:8080/appointments -H "Authorization: Bearer $TOKEN" --json '{
      "crew": "'$CREW'", "customer": "Ann", "email": "ann@example.com", "address": "1 High Street",
      "planned_start": "2030-03-04T09:00:00Z", "duration_minutes": 90,
      "window": {"opens": "2030-03-04T09:00:00Z", "closes": "2030-03-04T10:00:00Z"}}'
    curl -N 127.0.0.1:8080/days/2030-03-04/events -H "Authorization: Bearer $TOKEN"

| Who | Request | What it does |
|-|-|-|
| Anyone | `POST /login`, `POST /logout` | Begins or ends a session |
| | `GET /healthz` | Answers 200, or 503 while any route is out of date |
| Dispatcher | `GET /crews`, `POST /crews` | Lists the crews, or adds one |
| | `PUT /crews/:id/password` | Sets `{password}`, and signs the crew out |
| | `PUT /travel` | Sets `{from, to, minutes}` between two addresses |
| | `POST /appointments` | Books an appointment, and returns its `id` and `route` |
| | `PATCH /appointments/:id` | Changes any field of a booking. A new `crew` swaps it, safe or not |
| | `DELETE /appointments/:id` | Cancels it |
| | `GET /appointments/:id/offers` | Returns a waiting appointment's `offers` and `maybes` |
| | `POST /appointments/:id/swap` | Takes the safe move or trade `{crew, trade}`, and returns both `routes` |
| | `GET /days/:date` | Returns that day's `routes` |
| | `GET /days/:date/events` | Streams a `changed` event at once and after each change, when the screen reads the day again |
| Crew | `GET /my/days/:date` | Returns its own route |
| | `POST /appointments/:id/start`, `…/finish` | Taps, and returns its route. A finish may have `{at}` |

A route is `{date, crew, out_of_date, appointments}`. Each appointment has its `id`, what was
booked, `travel_minutes` from the one before, `status`, `started_at`, `finished_at`,
`projected_start`, `projected_finish`, `flagged`, `note_rejected` and `note_overdue`. A refusal is
`{error, message}`, and an `unknown_travel` also has the `from` and `to` that need a time.

A waiting customer with either mark needs a phone call. `note_rejected` is true if the relay
rejected their note. `note_overdue` is true once they've been owed one for five minutes, as in an
outage, until the relay accepts or rejects one, the job begins or the day is over. The tries go on
meanwhile.

`out_of_date` is true while a change that the clock should have made to a route is a minute or more
overdue and unsaved, as when the disk is full or failing. The route then has the times that were
last saved. The stream tells of it, even if nothing can be saved.

## Resetting a dispatcher's password
Start the server once with the dispatcher's name, a new password and the reset:

    DISPATCHER_RESET=yes DISPATCHER_NAME=dana DISPATCHER_PASSWORD='another long password' \
      SMTP=log MAIL_FROM=office@example.com tmp/main

Before any request is served, that dispatcher gets the password and all their sessions end. A new
name is added as usual. **Then remove `DISPATCHER_RESET`,** or every start will sign them out again.
Without it, a changed `DISPATCHER_PASSWORD` does nothing.

If the name is missing or a crew's, the password is missing or unacceptable, or `DISPATCHER_RESET`
has another value, the server refuses to start, names the setting at fault and changes no account.

## Finishing at an earlier time
A crew that forgot to tap finish, or had no signal, can give the time, as in
`{"at": "2030-03-04T10:30:00Z"}`. That's saved as `finished_at`, without its seconds, and the later
jobs come forward as after any finish. With no body, or with `at` null or left out, the job is
finished at the present minute.

`at` can be any minute from the job's `started_at` to the present one, even on a day that's over.
Any other gets 400 `bad_finish_time` and changes nothing, though a 404 or `not_started` comes first.
A job that's already finished keeps its time. If the crew's next address was changed after `at`, its
journey counts from that change.

## Offers
A *move* gives a waiting appointment to another crew. A *trade* also brings back one of that crew's
waiting appointments on the same date. Only the crews change. Either is *safe* if, at this minute,
the appointment ends up unflagged, every other one ends up unflagged or no later than it is, no
route ends up with over 50, and the other crew already has an appointment on that date.

| An offer's field | Meaning |
|-|-|
| `crew` | The other crew's id |
| `trade` | The id of the appointment that comes back, or null |
| `projected_start` | When this appointment would start |
| `shifts` | `{id, projected_start}` for every other appointment whose start would change, along the first crew's new route and then the other's |
| `delay_minutes` | The total by which those would start later. One that comes earlier counts 0 |

A *maybe* needs travel times that nobody has entered, and would be safe if they were 0. It also has
`missing`, with each such pair as `{from, to}`, in the order that they'd be traveled. Each list has
its first 20. Moves come before trades, and then they go by `delay_minutes`, `projected_start`, the
crew's name in byte order, and the traded job's place on its route.

Looking changes nothing. Taking one judges it afresh, and accepts any that's safe, even if it wasn't
listed. For a move, `trade` is null or left out. The reply has the first crew's route and then the
other's. A refusal changes nothing, and is the first of these that applies:
1. 404 if either appointment doesn't exist.
2. 409 `already_started` if either has begun.
3. 400 `unknown_crew`.
4. 409 `unknown_travel` for a maybe, with its first missing pair.
5. 409 `not_on_offer` for anything else that isn't safe.

## Limits
- A crew with no appointments on a date is never offered a job on it, since it may be off work. One
  finished job is enough. To give such a crew a job, edit the appointment's `crew`.
- Bookings don't follow a change of `TIME_ZONE`. The server refuses to start if a saved day that has
  appointments would begin or end at another moment, unless that day is over in both zones. It names
  the earliest such date, changes no booking and sends no mail. To change the zone, start in the old
  one and cancel those bookings, or wait until their days are over. A day whose bookings have all
  been canceled or moved goes by the new zone. If an older release has booked days in two zones, no
  zone may fit them all, so cancel one zone's bookings with that release first.
- Any reply from 500 to 599 to a note's recipient or its message counts as a rejection, except 530.
  So a relay's sending limit may count as one too, and that note isn't tried again. A 530, or a
  refused sender or login, is an outage, and the tries go on.
- The server trusts its clock. If that's set back, a route that was last projected from more than a
  minute ahead is projected afresh, even if its day had seemed over, and its customers are mailed as
  for an edit. But taps keep their times, and so does the sending of a crew between jobs. So one
  that was made while the clock was fast still holds its route back.
- Each day is projected by itself. Work that runs past midnight doesn't push the next date's route,
  and nothing is flagged if the two overlap.
- A job that's done early counts from no earlier than its planned start. To free the crew, the
  dispatcher reschedules the job before it begins.
- A tap can't be undone, and a job that has begun can't be changed, swapped or canceled. A start
  can't be given a time.
- Past days, with their customers' names and addresses, aren't removed. Nor are crews or
  dispatchers. To shut a dispatcher out, reset their password to one that they don't know.

## What's proved
The proofs take the store's word for its tables and indexes. They don't cover a request that panics,
which fails and saves nothing. Those on estimates, cancellations and offers rely on the check below
that no appointment is on two routes.

**A route's projected times,** with any taps, at any time. The taps themselves may be earlier. A
route is one crew's jobs on one date, and nothing keeps work that runs past midnight from
overlapping the next date's.
- Its appointments never overlap, and each starts no earlier than the previous one's projected
  finish plus its travel time.
- A crew between jobs is never expected at its next address sooner than the minute that it was given
  that address plus the travel time. That minute holds nothing up during a job, or at a finish at
  the present minute.
- No job starts before its planned start, or is pushed further than the taps, the clock and the
  travel require.
- An appointment is flagged exactly when its projected start is after its window closes. One that's
  waiting and isn't flagged can still start inside its window.
- A route is due to be updated by the first minute in which the clock would move a job, and never
  after midnight. That the update is then made, so that the board keeps up, is only tested.
- A route that isn't `out_of_date` was projected from no more than a minute ahead, and the clock
  hadn't moved any of its times as of two minutes ago. One that was saved this minute is never
  `out_of_date`. The exact minute at which it turns true, and that the stream and `/healthz` then
  tell of it, are only tested.

**A route's order.** The waiting jobs go by planned start, and none is there twice. The crew does
one job at a time, in order. A tap changes only its own job's progress, and adding or removing an
appointment leaves the others' order alone. A route takes exactly the taps, additions and removals
that its rules allow, but that the whole request is then accepted is only tested.

**Every change to the data,** by any request or background job, including one that's added later:
- Each waiting job has the travel table's time, on every day that isn't over. So a changed travel
  time reaches every route that needs it.
- Once a crew has started its first job, the minute at which it's given a new next address is kept
  for as long as that address stays next, so no `at` makes its journey count from before then. A
  day's first job is allowed no travel, however late it's given. If the clock is set back, any save
  during a job brings the kept minute back to the present one.
- A start is saved with the minute that it's made in, and a finish with a time from the job's start
  to that minute. A tap is never undone or retimed, and a job that has begun is never changed, moved
  or removed. That a finish has the minute of its `at`, or else the present one, is only tested.
- Until the day is over, the estimate that's saved for a waiting customer is less than 15 minutes
  from their projected start, and is inside their window only if that start is. Once the estimate is
  after the window, it may fall any amount behind. That it reaches the customer is only tested.
- A route that changes is projected from that minute, and its date is marked as changed. That the
  stream then tells the screen is only tested.

The travel times, the estimates and the kept minutes are proved to stay right from an empty server
on. Nothing checks those that an older release saved.

**Planning.** A booking is saved as it was sent, on a route of the crew that it names. No booking,
edit, swap or cancellation loses another appointment or changes what it booked. An edited one is
still on a route, and a canceled one is on none. That it's on the right date, and that an edit's
fields are applied, are only tested. A change to a travel time leaves every route with just the
appointments that it had, as they were booked and in the same order.

**Offers.**
- Whoever is flagged after an offer is taken was already flagged at that minute, and starts no later
  than they did.
- Taking one moves the job to the named crew, which already had an appointment that day, and brings
  any trade back. Every other job stays with its crew, each is as it was booked, and no third route
  changes.
- If a listed offer is taken in the same minute, with no other change, the job is unflagged, it and
  each shift start when the offer said, and every other job on the two routes keeps its start.

That every safe swap is listed and accepted, the lists' order and length, `delay_minutes`, the order
of the shifts and that each is a real change, the maybes and the reply are only tested, against a
slow model. That looking goes by the present minute is only tested too.

**What's shown.** The board has every saved route of its date and no other, and each field is what
was saved, the projection of that, or a warning that goes by the clock. A crew's own day is its own
route and nothing else, and a tap's search for another crew's job fails just as if there were no
such job. That each handler passes the real caller and the present time, and the JSON that it sends,
are only tested.

**Who's mailed.**
- Saving a route asks for a note to just those customers whose saved estimate changes, whose
  corrected email address has missed one, or who are still owed one, and to nobody once the day is
  over.
- A save for a tap or an edit brings every estimate on the route up to date, however small the move.
  So does any save of a route that's more than a minute ahead of the clock. That such a route is
  found and saved is only tested.
- A rescheduled customer who has already heard the estimate is due it again exactly when their job
  is pushed and its day isn't over.
- However long a note has waited, it's drafted with the start that's projected at that minute.

That every tap, edit and rescheduling is treated as one, that the clock's small slips aren't mailed,
the queue, and the mail's address, words and order are only tested.

**Rejected notes.** When a note to a waiting customer's present address counts as rejected, they're
marked, and when one is accepted the mark is cleared. Neither moves a job or an estimate, and a
changed mark counts as a change to its date. Saving a route makes no mark, and clears one only if
the email address has changed or the job has begun. That nothing else touches a mark is only tested.
So is which of the relay's answers count as rejections.

**Overdue notes.** When a save or a rescheduling gives a customer news, they're owed a note until
their day ends, and one who was already owed one keeps their minutes, unless the clock has been set
back to before they began. A try ends that, or begins the minutes again, only if the relay accepted
or rejected a note to the present address. `note_overdue` is true exactly when a note has been owed
for five minutes and its day isn't over, and an answer that changes it counts as a change to its
date. That nothing else touches what's owed, and that the stream tells of the five minutes' end, are
only tested.

**A change of time zone.** The check of the saved days finds a date exactly when one has
appointments, would begin or end at another moment, and isn't over in both zones. It gives the
earliest. That the server then refuses to start, that an empty day goes by the new zone, and that
together these keep a crew from being double-booked, are only tested.

## What's checked on every change
Only a dispatcher changes the crews, the travel times or a route's appointments and their order.
Only its own crew taps a job, and a crew moves times only by a new tap. No appointment is on two
routes, and no crew is in the middle of jobs on two days.

## What's only tested
Besides what's named above: the stream, the refusals, who may call each route, local dates, a
password's reset, and what survives a crash, a shutdown, a bad disk, a wrong clock or a relay's
outage, including that a trade moves both jobs or neither. The tests include generated days, taps,
swaps and trades at the same time, the largest day on the built server, and a comparison of all that
a crew is sent when another crew does and doesn't have a job.
