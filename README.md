# Cleaning Crew Day Rescheduler

An HTTP service for a cleaning company's dispatcher. Crews tap as they start and finish each job.
When one runs late, the rest of that crew's day moves back, any appointment that would miss its
window is flagged, the dispatcher's screen is told at once, and customers are mailed a new
estimate. NOTES.md has the finer rules.

A crew that's between jobs and is given a new address to go to gets its travel time from the minute
of that change. The service can't know where a crew is, so travel is counted from the last finished
job's address, wherever the crew really is.

## Running it

    stet build
    DISPATCHER_NAME=dana DISPATCHER_PASSWORD='a long password' \
      SMTP=log MAIL_FROM=office@example.com tmp/main

| Setting | Meaning |
|-|-|
| `DISPATCHER_NAME`, `DISPATCHER_PASSWORD` | Adds this dispatcher, once. Start with another name to add another |
| `SMTP` | The mail relay's `HOST:PORT`, which needs TLS, or `log` to print the mail instead |
| `SMTP_LOGIN` | `user:password@HOST`, if the relay needs one |
| `MAIL_FROM` | The address that notes come from |
| `TIME_ZONE` | The company's zone, such as `Europe/London`, for its days and its mail. The default is UTC |
| `HOST`, `PORT`, `DATA` | Where it listens and keeps its data: 127.0.0.1, 8080 and `data` by default |

Log in, add a crew, book a job and watch the day. `TOKEN` is the login's `token`, and `CREW` is the
crew's `id`.

    curl 127.0.0.1:8080/login --json '{"name": "dana", "password": "a long password"}'
    curl 127.0.0.1:8080/crews -H "Authorization: Bearer $TOKEN" \
      --json '{"name": "red", "password": "the red van password"}'
    curl 127.0.0.1:8080/appointments -H "Authorization: Bearer $TOKEN" --json '{
      "crew": "'$CREW'", "customer": "Ann", "email": "ann@example.com", "address": "1 High Street",
      "planned_start": "2030-03-04T09:00:00Z", "duration_minutes": 90,
      "window": {"opens": "2030-03-04T09:00:00Z", "closes": "2030-03-04T10:00:00Z"}}'
    curl -N 127.0.0.1:8080/days/2030-03-04/events -H "Authorization: Bearer $TOKEN"

| Who | Request | What it does |
|-|-|-|
| Anyone | `POST /login`, `POST /logout` | Begins or ends a session |
| Dispatcher | `GET /crews`, `POST /crews` | Lists the crews, or adds one |
| | `PUT /crews/:id/password` | Sets `{password}`, and signs the crew out |
| | `PUT /travel` | Sets `{from, to, minutes}` between two addresses |
| | `POST /appointments` | Books an appointment, and returns its `id` and `route` |
| | `PATCH /appointments/:id` | Changes any field of a booking. A new `crew` swaps it |
| | `DELETE /appointments/:id` | Cancels it |
| | `GET /days/:date` | Returns that day's `routes` |
| | `GET /days/:date/events` | Streams a `changed` event at once and after each change, when the screen reads the day again |
| Crew | `GET /my/days/:date` | Returns its own route |
| | `POST /appointments/:id/start`, `…/finish` | Taps, and returns its route |

A route is `{date, crew, appointments}`. Each appointment has its `id`, what was booked,
`travel_minutes` from the one before, `status`, `started_at`, `finished_at`, `projected_start`,
`projected_finish` and `flagged`. A refusal is `{error, message}`, and an `unknown_travel` also has
the `from` and `to` that need a time.

## What's proved
For one crew's route on one day, with any taps, at any time:
- Its appointments never overlap, and each starts no earlier than the previous one's projected
  finish plus its travel time. That the right travel time is looked up is only tested.
- A crew between jobs that's given a new address is never expected there sooner than that minute
  plus the travel time, and it keeps that minute for as long as the address stays next. That each
  kind of change is saved this way, with the right minute, is only tested.
- None starts before its planned start, and none is pushed further than the taps, the clock and the
  travel, from the last job or from being sent, require.
- An appointment is flagged exactly when its projected start is after its window closes. One that's
  waiting and isn't flagged can still start inside its window.
- Pushes and taps leave the route's order alone, and adding or removing an appointment leaves the
  others' order alone. The crew does one job at a time, in that order.

The rule that picks who's mailed is proved to pick anyone whose start a tap or an edit has moved,
and nobody whose start hasn't. Applying it and sending the mail are only tested.

## What's checked on every change
Only a dispatcher changes the crews, the travel times or a route's appointments and their order.
Only its own crew taps a job. No appointment is on two routes, and no crew is in the middle of jobs
on two days.

## What's only tested
The push each minute, the stream, the mail, swaps, the refusals, who can read what, and what
survives a crash, a shutdown or a relay's outage. The tests include generated days, taps and swaps
at the same time, and the largest day on the built server.
