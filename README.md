# Cleaning Crew Day Rescheduler

This is an HTTP service for a cleaning company that sends out several crews each day. A dispatcher
books each crew's jobs, and the crews report as they start and finish them. When a job runs late,
the service moves the rest of that crew's day back, flags any customer whose agreed time would be
missed, and mails the customers their new times. It tells the dispatcher's screen at once, and can
list the crews that could safely take a job instead. It has no screens of its own.

## Try it
Run this in bash at the top of the project. It needs `curl`, `jq` and a free port 8080.

```sh
# Start a server on empty data. With SMTP=log, its mail goes to its log.
stet build
demo=$(mktemp -d)
DISPATCHER_NAME=dana DISPATCHER_PASSWORD='a long password' SMTP=log \
  MAIL_FROM=office@example.com DATA="$demo/data" tmp/main > "$demo/log" 2>&1 &
server=$!
url=http://127.0.0.1:8080
curl -s --retry 5 --retry-connrefused -o /dev/null $url/healthz

# Log in as the dispatcher, add a crew, and say how far apart two houses are.
token=$(curl -s $url/login --json '{"name": "dana", "password": "a long password"}' | jq -r .token)
call() { curl -s -X "$1" "$url$2" -H "Authorization: Bearer $token" --json "$3"; }
crew=$(call POST /crews '{"name": "red", "password": "the red van password"}' | jq -r .id)
call PUT /travel '{"from": "1 High Street", "to": "2 Mill Lane", "minutes": 15}'

# Book two jobs of an hour for tomorrow. Bo has agreed to a start from 10:15 to 10:45.
day=$(jq -nr 'now + 86400 | strftime("%Y-%m-%d")')
book() {
  call POST /appointments "$(jq -n --arg crew "$crew" --arg name "$1" --arg address "$2" \
    --arg opens "${day}T${3}:00Z" --arg closes "${day}T${4}:00Z" '{
      $crew, customer: $name, email: "\($name)@example.com", $address,
      planned_start: $opens, duration_minutes: 60, window: {$opens, $closes}}')" | jq -r .id
}
ann=$(book Ann '1 High Street' 09:00 09:30)
bo=$(book Bo '2 Mill Lane' 10:15 10:45)

# Ann's job will take 40 minutes longer. Show the crew's day, and then Bo's note.
call PATCH "/appointments/$ann" '{"duration_minutes": 100}' |
  jq -c '.route.appointments[] | {customer, projected_start, flagged}'
sleep 1
grep -o 'We now expect[^.]*\.' "$demo/log"
kill $server
```

Bo is pushed past 10:45, so he's flagged, and he's mailed his new time. With tomorrow's date in
place of this one, the output ends:

```text
{"customer":"Ann","projected_start":"2027-01-08T09:00:00.000Z","flagged":false}
{"customer":"Bo","projected_start":"2027-01-08T10:55:00.000Z","flagged":true}
We now expect to start cleaning at 2 Mill Lane at about 10:55 on Friday 8 January.
```

On the day itself nobody has to make that edit. If the crew is still at Ann's after 10:00, the
service pushes Bo back each minute until the crew finishes.

## The words that it uses
- An *appointment*, or *job*, has a planned start, a duration and a *window*, which is when its
  customer has agreed that it may start.
- A *route* is one crew's jobs on one date, in order. Its day is *over* at local midnight.
- A crew *taps* to start a job and to finish it. Until it's started, a job is *waiting*.
- An *edit* is any change that a dispatcher makes to the jobs or the travel times.
- A job's *projected* start is when it's now expected to begin. A *push* makes that later.
- A crew that has begun its day is *sent* when an edit gives it a different address to go to next.
- An *estimate* is the start that a customer was last told, or is about to be told. A *note* is the
  email that tells them, and it goes through the company's mail server, called the *relay*.
- A customer is *owed* a note from when one is queued, until the relay accepts or rejects it, the
  job begins or is canceled, or the day is over.
- An *offer* is a safe way to give a waiting job to another crew.

## The main rules
1. A crew's jobs never overlap, and the travel time between them is kept.
2. A push never reorders a route, and no job is projected before its planned start.
3. A job is *flagged* exactly when its projected start is after its window closes.
4. A job that's still going after its expected finish pushes the rest of the route each minute, and
   so does a crew that hasn't started a job that's due. An early finish brings them forward again.
5. A crew that's sent gets its travel time from the minute of that edit. The service can't know
   where a crew really is, so it counts from the address of the last job.
6. When a tap or an edit moves a start, the customer is mailed at once, however small the move. When
   the clock moves it, they're mailed each time it has slipped 15 minutes, and when it leaves the
   window.
7. Taking an offer never flags anyone, and never makes a flagged customer later.
8. A crew sees and taps only its own jobs, and only a dispatcher plans them.

The fine points follow, and NOTES.md has the rest. The last section says
[what's proved and what's only tested](#whats-proved-and-whats-only-tested).

## Settings
The server reads these environment variables.

| Setting | Meaning |
|-|-|
| `DISPATCHER_NAME`, `DISPATCHER_PASSWORD` | These add a dispatcher, once. Start with another name to add another. |
| `DISPATCHER_RESET` | `yes` gives that dispatcher that password, and signs them out (see below). |
| `SMTP` | This is the relay's `HOST:PORT`, which needs TLS, or `log` to print the mail instead. |
| `SMTP_LOGIN` | Set it to `user:password@HOST` if the relay needs a login. |
| `MAIL_FROM` | Notes come from this address. |
| `TIME_ZONE` | Days and notes go by this zone, such as `Europe/London`. The default is UTC. Set it before the first booking (see Limits). |
| `HOST`, `PORT`, `DATA` | These say where it listens and keeps its data. The defaults are 127.0.0.1, 8080 and `data`. |

## Requests
| Who | Request | What it does |
|-|-|-|
| Anyone | `POST /login`, `POST /logout` | Begins or ends a session |
| | `GET /healthz` | Answers 200, or 503 while any route is out of date |
| Dispatcher | `GET /crews`, `POST /crews` | Lists the crews, or adds one |
| | `PUT /crews/:id/password` | Sets `{password}`, and signs the crew out |
| | `PUT /travel` | Sets `{from, to, minutes}` between two addresses |
| | `POST /appointments` | Books an appointment, and returns its `id` and `route` |
| | `PATCH /appointments/:id` | Changes any field of a booking. A new `crew` reassigns it, safe or not |
| | `DELETE /appointments/:id` | Cancels it |
| | `GET /appointments/:id/offers` | Returns a waiting appointment's `offers` and `maybes` |
| | `POST /appointments/:id/swap` | Takes the offer `{crew, trade}`, and returns both `routes` |
| | `GET /days/:date` | Returns the *board*, which is all that day's `routes` |
| | `GET /days/:date/events` | Streams a `changed` event at once and after each change, when the screen should read the board again |
| Crew | `GET /my/days/:date` | Returns its own route |
| | `POST /appointments/:id/start`, `…/finish` | Taps, and returns its route. A finish may have `{at}` |

A route is `{date, crew, out_of_date, appointments}`. Each appointment has its `id`, what was
booked, `travel_minutes` from the one before, `status`, `started_at`, `finished_at`,
`projected_start`, `projected_finish`, `flagged`, `note_rejected` and `note_overdue`. A refusal is
`{error, message}`, and an `unknown_travel` also has the `from` and `to` that need a time.

## Fine points

### Warnings on the board
A waiting customer needs a phone call if they have either of two *marks*. `note_rejected` is true if
the relay rejected their note. `note_overdue` is true while they've been owed one for five minutes
or more, as in an outage. The service goes on trying to mail an overdue note.

`out_of_date` is true while a change that the clock should have made to a route is a minute or more
late and unsaved, as when the disk is full or failing. The route then has the times that were last
saved. The stream tells of it, even if nothing can be saved.

### Offers
A *move* gives a waiting appointment to another crew. A *trade* also brings back one of that crew's
waiting appointments on the same date. Only the crews change. Either is *safe* if, at this minute,
the appointment ends up unflagged, every other one ends up unflagged or no later than it is, no
route ends up with over 50, and the other crew already has an appointment on that date.

| An offer's field | Meaning |
|-|-|
| `crew` | The other crew's id |
| `trade` | The id of the appointment that comes back, or null |
| `projected_start` | When this appointment would start |
| `shifts` | `{id, projected_start}` for every other appointment whose start would change, along the first crew's new route and then the other's |
| `delay_minutes` | The total by which those would start later. One that comes earlier counts 0 |

A *maybe* needs travel times that nobody has entered, and would be safe if they were 0. It also has
`missing`, with each such pair as `{from, to}`, in the order that they'd be traveled. Each list has
its first 20. Moves come before trades, and then they go by `delay_minutes`, `projected_start`, the
crew's name in byte order, and the traded job's place on its route.

Looking changes nothing. Taking one judges it afresh, and accepts any that's safe, even if it wasn't
listed. For a move, `trade` is null or left out. The reply has the first crew's route and then the
other's. A refusal changes nothing, and is the first of these that applies:
1. 404 if either appointment doesn't exist.
2. 409 `already_started` if either has begun.
3. 400 `unknown_crew`.
4. 409 `unknown_travel` for a maybe, with its first missing pair.
5. 409 `not_on_offer` for anything else that isn't safe.

### Finishing at an earlier time
A crew that forgot to tap finish, or had no signal, can give the time, as in
`{"at": "2030-03-04T10:30:00Z"}`. That's saved as `finished_at`, without its seconds, and the later
jobs come forward as after any finish. With no body, or with `at` null or left out, the job is
finished at the present minute.

`at` can be any minute from the job's `started_at` to the present one, even on a day that's over.
Any other gets 400 `bad_finish_time` and changes nothing, though a 404 or `not_started` comes first.
A job that's already finished keeps its time. If the crew's next address was changed after `at`, its
journey counts from that change.

### Resetting a dispatcher's password
Start the server once with the dispatcher's name, a new password and the reset:

    DISPATCHER_RESET=yes DISPATCHER_NAME=dana DISPATCHER_PASSWORD='another long password' \
      SMTP=log MAIL_FROM=office@example.com tmp/main

Before any request is served, that dispatcher gets the password and all their sessions end. A new
name is added as usual. **Then remove `DISPATCHER_RESET`,** or every start will sign them out again.
Without it, a changed `DISPATCHER_PASSWORD` does nothing.

If the name is missing or a crew's, the password is missing or unacceptable, or `DISPATCHER_RESET`
has another value, the server refuses to start, names the setting at fault and changes no account.

## Limits

### Offers and trades
- A crew with no appointments on a date is never offered a job on it, since it may be off work. One
  finished job is enough. To give such a crew a job, edit the appointment's `crew`.
- An offer allows no travel to a crew's first job, and assumes that an overrunning crew finishes
  this minute. So a job that has just been moved safely may be flagged a minute later.
- A trade is judged with the job's present crew, even if the job has moved since the offers were
  read. The job that comes back may then go to a crew that the dispatcher didn't expect.

### Addresses and travel
- A respelled address is a new one, even if only a letter's case differs. A travel time for a
  misspelled address is accepted, and the times can't be listed, so nothing shows the mistake.
- A crew that beats the travel time may be flagged though it came in time. Its job counts from the
  last finish plus the travel time, however early it taps.
- A cancellation can be refused for a missing travel time, since the crew would then go straight
  from the job before to the job after. Enter that time, and cancel again.

### Taps
- A tap can't be undone, and a job that has begun can't be changed, swapped or canceled. A start
  can't be given a time.
- A finish ignores every field but `at`. So a misspelled `at` is ignored, and the job is finished at
  the present minute for good.
- A job that's done early counts from no earlier than its planned start. To free the crew, the
  dispatcher reschedules the job before it begins.

### Mail
- Once a customer is told that their window will be missed, the clock sends them nothing more,
  however late the job becomes. They're the dispatcher's to call, and their next note comes with a
  tap or an edit.
- Any reply from 500 to 599 to a note's recipient or its message counts as a rejection, except 530.
  So a relay's sending limit may count as one too, and that note isn't tried again. A 530, or a
  refused sender or login, is an outage, and the tries go on.

### The clock and the calendar
- Each day is projected by itself. Work that runs past midnight doesn't push the next date's route,
  and nothing is flagged if the two overlap.
- The server trusts its clock. If that's set back, a route that was last projected from more than a
  minute ahead is projected afresh, even if its day had seemed over, and its customers are mailed as
  for an edit. But taps keep their times, and so does the sending of a crew between jobs. So one
  that was made while the clock was fast still holds its route back.
- Bookings don't follow a change of `TIME_ZONE`. The server refuses to start if a saved day that has
  appointments would begin or end at another moment, unless that day is over in both zones. It names
  the earliest such date, changes no booking and sends no mail. To change the zone, start in the old
  one and cancel those bookings, or wait until their days are over. A day whose bookings have all
  been canceled or moved goes by the new zone. If an older release has booked days in two zones, no
  zone may fit them all, so cancel one zone's bookings with that release first.

### Running the server
- A proxy that drops the server when `/healthz` answers 503 also hides the saved times, which the
  server would still show.
- Past days, with their customers' names and addresses, aren't removed. Nor are crews or
  dispatchers. To shut a dispatcher out, reset their password to one that they don't know.

## What's proved and what's only tested
A *proved* rule holds for every input, and `stet prove` checks that. A rule that's *only tested* has
held in the cases that `stet test --scripts` tries. Most tests are in src/scenes, by subject, and
run the real server on a simulated network, disk and clock. They include generated days, and
requests made at the same time. A script in test/ runs the largest day through the built server.

The proofs take the store's word for its tables and indexes. They don't cover a request that panics,
which fails and saves nothing. Those on estimates, cancellations and offers rely on the check that
no appointment is on two routes (see Access).

"After every change" covers any request or background job, including one that's added later. The
travel times, the estimates and the minutes of sending are proved to stay right from an empty server
on. Nothing checks those that an older release saved.

### Projected times
These cover one route at a time, with any taps. The taps themselves may be earlier than the
projected times.

**Proved**
- A route's jobs never overlap, and each starts no earlier than the previous one's projected finish
  plus its travel time.
- No job starts before its planned start, or is pushed further than the taps, the clock and the
  travel require.
- A job is flagged exactly when its projected start is after its window closes. One that's waiting
  and isn't flagged can still start inside its window.
- A route is due to be updated by the first minute in which the clock would move a job, and never
  after midnight. After every change to a route, it's projected from that minute.
- A route that isn't `out_of_date` was projected from no more than a minute ahead, and the clock
  hadn't moved any of its times as of two minutes ago. One that was saved this minute is never
  `out_of_date`.

**Only tested**
- An update that's due is made, so the board keeps up with the clock.
- A route that's ahead of the clock is found and put right.
- `out_of_date` turns true at the right minute, and the stream and `/healthz` tell of it.

### Taps and a route's order
**Proved**
- The waiting jobs go by planned start, and none is there twice. The crew does one job at a time, in
  order.
- A tap changes only its own job's progress, and adding or removing a job leaves the others' order
  alone. A route takes exactly the taps, additions and removals that its rules allow.
- After every change, a new start has the minute that it was made in, and a new finish has a time
  from the job's start to that minute. No tap has been undone or retimed, and no job that had begun
  has been changed, moved or removed.

**Only tested**
- When a route takes a tap, an addition or a removal, the whole request is accepted.
- A finish has the minute of its `at`, or else the present one.

### Travel and sending a crew
**Proved**
- After every change, each waiting job has the travel time that was entered, on every day that isn't
  over. So a changed time reaches every route that needs it. A day's first job is allowed no travel,
  however late it's given.
- A change to a travel time leaves every route with just the jobs that it had, as they were booked
  and in the same order.
- A crew between jobs is never expected at its next address sooner than the minute that it was sent
  plus the travel time. That minute holds nothing up during a job, or at a finish at the present
  minute.
- After every change, that minute is kept for as long as the same address stays next, so no `at`
  makes the journey count from before then. If the clock is set back, any save during a job brings
  it back to the present minute.

### Bookings
**Proved**
- A booking is saved as it was given, on a route of the crew that it names.
- No booking, edit, swap or cancellation loses another appointment or changes what it booked.
- An edited appointment is still on a route, and a canceled one is on none.

**Only tested**
- An appointment is put on the right local date.
- An edit's fields are applied.
- A request that can't be carried out gets the right refusal.

### Taking an offer
**Proved**
- Whoever is flagged after an offer is taken was already flagged at that minute, and starts no later
  than they did.
- Taking one moves the job to the named crew, which already had a job that day, and brings any trade
  back. Every other job stays with its crew, each is as it was booked, and no third route changes.
- If a listed offer is taken in the same minute, with no other change, the job is unflagged, it and
  each shift start when the offer said, and every other job on the two routes keeps its start.

**Only tested**
- Every safe swap is listed and accepted. The lists' order and length, `delay_minutes`, the maybes
  and the reply are right. The shifts are in order, and each is a real change. These are compared
  with a slow model.
- Looking goes by the present minute.
- A trade moves both jobs or neither, whatever fails.

### What's shown
**Proved**
- The board has every saved route of its date and no other. Each field is what was saved, the
  projection of that, or a warning that goes by the clock.
- After every change to a route, its date is recorded as changed. It also is when the relay's answer
  changes either mark.

**Only tested**
- The stream then tells the screen.
- Each handler passes on the real caller and the present time, and replies with the right JSON.

### Who's mailed
**Proved**
- After every change, until the day is over, a waiting customer's estimate is less than 15 minutes
  from their projected start, and is inside their window only if that start is. Once the estimate is
  after the window, it may fall any amount behind.
- A save for a tap or an edit brings every estimate on the route up to date, however small the move.
  So does any save of a route that's more than a minute ahead of the clock.
- Saving a route asks for a note to just those customers whose estimate changes, whose corrected
  email address has missed one, or who are still owed one. It asks for none once the day is over.
- A rescheduled customer who has already heard the estimate is due it again exactly when their job
  is pushed and its day isn't over.
- However long a note has waited, it's drafted with the start that's projected at that minute.

**Only tested**
- Every tap, edit and rescheduling is treated as one, and the clock's small slips aren't mailed.
- A note that's asked for reaches the customer, at the right address and in the right words.
- An older estimate never arrives after a newer one.

### Rejected and overdue notes
**Proved**
- When a note to a waiting customer's present address counts as rejected, `note_rejected` is set,
  and when one is accepted it's cleared. Neither moves a job or an estimate.
- Saving a route never sets `note_rejected`, and clears it only if the email address has changed or
  the job has begun.
- When a save or a rescheduling gives a customer news, they're owed a note until their day ends. One
  who was already owed a note keeps the minutes that they've waited, unless the clock has been set
  back to before those began.
- A try ends what's owed, or begins the minutes again, only if the relay accepted or rejected a note
  to the present address.
- `note_overdue` is true exactly when a note has been owed for five minutes and its day isn't over.

**Only tested**
- The right answers from the relay count as rejections.
- Nothing else touches `note_rejected` or what's owed.
- The stream tells the screen when the five minutes are up.

### A change of time zone
**Proved**
- The check of the saved days finds a date exactly when one has appointments, would begin or end at
  another moment, and isn't over in both zones. It gives the earliest.

**Only tested**
- The server then refuses to start, and an empty day goes by the new zone.
- Together, these keep a crew from being double-booked.

### Access
**Proved**
- A crew's own day is its own route and nothing else, and a tap's search for another crew's job
  fails just as if there were no such job.

**Checked on every change,** which isn't saved if it breaks one of these
- Only a dispatcher changes the crews, the travel times, or a route's appointments and their order.
- Only its own crew taps a job, and a crew moves times only by a new tap.
- No appointment is on two routes, and no crew is in the middle of jobs on two days.

**Only tested**
- Each request can be made only by the callers that are listed for it.
- All that a crew receives is the same whether or not another crew has a job.
- After a reset, neither a replaced password nor an earlier session works.

### Failures
**Only tested**
- Saved changes and waiting notes survive a crash, a shutdown, a bad disk, a wrong clock and an
  outage of the relay.
