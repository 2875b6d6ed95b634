// The company's time zone, and what happens when it's changed.
import json
import server/scenarios {
  checkpoint, kill, program_is_running, send_sigterm, set_peer, start, wait,
}
import /src/samples { at, moment }
import /src/views { RouteView }
import ./helpers/crews { add_crew }
import ./helpers/edits { JobEdit }
import ./helpers/inboxes { notes_to }
import ./helpers/mondays { book, booking, plan_monday }
import ./helpers/service { is_refused, log_in, server_time, wait_until, with_server }
import ./helpers/steps { Job }

with scenarios

test "a day goes by the company's time zone" {
  with_server(() => {
    kill()
    start(["TIME_ZONE=Asia/Tokyo"])
    monday = plan_monday()
    _ = book(monday.dana, monday.blue, "di", at("23:30"))
    expect monday.board(monday.blue, "2027-03-02") == "di 23:30"
  })
}

test "on the day that the clocks go forward, midnight and the mail go by local time" {
  with_server(() => {
    kill()
    start(["TIME_ZONE=Europe/London"])
    monday = plan_monday()
    (dana, blue) = (monday.dana, monday.blue)
    since = checkpoint()

    // On 28 March, local midnight is at 23:00 UTC.
    midnight = at("23:00") + 27 * 24h
    too_late = dana.post("/appointments", booking(blue.id, "bo", midnight - 59m))
    expect is_refused(too_late, 400, "outside_day")
    _ = book(dana, blue, "ann", midnight - 2h)
    _ = book(dana, blue, "bo", midnight - 1h)
    _ = book(dana, blue, "cy", midnight)
    expect monday.board(blue, "2027-03-28") == "ann 21:00, bo 22:15"
    expect monday.board(blue, "2027-03-29") == "cy 23:00"
    expect notes_to(since, "bo") == ["23:15"]
  })
}

// Restarts the server in this zone. Returns what it logged if it refuses to start.
fn refusal_in(zone: Str) -> Text? {
  if program_is_running() { send_sigterm() }
  since = checkpoint()
  start(["TIME_ZONE={zone}"])
  if program_is_running() { return none }
  expect since.exit_codes() == [2] and since.outgoing_calls("MAIL").is_empty()
  since.log_lines().join("\n")
}

fn refusal_names(refusal: Text?, date: Str) -> Bool {
  refusal is some(message) and message.contains("TIME_ZONE") and message.contains(date)
}

test "the server won't start in a zone that would shift a day with bookings" {
  with_server(() => {
    dana = log_in("dana")
    _ = book(dana, add_crew(dana, "red"), "ann", moment("2030-03-04T17:00:00-08:00"))
    board = dana.get("/days/2030-03-05")
    expect board.int_at("routes.0.appointments.size") == 1

    expect refusal_names(refusal_in("America/Los_Angeles"), "2030-03-05")
    expect refusal_in("Europe/London") is none
    expect dana.get("/days/2030-03-05").body == board.body
  })
}

test "a refusal names the earliest date, and sends no note that's waiting" {
  with_server(() => {
    monday = plan_monday()
    _ = book(monday.dana, monday.red, "di", at("09:00") + 48h)
    set_peer("smtp", :down)
    monday.set_travel("ann", "bo", 20)
    wait(1s)
    kill()
    wait(2m)
    since = checkpoint()
    set_peer("smtp", :ok)
    expect refusal_names(refusal_in("Asia/Tokyo"), "2027-03-01")
    expect refusal_in("UTC") is none and notes_to(since, "bo").size == 1
  })
}

// Phoenix keeps its clocks as they are. Los Angeles joins it on 14 March, and leaves on 7 November.
test "a day is shifted if only its beginning is, or only its end" {
  date: Str = each("2027-03-14", "2027-11-07")
  with_server(() => {
    expect refusal_in("America/Phoenix") is none
    dana = log_in("dana")
    _ = book(dana, add_crew(dana, "red"), "ann", moment("{date}T12:00:00-07:00"))
    expect refusal_names(refusal_in("America/Los_Angeles"), date)
  })
}

// Monday ends in Tokyo nine hours before it does in UTC, and in Los Angeles eight hours after.
test "a day has to be over in both zones, even if the server was down at its end" {
  (zone, hours_later) = each(("Asia/Tokyo", 0), ("America/Los_Angeles", 8))
  with_server(() => {
    _ = plan_monday()
    kill()
    wait_until("23:59")
    wait(hours_later * 1h, jumps: 2)
    expect refusal_names(refusal_in(zone), "2027-03-01")
    wait(1m)
    expect refusal_in(zone) is none
  })
}

test "a day whose bookings have been canceled or moved goes by the new zone" {
  is_moved = each(false, true)
  with_server(() => {
    dana = log_in("dana")
    red = add_crew(dana, "red")
    ann = book(dana, red, "ann", moment("2030-03-04T17:00:00-08:00"))
    if is_moved {
      expect JobEdit.start(at("10:00")).send(dana, ann).status() == 200
      wait(48h, jumps: 2)
    } else {
      expect dana.delete("/appointments/{ann}").status() == 204
    }

    expect refusal_in("America/Los_Angeles") is none
    booked = dana.post("/appointments", booking(red.id, "bo", moment("2030-03-05T17:00:00-08:00")))
    expect booked.status() == 201 and booked.text_at("route.date") == "2030-03-05"
  })
}

// None of these changes its clocks before 28 March.
table Place | zone: Str        | hours_east: Int {
  utc       | "UTC"            | 0
  london    | "Europe/London"  | 0
  panama    | "America/Panama" | -5
  tokyo     | "Asia/Tokyo"     | 9
}

// The start of the day in this place that has that date in UTC.
fn Place.midnight(self, date: Moment) -> Moment { date - @hours_east * 1h }

// A number of six-hour periods, which are few so that bookings often coincide.
type Periods = Int where 0 <= it <= 3

type Move = book(Periods) | cancel(Job) | pass(Periods) | rezone(Place)

// `date` is the start in UTC of the date that it was booked on, in `place`.
data Booked { id: Text, start: Moment, date: Moment, place: Place }

// The test works out each zone's days for itself, so a start that's refused for no reason fails
// too.
test "no change of time zone double-books a crew, or refuses a good booking" (moves: [Move; 16]) {
  set_time_limit(5m)
  with_server(() => {
    dana = log_in("dana")
    red = add_crew(dana, "red")
    var place = Place.utc, booked = List<Booked>()
    for move in moves {
      now = server_time()
      match move {
        :book(periods) => {
          start = now.round_down(6h) + (periods + 1) * 6h
          date = (start + place.hours_east * 1h).round_down(24h)
          placed = dana.post("/appointments", booking(red.id, "ann", start))
          expect placed.status() == 201 and placed.text_at("route.date") == date.text()[..10]

          // Whatever else is booked for then has pushed it back.
          id = placed.text_at("id")
          route = json.decode<RouteView>(placed.json_at("route"))
          earliest = start + booked.count(other => other.start == start) * 1h
          expect route.appointments.any(stop => stop.id == id and stop.projected_start >= earliest)
          booked.push(Booked { id, start, date, place })
        }
        :cancel(job) => if not booked.is_empty() {
          expect dana.delete("/appointments/{booked.remove(job % booked.size).id}").status() == 204
        }
        :pass(periods) => wait((periods + 1) * 6h, jumps: 2)
        :rezone(to) => {
          shifted = booked.filter(job => {
            (was, would_be) = (job.place.midnight(job.date), to.midnight(job.date))
            was != would_be and now < max(was, would_be) + 24h
          })

          refusal = refusal_in(to.zone)
          if shifted.map(job => job.date).min() is some(date) {
            expect refusal_names(refusal, date.text()[..10]) and refusal_in(place.zone) is none
          } else {
            expect refusal is none
            place = to
          }
        }
      }
    }
  })
}
