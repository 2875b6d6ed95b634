// What the dispatcher's screen is sent, and when it's told to read it again.
import json
import tasks
import server/scenarios { checkpoint, send_sigterm, start, wait }
import /src/samples { at, clock_of }
import ./helpers/inboxes { notes_to }
import ./helpers/mondays {
  as_planned, book, booking, plan_flexible_monday, plan_monday, read_monday,
}
import ./helpers/screens { Screen, watch_monday }
import ./helpers/service { server_time, wait_until, with_server }
import ./helpers/steps { Minutes, Who, customers }

with scenarios

// The other tests read replies into the server's own types, so they'd miss a renamed field.
test "a route is sent with the fields that the README lists" {
  with_server(() => {
    monday = plan_monday()
    monday.red.tap_at("09:00", "start", monday.ann)
    monday.red.tap_at("10:40", "finish", monday.ann)
    monday.red.tap_at("10:50", "start", monday.bo)

    board = monday.dana.get("/days/2027-03-01")
    expect board.text_at("routes.0.date") == "2027-03-01"
    expect board.text_at("routes.0.crew") == monday.red.id
    expect board.json_at("routes.0.out_of_date") == "false"
    expect board.json_at("routes.0.appointments.1")
      == json.object()
        .put("id", monday.bo)
        .put("customer", "bo")
        .put("email", "bo@example.com")
        .put("address", "bo's house")
        .put("planned_start", at("10:15"))
        .put("duration_minutes", 60)
        .object("window", json.object().put("opens", at("10:15")).put("closes", at("10:45")))
        .put("travel_minutes", 15)
        .put("status", "started")
        .put("started_at", at("10:50"))
        .opt_text("finished_at", none)
        .put("projected_start", at("10:55"))
        .put("projected_finish", at("11:55"))
        .put("flagged", true)
        .put("note_rejected", false)
        .put("note_overdue", false)
        .finish()
  })
}

test "the screen is told of each change to its day, and of no other" {
  with_server(() => {
    monday = plan_monday()
    var screen = Screen(monday.dana)
    expect screen.look() == 1 and screen.shown() == [as_planned]

    _ = book(monday.dana, monday.blue, "di", at("09:00") + 24h)
    expect screen.look() == 0
    monday.red.tap_at("09:00", "start", monday.ann)
    expect screen.look() == 1 and screen.routes[0].appointments[0].status is :started

    wait_until("09:59")
    wait_until("10:02")
    expect screen.look() == 2 and screen.shown() == ["ann 09:00, bo 10:17, cy 12:00"]

    monday.amend(monday.cy, :crew(monday.blue))
    expect screen.look() == 1 and screen.shown() == ["ann 09:00, bo 10:17", "cy 12:00"]
    monday.cancel(monday.cy)
    expect screen.look() == 1 and screen.shown() == ["ann 09:00, bo 10:17", ""]
  })
}

test "a screen that reconnects after a shutdown catches up" {
  with_server(() => {
    monday = plan_monday()
    events = Screen(monday.dana).events
    send_sigterm()
    expect events.wait_for_close(1s) == 1000

    start([])
    _ = book(monday.dana, monday.blue, "di", at("12:00"))
    var screen = Screen(monday.dana)
    expect screen.look() == 1 and screen.shown() == [as_planned, "di 12:00"]
  })
}

test "when crews tap at the same time, the screen ends up with every tap" {
  with_server(() => {
    monday = plan_monday()
    di = book(monday.dana, monday.blue, "di", at("09:00"))
    var screen = watch_monday(monday.dana)
    _ = simulate(only: [], () => {
      tasks.all(() => monday.red.tap("start", monday.ann), () => monday.blue.tap("start", di))
    })

    screen.look()
    expect screen.routes.map(route => route.appointments[0].status) == [:started, :started]
  })
}

type Step =
  | pass(Minutes)
  | tap(Bool)
  | reassign(Who, Bool)
  | replan(Who, Minutes)
  | set_travel(Who, Minutes)

// This checks the spec's own sentences from outside, with the test's own record of travel times.
test "whatever happens in a day, the screen and the mail follow the rules" (steps: [Step; 8]) {
  set_time_limit(5m)
  with_server(() => {
    since = checkpoint()
    monday = plan_flexible_monday()
    ids = monday.ids()

    // The time between two of the houses is kept under the third's position.
    var travel = [15, 15, 15]
    var screen = Screen(monday.dana)
    for step in steps {
      match step {
        :pass(minutes) => wait(minutes * 1m, jumps: 2)
        :tap(is_red) => monday.crew(is_red).tap_next()
        :reassign(who, to_red) =>
          expect monday.try_amend(ids[who], :crew(monday.crew(to_red))).status() is 200 | 409
        :replan(who, minutes) => {
          start = server_time().round_down(1m) + minutes * 1m
          body = booking(monday.red.id, customers[who], start)
          expect monday.try_amend(ids[who], :body(body)).status() is 200 | 409
        }
        :set_travel(third, minutes) => {
          monday.set_travel(customers[(third + 1) % 3], customers[(third + 2) % 3], minutes)
          travel[third] = minutes
        }
      }

      screen.look()

      expect screen.routes.flat_map(route => route.appointments.map(stop => stop.id)).sorted()
        == ids.sorted()
      for route in screen.routes {
        for place, stop in route.appointments {
          expect stop.projected_start >= stop.planned_start
          expect stop.flagged == (stop.projected_start > stop.window.closes)
          if stop.status is :waiting and place > 0 {
            previous = route.appointments[place - 1]
            third = customers.find_where(
              name => name != stop.customer and name != previous.customer
            ) else panic("there are three")
            expect stop.projected_start >= previous.projected_finish + travel[third] * 1m
          }
        }
      }
    }

    // A last edit of each waiting job sends whatever the clock's notes had held back.
    wait(1m - checkpoint().at % 60_000 * 1ms + 2s)
    for id in ids { _ = monday.try_amend(id, :nothing) }
    screen.look()

    expect screen.routes == read_monday(monday.dana)
    for route in screen.routes {
      for stop in route.appointments {
        if stop.status is not :waiting { continue }
        first_planned =
          as_planned.cut_text("{stop.customer} ").1?.first_bytes(5) else panic("it was booked")
        expect (notes_to(since, stop.customer).last() else first_planned)
          == clock_of(stop.projected_start)
      }
    }
  })
}
