// These tests run the real server on a simulated network, disk and clock. Each begins on Monday
// 2027-03-01, just after 09:00 UTC.
import json
import tasks
import server/scenarios { TestClient, checkpoint, kill, send_sigterm, start, wait }
import ./appointment { Appointment }
import ./samples { at, clock_of }
import ./scenes/helpers/crews { add_crew, route_in }
import ./scenes/helpers/inboxes { notes_to }
import ./scenes/helpers/mondays {
  as_planned, book, booking, plan_flexible_monday, plan_monday, read_monday, summary,
}
import ./scenes/helpers/screens { Screen, watch_monday }
import ./scenes/helpers/service { is_refused, log_in, server_time, wait_until, with_server }
import ./scenes/helpers/steps { Minutes, Who, customers }
import ./views { RouteView, StopView }

with scenarios

test "a booking that leaves too little time pushes the later ones" {
  with_server(() => {
    monday = plan_monday()
    expect monday.board(monday.red) == as_planned

    // A second job at one address needs no travel time.
    _ = book(monday.dana, monday.red, "ann", at("09:45"))
    expect monday.board(monday.red) == "ann 09:00, ann 10:00, bo 11:15!, cy 12:30"
    expect monday.board(monday.blue) == "" and monday.board(monday.red, "2027-03-02") == ""
  })
}

test "a booking is refused until its travel times are known" {
  with_server(() => {
    monday = plan_monday()
    refusal = monday.dana.post("/appointments", booking(monday.red.id, "di", at("14:00")))
    expect is_refused(refusal, 409, "unknown_travel")
    expect refusal.text_at("from") == "cy's house" and refusal.text_at("to") == "di's house"
    expect monday.board(monday.red) == as_planned
  })
}

test "a booking that makes no sense is refused" {
  with_server(() => {
    monday = plan_monday()
    good = booking(monday.blue.id, "di", at("14:00"))
    for (body, status, code) in [
      (booking("nobody", "di", at("14:00")), 400, "unknown_crew"),
      (booking(monday.blue.id, "di", at("08:00")), 409, "window_closed"),
      (booking(monday.blue.id, "di", at("23:01")), 400, "outside_day"),
      (booking(monday.blue.id, "di", at("14:00") + 1s), 400, "not_whole_minutes"),
      (good.replace("2027-03-01", "9999-12-31"), 400, "outside_day"),
      (good.replace("14:30", "13:30"), 400, "outside_window"),
      (good.replace("di@example.com", "di"), 400, "bad_email"),
    ] {
      expect is_refused(monday.dana.post("/appointments", body), status, code)
    }

    expect monday.board(monday.blue) == ""
  })
}

test "a late finish pushes the rest of the day, and flags what misses its window" {
  with_server(() => {
    monday = plan_monday()
    red = monday.red
    red.tap_at("09:00", "start", monday.ann)
    red.tap_at("10:40", "finish", monday.ann)
    expect monday.board(red) == "ann 09:00, bo 10:55!, cy 12:10"

    own = red.phone.get("/my/days/2027-03-01")
    expect summary(route_in(own)) == monday.board(red)
    expect own.text_at("appointments.0.finished_at") == "2027-03-01T10:40:00.000Z"

    // A quick job wins the time back, but only as far as the plan.
    red.tap_at("10:55", "start", monday.bo)
    red.tap_at("11:10", "finish", monday.bo)
    expect monday.board(red) == "ann 09:00, bo 10:55!, cy 12:00"
  })
}

// The other tests read replies into the server's own types, so they'd miss a renamed field.
test "a route is sent with the fields that the README lists" {
  with_server(() => {
    monday = plan_monday()
    monday.red.tap_at("09:00", "start", monday.ann)
    monday.red.tap_at("10:40", "finish", monday.ann)
    monday.red.tap_at("10:50", "start", monday.bo)

    board = monday.dana.get("/days/2027-03-01")
    expect board.text_at("routes.0.date") == "2027-03-01"
    expect board.text_at("routes.0.crew") == monday.red.id
    expect board.json_at("routes.0.out_of_date") == "false"
    expect board.json_at("routes.0.appointments.1")
      == json.object()
        .put("id", monday.bo)
        .put("customer", "bo")
        .put("email", "bo@example.com")
        .put("address", "bo's house")
        .put("planned_start", at("10:15"))
        .put("duration_minutes", 60)
        .object("window", json.object().put("opens", at("10:15")).put("closes", at("10:45")))
        .put("travel_minutes", 15)
        .put("status", "started")
        .put("started_at", at("10:50"))
        .opt_text("finished_at", none)
        .put("projected_start", at("10:55"))
        .put("projected_finish", at("11:55"))
        .put("flagged", true)
        .put("note_rejected", false)
        .put("note_overdue", false)
        .finish()
  })
}

test "a crew taps only its own jobs, in order, on their day" {
  with_server(() => {
    monday = plan_monday()
    red = monday.red
    expect monday.blue.tap("start", monday.ann).status() == 404
    expect monday.blue.own_day().appointments.is_empty()
    expect is_refused(red.tap("start", monday.bo), 409, "earlier_job_unfinished")
    expect is_refused(red.tap("finish", monday.ann), 409, "not_started")

    tomorrow = book(monday.dana, red, "di", at("09:00") + 24h)
    expect is_refused(red.tap("start", tomorrow), 409, "day_not_begun")
  })
}

test "a crew finishes yesterday's job before it starts today's" {
  with_server(() => {
    monday = plan_monday()
    red = monday.red
    tomorrow = book(monday.dana, red, "di", at("09:00") + 24h)
    red.tap_at("09:00", "start", monday.ann)

    wait(24h)
    expect is_refused(red.tap("start", tomorrow), 409, "earlier_job_unfinished")
    expect red.tap("finish", monday.ann).status() == 200
    expect red.tap("start", tomorrow).status() == 200
  })
}

test "a job that overruns pushes the day before anyone taps, even across a restart" {
  with_server(() => {
    monday = plan_monday()
    monday.red.tap_at("09:00", "start", monday.ann)
    wait_until("10:00")
    expect monday.board(monday.red) == as_planned
    wait_until("10:01")
    expect monday.board(monday.red) == "ann 09:00, bo 10:16, cy 12:00"

    kill()
    wait_until("10:30")
    start([])
    wait(5s)
    expect monday.board(monday.red) == "ann 09:00, bo 10:45, cy 12:00"
    wait_until("10:31")
    expect monday.board(monday.red) == "ann 09:00, bo 10:46!, cy 12:01"
  })
}

test "a crew that never starts is flagged, and its day stops moving at midnight" {
  with_server(() => {
    monday = plan_monday()
    _ = book(monday.dana, monday.blue, "di", at("23:00"))
    wait_until("09:31")
    expect monday.board(monday.red) == "ann 09:31!, bo 10:46!, cy 12:01"

    wait_until("23:55")
    wait(10m)
    expect monday.board(monday.blue) == "di 00:00!"
  })
}

test "a day is over at midnight, even if its crew isn't due anywhere until later" {
  with_server(() => {
    monday = plan_monday()
    late = book(monday.dana, monday.blue, "ann", at("22:00"))
    _ = book(monday.dana, monday.blue, "bo", at("23:00"))
    monday.blue.tap_at("23:30", "start", late)
    expect monday.board(monday.blue) == "ann 23:30!, bo 00:45!"

    wait(45m)
    monday.set_travel("ann", "bo", 20)
    expect monday.board(monday.blue) == "ann 23:30!, bo 00:45!"
    wait(1h)
    expect monday.board(monday.blue) == "ann 23:30!, bo 00:45!"
  })
}

test "a flagged appointment is swapped to another crew" {
  with_server(() => {
    monday = plan_monday()
    monday.overrun()

    // Red would now go from Ann straight to Cy.
    expect is_refused(monday.try_amend(monday.bo, :crew(monday.blue)), 409, "unknown_travel")
    expect monday.board(monday.blue) == ""
    monday.set_travel("ann", "cy", 85)
    monday.amend(monday.bo, :crew(monday.blue))
    expect monday.board(monday.red) == "ann 09:00, cy 12:05"
    expect monday.board(monday.blue) == "bo 10:40"

    expect monday.red.tap("start", monday.bo).status() == 404
    expect monday.blue.tap("start", monday.bo).status() == 200
    expect is_refused(monday.try_amend(monday.bo, :crew(monday.red)), 409, "already_started")
  })
}

test "a customer who is called may agree to a later window or another day, or cancel" {
  with_server(() => {
    monday = plan_monday()
    monday.overrun()
    (dana, bo) = (monday.dana, "/appointments/{monday.bo}")

    closed = `{"window":{"opens":"2027-03-01T10:15:00Z","closes":"2027-03-01T10:39:00Z"}}`
    expect is_refused(dana.patch(bo, closed), 409, "window_closed")
    expect dana.patch(bo, closed.replace("10:39", "11:00")).status() == 200
    expect monday.board(monday.red) == "ann 09:00, bo 10:55, cy 12:10"

    tuesday = booking(monday.red.id, "cy", at("09:00") + 24h)
    monday.amend(monday.cy, :body(tuesday))
    expect monday.board(monday.red, "2027-03-02") == "cy 09:00"

    expect dana.delete(bo).status() == 204 and dana.delete(bo).status() == 404
    expect is_refused(monday.try_cancel(monday.ann), 409, "already_started")
    expect monday.board(monday.red) == "ann 09:00"
  })
}

test "an edit keeps the order of appointments that are planned for the same time" {
  with_server(() => {
    dana = log_in("dana")
    red = add_crew(dana, "red")
    ids = [book(dana, red, "ann", at("10:00")), book(dana, red, "ann", at("10:00"))]
    edited = dana.patch("/appointments/{ids[0]}", `{"duration_minutes":20}`)
    expect edited.text_at("route.appointments.0.id") == ids[0]
  })
}

test "if a job is swapped as its crew starts it, only one of those happens" {
  with_server(() => {
    monday = plan_monday()
    (started, swapped) = simulate(only: [], () => {
      tasks.all(
        () => monday.red.tap("start", monday.ann),
        () => monday.try_amend(monday.ann, :crew(monday.blue)),
      )
    })

    outcome =
      (started.status(), swapped.status(), monday.board(monday.red), monday.board(monday.blue))
    expect outcome == (200, 409, as_planned, "")
      or outcome == (404, 200, "bo 10:15, cy 12:00", "ann 09:00")
  })
}

test "a new travel time moves the jobs that are still ahead" {
  with_server(() => {
    monday = plan_monday()
    monday.set_travel("bo", "ann", 50)
    expect monday.board(monday.red) == "ann 09:00, bo 10:50!, cy 12:05"

    monday.overrun()
    monday.red.tap_at("11:30", "start", monday.bo)
    monday.set_travel("bo", "ann", 90)
    monday.set_travel("bo", "cy", 5)
    expect monday.board(monday.red) == "ann 09:00, bo 11:30!, cy 12:35!"
  })
}

test "a new travel time leaves every job on a long route as it was booked" {
  with_server(() => {
    monday = plan_monday()
    (dana, red) = (monday.dana, monday.red)
    for number in 0..6 {
      _ = book(
        dana,
        red,
        if number % 2 == 0 { "ann" } else { "bo" },
        at("09:00") + 24h + number * 75m,
      )
    }

    before = tuesdays_bookings(dana)
    monday.set_travel("ann", "bo", 20)
    expect tuesdays_bookings(dana) == before
    expect monday.board(red, "2027-03-02")
      == "ann 09:00, bo 10:20, ann 11:40, bo 13:00, ann 14:20, bo 15:40"
  })
}

fn tuesdays_bookings(dispatcher: TestClient) -> List<Appointment> {
  route = json.decode<RouteView>(dispatcher.get("/days/2027-03-02").json_at("routes.0"))
  route.appointments.map(stop => {
    StopView { id, customer, email, address, planned_start, duration_minutes, window, .. } = stop
    Appointment { id, customer, email, address, planned_start, duration_minutes, window }
  })
}

test "the screen is told of each change to its day, and of no other" {
  with_server(() => {
    monday = plan_monday()
    var screen = Screen(monday.dana)
    expect screen.look() == 1 and screen.shown() == [as_planned]

    _ = book(monday.dana, monday.blue, "di", at("09:00") + 24h)
    expect screen.look() == 0
    monday.red.tap_at("09:00", "start", monday.ann)
    expect screen.look() == 1 and screen.routes[0].appointments[0].status is :started

    wait_until("09:59")
    wait_until("10:02")
    expect screen.look() == 2 and screen.shown() == ["ann 09:00, bo 10:17, cy 12:00"]

    monday.amend(monday.cy, :crew(monday.blue))
    expect screen.look() == 1 and screen.shown() == ["ann 09:00, bo 10:17", "cy 12:00"]
    monday.cancel(monday.cy)
    expect screen.look() == 1 and screen.shown() == ["ann 09:00, bo 10:17", ""]
  })
}

test "a screen that reconnects after a shutdown catches up" {
  with_server(() => {
    monday = plan_monday()
    events = Screen(monday.dana).events
    send_sigterm()
    expect events.wait_for_close(1s) == 1000

    start([])
    _ = book(monday.dana, monday.blue, "di", at("12:00"))
    var screen = Screen(monday.dana)
    expect screen.look() == 1 and screen.shown() == [as_planned, "di 12:00"]
  })
}

test "when crews tap at the same time, the screen ends up with every tap" {
  with_server(() => {
    monday = plan_monday()
    di = book(monday.dana, monday.blue, "di", at("09:00"))
    var screen = watch_monday(monday.dana)
    _ = simulate(only: [], () => {
      tasks.all(() => monday.red.tap("start", monday.ann), () => monday.blue.tap("start", di))
    })

    screen.look()
    expect screen.routes.map(route => route.appointments[0].status) == [:started, :started]
  })
}

test "a tap that a phone sends again doesn't move a day that's over" {
  with_server(() => {
    monday = plan_monday()
    monday.overrun()
    wait_until("23:55")
    wait(10m)
    wait(8h)
    repeated = monday.red.tap("finish", monday.ann)
    expect summary(route_in(repeated)) == "ann 09:00, bo 00:00!, cy 01:15!"
    expect monday.board(monday.red) == "ann 09:00, bo 00:00!, cy 01:15!"
  })
}

type Step =
  | pass(Minutes)
  | tap(Bool)
  | reassign(Who, Bool)
  | replan(Who, Minutes)
  | set_travel(Who, Minutes)

// This checks the spec's own sentences from outside, with the test's own record of travel times.
test "whatever happens in a day, the screen and the mail follow the rules" (steps: [Step; 8]) {
  set_time_limit(5m)
  with_server(() => {
    since = checkpoint()
    monday = plan_flexible_monday()
    ids = monday.ids()

    // The time between two of the houses is kept under the third's position.
    var travel = [15, 15, 15]
    var screen = Screen(monday.dana)
    for step in steps {
      match step {
        :pass(minutes) => wait(minutes * 1m, jumps: 2)
        :tap(is_red) => monday.crew(is_red).tap_next()
        :reassign(who, to_red) =>
          expect monday.try_amend(ids[who], :crew(monday.crew(to_red))).status() is 200 | 409
        :replan(who, minutes) => {
          start = server_time().round_down(1m) + minutes * 1m
          body = booking(monday.red.id, customers[who], start)
          expect monday.try_amend(ids[who], :body(body)).status() is 200 | 409
        }
        :set_travel(third, minutes) => {
          monday.set_travel(customers[(third + 1) % 3], customers[(third + 2) % 3], minutes)
          travel[third] = minutes
        }
      }

      screen.look()

      expect screen.routes.flat_map(route => route.appointments.map(stop => stop.id)).sorted()
        == ids.sorted()
      for route in screen.routes {
        for place, stop in route.appointments {
          expect stop.projected_start >= stop.planned_start
          expect stop.flagged == (stop.projected_start > stop.window.closes)
          if stop.status is :waiting and place > 0 {
            previous = route.appointments[place - 1]
            third = customers.find_where(
              name => name != stop.customer and name != previous.customer
            ) else panic("there are three")
            expect stop.projected_start >= previous.projected_finish + travel[third] * 1m
          }
        }
      }
    }

    // A last edit of each waiting job sends whatever the clock's notes had held back.
    wait(1m - checkpoint().at % 60_000 * 1ms + 2s)
    for id in ids { _ = monday.try_amend(id, :nothing) }
    screen.look()

    expect screen.routes == read_monday(monday.dana)
    for route in screen.routes {
      for stop in route.appointments {
        if stop.status is not :waiting { continue }
        first_planned =
          as_planned.cut_text("{stop.customer} ").1?.first_bytes(5) else panic("it was booked")
        expect (notes_to(since, stop.customer).last() else first_planned)
          == clock_of(stop.projected_start)
      }
    }
  })
}
