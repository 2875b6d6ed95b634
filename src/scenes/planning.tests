// Booking, editing and canceling jobs, and setting travel times.
import json
import tasks
import server/scenarios { TestClient, checkpoint }
import /src/appointment { Appointment }
import /src/samples { at }
import /src/views { RouteView, StopView }
import ./helpers/crews { add_crew }
import ./helpers/inboxes { is_nobody_mailed, last_note_apologizes, notes_to }
import ./helpers/mondays { as_planned, book, booking, plan_early_monday, plan_monday }
import ./helpers/screens { refuses, watch_monday }
import ./helpers/service { is_refused, log_in, with_server }

with scenarios

test "a booking that leaves too little time pushes the later ones" {
  with_server(() => {
    monday = plan_monday()
    expect monday.board(monday.red) == as_planned

    // A second job at one address needs no travel time.
    _ = book(monday.dana, monday.red, "ann", at("09:45"))
    expect monday.board(monday.red) == "ann 09:00, ann 10:00, bo 11:15!, cy 12:30"
    expect monday.board(monday.blue) == "" and monday.board(monday.red, "2027-03-02") == ""
  })
}

test "a booking is refused until its travel times are known" {
  with_server(() => {
    monday = plan_monday()
    refusal = monday.dana.post("/appointments", booking(monday.red.id, "di", at("14:00")))
    expect is_refused(refusal, 409, "unknown_travel")
    expect refusal.text_at("from") == "cy's house" and refusal.text_at("to") == "di's house"
    expect monday.board(monday.red) == as_planned
  })
}

test "a booking that makes no sense is refused" {
  with_server(() => {
    monday = plan_monday()
    good = booking(monday.blue.id, "di", at("14:00"))
    for (body, status, code) in [
      (booking("nobody", "di", at("14:00")), 400, "unknown_crew"),
      (booking(monday.blue.id, "di", at("08:00")), 409, "window_closed"),
      (booking(monday.blue.id, "di", at("23:01")), 400, "outside_day"),
      (booking(monday.blue.id, "di", at("14:00") + 1s), 400, "not_whole_minutes"),
      (good.replace("2027-03-01", "9999-12-31"), 400, "outside_day"),
      (good.replace("14:30", "13:30"), 400, "outside_window"),
      (good.replace("di@example.com", "di"), 400, "bad_email"),
    ] {
      expect is_refused(monday.dana.post("/appointments", body), status, code)
    }

    expect monday.board(monday.blue) == ""
  })
}

test "a customer's name may have 200 bytes, and an address 300" {
  with_server(() => {
    monday = plan_early_monday()
    for (letters, address_size, status, shown) in [
      (101, 300, 400, ""),
      (100, 301, 400, ""),
      (100, 300, 201, "{"é".repeat(100)} 14:00"),
    ] {
      body = booking(monday.blue.id, "di", at("14:00"))
        .replace(`"di"`, json.quote("é".repeat(letters)))
        .replace("di's house", "x".repeat(address_size))
      expect monday.dana.post("/appointments", body).status() == status
      expect monday.board(monday.blue) == shown
    }
  })
}

test "a flagged appointment is swapped to another crew" {
  with_server(() => {
    monday = plan_monday()
    monday.overrun()

    // Red would now go from Ann straight to Cy.
    expect is_refused(monday.try_amend(monday.bo, :crew(monday.blue)), 409, "unknown_travel")
    expect monday.board(monday.blue) == ""
    monday.set_travel("ann", "cy", 85)
    monday.amend(monday.bo, :crew(monday.blue))
    expect monday.board(monday.red) == "ann 09:00, cy 12:05"
    expect monday.board(monday.blue) == "bo 10:40"

    expect monday.red.tap("start", monday.bo).status() == 404
    expect monday.blue.tap("start", monday.bo).status() == 200
    expect is_refused(monday.try_amend(monday.bo, :crew(monday.red)), 409, "already_started")
  })
}

test "a customer who is called may agree to a later window or another day, or cancel" {
  with_server(() => {
    monday = plan_monday()
    monday.overrun()
    (dana, bo) = (monday.dana, "/appointments/{monday.bo}")

    closed = `{"window":{"opens":"2027-03-01T10:15:00Z","closes":"2027-03-01T10:39:00Z"}}`
    expect is_refused(dana.patch(bo, closed), 409, "window_closed")
    expect dana.patch(bo, closed.replace("10:39", "11:00")).status() == 200
    expect monday.board(monday.red) == "ann 09:00, bo 10:55, cy 12:10"

    tuesday = booking(monday.red.id, "cy", at("09:00") + 24h)
    monday.amend(monday.cy, :body(tuesday))
    expect monday.board(monday.red, "2027-03-02") == "cy 09:00"

    expect dana.delete(bo).status() == 204 and dana.delete(bo).status() == 404
    expect is_refused(monday.try_cancel(monday.ann), 409, "already_started")
    expect monday.board(monday.red) == "ann 09:00"
  })
}

test "a cancellation is refused until the travel time that it leaves is known" {
  with_server(() => {
    monday = plan_early_monday()
    _ = book(monday.dana, monday.red, "cy", at("12:00"))
    since = checkpoint()
    expect refuses(monday.dana, 409, "unknown_travel", () => monday.try_cancel(monday.bo))
    refusal = monday.try_cancel(monday.bo)
    expect refusal.text_at("from") == "ann's house" and refusal.text_at("to") == "cy's house"

    monday.set_travel("ann", "cy", 15)
    monday.cancel(monday.bo)
    expect monday.board(monday.red) == "ann 09:00, cy 12:00" and is_nobody_mailed(since)
  })
}

test "an edit keeps the order of appointments that are planned for the same time" {
  with_server(() => {
    dana = log_in("dana")
    red = add_crew(dana, "red")
    ids = [book(dana, red, "ann", at("10:00")), book(dana, red, "ann", at("10:00"))]
    edited = dana.patch("/appointments/{ids[0]}", `{"duration_minutes":20}`)
    expect edited.text_at("route.appointments.0.id") == ids[0]
  })
}

test "if a job is swapped as its crew starts it, only one of those happens" {
  with_server(() => {
    monday = plan_monday()
    (started, swapped) = simulate(only: [], () => {
      tasks.all(
        () => monday.red.tap("start", monday.ann),
        () => monday.try_amend(monday.ann, :crew(monday.blue)),
      )
    })

    outcome =
      (started.status(), swapped.status(), monday.board(monday.red), monday.board(monday.blue))
    expect outcome == (200, 409, as_planned, "")
      or outcome == (404, 200, "bo 10:15, cy 12:00", "ann 09:00")
  })
}

test "a new travel time moves the jobs that are still ahead" {
  with_server(() => {
    monday = plan_monday()
    monday.set_travel("bo", "ann", 50)
    expect monday.board(monday.red) == "ann 09:00, bo 10:50!, cy 12:05"

    monday.overrun()
    monday.red.tap_at("11:30", "start", monday.bo)
    monday.set_travel("bo", "ann", 90)
    monday.set_travel("bo", "cy", 5)
    expect monday.board(monday.red) == "ann 09:00, bo 11:30!, cy 12:35!"
  })
}

fn tuesdays_bookings(dispatcher: TestClient) -> List<Appointment> {
  route = json.decode<RouteView>(dispatcher.get("/days/2027-03-02").json_at("routes.0"))
  route.appointments.map(stop => {
    StopView { id, customer, email, address, planned_start, duration_minutes, window, .. } = stop
    Appointment { id, customer, email, address, planned_start, duration_minutes, window }
  })
}

test "a new travel time leaves every job on a long route as it was booked" {
  with_server(() => {
    monday = plan_monday()
    (dana, red) = (monday.dana, monday.red)
    for number in 0..6 {
      _ = book(
        dana,
        red,
        if number % 2 == 0 { "ann" } else { "bo" },
        at("09:00") + 24h + number * 75m,
      )
    }

    before = tuesdays_bookings(dana)
    monday.set_travel("ann", "bo", 20)
    expect tuesdays_bookings(dana) == before
    expect monday.board(red, "2027-03-02")
      == "ann 09:00, bo 10:20, ann 11:40, bo 13:00, ann 14:20, bo 15:40"
  })
}

test "a respelled address is a new one, with its own travel times" {
  with_server(() => {
    monday = plan_early_monday()
    var screen = watch_monday(monday.dana)
    since = checkpoint()
    monday.set_travel("ann", "Bo", 50)
    expect monday.board(monday.red) == "ann 09:00, bo 10:15"
    expect screen.look() == 0 and is_nobody_mailed(since)

    monday.amend(monday.bo, :house("Bo"))
    expect monday.board(monday.red) == "ann 09:00, bo 10:50!"
    expect notes_to(since, "bo") == ["10:50"] and last_note_apologizes(since, "bo")
  })
}
