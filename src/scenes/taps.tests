// A crew's taps, and how they and the clock push its day.
import server/scenarios { kill, start, wait }
import /src/samples { at }
import ./helpers/crews { route_in }
import ./helpers/mondays { as_planned, book, plan_monday, summary }
import ./helpers/service { is_refused, wait_until, with_server }

with scenarios

test "a late finish pushes the rest of the day, and flags what misses its window" {
  with_server(() => {
    monday = plan_monday()
    red = monday.red
    red.tap_at("09:00", "start", monday.ann)
    red.tap_at("10:40", "finish", monday.ann)
    expect monday.board(red) == "ann 09:00, bo 10:55!, cy 12:10"

    own = red.phone.get("/my/days/2027-03-01")
    expect summary(route_in(own)) == monday.board(red)
    expect own.text_at("appointments.0.finished_at") == "2027-03-01T10:40:00.000Z"

    // A quick job wins the time back, but only as far as the plan.
    red.tap_at("10:55", "start", monday.bo)
    red.tap_at("11:10", "finish", monday.bo)
    expect monday.board(red) == "ann 09:00, bo 10:55!, cy 12:00"
  })
}

test "a crew taps only its own jobs, in order, on their day" {
  with_server(() => {
    monday = plan_monday()
    red = monday.red
    expect monday.blue.tap("start", monday.ann).status() == 404
    expect monday.blue.own_day().appointments.is_empty()
    expect is_refused(red.tap("start", monday.bo), 409, "earlier_job_unfinished")
    expect is_refused(red.tap("finish", monday.ann), 409, "not_started")

    tomorrow = book(monday.dana, red, "di", at("09:00") + 24h)
    expect is_refused(red.tap("start", tomorrow), 409, "day_not_begun")
  })
}

test "a crew finishes yesterday's job before it starts today's" {
  with_server(() => {
    monday = plan_monday()
    red = monday.red
    tomorrow = book(monday.dana, red, "di", at("09:00") + 24h)
    red.tap_at("09:00", "start", monday.ann)

    wait(24h)
    expect is_refused(red.tap("start", tomorrow), 409, "earlier_job_unfinished")
    expect red.tap("finish", monday.ann).status() == 200
    expect red.tap("start", tomorrow).status() == 200
  })
}

test "a tap that a phone sends again doesn't move a day that's over" {
  with_server(() => {
    monday = plan_monday()
    monday.overrun()
    wait_until("23:55")
    wait(10m)
    wait(8h)
    repeated = monday.red.tap("finish", monday.ann)
    expect summary(route_in(repeated)) == "ann 09:00, bo 00:00!, cy 01:15!"
    expect monday.board(monday.red) == "ann 09:00, bo 00:00!, cy 01:15!"
  })
}

test "a job that overruns pushes the day before anyone taps, even across a restart" {
  with_server(() => {
    monday = plan_monday()
    monday.red.tap_at("09:00", "start", monday.ann)
    wait_until("10:00")
    expect monday.board(monday.red) == as_planned
    wait_until("10:01")
    expect monday.board(monday.red) == "ann 09:00, bo 10:16, cy 12:00"

    kill()
    wait_until("10:30")
    start([])
    wait(5s)
    expect monday.board(monday.red) == "ann 09:00, bo 10:45, cy 12:00"
    wait_until("10:31")
    expect monday.board(monday.red) == "ann 09:00, bo 10:46!, cy 12:01"
  })
}

test "a crew that never starts is flagged, and its day stops moving at midnight" {
  with_server(() => {
    monday = plan_monday()
    _ = book(monday.dana, monday.blue, "di", at("23:00"))
    wait_until("09:31")
    expect monday.board(monday.red) == "ann 09:31!, bo 10:46!, cy 12:01"

    wait_until("23:55")
    wait(10m)
    expect monday.board(monday.blue) == "di 00:00!"
  })
}

test "a day is over at midnight, even if its crew isn't due anywhere until later" {
  with_server(() => {
    monday = plan_monday()
    late = book(monday.dana, monday.blue, "ann", at("22:00"))
    _ = book(monday.dana, monday.blue, "bo", at("23:00"))
    monday.blue.tap_at("23:30", "start", late)
    expect monday.board(monday.blue) == "ann 23:30!, bo 00:45!"

    wait(45m)
    monday.set_travel("ann", "bo", 20)
    expect monday.board(monday.blue) == "ann 23:30!, bo 00:45!"
    wait(1h)
    expect monday.board(monday.blue) == "ann 23:30!, bo 00:45!"
  })
}
