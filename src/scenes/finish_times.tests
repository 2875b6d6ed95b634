// A finish that gives its own time, in `at`.
import tasks
import server/scenarios { checkpoint, kill, move_clock, start, wait }
import /src/samples { at, moment }
import ./helpers/crews { TestCrew, route_in }
import ./helpers/inboxes { notes_to }
import ./helpers/mondays { Monday, book, plan_flexible_monday, read_monday, summary }
import ./helpers/screens { refuses, watch_monday }
import ./helpers/service { is_refused, server_time, wait_until, with_server }
import ./helpers/steps { House, Job, Minutes, Roads, customers, pick_waiting }

with scenarios

// Red started at Ann's at 09:00, and has tapped nothing since. Bo and Cy follow with no time to
// spare, and every house is 15 minutes from every other.
fn forget_finish_until(clock: Str) -> Monday {
  move_clock(-1h)
  monday = plan_flexible_monday(cys_start: "11:30")
  monday.red.tap_at("09:00", "start", monday.ann)
  wait_until(clock)
  monday
}

test "a crew that says when it finished isn't counted as making its journey again" {
  with_server(() => {
    monday = forget_finish_until("10:20")
    var screen = watch_monday(monday.dana)
    expect screen.shown() == ["ann 09:00, bo 10:35, cy 11:50"]

    since = checkpoint()
    route = route_in(monday.red.finish_as_of(monday.ann, at("10:00")))
    expect summary(route) == "ann 09:00, bo 10:20, cy 11:35"
    expect route.appointments[0].finished_at == at("10:00")
    expect route.appointments[0].projected_finish == at("10:00")
    expect screen.look() == 1 and screen.routes == [route]
    expect notes_to(since, "bo") == ["10:20"] and notes_to(since, "cy") == ["11:35"]

    kill()
    start([])
    expect read_monday(monday.dana) == [route]
    expect summary(route_in(monday.red.tap("start", monday.bo))) == summary(route)
    wait(5s)
    expect since.outgoing_calls("MAIL").size == 2
  })
}

test "an earlier finish takes away just the flags that it makes needless" {
  (finished, shown) = each(
    ("10:00", "ann 09:00, bo 10:40, cy 11:55"),
    ("10:30", "ann 09:00, bo 10:45, cy 12:00"),
    ("10:31", "ann 09:00, bo 10:46!, cy 12:01!"),
  )
  with_server(() => {
    monday = forget_finish_until("10:40")
    expect monday.board(monday.red) == "ann 09:00, bo 10:55!, cy 12:10!"
    expect monday.red.finish_as_of(monday.ann, at(finished)).status() == 200
    expect monday.board(monday.red) == shown
  })
}

test "a finish counts as the minute that its time is in, or else as the present one" {
  unmoved = "ann 09:00, bo 10:35, cy 11:50"
  (body, finished, shown): (Str, Str, Str) = each(
    ("", "10:20", unmoved),
    (`{}`, "10:20", unmoved),
    (`{"at":null}`, "10:20", unmoved),
    (`{"phone":"red's"}`, "10:20", unmoved),
    (`{"at":"2027-03-01T10:20:59Z"}`, "10:20", unmoved),
    (`{"at":"2027-03-01T10:09:59Z"}`, "10:09", "ann 09:00, bo 10:24, cy 11:39"),
    (`{"at":"2027-03-01T11:09:59.999+01:00"}`, "10:09", "ann 09:00, bo 10:24, cy 11:39"),
  )
  with_server(() => {
    monday = forget_finish_until("10:20")
    since = checkpoint()
    route = route_in(monday.red.finish_with(monday.ann, body))
    expect route.appointments[0].finished_at == at(finished) and summary(route) == shown
    expect notes_to(since, "bo") == [shown[14..19]] and notes_to(since, "cy") == [shown[24..]]
  })
}

test "a finish before the start or in the future is refused, and changes nothing" {
  with_server(() => {
    monday = forget_finish_until("10:20")
    Monday { red, ann, .. } = monday
    for finished in [
      at("10:21"),
      at("08:59"),
      at("09:00") - 1ms,
      moment("0001-01-01T00:00:01Z"),
      moment("9999-12-31T23:59:59Z"),
    ] {
      expect refuses(monday.dana, 400, "bad_finish_time", () => red.finish_as_of(ann, finished))
    }

    for body in [`{"at":"ten"}`, `{"at":10}`, "ten"] {
      expect refuses(monday.dana, 400, "bad_request", () => red.finish_with(ann, body))
    }

    expect monday.stop(ann).status is :started
    expect summary(route_in(red.finish_as_of(ann, at("09:00")))) == "ann 09:00, bo 10:20, cy 11:35"
  })
}

test "a repeated finish keeps its time, and the other refusals come before a bad time" {
  with_server(() => {
    monday = forget_finish_until("10:20")
    Monday { red, blue, ann, bo, cy, .. } = monday
    expect red.finish_as_of(ann, at("10:00")).status() == 200
    expect red.tap("start", bo).status() == 200

    wait_until("10:22")
    var screen = watch_monday(monday.dana)
    since = checkpoint()
    for repeat in [
      red.finish_as_of(ann, at("10:05")),
      red.finish_as_of(ann, at("11:00")),
      red.finish_with(ann, "ten"),
    ] {
      expect [route_in(repeat)] == screen.routes
    }

    expect is_refused(red.finish_as_of(cy, at("11:00")), 409, "not_started")
    expect is_refused(red.finish_with(cy, "ten"), 409, "not_started")
    expect blue.finish_as_of(bo, at("10:21")).status() == 404
    expect blue.finish_with(bo, "ten").status() == 404
    expect screen.look() == 0 and since.outgoing_calls("MAIL").is_empty()
    expect monday.stop(ann).finished_at == at("10:00")
  })
}

test "a crew says when it finished yesterday's job, and can then start today's" {
  with_server(() => {
    monday = forget_finish_until("09:01")
    Monday { dana, red, ann, bo, cy, .. } = monday
    for id in [bo, cy] { monday.cancel(id) }
    di = book(dana, red, "di", at("09:00") + 24h)

    since = checkpoint()
    wait(24h - 1m, jumps: 2)
    expect is_refused(red.tap("start", di), 409, "earlier_job_unfinished")
    expect red.finish_as_of(ann, at("10:00")).status() == 200
    expect monday.stop(ann).finished_at == at("10:00") and notes_to(since, "ann") == []
    expect red.tap("start", di).status() == 200
  })
}

test "a crew that had finished can't have set off for an address before it was given it" {
  (canceled, shown) = each(("09:50", "ann 09:00, cy 11:35"), ("11:30", "ann 09:00, cy 11:45"))
  with_server(() => {
    monday = forget_finish_until(canceled)
    monday.cancel(monday.bo)
    kill()
    start([])
    wait_until("11:35")
    expect summary(route_in(monday.red.finish_as_of(monday.ann, at("10:00")))) == shown
  })
}

test "a job can't be finished while the clock is set back to before its start" {
  with_server(() => {
    monday = forget_finish_until("09:05")
    move_clock(-10m)
    expect refuses(monday.dana, 400, "bad_finish_time", () => monday.red.tap("finish", monday.ann))
    monday.red.tap_at("09:00", "finish", monday.ann)
  })
}

test "of two finishes at the same time, one is saved and the other is a repeat" {
  with_server(() => {
    monday = forget_finish_until("10:20")
    Monday { red, ann, .. } = monday
    since = checkpoint()
    (first, second) = simulate(only: [], () => {
      tasks.all(() => red.finish_as_of(ann, at("10:00")), () => red.finish_as_of(ann, at("10:10")))
    })

    expect first.body == second.body and read_monday(monday.dana) == [route_in(first)]
    outcome = (monday.stop(ann).finished_at, notes_to(since, "bo"))
    expect outcome == (at("10:00"), ["10:20"]) or outcome == (at("10:10"), ["10:25"])
  })
}

test "an earlier finish and a change of the next address give one board, in either order" {
  with_server(() => {
    monday = forget_finish_until("11:20")
    (finished, canceled) = simulate(only: [], () => {
      tasks.all(
        () => monday.red.finish_as_of(monday.ann, at("10:00")),
        () => monday.try_cancel(monday.bo),
      )
    })

    expect finished.status() == 200 and canceled.status() == 204
    expect monday.board(monday.red) == "ann 09:00, cy 11:35"
  })
}

// What a dispatcher can do to the rest of a crew's day.
type Replanning =
  | book(House, Minutes)
  | cancel(Job)
  | replan(Job, Minutes)
  | readdress(Job, House)
  | rename(Job)

fn Replanning.carry_out(self, monday: Monday, crew: TestCrew, now: Moment) {
  stops = crew.own_day().appointments
  match self {
    :book(house, minutes) => _ = book(monday.dana, crew, customers[house], now + minutes * 1m)
    :cancel(job) => monday.cancel(pick_waiting(stops, job) else return)
    :replan(job, minutes) =>
      monday.amend(pick_waiting(stops, job) else return, :start(now + minutes * 1m))
    :readdress(job, house) =>
      monday.amend(pick_waiting(stops, job) else return, :house(customers[house]))
    :rename(job) => monday.amend(pick_waiting(stops, job) else return, :customer("Someone else"))
  }
}

type ShortPause = Int where 1 <= it <= 10

// The two crews have the same day, and the same changes are made to it. Blue taps as it finishes,
// and Red gives that time after the last change.
test "a finish that's given late ends in the same day as a tap on time" (
  changes: [(ShortPause, Replanning); 4],
) {
  set_time_limit(5m)
  tapped_before = each(0..4)
  with_server(() => {
    monday = forget_finish_until("09:00")
    Monday { dana, red, blue, .. } = monday
    var roads = Roads {}
    for from in 0..4 {
      for to in 0..from { roads.set(dana, from, to, 30 + (from - to) * 10) }
    }

    blues_ann = book(dana, blue, "ann", at("09:00"))
    _ = book(dana, blue, "bo", at("10:15"))
    _ = book(dana, blue, "cy", at("11:30"))
    expect blue.tap("start", blues_ann).status() == 200

    var now = at("11:00"), finished = now
    for number, (pause, change) in changes {
      wait(now + 10s - server_time(), jumps: 2)
      if number == tapped_before {
        expect blue.tap("finish", blues_ann).status() == 200
        finished = now
      }

      now += pause * 1m
      wait(now + 5s - server_time())
      for crew in [red, blue] { change.carry_out(monday, crew, now) }
    }

    expect red.finish_as_of(monday.ann, finished).status() == 200
    expect monday.board(red) == monday.board(blue)
  })
}
