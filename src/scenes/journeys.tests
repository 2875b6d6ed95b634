// The travel time of a crew that's sent to a new address.
import server/scenarios { checkpoint, kill, start, wait }
import /src/samples { at }
import /src/views { RouteView }
import ./helpers/crews { TestCrew, add_crew, route_in }
import ./helpers/edits { JobEdit }
import ./helpers/inboxes { notes_to }
import ./helpers/mondays { Monday, begin_with_di, book, free_blue, read_monday }
import ./helpers/service { is_refused, server_time, wait_until, with_server }
import ./helpers/steps { House, Job, Minutes, Pause, Roads, customers, pick_waiting }

with scenarios

fn Monday.reassign_at(self, clock: Str, id: Str, to: TestCrew) {
  wait_until(clock)
  @amend(id, :crew(to))
}

test "a job that's swapped to a free crew leaves it time to get there" {
  with_server(() => {
    since = checkpoint()
    monday = free_blue()
    for _ in 0..49 { wait(1m) }
    monday.reassign_at("10:35", monday.bo, monday.blue)
    expect monday.board(monday.blue) == "di 09:00, bo 11:15!"
    expect monday.blue.own_day().appointments[1].projected_finish == at("12:15")

    // The first three are from Red's overrun.
    expect notes_to(since, "bo") == ["10:30", "10:45", "10:46", "11:15"]
  })
}

// Blue is sent from Di's to Bo's at 10:35, and is due there at 11:15.
fn send_blue_to_bo() -> Monday {
  monday = free_blue()
  monday.reassign_at("10:35", monday.bo, monday.blue)
  monday
}

test "a corrected name, a restart and the clock don't begin a journey again" {
  with_server(() => {
    monday = send_blue_to_bo()
    wait_until("10:50")
    since = checkpoint()
    monday.amend(monday.bo, :customer("beau"))
    kill()
    start([])
    expect monday.board(monday.blue) == "di 09:00, beau 11:15!"
    wait_until("11:15")
    expect monday.board(monday.blue) == "di 09:00, beau 11:15!" and notes_to(since, "bo") == []
    wait_until("11:16")
    expect monday.board(monday.blue) == "di 09:00, beau 11:16!"
  })
}

test "a new travel time counts from when the crew was sent" {
  with_server(() => {
    monday = send_blue_to_bo()
    wait_until("10:50")
    since = checkpoint()
    monday.set_travel("di", "bo", 20)
    expect monday.board(monday.blue) == "di 09:00, bo 10:55!" and notes_to(since, "bo") == ["10:55"]
  })
}

test "a crew that happens to be close is counted from its tap" {
  with_server(() => {
    monday = send_blue_to_bo()
    monday.blue.tap_at("10:44", "start", monday.bo)
    expect monday.board(monday.blue) == "di 09:00, bo 10:44"
    expect monday.blue.own_day().appointments[1].projected_finish == at("11:44")
  })
}

test "a swap is flagged if the journey ends after the window closes, and not as it closes" {
  (clock, shown) = each(("10:05", "di 09:00, bo 10:45"), ("10:06", "di 09:00, bo 10:46!"))
  with_server(() => {
    monday = free_blue()
    monday.reassign_at(clock, monday.bo, monday.blue)
    expect monday.board(monday.blue) == shown
  })
}

test "a crew that's told during a job sets off at its finish, and again when that's canceled" {
  with_server(() => {
    (monday, di) = begin_with_di()
    monday.reassign_at("09:30", monday.bo, monday.blue)
    monday.blue.tap_at("09:45", "finish", di)
    expect monday.board(monday.blue) == "di 09:00, bo 10:25"
    monday.reassign_at("10:10", monday.cy, monday.blue)
    expect monday.board(monday.blue) == "di 09:00, bo 10:25, cy 12:00"

    wait_until("11:40")
    monday.cancel(monday.bo)
    expect monday.board(monday.blue) == "di 09:00, cy 12:10"
  })
}

test "a job that's swapped to be a crew's first has no travel" {
  with_server(() => {
    monday = free_blue()
    green = add_crew(monday.dana, "green")
    monday.reassign_at("10:35", monday.bo, green)
    expect monday.board(green) == "bo 10:35"
  })
}

test "a journey goes with the next address, whichever job is there" {
  with_server(() => {
    monday = send_blue_to_bo()
    (dana, blue) = (monday.dana, monday.blue)
    second = book(dana, blue, "bo", at("10:50"))
    expect monday.board(blue) == "di 09:00, bo 11:15!, bo 12:15!"

    wait_until("10:55")
    monday.cancel(monday.bo)
    expect monday.board(blue) == "di 09:00, bo 11:15"
    monday.amend(second, :house("cy"))
    expect monday.board(blue) == "di 09:00, bo 11:25!"
  })
}

// Everything that can happen to a day.
type Event =
  | nothing
  | restart
  | tap(Bool)
  | finish_earlier(Bool, Minutes)
  | book(Bool, House, Minutes)
  | reassign(Job, Bool)
  | cancel(Job)
  | replan(Job, Minutes)
  | postpone(Job)
  | readdress(Job, House)
  | rename(Job)
  | set_travel(House, House, Minutes)

// Where each crew that has begun its day has to go next, by its id.
fn next_addresses(routes: [RouteView]) -> Map<Text, Text> {
  var next = Map<Text, Text>()
  for route in routes {
    stops = route.appointments
    if stops.any(stop => stop.status is not :waiting)
        and stops.first_where(stop => stop.status is :waiting) is some(stop) {
      next[route.crew] = stop.address
    }
  }

  next
}

fn Event.carry_out(self, monday: Monday, now: Moment, edit roads: Roads) {
  match self {
    :nothing => {}
    :restart => start([])
    :tap(is_red) => monday.crew(is_red).tap_next()
    :finish_earlier(is_red, minutes) => monday.crew(is_red).try_finishing_as_of(now - minutes * 1m)
    :book(is_red, house, minutes) =>
      _ = book(monday.dana, monday.crew(is_red), customers[house], now + minutes * 1m)
    :reassign(job, to_red) => monday.amend_waiting(job, :crew(monday.crew(to_red)))
    :cancel(job) => if pick_waiting(monday.stops(), job) is some(id) { monday.cancel(id) }
    :replan(job, minutes) => monday.amend_waiting(job, :start(now + minutes * 1m))
    :postpone(job) => monday.amend_waiting(job, :start(now + 24h))
    :readdress(job, house) => monday.amend_waiting(job, :house(customers[house]))
    :rename(job) => monday.amend_waiting(job, :customer("Someone else"))
    :set_travel(from, to, minutes) => roads.set(monday.dana, from, to, minutes)
  }
}

fn Monday.amend_waiting(self, job: Job, change: JobEdit) {
  if pick_waiting(@stops(), job) is some(id) { @amend(id, change) }
}

// If the crew has a job in progress, the time has to be saved, unless it's before that job's start.
fn TestCrew.try_finishing_as_of(self, finished: Moment) {
  stops = @own_day().appointments
  place = stops.find_where(stop => stop.status is :started) else return
  reply = @finish_as_of(stops[place].id, finished)
  if stops[place].started_at is some(started) and finished < started {
    expect is_refused(reply, 400, "bad_finish_time")
  } else {
    expect route_in(reply).appointments[place].finished_at == finished
  }
}

// The test notes for itself when each crew was sent, from what the dispatcher sees before and after
// each change. It expects exact starts, so a journey that begins again for no reason fails too. A
// change during a job counts if the crew then says that it had already finished.
test "a crew has just the time that it needs to get where it's sent" (day: [(Pause, Event); 12]) {
  set_time_limit(5m)
  with_server(() => {
    monday = free_blue()
    var roads = Roads {}
    for from in 0..4 {
      for to in 0..=from { roads.set(monday.dana, from, to, (from - to) * 20) }
    }

    var now = at("09:45"), sent = Map<Text, Moment>()
    for (pause, event) in day {
      before = next_addresses(read_monday(monday.dana))
      now += pause * 1m
      wait(now + 5s - server_time(), jumps: 2)
      event.carry_out(monday, now, edit roads)
      wait(5s)

      routes = read_monday(monday.dana)
      after = next_addresses(routes)
      sent.retain((crew, _) => after.has(crew))
      for crew, address in after {
        is_tap = event is :tap(_) | :finish_earlier(_, _)
        if not is_tap and before.get(crew) != address { sent[crew] = now }
      }

      for route in routes {
        for place, stop in route.appointments {
          expect stop.flagged == (stop.projected_start > stop.window.closes)
          if stop.status is not :waiting { continue }
          var expected = max(stop.planned_start, now)
          if place > 0 {
            previous = route.appointments[place - 1]
            travel = roads.minutes[(previous.address, stop.address)] * 1m
            expected = max(expected, previous.projected_finish + travel)
            if previous.status is :finished and sent.get(route.crew) is some(sent_at) {
              expected = max(expected, sent_at + travel)
            }
          }

          expect stop.projected_start == expected
        }
      }
    }
  })
}
