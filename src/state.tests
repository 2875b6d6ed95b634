// These tests break each rule in `State.rules` on purpose. The routes never do, so nothing else
// would notice if a rule were weakened.
import time
import ./samples { at, empty_monday, hour_at }

// Returns whether the rules let this user make the edit, when red has two jobs waiting.
fn is_allowed(user_id: Str, make_edit: fn(edit State)) -> Bool {
  is_allowed_after(_ => {}, user_id, make_edit)
}

fn is_allowed_after(set_up: fn(edit State), user_id: Str, make_edit: fn(edit State)) -> Bool {
  var before = State {}
  before.days.put(reds_monday(), CrewDay { route: empty_monday(), as_of: at("08:00") })
  edit_route(edit before, route => route.add(hour_at("a", "09:00")))
  edit_route(edit before, route => route.add(hour_at("b", "11:00")))
  set_up(edit before)

  var after = copy before
  var tx =
    saved_state.fake_tx(user_id, at("09:00"), if user_id == "dana" { dispatcher_role } else { 0 })
  make_edit(edit after)
  saved_state.run_rules(before, after, edit tx)
  tx.broken_rule is none
}

fn reds_monday() -> DayKey { (time.date(at("09:00")), "red") }

fn edit_route(edit state: State, change: fn(edit Route) fails route.Refusal) {
  found = state.days.update(reds_monday(), day => change(edit day.route)) catch _ { false }
  expect found
}

// A change that the clock or a job makes is for "".
test "only a dispatcher changes the crews, the travel times or a route's appointments" {
  user = each("dana", "red", "")
  may = user == "dana"
  expect is_allowed(user, state => state.crews.put("blue", Crew { name: "Blue" })) == may
  expect is_allowed(user, state => state.travel.put(("here", "there"), 5)) == may
  expect is_allowed(user, state => state.days.remove(reds_monday())) == may
  expect is_allowed(user, state => edit_route(edit state, route => { _ = route.remove("a") }))
    == may
}

test "only its own crew starts a job" {
  user = each("red", "blue", "dana", "")
  expect is_allowed(user, state => edit_route(edit state, route => route.start("a", at("09:00"))))
    == (user == "red")
}

test "only its own crew finishes a job" {
  user = each("red", "blue", "dana", "")
  expect is_allowed_after(
    state => edit_route(edit state, route => route.start("a", at("08:55"))),
    user,
    state => edit_route(edit state, route => route.finish("a", at("09:00"))),
  ) == (user == "red")
}

test "a crew moves a day or an estimate only by a new tap" {
  (user, has_tap) = each(("dana", false), ("", false), ("red", false), ("red", true))
  is_day_moved = each(false, true)
  expect is_allowed(user, state => {
    if has_tap {
      edit_route(edit state, route => route.start("a", at("09:00")))
    }

    if is_day_moved {
      _ = state.days.update(reds_monday(), day => { day.as_of = at("09:00") })
    } else {
      state.estimates.put("b", Estimate { start: at("11:05"), email: "ann@example.com" })
    }
  }) == (user != "red" or has_tap)
}

test "the store refuses an appointment on two routes, and a crew that's mid-job on two days" {
  var state = State {}
  state.days.put(reds_monday(), begun_day("a"))

  (monday, tuesday) = (reds_monday().0, time.date(at("09:00") + 24h))
  expect state.days.has_conflict((monday, "blue"), begun_day("a"))
  expect state.days.has_conflict((tuesday, "red"), begun_day("b"))
  expect not state.days.has_conflict((monday, "blue"), begun_day("b"))
}

fn begun_day(id: Str) -> CrewDay {
  var route = empty_monday()
  route.add(hour_at(id, "09:00"))
  route.start(id, at("09:00"))
  CrewDay { route, as_of: at("09:00") }
}

test "a day that was saved with no time of sending keeps its times" {
  var route = empty_monday()
  route.add(hour_at("a", "09:00"))
  route.add(hour_at("b", "10:15"))
  route.set_travel(1, 40)
  route.start("a", at("09:00"))
  route.finish("a", at("09:45"))

  before = CrewDay { route, as_of: at("10:10") }
  expect before.slots()[1].start == at("10:25")
  expect CrewDay.following(before, route, at("10:20")).slots() == before.slots()
}

// The crew started "a" at 09:00, and was given "b", which is 40 minutes on, at this time.
fn given_second_job(clock: Str) -> CrewDay {
  day = begun_day("a")
  var route = day.route
  route.add(hour_at("b", "10:15"))
  route.set_travel(1, 40)
  CrewDay.following(day, route, at(clock))
}

fn second_start(day: CrewDay, finished: Str, now: Str) -> Moment {
  var route = day.route
  route.finish("a", at(finished))
  CrewDay.following(day, route, at(now)).slots()[1].start
}

test "a journey counts from the finish, or from when the crew was given the address if that's later" {
  expect second_start(given_second_job("09:30"), finished: "10:00", now: "10:20") == at("10:40")
  expect second_start(given_second_job("10:10"), finished: "10:00", now: "10:20") == at("10:50")
  expect second_start(given_second_job("10:10"), finished: "10:20", now: "10:20") == at("11:00")
}

test "a job that was saved in progress with no time of sending is left at its finish" {
  day = CrewDay { ..given_second_job("10:10"), sent_at: none }
  expect second_start(day, finished: "10:00", now: "10:20") == at("10:40")
}

test "an address that was given during a job holds nobody up when the clock is set back" {
  day = given_second_job("10:30")
  expect CrewDay.following(day, day.route, at("10:05")).slots()[1].start == at("10:45")
  expect second_start(day, finished: "10:05", now: "10:05") == at("10:45")
}
