// These tests break each rule in `State.rules` on purpose. The routes never do, so nothing else
// would notice if a rule were weakened.
import time
import ./route { Route }
import ./samples { at, begun_day, empty_monday, hour_at }

// Returns whether the rules let this user make the edit, when red has two jobs waiting.
fn is_allowed(user_id: Str, make_edit: fn(edit State)) -> Bool {
  is_allowed_after(_ => {}, user_id, make_edit)
}

fn is_allowed_after(set_up: fn(edit State), user_id: Str, make_edit: fn(edit State)) -> Bool {
  var before = State {}
  before.days.put(reds_monday(), CrewDay { route: empty_monday(), as_of: at("08:00") })
  edit_route(edit before, route => route.add(hour_at("a", "09:00")))
  edit_route(edit before, route => route.add(hour_at("b", "11:00")))
  set_up(edit before)

  var after = copy before
  var tx =
    saved_state.fake_tx(user_id, at("09:00"), if user_id == "dana" { dispatcher_role } else { 0 })
  make_edit(edit after)
  saved_state.run_rules(before, after, edit tx)
  tx.broken_rule is none
}

fn reds_monday() -> DayKey { (time.date(at("09:00")), "red") }

fn edit_route(edit state: State, change: fn(edit Route) fails route.Refusal) {
  found = state.days.update(reds_monday(), day => change(edit day.route)) catch _ { false }
  expect found
}

// A change that the clock or a job makes is for "".
test "only a dispatcher changes the crews, the travel times or a route's appointments" {
  user = each("dana", "red", "")
  may = user == "dana"
  expect is_allowed(user, state => state.crews.put("blue", Crew { name: "Blue" })) == may
  expect is_allowed(user, state => state.travel.put(("here", "there"), 5)) == may
  expect is_allowed(user, state => state.days.remove(reds_monday())) == may
  expect is_allowed(user, state => edit_route(edit state, route => { _ = route.remove("a") }))
    == may
}

test "only its own crew starts a job" {
  user = each("red", "blue", "dana", "")
  expect is_allowed(user, state => edit_route(edit state, route => route.start("a", at("09:00"))))
    == (user == "red")
}

test "only its own crew finishes a job" {
  user = each("red", "blue", "dana", "")
  expect is_allowed_after(
    state => edit_route(edit state, route => route.start("a", at("08:55"))),
    user,
    state => edit_route(edit state, route => route.finish("a", at("09:00"))),
  ) == (user == "red")
}

test "a crew moves a day or an estimate only by a new tap" {
  (user, has_tap) = each(("dana", false), ("", false), ("red", false), ("red", true))
  is_day_moved = each(false, true)
  expect is_allowed(user, state => {
    if has_tap {
      edit_route(edit state, route => route.start("a", at("09:00")))
    }

    if is_day_moved {
      _ = state.days.update(reds_monday(), day => { day.as_of = at("09:00") })
    } else {
      state.notes.put("b", Note(hour_at("b", "11:05")))
    }
  }) == (user != "red" or has_tap)
}

test "the store refuses an appointment on two routes, and a crew that's mid-job on two days" {
  var state = State {}
  state.days.put(reds_monday(), begun_day("a"))

  (monday, tuesday) = (reds_monday().0, time.date(at("09:00") + 24h))
  expect state.days.has_conflict((monday, "blue"), begun_day("a"))
  expect state.days.has_conflict((tuesday, "red"), begun_day("b"))
  expect not state.days.has_conflict((monday, "blue"), begun_day("b"))
}
