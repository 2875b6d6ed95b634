// These tests break each rule in `State.rules` on purpose. The routes never do, so nothing else
// would notice if a rule were weakened.
import time
import ./samples { at, empty_monday, hour_at }

// Returns whether the rules let this user make the edit, when red has two jobs waiting.
fn is_allowed(user_id: Str, make_edit: fn(edit State)) -> Bool {
  var before = State {}
  before.days.put(reds_monday(), CrewDay { route: empty_monday(), as_of: at("08:00") })
  edit_route(edit before, route => route.add(hour_at("a", "09:00")))
  edit_route(edit before, route => route.add(hour_at("b", "11:00")))

  var after = copy before
  var tx =
    saved_state.fake_tx(user_id, at("09:00"), if user_id == "dana" { dispatcher_role } else { 0 })
  make_edit(edit after)
  saved_state.run_rules(before, after, edit tx)
  tx.broken_rule is none
}

fn reds_monday() -> DayKey { (time.date(at("09:00")), "red") }

fn edit_route(edit state: State, change: fn(edit Route) fails route.Refusal) {
  found = state.days.update(reds_monday(), day => change(edit day.route)) catch _ { false }
  expect found
}

// A change that the clock or a job makes is for "".
test "only a dispatcher changes the crews, the travel times or a route's appointments" {
  user = each("dana", "red", "")
  may = user == "dana"
  expect is_allowed(user, state => state.crews.put("blue", Crew { name: "Blue" })) == may
  expect is_allowed(user, state => state.travel.put(("here", "there"), 5)) == may
  expect is_allowed(user, state => state.days.remove(reds_monday())) == may
  expect is_allowed(user, state => edit_route(edit state, route => { _ = route.remove("a") }))
    == may
}

test "only its own crew starts a job" {
  user = each("red", "blue", "dana", "")
  expect is_allowed(user, state => edit_route(edit state, route => route.start("a", at("09:00"))))
    == (user == "red")
}

test "a day that was saved with no time of sending keeps its times" {
  var route = empty_monday()
  route.add(hour_at("a", "09:00"))
  route.add(hour_at("b", "10:15"))
  route.set_travel(1, 40)
  route.start("a", at("09:00"))
  route.finish("a", at("09:45"))

  before = CrewDay { route, as_of: at("10:10") }
  expect before.slots()[1].start == at("10:25")
  expect CrewDay.following(before, route, at("10:20")).slots() == before.slots()
}
