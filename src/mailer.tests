import time
import server/saved_state
import ./samples { at, empty_monday, hour_at }

// The clock's watcher usually gets there first, so no scene shows this.
test "a note's minutes are brought back if the mailer is first to find the clock set back" {
  var state = State {}, route = empty_monday()
  route.add(hour_at("a", "09:00"))
  var fast = saved_state.fake_tx("", at("11:00"), 0)
  _ = schedule.save(edit state, edit fast, (time.date(at("09:00")), "red"), route)

  var right = saved_state.fake_tx("", at("08:00"), 0)
  expect draft(edit state, edit right, "a")?.estimate.start == at("09:00")
  expect state.notes.get("a")?.owed?.since == at("08:00")
}
