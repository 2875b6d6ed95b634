import ./samples { at, begun_day, empty_monday, hour_at }

test "a day that was saved with no time of sending keeps its times" {
  var route = empty_monday()
  route.add(hour_at("a", "09:00"))
  route.add(hour_at("b", "10:15"))
  route.set_travel(1, 40)
  route.start("a", at("09:00"))
  route.finish("a", at("09:45"))

  before = CrewDay { route, as_of: at("10:10") }
  expect before.slots()[1].start == at("10:25")
  expect CrewDay.following(before, route, at("10:20")).slots() == before.slots()
}

// The crew started "a" at 09:00, and was given "b", which is 40 minutes on, at this time.
fn given_second_job(clock: Str) -> CrewDay {
  day = begun_day("a")
  var route = day.route
  route.add(hour_at("b", "10:15"))
  route.set_travel(1, 40)
  CrewDay.following(day, route, at(clock))
}

fn second_start(day: CrewDay, finished: Str, now: Str) -> Moment {
  var route = day.route
  route.finish("a", at(finished))
  CrewDay.following(day, route, at(now)).slots()[1].start
}

test "a journey counts from the finish, or from when the crew was given the address if that's later" {
  expect second_start(given_second_job("09:30"), finished: "10:00", now: "10:20") == at("10:40")
  expect second_start(given_second_job("10:10"), finished: "10:00", now: "10:20") == at("10:50")
  expect second_start(given_second_job("10:10"), finished: "10:20", now: "10:20") == at("11:00")
}

test "a job that was saved in progress with no time of sending is left at its finish" {
  day = CrewDay { ..given_second_job("10:10"), sent_at: none }
  expect second_start(day, finished: "10:00", now: "10:20") == at("10:40")
}

test "an address that was given during a job holds nobody up when the clock is set back" {
  day = given_second_job("10:30")
  expect CrewDay.following(day, day.route, at("10:05")).slots()[1].start == at("10:45")
  expect second_start(day, finished: "10:05", now: "10:05") == at("10:45")
}
