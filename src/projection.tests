import ./samples { at, clock_of, hour_at }

// The second job follows the first with no time to spare, and the third has 30 minutes to spare.
fn morning(first: Progress, second: Progress = :waiting) -> List<Stop> {
  [
    Stop { appointment: hour_at("a", "09:00"), progress: first },
    Stop { appointment: hour_at("b", "10:15"), travel_minutes: 15, progress: second },
    Stop { appointment: hour_at("c", "12:00"), travel_minutes: 15 },
  ]
}

// Each slot's times, with a ! if it's flagged.
fn shown(stops: [Stop], now: Str) -> Text {
  project(stops, none, at(now))
    .map(slot => {
      (start, finish) = (clock_of(slot.start), clock_of(slot.finish))
      "{start}-{finish}{if slot.is_flagged { "!" } else { "" }}"
    })
    .join(" ")
}

expect shown([], "08:00") == ""
expect shown(morning(:waiting), "08:00") == "09:00-10:00 10:15-11:15 12:00-13:00"

test "a late finish pushes the later jobs, until spare time takes it up" {
  expect shown(morning(:finished(at("09:00"), at("10:20"))), "10:20")
    == "09:00-10:20 10:35-11:35 12:00-13:00"
}

test "a job is flagged a minute after its window closes, and not as it closes" {
  expect shown(morning(:finished(at("09:00"), at("10:30"))), "10:30")
    == "09:00-10:30 10:45-11:45 12:00-13:00"
  expect shown(morning(:finished(at("09:00"), at("10:31"))), "10:31")
    == "09:00-10:31 10:46-11:46! 12:01-13:01"
}

test "a job that's overrunning pushes the rest before it's finished" {
  expect shown(morning(:started(at("09:00"))), "11:05") == "09:00-11:05 11:20-12:20! 12:35-13:35!"
}

test "a crew that hasn't started is pushed by the clock" {
  expect shown(morning(:waiting), "09:31") == "09:31-10:31! 10:46-11:46! 12:01-13:01"
}

test "an early finish moves nothing before its planned start" {
  expect shown(morning(:finished(at("09:00"), at("09:20"))), "09:20")
    == "09:00-09:20 10:15-11:15 12:00-13:00"
}

test "a crew that beats the travel time is counted from when it was due" {
  stops = morning(:finished(at("09:00"), at("10:20")), :started(at("10:25")))
  expect shown(stops, "10:25") == "09:00-10:20 10:35-11:35 12:00-13:00"
}

test "a projection holds until the current job is late, and no longer" {
  progress: Progress = each(:waiting, :started(at("09:05")), :finished(at("09:05"), at("10:20")))
  (stops, now) = (morning(progress), at(each("09:05", "10:20", "13:00")))
  sent_at: Moment? = each(none, some(now))
  until = holds_until(stops, sent_at, now) else panic("a job is unfinished")
  expect until >= now and project(stops, sent_at, until) == project(stops, sent_at, now)
  expect project(stops, sent_at, until + 1m) != project(stops, sent_at, now)
}
