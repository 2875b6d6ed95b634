import ./appointment { Window }
import ./samples { at, empty_monday, hour_at }

fn two_jobs() -> Route {
  var route = empty_monday()
  route.add(hour_at("c", "11:00"))
  route.add(hour_at("a", "09:00"))
  route
}

fn order(route: Route) -> Text { route.appointments().map(job => job.id).join("") }

test "appointments go in order of planned start, and ties in order of booking" {
  var route = two_jobs()
  route.add(hour_at("d", "11:00"))
  route.add(hour_at("b", "11:00"))
  expect order(route) == "abcd"
  expect route.remove("c").id == "c" and order(route) == "abd"
  expect route.remove("c") fails :not_on_route
}

test "nothing goes ahead of a job that has begun, and that job can't be taken away" {
  var route = two_jobs()
  route.start("a", at("09:00"))
  route.add(hour_at("b", "08:00"))
  expect order(route) == "abc"
  expect route.remove("a") fails :already_started
}

test "jobs are tapped in order, and a second tap changes nothing" {
  var route = two_jobs()
  expect route.start("a", at("00:00") - 1m) fails :day_not_begun
  expect route.finish("a", at("09:00")) fails :not_started
  expect route.start("c", at("09:00")) fails :earlier_job_unfinished

  route.start("a", at("09:01"))
  route.start("a", at("09:02"))
  expect route.start("c", at("09:03")) fails :earlier_job_unfinished
  route.finish("a", at("10:01"))
  route.finish("a", at("10:02"))
  route.start("a", at("10:03"))
  route.start("c", at("11:00"))
  expect route.stops.map(stop => stop.progress)
    == [:finished(at("09:01"), at("10:01")), :started(at("11:00"))]
}

test "a job is finished at a time from its start to now, and then keeps that time" {
  var route = two_jobs()
  expect route.finish("a", at("10:20"), at("11:00")) fails :not_started
  route.start("a", at("09:00"))
  expect route.finish("a", at("10:20"), at("08:59")) fails :bad_finish_time
  expect route.finish("a", at("10:20"), at("10:21")) fails :bad_finish_time

  finished = at(each("09:00", "10:00", "10:20"))
  route.finish("a", at("10:20"), finished)
  route.finish("a", at("10:22"), at(each("08:59", "10:05", "11:00")))
  expect route.stops[0].progress == :finished(at("09:00"), finished)
}

test "an appointment and its window have to be within the day" {
  var route = empty_monday()
  route.add(hour_at("first", "00:00"))
  route.add(hour_at("last", "23:00"))
  expect route.add(hour_at("a", "23:01")) fails :outside_day

  window = each(
    Window { opens: route.day.begins - 1m, closes: at("12:00") },
    Window { opens: at("12:00"), closes: route.day.ends },
  )
  expect route.add(Appointment { ..hour_at("a", "12:00"), window }) fails :outside_day
}

test "a route has at most 50 stops" {
  var route = empty_monday()
  for number in 0..50 { route.add(hour_at("{number}", "09:00")) }
  expect route.add(hour_at("50", "09:00")) fails :route_full
}
