// Works out when each appointment on a route will start and finish. A projection is never saved,
// so it can't fall behind the plan and the taps that it comes from.
import ./appointment { Appointment, TravelMinutes }

// What the crew has tapped, and when.
pub type Progress = waiting | started(Moment) | finished(Moment, Moment)

// An appointment on a route. `travel_minutes` is from the stop before it.
pub data Stop {
  appointment: Appointment,
  travel_minutes: TravelMinutes = 0,
  progress: Progress = :waiting,
}

// A stop's projected times.
pub data Slot { start: Moment, finish: Moment, is_flagged: Bool }

// Returns a slot for each stop, in the same order. A crew that's between jobs sets off no earlier
// than `sent_at`.
pub fn project(stops: [Stop], sent_at: Moment?, now: Moment) -> List<Slot> {
  claim result.size == stops.size

  // The travel time is kept, and no two appointments overlap.
  claim every i in 1..stops.size {
    result[i].start >= result[i - 1].finish + stops[i].travel_minutes * 1m
  }

  claim every j in 0..stops.size {
    every i in 0..j { result[i].finish <= result[j].start }
  }

  // The crew has time to get there after it's sent.
  claim every i in 0..stops.size {
    if stops[i].progress is :waiting and sent_at is some(sent) {
      result[i].start >= sent + stops[i].travel_minutes * 1m
    }
  }

  // Nothing starts before its planned start.
  claim every i in 0..stops.size { result[i].start >= stops[i].appointment.planned_start }

  // A stop is flagged exactly when it starts after its window closes.
  claim every i in 0..stops.size {
    result[i].is_flagged == (result[i].start > stops[i].appointment.window.closes)
  }

  // Nothing is pushed further than it has to be.
  claim every i in 0..stops.size {
    result[i].start == stops[i].appointment.planned_start
      or result[i].start == tapped_start_or(stops[i], now)
      or (i > 0 and result[i].start == result[i - 1].finish + stops[i].travel_minutes * 1m)
      or (stops[i].progress is :waiting
        and sent_at is some(sent)
        and result[i].start == sent + stops[i].travel_minutes * 1m)
  }

  claim every i in 0..stops.size { follows_taps(stops[i], result[i], now) }

  // A customer whom the dispatcher isn't warned about can still be reached inside their window.
  claim every i in 0..stops.size {
    if stops[i].progress is :waiting and not result[i].is_flagged {
      max(stops[i].appointment.window.opens, now)
        <= result[i].start
        <= stops[i].appointment.window.closes
    }
  }

  var slots = List<Slot>()
  for stop in stops {
    slots.push(next_slot(slots.last()?.finish, stop, sent_at, now))
  }

  slots
}

fn next_slot(previous_finish: Moment?, stop: Stop, sent_at: Moment?, now: Moment) -> Slot {
  Appointment { planned_start, duration_minutes, window, .. } = stop.appointment
  travel = stop.travel_minutes * 1m
  earliest = match previous_finish {
    some(left_at) => max(planned_start, left_at + travel)
    none => planned_start
  }

  // A tap that comes before `earliest` counts from then, so that the route's rules still hold.
  start = match stop.progress {
    :waiting if sent_at is some(sent) => max(max(earliest, now), sent + travel)
    :waiting => max(earliest, now)
    :started(tapped) | :finished(tapped, _) => max(earliest, tapped)
  }

  finish = match stop.progress {
    :waiting | :started(_) => max(start + duration_minutes * 1m, now)
    :finished(_, tapped) => max(start, tapped)
  }

  Slot { start, finish, is_flagged: start > window.closes }
}

// Returns the last time at which the projection is still what it is now, if nobody taps. Returns
// none if every job is finished.
pub fn holds_until(stops: [Stop], sent_at: Moment?, now: Moment) -> Moment? {
  claim (result is none) == every stop in stops { stop.progress is :finished(_, _) }
  claim if result is some(until) { until >= now }

  // Something moves as soon as that time has passed, so no push is for nothing.
  claim every later: Moment {
    if result is some(until) and later > until {
      any i in 0..stops.size {
        project(stops, sent_at, later)[i] != project(stops, sent_at, now)[i]
      }
    }
  }

  current = try stops.find_where(stop => stop.progress is not :finished(_, _))
  slot = project(stops, sent_at, now)[current]
  if stops[current].progress is :waiting { slot.start } else { slot.finish }
}

// The clock alone moves nothing until `holds_until` has passed.
pub proof fn nothing_moves_sooner(
  stops: [Stop],
  sent_at: Moment?,
  now: Moment,
  later: Moment,
  count: Size,
) {
  require count <= stops.size
  require every i in 1..stops.size {
    stops[i].progress is :waiting or stops[i - 1].progress is :finished(_, _)
  }

  require now <= later <= (holds_until(stops, sent_at, now) else later)
  claim every i in 0..count {
    project(stops, sent_at, later)[i] == project(stops, sent_at, now)[i]
  }

  if count > 0 { nothing_moves_sooner(stops, sent_at, now, later, count - 1) }
}

// A sending holds nobody up if the last job to have begun, at `latest`, finishes no earlier.
pub proof fn sending_is_moot(
  stops: [Stop],
  sent_at: Moment?,
  now: Moment,
  latest: Size,
  count: Size,
) {
  require latest < stops.size and count <= stops.size
  require every i in 0..=latest { stops[i].progress is not :waiting }
  require if sent_at is some(sent) { sent <= project(stops, none, now)[latest].finish }
  claim every i in 0..count {
    project(stops, sent_at, now)[i] == project(stops, none, now)[i]
  }

  if count > 0 { sending_is_moot(stops, sent_at, now, latest, count - 1) }
}

spec fn tapped_start_or(stop: Stop, now: Moment) -> Moment {
  match stop.progress {
    :waiting => now
    :started(tapped) | :finished(tapped, _) => tapped
  }
}

// A job takes its expected time, unless it's still going after that or has been finished.
spec fn follows_taps(stop: Stop, slot: Slot, now: Moment) -> Bool {
  expected_finish = slot.start + stop.appointment.duration_minutes * 1m
  match stop.progress {
    :waiting => slot.start >= now and slot.finish == expected_finish
    :started(started) => slot.start >= started and slot.finish == max(expected_finish, now)
    :finished(started, finished) =>
      slot.start >= started and slot.finish == max(slot.start, finished)
  }
}
