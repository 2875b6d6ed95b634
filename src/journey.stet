// When a crew was sent to its next address, which is the earliest that its journey can count from.
part of crew_day

// Returns the day that follows `before` when its route is saved at the minute `now`. The journey
// goes with the address and not the appointment, so it outlasts a change of job at the same house.
pub fn CrewDay.following(before: CrewDay?, take route: Route, now: Moment) -> CrewDay {
  spec stops = result.route.stops
  claim result.route == old route and result.as_of == now

  // A crew that's given a new address to go to has time to get there from now.
  claim every at in 0..stops.size {
    if is_next(stops, at) and not was_bound_for(before, stops[at].appointment.address) {
      result.slots()[at].start >= now + stops[at].travel_minutes * 1m
    }
  }

  claim keeps_journey(before, result)

  // During a job, and at a finish at the present minute, when the crew was sent moves nothing.
  claim every at in 0..stops.size {
    if is_next(stops, at) and works_until(before, stops[at - 1], now) {
      every i in 0..stops.size { result.slots()[i] == project(stops, none, now)[i] }
    }
  } by {
    if is_next(stops, at) and works_until(before, stops[at - 1], now) {
      sending_is_moot(stops, result.sent_at, now, at - 1, stops.size)
    }
  }

  var sent_at: Moment? = match route.next_address() {
    none => none
    some(address) if before is some(day) and day.route.next_address() == address => day.sent_at
    some(_) => now
  }

  // If the clock has been set back, `sent_at` may be in the future. A crew that finished its job
  // now would then be held until that minute, though it already knows where to go, and its next
  // customer could be flagged for nothing. So a save during a job, or for its finish, brings the
  // minute back. Between jobs it's the start of a journey that's under way, and is kept like a tap.
  is_at_work = route.is_mid_job() or (before is some(day) and day.route.is_mid_job())
  if is_at_work and sent_at is some(sent) and sent > now { sent_at = now }

  CrewDay { route, as_of: now, sent_at }
}

// A crew that's given a new address is sent at that minute, and a journey that's under way is
// neither forgotten nor begun again. During a job, that minute is never left in the future.
pub spec fn keeps_journey(before: CrewDay?, after: CrewDay) -> Bool {
  stops = after.route.stops
  (after.sent_at is none or any at in 0..stops.size { is_next(stops, at) })
    and every at in 0..stops.size {
      if is_next(stops, at) {
        if was_bound_for(before, stops[at].appointment.address) {
          before is some(day) and match day.sent_at {
            some(sent) if day.route.is_mid_job() or after.route.is_mid_job() =>
              after.sent_at == min(sent, after.as_of)
            else => after.sent_at == day.sent_at
          }
        } else {
          after.sent_at == after.as_of
        }
      }
    }
}

// Whether the crew has begun its day, and has this stop to go to next.
spec fn is_next(stops: [Stop], at: Size) -> Bool {
  0 < at < stops.size
    and stops[at].progress is :waiting
    and every earlier in 0..at { stops[earlier].progress is not :waiting }
}

// Whether this job is in progress, or has just been finished as of `now`.
spec fn works_until(before: CrewDay?, stop: Stop, now: Moment) -> Bool {
  match stop.progress {
    :waiting => false
    :started(_) => true
    :finished(_, finished) => finished == now and before is some(day) and day.route.is_mid_job()
  }
}

spec fn was_bound_for(before: CrewDay?, address: Str) -> Bool {
  before is some(day) and any at in 0..day.route.stops.size {
    is_next(day.route.stops, at) and day.route.stops[at].appointment.address == address
  }
}
