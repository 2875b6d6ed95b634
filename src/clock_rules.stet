// How a saved day stands against the clock: when it's next pushed, over, or out of date.
part of crew_day

// How far a day may be from the clock, either way, before it counts as wrong.
pub const clock_slack = 1m

// By then every window has closed, so whatever hasn't been started is flagged.
pub fn CrewDay.is_over(self) -> Bool { @as_of >= @route.day.ends }

// When the clock will next move something, or end the day. A day that's over is left alone, or a
// forgotten tap would keep it moving for ever.
pub fn CrewDay.next_push(self) -> Moment? {
  claim if @as_of >= @route.day.ends { result is none }
  claim if result is some(due) { @as_of < due <= @route.day.ends }

  // Until the next push, the saved day is what a fresh projection would give.
  claim every minute: Moment {
    if @as_of <= minute < @route.day.ends
        and (if result is some(due) { due - minute >= 1m } else { true }) {
      project(@route.stops, @sent_at, minute) == project(@route.stops, @sent_at, @as_of)
    }
  } by {
    nothing_moves_sooner(@route.stops, @sent_at, @as_of, minute, @route.stops.size)
  }

  if @is_over() { return none }
  min((try holds_until(@route.stops, @sent_at, @as_of)) + 1m, @route.day.ends)
}

// Whether it was projected from more than a minute after `now`, so the clock has been set back.
pub fn CrewDay.is_ahead_of(self, now: Moment) -> Bool { @as_of > now + clock_slack }

// Whether the clock should have changed it a minute or more ago. Nobody knows when a clock was set
// back, so that counts at once.
pub fn CrewDay.is_out_of_date(self, now: Moment) -> Bool {
  // A day that has just been saved is never called out of date.
  claim if @as_of == now.round_down(1m) { not result }

  // With no warning, it isn't from the future, and the clock had moved nothing two minutes ago.
  claim result or @as_of - now <= 1m
  claim every minute: Moment {
    if not result and @as_of <= minute < @route.day.ends and now - minute >= 2m {
      project(@route.stops, @sent_at, minute) == project(@route.stops, @sent_at, @as_of)
    }
  }

  @is_ahead_of(now) or (@next_push() is some(due) and due <= now - clock_slack)
}
