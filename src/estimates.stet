// What a note tells a customer, and when they need to be told again.
import ./appointment { Appointment }

// The start that a customer has been told, or is about to be.
pub data Estimate {
  start: Moment,
  email: Text,
  // True until the first note. It's false if an older release saved it, since nobody knows.
  is_as_booked: Bool,
  // How often a rescheduling has called for it again, so that a note from before one doesn't count.
  repeats: Int,
}

// Why a route is being saved.
pub type Cause = tap_or_edit | clock_tick | clock_set_back

// Whether the customer needs a new estimate, now that their job is projected for `start`.
pub fn Estimate.needs_replacing(self, job: Appointment, start: Moment, cause: Cause) -> Bool {
  // If their address has been corrected, the notes to the old one don't count.
  has_missed_one = @email != job.email and not @is_as_booked
  has_missed_one or needs_note(@start, start, job.window.closes, cause)
}

// The clock moves a late route every minute, and nobody wants that many notes.
const slip_between_notes = 15m

fn needs_note(told: Moment, start: Moment, window_closes: Moment, cause: Cause) -> Bool {
  claim if start == told { not result }
  claim if start != told and cause is not :clock_tick { result }

  // A customer who expects the crew inside their window is never left far wrong.
  claim if not result and told <= window_closes {
    start <= window_closes and (start - told).abs() < 15m
  }

  match cause {
    :tap_or_edit | :clock_set_back => start != told
    :clock_tick => told <= window_closes
      and (start > window_closes or (start - told).abs() >= slip_between_notes)
  }
}

// Only a tick of the clock may leave an estimate behind: by less than 15 minutes inside the window,
// or once the customer has been told that it will be missed.
pub spec fn is_good_enough(told: Moment, start: Moment, job: Appointment, cause: Cause) -> Bool {
  told == start
    or (cause is :clock_tick
      and (told > job.window.closes or (start <= job.window.closes and (start - told).abs() < 15m)))
}
