// Decides which customers are to be sent a new estimate, and queues their notes.
import server/jobs
import server/saved_state { Tx }
import ./appointment { Appointment }
import ./state { CrewDay, Estimate, State }

// Why a route is being saved.
pub type Cause = tap_or_edit | clock

// Each job's owner and value are an appointment's id. An appointment has one job at a time, which
// sends its latest estimate, so an old note never overtakes a newer one.
pub data Notes {}
pub Notes is jobs.Queue { name = "notes" }

pub fn queue_note(edit tx: Tx, id: Str) { Notes {}.add(edit tx, id, id) }

// The clock moves a late route every minute, and nobody wants that many notes.
const slip_between_notes = 15m

fn needs_note(told: Moment, start: Moment, window_closes: Moment, cause: Cause) -> Bool {
  claim if start == told { not result }
  claim if start != told and cause is :tap_or_edit { result }

  // A customer who expects the crew inside their window is never left far wrong.
  claim if not result and told <= window_closes {
    start <= window_closes and (start - told).abs() < 15m
  }

  match cause {
    :tap_or_edit => start != told
    :clock => told <= window_closes
      and (start > window_closes or (start - told).abs() >= slip_between_notes)
  }
}

// Call this in the change that saves the day, so that a crash can't lose a note.
pub fn update(edit state: State, edit tx: Tx, day: CrewDay, cause: Cause) {
  slots = day.slots()
  for at, stop in day.route.stops {
    if stop.progress is not :waiting {
      state.estimates.remove(stop.appointment.id)
    } else {
      revise(edit state, edit tx, stop.appointment, slots[at].start, cause, day.is_over())
    }
  }
}

fn revise(
  edit state: State,
  edit tx: Tx,
  job: Appointment,
  start: Moment,
  cause: Cause,
  is_day_over: Bool,
) {
  saved = state.estimates.get(job.id)

  // A customer starts out knowing the planned start.
  told = saved else Estimate { start: job.planned_start, email: job.email, is_as_booked: true }

  // If their address has been corrected, the notes to the old one don't count.
  has_missed_one = told.email != job.email and not told.is_as_booked

  var estimate = Estimate { ..told, email: job.email }
  if not is_day_over
      and (has_missed_one or needs_note(told.start, start, job.window.closes, cause)) {
    estimate = Estimate { start, email: job.email, is_as_booked: false }
    if Notes {}.count_for(tx, job.id) == 0 { queue_note(edit tx, job.id) }
  }

  if saved != estimate { state.estimates.put(job.id, estimate) }
}
