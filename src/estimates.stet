// Decides which customers are to be sent a new estimate, and queues their notes.
import server/jobs
import server/saved_state { Tx }
import ./appointment { Appointment }
import ./state { CrewDay, Estimate, State }

// Why a route is being saved.
pub type Cause = tap_or_edit | clock

// Each job's owner and value are an appointment's id. An appointment has one job at a time, which
// sends its latest estimate, so an old note never overtakes a newer one.
pub data Notes {}
pub Notes is jobs.Queue { name = "notes" }

pub fn queue_note(edit tx: Tx, id: Str) { Notes {}.add(edit tx, id, id) }

// The clock moves a late route every minute, and nobody wants that many notes.
const slip_between_notes = 15m

fn needs_note(told: Moment, start: Moment, window_closes: Moment, cause: Cause) -> Bool {
  claim if start == told { not result }
  claim if start != told and cause is :tap_or_edit { result }

  // A customer who expects the crew inside their window is never left far wrong.
  claim if not result and told <= window_closes {
    start <= window_closes and (start - told).abs() < 15m
  }

  match cause {
    :tap_or_edit => start != told
    :clock => told <= window_closes
      and (start > window_closes or (start - told).abs() >= slip_between_notes)
  }
}

// Call this in the change that saves the day, so that a crash can't lose a note.
pub fn update(edit state: State, edit tx: Tx, day: CrewDay, cause: Cause) {
  slots = day.slots()
  for at, stop in day.route.stops {
    job = stop.appointment
    if stop.progress is not :waiting {
      state.estimates.remove(job.id)
      continue
    }

    var start = start_told(state, job)
    if not day.is_over() and needs_note(start, slots[at].start, job.window.closes, cause) {
      start = slots[at].start
      if Notes {}.count_for(tx, job.id) == 0 { queue_note(edit tx, job.id) }
    }

    estimate = Estimate { start, email: job.email }
    if state.estimates.get(job.id) != estimate { state.estimates.put(job.id, estimate) }
  }
}

// A customer starts out knowing the planned start. If their address has been corrected, the notes
// to the old one don't count.
fn start_told(state: State, job: Appointment) -> Moment {
  if state.estimates.get(job.id) is some(told) and told.email == job.email {
    told.start
  } else {
    job.planned_start
  }
}
