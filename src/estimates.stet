// Decides which customers are to be sent a new estimate, and queues their notes.
import server/jobs
import server/saved_state { Tx }
import ./appointment { Appointment }
import ./crew_day { CrewDay, DayKey }
import ./projection { project }
import ./state { Debt, Estimate, EstimateTable, State }

// Why a route is being saved.
pub type Cause = tap_or_edit | clock_tick | clock_set_back

// Each job's owner and value are an appointment's id. An appointment has one job at a time, which
// sends its latest estimate, so an old note never overtakes a newer one.
pub data Notes {}
pub Notes is jobs.Queue { name = "notes" }

pub fn queue_note(edit tx: Tx, id: Str) {
  claim jobs.Queue.add(owner: id) called

  Notes {}.add(edit tx, id, id)
}

// A job that's already there will send the latest estimate, or be followed by one that does.
fn ensure_note(edit tx: Tx, id: Str) {
  claim if Notes {}.count_for(old tx, id) == 0 {
    queue_note(_, id) called
  } else {
    queue_note never called
  }

  if Notes {}.count_for(tx, id) == 0 { queue_note(edit tx, id) }
}

// The clock moves a late route every minute, and nobody wants that many notes.
const slip_between_notes = 15m

fn needs_note(told: Moment, start: Moment, window_closes: Moment, cause: Cause) -> Bool {
  claim if start == told { not result }
  claim if start != told and cause is not :clock_tick { result }

  // A customer who expects the crew inside their window is never left far wrong.
  claim if not result and told <= window_closes {
    start <= window_closes and (start - told).abs() < 15m
  }

  match cause {
    :tap_or_edit | :clock_set_back => start != told
    :clock_tick => told <= window_closes
      and (start > window_closes or (start - told).abs() >= slip_between_notes)
  }
}

// Call this in the change that saves the day, so that a crash can't lose a note.
pub fn update(edit state: State, edit tx: Tx, day: CrewDay, cause: Cause) {
  spec stops = day.route.stops
  claim are_up_to_date(state.estimates, day, cause)

  // A customer whose estimate changes is sent a note.
  claim every stop in stops {
    job = stop.appointment
    if not day.is_over()
        and state.estimates.row(job.id) is some(now)
        and is_news((old state).estimates.row(job.id), now, job) {
      ensure_note(id: job.id) called
    }
  }

  // Nobody else is, unless they're still owed an earlier one.
  claim before ensure_note(_, id) { day.as_of < day.route.day.ends and day.route.has(id) }
  claim every stop in stops {
    job = stop.appointment
    was = (old state).estimates.row(job.id)
    if ensure_note(id: job.id) called {
      state.estimates.row(job.id) is some(now) and (is_news(was, now, job) or is_owed(was, tx.now))
    }
  }

  // Every note that's asked for is owed, and one that was already owed keeps its minutes.
  claim every stop in stops {
    if stop.progress is :waiting {
      keeps_debt((old state).estimates, state.estimates, stop.appointment, day, tx.now)
    }
  }

  claim never uses queue_note except [ensure_note]

  // A mark stays until the address is changed or the job begins, and no new one is made.
  claim every stop in stops {
    is_marked(state.estimates, stop.appointment.id)
      == (stop.progress is :waiting and was_rejected((old state).estimates, stop.appointment))
  }

  // Nobody on another route is touched.
  claim every id: Text {
    if every stop in stops { stop.appointment.id != id } {
      state.estimates.row(id) == (old state).estimates.row(id)
    }
  }

  slots = day.slots()
  for at, stop in day.route.stops {
    invariant every later in at..stops.size {
      id = stops[later].appointment.id
      not ensure_note(id: id) called and state.estimates.row(id) == (old state).estimates.row(id)
    }

    if stop.progress is not :waiting {
      state.estimates.remove(stop.appointment.id)
    } else {
      revise(edit state, edit tx, stop.appointment, slots[at].start, cause, day)
    }
  }
}

fn revise(
  edit state: State,
  edit tx: Tx,
  job: Appointment,
  start: Moment,
  cause: Cause,
  day: CrewDay,
) {
  spec is_day_over = day.as_of >= day.route.day.ends
  spec was = (old state).estimates.row(job.id)
  claim state.estimates.differs_only_at((old state).estimates, job.id)
  claim state.estimates.row(job.id) is some(estimate)
    and estimate.email == job.email
    and (is_day_over or is_good_enough(estimate.start, start, job, cause))

  // An estimate changes with a note, and only with one, so it's what the customer has heard or
  // soon will.
  claim state.estimates.row(job.id) is some(now)
    and if not is_day_over and is_news(was, now, job) {
      ensure_note(id: job.id) called and now.start == start and not now.is_as_booked
    } else {
      now.is_as_booked == (was?.is_as_booked else true)
        and if not is_day_over and is_owed(was, tx.now) {
          ensure_note(id: job.id) called
        } else {
          ensure_note never called
        }
    }

  claim before ensure_note(_, id) { id == job.id }
  claim keeps_debt((old state).estimates, state.estimates, job, day, tx.now)
  claim is_marked(state.estimates, job.id) == was_rejected((old state).estimates, job)

  saved = state.estimates.get(job.id)

  // A customer starts out knowing the planned start.
  told = saved else Estimate { start: job.planned_start, email: job.email, is_as_booked: true }

  // If their address has been corrected, the notes to the old one don't count.
  is_corrected = told.email != job.email
  has_missed_one = is_corrected and not told.is_as_booked

  var estimate = Estimate { ..told, email: job.email }
  if is_corrected { estimate.is_rejected = false }
  has_news = not day.is_over()
    and (has_missed_one or needs_note(told.start, start, job.window.closes, cause))
  if has_news {
    estimate = Estimate { ..estimate, start, is_as_booked: false }
  }

  // A note that's still owed has no job if it was dropped while a fast clock had ended its day.
  if has_news or told.is_owed_at(tx.now) {
    estimate.owe(tx.now, until: day.route.day.ends)
    if not day.is_over() { ensure_note(edit tx, job.id) }
  }

  if saved != estimate { state.estimates.put(job.id, estimate) }
}

// Call this once a job's new planned start is saved. That's when its customer now expects the crew,
// so if the crew can't come then, they need the estimate even if they've heard it before.
pub fn repeat_if_pushed(edit state: State, edit tx: Tx, key: DayKey, id: Str) {
  spec was = (old state).estimates.row(id)
  claim state.estimates.differs_only_at((old state).estimates, id)
  claim match state.estimates.row(id) {
    none => was is none
    some(now) => was is some(told)
      and now.start == told.start
      and now.email == told.email
      and now.is_rejected == told.is_rejected
  }

  // The estimate changes along with the request for a note, so one that's on its way is followed.
  claim if state.days.row(key) is some(day)
      and day.as_of < day.route.day.ends
      and is_pushed(day, id) {
    ensure_note(_, id) called
      and state.estimates.row(id)?.repeats != was?.repeats
      and state.estimates.row(id)?.owed is some(debt)
      and debt.until == day.route.day.ends
      and debt.since == match was?.owed {
        some(earlier) if tx.now < earlier.until => min(earlier.since, tx.now)
        else => tx.now
      }
  } else {
    ensure_note never called and state.estimates.row(id) == was
  }

  day = state.days.get(key) else panic("it was just saved")
  at = day.route.position(id) catch _ { panic("it was just placed") }
  start = day.slots()[at].start
  if day.is_over() or start == day.route.stops[at].appointment.planned_start { return }

  told = state.estimates.get(id) else panic("a waiting job has an estimate")
  var estimate = Estimate { ..told, is_as_booked: false, repeats: told.repeats + 1 }
  estimate.owe(tx.now, until: day.route.day.ends)
  state.estimates.put(id, estimate)
  ensure_note(edit tx, id)
}

spec fn is_pushed(day: CrewDay, id: Str) -> Bool {
  stops = day.route.stops
  any at in 0..stops.size {
    stops[at].appointment.id == id
      and project(stops, day.sent_at, day.as_of)[at].start > stops[at].appointment.planned_start
  }
}

// Each waiting job has an estimate that's good enough, and a job that has begun has none.
pub spec fn are_up_to_date(estimates: EstimateTable, day: CrewDay, cause: Cause) -> Bool {
  stops = day.route.stops
  slots = project(stops, day.sent_at, day.as_of)
  every at in 0..stops.size {
    job = stops[at].appointment
    match estimates.row(job.id) {
      none => stops[at].progress is not :waiting
      some(estimate) => stops[at].progress is :waiting
        and estimate.email == job.email
        and (day.as_of >= day.route.day.ends
          or is_good_enough(estimate.start, slots[at].start, job, cause))
    }
  }
}

// Only a tick of the clock may leave an estimate behind: by less than 15 minutes inside the window,
// or once the customer has been told that it will be missed.
spec fn is_good_enough(told: Moment, start: Moment, job: Appointment, cause: Cause) -> Bool {
  told == start
    or (cause is :clock_tick
      and (told > job.window.closes or (start <= job.window.closes and (start - told).abs() < 15m)))
}

// Whether this differs from what's been sent to that address, or else from the booking.
spec fn is_news(was: Estimate?, now: Estimate, job: Appointment) -> Bool {
  match was {
    none => now.start != job.planned_start
    some(told) => now.start != told.start or (now.email != told.email and not told.is_as_booked)
  }
}

// How saving the `day` at `now` changes what this job's customer is owed.
spec fn keeps_debt(
  before: EstimateTable,
  after: EstimateTable,
  job: Appointment,
  day: CrewDay,
  now: Moment,
) -> Bool {
  (was, until) = (before.row(job.id), day.route.day.ends)
  estimate = after.row(job.id) else return false
  match was?.owed {
    some(debt) if now < debt.until => estimate.owed == Debt { since: min(debt.since, now), until }
    _ if day.as_of < until and is_news(was, estimate, job) => estimate.owed
      == Debt { since: now, until }
    else => estimate.owed == was?.owed
  }
}

spec fn is_owed(estimate: Estimate?, now: Moment) -> Bool {
  estimate?.owed is some(debt) and now < debt.until
}

spec fn is_marked(estimates: EstimateTable, id: Str) -> Bool {
  estimates.row(id) is some(told) and told.is_rejected
}

// Whether there's a mark for the job's present address.
spec fn was_rejected(estimates: EstimateTable, job: Appointment) -> Bool {
  estimates.row(job.id) is some(told) and told.is_rejected and told.email == job.email
}
