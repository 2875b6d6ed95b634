// A note's life.
// - A customer becomes owed a note when a save or a rescheduling gives them news. That's `update`
//   and `repeat_if_pushed`.
// - While it's owed, it has a job in the queue, which mailer.stet tries.
// - It ends when the relay answers (`follow_up`), the appointment begins or is canceled (`forget`),
//   or its day is over (`Debt`).
import server/jobs
import server/saved_state { Tx }
import server/store
import ./appointment { Appointment }
import ./crew_day { CrewDay, DayKey }
import ./estimates { Cause, Estimate, is_good_enough }
import ./projection { project }
import ./state { NoteTable, State }

// What a waiting customer is to be told, and how its delivery stands. Only this module changes one.
pub type Note {
  // These are its `estimate`. Nesting them would change the saved rows, and then the last release
  // couldn't open them.
  start: Moment,
  email: Text,
  is_as_booked: Bool = false,
  repeats: Int = 0,

  // Whether the relay's last answer to a note for this address was to reject it.
  pub readonly is_rejected: Bool = false,
  // It's none once the relay has accepted or rejected a note, or if an older release queued it.
  pub readonly owed: Debt? = none,
}

pub Note is store.Row

// A customer starts out knowing the planned start.
pub fn Note.new(job: Appointment) -> Note {
  Note { start: job.planned_start, email: job.email, is_as_booked: true }
}

// What the note says, with nothing about its delivery.
pub fn Note.estimate(self) -> Estimate {
  claim says(self, result)

  Estimate { start: @start, email: @email, is_as_booked: @is_as_booked, repeats: @repeats }
}

// A note is owed `since` it was queued, and `until` its day ends. It's kept after that, in case the
// day only seemed to be over.
pub data Debt { since: Moment, until: Moment }

const overdue_after = 5m

fn Note.is_owed_at(self, now: Moment) -> Bool { @owed is some(debt) and now < debt.until }

pub fn Note.is_overdue_at(self, now: Moment) -> Bool {
  @owed is some(debt) and now - debt.since >= overdue_after and now < debt.until
}

// Counts the notes for which `is_overdue_at` is true, on the day that ends at `day_ends`.
pub fn count_overdue(state: State, day_ends: Moment, now: Moment) -> Int {
  if now >= day_ends { return 0 }

  // A midnight is enough to find a date's notes. Each save gives an owed note its route's midnight,
  // and zone_change.stet sees that every route with appointments has the present zone's, until its
  // day is over.
  state.notes.all_by(it => it.owed).under(day_ends).through((day_ends, now - overdue_after)).count()
}

// Each job's owner and value are an appointment's id. An appointment has one job at a time, which
// sends its latest estimate, so an old note never overtakes a newer one.
pub data NoteQueue {}
pub NoteQueue is jobs.Queue { name = "notes" }

fn queue_note(edit tx: Tx, id: Str) {
  claim jobs.Queue.add(owner: id) called

  NoteQueue {}.add(edit tx, id, id)
}

// A job that's already there will send the latest estimate, or be followed by one that does.
fn ensure_note(edit tx: Tx, id: Str) {
  claim if NoteQueue {}.count_for(old tx, id) == 0 {
    queue_note(_, id) called
  } else {
    queue_note never called
  }

  if NoteQueue {}.count_for(tx, id) == 0 { queue_note(edit tx, id) }
}

// Whether a try has to be queued. A note that's still owed needs one even with no news, since its
// last try may have been dropped as too late by a fast clock, which has now been put right.
fn Note.needs_try(self, has_news: Bool, now: Moment) -> Bool { has_news or @is_owed_at(now) }

// This is the only way that a note becomes owed. If it already is, its minutes go on, unless the
// clock has been set back to before they began.
fn Note.owe(edit self, edit tx: Tx, id: Str, day: CrewDay) {
  since = if @owed is some(debt) and @is_owed_at(tx.now) { min(debt.since, tx.now) } else { tx.now }
  @owed = Debt { since, until: day.route.day.ends }
  if not day.is_over() { ensure_note(edit tx, id) }
}

// Call this in the change that saves the day, so that a crash can't lose a note.
pub fn update(edit state: State, edit tx: Tx, day: CrewDay, cause: Cause) {
  spec stops = day.route.stops
  claim are_up_to_date(state.notes, day, cause)

  // A customer whose estimate changes is sent a note.
  claim every stop in stops {
    job = stop.appointment
    if not day.is_over()
        and state.notes.row(job.id) is some(now)
        and is_news((old state).notes.row(job.id), now, job) {
      ensure_note(id: job.id) called
    }
  }

  // Nobody else is, unless they're still owed an earlier one.
  claim before ensure_note(_, id) { day.as_of < day.route.day.ends and day.route.has(id) }
  claim every stop in stops {
    job = stop.appointment
    was = (old state).notes.row(job.id)
    if ensure_note(id: job.id) called {
      state.notes.row(job.id) is some(now) and (is_news(was, now, job) or is_owed(was, tx.now))
    }
  }

  // Every note that's asked for is owed, and one that was already owed keeps its minutes.
  claim every stop in stops {
    job = stop.appointment
    if stop.progress is :waiting {
      keeps_debt((old state).notes.row(job.id), state.notes.row(job.id), job, day, tx.now)
    }
  }

  claim never uses queue_note except [ensure_note]

  // A rejection stays until the address is changed or the job begins, and no new one is made.
  claim every stop in stops {
    shows_rejection(state.notes, stop.appointment.id)
      == (stop.progress is :waiting and was_rejected((old state).notes, stop.appointment))
  }

  // Nobody on another route is touched.
  claim every id: Text {
    if every stop in stops { stop.appointment.id != id } {
      state.notes.row(id) == (old state).notes.row(id)
    }
  }

  slots = day.slots()
  for at, stop in day.route.stops {
    invariant every later in at..stops.size {
      id = stops[later].appointment.id
      not ensure_note(id: id) called and state.notes.row(id) == (old state).notes.row(id)
    }

    invariant every done in 0..at {
      job = stops[done].appointment
      if stops[done].progress is :waiting {
        keeps_debt((old state).notes.row(job.id), state.notes.row(job.id), job, day, tx.now)
      }
    }

    invariant every done in 0..at {
      job = stops[done].appointment
      shows_rejection(state.notes, job.id)
        == (stops[done].progress is :waiting and was_rejected((old state).notes, job))
    }

    if stop.progress is not :waiting {
      forget(edit state, stop.appointment.id)
    } else {
      revise(edit state, edit tx, stop.appointment, slots[at].start, cause, day)
    }
  }
}

fn revise(
  edit state: State,
  edit tx: Tx,
  job: Appointment,
  start: Moment,
  cause: Cause,
  day: CrewDay,
) {
  spec is_day_over = day.as_of >= day.route.day.ends
  spec was = (old state).notes.row(job.id)
  claim state.notes.differs_only_at((old state).notes, job.id)
  claim state.notes.row(job.id) is some(note)
    and note.email == job.email
    and (is_day_over or is_good_enough(note.start, start, job, cause))

  // An estimate changes with a note, and only with one, so it's what the customer has heard or
  // soon will.
  claim state.notes.row(job.id) is some(now)
    and if not is_day_over and is_news(was, now, job) {
      ensure_note(id: job.id) called and now.start == start and not now.is_as_booked
    } else {
      now.is_as_booked == (was?.is_as_booked else true)
        and if not is_day_over and is_owed(was, tx.now) {
          ensure_note(id: job.id) called
        } else {
          ensure_note never called
        }
    }

  claim before ensure_note(_, id) { id == job.id }
  claim keeps_debt((old state).notes.row(job.id), state.notes.row(job.id), job, day, tx.now)
  claim shows_rejection(state.notes, job.id) == was_rejected((old state).notes, job)

  saved = state.notes.get(job.id)
  var note = saved else Note(job)
  has_news = not day.is_over() and note.estimate().needs_replacing(job, start, cause)
  if note.email != job.email {
    note.email = job.email
    note.is_rejected = false
  }

  if has_news {
    note.start = start
    note.is_as_booked = false
  }

  if note.needs_try(has_news, tx.now) { note.owe(edit tx, job.id, day) }
  if saved != note { state.notes.put(job.id, note) }
}

// Call this once a job's new planned start is saved. That's when its customer now expects the crew,
// so if the crew can't come then, they need the estimate even if they've heard it before.
pub fn repeat_if_pushed(edit state: State, edit tx: Tx, key: DayKey, id: Str) {
  spec was = (old state).notes.row(id)
  claim state.notes.differs_only_at((old state).notes, id)
  claim match state.notes.row(id) {
    none => was is none
    some(now) => was is some(told)
      and now.start == told.start
      and now.email == told.email
      and now.is_rejected == told.is_rejected
  }

  // The estimate changes along with the request for a note, so one that's on its way is followed.
  claim if state.days.row(key) is some(day)
      and day.as_of < day.route.day.ends
      and is_pushed(day, id) {
    ensure_note(_, id) called
      and state.notes.row(id)?.repeats != was?.repeats
      and state.notes.row(id)?.owed is some(debt)
      and debt.until == day.route.day.ends
      and debt.since == match was?.owed {
        some(earlier) if tx.now < earlier.until => min(earlier.since, tx.now)
        else => tx.now
      }
  } else {
    ensure_note never called and state.notes.row(id) == was
  }

  day = state.days.get(key) else panic("it was just saved")
  at = day.route.position(id) catch _ { panic("it was just placed") }
  start = day.slots()[at].start
  if day.is_over() or start == day.route.stops[at].appointment.planned_start { return }

  var note = state.notes.get(id) else panic("a waiting job has a note")
  note.is_as_booked = false
  note.repeats += 1
  note.owe(edit tx, id, day)
  state.notes.put(id, note)
}

// Records the start that a try is about to give, since later notes go by what the customer has
// heard.
pub fn set_start(edit state: State, id: Str, start: Moment) {
  var note = state.notes.get(id) else panic("a waiting job has a note")
  note.start = start
  state.notes.put(id, note)
}

pub type TryOutcome = accepted | rejected | too_late

// The estimate that a try has dealt with, and what became of its note.
pub data Attempt { estimate: Estimate, outcome: TryOutcome }

// Saves the relay's answer. The start or the address may have changed while the note was being
// sent, and then the customer needs another.
pub fn follow_up(edit state: State, edit tx: Tx, id: Str, attempt: Attempt?) {
  spec was = (old state).notes.row(id)
  spec is_back_in_time =
    attempt?.outcome == :too_late and was?.owed is some(debt) and (old tx).now < debt.until
  claim if was is none or (says(was, attempt?.estimate) and not is_back_in_time) {
    queue_note never called
  } else {
    queue_note(_, id) called
  }

  // `is_rejected` is the relay's answer for the present address, or else what it was.
  claim if state.notes.row(id) is some(now) {
    match attempt {
      some(made) if made.estimate.email == now.email => match made.outcome {
        :rejected => now.is_rejected
        :accepted => not now.is_rejected
        :too_late => was == now
      }
      else => was == now
    }
  }

  // Only such an answer ends what's owed, or begins its minutes again.
  claim if was?.owed is some(debt) {
    owed = state.notes.row(id)?.owed
    if attempt?.outcome == :too_late or attempt?.estimate.email != was?.email {
      owed == debt
    } else if says(was, attempt?.estimate) {
      owed is none
    } else {
      owed == Debt { ..debt, since: tx.now }
    }
  }

  // Nothing else changes, so nothing moves.
  claim says(state.notes.row(id), was?.estimate())
  claim state.notes.differs_only_at((old state).notes, id)
  claim identical(state.days, (old state).days)

  // The screen is told.
  claim every key: DayKey {
    if marks(state.notes.row(id), tx.now) != marks(was, tx.now)
        and state.days.row(key) is some(day)
        and day.route.has(id) {
      state.revision(key.0) > (old state).revision(key.0)
    }
  }

  saved = state.notes.get(id) else return
  has_news = attempt?.estimate != saved.estimate()
  var latest = saved
  if attempt is some(made)
      and made.outcome is not :too_late
      and made.estimate.email == saved.email {
    latest.is_rejected = made.outcome is :rejected

    // If the customer needs another note, that one is owed from now.
    latest.owed = if has_news {
      saved.owed.map(debt => Debt { ..debt, since: tx.now })
    } else {
      none
    }

    state.notes.put(id, latest)
  }

  // This doesn't save the day, which would project it afresh.
  if latest.is_rejected != saved.is_rejected
      or latest.is_overdue_at(tx.now) != saved.is_overdue_at(tx.now) {
    job = state.find_job(id) else panic("a note has a job")
    state.add_revision(job.key.0)
  }

  if latest.needs_try(has_news, tx.now) { queue_note(edit tx, id) }
}

// Call this when an appointment begins or is canceled. A try that's queued then finds nothing to
// send.
pub fn forget(edit state: State, id: Str) { state.notes.remove(id) }

// Each waiting job has an estimate that's good enough, and a job that has begun has none.
pub spec fn are_up_to_date(notes: NoteTable, day: CrewDay, cause: Cause) -> Bool {
  stops = day.route.stops
  slots = project(stops, day.sent_at, day.as_of)
  every at in 0..stops.size {
    job = stops[at].appointment
    match notes.row(job.id) {
      none => stops[at].progress is not :waiting
      some(note) => stops[at].progress is :waiting
        and note.email == job.email
        and (day.as_of >= day.route.day.ends
          or is_good_enough(note.start, slots[at].start, job, cause))
    }
  }
}

spec fn is_pushed(day: CrewDay, id: Str) -> Bool {
  stops = day.route.stops
  any at in 0..stops.size {
    stops[at].appointment.id == id
      and project(stops, day.sent_at, day.as_of)[at].start > stops[at].appointment.planned_start
  }
}

// Whether this differs from what's been sent to that address, or else from the booking.
spec fn is_news(was: Note?, now: Note, job: Appointment) -> Bool {
  match was {
    none => now.start != job.planned_start
    some(told) => now.start != told.start or (now.email != told.email and not told.is_as_booked)
  }
}

// How saving the `day` at `now` changes what this job's customer is owed.
spec fn keeps_debt(was: Note?, after: Note?, job: Appointment, day: CrewDay, now: Moment) -> Bool {
  opaque  // This keeps the proof of `update` quick.
  until = day.route.day.ends
  note = after else return false
  match was?.owed {
    some(debt) if now < debt.until => note.owed == Debt { since: min(debt.since, now), until }
    _ if day.as_of < until and is_news(was, note, job) => note.owed == Debt { since: now, until }
    else => note.owed == was?.owed
  }
}

spec fn is_owed(note: Note?, now: Moment) -> Bool { note?.owed is some(debt) and now < debt.until }

spec fn shows_rejection(notes: NoteTable, id: Str) -> Bool {
  notes.row(id) is some(told) and told.is_rejected
}

// Whether there's a rejection for the job's present address.
spec fn was_rejected(notes: NoteTable, job: Appointment) -> Bool {
  notes.row(job.id) is some(told) and told.is_rejected and told.email == job.email
}

// The board's two marks: `note_rejected` and `note_overdue`.
spec fn marks(note: Note?, now: Moment) -> (Bool, Bool) {
  told = note else return (false, false)
  (told.is_rejected, told.is_overdue_at(now))
}

spec fn says(note: Note?, estimate: Estimate?) -> Bool {
  note?.start == estimate?.start
    and note?.email == estimate?.email
    and note?.is_as_booked == estimate?.is_as_booked
    and note?.repeats == estimate?.repeats
}
