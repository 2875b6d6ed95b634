// What clients are sent about a crew's day.
import json { Json }
import time { Date }
import ./appointment { Appointment, Window }
import ./crew_day { CrewDay, DayKey }
import ./projection { Progress, Slot, Stop, project }
import ./state { NoteTable }

pub type Status = waiting | started | finished

pub data StopView {
  id: Text,
  customer: Text,
  email: Text,
  address: Text,
  planned_start: Moment,
  duration_minutes: Int,
  window: Window,
  travel_minutes: Int,
  status: Status,
  started_at: Moment?,
  finished_at: Moment?,
  projected_start: Moment,
  projected_finish: Moment,
  flagged: Bool,
  note_rejected: Bool,
  note_overdue: Bool,
}

pub StopView is Json { writes_null = true }

pub data RouteView is Json {
  date: Date,
  crew: Text,
  out_of_date: Bool,
  appointments: List<StopView>,
}

pub fn route_view(key: DayKey, day: CrewDay, notes: NoteTable, now: Moment) -> RouteView {
  spec shown = result.appointments
  claim shows_day(result, key, day, notes, now)

  // These are the projection's main claims again, about what's sent.
  claim every i in 1..shown.size {
    shown[i].projected_start >= shown[i - 1].projected_finish + shown[i].travel_minutes * 1m
  }

  claim every stop in shown {
    if stop.status is :waiting and day.sent_at is some(sent) {
      stop.projected_start >= sent + stop.travel_minutes * 1m
    }
  }

  claim every stop in shown {
    stop.planned_start <= stop.projected_start <= stop.projected_finish
  }

  claim every stop in shown { stop.flagged == (stop.projected_start > stop.window.closes) }

  slots = day.slots()
  appointments =
    List.filled_by(slots.size, at => stop_view(day.route.stops[at], slots[at], notes, now))
  RouteView { date: key.0, crew: key.1, out_of_date: day.is_out_of_date(now), appointments }
}

fn stop_view(stop: Stop, slot: Slot, notes: NoteTable, now: Moment) -> StopView {
  job = stop.appointment
  note = notes.get(job.id)  // A job that has begun has none.
  (status, started_at, finished_at): (Status, Moment?, Moment?) = match stop.progress {
    :waiting => (:waiting, none, none)
    :started(started) => (:started, started, none)
    :finished(started, finished) => (:finished, started, finished)
  }

  StopView {
    id: job.id,
    customer: job.customer,
    email: job.email,
    address: job.address,
    planned_start: job.planned_start,
    duration_minutes: job.duration_minutes,
    window: job.window,
    travel_minutes: stop.travel_minutes,
    status,
    started_at,
    finished_at,
    projected_start: slot.start,
    projected_finish: slot.finish,
    flagged: slot.is_flagged,
    note_rejected: note?.is_rejected else false,
    note_overdue: note?.is_overdue_at(now) else false,
  }
}

// Every field that's sent is what was saved, the projection of that, or a warning that's due `now`.
pub spec fn shows_day(
  view: RouteView,
  key: DayKey,
  day: CrewDay,
  notes: NoteTable,
  now: Moment,
) -> Bool {
  stops = day.route.stops
  slots = project(stops, day.sent_at, day.as_of)
  (view.date, view.crew) == key
    and view.out_of_date == day.is_out_of_date(now)
    and view.appointments.size == stops.size
    and every i in 0..stops.size {
      shown = view.appointments[i]
      shows_booking(shown, stops[i].appointment)
        and shown.travel_minutes == stops[i].travel_minutes
        and shows_taps(shown, stops[i].progress)
        and shown.projected_start == slots[i].start
        and shown.projected_finish == slots[i].finish
        and shown.flagged == slots[i].is_flagged
        and shown.note_rejected == (notes.row(shown.id) is some(note) and note.is_rejected)
        and shown.note_overdue
          == (notes.row(shown.id)?.owed is some(debt)
            and now - debt.since >= 5m
            and now < debt.until)
    }
}

spec fn shows_booking(shown: StopView, job: Appointment) -> Bool {
  shown.id == job.id
    and shown.customer == job.customer
    and shown.email == job.email
    and shown.address == job.address
    and shown.planned_start == job.planned_start
    and shown.duration_minutes == job.duration_minutes
    and shown.window == job.window
}

spec fn shows_taps(shown: StopView, progress: Progress) -> Bool {
  match (shown.status, shown.started_at, shown.finished_at) {
    (:waiting, none, none) => progress is :waiting
    (:started, some(started), none) => progress == :started(started)
    (:finished, some(started), some(finished)) => progress == :finished(started, finished)
    else => false
  }
}
