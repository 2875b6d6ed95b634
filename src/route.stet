// One crew's appointments on one day, and the ways in which they can change.
import server/store
import ./appointment { Address, Appointment, TravelMinutes }
import ./projection { Stop }

pub const max_stops = 50

// From one local midnight to the next.
pub data Day { begins: Moment, ends: Moment }

pub type Refusal =
  | not_on_route
  | route_full
  | outside_day
  | already_started
  | day_not_begun
  | earlier_job_unfinished
  | not_started
  | bad_finish_time

pub type Route { pub readonly day: Day, pub readonly stops: List<Stop> }
  // The crew does one job at a time, in the route's order.
  claim every i in 1..@stops.size {
    @stops[i].progress is :waiting or @stops[i - 1].progress is :finished(_, _)
  }

  // The jobs that are waiting go in order of planned start, and ties in order of id.
  claim every i in 1..@stops.size {
    (earlier, later) = (@stops[i - 1].appointment, @stops[i].appointment)
    if @stops[i - 1].progress is :waiting {
      (earlier.planned_start, earlier.id[..]) < (later.planned_start, later.id[..])
    }
  }

  // No appointment is on it twice. The store's index only rules out one that's on two routes.
  // allow(slow-guard): a route has at most 50 stops.
  claim every later in 0..@stops.size {
    every earlier in 0..later {
      @stops[earlier].appointment.id != @stops[later].appointment.id
    }
  }

  claim every method { @day == old @day and keeps_begun_jobs(old @stops, @stops) }

pub Route is store.Row, Equal

pub fn Route.new(day: Day) -> Route { Route { day, stops: [] } }

pub fn Route.appointments(self) -> List<Appointment> { @stops.map(stop => stop.appointment) }

pub fn Route.is_mid_job(self) -> Bool { @stops.any(stop => stop.progress is :started(_)) }

// Where the crew goes from the last job that it began, whether or not that's finished.
pub fn Route.next_address(self) -> Address? {
  at = try @stops.find_where(stop => stop.progress is :waiting)
  if at > 0 { @stops[at].appointment.address } else { none }
}

pub spec fn Route.has(self, id: Str) -> Bool {
  any stop in @stops { stop.appointment.id == id }
}

pub fn Route.position(self, id: Str) -> Size {
  @stops.find_where(stop => stop.appointment.id == id) else fail Refusal.not_on_route
}

// Adds an appointment among the waiting ones, in order of planned start. Ties go by id, which is
// the order of booking.
pub fn Route.add(edit self, take new: Appointment) {
  require @stops.all(stop => stop.appointment.id != new.id)
  claim succeeds == ((old @stops).size < 50 and is_within(old new, @day))

  // The others are kept, in the same order.
  claim if succeeds {
    any at in 0..=(old @stops).size {
      @stops == (old @stops)[..at] + [Stop { appointment: old new }] + (old @stops)[at..]
    }
  }

  if @stops.size >= max_stops { fail Refusal.route_full }
  if not @day.holds(new) { fail Refusal.outside_day }
  at = @stops.find_where(stop => stop.progress is :waiting and goes_before(new, stop.appointment))
    else @stops.size
  @stops.insert(at, Stop { appointment: new })
}

fn goes_before(first: Appointment, second: Appointment) -> Bool {
  first.planned_start < second.planned_start
    or (first.planned_start == second.planned_start and first.id < second.id)
}

fn Day.holds(self, job: Appointment) -> Bool {
  @begins <= job.window.opens
    and job.window.closes < @ends
    and job.planned_start + job.duration_minutes * 1m <= @ends
}

// Takes out an appointment that hasn't been started.
pub fn Route.remove(edit self, id: Str) -> Appointment {
  claim succeeds
    == any stop in old @stops { stop.appointment.id == id and stop.progress is :waiting }

  // The others are kept, in the same order.
  claim if succeeds {
    result.id == id and any at in 0..(old @stops).size {
      (old @stops)[at].appointment == result
        and (old @stops)[at].progress is :waiting
        and @stops == (old @stops)[..at] + (old @stops)[at + 1..]
    }
  }

  at = @position(id)
  if @stops[at].progress is not :waiting { fail Refusal.already_started }
  @stops.remove(at).appointment
}

pub fn Route.set_travel(edit self, at: Size, minutes: TravelMinutes) {
  require at < @stops.size and @stops[at].progress is :waiting
  claim @stops
    == (old @stops).with_item_at(at, Stop { ..(old @stops)[at], travel_minutes: minutes })

  @stops[at].travel_minutes = minutes
}

// A second tap changes nothing, since a phone may send one again.
pub fn Route.start(edit self, id: Str, now: Moment) {
  spec before = old @stops
  claim same_but_for_taps(before, @stops)

  // A waiting job can be started once its day has begun and those before it are finished.
  claim succeeds == any at in 0..before.size {
    before[at].appointment.id == id
      and (before[at].progress is not :waiting
        or (now >= @day.begins
          and every earlier in 0..at { before[earlier].progress is :finished(_, _) }))
  }

  claim every at in 0..before.size {
    if succeeds and before[at].appointment.id == id and before[at].progress is :waiting {
      @stops[at].progress == :started(now)
    } else {
      @stops[at].progress == before[at].progress
    }
  }

  at = @position(id)
  if @stops[at].progress is not :waiting { return }
  if now < @day.begins { fail Refusal.day_not_begun }
  if at > 0 and @stops[at - 1].progress is not :finished(_, _) {
    fail Refusal.earlier_job_unfinished
  }

  @stops[at].progress = :started(now)
}

// Finishes the job at the `given` time, or else now. A second tap changes nothing here either.
pub fn Route.finish(edit self, id: Str, now: Moment, given: Moment? = none) {
  spec before = old @stops
  claim same_but_for_taps(before, @stops)
  claim succeeds == any stop in before {
    stop.appointment.id == id and match stop.progress {
      :waiting => false
      :started(started) => started <= (given else now) <= now
      :finished(_, _) => true
    }
  }

  claim every at in 0..before.size {
    if succeeds and before[at].appointment.id == id and before[at].progress is :started(started) {
      @stops[at].progress == :finished(started, given else now)
    } else {
      @stops[at].progress == before[at].progress
    }
  }

  at = @position(id)
  match @stops[at].progress {
    :waiting => fail Refusal.not_started
    :started(started) => {
      finished = given else now
      if not (started <= finished <= now) { fail Refusal.bad_finish_time }
      @stops[at].progress = :finished(started, finished)
    }
    :finished(_, _) => {}
  }
}

spec fn same_but_for_taps(before: [Stop], after: [Stop]) -> Bool {
  after.size == before.size and every i in 0..before.size {
    after[i].appointment == before[i].appointment
      and after[i].travel_minutes == before[i].travel_minutes
  }
}

// A job that has begun stays where it is and as it was booked, and no tap is undone or retimed.
pub spec fn keeps_begun_jobs(before: [Stop], after: [Stop]) -> Bool {
  every at in 0..before.size {
    if before[at].progress is not :waiting {
      at < after.size
        and after[at].appointment == before[at].appointment
        and after[at].travel_minutes == before[at].travel_minutes
        and match (before[at].progress, after[at].progress) {
          (:started(started), :finished(kept, _)) => kept == started
          (was, now) => was == now
        }
    }
  }
}

spec fn is_within(job: Appointment, day: Day) -> Bool {
  day.begins <= job.window.opens <= job.window.closes < day.ends
    and job.planned_start + job.duration_minutes * 1m <= day.ends
}

pub spec fn has_job(stops: [Stop], job: Appointment) -> Bool {
  any stop in stops { stop.appointment == job }
}

// No appointment is in both.
pub spec fn are_apart(stops: [Stop], others: [Stop]) -> Bool {
  every stop in stops {
    every other in others { stop.appointment.id != other.appointment.id }
  }
}

// The same jobs have begun in both, with the same taps.
pub spec fn has_same_taps(stops: [Stop], others: [Stop]) -> Bool {
  (every at in 0..stops.size {
    stops[at].progress is :waiting or (at < others.size and others[at] == stops[at])
  })
    and every at in 0..others.size {
      others[at].progress is :waiting or (at < stops.size and others[at] == stops[at])
    }
}
