// The routes by which a dispatcher plans the crews' days.
import error
import json { Json }
import smtp
import time { Date }
import server/http { Created, Reply, Request, Response, Staff }
import server/saved_state { Tx }
import server/verbs { Verbs }
import ./appointment { Address, Appointment, Email, JobMinutes, Name, TravelMinutes, Window }
import ./calendar
import ./crew_day { DayKey }
import ./invariants { estimates_are_current, ids_are_unique, is_fair_save, travel_is_current }
import ./notes { are_up_to_date }
import ./refusals { refused, unknown_crew }
import ./route { Route, are_apart, has_job, has_same_taps }
import ./schedule
import ./state { FoundJob, State, database }
import ./travel_times { has_travel_times, leg_between }
import ./views { RouteView, route_view, shows_day }

pub fn add_routes(edit router: http.Router<Text>) {
  // A travel time may be on every crew's route, and each of those is saved again.
  router.with(http.Options { cpu: 5s }, group => group.write("PUT /travel", set_travel))
  router.write("POST /appointments", book)
  router.write("PATCH /appointments/:id", change)
  router.write("DELETE /appointments/:id", cancel)
}

data Travel is Json { from: Address, to: Address, minutes: TravelMinutes }

fn set_travel(dispatcher: Staff<Text>, request: Request, travel: Travel) -> Response {
  database.write(request, dispatcher, (state, tx) => {
    apply_travel(edit state, edit tx, travel)
    http.empty(204)
  })
}

fn apply_travel(edit state: State, edit tx: Tx, travel: Travel) {
  // Every route has just the appointments that it had, as they were booked and in the same order.
  claim if succeeds {
    every key: DayKey { has_same_jobs(old state, state, key) }
  }

  claim if succeeds {
    state.travel.row(leg_between(travel.from, travel.to)) == travel.minutes
  }

  claim if succeeds {
    state.travel.differs_only_at((old state).travel, leg_between(travel.from, travel.to))
  }

  claim if succeeds {
    every key: DayKey { is_fair_save(old state, state, key, tx.now) }
  }

  claim if succeeds and travel_is_current(old state) { travel_is_current(state) }
  claim if succeeds and ids_are_unique(old state) and estimates_are_current(old state) {
    estimates_are_current(state)
  }

  leg = leg_between(travel.from, travel.to)
  state.travel.put(leg, travel.minutes)
  keys = state.days.all_with_key(it => it.legs_ahead, leg).keys()
  prove every key: DayKey {
    if state.days.row(key) is some(day) and day.has_leg_ahead(leg) { keys.has(key) }
  }

  for done, key in keys {
    invariant tx.now == (old tx).now
    invariant if ids_are_unique(old state) and estimates_are_current(old state) {
      ids_are_unique(state) and estimates_are_current(state)
    }

    invariant every date: Date { state.revision(date) >= (old state).revision(date) }
    invariant every other: DayKey {
      if not keys[..done].has(other) { state.days.row(other) == (old state).days.row(other) }
    }

    invariant every other: DayKey { has_same_jobs(old state, state, other) }
    invariant every other: DayKey { is_fair_save(old state, state, other, tx.now) }
    invariant every i in 0..done {
      state.days.row(keys[i]) is some(day) and has_travel_times(state.travel, day.route.stops)
    }

    _ = schedule.save(edit state, edit tx, key, schedule.route_on(state, key))
  }
}

// What a dispatcher says about an appointment.
data Booking is Json {
  crew: Text,
  customer: Name,
  email: Email,
  address: Address,
  planned_start: Moment,
  duration_minutes: JobMinutes,
  window: Window,
}

spec fn Booking.describes(self, job: Appointment) -> Bool {
  @customer == job.customer
    and @email == job.email
    and @address == job.address
    and @planned_start == job.planned_start
    and @duration_minutes == job.duration_minutes
    and @window == job.window
}

fn Booking.of(crew: Str, appointment: Appointment) -> Booking {
  claim result.crew == crew and result.describes(appointment)

  Appointment { customer, email, address, planned_start, duration_minutes, window, id: _ } =
    appointment
  Booking { crew, customer, email, address, planned_start, duration_minutes, window }
}

fn Booking.to_appointment(self, id: Str) -> Appointment {
  claim if succeeds { result.id == id and @describes(result) }

  Booking { customer, email, address, planned_start, duration_minutes, window, .. } = self
  error.check(
    smtp.Address.parse_international(email) is not none,
    "that isn't an email address",
    code: "bad_email",
  )
  error.check(
    [planned_start, window.opens, window.closes].all(
      moment => calendar.minute_of(moment) == moment
    ),
    "times have to be whole minutes",
    code: "not_whole_minutes",
  )
  if not (window.opens <= planned_start <= window.closes) {
    fail error.bad_request("the planned start has to be inside the window", code: "outside_window")
  }

  Appointment { id, customer, email, address, planned_start, duration_minutes, window }
}

// An appointment's id, and the route that it's now on.
data Placed is Json { id: Text, route: RouteView }

fn book(dispatcher: Staff<Text>, request: Request, booking: Booking) -> Response {
  database.write(request, dispatcher, (state, tx) => {
    Created(add_booking(edit state, edit tx, booking)).respond()
  })
}

fn add_booking(edit state: State, edit tx: Tx, booking: Booking) -> Placed {
  claim if succeeds { keeps_bookings(old state, state, but: none) }
  claim if succeeds {
    result.route.crew == booking.crew
      and state.days.row((result.route.date, booking.crew)) is some(day)
      and any stop in day.route.stops {
        stop.appointment.id == result.id and booking.describes(stop.appointment)
      }
  }

  appointment = booking.to_appointment(tx.new_id())
  check_still_open(appointment.window, tx.now)
  key = key_for(state, booking)
  place(edit state, edit tx, key, schedule.route_on(state, key), appointment)
}

// A new crew is a swap, and a new window is what comes of calling the customer.
fn change(
  dispatcher: Staff<Text>,
  request: Request,
  id: Str,
  patch: http.Patch<Booking>,
) -> Response {
  database.write(request, dispatcher, (state, tx) => {
    http.json_of(200, amend(edit state, edit tx, id, patch))
  })
}

fn amend(edit state: State, edit tx: Tx, id: Str, patch: http.Patch<Booking>) -> Placed {
  // Neither this appointment nor any other is lost.
  claim if succeeds { keeps_bookings(old state, state, but: id) }
  claim if succeeds {
    state.days.row((result.route.date, result.route.crew)) is some(day) and day.route.has(id)
  }

  claim if succeeds {
    every key: DayKey { is_fair_save(old state, state, key, tx.now) }
  }

  claim if succeeds and ids_are_unique(old state) and estimates_are_current(old state) {
    estimates_are_current(state)
  }

  FoundJob { key: old_key, day: old_day, .. } = error.found(state.find_job(id))
  (was, rest) = take_out(old_day.route, id)

  // Saying these first keeps the proof quick.
  spec old_stops = state.days.row(old_key)?.route.stops else []
  prove every stop in old_stops {
    stop.appointment.id == id or has_job(rest.stops, stop.appointment)
  }

  prove every stop in rest.stops { has_job(old_stops, stop.appointment) }
  prove has_same_taps(old_stops, rest.stops)
  booking = patch.applied_to(Booking.of(old_key.1, was))
  appointment = booking.to_appointment(id)
  if appointment.window != was.window { check_still_open(appointment.window, tx.now) }

  key = key_for(state, booking)
  if key != old_key { _ = schedule.save(edit state, edit tx, old_key, rest) }
  prove if ids_are_unique(old state) and estimates_are_current(old state) {
    estimates_are_current(state)
  }

  prove every other: DayKey {
    if ids_are_unique(old state) and other != key and state.days.row(other) is some(day) {
      not day.route.has(id)
    }
  }

  route = if key == old_key { rest } else { schedule.route_on(state, key) }

  // Its jobs were all on this day already, which is why they're on no other.
  prove if key != old_key {
    route.stops == ((old state).days.row(key)?.route.stops else [])
  }

  prove every other: DayKey {
    if ids_are_unique(old state) and other != key and state.days.row(other) is some(day) {
      are_apart(route.stops, day.route.stops)
    }
  }

  placed = place(edit state, edit tx, key, route, appointment)
  if appointment.planned_start != was.planned_start {
    notes.repeat_if_pushed(edit state, edit tx, key, id)
  }

  placed
}

fn cancel(dispatcher: Staff<Text>, request: Request, id: Str) -> Response {
  database.write(request, dispatcher, (state, tx) => {
    remove_booking(edit state, edit tx, id)
    http.empty(204)
  })
}

fn remove_booking(edit state: State, edit tx: Tx, id: Str) {
  claim if succeeds { keeps_bookings(old state, state, but: id) }
  claim if succeeds { state.notes.row(id) is none }
  claim every key: DayKey {
    if succeeds and ids_are_unique(old state) and state.days.row(key) is some(day) {
      not day.route.has(id)
    }
  }

  FoundJob { key, day, .. } = error.found(state.find_job(id))
  (_, rest) = take_out(day.route, id)
  _ = schedule.save(edit state, edit tx, key, rest)
  notes.forget(edit state, id)
}

// A window that's already over is a slip, such as a wrong date, and would misinform the customer.
fn check_still_open(window: Window, now: Moment) {
  if window.closes < calendar.minute_of(now) {
    fail error.conflict("that window has already closed", code: "window_closed")
  }
}

fn key_for(state: State, booking: Booking) -> DayKey {
  if not state.crews.has(booking.crew) { fail unknown_crew() }
  (calendar.date_of(booking.planned_start), booking.crew)
}

// Returns the appointment and the rest of its route, and saves nothing.
fn take_out(take route: Route, id: Str) -> (Appointment, Route) {
  appointment = route.remove(id) catch refusal { fail refused(refusal) }
  (appointment, route)
}

fn place(
  edit state: State,
  edit tx: Tx,
  key: DayKey,
  take route: Route,
  appointment: Appointment,
) -> Placed {
  claim if succeeds { state.days.differs_only_at((old state).days, key) }
  claim if succeeds {
    state.revisions.differs_only_at((old state).revisions, key.0)
  }

  claim if succeeds { state.revision(key.0) > (old state).revision(key.0) }
  claim if succeeds
      and has_same_taps((old state).days.row(key)?.route.stops else [], (old route).stops) {
    is_fair_save(old state, state, key, tx.now)
  }

  claim if succeeds {
    state.days.row(key) is some(day)
      and result.id == appointment.id
      and shows_day(result.route, key, day, state.notes, tx.now)
      and has_job(day.route.stops, appointment)
      and every stop in (old route).stops { has_job(day.route.stops, stop.appointment) }
  }

  claim if succeeds {
    state.days.row(key) is some(day) and are_up_to_date(state.notes, day, :tap_or_edit)
  }

  claim every other: DayKey {
    if succeeds
        and other != key
        and (old state).days.row(other) is some(day)
        and are_apart((old route).stops, day.route.stops)
        and not day.route.has(appointment.id)
        and are_up_to_date((old state).notes, day, :clock_tick) {
      are_up_to_date(state.notes, day, :clock_tick)
    }
  }

  route.add(appointment) catch refusal { fail refused(refusal) }
  saved = schedule.save(edit state, edit tx, key, route)
  Placed { id: appointment.id, route: route_view(key, saved, state.notes, tx.now) }
}

// Every appointment is still on its route and as it was booked, `but` the one with this id.
spec fn keeps_bookings(before: State, after: State, but: Str?) -> Bool {
  every key: DayKey {
    if before.days.row(key) is some(was) {
      after.days.row(key) is some(day) and every stop in was.route.stops {
        but == stop.appointment.id or has_job(day.route.stops, stop.appointment)
      }
    }
  }
}

spec fn has_same_jobs(before: State, after: State, key: DayKey) -> Bool {
  was = before.days.row(key)?.route.stops else []
  now = after.days.row(key)?.route.stops else []
  now.size == was.size and every at in 0..was.size { now[at].appointment == was[at].appointment }
}
