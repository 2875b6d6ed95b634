// The routes by which a dispatcher plans the crews' days.
import error
import json { Json }
import smtp
import server/http { Created, Reply, Request, Response, Staff }
import server/saved_state { Tx }
import server/verbs { Verbs }
import ./appointment { Address, Appointment, Email, JobMinutes, Name, TravelMinutes, Window }
import ./calendar
import ./schedule
import ./state { DayKey, State, database, leg_between }
import ./views { RouteView, route_view }

pub fn add_routes(edit router: http.Router<Text>) {
  router.write("PUT /travel", set_travel)
  router.write("POST /appointments", book)
}

data Travel is Json { from: Address, to: Address, minutes: TravelMinutes }

fn set_travel(dispatcher: Staff<Text>, request: Request, travel: Travel) -> Response {
  database.write(request, dispatcher, (state, _) => {
    state.travel.put(leg_between(travel.from, travel.to), travel.minutes)
    http.empty(204)
  })
}

// What a dispatcher says about an appointment.
data Booking is Json {
  crew: Text,
  customer: Name,
  email: Email,
  address: Address,
  planned_start: Moment,
  duration_minutes: JobMinutes,
  window: Window,
}

fn Booking.to_appointment(self, id: Str) -> Appointment {
  Booking { customer, email, address, planned_start, duration_minutes, window, .. } = self
  error.check(
    smtp.Address.parse_international(email) is not none,
    "that isn't an email address",
    code: "bad_email",
  )
  error.check(
    [planned_start, window.opens, window.closes].all(
      moment => calendar.minute_of(moment) == moment
    ),
    "times have to be whole minutes",
    code: "not_whole_minutes",
  )
  if not (window.opens <= planned_start <= window.closes) {
    fail error.bad_request("the planned start has to be inside the window", code: "outside_window")
  }

  Appointment { id, customer, email, address, planned_start, duration_minutes, window }
}

// An appointment's id, and the route that it's now on.
data Placed is Json { id: Text, route: RouteView }

fn book(dispatcher: Staff<Text>, request: Request, booking: Booking) -> Response {
  database.write(request, dispatcher, (state, tx) => {
    appointment = booking.to_appointment(tx.new_id())
    check_still_open(appointment.window, tx.now)
    Created(place(edit state, edit tx, booking.crew, appointment)).respond()
  })
}

// A window that's already over is a slip, such as a wrong date, and would misinform the customer.
fn check_still_open(window: Window, now: Moment) {
  if window.closes < calendar.minute_of(now) {
    fail error.conflict("that window has already closed", code: "window_closed")
  }
}

fn place(edit state: State, edit tx: Tx, crew: Str, appointment: Appointment) -> Placed {
  error.check(state.crews.has(crew), "there's no such crew", code: "unknown_crew")
  key: DayKey = (calendar.date_of(appointment.planned_start), crew)
  var route = schedule.route_on(state, key)
  route.add(appointment) catch refusal { fail schedule.refused(refusal) }
  Placed {
    id: appointment.id,
    route: route_view(key, schedule.save(edit state, edit tx, key, route)),
  }
}
