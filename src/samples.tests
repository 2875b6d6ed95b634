// Times and appointments for the tests.
import time
import ./appointment { Appointment, Window }
import ./crew_day { CrewDay }
import ./route { Day, Route }

pub fn moment(text: Str) -> Moment { time.parse(text) else panic("that isn't a time") }

// A time such as "09:30" on the Monday on which every scene begins.
pub fn at(clock: Str) -> Moment { moment("2027-03-01T{clock}:00Z") }

// The time of day, such as "09:30".
pub fn clock_of(when: Moment) -> Text { when.text()[11..16] }

// An hour's job, whose window lasts for half an hour from its planned start.
pub fn hour_at(id: Str, clock: Str) -> Appointment {
  Appointment {
    id,
    customer: "Ann",
    email: "ann@example.com",
    address: "1 High Street",
    planned_start: at(clock),
    duration_minutes: 60,
    window: Window { opens: at(clock), closes: at(clock) + 30m },
  }
}

pub fn empty_monday() -> Route { Route(Day { begins: at("00:00"), ends: at("00:00") + 24h }) }

// A day whose only job was started at 09:00.
pub fn begun_day(id: Str) -> CrewDay {
  var route = empty_monday()
  route.add(hour_at(id, "09:00"))
  route.start(id, at("09:00"))
  CrewDay { route, as_of: at("09:00") }
}
