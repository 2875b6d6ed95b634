// Stops the server from starting in a time zone that doesn't fit the saved bookings.
import settings
import time { Date }
import zone { Zone }
import ./calendar
import ./crew_day { DayKey }
import ./state { State, database }

pub fn check_saved_days(zone: Zone) {
  date = first_shifted_date(database.state(), zone, Clock.now()) else return
  fail settings.invalid(
    "TIME_ZONE",
    "{date} has appointments that were booked in a zone with other midnights",
  )
}

// Returns the earliest date that has appointments, and that this zone would begin or end at another
// moment. Bookings for one moment could then be on two routes, which know nothing of each other.
fn first_shifted_date(state: State, zone: Zone, now: Moment) -> Date? {
  // If there's none, then every appointment's day is the zone's own, or is over either way.
  claim every key: DayKey {
    if is_shifted(state, key, zone, now) { result is some(date) and date <= key.0 }
  }

  claim if result is some(date) {
    any crew: Text { is_shifted(state, (date, crew), zone, now) }
  }

  for row in state.days.all() {
    (date, route) = (row.key().0, row.value().route)
    day = calendar.day_in(zone, date) else panic("the last date can't be booked")
    is_over_in_both = now >= max(day.ends, route.day.ends)
    if not route.stops.is_empty() and day != route.day and not is_over_in_both {
      prove is_shifted(state, (date, row.key().1), zone, now)
      return date
    }
  }

  none
}

spec fn is_shifted(state: State, key: DayKey, zone: Zone, now: Moment) -> Bool {
  saved = state.days.row(key)?.route else return false
  next = key.0.plus_days(1) else return false
  (begins, ends) = (zone.start_of_day(key.0), zone.start_of_day(next))
  saved.stops.size > 0
    and (saved.day.begins != begins or saved.day.ends != ends)
    and (now < saved.day.ends or now < ends)
}
