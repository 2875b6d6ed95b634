// Saves the crews' days. Every change to a route is saved by `save`.
import server/saved_state { Tx }
import ./calendar { is_minute_of }
import ./crew_day { CrewDay, DayKey, keeps_journey }
import ./estimates { Cause }
import ./notes { are_up_to_date }
import ./refusals { refused, unknown_travel }
import ./route { Route, are_apart }
import ./state { State }
import ./travel_times { Journey, has_travel_times, same_but_for_travel, travel_before, with_travel }

// Returns the crew's route on that date, which is empty if nothing is booked. An empty one goes by
// the present time zone, even if it was saved in another.
pub fn route_on(state: State, key: DayKey) -> Route {
  if state.days.get(key) is some(saved) and not saved.route.stops.is_empty() { return saved.route }
  Route(calendar.day_of(key.0) else fail refused(:outside_day))
}

// Saves the route, with the travel times that its order now calls for, and queues a note for each
// customer who needs one.
pub fn save(
  edit state: State,
  edit tx: Tx,
  key: DayKey,
  take route: Route,
  cause: Cause = :tap_or_edit,
) -> CrewDay {
  spec given = (old route).stops

  // It's only refused for a travel time that nobody has entered.
  claim succeeds == every at in 0..given.size {
    if given[at].progress is :waiting { travel_before(state.travel, given, at) is not none }
  }

  claim if succeeds {
    state.days.row(key) == result and state.days.differs_only_at((old state).days, key)
  }

  claim if succeeds {
    result.route.day == (old route).day and same_but_for_travel(given, result.route.stops)
  }

  claim if succeeds { has_travel_times(state.travel, result.route.stops) }
  claim if succeeds { is_minute_of(result.as_of, tx.now) }
  claim if succeeds { keeps_journey((old state).days.row(key), result) }
  claim if succeeds { are_up_to_date(state.notes, result, cause) }
  claim if succeeds and (old state).days.row(key) is some(was) and was.as_of - tx.now > 1m {
    are_up_to_date(state.notes, result, :clock_set_back)
  }

  claim every id: Text {
    if every stop in given { stop.appointment.id != id } {
      state.notes.row(id) == (old state).notes.row(id)
    }
  }

  // Other routes' customers are left as they were.
  claim every other: DayKey {
    if succeeds
        and other != key
        and (old state).days.row(other) is some(day)
        and are_apart(given, day.route.stops)
        and are_up_to_date((old state).notes, day, :clock_tick) {
      are_up_to_date(state.notes, day, :clock_tick)
    }
  }

  claim if succeeds {
    state.revision(key.0) > (old state).revision(key.0)
      and state.revisions.differs_only_at((old state).revisions, key.0)
  }

  var missing = List<Journey>()
  timed = with_travel(state.travel, route, edit missing)
  if missing.first() is some(journey) { fail unknown_travel(journey.from, journey.to) }

  before = state.days.get(key)
  saved = CrewDay.following(before, timed, calendar.minute_of(tx.now))

  // Whatever prompted it, the first save after the clock is set back has to put right all that
  // customers heard while it was ahead.
  why: Cause = if before is some(day) and day.is_ahead_of(tx.now) { :clock_set_back } else { cause }

  state.days.put(key, saved)
  state.add_revision(key.0)
  notes.update(edit state, edit tx, saved, why)
  saved
}
