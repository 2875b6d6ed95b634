// The travel times between addresses, and how a route gets the ones that its order calls for.
import json { Json }
import server/store
import ./appointment { TravelMinutes }
import ./projection { Stop }
import ./route { Route }

// Two addresses, in sorted order, since the travel takes as long in either direction.
pub type Leg = (Text, Text)

pub fn leg_between(from: Str, to: Str) -> Leg {
  claim result.0 <= result.1 and (result == (from, to) or result == (to, from))

  if from <= to { (from, to) } else { (to, from) }
}

pub type TravelTable = store.Table<Leg, TravelMinutes>

// Two addresses, in the direction that a crew goes.
pub data Journey is Json { from: Text, to: Text }

// Returns the route with a travel time for each waiting job. One that nobody has entered counts as
// 0, and its journey is added to `missing`, unless it's there in either direction.
pub fn with_travel(travel: TravelTable, take route: Route, edit missing: List<Journey>) -> Route {
  spec given = (old route).stops
  claim result.day == (old route).day and same_but_for_travel(given, result.stops)
  claim has_assumed_times(travel, result.stops)
  claim if missing.is_empty() {
    (old missing).is_empty() and has_travel_times(travel, result.stops)
  }

  claim if every at in 0..given.size { is_travel_known(travel, given, at) } {
    missing == old missing
  }

  for at in 0..route.stops.size {
    invariant every done in 0..at {
      if given[done].progress is :waiting {
        route.stops[done].travel_minutes == (travel_before(travel, given, done) else 0)
          and (travel_before(travel, given, done) is not none or missing.size > 0)
      }
    }

    if route.stops[at].progress is not :waiting { continue }
    minutes = known_travel(travel, route, at)
    route.set_travel(at, minutes else 0)
    if minutes is none {
      (from, to) = (route.stops[at - 1].appointment.address, route.stops[at].appointment.address)
      if not missing.has(Journey { from: to, to: from }) {
        missing.push_unique(Journey { from, to })
      }
    }
  }

  route
}

// Returns the travel time to a stop from the one before it, or none if nobody has entered it.
fn known_travel(travel: TravelTable, route: Route, at: Size) -> TravelMinutes? {
  if at == 0 { return 0 }
  (from, to) = (route.stops[at - 1].appointment.address, route.stops[at].appointment.address)
  travel.get(leg_between(from, to)) else if from == to { some(0) } else { none }
}

// What the table says of the journey to a stop. It's none if that has yet to be entered.
pub spec fn travel_before(travel: TravelTable, stops: [Stop], at: Size) -> TravelMinutes? {
  if at == 0 or at >= stops.size { return 0 }
  (from, to) = (stops[at - 1].appointment.address, stops[at].appointment.address)
  travel.row(leg_between(from, to)) else if from == to { some(0) } else { none }
}

spec fn is_travel_known(travel: TravelTable, stops: [Stop], at: Size) -> Bool {
  stops.get(at)?.progress != :waiting or travel_before(travel, stops, at) is not none
}

pub spec fn has_travel_times(travel: TravelTable, stops: [Stop]) -> Bool {
  every at in 0..stops.size {
    if stops[at].progress is :waiting {
      travel_before(travel, stops, at) == stops[at].travel_minutes
    }
  }
}

// The same, except that a time that nobody has entered counts as 0.
pub spec fn has_assumed_times(travel: TravelTable, stops: [Stop]) -> Bool {
  every at in 0..stops.size {
    if stops[at].progress is :waiting {
      stops[at].travel_minutes == (travel_before(travel, stops, at) else 0)
    }
  }
}

// Only the travel to a job that's waiting may differ.
pub spec fn same_but_for_travel(before: [Stop], after: [Stop]) -> Bool {
  after.size == before.size and every at in 0..before.size {
    after[at].appointment == before[at].appointment
      and after[at].progress == before[at].progress
      and (before[at].progress is :waiting or after[at].travel_minutes == before[at].travel_minutes)
  }
}
