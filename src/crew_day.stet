// A crew's route on one date as it's saved, with what's needed to project it.
part clock_rules, journey

import time { Date }
import ./projection { Slot, Stop, holds_until, nothing_moves_sooner, project, sending_is_moot }
import ./route { Route }
import ./travel_times { Leg, leg_between }

// A date, and a crew's id.
pub type DayKey = (Date, Text)

pub data CrewDay {
  route: Route,
  as_of: Moment,  // the minute that the route is projected from
  // The minute at which the route's `next_address` became what it is. It's none if there's no such
  // address, or if an older release saved it. It's kept during a job too, since the crew may turn
  // out to have finished before then.
  sent_at: Moment? = none,
}

pub fn CrewDay.slots(self) -> List<Slot> { project(@route.stops, @sent_at, @as_of) }

// The journeys that the crew has yet to make.
pub fn CrewDay.legs_ahead(self) -> Set<Leg> {
  claim every leg: Leg { result.has(leg) == @has_leg_ahead(leg) }

  var legs = Set<Leg>()
  if @is_over() { return legs }
  stops = @route.stops
  for at in 1..stops.size {
    if stops[at].progress is :waiting {
      legs.add(leg_between(stops[at - 1].appointment.address, stops[at].appointment.address))
    }
  }

  legs
}

pub spec fn CrewDay.has_leg_ahead(self, leg: Leg) -> Bool {
  stops = @route.stops
  @as_of < @route.day.ends and any at in 1..stops.size {
    stops[at].progress is :waiting
      and leg == leg_between(stops[at - 1].appointment.address, stops[at].appointment.address)
  }
}
