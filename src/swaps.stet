// Works out what giving a job to another crew would do, and whether that's safe. It saves nothing.
import json { Json }
import ./route { Route }
import ./projection { project }
import ./schedule
import ./state { CrewDay, TravelTable }

// A job goes to `crew`. In a trade, the job whose id is `trade` comes back.
pub data Swap is Json { crew: Text, trade: Text? }

pub data Shift is Json { id: Text, projected_start: Moment }

pub data Offer {
  crew: Text,
  trade: Text?,
  projected_start: Moment,
  shifts: List<Shift>,
  delay_minutes: Int,
}

pub Offer is Json { writes_null = true }

// Two addresses, in the direction that a crew goes.
pub data Journey is Json { from: Text, to: Text }

// A swap that's safe if the `missing` journeys, which have no travel time yet, take none.
// `first` and `other` are the crews' days as it would leave them.
pub data Outcome { offer: Offer, missing: List<Journey>, first: CrewDay, other: CrewDay }

// Works out the swap of the job `id` from `first` to `other` at the minute `now`. Returns none if
// it isn't safe.
pub fn judge(
  travel: TravelTable,
  first: CrewDay,
  other: CrewDay,
  id: Str,
  swap: Swap,
  now: Moment,
) -> Outcome? {
  // A crew with no appointments may be off work.
  if other.route.stops.is_empty() { return none }

  (first_route, other_route) = exchange(first.route, other.route, id, swap.trade) catch _ {
    return none
  }

  var missing = List<Journey>()
  first_after = CrewDay.following(first, with_travel(travel, first_route, edit missing), now)
  other_after = CrewDay.following(other, with_travel(travel, other_route, edit missing), now)
  before = visits(first, now) + visits(other, now)
  after = visits(first_after, now) + visits(other_after, now)

  var shifts = List<Shift>(), delay = 0m
  for visit in after {
    was = find(before, visit.id).start
    if visit.is_flagged and (visit.id == id or visit.start > was) { return none }
    if visit.id != id and visit.start != was {
      shifts.push(Shift { id: visit.id, projected_start: visit.start })
      delay += max(visit.start - was, 0m)
    }
  }

  offer = Offer {
    crew: swap.crew,
    trade: swap.trade,
    projected_start: find(after, id).start,
    shifts,
    delay_minutes: delay / 1m,
  }

  Outcome { offer, missing, first: first_after, other: other_after }
}

// Both jobs come off their routes before either is added, so two full routes can trade.
fn exchange(take first: Route, take other: Route, id: Str, trade: Text?) -> (Route, Route) {
  job = first.remove(id)
  if trade is some(back) { first.add(other.remove(back)) }
  other.add(job)
  (first, other)
}

// Returns the route with the travel times that it would be saved with. One that nobody has entered
// counts as 0, and its journey is added to `missing`.
fn with_travel(travel: TravelTable, take route: Route, edit missing: List<Journey>) -> Route {
  for at in 0..route.stops.size {
    if route.stops[at].progress is not :waiting { continue }
    minutes = schedule.known_travel(travel, route, at)
    route.set_travel(at, minutes else 0)
    if minutes is none {
      (from, to) = (route.stops[at - 1].appointment.address, route.stops[at].appointment.address)
      if not missing.has(Journey { from: to, to: from }) {
        missing.push_unique(Journey { from, to })
      }
    }
  }

  route
}

data Visit { id: Str, start: Moment, is_flagged: Bool }

// This doesn't go by the day's `as_of`, since the clock's push may not have been made yet.
fn visits(day: CrewDay, now: Moment) -> List<Visit> {
  slots = project(day.route.stops, day.sent_at, now)
  List.filled_by(slots.size, at => {
    Visit {
      id: day.route.stops[at].appointment.id,
      start: slots[at].start,
      is_flagged: slots[at].is_flagged,
    }
  })
}

fn find(all: [Visit], id: Str) -> Visit {
  all.first_where(visit => visit.id == id) else panic("a swap neither adds nor loses a job")
}
