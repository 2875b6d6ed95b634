// Works out what giving a job to another crew would do, and whether that's safe. It saves nothing.
import json { Json }
import ./appointment { Appointment }
import ./crew_day { CrewDay, keeps_journey }
import ./projection { Slot, Stop, project }
import ./route { Route, are_apart, has_job, has_same_taps }
import ./travel_times {
  Journey, TravelTable, has_assumed_times, has_travel_times, same_but_for_travel, with_travel,
}

// A job goes to `crew`. In a trade, the job whose id is `trade` comes back.
pub data Swap is Json { crew: Text, trade: Text? }

pub data Shift is Json { id: Text, projected_start: Moment }

pub data Offer {
  crew: Text,
  trade: Text?,
  projected_start: Moment,
  shifts: List<Shift>,
  delay_minutes: Int,
}

pub Offer is Json { writes_null = true }

// A swap that's safe if the `missing` journeys, which have no travel time yet, take none.
// `first` and `other` are the crews' days as it would leave them.
pub data Outcome { offer: Offer, missing: List<Journey>, first: CrewDay, other: CrewDay }

// Works out the swap of the job `id` from `first` to `other` at the minute `now`. Returns none if
// it isn't safe.
pub fn judge(
  travel: TravelTable,
  first: CrewDay,
  other: CrewDay,
  id: Str,
  swap: Swap,
  now: Moment,
) -> Outcome? {
  claim if result is some(it) {
    it.offer.crew == swap.crew and it.offer.trade == swap.trade and other.route.stops.size > 0
  }

  claim if result is some(it) {
    is_exchange(first.route, other.route, it.first.route, it.other.route, id, swap.trade)
  }

  claim if result is some(it) {
    is_ready_to_save(travel, first, it.first, now)
      and is_ready_to_save(travel, other, it.other, now)
  }

  claim if result is some(it) and it.missing.is_empty() {
    has_travel_times(travel, it.first.route.stops)
      and has_travel_times(travel, it.other.route.stops)
  }

  claim if result is some(it) and are_apart(first.route.stops, other.route.stops) {
    harms_nobody(first, other, it.first, now) and harms_nobody(first, other, it.other, now)
  }

  claim if result is some(it) {
    foretells(it.offer, id, first, other, it.first, it.other, now)
  }

  // A crew with no appointments may be off work.
  if other.route.stops.is_empty() { return none }

  (first_route, other_route) = exchange(first.route, other.route, id, swap.trade) catch _ {
    return none
  }

  var missing = List<Journey>()
  first_after = CrewDay.following(first, with_travel(travel, first_route, edit missing), now)
  other_after = CrewDay.following(other, with_travel(travel, other_route, edit missing), now)
  before = visits_of_both(first, other, now)
  after = visits_of_both(first_after, other_after, now)
  offer = try offer_if_safe(before, after, id, swap)
  Outcome { offer, missing, first: first_after, other: other_after }
}

fn offer_if_safe(before: [Visit], after: [Visit], id: Str, swap: Swap) -> Offer? {
  claim if result is some(offer) { offer.crew == swap.crew and offer.trade == swap.trade }
  claim every visit in after {
    if result is not none and visit.is_flagged {
      visit.id != id and any was in before { was.id == visit.id and was.start >= visit.start }
    }
  }

  claim if result is some(offer) {
    any visit in after { visit.id == id and visit.start == offer.projected_start }
  }

  claim if result is some(offer) {
    every shift in offer.shifts {
      any visit in after {
        visit.id == shift.id and visit.start == shift.projected_start
      }
    }
  }

  claim every visit in after {
    if result is some(offer) and visit.id != id {
      is_listed(offer.shifts, visit.id, visit.start)
        or any was in before { was.id == visit.id and was.start == visit.start }
    }
  }

  var shifts = List<Shift>(), delay = 0m
  for visit in after {
    was = find(before, visit.id).start
    if visit.is_flagged and (visit.id == id or visit.start > was) { return none }
    if visit.id != id and visit.start != was {
      shifts.push(Shift { id: visit.id, projected_start: visit.start })
      delay += max(visit.start - was, 0m)
    }
  }

  Offer {
    crew: swap.crew,
    trade: swap.trade,
    projected_start: find(after, id).start,
    shifts,
    delay_minutes: delay / 1m,
  }
}

// Both jobs come off their routes before either is added, so two full routes can trade.
fn exchange(take first: Route, take other: Route, id: Str, trade: Text?) -> (Route, Route) {
  claim if succeeds {
    is_exchange(old first, old other, result.0, result.1, id, trade)
  }

  job = first.remove(id)

  // allow(slow-guard): a route has at most 50 stops.
  if trade is some(back) { first.add(other.remove(back)) }

  // allow(slow-guard): a route has at most 50 stops.
  other.add(job)
  (first, other)
}

data Visit { id: Str, start: Moment, is_flagged: Bool }

fn visits_of_both(first: CrewDay, other: CrewDay, now: Moment) -> List<Visit> {
  claim has_visits(result, first, now) and has_visits(result, other, now)
  claim every visit in result { starts_at(first, other, visit.id, visit.start, now) }

  visits(first, now) + visits(other, now)
}

// This doesn't go by the day's `as_of`, since the clock's push may not have been made yet.
fn visits(day: CrewDay, now: Moment) -> List<Visit> {
  claim result.size == day.route.stops.size
  claim every at in 0..result.size {
    slot = project(day.route.stops, day.sent_at, now)[at]
    result[at].id == day.route.stops[at].appointment.id
      and result[at].start == slot.start
      and result[at].is_flagged == slot.is_flagged
  }

  slots = project(day.route.stops, day.sent_at, now)
  List.filled_by(slots.size, at => {
    Visit {
      id: day.route.stops[at].appointment.id,
      start: slots[at].start,
      is_flagged: slots[at].is_flagged,
    }
  })
}

fn find(all: [Visit], id: Str) -> Visit {
  all.first_where(visit => visit.id == id) else panic("a swap neither adds nor loses a job")
}

spec fn has_visits(all: [Visit], day: CrewDay, now: Moment) -> Bool {
  every at in 0..day.route.stops.size {
    (job, slot) = (day.route.stops[at].appointment, slots_at(day, now)[at])
    any visit in all {
      visit.id == job.id and visit.start == slot.start and visit.is_flagged == slot.is_flagged
    }
  }
}

// The job and any trade have changed places. Every other job stays with its crew, and each is as it
// was booked.
pub spec fn is_exchange(
  first: Route,
  other: Route,
  first_after: Route,
  other_after: Route,
  id: Str,
  trade: Text?,
) -> Bool {
  first.has(id)
    and (if trade is some(back) { other.has(back) } else { true })
    and has_just(first_after.stops, first.stops, other.stops, lost: id, gained: trade)
    and has_just(other_after.stops, other.stops, first.stops, lost: trade, gained: id)
    and has_same_taps(first.stops, first_after.stops)
    and has_same_taps(other.stops, other_after.stops)
}

spec fn has_just(after: [Stop], own: [Stop], theirs: [Stop], lost: Text?, gained: Text?) -> Bool {
  (every stop in own {
    lost == stop.appointment.id or has_job(after, stop.appointment)
  })
    and (every stop in theirs {
      gained != stop.appointment.id or has_job(after, stop.appointment)
    })
    and every stop in after {
      job = stop.appointment
      (has_job(own, job) and lost != job.id) or (has_job(theirs, job) and gained == job.id)
    }
}

spec fn is_ready_to_save(
  travel: TravelTable,
  before: CrewDay,
  after: CrewDay,
  now: Moment,
) -> Bool {
  after.as_of == now
    and keeps_journey(before, after)
    and has_assumed_times(travel, after.route.stops)
}

// Saving a route that was judged gives the very day that was judged.
pub proof fn is_saved_as_judged(
  travel: TravelTable,
  before: CrewDay,
  judged: CrewDay,
  saved: CrewDay,
  now: Moment,
) {
  require is_ready_to_save(travel, before, judged, now)
  require saved.as_of == now
    and saved.route.day == judged.route.day
    and keeps_journey(before, saved)
  require same_but_for_travel(judged.route.stops, saved.route.stops)
  require has_travel_times(travel, saved.route.stops)
  claim saved == judged
}

// Whoever is flagged on `after` was already flagged on one of the two days, and no earlier.
pub spec fn harms_nobody(first: CrewDay, other: CrewDay, after: CrewDay, now: Moment) -> Bool {
  every at in 0..after.route.stops.size {
    (job, slot) = (after.route.stops[at].appointment, slots_at(after, now)[at])
    if slot.is_flagged {
      was_as_late(first, job, slot.start, now) or was_as_late(other, job, slot.start, now)
    }
  }
}

spec fn was_as_late(day: CrewDay, job: Appointment, start: Moment, now: Moment) -> Bool {
  any at in 0..day.route.stops.size {
    day.route.stops[at].appointment == job
      and slots_at(day, now)[at].is_flagged
      and slots_at(day, now)[at].start >= start
  }
}

// The job and each shift start when the offer says, and nothing else has moved.
pub spec fn foretells(
  offer: Offer,
  id: Str,
  first: CrewDay,
  other: CrewDay,
  first_after: CrewDay,
  other_after: CrewDay,
  now: Moment,
) -> Bool {
  starts_at(first_after, other_after, id, offer.projected_start, now)
    and (every shift in offer.shifts {
      starts_at(first_after, other_after, shift.id, shift.projected_start, now)
    })
    and lists_changes(offer, id, first, other, first_after, now)
    and lists_changes(offer, id, first, other, other_after, now)
}

spec fn lists_changes(
  offer: Offer,
  id: Str,
  first: CrewDay,
  other: CrewDay,
  after: CrewDay,
  now: Moment,
) -> Bool {
  every at in 0..after.route.stops.size {
    (job, slot) = (after.route.stops[at].appointment, slots_at(after, now)[at])
    if job.id == id {
      not slot.is_flagged
    } else {
      is_listed(offer.shifts, job.id, slot.start)
        or starts_at(first, other, job.id, slot.start, now)
    }
  }
}

spec fn is_listed(shifts: [Shift], id: Str, start: Moment) -> Bool {
  any shift in shifts { shift.id == id and shift.projected_start == start }
}

spec fn starts_at(first: CrewDay, other: CrewDay, id: Str, start: Moment, now: Moment) -> Bool {
  has_start(first, id, start, now) or has_start(other, id, start, now)
}

spec fn has_start(day: CrewDay, id: Str, start: Moment, now: Moment) -> Bool {
  any at in 0..day.route.stops.size {
    day.route.stops[at].appointment.id == id and slots_at(day, now)[at].start == start
  }
}

spec fn slots_at(day: CrewDay, now: Moment) -> [Slot] { project(day.route.stops, day.sent_at, now) }
