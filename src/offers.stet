// The routes by which a dispatcher sees which crews can safely take a job, and takes an offer.
import error
import format { Flat }
import json { Json }
import server/http { Request, Response, Staff }
import server/saved_state { Tx }
import server/verbs { Verbs }
import ./calendar
import ./crew_day { CrewDay, DayKey }
import ./invariants { estimates_are_current, ids_are_unique }
import ./refusals { refused, unknown_crew }
import ./route { are_apart }
import ./schedule
import ./state { FoundJob, State, database }
import ./swaps { Offer, Outcome, Swap, foretells, harms_nobody, is_exchange }
import ./travel_times { Journey }
import ./views { RouteView, route_view }

pub fn add_routes(edit router: http.Router<Text>) {
  // On the largest day there are 10,000 swaps to judge.
  router.with(http.Options { cpu: 5s }, group => group.read("GET /appointments/:id/offers", look))
  router.write("POST /appointments/:id/swap", take_offer)
}

const max_listed = 20

data Maybe is Json { offer: Flat<Offer>, missing: List<Journey> }
data Offers is Json { offers: List<Offer>, maybes: List<Maybe> }

fn look(_: Staff<Text>, request: Request, id: Str) -> Offers {
  now = calendar.minute_of(Clock.now())
  database.read(request, state => offers_for(state, id, now))
}

fn offers_for(state: State, id: Str, now: Moment) -> Offers {
  claim if succeeds {
    every offer in result.offers { is_on_offer(state, id, offer, now) }
  }

  job = error.found(state.find_job(id))
  check_waiting(job)
  FoundJob { key, day: first, .. } = job

  var offers = List<Outcome>(), maybes = List<Outcome>()
  for other_key in others_by_name(state, key) {
    invariant every kept in offers { is_on_offer(state, id, kept.offer, now) }

    other = state.days.get(other_key) else panic("its key was just found")
    for trade in trades_with(other) {
      swap = Swap { crew: other_key.1, trade }
      outcome = swaps.judge(state.travel, first, other, id, swap, now) else continue
      if outcome.missing.is_empty() {
        keep_if_best(edit offers, outcome)
      } else {
        keep_if_best(edit maybes, outcome)
      }
    }
  }

  Offers {
    offers: offers.map(outcome => outcome.offer),
    maybes: maybes.map(outcome => Maybe { offer: Flat(outcome.offer), missing: outcome.missing }),
  }
}

// The other crews' days on the same date, in order of the crew's name.
fn others_by_name(state: State, key: DayKey) -> List<DayKey> {
  claim every other in result { other.0 == key.0 and other != key }

  others = state.days.all().under(key.0).keys().filter(other => other != key)
  others.sorted_by(((_, crew)) => state.crews.get(crew)?.name else panic("no crew is removed"))
}

// What could come back from this crew: nothing, or one of its waiting jobs, in the route's order.
fn trades_with(day: CrewDay) -> List<Text?> {
  var trades: List<Text?> = [none]
  for stop in day.route.stops {
    if stop.progress is :waiting { trades.push(stop.appointment.id) }
  }

  trades
}

// Keeps the best few in order. Ties stay as they came: by the crew's name, and then by its route.
fn keep_if_best(edit best: List<Outcome>, take outcome: Outcome) {
  claim every kept in best {
    kept.offer == (old outcome).offer or any was in old best { was.offer == kept.offer }
  }

  at = best.find_where(kept => rank(outcome.offer) < rank(kept.offer)) else best.size
  best.insert(at, outcome)
  best.truncate(max_listed)
}

fn rank(offer: Offer) -> (Bool, Int, Moment) {
  (offer.trade is not none, offer.delay_minutes, offer.projected_start)
}

// The first crew's, and then the other's.
data Swapped is Json { routes: List<RouteView> }

fn take_offer(dispatcher: Staff<Text>, request: Request, id: Str, swap: Swap) -> Response {
  database.write(request, dispatcher, (state, tx) => {
    http.json_of(200, make_swap(edit state, edit tx, id, swap))
  })
}

fn make_swap(edit state: State, edit tx: Tx, id: Str, swap: Swap) -> Swapped {
  spec now = (old tx).now.round_down(1m)

  // The two jobs change places, and nobody is the worse for it.
  claim if succeeds and ids_are_unique(old state) {
    any key: DayKey { is_safe_swap(old state, state, key, id, swap, now) }
  }

  // The starts are the ones that looking showed.
  claim every offer: Offer {
    if succeeds
        and ids_are_unique(old state)
        and is_on_offer(old state, id, offer, now)
        and offer.crew == swap.crew
        and offer.trade == swap.trade {
      any key: DayKey { is_as_offered(old state, state, key, id, offer, now) }
    }
  }

  claim if succeeds and ids_are_unique(old state) and estimates_are_current(old state) {
    estimates_are_current(state)
  }

  // A job that doesn't exist is refused before one that has begun.
  job = error.found(state.find_job(id))
  if swap.trade is some(back) { check_waiting(error.found(state.find_job(back))) }
  check_waiting(job)
  if not state.crews.has(swap.crew) { fail unknown_crew() }

  FoundJob { key, day: first, .. } = job
  other_key: DayKey = (key.0, swap.crew)
  if other_key == key { fail not_on_offer() }
  other = state.days.get(other_key) else fail not_on_offer()
  outcome = swaps.judge(state.travel, first, other, id, swap, calendar.minute_of(tx.now))
    else fail not_on_offer()
  spec judged = outcome
  prove if ids_are_unique(state) { are_apart(first.route.stops, other.route.stops) }
  prove if ids_are_unique(state) {
    are_apart(judged.other.route.stops, judged.first.route.stops)
  }

  prove every rest: DayKey {
    if ids_are_unique(state)
        and rest != key
        and rest != other_key
        and state.days.row(rest) is some(day) {
      are_apart(judged.first.route.stops, day.route.stops)
        and are_apart(judged.other.route.stops, day.route.stops)
    }
  }

  // Each route is saved once, as it ends up, so nobody is mailed or sent anywhere in between. A
  // maybe is refused here, at its first missing pair.
  first_saved = schedule.save(edit state, edit tx, key, outcome.first.route)
  other_saved = schedule.save(edit state, edit tx, other_key, outcome.other.route)
  proof swaps.is_saved_as_judged(state.travel, first, judged.first, first_saved, now)
  proof swaps.is_saved_as_judged(state.travel, other, judged.other, other_saved, now)
  Swapped {
    routes: [
      route_view(key, first_saved, state.notes, tx.now),
      route_view(other_key, other_saved, state.notes, tx.now),
    ],
  }
}

fn check_waiting(job: FoundJob) {
  if job.stop().progress is not :waiting { fail refused(:already_started) }
}

fn not_on_offer() -> error.Error {
  error.conflict("that isn't a safe move or trade", code: "not_on_offer")
}

// It's what `judge` makes of that swap, and it needs no travel time that's missing.
spec fn is_on_offer(state: State, id: Str, offer: Offer, now: Moment) -> Bool {
  swap = Swap { crew: offer.crew, trade: offer.trade }
  any key: DayKey {
    key.1 != offer.crew
      and state.days.row(key) is some(first)
      and first.route.has(id)
      and state.days.row((key.0, offer.crew)) is some(other)
      and swaps.judge(state.travel, first, other, id, swap, now) is some(outcome)
      and outcome.offer == offer
      and outcome.missing.is_empty()
  }
}

// The job was on the day at `key`. Only that day and the other crew's have changed.
spec fn is_safe_swap(
  before: State,
  after: State,
  key: DayKey,
  id: Str,
  swap: Swap,
  now: Moment,
) -> Bool {
  other_key: DayKey = (key.0, swap.crew)
  before.days.row(key) is some(first)
    and before.days.row(other_key) is some(other)
    and after.days.row(key) is some(first_after)
    and after.days.row(other_key) is some(other_after)
    and other.route.stops.size > 0
    and is_exchange(first.route, other.route, first_after.route, other_after.route, id, swap.trade)
    and harms_nobody(first, other, first_after, now)
    and harms_nobody(first, other, other_after, now)
    and every rest: DayKey {
      rest == key or rest == other_key or after.days.row(rest) == before.days.row(rest)
    }
}

spec fn is_as_offered(
  before: State,
  after: State,
  key: DayKey,
  id: Str,
  offer: Offer,
  now: Moment,
) -> Bool {
  other_key: DayKey = (key.0, offer.crew)
  before.days.row(key) is some(first)
    and first.route.has(id)
    and before.days.row(other_key) is some(other)
    and after.days.row(key) is some(first_after)
    and after.days.row(other_key) is some(other_after)
    and foretells(offer, id, first, other, first_after, other_after, now)
}
