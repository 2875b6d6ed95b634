// The routes by which a dispatcher sees which crews can safely take a job.
import format { Flat }
import json { Json }
import server/http { Request, Staff }
import server/verbs { Verbs }
import ./calendar
import ./schedule
import ./state { CrewDay, DayKey, State, database }
import ./swaps { Journey, Offer, Outcome, Swap }

pub fn add_routes(edit router: http.Router<Text>) {
  // On the largest day there are 10,000 swaps to judge.
  router.with(http.Options { cpu: 5s }, group => group.read("GET /appointments/:id/offers", look))
}

const max_listed = 20

data Maybe is Json { offer: Flat<Offer>, missing: List<Journey> }
data Offers is Json { offers: List<Offer>, maybes: List<Maybe> }

fn look(_: Staff<Text>, request: Request, id: Str) -> Offers {
  now = calendar.minute_of(Clock.now())
  database.read(request, state => offers_for(state, id, now))
}

fn offers_for(state: State, id: Str, now: Moment) -> Offers {
  key = schedule.key_of(state, id)
  first = state.days.get(key) else panic("the job is on this day")
  check_waiting(first, id)

  var offers = List<Outcome>(), maybes = List<Outcome>()
  for other_key in others_by_name(state, key) {
    other = state.days.get(other_key) else panic("its key was just found")
    for trade in trades_with(other) {
      swap = Swap { crew: other_key.1, trade }
      outcome = swaps.judge(state.travel, first, other, id, swap, now) else continue
      if outcome.missing.is_empty() {
        keep_if_best(edit offers, outcome)
      } else {
        keep_if_best(edit maybes, outcome)
      }
    }
  }

  Offers {
    offers: offers.map(outcome => outcome.offer),
    maybes: maybes.map(outcome => Maybe { offer: Flat(outcome.offer), missing: outcome.missing }),
  }
}

fn check_waiting(day: CrewDay, id: Str) {
  if day.route.stops.any(stop => stop.appointment.id == id and stop.progress is not :waiting) {
    fail schedule.refused(:already_started)
  }
}

// The other crews' days on the same date, in order of the crew's name.
fn others_by_name(state: State, key: DayKey) -> List<DayKey> {
  others = state.days.all().under(key.0).keys().filter(other => other != key)
  others.sorted_by(((_, crew)) => state.crews.get(crew)?.name else panic("no crew is removed"))
}

// What could come back from this crew: nothing, or one of its waiting jobs, in the route's order.
fn trades_with(day: CrewDay) -> List<Text?> {
  var trades: List<Text?> = [none]
  for stop in day.route.stops {
    if stop.progress is :waiting { trades.push(stop.appointment.id) }
  }

  trades
}

// Keeps the best few in order. Ties stay as they came: by the crew's name, and then by its route.
fn keep_if_best(edit best: List<Outcome>, take outcome: Outcome) {
  at = best.find_where(kept => rank(outcome.offer) < rank(kept.offer)) else best.size
  best.insert(at, outcome)
  best.truncate(max_listed)
}

fn rank(offer: Offer) -> (Bool, Int, Moment) {
  (offer.trade is not none, offer.delay_minutes, offer.projected_start)
}
