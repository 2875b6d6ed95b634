// Compares looking and taking with a slow model. The model follows the rules for offers in
// README.md and NOTES.md, and works on what the board shows, so it shares no code with the server.
import time
import server/saved_state
import ./appointment { Appointment, Window }
import ./route { Route }
import ./samples { at, empty_monday, hour_at }
import ./state { Crew, dispatcher_role }
import ./swaps { Shift }
import ./travel_times { leg_between }
import ./views { StopView }

// The travel times that have been entered, in both directions.
type Roads = Map<(Text, Text), Int>

data ModelCrew { id: Text, name: Text, stops: List<StopView>, sent_at: Moment? }
data Model { crews: List<ModelCrew>, roads: Roads, now: Moment }

fn next_address(stops: [StopView]) -> Text? {
  is_between_jobs =
    stops.any(stop => stop.status is :finished) and not stops.any(stop => stop.status is :started)
  if is_between_jobs { stops.first_where(stop => stop.status is :waiting)?.address } else { none }
}

// The crew's route once it has lost one job and gained another.
fn Model.route_after(
  self,
  crew: ModelCrew,
  lost: StopView?,
  gained: StopView?,
  edit missing: List<Journey>,
) -> List<StopView> {
  var waiting = crew.stops.filter(stop => stop.status is :waiting and lost?.id != stop.id)
  if gained is some(stop) { waiting.push(stop) }
  var stops = crew.stops.filter(stop => stop.status is not :waiting)
  begun = stops.size
  stops.append(waiting.sorted_by(stop => (stop.planned_start, stop.id[..])))

  is_sent = next_address(stops) != next_address(crew.stops)
  sent_at: Moment? = if is_sent { @now } else { crew.sent_at }
  for place in begun..stops.size {
    var start = max(stops[place].planned_start, @now), travel = 0
    if place > 0 {
      (from, to) = (stops[place - 1].address, stops[place].address)
      travel = @roads.get((from, to)) else 0
      is_listed = missing.any(pair => [pair.from, pair.to].sorted() == [from, to].sorted())
      if from != to and not @roads.has((from, to)) and not is_listed {
        missing.push(Journey { from, to })
      }

      start = max(start, stops[place - 1].projected_finish + travel * 1m)
      if stops[place - 1].status is :finished and sent_at is some(sent) {
        start = max(start, sent + travel * 1m)
      }
    }

    edit stop = stops[place]
    stop.travel_minutes = travel
    stop.projected_start = start
    stop.projected_finish = start + stop.duration_minutes * 1m
    stop.flagged = start > stop.window.closes
  }

  stops
}

fn Model.stops(self) -> List<StopView> { @crews.flat_map(crew => crew.stops) }

fn stop_in(stops: [StopView], id: Str) -> StopView {
  stops.first_where(stop => stop.id == id) else panic("no job is lost")
}

data Choice {
  offer: Offer,
  missing: List<Journey>,
  routes: List<List<StopView>>,
  rank: (Bool, Int, Moment, Text, Int),
}

// Every safe move and trade, and every maybe, in the order in which they're listed.
fn Model.choices(self, job: StopView) -> List<Choice> {
  var choices = List<Choice>()
  first = @crews.first_where(crew => crew.stops.has(job)) else panic("it's on a route")
  for other in @crews {
    if other.id == first.id or other.stops.is_empty() { continue }
    for place in -1..other.stops.size {
      back: StopView? = other.stops.get(place)
      if back is some(stop) and stop.status is not :waiting { continue }

      var missing = List<Journey>()
      first_route = @route_after(first, job, back, edit missing)
      other_route = @route_after(other, back, job, edit missing)
      moved = stop_in(other_route, job.id)
      rest = (first_route + other_route).filter(stop => stop.id != job.id)
      before = first.stops + other.stops
      is_safe = not moved.flagged
        and rest.all(stop => not stop.flagged or minutes_later(before, stop) <= 0)
        and first_route.size <= 50
        and other_route.size <= 50
      if not is_safe { continue }

      shifted = rest.filter(stop => minutes_later(before, stop) != 0)
      offer = Offer {
        crew: other.id,
        trade: back?.id,
        projected_start: moved.projected_start,
        shifts: shifted.map(stop => Shift { id: stop.id, projected_start: stop.projected_start }),
        delay_minutes: shifted.sum(stop => max(minutes_later(before, stop), 0)),
      }

      choices.push(Choice {
        offer,
        missing,
        routes: [first_route, other_route],
        rank: (back is not none, offer.delay_minutes, offer.projected_start, other.name, place),
      })
    }
  }

  choices.sorted_by(choice => choice.rank)
}

fn minutes_later(before: [StopView], stop: StopView) -> Int {
  (stop.projected_start - stop_in(before, stop.id).projected_start) / 1m
}

// A server's data, with the test's own record of the travel times.
type Company { state: State = State {}, roads: Roads = Map() }

// In byte order these go 2, 0, 3, 1, which is neither the order of their ids nor the alphabet's.
const crew_names: List<Text> = ["blue", "red", "Red2", "green"]

fn Company.new() -> Company {
  var company = Company {}
  for number, name in crew_names { company.state.crews.put("crew {number}", Crew { name }) }
  company
}

fn key_for(crew: Int) -> DayKey { (time.date(at("09:00")), "crew {crew}") }

fn Company.route(self, crew: Int) -> Route {
  @state.days.get(key_for(crew))?.route else empty_monday()
}

fn Company.set_travel(edit self, from: Str, to: Str, minutes: u8) {
  @state.travel.put(leg_between(from, to), minutes)
  @roads[(from, to)] = minutes
  @roads[(to, from)] = minutes
}

fn Company.save(edit self, crew: Int, take route: Route, now: Moment) {
  var tx = saved_state.fake_tx("dana", now, dispatcher_role)
  _ = schedule.save(edit @state, edit tx, key_for(crew), route)
}

// This enters any travel time that the booking needs.
fn Company.book(edit self, crew: Int, job: Appointment) {
  var route = @route(crew)
  route.add(job)
  for place in 1..route.stops.size {
    (from, to) =
      (route.stops[place - 1].appointment.address, route.stops[place].appointment.address)
    if from != to and not @roads.has((from, to)) { @set_travel(from, to, 15) }
  }

  @save(crew, route, at("08:00"))
}

// Finishes the crew's job, or starts its next one if it has any.
fn Company.tap(edit self, crew: Int, now: Moment) {
  var route = @route(crew)
  stop = route.stops.first_where(stop => stop.progress is not :finished(_, _)) else return
  id = copy stop.appointment.id
  if stop.progress is :waiting { route.start(id, now) } else { route.finish(id, now) }
  @save(crew, route, now)
}

// What the board shows once the clock has pushed it to `now`.
fn Company.model(self, now: Moment) -> Model {
  crews = List.filled_by(crew_names.size, number => {
    key = key_for(number)
    day = @state.days.get(key) else CrewDay { route: empty_monday(), as_of: now }
    shown = route_view(key, CrewDay { ..day, as_of: now }, @state.notes, now)
    ModelCrew {
      id: key.1,
      name: crew_names[number],
      stops: shown.appointments,
      sent_at: day.sent_at,
    }
  })

  Model { crews, roads: @roads, now }
}

// Looks at the job's offers, and then tries every swap that could be asked for.
fn Company.expect_to_match_model(self, id: Str, now: Moment) {
  model = @model(now)
  choices = model.choices(stop_in(model.stops(), id))
  listed = offers_for(@state, id, now)
  expect listed.offers
    == choices.filter(choice => choice.missing.is_empty()).first_items(20).map(it => it.offer)
  expect listed.maybes.map(maybe => (maybe.offer.value, maybe.missing))
    == choices
      .filter(choice => not choice.missing.is_empty())
      .first_items(20)
      .map(choice => (choice.offer, choice.missing))

  waiting = model.stops().filter(stop => stop.status is :waiting)
  trades: List<Text?> = [none] + waiting.map(stop => some(stop.id))
  for crew in model.crews {
    for trade in trades {
      choice = choices.first_where(it => it.offer.crew == crew.id and it.offer.trade == trade)
      @expect_to_take(id, Swap { crew: crew.id, trade }, choice, now)
    }
  }
}

fn Company.expect_to_take(self, id: Str, swap: Swap, choice: Choice?, now: Moment) {
  var state = copy @state, tx = saved_state.fake_tx("dana", now + 59s, dispatcher_role)
  swapped = make_swap(edit state, edit tx, id, swap) catch refusal {
    if choice is some(maybe) {
      expect maybe.missing.first() is some(pair)
        and refusal.sentence()?.1 == [("from", pair.from), ("to", pair.to)]
    } else {
      expect refusal.client_code() == "not_on_offer"
    }

    return
  }

  expect choice is some(safe)
    and safe.missing.is_empty()
    and swapped.routes.map(route => route.appointments) == safe.routes
}

type CrewNumber = Int where 0 <= it <= 3
type House = Int where 0 <= it <= 4
type Quarters = u8 where it <= 3
type HalfHours = Int where 0 <= it <= 7

data Booking {
  crew: CrewNumber,
  house: House,
  start: HalfHours,
  length: Quarters,
  slack: HalfHours,
}

test "looking and taking agree with the model on any day" (
  roads: [(House, House, Quarters); 6],
  bookings: [Booking; 10],
  taps: [(CrewNumber, Quarters); 6],
  last_pause: Quarters,
) {
  var company = Company()
  for (from, to, quarters) in roads {
    company.set_travel("house {from}", "house {to}", quarters * 15)
  }

  for number, booking in bookings {
    planned_start = at("09:00") + booking.start * 30m
    company.book(booking.crew, Appointment {
      ..hour_at("job {number}", "09:00"),
      address: "house {booking.house}",
      planned_start,
      duration_minutes: (booking.length + 1) * 15,
      window: Window { opens: planned_start, closes: planned_start + booking.slack * 30m },
    })
  }

  var now = at("08:45")
  for (crew, pause) in taps {
    now += pause * 10m
    company.tap(crew, now)
  }

  // The clock's pushes haven't been made since the last tap, as just after a restart.
  now += last_pause * 10m
  for stop in company.model(now).stops() {
    if stop.status is :waiting { company.expect_to_match_model(stop.id, now) }
  }
}

// A short job that may start at any time from 09:00 to 20:00.
fn flexible(id: Str, address: Str) -> Appointment {
  window = Window { opens: at("09:00"), closes: at("20:00") }
  Appointment { ..hour_at(id, "09:00"), address, duration_minutes: 5, window }
}

test "a route with 50 jobs, even if one is finished, can trade but can't take another" {
  count = each(49, 50)
  var company = Company()
  for number in 0..50 {
    company.book(0, flexible("first {number.zero_pad(2)}", "here"))
  }

  for number in 0..count {
    company.book(1, flexible("other {number.zero_pad(2)}", "here"))
  }

  company.tap(1, at("09:00"))
  company.tap(1, at("09:05"))

  offers = offers_for(company.state, "first 25", at("09:05")).offers
  expect offers.size == 20 and offers.any(offer => offer.trade is none) == (count == 49)
  company.expect_to_match_model("first 25", at("09:05"))
}

test "the offers and the maybes each have their own 20 places" {
  var company = Company()
  company.book(0, flexible("job", "here"))
  for number in 0..25 {
    company.book(1, flexible("near {number.zero_pad(2)}", "here"))
    company.book(2, flexible("far {number.zero_pad(2)}", "there"))
  }

  listed = offers_for(company.state, "job", at("08:00"))
  expect listed.offers.size == 20 and listed.maybes.size == 20
  company.expect_to_match_model("job", at("08:00"))
}
