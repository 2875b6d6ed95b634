// The stored data, and the rules that every change to it has to pass.
import time { Date }
import server/saved_state { Tx }
import server/store
import ./appointment { Appointment }
import ./invariants
import ./projection { Slot, Stop, holds_until, nothing_moves_sooner, project, sending_is_moot }
import ./route { Route }
import ./travel_times { Leg, TravelTable, leg_between }

// A crew's account has role 0.
pub const dispatcher_role = 1

pub data Crew { name: Text }

// A date, and a crew's id.
pub type DayKey = (Date, Text)

pub data CrewDay {
  route: Route,
  as_of: Moment,  // the minute that the route is projected from
  // The minute at which the route's `next_address` became what it is. It's none if there's no such
  // address, or if an older release saved it. It's kept during a job too, since the crew may turn
  // out to have finished before then.
  sent_at: Moment? = none,
}

// Returns the day that follows `before` when its route is saved at the minute `now`. The journey
// goes with the address and not the appointment, so it outlasts a change of job at the same house.
pub fn CrewDay.following(before: CrewDay?, take route: Route, now: Moment) -> CrewDay {
  spec stops = result.route.stops
  claim result.route == old route and result.as_of == now

  // A crew that's given a new address to go to has time to get there from now.
  claim every at in 0..stops.size {
    if is_next(stops, at) and not was_bound_for(before, stops[at].appointment.address) {
      result.slots()[at].start >= now + stops[at].travel_minutes * 1m
    }
  }

  claim keeps_journey(before, result)

  // During a job, and at a finish at the present minute, when the crew was sent moves nothing.
  claim every at in 0..stops.size {
    if is_next(stops, at) and works_until(before, stops[at - 1], now) {
      every i in 0..stops.size { result.slots()[i] == project(stops, none, now)[i] }
    }
  } by {
    if is_next(stops, at) and works_until(before, stops[at - 1], now) {
      sending_is_moot(stops, result.sent_at, now, at - 1, stops.size)
    }
  }

  var sent_at: Moment? = match route.next_address() {
    none => none
    some(address) if before is some(day) and day.route.next_address() == address => day.sent_at
    some(_) => now
  }

  // Only a crew that's already on its way keeps a minute that the clock has been set back past.
  is_at_work = route.is_mid_job() or (before is some(day) and day.route.is_mid_job())
  if is_at_work and sent_at is some(sent) and sent > now { sent_at = now }

  CrewDay { route, as_of: now, sent_at }
}

// A crew that's given a new address is sent at that minute, and a journey that's under way is
// neither forgotten nor begun again. During a job, that minute is never left in the future.
pub spec fn keeps_journey(before: CrewDay?, after: CrewDay) -> Bool {
  stops = after.route.stops
  (after.sent_at is none or any at in 0..stops.size { is_next(stops, at) })
    and every at in 0..stops.size {
      if is_next(stops, at) {
        if was_bound_for(before, stops[at].appointment.address) {
          before is some(day) and match day.sent_at {
            some(sent) if day.route.is_mid_job() or after.route.is_mid_job() =>
              after.sent_at == min(sent, after.as_of)
            else => after.sent_at == day.sent_at
          }
        } else {
          after.sent_at == after.as_of
        }
      }
    }
}

// Whether the crew has begun its day, and has this stop to go to next.
spec fn is_next(stops: [Stop], at: Size) -> Bool {
  0 < at < stops.size
    and stops[at].progress is :waiting
    and every earlier in 0..at { stops[earlier].progress is not :waiting }
}

// Whether this job is in progress, or has just been finished as of `now`.
spec fn works_until(before: CrewDay?, stop: Stop, now: Moment) -> Bool {
  match stop.progress {
    :waiting => false
    :started(_) => true
    :finished(_, finished) => finished == now and before is some(day) and day.route.is_mid_job()
  }
}

spec fn was_bound_for(before: CrewDay?, address: Str) -> Bool {
  before is some(day) and any at in 0..day.route.stops.size {
    is_next(day.route.stops, at) and day.route.stops[at].appointment.address == address
  }
}

pub fn CrewDay.slots(self) -> List<Slot> { project(@route.stops, @sent_at, @as_of) }

// By then every window has closed, so whatever hasn't been started is flagged.
pub fn CrewDay.is_over(self) -> Bool { @as_of >= @route.day.ends }

// Whether it was projected from more than a minute after `now`, so the clock has been set back.
pub fn CrewDay.is_ahead_of(self, now: Moment) -> Bool { @as_of > now + clock_slack }

// Whether the clock should have changed it a minute or more ago. Nobody knows when a clock was set
// back, so that counts at once.
pub fn CrewDay.is_out_of_date(self, now: Moment) -> Bool {
  // A day that has just been saved is never called out of date.
  claim if @as_of == now.round_down(1m) { not result }

  // With no warning, it isn't from the future, and the clock had moved nothing two minutes ago.
  claim result or @as_of - now <= 1m
  claim every minute: Moment {
    if not result and @as_of <= minute < @route.day.ends and now - minute >= 2m {
      project(@route.stops, @sent_at, minute) == project(@route.stops, @sent_at, @as_of)
    }
  }

  @is_ahead_of(now) or (@next_push() is some(due) and due <= now - clock_slack)
}

// How far a day may be from the clock, either way, before it counts as wrong.
const clock_slack = 1m

// When the clock will next move something, or end the day. A day that's over is left alone, or a
// forgotten tap would keep it moving for ever.
fn CrewDay.next_push(self) -> Moment? {
  claim if @as_of >= @route.day.ends { result is none }
  claim if result is some(due) { @as_of < due <= @route.day.ends }

  // Until the next push, the saved day is what a fresh projection would give.
  claim every minute: Moment {
    if @as_of <= minute < @route.day.ends
        and (if result is some(due) { due - minute >= 1m } else { true }) {
      project(@route.stops, @sent_at, minute) == project(@route.stops, @sent_at, @as_of)
    }
  } by {
    nothing_moves_sooner(@route.stops, @sent_at, @as_of, minute, @route.stops.size)
  }

  if @is_over() { return none }
  min((try holds_until(@route.stops, @sent_at, @as_of)) + 1m, @route.day.ends)
}

// The journeys that the crew has yet to make.
fn CrewDay.legs_ahead(self) -> Set<Leg> {
  claim every leg: Leg { result.has(leg) == @has_leg_ahead(leg) }

  var legs = Set<Leg>()
  if @is_over() { return legs }
  stops = @route.stops
  for at in 1..stops.size {
    if stops[at].progress is :waiting {
      legs.add(leg_between(stops[at - 1].appointment.address, stops[at].appointment.address))
    }
  }

  legs
}

pub spec fn CrewDay.has_leg_ahead(self, leg: Leg) -> Bool {
  stops = @route.stops
  @as_of < @route.day.ends and any at in 1..stops.size {
    stops[at].progress is :waiting
      and leg == leg_between(stops[at - 1].appointment.address, stops[at].appointment.address)
  }
}

pub data DayIndexes {
  appointment: store.Index<Text>,
  mid_job: store.Index<Text>,
  next_push: store.Due,
  as_of: store.Index<Moment>,
  legs_ahead: store.Index<Leg>,
}

pub DayIndexes is store.Indexes<DayKey, CrewDay> {
  fn add_keys(edit self, key: DayKey, day: CrewDay) {
    claim if day.next_push() is some(due) { @next_push.index.has(due) }
    claim every id: Text {
      @appointment.has(id) == ((old @appointment).has(id) or day.route.has(id))
    }

    claim every leg: Leg {
      @legs_ahead.has(leg) == ((old @legs_ahead).has(leg) or day.has_leg_ahead(leg))
    }

    // So the store refuses a change that would leave an appointment on two routes.
    for stop in day.route.stops { @appointment.add_unique(stop.appointment.id) }

    // It also refuses one that would leave a crew in the middle of jobs on two days.
    if day.route.is_mid_job() { @mid_job.add_unique(key.1) }

    @next_push.add(day.next_push())
    @as_of.add(day.as_of)
    legs = day.legs_ahead()
    for leg in legs {
      invariant every other: Leg {
        @legs_ahead.has(other)
          == ((old @legs_ahead).has(other) or (legs.has(other) and not _rest.has(other)))
      }

      @legs_ahead.add(leg)
    }
  }
}

// The start that a customer has been told, or is about to be.
pub data Estimate {
  start: Moment,
  email: Text,
  // True until the first note. It's false if an older release saved it, since nobody knows.
  is_as_booked: Bool = false,
  // How often a rescheduling has called for it again, so that a note from before one doesn't count.
  repeats: Int = 0,
  // Whether the relay's last answer to a note for this address was to reject it.
  is_rejected: Bool = false,
  // It's none once the relay has accepted or rejected a note, or if an older release queued it.
  owed: Debt? = none,
}

// A note is owed `since` it was queued, and `until` its day ends. It's kept after that, in case the
// day only seemed to be over.
pub data Debt { since: Moment, until: Moment }

const overdue_after = 5m

pub fn Estimate.is_owed_at(self, now: Moment) -> Bool { @owed is some(debt) and now < debt.until }

pub fn Estimate.is_overdue_at(self, now: Moment) -> Bool {
  @owed is some(debt) and now - debt.since >= overdue_after and now < debt.until
}

// Records that a note is owed. If one already is, its minutes go on, unless the clock has been set
// back to before they began.
pub fn Estimate.owe(edit self, now: Moment, until: Moment) {
  since = if @owed is some(debt) and now < debt.until { min(debt.since, now) } else { now }
  @owed = Debt { since, until }
}

pub data EstimateIndexes { owed: store.Index<(Moment, Moment)> }

pub EstimateIndexes is store.Indexes<Text, Estimate> {
  fn add_keys(edit self, _id: Text, estimate: Estimate) {
    if estimate.owed is some(debt) { @owed.add((debt.until, debt.since)) }
  }
}

pub type EstimateTable = store.Table<Text, Estimate, store.InMemory, EstimateIndexes>

pub type State {
  pub crews: store.Table<Text, Crew> = store.Table(),  // by the id of the crew's account
  pub travel: TravelTable = store.Table(),
  pub days: store.Table<DayKey, CrewDay, store.InMemory, DayIndexes> = store.Table(),
  pub revisions: store.Table<Date, Int> = store.Table(),  // how often each date's routes were saved
  pub estimates: EstimateTable = store.Table(),           // by waiting appointment
}

pub State is store.Tables

pub fn State.revision(self, date: Date) -> Int { @revisions.get(date) else 0 }

// Tells the screens that are watching this date to read it again.
pub fn State.add_revision(edit self, date: Date) { @revisions.put(date, @revision(date) + 1) }

// The days for which `is_ahead_of` is true.
pub fn State.days_ahead_of(self, now: Moment) -> List<DayKey> {
  @days.all_by(it => it.as_of).after(now + clock_slack).keys()
}

// The days for which `is_out_of_date` is true.
pub fn State.days_out_of_date(self, now: Moment) -> List<DayKey> {
  @days_ahead_of(now) + @days.all_by(it => it.next_push.index).through(now - clock_slack).keys()
}

// Counts the estimates for which `is_overdue_at` is true, on the day that ends then.
pub fn State.count_overdue(self, day_ends: Moment, now: Moment) -> Int {
  if now >= day_ends { return 0 }
  @estimates.all_by(it => it.owed).under(day_ends).through((day_ends, now - overdue_after)).count()
}

pub const database = saved_state.Database<State>.new()

pub State is saved_state.Stored {
  keeps_members = true
  keeps_jobs = true

  // This runs after every change, whichever route or job made it. If a rule is broken, nothing is
  // saved.
  fn rules(before: State, after: State, edit tx: Tx) {
    // A new table won't compile until it's listed here.
    State { crews, travel, days, revisions: _, estimates } = after
    is_dispatcher = tx.role >= dispatcher_role

    crews_kept = crews.all_changes(before.crews, (_, _, _) => is_dispatcher)
    tx.guard_rule("only a dispatcher changes the crews", crews_kept)

    travel_kept = travel.all_changes(before.travel, (_, _, _) => is_dispatcher)
    tx.guard_rule("only a dispatcher changes the travel times", travel_kept)

    // Pushes come from taps and from the clock, so this is why none can reorder a route.
    plan_kept =
      days.all_changes(before.days, (_, was, now) => is_dispatcher or plan(was) == plan(now))
    tx.guard_rule("only a dispatcher changes a route's appointments or their order", plan_kept)

    taps_kept = days.all_changes(
      before.days,
      ((_, crew), was, now) => crew == tx.user_id or taps(was) == taps(now),
    )
    tx.guard_rule("only its own crew starts or finishes a job", taps_kept)

    // A note goes with a changed estimate, so a crew has no other way to have anyone mailed.
    is_crew = tx.user_id != "" and not is_dispatcher
    has_new_tap = not days.all_changes(before.days, (_, was, now) => taps(was) == taps(now))
    times_kept = days.all_changes(before.days, (_, _, _) => false)
      and estimates.all_changes(before.estimates, (_, _, _) => false)
    tx.guard_rule("a crew moves times only by a new tap", not is_crew or has_new_tap or times_kept)

    // These never run. They're proved of every route and job, including any that's added later.
    if not tx.skips_proof {
      proved require every key: DayKey { invariants.is_fair_save(before, after, key, tx.now) }
      proved require if invariants.travel_is_current(before) { invariants.travel_is_current(after) }
      proved require if invariants.ids_are_unique(before)
          and invariants.ids_are_unique(after)
          and invariants.estimates_are_current(before) {
        invariants.estimates_are_current(after)
      }
    }
  }
}

fn plan(day: CrewDay?) -> List<Appointment> { day?.route.appointments() else [] }

fn taps(day: CrewDay?) -> List<Stop> {
  day?.route.stops.filter(stop => stop.progress is not :waiting) else []
}
