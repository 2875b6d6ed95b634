// The stored data, and the rules that every change to it has to pass.
import time { Date }
import server/saved_state { Tx }
import server/store
import ./appointment { Appointment }
import ./crew_day { CrewDay, DayKey }
import ./invariants
import ./notes { Note }
import ./projection { Stop }
import ./travel_times { Leg, TravelTable }

// A crew's account has role 0.
pub const dispatcher_role = 1

pub data Crew { name: Text }

pub data DayIndexes {
  appointment: store.Index<Text>,
  mid_job: store.Index<Text>,
  next_push: store.Due,
  as_of: store.Index<Moment>,
  legs_ahead: store.Index<Leg>,
}

pub DayIndexes is store.Indexes<DayKey, CrewDay> {
  fn add_keys(edit self, key: DayKey, day: CrewDay) {
    claim if day.next_push() is some(due) { @next_push.index.has(due) }
    claim every id: Text {
      @appointment.has(id) == ((old @appointment).has(id) or day.route.has(id))
    }

    claim every leg: Leg {
      @legs_ahead.has(leg) == ((old @legs_ahead).has(leg) or day.has_leg_ahead(leg))
    }

    // So the store refuses a change that would leave an appointment on two routes.
    for stop in day.route.stops { @appointment.add_unique(stop.appointment.id) }

    // It also refuses one that would leave a crew in the middle of jobs on two days.
    if day.route.is_mid_job() { @mid_job.add_unique(key.1) }

    @next_push.add(day.next_push())
    @as_of.add(day.as_of)
    legs = day.legs_ahead()
    for leg in legs {
      invariant every other: Leg {
        @legs_ahead.has(other)
          == ((old @legs_ahead).has(other) or (legs.has(other) and not _rest.has(other)))
      }

      @legs_ahead.add(leg)
    }
  }
}

pub data NoteIndexes { owed: store.Index<(Moment, Moment)> }

pub NoteIndexes is store.Indexes<Text, Note> {
  fn add_keys(edit self, _id: Text, note: Note) {
    if note.owed is some(debt) { @owed.add((debt.until, debt.since)) }
  }
}

pub type NoteTable = store.Table<Text, Note, store.InMemory, NoteIndexes>

pub type State {
  pub crews: store.Table<Text, Crew> = store.Table(),  // by the id of the crew's account
  pub travel: TravelTable = store.Table(),
  pub days: store.Table<DayKey, CrewDay, store.InMemory, DayIndexes> = store.Table(),
  pub revisions: store.Table<Date, Int> = store.Table(),  // how often each date's routes were saved
  pub notes: NoteTable = store.Table(),                   // by waiting appointment
}

pub State is store.Tables { notes as "estimates" }

// The day that an appointment is on, and its position on that day's route.
pub data FoundJob { key: DayKey, day: CrewDay, at: Size } where at < day.route.stops.size

pub fn FoundJob.stop(self) -> read Stop { @day.route.stops[@at] }

pub fn State.find_job(self, id: Str) -> FoundJob? {
  (key, day) = try @days.find(it => it.appointment, id)
  at = day.route.position(id) catch _ { panic("it was indexed") }
  FoundJob { key, day, at }
}

pub fn State.revision(self, date: Date) -> Int { @revisions.get(date) else 0 }

// Tells the screens that are watching this date to read it again.
pub fn State.add_revision(edit self, date: Date) { @revisions.put(date, @revision(date) + 1) }

pub const database = saved_state.Database<State>.new()

pub State is saved_state.Stored {
  keeps_members = true
  keeps_jobs = true

  // This runs after every change, whichever route or job made it. If a rule is broken, nothing is
  // saved.
  fn rules(before: State, after: State, edit tx: Tx) {
    // A new table won't compile until it's listed here.
    State { crews, travel, days, revisions: _, notes } = after
    is_dispatcher = tx.role >= dispatcher_role

    crews_kept = crews.all_changes(before.crews, (_, _, _) => is_dispatcher)
    tx.guard_rule("only a dispatcher changes the crews", crews_kept)

    travel_kept = travel.all_changes(before.travel, (_, _, _) => is_dispatcher)
    tx.guard_rule("only a dispatcher changes the travel times", travel_kept)

    // Pushes come from taps and from the clock, so this is why none can reorder a route.
    plan_kept =
      days.all_changes(before.days, (_, was, now) => is_dispatcher or plan(was) == plan(now))
    tx.guard_rule("only a dispatcher changes a route's appointments or their order", plan_kept)

    taps_kept = days.all_changes(
      before.days,
      ((_, crew), was, now) => crew == tx.user_id or taps(was) == taps(now),
    )
    tx.guard_rule("only its own crew starts or finishes a job", taps_kept)

    // A note goes with a changed estimate, so a crew has no other way to have anyone mailed.
    is_crew = tx.user_id != "" and not is_dispatcher
    has_new_tap = not days.all_changes(before.days, (_, was, now) => taps(was) == taps(now))
    times_kept = days.all_changes(before.days, (_, _, _) => false)
      and notes.all_changes(before.notes, (_, _, _) => false)
    tx.guard_rule("a crew moves times only by a new tap", not is_crew or has_new_tap or times_kept)

    // These never run. They're proved of every route and job, including any that's added later.
    if not tx.skips_proof {
      proved require every key: DayKey { invariants.is_fair_save(before, after, key, tx.now) }
      proved require if invariants.travel_is_current(before) { invariants.travel_is_current(after) }
      proved require if invariants.ids_are_unique(before)
          and invariants.ids_are_unique(after)
          and invariants.estimates_are_current(before) {
        invariants.estimates_are_current(after)
      }
    }
  }
}

fn plan(day: CrewDay?) -> List<Appointment> { day?.route.appointments() else [] }

fn taps(day: CrewDay?) -> List<Stop> {
  day?.route.stops.filter(stop => stop.progress is not :waiting) else []
}
