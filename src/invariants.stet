// What `State.rules` has every route and job prove about the stored data. None of this runs.
import ./crew_day { DayKey, keeps_journey }
import ./notes { are_up_to_date }
import ./projection { Stop }
import ./route { are_apart, keeps_begun_jobs }
import ./state { State }
import ./travel_times { has_travel_times }

// A day is never removed. If it changes, it's projected from the present minute, its crew's journey
// and the jobs that have begun are kept, any new tap has a fair time, and the screen is told.
pub spec fn is_fair_save(before: State, after: State, key: DayKey, now: Moment) -> Bool {
  was = before.days.row(key)
  day = after.days.row(key) else return was is none
  was == day
    or (day.as_of == now.round_down(1m)
      and keeps_journey(was, day)
      and keeps_begun_jobs(was?.route.stops else [], day.route.stops)
      and has_fair_taps(day.as_of, was?.route.stops else [], day.route.stops)
      and after.revision(key.0) > before.revision(key.0))
}

// A new start has the present minute, and a new finish is from the job's start to that minute.
spec fn has_fair_taps(minute: Moment, before: [Stop], after: [Stop]) -> Bool {
  every at in 0..after.size {
    was = before.get(at)?.progress else :waiting
    match after[at].progress {
      :waiting => true
      :started(started) => was is not :waiting or started == minute
      :finished(_, finished) =>
        was is :finished(_, _) or (was is :started(started) and started <= finished <= minute)
    }
  }
}

// On each day that isn't over, every job that's waiting has the travel table's time.
pub spec fn travel_is_current(state: State) -> Bool {
  every key: DayKey {
    if state.days.row(key) is some(day) and day.as_of < day.route.day.ends {
      has_travel_times(state.travel, day.route.stops)
    }
  }
}

// Every customer who's waiting has an estimate that's as close as the clock's rule allows.
pub spec fn estimates_are_current(state: State) -> Bool {
  every key: DayKey {
    if state.days.row(key) is some(day) { are_up_to_date(state.notes, day, :clock_tick) }
  }
}

// The store's index refuses any change that would make this false.
pub spec fn ids_are_unique(state: State) -> Bool {
  every key: DayKey {
    every other: DayKey {
      if key != other
          and state.days.row(key) is some(day)
          and state.days.row(other) is some(other_day) {
        are_apart(day.route.stops, other_day.route.stops)
      }
    }
  }
}

pub proof fn hold_on_a_new_server() {
  claim travel_is_current(State {}) and estimates_are_current(State {}) and ids_are_unique(State {})
}
