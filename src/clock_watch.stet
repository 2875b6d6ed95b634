// Keeps the crews' days up with the clock, without waiting for a tap. A day is pushed back each
// minute that it runs late, and projected afresh if the clock is set back.
import tasks
import server/http
import server/jobs
import server/rules
import server/saved_state { Tx }
import ./crew_day { DayKey, clock_slack }
import ./schedule
import ./state { State, database }

pub fn follow_clock(edit router: http.Router<Text>) {
  router.background(
    () => jobs.when_due(database, state => state.days.times(it => it.next_push), push)
  )
  router.background(follow_clock_back)
}

// Saving a route projects it from the present minute.
fn push(edit state: State, edit tx: Tx, key: DayKey) {
  _ = schedule.save(edit state, edit tx, key, schedule.route_on(state, key), :clock_tick)
}

// A day that's ahead of the clock has no push that's due, and none at all if it seemed to be over.
fn follow_clock_back() {
  loop {
    for key in days_ahead_of(database.state(), Clock.now()) {
      database.change(rules.no_caller(), (state, tx) => push(edit state, edit tx, key))
    }

    if tasks.sleep(1s) is not :woke { return }
  }
}

// The days for which `is_ahead_of` is true.
pub fn days_ahead_of(state: State, now: Moment) -> List<DayKey> {
  state.days.all_by(it => it.as_of).after(now + clock_slack).keys()
}

// The days for which `is_out_of_date` is true.
pub fn days_out_of_date(state: State, now: Moment) -> List<DayKey> {
  days_ahead_of(state, now)
    + state.days.all_by(it => it.next_push.index).through(now - clock_slack).keys()
}
