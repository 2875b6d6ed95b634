// Pushes a crew's day back each minute that it runs late, without waiting for a tap.
import server/http
import server/jobs
import server/saved_state { Tx }
import ./schedule
import ./state { DayKey, State, database }

pub fn watch(edit router: http.Router<Text>) {
  router.background(
    () => jobs.when_due(database, state => state.days.times(it => it.next_push), push)
  )
}

// Saving a route projects it from the present minute.
fn push(edit state: State, edit tx: Tx, key: DayKey) {
  _ = schedule.save(edit state, edit tx, key, schedule.route_on(state, key), :clock)
}
