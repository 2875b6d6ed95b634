// The dispatcher's view of every crew's day.
import json { Json }
import time { Date }
import server/http { Request, Staff }
import server/updates
import server/verbs { Verbs }
import ./state { State, database }
import ./views { RouteView, route_view, shows_day }

pub fn add_routes(edit router: http.Router<Text>) {
  // The largest day is over 10 MB of JSON.
  router.with(http.Options { cpu: 5s }, group => group.read("GET /days/:date", show_day))
  router.stream("GET /days/:date/events", watch_day)
}

data Board is Json { routes: List<RouteView> }

fn show_day(_: Staff<Text>, request: Request, date: Date) -> Board {
  database.read(request, state => Board { routes: routes_on(state, date) })
}

fn routes_on(state: State, date: Date) -> List<RouteView> {
  // No crew's route is left off the screen.
  claim every crew: Text {
    if state.days.row((date, crew)) is some(day) {
      any route in result { shows_day(route, (date, crew), day, state.estimates) }
    }
  }

  // Nothing else is on it.
  claim every route in result {
    state.days.row((date, route.crew)) is some(day)
      and shows_day(route, (date, route.crew), day, state.estimates)
  }

  rows = state.days.all().under(date).to_list()
  routes = rows.map(((key, day)) => route_view(key, day, state.estimates))
  prove every i in 0..rows.size {
    rows[i].0.0 == date and state.days.row(rows[i].0) == rows[i].1
  }

  prove every i in 0..rows.size { shows_day(routes[i], rows[i].0, rows[i].1, state.estimates) }
  prove every i in 0..rows.size { rows[i].0 == (date, routes[i].crew) }
  routes
}

// Sends a `changed` event at once, and again after any of that date's routes is saved. The screen
// reads the day at each one.
fn watch_day(dispatcher: Staff<Text>, edit out: http.Stream, request: Request, date: Date) {
  updates.notify_on_change(
    request,
    dispatcher.id,
    edit out,
    () => some(database.state().revision(date)),
  )
}
