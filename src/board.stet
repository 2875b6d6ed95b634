// The dispatcher's view of every crew's day.
import json { Json }
import time { Date }
import server/http { Request, Staff }
import server/updates
import server/verbs { Verbs }
import ./calendar
import ./clock_watch { days_out_of_date }
import ./crew_day { DayKey }
import ./notes
import ./state { State, database }
import ./views { RouteView, route_view, shows_day }

pub fn add_routes(edit router: http.Router<Text>) {
  // The largest day is over 10 MB of JSON.
  router.with(http.Options { cpu: 5s }, group => group.read("GET /days/:date", show_day))
  router.stream("GET /days/:date/events", watch_day)
}

data Board is Json { routes: List<RouteView> }

fn show_day(_: Staff<Text>, request: Request, date: Date) -> Board {
  now = Clock.now()
  database.read(request, state => Board { routes: routes_on(state, date, now) })
}

fn routes_on(state: State, date: Date, now: Moment) -> List<RouteView> {
  // No crew's route is left off the screen.
  claim every crew: Text {
    if state.days.row((date, crew)) is some(day) {
      any route in result { shows_day(route, (date, crew), day, state.notes, now) }
    }
  }

  // Nothing else is on it.
  claim every route in result {
    state.days.row((date, route.crew)) is some(day)
      and shows_day(route, (date, route.crew), day, state.notes, now)
  }

  rows = state.days.all().under(date).to_list()
  routes = rows.map(((key, day)) => route_view(key, day, state.notes, now))
  prove every i in 0..rows.size {
    rows[i].0.0 == date and state.days.row(rows[i].0) == rows[i].1
  }

  prove every i in 0..rows.size { shows_day(routes[i], rows[i].0, rows[i].1, state.notes, now) }

  prove every i in 0..rows.size { rows[i].0 == (date, routes[i].crew) }
  routes
}

// Sends a `changed` event at once, and again after any change to what the board shows of that date.
// The screen reads the day at each one.
fn watch_day(dispatcher: Staff<Text>, edit out: http.Stream, request: Request, date: Date) {
  updates.notify_on_change(
    request,
    dispatcher.id,
    edit out,
    () => some(version_of(database.state(), date, Clock.now())),
  )
}

// What's saved, and what the clock changes by itself, which it does even if nothing can be saved.
// A count is enough for the overdue notes. Any save that changes who's overdue adds a revision, and
// between saves the clock only adds to them or only takes away, so it never trades one for another.
data Version { revision: Int, out_of_date: List<DayKey>, overdue_notes: Int }

fn version_of(state: State, date: Date, now: Moment) -> Version {
  Version {
    revision: state.revision(date),
    out_of_date: days_out_of_date(state, now).filter(key => key.0 == date),
    overdue_notes: if calendar.day_of(date) is some(day) {
      notes.count_overdue(state, day.ends, now)
    } else {
      0
    },
  }
}
