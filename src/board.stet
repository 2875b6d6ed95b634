// The dispatcher's view of every crew's day.
import json { Json }
import time { Date }
import server/http { Request, Staff }
import server/updates
import server/verbs { Verbs }
import ./state { database }
import ./views { RouteView, route_view }

pub fn add_routes(edit router: http.Router<Text>) {
  // The largest day is over 10 MB of JSON.
  router.with(http.Options { cpu: 5s }, group => group.read("GET /days/:date", show_day))
  router.stream("GET /days/:date/events", watch_day)
}

data Board is Json { routes: List<RouteView> }

fn show_day(_: Staff<Text>, request: Request, date: Date) -> Board {
  database.read(request, state => {
    Board {
      routes: state.days.all().under(date).to_list().map(((key, day)) => route_view(key, day)),
    }
  })
}

// Sends a `changed` event at once, and again after any of that date's routes is saved. The screen
// reads the day at each one.
fn watch_day(dispatcher: Staff<Text>, edit out: http.Stream, request: Request, date: Date) {
  updates.notify_on_change(
    request,
    dispatcher.id,
    edit out,
    () => some(database.state().revision(date)),
  )
}
