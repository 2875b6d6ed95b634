// The dispatcher's view of every crew's day.
import json { Json }
import sse
import time { Date }
import server/http { Request, Staff }
import server/rules
import server/updates
import server/verbs { Verbs }
import ./state { State, database }
import ./views { RouteView, route_view }

pub fn add_routes(edit router: http.Router<Text>) {
  // The largest day is over 10 MB of JSON.
  router.with(http.Options { cpu: 5s }, group => group.read("GET /days/:date", show_day))
  router.stream("GET /days/:date/events", watch_day)
}

data Board is Json { routes: List<RouteView> }

fn show_day(_: Staff<Text>, request: Request, date: Date) -> Board {
  database.read(request, state => {
    Board {
      routes: state.days.all().under(date).to_list().map(((key, day)) => route_view(key, day)),
    }
  })
}

// Sends every route, and then each one again when it changes. An event holds a whole route, so a
// screen that reconnects just starts again from the top.
fn watch_day(dispatcher: Staff<Text>, edit out: http.Stream, request: Request, date: Date) {
  updates.stream(
    request,
    rules.staff(dispatcher),
    updates.Options {},
    edit out,
    0,
    () => (database.state(), database.members()),
    (state, sent_revision, events) => add_changed_routes(
      state,
      date,
      edit sent_revision,
      edit events,
    ),
  )
}

const routes_per_batch = 10

fn add_changed_routes(
  state: State,
  date: Date,
  edit sent_revision: Int,
  edit events: List<sse.Event>,
) -> updates.Next {
  unsent = state.days.all_by(it => it.revision).under(date).after((date, sent_revision))
  batch = unsent.limit(routes_per_batch).to_list()
  for (key, day) in batch {
    events.push(sse.Event { name: "route", data: json.encode(route_view(key, day)) })
    sent_revision = day.revision
  }

  if batch.size == routes_per_batch { :more } else { :wait }
}
