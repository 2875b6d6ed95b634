// A crew's own day, and its taps.
import error
import time { Date }
import server/http { Request, Response, SignedIn }
import server/saved_state { Tx }
import server/verbs { Verbs }
import ./calendar
import ./route { Refusal, Route }
import ./schedule
import ./state { State, database }
import ./views { RouteView, route_view }

pub fn add_routes(edit router: http.Router<Text>) {
  router.read("GET /my/days/:date", show_own_day)
  router.write("POST /appointments/:id/start", start)
  router.write("POST /appointments/:id/finish", finish)
}

fn show_own_day(crew: SignedIn<Text>, request: Request, date: Date) -> RouteView {
  database.read(request, state => match state.days.get((date, crew.id)) {
    some(day) => route_view((date, crew.id), day)
    none => RouteView { date, crew: crew.id, appointments: [] }
  })
}

fn start(crew: SignedIn<Text>, request: Request, id: Str) -> Response {
  database.write(request, crew, (state, tx) => {
    tap(edit state, edit tx, id, (route, now) => route.start(id, now))
  })
}

fn finish(crew: SignedIn<Text>, request: Request, id: Str) -> Response {
  database.write(request, crew, (state, tx) => {
    tap(edit state, edit tx, id, (route, now) => route.finish(id, now))
  })
}

fn tap(
  edit state: State,
  edit tx: Tx,
  id: Str,
  record: fn(edit Route, Moment) fails Refusal,
) -> Response {
  key = schedule.key_of(state, id)
  if key.1 != tx.user_id { fail error.not_found() }

  var route = schedule.route_on(state, key)
  record(edit route, calendar.minute_of(tx.now)) catch refusal { fail schedule.refused(refusal) }
  if route.is_mid_job()
      and state.days.find(it => it.mid_job, key.1) is some((other, _))
      and other != key {
    fail error.with_sentence(
      error.conflict(code: "earlier_job_unfinished"),
      "finish the job on this date first",
      [("date", "{other.0}")],
    )
  }

  http.json_of(200, route_view(key, schedule.save(edit state, edit tx, key, route)))
}
