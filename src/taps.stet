// A crew's own day, and its taps.
import error
import json { Json }
import time { Date }
import server/http { Request, Response, SignedIn }
import server/saved_state { Tx }
import server/verbs { Verbs }
import ./calendar
import ./refusals { refused }
import ./route { Refusal, Route }
import ./schedule
import ./state { FoundJob, State, database }
import ./views { RouteView, route_view, shows_day }

pub fn add_routes(edit router: http.Router<Text>) {
  router.read("GET /my/days/:date", show_own_day)
  router.write("POST /appointments/:id/start", start)
  router.with(
    http.Options { ignores_unknown_names: true },
    group => group.write("POST /appointments/:id/finish", finish),
  )
}

fn show_own_day(crew: SignedIn<Text>, request: Request, date: Date) -> RouteView {
  now = Clock.now()
  database.read(request, state => own_day(state, crew.id, date, now))
}

// The claim gives every field of the reply, so it can't depend on another crew's day.
fn own_day(state: State, crew: Str, date: Date, now: Moment) -> RouteView fails nothing {
  claim match state.days.row((date, crew)) {
    some(day) => shows_day(result, (date, crew), day, state.notes, now)
    none => result.date == date
      and result.crew == crew
      and not result.out_of_date
      and result.appointments.is_empty()
  }

  match state.days.get((date, crew)) {
    some(day) => route_view((date, crew), day, state.notes, now)
    none => RouteView { date, crew, out_of_date: false, appointments: [] }
  }
}

fn find_own_job(state: State, crew: Str, id: Str) -> FoundJob {
  claim if succeeds {
    result.key.1 == crew and state.days.row(result.key) == result.day and result.day.route.has(id)
  }

  // A crew always finds its own job.
  claim every date: Date {
    if state.days.row((date, crew)) is some(day) and day.route.has(id) { succeeds }
  }

  // Another crew's is refused just as if there were none.
  claim if fails error.Error(refusal) { identical(refusal, error.not_found()) }

  job = error.found(state.find_job(id))
  if job.key.1 != crew { fail error.not_found() }
  job
}

fn start(crew: SignedIn<Text>, request: Request, id: Str) -> Response {
  database.write(request, crew, (state, tx) => {
    tap(edit state, edit tx, id, (route, now) => route.start(id, now))
  })
}

data Finish is Json { at: Moment? }

fn finish(
  crew: SignedIn<Text>,
  request: Request,
  id: Str,
  body: http.Body,
  sent: http.Later<Finish>,
) -> Response {
  database.write(request, crew, (state, tx) => {
    tap(edit state, edit tx, id, (route, now) => {
      // A repeat, or a job that hasn't been started, is answered as such whatever the body has.
      is_in_progress = route.stops[route.position(id)].progress is :started(_)
      at = if is_in_progress and not body.bytes.is_empty() { sent.read().at } else { none }
      route.finish(id, now, at.map(moment => calendar.minute_of(moment)))
    })
  })
}

fn tap(
  edit state: State,
  edit tx: Tx,
  id: Str,
  record: fn(edit Route, Moment) fails Refusal | error.Error,
) -> Response {
  FoundJob { key, day: saved, .. } = find_own_job(state, tx.user_id, id)
  var route = saved.route
  record(edit route, calendar.minute_of(tx.now)) catch Refusal(refusal) { fail refused(refusal) }

  // A phone may send a tap again, which is no reason to project the day afresh or mail anyone.
  if route == saved.route {
    return http.json_of(200, route_view(key, saved, state.notes, tx.now))
  }

  if route.is_mid_job()
      and state.days.find(it => it.mid_job, key.1) is some((other, _))
      and other != key {
    fail error.with_sentence(
      error.conflict(code: "earlier_job_unfinished"),
      "finish the job on this date first",
      [("date", "{other.0}")],
    )
  }

  tapped = schedule.save(edit state, edit tx, key, route)
  http.json_of(200, route_view(key, tapped, state.notes, tx.now))
}
