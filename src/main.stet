// A service that keeps each cleaning crew's day up to date as its jobs overrun. NOTES.md lists the
// rules that must always hold, and README.md says what checks each of them.

import cores
import error
import json
import settings
import system
import server/auth
import server/config
import server/http
import server/members
import server/saved_state
import ./accounts
import ./board
import ./calendar
import ./clock_watch { days_out_of_date }
import ./dispatchers
import ./mailer
import ./offers
import ./planning
import ./state { database, dispatcher_role }
import ./taps
import ./zone_change

fn add_routes(edit router: http.Router<Text>) {
  accounts.add_routes(edit router)
  planning.add_routes(edit router)
  offers.add_routes(edit router)
  taps.add_routes(edit router)
  board.add_routes(edit router)
  clock_watch.follow_clock(edit router)
  mailer.send_notes(edit router)
  router.health("/healthz", () => days_out_of_date(database.state(), Clock.now()).is_empty())
}

fn sign_in(request: http.SignInRequest) -> auth.SignIn<Text> {
  members.identify_caller(request, database.members())
}

// The library's errors, along with any values that are for the client and not for the log.
fn error_response(request: http.Request, failure: error.Error) -> http.Response {
  (message, values) = failure.sentence() else return http.coded_errors(request, failure)
  var body = json.object().put("error", failure.client_code()).put("message", message)
  for (name, value) in values { body = body.put(name, value) }
  http.json(failure.status, body.finish())
}

fn main() {
  system.private_file_modes()  // so that this machine's other users can't read what it saves
  host = settings.host("HOST") else "127.0.0.1"
  port = settings.port("PORT") else 8080
  http_config = http.Config { max_body: 65_536, logged_params: ["id"], staff_role: dispatcher_role }

  // Check the settings first, since opening the data may upgrade it, and that can't be undone.
  http_config.validate(host)
  local_zone = calendar.zone_from_settings()
  sender = mailer.sender_from_settings()
  reset = dispatchers.reset_from_settings()
  with saved_state.Store = database.open(),
      settings.Given = settings.give(local_zone),
      settings.Given = settings.give(sender) {
    zone_change.check_saved_days(local_zone)
    if reset is some(asked) { asked.carry_out() } else { dispatchers.add_if_new() }
    cores.each(config.core_count(port), _ => {
      with settings.Given = settings.give(mailer.relay_from_settings()) {
        http.serve(
          host,
          port,
          http_config,
          sign_in,
          error_response,
          add_routes,
          store: database.upkeep(),
        )
      }
    })
  }
}
