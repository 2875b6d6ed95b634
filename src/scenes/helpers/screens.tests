// Watches Monday's board as the dispatcher's screen does.
import server/scenarios { OpenStream, Reply, TestClient, checkpoint }
import /src/views { RouteView }
import ./mondays { read_monday, summary }
import ./service { is_refused }

// The dispatcher's screen, which reads Monday again whenever it's told of a change.
pub data Screen { dispatcher: TestClient, events: OpenStream, routes: List<RouteView> = [] }

pub fn Screen.new(dispatcher: TestClient) -> Screen {
  Screen { dispatcher, events: dispatcher.stream("/days/2027-03-01/events") }
}

// A screen that has had its first event, and shows the board as it is.
pub fn watch_monday(dispatcher: TestClient) -> Screen {
  var screen = Screen(dispatcher)
  screen.look()
  screen
}

// Returns how many events have arrived since the last look.
pub fn Screen.look(edit self) -> ignorable Int {
  count = @events.read_for(2s).size
  if count > 0 { @routes = read_monday(@dispatcher) }
  count
}

pub fn Screen.shown(self) -> List<Text> { @routes.map(route => summary(route)) }

// The request has to leave the board as it was, tell the screen nothing and mail nobody.
pub fn refuses(dispatcher: TestClient, status: Int, code: Str, request: fn() -> Reply) -> Bool {
  var screen = watch_monday(dispatcher)
  since = checkpoint()
  is_refused(request(), status, code)
    and screen.look() == 0
    and screen.routes == read_monday(dispatcher)
    and since.outgoing_calls("MAIL").is_empty()
}
