// This runs the real main on server/fakes, where a tap is raw bytes and SIGTERM comes at a set
// time.
import fake_net
import json
import system { FakeDisk, FakeEnv }
import tasks
import server/fakes { FakeSignal }
import ./main
import ./views { RouteView }

fn environment() -> FakeEnv {
  FakeEnv {
    vars: Map.of_pairs([
      ("DISPATCHER_NAME", "dana"),
      ("DISPATCHER_PASSWORD", "dana password"),
      ("SMTP", "log"),
      ("MAIL_FROM", "office@example.com"),
    ]),
  }
}

with fake_net, Env = environment(), Fs, Disk, FileInfo, FileControl = FakeDisk.new()

// Returns the body of the response, which has to be a success.
fn call(route: Str, token: Str, body: Str = "") -> Text {
  head =
    "{route} HTTP/1.1\r\nHost: localhost\r\nConnection: close\r\nAuthorization: Bearer {token}\r\n"
  request = "{head}Content-Type: application/json\r\nContent-Length: {body.size}\r\n\r\n{body}"
  (response, _) = fakes.send_request(8080, request, false, 0)
  expect response.starts_with("HTTP/1.1 20")
  response.cut_text("\r\n\r\n").1 else panic("the response has no end of headers")
}

fn field(body: Str, name: Str) -> Text { json.parse(body).at(name).text() }

const dana: Str = `{"name":"dana","password":"dana password"}`
const red: Str = `{"name":"red","password":"red password"}`

// Books a job for the present minute, and returns the crew's token and the job's id.
fn book_job() -> (Text, Text) {
  dispatcher = field(call("POST /login", "", dana), "token")
  now = Clock.now().round_down(1m)
  booking = json.object()
    .put("crew", field(call("POST /crews", dispatcher, red), "id"))
    .put("customer", "Ann")
    .put("email", "ann@example.com")
    .put("address", "1 High Street")
    .put("planned_start", now)
    .put("duration_minutes", 1)
    .object("window", json.object().put("opens", now).put("closes", now + 1m))
    .finish()
  (
    field(call("POST /login", "", red), "token"),
    field(call("POST /appointments", dispatcher, booking), "id"),
  )
}

test "a job that's started before a shutdown is finished after it" {
  (first_exit, (token, id)) = with Signal = FakeSignal { at_ms: 10_000 } {
    tasks.all(main.main, () => {
      _ = tasks.sleep(1s)
      (token, id) = book_job()
      _ = call("POST /appointments/{id}/start", token)
      (token, id)
    })
  }

  fakes.reset_process()
  (second_exit, route) = with Signal = FakeSignal { at_ms: 30_000 } {
    tasks.all(main.main, () => {
      _ = tasks.sleep(1s)
      json.decode<RouteView>(call("POST /appointments/{id}/finish", token))
    })
  }

  expect first_exit == 0 and second_exit == 0
  expect route.appointments[0].status is :finished
}
