// Runs the real server on a simulated network, disk and clock. Each scene begins on Monday
// 2027-03-01, just after 09:00 UTC.
import json
import server/scenarios {
  Reply, TestClient, anonymous, as_user, checkpoint, mail_relay_address, wait,
}
import /src/main
import /src/samples { at }

pub fn with_server(scene: fn()) {
  scenarios.run(
    main.main,
    settings: [
      "DISPATCHER_NAME=dana",
      "DISPATCHER_PASSWORD=dana password",
      "SMTP={mail_relay_address("smtp")}",
      "MAIL_FROM=office@example.com",
    ],
    scene,
  )
}

pub fn credentials(name: Str) -> Text {
  json.object().put("name", name).put("password", "{name} password").finish()
}

pub fn log_in(name: Str) -> TestClient {
  as_user(name).with_login(anonymous().post("/login", credentials(name)))
}

pub fn server_time() -> Moment { Moment.from_ms(checkpoint().at) }

// Waits until a few seconds into that minute.
pub fn wait_until(clock: Str) { wait(at(clock) + 5s - server_time()) }

pub fn is_refused(reply: Reply, status: Int, code: Str) -> Bool {
  reply.status() == status and reply.text_at("error") == code
}

pub fn health() -> Int { anonymous().get("/healthz").status() }
