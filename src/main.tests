// These tests run the real server on a simulated network, disk and clock. Each begins on Monday
// 2027-03-01, just after 09:00 UTC.
import json
import server/scenarios { Reply, TestClient, anonymous, as_user, kill, start }

with scenarios

fn with_server(scene: fn()) {
  scenarios.run(
    main,
    settings: ["DISPATCHER_NAME=dana", "DISPATCHER_PASSWORD=dana password"],
    scene,
  )
}

fn credentials(name: Str) -> Text {
  json.object().put("name", name).put("password", "{name} password").finish()
}

fn log_in(name: Str) -> TestClient {
  as_user(name).with_login(anonymous().post("/login", credentials(name)))
}

type TestCrew { id: Text, phone: TestClient }

fn add_crew(dispatcher: TestClient, name: Str) -> TestCrew {
  added = dispatcher.post("/crews", credentials(name))
  expect added.status() == 201
  TestCrew { id: added.text_at("id"), phone: log_in(name) }
}

test "a dispatcher adds a crew, which outlasts a crash" {
  with_server(() => {
    dana = log_in("dana")
    red = add_crew(dana, "red")
    expect dana.post("/crews", credentials("red")).status() == 409
    expect red.phone.post("/crews", credentials("blue")).status() == 403
    expect anonymous().post("/crews", credentials("blue")).status() == 401

    kill()
    start([])
    crews = dana.get("/crews")
    expect crews.int_at("crews.size") == 1 and crews.text_at("crews.0.id") == red.id
  })
}

test "a new password signs a crew out" {
  with_server(() => {
    dana = log_in("dana")
    red = add_crew(dana, "red")
    expect dana.put("/crews/{red.id}/password", `{"password":"another password"}`).status() == 204
    expect red.phone.post("/logout", "").status() == 401
    expect anonymous().post("/login", `{"name":"red","password":"another password"}`).status()
      == 200
  })
}
