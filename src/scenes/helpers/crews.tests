// A crew in a scene, and what it does with its phone.
import json
import server/scenarios { Reply, TestClient }
import /src/views { RouteView }
import ./service { credentials, log_in, wait_until }

pub data TestCrew { id: Text, phone: TestClient }

pub fn add_crew(dispatcher: TestClient, name: Str) -> TestCrew {
  added = dispatcher.post("/crews", credentials(name))
  expect added.status() == 201
  TestCrew { id: added.text_at("id"), phone: log_in(name) }
}

pub fn route_in(reply: Reply) -> RouteView {
  expect reply.status() == 200
  json.decode<RouteView>(reply.body)
}

pub fn TestCrew.own_day(self) -> RouteView { route_in(@phone.get("/my/days/2027-03-01")) }

pub fn TestCrew.tap(self, action: Str, id: Str) -> Reply {
  @phone.post("/appointments/{id}/{action}", "")
}

pub fn TestCrew.tap_at(self, clock: Str, action: Str, id: Str) {
  wait_until(clock)
  expect @tap(action, id).status() == 200
}

// Finishes the crew's job, or starts its next one if it has any.
pub fn TestCrew.tap_next(self) {
  stop = @own_day().appointments.first_where(stop => stop.status is not :finished) else return
  expect @tap(if stop.status is :waiting { "start" } else { "finish" }, stop.id).status() == 200
}

pub fn TestCrew.finish_with(self, id: Str, body: Str) -> Reply {
  @phone.post("/appointments/{id}/finish", body)
}

pub fn TestCrew.finish_as_of(self, id: Str, finished: Moment) -> Reply {
  @finish_with(id, json.object().put("at", finished).finish())
}
