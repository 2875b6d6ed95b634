// Who may call each route, and what a crew can learn of another's jobs.
import json
import server/access_test { Customer }
import server/request_search
import server/scenarios { anonymous }
import server/two_worlds
import /src/samples { at }
import ./helpers/crews { add_crew }
import ./helpers/mondays { book, plan_monday, set_travel }
import ./helpers/service { log_in, with_server }

with scenarios

// Crews are what this server keeps apart.
fn set_up_crew(name: Str) -> Customer {
  dana = log_in("dana")
  crew = add_crew(dana, name)
  set_travel(dana, "{name}'s house", "{name}2's house", 10)
  first = book(dana, crew, name, at("09:00"))
  second = book(dana, crew, "{name}2", at("10:00"))
  third = book(dana, crew, "{name}2", at("12:00"))
  expect dana.patch("/appointments/{third}", `{"duration_minutes":30}`).status() == 200

  // An offer takes a second crew that's at work that day.
  relief = add_crew(dana, "{name}3")
  _ = book(dana, relief, "{name}2", at("14:00"))
  fourth = book(dana, relief, "{name}2", at("16:00"))
  move = json.object().put("crew", crew.id).finish()
  expect dana.post("/appointments/{fourth}/swap", move).status() == 200

  for (action, id) in [("start", first), ("finish", first), ("start", second)] {
    expect crew.tap(action, id).status() == 200
  }

  expect crew.phone.get("/my/days/2027-03-01").status() == 200
  spare = log_in(name)
  Customer {
    people: [crew.phone],
    staff: [dana],
    staff_only: [
      "/crews/*",
      "/travel",
      "/days/*",
      "POST /appointments",
      "PATCH DELETE /appointments/:id",
      "GET /appointments/:id/offers",
      "POST /appointments/:id/swap",
    ],
    leavers: [(spare, spare.new_request("POST", "/logout", ""))],
  }
}

test "each route keeps crews apart, and keeps them out of the planning" {
  set_time_limit(5m)
  access_test.run(with_server, set_up_crew)
}

test "a crew can't tell a job that another crew has from one that doesn't exist" {
  set_time_limit(5m)
  two_worlds.run(with_server, worlds => {
    monday = plan_monday()
    (red, cy) = (monday.red, "/appointments/{monday.cy}")
    red.tap_at("09:00", "start", monday.ann)
    _ = worlds.secretly_either(
      owner: monday.dana,
      outsiders: [red.phone, anonymous()],
      () => monday.try_amend(monday.cy, :crew(monday.blue)),
      () => monday.dana.delete(cy),
    )

    for outsider in [red.phone, anonymous()] {
      _ = outsider.post("{cy}/start", "")
      _ = outsider.post("{cy}/finish", "")
      _ = outsider.patch(cy, "\{}")
      _ = outsider.delete(cy)
      _ = outsider.get("{cy}/offers")
      _ = outsider.post("{cy}/swap", json.object().put("crew", red.id).finish())
    }

    worlds.also_get(["/my/days/2027-03-01", "/days/2027-03-01"])
  })
}

test "no sequence of requests breaks a rule" (seed: request_search.Seed) {
  set_time_limit(5m)
  request_search.run(with_server, seed, set_up_crew)
}
