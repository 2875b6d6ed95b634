// The Monday that most scenes begin with, and how its dispatcher plans, edits and reads it.
import json
import server/scenarios { Reply, TestClient, move_clock, wait }
import /src/samples { at, clock_of }
import /src/views { RouteView, StopView }
import ./crews { TestCrew, add_crew }
import ./edits { JobEdit }
import ./service { log_in }

pub fn set_travel(dispatcher: TestClient, from: Str, to: Str, minutes: Int) {
  body = json.object().put("from", from).put("to", to).put("minutes", minutes).finish()
  expect dispatcher.put("/travel", body).status() == 204
}

// An hour's job at the customer's house, whose window lasts for half an hour from its start.
pub fn booking(crew: Str, customer: Str, start: Moment) -> Text {
  json.object()
    .put("crew", crew)
    .put("customer", customer)
    .put("email", "{customer}@example.com")
    .put("address", "{customer}'s house")
    .put("planned_start", start)
    .put("duration_minutes", 60)
    .object("window", json.object().put("opens", start).put("closes", start + 30m))
    .finish()
}

pub fn book(dispatcher: TestClient, crew: TestCrew, customer: Str, start: Moment) -> Text {
  booked = dispatcher.post("/appointments", booking(crew.id, customer, start))
  expect booked.status() == 201
  booked.text_at("id")
}

// Red has three appointments, whose ids are here under their customers' names. Blue has none.
pub data Monday { dana: TestClient, red: TestCrew, blue: TestCrew, ann: Text, bo: Text, cy: Text }

pub const as_planned: Str = "ann 09:00, bo 10:15, cy 12:00"

pub fn plan_monday(cys_start: Str = "12:00") -> Monday {
  dana = log_in("dana")
  (red, blue) = (add_crew(dana, "red"), add_crew(dana, "blue"))
  set_travel(dana, "ann's house", "bo's house", 15)
  set_travel(dana, "cy's house", "bo's house", 15)
  ann = book(dana, red, "ann", at("09:00"))
  bo = book(dana, red, "bo", at("10:15"))
  cy = book(dana, red, "cy", at(cys_start))
  Monday { dana, red, blue, ann, bo, cy }
}

// The three houses are all 15 minutes apart, so the jobs can go in any order.
pub fn plan_flexible_monday(cys_start: Str = "12:00") -> Monday {
  monday = plan_monday(cys_start)
  monday.set_travel("ann", "cy", 15)
  monday
}

// It's 08:00, so the clock moves nothing for an hour, and Red has only Ann and Bo.
pub fn plan_early_monday() -> Monday {
  move_clock(-1h)
  monday = plan_monday()
  monday.cancel(monday.cy)
  monday
}

// Both crews start at 09:00, Red at Ann's and Blue at Di's, whose id is returned too.
pub fn begin_with_di() -> (Monday, Text) {
  monday = plan_flexible_monday()
  monday.set_travel("di", "bo", 40)
  monday.set_travel("di", "cy", 30)
  di = book(monday.dana, monday.blue, "di", at("09:00"))
  monday.red.tap_at("09:00", "start", monday.ann)
  monday.blue.tap_at("09:00", "start", di)
  (monday, di)
}

// Blue finishes its only job at 09:45, and Red is still at Ann's.
pub fn free_blue() -> Monday {
  (monday, di) = begin_with_di()
  monday.blue.tap_at("09:45", "finish", di)
  monday
}

// Ann's job runs 40 minutes over, which flags Bo's.
pub fn Monday.overrun(self) {
  @red.tap_at("09:00", "start", @ann)
  @red.tap_at("10:40", "finish", @ann)
}

// Red starts Ann at 09:00, and then the clock jumps this far ahead for ten seconds.
pub fn Monday.start_ann_and_jump(self, by: Duration) {
  @red.tap_at("09:00", "start", @ann)
  move_clock(by)
  wait(10s)
}

pub fn Monday.ids(self) -> List<Text> { [@ann, @bo, @cy] }

pub fn Monday.crew(self, is_red: Bool) -> TestCrew {
  if is_red { @red } else { @blue }
}

// Sets the time between two customers' houses.
pub fn Monday.set_travel(self, from: Str, to: Str, minutes: Int) {
  set_travel(@dana, "{from}'s house", "{to}'s house", minutes)
}

pub fn Monday.try_amend(self, id: Str, change: JobEdit) -> Reply { change.send(@dana, id) }

pub fn Monday.amend(self, id: Str, change: JobEdit) {
  expect @try_amend(id, change).status() == 200
}

pub fn Monday.try_cancel(self, id: Str) -> Reply { @dana.delete("/appointments/{id}") }

pub fn Monday.cancel(self, id: Str) { expect @try_cancel(id).status() == 204 }

pub fn Monday.take_offer(self, id: Str, crew: Str, trade: Str? = none) -> Reply {
  body = json.object().put("crew", crew).opt_text("trade", trade).finish()
  @dana.post("/appointments/{id}/swap", body)
}

pub fn read_monday(dispatcher: TestClient) -> List<RouteView> {
  json.decode<List<RouteView>>(dispatcher.get("/days/2027-03-01").json_at("routes"))
}

// Each customer and their projected start, with a ! if it's flagged.
pub fn summary(route: RouteView) -> Text {
  route.appointments
    .map(stop => {
      "{stop.customer} {clock_of(stop.projected_start)}{if stop.flagged { "!" } else { "" }}"
    })
    .join(", ")
}

// The crew's route as the dispatcher sees it.
pub fn Monday.board(self, crew: TestCrew, date: Str = "2027-03-01") -> Text {
  routes = json.decode<List<RouteView>>(@dana.get("/days/{date}").json_at("routes"))
  summary(routes.first_where(route => route.crew == crew.id) else return "")
}

pub fn Monday.stops(self) -> List<StopView> {
  read_monday(@dana).flat_map(route => route.appointments)
}

pub fn Monday.stop(self, id: Str) -> StopView {
  @stops().first_where(stop => stop.id == id) else panic("it's booked for Monday")
}

// The customers on Monday's board whose `note_rejected` is true.
pub fn Monday.rejected(self) -> List<Text> {
  var rejected = List<Text>()
  board = json.parse(@dana.get("/days/2027-03-01").body)
  for route in board.at("routes").items() {
    for stop in route.at("appointments").items() {
      if stop.at("note_rejected").bool() { rejected.push(stop.at("customer").text()) }
    }
  }

  rejected
}

// The customers whose `note_overdue` is true.
pub fn overdue_on(routes: [RouteView]) -> List<Text> {
  routes
    .flat_map(route => route.appointments)
    .filter(stop => stop.note_overdue)
    .map(stop => stop.customer)
}

pub fn Monday.overdue(self) -> List<Text> { overdue_on(read_monday(@dana)) }
