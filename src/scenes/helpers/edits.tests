// The edits that a dispatcher makes to a job, in plain tests and generated ones alike.
import json
import server/scenarios { Reply, TestClient }
import ./crews { TestCrew }

pub type JobEdit =
  | crew(TestCrew)  // This reassigns it, safe or not, unlike taking an offer.
  | start(Moment)   // It gets a window of half an hour from then.
  | window(Moment, Moment)
  | house(Text)    // as in "bo", for "bo's house"
  | mailbox(Text)  // as in "bo", for "bo@example.com"
  | customer(Text)
  | nothing  // This still saves the route.
  | body(Text)

pub fn JobEdit.send(self, dispatcher: TestClient, id: Str) -> Reply {
  dispatcher.patch("/appointments/{id}", @to_json())
}

fn JobEdit.to_json(self) -> Text {
  fields = match self {
    :crew(crew) => json.object().put("crew", crew.id)
    :start(opens) => json.object()
      .put("planned_start", opens)
      .object("window", json.object().put("opens", opens).put("closes", opens + 30m))
    :window(opens, closes) =>
      json.object().object("window", json.object().put("opens", opens).put("closes", closes))
    :house(owner) => json.object().put("address", "{owner}'s house")
    :mailbox(name) => json.object().put("email", "{name}@example.com")
    :customer(name) => json.object().put("customer", name)
    :nothing => json.object()
    :body(text) => return text
  }

  fields.finish()
}
