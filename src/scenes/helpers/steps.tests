// The parts that generated tests make their steps from. A test has its own type of step if it draws
// its own mix of them. In any step, a Bool chooses red or blue.
import server/scenarios { TestClient }
import /src/samples { at }
import /src/views { StopView }
import ./mondays { Monday, set_travel }

pub type Minutes = Int where 0 <= it <= 90
pub type Pause = Int where 1 <= it <= 45
pub type Quarters = Int where 0 <= it <= 8

pub const customers: List<Text> = ["ann", "bo", "cy", "di"]

// These are positions in `customers`. The first three have a job on every Monday.
pub type Who = Int where 0 <= it <= 2
pub type House = Int where 0 <= it <= 3

// A position among the jobs that there are to choose from.
pub type Job = Int where 0 <= it <= 3

// Returns the id of one of the waiting jobs, if there are any.
pub fn pick_waiting(stops: [StopView], job: Job) -> Text? {
  waiting = stops.filter(stop => stop.status is :waiting)
  if waiting.is_empty() { none } else { waiting[job % waiting.size].id }
}

// What a dispatcher can do to a job, or to the travel from its house.
pub type Edit = replan(Quarters) | widen(Quarters) | reassign(Bool) | rename | set_travel(Quarters)

pub fn Edit.carry_out(self, monday: Monday, who: Who) {
  id = copy monday.ids()[who]
  match self {
    :replan(quarters) => monday.amend(id, :start(at("09:00") + quarters * 15m))
    :widen(quarters) =>
      monday.amend(id, :window(at("09:00"), monday.stop(id).planned_start + quarters * 15m))
    :reassign(to_red) => monday.amend(id, :crew(monday.crew(to_red)))
    :rename => monday.amend(id, :customer("Someone else"))
    :set_travel(quarters) =>
      monday.set_travel(customers[who], customers[(who + 1) % 3], quarters * 15)
  }
}

// A test's own record of the travel times, in both directions.
pub data Roads { minutes: Map<(Text, Text), Int> = Map() }

pub fn Roads.set(edit self, dispatcher: TestClient, from: House, to: House, minutes: Int) {
  (here, there) = ("{customers[from]}'s house", "{customers[to]}'s house")
  set_travel(dispatcher, here, there, minutes)
  @minutes[(here, there)] = minutes
  @minutes[(there, here)] = minutes
}
