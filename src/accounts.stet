// Logging in, and the crews' accounts. Nobody signs up: a dispatcher comes from the settings, and
// adds the crews.
import error
import json { Json }
import server/http { Anyone, Created, NoLimit, Reply, Request, Response, SignedIn, Staff }
import server/members
import server/verbs { Verbs }
import ./state { Crew, database }

const max_crews = 200

pub fn add_routes(edit router: http.Router<Text>) {
  router.write("POST /logout", log_out)
  router.read("GET /crews", list_crews)

  // These hash a password, so they get a longer time limit.
  router.with(members.slow, group => {
    group.write("POST /login", log_in)
    group.write("POST /crews", add_crew)
    group.write("PUT /crews/:id/password", set_crew_password)
  })
}

// server/members limits the guesses itself.
fn log_in(_: Anyone<NoLimit>, request: Request) -> Response {
  members.log_in_by_name(request, database)
}

fn log_out(caller: SignedIn<Text>, request: Request) -> Response {
  members.log_out(request, caller, database)
}

data CrewView is Json { id: Text, name: Text }
data CrewList is Json { crews: List<CrewView> }

fn list_crews(_: Staff<Text>, request: Request) -> CrewList {
  database.read(request, state => {
    CrewList {
      crews: state.crews.all().to_list().map(((id, crew)) => CrewView { id, name: crew.name }),
    }
  })
}

data NewCrew is Json { name: Text, password: Text }

fn add_crew(dispatcher: Staff<Text>, request: Request, new: NewCrew) -> Response {
  password = members.hash_password(new.password, database)
  database.write(request, dispatcher, (state, tx) => {
    if state.crews.size() >= max_crews {
      fail error.conflict("there are too many crews", code: "too_many_crews")
    }

    member = members.add_account(edit tx, new.name, password, database)
    state.crews.insert(member.id, Crew { name: member.name })
    Created(CrewView { id: member.id, name: member.name }).respond()
  })
}

data NewPassword is Json { password: Text }

// This also signs the crew out, as is needed when a phone is lost or someone leaves.
fn set_crew_password(
  dispatcher: Staff<Text>,
  request: Request,
  id: Str,
  new: NewPassword,
) -> Response {
  password = members.hash_password(new.password, database)
  database.write(request, dispatcher, (state, tx) => {
    _ = error.found(state.crews.get(id))
    members.set_password(edit tx, id, password, members.as_staff(dispatcher), database)
    http.empty(204)
  })
}
