// The dispatcher's view of every crew's day.
import json { Json }
import time { Date }
import server/http { Request, Staff }
import server/verbs { Verbs }
import ./state { database }
import ./views { RouteView, route_view }

pub fn add_routes(edit router: http.Router<Text>) { router.read("GET /days/:date", show_day) }

data Board is Json { routes: List<RouteView> }

fn show_day(_: Staff<Text>, request: Request, date: Date) -> Board {
  database.read(request, state => {
    Board {
      routes: state.days.all().under(date).to_list().map(((key, day)) => route_view(key, day)),
    }
  })
}
