// Looking at a job's offers, and taking one.
import json
import tasks
import server/scenarios { Reply, becomes_true, checkpoint, kill, move_clock, set_peer, start, wait }
import /src/samples { at, clock_of }
import /src/swaps { Offer }
import /src/travel_times { Journey }
import /src/views { RouteView }
import ./helpers/crews { TestCrew, add_crew }
import ./helpers/inboxes { is_nobody_mailed, last_note_apologizes, notes_to }
import ./helpers/mondays {
  Monday, book, booking, plan_early_monday, plan_monday, read_monday, summary,
}
import ./helpers/relays { reject_mail_to }
import ./helpers/screens { refuses, watch_monday }
import ./helpers/service { credentials, is_refused, wait_until, with_server }

with scenarios

// Monday's other crews and customers. Blue has Di and Ed, Green has Flo, and Gold has nothing.
type BusyMonday { monday: Monday, green: TestCrew, gold: TestCrew, di: Text, ed: Text, flo: Text }

// It's 09:40, and Red has only just started at Ann's. Every house is 15 minutes from every other,
// except that nobody has entered the `unknown` pairs.
fn start_ann_late(eds_start: Str = "11:00", unknown: [(Str, Str)] = []) -> BusyMonday {
  move_clock(-1h)
  monday = plan_monday()
  dana = monday.dana
  (green, gold) = (add_crew(dana, "green"), add_crew(dana, "gold"))
  names: [Str] = ["ann", "bo", "cy", "di", "ed", "flo"]
  for place, from in names {
    for to in names[place + 1..] {
      if not unknown.has((from, to)) { monday.set_travel(from, to, 15) }
    }
  }

  di = book(dana, monday.blue, "di", at("09:00"))
  ed = book(dana, monday.blue, "ed", at(eds_start))
  flo = book(dana, green, "flo", at("09:00"))
  monday.blue.tap_at("09:00", "start", di)
  green.tap_at("09:00", "start", flo)
  monday.red.tap_at("09:40", "start", monday.ann)
  wait(5s)  // The notes are sent in this time.
  expect monday.board(monday.red) == "ann 09:40!, bo 10:55!, cy 12:10"
  BusyMonday { monday, green, gold, di, ed, flo }
}

fn Monday.look(self, id: Str) -> Reply { @dana.get("/appointments/{id}/offers") }

// As in "blue for ed 10:15, cy 12:15, +5", which ends with the shifts and the delay.
fn Monday.in_words(self, offer: Offer) -> Text {
  crews = json.parse(@dana.get("/crews").body)
  var words = ""
  for crew in crews.at("crews").items() {
    if crew.at("id").text() == offer.crew { words.add(crew.at("name").text()) }
  }

  if offer.trade is some(id) { words.add(" for {@stop(id).customer}") }
  words.add(" {clock_of(offer.projected_start)}")
  for shift in offer.shifts {
    words.add(", {@stop(shift.id).customer} {clock_of(shift.projected_start)}")
  }

  "{words}, +{offer.delay_minutes}"
}

fn Monday.offers(self, id: Str) -> List<Text> {
  json.decode<List<Offer>>(@look(id).json_at("offers")).map(offer => @in_words(offer))
}

// Each is in words, and then has its missing journeys, as in "ann's house to cy's house".
fn Monday.maybes(self, id: Str) -> List<Text> {
  reply = @look(id)
  List.filled_by(reply.int_at("maybes.size"), place => {
    offer = json.decode<Offer>(reply.json_at("maybes.{place}"))
    missing = json.decode<List<Journey>>(reply.json_at("maybes.{place}.missing"))
    "{@in_words(offer)}: {missing.map(pair => "{pair.from} to {pair.to}").join(", ")}"
  })
}

const bo_to_green: Str = "green 10:15, cy 12:00, +0"

const bo_to_blue: Str = "blue 10:15, cy 12:00, ed 11:30, +30"

const bo_for_ed: Str = "blue for ed 10:15, cy 12:15, +5"

test "a flagged job's offers are its safe moves and then its trades, and looking changes nothing" {
  with_server(() => {
    monday = start_ann_late().monday
    var screen = watch_monday(monday.dana)
    since = checkpoint()
    expect monday.offers(monday.bo) == [bo_to_green, bo_to_blue, bo_for_ed]
    expect monday.maybes(monday.bo) == []
    expect screen.look() == 0 and screen.routes == read_monday(monday.dana)
    expect since.outgoing_calls("MAIL").is_empty()
  })
}

test "offers and maybes are sent with the fields that the README lists" {
  with_server(() => {
    BusyMonday { monday, green, ed, .. } = start_ann_late(unknown: [("bo", "flo")])
    expected = """
      \{"offers":[
      \{"crew":"{monday.blue.id}","trade":null,"projected_start":"2027-03-01T10:15:00.000Z",
      "shifts":[\{"id":"{monday.cy}","projected_start":"2027-03-01T12:00:00.000Z"},
      \{"id":"{ed}","projected_start":"2027-03-01T11:30:00.000Z"}],"delay_minutes":30},
      \{"crew":"{monday.blue.id}","trade":"{ed}","projected_start":"2027-03-01T10:15:00.000Z",
      "shifts":[\{"id":"{monday.cy}","projected_start":"2027-03-01T12:15:00.000Z"}],
      "delay_minutes":5}],
      "maybes":[
      \{"crew":"{green.id}","trade":null,"projected_start":"2027-03-01T10:15:00.000Z",
      "shifts":[\{"id":"{monday.cy}","projected_start":"2027-03-01T12:00:00.000Z"}],
      "delay_minutes":0,"missing":[\{"from":"flo's house","to":"bo's house"}]}]}
      """
    expect monday.look(monday.bo).body == expected.replace("\n", "")
  })
}

test "a move that would flag the other crew's customer isn't on offer, but an edit can make it" {
  with_server(() => {
    monday = start_ann_late().monday
    monday.set_travel("bo", "ed", 16)
    expect monday.offers(monday.bo) == [bo_to_green, bo_for_ed]
    expect refuses(
      monday.dana,
      409,
      "not_on_offer",
      () => monday.take_offer(monday.bo, monday.blue.id),
    )

    monday.amend(monday.bo, :crew(monday.blue))
    expect monday.board(monday.blue) == "di 09:00, bo 10:15, ed 11:31!"
  })
}

test "a swap that needs a travel time is a maybe until that's entered" {
  with_server(() => {
    BusyMonday { monday, green, .. } = start_ann_late(unknown: [("ann", "cy"), ("bo", "flo")])
    expect monday.offers(monday.bo) == [bo_for_ed]
    expect monday.maybes(monday.bo) == [
      "{bo_to_green}: ann's house to cy's house, flo's house to bo's house",
      "{bo_to_blue}: ann's house to cy's house",
    ]

    refusal = monday.take_offer(monday.bo, green.id)
    expect is_refused(refusal, 409, "unknown_travel")
    expect refusal.text_at("from") == "ann's house" and refusal.text_at("to") == "cy's house"

    // Now it's only the other crew that lacks a time.
    monday.set_travel("ann", "cy", 15)
    expect refuses(monday.dana, 409, "unknown_travel", () => monday.take_offer(monday.bo, green.id))

    monday.set_travel("flo", "bo", 46)
    expect monday.offers(monday.bo) == [bo_to_blue, bo_for_ed] and monday.maybes(monday.bo) == []
  })
}

test "a maybe lists a pair once, even if the crew would go there and back" {
  with_server(() => {
    BusyMonday { monday, green, .. } = start_ann_late(unknown: [("bo", "flo")])
    _ = book(monday.dana, green, "flo", at("15:00"))
    expect monday.maybes(monday.bo)[0] == "{bo_to_green}: flo's house to bo's house"
  })
}

test "an offer leaves a free crew time to get there" {
  with_server(() => {
    BusyMonday { monday, green, di, flo, .. } = start_ann_late()
    monday.blue.tap_at("10:00", "finish", di)
    green.tap_at("10:00", "finish", flo)
    wait_until("10:30")
    expect monday.offers(monday.bo)
      == ["green 10:45, cy 12:00, +0", "blue for ed 10:45, cy 12:15, +5"]
    wait_until("10:31")
    expect monday.offers(monday.bo) == []
    expect refuses(monday.dana, 409, "not_on_offer", () => monday.take_offer(monday.bo, green.id))
  })
}

test "a job that isn't flagged has offers too, which may leave another one flagged" {
  with_server(() => {
    monday = start_ann_late().monday
    expect monday.offers(monday.cy) == ["green 12:00, +0", "blue 12:15, +0"]
  })
}

test "a trade that would make a flagged customer later isn't offered" {
  with_server(() => {
    monday = start_ann_late(eds_start: "09:15").monday
    expect monday.board(monday.blue) == "di 09:00, ed 10:15!"
    expect monday.offers(monday.bo) == [bo_to_green]
  })
}

test "only a dispatcher looks at offers, and only for a job that's waiting" {
  with_server(() => {
    monday = start_ann_late().monday
    expect monday.red.phone.get("/appointments/{monday.bo}/offers").status() == 403
    expect is_refused(monday.look(monday.ann), 409, "already_started")
    expect monday.look("nothing").status() == 404
  })
}

test "a crew whose jobs were all canceled isn't offered, and a day that's over has no offers" {
  with_server(() => {
    BusyMonday { monday, gold, .. } = start_ann_late()
    canceled = book(monday.dana, gold, "flo", at("15:00"))
    monday.cancel(canceled)
    expect monday.offers(monday.bo) == [bo_to_green, bo_to_blue, bo_for_ed]
    wait(24h, jumps: 2)
    expect monday.offers(monday.bo) == []
  })
}

test "the first 20 offers are listed, with ties by the crew's name, and any other can be taken" {
  with_server(() => {
    monday = start_ann_late().monday
    hal = book(monday.dana, monday.red, "hal", at("09:00") + 24h)

    // The last is added first, so that the order of their ids doesn't help.
    var crews = List<Text>()
    for number in reverse 1..26 {
      crew = monday.dana.post("/crews", credentials("c{number.zero_pad(2)}")).text_at("id")
      expect monday.dana.post("/appointments", booking(crew, "hal", at("14:00") + 24h)).status()
        == 201
      crews.insert(0, crew)
    }

    expect monday.offers(hal) == List.filled_by(20, place => "c{(place + 1).zero_pad(2)} 09:00, +0")
    taken =
      monday.dana.post("/appointments/{hal}/swap", json.object().put("crew", crews[24]).finish())
    expect routes_in(taken) == ["", "hal 09:00, hal 14:00"]
    expect taken.text_at("routes.1.crew") == crews[24]
  })
}

fn routes_in(reply: Reply) -> List<Text> {
  expect reply.status() == 200
  json.decode<List<RouteView>>(reply.json_at("routes")).map(route => summary(route))
}

const traded: List<Text> = ["ann 09:40!, ed 11:00, cy 12:15", "di 09:00, bo 10:15"]

test "a trade is one edit, and customers are mailed only of how it ends up" {
  with_server(() => {
    BusyMonday { monday, ed, .. } = start_ann_late()
    var screen = watch_monday(monday.dana)
    since = checkpoint()
    expect routes_in(monday.take_offer(monday.bo, monday.blue.id, ed)) == traded
    expect screen.look() == 1 and screen.shown() == traded + ["flo 09:00"]
    expect notes_to(since, "bo") == ["10:15"] and notes_to(since, "cy") == ["12:15"]
    expect since.outgoing_calls("MAIL").size == 2

    expect refuses(
      monday.dana,
      409,
      "not_on_offer",
      () => monday.take_offer(monday.bo, monday.blue.id, ed),
    )
    kill()
    start([])
    expect read_monday(monday.dana) == screen.routes
  })
}

test "a swap gets the first refusal that applies" {
  with_server(() => {
    BusyMonday { monday, green, gold, di, ed, .. } = start_ann_late()
    Monday { red, blue, ann, bo, cy, .. } = monday
    body = json.object().put("crew", green.id).finish()
    expect red.phone.post("/appointments/{bo}/swap", body).status() == 403

    tomorrow = book(monday.dana, blue, "ed", at("11:00") + 24h)
    cases: List<(Str, Str, Str?, Int, Str)> = [
      ("nothing", "nobody", di, 404, "not_found"),
      (bo, blue.id, "nothing", 404, "not_found"),
      (ann, "nobody", "nothing", 404, "not_found"),
      (bo, blue.id, di, 409, "already_started"),
      (bo, "nobody", di, 409, "already_started"),
      (ann, "nobody", none, 409, "already_started"),
      (bo, "nobody", none, 400, "unknown_crew"),
      (bo, "nobody", ed, 400, "unknown_crew"),
      (bo, gold.id, none, 409, "not_on_offer"),
      (bo, red.id, none, 409, "not_on_offer"),
      (bo, red.id, cy, 409, "not_on_offer"),
      (bo, green.id, ed, 409, "not_on_offer"),
      (bo, blue.id, bo, 409, "not_on_offer"),
      (bo, blue.id, tomorrow, 409, "not_on_offer"),
    ]

    for (id, crew, trade, status, code) in cases {
      expect refuses(monday.dana, status, code, () => monday.take_offer(id, crew, trade))
    }
  })
}

test "a trade sends a crew afresh only if its next address ends up different" {
  (house, blues_day) = each(("ed", "di 09:00, bo 10:15"), ("bo", "di 09:00, bo 10:25"))
  with_server(() => {
    BusyMonday { monday, di, ed, .. } = start_ann_late()
    monday.amend(monday.bo, :house(house))

    // Blue sets off for Ed's house as it finishes.
    monday.blue.tap_at("10:00", "finish", di)
    wait_until("10:10")
    expect routes_in(monday.take_offer(monday.bo, monday.blue.id, ed))[1] == blues_day
  })
}

// It's 08:00, and Red has Ann and Bo. Their houses, Di's and Ed's are all 15 minutes apart.
fn plan_with_four_houses() -> Monday {
  monday = plan_early_monday()
  for (from, to) in [("ann", "di"), ("ann", "ed"), ("bo", "di"), ("bo", "ed"), ("di", "ed")] {
    monday.set_travel(from, to, 15)
  }

  monday
}

test "an offer allows no travel to a crew's first job" {
  with_server(() => {
    monday = plan_with_four_houses()
    _ = book(monday.dana, monday.blue, "di", at("15:00"))
    monday.red.tap_at("09:00", "start", monday.ann)
    wait_until("10:45")
    expect monday.offers(monday.bo) == ["blue 10:45, +0", "blue for di 10:45, +0"]
    wait_until("10:46")
    expect monday.offers(monday.bo) == []
  })
}

test "an offer assumes that an overrunning crew finishes this minute" {
  with_server(() => {
    monday = plan_with_four_houses()
    monday.blue.tap_at("09:00", "start", book(monday.dana, monday.blue, "di", at("09:00")))
    monday.red.tap_at("09:40", "start", monday.ann)
    wait_until("10:30")
    expect monday.offers(monday.bo) == ["blue 10:45, +0"]

    since = checkpoint()
    expect routes_in(monday.take_offer(monday.bo, monday.blue.id))[1] == "di 09:00, bo 10:45"
    expect notes_to(since, "bo") == ["10:45"] and not last_note_apologizes(since, "bo")
    wait_until("10:31")
    expect monday.board(monday.blue) == "di 09:00, bo 10:46!"
    expect notes_to(since, "bo") == ["10:45", "10:46"] and last_note_apologizes(since, "bo")
  })
}

test "a trade is judged with the job's present crew, even if it has moved since it was offered" {
  with_server(() => {
    monday = plan_with_four_houses()
    green = add_crew(monday.dana, "green")
    ed = book(monday.dana, monday.blue, "ed", at("11:00"))
    _ = book(monday.dana, green, "di", at("09:00"))
    expect monday.offers(monday.bo).has("blue for ed 10:15, +0")

    since = checkpoint()
    expect monday.take_offer(monday.bo, green.id).status() == 200
    expect monday.take_offer(monday.bo, monday.blue.id, ed).status() == 200
    expect monday.red_and_blue() == ["ann 09:00", "bo 10:15"]
    expect monday.board(green) == "di 09:00, ed 11:00" and is_nobody_mailed(since)
  })
}

test "a rejection stays with its job in a trade, whichever way that goes" {
  is_traded_back = each(false, true)
  with_server(() => {
    reject_mail_to("bo")
    BusyMonday { monday, ed, .. } = start_ann_late()
    set_peer("smtp", :down)
    (reply, mark): (Reply, Str) = if is_traded_back {
      (monday.take_offer(ed, monday.red.id, monday.bo), "routes.0.appointments.1.note_rejected")
    } else {
      (monday.take_offer(monday.bo, monday.blue.id, ed), "routes.1.appointments.1.note_rejected")
    }

    expect reply.json_at(mark) == "true" and monday.rejected() == ["bo"]
  })
}

fn Monday.red_and_blue(self) -> List<Text> { [@board(@red), @board(@blue)] }

test "whatever fails, a trade moves both jobs or neither, and its customers hear of it" {
  set_time_limit(5m)
  with_server(() => {
    BusyMonday { monday, ed, .. } = start_ann_late()
    since = checkpoint()
    taken = simulate(() => {
      reply = monday.take_offer(monday.bo, monday.blue.id, ed)
      wait(1s)  // The notes are sent in this time.
      reply
    })

    // A request whose connection is cut may still be saved, so this reads both routes at once.
    wait(5s)
    routes = read_monday(monday.dana)
    names = routes.map(route => route.appointments.map(stop => stop.customer).join(" "))
    if names == ["ann ed cy", "di bo", "flo"] {
      expect becomes_true(10m, () => notes_to(since, "bo").last() == "10:15")
      expect becomes_true(10m, () => notes_to(since, "cy").last() == "12:15")
    } else {
      expect names == ["ann bo cy", "di ed", "flo"] and taken.end is not :status(200)
      expect since.outgoing_calls("MAIL").is_empty()
    }

    expect notes_to(since, "ed") == []
  })
}

test "of two offers that are safe only by themselves, one is taken" {
  with_server(() => {
    BusyMonday { monday, green, ed, .. } = start_ann_late()
    monday.amend(ed, :start(at("10:30")))
    (first, second) = simulate(only: [], () => {
      tasks.all(() => monday.take_offer(monday.bo, green.id), () => monday.take_offer(ed, green.id))
    })

    outcome = (first.status(), second.status(), monday.board(green))
    expect outcome == (200, 409, "flo 09:00, bo 10:15")
      or outcome == (409, 200, "flo 09:00, ed 10:30")
  })
}

test "if a job is traded as its crew starts it, only one of those happens" {
  with_server(() => {
    BusyMonday { monday, di, ed, .. } = start_ann_late()
    monday.blue.tap_at("09:41", "finish", di)
    (started, taken) = simulate(only: [], () => {
      tasks.all(
        () => monday.blue.tap("start", ed),
        () => monday.take_offer(monday.bo, monday.blue.id, ed),
      )
    })

    outcome = (started.status(), taken.status(), monday.red_and_blue())
    expect outcome == (404, 200, traded)
      or outcome == (200, 409, ["ann 09:40!, bo 10:55!, cy 12:10", "di 09:00, ed 11:00"])
  })
}
