// Notes that have been owed for five minutes. The mark in these tests is `note_overdue`.
import server/scenarios { checkpoint, move_clock, set_peer, start, wait }
import /src/samples { at }
import ./helpers/inboxes { notes_to }
import ./helpers/mondays {
  Monday, book, booking, overdue_on, plan_early_monday, plan_flexible_monday,
}
import ./helpers/relays { PlayedRelay, Relay, RelayStep, plan_with_played_relay, set_relay }
import ./helpers/screens { Screen, watch_monday }
import ./helpers/service { health, server_time, wait_until, with_server }
import ./helpers/steps { Edit, Who }

with scenarios

test "a note is overdue five minutes after it was first owed, and the screen is told" {
  with_server(() => {
    monday = plan_early_monday()
    since = checkpoint()
    set_peer("smtp", :down)
    monday.set_travel("ann", "bo", 40)
    wait_until("08:03")
    monday.set_travel("ann", "bo", 41)
    start([])

    var screen = watch_monday(monday.dana)
    tuesday = monday.dana.stream("/days/2027-03-02/events")
    wait_until("08:04")
    wait(50s)
    expect screen.look() == 0 and monday.overdue() == []
    wait_until("08:05")
    expect screen.look() == 1 and overdue_on(screen.routes) == ["bo"]
    expect screen.routes == [monday.red.own_day()] and tuesday.read_for(1s).size == 1

    set_peer("smtp", :ok)
    wait(2m)
    expect notes_to(since, "bo") == ["10:41"]
    expect screen.look() == 1 and overdue_on(screen.routes) == []
  })
}

test "a note that the relay defers, or won't take from us, is overdue until it's accepted" {
  (step, answer): (RelayStep, Str) = each(
    (:recipient, "451 4.3.0 later"),
    (:recipient, "530 5.7.0 log in"),
    (:sender, "550 5.7.1 no"),
  )
  with_server(() => {
    monday = plan_with_played_relay()
    monday.set_travel("ann", "bo", 20)
    while checkpoint().at < at("08:06").ms() {
      expect PlayedRelay { step, answer }.answer_try(2m) is not none
    }

    expect monday.rejected() == [] and monday.overdue() == ["bo"]
    expect PlayedRelay {}.answer_try(2m) is some(heard) and heard.contains("expected at 10:20")
    expect PlayedRelay {}.answer_try(2m) is none
    expect monday.rejected() == [] and monday.overdue() == []
  })
}

// The relay is down, and Bo has been owed a note since 08:00.
fn owe_bo_a_note() -> Monday {
  monday = plan_early_monday()
  set_peer("smtp", :down)
  monday.set_travel("ann", "bo", 20)
  monday
}

test "every reply with a route shows an overdue note, until the job begins" {
  with_server(() => {
    monday = owe_bo_a_note()
    wait(6m)
    (red, mark) = (monday.red, "appointments.1.note_overdue")
    booked = monday.dana.post("/appointments", booking(red.id, "bo", at("14:00")))
    expect booked.json_at("route.{mark}") == "true"
    expect monday.try_amend(monday.bo, :nothing).json_at("route.{mark}") == "true"

    _ = book(monday.dana, monday.blue, "ann", at("09:00"))
    expect monday.take_offer(monday.bo, monday.blue.id).json_at("routes.1.{mark}") == "true"
    expect monday.try_amend(monday.bo, :crew(red)).json_at("route.{mark}") == "true"
    for action in ["start", "start", "finish"] {
      expect red.tap(action, monday.ann).json_at(mark) == "true"
    }

    expect red.tap("start", monday.bo).json_at(mark) == "false"
  })
}

test "an overdue note goes with its job to another day, and ends with that day" {
  with_server(() => {
    monday = owe_bo_a_note()
    wait(6m)
    mark = "route.appointments.0.note_overdue"
    moved = monday.try_amend(monday.bo, :start(at("10:00") + 24h))
    expect moved.json_at(mark) == "true"

    // The next day's note is a new one.
    wait(48h, jumps: 4)
    expect monday.dana.get("/days/2027-03-02").json_at("routes.0.appointments.0.note_overdue")
      == "false"
    expect monday.try_amend(monday.bo, :start(at("10:00") + 72h)).json_at(mark) == "false"
  })
}

test "a note is shown as overdue even if nothing can be saved" {
  with_server(() => {
    monday = owe_bo_a_note()
    var screen = watch_monday(monday.dana)
    scenarios.set_disk_fault(:full)
    wait(6m)
    expect screen.look() == 1 and overdue_on(screen.routes) == ["bo"]
  })
}

test "a full disk holds a note up, though the relay is back and the route is up to date" {
  with_server(() => {
    monday = owe_bo_a_note()
    wait_until("08:01")
    since = checkpoint()
    scenarios.set_disk_fault(:full)
    set_peer("smtp", :ok)
    wait_until("08:31")
    expect notes_to(since, "bo") == [] and monday.overdue() == ["bo"]
    expect not monday.red.own_day().out_of_date and health() == 200

    scenarios.set_disk_fault(:ok)
    wait(at("08:37") - 5s - server_time())
    expect notes_to(since, "bo") == ["10:20"] and monday.overdue() == []
  })
}

test "a note that's first owed while the clock is fast is still overdue five minutes later" {
  with_server(() => {
    monday = plan_early_monday()
    set_peer("smtp", :down)
    monday.start_ann_and_jump(2h)
    move_clock(-2h)
    wait_until("09:04")
    expect monday.overdue() == []
    wait_until("09:06")
    expect monday.overdue() == ["bo"]
  })
}

test "an answer ends the minutes for a newer estimate, unless it's for an old address" {
  is_readdressed = each(false, true)
  with_server(() => {
    monday = owe_bo_a_note()
    wait(6m)

    // The relay has the note, and has yet to say so.
    since = checkpoint()
    set_peer("smtp", :slow(80s))
    wait(70s)
    monday.set_travel("ann", "bo", 25)
    if is_readdressed { monday.amend(monday.bo, :mailbox("bob")) }
    set_peer("smtp", :status(451))
    wait(2m)
    expect notes_to(since, "bo") == ["10:20"] and monday.overdue().has("bo") == is_readdressed
    wait(5m)
    expect monday.overdue() == ["bo"]
  })
}

type Doubles = Int where 1 <= it <= 3

// The test keeps its own record of how long each customer has had news that the relay hasn't
// answered. The relay is down, except when a turn ends with an `answer`.
test "the screen shows just the customers who have been owed a note for five minutes" (
  turns: [(Who, Edit?, Doubles, Relay?); 8],
) {
  set_time_limit(5m)
  with_server(() => {
    move_clock(-2h)
    monday = plan_flexible_monday()
    ids = monday.ids()
    var owed_for: [Duration?; 3] = [none, none, none]
    var screen = Screen(monday.dana)
    for (who, change, doubles, answer) in turns {
      set_relay(:down)
      before = ids.map(id => monday.stop(id))
      if change is some(made) {
        made.carry_out(monday, who)
      } else {
        start([])
        screen = Screen(monday.dana)
      }

      screen.look()
      wait(doubles * 2m)
      for place, was in before {
        now = monday.stop(was.id)
        has_news = now.projected_start != was.projected_start
          or (now.planned_start != was.planned_start and now.projected_start != now.planned_start)
        if has_news or owed_for[place] is not none {
          owed_for[place] = (owed_for[place] else 0m) + doubles * 2m
        }
      }

      if answer is some(relay) and relay is not :down {
        set_relay(relay)
        wait(2m)
        owed_for = [none, none, none]
      }

      screen.look()
      shown = screen.routes.flat_map(route => route.appointments)
      for place, id in ids {
        expect shown.any(stop => stop.id == id and stop.note_overdue)
          == ((owed_for[place] else 0m) >= 5m)
      }
    }
  })
}
