// Notes that an outage, a slow relay or a crash holds up.
import server/scenarios { Checkpoint, becomes_true, checkpoint, kill, set_peer, start, wait }
import /src/samples { at, clock_of }
import ./helpers/crews { route_in }
import ./helpers/inboxes { last_note_apologizes, notes_to, time_in }
import ./helpers/mondays { Monday, book, plan_early_monday, plan_monday, read_monday }
import ./helpers/relays { set_relay }
import ./helpers/service { wait_until, with_server }
import ./helpers/steps { Minutes, Pause }

with scenarios

test "after an outage, a customer is sent only the latest estimate, and only if it's still of use" {
  with_server(() => {
    monday = plan_monday()
    monday.red.tap_at("09:00", "start", monday.ann)
    set_peer("smtp", :down)
    for minutes in [70, 80, 90] { monday.set_travel("ann", "bo", minutes) }

    monday.cancel(monday.cy)

    wait(2m)
    since = checkpoint()
    set_peer("smtp", :ok)
    wait(2m)
    expect notes_to(since, "bo") == ["11:30"] and notes_to(since, "cy") == []
  })
}

// Red is still at Ann's, and the relay has been down since before Bo's first note was due.
fn hold_up_notes_until(clock: Str) {
  monday = plan_monday()
  monday.red.tap_at("09:00", "start", monday.ann)
  set_peer("smtp", :down)
  wait_until(clock)
}

test "a note that an outage held up has the start that's expected when it's sent" {
  with_server(() => {
    hold_up_notes_until("10:35")
    wait_until("13:00")
    since = checkpoint()
    set_peer("smtp", :ok)
    wait(10m)

    // The header is like "Mon, 01 Mar 2027 13:00:30 +0000", and Bo is 15 minutes from Ann's.
    sent_at = at(since.outgoing_calls("MAIL bo@example.com")[0].header("date")[17..22])
    expect notes_to(since, "bo") == [clock_of(sent_at + 15m)]
  })
}

test "a note that a crash held up has the start that's expected after the restart" {
  with_server(() => {
    hold_up_notes_until("10:16")
    kill()
    wait_until("13:00")
    since = checkpoint()
    set_peer("smtp", :ok)
    start([])
    expect notes_to(since, "bo") == ["13:15"]
  })
}

test "a note outlasts an outage of several days" {
  with_server(() => {
    monday = plan_monday()
    next_week = at("09:00") + 7 * 24h
    _ = book(monday.dana, monday.blue, "ann", next_week)
    set_peer("smtp", :down)
    _ = book(monday.dana, monday.blue, "bo", next_week + 1h)
    wait(4 * 24h)

    since = checkpoint()
    set_peer("smtp", :ok)
    wait(5m)
    expect notes_to(since, "bo") == ["10:15"]
  })
}

test "a start that moves while its note is being sent gets another" {
  with_server(() => {
    since = checkpoint()
    monday = plan_monday()
    set_peer("smtp", :slow(3s))
    monday.set_travel("ann", "bo", 20)
    wait(1s)
    monday.set_travel("ann", "bo", 25)
    wait(1m)
    expect notes_to(since, "bo") == ["10:20", "10:25"]
  })
}

test "a customer who's rescheduled while their note is being sent gets another" {
  with_server(() => {
    monday = plan_early_monday()
    since = checkpoint()
    set_peer("smtp", :slow(3s))
    monday.set_travel("ann", "bo", 20)
    wait(1s)
    monday.amend(monday.bo, :start(at("09:30")))
    wait(1m)
    expect notes_to(since, "bo") == ["10:20", "10:20"] and last_note_apologizes(since, "bo")
  })
}

test "whatever fails, an acknowledged tap is kept and the customer hears of the push" {
  set_time_limit(5m)
  with_server(() => {
    since = checkpoint()
    monday = plan_monday()
    monday.set_travel("ann", "bo", 80)
    expect notes_to(since, "bo") == ["11:20"]
    monday.red.tap_at("09:01", "start", monday.ann)
    expect notes_to(since, "bo") == ["11:20", "11:21"]

    finished = simulate(() => {
      reply = monday.red.tap("finish", monday.ann)
      wait(1s)  // The note is sent in this time.
      reply
    })

    if finished.end is :status(200) {
      expect monday.red.own_day().appointments[0].status is :finished
    }

    // A crew that got no answer taps again.
    retried = monday.red.tap("finish", monday.ann)
    route = route_in(retried)
    expected = (route.appointments[0].finished_at else panic("it was tapped")) + 80m
    expect route.appointments[1].projected_start == expected
    expect becomes_true(20m, () => notes_to(since, "bo").last() == clock_of(expected))
  })
}

test "whatever fails, an older estimate never arrives after a newer one" {
  set_time_limit(5m)
  with_server(() => {
    since = checkpoint()
    monday = plan_monday()
    monday.red.tap_at("09:00", "start", monday.ann)

    // A request whose connection is cut may be saved after the next one. In either order, these two
    // only ever make Bo's start later.
    simulate(() => {
      _ = monday.dana.put("/travel", `{"from":"ann's house","to":"bo's house","minutes":20}`)
      _ = monday.try_amend(monday.bo, :body(`{"planned_start":"2027-03-01T10:25:00Z"}`))
      wait(1s)  // The notes are sent in this time.
    })

    monday.set_travel("ann", "bo", 30)
    wait(20m)
    notes = notes_to(since, "bo")
    expect notes.is_sorted() and notes.last() == "10:30"
  })
}

// What can move a start, or hold up its note.
type Upset = relay_down | relay_up | crash(Minutes) | tap | set_travel(Minutes)

// Each note since the checkpoint has to give the start that one of these boards shows.
fn expect_notes_from(since: Checkpoint, boards: [Text]) {
  for customer in ["ann", "bo", "cy"] {
    for note in since.outgoing_calls("MAIL {customer}@example.com") {
      expect boards.any(board => board.contains("{customer} {time_in(note)}"))
    }
  }
}

// The board moves at most once while this runs, so a note may be from before or after that.
fn Monday.watch_notes(self, action: fn()) {
  (since, before) = (checkpoint(), @board(@red))
  action()
  wait(100ms)  // for a note that's already on its way
  expect_notes_from(since, [before, @board(@red)])
}

test "whatever holds a note up, it has the start that the board shows" (day: [(Pause, Upset); 8]) {
  set_time_limit(5m)
  with_server(() => {
    monday = plan_monday()
    morning = checkpoint()
    wait_until("09:00")
    set_relay(:down)
    for (pause, upset) in day {
      for _ in 0..pause { monday.watch_notes(() => wait(1m - 100ms)) }
      match upset {
        :relay_down => set_relay(:down)
        :relay_up => set_relay(:accepting)
        :tap => monday.watch_notes(() => monday.red.tap_next())
        :set_travel(minutes) => monday.watch_notes(() => monday.set_travel("ann", "bo", minutes))
        :crash(minutes) => {
          kill()
          wait(minutes * 1m)
          since = checkpoint()
          set_relay(:accepting)
          start([])
          wait(2s)
          expect_notes_from(since, [monday.board(monday.red)])
        }
      }
    }

    // The service knows what it has told each customer, so a last edit leaves them all right.
    set_relay(:accepting)
    for _ in 0..5 { monday.watch_notes(() => wait(1m - 100ms)) }
    for id in monday.ids() { _ = monday.try_amend(id, :nothing) }

    for stop in read_monday(monday.dana)[0].appointments {
      if stop.status is not :waiting { continue }
      expect (notes_to(morning, stop.customer).last() else clock_of(stop.planned_start))
        == clock_of(stop.projected_start)
    }
  })
}
