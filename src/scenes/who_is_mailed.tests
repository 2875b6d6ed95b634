// Which customers are mailed, and what their notes say.
import server/scenarios { checkpoint, last_as_reply, move_clock, set_peer, wait }
import /src/samples { at, clock_of }
import ./helpers/inboxes { last_note_apologizes, notes_to }
import ./helpers/mondays { Monday, booking, plan_early_monday, plan_flexible_monday, plan_monday }
import ./helpers/service { wait_until, with_server }
import ./helpers/steps { Edit, Who, customers }

with scenarios

test "only the customers whose start moves are mailed, each with their own estimate" {
  with_server(() => {
    since = checkpoint()
    monday = plan_monday()
    monday.red.tap_at("09:00", "start", monday.ann)
    monday.red.tap_at("10:03", "finish", monday.ann)
    expect notes_to(since, "bo") == ["10:18"] and since.outgoing_calls("MAIL").size == 1
    expect last_as_reply(since.outgoing_calls("MAIL"))
      .contains("at bo's house at about 10:18 on Monday 1 March.")

    // A start that moves back to the plan is news too.
    monday.amend(monday.cy, :crew(monday.blue))
    monday.amend(monday.bo, :crew(monday.blue))
    expect notes_to(since, "bo") == ["10:18", "10:15"] and since.outgoing_calls("MAIL").size == 2
    expect since.places_reached("bo's house") == [:mail("bo@example.com")]
  })
}

test "an overrun is mailed every 15 minutes, as it leaves the window, and at the finish" {
  with_server(() => {
    since = checkpoint()
    monday = plan_monday()
    monday.red.tap_at("09:00", "start", monday.ann)
    wait_until("10:00")
    for _ in 0..50 { wait(1m) }
    expect monday.red.tap("finish", monday.ann).status() == 200
    expect notes_to(since, "bo") == ["10:30", "10:45", "10:46", "11:05"]
    expect notes_to(since, "cy") == ["12:15", "12:20"]
    expect last_note_apologizes(since, "bo")
    expect not last_note_apologizes(since, "cy")
  })
}

test "a small move by a cancellation or a swap is mailed at once" {
  is_swapped = each(false, true)
  with_server(() => {
    monday = plan_early_monday()
    since = checkpoint()
    monday.set_travel("ann", "bo", 20)
    expect notes_to(since, "bo") == ["10:20"]
    if is_swapped {
      monday.amend(monday.ann, :crew(monday.blue))
    } else {
      monday.cancel(monday.ann)
    }

    expect notes_to(since, "bo") == ["10:20", "10:15"]
  })
}

test "a note apologizes for a start after the window closes, and not for one as it closes" {
  with_server(() => {
    monday = plan_early_monday()
    since = checkpoint()
    monday.set_travel("ann", "bo", 45)
    expect monday.board(monday.red) == "ann 09:00, bo 10:45"
    expect notes_to(since, "bo") == ["10:45"] and not last_note_apologizes(since, "bo")

    monday.set_travel("ann", "bo", 46)
    expect monday.board(monday.red) == "ann 09:00, bo 10:46!"
    expect notes_to(since, "bo") == ["10:45", "10:46"] and last_note_apologizes(since, "bo")
  })
}

test "a customer who's rescheduled to a time that the crew can't make is mailed, once" {
  with_server(() => {
    monday = plan_early_monday()
    since = checkpoint()
    monday.amend(monday.bo, :start(at("09:30")))
    expect monday.board(monday.red) == "ann 09:00, bo 10:15!"
    expect notes_to(since, "bo") == ["10:15"] and last_note_apologizes(since, "bo")

    monday.amend(monday.bo, :start(at("09:30")))
    expect notes_to(since, "bo") == ["10:15"]
    monday.amend(monday.bo, :start(at("10:15")))
    expect monday.board(monday.red) == "ann 09:00, bo 10:15"
    expect notes_to(since, "bo") == ["10:15"] and since.outgoing_calls("MAIL").size == 1
  })
}

test "a corrected email address is sent the estimate that it missed" {
  with_server(() => {
    since = checkpoint()
    monday = plan_monday()
    monday.set_travel("ann", "bo", 20)
    expect notes_to(since, "bo") == ["10:20"]
    monday.amend(monday.bo, :mailbox("bob"))
    expect notes_to(since, "bob") == ["10:20"]
  })
}

test "a corrected email address hears of a new planned start, set earlier or in the same edit" {
  is_one_edit = each(false, true)
  with_server(() => {
    since = checkpoint()
    monday = plan_monday()
    moved = booking(monday.red.id, "cy", at("14:00"))
    if not is_one_edit {
      monday.amend(monday.cy, :body(moved))
      expect notes_to(since, "cy") == ["14:00"]
    }

    monday.amend(monday.cy, :body(moved.replace("cy@", "cyrus@")))
    expect notes_to(since, "cyrus") == ["14:00"]
  })
}

test "a corrected email address that has missed nothing isn't mailed" {
  with_server(() => {
    since = checkpoint()
    monday = plan_monday()
    monday.amend(monday.bo, :mailbox("bob"))
    expect notes_to(since, "bob") == []
    monday.set_travel("ann", "bo", 20)
    expect notes_to(since, "bob") == ["10:20"] and notes_to(since, "bo") == []
  })
}

test "a rescheduling on a day that's over mails nobody" {
  with_server(() => {
    monday = plan_monday()
    wait(24h, jumps: 2)
    wait(5s)
    since = checkpoint()
    monday.amend(monday.bo, :body(`{"planned_start":"2027-03-01T10:20:00Z"}`))
    expect notes_to(since, "bo") == []
  })
}

test "nobody is mailed about a day that's over" {
  with_server(() => {
    monday = plan_monday()
    monday.red.tap_at("09:00", "start", monday.ann)
    set_peer("smtp", :down)
    wait(24h)

    since = checkpoint()
    set_peer("smtp", :ok)
    expect monday.red.tap("finish", monday.ann).status() == 200
    wait(5m)
    expect since.outgoing_calls("MAIL").is_empty()
  })
}

test "a tap that a phone sends again mails nobody" {
  with_server(() => {
    since = checkpoint()
    monday = plan_monday()
    for clock in ["09:00", "10:03", "10:04"] { monday.red.tap_at(clock, "start", monday.ann) }
    expect monday.board(monday.red) == "ann 09:00, bo 10:19, cy 12:00"
    expect notes_to(since, "bo") == []
  })
}

// The test keeps its own record of when each customer expects the crew. That's the planned start
// that they last agreed to, or the start in a note that came after it.
test "after any edit, a customer expects the projected start" (edits: [(Who, Edit); 24]) {
  set_time_limit(5m)
  with_server(() => {
    move_clock(-1h)
    monday = plan_flexible_monday()
    ids = monday.ids()
    var expected: List<Text> = ["09:00", "10:15", "12:00"]
    for (who, change) in edits {
      (since, before) = (checkpoint(), ids.map(id => monday.stop(id)))
      change.carry_out(monday, who)
      for place, was in before {
        (now, notes) = (monday.stop(was.id), notes_to(since, customers[place]))
        if now.planned_start != was.planned_start { expected[place] = clock_of(now.planned_start) }

        // Nobody is mailed twice, or with nothing to learn.
        start = clock_of(now.projected_start)
        has_news = now.projected_start != was.projected_start or start != expected[place]
        expect notes.size <= if has_news { 1 } else { 0 }

        if notes.last() is some(noted) { expected[place] = noted }
        expect expected[place] == start
      }
    }
  })
}
