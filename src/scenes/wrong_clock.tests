// A clock that's fast or set back, and routes that are out of date.
import server/scenarios { checkpoint, kill, move_clock, send_sigterm, set_peer, start, wait }
import /src/samples { at, clock_of }
import ./helpers/inboxes { last_note_apologizes, notes_to }
import ./helpers/mondays { book, free_blue, plan_early_monday }
import ./helpers/relays { set_relay }
import ./helpers/screens { Screen, watch_monday }
import ./helpers/service { health, server_time, wait_until, with_server }
import ./helpers/steps { Minutes, Pause }

with scenarios

test "a route that a fast clock pushed comes back when the clock is put right" {
  is_stopped = each(false, true)
  with_server(() => {
    monday = plan_early_monday()
    since = checkpoint()
    monday.start_ann_and_jump(2h)
    var screen = watch_monday(monday.dana)
    expect screen.shown() == ["ann 09:00, bo 11:15!"] and notes_to(since, "bo") == ["11:15"]

    if is_stopped { send_sigterm() }
    move_clock(-2h)
    if is_stopped {
      start([])
      screen = Screen(monday.dana)
    }

    wait_until("09:01")
    expect screen.look() > 0 and screen.shown() == ["ann 09:00, bo 10:15"]
    expect notes_to(since, "bo") == ["11:15", "10:15"]
    wait_until("10:01")
    expect monday.board(monday.red) == "ann 09:00, bo 10:16"
  })
}

test "a day that a fast clock ended goes on when the clock is put right" {
  with_server(() => {
    monday = plan_early_monday()
    _ = book(monday.dana, monday.blue, "di", at("08:00") + 24h)
    since = checkpoint()
    monday.start_ann_and_jump(24h)
    expect monday.board(monday.blue, "2027-03-02") == "di 09:00!"
    expect notes_to(since, "di") == ["09:00"]

    move_clock(-24h)
    wait_until("09:01")
    expect monday.board(monday.red) == "ann 09:00, bo 10:15" and notes_to(since, "bo") == []
    expect monday.board(monday.blue, "2027-03-02") == "di 08:00"
    expect notes_to(since, "di") == ["09:00", "08:00"]

    monday.set_travel("ann", "bo", 20)
    expect monday.board(monday.red) == "ann 09:00, bo 10:20" and notes_to(since, "bo") == ["10:20"]
  })
}

test "a note that a fast clock dropped as too late is sent when the clock is put right" {
  with_server(() => {
    monday = plan_early_monday()
    since = checkpoint()
    set_peer("smtp", :down)
    monday.set_travel("ann", "bo", 20)
    monday.start_ann_and_jump(24h)
    wait(2m)
    move_clock(-24h)
    set_peer("smtp", :ok)
    wait(2m)
    expect notes_to(since, "bo") == ["10:20"]
  })
}

test "a clock that's set back a day takes back a push, until it's put right" {
  with_server(() => {
    monday = plan_early_monday()
    monday.red.tap_at("09:00", "start", monday.ann)
    wait_until("10:40")
    expect monday.board(monday.red) == "ann 09:00, bo 10:55!"

    since = checkpoint()
    move_clock(-24h)
    wait(5s)
    expect notes_to(since, "bo") == ["10:15"] and monday.board(monday.red) == "ann 09:00, bo 10:15"

    move_clock(24h)
    wait_until("10:41")
    expect monday.board(monday.red) == "ann 09:00, bo 10:56!"
    expect notes_to(since, "bo") == ["10:15", "10:55"]
  })
}

test "a clock that's put right leaves a tap's time alone, and the sending of a crew between jobs" {
  with_server(() => {
    monday = free_blue()
    move_clock(1h)
    monday.amend(monday.bo, :crew(monday.blue))
    expect monday.red.tap("finish", monday.ann).status() == 200
    move_clock(-1h)
    wait(1m)
    expect monday.stop(monday.ann).finished_at == at("10:45")
    expect monday.board(monday.blue) == "di 09:00, bo 11:25!" and health() == 200
  })
}

test "a route is projected afresh only if it's more than a minute ahead of the clock" {
  (back, shown) = each((1m, "ann 09:00, bo 10:25"), (2m, "ann 09:00, bo 10:23"))
  with_server(() => {
    monday = plan_early_monday()
    monday.red.tap_at("09:00", "start", monday.ann)
    wait_until("10:10")
    move_clock(-back)
    wait(30s)
    expect monday.board(monday.red) == shown and health() == 200
  })
}

type Hours = Int where 0 <= it <= 60

// The clock is this far ahead for a while. `travel` is a new time from Ann's to Bo's, which is set
// before the jump or during it. The relay may be down until the clock is right again.
data FastClock {
  hours: Hours,
  minutes: Minutes,
  travel: Minutes?,
  is_set_before: Bool,
  is_relay_down: Bool,
  is_stopped: Bool,
}

// It's never as late as 09:00, so the right starts depend only on the travel time.
test "however fast the clock has been, the board and the customers end up as if it hadn't" (
  spells: [FastClock; 4],
) {
  set_time_limit(5m)
  with_server(() => {
    monday = plan_early_monday()
    _ = book(monday.dana, monday.blue, "ann", at("08:00") + 24h)
    monday.amend(book(monday.dana, monday.blue, "bo", at("09:15") + 24h), :mailbox("di"))
    since = checkpoint()
    var travel = 15
    for spell in spells {
      if spell.is_relay_down { set_relay(:down) }
      travel = spell.travel else travel
      if spell.is_set_before { monday.set_travel("ann", "bo", travel) }

      ahead = spell.hours * 1h + spell.minutes * 1m
      move_clock(ahead)
      wait(10s)
      if not spell.is_set_before { monday.set_travel("ann", "bo", travel) }
      wait(5s)
      if spell.is_stopped { kill() }
      move_clock(-ahead)
      if spell.is_stopped { start([]) }
      set_relay(:accepting)
      wait(3m)

      for (crew, date, mailbox, first) in [
        (monday.red, "2027-03-01", "bo", at("09:00")),
        (monday.blue, "2027-03-02", "di", at("08:00")),
      ] {
        second = clock_of(first + 1h + max(travel, 15) * 1m)
        flag: Str = if travel > 45 { "!" } else { "" }
        expect monday.board(crew, date) == "ann {clock_of(first)}, bo {second}{flag}"
        expect (notes_to(since, mailbox).last() else clock_of(first + 75m)) == second
      }
    }
  })
}

test "a route that can't be pushed is shown as out of date until the disk works again" {
  fault: scenarios.DiskFault = each(:full, :error)
  with_server(() => {
    monday = plan_early_monday()
    (red, since) = (monday.red, checkpoint())
    red.tap_at("09:00", "start", monday.ann)
    wait_until("09:55")
    scenarios.set_disk_fault(fault)
    var screen = watch_monday(monday.dana)
    tuesday = monday.dana.stream("/days/2027-03-02/events")

    // The push is due at 10:01.
    wait_until("10:01")
    wait(50s)
    expect screen.look() == 0 and not red.own_day().out_of_date and health() == 200
    wait_until("10:02")
    expect screen.look() == 1 and screen.routes == [red.own_day()] and screen.routes[0].out_of_date
    expect screen.shown() == ["ann 09:00, bo 10:15"] and health() == 503
    expect not monday.blue.own_day().out_of_date and tuesday.read_for(1s).size == 1

    wait_until("11:00")
    scenarios.set_disk_fault(:ok)
    wait_until("11:03")
    expect screen.look() > 0 and screen.shown() == ["ann 09:00, bo 11:18!"]
    expect not screen.routes[0].out_of_date and health() == 200
    expect notes_to(since, "bo").size == 1 and last_note_apologizes(since, "bo")
  })
}

test "a route that's ahead of the clock is shown as out of date until it can be put right" {
  with_server(() => {
    monday = plan_early_monday()
    since = checkpoint()
    monday.start_ann_and_jump(2h)
    var screen = watch_monday(monday.dana)
    scenarios.set_disk_fault(:full)
    move_clock(-2h)
    wait_until("09:10")
    expect screen.look() == 1 and screen.routes[0].out_of_date and health() == 503

    scenarios.set_disk_fault(:ok)
    wait_until("09:12")
    expect screen.look() == 1 and screen.shown() == ["ann 09:00, bo 10:15"]
    expect not screen.routes[0].out_of_date and health() == 200
    expect notes_to(since, "bo") == ["11:15", "10:15"]
  })
}

// What can go wrong with the machine, or come right.
type Mishap = disk_full | disk_failing | disk_ok | clock_ahead(Minutes) | clock_back(Minutes)

// Red stays at Ann's, so the right start for Bo depends only on the clock.
test "whatever the disk and the clock do, the screen has the right start or a warning" (
  day: [(Pause, Mishap); 6],
) {
  set_time_limit(5m)
  with_server(() => {
    monday = plan_early_monday()
    monday.red.tap_at("09:00", "start", monday.ann)
    wait_until("09:50")
    var screen = Screen(monday.dana), is_disk_ok = true
    for (pause, mishap) in day {
      match mishap {
        :disk_full => scenarios.set_disk_fault(:full, optional: true)
        :disk_failing => scenarios.set_disk_fault(:error, optional: true)
        :disk_ok => scenarios.set_disk_fault(:ok)
        :clock_ahead(minutes) => move_clock(minutes * 1m)
        :clock_back(minutes) => move_clock(-minutes * 1m)
      }

      if mishap is :disk_full | :disk_failing | :disk_ok { is_disk_ok = mishap is :disk_ok }
      wait((pause + 1) * 1m - checkpoint().at % 60_000 * 1ms + 30s, jumps: 4)
      wait(5s)
      screen.look()

      route = screen.routes[0]
      right = max(at("10:15"), server_time().round_down(1m) + 15m)
      expect route == monday.red.own_day() and health() == if route.out_of_date { 503 } else { 200 }
      expect route.out_of_date or (route.appointments[1].projected_start - right).abs() <= 1m
      if is_disk_ok { expect not route.out_of_date }
    }
  })
}
