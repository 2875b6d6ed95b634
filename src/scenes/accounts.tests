// The crews' accounts, and resetting a dispatcher's password.
import json
import server/scenarios { anonymous, checkpoint, kill, program_is_running, send_sigterm, start }
import ./helpers/crews { add_crew }
import ./helpers/mondays { plan_early_monday, read_monday }
import ./helpers/service { credentials, log_in, with_server }

with scenarios

test "a dispatcher adds a crew, which outlasts a crash" {
  with_server(() => {
    dana = log_in("dana")
    red = add_crew(dana, "red")
    expect dana.post("/crews", credentials("red")).status() == 409
    expect red.phone.post("/crews", credentials("blue")).status() == 403
    expect anonymous().post("/crews", credentials("blue")).status() == 401

    kill()
    start([])
    crews = dana.get("/crews")
    expect crews.int_at("crews.size") == 1 and crews.text_at("crews.0.id") == red.id
  })
}

test "a new password signs a crew out" {
  with_server(() => {
    dana = log_in("dana")
    red = add_crew(dana, "red")
    expect dana.put("/crews/{red.id}/password", `{"password":"another password"}`).status() == 204
    expect red.phone.post("/logout", "").status() == 401
    expect anonymous().post("/login", `{"name":"red","password":"another password"}`).status()
      == 200
  })
}

fn login_status(name: Str, password: Str) -> Int {
  anonymous()
    .post("/login", json.object().put("name", name).put("password", password).finish())
    .status()
}

test "a reset gives one dispatcher a new password, and ends their sessions" {
  with_server(() => {
    monday = plan_early_monday()
    start(["DISPATCHER_NAME=eve", "DISPATCHER_PASSWORD=eve password"])
    (dana, danas_other, eve) = (monday.dana, log_in("dana"), log_in("eve"))
    board = read_monday(eve)

    start(["DISPATCHER_NAME=dana", "DISPATCHER_PASSWORD=the second key"])
    expect read_monday(dana) == board and login_status("dana", "dana password") == 200
    expect login_status("dana", "the second key") == 401

    since = checkpoint()
    start(["DISPATCHER_RESET=yes"])
    expect since.places_reached("the second key") == []
    for is_restarted in [false, true] {
      if is_restarted {
        scenarios.power_loss()
        start(["DISPATCHER_RESET=", "DISPATCHER_PASSWORD=dana password"])
      }

      expect dana.get("/crews").status() == 401 and danas_other.get("/crews").status() == 401
      expect login_status("dana", "dana password") == 401
      expect login_status("dana", "the second key") == 200
      expect read_monday(eve) == board and [monday.red.own_day()] == board
    }
  })
}

test "a reset ends the sessions even if the password is the same, and ignores a name's case" {
  with_server(() => {
    dana = log_in("dana")
    start(["DISPATCHER_RESET=yes", "DISPATCHER_NAME=Dana"])
    expect dana.get("/crews").status() == 401 and log_in("dana").get("/crews").status() == 200
  })
}

test "a reset adds a new name as a dispatcher, and leaves the others alone" {
  with_server(() => {
    dana = log_in("dana")
    start(["DISPATCHER_RESET=yes", "DISPATCHER_NAME=eve", "DISPATCHER_PASSWORD=eve password"])
    expect log_in("eve").get("/crews").status() == 200 and dana.get("/crews").status() == 200
  })
}

test "a reset that can't be made stops the start, names the setting and changes no account" {
  (switch, name, password, at_fault): (Str, Str, Str, Str) = each(
    ("yes", "red", "the second key", "NAME"),
    ("yes", "RED", "the second key", "NAME"),
    ("yes", "", "the second key", "NAME"),
    ("yes", "no\tsuch <name>", "the second key", "NAME"),
    ("yes", "dana", "", "PASSWORD"),
    ("yes", "dana", "short", "PASSWORD"),
    ("yes", "dana", "password", "PASSWORD"),
    ("yes", "eve", "short", "PASSWORD"),
    ("maybe", "dana", "the second key", "RESET"),
    ("no", "dana", "the second key", "RESET"),
    ("YES", "eve", "the second key", "RESET"),
  )
  with_server(() => {
    dana = log_in("dana")
    red = add_crew(dana, "red")
    send_sigterm()
    since = checkpoint()
    start(["DISPATCHER_RESET={switch}", "DISPATCHER_NAME={name}", "DISPATCHER_PASSWORD={password}"])
    expect not program_is_running() and since.exit_codes() == [2]
    for setting in ["NAME", "PASSWORD", "RESET"] {
      expect since.was_logged("DISPATCHER_{setting}") == (setting == at_fault)
    }

    start(["DISPATCHER_RESET=", "DISPATCHER_NAME=dana", "DISPATCHER_PASSWORD=dana password"])
    expect dana.get("/crews").status() == 200 and red.own_day().crew == red.id
    expect login_status("dana", "dana password") == 200
      and login_status("red", "red password") == 200
    expect login_status("eve", "the second key") == 401
  })
}

test "a reset on a new server names a setting that's at fault too" {
  with_server(() => {
    send_sigterm()
    since = checkpoint()
    start(["DATA=data/new", "DISPATCHER_RESET=yes", "DISPATCHER_NAME=no\tsuch <name>"])
    expect since.exit_codes() == [2] and since.was_logged("DISPATCHER_NAME")
  })
}

test "whatever fails during a reset, no request is served with the old password or session" {
  set_time_limit(5m)
  with_server(() => {
    dana = log_in("dana")
    send_sigterm()
    simulate(() => {
      start(["DISPATCHER_RESET=yes", "DISPATCHER_PASSWORD=the second key"])
      expect dana.get("/crews").end is not :status(200)
    })

    if not program_is_running() { start([]) }
    expect dana.get("/crews").status() == 401 and login_status("dana", "dana password") == 401
    expect login_status("dana", "the second key") == 200
  })
}
