// Notes that the relay rejects. The mark in these tests is `note_rejected`.
import server/scenarios { checkpoint, move_clock, set_peer, set_peer_behavior, start, wait }
import /src/samples { at }
import ./helpers/inboxes { notes_to }
import ./helpers/mondays {
  Monday, booking, plan_early_monday, plan_flexible_monday, plan_monday, read_monday,
}
import ./helpers/relays {
  PlayedRelay, Relay, RelayStep, plan_with_played_relay, reject_mail_to, set_relay,
}
import ./helpers/screens { Screen, watch_monday }
import ./helpers/service { with_server }
import ./helpers/steps { Edit, Quarters, Who, customers }

with scenarios

test "a note that the relay rejects is logged, and isn't tried again" {
  with_server(() => {
    monday = plan_monday()
    since = checkpoint()
    set_peer("smtp", :status(550))
    monday.set_travel("ann", "bo", 20)
    wait(5s)
    expect since.was_logged("the relay rejected the note for")

    later = checkpoint()
    set_relay(:accepting)
    wait(10m)
    expect notes_to(later, "bo") == []
  })
}

test "an address that's corrected while the relay is rejecting the old one is still mailed" {
  with_server(() => {
    monday = plan_monday()
    since = checkpoint()
    set_peer_behavior("smtp", scenarios.Behavior { response: :status(550), path: "bo@example.com" })
    corrected = simulate(only: [], () => {
      monday.set_travel("ann", "bo", 20)
      monday.try_amend(monday.bo, :mailbox("bob"))
    })

    expect corrected.status() == 200 and notes_to(since, "bob") == ["10:20"]
  })
}

// The relay has rejected Bo's note for 10:20.
fn reject_bos_note() -> Monday {
  monday = plan_early_monday()
  reject_mail_to("bo")
  monday.set_travel("ann", "bo", 20)
  wait(5s)
  monday
}

test "a customer whose note is rejected is marked until their email address is changed" {
  with_server(() => {
    monday = reject_bos_note()
    expect monday.board(monday.red) == "ann 09:00, bo 10:20" and monday.rejected() == ["bo"]

    since = checkpoint()
    start([])
    expect monday.rejected() == ["bo"]
    monday.amend(monday.bo, :customer("beau"))
    expect monday.rejected() == ["beau"]

    monday.amend(monday.bo, :mailbox("bob"))
    expect monday.rejected() == []
    expect notes_to(since, "bob") == ["10:20"] and since.outgoing_calls("MAIL").size == 1
  })
}

test "a mark outlasts an outage and a swap, and goes when a note is accepted" {
  with_server(() => {
    monday = reject_bos_note()
    set_peer("smtp", :down)
    monday.amend(monday.bo, :crew(monday.blue))
    wait(1m)
    expect monday.board(monday.blue) == "bo 10:15" and monday.rejected() == ["bo"]

    since = checkpoint()
    var screen = watch_monday(monday.dana)
    set_peer("smtp", :ok)
    wait(2m)
    expect notes_to(since, "bo") == ["10:15"]
    expect screen.look() == 1 and monday.rejected() == []
  })
}

test "the screen is told of a rejection, which moves nothing and mails nobody" {
  with_server(() => {
    monday = plan_early_monday()
    set_peer("smtp", :down)
    monday.set_travel("ann", "bo", 20)
    var screen = watch_monday(monday.dana)
    expect monday.rejected() == []

    since = checkpoint()
    set_peer("smtp", :status(550))
    wait(10m)
    expect screen.look() == 1 and screen.shown() == ["ann 09:00, bo 10:20"]
    expect monday.rejected() == ["bo"]
    expect since.outgoing_calls("RCPT").size == 1 and since.outgoing_calls("MAIL").is_empty()
  })
}

test "every reply with a route has the mark, until the job begins" {
  with_server(() => {
    monday = reject_bos_note()
    (red, mark) = (monday.red, "appointments.1.note_rejected")
    booked = monday.dana.post("/appointments", booking(red.id, "bo", at("14:00")))
    expect booked.json_at("route.{mark}") == "true"
    expect booked.json_at("route.appointments.2.note_rejected") == "false"
    expect monday.try_amend(monday.bo, :nothing).json_at("route.{mark}") == "true"
    expect red.phone.get("/my/days/2027-03-01").json_at(mark) == "true"
    for action in ["start", "start", "finish"] {
      expect red.tap(action, monday.ann).json_at(mark) == "true"
    }

    expect red.tap("start", monday.bo).json_at(mark) == "false" and monday.rejected() == []
  })
}

test "a mark goes with its job to another day, and stays when a note is dropped at midnight" {
  with_server(() => {
    monday = reject_bos_note()
    set_peer("smtp", :down)
    monday.amend(monday.bo, :start(at("10:00") + 24h))
    wait(48h, jumps: 4)

    since = checkpoint()
    set_relay(:accepting)
    wait(5m)
    expect notes_to(since, "bo") == []
    expect monday.dana.get("/days/2027-03-02").json_at("routes.0.appointments.0.note_rejected")
      == "true"
  })
}

test "a rejection leaves no mark if the address is changed or the job begins as it comes" {
  is_begun = each(false, true)
  with_server(() => {
    monday = plan_early_monday()
    reject_mail_to("ann")
    simulate(only: [], () => {
      monday.amend(monday.ann, :start(at("08:30")))
      if is_begun {
        expect monday.red.tap("start", monday.ann).status() == 200
      } else {
        // The new address gets no answer, which would hide a mark that's left from the old one.
        monday.amend(monday.ann, :mailbox("anne"))
        set_relay(:down)
      }
    })

    wait(1m)
    expect monday.rejected() == []
  })
}

test "a note that's refused for its recipient or its text is marked, and tried just once" {
  (step, answer): (RelayStep, Str) = each(
    (:recipient, "550 5.4.1 access denied"),
    (:recipient, "550 5.7.1 no"),
    (:recipient, "554 5.7.1 no"),
    (:recipient, "504 5.5.2 no"),
    (:recipient, "554 no"),
    (:message, "550 5.1.1 user unknown"),
    (:message, "552 5.2.2 no"),
    (:message, "554 5.7.1 no"),
    (:message, "550 no"),
    (:message, "554 no"),
  )
  with_server(() => {
    monday = plan_with_played_relay()
    monday.set_travel("ann", "bo", 20)
    var screen = watch_monday(monday.dana)

    relay = PlayedRelay { step, answer }
    expect relay.answer_try(2m) is not none
    expect screen.look() == 1 and screen.shown() == ["ann 09:00, bo 10:20"]
    expect monday.rejected() == ["bo"] and relay.answer_try(10m) is none
    expect monday.overdue() == []
  })
}

test "a customer whose address the relay can't carry is marked" {
  with_server(() => {
    monday = plan_with_played_relay()
    monday.amend(monday.bo, :mailbox("bø"))
    monday.set_travel("ann", "bo", 20)

    // It doesn't offer SMTPUTF8.
    expect PlayedRelay {}.answer_try(2m) is some(heard) and not heard.contains("RCPT")
    wait(1s)
    expect monday.rejected() == ["bo"] and PlayedRelay {}.answer_try(2m) is none
  })
}

// Half of all refusals get one of the usual codes, which libraries tend to treat specially.
type ReplyCode = usual(UsualCode) | other(AnyCode)

type UsualCode = Int where 0 <= it <= 9

type AnyCode = Int where 400 <= it <= 599

type Digit = Int where 0 <= it <= 7

const usual_codes = [421, 451, 452, 500, 530, 550, 552, 553, 554, 599]

// `detail` ends an enhanced code, such as 5.1.1.
test "whatever a relay refuses, the customer is either marked or sent the note later" (
  refusal: ReplyCode,
  detail: (Digit, Digit)?,
  pipelines: Bool,
) {
  set_time_limit(5m)
  step = each(RelayStep.all)
  code: Int = match refusal {
    :usual(place) => usual_codes[place]
    :other(number) => number
  }

  enhanced = if detail is some((subject, kind)) { "{code / 100}.{subject}.{kind} " } else { "" }
  is_rejection = step is :recipient | :data | :message and code >= 500 and code != 530
  with_server(() => {
    monday = plan_with_played_relay()
    monday.set_travel("ann", "bo", 20)
    refusing = PlayedRelay { step, answer: "{code} {enhanced}no", pipelines }
    expect refusing.answer_try(2m) is not none
    wait(1s)
    expect monday.rejected().has("bo") == is_rejection

    retried = PlayedRelay {}.answer_try(2m)
    if is_rejection {
      expect retried is none
    } else {
      expect retried is some(heard) and heard.contains("expected at 10:20")
    }
  })
}

// What can happen to a customer or their job.
type Turn =
  | replan(Quarters)
  | reassign(Bool)
  | set_travel(Quarters)
  | new_email
  | tap(Bool)
  | restart

// The test keeps its own record of the relay's last answer to each customer's present address. Each
// turn is taken with the relay down, so the screen has to be told of an answer by itself.
test "the screen marks just the waiting customers whose last note was rejected" (
  turns: [(Who, Turn, Relay); 10],
) {
  set_time_limit(5m)
  with_server(() => {
    move_clock(-1h)
    monday = plan_flexible_monday()
    ids = monday.ids()
    var mailboxes: List<Text> = ["ann", "bo", "cy"], is_rejected = [false, false, false]
    var screen = Screen(monday.dana)
    for (who, turn, relay) in turns {
      set_relay(:down)
      is_waiting = monday.stop(ids[who]).status is :waiting
      match turn {
        :replan(quarters) => if is_waiting { Edit.replan(quarters).carry_out(monday, who) }
        :reassign(to_red) => if is_waiting { Edit.reassign(to_red).carry_out(monday, who) }
        :set_travel(quarters) => Edit.set_travel(quarters).carry_out(monday, who)
        :new_email => if is_waiting {
          mailboxes[who] += "x"
          monday.amend(ids[who], :mailbox(mailboxes[who]))
          is_rejected[who] = false
        }
        :tap(is_red) => monday.crew(is_red).tap_next()
        :restart => {
          start([])
          screen = Screen(monday.dana)
        }
      }

      screen.look()
      (since, board) = (checkpoint(), screen.shown())
      set_relay(relay)
      wait(2m)
      for place, id in ids {
        address = "{mailboxes[place]}@example.com"
        if not since.outgoing_calls("RCPT {address}").is_empty() { is_rejected[place] = true }
        if not since.outgoing_calls("MAIL {address}").is_empty() { is_rejected[place] = false }

        is_owed_a_call = is_rejected[place] and monday.stop(id).status is :waiting
        expect monday.rejected().has(customers[place]) == is_owed_a_call
      }

      screen.look()
      expect screen.routes == read_monday(monday.dana) and screen.shown() == board
    }
  })
}
