// Mail relays that refuse a note.
import server/scenarios { set_peer, set_peer_behavior, start }
import ./mondays { Monday, plan_early_monday }

pub type Relay = accepting | rejecting | down

// The scene needn't call the relay after this.
pub fn set_relay(relay: Relay) {
  match relay {
    :accepting => set_peer("smtp", :ok, optional: true)
    :rejecting => set_peer("smtp", :status(550), optional: true)
    :down => set_peer("smtp", :down, optional: true)
  }
}

// The relay goes on accepting mail to anyone else.
pub fn reject_mail_to(customer: Str) {
  behavior = scenarios.Behavior { response: :status(550), path: "{customer}@example.com" }
  set_peer_behavior("smtp", behavior, optional: true)
}

// What a relay has to answer in a try. `message` is the end of the note's text.
pub type RelayStep = greeting | hello | login | sender | recipient | data | message

// The scene's own relay can only refuse a recipient, so some tests play one themselves. It's down
// except while they do.
pub fn plan_with_played_relay() -> Monday {
  start(["SMTP=127.0.0.1:2525", "SMTP_LOGIN=office:secret@127.0.0.1"])
  plan_early_monday()
}

// A relay that gives this answer at one step. If it pipelines, the server sends it the sender, the
// recipient and DATA together.
pub data PlayedRelay {
  step: RelayStep = :message,
  answer: Text = "250 ok",
  pipelines: Bool = false,
}

// Answers the server's next try, and returns all that it sent. Returns none if there's no try in
// this time.
pub fn PlayedRelay.answer_try(self, time: Duration) -> Text? {
  scenarios.listen_at("relay", 2525)
  var heard = "", has_connected = false, has_refused = false
  var reply = "{if @step is :greeting { @answer[..] } else { "220 ready" }}\r\n"
  while scenarios.write("relay", reply, time).first() is some(sent) and sent.end is not :refused {
    has_connected = true
    heard.add(sent.body)
    if sent.is_closed() or sent.body.is_empty() { break }
    reply = ""
    for command in if sent.body.ends_with("\r\n.\r\n") { ["."] } else { sent.body.lines() } {
      (step, usual) = @usual_answer(command, has_refused)
      reply.add("{if step == @step { @answer[..] } else { usual }}\r\n")
      if step == @step and not @answer.starts_with("2") { has_refused = true }
    }
  }

  scenarios.close("relay")
  if has_connected { heard } else { none }
}

// Commands that were sent along with a refused one are refused too, whatever the reason was.
fn PlayedRelay.usual_answer(self, command: Str, has_refused: Bool) -> (RelayStep?, Str) {
  match command.first_bytes(4) {
    "EHLO" if @pipelines => (:hello, "250-hi\r\n250-PIPELINING\r\n250-AUTH PLAIN\r\n250 STARTTLS")
    "EHLO" => (:hello, "250-hi\r\n250-AUTH PLAIN\r\n250 STARTTLS")
    "STAR" => (none, "220 go ahead")
    "QUIT" => (none, "221 bye")
    _ if has_refused => (none, "554 5.5.1 no valid recipients")
    "AUTH" => (:login, "235 welcome")
    "MAIL" => (:sender, "250 ok")
    "RCPT" => (:recipient, "250 ok")
    "DATA" => (:data, "354 go ahead")
    else => (:message, "250 ok")
  }
}
