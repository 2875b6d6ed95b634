// Reads the notes that customers have been sent.
import server/scenarios { Checkpoint, OutgoingCall, last_as_reply, wait }

pub fn time_in(note: OutgoingCall) -> Text {
  note.header("subject").trim_prefix("Your cleaning is now expected at ").first_bytes(5)
}

// The time in each note that the customer has been sent.
pub fn notes_to(since: Checkpoint, customer: Str) -> List<Text> {
  wait(5s)
  since.outgoing_calls("MAIL {customer}@example.com").map(time_in)
}

pub fn is_nobody_mailed(since: Checkpoint) -> Bool {
  wait(5s)
  since.outgoing_calls("MAIL").is_empty()
}

pub fn last_note_apologizes(since: Checkpoint, customer: Str) -> Bool {
  last_as_reply(since.outgoing_calls("MAIL {customer}@example.com")).contains("sorry")
}
