// Mails customers the notes that notes.stet has queued.
import settings
import smtp
import server/http
import server/jobs { Queue }
import server/mail
import server/rules
import server/saved_state { Tx }
import ./appointment { Appointment }
import ./calendar
import ./crew_day { DayKey }
import ./estimates { Estimate }
import ./notes { Attempt, NoteQueue, TryOutcome }
import ./projection { project }
import ./schedule
import ./state { FoundJob, State, database }

pub fn relay_from_settings() -> mail.Relay {
  relay = mail.relay("SMTP")
  if settings.has("SMTP_LOGIN") { relay.with_login_from_env("SMTP_LOGIN") } else { relay }
}

pub fn sender_from_settings() -> smtp.Mailbox {
  address = settings.parsed("MAIL_FROM", text => smtp.Address.parse(text), "an email address")
    else fail settings.invalid("MAIL_FROM", "it isn't set")
  smtp.Mailbox { name: "", address }
}

pub fn send_notes(edit router: http.Router<Text>) {
  // An estimate is soon out of date, so the tries stay close together. They need no limit, since
  // `send` drops a note once its day is over.
  router.background(() => {
    NoteQueue {}.run(database, :one_peer, send, notes.follow_up, jobs.Options {
      waits: jobs.doubling(1s, 1m),
      give_up: :not_ever,
    })
  })
}

// Returns none if the job has been started or canceled.
fn send(job: jobs.Job<Text>) -> Attempt? {
  Draft { estimate, appointment, is_day_over } =
    try database.change(rules.no_caller(), (state, tx) => draft(edit state, edit tx, job.value))
  if is_day_over { return Attempt { estimate, outcome: :too_late } }

  // Each try gets a new Message-ID, since it may have a later estimate, which a mailbox mustn't
  // hide.
  relay = settings.Given<mail.Relay>.get()
  sent = mail.send(relay, compose(appointment, estimate), mail.Options { command_timeout: 20s })
  Attempt { estimate, outcome: outcome_of(sent, job.value) }
}

// Fails in an outage, so that the job is tried again. A rejection doesn't fail, since giving up the
// job would skip `follow_up`.
fn outcome_of(take sent: mail.SendResult, id: Str) -> TryOutcome {
  is_rejected = is_rejection(sent)
  reason = match mail.verdict(sent) {
    :done(_) => return :accepted
    :retry(why) | :busy(why) | :outcome_unknown(why) | :give_up(why, _) => why
  }

  if not is_rejected { fail reason }
  Log.line("the relay rejected the note for {id}: {reason}")
  :rejected
}

// Whether it's this note that was refused. Anything else is an outage, including a 530, which asks
// for a login. `mail.verdict` can't decide this, since it has most such refusals tried again.
fn is_rejection(sent: mail.SendResult) -> Bool {
  :rejected(receipt) | :retry(receipt) = sent else return false
  [recipient] = receipt.recipients else panic("a note has one recipient")

  // With no reply, the note couldn't be written, or its address is one that this relay can't carry.
  if recipient.code == 0 { return recipient.status is :rejected }

  receipt.stage is :recipients | :data | :body | :end_of_data
    and 500 <= recipient.code <= 599
    and recipient.code != 530
}

data Draft { estimate: Estimate, appointment: Appointment, is_day_over: Bool }

// The clock may have moved the start while the note was held up, so this brings the estimate up to
// the minute.
fn draft(edit state: State, edit tx: Tx, id: Str) -> Draft? {
  claim if succeeds { result?.estimate == state.notes.row(id)?.estimate() }

  // Until its day is over, the note has the start that's projected at this minute.
  claim if succeeds and result is some(drafted) {
    any key: DayKey {
      state.days.row(key) is some(day) and any at in 0..day.route.stops.size {
        minute = tx.now.round_down(1m)
        day.route.stops[at].appointment == drafted.appointment
          and drafted.appointment.id == id
          and drafted.is_day_over == (minute >= day.route.day.ends)
          and (drafted.is_day_over
            or drafted.estimate.start == project(day.route.stops, day.sent_at, minute)[at].start)
      }
    }
  }

  if not state.notes.has(id) { return none }
  FoundJob { key, day: saved, at } = state.find_job(id) else panic("a note has a job")
  now = calendar.minute_of(tx.now)
  is_day_over = now >= saved.route.day.ends

  // Just after a restart, the day's push may not have been made yet.
  day = if not is_day_over and saved.slots() != project(saved.route.stops, saved.sent_at, now) {
    schedule.save(edit state, edit tx, key, saved.route, :clock_tick)
  } else {
    saved
  }

  if not is_day_over { notes.set_start(edit state, id, day.slots()[at].start) }
  estimate = state.notes.get(id)?.estimate() else panic("saving a day keeps a waiting job's note")
  Draft { estimate, appointment: day.route.stops[at].appointment, is_day_over }
}

fn compose(appointment: Appointment, estimate: Estimate) -> smtp.Mail {
  address = smtp.Address.parse_international(estimate.email) else panic("it was checked at booking")
  start = calendar.in_words(estimate.start)
  apology: Str = if estimate.start > appointment.window.closes {
    "\nWe're sorry that this is later than the time you agreed to.\n"
  } else {
    ""
  }

  smtp.Mail {
    sender: settings.Given<smtp.Mailbox>.get(),
    to: [smtp.Mailbox { name: appointment.customer, address }],
    subject: "Your cleaning is now expected at {start}",
    text: """
      Dear {appointment.customer},

      We now expect to start cleaning at {appointment.address} at about {start}.
      {apology}
      """,
  }
}
