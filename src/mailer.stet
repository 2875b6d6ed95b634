// Mails customers the estimates that estimates.stet has queued.
import settings
import smtp
import server/http
import server/jobs { Queue }
import server/mail
import server/rules
import server/saved_state { Tx }
import ./appointment { Appointment }
import ./calendar
import ./crew_day { DayKey }
import ./estimates { Notes, queue_note }
import ./projection { project }
import ./schedule
import ./state { Debt, Estimate, FoundJob, State, database }

pub fn relay_from_settings() -> mail.Relay {
  relay = mail.relay("SMTP")
  if settings.has("SMTP_LOGIN") { relay.with_login_from_env("SMTP_LOGIN") } else { relay }
}

pub fn sender_from_settings() -> smtp.Mailbox {
  address = settings.parsed("MAIL_FROM", text => smtp.Address.parse(text), "an email address")
    else fail settings.invalid("MAIL_FROM", "it isn't set")
  smtp.Mailbox { name: "", address }
}

pub fn send_notes(edit router: http.Router<Text>) {
  // An estimate is soon out of date, so the tries stay close together. They need no limit, since
  // `send` drops a note once its day is over.
  router.background(() => {
    Notes {}.run(database, :one_peer, send, follow_up, jobs.Options {
      waits: jobs.doubling(1s, 1m),
      give_up: :not_ever,
    })
  })
}

type Outcome = accepted | rejected | too_late

// The estimate that a try has dealt with, and what became of its note.
data Attempt { estimate: Estimate, outcome: Outcome }

// Returns none if the job has been started or canceled.
fn send(job: jobs.Job<Text>) -> Attempt? {
  Draft { estimate, appointment, is_day_over } =
    try database.change(rules.no_caller(), (state, tx) => draft(edit state, edit tx, job.value))
  if is_day_over { return Attempt { estimate, outcome: :too_late } }

  // Each try gets a new Message-ID, since it may have a later estimate, which a mailbox mustn't
  // hide.
  relay = settings.Given<mail.Relay>.get()
  sent = mail.send(relay, note(appointment, estimate), mail.Options { command_timeout: 20s })
  Attempt { estimate, outcome: outcome_of(sent, job.value) }
}

// Fails in an outage, so that the job is tried again. A rejection doesn't fail, since giving up the
// job would skip `follow_up`.
fn outcome_of(take sent: mail.SendResult, id: Str) -> Outcome {
  is_rejected = is_rejection(sent)
  reason = match mail.verdict(sent) {
    :done(_) => return :accepted
    :retry(why) | :busy(why) | :outcome_unknown(why) | :give_up(why, _) => why
  }

  if not is_rejected { fail reason }
  Log.line("the relay rejected the note for {id}: {reason}")
  :rejected
}

// Whether it's this note that was refused. Anything else is an outage, including a 530, which asks
// for a login. `mail.verdict` can't decide this, since it has most such refusals tried again.
fn is_rejection(sent: mail.SendResult) -> Bool {
  :rejected(receipt) | :retry(receipt) = sent else return false
  [recipient] = receipt.recipients else panic("a note has one recipient")

  // With no reply, the note couldn't be written, or its address is one that this relay can't carry.
  if recipient.code == 0 { return recipient.status is :rejected }

  receipt.stage is :recipients | :data | :body | :end_of_data
    and 500 <= recipient.code <= 599
    and recipient.code != 530
}

data Draft { estimate: Estimate, appointment: Appointment, is_day_over: Bool }

// The clock may have moved the start while the note was held up, so this brings the estimate up to
// the minute. It saves that, since later notes go by what the customer has heard.
fn draft(edit state: State, edit tx: Tx, id: Str) -> Draft? {
  claim if succeeds { result?.estimate == state.estimates.row(id) }

  // Until its day is over, the note has the start that's projected at this minute.
  claim if succeeds and result is some(drafted) {
    any key: DayKey {
      state.days.row(key) is some(day) and any at in 0..day.route.stops.size {
        minute = tx.now.round_down(1m)
        day.route.stops[at].appointment == drafted.appointment
          and drafted.appointment.id == id
          and drafted.is_day_over == (minute >= day.route.day.ends)
          and (drafted.is_day_over
            or drafted.estimate.start == project(day.route.stops, day.sent_at, minute)[at].start)
      }
    }
  }

  if not state.estimates.has(id) { return none }
  FoundJob { key, day: saved, at } = state.find_job(id) else panic("an estimate has a job")
  now = calendar.minute_of(tx.now)
  is_day_over = now >= saved.route.day.ends

  // Just after a restart, the day's push may not have been made yet.
  day = if not is_day_over and saved.slots() != project(saved.route.stops, saved.sent_at, now) {
    schedule.save(edit state, edit tx, key, saved.route, :clock_tick)
  } else {
    saved
  }

  var estimate = state.estimates.get(id) else panic("saving a day keeps a waiting job's estimate")
  if not is_day_over {
    estimate.start = day.slots()[at].start
    state.estimates.put(id, estimate)
  }

  Draft { estimate, appointment: day.route.stops[at].appointment, is_day_over }
}

// Saves the relay's answer. The start or the address may have changed while the note was being
// sent, and then the customer needs another.
fn follow_up(edit state: State, edit tx: Tx, id: Str, attempt: Attempt?) {
  spec was = (old state).estimates.row(id)
  spec is_back_in_time =
    attempt?.outcome == :too_late and was?.owed is some(debt) and (old tx).now < debt.until
  claim if was is none or (says_the_same(attempt?.estimate, was) and not is_back_in_time) {
    queue_note never called
  } else {
    queue_note(_, id) called
  }

  // The mark is the relay's answer for the present address, or else what it was.
  claim if state.estimates.row(id) is some(now) {
    match attempt {
      some(made) if made.estimate.email == now.email => match made.outcome {
        :rejected => now.is_rejected
        :accepted => not now.is_rejected
        :too_late => was == now
      }
      else => was == now
    }
  }

  // Only such an answer ends what's owed, or begins its minutes again.
  claim if was?.owed is some(debt) {
    owed = state.estimates.row(id)?.owed
    if attempt?.outcome == :too_late or attempt?.estimate.email != was?.email {
      owed == debt
    } else if says_the_same(attempt?.estimate, was) {
      owed is none
    } else {
      owed == Debt { ..debt, since: tx.now }
    }
  }

  // Nothing else changes, so nothing moves.
  claim says_the_same(state.estimates.row(id), was)
  claim state.estimates.differs_only_at((old state).estimates, id)
  claim identical(state.days, (old state).days)

  // The screen is told.
  claim every key: DayKey {
    if marks(state.estimates.row(id), tx.now) != marks(was, tx.now)
        and state.days.row(key) is some(day)
        and day.route.has(id) {
      state.revision(key.0) > (old state).revision(key.0)
    }
  }

  saved = state.estimates.get(id) else return
  is_covered = covers(attempt, saved)
  var latest = saved
  if attempt is some(made)
      and made.outcome is not :too_late
      and made.estimate.email == saved.email {
    latest.is_rejected = made.outcome is :rejected

    // If the customer needs another note, that one is owed from now.
    latest.owed = if is_covered {
      none
    } else {
      saved.owed.map(debt => Debt { ..debt, since: tx.now })
    }

    state.estimates.put(id, latest)
  }

  // This doesn't save the day, which would project it afresh.
  if latest.is_rejected != saved.is_rejected
      or latest.is_overdue_at(tx.now) != saved.is_overdue_at(tx.now) {
    job = state.find_job(id) else panic("an estimate has a job")
    state.add_revision(job.key.0)
  }

  // A note that was too late is owed again if the clock has been set back since.
  if not is_covered or latest.is_owed_at(tx.now) { queue_note(edit tx, id) }
}

// Whether the attempt was for this estimate. The mark and what's owed are no part of a note.
fn covers(attempt: Attempt?, estimate: Estimate) -> Bool {
  Estimate { is_rejected, owed, .. } = estimate
  attempt is some(made) and Estimate { ..made.estimate, is_rejected, owed } == estimate
}

// What the board shows of an estimate.
spec fn marks(estimate: Estimate?, now: Moment) -> (Bool, Bool) {
  told = estimate else return (false, false)
  (told.is_rejected, told.is_overdue_at(now))
}

spec fn says_the_same(first: Estimate?, second: Estimate?) -> Bool {
  first?.start == second?.start
    and first?.email == second?.email
    and first?.is_as_booked == second?.is_as_booked
    and first?.repeats == second?.repeats
}

fn note(appointment: Appointment, estimate: Estimate) -> smtp.Mail {
  address = smtp.Address.parse_international(estimate.email) else panic("it was checked at booking")
  start = calendar.in_words(estimate.start)
  apology: Str = if estimate.start > appointment.window.closes {
    "\nWe're sorry that this is later than the time you agreed to.\n"
  } else {
    ""
  }

  smtp.Mail {
    sender: settings.Given<smtp.Mailbox>.get(),
    to: [smtp.Mailbox { name: appointment.customer, address }],
    subject: "Your cleaning is now expected at {start}",
    text: """
      Dear {appointment.customer},

      We now expect to start cleaning at {appointment.address} at about {start}.
      {apology}
      """,
  }
}
