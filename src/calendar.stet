// The company's days, which go by the clocks in its time zone.
import settings
import time { Date }
import tzdata
import zone { Zone }
import ./route { Day }

pub fn zone_from_settings() -> Zone {
  settings.parsed("TIME_ZONE", name => tzdata.load(name), "a time zone, such as Europe/London")
    else Zone.new_utc()
}

fn local_zone() -> Frozen<Zone> { settings.Given<Zone>.get() }

pub fn date_of(moment: Moment) -> Date { local_zone().to_local(moment).date }

pub fn day_of(date: Date) -> Day? { day_in(local_zone(), date) }

// Returns none for the calendar's last date, which has no midnight after it.
pub fn day_in(zone: Zone, date: Date) -> Day? {
  next = try date.plus_days(1)
  Day { begins: zone.start_of_day(date), ends: zone.start_of_day(next) }
}

// The schedule is kept to the minute, so that a few seconds never push a job or send a mail.
pub fn minute_of(moment: Moment) -> Moment { moment.round_down(1m) }

pub spec fn is_minute_of(minute: Moment, moment: Moment) -> Bool { minute == moment.round_down(1m) }

// As in "10:35 on Monday 1 March".
pub fn in_words(moment: Moment) -> Text { local_zone().format("%H:%M on %A %-d %B", moment) }
