// What a customer has booked.
import json { Json }

pub type Name = Text where 1 <= it.size <= 200
pub type Email = Text where 1 <= it.size <= 254
pub type Address = Text where 1 <= it.size <= 300

// An appointment falls within one day, so neither of these can be longer than that.
pub type JobMinutes = Int where 1 <= it <= 24 * 60
pub type TravelMinutes = Int where 0 <= it <= 24 * 60

// When the customer has agreed that the job may start, including both ends.
pub data Window is Json { opens: Moment, closes: Moment }

pub data Appointment {
  id: Text,
  customer: Name,
  email: Email,
  address: Address,
  planned_start: Moment,
  duration_minutes: JobMinutes,
  window: Window,
} where window.opens <= planned_start <= window.closes
