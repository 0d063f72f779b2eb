// Turns dates into days from today, which is all that the forecast counts, and back again.
import time { Date }
import ./demand { Weeks }
import ./shelf { Day, no_expiry }

// The calendar days that a new order takes to come.
pub type LeadDays = Int where 0 <= it <= 365

// The weeks of usage before today, and the weeks to forecast from it.
pub data Period { today: Date, weeks_back: Weeks, weeks_ahead: Weeks }

pub fn Period.day_of(self, date: Date) -> Day { time.days_between(@today, date) }

pub fn Period.expiry_of(self, expires: Date?) -> Day {
  if expires is some(date) { @day_of(date) } else { no_expiry }
}

pub fn Period.date_of(self, day: Day) -> Date {
  @today.plus_days(day) else panic("a day is a record's date, or within a year of today")
}

// What the claims mean by an expiry date.
pub spec fn last_good_day(expires: Date?, today: Date) -> Day {
  if expires is some(date) { time.days_between(today, date) } else { no_expiry }
}
