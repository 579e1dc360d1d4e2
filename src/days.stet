// Dates. The rules count in day numbers, and requests and replies have calendar dates.
import error
import time

pub const longest_interval = 36_600

// A day from 1900 on, which is early enough that any interval after it still ends on a Date.
pub type Day = Int where -25_567 <= it <= 2_932_896 - longest_interval

// The furthest that any time zone is ahead of UTC.
const furthest_ahead = 14h

pub fn today(now: Moment) -> Day { time.date(now).day_number() }

pub fn date_of(day: time.DayNumber) -> time.Date { time.Date.from_day_number(day) }

// Whether a day has begun in some time zone.
pub fn has_begun(day: Int, now: Moment) -> Bool { day <= today(now + furthest_ahead) }

// Reads the date of something that has happened. It's the caller's local date, so it only has to
// have begun somewhere.
pub fn past_day(field: Str, date: time.Date, now: Moment) -> Day {
  if not has_begun(date.day_number(), now) {
    fail error.with_field(error.bad_request("that date is in the future"), field)
  }

  error.check_field(field, Day.of(date.day_number()), "is before 1900")
}
