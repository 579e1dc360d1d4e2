// The part of each year when an owner asks that nobody visit.
import json { Json }
import time { DayNumber }

const ordinary_year = 2027

// A day that every year has, so it's never February 29.
pub data MonthDay { month: time.Month, day: time.Day }
  where @day <= time.days_in_month(ordinary_year, @month)

pub MonthDay is Shown {
  fn text(self) -> Text { "{@month.zero_pad(2)}-{@day.zero_pad(2)}" }
}

pub MonthDay is FromText {
  misfit = "must be a month and a day, such as 11-10, and not 02-29"

  fn read(text: Str) -> MonthDay? {
    date = try time.Date.parse("{ordinary_year}-{text}")
    MonthDay { month: date.month, day: date.day }
  }
}

// The day after this one, in an ordinary year.
fn MonthDay.next(self) -> MonthDay {
  if @day < time.days_in_month(ordinary_year, @month) {
    MonthDay { month: @month, day: @day + 1 }
  } else {
    MonthDay { month: @month % 12 + 1, day: 1 }
  }
}

// Both ends are closed. It runs over New Year if `to` is earlier than `from`.
pub data Season { from: MonthDay, to: MonthDay }
  where @to.next() != @from, "can't close the whole year"

pub Season is Json

fn Season.closes(self, date: time.Date) -> Bool {
  has_begun = (date.month, date.day) >= (@from.month, @from.day)
  has_ended = (date.month, date.day) > (@to.month, @to.day)
  spans_new_year = (@to.month, @to.day) < (@from.month, @from.day)
  if spans_new_year { has_begun or not has_ended } else { has_begun and not has_ended }
}

// This day if it's open, or else the last one before it that is. That's less than a year back.
pub fn Season.last_open_by(self, latest: DayNumber) -> DayNumber {
  var day = latest
  while @closes(time.Date.from_day_number(day)) { day -= 1 }
  day
}
