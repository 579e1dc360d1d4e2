// The part of each year when an owner asks that nobody visit.
import json { Json }
import time { DayNumber }

const ordinary_year = 2027

// A day that every year has, so it's never February 29.
pub data MonthDay { month: time.Month, day: time.Day }
  where @day <= time.days_in_month(ordinary_year, @month)

pub MonthDay is Shown {
  fn text(self) -> Text { "{@month.zero_pad(2)}-{@day.zero_pad(2)}" }
}

pub MonthDay is FromText {
  misfit = "must be a month and a day, such as 11-10, and not 02-29"

  fn read(text: Str) -> MonthDay? {
    date = try time.Date.parse("{ordinary_year}-{text}")
    MonthDay { month: date.month, day: date.day }
  }
}

// The day after this one, in an ordinary year.
fn MonthDay.next(self) -> MonthDay {
  if @day < time.days_in_month(ordinary_year, @month) {
    MonthDay { month: @month, day: @day + 1 }
  } else {
    MonthDay { month: @month % 12 + 1, day: 1 }
  }
}

// Both ends are closed. It runs over New Year if `to` is earlier than `from`.
pub data Season { from: MonthDay, to: MonthDay }
  where @to.next() != @from, "can't close the whole year"

pub Season is Json

fn Season.closes(self, date: time.Date) -> Bool {
  has_begun = (date.month, date.day) >= (@from.month, @from.day)
  has_ended = (date.month, date.day) > (@to.month, @to.day)
  spans_new_year = (@to.month, @to.day) < (@from.month, @from.day)
  if spans_new_year { has_begun or not has_ended } else { has_begun and not has_ended }
}

// This day if it's open, or else the last one before it that is. That's less than a year back.
pub fn Season.last_open_by(self, latest: DayNumber) -> DayNumber {
  claim result <= latest and not is_closed(self, result)
  claim every day: DayNumber {
    if result < day <= latest { is_closed(self, day) }
  }

  var day = latest
  while @closes(time.Date.from_day_number(day)) { day -= 1 }
  day
}

// The claims use this, and not `closes`, so that a slip in either one fails the proof.
pub spec fn is_closed(season: Season?, day: DayNumber) -> Bool {
  date = time.Date.from_day_number(day)
  season is some(closed) and includes(closed, date.month, date.day)
}

spec fn includes(season: Season, month: Int, day: Int) -> Bool {
  from = 100 * season.from.month + season.from.day
  to = 100 * season.to.month + season.to.day
  if from <= to { from <= 100 * month + day <= to } else { not (to < 100 * month + day < from) }
}

// No owner can shut stewards out for good.
pub proof fn every_year_has_an_open_day(season: Season) {
  claim any open: MonthDay { not includes(season, open.month, open.day) }

  // It's the day after the season ends.
  prove not includes(season, season.to.next().month, season.to.next().day)
}
