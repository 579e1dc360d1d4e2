fn season(from: Str, to: Str) -> Season? {
  json.try_decode<Season>(json.object().put("from", from).put("to", to).finish())
}

fn last_open(from: Str, to: Str, latest: Str) -> Text {
  closed = season(from, to) else panic("that's a season")
  date = time.Date.parse(latest) else panic("that's a date")
  "{time.Date.from_day_number(closed.last_open_by(date.day_number()))}"
}

test "a season reads back as it was written" (closed: Season) {
  expect json.try_decode<Season>(json.encode(closed)) == closed
}

test "an end is a month and a day that every year has, in exactly that form" {
  expect season("01-05", "12-31").map(it => json.encode(it)) == `{"from":"01-05","to":"12-31"}`
  for end in [
    "02-29", "11-31", "13-01", "00-10", "01-00", "1-5", "1-05", "01-5", "+1-05", "01-+5", "001-05",
    "0105", "01/05", " 01-05", "01-05 ", "01-05\n", "01-05T00:00", "2027-01-05", "--01-05", "١-٥",
    "",
  ] {
    expect season(end, "06-15") is none and season("06-15", end) is none
  }
}

test "a season is refused only if it closes all of an ordinary year" {
  year = List.filled_by(365, i => "{time.Date.from_day_number(i)}".replace("1970-", ""))
  for i, from in year {
    for length in [1, 2, 364, 365] {
      expect (season(from, year[(i + length - 1) % 365]) is none) == (length == 365)
    }
  }
}

test "both ends are closed, and the days beside them are open" {
  expect last_open("11-10", "12-10", "2027-11-09") == "2027-11-09"
  expect last_open("11-10", "12-10", each("2027-11-10", "2027-12-10")) == "2027-11-09"
  expect last_open("11-10", "12-10", "2027-12-11") == "2027-12-11"
  expect last_open("11-12", "11-12", "2027-11-12") == "2027-11-11"
}

test "a season may run over New Year" {
  expect last_open("12-20", "03-31", each("2027-12-20", "2028-01-01", "2028-03-31")) == "2027-12-19"
  expect last_open("12-20", "03-31", "2028-04-01") == "2028-04-01"
  expect last_open("01-01", "01-31", "2028-01-15") == "2027-12-31"
  expect last_open("06-16", "06-14", "2028-06-14") == "2027-06-15"
}

test "February 29 is closed only if it's inside the season" {
  expect last_open("02-28", "03-01", "2028-02-29") == "2028-02-27"
  expect last_open("12-01", "02-28", "2028-02-29") == "2028-02-29"
  expect last_open("03-01", "04-30", "2028-03-02") == "2028-02-29"
  expect last_open("03-01", "04-30", "2100-03-02") == "2100-02-28"
  expect last_open("03-01", "02-27", "2029-02-27") == "2028-02-29"
}

test "even the longest seasons have an open day less than a year back" {
  year = each(1900, 2028, 2029, 9999)
  for i in 0..365 {
    date = time.Date.from_day_number(i)
    to = MonthDay { month: date.month, day: date.day }
    latest = time.Date { year, month: to.month, day: to.day }.day_number()
    expect 363 <= latest - Season { from: to.next().next(), to }.last_open_by(latest) <= 365
  }
}
