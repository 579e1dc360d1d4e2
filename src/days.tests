fn at(text: Str) -> Moment { time.parse(text) else panic("that's a time") }

test "a date is accepted once it has begun somewhere" {
  date = time.Date.parse("2027-03-02") else panic("that's a date")
  expect past_day("date", date, at("2027-03-01T09:59:59Z")) fails error.Error { status: 400, .. }
  expect date_of(past_day("date", date, at("2027-03-01T10:00:00Z"))) == date
}
