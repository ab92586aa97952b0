// The beginning and the deadline in UTC of the booking for a date in 2027.
fn times(date: Str, from: Str, by: Str) -> Text {
  routine = Routine {
    driver: "",
    car: "",
    wh: 1,
    days: copy Weekday.all,
    from: ClockTime.read(from) else panic("that's a time"),
    by: ClockTime.read(by) else panic("that's a time"),
    made: Moment.epoch(),
  }

  booking = routine.booking("", Date.parse("2027-{date}") else panic("that's a date"))
    else panic("every day has one")
  (begins, due) = ("{booking.from}", "{booking.need.due}")
  "{begins[5..16]} {due[5..16]}"
}

test "a booking begins at the last `from` before its deadline" {
  expect times("01-12", "17:00", "07:00") == "01-11T16:00 01-12T06:00"
  expect times("01-12", "06:59", "07:00") == "01-12T05:59 01-12T06:00"
  expect times("01-12", "07:00", "07:00") == "01-11T06:00 01-12T06:00"
  expect times("01-01", "22:00", "00:00") == "12-31T21:00 12-31T23:00"
}

test "a time that the clocks skip means 03:00" {
  expect times("03-28", "22:00", each("02:00", "02:59", "03:00")) == "03-27T21:00 03-28T01:00"
  expect times("03-28", "02:30", "06:00") == "03-28T01:00 03-28T04:00"
  expect times("03-29", "02:30", "01:00") == "03-28T01:00 03-28T23:00"
  expect times("03-28", "02:15", "02:45") == "03-27T01:15 03-28T01:00"
}

test "a time that the clocks repeat means its first" {
  expect times("10-31", "22:00", "02:30") == "10-30T20:00 10-31T00:30"
  expect times("10-31", "02:30", "03:00") == "10-31T00:30 10-31T02:00"
}
