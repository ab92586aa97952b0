fn place_of(text: Str) -> Text {
  moment = time.parse(text) else panic("that's a time")
  "{date_of(moment)} {hour_of_day(moment)}"
}

test "a day and a month begin at midnight in Norway, in winter and in summer" {
  expect place_of("2027-01-31T22:59:59Z") == "2027-01-31 23"
  expect place_of("2027-01-31T23:00:00Z") == "2027-02-01 0"
  expect place_of("2027-06-30T21:59:59Z") == "2027-06-30 23"
  expect place_of("2027-06-30T22:00:00Z") == "2027-07-01 0"
}

test "the days of the clock changes have 23 and 25 hours" {
  expect place_of("2027-03-28T23:30:00+02:00") == "2027-03-28 22"
  expect place_of("2027-10-31T02:30:00+02:00") == "2027-10-31 2"
  expect place_of("2027-10-31T02:30:00+01:00") == "2027-10-31 3"
  expect place_of("2027-10-31T23:30:00+01:00") == "2027-10-31 24"
}
