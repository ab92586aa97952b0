fn place_of(text: Str) -> Text {
  moment = time.parse(text) else panic("that's a time")
  "{date_of(moment)} {hour_of_day(moment)}"
}

test "a day and a month begin at midnight in Norway, in winter and in summer" {
  expect place_of("2027-01-31T22:59:59Z") == "2027-01-31 23"
  expect place_of("2027-01-31T23:00:00Z") == "2027-02-01 0"
  expect place_of("2027-06-30T21:59:59Z") == "2027-06-30 23"
  expect place_of("2027-06-30T22:00:00Z") == "2027-07-01 0"
}

test "the days of the clock changes have 23 and 25 hours" {
  expect place_of("2027-03-28T23:30:00+02:00") == "2027-03-28 22"
  expect place_of("2027-10-31T02:30:00+02:00") == "2027-10-31 2"
  expect place_of("2027-10-31T02:30:00+01:00") == "2027-10-31 3"
  expect place_of("2027-10-31T23:30:00+01:00") == "2027-10-31 24"
}

// Clocks go forward on March's last Sunday, and back on October's.
fn hours_in(date: Date) -> Int {
  is_last_sunday = date.weekday() == sunday and date.day > 24
  if is_last_sunday and date.month == 3 { return 23 }
  if is_last_sunday and date.month == 10 { 25 } else { 24 }
}

const sunday = Date { year: 2027, month: 3, day: 28 }.weekday()

// This counts hours from a known midnight, so it doesn't depend on the zone's tables.
test "every hour from 2025 to 2060 is filed under its own day and month" {
  var moment = time.parse("2025-01-01T00:00:00+01:00") else panic("that's a time")
  for month in YearMonth { year: 2025, month: 1 }.through(YearMonth { year: 2060, month: 12 }) {
    for date in dates_in(month) {
      (midnight, hours) = (moment, hours_in(date))
      for hour in 0..hours {
        for within_it in [moment, moment + 1h - 1us] {
          expect date_of(within_it) == date and hour_of_day(within_it) == hour
          expect start_of_hour(within_it) == moment
        }

        moment += 1h
      }

      expect start_of(date) == midnight and end_of(date) == moment
      expect daytime_of(date) == (moment - 18h, moment - 2h)
      expect daytime_until(moment - 3h) - daytime_until(midnight) == 15 * 3_600
      expect daytime_until(moment) - daytime_until(midnight) == 16 * 3_600
      expect month_after(date) == month.plus_months(1)
    }
  }
}
