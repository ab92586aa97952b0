fn day_after(usages: [Usage]) -> Day {
  var day = Day {}
  for usage in usages { _ = day.record(7, usage) }
  day
}

test "the order of readings, and repeats of them, make no difference" (usages: List<Usage>) {
  expect day_after(usages) == day_after(usages.reversed() + usages)
}

test "a lower reading doesn't make an earlier one look fresh" {
  earlier = Usage { wh: 2_000, seconds: 600 }
  expect day_after([earlier, Usage { wh: 10, seconds: 1_800 }]).hours[7] == earlier
  expect day_after([earlier, Usage { wh: 2_000, seconds: 1_800 }]).hours[7].seconds == 1_800
}

const noon = time.parse("2027-03-10T12:00:00+01:00") else panic("that's a time")

test "a reading runs from the start of an hour to a time in that hour that has come" {
  expect Reading(noon - 1h, noon, 5, noon).hour == 11
  expect Reading(noon, noon + 60s, 5, noon).usage == Usage { wh: 5, seconds: 60 }
  expect Reading(noon, noon + 61s, 5, noon) fails :in_the_future
  expect Reading(noon - 30m, noon, 5, noon) fails :not_from_an_hour
  expect Reading(noon - 2h, noon, 5, noon) fails :not_within_the_hour
  expect Reading(noon, noon - 1s, 5, noon) fails :not_within_the_hour
  expect Reading(noon, noon + 1h, 5, noon + 24h * 367) fails :too_old
}
