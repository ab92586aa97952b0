import ./allowance { month_of }

// Today's ceiling is 7.999 kWh, and the house draws 1 kW.
fn offer_at(minute: Int, usage: Usage, fill: Wh = 100_000) -> Offer {
  hour = Hour { usage, elapsed: minute * 60 }
  offer(month_of([4_000, 3_000]), 2, hour, Loads { charger: 11_000, house: 1_000 }, fill)
}

test "the charger gets the room that the house isn't expected to use" {
  expect offer_at(0, Usage {}) == Offer { watts: 6_999, wh: 6_999 }
  expect offer_at(30, Usage { wh: 5_999, seconds: 1_800 }) == Offer { watts: 3_000, wh: 1_500 }
  expect offer_at(0, Usage {}, fill: 4_000) == Offer { watts: 3_000, wh: 3_000 }
}

test "the charger gets no more than it can draw, and nothing once the hour is full" {
  expect offer_at(45, Usage { wh: 500, seconds: 2_700 }) == Offer { watts: 11_000, wh: 2_750 }
  expect offer_at(45, Usage { wh: each(7_800, 9_000), seconds: 2_700 }) == Offer { watts: 0, wh: 0 }
}

test "asking again without a new reading doesn't offer the same room twice" {
  usage = Usage { wh: 5_999, seconds: 1_800 }
  expect offer_at(50, usage) == Offer { watts: 3_000, wh: 500 }
}

test "a meter whose clock runs ahead can report the hour's end early" {
  expect offer_at(59, Usage { wh: 7_939, seconds: 3_600 }) == Offer { watts: 2_600, wh: 43 }
}
