import ./peaks { peaks_of }
import ./tariff { example_tiers }

// The target ends at 5 kW, so the three peaks have to stay under 15 kWh.
pub fn month_of(first_days: [Wh], usual_peak: Watts = 0) -> Month {
  Month { peaks: peaks_of(first_days), tiers: example_tiers, target_tier: 2, usual_peak }
}

test "low peaks on other days leave more room today" {
  expect month_of([4_000, 3_000, 2_000]).ceiling(3) == 7_999
  expect month_of([6_000, 5_000, 2_000]).ceiling(3) == 3_999
}

test "today's own peak doesn't count against today" {
  expect month_of([4_000, 3_000, 7_000]).ceiling(2) == 7_999
  expect month_of([4_000, 3_000, 7_000]).ceiling(3) == 3_999
}

test "the usual peak is kept for the days to come, as long as there are any" {
  expect month_of([], 3_000).ceiling(0) == 8_999
  expect month_of([], 3_000).ceiling(29) == 11_999
  expect month_of([], 3_000).ceiling(30) == 14_999
}

test "keeping the usual peak never takes away a peak that's already set" {
  expect month_of([9_000, 2_500, 2_400], 4_000).ceiling(3) == 2_400
  expect month_of([9_000, 2_500, 2_400, 3_000], 4_000).ceiling(3) == 3_000
}

test "a tier's headroom opens at the watt-hour that makes it unavoidable" {
  expect month_of([5_000, 5_000, 4_999]).ceiling(3) == 4_999
  expect month_of([5_000, 5_000, 5_000]).ceiling(3) == 19_999
  expect month_of([15_000]).ceiling(1) == 14_999
  expect month_of([30_000]).is_unlimited()
}

test "an agreement can raise the tier, and never lowers it" {
  month = month_of([4_000, 3_000])
  expect Month { ..month, agreed_tier: 3 }.ceiling(2) == 22_999
  expect Month { ..month, agreed_tier: 1 }.ceiling(2) == 7_999
}

test "a level has to fit on every day that's left, with one margin" {
  expect Month { ..month_of([]), margin: 100 }.highest_level(0) == 4_966
  expect Month { ..month_of([6_000]), margin: 100 }.highest_level(each(0, 1, 28)) == 4_449
  expect month_of([6_000]).highest_level(29) == 4_499
  expect month_of([6_000]).highest_level(30) == 8_999
  expect Month { ..month_of([14_999]), margin: 100 }.highest_level(1) == 0
}

test "the usual peak limits the level as it does each day's ceiling" {
  expect Month { ..month_of([10_000], 3_000), margin: 100 }.highest_level(each(0, 1)) == 1_899
}

test "a level is kept for the days to come, but not out of a peak that's already set" {
  expect month_of([], 3_000).ceiling_keeping(0, each(0, 3_000)) == 8_999
  expect month_of([], 3_000).ceiling_keeping(0, 4_500) == 5_999
  expect month_of([7_000], 3_000).ceiling_keeping(0, 4_500) == 7_000
  expect month_of([], 3_000).ceiling_keeping(30, 4_500) == 14_999
}
