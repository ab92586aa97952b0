pub const example_tiers: Tiers = [
  Tier { from_kw: 0, monthly_nok: 125 },
  Tier { from_kw: 2, monthly_nok: 190 },
  Tier { from_kw: 5, monthly_nok: 300 },
  Tier { from_kw: 10, monthly_nok: 410 },
]

test "an average that's exactly on a threshold is in the higher tier" {
  expect tier_for(example_tiers, 0) == 1
  expect tier_for(example_tiers, 14_999) == 2
  expect tier_for(example_tiers, 15_000) == 3
  expect tier_for(example_tiers, 3_000_000) == 4
}
