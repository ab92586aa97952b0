import ./planner { Night, evening }

test "the plan gives each hour's room and charge, until the deadline" {
  found = plan(evening([3_000, 3_000], 34_000))
  expect found.hours.map(hour => hour.charge) == List.filled(8, 4_000) + [2_000]

  // Tonight's peak of 5 kWh leaves less for tomorrow.
  expect found.hours[1].room == 8_999 and found.hours[2].room == 6_999
}

test "the hours add up to the plan, and no higher tier delivers less" (night: Night) {
  outlook = night.outlook()
  found = plan(outlook)
  expect found.hours.sum(hour => hour.charge) == found.shares.sum()
  expect found.hours.all(hour => 0 <= hour.charge <= (hour.room else 11_000))
  expect upgrades(outlook).all(upgrade => 0 <= upgrade.shortfall <= found.shortfall)
}
