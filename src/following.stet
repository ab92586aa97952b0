// Proves that a charger which follows its limits keeps the tier, however often it asks in an hour.
// Nothing calls this code.
import ./allowance { Month, month_stays_on_course }
import ./charging { Hour, final_wh }
import ./peaks { top_days }
import ./units { Watts, Wh }

// One second of an hour, in which the whole household used `joules`. The charger's latest limit was
// `watts`, which was worked out from `month` and `hour`.
pub spec data Second { joules: Int, watts: Watts, month: Month, hour: Hour }

spec fn joules_in(seconds: [Second]) -> Int { seconds.sum(second => second.joules) }

// Whether `after` is `before` with an hour of `day` reported at `wh`.
spec fn has_reading(before: Month, after: Month, day: Int, wh: Int) -> Bool {
  after == Month { ..before, peaks: after.peaks }
    and after.peaks.size == before.peaks.size
    and every other in 0..before.peaks.size {
      after.peaks[other]
        == if other == day { max(before.peaks[other], wh) } else { before.peaks[other] }
    }
}

// Whether the limit for second `at` came from a true reading, rounded down to a watt-hour. It may
// be as old as the hour, when nothing had been used.
spec fn is_metered(seconds: [Second], at: Int) -> Bool {
  Second { hour, .. } = seconds.get(at) else return false
  hour.usage.seconds <= hour.elapsed <= at
    and hour.usage.wh == joules_in(seconds[..hour.usage.seconds]) / 3_600
}

// Whether the house kept within its power in second `at`, and the charger within its latest limit.
// What this asks of the limit is claimed of each reply's power and its amperes, in
// charging_routes.stet, for any `error` up to the margin in force.
spec fn is_followed(
  before: Month,
  day: Size,
  house: Watts,
  error: Wh,
  seconds: [Second],
  at: Int,
) -> Bool {
  Second { joules, watts, month, hour } = seconds.get(at) else return false
  day < before.peaks.size
    and is_metered(seconds, at)
    and has_reading(before, month, day, hour.usage.wh)
    and (watts == 0 or final_wh(hour, house, watts) + error <= month.ceiling(day))
    and 0 <= joules <= house + watts
}

// Whether the house and the charger could draw as in second `at`, from its reading to the hour's
// end, and have the meter end at `ceiling` or less.
spec fn is_sustainable(seconds: [Second], at: Int, ceiling: Int) -> Bool {
  0 <= at < seconds.size and any from in 0..=at {
    joules_in(seconds[..from]) + seconds[at].joules * (3_600 - from) < (ceiling + 1) * 3_600
  }
}

// This is the step from one hour to the next, and `month_begins_on_course` is the first. The meter
// bills the hour at `billed`, which may be `error` too high.
pub proof fn followed_hour_keeps_the_tier(
  before: Month,
  after: Month,
  day: Size,
  house: Watts,
  error: Wh,
  seconds: [Second],
  billed: Wh,
) {
  require day < before.peaks.size, before.is_on_course(day)
  require house + error <= max(before.usual_peak, before.ceiling(day))
  require seconds.size == 3_600
  require every at in 0..seconds.size { is_followed(before, day, house, error, seconds, at) }

  require billed <= joules_in(seconds) / 3_600 + error, has_reading(before, after, day, billed)

  claim joules_in(seconds) / 3_600 + error <= before.ceiling(day)
  claim after.is_on_course(day) and after.is_on_course(day + 1)
  claim every index in 0..before.tiers.size { after.must_avoid(index) == before.must_avoid(index) }

  ceiling_has_room_for_the_house(before, day)
  followed_seconds_are_sustainable(before, day, house, error, seconds, 3_600)
  sustainable_seconds_fit(seconds, 3_600, before.ceiling(day) - error)
  month_stays_on_course(before, after, day, billed)
}

proof fn followed_seconds_are_sustainable(
  before: Month,
  day: Size,
  house: Watts,
  error: Wh,
  seconds: [Second],
  count: Size,
) {
  require day < before.peaks.size, house + error <= before.ceiling(day)
  require count <= seconds.size, seconds.size == 3_600
  require every at in 0..seconds.size { is_followed(before, day, house, error, seconds, at) }

  claim every at in 0..count { is_sustainable(seconds, at, before.ceiling(day) - error) }

  if count > 0 {
    (at, ceiling) = (count - 1, before.ceiling(day) - error)
    second = seconds[at]
    from = second.hour.usage.seconds
    followed_seconds_are_sustainable(before, day, house, error, seconds, at)
    sustainable_seconds_fit(seconds, from, ceiling)
    reading_raises_no_ceiling(before, second.month, day, second.hour.usage.wh)
    watts = second.watts
    if watts == 0 {
      // The house alone can draw its power for the whole hour.
      prove joules_in(seconds[..0]) + second.joules * 3_600 < (ceiling + 1) * 3_600
    } else {
      // The limit reckoned with that draw from its own reading on.
      prove final_wh(second.hour, house, watts) <= ceiling

      // So the second is sustainable from that reading.
      prove joules_in(seconds[..from]) + second.joules * (3_600 - from) < (ceiling + 1) * 3_600
    }
  }
}

// The second that drew the most was sustainable, and none since its reading drew more.
proof fn sustainable_seconds_fit(seconds: [Second], count: Size, ceiling: Wh) {
  require count <= seconds.size <= 3_600
  require every at in 0..count {
    0 <= seconds[at].joules and is_sustainable(seconds, at, ceiling)
  }

  claim 0 <= joules_in(seconds[..count]) < (ceiling + 1) * 3_600

  if count > 0 {
    at = busiest(seconds, count)
    most = seconds[at].joules
    prove every from in 0..=at {
      joules_in(seconds[..count]) <= joules_in(seconds[..from]) + most * (3_600 - from)
    } by {
      adds_at_most(seconds, from, count, most)
    }
  }
}

spec fn busiest(seconds: [Second], count: Int) -> Int {
  claim if 0 < count <= seconds.size {
    0 <= result < count and every at in 0..count { seconds[at].joules <= seconds[result].joules }
  }

  if count <= 1 or count > seconds.size { return 0 }
  earlier = busiest(seconds, count - 1)
  if seconds[earlier].joules >= seconds[count - 1].joules { earlier } else { count - 1 }
}

proof fn adds_at_most(seconds: [Second], from: Size, to: Size, most: Int) {
  require from <= to <= seconds.size
  require every at in from..to { 0 <= seconds[at].joules <= most }
  claim 0 <= joules_in(seconds[..to]) - joules_in(seconds[..from]) <= most * (to - from)

  if from < to { adds_at_most(seconds, from, to - 1, most) }
}

proof fn ceiling_has_room_for_the_house(month: Month, day: Size) {
  require day < month.peaks.size, month.is_on_course(day)
  claim month.usual_peak <= month.ceiling(day)
}

proof fn reading_raises_no_ceiling(before: Month, after: Month, day: Size, wh: Wh) {
  require day < before.peaks.size, wh <= before.ceiling(day), has_reading(before, after, day, wh)
  claim after.ceiling(day) <= before.ceiling(day)

  prove every index in 0..before.tiers.size {
    if before.must_avoid(index) { after.must_avoid(index) }
  }

  prove after.peaks[top_days(after.peaks)[2]] <= before.ceiling(day)
  prove every other in 0..before.peaks.size {
    other == day or after.expected(other, day) == before.expected(other, day)
  }
}
