// Proves that a charger which follows its limits keeps the tier, however often it asks in an hour,
// and whether it goes by kW or by amperes. Nothing calls this code.
import ./allowance { Month, month_stays_on_course }
import ./amperes { Steps }
import ./charging { Hour, final_wh }
import ./peaks { top_days }
import ./units { Watts, WattsPerAmp, Wh }

// What stays the same all hour. The charger goes by amperes if it has `watts_per_amp`.
pub spec data Home { house: Watts, charger: Watts, watts_per_amp: WattsPerAmp? }

// One second of an hour, in which the whole household used `joules`. The charger's latest limit was
// `watts`, or in amperes `steps`, which was worked out from `month` and `hour`.
pub spec data Second { joules: Int, watts: Watts, steps: Steps, month: Month, hour: Hour }

// The watts that a limit allows: `low` until the second `rise`, and `high` from then on.
spec data Curve { low: Int, high: Int, rise: Int }

spec fn Home.curve(self, second: Second) -> Curve {
  per_amp = @watts_per_amp else return Curve { low: second.watts, high: second.watts, rise: 3_600 }
  Steps { lower, higher, higher_from } = second.steps
  Curve { low: lower * per_amp, high: higher * per_amp, rise: higher_from }
}

spec fn Curve.at(self, second: Int) -> Int {
  if second < @rise { @low } else { @high }
}

spec fn Curve.joules_until(self, end: Int) -> Int {
  @low * end + (@high - @low) * max(end - @rise, 0)
}

// Of two curves for one home, the one with the higher rank is at least as high in every second.
spec fn Curve.rank(self) -> Int { @low * 3_601 - @rise }

spec fn joules_in(seconds: [Second]) -> Int { seconds.sum(second => second.joules) }

// Whether `after` is `before` with an hour of `day` reported at `wh`.
spec fn has_reading(before: Month, after: Month, day: Int, wh: Int) -> Bool {
  after == Month { ..before, peaks: after.peaks }
    and after.peaks.size == before.peaks.size
    and every other in 0..before.peaks.size {
      after.peaks[other]
        == if other == day { max(before.peaks[other], wh) } else { before.peaks[other] }
    }
}

// Whether the limit for second `at` came from a true reading, rounded down to a watt-hour. It may
// be as old as the hour, when nothing had been used.
spec fn is_metered(seconds: [Second], at: Int) -> Bool {
  Second { hour, .. } = seconds.get(at) else return false
  hour.usage.seconds <= hour.elapsed <= at
    and hour.usage.wh == joules_in(seconds[..hour.usage.seconds]) / 3_600
}

// Whether the house kept within its power in second `at`, and the charger within its latest limit.
// What this asks of the steps is claimed of each reply, in limit_spec.stet.
spec fn is_followed(home: Home, seconds: [Second], at: Int) -> Bool {
  second = seconds.get(at) else return false
  is_metered(seconds, at)
    and 0 <= second.joules <= home.house + home.curve(second).at(at)
    and if home.watts_per_amp is some(per_amp) {
      second.steps.stand_for(second.watts, second.hour.usage.seconds, home.charger, per_amp)
    }
}

// Whether the limit reckoned that the hour would end at `wh` or less.
spec fn Second.stays_under(self, house: Int, wh: Int) -> Bool {
  @watts == 0 or final_wh(@hour, house, @watts) <= wh
}

// Whether the limit left `error` of its month's ceiling, where that month is `before` with the
// hour's reading. That's claimed of each reply too, for any `error` up to the margin in force.
spec fn Second.keeps_tier(self, before: Month, day: Size, house: Watts, error: Wh) -> Bool {
  day < before.peaks.size
    and has_reading(before, @month, day, @hour.usage.wh)
    and @stays_under(house, @month.ceiling(day) - error)
}

// This is the step from one hour to the next, and `month_begins_on_course` is the first. The meter
// bills the hour at `billed`, which may be `error` too high.
pub proof fn followed_hour_keeps_the_tier(
  before: Month,
  after: Month,
  day: Size,
  home: Home,
  error: Wh,
  seconds: [Second],
  billed: Wh,
) {
  require day < before.peaks.size, before.is_on_course(day)
  require home.house + error <= max(before.usual_peak, before.ceiling(day))
  require seconds.size == 3_600
  require every at in 0..seconds.size { is_followed(home, seconds, at) }
  require every second in seconds { second.keeps_tier(before, day, home.house, error) }

  require billed <= joules_in(seconds) / 3_600 + error, has_reading(before, after, day, billed)

  claim joules_in(seconds) / 3_600 + error <= before.ceiling(day)
  claim after.is_on_course(day) and after.is_on_course(day + 1)
  claim every index in 0..before.tiers.size { after.must_avoid(index) == before.must_avoid(index) }

  ceiling_has_room_for_the_house(before, day)
  limits_stay_under_the_ceiling(before, day, home, error, seconds, 3_600)
  hour_ends_as_reckoned(home, seconds, 3_600, before.ceiling(day) - error)
  month_stays_on_course(before, after, day, billed)
}

proof fn limits_stay_under_the_ceiling(
  before: Month,
  day: Size,
  home: Home,
  error: Wh,
  seconds: [Second],
  count: Size,
) {
  require day < before.peaks.size, home.house + error <= before.ceiling(day)
  require count <= seconds.size, seconds.size == 3_600
  require every at in 0..seconds.size { is_followed(home, seconds, at) }
  require every second in seconds { second.keeps_tier(before, day, home.house, error) }

  claim every at in 0..count {
    seconds[at].stays_under(home.house, before.ceiling(day) - error)
  }

  if count > 0 {
    second = seconds[count - 1]
    limits_stay_under_the_ceiling(before, day, home, error, seconds, count - 1)
    hour_ends_as_reckoned(home, seconds, second.hour.usage.seconds, before.ceiling(day) - error)
    reading_raises_no_ceiling(before, second.month, day, second.hour.usage.wh)
  }
}

// An hour ends no higher than the highest that its limits reckoned with, or the house alone. So
// whatever room each of them leaves, such as the month's level, the hour leaves too.
pub proof fn hour_ends_as_reckoned(home: Home, seconds: [Second], count: Size, wh: Wh) {
  require count <= seconds.size <= 3_600, home.house <= wh
  require every at in 0..count { is_followed(home, seconds, at) }
  require every at in 0..count { seconds[at].stays_under(home.house, wh) }

  claim 0 <= joules_in(seconds[..count]) < (wh + 1) * 3_600

  // No second drew more than the highest limit allows in it, and that fits from its own reading on.
  if count > 0 {
    top = highest(home, seconds, count)
    (second, curve) = (seconds[top], home.curve(seconds[top]))
    from = if second.watts == 0 { 0 } else { second.hour.usage.seconds }
    prove every at in 0..count { 0 <= seconds[at].joules <= home.house + curve.at(at) } by {
      higher_rank_is_higher(home, seconds, at, top)
    }

    adds_at_most(seconds, from, count, home.house, curve)
    curve_is_within_its_power(home, seconds, top, from, count)
    prove joules_in(seconds[..from]) + (home.house + second.watts) * (3_600 - from)
      < (wh + 1) * 3_600
    adds_at_most(seconds, 0, count, home.house, curve)
  }
}

spec fn highest(home: Home, seconds: [Second], count: Int) -> Int {
  claim if 0 < count <= seconds.size {
    0 <= result < count and every at in 0..count {
      home.curve(seconds[at]).rank() <= home.curve(seconds[result]).rank()
    }
  }

  if count <= 1 or count > seconds.size { return 0 }
  earlier = highest(home, seconds, count - 1)
  is_higher = home.curve(seconds[earlier]).rank() >= home.curve(seconds[count - 1]).rank()
  if is_higher { earlier } else { count - 1 }
}

proof fn higher_rank_is_higher(home: Home, seconds: [Second], at: Size, top: Size) {
  require is_followed(home, seconds, at), is_followed(home, seconds, top)
  require home.curve(seconds[at]).rank() <= home.curve(seconds[top]).rank()
  claim home.curve(seconds[at]).at(at) <= home.curve(seconds[top]).at(at)
}

proof fn curve_is_within_its_power(home: Home, seconds: [Second], at: Size, from: Size, to: Size) {
  require is_followed(home, seconds, at), from <= to <= 3_600
  require seconds[at].watts == 0 or from == seconds[at].hour.usage.seconds

  spec curve = home.curve(seconds[at])
  claim curve.joules_until(to) - curve.joules_until(from) <= seconds[at].watts * (3_600 - from)
}

proof fn adds_at_most(seconds: [Second], from: Size, to: Size, house: Int, curve: Curve) {
  require from <= to <= seconds.size
  require every at in from..to { 0 <= seconds[at].joules <= house + curve.at(at) }
  claim 0
    <= joules_in(seconds[..to]) - joules_in(seconds[..from])
    <= house * (to - from) + curve.joules_until(to) - curve.joules_until(from)

  if from < to { adds_at_most(seconds, from, to - 1, house, curve) }
}

proof fn ceiling_has_room_for_the_house(month: Month, day: Size) {
  require day < month.peaks.size, month.is_on_course(day)
  claim month.usual_peak <= month.ceiling(day)
}

proof fn reading_raises_no_ceiling(before: Month, after: Month, day: Size, wh: Wh) {
  require day < before.peaks.size, wh <= before.ceiling(day), has_reading(before, after, day, wh)
  claim after.ceiling(day) <= before.ceiling(day)

  prove every index in 0..before.tiers.size {
    if before.must_avoid(index) { after.must_avoid(index) }
  }

  prove after.peaks[top_days(after.peaks)[2]] <= before.ceiling(day)
  prove every other in 0..before.peaks.size {
    other == day or after.expected(other, day) == before.expected(other, day)
  }
}
