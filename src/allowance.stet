// How high an hour may go without moving the month into a dearer tier.
//
// Each of these words is for what the house and the charger use together in one hour:
// - A day's *ceiling* is the most that the tier allows.
// - The month's *level* is what its bookings call for, and is kept free on its later days.
// - A day's *cap* is the most that the planner chooses to use of its ceiling.
// - An hour's *fill* is how much of its day's cap the planner uses in that hour.
//
// The planner chooses among bounds from this file. On any day,
//
//   usual_cap, least_cap <= free_cap <= ceiling_keeping(level) <= charging_ceiling <= ceiling
//
// Today's cap is from `least_cap` to `ceiling_keeping`, and only sets a new peak above `free_cap`.
// An hour is filled to `usual_cap`, if its day's cap allows, and further only for a need.
import ./peaks { Peaks, reaches, top_days, top_total, top_two_except }
import ./tariff { TierNumber, Tiers }
import ./units { Nok, Watts, Wh, max_wh }

pub data Month {
  peaks: Peaks,
  tiers: Tiers,
  target_tier: TierNumber,
  agreed_tier: TierNumber? = none,
  usual_peak: Watts = 0,
  margin: Wh = 0,
}

// What to keep for each day to come, and for the house in the daytime. A house that draws `house`
// for an hour peaks at that at least, whatever its owner says is usual.
pub fn peak_to_keep(usual_peak: Watts, house: Watts) -> Watts { max(usual_peak, house) }

// Days with no readings count as 0, so no later reading can bring the month below this tier.
pub fn Month.tier_so_far(self) -> TierNumber { tariff.tier_for(@tiers, top_total(@peaks)) }

// The tier that the charger has to stay within.
pub fn Month.tier_in_force(self) -> TierNumber {
  max(max(@target_tier, @agreed_tier else @target_tier), @tier_so_far())
}

pub fn Month.fee(self, tier: TierNumber) -> Nok { @tiers[tier - 1].monthly_nok }

// The last tier has no end, so only the charger's own size limits it.
pub fn Month.is_unlimited(self) -> Bool { @tier_in_force() >= @tiers.size }

// Whether the tier at this index is one to keep out of: the owner hasn't chosen it or agreed to it,
// and the readings so far haven't reached it.
pub spec fn Month.must_avoid(self, index: Int) -> Bool {
  0 <= index < @tiers.size
    and index + 1 > @target_tier
    and index + 1 > (@agreed_tier else 0)
    and not reaches(@peaks, 3 * @tiers[index].from_kw.units)
}

// Whether an hour of `day` can come to `wh`, and leave the month out of every such tier.
pub spec fn Month.can_bear(self, day: Int, wh: Int) -> Bool {
  every index in 0..@tiers.size {
    if @must_avoid(index) {
      every a in 0..@peaks.size {
        every b in 0..@peaks.size {
          a == b
            or a == day
            or b == day
            or @peaks[a] + @peaks[b] + wh < 3 * @tiers[index].from_kw.units
        }
      }
    }
  }
}

// The peak to reckon with for `other`, as seen from `day`.
pub spec fn Month.expected(self, other: Int, day: Int) -> Int {
  peak = @peaks.get(other) else 0
  if other > day { max(peak, @usual_peak) } else { peak }
}

// Like `can_bear`, with the house reaching its usual peak on each later day.
spec fn Month.leaves_usual_peaks(self, day: Int, wh: Int) -> Bool {
  every index in 0..@tiers.size {
    every a in 0..@peaks.size {
      every b in 0..@peaks.size {
        if @must_avoid(index) and a != b and a != day and b != day {
          @expected(a, day) + @expected(b, day) + wh < 3 * @tiers[index].from_kw.units
        }
      }
    }
  }
}

// The most that the whole household may use in one hour of `day`.
pub fn Month.ceiling(self, day: Size) -> Wh {
  require day < @peaks.size
  claim @can_bear(day, result)

  // Peaks that are already set can be used again.
  claim result >= @peaks[day] and result >= @peaks[top_days(@peaks)[2]]

  // A new peak leaves room for the usual one on the days to come.
  claim result == max(@peaks[day], @peaks[top_days(@peaks)[2]]) or @leaves_usual_peaks(day, result)

  // Nothing is held back but the usual peak: one more watt-hour would reach a tier to avoid.
  claim result == max_wh or any index in 0..@tiers.size {
    @must_avoid(index) and any a in 0..@peaks.size {
      any b in 0..@peaks.size {
        a != b
          and a != day
          and b != day
          and @expected(a, day) + @expected(b, day) + result + 1 >= 3 * @tiers[index].from_kw.units
      }
    }
  }

  if @is_unlimited() { return max_wh }
  max(@room_beside(day, @usual_peak), @peak_already_set(day))
}

// What the tier leaves for a peak on `day`, if each later day reaches `kept`. It may be negative.
fn Month.room_beside(self, day: Size, kept: Wh) -> Int {
  next_tier = @tiers[@tier_in_force()]  // Tiers are numbered from 1.
  expected: Peaks = List.filled_by(@peaks.size, other => {
    if other > day { max(@peaks[other], kept) } else { @peaks[other] }
  })

  (first, second) = top_two_except(expected, day)
  next_tier.first_total() - 1 - expected[first] - expected[second]
}

// How high the charger may take an hour of `day`. The top tier has no edge to stay clear of.
pub fn Month.charging_ceiling(self, day: Size) -> Wh {
  require day < @peaks.size
  claim result == 0 or @can_bear(day, result + @margin)
  claim result == if @is_unlimited() { max_wh } else { max(@ceiling(day) - @margin, 0) }

  ceiling = @ceiling(day)
  if ceiling == max_wh { ceiling } else { max(ceiling - @margin, 0) }
}

// An hour of `day` that stays at or below this leaves the month's three peaks as they are.
fn Month.peak_already_set(self, day: Size) -> Wh { max(@peaks[day], @peaks[top_days(@peaks)[2]]) }

// Whether `level` is up to the peaks that are already set, or as near them as the margin allows.
spec fn Month.reuses_peaks(self, day: Size, level: Wh) -> Bool {
  (level >= @peaks[day] and level >= @peaks[top_days(@peaks)[2]])
    or (not @is_unlimited() and level + @margin >= @ceiling(day))
}

// How high an hour of `day` goes when no need calls for anything else. That's never to a peak
// that's already set: a house that draws a little more than expected would then raise it hour by
// hour.
pub fn Month.usual_cap(self, day: Size) -> Wh {
  require day < @peaks.size
  claim result <= @usual_peak and result <= @free_cap(day)
  claim result == @usual_peak or result + @margin >= @ceiling(day)

  min(@usual_peak, @charging_ceiling(day))
}

// How high an hour of `day` can go at no cost: to a peak that's already set, or to the one that the
// house is expected to set anyway.
pub fn Month.free_cap(self, day: Size) -> Wh {
  require day < @peaks.size
  claim @reuses_peaks(day, result) and result <= @charging_ceiling(day)
  claim result <= max(max(@peaks[day], @peaks[top_days(@peaks)[2]]), @usual_peak)

  min(max(@peak_already_set(day), @usual_peak), @charging_ceiling(day))
}

// How high an hour of `day` can go at no cost to the next day. On the two days before a month's
// last, too few usual peaks are left to take the place of one that only the charger has set.
pub fn Month.least_cap(self, day: Size) -> Wh {
  require day < @peaks.size
  claim @reuses_peaks(day, result) and result <= @free_cap(day)
  claim result == @free_cap(day) or day + 2 == @peaks.size or day + 3 == @peaks.size

  days_left = @peaks.size - 1 - day
  if 1 <= days_left <= 2 { min(@peak_already_set(day), @free_cap(day)) } else { @free_cap(day) }
}

// The peak of `other` once each day from `day` on has reached `level`.
spec fn Month.filled(self, other: Int, day: Int, level: Int) -> Int {
  peak = @peaks.get(other) else 0
  if other >= day { max(peak, level) } else { peak }
}

// Whether the month keeps its tier if each day from `day` on reaches `level`, and any one of them
// ends higher by the margin.
pub spec fn Month.lets_reach(self, day: Int, level: Int) -> Bool {
  every index in 0..@tiers.size {
    if @must_avoid(index) {
      every a in day..@peaks.size {
        every b in 0..@peaks.size {
          every c in 0..@peaks.size {
            a == b
              or a == c
              or b == c
              or @filled(a, day, level + @margin) + @filled(b, day, level) + @filled(c, day, level)
                < 3 * @tiers[index].from_kw.units
          }
        }
      }
    }
  }
}

// The highest level that every day from `day` on can reach, with room for the margin on any one of
// them. It's 0 if the margin leaves nothing.
pub fn Month.highest_level(self, day: Size) -> Wh {
  require day < @peaks.size
  claim result == 0 or @lets_reach(day, result)

  if @is_unlimited() { return max_wh }
  (days_left, spare) = (@peaks.size - day, @tiers[@tier_in_force()].first_total() - 1 - @margin)

  // One, two or all three of the peaks that count may be at the level.
  var level: Int = max_wh
  for other in day..@peaks.size {
    invariant level <= max_wh
      and every done in day..other { level <= 0 or @can_bear(done, level + @margin) }

    level = min(level, @charging_ceiling(other))
  }

  if days_left >= 2 {
    beside_them = if days_left == 2 { @peaks[..day] } else { @peaks[..] }
    level = min(level, (spare - (beside_them.max() else panic("a month has other days"))) / 2)
  }

  if days_left >= 3 { level = min(level, spare / 3) }
  prove every other in day..@peaks.size { level <= 0 or @can_bear(other, level + @margin) }
  prove every other in 0..@peaks.size {
    if level > 0 and (days_left >= 3 or (days_left == 2 and other < day)) {
      2 * level + @peaks[other] <= spare
    }
  }

  prove every index in 0..@tiers.size {
    if @must_avoid(index) { spare + @margin < 3 * @tiers[index].from_kw.units }
  }

  max(level, 0)
}

// Like `can_bear`, with each later day reaching `level`.
spec fn Month.leaves_level(self, day: Int, level: Int, wh: Int) -> Bool {
  every index in 0..@tiers.size {
    every a in 0..@peaks.size {
      every b in 0..@peaks.size {
        if @must_avoid(index) and a != b and a != day and b != day {
          @filled(a, day, level) + @filled(b, day, level) + wh < 3 * @tiers[index].from_kw.units
        }
      }
    }
  }
}

// How high the charger may take an hour of `day`, and still leave `level` to each later day.
pub fn Month.ceiling_keeping(self, day: Size, level: Wh) -> Wh {
  require day < @peaks.size
  claim @free_cap(day) <= result <= @charging_ceiling(day)

  // A new peak above the level leaves room for the level on the days to come.
  claim result <= max(@peak_already_set(day), level) or @leaves_level(day, level, result + @margin)

  if @is_unlimited() { return max_wh }
  if level <= @usual_peak {
    prove every other in 0..@peaks.size {
      other == day or @filled(other, day, level) <= @expected(other, day)
    }

    return @charging_ceiling(day)
  }

  room = @room_beside(day, level)
  prove @leaves_level(day, level, room)
  max(room - @margin, @free_cap(day))
}

pub proof fn unavoidable_tier_is_as_good_as_chosen(month: Month, day: Size, tier: TierNumber) {
  require day < month.peaks.size, tier <= month.tiers.size
  require reaches(month.peaks, 3 * month.tiers[tier - 1].from_kw.units)
  claim month.ceiling(day) >= Month { ..month, target_tier: tier, agreed_tier: none }.ceiling(day)
}

// Whether the month keeps its tier even if the house reaches its usual peak on `day`, and on every
// day after it.
pub spec fn Month.is_on_course(self, day: Int) -> Bool {
  every index in 0..@tiers.size {
    if @must_avoid(index) {
      every a in 0..@peaks.size {
        every b in 0..@peaks.size {
          every c in 0..@peaks.size {
            a == b
              or a == c
              or b == c
              or @expected(a, day - 1) + @expected(b, day - 1) + @expected(c, day - 1)
                < 3 * @tiers[index].from_kw.units
          }
        }
      }
    }
  }
}

pub proof fn month_begins_on_course(month: Month) {
  require every peak in month.peaks { peak == 0 }
  require month.is_unlimited()
    or month.usual_peak < month.tiers[month.tier_in_force()].from_kw.units
  claim month.is_on_course(0)
}

pub proof fn higher_tier_stays_on_course(before: Month, after: Month, day: Size) {
  require before.is_on_course(day)
  require after
    == Month { ..before, target_tier: after.target_tier, agreed_tier: after.agreed_tier }
  require after.target_tier >= before.target_tier
  require (after.agreed_tier else 0) >= (before.agreed_tier else 0)
  claim after.is_on_course(day)
}

// An hour goes up to the ceiling with the charger, or up to the usual peak without it.
pub proof fn month_stays_on_course(before: Month, after: Month, day: Size, wh: Wh) {
  require day < before.peaks.size, before.is_on_course(day)
  require wh <= max(before.ceiling(day), before.usual_peak)
  require after == Month { ..before, peaks: after.peaks }, after.peaks.size == before.peaks.size
  require every other in 0..before.peaks.size {
    after.peaks[other]
      == if other == day { max(before.peaks[day], wh) } else { before.peaks[other] }
  }

  claim after.is_on_course(day) and after.is_on_course(day + 1)
  claim every index in 0..before.tiers.size { after.must_avoid(index) == before.must_avoid(index) }

  // This holds even of a peak that's used again, since the month was on course with it.
  prove before.leaves_usual_peaks(day, before.ceiling(day))
  prove every index in 0..before.tiers.size {
    if after.must_avoid(index) { before.must_avoid(index) }
  }
}

// An hour that the charger takes no higher than it may leaves the level to every later day.
pub proof fn hour_leaves_the_level(before: Month, after: Month, day: Size, level: Wh, wh: Wh) {
  require day < before.peaks.size, before.lets_reach(day, level)
  require wh <= before.ceiling_keeping(day, level)
  require after == Month { ..before, peaks: after.peaks }, after.peaks.size == before.peaks.size
  require every other in 0..before.peaks.size {
    after.peaks[other]
      == if other == day { max(before.peaks[day], wh) } else { before.peaks[other] }
  }

  claim after.lets_reach(day + 1, level)

  prove every index in 0..before.tiers.size {
    if after.must_avoid(index) { before.must_avoid(index) }
  }

  // An hour at or under the month's third peak needs no step, since that peak can stand in for it.
  if wh <= max(before.peaks[day], level) {
    prove every other in 0..before.peaks.size {
      after.filled(other, day + 1, level) <= before.filled(other, day, level)
    }
  } else if wh > before.peak_already_set(day) {
    prove before.leaves_level(day, level, wh + before.margin)
  }
}
