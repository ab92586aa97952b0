// The three peaks that decide a month's fee.
import ./units { Wh }

// The highest hour of each day of a month, where the 1st is at 0. A day with no readings has 0.
pub type Peaks = List<Wh> where 28 <= it.size <= 31

// Returns the day with the highest peak, apart from those listed. Of equals, it's the earliest.
fn highest_day(peaks: Peaks, skipped: [Int; 3]) -> Size {
  claim result < peaks.size and not skipped.has(result)
  claim every day in 0..peaks.size { skipped.has(day) or peaks[day] <= peaks[result] }

  var best: Size = 0
  while skipped.has(best) { best += 1 }
  for day in 0..peaks.size {
    if peaks[day] > peaks[best] and not skipped.has(day) { best = day }
  }

  best
}

const no_day = -1

// Returns the three days that count, highest first.
pub fn top_days(peaks: Peaks) -> [Size; 3] {
  claim every day in result { day < peaks.size }
  claim result[0] != result[1] and result[0] != result[2] and result[1] != result[2]
  claim peaks[result[0]] >= peaks[result[1]] >= peaks[result[2]]
  claim every day in 0..peaks.size { result.has(day) or peaks[day] <= peaks[result[2]] }

  first = highest_day(peaks, [no_day, no_day, no_day])
  second = highest_day(peaks, [first, no_day, no_day])
  [first, second, highest_day(peaks, [first, second, no_day])]
}

// Returns the two days that would count along with `day`, if that were to count.
pub fn top_two_except(peaks: Peaks, day: Size) -> (Size, Size) {
  first = highest_day(peaks, [day, no_day, no_day])
  (first, highest_day(peaks, [day, first, no_day]))
}

// Whether any three different days' peaks add up to at least `wh`.
pub spec fn reaches(peaks: Peaks, wh: Int) -> Bool {
  any a in 0..peaks.size {
    any b in 0..peaks.size {
      any c in 0..peaks.size {
        a != b and a != c and b != c and peaks[a] + peaks[b] + peaks[c] >= wh
      }
    }
  }
}

// Three times the average that the fee depends on. Tiers are compared with this, so that nothing
// is rounded.
pub fn top_total(peaks: Peaks) -> Size {
  claim reaches(peaks, result) and not reaches(peaks, result + 1)

  days = top_days(peaks)
  peaks[days[0]] + peaks[days[1]] + peaks[days[2]]
}
