import ./allowance { Month, month_of, peak_to_keep }
import ./charging { Hour, Loads }
import ./day_caps { DayCaps }
import ./readings { Usage }
import ./supply
import ./timetable { Demand, Span }
import ./units { Watts, Wh }

// 06:00 to 22:00 of a day that ends this many hours from now.
fn daytime_before(hours_to_midnight: Int) -> Span {
  Span { start: (hours_to_midnight - 18) * 3_600, end: (hours_to_midnight - 2) * 3_600 }
}

fn Outlook.set_hours_to_midnight(edit self, hours: Int) {
  @midnight = hours * 3_600
  @daytime_today = daytime_before(hours)
  @daytime_tomorrow = daytime_before(hours + 24)
}

fn Outlook.shares(self, caps: DayCaps) -> List<Int> {
  supply.schedule(supply.by_hour(self, hour_fills.choose(self, caps)), @demands).shares
}

// It's 22:00 on the day after the listed ones, and the car has to be ready at 07:00. In the
// last of those nine hours, the house is taken to be at its usual peak.
pub fn evening(earlier_peaks: [Wh], wh: Wh, usual_peak: Watts = 3_000) -> Outlook {
  Outlook {
    month: month_of(earlier_peaks, usual_peak),
    day: earlier_peaks.size,
    next_month: month_of([], usual_peak),
    hour: Hour {},
    midnight: 2 * 3_600,
    daytime_today: daytime_before(2),
    daytime_tomorrow: daytime_before(26),
    night_loads: Loads { charger: 11_000, house: 1_000 },
    demands: [Demand { wh, due: 9 * 3_600 }],
  }
}

test "a small need raises no peak" {
  expect day_caps.choose(evening([4_000, 4_000, 3_500], 10_000))
    == DayCaps { today: 3_500, tomorrow: 3_500 }
}

test "a larger need is spread evenly over the night" {
  outlook = evening([3_000, 3_000], 8 * 4_000 + 2_000)
  expect day_caps.choose(outlook) == DayCaps { today: 5_000, tomorrow: 5_000 }
}

test "when headroom is short, it goes to the day that has more of the night" {
  outlook = evening([3_000, 3_000], 70_000)
  expect day_caps.choose(outlook) == DayCaps { today: 3_000, tomorrow: 8_999 }
  expect outlook.shares(day_caps.choose(outlook)) == [2 * 2_000 + 6 * 7_999 + 5_999]
}

test "a peak that's set today is used until midnight, which spares tomorrow" {
  var outlook = evening([3_000, 3_000], 12_000 + 6 * 2_500 + 500)
  outlook.month.peaks[2] = 7_000
  expect day_caps.choose(outlook) == DayCaps { today: 7_000, tomorrow: 3_500 }
}

test "a new month starts with all of its headroom" {
  outlook = evening(List.filled(30, Wh(4_999)), 90_000)
  expect day_caps.choose(outlook) == DayCaps { today: 5_001, tomorrow: 8_999 }
}

test "tomorrow isn't promised headroom that the house will use in the rest of this hour" {
  hour = Hour { usage: Usage { wh: 5_000, seconds: 1_800 }, elapsed: 1_800 }
  var outlook = Outlook { ..evening([3_000, 3_000], 90_000), hour }
  outlook.month.peaks[2] = 5_000
  expect day_caps.choose(outlook) == DayCaps { today: 5_500, tomorrow: 6_499 }
}

test "a lone car gets the last watt-hour, however little it's worth" {
  var outlook = Outlook { ..evening([3_996, 3_000], 0), hour: Hour { elapsed: 1_800 } }
  outlook.demands = [Demand { wh: 90_000, due: 3_600 }]
  expect offer(outlook).wh == (8_003 - 1_000) / 2
}

test "the earliest deadline is served first" {
  var outlook = evening([5_000, 5_000, 4_999], 0)
  outlook.demands = [Demand { wh: 9_000, due: 2 * 3_600 }, Demand { wh: 9_000, due: 9 * 3_600 }]
  expect outlook.shares(day_caps.choose(outlook)) == [7_998, 9_000]
}

test "a demand that hasn't begun leaves the hours before it to one that's due later" {
  var outlook = evening([5_000, 5_000, 4_999], 0)
  outlook.demands = [
    Demand { wh: 9_000, from: 3_600, due: 2 * 3_600 },
    Demand { wh: 90_000, due: 3 * 3_600 },
  ]
  expect outlook.shares(day_caps.choose(outlook)) == [3_999, 2 * 3_999]
}

test "a demand that begins tomorrow raises tomorrow, and today only as far as others need" {
  (wh, today) = each((0, 3_000), (6_000, 4_000))
  var outlook = evening([3_000, 3_000], 0)
  outlook.demands = [
    Demand { wh, due: 2 * 3_600 },
    Demand { wh: 20_000, from: 3 * 3_600, due: 7 * 3_600 },
  ]
  expect day_caps.choose(outlook) == DayCaps { today, tomorrow: 6_000 }
}

test "a demand only fits under the usual peak in the time after it begins" {
  var outlook = evening([3_000, 3_000], 0)
  outlook.demands = [Demand { wh: 4_000, from: 3_600, due: 3 * 3_600 }]
  expect fits_under_usual_peak(outlook)
  outlook.demands[0].wh = 5_000
  expect not fits_under_usual_peak(outlook)

  // Even so, it has no use for this hour.
  expect hour_fills.choose(outlook, day_caps.choose(outlook)) == [3_000, 3_500, 3_500]
  expect offer(outlook).watts == 2_000
}

test "a demand that begins in mid-hour isn't promised half a watt-hour too much" {
  var outlook = evening([3_000, 3_000], 0)
  outlook.demands = [Demand { wh: 1_000, from: 1_800, due: 3_600 }]
  expect outlook.shares(DayCaps { today: 1_999, tomorrow: 0 }) == [499]
}

// Generated nights use whole hundreds of watt-hours, so that the plain search below stays short.
type Hundreds = Int where 0 <= it <= 70
type Evening = Int where 1 <= it <= 8
type Morning = Int where 0 <= it <= 8
type Wanted = Int where 0 <= it <= 90

pub data Night {
  peaks: [Hundreds; 4],  // The last is today's.
  usual_peak: Hundreds,
  hours_today: Evening,
  hours_tomorrow: Morning,
  kwh: Wanted,
}

pub fn Night.outlook(self) -> Outlook {
  hours = @hours_today + @hours_tomorrow
  var outlook = Outlook {
    ..evening([], 0),
    month: month_of(@peaks.map(peak => Wh(peak * 100)), peak_to_keep(@usual_peak * 100, 1_000)),
    day: 3,
    demands: [Demand { wh: @kwh * 1_000, due: hours * 3_600 }],
  }

  outlook.set_hours_to_midnight(@hours_today)
  outlook
}

// What the house is taken to draw in each of the night's hours, which are counted from 0.
fn Night.house_in(self, hour: Int) -> Int {
  clock = (24 - @hours_today + hour) % 24
  if 6 <= clock < 22 { max(@usual_peak * 100, 1_000) } else { 1_000 }
}

test "the house's own draw is reckoned with on both days, even if its usual peak is given as 0" {
  night = Night { peaks: [21, 0, 0, 0], usual_peak: 0, hours_today: 1, hours_tomorrow: 1, kwh: 11 }
  expect day_caps.choose(night.outlook()) == DayCaps { today: 6_400, tomorrow: 6_499 }
  after_a_high_peak = Night { ..night, peaks: [0, 0, 70, 0], kwh: 7 }
  expect day_caps.choose(after_a_high_peak.outlook()) == DayCaps { today: 4_000, tomorrow: 3_999 }
}

// The spec's rule, worked out with nothing from the code but the example tiers' thresholds.
fn plain_tier(peaks: [Wh]) -> Int {
  total = peaks.sorted().last_items(3).sum()
  [0, 2_000, 5_000, 10_000].count(from => total >= 3 * from)
}

fn with_caps(month: Month, today: Wh, tomorrow: Wh) -> List<Wh> {
  month.peaks[..3] + [max(month.peaks[3], today), tomorrow]
}

test "both days' caps together keep the tier" (night: Night) {
  outlook = night.outlook()
  caps = day_caps.choose(outlook)
  expect plain_tier(with_caps(outlook.month, caps.today, caps.tomorrow))
    <= max(2, plain_tier(outlook.month.peaks))
}

test "no other caps that keep the tier deliver more" (drawn: Night) {
  set_time_limit(120s)
  night = Night { ..drawn, usual_peak: each(0, drawn.usual_peak) }
  outlook = night.outlook()
  planned = day_caps.delivered(outlook, day_caps.choose(outlook))
  tier = max(2, plain_tier(outlook.month.peaks))

  // The house alone brings these two days, and the ones after them, to its usual peak.
  usual: Wh = max(night.usual_peak * 100, 1_000)
  for today in usual..=12_000 by 500 {
    for tomorrow in usual..=12_000 by 500 {
      if plain_tier(with_caps(outlook.month, today, tomorrow) + [usual, usual]) > tier { break }
      var possible = 0
      for hour in 0..night.hours_today + night.hours_tomorrow {
        cap = if hour < night.hours_today { today } else { tomorrow }
        possible += cap - night.house_in(hour)
      }

      expect planned >= min(possible, night.kwh * 1_000)
    }
  }
}

// The charger asks every half hour and draws all that it's offered, and the house draws as
// expected.
test "a charger that follows its limits gets what was planned, in the same tier" (night: Night) {
  set_time_limit(120s)
  var outlook = night.outlook(), charged = 0
  promised = day_caps.delivered(outlook, day_caps.choose(outlook))
  var tier = max(2, plain_tier(outlook.month.peaks))

  hours = night.hours_today + night.hours_tomorrow
  for hour in 0..hours {
    is_today = hour < night.hours_today
    outlook.day = if is_today { 3 } else { 4 }
    outlook.set_hours_to_midnight(night.hours_today - hour + if is_today { 0 } else { 24 })
    var used = 0, has_drawn = false
    for elapsed in [0, 1_800] {
      outlook.hour = Hour { usage: Usage { wh: used, seconds: elapsed }, elapsed }
      wh = max(night.kwh * 1_000 - charged, 0)
      outlook.demands = [Demand { wh, due: (hours - hour) * 3_600 }]
      drawn = offer(outlook).watts / 2
      charged += drawn
      used += drawn + night.house_in(hour) / 2
      outlook.month.peaks[outlook.day] = max(outlook.month.peaks[outlook.day], used)

      // The house alone may make a tier unavoidable, and the charger never does.
      if drawn > 0 { has_drawn = true }
      if has_drawn { expect plain_tier(outlook.month.peaks) <= tier }
      tier = max(tier, plain_tier(outlook.month.peaks))
    }
  }

  expect charged >= promised - 2 * hours  // Each half hour is rounded down to a whole watt-hour.
}

test "a tier that the house makes unavoidable by day is the charger's from that reading on" {
  night = Night { peaks: [70, 69, 0, 0], usual_peak: 22, hours_today: 3, hours_tomorrow: 0, kwh: 3 }
  var outlook = night.outlook()
  expect offer(outlook).watts == 0

  outlook.hour = Hour { usage: Usage { wh: 1_100, seconds: 1_800 }, elapsed: 1_800 }
  outlook.month.peaks[3] = 1_100
  expect outlook.month.tier_in_force() == 3 and offer(outlook).watts > 0
}
