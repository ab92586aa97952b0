// Compares what a plan promises each need with what a charger that follows its limits then gets,
// and with a plain search.
import ./allowance { Month }
import ./charging { Hour, Loads }
import ./day_caps
import ./forecast
import ./helpers { Margin, Tariff }
import ./outlook { Outlook }
import ./planner
import ./readings { Usage }
import ./timetable { Demand, Span }
import ./units { Wh }

type Hundreds = Int where 0 <= it <= 120
type HouseHundreds = Int where 0 <= it <= 50
type ChargerKw = Int where 1 <= it <= 22
type Target = Int where 1 <= it <= 3
type ClockHour = Int where 0 <= it <= 23
type WantedKwh = Int where 1 <= it <= 90
type HalfHours = Int where 1 <= it <= 48

// Which day of a 30-day month it is, from 0.
table When    | day: Size {
  second_last | 28
  last        | 29
  third_last  | 27
  mid_month   | 14
}

// How often the charger asks, just after a reading. In thirds, a step isn't whole watt-hours.
table Pace | seconds: Int {
  halves   | 1_800
  thirds   | 1_200
}

// A wish that has `lasts` begins that long before it's due, as a booking does.
data Wish { kwh: WantedKwh, due_in: HalfHours, lasts: HalfHours? = none }
type Wishes = List<Wish> where 1 <= it.size <= 4

// A plan is made as an hour begins, or a step into it. From then on, the house draws its two
// powers in full.
data Occasion {
  when: When,
  hour: ClockHour,
  pace: Pace,
  used_in_first_step: Hundreds?,
  peaks: [Hundreds; 4],  // The last is today's.
  tariff: Tariff,
  target: Target,
  has_agreement: Bool,
  house: HouseHundreds,
  usual_peak: HouseHundreds,
  margin: Margin,
  charger_kw: ChargerKw,
  wishes: Wishes,
  stops_at_need: Bool,
}

// Time is counted in seconds from the start of the plan's day, and energy in joules.
const seconds_per_day = 86_400

data Car { from: Int, due: Int, wanted: Int, charged: Int = 0 }

type Drive { occasion: Occasion, months: List<Month>, now: Int, used: Int = 0, cars: List<Car> }

fn Drive.new(occasion: Occasion) -> Drive {
  empty = Month {
    peaks: List.filled(30, Wh(0)),
    tiers: occasion.tariff.tiers(),
    target_tier: occasion.target,
    usual_peak: max(occasion.usual_peak, occasion.house) * 100,
    margin: occasion.margin.wh(),
  }

  var month = copy empty
  if occasion.has_agreement { month.agreed_tier = occasion.target + 1 }
  for index, day in [0, 1, 2, occasion.when.day] { month.peaks[day] = occasion.peaks[index] * 100 }

  used = (occasion.used_in_first_step else 0) * 100
  month.peaks[occasion.when.day] = max(month.peaks[occasion.when.day], used)

  step = occasion.pace.seconds
  now = occasion.hour * 3_600 + if occasion.used_in_first_step is none { 0 } else { step }
  cars = occasion.wishes
    .map(wish => Car {
      from: wish.lasts.map(lasts => max(now + (wish.due_in - lasts) * 1_800, 0) / step * step)
        else 0,
      due: (now + wish.due_in * 1_800).round_up(step),
      wanted: wish.kwh * 3_600_000,
    })
    .sorted_by(car => car.due)
  Drive { occasion, months: [month, empty], now, used: used * 3_600, cars }
}

// Whether there are several needs, and one of them has yet to begin.
fn Drive.has_later_rival(self) -> Bool { @cars.size > 1 and @cars.any(car => car.from > @now) }

// Which of the two months it is, and which of its days.
fn Drive.today(self) -> (Size, Size) {
  day = @occasion.when.day + @now / seconds_per_day
  (day / 30, day % 30)
}

fn Drive.outlook(self) -> Outlook {
  (month, day) = @today()
  (elapsed, hour_start) = (@now % 3_600, @now / 3_600 * 3_600)
  midnight = seconds_per_day - hour_start % seconds_per_day
  Outlook {
    month: @months[month],
    day,
    next_month: @months[1],
    hour: Hour { usage: Usage { wh: @used / 3_600, seconds: elapsed }, elapsed },
    midnight,
    daytime_today: Span { start: midnight - 18 * 3_600, end: midnight - 2 * 3_600 },
    daytime_tomorrow: Span { start: midnight + 6 * 3_600, end: midnight + 22 * 3_600 },
    night_loads: Loads { charger: @occasion.charger_kw * 1_000, house: @occasion.house * 100 },
    demands: @cars.filter(car => @now < car.due).map(car => {
      from: Size? = if @now < car.from { car.from - hour_start } else { none }
      Demand { wh: car.wanted / 3_600 - car.charged / 3_600, due: car.due - hour_start, from }
    }),
  }
}

fn Drive.house_at(self, time: Int) -> Int {
  is_daytime = 6 <= time / 3_600 % 24 < 22
  100 * if is_daytime { max(@occasion.usual_peak, @occasion.house) } else { @occasion.house }
}

// The charger serves the earliest deadline first, and goes on to the next car when one is full.
// Returns what's left over.
fn share_out(edit cars: List<Car>, now: Int, offered: Int) -> Int {
  var left = offered
  for edit car in cars {
    given = if car.from <= now < car.due { min(left, car.wanted - car.charged) } else { 0 }
    car.charged += given
    left -= given
  }

  left
}

fn Drive.take_step(edit self) {
  step = @occasion.pace.seconds
  offered = planner.offer(@outlook()).watts * step
  left = share_out(edit @cars, @now, offered)

  (month, day) = @today()
  @used += @house_at(@now) * step + if @occasion.stops_at_need { offered - left } else { offered }
  @months[month].peaks[day] = max(@months[month].peaks[day], @used / 3_600)
  @now += step
  if @now % 3_600 == 0 { @used = 0 }
}

fn expect_promises_kept(occasion: Occasion) {
  var drive = Drive(occasion)
  (began, has_later_rival) = (drive.now, drive.has_later_rival())
  promised = forecast.plan(drive.outlook()).shares
  while drive.cars.any(car => drive.now < car.due) { drive.take_step() }

  // Each limit can lose a watt-hour to rounding.
  total = drive.cars.sum(car => car.charged) / 3_600
  expect total >= promised.sum() - (drive.now - began) / occasion.pace.seconds

  // A reading changes what part of an hour is worth. So if a need begins later, and can't use what
  // another leaves, a later plan may deliver more in all by moving much of one's share to the
  // other.
  has_part_hours = drive.cars.any(car => car.from % 3_600 != 0 or car.due % 3_600 != 0)
  if has_part_hours and has_later_rival { return }

  // The two days' split is in steps of 0.1 kWh, and a later plan may find a better one between two.
  for index, car in drive.cars {
    expect car.charged / 3_600 >= promised[index] - 100 * (car.due - began).ceil_div(3_600)
  }
}

test "each need gets what the plan promised it" (occasion: Occasion) {
  set_time_limit(120s)
  expect_promises_kept(occasion)
}

type Hours = Int where 1 <= it <= 12

// Any split of the headroom then delivers as much in all, so only rounding tells them apart.
test "a need that's due at midnight gets what was promised, when tomorrow's has as many hours" (
  drawn: Occasion,
  hours: Hours,
) {
  set_time_limit(120s)
  wishes: Wishes = [Wish { kwh: 90, due_in: 2 * hours }, Wish { kwh: 90, due_in: 4 * hours }]
  expect_promises_kept(Occasion { ..drawn, hour: 24 - hours, used_in_first_step: none, wishes })
}

test "a reading at twenty to midnight doesn't move tonight's charge to tomorrow's car" {
  expect_promises_kept(Occasion {
    when: :second_last,
    hour: 23,
    pace: :thirds,
    used_in_first_step: none,
    peaks: [0, 0, 0, 0],
    tariff: :usual,
    target: 1,
    has_agreement: false,
    house: 1,
    usual_peak: 0,
    margin: :zero,
    charger_kw: 4,
    wishes: [Wish { kwh: 90, due_in: 2 }, Wish { kwh: 90, due_in: 4 }],
    stops_at_need: false,
  })
}

test "a reading moves charge from a deadline in mid-hour to a later booking, to deliver more" {
  var drive = Drive(Occasion {
    when: :third_last,
    hour: 21,
    pace: :thirds,
    used_in_first_step: none,
    peaks: [0, 0, 0, 0],
    tariff: :narrow,
    target: 1,
    has_agreement: false,
    house: 0,
    usual_peak: 0,
    margin: :zero,
    charger_kw: 5,
    wishes: [Wish { kwh: 3, due_in: 1 }, Wish { kwh: 4, due_in: 7, lasts: 1 }],
    stops_at_need: false,
  })

  expect forecast.plan(drive.outlook()).shares == [3_000, 2_999]
  while drive.cars.any(car => drive.now < car.due) { drive.take_step() }
  expect drive.cars.map(car => car.charged / 3_600) == [2_750, 3_332]
}

// Whether both months keep their tiers if today and tomorrow peak at these caps, and each later
// day at `later`.
fn Drive.keeps_tiers(self, today: Int, tomorrow: Int, later: Int) -> Bool {
  so_far = @months.flat_map(month => month.peaks.map(peak => Int(peak)))
  peaks = List.filled_by(60, day => match day - @occasion.when.day {
    0 => max(so_far[day], today)
    1 => tomorrow
    else => if day > @occasion.when.day { later } else { so_far[day] }
  })

  Occasion { tariff, target, has_agreement, .. } = @occasion
  allowed = max(target + if has_agreement { 1 } else { 0 }, tariff.tier_of(so_far))
  tariff.tier_of(peaks[..30]) <= allowed
    and (@occasion.when is not :last or tariff.tier_of(peaks[30..]) <= target)
}

// Whether they also do if either day's hours end higher by the margin. A day on which the charger
// can't draw needs none.
fn Drive.leaves_margin(self, today: Int, tomorrow: Int, later: Int) -> Bool {
  (margin, house) = (@occasion.margin.wh(), @occasion.house * 100)
  @keeps_tiers(today, tomorrow, later)
    and (today <= house or @keeps_tiers(today + margin, later, later))
    and (tomorrow <= house or @keeps_tiers(today, tomorrow + margin, later))
}

// The watt-hours that the cars get if the hour of each time is filled to `fill_at` that time.
fn Drive.delivered_with(self, fill_at: fn(Int) -> Int) -> Int {
  var cars = copy @cars, now = @now
  while cars.any(car => now < car.due) {
    watts = (fill_at(now) - @house_at(now)).clamp(0, @occasion.charger_kw * 1_000)
    _ = share_out(edit cars, now, watts * @occasion.pace.seconds)
    now += @occasion.pace.seconds
  }

  cars.sum(car => car.charged) / 3_600
}

fn Drive.delivered_at(self, today: Int, tomorrow: Int) -> Int {
  @delivered_with(time => if time < seconds_per_day { today } else { tomorrow })
}

fn expect_no_better_caps(occasion: Occasion) {
  drive = Drive(Occasion { ..occasion, used_in_first_step: none })
  caps = day_caps.choose(drive.outlook())
  expect drive.leaves_margin(caps.today, caps.tomorrow, later: 0)

  planned = forecast.plan(drive.outlook()).shares.sum()
  expect planned == drive.delivered_at(caps.today, caps.tomorrow)

  // Between cars that compete, the planner takes two watt-hours as a tie, and it may do so twice.
  // That shows when each car has a day to itself.
  tie = if drive.has_later_rival() { 4 } else { 0 }

  // No cap can be below what the house draws by itself. Today, its usual peak may be past.
  usual = max(occasion.usual_peak, occasion.house) * 100
  least_today = if occasion.hour < 22 { usual } else { occasion.house * 100 }
  for first in [least_today, usual] {
    for today in first..=27_000 by 700 {
      for tomorrow in usual..=27_000 by 700 {
        if not drive.leaves_margin(today, tomorrow, later: usual) { break }
        expect planned >= drive.delivered_at(today, tomorrow) - tie
      }
    }
  }
}

test "on any day, the plan keeps the tiers, and no caps that do deliver more" (drawn: Occasion) {
  set_time_limit(120s)
  expect_no_better_caps(drawn)
}

// Few drawn months have stayed under their usual peak, where any hour that's filled may count.
test "late on a quiet month's last days, the plan is the best one and is kept" (drawn: Occasion) {
  set_time_limit(120s)
  usual_peak = max(drawn.usual_peak, drawn.house)
  var occasion = Occasion {
    ..drawn,
    when: each(When.third_last, :second_last, :last),
    hour: 21 + drawn.hour % 3,
    house: min(drawn.usual_peak, drawn.house),
    usual_peak,
    used_in_first_step: drawn.used_in_first_step.map(used => Hundreds(used % (usual_peak + 1))),
  }

  for edit peak in occasion.peaks { peak %= usual_peak + 1 }

  expect_no_better_caps(occasion)
  expect_promises_kept(occasion)
}

// The most that an hour of today or tomorrow can come to and set no new peak.
fn Drive.costs_nothing(self, is_today: Bool) -> Int {
  usual = max(@occasion.usual_peak, @occasion.house) * 100
  if not is_today and @occasion.when is :last { return usual }
  peaks = @months[0].peaks
  today = if is_today { peaks[@occasion.when.day] } else { 0 }
  max(usual, max(today, peaks.sorted().last_items(3)[0]))
}

// Each hour's fill is rounded up to a watt-hour, so together they leave less than this to spare.
const notch = 100

// Needs here begin and end on the hour, so that the plan shows how high each hour is filled.
fn expect_no_hour_too_high(occasion: Occasion) {
  var wishes = copy occasion.wishes
  for edit wish in wishes {
    wish.due_in = wish.due_in.round_up(2)
    wish.lasts = wish.lasts.map(lasts => HalfHours(lasts.round_up(2)))
  }

  drive = Drive(Occasion { ..occasion, wishes, used_in_first_step: none })
  (plan, caps) = (forecast.plan(drive.outlook()), day_caps.choose(drive.outlook()))
  (planned, usual) = (plan.shares.sum(), max(occasion.usual_peak, occasion.house) * 100)
  expect planned == drive.delivered_at(caps.today, caps.tomorrow)

  // The limit fills this hour to the usual peak, or as far as the plan does.
  expect planner.offer(drive.outlook()).watts
    <= max(usual - drive.house_at(drive.now), plan.hours[0].charge + notch)

  filled = List.filled_by(plan.hours.size, hour => {
    drive.house_at(drive.now + hour * 3_600) + plan.hours[hour].charge
  })

  for hour, fill in filled {
    lower = fill - notch
    if lower < usual { continue }

    // No other hour could take some of this one's charge, and stay under it and its own day's cap.
    expect planned > drive.delivered_with(time => {
      other = (time - drive.now) / 3_600
      of_day = if time < seconds_per_day { caps.today } else { caps.tomorrow }
      if other == hour { lower } else { max(filled[other], min(lower - notch, of_day)) }
    })

    // Nor could its day do with a lower new peak, even if the other used all that costs nothing.
    is_today = occasion.hour + hour < 24
    if lower >= drive.costs_nothing(is_today) {
      (today, tomorrow) = if is_today { (lower, caps.tomorrow) } else { (caps.today, lower) }
      expect planned > drive.delivered_at(today, tomorrow)
    }
  }
}

test "no hour goes further above the usual peak than the needs call for" (drawn: Occasion) {
  set_time_limit(120s)

  // Most drawn needs are more than their hours have room for.
  share = each(1, 4, 12)
  var occasion = copy drawn
  for edit wish in occasion.wishes { wish.kwh = wish.kwh.ceil_div(share) }
  expect_no_hour_too_high(occasion)
}
