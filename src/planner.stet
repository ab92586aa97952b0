// Chooses how high the hours of today and tomorrow should go, so that the cars get their charge
// with peaks that are as low as that allows. It only proposes: `charging.offer` keeps the tier.
//
// Times here are seconds from the start of the current hour, so one that's before it is negative.
import ./allowance { Month }
import ./amperes { Amps }
import ./calendar { seconds_per_hour }
import ./charging { Hour, Loads, Offer, final_wh }
import ./month_level { Booking, Kept, lowest_level }
import ./needs { Need }
import ./tariff { TierNumber }
import ./timetable { Span, Timetable }
import ./units { Watts, WattsPerAmp, Wh, joules_per_wh }

// What's left of a need. It only has a `from` if it has yet to begin.
pub data Demand { wh: Wh, due: Size, from: Size? = none }

pub data Outlook {
  month: Month,
  day: Size,
  next_month: Month,
  hour: Hour,
  midnight: Size,
  daytime_today: Span,
  daytime_tomorrow: Span,
  night_loads: Loads,
  demands: List<Demand>,  // Earliest deadline first.
  kept: Kept = Kept {},
  kept_next_month: Kept = Kept {},  // Only a month's last day has any use for this.
} where day < month.peaks.size, midnight >= seconds_per_hour

// What the household's hours are filled to. Only a day's highest hour counts, so there's nothing
// to gain by giving its hours different levels.
pub data Levels { today: Wh, tomorrow: Wh }

pub fn Outlook.is_last_day(self) -> Bool { @day + 1 == @month.peaks.size }

// Sets the levels from this month's bookings to come, and the next month's.
pub fn Outlook.keep_levels_for(edit self, to_come: [Need], next_to_come: [Need]) {
  @kept = Kept(to_come.map(need => Booking.of(need)), @month, @day, @night_loads)
  if not @is_last_day() { return }
  @kept_next_month = Kept(next_to_come.map(need => Booking.of(need)), @next_month, 0, @night_loads)
}

pub fn Outlook.keeps_a_level(self) -> Bool { @kept.level > 0 or @kept_next_month.level > 0 }

pub fn Outlook.with_no_level(self) -> Outlook {
  Outlook { ..self, kept: Kept {}, kept_next_month: Kept {} }
}

// Each tier has its own level.
pub fn Outlook.agree(edit self, is_next_month: Bool, tier: TierNumber) {
  if is_next_month {
    @next_month.agreed_tier = tier
    @kept_next_month = Kept(@kept_next_month.bookings, @next_month, 0, @night_loads)
  } else {
    @month.agreed_tier = tier
    @kept = Kept(@kept.bookings, @month, @day, @night_loads)
  }
}

fn Outlook.ceiling_today(self) -> Wh { @month.ceiling_keeping(@day, @kept.level) }

fn Outlook.ceiling_tomorrow(self, today: Wh) -> Wh {
  (month, day) = @tomorrow(today)
  month.ceiling_keeping(day, if @is_last_day() { @kept_next_month.level } else { @kept.level })
}

// Tomorrow's month and its place in it, once today's hours have gone up to `today`.
pub fn Outlook.tomorrow(self, today: Wh) -> (Month, Size) {
  if @is_last_day() { return (@next_month, 0) }

  var month = @month
  month.peaks[@day] = max(month.peaks[@day], @peak_today(today))
  (month, @day + 1)
}

// The house doesn't stop at today's level. But it may draw less than expected, so a plan can't
// count on the headroom of a tier that it would make unavoidable.
fn Outlook.peak_today(self, level: Wh) -> Wh {
  later_hours = if @daytime_today.end > seconds_per_hour {
    @month.usual_peak
  } else if @midnight > seconds_per_hour {
    @night_loads.house
  } else {
    0
  }

  house_alone = max(@hour.level_without_charging(@loads_now()), later_hours)
  if house_alone <= level { return level }
  edge_of_tier = Month { ..@month, usual_peak: 0 }.ceiling(@day)
  max(level, min(house_alone, edge_of_tier))
}

// Nobody knows when in the daytime the house will reach its usual peak, so it's taken to be there
// all that time.
fn Outlook.daytime_loads(self) -> Loads { Loads { ..@night_loads, house: @month.usual_peak } }

fn Outlook.loads_now(self) -> Loads {
  if @daytime_today.start <= 0 < @daytime_today.end { @daytime_loads() } else { @night_loads }
}

// What the charger can deliver in `span`, which is after this hour and within one day.
fn Outlook.joules_in(self, span: Span, daytime: Span, level: Wh) -> Int {
  by_day = span.overlap(daytime)
  by_night = max(span.end - span.start, 0) - by_day
  Hour {}.charging_power(level, @daytime_loads()) * by_day
    + Hour {}.charging_power(level, @night_loads) * by_night
}

// What the charger can deliver from now until `end`.
pub fn Outlook.joules_until(self, levels: Levels, end: Int) -> Int {
  seconds_now = max(min(end, seconds_per_hour) - @hour.elapsed, 0)
  later_today = Span { start: seconds_per_hour, end: min(end, @midnight) }
  @hour.charging_power(levels.today, @loads_now()) * seconds_now
    + @joules_in(later_today, @daytime_today, levels.today)
    + @joules_in(Span { start: @midnight, end }, @daytime_tomorrow, levels.tomorrow)
}

fn Outlook.window(self, levels: Levels, demand: Demand) -> Span {
  start = if demand.from is some(from) { @joules_until(levels, from) } else { 0 }
  Span { start, end: @joules_until(levels, demand.due) }
}

// The watt-hours that each demand gets, and the timetable that delivers them.
pub fn Outlook.schedule(self, levels: Levels) -> (List<Int>, Timetable) {
  var timetable = Timetable(), given = 0
  shares = @demands.map(demand => {
    earlier = given
    given += timetable.serve(@window(levels, demand), demand.wh * joules_per_wh)
    given / joules_per_wh - earlier / joules_per_wh
  })

  (shares, timetable)
}

// The total of those shares. The searches call this often, so it makes no list of them.
pub fn Outlook.delivered(self, levels: Levels) -> Int {
  var timetable = Timetable(), given = 0
  for demand in @demands {
    given += timetable.serve(@window(levels, demand), demand.wh * joules_per_wh)
  }

  given / joules_per_wh
}

// The house goes on drawing while the charger waits, so a plan can't count on a lower peak today.
fn Outlook.raised_by_house(self, level: Wh) -> Wh {
  house_alone = @hour.level_without_charging(@loads_now())
  max(level, min(house_alone, @ceiling_today()))
}

fn Outlook.free_today(self) -> Wh { @raised_by_house(@month.free_level(@day)) }

const search_step: Wh = 100

// In the middle of an hour, the house's energy and the charger's power are each rounded down.
const rounding_error: Wh = 2

data Split { levels: Levels, delivered: Int }

fn Split.evenness(self) -> Wh { min(@levels.today, @levels.tomorrow) }

// Whether the split decides which car goes short.
fn Outlook.do_cars_compete(self, delivered: Int) -> Bool {
  @demands.count(demand => demand.wh > 0) > 1
    and @demands.any(demand => demand.due > @midnight)
    and delivered < @demands.sum(demand => demand.wh)
}

// Today and tomorrow compete for the same headroom. This finds the split that delivers the most,
// and of those the most even one.
fn Outlook.best_split_from(self, lowest: Wh) -> Levels {
  require lowest <= @ceiling_today()
  claim lowest <= result.today <= @ceiling_today()

  heaviest = if @daytime_today.end > 0 { @daytime_loads() } else { @night_loads }
  saturating = @hour.usage.wh + heaviest.house + heaviest.charger  // The charger can use no more.
  highest = min(@ceiling_today(), max(saturating, lowest))

  // The steps are round numbers, so that a split is still on offer once today's peak has risen.
  var splits = List<Split>()
  for step in lowest / search_step..=highest.ceil_div(search_step) {
    today = (step * search_step).clamp(lowest, highest)
    levels = Levels { today, tomorrow: @ceiling_tomorrow(today) }
    splits.push(Split { levels, delivered: @delivered(levels) })
  }

  best = splits.max_by(split => (split.delivered, split.evenness()))
    else panic("there's at least one step")
  if not @do_cars_compete(best.delivered) { return best.levels }

  // If rounding could break a tie, the next reading could move one car's charge to another.
  tied = splits.max_by(
    split => (split.delivered >= best.delivered - rounding_error, split.evenness())
  ) else panic("there's at least one step")
  if tied.evenness() > best.evenness() + rounding_error { tied.levels } else { best.levels }
}

// Today only stays under its free level if the cars get more by that.
fn Outlook.best_split_down_to(self, least: Wh) -> Levels {
  require least <= @free_today()
  claim least <= result.today <= @ceiling_today()

  free = @free_today()
  filled = @best_split_from(free)
  if least == free { return filled }

  (spared, delivered) = (@best_split_from(least), @delivered(filled))
  tie = if @do_cars_compete(delivered) { rounding_error } else { 0 }
  if @delivered(spared) > delivered + tie { spared } else { filled }
}

// Keeping a level is never the reason for that.
fn Outlook.best_split(self) -> Levels {
  claim @month.least_level(@day) <= result.today <= @ceiling_today()

  (free, least) = (@free_today(), @raised_by_house(@month.least_level(@day)))
  if least == free or not @keeps_a_level() { return @best_split_down_to(least) }
  @best_split_down_to(min(@with_no_level().best_split_down_to(least).today, free))
}

fn Levels.lowered_to(self, cap: Wh, free: Levels) -> Levels {
  Levels {
    today: min(@today, max(cap, free.today)),
    tomorrow: min(@tomorrow, max(cap, free.tomorrow)),
  }
}

// Takes the best split, and lowers it for as long as no car loses by that. Headroom that isn't
// needed tonight is then left for other nights.
pub fn Outlook.levels(self) -> Levels {
  claim @month.least_level(@day) <= result.today <= @ceiling_today()

  best = @best_split()
  most = @delivered(best)
  free_today = @free_today()
  (month, day) = @tomorrow(free_today)
  free = Levels { today: free_today, tomorrow: month.free_level(day) }

  cap = lowest_level(max(best.today, best.tomorrow), level => {
    @delivered(best.lowered_to(level, free)) == most
  })

  even = best.lowered_to(cap, free)
  if not @demands.any(demand => (demand.from else 0) >= @midnight) { return even }

  // A demand that begins tomorrow may be all that holds the cap up, and has no use for today.
  cap_today = lowest_level(even.today, level => {
    @delivered(Levels { ..even, today: even.lowered_to(level, free).today }) == most
  })

  Levels { ..even, today: even.lowered_to(cap_today, free).today }
}

// Whether every demand can be met with no hour above the usual peak. A charger reports whole
// watt-hours, so what's left of a need is rounded up, and the energy here is too.
fn Outlook.fits_under_usual_peak(self) -> Bool {
  (month, day) = @tomorrow(@free_today())
  usual = Levels {
    today: min(@month.usual_peak, @month.charging_ceiling(@day)),
    tomorrow: min(month.usual_peak, month.charging_ceiling(day)),
  }

  var timetable = Timetable()
  for demand in @demands {
    var window = @window(usual, demand)
    window.end += joules_per_wh - 1
    wanted = demand.wh * joules_per_wh
    if timetable.serve(window, wanted) < wanted { return false }
  }

  true
}

pub fn Outlook.offer(self) -> Offer {
  // The limit leaves the house its usual peak by day, and its other power by night.
  spec is_daytime = @daytime_today.start <= 0 and @daytime_today.end > 0
  spec house = if is_daytime { @month.usual_peak } else { @night_loads.house }
  claim result.watts == 0 or final_wh(@hour, house, result.watts) <= @month.charging_ceiling(@day)
  claim result.watts == 0
    or @month.can_bear(@day, final_wh(@hour, house, result.watts) + @month.margin)
  claim result.wh == 0 or @month.can_bear(@day, @hour.usage.wh + result.wh + @month.margin)

  // No demand takes the room that's kept for later days.
  claim result.watts == 0
    or final_wh(@hour, house, result.watts) <= @month.ceiling_keeping(@day, @kept.level)

  // The energy and the power say the same, and the charger can draw it.
  claim result.wh == result.watts * (3_600 - @hour.elapsed) / 3_600
  claim result.watts <= @night_loads.charger

  // The charger gets nothing while it waits for the meter, and otherwise all that costs nothing.
  claim if @hour.is_waiting() { result.watts == 0 }
  claim @hour.is_waiting()
    or result.watts == @night_loads.charger
    or final_wh(@hour, house, result.watts + 1) > @month.least_level(@day)

  // Unless the needs call for something else, the hour goes to its free level and no higher.
  claim if @fits_under_usual_peak()
      and not @hour.is_waiting()
      and result.watts < @night_loads.charger {
    final_wh(@hour, house, result.watts + 1) > @month.free_level(@day)
  }

  claim if @fits_under_usual_peak() and result.watts > 0 {
    final_wh(@hour, house, result.watts) <= @month.free_level(@day)
  }

  // Needs that fit under the usual peak take no hour above it, whatever peaks are set.
  claim if @fits_under_usual_peak() and result.watts > 0 {
    final_wh(@hour, house, result.watts) <= @month.usual_peak
  }

  level = if @fits_under_usual_peak() { @month.free_level(@day) } else { @levels().today }
  charging.offer(@month, @day, @hour, @loads_now(), level)
}

fn Outlook.power_at(self, level: Wh) -> Watts {
  charging.offer(@month, @day, @hour, @loads_now(), level).watts
}

// Whether the charger may draw `watts` for the rest of this hour, if a need calls for that.
pub spec fn Outlook.has_room_for(self, watts: Int) -> Bool {
  is_daytime = @daytime_today.start <= 0 and @daytime_today.end > 0
  house = if is_daytime { @month.usual_peak } else { @night_loads.house }
  not @hour.is_waiting()
    and watts <= @night_loads.charger
    and final_wh(@hour, house, watts) <= @month.charging_ceiling(@day)
    and final_wh(@hour, house, watts) <= @month.ceiling_keeping(@day, @kept.level)
    and @month.can_bear(@day, final_wh(@hour, house, watts) + @month.margin)
}

// The offer's `watts` in whole amperes. If the needs have raised it, a little too much is better
// than a car that's short, so it's rounded up if today's ceiling allows.
pub fn Outlook.in_amps(self, watts: Watts, watts_per_amp: WattsPerAmp) -> Amps {
  // Rounding never takes the charger where no need could.
  proved require watts == 0 or @has_room_for(watts)
  claim result == 0 or @has_room_for(result * watts_per_amp)

  claim amperes.is_rounded(result, watts, watts_per_amp)

  // It's rounded up if the needs have raised it and there's room, and otherwise down.
  spec is_raised = watts > Outlook { ..self, demands: [], kept: Kept {} }.offer().watts
  spec up = max(watts.ceil_div(watts_per_amp), 6)
  claim if is_raised and @has_room_for(up * watts_per_amp) {
    amperes.is_rounded_up(result, watts, watts_per_amp)
  } else {
    amperes.is_rounded_down(result, watts, watts_per_amp)
  }

  prove @has_room_for(up * watts_per_amp) == (up * watts_per_amp <= @power_at(@ceiling_today()))
  if watts > @power_at(@month.free_level(@day)) {
    amperes.rounded_up(watts, @power_at(@ceiling_today()), watts_per_amp)
  } else {
    amperes.rounded_down(watts, watts_per_amp)
  }
}
