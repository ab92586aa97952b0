// Chooses how high the hours of today and tomorrow should go, so that the cars get their charge
// with peaks that are as low as that allows. It only proposes: `charging.offer` keeps the tier.
//
// Times here are seconds from the start of the current hour, so one that's before it is negative.
import ./allowance { Month }
import ./calendar { seconds_per_hour }
import ./charging { Hour, Loads, Offer, final_wh }
import ./month_level { MonthLevel }
import ./needs { Need }
import ./search
import ./supply { Stretch }
import ./tariff { TierNumber }
import ./timetable { Demand, Span }
import ./units { Wh, joules_per_wh }

pub data Outlook {
  month: Month,
  day: Size,
  next_month: Month,
  hour: Hour,
  midnight: Size,
  daytime_today: Span,
  daytime_tomorrow: Span,
  night_loads: Loads,
  demands: List<Demand<Size>>,  // Earliest deadline first.
  level: MonthLevel = MonthLevel {},
  next_level: MonthLevel = MonthLevel {},  // Only a month's last day has any use for this.
} where day < month.peaks.size, midnight >= seconds_per_hour

// The most that each day's hours are filled to. Only a day's highest hour counts, so these decide
// what the cars get and what that costs.
pub data DayCaps { today: Wh, tomorrow: Wh }

pub fn DayCaps.highest(self) -> Wh { max(@today, @tomorrow) }

pub fn Outlook.is_last_day(self) -> Bool { @day + 1 == @month.peaks.size }

pub fn Outlook.last_due(self) -> Size { @demands.last()?.due else 0 }

// Sets the levels from this month's bookings to come, and the next month's.
pub fn Outlook.keep_levels_for(edit self, to_come: [Need], next_to_come: [Need]) {
  @level = MonthLevel(month_level.demands_of(to_come), @month, @day, @night_loads)
  if not @is_last_day() { return }
  @next_level = MonthLevel(month_level.demands_of(next_to_come), @next_month, 0, @night_loads)
}

pub fn Outlook.keeps_a_level(self) -> Bool { @level.wh > 0 or @next_level.wh > 0 }

pub fn Outlook.with_no_level(self) -> Outlook {
  Outlook { ..self, level: MonthLevel {}, next_level: MonthLevel {} }
}

// Each tier has its own level.
pub fn Outlook.agree(edit self, is_next_month: Bool, tier: TierNumber) {
  if is_next_month {
    @next_month.agreed_tier = tier
    @next_level = MonthLevel(@next_level.demands, @next_month, 0, @night_loads)
  } else {
    @month.agreed_tier = tier
    @level = MonthLevel(@level.demands, @month, @day, @night_loads)
  }
}

fn Outlook.ceiling_today(self) -> Wh { @month.ceiling_keeping(@day, @level.wh) }

fn Outlook.ceiling_tomorrow(self, today: Wh) -> Wh {
  (month, day) = @tomorrow(today)
  month.ceiling_keeping(day, if @is_last_day() { @next_level.wh } else { @level.wh })
}

// Tomorrow's month and its place in it, once today's hours have gone up to `today`.
pub fn Outlook.tomorrow(self, today: Wh) -> (Month, Size) {
  if @is_last_day() { return (@next_month, 0) }

  var month = @month
  month.peaks[@day] = max(month.peaks[@day], @peak_today(today))
  (month, @day + 1)
}

// The house doesn't stop at today's cap. But it may draw less than expected, so a plan can't
// count on the headroom of a tier that it would make unavoidable.
fn Outlook.peak_today(self, cap: Wh) -> Wh {
  later_hours = if @daytime_today.end > seconds_per_hour {
    @month.usual_peak
  } else if @midnight > seconds_per_hour {
    @night_loads.house
  } else {
    0
  }

  house_alone = max(@hour.total_without_charging(@loads_at(0)), later_hours)
  if house_alone <= cap { return cap }
  edge_of_tier = Month { ..@month, usual_peak: 0 }.ceiling(@day)
  max(cap, min(house_alone, edge_of_tier))
}

// What the house and the charger can draw in the hour that begins at `time`.
pub fn Outlook.loads_at(self, time: Int) -> Loads {
  daytime = if time < @midnight { @daytime_today } else { @daytime_tomorrow }
  if daytime.start <= time < daytime.end { @night_loads.by_day(@month) } else { @night_loads }
}

// The watt-hours that the cars get if every hour is filled to its day's cap.
pub fn Outlook.delivered(self, caps: DayCaps) -> Int {
  supply.delivered(supply.by_day(self, caps.today, caps.tomorrow), @demands) / joules_per_wh
}

// The house goes on drawing while the charger waits, so a plan can't count on a lower peak today.
fn Outlook.raised_by_house(self, cap: Wh) -> Wh {
  house_alone = @hour.total_without_charging(@loads_at(0))
  max(cap, min(house_alone, @ceiling_today()))
}

fn Outlook.free_today(self) -> Wh { @raised_by_house(@month.free_cap(@day)) }

fn Outlook.free_caps(self) -> DayCaps {
  (month, day) = @tomorrow(@free_today())
  DayCaps { today: @free_today(), tomorrow: month.free_cap(day) }
}

fn Outlook.usual_caps(self) -> DayCaps {
  (month, day) = @tomorrow(@free_today())
  DayCaps { today: @month.usual_cap(@day), tomorrow: month.usual_cap(day) }
}

const search_step: Wh = 100

// In the middle of an hour, the house's energy and the charger's power are each rounded down.
const rounding_error: Wh = 2

data Split { caps: DayCaps, delivered: Int }

fn Split.evenness(self) -> Wh { min(@caps.today, @caps.tomorrow) }

// Whether the split decides which car goes short.
fn Outlook.do_cars_compete(self, delivered: Int) -> Bool {
  @demands.count(demand => demand.wh > 0) > 1
    and @demands.any(demand => demand.due > @midnight)
    and delivered < @demands.sum(demand => demand.wh)
}

// Today and tomorrow compete for the same headroom. This finds the split that delivers the most,
// and of those the most even one.
fn Outlook.best_split_from(self, lowest: Wh) -> DayCaps {
  require lowest <= @ceiling_today()
  claim lowest <= result.today <= @ceiling_today()

  heaviest = if @daytime_today.end > 0 { @night_loads.by_day(@month) } else { @night_loads }
  saturating = @hour.usage.wh + heaviest.house + heaviest.charger  // The charger can use no more.
  highest = min(@ceiling_today(), max(saturating, lowest))

  // The steps are round numbers, so that a split is still on offer once today's peak has risen.
  var splits = List<Split>()
  for step in lowest / search_step..=highest.ceil_div(search_step) {
    today = (step * search_step).clamp(lowest, highest)
    caps = DayCaps { today, tomorrow: @ceiling_tomorrow(today) }
    splits.push(Split { caps, delivered: @delivered(caps) })
  }

  best = splits.max_by(split => (split.delivered, split.evenness()))
    else panic("there's at least one step")
  if not @do_cars_compete(best.delivered) { return best.caps }

  // If rounding could break a tie, the next reading could move one car's charge to another.
  tied = splits.max_by(
    split => (split.delivered >= best.delivered - rounding_error, split.evenness())
  ) else panic("there's at least one step")
  if tied.evenness() > best.evenness() + rounding_error { tied.caps } else { best.caps }
}

// Today only stays under its free cap if the cars get more by that.
fn Outlook.best_split_down_to(self, least: Wh) -> DayCaps {
  require least <= @free_today()
  claim least <= result.today <= @ceiling_today()

  free = @free_today()
  filled = @best_split_from(free)
  if least == free { return filled }

  (spared, delivered) = (@best_split_from(least), @delivered(filled))
  tie = if @do_cars_compete(delivered) { rounding_error } else { 0 }
  if @delivered(spared) > delivered + tie { spared } else { filled }
}

// Keeping a level is never the reason for that.
fn Outlook.best_split(self) -> DayCaps {
  claim @month.least_cap(@day) <= result.today <= @ceiling_today()

  (free, least) = (@free_today(), @raised_by_house(@month.least_cap(@day)))
  if least == free or not @keeps_a_level() { return @best_split_down_to(least) }
  @best_split_down_to(min(@with_no_level().best_split_down_to(least).today, free))
}

fn DayCaps.lowered_to(self, bound: Wh, floors: DayCaps) -> DayCaps {
  DayCaps {
    today: search.lowered_to(@today, bound, floors.today),
    tomorrow: search.lowered_to(@tomorrow, bound, floors.tomorrow),
  }
}

// Takes the best split, and lowers its new peaks for as long as no car loses by that. Headroom that
// isn't needed tonight is then left for other nights.
pub fn Outlook.day_caps(self) -> DayCaps {
  claim @month.least_cap(@day) <= result.today <= @ceiling_today()
  claim @delivered(result) == @delivered(@best_split())

  (best, free) = (@best_split(), @free_caps())
  most = @delivered(best)
  var caps = @lowered(best, free, most)

  // A demand that only has time on one of the days may be all that holds the other up.
  if @demands.any(demand => (demand.from else 0) >= @midnight) {
    caps = @lowered(caps, DayCaps { ..caps, today: free.today }, most)
  }

  if @demands.any(demand => demand.due <= @midnight) {
    caps = @lowered(caps, DayCaps { ..caps, tomorrow: free.tomorrow }, most)
  }

  caps
}

// Lowers the caps evenly toward their floors, for as long as they still deliver `most`.
fn Outlook.lowered(self, caps: DayCaps, floors: DayCaps, most: Int) -> DayCaps {
  bound = search.lowest(caps.highest(), tried => @delivered(caps.lowered_to(tried, floors)) == most)
  caps.lowered_to(bound, floors)
}

// Gives each hour its day's cap, from this one to the last deadline.
fn Outlook.by_hour(self, caps: DayCaps) -> List<Wh> {
  List.filled_by(max(@last_due().ceil_div(seconds_per_hour), 1), hour => {
    if hour * seconds_per_hour < @midnight { caps.today } else { caps.tomorrow }
  })
}

// The joules that the cars get from these fills.
fn Outlook.served(self, fills: [Wh]) -> Int {
  supply.delivered(supply.by_hour(self, fills), @demands)
}

fn lowered_to(fills: [Wh], bound: Wh, floors: [Wh]) -> List<Wh> {
  List.filled_by(fills.size, hour => search.lowered_to(fills[hour], bound, floors[hour]))
}

// Whether one more watt in this hour would get the cars more.
fn Outlook.is_bottleneck(self, hours: [Stretch], hour: Size) -> Bool {
  var raised = copy hours
  raised[hour].watts += 1
  supply.delivered(raised, @demands) > supply.delivered(hours, @demands)
}

// Each hour's fill, from this one to the last deadline. They start at their days' caps, and go down
// together toward the usual peak until a car would lose by that. The hours that it depends on are
// then pinned, by raising their floors, and the rest go on down.
pub fn Outlook.hour_fills(self, caps: DayCaps) -> List<Wh> {
  claim result.size > 0 and min(caps.today, @month.usual_cap(@day)) <= result[0] <= caps.today

  // Holding hours down costs the cars nothing.
  claim @served(result) == @served(@by_hour(caps))

  var fills = @by_hour(caps), floors = @by_hour(@usual_caps())
  most = @served(fills)

  // `one_step_short` has the fills lowered a watt-hour further than the cars can bear, which shows
  // the hours to pin. A cap that sets a new peak is as low as it can be already, so the first round
  // takes a watt-hour off each of those.
  free = @free_caps()
  var one_step_short = @by_hour(DayCaps {
    today: search.lowered_to(caps.today, max(caps.today - 1, 0), free.today),
    tomorrow: search.lowered_to(caps.tomorrow, max(caps.tomorrow - 1, 0), free.tomorrow),
  })

  // This ends because `bound` falls in every round: once the hours that held it up are pinned, one
  // watt-hour less costs the cars nothing. Each round after the first pins a new hour, so there are
  // few.
  spec least = min(caps.today, @month.usual_cap(@day))
  loop {
    invariant fills.size > 0 and least <= fills[0] <= caps.today
    invariant floors.size == fills.size and least <= floors[0]
    invariant every fill in fills { fill <= caps.highest() }

    hours = supply.by_hour(self, one_step_short)
    for hour in 0..fills.size {
      invariant floors.size == fills.size and least <= floors[0]

      if @is_bottleneck(hours, hour) { floors[hour] = fills[hour] }
    }

    bound =
      search.lowest(caps.highest(), tried => @served(lowered_to(fills, tried, floors)) == most)

    fills = lowered_to(fills, bound, floors)
    if bound == 0 { return fills }
    one_step_short = lowered_to(fills, bound - 1, floors)
  }
}

// Whether every demand can be met with no hour above the usual peak.
fn Outlook.fits_under_usual_peak(self) -> Bool {
  usual = @usual_caps()
  supply.meets(supply.by_day(self, usual.today, usual.tomorrow), @demands)
}

pub fn Outlook.offer(self) -> Offer {
  // The limit leaves the house its usual peak by day, and its other power by night.
  spec is_daytime = @daytime_today.start <= 0 and @daytime_today.end > 0
  spec house = if is_daytime { @month.usual_peak } else { @night_loads.house }
  claim result.watts == 0 or final_wh(@hour, house, result.watts) <= @month.charging_ceiling(@day)
  claim result.watts == 0
    or @month.can_bear(@day, final_wh(@hour, house, result.watts) + @month.margin)
  claim result.wh == 0 or @month.can_bear(@day, @hour.usage.wh + result.wh + @month.margin)

  // No demand takes the room that's kept for later days.
  claim result.watts == 0
    or final_wh(@hour, house, result.watts) <= @month.ceiling_keeping(@day, @level.wh)

  // The energy and the power say the same, and the charger can draw it.
  claim result.wh == result.watts * (3_600 - @hour.elapsed) / 3_600
  claim result.watts <= @night_loads.charger

  // The charger gets nothing while it waits for the meter, and otherwise the room under the usual
  // peak, unless the next day has more use for that.
  claim if @hour.is_waiting() { result.watts == 0 }
  claim @hour.is_waiting()
    or result.watts == @night_loads.charger
    or final_wh(@hour, house, result.watts + 1) > min(@month.least_cap(@day), @month.usual_peak)

  // Needs that fit under the usual peak take the hour there and no higher, whatever peaks are set.
  claim if @fits_under_usual_peak()
      and not @hour.is_waiting()
      and result.watts < @night_loads.charger {
    final_wh(@hour, house, result.watts + 1) > @month.usual_cap(@day)
  }

  claim if @fits_under_usual_peak() and result.watts > 0 {
    final_wh(@hour, house, result.watts) <= @month.usual_peak
  }

  fill = if @fits_under_usual_peak() { @month.usual_cap(@day) } else { @hour_fills(@day_caps())[0] }

  charging.offer(@month, @day, @hour, @loads_at(0), fill)
}
