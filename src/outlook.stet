// All that the planner knows of today and tomorrow.
//
// Times here are seconds from the start of the current hour, so one that's before it is negative.
import ./allowance { Month }
import ./bookings { Booking }
import ./calendar { seconds_per_hour }
import ./charging { Hour, Loads, room_in }
import ./month_level { MonthLevel }
import ./tariff { TierNumber }
import ./timetable { Demand, Span }
import ./units { Wh }

pub data Outlook {
  month: Month,
  day: Size,
  next_month: Month,
  hour: Hour,
  midnight: Size,
  daytime_today: Span,
  daytime_tomorrow: Span,
  night_loads: Loads,
  demands: List<Demand<Size>>,
  level: MonthLevel = MonthLevel {},
  next_level: MonthLevel = MonthLevel {},  // Only a month's last day has any use for this.
} where day < month.peaks.size, midnight >= seconds_per_hour

pub fn Outlook.is_last_day(self) -> Bool { @day + 1 == @month.peaks.size }

pub fn Outlook.last_due(self) -> Size { @demands.last()?.due else 0 }

pub fn Outlook.room_now(self) -> Wh? { room_in(@month, @day, @hour) }

// Sets the levels from this month's bookings to come, and the next month's.
pub fn Outlook.keep_levels_for(edit self, to_come: [Booking], next_to_come: [Booking]) {
  @level = MonthLevel(month_level.demands_of(to_come), @month, @day, @night_loads)
  if not @is_last_day() { return }
  @next_level = MonthLevel(month_level.demands_of(next_to_come), @next_month, 0, @night_loads)
}

pub fn Outlook.keeps_a_level(self) -> Bool { @level.wh > 0 or @next_level.wh > 0 }

pub fn Outlook.with_no_level(self) -> Outlook {
  Outlook { ..self, level: MonthLevel {}, next_level: MonthLevel {} }
}

// Each tier has its own level.
pub fn Outlook.agree(edit self, is_next_month: Bool, tier: TierNumber) {
  if is_next_month {
    @next_month.agreed_tier = tier
    @next_level = MonthLevel(@next_level.demands, @next_month, 0, @night_loads)
  } else {
    @month.agreed_tier = tier
    @level = MonthLevel(@level.demands, @month, @day, @night_loads)
  }
}

pub fn Outlook.ceiling_today(self) -> Wh { @month.ceiling_keeping(@day, @level.wh) }

pub fn Outlook.ceiling_tomorrow(self, today: Wh) -> Wh {
  (month, day) = @tomorrow(today)
  month.ceiling_keeping(day, if @is_last_day() { @next_level.wh } else { @level.wh })
}

// Tomorrow's month and its place in it, once today's hours have gone up to `today`.
pub fn Outlook.tomorrow(self, today: Wh) -> (Month, Size) {
  if @is_last_day() { return (@next_month, 0) }

  var month = @month
  month.peaks[@day] = max(month.peaks[@day], @peak_today(today))
  (month, @day + 1)
}

// The house doesn't stop at today's cap. But it may draw less than expected, so a plan can't
// count on the headroom of a tier that it would make unavoidable.
fn Outlook.peak_today(self, cap: Wh) -> Wh {
  later_hours = if @daytime_today.end > seconds_per_hour {
    @month.usual_peak
  } else if @midnight > seconds_per_hour {
    @night_loads.house
  } else {
    0
  }

  house_alone = max(@hour.total_without_charging(@loads_at(0)), later_hours)
  if house_alone <= cap { return cap }
  edge_of_tier = Month { ..@month, usual_peak: 0 }.ceiling(@day)
  max(cap, min(house_alone, edge_of_tier))
}

// What the house and the charger can draw in the hour that begins at `time`.
pub fn Outlook.loads_at(self, time: Int) -> Loads {
  daytime = if time < @midnight { @daytime_today } else { @daytime_tomorrow }
  if daytime.start <= time < daytime.end { @night_loads.by_day(@month) } else { @night_loads }
}
