// The hourly total that a month's bookings to come call for, which is kept free on its later days.
import ./allowance { Month }
import ./bookings { Booking }
import ./calendar
import ./charging { Loads, Powers }
import ./search
import ./timetable { Demand }
import ./units { Wh, joules_per_wh }

// A time, as the seconds of daytime and of night that have passed since 1970. This is for speed.
// A month has up to 320 bookings, and at one level it has just two powers, so two products take the
// place of a walk through the stretches that supply.stet uses.
pub data Elapsed { by_day: Int, by_night: Int }

fn Elapsed.at(moment: Moment) -> Elapsed {
  by_day = calendar.daytime_until(moment)
  Elapsed { by_day, by_night: moment.seconds() - by_day }
}

pub fn demands_of(bookings: [Booking]) -> List<Demand<Elapsed>> {
  bookings.map(booking => {
    Booking { from, need, .. } = booking
    Demand<Elapsed> { wh: need.remaining(), from: Elapsed.at(from), due: Elapsed.at(need.due) }
  })
}

// The joules that the demands get if every hour is filled to `level`.
fn delivered(demands: [Demand<Elapsed>], month: Month, night_loads: Loads, level: Wh) -> Int {
  Powers { by_day, by_night } = Powers(month, night_loads, level)
  timetable.total(demands, demand => {
    demand.window(time => by_day * time.by_day + by_night * time.by_night)
  })
}

// A month's level, with what's left of the bookings that it's for.
pub data MonthLevel { wh: Wh = 0, demands: List<Demand<Elapsed>> = [] }

// `day` is the first of the month's days that's left.
pub fn MonthLevel.new(
  take demands: List<Demand<Elapsed>>,
  month: Month,
  day: Size,
  night_loads: Loads,
) -> MonthLevel {
  require day < month.peaks.size
  claim result.wh == 0 or month.lets_reach(day, result.wh)

  if demands.is_empty() { return MonthLevel {} }
  highest = month.highest_level(day)
  most = delivered(demands, month, night_loads, highest)
  wh = search.lowest(highest, tried => delivered(demands, month, night_loads, tried) == most)
  MonthLevel { wh, demands }
}

pub fn MonthLevel.shortfall(self, month: Month, night_loads: Loads) -> Int {
  @demands.sum(demand => demand.wh) - delivered(@demands, month, night_loads, @wh) / joules_per_wh
}
