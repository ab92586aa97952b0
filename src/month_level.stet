// The hourly total that a month's bookings to come call for, which is kept free on its later days.
import ./allowance { Month }
import ./calendar
import ./charging { Hour, Loads }
import ./needs { Need }
import ./search
import ./timetable { Span, Timetable }
import ./units { Wh, joules_per_wh }

// A time, as the seconds of daytime and of night that have passed since 1970.
pub data Elapsed { by_day: Int, by_night: Int }

fn Elapsed.at(moment: Moment) -> Elapsed {
  by_day = calendar.daytime_until(moment)
  Elapsed { by_day, by_night: moment.seconds() - by_day }
}

// What's left of a booking to come. Lists of these have the earliest deadline first.
pub data Booking { wh: Wh, from: Elapsed, due: Elapsed }

pub fn Booking.of(need: Need) -> Booking {
  from = need.from else panic("a booking has a beginning")
  Booking { wh: need.remaining(), from: Elapsed.at(from), due: Elapsed.at(need.due) }
}

// The joules that the bookings get if every hour is filled to `level`.
fn delivered(bookings: [Booking], month: Month, night_loads: Loads, level: Wh) -> Int {
  by_day = Hour {}.charging_power(level, Loads { ..night_loads, house: month.usual_peak })
  by_night = Hour {}.charging_power(level, night_loads)

  var timetable = Timetable(), given = 0
  for Booking { wh, from, due } in bookings {
    window = Span {
      start: by_day * from.by_day + by_night * from.by_night,
      end: by_day * due.by_day + by_night * due.by_night,
    }

    given += timetable.serve(window, wh * joules_per_wh)
  }

  given
}

// A month's level, with the bookings that it's for.
pub data MonthLevel { wh: Wh = 0, bookings: List<Booking> = [] }

// `day` is the first of the month's days that's left.
pub fn MonthLevel.new(
  take bookings: List<Booking>,
  month: Month,
  day: Size,
  night_loads: Loads,
) -> MonthLevel {
  require day < month.peaks.size
  claim result.wh == 0 or month.lets_reach(day, result.wh)

  if bookings.is_empty() { return MonthLevel {} }
  highest = month.highest_level(day)
  most = delivered(bookings, month, night_loads, highest)
  wh = search.lowest(highest, tried => delivered(bookings, month, night_loads, tried) == most)
  MonthLevel { wh, bookings }
}

pub fn MonthLevel.shortfall(self, month: Month, night_loads: Loads) -> Int {
  @bookings.sum(booking => booking.wh)
    - delivered(@bookings, month, night_loads, @wh) / joules_per_wh
}
