// Turns a household's saved rows into what the planner works with.
import time { Date }
import ./access { Viewer }
import ./allowance { Month }
import ./calendar
import ./charging { Hour, room_in }
import ./outlook { Outlook }
import ./saved_months { standing_of }
import ./saved_needs { AnyNeed }
import ./saved_routines { bookings_to_come }
import ./state { State }
import ./timetable { Demand, Span }
import ./units { WattsPerAmp, Wh }

// All that the limit and the plan are made from. The outlook has a demand for each of the needs.
pub data Situation {
  now: Moment,
  outlook: Outlook,
  open_needs: List<AnyNeed>,
  watts_per_amp: WattsPerAmp?,
}

pub fn situation_at(state: State, viewer: Viewer, now: Moment) -> Situation {
  (household, open_needs) = (viewer.household(state), saved_needs.open(state, viewer, now))
  (today, hour_start) = (calendar.date_of(now), calendar.start_of_hour(now))
  (month, day, hour) = this_hour(state, viewer, now)
  var outlook = Outlook {
    month,
    day,
    next_month: standing_of(state, viewer, calendar.month_after(today)),
    hour,
    midnight: (calendar.end_of(today) - hour_start).seconds(),
    daytime_today: daytime_from(hour_start, today),
    daytime_tomorrow: daytime_from(hour_start, calendar.day_after(today)),
    night_loads: household.night_loads(),
    demands: open_needs.map(listed => demand_for(listed, now)),
  }

  outlook.keep_levels_for(
    bookings_to_come(state, viewer, today.year_month(), now),
    bookings_to_come(state, viewer, calendar.month_after(today), now),
  )

  Situation { now, outlook, open_needs, watts_per_amp: household.watts_per_amp }
}

// The limit's `room_kwh`, without the cost of the rest of a situation.
pub fn room_at(state: State, viewer: Viewer, now: Moment) -> Wh? {
  (month, day, hour) = this_hour(state, viewer, now)
  room_in(month, day, hour)
}

// How this month stands, today's place in it, and this hour.
fn this_hour(state: State, viewer: Viewer, now: Moment) -> (Month, Size, Hour) {
  (today, hour_start) = (calendar.date_of(now), calendar.start_of_hour(now))
  hour = Hour {
    usage: viewer.day(state, today).hours[calendar.hour_of_day(now)],
    elapsed: (now - hour_start).seconds(),
    lowered_at: viewer.lowered_at(state, hour_start),
  }

  (standing_of(state, viewer, today.year_month()), today.day - 1, hour)
}

fn demand_for(listed: AnyNeed, now: Moment) -> Demand<Size> {
  (need, hour_start) = (listed.need(), calendar.start_of_hour(now))
  var demand = Demand<Size> { wh: need.remaining(), due: (need.due - hour_start).seconds() }
  if listed.begins_at() is some(from) and now < from {
    demand.from = Size((from - hour_start).seconds())
  }

  demand
}

fn daytime_from(hour_start: Moment, date: Date) -> Span {
  (start, end) = calendar.daytime_of(date)
  Span { start: (start - hour_start).seconds(), end: (end - hour_start).seconds() }
}
