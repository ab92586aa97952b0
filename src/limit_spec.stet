// What a limit has to be, which `limit_at` claims of its own. This reads the saved rows for itself,
// and not through a `Situation`, so that one slip can't change both the code and its check.
import ./access { Viewer }
import ./allowance { Month }
import ./amperes { Steps }
import ./calendar
import ./charging { Hour, final_wh }
import ./limit_reply { LimitReply }
import ./state { Household, State, Wait }

// Whether the owner has lowered this hour's room since the time that its reading covers.
pub spec fn must_wait(state: State, viewer: Viewer, now: Moment) -> Bool {
  Wait { since } = viewer.saved_wait(state) else return false
  hour_start = calendar.start_of_hour(now)
  usage = viewer.saved_day(state, calendar.date_of(now)).hours[calendar.hour_of_day(now)]
  hour_start <= since < hour_start + 1h and usage.seconds < (since - hour_start).seconds()
}

spec fn saved_hour(state: State, viewer: Viewer, now: Moment) -> Hour {
  usage = viewer.saved_day(state, calendar.date_of(now)).hours[calendar.hour_of_day(now)]
  Hour { usage, elapsed: (now - calendar.start_of_hour(now)).seconds() }
}

// What the house is taken to draw in the hour of `now`.
spec fn house_at(household: Household, month: Month, now: Moment) -> Int {
  hour_start = calendar.start_of_hour(now)
  (dawn, dusk) = calendar.daytime_of(calendar.date_of(now))
  is_daytime = (dawn - hour_start).seconds() <= 0 < (dusk - hour_start).seconds()
  if is_daytime { month.usual_peak } else { household.house_kw.units }
}

// Whether `limit` is right for the household's saved rows at `now`, when `month` is how the month
// of `now` stands.
pub spec fn is_right(
  limit: LimitReply,
  month: Month,
  state: State,
  viewer: Viewer,
  now: Moment,
) -> Bool {
  household = viewer.saved_household(state) else return false
  (today, hour_start) = (calendar.date_of(now), calendar.start_of_hour(now))
  (day, watts, wh) = (today.day - 1, limit.limit_kw.units, limit.limit_kwh.units)
  (hour, house) = (saved_hour(state, viewer, now), house_at(household, month, now))
  margin = household.margin_kwh.units
  unused = if month.is_unlimited() { 0 } else { margin }

  keeps_tier = (wh == 0 or month.can_bear(day, hour.usage.wh + wh + margin))
    and (watts == 0 or month.can_bear(day, final_wh(hour, house, watts) + margin))
    and (watts == 0 or final_wh(hour, house, watts) + unused <= month.ceiling(day))
    and now < limit.valid_until <= hour_start + 1h

  can_be_drawn =
    watts <= household.charger_kw.units and wh == watts * (3_600 - hour.elapsed) / 3_600

  gives_usual_room = watts == household.charger_kw.units
    or final_wh(hour, house, watts + 1) > min(month.least_cap(day), month.usual_peak)

  shows_all_room = match limit.room_kwh {
    some(room) =>
      not month.is_unlimited() and room.units == max(month.ceiling(day) - hour.usage.wh, 0)
    none => month.is_unlimited()
  }

  keeps_tier
    and can_be_drawn
    and shows_all_room
    and if must_wait(state, viewer, now) { watts == 0 and wh == 0 } else { gives_usual_room }
}

// Whether `limit_a` and `valid_until` are this moment's part of two steps that stand for
// `limit_kw`.
pub spec fn has_right_amps(limit: LimitReply, state: State, viewer: Viewer, now: Moment) -> Bool {
  household = viewer.saved_household(state) else return false
  hour_start = calendar.start_of_hour(now)
  per_amp = household.watts_per_amp
    else return limit.limit_a is none and limit.valid_until == hour_start + 1h
  amps = limit.limit_a else return false
  (hour, watts, most) =
    (saved_hour(state, viewer, now), limit.limit_kw.units, household.charger_kw.units)
  from = min(hour.usage.seconds, hour.elapsed)

  (amps == 0 or (amps >= 6 and watts > 0)) and amps * per_amp <= most and any steps: Steps {
    steps.stand_for(watts, from, most, per_amp)
      and if hour.elapsed < steps.higher_from {
        amps == steps.lower and limit.valid_until == hour_start + 1s * steps.higher_from
      } else {
        amps == steps.higher and limit.valid_until == hour_start + 1h
      }
  }
}
