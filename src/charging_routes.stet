// The charger's limit, and the plan behind it.
import json { Json }
import time { Date, YearMonth }
import server/http { Request, SignedIn }
import server/verbs { Verbs }
import ./access { Viewer }
import ./allowance { Month }
import ./amperes { Amps, Steps }
import ./calendar { seconds_per_hour }
import ./charging { Hour, final_wh }
import ./forecast
import ./outlook { Outlook }
import ./planner
import ./saved_months { standing_of }
import ./saved_needs { AnyNeed }
import ./saved_routines { bookings_to_come }
import ./state { Household, State, Wait, database }
import ./timetable { Demand, Span }
import ./units { Kilo, Nok, WattsPerAmp }

pub fn add_routes(edit router: http.Router<Text>) {
  router.read("GET /limit", show_limit)
  router.read("GET /plan", show_plan)
}

// All that the limit and the plan are made from. The outlook has a demand for each of the needs.
pub data Situation {
  now: Moment,
  outlook: Outlook,
  open_needs: List<AnyNeed>,
  watts_per_amp: WattsPerAmp?,
}

pub fn situation_at(state: State, viewer: Viewer, now: Moment) -> Situation {
  (household, open_needs) = (viewer.household(state), saved_needs.open(state, viewer, now))
  (today, hour_start) = (calendar.date_of(now), calendar.start_of_hour(now))
  usage = viewer.day(state, today).hours[calendar.hour_of_day(now)]
  var outlook = Outlook {
    month: standing_of(state, viewer, today.year_month()),
    day: today.day - 1,
    next_month: standing_of(state, viewer, calendar.month_after(today)),
    hour: Hour {
      usage,
      elapsed: (now - hour_start).seconds(),
      lowered_at: viewer.lowered_at(state, hour_start),
    },
    midnight: (calendar.end_of(today) - hour_start).seconds(),
    daytime_today: daytime_from(hour_start, today),
    daytime_tomorrow: daytime_from(hour_start, calendar.day_after(today)),
    night_loads: household.night_loads(),
    demands: open_needs.map(listed => demand_for(listed, now)),
  }

  outlook.keep_levels_for(
    bookings_to_come(state, viewer, today.year_month(), now),
    bookings_to_come(state, viewer, calendar.month_after(today), now),
  )

  Situation { now, outlook, open_needs, watts_per_amp: household.watts_per_amp }
}

fn demand_for(listed: AnyNeed, now: Moment) -> Demand<Size> {
  (need, hour_start) = (listed.need(), calendar.start_of_hour(now))
  var demand = Demand<Size> { wh: need.remaining(), due: (need.due - hour_start).seconds() }
  if listed.begins_at() is some(from) and now < from {
    demand.from = Size((from - hour_start).seconds())
  }

  demand
}

fn daytime_from(hour_start: Moment, date: Date) -> Span {
  (start, end) = calendar.daytime_of(date)
  Span { start: (start - hour_start).seconds(), end: (end - hour_start).seconds() }
}

data LimitReply {
  limit_kw: Kilo,
  limit_kwh: Kilo,
  limit_a: Amps?,
  valid_until: Moment,
  need_id: Text?,
  used_kwh: Kilo,
  room_kwh: Kilo?,
  tier_in_force: Int,
}

LimitReply is Json { writes_null = true }

// Whether the owner has lowered this hour's room since the time that its reading covers.
spec fn must_wait(state: State, viewer: Viewer, now: Moment) -> Bool {
  Wait { since } = viewer.saved_wait(state) else return false
  hour_start = calendar.start_of_hour(now)
  usage = viewer.saved_day(state, calendar.date_of(now)).hours[calendar.hour_of_day(now)]
  hour_start <= since < hour_start + 1h and usage.seconds < (since - hour_start).seconds()
}

spec fn saved_hour(state: State, viewer: Viewer, now: Moment) -> Hour {
  usage = viewer.saved_day(state, calendar.date_of(now)).hours[calendar.hour_of_day(now)]
  Hour { usage, elapsed: (now - calendar.start_of_hour(now)).seconds() }
}

// What the house is taken to draw in the hour of `now`.
spec fn house_at(household: Household, month: Month, now: Moment) -> Int {
  hour_start = calendar.start_of_hour(now)
  (dawn, dusk) = calendar.daytime_of(calendar.date_of(now))
  is_daytime = (dawn - hour_start).seconds() <= 0 < (dusk - hour_start).seconds()
  if is_daytime { month.usual_peak } else { household.house_kw.units }
}

// Whether `limit` is right for the household's saved rows at `now`, when `month` is how the month
// of `now` stands.
spec fn is_right(
  limit: LimitReply,
  month: Month,
  state: State,
  viewer: Viewer,
  now: Moment,
) -> Bool {
  household = viewer.saved_household(state) else return false
  (today, hour_start) = (calendar.date_of(now), calendar.start_of_hour(now))
  (day, watts, wh) = (today.day - 1, limit.limit_kw.units, limit.limit_kwh.units)
  (hour, house) = (saved_hour(state, viewer, now), house_at(household, month, now))
  margin = household.margin_kwh.units
  unused = if month.is_unlimited() { 0 } else { margin }

  keeps_tier = (wh == 0 or month.can_bear(day, hour.usage.wh + wh + margin))
    and (watts == 0 or month.can_bear(day, final_wh(hour, house, watts) + margin))
    and (watts == 0 or final_wh(hour, house, watts) + unused <= month.ceiling(day))
    and now < limit.valid_until <= hour_start + 1h

  can_be_drawn =
    watts <= household.charger_kw.units and wh == watts * (3_600 - hour.elapsed) / 3_600

  gives_usual_room = watts == household.charger_kw.units
    or final_wh(hour, house, watts + 1) > min(month.least_cap(day), month.usual_peak)

  shows_all_room = match limit.room_kwh {
    some(room) =>
      not month.is_unlimited() and room.units == max(month.ceiling(day) - hour.usage.wh, 0)
    none => month.is_unlimited()
  }

  keeps_tier
    and can_be_drawn
    and shows_all_room
    and if must_wait(state, viewer, now) { watts == 0 and wh == 0 } else { gives_usual_room }
}

// Whether `limit_a` and `valid_until` are this moment's part of two steps that stand for
// `limit_kw`.
spec fn has_right_amps(limit: LimitReply, state: State, viewer: Viewer, now: Moment) -> Bool {
  household = viewer.saved_household(state) else return false
  hour_start = calendar.start_of_hour(now)
  per_amp = household.watts_per_amp
    else return limit.limit_a is none and limit.valid_until == hour_start + 1h
  amps = limit.limit_a else return false
  (hour, watts, most) =
    (saved_hour(state, viewer, now), limit.limit_kw.units, household.charger_kw.units)
  from = min(hour.usage.seconds, hour.elapsed)

  (amps == 0 or (amps >= 6 and watts > 0)) and amps * per_amp <= most and any steps: Steps {
    steps.stand_for(watts, from, most, per_amp)
      and if hour.elapsed < steps.higher_from {
        amps == steps.lower and limit.valid_until == hour_start + 1s * steps.higher_from
      } else {
        amps == steps.higher and limit.valid_until == hour_start + 1h
      }
  }
}

fn limit_at(state: State, viewer: Viewer, now: Moment) -> LimitReply {
  claim succeeds == (viewer.saved_household(state) is not none)
  claim if succeeds {
    is_right(
      result,
      standing_of(state, viewer, calendar.date_of(now).year_month()),
      state,
      viewer,
      now,
    )
  }

  claim if succeeds { has_right_amps(result, state, viewer, now) }

  situation = situation_at(state, viewer, now)
  prove situation.outlook.hour.is_waiting() == must_wait(state, viewer, now)
  prove viewer.saved_household(state) is some(household)
    and household.margin_kwh.units == situation.outlook.month.margin
  prove viewer.saved_household(state) is some(household)
    and household.watts_per_amp == situation.watts_per_amp
  prove viewer.saved_household(state) is some(household)
    and household.night_loads() == situation.outlook.night_loads
  describe_limit(situation)
}

fn describe_limit(situation: Situation) -> LimitReply {
  Situation { now, outlook, open_needs, watts_per_amp } = situation
  (offer, hour) = (planner.offer(outlook), outlook.hour)
  step = watts_per_amp.map(per_amp => {
    Steps(offer.watts, hour.unmetered_from(), outlook.night_loads.charger, per_amp).at(hour.elapsed)
  })

  served = open_needs.first_where(listed => listed.has_begun(now) and listed.need().remaining() > 0)
  LimitReply {
    limit_kw: Kilo.units(offer.watts),
    limit_kwh: Kilo.units(offer.wh),
    limit_a: step?.amps,
    valid_until: calendar.start_of_hour(now) + 1s * (step?.until else seconds_per_hour),
    need_id: served.map(listed => copy listed.id()),
    used_kwh: Kilo.units(hour.usage.wh),
    room_kwh: forecast.room_now(outlook).map(wh => Kilo.units(wh)),
    tier_in_force: outlook.month.tier_in_force(),
  }
}

fn show_limit(caller: SignedIn<Text>, request: Request) -> LimitReply {
  claim if succeeds {
    any limit_at(_, _, time) returned limit { result == limit and Clock.now returned time }
  }

  now = Clock.now()
  database.read(
    request,
    state => limit_at(state, access.viewer_for(state, caller, :see_limit), now),
  )
}

data PlannedNeedReply { id: Text, car: Text, by: Moment, planned_kwh: Kilo, shortfall_kwh: Kilo }

data HourReply { from: Moment, room_kwh: Kilo?, charge_kwh: Kilo }
HourReply is Json { writes_null = true }

data UpgradeReply {
  month: YearMonth,
  tier: Int,
  extra_nok: Nok,
  room_kwh: Kilo?,
  planned_kwh: Kilo,
  shortfall_kwh: Kilo,
}

UpgradeReply is Json { writes_null = true }

data PlanReply is Json {
  tier_in_force: Int,
  planned_kwh: Kilo,
  shortfall_kwh: Kilo,
  held_back_kwh: Kilo,
  needs: List<PlannedNeedReply>,
  hours: List<HourReply>,
  higher_tiers: List<UpgradeReply>,
}

fn describe_plan(situation: Situation) -> PlanReply {
  Situation { now, outlook, open_needs, .. } = situation
  plan = forecast.plan(outlook)

  var needs = List<PlannedNeedReply>()
  for index, listed in open_needs {
    need = listed.need()
    needs.push(PlannedNeedReply {
      id: listed.id(),
      car: need.car,
      by: need.due,
      planned_kwh: Kilo.units(plan.shares[index]),
      shortfall_kwh: Kilo.units(need.remaining() - plan.shares[index]),
    })
  }

  var hours = List<HourReply>()
  for index, hour in plan.hours {
    hours.push(HourReply {
      from: calendar.start_of_hour(now) + 1h * index,
      room_kwh: hour.room.map(wh => Kilo.units(wh)),
      charge_kwh: Kilo.units(hour.charge),
    })
  }

  PlanReply {
    tier_in_force: outlook.month.tier_in_force(),
    planned_kwh: Kilo.units(plan.shares.sum()),
    shortfall_kwh: Kilo.units(plan.shortfall),
    held_back_kwh: Kilo.units(forecast.held_back(outlook, plan)),
    needs,
    hours,
    higher_tiers: forecast.upgrades(outlook).map(upgrade => describe_upgrade(upgrade, now)),
  }
}

fn show_plan(caller: SignedIn<Text>, request: Request) -> PlanReply {
  now = Clock.now()
  database.read(request, state => {
    describe_plan(situation_at(state, access.viewer_for(state, caller, :see_usage), now))
  })
}

fn describe_upgrade(upgrade: forecast.Upgrade, now: Moment) -> UpgradeReply {
  today = calendar.date_of(now)
  UpgradeReply {
    month: if upgrade.is_next_month { calendar.month_after(today) } else { today.year_month() },
    tier: upgrade.tier,
    extra_nok: upgrade.extra_fee,
    room_kwh: upgrade.room.map(wh => Kilo.units(wh)),
    planned_kwh: Kilo.units(upgrade.planned),
    shortfall_kwh: Kilo.units(upgrade.shortfall),
  }
}

pub proof fn watts_per_amp_changes_only_the_step(before: Situation, after: Situation) {
  require identical(after, Situation { ..before, watts_per_amp: after.watts_per_amp })
  claim describe_plan(after) == describe_plan(before)
  claim if describe_limit(before) returns was and describe_limit(after) returns limit {
    limit == LimitReply { ..was, limit_a: limit.limit_a, valid_until: limit.valid_until }
  }
}
