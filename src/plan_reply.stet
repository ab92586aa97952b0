// The reply to `GET /plan`.
import json { Json }
import time { YearMonth }
import ./calendar
import ./forecast
import ./situation { Situation }
import ./units { Kilo, Nok }

data PlannedNeedReply { id: Text, car: Text, by: Moment, planned_kwh: Kilo, shortfall_kwh: Kilo }

data HourReply { from: Moment, room_kwh: Kilo?, charge_kwh: Kilo }
HourReply is Json { writes_null = true }

data UpgradeReply {
  month: YearMonth,
  tier: Int,
  extra_nok: Nok,
  room_kwh: Kilo?,
  planned_kwh: Kilo,
  shortfall_kwh: Kilo,
}

UpgradeReply is Json { writes_null = true }

pub data PlanReply is Json {
  tier_in_force: Int,
  planned_kwh: Kilo,
  shortfall_kwh: Kilo,
  held_back_kwh: Kilo,
  needs: List<PlannedNeedReply>,
  hours: List<HourReply>,
  higher_tiers: List<UpgradeReply>,
}

pub fn describe_plan(situation: Situation) -> PlanReply {
  Situation { now, outlook, open_needs, .. } = situation
  plan = forecast.plan(outlook)

  var needs = List<PlannedNeedReply>()
  for index, listed in open_needs {
    need = listed.need()
    needs.push(PlannedNeedReply {
      id: listed.id(),
      car: need.car,
      by: need.due,
      planned_kwh: Kilo.units(plan.shares[index]),
      shortfall_kwh: Kilo.units(need.remaining() - plan.shares[index]),
    })
  }

  var hours = List<HourReply>()
  for index, hour in plan.hours {
    hours.push(HourReply {
      from: calendar.start_of_hour(now) + 1h * index,
      room_kwh: hour.room.map(wh => Kilo.units(wh)),
      charge_kwh: Kilo.units(hour.charge),
    })
  }

  PlanReply {
    tier_in_force: outlook.month.tier_in_force(),
    planned_kwh: Kilo.units(plan.shares.sum()),
    shortfall_kwh: Kilo.units(plan.shortfall),
    held_back_kwh: Kilo.units(forecast.held_back(outlook, plan)),
    needs,
    hours,
    higher_tiers: forecast.upgrades(outlook).map(upgrade => describe_upgrade(upgrade, now)),
  }
}

fn describe_upgrade(upgrade: forecast.Upgrade, now: Moment) -> UpgradeReply {
  today = calendar.date_of(now)
  UpgradeReply {
    month: if upgrade.is_next_month { calendar.month_after(today) } else { today.year_month() },
    tier: upgrade.tier,
    extra_nok: upgrade.extra_fee,
    room_kwh: upgrade.room.map(wh => Kilo.units(wh)),
    planned_kwh: Kilo.units(upgrade.planned),
    shortfall_kwh: Kilo.units(upgrade.shortfall),
  }
}
