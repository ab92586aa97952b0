// What the night is expected to bring, and what a higher tier would change.
import ./calendar { seconds_per_hour }
import ./charging { Hour, room_in }
import ./day_caps
import ./hour_fills
import ./outlook { Outlook }
import ./supply { Schedule }
import ./tariff { TierNumber }
import ./units { Nok, Wh, joules_per_wh }

pub data PlannedHour { room: Wh?, charge: Int }

// `shares` has what each demand gets, and `hours` runs from this hour to the last deadline.
pub data Plan { shares: List<Int>, shortfall: Int, hours: List<PlannedHour> }

pub fn plan(outlook: Outlook) -> Plan {
  caps = day_caps.choose(outlook)
  by_hour = supply.by_hour(outlook, hour_fills.choose(outlook, caps))
  Schedule { shares, charges } = supply.schedule(by_hour, outlook.demands)
  planned = shares.sum()
  (tomorrows_month, tomorrow) = outlook.tomorrow(caps.today)

  hours = List.filled_by(charges.size, index => {
    start = index * seconds_per_hour
    room = if index == 0 {
      outlook.room_now()
    } else if start < outlook.midnight {
      room_in(outlook.month, outlook.day, Hour {})
    } else {
      room_in(tomorrows_month, tomorrow, Hour {})
    }

    PlannedHour { room, charge: charges[index] }
  })

  Plan { shares, shortfall: wanted(outlook) - planned, hours }
}

fn wanted(outlook: Outlook) -> Int { outlook.demands.sum(demand => demand.wh) }

// How much more `plan` would deliver if no level were kept.
pub fn held_back(outlook: Outlook, plan: Plan) -> Int {
  if not outlook.keeps_a_level() { return 0 }
  unkept = outlook.with_no_level()
  max(day_caps.delivered(unkept, day_caps.choose(unkept)) - plan.shares.sum(), 0)
}

// This hour's room and the plan's totals, as they would be if the owner made one agreement.
pub data Upgrade {
  is_next_month: Bool,
  tier: TierNumber,
  extra_fee: Nok,
  room: Wh?,
  planned: Int,
  shortfall: Int,
}

// Lists each tier above the one in force, for each month that the needs reach into.
pub fn upgrades(outlook: Outlook) -> List<Upgrade> {
  reaches_next_month = outlook.is_last_day() and outlook.last_due() > outlook.midnight
  upgrades_in(outlook, false) + if reaches_next_month { upgrades_in(outlook, true) } else { [] }
}

fn upgrades_in(outlook: Outlook, is_next_month: Bool) -> List<Upgrade> {
  month = if is_next_month { outlook.next_month } else { outlook.month }
  in_force = month.tier_in_force()

  var changed = copy outlook, found = List<Upgrade>()
  for tier in in_force + 1..=month.tiers.size {
    changed.agree(is_next_month, TierNumber(tier))
    extra_fee = month.fee(tier) - month.fee(in_force)
    (room, planned) = (changed.room_now(), day_caps.delivered(changed, day_caps.choose(changed)))
    shortfall = wanted(outlook) - planned
    found.push(Upgrade { is_next_month, tier, extra_fee, room, planned, shortfall })
  }

  found
}
