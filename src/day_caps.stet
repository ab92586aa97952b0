// Splits the month's headroom between today and tomorrow.
import ./outlook { Outlook }
import ./search
import ./supply
import ./units { Wh, joules_per_wh }

// The most that each day's hours are filled to. Only a day's highest hour counts, so these decide
// what the cars get and what that costs.
pub data DayCaps { today: Wh, tomorrow: Wh }

pub fn DayCaps.highest(self) -> Wh { max(@today, @tomorrow) }

fn DayCaps.lowered_to(self, bound: Wh, floors: DayCaps) -> DayCaps {
  DayCaps {
    today: search.lowered_to(@today, bound, floors.today),
    tomorrow: search.lowered_to(@tomorrow, bound, floors.tomorrow),
  }
}

// Takes the best split, and lowers its new peaks for as long as no car loses by that. Headroom that
// isn't needed tonight is then left for other nights.
pub fn choose(outlook: Outlook) -> DayCaps {
  claim outlook.month.least_cap(outlook.day) <= result.today <= outlook.ceiling_today()
  claim delivered(outlook, result) == delivered(outlook, best_split(outlook))

  (best, free) = (best_split(outlook), free_caps(outlook))
  most = delivered(outlook, best)
  var caps = lowered(outlook, best, free, most)

  // A demand that only has time on one of the days may be all that holds the other up.
  if outlook.demands.any(demand => (demand.from else 0) >= outlook.midnight) {
    caps = lowered(outlook, caps, DayCaps { ..caps, today: free.today }, most)
  }

  if outlook.demands.any(demand => demand.due <= outlook.midnight) {
    caps = lowered(outlook, caps, DayCaps { ..caps, tomorrow: free.tomorrow }, most)
  }

  caps
}

// Lowers the caps evenly toward their floors, for as long as they still deliver `most`.
fn lowered(outlook: Outlook, caps: DayCaps, floors: DayCaps, most: Int) -> DayCaps {
  bound = search.lowest(caps.highest(), tried => {
    delivered(outlook, caps.lowered_to(tried, floors)) == most
  })

  caps.lowered_to(bound, floors)
}

// The watt-hours that the cars get if every hour is filled to its day's cap.
pub fn delivered(outlook: Outlook, caps: DayCaps) -> Int {
  days = supply.by_day(outlook, caps.today, caps.tomorrow)
  supply.delivered(days, outlook.demands) / joules_per_wh
}

// The house goes on drawing while the charger waits, so a plan can't count on a lower peak today.
fn raised_by_house(outlook: Outlook, cap: Wh) -> Wh {
  house_alone = outlook.hour.total_without_charging(outlook.loads_at(0))
  max(cap, min(house_alone, outlook.ceiling_today()))
}

fn free_today(outlook: Outlook) -> Wh {
  raised_by_house(outlook, outlook.month.free_cap(outlook.day))
}

pub fn free_caps(outlook: Outlook) -> DayCaps {
  (month, day) = outlook.tomorrow(free_today(outlook))
  DayCaps { today: free_today(outlook), tomorrow: month.free_cap(day) }
}

pub fn usual_caps(outlook: Outlook) -> DayCaps {
  (month, day) = outlook.tomorrow(free_today(outlook))
  DayCaps { today: outlook.month.usual_cap(outlook.day), tomorrow: month.usual_cap(day) }
}

const search_step: Wh = 100

// In the middle of an hour, the house's energy and the charger's power are each rounded down.
const rounding_error: Wh = 2

data Split { caps: DayCaps, delivered: Int }

fn Split.evenness(self) -> Wh { min(@caps.today, @caps.tomorrow) }

// Whether the split decides which car goes short.
fn do_cars_compete(outlook: Outlook, delivered: Int) -> Bool {
  outlook.demands.count(demand => demand.wh > 0) > 1
    and outlook.demands.any(demand => demand.due > outlook.midnight)
    and delivered < outlook.demands.sum(demand => demand.wh)
}

// Today and tomorrow compete for the same headroom. This finds the split that delivers the most,
// and of those the most even one.
fn best_split_from(outlook: Outlook, lowest: Wh) -> DayCaps {
  require lowest <= outlook.ceiling_today()
  claim lowest <= result.today <= outlook.ceiling_today()

  // Above `saturating`, the charger can use no more in any of today's hours.
  Outlook { month, hour, daytime_today, night_loads, .. } = outlook
  heaviest = if daytime_today.end > 0 { night_loads.by_day(month) } else { night_loads }
  saturating = hour.usage.wh + heaviest.house + heaviest.charger
  highest = min(outlook.ceiling_today(), max(saturating, lowest))

  // The steps are round numbers, so that a split is still on offer once today's peak has risen.
  var splits = List<Split>()
  for step in lowest / search_step..=highest.ceil_div(search_step) {
    today = (step * search_step).clamp(lowest, highest)
    caps = DayCaps { today, tomorrow: outlook.ceiling_tomorrow(today) }
    splits.push(Split { caps, delivered: delivered(outlook, caps) })
  }

  best = splits.max_by(split => (split.delivered, split.evenness()))
    else panic("there's at least one step")
  if not do_cars_compete(outlook, best.delivered) { return best.caps }

  // If rounding could break a tie, the next reading could move one car's charge to another.
  tied = splits.max_by(
    split => (split.delivered >= best.delivered - rounding_error, split.evenness())
  ) else panic("there's at least one step")
  if tied.evenness() > best.evenness() + rounding_error { tied.caps } else { best.caps }
}

// Today only stays under its free cap if the cars get more by that.
fn best_split_down_to(outlook: Outlook, least: Wh) -> DayCaps {
  require least <= free_today(outlook)
  claim least <= result.today <= outlook.ceiling_today()

  free = free_today(outlook)
  filled = best_split_from(outlook, free)
  if least == free { return filled }

  (spared, when_filled) = (best_split_from(outlook, least), delivered(outlook, filled))
  tie = if do_cars_compete(outlook, when_filled) { rounding_error } else { 0 }
  if delivered(outlook, spared) > when_filled + tie { spared } else { filled }
}

// Keeping the month's level is never the reason that today stays under its free cap.
fn best_split(outlook: Outlook) -> DayCaps {
  claim outlook.month.least_cap(outlook.day) <= result.today <= outlook.ceiling_today()

  free = free_today(outlook)
  least = raised_by_house(outlook, outlook.month.least_cap(outlook.day))
  if least == free or not outlook.keeps_a_level() { return best_split_down_to(outlook, least) }
  best_split_down_to(outlook, min(best_split_down_to(outlook.with_no_level(), least).today, free))
}
