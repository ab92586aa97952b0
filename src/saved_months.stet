// Gathers how a month stands from a household's settings, its agreement and its days.
import time { Date, YearMonth }
import ./access { Viewer }
import ./allowance { Month }
import ./calendar
import ./state { State }

// Whether `standing` has this household's settings, its agreement for this very month, and the peak
// of each of that month's days.
spec fn is_saved_as(state: State, viewer: Viewer, month: YearMonth, standing: Month) -> Bool {
  household = viewer.saved_household(state) else return false
  standing.tiers == household.tiers
    and standing.target_tier == household.target_tier
    and standing.usual_peak == max(household.usual_peak_kw.units, household.house_kw.units)
    and standing.margin == household.margin_kwh.units
    and standing.agreed_tier == viewer.saved_agreement(state, month)?.tier
    and standing.peaks.size == month.last_day().day
    and every date: Date {
      if date.year_month() == month {
        standing.peaks.get(date.day - 1) == viewer.saved_day(state, date).peak()
      }
    }
}

pub fn standing_of(state: State, viewer: Viewer, month: YearMonth) -> Month {
  claim succeeds == (viewer.saved_household(state) is not none)
  claim if succeeds { is_saved_as(state, viewer, month, result) }

  household = viewer.household(state)
  Month {
    peaks: calendar.dates_in(month).map(date => viewer.day(state, date).peak()),
    tiers: household.tiers,
    target_tier: household.target_tier,
    agreed_tier: viewer.agreement(state, month)?.tier,
    usual_peak: allowance.peak_to_keep(household.usual_peak_kw.units, household.house_kw.units),
    margin: household.margin_kwh.units,
  }
}
