// Proves that `watts_per_amp` changes nothing else that the limit and the plan are made from. The
// lemma that ends charging_routes.stet goes on to the replies. Nothing calls this code.
import time { YearMonth }
import ./access { Viewer }
import ./calendar
import ./charging_routes { Situation, situation_at }
import ./saved_months { standing_of }
import ./state { Household, State }

// Whether the household has nothing new in `after` but its `watts_per_amp`.
spec fn differs_only_in_amps(before: State, after: State, viewer: Viewer) -> Bool {
  was = viewer.saved_household(before) else return false
  household = viewer.saved_household(after) else return false
  identical(after, State { ..before, households: after.households })
    and household == Household { ..was, watts_per_amp: household.watts_per_amp }
}

pub proof fn situation_is_the_same(before: State, after: State, viewer: Viewer, now: Moment) {
  require differs_only_in_amps(before, after, viewer)
  claim if situation_at(before, viewer, now) returns was
      and situation_at(after, viewer, now) returns situation {
    identical(situation, Situation { ..was, watts_per_amp: situation.watts_per_amp })
  }

  today = calendar.date_of(now)
  month_is_the_same(before, after, viewer, today.year_month())
  month_is_the_same(before, after, viewer, calendar.month_after(today))
}

proof fn month_is_the_same(before: State, after: State, viewer: Viewer, month: YearMonth) {
  require differs_only_in_amps(before, after, viewer)
  claim if standing_of(before, viewer, month) returns was
      and standing_of(after, viewer, month) returns standing {
    identical(standing, was)
  }
}
