// Proves that `watts_per_amp` changes nothing in the limit or the plan but `limit_a` and
// `valid_until`. The first lemma goes from the saved rows to the situation, and the last from there
// to the replies. Nothing calls this code.
import time { YearMonth }
import ./access { Viewer }
import ./calendar
import ./limit_reply { LimitReply, describe_limit }
import ./plan_reply { describe_plan }
import ./saved_months { standing_of }
import ./situation { Situation, situation_at }
import ./state { Household, State }

// Whether the household has nothing new in `after` but its `watts_per_amp`.
spec fn differs_only_in_amps(before: State, after: State, viewer: Viewer) -> Bool {
  was = viewer.saved_household(before) else return false
  household = viewer.saved_household(after) else return false
  identical(after, State { ..before, households: after.households })
    and household == Household { ..was, watts_per_amp: household.watts_per_amp }
}

pub proof fn situation_is_the_same(before: State, after: State, viewer: Viewer, now: Moment) {
  require differs_only_in_amps(before, after, viewer)
  claim if situation_at(before, viewer, now) returns was
      and situation_at(after, viewer, now) returns situation {
    identical(situation, Situation { ..was, watts_per_amp: situation.watts_per_amp })
  }

  today = calendar.date_of(now)
  month_is_the_same(before, after, viewer, today.year_month())
  month_is_the_same(before, after, viewer, calendar.month_after(today))
}

proof fn month_is_the_same(before: State, after: State, viewer: Viewer, month: YearMonth) {
  require differs_only_in_amps(before, after, viewer)
  claim if standing_of(before, viewer, month) returns was
      and standing_of(after, viewer, month) returns standing {
    identical(standing, was)
  }
}

pub proof fn watts_per_amp_changes_only_the_step(before: Situation, after: Situation) {
  require identical(after, Situation { ..before, watts_per_amp: after.watts_per_amp })
  claim describe_plan(after) == describe_plan(before)
  claim if describe_limit(before) returns was and describe_limit(after) returns limit {
    limit == LimitReply { ..was, limit_a: limit.limit_a, valid_until: limit.valid_until }
  }
}
