// Proves that one household's settings, agreements, readings and wait make no difference to what
// another is told, even by a refusal. Nothing calls this code. Add a function for each new route
// that reads those tables.
import time { Date, YearMonth }
import server/private_rows { Private }
import ./access { Viewer }
import ./household_routes
import ./month_routes
import ./readings { Day }
import ./situation { situation_at }
import ./state { Agreement, Household, State, Wait }

type Outcome<T, E> = replied(T) | refused(E)

fn outcome<T, E>(f: fn() -> T fails E) -> Outcome<T, E> {
  :replied(f() catch failure { return :refused(failure) })
}

// A row that's none is removed.
pub type Change =
  | settings(Household?)
  | agreement(YearMonth, Agreement?)
  | day(Date, Day?)
  | wait(Wait?)

fn apply(edit state: State, home: Str, change: Change) {
  match change {
    :settings(some(row)) => state.households.put(home, Private(home, row))
    :settings(none) => state.households.remove(home)
    :agreement(month, some(row)) => state.agreements.put((home, month), Private(home, row))
    :agreement(month, none) => state.agreements.remove((home, month))
    :day(date, some(row)) => state.days.put((home, date), Private(home, row))
    :day(date, none) => state.days.remove((home, date))
    :wait(some(row)) => state.waits.put(home, Private(home, row))
    :wait(none) => state.waits.remove(home)
  }
}

pub fn changes_no_settings(
  edit state: State,
  viewer: Viewer,
  other_home: Str,
  change: Change,
) -> ProofOnly<Bool> fails nothing {
  claim result

  if other_home == viewer.home() { return proof_only(true) }
  before = outcome(() => household_routes.describe(state, viewer))
  apply(edit state, other_home, change)
  after = outcome(() => household_routes.describe(state, viewer))
  proof_only(identical(before, after))
}

pub fn changes_no_month(
  edit state: State,
  viewer: Viewer,
  month: YearMonth,
  now: Moment,
  other_home: Str,
  change: Change,
) -> ProofOnly<Bool> fails nothing {
  claim result

  if other_home == viewer.home() { return proof_only(true) }
  before = outcome(() => month_routes.describe(state, viewer, month, now))
  apply(edit state, other_home, change)
  after = outcome(() => month_routes.describe(state, viewer, month, now))
  proof_only(identical(before, after))
}

pub fn changes_no_bookings(
  edit state: State,
  viewer: Viewer,
  month: YearMonth,
  now: Moment,
  other_home: Str,
  change: Change,
) -> ProofOnly<Bool> fails nothing {
  claim result

  if other_home == viewer.home() { return proof_only(true) }
  before = outcome(() => month_routes.describe_bookings(state, viewer, month, now))
  apply(edit state, other_home, change)
  after = outcome(() => month_routes.describe_bookings(state, viewer, month, now))
  proof_only(identical(before, after))
}

// The limit and the plan are made from a Situation alone.
pub fn changes_no_limit_or_plan(
  edit state: State,
  viewer: Viewer,
  now: Moment,
  other_home: Str,
  change: Change,
) -> ProofOnly<Bool> fails nothing {
  claim result

  if other_home == viewer.home() { return proof_only(true) }
  before = outcome(() => situation_at(state, viewer, now))
  apply(edit state, other_home, change)
  after = outcome(() => situation_at(state, viewer, now))
  proof_only(identical(before, after))
}
