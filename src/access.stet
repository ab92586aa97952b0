// Who may do what. Handlers look inside rows only through these functions, and don't test the
// caller themselves.
import error
import time { Date, YearMonth }
import server/http
import server/private_rows { Private, Reader }
import server/saved_state { Tx }
import ./allowance { Month }
import ./calendar
import ./readings { Day }
import ./state { Household, Role, State }

pub type Action = manage | report_readings | see_usage | see_limit

table may(role: Role, action: Action) -> Bool {
  :owner   | _                        => true
  :meter   | :report_readings         => true
  :driver  | :see_usage or :see_limit => true
  :charger | :see_limit               => true
  _        | _                        => false
}

// Someone who may do what they asked to. The field is private, so that handlers can't read a row
// themselves.
pub check Viewer { reader: Reader }

pub fn viewer_for(state: State, caller: http.SignedIn<Text>, action: Action) -> Viewer {
  claim if succeeds { is_admitted(state, caller.id, action, result) }

  admit(state, caller.id, action)
}

// Who a change is for, which a handler can't set.
pub fn writer_for(state: State, tx: Tx, action: Action) -> Viewer {
  claim if succeeds { is_admitted(state, tx.user_id, action, result) }

  admit(state, tx.user_id, action)
}

spec fn is_admitted(state: State, caller_id: Str, action: Action, viewer: Viewer) -> Bool {
  state.seat_of(caller_id) is some(seat)
    and seat.home == viewer.reader.owner
    and (action is not :manage or seat.role is :owner)
}

fn admit(state: State, caller_id: Str, action: Action) -> Viewer {
  seat = state.seat_of(caller_id) else fail error.new(401, code: "key_revoked")
  if not may(seat.role, action) {
    fail error.forbidden("this key can't do that", code: "not_allowed")
  }

  Viewer { reader: private_rows.read_as(seat.home) }
}

pub fn Viewer.home(self) -> Str { @reader.owner }

pub fn Viewer.household(self, state: State) -> Household {
  stored = state.households.get(@home())
    else fail error.conflict("the owner hasn't set up the household yet", code: "not_set_up")
  @open(stored)
}

// A day that has no readings has used nothing, so far as anyone knows.
pub fn Viewer.day(self, state: State, date: Date) -> Day {
  if state.days.get((@home(), date)) is some(stored) { @open(stored) } else { Day {} }
}

pub fn Viewer.month(self, state: State, month: YearMonth) -> Month {
  household = @household(state)
  Month {
    peaks: calendar.dates_in(month).map(date => @day(state, date).peak()),
    tiers: household.tiers,
    target_tier: household.target_tier,
    agreed_tier: state.agreements.get((@home(), month)).map(stored => @open(stored).tier),
    usual_peak: household.usual_peak_kw.units,
  }
}

fn Viewer.open<T: Copy>(self, stored: Private<T>) -> T {
  stored.read(@reader) else panic("a row belongs to the household in its key")
}
