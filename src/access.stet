// Who may do what, and which rows they may see. Nothing else tests a caller or opens a row for one.
// The files named saved_*.stet work with the rows that a `Viewer` gives them.
import error
import time { Date, YearMonth }
import server/http
import server/private_rows { Private, Reader }
import server/saved_state { Tx }
import ./bookings { Progress }
import ./calendar { Seconds }
import ./needs { Need }
import ./readings { Day }
import ./routines { Routine }
import ./state { Agreement, Household, Role, State, Wait }

pub type Action =
  | manage
  | report_readings
  | report_delivery
  | ask_for_charge
  | see_usage
  | see_needs
  | see_limit

table may(role: Role, action: Action) -> Bool {
  :owner   | _                => true
  :driver  | :ask_for_charge or :see_usage or :see_needs or :see_limit => true
  :meter   | :report_readings => true
  :charger | :report_delivery or :see_needs or :see_limit => true
  _        | _                => false
}

// Someone who may do what they asked to. The fields are private, so that handlers can't test a role
// or read a row themselves.
pub check Viewer { reader: Reader, caller_id: Text, role: Role }

pub fn viewer_for(state: State, caller: http.SignedIn<Text>, action: Action) -> Viewer {
  claim if succeeds { is_admitted(state, caller.id, action, result) }

  admit(state, caller.id, action)
}

// Who a change is for, which a handler can't set.
pub fn writer_for(state: State, tx: Tx, action: Action) -> Viewer {
  claim if succeeds { is_admitted(state, tx.user_id, action, result) }

  admit(state, tx.user_id, action)
}

spec fn is_admitted(state: State, caller_id: Str, action: Action, viewer: Viewer) -> Bool {
  state.seat_of(caller_id) is some(seat)
    and seat.home == viewer.reader.owner
    and (action is not :manage or seat.role is :owner)
}

fn admit(state: State, caller_id: Str, action: Action) -> Viewer {
  seat = state.seat_of(caller_id) else fail error.new(401, code: "key_revoked")
  if not may(seat.role, action) {
    fail error.forbidden("this key can't do that", code: "not_allowed")
  }

  Viewer { reader: private_rows.read_as(seat.home), caller_id, role: seat.role }
}

pub fn Viewer.permit_canceling(self, need: Need) {
  if not @speaks_for(need.driver) {
    fail error.forbidden("that's another driver's need", code: "not_allowed")
  }
}

pub fn Viewer.permit_ending(self, routine: Routine) {
  if not @speaks_for(routine.driver) {
    fail error.forbidden("that's another driver's routine", code: "not_allowed")
  }
}

fn Viewer.speaks_for(self, driver: Str) -> Bool { @role is :owner or driver == @caller_id }

pub fn Viewer.home(self) -> Str { @reader.owner }

pub fn Viewer.household(self, state: State) -> Household {
  stored = state.households.get(@home())
    else fail error.conflict("the owner hasn't set up the household yet", code: "not_set_up")
  @open(stored)
}

// A day that has no readings has used nothing, so far as anyone knows.
pub fn Viewer.day(self, state: State, date: Date) -> Day {
  if state.days.get((@home(), date)) is some(stored) { @open(stored) } else { Day {} }
}

// What's saved of a day, which claims use in place of `day`.
pub spec fn Viewer.saved_day(self, state: State, date: Date) -> Day {
  stored = state.days.row((@home(), date)) else return Day {}
  stored.read(@reader) else Day {}
}

pub spec fn Viewer.saved_household(self, state: State) -> Household? {
  (try state.households.row(@home())).read(@reader)
}

pub spec fn Viewer.saved_agreement(self, state: State, month: YearMonth) -> Agreement? {
  (try state.agreements.row((@home(), month))).read(@reader)
}

pub fn Viewer.agreement(self, state: State, month: YearMonth) -> Agreement? {
  state.agreements.get((@home(), month)).map(stored => @open(stored))
}

pub spec fn Viewer.saved_wait(self, state: State) -> Wait? {
  (try state.waits.row(@home())).read(@reader)
}

// How far into this hour the owner last lowered its room, which is 0 if they haven't.
pub fn Viewer.lowered_at(self, state: State, hour_start: Moment) -> Seconds {
  since = @open(state.waits.get(@home()) else return 0).since
  if hour_start <= since < hour_start + 1h { (since - hour_start).seconds() } else { 0 }
}

// These two leave out the bookings, which saved_needs.stet adds.
pub fn Viewer.one_off_need(self, state: State, id: Str) -> Need? {
  state.needs.get((@home(), id)).map(stored => @open(stored))
}

pub fn Viewer.one_off_needs(self, state: State) -> List<(Text, Need)> {
  state.needs.all().under(@home()).to_list().map((((_, id), stored)) => (id, @open(stored)))
}

pub fn Viewer.routine(self, state: State, id: Str) -> Routine {
  @open(error.found(state.routines.get((@home(), id))))
}

// The routines with their ids, oldest first.
pub fn Viewer.routines(self, state: State) -> List<(Text, Routine)> {
  state.routines.all().under(@home()).to_list().map((((_, id), stored)) => (id, @open(stored)))
}

// A booking has no row until something happens to it.
pub fn Viewer.progress(self, state: State, routine_id: Str, date: Date) -> Progress {
  state.booking_progress.get((@home(), routine_id, date)).map(stored => @open(stored))
    else Progress {}
}

fn Viewer.open<T: Copy>(self, stored: Private<T>) -> T {
  stored.read(@reader) else panic("a row belongs to the household in its key")
}
