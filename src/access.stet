// Who may do what. Handlers look inside rows only through these functions, and don't test the
// caller themselves.
import error
import time { Date, YearMonth }
import server/http
import server/private_rows { Private, Reader }
import server/saved_state { Tx }
import ./calendar { Seconds }
import ./needs { Need }
import ./readings { Day }
import ./routines { Progress, Routine }
import ./state { Agreement, Household, Role, State, Wait }

pub type Action =
  | manage
  | report_readings
  | report_delivery
  | ask_for_charge
  | see_usage
  | see_needs
  | see_limit

table may(role: Role, action: Action) -> Bool {
  :owner   | _                => true
  :driver  | :ask_for_charge or :see_usage or :see_needs or :see_limit => true
  :meter   | :report_readings => true
  :charger | :report_delivery or :see_needs or :see_limit => true
  _        | _                => false
}

// Someone who may do what they asked to. The fields are private, so that handlers can't test a role
// or read a row themselves.
pub check Viewer { reader: Reader, caller_id: Text, role: Role }

pub fn viewer_for(state: State, caller: http.SignedIn<Text>, action: Action) -> Viewer {
  claim if succeeds { is_admitted(state, caller.id, action, result) }

  admit(state, caller.id, action)
}

// Who a change is for, which a handler can't set.
pub fn writer_for(state: State, tx: Tx, action: Action) -> Viewer {
  claim if succeeds { is_admitted(state, tx.user_id, action, result) }

  admit(state, tx.user_id, action)
}

spec fn is_admitted(state: State, caller_id: Str, action: Action, viewer: Viewer) -> Bool {
  state.seat_of(caller_id) is some(seat)
    and seat.home == viewer.reader.owner
    and (action is not :manage or seat.role is :owner)
}

fn admit(state: State, caller_id: Str, action: Action) -> Viewer {
  seat = state.seat_of(caller_id) else fail error.new(401, code: "key_revoked")
  if not may(seat.role, action) {
    fail error.forbidden("this key can't do that", code: "not_allowed")
  }

  Viewer { reader: private_rows.read_as(seat.home), caller_id, role: seat.role }
}

pub fn Viewer.home(self) -> Str { @reader.owner }

pub fn Viewer.household(self, state: State) -> Household {
  stored = state.households.get(@home())
    else fail error.conflict("the owner hasn't set up the household yet", code: "not_set_up")
  @open(stored)
}

// A day that has no readings has used nothing, so far as anyone knows.
pub fn Viewer.day(self, state: State, date: Date) -> Day {
  if state.days.get((@home(), date)) is some(stored) { @open(stored) } else { Day {} }
}

// What's saved of a day, which claims use in place of `day`.
pub spec fn Viewer.saved_day(self, state: State, date: Date) -> Day {
  stored = state.days.row((@home(), date)) else return Day {}
  stored.read(@reader) else Day {}
}

pub spec fn Viewer.saved_household(self, state: State) -> Household? {
  (try state.households.row(@home())).read(@reader)
}

pub spec fn Viewer.saved_agreement(self, state: State, month: YearMonth) -> Agreement? {
  (try state.agreements.row((@home(), month))).read(@reader)
}

pub fn Viewer.agreement(self, state: State, month: YearMonth) -> Agreement? {
  state.agreements.get((@home(), month)).map(stored => @open(stored))
}

pub spec fn Viewer.saved_wait(self, state: State) -> Wait? {
  (try state.waits.row(@home())).read(@reader)
}

// How far into this hour the owner last lowered its room, which is 0 if they haven't.
pub fn Viewer.lowered_at(self, state: State, hour_start: Moment) -> Seconds {
  since = @open(state.waits.get(@home()) else return 0).since
  if hour_start <= since < hour_start + 1h { (since - hour_start).seconds() } else { 0 }
}

pub fn Viewer.need(self, state: State, id: Str, now: Moment) -> Need {
  claim if succeeds {
    result.routine_id is not none or state.needs.row((@home(), id)) is not none
  }

  if state.needs.get((@home(), id)) is some(stored) { return @open(stored) }
  for (booking_id, booking) in @booked_needs(state, now) {
    if booking_id == id { return booking }
  }

  fail error.not_found()
}

// The needs with their ids, earliest deadline first. Of equals, the one that was made first leads.
pub fn Viewer.open_needs(self, state: State, now: Moment) -> List<(Text, Need)> {
  (@needs(state) + @booked_needs(state, now))
    .filter(((_, need)) => need.is_open(now))
    .sorted_by(((id, need)) => (need.due, id[..]))
}

pub fn Viewer.save_delivery(self, edit state: State, id: Str, need: Need, now: Moment) {
  if need.routine_id is some(routine_id) {
    @save_progress(edit state, routine_id, need.due, Progress { delivered: need.delivered }, now)
  } else {
    state.needs.put((@home(), id), Private(@home(), need))
  }
}

pub fn Viewer.cancel(self, edit state: State, id: Str, need: Need, now: Moment) {
  if need.routine_id is some(routine_id) {
    @save_progress(edit state, routine_id, need.due, Progress { is_canceled: true }, now)
  } else {
    state.needs.remove((@home(), id))
  }
}

pub fn Viewer.remove_needs(self, edit state: State, is_unwanted: fn(Need) -> Bool) {
  for (id, need) in @needs(state) {
    if is_unwanted(need) { state.needs.remove((@home(), id)) }
  }
}

fn Viewer.needs(self, state: State) -> List<(Text, Need)> {
  state.needs.all().under(@home()).to_list().map((((_, id), stored)) => (id, @open(stored)))
}

pub fn Viewer.routine(self, state: State, id: Str) -> Routine {
  @open(error.found(state.routines.get((@home(), id))))
}

// The routines with their ids, oldest first.
pub fn Viewer.routines(self, state: State) -> List<(Text, Routine)> {
  state.routines.all().under(@home()).to_list().map((((_, id), stored)) => (id, @open(stored)))
}

pub fn Viewer.remove_routine(self, edit state: State, id: Str) {
  state.routines.remove((@home(), id))
  _ = state.bookings.remove_range(:under((@home(), id)))
}

pub fn Viewer.remove_routines_of(self, edit state: State, driver: Str) {
  claim @changes_own_bookings_only(old state, state)

  for (id, routine) in @routines(state) {
    invariant @changes_own_bookings_only(old state, state)

    if routine.driver == driver { @remove_routine(edit state, id) }
  }
}

spec fn Viewer.changes_own_bookings_only(self, before: State, after: State) -> Bool {
  every key: (Text, Text, Date) {
    after.bookings.row(key) == before.bookings.row(key)
      or (key.0 == @home() and (after.bookings.row(key)?.owner else @home()) == @home())
  }
}

// The bookings that are due on these dates and aren't canceled, with their ids.
fn Viewer.bookings(self, state: State, dates: [Date]) -> List<(Text, Need)> {
  claim every booking in result { booking.1.routine_id is not none }

  @routines(state).flat_map(((routine_id, routine)) => dates.filter_map(date => {
    booking = try routine.booking(routine_id, date)
    saved = state.bookings.get((@home(), routine_id, date))
    progress = saved.map(stored => @open(stored)) else Progress {}
    if progress.is_canceled { return none }
    (routines.booking_id(routine_id, date), Need { ..booking, delivered: progress.delivered })
  }))
}

// The bookings that have become needs, of which some may be past their deadlines.
fn Viewer.booked_needs(self, state: State, now: Moment) -> List<(Text, Need)> {
  last = needs.last_deadline(now)
  dates = routines.earliest_date_known(now).through(calendar.date_of(last))
  @bookings(state, dates).filter(((_, booking)) => booking.due <= last)
}

// The bookings that have time in `month`, haven't begun and aren't canceled, earliest deadline
// first.
pub fn Viewer.bookings_to_come(self, state: State, month: YearMonth, now: Moment) -> List<Need> {
  (first, after) = (month.first_day(), calendar.day_after(month.last_day()))
  (start, end) = (calendar.start_of(first), calendar.start_of(after))
  @bookings(state, first.through(after))
    .map(((_, booking)) => booking)
    .filter(booking => booking.from is some(from) and now < from < end and start < booking.due)
    .sorted_by(booking => booking.due)
}

// This also drops the routine's rows that nothing reads any more, so it never has more than four.
fn Viewer.save_progress(
  self,
  edit state: State,
  routine_id: Str,
  due: Moment,
  progress: Progress,
  now: Moment,
) {
  claim @changes_own_bookings_only(old state, state)

  for key in state.bookings.keys_in(:under((@home(), routine_id))) {
    invariant @changes_own_bookings_only(old state, state)

    if key.2 < routines.earliest_date_known(now) { state.bookings.remove(key) }
  }

  state.bookings.put((@home(), routine_id, calendar.date_of(due)), Private(@home(), progress))
}

pub fn Viewer.permit_canceling(self, need: Need) {
  if not @speaks_for(need.driver) {
    fail error.forbidden("that's another driver's need", code: "not_allowed")
  }
}

pub fn Viewer.permit_ending(self, routine: Routine) {
  if not @speaks_for(routine.driver) {
    fail error.forbidden("that's another driver's routine", code: "not_allowed")
  }
}

fn Viewer.speaks_for(self, driver: Str) -> Bool { @role is :owner or driver == @caller_id }

fn Viewer.open<T: Copy>(self, stored: Private<T>) -> T {
  stored.read(@reader) else panic("a row belongs to the household in its key")
}
