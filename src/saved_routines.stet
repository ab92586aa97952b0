// Works out a household's bookings from its saved routines, and keeps their progress.
import time { Date, YearMonth }
import server/private_rows { Private }
import ./access { Viewer }
import ./bookings { Booking, Progress, earliest_date_known }
import ./calendar
import ./needs
import ./state { State }

// The bookings that are due on these dates and aren't canceled.
fn bookings_on(state: State, viewer: Viewer, dates: [Date]) -> List<Booking> {
  viewer.routines(state).flat_map(((routine_id, routine)) => dates.filter_map(date => {
    var booking = try routine.booking(routine_id, date)
    progress = viewer.progress(state, routine_id, date)
    if progress.is_canceled { return none }
    booking.need.delivered = progress.delivered
    booking
  }))
}

// The bookings that have become needs, of which some may be past their deadlines.
pub fn current_bookings(state: State, viewer: Viewer, now: Moment) -> List<Booking> {
  last = needs.last_deadline(now)
  dates = earliest_date_known(now).through(calendar.date_of(last))
  bookings_on(state, viewer, dates).filter(booking => booking.need.due <= last)
}

// The bookings that have time in `month` and haven't begun, earliest deadline first.
pub fn bookings_to_come(
  state: State,
  viewer: Viewer,
  month: YearMonth,
  now: Moment,
) -> List<Booking> {
  (first, after) = (month.first_day(), calendar.day_after(month.last_day()))
  (start, end) = (calendar.start_of(first), calendar.start_of(after))
  var found = bookings_on(state, viewer, first.through(after))
  found.retain(booking => now < booking.from < end and start < booking.need.due)
  found.sort_by(booking => booking.need.due)
  found
}

// This also drops the routine's rows that nothing reads any more, so it never has more than four.
pub fn save_progress(
  edit state: State,
  viewer: Viewer,
  booking: Booking,
  progress: Progress,
  now: Moment,
) {
  claim changes_own_progress_only(viewer, old state, state)

  home = viewer.home()
  for key in state.booking_progress.keys_in(:under((home, booking.routine_id))) {
    invariant changes_own_progress_only(viewer, old state, state)

    if key.2 < earliest_date_known(now) { state.booking_progress.remove(key) }
  }

  state.booking_progress.put((home, booking.routine_id, booking.date), Private(home, progress))
}

pub fn remove(edit state: State, viewer: Viewer, id: Str) {
  state.routines.remove((viewer.home(), id))
  _ = state.booking_progress.remove_range(:under((viewer.home(), id)))
}

pub fn remove_all_of(edit state: State, viewer: Viewer, driver: Str) {
  claim changes_own_progress_only(viewer, old state, state)

  for (id, routine) in viewer.routines(state) {
    invariant changes_own_progress_only(viewer, old state, state)

    if routine.driver == driver { remove(edit state, viewer, id) }
  }
}

spec fn changes_own_progress_only(viewer: Viewer, before: State, after: State) -> Bool {
  home = viewer.home()
  every key: (Text, Text, Date) {
    after.booking_progress.row(key) == before.booking_progress.row(key)
      or (key.0 == home and (after.booking_progress.row(key)?.owner else home) == home)
  }
}
