// A household's needs of both kinds, which callers see as one list.
import error
import server/private_rows { Private }
import ./access { Viewer }
import ./bookings { Booking, Progress }
import ./needs { Need }
import ./saved_routines { current_bookings, save_progress }
import ./state { State }
import ./units { Wh }

// A one-off need has a row in `state.needs`, and a booking doesn't.
pub type AnyNeed = one_off(id: Text, need: Need) | booked(Booking)

pub fn AnyNeed.id(self) -> Str {
  match self {
    :one_off(id, _) => id
    :booked(booking) => booking.id
  }
}

pub fn AnyNeed.need(self) -> read Need {
  match self {
    :one_off(_, need) => need
    :booked(booking) => booking.need
  }
}

// A one-off need has no such time, since it begins as it's made.
pub fn AnyNeed.begins_at(self) -> Moment? {
  if self is :booked(booking) { booking.from } else { none }
}

pub fn AnyNeed.has_begun(self, now: Moment) -> Bool { (@begins_at() else now) <= now }

pub fn find(state: State, viewer: Viewer, id: Str, now: Moment) -> AnyNeed {
  claim if succeeds and result is :one_off(found, _) {
    found == id and state.needs.row((viewer.home(), id)) is not none
  }

  if viewer.one_off_need(state, id) is some(need) { return :one_off(id, need) }
  for booking in current_bookings(state, viewer, now) {
    if booking.id == id { return :booked(booking) }
  }

  fail error.not_found()
}

// Earliest deadline first. Of equals, the one that was made first leads.
pub fn open(state: State, viewer: Viewer, now: Moment) -> List<AnyNeed> {
  var all = viewer.one_off_needs(state).map(((id, need)) => AnyNeed.one_off(id, need))
  for booking in take current_bookings(state, viewer, now) { all.push(:booked(booking)) }
  all.retain(listed => listed.need().is_open(now))
  all.sort_by(listed => (listed.need().due, listed.id()))
  all
}

pub fn record_delivery(
  edit state: State,
  viewer: Viewer,
  edit found: AnyNeed,
  total: Wh,
  now: Moment,
) {
  match edit found {
    :one_off(id, need) => {
      need.record_delivery(total)
      state.needs.put((viewer.home(), id), Private(viewer.home(), need))
    }
    :booked(booking) => {
      booking.need.record_delivery(total)
      progress = Progress { delivered: booking.need.delivered }
      save_progress(edit state, viewer, booking, progress, now)
    }
  }
}

pub fn cancel(edit state: State, viewer: Viewer, found: AnyNeed, now: Moment) {
  match found {
    :one_off(id, _) => state.needs.remove((viewer.home(), id))
    :booked(booking) =>
      save_progress(edit state, viewer, booking, Progress { is_canceled: true }, now)
  }
}

pub fn remove_one_offs(edit state: State, viewer: Viewer, is_unwanted: fn(Need) -> Bool) {
  for (id, need) in viewer.one_off_needs(state) {
    if is_unwanted(need) { state.needs.remove((viewer.home(), id)) }
  }
}
