// A limit takes the charger to have drawn that same limit since the last reading. Once the owner
// has lowered an hour's room, it may have drawn far more, so it has to wait for the meter.
import server/private_rows { Private }
import ./access { Viewer }
import ./calendar
import ./charging { Hour }
import ./forecast
import ./saved_months { standing_of }
import ./state { State, Wait }
import ./units { Wh }

// Every change to the settings or an agreement, and every correction, has to be made through this.
pub fn start_if_lowered(edit state: State, viewer: Viewer, now: Moment, change: fn(edit State)) {
  claim if succeeds and viewer.saved_household(old state) is not none {
    if is_lower(room_at(state, viewer, now), room_at(old state, viewer, now)) {
      viewer.saved_wait(state)?.since == now
    }
  }

  // A household that isn't set up has had no room, and its charger no limit.
  if not state.households.has(viewer.home()) { return change(edit state) }

  earlier = room_at(state, viewer, now)
  change(edit state)
  if is_lower(room_at(state, viewer, now), earlier) {
    state.waits.put(viewer.home(), Private(viewer.home(), Wait { since: now }))
  }
}

// The limit's `room_kwh`, which is none in the top tier.
fn room_at(state: State, viewer: Viewer, now: Moment) -> Wh? {
  today = calendar.date_of(now)
  usage = viewer.day(state, today).hours[calendar.hour_of_day(now)]
  forecast.room_in(standing_of(state, viewer, today.year_month()), today.day - 1, Hour { usage })
}

fn is_lower(room: Wh?, earlier: Wh?) -> Bool {
  match (room, earlier) {
    (none, _) => false
    (some(_), none) => true
    (some(wh), some(earlier_wh)) => wh < earlier_wh
  }
}
