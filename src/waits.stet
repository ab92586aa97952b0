// A limit takes the charger to have drawn that same limit since the last reading. Once the owner
// has lowered an hour's room, it may have drawn far more, so it has to wait for the meter.
import server/private_rows { Private }
import ./access { Viewer }
import ./situation { room_at }
import ./state { State, Wait }
import ./units { Wh }

// Every change to the settings or an agreement, and every correction, has to be made through this.
pub fn start_if_lowered(edit state: State, viewer: Viewer, now: Moment, change: fn(edit State)) {
  claim if succeeds and viewer.saved_household(old state) is not none {
    if is_lower(room_at(state, viewer, now), room_at(old state, viewer, now)) {
      viewer.saved_wait(state)?.since == now
    }
  }

  // A household that isn't set up has had no room, and its charger no limit.
  if not state.households.has(viewer.home()) { return change(edit state) }

  earlier = room_at(state, viewer, now)
  change(edit state)
  if is_lower(room_at(state, viewer, now), earlier) {
    state.waits.put(viewer.home(), Private(viewer.home(), Wait { since: now }))
  }
}

fn is_lower(room: Wh?, earlier: Wh?) -> Bool {
  match (room, earlier) {
    (none, _) => false
    (some(_), none) => true
    (some(wh), some(earlier_wh)) => wh < earlier_wh
  }
}
