// Files readings under a household's saved days.
import time { Date }
import server/private_rows { Private }
import ./access { Viewer }
import ./calendar { max_hours_per_day }
import ./readings { Reading }
import ./state { State }

// Saves each reading unless its hour is final or has one that says more. Returns how many it saved.
pub fn record(edit state: State, viewer: Viewer, readings: [Reading]) -> Int {
  claim changes_own_days_only(viewer, old state, state)

  // No hour is lowered, and an hour only changes to a reading that's for it. A final hour doesn't
  // change at all, and no reading for another is lost.
  claim has_filed(viewer, readings, old state, state)

  var recorded = 0
  for done, Reading { date, hour, usage } in readings {
    invariant has_filed(viewer, readings[..done], old state, state)

    var day = viewer.day(state, date)
    if not day.record(hour, usage) { continue }
    state.days.put((viewer.home(), date), Private(viewer.home(), day))
    recorded += 1
  }

  recorded
}

spec fn has_filed(viewer: Viewer, readings: [Reading], before: State, after: State) -> Bool {
  (every reading in readings {
    day = viewer.saved_day(after, reading.date)
    day.is_final[reading.hour] or day.hours[reading.hour].wh >= reading.usage.wh
  })
    and (every date: Date {
      viewer.saved_day(after, date).keeps_final_hours(viewer.saved_day(before, date))
    })
    and every date: Date {
      every hour in 0..max_hours_per_day {
        (was, now) =
          (viewer.saved_day(before, date).hours[hour], viewer.saved_day(after, date).hours[hour])
        now == was or (now.wh >= was.wh and readings.has(Reading { date, hour, usage: now }))
      }
    }
}

spec fn changes_own_days_only(viewer: Viewer, before: State, after: State) -> Bool {
  every key: (Text, Date) {
    after.days.row(key) == before.days.row(key)
      or (key.0 == viewer.home() and after.days.row(key)?.owner == viewer.home())
  }
}
