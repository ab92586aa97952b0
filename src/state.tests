// These tests break each rule in `State.rules` on purpose. The routes never do, so nothing else
// would notice if a rule were weakened or removed.
import ./calendar { ClockTime }
import ./readings { Usage }
import ./tariff { Tier }
import ./units { Wh }

const date = Date { year: 2027, month: 3, day: 1 }
const the_day_before = Date { year: 2027, month: 2, day: 28 }

fn household() -> Household {
  tiers: Tiers = [Tier { from_kw: 0, monthly_nok: 100 }]
  Household { tiers, target_tier: 1, charger_kw: 11, house_kw: 1, usual_peak_kw: 3 }
}

fn need() -> Need { Need { driver: "", car: "", wh: 1, due: Moment.epoch() } }

fn routine() -> Routine {
  noon = ClockTime { hour: 12, minute: 0 }
  Routine { driver: "", car: "", wh: 1, days: [:mon], from: noon, by: noon, made: Moment.epoch() }
}

fn day_with(wh: Wh) -> Day {
  var day = Day {}
  day.hours[24] = Usage { wh, seconds: 3_600 }
  day
}

// Ann and Bo each have a household, with a row in every table.
fn two_households() -> State {
  var state = State {}
  for home in ["ann", "bo"] {
    state.households.put(home, Private(home, household()))
    state.agreements.put((home, date.year_month()), Private(home, Agreement { tier: 1 }))
    state.needs.put((home, "1"), Private(home, need()))
    state.routines.put((home, "1"), Private(home, routine()))
    state.booking_progress.put((home, "1", date), Private(home, Progress {}))
    state.waits.put(home, Private(home, Wait { since: Moment.epoch() }))
    state.days.put((home, date), Private(home, Day {}))
    state.days.put((home, the_day_before), Private(home, day_with(2_000)))
    for role in [Role.driver, :meter, :charger] {
      state.keys.put("key:{home}-{role.name}", Seat { home, role })
    }
  }

  state
}

fn is_allowed(user_id: Str, make_edit: fn(edit State)) -> Bool {
  is_allowed_from(two_households(), user_id, make_edit)
}

fn is_allowed_from(before: State, user_id: Str, make_edit: fn(edit State)) -> Bool {
  var after = copy before, tx = saved_state.fake_tx(user_id, Moment.epoch())
  make_edit(edit after)
  saved_state.run_rules(before, after, edit tx)
  tx.broken_rule is none
}

test "only the owner changes a household's settings" {
  expect is_allowed("ann", state => state.households.remove("ann"))
  expect not is_allowed(each("bo", "", "key:ann-driver", "key:ann-meter"), state => {
    state.households.remove("ann")
  })

  expect not is_allowed("ann", state => state.households.put("ann", Private("bo", household())))
}

test "only the owner agrees to a higher tier" {
  key = ("ann", date.year_month())
  higher = Agreement { tier: 2 }
  expect is_allowed("ann", state => state.agreements.put(key, Private("ann", higher)))
  expect not is_allowed("ann", state => state.agreements.put(key, Private("bo", higher)))
  other = each("bo", "key:ann-driver", "key:ann-charger")
  expect not is_allowed(other, state => state.agreements.put(key, Private("ann", higher)))
}

test "only the owner changes what the charger waits for" {
  later = Wait { since: Moment.epoch() + 1s }
  expect is_allowed("ann", state => state.waits.put("ann", Private("ann", later)))
  expect not is_allowed("ann", state => state.waits.put("ann", Private("bo", later)))
  other = each("bo", "key:ann-driver", "key:ann-meter", "key:ann-charger")
  expect not is_allowed(other, state => state.waits.remove("ann"))
}

test "only the owner gives or revokes a key, and no key is an owner" {
  (meter, owner) = (Seat { home: "ann", role: :meter }, Seat { home: "ann", role: :owner })
  other = each("bo", "key:ann-driver")
  expect is_allowed("ann", state => state.keys.put("key:new", meter))
  expect not is_allowed("ann", state => state.keys.put("key:new", owner))
  expect not is_allowed(other, state => state.keys.put("key:new", meter))
  expect not is_allowed(other, state => state.keys.remove("key:ann-meter"))
}

test "readings come from the household's meter or owner" {
  expect is_allowed(each("ann", "key:ann-meter"), state => state.days.remove(("ann", date)))
  other = each("bo", "key:bo-meter", "key:ann-charger", "key:revoked")
  expect not is_allowed(other, state => state.days.remove(("ann", date)))
  expect not is_allowed("ann", state => state.days.put(("ann", date), Private("bo", Day {})))
}

test "only the owner lowers an hour" {
  key = ("ann", the_day_before)
  expect is_allowed("key:ann-meter", state => state.days.put(key, Private("ann", day_with(2_001))))
  expect not is_allowed(
    "key:ann-meter",
    state => state.days.put(key, Private("ann", day_with(1_999))),
  )
  expect not is_allowed("key:ann-meter", state => state.days.remove(key))
  expect is_allowed("ann", state => state.days.put(key, Private("ann", day_with(1_999))))
}

test "only the owner makes an hour final, or changes one that is" {
  key = ("ann", the_day_before)
  var closed = day_with(2_000), raised = day_with(2_001)
  closed.is_final[24] = true
  raised.is_final[24] = true
  (was, day) = each((day_with(2_000), closed), (closed, day_with(2_000)), (closed, raised))

  var before = two_households()
  before.days.put(key, Private("ann", was))
  expect is_allowed_from(before, "ann", state => state.days.put(key, Private("ann", day)))
  expect not is_allowed_from(
    before,
    "key:ann-meter",
    state => state.days.put(key, Private("ann", day)),
  )
}

test "needs are changed by the household's owner, drivers or charger" {
  insider = each("ann", "key:ann-driver", "key:ann-charger")
  expect is_allowed(insider, state => state.needs.remove(("ann", "1")))
  expect not is_allowed(insider, state => state.needs.put(("ann", "2"), Private("bo", need())))
  other = each("bo", "key:bo-driver", "key:ann-meter")
  expect not is_allowed(other, state => state.needs.remove(("ann", "1")))
}

fn add_needs(edit state: State, count: Int) {
  for i in 0..count {
    state.needs.insert(("ann", "new {i}"), Private("ann", need()))
  }
}

test "a household's needs are within its quota" {
  expect is_allowed("ann", state => add_needs(edit state, 19))  // She has one already.
  expect not is_allowed("ann", state => add_needs(edit state, 20))
}

test "routines are changed by the household's owner or drivers" {
  key = ("ann", "1")
  insider = each("ann", "key:ann-driver")
  expect is_allowed(insider, state => state.routines.remove(key))
  expect not is_allowed(insider, state => state.routines.put(key, Private("bo", routine())))
  other = each("bo", "key:bo-driver", "key:ann-meter", "key:ann-charger")
  expect not is_allowed(other, state => state.routines.remove(key))
}

fn add_routines(edit state: State, count: Int) {
  for i in 0..count {
    state.routines.insert(("ann", "new {i}"), Private("ann", routine()))
  }
}

test "a household's routines are within its quota" {
  expect is_allowed("ann", state => add_routines(edit state, 9))  // She has one already.
  expect not is_allowed("ann", state => add_routines(edit state, 10))
}

test "bookings are changed by the household's owner, drivers or charger" {
  key = ("ann", "1", date)
  insider = each("ann", "key:ann-driver", "key:ann-charger")
  expect is_allowed(insider, state => state.booking_progress.remove(key))
  expect not is_allowed(
    insider,
    state => state.booking_progress.put(key, Private("bo", Progress {})),
  )
  other = each("bo", "key:bo-driver", "key:ann-meter")
  expect not is_allowed(other, state => state.booking_progress.remove(key))
}

test "a removed member's rows are deleted, and nobody else's are" {
  var state = two_households(), tx = saved_state.fake_tx("ann", Moment.epoch())
  state.remove_member(edit tx, "ann")
  expect state.households.all().keys() == ["bo"] and state.waits.all().keys() == ["bo"]
  expect state.keys.all().values().map(key => key.home) == ["bo", "bo", "bo"]
  expect state.agreements.all().keys() == [("bo", date.year_month())]
  expect state.needs.all().keys() == [("bo", "1")]
  expect state.routines.all().keys() == [("bo", "1")]
  expect state.booking_progress.all().keys() == [("bo", "1", date)]
  expect state.days.all().keys() == [("bo", the_day_before), ("bo", date)]
}
