// Gives a household generated routines, and compares the server's answers with a plain ledger's.
import json
import time { Date }
import server/scenarios { Reply, TestClient, kill, start }
import ./helpers {
  amps_in, at, report_all, room_in, set_up, skip_to_moment, units_at, valid_until, watts_drawn,
  with_key, with_server,
}
import ./ledger { Entry, Ledger, Routine, Settings, clock_date }

with scenarios

table Start    | time: Str {
  early        | "01-05T01:00"
  last_days    | "01-28T22:00"
  spring_shift | "03-26T22:00"
  autumn_shift | "10-29T22:00"  // The month ends with it.
}

type Peak = Int where 0 <= it <= 9_000
type Hours = Int where 1 <= it <= 30

type Action =
  | add(Routine)
  | end_the_oldest
  | cancel_the_last
  | ask_for_everything(due_in: Hours)
  | follow_the_limit
  | wait(Hours)
  | crash

type Actions = List<Action> where it.size <= 8

// `quiet` is a household with the same settings and readings, and no needs or routines.
type Scene {
  driver: TestClient,
  quiet: TestClient,
  meters: List<TestClient>,
  now: Moment,
  ledger: Ledger,
}

fn Scene.report(edit self, from: Moment, wh: Int) {
  entry = Entry { from, to: from + 1h, wh }
  for meter in @meters { expect report_all(meter, [entry.json()]).status() == 200 }
  _ = @ledger.report(entry)
}

fn Scene.pass(edit self, length: Duration) {
  @now += length
  skip_to_moment(@now)
}

// The positions in `listed` of the needs that are bookings.
fn bookings_among(listed: Reply) -> List<Int> {
  List
    .filled_by(listed.int_at("needs.size"), i => i)
    .filter(i => listed.json_at("needs.{i}.routine_id") != "null")
}

fn Scene.act(edit self, action: Action) {
  match action {
    :add(routine) => {
      @ledger.routines.push((@driver.post("/routines", routine.json()).text_at("id"), routine))
    }
    :end_the_oldest => if not @ledger.routines.is_empty() {
      expect @driver.delete("/routines/{@ledger.routines.remove(0).0}").status() == 204
    }
    :cancel_the_last => {
      listed = @driver.get("/needs")
      last = bookings_among(listed).last() else return
      expect @driver.delete("/needs/{listed.text_at("needs.{last}.id")}").status() == 204
      @ledger.canceled.extend(@ledger.booked_needs(@now).last_items(1))
    }
    :ask_for_everything(due_in) => {
      need = json.object().put("kwh", 1_000).put("by", "{@now + 1h * min(due_in, 23)}")
      expect @driver.post("/needs", need.finish()).status() == 201
    }
    :follow_the_limit => @follow_the_limit()
    :wait(hours) => @pass(1h * hours)
    :crash => {
      kill()
      start([])
    }
  }

  skip_to_moment(@now)  // Requests and restarts take time, which the ledger doesn't count.
}

fn Scene.level(self) -> Int {
  bookings = @driver.get("/months/{clock_date(@now).year_month()}/bookings")
  units_at(bookings, "tiers.0.level_kw")
}

fn Scene.follow_the_limit(edit self) {
  today = clock_date(@now)
  month = today.year_month()
  level = @level()
  (in_force, from) = (@ledger.tier_in_force(month), @now)

  var joules = 0
  while @now < from + 1h {
    limit = @driver.get("/limit")
    length = valid_until(limit) - @now
    joules += watts_drawn(limit, @ledger.settings.watts_per_amp) * length.seconds()
    @pass(length)
  }

  @report(from, joules.ceil_div(3_600) + @ledger.settings.house_at(from))
  if joules == 0 { return }
  expect @ledger.tier_in_force(month) == in_force
  if level > 0 and today < month.last_day() {
    expect @ledger.lets_reach(today.with_day(today.day + 1), level)
  }
}

fn Scene.check_needs(self) {
  listed = @driver.get("/needs")
  shown = bookings_among(listed).map(i => {
    ["routine_id", "from", "by"].map(field => listed.text_at("needs.{i}.{field}")).join(" ")
  })

  expect shown == @ledger.booked_needs(@now).map(it => "{it.routine_id} {it.from} {it.due}")
}

// `first` is the first day that's left of the month.
fn Scene.check_bookings(self, first: Date) {
  month = first.year_month()
  (reply, bookings) =
    (@driver.get("/months/{month}/bookings"), @ledger.bookings_to_come(month, @now))
  wanted = bookings.sum(booking => booking.wh)
  expect reply.int_at("count") == bookings.size and units_at(reply, "kwh") == wanted

  (in_force, tier_count) = (@ledger.tier_in_force(month), @ledger.settings.tariff.thresholds().size)
  expect reply.int_at("tiers.size") == tier_count - in_force + 1
  var agreed = copy @ledger
  for tier in in_force..=tier_count {
    agreed.agreements[month] = tier
    highest = agreed.highest_level(first)
    most = agreed.delivered(bookings, highest)
    level = units_at(reply, "tiers.{tier - in_force}.level_kw")
    expect level <= highest and agreed.delivered(bookings, level) == most
    expect level == 0 or agreed.delivered(bookings, level - 1) < most
    expect units_at(reply, "tiers.{tier - in_force}.shortfall_kwh") == wanted - most / 3_600
  }
}

fn Scene.check_limit(self) {
  (limit, quiet, today) = (@driver.get("/limit"), @quiet.get("/limit"), clock_date(@now))
  expect room_in(limit) == @ledger.room(@now)
  expect limit.int_at("tier_in_force") == @ledger.tier_in_force(today.year_month())

  (watts, unraised) = (units_at(limit, "limit_kw"), units_at(quiet, "limit_kw"))
  expect unraised == @ledger.unraised_watts(@now)
  expect amps_in(limit) == @ledger.amps(watts, @now)
  expect amps_in(quiet) == @ledger.amps(unraised, @now)

  // On the two days before the last, needs may lower the limit with no level kept.
  if not (1 <= today.year_month().last_day().day - today.day <= 2) { expect watts >= unraised }
}

fn Scene.new(now: Moment, settings: Settings) -> Scene {
  skip_to_moment(now)
  owners = [set_up("ann", settings.json()), set_up("bo", settings.json())]
  Scene {
    driver: with_key(owners[0], "driver"),
    quiet: with_key(owners[1], "driver"),
    meters: owners.map(owner => with_key(owner, "meter")),
    now,
    ledger: Ledger { settings },
  }
}

test "whatever the routines, bookings and levels agree with a plain ledger, and are kept" (
  beginning: Start,
  drawn: Settings,
  peaks: [Peak?; 3],  // From today backward.
  routine: Routine,
  actions: Actions,
) {
  set_time_limit(120s)

  // A level matters most in a house that leaves some room.
  settings =
    each(drawn, Settings { ..drawn, house: drawn.house / 5, usual_peak: drawn.usual_peak / 3 })
  with_server(() => {
    var scene = Scene(at(beginning.time), settings)
    for days_ago, peak in peaks {
      if peak is some(wh) { scene.report(scene.now - 1h - 24h * days_ago, wh) }
    }

    ending: List<Action> = [:ask_for_everything(3), :follow_the_limit]
    for action in [Action.add(routine)] + actions + ending {
      scene.act(action)
      today = clock_date(scene.now)
      scene.check_needs()
      scene.check_limit()
      scene.check_bookings(today)
      scene.check_bookings((today.plus_months(1) else panic("it's 2027")).with_day(1))
    }
  })
}
