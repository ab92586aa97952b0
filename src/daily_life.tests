// Follows a household for days on end. Its meter, its charger and its driver use only the routes.
import json
import random
import time { YearMonth }
import server/scenarios { TestClient }
import ./helpers {
  Clients, Margin, add_routine, at, every_day, household_at, log_in, no_margin, report_all,
  settings_json, skip_to_moment, units_at, valid_until, watts_drawn, with_key, with_server,
  working_days,
}
import ./ledger { Entry, Ledger, Settings, WattsPerAmp, clock_date, clock_hour, hour_start }
import ./units { Kilo }

with scenarios

// Energy is counted in joules, which is exact. Like real ones, the devices report whole watt-hours.
const joules_per_wh = 3_600

fn kwh_of(joules: Int) -> Kilo { Kilo.units(joules / joules_per_wh) }

// How readings reach the server. The one that ends an hour is always on time.
type Post = prompt | late | twice

data Car { need_id: Text, due: Moment, wanted: Int, charged: Int = 0 }

type Home {
  meter: TestClient,
  charger: TestClient,
  driver: TestClient,
  now: Moment,
  reading_every: Duration,
  post: Post = :prompt,
  held: List<Entry> = [],  // Readings that will be sent along with the next.
  overcount: Int = 0,      // The watt-hours that the meter adds to each whole hour.
  watts_per_amp: Int? = none,
  stops_at_need: Bool = true,
  used_this_hour: Int = 0,
  has_charged_this_hour: Bool = false,
  highest_hour: Int = 0,
  cars: List<Car> = [],
}

fn Home.new(local: Str, settings: Str, reading_every: Duration = 1h) -> Home {
  Clients { owner, driver, charger, meter } = household_at(local, settings)
  watts_per_amp = json.decode<Int?>(owner.get("/household").json_at("watts_per_amp"))
  Home { meter, charger, driver, now: at(local), reading_every, watts_per_amp }
}

fn Home.plug_in(edit self, wh: Int, due: Moment) {
  need = json.object().put("kwh", Kilo.units(wh)).put("by", "{due}").finish()
  need_id = @driver.post("/needs", need).text_at("id")
  @cars.push(Car { need_id, due, wanted: wh * joules_per_wh })
  @cars.sort_by(car => car.due)
}

// A routine's car arrives as soon as the limit names its booking.
fn Home.plug_in_if_booked(edit self, wh: Int, stay: Duration) {
  need_id = json.decode<Text?>(@charger.get("/limit").json_at("need_id")) else return
  if @cars.any(car => car.need_id == need_id and @now < car.due) { return }
  expect @cars.all(car => car.need_id != need_id)
  @cars.push(Car { need_id, due: @now + stay, wanted: wh * joules_per_wh })
}

// The charger asks for its limit, draws that, and then reports what it has delivered. It does so
// again whenever a limit runs out.
fn Home.charge_until(edit self, end: Moment) {
  while @now < end {
    waiting = @cars.find_where(car => car.charged < car.wanted and @now < car.due)
    if waiting is none and @stops_at_need { break }
    limit = @charger.get("/limit")
    until = min(valid_until(limit), end)
    expect @now < until
    var drawn = watts_drawn(limit, @watts_per_amp) * (until - @now).seconds()
    if drawn > 0 { @has_charged_this_hour = true }

    if waiting is some(index) {
      edit car = @cars[index]
      expect limit.text_at("need_id") == car.need_id
      if @stops_at_need { drawn = min(drawn, car.wanted - car.charged) }
      car.charged += drawn
      delivery = json.object().put("kwh", kwh_of(car.charged)).finish()
      expect @charger.put("/needs/{car.need_id}/delivered", delivery).status() == 200
    }

    @used_this_hour += drawn
    @now = until
    skip_to_moment(until)
  }

  @now = end
  skip_to_moment(end)
}

// Lets part of an hour pass, and sends a reading if one is then due.
fn Home.live(edit self, length: Duration, house_watts: Int) {
  from = hour_start(@now)
  if @now == from {
    @used_this_hour = 0
    @has_charged_this_hour = false
  }

  @charge_until(@now + length)
  @used_this_hour += house_watts * length.seconds()
  @highest_hour = max(@highest_hour, @used_this_hour)
  if @now.seconds() % @reading_every.seconds() == 0 { @send(@reading_since(from)) }
}

fn Home.reading_since(self, from: Moment) -> Entry {
  error = if @now == from + 1h { @overcount } else { 0 }
  Entry { from, to: @now, wh: @used_this_hour / joules_per_wh + error }
}

fn Home.send(edit self, reading: Entry) {
  is_late = @post is :late and reading.to < reading.from + 1h
  sent = if is_late { copy @held } else { [reading] + @held }
  expect report_all(@meter, sent.map(entry => entry.json())).status() == 200
  @held = if is_late or @post is :twice { [reading] } else { [] }
}

// The house draws 1 kW, and 3 kW from 17:00 to 18:00. That's when the car is plugged in, from the
// 1st to the 30th, and it's needed at 07:00.
fn live_through_january(wh: Int, reading_every: Duration) -> Home {
  var home = Home("01-01T00:00", no_margin, reading_every)
  while home.now < at("02-01T00:00") {
    if home.cars.size < 30 and home.now == at("01-01T17:00") + 24h * home.cars.size {
      home.plug_in(wh, home.now + 14h)
    }

    home.live(reading_every, if clock_hour(home.now) == 17 { 3_000 } else { 1_000 })
  }

  home
}

test "plugging in at dinner time every day raises no peak" {
  set_time_limit(300s)
  reading_every = each(15m, 1h)
  with_server(() => {
    home = live_through_january(12_000, reading_every)
    expect home.cars.size == 30 and home.cars.all(car => car.charged == car.wanted)
    month = home.driver.get("/months/2027-01")
    expect month.json_at("average_kw") == "3.000" and month.int_at("tier_so_far") == 2
  })
}

test "a large need at dinner time every day costs no tier" {
  set_time_limit(300s)
  reading_every = each(15m, 1h)
  with_server(() => {
    home = live_through_january(45_000, reading_every)
    expect home.driver.get("/months/2027-01").int_at("tier_so_far") == 2
  })
}

// The house draws README.md's two powers, unless it's given another for the night.
fn live_an_hour(edit home: Home, night_watts: Int = 1_000) {
  home.live(1h, if 6 <= clock_hour(home.now) < 22 { 3_000 } else { night_watts })
}

test "45 kWh every night gets an even share of the month, in the same tier" {
  set_time_limit(300s)
  with_server(() => {
    var home = Home("01-01T12:00", settings_json())
    _ = add_routine(home.driver, 45, every_day, "22:00", "07:00")
    while home.now < at("02-01T00:00") {
      home.plug_in_if_booked(45_000, 9h)
      live_an_hour(edit home)
    }

    // The last is due on 1 February.
    expect home.cars.size == 31 and home.cars[..30].all(car => 33.5 <= kwh_of(car.charged) <= 33.9)
    expect home.driver.get("/months/2027-01").int_at("tier_so_far") == 2
  })
}

test "a house that draws more at night than its owner said only peaks higher by that much" {
  set_time_limit(300s)
  (night_watts, average_kw) = each((1_150, "3.150"), (1_500, "3.500"))
  with_server(() => {
    var home = Home("01-01T00:00", settings_json())
    while home.now < at("02-01T00:00") {
      if clock_hour(home.now) == 22 and home.cars.size < 30 { home.plug_in(15_000, home.now + 8h) }
      live_an_hour(edit home, night_watts)
    }

    expect home.cars.size == 30 and home.cars.all(car => car.charged == car.wanted)
    month = home.driver.get("/months/2027-01")
    expect month.json_at("average_kw") == average_kw and month.int_at("tier_so_far") == 2
  })
}

test "a need in the evening is met in whole amperes, in the same tier" {
  set_time_limit(300s)
  (from, wh, by) =
    each(("01-04T21:00", 30_000, "01-05T06:00"), ("01-04T20:00", 55_000, "01-05T07:00"))
  with_server(() => {
    var home = Home(from, settings_json(watts_per_amp: "690"))
    home.plug_in(wh, at(by))
    while home.now < at("02-01T00:00") { live_an_hour(edit home) }
    expect kwh_of(home.cars[0].charged).units >= wh - 100
    expect home.driver.get("/months/2027-01").int_at("tier_so_far") == 2
  })
}

test "so is each of a month's bookings" {
  set_time_limit(300s)
  with_server(() => {
    var home = Home("01-04T12:00", settings_json(watts_per_amp: "690"))
    _ = add_routine(home.driver, 30, working_days, "22:00", "07:00")
    while home.now < at("02-01T00:00") {
      home.plug_in_if_booked(30_000, 9h)
      live_an_hour(edit home)
    }

    // The last is due on 1 February.
    expect home.cars.size == 20 and home.cars[..19].all(car => kwh_of(car.charged) >= 29.9)
    expect home.driver.get("/months/2027-01").int_at("tier_so_far") == 2
  })
}

// The target tier ends at 5 kW, so these are the powers that are inside it.
type HouseWatts = Int where 0 <= it < 5_000
type ChargerKw = Int where 1 <= it <= 22

table Season   | first_day: Str {
  ordinary     | "03-10"
  spring_shift | "03-27"
  new_month    | "03-30"
  autumn_shift | "10-30"
}

// The months of its first day and its last, which may be the same.
fn Season.months(self) -> List<YearMonth> {
  [0h, 71h].map(passed => clock_date(at("{@first_day}T00:00") + passed).year_month())
}

table Pace | step: Duration {
  hourly   | 1h
  halves   | 30m
  thirds   | 20m
}

// How much the house draws of all that it may.
type Habit = everything | anything | in_bursts

fn Habit.draw(self, most: Int, edit rng: random.Rng) -> Int {
  match self {
    :everything => most
    :anything => rng.between(0, most)
    :in_bursts => most * rng.below(2)
  }
}

// Three days in a house that stays within its two powers. The seed chooses when the car comes and
// goes, and what the house draws.
data Days {
  house: HouseWatts,
  usual_peak: HouseWatts,
  margin: Margin,
  charger_kw: ChargerKw,
  watts_per_amp: WattsPerAmp?,
  season: Season,
  pace: Pace,  // How often the charger asks.
  is_meter_hourly: Bool,
  stops_at_need: Bool,
  habit: Habit,
  seed: u32,
}

fn Days.settings(self) -> Settings {
  Days { charger_kw, house, usual_peak, margin, watts_per_amp, .. } = self
  Settings { tariff: :usual, target: 2, charger_kw, house, usual_peak, margin, watts_per_amp }
}

fn Days.most_for_house(self, moment: Moment) -> Int { @settings().house_at(moment) }

// The watt-hours that the charger can deliver between two times, under the usual peak. A usual
// peak that's close to the tier's edge has the margin taken out of it. For a charger that takes
// amperes, rule 9 only counts whole ones, from 6 up.
fn Days.room_under_usual_peak(self, from: Moment, to: Moment) -> Int {
  level = min(@usual_peak, 14_999 - 2 * max(@usual_peak, @house) - @margin.wh())
  joules = List.filled_by((to - from).seconds() / 60, minute => {
    spare = max(level - @most_for_house(from + 1m * minute), 0)
    watts = min(spare, @charger_kw * 1_000)
    per_amp = @watts_per_amp else return watts * 60
    if watts >= 6 * per_amp { (watts - watts % per_amp) * 60 } else { 0 }
  })

  joules.sum() / joules_per_wh
}

fn Days.home(self) -> Home {
  reading_every = if @is_meter_hourly { 1h } else { @pace.step }
  var home = Home("{@season.first_day}T00:00", @settings().json(), reading_every)
  home.stops_at_need = @stops_at_need
  home
}

// `wanted` gives the size of a need that's made at one time and is due at another.
fn Days.live_through(self, wanted: fn(Moment, Moment) -> Int) -> Home {
  var home = @home(), rng = random.new(@seed)
  steps_in_23_hours = 23 * 3_600 / @pace.step.seconds()
  end = home.now + 72h
  var arrival = home.now + @pace.step * rng.below(steps_in_23_hours)

  while home.now < end {
    if home.now == arrival {
      due = arrival + @pace.step * rng.between(1, steps_in_23_hours)
      if due <= end { home.plug_in(wanted(arrival, due), due) }
      arrival = due + @pace.step * rng.below(steps_in_23_hours / 2)
    }

    home.live(@pace.step, @habit.draw(@most_for_house(home.now), edit rng))
  }

  home
}

type Wanted = Int where 1 <= it <= 20

test "whatever the needs, a house within its two powers keeps its tier" (days: Days, tens: Wanted) {
  set_time_limit(120s)
  with_server(() => {
    home = days.live_through((_, _) => tens * 10_000)
    for month in ["2027-03", "2027-04", "2027-10", "2027-11"] {
      expect home.driver.get("/months/{month}").int_at("tier_in_force") == 2
    }
  })
}

type Quarters = Int where 0 <= it <= 3

test "needs that fit under the usual peak are met there" (drawn: Days, spare: Quarters) {
  set_time_limit(120s)
  days = Days { ..drawn, watts_per_amp: each(none, drawn.watts_per_amp) }
  with_server(() => {
    home = days.live_through((from, to) => days.room_under_usual_peak(from, to) * (4 - spare) / 4)
    expect kwh_of(home.highest_hour).units <= max(days.usual_peak, days.house)
    expect home.cars.all(car => car.charged >= car.wanted)
  })
}

type Excess = Int where 0 <= it <= 500

// The house may draw more than its two powers, and the day may begin with a higher peak.
test "while the needs fit, an error never adds up from hour to hour" (
  drawn: Days,
  excess: Excess,
  first_hour: Peak,
  spare: Quarters,
) {
  set_time_limit(120s)

  // These leave the usual peak its room in the tier, whatever the first hour and the excess take.
  (house, usual_peak) = (drawn.house / 4, drawn.usual_peak * 3 / 5)
  days = Days { ..drawn, house, usual_peak, margin: :zero, is_meter_hourly: true }
  with_server(() => {
    var home = days.home()
    home.live(1h, first_hour)
    home.highest_hour = 0
    for hour in 1..72 {
      if hour % 24 == 21 and hour < 48 {
        due = home.now + 10h
        home.plug_in(days.room_under_usual_peak(home.now, due) * (4 - spare) / 4, due)
      }

      home.live(1h, days.most_for_house(home.now) + excess)
    }

    expect kwh_of(home.highest_hour).units <= max(usual_peak, house) + excess
    expect home.cars.all(car => car.charged >= car.wanted)
  })
}

test "a need that only just fits raises no peak, though its deliveries are rounded down" {
  (step, reading_every) = each((10m, 10m), (20m, 20m), (20m, 1h))
  with_server(() => {
    var home = Home("03-01T22:00", no_margin, reading_every)
    home.plug_in(16_000, at("03-02T06:00"))
    while home.now < at("03-02T06:00") { home.live(step, 1_000) }
    expect kwh_of(home.highest_hour) == 3 and kwh_of(home.cars[0].charged) == 16
  })
}

test "a car that falls behind on whole amperes catches up, and is ready" {
  (watts_per_amp, kwh) = (each(230, 690), each(8, 10, 15))
  with_server(() => {
    var home = Home("01-05T01:00", settings_json(watts_per_amp: "{watts_per_amp}"))
    home.plug_in(kwh * 1_000, at("01-05T06:00"))
    while home.now < at("01-05T06:00") { home.live(1h, 1_000) }
    expect kwh_of(home.cars[0].charged).units == kwh * 1_000
  })
}

type Hours = Int where 1 <= it <= 23
type WantedKwh = Int where 1 <= it <= 70

// The charger is large enough for any higher step, and the need ends with an hour.
test "a charger that follows limit_a gets what the plan promised" (
  drawn: Days,
  watts_per_amp: WattsPerAmp,
  made_after: Hours,
  due_in: Hours,
  kwh: WantedKwh,
) {
  set_time_limit(120s)
  days = Days { ..drawn, watts_per_amp, charger_kw: 22, stops_at_need: true }
  with_server(() => {
    var home = days.home()
    for _ in 0..made_after { home.live(1h, days.most_for_house(home.now)) }
    home.plug_in(kwh * 1_000, home.now + 1h * due_in)
    planned = units_at(home.driver.get("/plan"), "planned_kwh")
    while home.now < home.cars[0].due { home.live(days.pace.step, days.most_for_house(home.now)) }

    // An hour can lose a second of 6 A, and a watt-hour to each reading. In a need's last hour of a
    // day, `limit_kw` can also dip as the higher step begins, which costs at most 78 Wh.
    days_used = if clock_date(home.now - 1s) == clock_date(home.now - 1h * due_in) { 1 } else { 2 }
    expect kwh_of(home.cars[0].charged).units >= planned - 5 * due_in - 78 * days_used
  })
}

// Rounding only matters if the house leaves nothing unused, and a step isn't whole watt-hours.
test "needs with nothing to spare are met under the usual peak" (drawn: Days) {
  set_time_limit(120s)
  (house, usual_peak) = (min(drawn.house, drawn.usual_peak), max(drawn.house, drawn.usual_peak))
  watts_per_amp = each(none, drawn.watts_per_amp)
  days = Days { ..drawn, house, usual_peak, watts_per_amp, habit: :everything, pace: :thirds }
  with_server(() => {
    home = days.live_through((from, to) => days.room_under_usual_peak(from, to))
    expect kwh_of(home.highest_hour).units <= usual_peak
    expect home.cars.all(car => car.charged >= car.wanted)
  })
}

type AgreedTier = Int where 2 <= it <= 4

// What an owner may do, just before the charger asks for its limit.
type Decision = agree(AgreedTier) | withdraw | change(Settings) | correct_a_wild_reading
type Decisions = List<Decision> where it.size <= 6

// Three days with any tariff and target, several cars at once, and an owner who steps in. The seed
// chooses the needs, and when each decision is made.
data BusyDays {
  settings: Settings,
  season: Season,
  pace: Pace,
  is_meter_hourly: Bool,
  is_meter_high: Bool,  // By the least margin that the hour has had.
  post: Post,
  stops_at_need: Bool,
  habit: Habit,
  decisions: Decisions,
  seed: u32,
}

// The ledger has what the household will be billed for, whatever the server has been told.
fn decide(decision: Decision, home: Home, edit ledger: Ledger) {
  (owner, month) = (log_in("ann"), clock_date(home.now).year_month())
  match decision {
    :agree(tier) => {
      expect owner.put("/months/{month}/agreement", "\{\"tier\":{tier}}").status() == 200
      ledger.agreements[month] = tier
    }
    :withdraw => {
      expect owner.delete("/months/{month}/agreement").status() == 204
      _ = ledger.agreements.swap_remove(month)
    }
    :change(drawn) => {
      // Powers that change in mid-hour would misdescribe what the house has already drawn.
      Settings { house, usual_peak, .. } = if home.now == hour_start(home.now) {
        drawn
      } else {
        ledger.settings
      }

      settings = Settings { ..drawn, house, usual_peak }
      expect owner.put("/household", settings.json()).status() == 200
      ledger.change_settings(settings)
    }
    :correct_a_wild_reading => {
      end = hour_start(home.now)
      right = Entry { ..ledger.fullest_reading(end - 1h), to: end }
      wild = Entry { ..right, wh: ledger.settings.most_in(1h) }
      expect report_all(home.meter, [wild.json()]).status() == 200
      expect owner.post("/corrections", right.json()).status() == 204
      expect report_all(home.meter, [wild.json()]).status() == 200  // The meter tries again.
    }
  }
}

// Returns what the household is billed for. The house alone may pass a tier, if the owner has
// lowered it or its powers aren't inside it, but never in an hour that the charger has drawn in
// since the owner's last decision.
fn BusyDays.live_through(self) -> Ledger {
  reading_every = if @is_meter_hourly { 1h } else { @pace.step }
  var home = Home("{@season.first_day}T00:00", @settings.json(), reading_every)
  home.post = @post
  home.stops_at_need = @stops_at_need

  var ledger = Ledger { settings: @settings }, rng = random.new(@seed)
  steps = 72 * 3_600 / @pace.step.seconds()
  decided_at = @decisions.map(_ => home.now + @pace.step * rng.below(steps))
  for _ in 0..72 {
    (from, month) = (home.now, clock_date(home.now).year_month())
    while home.now < from + 1h {
      for index, decision in @decisions {
        if decided_at[index] != home.now { continue }
        decide(decision, home, edit ledger)
        home.has_charged_this_hour = false
      }

      if @is_meter_high {
        margin = ledger.settings.margin_wh()
        home.overcount = if home.now == from { margin } else { min(home.overcount, margin) }
      }

      if rng.below(4 * 3_600 / @pace.step.seconds()) == 0 {
        home.plug_in(rng.between(1, 60_000), home.now + @pace.step * rng.between(1, 20))
      }

      in_force = ledger.tier_in_force(month)
      home.watts_per_amp = ledger.settings.watts_per_amp
      home.live(@pace.step, @habit.draw(ledger.settings.house_at(from), edit rng))
      ledger.entries.push(home.reading_since(from))
      if home.has_charged_this_hour { expect ledger.tier_so_far(month) <= in_force }
    }
  }

  for month in @season.months() {
    expect home.driver.get("/months/{month}").int_at("tier_in_force") == ledger.tier_in_force(month)
  }

  ledger
}

test "whatever the owner decides, the charger never takes a month past its tier" (days: BusyDays) {
  set_time_limit(120s)
  with_server(() => { _ = days.live_through() })
}

// An agreement and corrections leave a month on course, which a lower tier or other powers may not.
test "a busy house within its two powers keeps to its target or its agreement" (
  drawn: BusyDays,
  tier: AgreedTier,
) {
  set_time_limit(120s)
  edge = drawn.settings.tariff.thresholds().get(drawn.settings.target) else 6_001
  (house, usual_peak) = (drawn.settings.house % edge, drawn.settings.usual_peak % edge)
  days = BusyDays {
    ..drawn,
    settings: Settings { ..drawn.settings, house, usual_peak },
    is_meter_high: false,  // It would show the house above its powers.
    decisions: drawn.decisions.map(decision => {
      if decision is :agree(_) { Decision.agree(tier) } else { :correct_a_wild_reading }
    }),
  }

  with_server(() => {
    ledger = days.live_through()
    for month in days.season.months() {
      expect ledger.tier_so_far(month)
        <= max(days.settings.target, ledger.agreements.get(month) else 0)
    }
  })
}

// The ways in which a household can be in tier 4 as an hour begins, and then leave it.
type Lowering = withdraw | agree_to_less | lower_the_target | correct_a_wild_reading
type Peak = Int where 0 <= it <= 6_000
type FiveMinutes = Int where 1 <= it <= 11

test "however and whenever the owner lowers the tier, the charger doesn't go on to break it" (
  settings: Settings,
  peaks: [Peak; 2],
  lowered_after: FiveMinutes,
  meter: Pace,
  post: Post,
) {
  set_time_limit(120s)
  lowering = each(Lowering.all)
  with_server(() => {
    var home = Home("03-10T01:00", settings.json(), meter.step), ledger = Ledger { settings }
    home.post = post
    from = home.now
    for index, wh in peaks {
      hour = from - 24h * (index + 1)
      ledger.entries.push(Entry { from: hour, to: hour + 1h, wh })
      expect report_all(home.meter, [ledger.entries[index].json()]).status() == 200
    }

    wild = Entry { ..ledger.entries[0], wh: settings.most_in(1h) }
    match lowering {
      :withdraw | :agree_to_less => decide(:agree(4), home, edit ledger)
      :lower_the_target => decide(:change(Settings { ..settings, target: 4 }), home, edit ledger)
      :correct_a_wild_reading => expect report_all(home.meter, [wild.json()]).status() == 200
    }

    home.plug_in(60_000, from + 1h)
    for _ in 0..lowered_after { home.live(5m, settings.house) }
    match lowering {
      :withdraw => decide(:withdraw, home, edit ledger)
      :agree_to_less => decide(:agree(2), home, edit ledger)
      :lower_the_target => decide(:change(settings), home, edit ledger)
      :correct_a_wild_reading =>
        expect log_in("ann").post("/corrections", ledger.entries[0].json()).status() == 204
    }

    home.has_charged_this_hour = false
    ledger.entries.push(home.reading_since(from))
    month = clock_date(from).year_month()
    for _ in lowered_after..12 {
      in_force = ledger.tier_in_force(month)
      home.live(5m, settings.house)
      ledger.entries.push(home.reading_since(from))
      if home.has_charged_this_hour { expect ledger.tier_so_far(month) <= in_force }
    }
  })
}
