// Follows a household with one car through generated days, in which the owner changes nothing.
import random
import server/scenarios
import ./helpers { Margin, units_at, with_server }
import ./ledger { Settings, WattsPerAmp, clock_date }
import ./simulator { Habit, Home, Pace, Season, kwh_of }

with scenarios

// The target tier ends at 5 kW, so these are the powers that are inside it.
type HouseWatts = Int where 0 <= it < 5_000
type ChargerKw = Int where 1 <= it <= 22

// Three days in a house that stays within its two powers. The seed chooses when the car comes and
// goes, and what the house draws.
data Days {
  house: HouseWatts,
  usual_peak: HouseWatts,
  margin: Margin,
  charger_kw: ChargerKw,
  watts_per_amp: WattsPerAmp?,
  season: Season,
  pace: Pace,  // How often the charger asks.
  is_meter_hourly: Bool,
  stops_at_need: Bool,
  habit: Habit,
  seed: u32,
}

fn Days.settings(self) -> Settings {
  Days { charger_kw, house, usual_peak, margin, watts_per_amp, .. } = self
  Settings { tariff: :usual, target: 2, charger_kw, house, usual_peak, margin, watts_per_amp }
}

fn Days.most_for_house(self, moment: Moment) -> Int { @settings().house_at(moment) }

// The watt-hours that the charger can deliver between two times, under the usual peak. A usual
// peak that's close to the tier's edge has the margin taken out of it. For a charger that takes
// amperes, rule 9 only counts whole ones, from 6 up.
fn Days.room_under_usual_peak(self, from: Moment, to: Moment) -> Int {
  level = min(@usual_peak, 14_999 - 2 * max(@usual_peak, @house) - @margin.wh())
  joules = List.filled_by((to - from).seconds() / 60, minute => {
    spare = max(level - @most_for_house(from + 1m * minute), 0)
    watts = min(spare, @charger_kw * 1_000)
    per_amp = @watts_per_amp else return watts * 60
    if watts >= 6 * per_amp { (watts - watts % per_amp) * 60 } else { 0 }
  })

  kwh_of(joules.sum()).units
}

fn Days.home(self) -> Home {
  reading_every = if @is_meter_hourly { 1h } else { @pace.step }
  var home = Home("{@season.first_day}T00:00", @settings().json(), reading_every)
  home.stops_at_need = @stops_at_need
  home
}

// `wanted` gives the size of a need that's made at one time and is due at another.
fn Days.live_through(self, wanted: fn(Moment, Moment) -> Int) -> Home {
  var home = @home(), rng = random.new(@seed)
  steps_in_23_hours = 23 * 3_600 / @pace.step.seconds()
  end = home.now + 72h
  var arrival = home.now + @pace.step * rng.below(steps_in_23_hours)

  while home.now < end {
    if home.now == arrival {
      due = arrival + @pace.step * rng.between(1, steps_in_23_hours)
      if due <= end { home.plug_in(wanted(arrival, due), due) }
      arrival = due + @pace.step * rng.below(steps_in_23_hours / 2)
    }

    home.live(@pace.step, @habit.draw(@most_for_house(home.now), edit rng))
  }

  home
}

type Wanted = Int where 1 <= it <= 20

test "whatever the needs, a house within its two powers keeps its tier" (days: Days, tens: Wanted) {
  set_time_limit(120s)
  with_server(() => {
    home = days.live_through((_, _) => tens * 10_000)
    for month in ["2027-03", "2027-04", "2027-10", "2027-11"] {
      expect home.driver.get("/months/{month}").int_at("tier_in_force") == 2
    }
  })
}

type Quarters = Int where 0 <= it <= 3

test "needs that fit under the usual peak are met there" (drawn: Days, spare: Quarters) {
  set_time_limit(120s)
  days = Days { ..drawn, watts_per_amp: each(none, drawn.watts_per_amp) }
  with_server(() => {
    home = days.live_through((from, to) => days.room_under_usual_peak(from, to) * (4 - spare) / 4)
    expect kwh_of(home.highest_hour).units <= max(days.usual_peak, days.house)
    expect home.cars.all(car => car.charged >= car.wanted)
  })
}

type Excess = Int where 0 <= it <= 500
type Peak = Int where 0 <= it <= 6_000

// The house may draw more than its two powers, and the day may begin with a higher peak.
test "while the needs fit, an error never adds up from hour to hour" (
  drawn: Days,
  excess: Excess,
  first_hour: Peak,
  spare: Quarters,
) {
  set_time_limit(120s)

  // These leave the usual peak its room in the tier, whatever the first hour and the excess take.
  (house, usual_peak) = (drawn.house / 4, drawn.usual_peak * 3 / 5)
  days = Days { ..drawn, house, usual_peak, margin: :zero, is_meter_hourly: true }
  with_server(() => {
    var home = days.home()
    home.live(1h, first_hour)
    home.highest_hour = 0
    for hour in 1..72 {
      if hour % 24 == 21 and hour < 48 {
        due = home.now + 10h
        home.plug_in(days.room_under_usual_peak(home.now, due) * (4 - spare) / 4, due)
      }

      home.live(1h, days.most_for_house(home.now) + excess)
    }

    expect kwh_of(home.highest_hour).units <= max(usual_peak, house) + excess
    expect home.cars.all(car => car.charged >= car.wanted)
  })
}

type Hours = Int where 1 <= it <= 23
type WantedKwh = Int where 1 <= it <= 70

// The charger is large enough for any higher step, and the need ends with an hour.
test "a charger that follows limit_a gets what the plan promised" (
  drawn: Days,
  watts_per_amp: WattsPerAmp,
  made_after: Hours,
  due_in: Hours,
  kwh: WantedKwh,
) {
  set_time_limit(120s)
  days = Days { ..drawn, watts_per_amp, charger_kw: 22, stops_at_need: true }
  with_server(() => {
    var home = days.home()
    for _ in 0..made_after { home.live(1h, days.most_for_house(home.now)) }
    home.plug_in(kwh * 1_000, home.now + 1h * due_in)
    planned = units_at(home.driver.get("/plan"), "planned_kwh")
    while home.now < home.cars[0].due { home.live(days.pace.step, days.most_for_house(home.now)) }

    // An hour can lose a second of 6 A, and a watt-hour to each reading. In a need's last hour of a
    // day, `limit_kw` can also dip as the higher step begins, which costs at most 78 Wh.
    days_used = if clock_date(home.now - 1s) == clock_date(home.now - 1h * due_in) { 1 } else { 2 }
    expect kwh_of(home.cars[0].charged).units >= planned - 5 * due_in - 78 * days_used
  })
}

// Rounding only matters if the house leaves nothing unused, and a step isn't whole watt-hours.
test "needs with nothing to spare are met under the usual peak" (drawn: Days) {
  set_time_limit(120s)
  (house, usual_peak) = (min(drawn.house, drawn.usual_peak), max(drawn.house, drawn.usual_peak))
  watts_per_amp = each(none, drawn.watts_per_amp)
  days = Days { ..drawn, house, usual_peak, watts_per_amp, habit: :everything, pace: :thirds }
  with_server(() => {
    home = days.live_through((from, to) => days.room_under_usual_peak(from, to))
    expect kwh_of(home.highest_hour).units <= usual_peak
    expect home.cars.all(car => car.charged >= car.wanted)
  })
}
