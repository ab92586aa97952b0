// A household's meter, charger and driver, which use only the routes. daily_life.tests follows them
// through worked examples, and any_days.tests and any_decisions.tests through generated days.
import json
import random
import time { YearMonth }
import server/scenarios { TestClient }
import ./helpers { Clients, at, household_at, report_all, skip_to_moment, valid_until, watts_drawn }
import ./ledger { Entry, clock_date, hour_start }
import ./units { Kilo }

// Energy is counted in joules, which is exact. Like real ones, the devices report whole watt-hours.
const joules_per_wh = 3_600

pub fn kwh_of(joules: Int) -> Kilo { Kilo.units(joules / joules_per_wh) }

// How readings reach the server. The one that ends an hour is always on time.
pub type Post = prompt | late | twice

pub data Car { need_id: Text, due: Moment, wanted: Int, charged: Int = 0 }

pub data Home {
  meter: TestClient,
  charger: TestClient,
  driver: TestClient,
  now: Moment,
  reading_every: Duration,
  post: Post = :prompt,
  held: List<Entry> = [],  // Readings that will be sent along with the next.
  overcount: Int = 0,      // The watt-hours that the meter adds to each whole hour.
  watts_per_amp: Int? = none,
  stops_at_need: Bool = true,
  used_this_hour: Int = 0,
  has_charged_this_hour: Bool = false,
  highest_hour: Int = 0,
  cars: List<Car> = [],
}

pub fn Home.new(local: Str, settings: Str, reading_every: Duration = 1h) -> Home {
  Clients { owner, driver, charger, meter } = household_at(local, settings)
  watts_per_amp = json.decode<Int?>(owner.get("/household").json_at("watts_per_amp"))
  Home { meter, charger, driver, now: at(local), reading_every, watts_per_amp }
}

pub fn Home.plug_in(edit self, wh: Int, due: Moment) {
  need = json.object().put("kwh", Kilo.units(wh)).put("by", "{due}").finish()
  need_id = @driver.post("/needs", need).text_at("id")
  @cars.push(Car { need_id, due, wanted: wh * joules_per_wh })
  @cars.sort_by(car => car.due)
}

// A routine's car arrives as soon as the limit names its booking.
pub fn Home.plug_in_if_booked(edit self, wh: Int, stay: Duration) {
  need_id = json.decode<Text?>(@charger.get("/limit").json_at("need_id")) else return
  if @cars.any(car => car.need_id == need_id and @now < car.due) { return }
  expect @cars.all(car => car.need_id != need_id)
  @cars.push(Car { need_id, due: @now + stay, wanted: wh * joules_per_wh })
}

// The charger asks for its limit, draws that, and then reports what it has delivered. It does so
// again whenever a limit runs out.
fn Home.charge_until(edit self, end: Moment) {
  while @now < end {
    waiting = @cars.find_where(car => car.charged < car.wanted and @now < car.due)
    if waiting is none and @stops_at_need { break }
    limit = @charger.get("/limit")
    until = min(valid_until(limit), end)
    expect @now < until
    var drawn = watts_drawn(limit, @watts_per_amp) * (until - @now).seconds()
    if drawn > 0 { @has_charged_this_hour = true }

    if waiting is some(index) {
      edit car = @cars[index]
      expect limit.text_at("need_id") == car.need_id
      if @stops_at_need { drawn = min(drawn, car.wanted - car.charged) }
      car.charged += drawn
      delivery = json.object().put("kwh", kwh_of(car.charged)).finish()
      expect @charger.put("/needs/{car.need_id}/delivered", delivery).status() == 200
    }

    @used_this_hour += drawn
    @now = until
    skip_to_moment(until)
  }

  @now = end
  skip_to_moment(end)
}

// Lets part of an hour pass, and sends a reading if one is then due.
pub fn Home.live(edit self, length: Duration, house_watts: Int) {
  from = hour_start(@now)
  if @now == from {
    @used_this_hour = 0
    @has_charged_this_hour = false
  }

  @charge_until(@now + length)
  @used_this_hour += house_watts * length.seconds()
  @highest_hour = max(@highest_hour, @used_this_hour)
  if @now.seconds() % @reading_every.seconds() == 0 { @send(@reading_since(from)) }
}

pub fn Home.reading_since(self, from: Moment) -> Entry {
  error = if @now == from + 1h { @overcount } else { 0 }
  Entry { from, to: @now, wh: @used_this_hour / joules_per_wh + error }
}

fn Home.send(edit self, reading: Entry) {
  is_late = @post is :late and reading.to < reading.from + 1h
  sent = if is_late { copy @held } else { [reading] + @held }
  expect report_all(@meter, sent.map(entry => entry.json())).status() == 200
  @held = if is_late or @post is :twice { [reading] } else { [] }
}

// When three generated days begin.
pub table Season | first_day: Str {
  ordinary       | "03-10"
  spring_shift   | "03-27"
  new_month      | "03-30"
  autumn_shift   | "10-30"
}

// The months of its first day and its last, which may be the same.
pub fn Season.months(self) -> List<YearMonth> {
  [0h, 71h].map(passed => clock_date(at("{@first_day}T00:00") + passed).year_month())
}

pub table Pace | step: Duration {
  hourly       | 1h
  halves       | 30m
  thirds       | 20m
}

// How much the house draws of all that it may.
pub type Habit = everything | anything | in_bursts

pub fn Habit.draw(self, most: Int, edit rng: random.Rng) -> Int {
  match self {
    :everything => most
    :anything => rng.between(0, most)
    :in_bursts => most * rng.below(2)
  }
}
