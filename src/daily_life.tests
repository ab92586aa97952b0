// Follows a household for days on end. Its meter, its charger and its driver use only the routes.
import json
import server/scenarios { TestClient }
import ./helpers { at, report_all, set_up, skip_to_moment, with_key }
import ./main
import ./units { Kilo }

with scenarios

fn with_server(scenario: fn()) { scenarios.run(main.main, scenario) }

// Energy is counted in joules, which is exact. Like real ones, the devices report whole watt-hours.
const joules_per_wh = 3_600

fn kwh_of(joules: Int) -> Kilo { Kilo.units(joules / joules_per_wh) }

// What Norwegian clocks show in 2027, worked out without the server's calendar.
fn clock_hour(moment: Moment) -> Int {
  is_summer = at("03-28T02:00") <= moment < at("10-31T02:00")
  (moment.seconds() / 3_600 + if is_summer { 2 } else { 1 }) % 24
}

data Car { need_id: Text, due: Moment, wanted: Int, charged: Int = 0 }

type Home {
  meter: TestClient,
  charger: TestClient,
  driver: TestClient,
  now: Moment,
  used_this_hour: Int = 0,
  cars: List<Car> = [],
}

fn Home.new(owner: TestClient, start: Moment) -> Home {
  home = Home {
    meter: with_key(owner, "meter"),
    charger: with_key(owner, "charger"),
    driver: with_key(owner, "driver"),
    now: start,
  }

  skip_to_moment(start)
  home
}

fn Home.plug_in(edit self, wh: Int, due: Moment) {
  need = json.object().put("kwh", Kilo.units(wh)).put("by", "{due}").finish()
  need_id = @driver.post("/needs", need).text_at("id")
  @cars.push(Car { need_id, due, wanted: wh * joules_per_wh })
}

fn Home.limit_watts(self) -> Int {
  json.decode<Kilo>(@charger.get("/limit").json_at("limit_kw")).units
}

// The charger draws its limit until the need is met, and then reports what it has delivered.
fn Home.charge(edit self, length: Duration) {
  waiting = @cars.find_where(car => car.charged < car.wanted and @now < car.due) else return
  offered = @limit_watts() * length.seconds()
  edit car = @cars[waiting]
  drawn = min(offered, car.wanted - car.charged)
  car.charged += drawn
  @used_this_hour += drawn

  delivery = json.object().put("kwh", kwh_of(car.charged)).finish()
  expect @charger.put("/needs/{car.need_id}/delivered", delivery).status() == 200
}

// Lets the time pass until the meter's next reading, and sends that.
fn Home.live(edit self, length: Duration, house_watts: Int) {
  from = Moment.from_seconds(@now.seconds() / 3_600 * 3_600)
  @charge(length)
  @used_this_hour += house_watts * length.seconds()
  @now += length
  skip_to_moment(@now)

  reading =
    json.object().put("from", "{from}").put("to", "{@now}").put("kwh", kwh_of(@used_this_hour))
  expect report_all(@meter, [reading.finish()]).status() == 200
  if @now == from + 1h { @used_this_hour = 0 }
}

// The house draws 1 kW, and 3 kW from 17:00 to 18:00. That's when the car is plugged in, from the
// 1st to the 30th, and it's needed at 07:00.
fn live_through_january(wh: Int, reading_every: Duration) -> Home {
  var home = Home(set_up("ann"), at("01-01T00:00"))
  while home.now < at("02-01T00:00") {
    if home.cars.size < 30 and home.now == at("01-01T17:00") + 24h * home.cars.size {
      home.plug_in(wh, home.now + 14h)
    }

    home.live(reading_every, if clock_hour(home.now) == 17 { 3_000 } else { 1_000 })
  }

  home
}

test "plugging in at dinner time every day raises no peak" {
  set_time_limit(300s)
  reading_every = each(15m, 1h)
  with_server(() => {
    home = live_through_january(12_000, reading_every)
    expect home.cars.size == 30 and home.cars.all(car => car.charged == car.wanted)
    month = home.driver.get("/months/2027-01")
    expect month.json_at("average_kw") == "3.000" and month.int_at("tier_so_far") == 2
  })
}

test "a large need at dinner time every day costs no tier" {
  set_time_limit(300s)
  reading_every = each(15m, 1h)
  with_server(() => {
    home = live_through_january(45_000, reading_every)
    expect home.driver.get("/months/2027-01").int_at("tier_so_far") == 2
  })
}
