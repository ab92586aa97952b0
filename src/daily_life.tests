// Worked examples, each of which follows one household through a night or a month.
import server/scenarios
import ./helpers {
  add_routine, amps_in, at, every_day, log_in, no_margin, settings_json, with_server, working_days,
}
import ./ledger { clock_hour }
import ./simulator { Home, kwh_of }

with scenarios

// The house draws 1 kW, and 3 kW from 17:00 to 18:00. That's when the car is plugged in, from the
// 1st to the 30th, and it's needed at 07:00.
fn live_through_january(wh: Int, reading_every: Duration) -> Home {
  var home = Home("01-01T00:00", no_margin, reading_every)
  while home.now < at("02-01T00:00") {
    if home.cars.size < 30 and home.now == at("01-01T17:00") + 24h * home.cars.size {
      home.plug_in(wh, home.now + 14h)
    }

    home.live(reading_every, if clock_hour(home.now) == 17 { 3_000 } else { 1_000 })
  }

  home
}

test "plugging in at dinner time every day raises no peak" {
  set_time_limit(300s)
  reading_every = each(15m, 1h)
  with_server(() => {
    home = live_through_january(12_000, reading_every)
    expect home.cars.size == 30 and home.cars.all(car => car.charged == car.wanted)
    month = home.driver.get("/months/2027-01")
    expect month.json_at("average_kw") == "3.000" and month.int_at("tier_so_far") == 2
  })
}

test "a large need at dinner time every day costs no tier" {
  set_time_limit(300s)
  reading_every = each(15m, 1h)
  with_server(() => {
    home = live_through_january(45_000, reading_every)
    expect home.driver.get("/months/2027-01").int_at("tier_so_far") == 2
  })
}

// The house draws README.md's two powers, unless it's given another for the night.
fn live_an_hour(edit home: Home, night_watts: Int = 1_000) {
  home.live(1h, if 6 <= clock_hour(home.now) < 22 { 3_000 } else { night_watts })
}

test "45 kWh every night gets an even share of the month, in the same tier" {
  set_time_limit(300s)
  with_server(() => {
    var home = Home("01-01T12:00", settings_json())
    _ = add_routine(home.driver, 45, every_day, "22:00", "07:00")
    while home.now < at("02-01T00:00") {
      home.plug_in_if_booked(45_000, 9h)
      live_an_hour(edit home)
    }

    // The last is due on 1 February.
    expect home.cars.size == 31 and home.cars[..30].all(car => 33.5 <= kwh_of(car.charged) <= 33.9)
    expect home.driver.get("/months/2027-01").int_at("tier_so_far") == 2
  })
}

test "a house that draws more at night than its owner said only peaks higher by that much" {
  set_time_limit(300s)
  (night_watts, average_kw) = each((1_150, "3.150"), (1_500, "3.500"))
  with_server(() => {
    var home = Home("01-01T00:00", settings_json())
    while home.now < at("02-01T00:00") {
      if clock_hour(home.now) == 22 and home.cars.size < 30 { home.plug_in(15_000, home.now + 8h) }
      live_an_hour(edit home, night_watts)
    }

    expect home.cars.size == 30 and home.cars.all(car => car.charged == car.wanted)
    month = home.driver.get("/months/2027-01")
    expect month.json_at("average_kw") == average_kw and month.int_at("tier_so_far") == 2
  })
}

test "a need in the evening is met in whole amperes, in the same tier" {
  set_time_limit(300s)
  (from, wh, by) =
    each(("01-04T21:00", 30_000, "01-05T06:00"), ("01-04T20:00", 55_000, "01-05T07:00"))
  with_server(() => {
    var home = Home(from, settings_json(watts_per_amp: "690"))
    home.plug_in(wh, at(by))
    while home.now < at("02-01T00:00") { live_an_hour(edit home) }
    expect kwh_of(home.cars[0].charged).units >= wh - 100
    expect home.driver.get("/months/2027-01").int_at("tier_so_far") == 2
  })
}

test "each of a month's bookings is met in whole amperes, in the same tier" {
  set_time_limit(300s)
  with_server(() => {
    var home = Home("01-04T12:00", settings_json(watts_per_amp: "690"))
    _ = add_routine(home.driver, 30, working_days, "22:00", "07:00")
    while home.now < at("02-01T00:00") {
      home.plug_in_if_booked(30_000, 9h)
      live_an_hour(edit home)
    }

    // The last is due on 1 February.
    expect home.cars.size == 20 and home.cars[..19].all(car => kwh_of(car.charged) >= 29.9)
    expect home.driver.get("/months/2027-01").int_at("tier_so_far") == 2
  })
}

test "a need that only just fits raises no peak, though its deliveries are rounded down" {
  (step, reading_every) = each((10m, 10m), (20m, 20m), (20m, 1h))
  with_server(() => {
    var home = Home("03-01T22:00", no_margin, reading_every)
    home.plug_in(16_000, at("03-02T06:00"))
    while home.now < at("03-02T06:00") { home.live(step, 1_000) }
    expect kwh_of(home.highest_hour) == 3 and kwh_of(home.cars[0].charged) == 16
  })
}

test "a car that falls behind on whole amperes catches up, and is ready" {
  (watts_per_amp, kwh) = (each(230, 690), each(8, 10, 15))
  with_server(() => {
    var home = Home("01-05T01:00", settings_json(watts_per_amp: "{watts_per_amp}"))
    home.plug_in(kwh * 1_000, at("01-05T06:00"))
    while home.now < at("01-05T06:00") { home.live(1h, 1_000) }
    expect kwh_of(home.cars[0].charged).units == kwh * 1_000
  })
}

test "a charger of 11 kW stops at 15 A on three phases, and delivers less than was planned" {
  with_server(() => {
    var home = Home("01-05T01:00", settings_json(watts_per_amp: "690"))
    expect log_in("ann").put("/months/2027-01/agreement", `{"tier":3}`).status() == 200
    home.plug_in(60_000, at("01-05T06:00"))
    limit = home.charger.get("/limit")
    expect limit.json_at("limit_kw") == "11.000" and amps_in(limit) == (some(15), at("01-05T02:00"))
    expect home.driver.get("/plan").json_at("planned_kwh") == "55.000"

    while home.now < at("01-05T06:00") { live_an_hour(edit home) }
    expect kwh_of(home.cars[0].charged) == 51.75
  })
}
