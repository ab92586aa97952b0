// The month's level, and what each tier buys.
import server/scenarios { Reply, TestClient }
import ./helpers {
  Keys, add_routine, example_household, log_in, report, sign_up, skip_to, sundays_of, working_days,
}
import ./main

with scenarios

fn with_server(scenario: fn()) { scenarios.run(main.main, scenario) }

fn bookings_in(month: Str, client: TestClient) -> Reply {
  client.get("/months/2027-{month}/bookings")
}

fn totals(reply: Reply) -> Text { "{reply.int_at("count")} {reply.json_at("kwh")}" }

fn of_tiers(reply: Reply, field: Str) -> List<Text> {
  List.filled_by(reply.int_at("tiers.size"), i => reply.json_at("tiers.{i}.{field}"))
}

test "a month's bookings are those to come, and one that spans two months counts in both" {
  with_server(() => {
    Keys { driver, .. } = example_household("01-11T12:00")
    _ = add_routine(driver, 12, working_days, "17:00", "07:00")
    (january, february) = (bookings_in("01", driver), bookings_in("02", driver))
    expect totals(january) == "15 180.000" and totals(february) == "21 252.000"
    for month in [january, february] {
      expect of_tiers(month, "level_kw") == ["2.500", "2.500", "2.500"]
      expect of_tiers(month, "shortfall_kwh") == ["0.000", "0.000", "0.000"]
    }

    skip_to("01-12T01:00")
    expect driver.delete("/needs/{driver.get("/needs").text_at("needs.1.id")}").status() == 204
    expect totals(bookings_in("01", driver)) == "13 156.000"
  })
}

test "a booking that only touches a month at midnight has no time in it" {
  with_server(() => {
    Keys { driver, .. } = example_household("01-30T12:00")
    _ = add_routine(driver, 1, ["mon"], "22:00", "00:00")
    _ = add_routine(driver, 10, ["mon"], "00:00", "02:00")
    expect totals(bookings_in("01", driver)) == "1 1.000"
    expect totals(bookings_in("02", driver)) == "8 44.000"
  })
}

test "each tier has its own level and shortfall" {
  with_server(() => {
    Keys { driver, .. } = example_household("01-05T01:00")
    _ = sundays_of(driver, 45)
    january = bookings_in("01", driver)
    expect totals(january) == "4 180.000"
    expect of_tiers(january, "tier") == ["2", "3", "4"]
    expect of_tiers(january, "extra_nok") == ["0.00", "110.00", "220.00"]
    expect of_tiers(january, "level_kw") == ["4.966", "5.072", "5.072"]
    expect of_tiers(january, "shortfall_kwh") == ["5.904", "0.000", "0.000"]

    _ = log_in("ann").put("/months/2027-01/agreement", `{"tier":3}`)
    expect of_tiers(bookings_in("01", driver), "extra_nok") == ["0.00", "110.00"]
    expect of_tiers(bookings_in("02", driver), "tier") == ["2", "3", "4"]
  })
}

test "bookings are only shown for this month and the next, once the household is set up" {
  with_server(() => {
    Keys { driver, .. } = example_household("01-05T01:00")
    expect driver.get("/months/{each("2027-03", "2026-12", "9999-12")}/bookings").status() == 400
    expect bookings_in("01", sign_up("bo")).text_at("error") == "not_set_up"
  })
}

test "a night that's an hour shorter takes a higher level" {
  with_server(() => {
    Keys { driver, .. } = example_household("02-01T12:00")
    expect of_tiers(bookings_in("02", driver), "level_kw") == ["0.000", "0.000", "0.000"]
    _ = add_routine(driver, 16, ["sun"], "22:00", "06:00")
    expect bookings_in("02", driver).json_at("tiers.0.level_kw") == "3.000"
    expect bookings_in("03", driver).json_at("tiers.0.level_kw") == "3.286"
  })
}

test "the peaks that are already set limit the level" {
  (peaks, level, shortfall) = each(
    (List<Text>(), "4.715", "0.000"),
    (["6"], "4.449", "14.856"),
    (["5", "5", "4.999"], "4.715", "0.000"),
  )
  with_server(() => {
    Keys { driver, meter, .. } = example_household("01-05T01:00")
    for index, kwh in peaks { report(meter, "01-0{index + 2}T17:00", kwh) }
    _ = sundays_of(driver, 40)
    january = bookings_in("01", driver)
    expect january.json_at("tiers.0.level_kw") == level
    expect january.json_at("tiers.0.shortfall_kwh") == shortfall
  })
}

test "the level stops where the charger can draw no more" {
  with_server(() => {
    Keys { driver, .. } = example_household("01-25T01:00")
    _ = add_routine(driver, 100, ["sun"], "22:00", "06:00")
    january = bookings_in("01", driver)
    expect january.json_at("tiers.2.level_kw") == "12.000"
    expect january.json_at("tiers.2.shortfall_kwh") == "12.000"
  })
}

test "what a booking has had before it begins lowers the level" {
  with_server(() => {
    Keys { driver, charger, .. } = example_household("01-30T12:00")
    _ = add_routine(driver, 16, ["sun"], "22:00", "06:00")
    _ = charger.put("/needs/{charger.get("/needs").text_at("needs.0.id")}/delivered", `{"kwh":8}`)
    january = bookings_in("01", driver)
    expect totals(january) == "1 16.000" and january.json_at("tiers.0.level_kw") == "2.000"
  })
}
