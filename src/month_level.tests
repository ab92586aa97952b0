// The month's level, and what each tier buys.
import server/scenarios { Reply, TestClient }
import ./helpers {
  Clients, add_routine, ask, household_at, log_in, report, sign_up, skip_to, sundays_of,
  with_server, working_days,
}

with scenarios

fn bookings_in(month: Str, client: TestClient) -> Reply {
  client.get("/months/2027-{month}/bookings")
}

fn totals(reply: Reply) -> Text { "{reply.int_at("count")} {reply.json_at("kwh")}" }

fn of_tiers(reply: Reply, field: Str) -> List<Text> {
  List.filled_by(reply.int_at("tiers.size"), i => reply.json_at("tiers.{i}.{field}"))
}

test "a month's bookings are those to come, and one that spans two months counts in both" {
  with_server(() => {
    Clients { driver, .. } = household_at("01-11T12:00")
    _ = add_routine(driver, 12, working_days, "17:00", "07:00")
    (january, february) = (bookings_in("01", driver), bookings_in("02", driver))
    expect totals(january) == "15 180.000" and totals(february) == "21 252.000"
    for month in [january, february] {
      expect of_tiers(month, "level_kw") == ["2.500", "2.500", "2.500"]
      expect of_tiers(month, "shortfall_kwh") == ["0.000", "0.000", "0.000"]
    }

    skip_to("01-12T01:00")
    expect driver.delete("/needs/{driver.get("/needs").text_at("needs.1.id")}").status() == 204
    expect totals(bookings_in("01", driver)) == "13 156.000"
  })
}

test "a booking that only touches a month at midnight has no time in it" {
  with_server(() => {
    Clients { driver, .. } = household_at("01-30T12:00")
    _ = add_routine(driver, 1, ["mon"], "22:00", "00:00")
    _ = add_routine(driver, 10, ["mon"], "00:00", "02:00")
    expect totals(bookings_in("01", driver)) == "1 1.000"
    expect totals(bookings_in("02", driver)) == "8 44.000"
  })
}

test "each tier has its own level and shortfall" {
  with_server(() => {
    Clients { driver, .. } = household_at("01-05T01:00")
    _ = sundays_of(driver, 45)
    january = bookings_in("01", driver)
    expect totals(january) == "4 180.000"
    expect of_tiers(january, "tier") == ["2", "3", "4"]
    expect of_tiers(january, "extra_nok") == ["0.00", "110.00", "220.00"]
    expect of_tiers(january, "level_kw") == ["4.966", "5.072", "5.072"]
    expect of_tiers(january, "shortfall_kwh") == ["5.904", "0.000", "0.000"]

    _ = log_in("ann").put("/months/2027-01/agreement", `{"tier":3}`)
    expect of_tiers(bookings_in("01", driver), "extra_nok") == ["0.00", "110.00"]
    expect of_tiers(bookings_in("02", driver), "tier") == ["2", "3", "4"]
  })
}

test "bookings are only shown for this month and the next, once the household is set up" {
  with_server(() => {
    Clients { driver, .. } = household_at("01-05T01:00")
    expect driver.get("/months/{each("2027-03", "2026-12", "9999-12")}/bookings").status() == 400
    expect bookings_in("01", sign_up("bo")).text_at("error") == "not_set_up"
  })
}

test "a night that's an hour shorter takes a higher level" {
  with_server(() => {
    Clients { driver, .. } = household_at("02-01T12:00")
    expect of_tiers(bookings_in("02", driver), "level_kw") == ["0.000", "0.000", "0.000"]
    _ = add_routine(driver, 16, ["sun"], "22:00", "06:00")
    expect bookings_in("02", driver).json_at("tiers.0.level_kw") == "3.000"
    expect bookings_in("03", driver).json_at("tiers.0.level_kw") == "3.286"
  })
}

test "the peaks that are already set limit the level" {
  (peaks, level, shortfall) = each(
    (List<Text>(), "4.715", "0.000"),
    (["6"], "4.449", "14.856"),
    (["5", "5", "4.999"], "4.715", "0.000"),
  )
  with_server(() => {
    Clients { driver, meter, .. } = household_at("01-05T01:00")
    for index, kwh in peaks { report(meter, "01-0{index + 2}T17:00", kwh) }
    _ = sundays_of(driver, 40)
    january = bookings_in("01", driver)
    expect january.json_at("tiers.0.level_kw") == level
    expect january.json_at("tiers.0.shortfall_kwh") == shortfall
  })
}

test "the level stops where the charger can draw no more" {
  with_server(() => {
    Clients { driver, .. } = household_at("01-25T01:00")
    _ = add_routine(driver, 100, ["sun"], "22:00", "06:00")
    january = bookings_in("01", driver)
    expect january.json_at("tiers.2.level_kw") == "12.000"
    expect january.json_at("tiers.2.shortfall_kwh") == "12.000"
  })
}

test "what a booking has had before it begins lowers the level" {
  with_server(() => {
    Clients { driver, charger, .. } = household_at("01-30T12:00")
    _ = add_routine(driver, 16, ["sun"], "22:00", "06:00")
    _ = charger.put("/needs/{charger.get("/needs").text_at("needs.0.id")}/delivered", `{"kwh":8}`)
    january = bookings_in("01", driver)
    expect totals(january) == "1 16.000" and january.json_at("tiers.0.level_kw") == "2.000"
  })
}

test "a large need leaves the level to later days, until the routine ends" {
  with_server(() => {
    Clients { driver, .. } = household_at("01-05T01:00")
    id = sundays_of(driver, 40).text_at("id")
    _ = ask(driver, 60, "01-05T06:00")
    (limit, plan) = (driver.get("/limit"), driver.get("/plan"))
    expect limit.json_at("limit_kw") == "4.469" and limit.json_at("room_kwh") == "8.999"
    expect plan.json_at("planned_kwh") == "22.345" and plan.json_at("held_back_kwh") == "17.150"
    expect plan.json_at("hours.1.room_kwh") == "8.999"
    expect plan.json_at("higher_tiers.0.planned_kwh") == "55.000"

    expect driver.delete("/routines/{id}").status() == 204
    expect driver.get("/limit").json_at("limit_kw") == "7.899"
    expect driver.get("/plan").json_at("held_back_kwh") == "0.000"
  })
}

test "the level shares what the month's peaks leave, and takes nothing from one that's set" {
  (peaks, limit_kw, room, held_back) =
    each((["6"], "3.450", "5.999", "7.245"), (["5", "5", "4.999"], "3.899", "4.999", "0.000"))
  with_server(() => {
    Clients { driver, meter, .. } = household_at("01-05T01:00")
    for index, kwh in peaks { report(meter, "01-0{index + 2}T17:00", kwh) }
    _ = sundays_of(driver, 40)
    _ = ask(driver, 60, "01-05T06:00")
    limit = driver.get("/limit")
    expect limit.json_at("limit_kw") == limit_kw and limit.json_at("room_kwh") == room
    expect driver.get("/plan").json_at("held_back_kwh") == held_back
  })
}

test "the level never keeps a need from today's peak" {
  with_server(() => {
    Clients { driver, meter, .. } = household_at("01-05T01:00")
    report(meter, "01-05T00:00", "6.001")
    expect driver.get("/limit").json_at("limit_kw") == "2.000"
    _ = sundays_of(driver, 40)
    _ = ask(driver, 60, "01-05T06:00")
    expect driver.get("/limit").json_at("limit_kw") == "5.001"
  })
}

test "a higher tier keeps its own level, and agreeing to it delivers what the plan said" {
  with_server(() => {
    Clients { driver, .. } = household_at("01-05T01:00")
    _ = sundays_of(driver, 200)
    _ = ask(driver, 60, "01-05T06:00")
    expect driver.get("/plan").json_at("higher_tiers.0.planned_kwh") == "44.835"
    _ = log_in("ann").put("/months/2027-01/agreement", `{"tier":3}`)
    expect driver.get("/plan").json_at("planned_kwh") == "44.835"
  })
}

test "on a month's last night, tomorrow keeps the next month's level" {
  with_server(() => {
    Clients { driver, .. } = household_at("01-31T23:00")
    _ = sundays_of(driver, 200)
    _ = ask(driver, 100, "02-01T02:00")
    plan = driver.get("/plan")
    expect plan.json_at("hours.0.charge_kwh") == "11.000"
    expect plan.json_at("hours.1.charge_kwh") == "3.967"
    expect plan.json_at("held_back_kwh") == "7.864"
    expect plan.text_at("higher_tiers.2.month") == "2027-02"
    expect plan.json_at("higher_tiers.2.planned_kwh") == "28.934"
  })
}

test "late in a quiet month, today is only spared for tomorrow if it would be with no level" {
  (kwh, limit_kw) = each((45, "2.000"), (90, "0.500"))
  with_server(() => {
    Clients { driver, meter, .. } = household_at("01-29T23:00")
    for day in [27, 28, 29] { report(meter, "01-{day}T17:00", "1.5") }
    _ = add_routine(driver, 56, ["sun"], "22:00", "06:00")
    _ = ask(driver, kwh, "01-30T06:00")
    expect driver.get("/limit").json_at("limit_kw") == limit_kw
  })
}
