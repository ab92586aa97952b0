// An hour only goes above the usual peak as far as the needs call for.
import server/scenarios
import ./helpers {
  Clients, add_routine, ask, charges_in, hours_of, household_at, report, with_server,
}

with scenarios

test "a peak that's already set is only used as far as a need calls for" {
  (kwh, limit_kw) = each((0, "2.000"), (10, "2.000"), (15, "3.000"), (20, "4.000"))
  with_server(() => {
    Clients { driver, meter, .. } = household_at("01-05T01:00")
    report(meter, "01-05T00:00", "4.5")
    if kwh > 0 {
      expect ask(driver, kwh, "01-05T06:00").status() == 201
      expect charges_in(driver.get("/plan")) == hours_of(5, limit_kw)
    }

    limit = driver.get("/limit")
    expect limit.json_at("limit_kw") == limit_kw and limit.json_at("room_kwh") == "8.999"
  })
}

test "a need uses today's peak before it sets a new one tomorrow" {
  (kwh, tonight, after_midnight) = each(
    (22, "5.000", hours_of(6, "2.000")),
    (26, "6.000", hours_of(5, "2.334") + hours_of(1, "2.330")),
  )
  with_server(() => {
    Clients { driver, meter, .. } = household_at("01-04T22:00")
    report(meter, "01-04T17:00", "7")
    expect ask(driver, kwh, "01-05T06:00").status() == 201
    expect driver.get("/limit").json_at("limit_kw") == tonight
    expect charges_in(driver.get("/plan")) == hours_of(2, tonight) + after_midnight
  })
}

test "a need that's due early doesn't raise the hours after it, today or tomorrow" {
  with_server(() => {
    Clients { driver, .. } = household_at("01-04T22:00")
    _ = ask(driver, 4, "01-04T23:00")
    _ = ask(driver, 15, "01-05T06:00")
    expect charges_in(driver.get("/plan")) == ["4.000", "3.000"] + hours_of(6, "2.000")
  })
}

test "a booking doesn't raise the hours before it begins" {
  with_server(() => {
    Clients { driver, .. } = household_at("01-04T21:00")
    _ = add_routine(driver, 24, ["tue"], "22:00", "06:00")
    expect driver.get("/limit").json_at("limit_kw") == "0.000"
    expect charges_in(driver.get("/plan")) == hours_of(1, "0.000") + hours_of(8, "3.000")
  })
}
