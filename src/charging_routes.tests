import server/scenarios
import ./helpers { ask, at, log_in, report, set_up, skip_to, with_key }
import ./main

with scenarios

fn with_server(scenario: fn()) { scenarios.run(main.main, scenario) }

test "the charger may reuse today's peak, but not tomorrow" {
  with_server(() => {
    ann = set_up("ann")
    (meter, charger) = (with_key(ann, "meter"), with_key(ann, "charger"))
    expect charger.get("/limit").json_at("limit_kw") == "2.000"  // Up to the usual peak.

    report(meter, "03-01T07:00", "7")
    limit = charger.get("/limit")
    expect limit.json_at("limit_kw") == "6.000" and limit.json_at("room_kwh") == "8.999"
    expect limit.text_at("valid_until") == "{at("03-01T11:00")}"

    skip_to("03-02T00:00")
    next_day = charger.get("/limit")
    expect next_day.json_at("limit_kw") == "2.000" and next_day.json_at("room_kwh") == "4.999"
  })
}

test "the room shrinks as the meter reports, until a higher tier is unavoidable" {
  with_server(() => {
    ann = set_up("ann", usual_peak_kw: 0)
    skip_to("03-03T18:30")
    report(ann, "03-01T17:00", "5")
    report(ann, "03-02T17:00", "4")
    report(ann, "03-03T18:00", "2", 10m)
    expect ann.get("/limit").json_at("room_kwh") == "3.999"

    report(ann, "03-03T18:00", "5.999", 20m)
    full = ann.get("/limit")
    expect full.json_at("room_kwh") == "0.000" and full.json_at("limit_kw") == "0.000"

    report(ann, "03-03T18:00", "6", 21m)
    opened = ann.get("/limit")
    expect opened.json_at("room_kwh") == "14.999" and opened.int_at("tier_in_force") == 3

    report(ann, "03-03T18:00", "21", 30m)
    expect ann.get("/limit").json_at("room_kwh") == "null"
  })
}

test "a need raises the limit as far as the tier allows, and further once the owner agrees" {
  with_server(() => {
    ann = set_up("ann")
    (driver, charger) = (with_key(ann, "driver"), with_key(ann, "charger"))
    skip_to("03-03T01:00")
    report(ann, "03-01T17:00", "4")
    report(ann, "03-02T17:00", "4")

    later = ask(driver, 24, "03-03T07:00").text_at("id")
    expect charger.get("/limit").json_at("limit_kw") == "4.000"
    sooner = ask(driver, 30, "03-03T06:00").text_at("id")
    limit = charger.get("/limit")
    expect limit.json_at("limit_kw") == "5.999" and limit.text_at("need_id") == sooner

    _ = ann.put("/months/2027-03/agreement", `{"tier":3}`)
    expect charger.get("/limit").json_at("limit_kw") == "9.000"

    _ = charger.put("/needs/{sooner}/delivered", `{"kwh":30}`)
    after = charger.get("/limit")
    expect after.json_at("limit_kw") == "4.000" and after.text_at("need_id") == later
  })
}

test "the plan says what a higher tier would make possible, and agreeing to it does just that" {
  with_server(() => {
    ann = set_up("ann")
    driver = with_key(ann, "driver")
    skip_to("03-03T01:00")
    report(ann, "03-01T17:00", "4")
    report(ann, "03-02T17:00", "4")
    _ = ask(driver, 54, "03-03T07:00")

    before = driver.get("/plan")
    expect before.json_at("needs.0.shortfall_kwh") == "18.006" and before.int_at("hours.size") == 6
    expect before.int_at("higher_tiers.size") == 2
    expect before.json_at("higher_tiers.0") == `
      {"month":"2027-03","tier":3,"extra_nok":110.00,"room_kwh":21.999,"planned_kwh":54.000,"shortfall_kwh":0.000}
      `

    _ = ann.put("/months/2027-03/agreement", `{"tier":3}`)
    after = driver.get("/plan")
    expect after.json_at("planned_kwh") == "54.000"
      and after.json_at("hours.0.room_kwh") == "21.999"
  })
}

test "an agreement ends with its month, even in the middle of a night" {
  with_server(() => {
    charger = with_key(set_up("ann"), "charger")
    skip_to("03-31T22:00")  // Summer time has begun, so it's an hour before midnight.
    ann = log_in("ann")
    _ = ann.put("/months/2027-03/agreement", `{"tier":4}`)
    _ = ask(ann, 88, "04-01T06:00")
    expect charger.get("/limit").json_at("limit_kw") == "11.000"

    plan = ann.get("/plan")
    expect plan.json_at("hours.0.room_kwh") == "null"
      and plan.json_at("hours.1.room_kwh") == "8.999"
    expect plan.text_at("higher_tiers.0.month") == "2027-04"
    expect plan.json_at("higher_tiers.0.shortfall_kwh") == "0.000"

    skip_to("03-31T23:00")
    expect charger.get("/limit").json_at("limit_kw") == "7.999"
  })
}

test "the hour that the clocks repeat is an hour of its own" {
  with_server(() => {
    _ = set_up("ann")
    skip_to("10-31T02:00")  // Clocks show 02:00 for the second time.
    ann = log_in("ann")
    report(ann, "10-31T01:00", "6")
    expect ann.get("/limit").json_at("used_kwh") == "0.000"

    skip_to("10-31T23:30")  // This is in the day's 25th hour.
    report(ann, "10-31T23:00", "2", 30m)
    limit = ann.get("/limit")
    expect limit.json_at("room_kwh") == "12.999" and limit.json_at("limit_kw") == "7.000"
  })
}
