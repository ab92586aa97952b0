import server/scenarios
import ./helpers {
  Clients, ask, at, charges_in, hours_of, household_at, log_in, no_margin, report, set_up,
  settings_json, skip_to, with_key, with_server,
}
import ./units { Kilo }

with scenarios

test "the charger may reuse today's peak, but not tomorrow" {
  with_server(() => {
    ann = set_up("ann", no_margin)
    (meter, charger) = (with_key(ann, "meter"), with_key(ann, "charger"))
    skip_to("03-01T22:00")
    expect charger.get("/limit").json_at("limit_kw") == "2.000"  // Up to the usual peak.

    report(meter, "03-01T07:00", "7")
    need = ask(ann, 24, "03-02T06:00").text_at("id")
    limit = charger.get("/limit")
    expect limit.json_at("limit_kw") == "6.000" and limit.json_at("room_kwh") == "8.999"
    expect limit.text_at("valid_until") == "{at("03-01T23:00")}"

    skip_to("03-02T00:00")
    _ = charger.put("/needs/{need}/delivered", `{"kwh":12}`)
    next_day = charger.get("/limit")
    expect next_day.json_at("limit_kw") == "2.000" and next_day.json_at("room_kwh") == "4.999"
  })
}

test "the room shrinks as the meter reports, until a higher tier is unavoidable" {
  with_server(() => {
    ann = set_up("ann", settings_json(usual_peak_kw: 0, margin_kwh: "0"))
    skip_to("03-03T18:30")
    report(ann, "03-01T17:00", "5")
    report(ann, "03-02T17:00", "4")
    report(ann, "03-03T18:00", "2", 10m)
    expect ann.get("/limit").json_at("room_kwh") == "3.999"

    report(ann, "03-03T18:00", "5.999", 20m)
    full = ann.get("/limit")
    expect full.json_at("room_kwh") == "0.000" and full.json_at("limit_kw") == "0.000"

    report(ann, "03-03T18:00", "6", 21m)
    opened = ann.get("/limit")
    expect opened.json_at("room_kwh") == "14.999" and opened.int_at("tier_in_force") == 3

    report(ann, "03-03T18:00", "21", 30m)
    expect ann.get("/limit").json_at("room_kwh") == "null"
  })
}

test "a need raises the limit as far as the tier allows, and further once the owner agrees" {
  with_server(() => {
    ann = set_up("ann", no_margin)
    (driver, charger) = (with_key(ann, "driver"), with_key(ann, "charger"))
    skip_to("03-03T01:00")
    report(ann, "03-01T17:00", "4")
    report(ann, "03-02T17:00", "4")

    later = ask(driver, 24, "03-03T07:00").text_at("id")
    expect charger.get("/limit").json_at("limit_kw") == "4.334"
    sooner = ask(driver, 30, "03-03T06:00").text_at("id")
    limit = charger.get("/limit")
    expect limit.json_at("limit_kw") == "5.999" and limit.text_at("need_id") == sooner

    _ = ann.put("/months/2027-03/agreement", `{"tier":3}`)
    expect charger.get("/limit").json_at("limit_kw") == "9.334"

    _ = charger.put("/needs/{sooner}/delivered", `{"kwh":30}`)
    after = charger.get("/limit")
    expect after.json_at("limit_kw") == "4.334" and after.text_at("need_id") == later
  })
}

test "the plan says what a higher tier would make possible, and agreeing to it does just that" {
  with_server(() => {
    ann = set_up("ann", no_margin)
    driver = with_key(ann, "driver")
    skip_to("03-03T01:00")
    report(ann, "03-01T17:00", "4")
    report(ann, "03-02T17:00", "4")
    _ = ask(driver, 54, "03-03T07:00")

    before = driver.get("/plan")
    expect before.json_at("needs.0.shortfall_kwh") == "20.006" and before.int_at("hours.size") == 6
    expect before.int_at("higher_tiers.size") == 2
    expect before.json_at("higher_tiers.0") == `
      {"month":"2027-03","tier":3,"extra_nok":110.00,"room_kwh":21.999,"planned_kwh":54.000,"shortfall_kwh":0.000}
      `

    _ = ann.put("/months/2027-03/agreement", `{"tier":3}`)
    after = driver.get("/plan")
    expect after.json_at("planned_kwh") == "54.000"
      and after.json_at("hours.0.room_kwh") == "21.999"
  })
}

test "an agreement ends with its month, even in the middle of a night" {
  with_server(() => {
    charger = with_key(set_up("ann", no_margin), "charger")
    skip_to("03-31T22:00")  // Summer time has begun, so it's an hour before midnight.
    ann = log_in("ann")
    _ = ann.put("/months/2027-03/agreement", `{"tier":4}`)
    _ = ask(ann, 88, "04-01T06:00")
    expect charger.get("/limit").json_at("limit_kw") == "11.000"

    plan = ann.get("/plan")
    expect plan.json_at("hours.0.room_kwh") == "null"
      and plan.json_at("hours.1.room_kwh") == "8.999"
    expect plan.text_at("higher_tiers.0.month") == "2027-04"
    expect plan.json_at("higher_tiers.0.shortfall_kwh") == "0.000"

    skip_to("03-31T23:00")
    expect charger.get("/limit").json_at("limit_kw") == "7.999"
  })
}

test "the hour that the clocks repeat is an hour of its own" {
  with_server(() => {
    _ = set_up("ann", no_margin)
    skip_to("10-31T02:00")  // Clocks show 02:00 for the second time.
    ann = log_in("ann")
    report(ann, "10-31T01:00", "6")
    expect ann.get("/limit").json_at("used_kwh") == "0.000"

    skip_to("10-31T23:30")  // This is in the day's 25th hour.
    report(ann, "10-31T23:00", "2", 30m)
    limit = ann.get("/limit")
    expect limit.json_at("room_kwh") == "12.999" and limit.json_at("limit_kw") == "1.000"
  })
}

test "a need at dinner time waits for the night, or for room that the house leaves unused" {
  with_server(() => {
    ann = set_up("ann", no_margin)
    skip_to("03-01T17:00")
    _ = ask(ann, 12, "03-02T07:00")
    limit = ann.get("/limit")
    expect limit.json_at("limit_kw") == "0.000" and limit.json_at("room_kwh") == "8.999"
    plan = ann.get("/plan")
    expect plan.json_at("shortfall_kwh") == "0.000"
    expect charges_in(plan) == hours_of(5, "0.000") + hours_of(6, "2.000") + hours_of(3, "0.000")

    skip_to("03-01T17:30")
    report(ann, "03-01T17:00", "0.5", 30m)
    later = ann.get("/limit")
    expect later.json_at("limit_kw") == "2.000" and later.json_at("limit_kwh") == "1.000"
    expect later.json_at("room_kwh") == "8.499"
  })
}

test "the daytime runs from 06:00 to 22:00 by the clock, even on a day when it changes" {
  // These are 05:00, 06:00, 21:00 and 22:00. In summer, clocks are an hour ahead of `skip_to`.
  (day, hours) =
    each(("03-01", [5, 6, 21, 22]), ("03-28", [4, 5, 20, 21]), ("10-31", [5, 6, 21, 22]))
  with_server(() => {
    charger = with_key(set_up("ann", no_margin), "charger")
    limits = hours.map(hour => {
      skip_to("{day}T{hour.zero_pad(2)}:00")
      charger.get("/limit").json_at("limit_kw")
    })

    expect limits == ["2.000", "0.000", "0.000", "2.000"]
  })
}

test "the plan goes by tomorrow's clock too, in a night that's an hour shorter or longer" {
  // Each is from 21:00 to 07:00 by the clock.
  (from, by, night) = each(("03-27T21:00", "03-28T06:00", 7), ("10-30T20:00", "10-31T07:00", 9))
  with_server(() => {
    driver = with_key(set_up("ann", no_margin), "driver")
    skip_to(from)
    _ = ask(driver, 3 * night + 2, by)
    expect charges_in(driver.get("/plan"))
      == hours_of(1, "1.000") + hours_of(night, "3.000") + hours_of(1, "1.000")
  })
}

test "by day, a peak is shared with the higher of the house's two powers" {
  // Each need takes all that sets no new peak.
  (house_kw, kwh, by_day, by_night) = each((1, 28, "4.000", "6.000"), (4, 9, "3.000", "3.000"))
  with_server(() => {
    ann = set_up("ann", settings_json(house_kw: Kilo(house_kw), margin_kwh: "0"))
    report(ann, "03-01T07:00", "7")
    skip_to("03-01T21:00")
    need = ask(ann, kwh, "03-02T06:00").text_at("id")
    expect ann.get("/limit").json_at("limit_kw") == by_day
    skip_to("03-01T22:00")
    _ = ann.put("/needs/{need}/delivered", "\{\"kwh\":{by_day}}")
    expect ann.get("/limit").json_at("limit_kw") == by_night
  })
}

test "an evening's plan and its higher tiers leave the house its usual peak" {
  with_server(() => {
    ann = set_up("ann", no_margin)
    skip_to("03-03T17:00")
    report(ann, "03-01T17:00", "4")
    report(ann, "03-02T17:00", "4")
    _ = ask(ann, 30, "03-03T23:00")
    expect ann.get("/limit").json_at("limit_kw") == "3.999"

    plan = ann.get("/plan")
    expect plan.json_at("planned_kwh") == "25.994" and plan.json_at("shortfall_kwh") == "4.006"
    expect charges_in(plan) == hours_of(5, "3.999") + hours_of(1, "5.999")
    expect plan.int_at("higher_tiers.0.tier") == 3
      and plan.json_at("higher_tiers.0.planned_kwh") == "30.000"
  })
}

test "a month's last day isn't promised room that the house will use the day before" {
  with_server(() => {
    driver = with_key(set_up("ann", no_margin), "driver")
    skip_to("03-30T09:00")
    report(log_in("ann"), "03-29T17:00", "10")
    _ = ask(driver, 30, "03-31T05:00")  // That's 06:00 by the clock.

    // Today's ceiling is 1.999 kWh, but the house will reach 3. That leaves 1.999 for tomorrow.
    plan = driver.get("/plan")
    expect plan.json_at("hours.0.room_kwh") == "1.999"
    expect plan.json_at("hours.14.room_kwh") == "1.999"
    expect plan.json_at("planned_kwh") == "7.992"
  })
}

test "a quiet day isn't filled to the usual peak if the month's last night needs the room" {
  with_server(() => {
    _ = set_up("ann", no_margin)
    skip_to("01-30T23:00")
    ann = log_in("ann")
    for day in [28, 29, 30] { report(ann, "01-{day}T17:00", "1.5") }
    _ = ask(ann, 72, "01-31T07:00")

    // With today left at 1.5 kWh, tomorrow's hours can go to 11.999, which is room for 75.493.
    expect ann.get("/plan").json_at("shortfall_kwh") == "0.000"
    expect ann.get("/limit").json_at("limit_kw") == "1.000"  // The most even split that will do.
  })
}

test "a deadline in mid-hour gets only its share of that hour" {
  with_server(() => {
    driver = household_at("01-05T01:00").driver
    _ = ask(driver, 5, "01-05T01:30")
    expect driver.get("/limit").json_at("limit_kw") == "7.898"
    plan = driver.get("/plan")
    expect plan.json_at("planned_kwh") == "3.949" and plan.json_at("shortfall_kwh") == "1.051"
  })
}

test "a need that gets nothing keeps need_id until it's due, while the limit climbs" {
  with_server(() => {
    Clients { owner, driver, charger, .. } = household_at("01-05T01:00")
    first = ask(driver, 5, "01-05T06:00").text_at("id")
    second = ask(with_key(owner, "driver"), 8, "01-05T07:00").text_at("id")
    for (clock, limit_kw, need_id) in [
      ("01:00", "2.500", first),
      ("05:00", "7.500", first),
      ("06:00", "5.899", second),
    ] {
      skip_to("01-05T{clock}")
      reply = charger.get("/limit")
      expect reply.json_at("limit_kw") == limit_kw and reply.text_at("need_id") == need_id
    }
  })
}

test "README.md's example gives the figures that it shows" {
  with_server(() => {
    Clients { driver, charger, meter, .. } = household_at("01-05T00:10")
    report(meter, "01-05T00:00", "0.8", 10m)
    _ = ask(driver, 60, "01-05T06:00")
    (limit, plan) = (charger.get("/limit"), driver.get("/plan"))
    expect limit.json_at("limit_kw") == "8.718" and limit.json_at("room_kwh") == "8.199"
    expect limit.text_at("valid_until") == "2027-01-05T00:00:00.000Z"
    expect plan.json_at("planned_kwh") == "46.760" and plan.json_at("shortfall_kwh") == "13.240"
    expect plan.json_at("higher_tiers.0.extra_nok") == "110.00"
    expect plan.json_at("higher_tiers.0.shortfall_kwh") == "0.000"
  })
}
