// No meter is exact, so the charger leaves some of each hour's room unused.
import server/scenarios
import ./helpers {
  ask, ask_for_60_kwh, january_night, log_in, report, settings_json, skip_to, units_at, with_server,
}
import ./units { Kilo }

with scenarios

test "a meter that rounds to two decimals costs no tier" {
  with_server(() => {
    ann = january_night()
    ask_for_60_kwh(ann)
    used = units_at(ann.get("/limit"), "limit_kwh") + 1_000

    skip_to("01-10T02:00")
    report(ann, "01-10T01:00", "{Kilo.units(used.round_up(10))}")
    month = ann.get("/months/2027-01")
    expect month.int_at("tier_so_far") == 2 and month.json_at("average_kw") == "4.966"
  })
}

test "the limit and the plan leave 0.1 kWh of each hour, unless the owner says otherwise" {
  with_server(() => {
    ann = january_night()
    ask_for_60_kwh(ann)
    expect ann.get("/household").json_at("margin_kwh") == "0.100"
    limit = ann.get("/limit")
    expect limit.json_at("limit_kw") == "4.099" and limit.json_at("room_kwh") == "5.199"
    plan = ann.get("/plan")
    expect plan.json_at("planned_kwh") == "20.495" and plan.json_at("shortfall_kwh") == "39.505"
  })
}

test "the margin lowers the limit, and leaves room_kwh as it is" {
  (margin, limit_kw) = each(("0.000", "4.199"), ("0.500", "3.699"), ("2.000", "2.199"))
  with_server(() => {
    ann = january_night()
    ask_for_60_kwh(ann)
    expect ann.put("/household", settings_json(margin_kwh: margin)).status() == 200
    expect ann.put("/household", settings_json(margin_kwh: each("-0.001", "2.001"))).status() == 400
    expect ann.get("/household").json_at("margin_kwh") == margin
    limit = ann.get("/limit")
    expect limit.json_at("limit_kw") == limit_kw and limit.json_at("room_kwh") == "5.199"
  })
}

test "an hour that stays clear of the margin anyway isn't lowered" {
  with_server(() => {
    expect january_night().get("/limit").json_at("limit_kw") == "2.000"
  })
}

test "the margin also comes out of a peak that's already set" {
  with_server(() => {
    ann = january_night(["5", "5", "4.999"])
    ask_for_60_kwh(ann)
    limit = ann.get("/limit")
    expect limit.json_at("room_kwh") == "4.999" and limit.json_at("limit_kw") == "3.899"
  })
}

test "the top tier has no margin" {
  with_server(() => {
    ann = january_night()
    ask_for_60_kwh(ann)
    expect ann.put("/household", settings_json(target_tier: 4)).status() == 200
    expect ann.get("/limit").json_at("limit_kw") == "11.000"
  })
}

test "a higher tier leaves the margin too" {
  with_server(() => {
    ann = january_night(["1", "1"])
    settings = settings_json(target_tier: 1, usual_peak_kw: 1, margin_kwh: "2")
    expect ann.put("/household", settings).status() == 200
    ask_for_60_kwh(ann)
    plan = ann.get("/plan")
    expect plan.json_at("planned_kwh") == "4.995"
    expect plan.json_at("higher_tiers.0.room_kwh") == "12.999"
    expect plan.json_at("higher_tiers.0.planned_kwh") == "49.995"
  })
}

test "a new margin withdraws no agreement" {
  with_server(() => {
    ann = january_night()
    _ = ann.put("/months/2027-01/agreement", `{"tier":3}`)
    expect ann.put("/household", settings_json(margin_kwh: "0.5")).status() == 200
    expect ann.get("/months/2027-01").json_at("agreed_tier") == "3"
  })
}

test "what the margin takes from under the usual peak is made up where there's room" {
  with_server(() => {
    _ = january_night(["6", "5.95"])  // That leaves 3.049 kWh.
    skip_to("01-31T22:00")
    ann = log_in("ann")
    _ = ask(ann, 16, "02-01T06:00")
    plan = ann.get("/plan")
    expect plan.json_at("hours.0.charge_kwh") == "1.949"
    expect plan.json_at("hours.2.charge_kwh") == "2.017"
      and plan.json_at("shortfall_kwh") == "0.000"
  })
}
