// Nobody knows what the charger has drawn since the last reading, so after the owner lowers an
// hour's room, it has to wait for the meter.
import tasks
import server/scenarios { TestClient, kill, start }
import ./helpers {
  ask_for_60_kwh, january_night, reading_json, report, report_all, settings_json, sign_up, skip_to,
  with_key, with_server,
}

with scenarios

const agreement = "/months/2027-01/agreement"

fn limit_kw(client: TestClient) -> Text { client.get("/limit").json_at("limit_kw") }

// It's 01:00, and the owner agreed to tier 3 half an hour ago.
fn charging_in_tier_3() -> TestClient {
  ann = january_night()
  ask_for_60_kwh(ann)
  skip_to("01-10T00:30")
  expect ann.put(agreement, `{"tier":3}`).status() == 200
  skip_to("01-10T01:00")
  expect limit_kw(ann) == "11.000"
  ann
}

fn withdrawn_at(time: Str) -> TestClient {
  ann = charging_in_tier_3()
  skip_to("01-10T{time}")
  expect ann.delete(agreement).status() == 204
  ann
}

test "withdrawing an agreement in mid-hour stops the charger, in the limit and the plan" {
  with_server(() => {
    ann = withdrawn_at("01:20")
    limit = ann.get("/limit")
    expect limit.json_at("limit_kw") == "0.000" and limit.json_at("limit_kwh") == "0.000"
    expect limit.json_at("room_kwh") == "5.199"
    plan = ann.get("/plan")
    expect plan.json_at("hours.0.charge_kwh") == "0.000" and plan.json_at("planned_kwh") == "16.396"
    for tier in 0..2 {
      expect plan.json_at("higher_tiers.{tier}.planned_kwh") == "44.000"
    }
  })
}

test "the wait outlasts a restart, and ends with a reading that covers the change" {
  with_server(() => {
    ann = withdrawn_at("01:20")
    kill()
    start([])
    expect limit_kw(ann) == "0.000"
    report(ann, "01-10T01:00", "2", 10m)
    expect limit_kw(ann) == "0.000"
    report(ann, "01-10T01:00", "3.997", 20m - 1s)
    expect limit_kw(ann) == "0.000"
    report(ann, "01-10T01:00", "4", 20m)
    expect limit_kw(ann) == "0.648"
  })
}

test "with no reading, the wait ends with the hour" {
  with_server(() => {
    ann = withdrawn_at("01:20")
    skip_to("01-10T01:59")
    expect limit_kw(ann) == "0.000"
    skip_to("01-10T02:00")
    expect limit_kw(ann) == "4.099"
  })
}

test "a change as the hour begins leaves nothing to wait for" {
  with_server(() => { expect limit_kw(withdrawn_at("01:00")) == "4.099" })
}

test "raising the tier again doesn't end the wait, and lowering it again extends it" {
  with_server(() => {
    ann = withdrawn_at("01:20")
    expect ann.put("/household", settings_json(target_tier: 4)).status() == 200
    expect limit_kw(ann) == "0.000"

    skip_to("01-10T01:30")
    expect ann.put("/household", settings_json(target_tier: 3)).status() == 200
    report(ann, "01-10T01:00", "4", 20m)
    expect limit_kw(ann) == "0.000"
    report(ann, "01-10T01:00", "4.2", 30m)
    expect limit_kw(ann) == "11.000"
  })
}

test "a change that doesn't lower this hour's room starts no wait" {
  with_server(() => {
    ann = january_night()
    ask_for_60_kwh(ann)
    skip_to("01-10T01:20")
    expect ann.put("/household", settings_json()).status() == 200
    expect limit_kw(ann) == "4.099"
    expect ann.put("/household", settings_json(margin_kwh: "0.5")).status() == 200
    expect limit_kw(ann) == "3.699"
    expect ann.put(agreement, `{"tier":3}`).status() == 200
    expect limit_kw(ann) == "11.000"
  })
}

test "a correction that lowers the room starts a wait, and the owner's reading doesn't" {
  with_server(() => {
    ann = january_night()
    ask_for_60_kwh(ann)
    skip_to("01-10T01:20")
    report(ann, "01-02T17:00", "5")
    expect limit_kw(ann) == "3.999"
    expect ann.post("/corrections", reading_json("01-02T17:00", "5.1")).status() == 204
    expect limit_kw(ann) == "0.000"
  })
}

test "an owner can correct and withdraw before setting up, and setting up starts no wait" {
  with_server(() => {
    skip_to("01-10T01:20")
    ann = sign_up("ann")
    expect ann.post("/corrections", reading_json("01-02T17:00", "1")).status() == 204
    expect ann.delete(agreement).status() == 204
    expect ann.put("/household", settings_json()).status() == 200
    expect limit_kw(ann) == "2.000"
  })
}

test "whatever fails, a withdrawal that races the meter and the charger is never without its wait" {
  with_server(() => {
    ann = charging_in_tier_3()
    (meter, charger) = (with_key(ann, "meter"), with_key(ann, "charger"))
    skip_to("01-10T01:20")
    replies = simulate(() => tasks.map_index(3, i => match i {
      0 => ann.delete(agreement)
      1 => report_all(meter, [reading_json("01-10T01:00", "2", 10m)])
      else => charger.get("/limit")
    }))

    skip_to("01-10T01:59")
    last = charger.get("/limit")
    if replies[0].end is :status(204) { expect last.int_at("tier_in_force") == 2 }
    for limit in [replies[2], last] {
      if limit.end is :status(200) {
        expect (limit.json_at("limit_kw") == "0.000") == (limit.int_at("tier_in_force") == 2)
      }
    }
  })
}
