// Nobody knows what the charger has drawn since the last reading, so after the owner lowers an
// hour's room, it has to wait for the meter.
import server/scenarios { TestClient }
import ./helpers { ask_for_60_kwh, january_night, skip_to }
import ./main

with scenarios

fn with_server(scenario: fn()) { scenarios.run(main.main, scenario) }

const agreement = "/months/2027-01/agreement"

fn limit_kw(client: TestClient) -> Text { client.get("/limit").json_at("limit_kw") }

// It's 01:00, and the owner agreed to tier 3 half an hour ago.
fn charging_in_tier_3() -> TestClient {
  ann = january_night()
  ask_for_60_kwh(ann)
  skip_to("01-10T00:30")
  expect ann.put(agreement, `{"tier":3}`).status() == 200
  skip_to("01-10T01:00")
  expect limit_kw(ann) == "11.000"
  ann
}

test "withdrawing an agreement in mid-hour stops the charger, in the limit and the plan" {
  with_server(() => {
    ann = charging_in_tier_3()
    skip_to("01-10T01:20")
    expect ann.delete(agreement).status() == 204

    limit = ann.get("/limit")
    expect limit.json_at("limit_kw") == "0.000" and limit.json_at("limit_kwh") == "0.000"
    expect limit.json_at("room_kwh") == "5.199"
    plan = ann.get("/plan")
    expect plan.json_at("hours.0.charge_kwh") == "0.000" and plan.json_at("planned_kwh") == "16.396"
    for tier in 0..2 {
      expect plan.json_at("higher_tiers.{tier}.planned_kwh") == "44.000"
    }
  })
}
