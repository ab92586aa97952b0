// Some chargers take a whole number of amperes, and no car charges on fewer than 6.
import server/scenarios { Reply, TestClient, kill, start }
import ./helpers { ask, report, settings_json, sign_up, skip_to }
import ./main

with scenarios

fn with_server(scenario: fn()) { scenarios.run(main.main, scenario) }

// These are README.md's settings.
fn set_amps(owner: TestClient, watts_per_amp: Str?, charger_kw: Str = "11") -> Reply {
  owner.put(
    "/household",
    settings_json(margin_kwh: none, charger_kw: charger_kw, watts_per_amp: watts_per_amp),
  )
}

// Returns the owner of a household with 230 W an ampere, and no readings.
fn one_phase(local: Str = "01-05T01:00") -> TestClient {
  skip_to(local)
  owner = sign_up("ann")
  expect set_amps(owner, "230").status() == 200
  skip_to(local)  // Signing up takes time.
  owner
}

fn limits(client: TestClient) -> Text {
  limit = client.get("/limit")
  "{limit.json_at("limit_kw")} kW, {limit.json_at("limit_a")} A"
}

test "watts_per_amp is a whole number from 100 to 1,000, and outlasts a restart" {
  with_server(() => {
    ann = one_phase()
    for accepted in ["100", "1000", "230"] {
      expect set_amps(ann, accepted).json_at("watts_per_amp") == accepted
    }

    saved = ann.get("/household").body
    for refused in ["99", "1001", "230.5", "0", "-230", `"230"`, `""`, "true", "[230]"] {
      expect set_amps(ann, refused, charger_kw: "7").status() == 400
    }

    kill()
    start([])
    expect ann.get("/household").body == saved
    expect ann.get("/household").int_at("watts_per_amp") == 230
  })
}

test "null, or leaving it out, removes watts_per_amp" {
  with_server(() => {
    ann = one_phase()
    expect set_amps(ann, each(some("null"), none)).json_at("watts_per_amp") == "null"
    expect ann.get("/household").json_at("watts_per_amp") == "null"
    expect limits(ann) == "2.000 kW, null A"
  })
}

test "with no needs, the limit is rounded down, and is 0 under 6 A" {
  (watts_per_amp, amps) = each(("230", 8), ("250", 8), ("333", 6), ("334", 0), ("690", 0))
  with_server(() => {
    ann = one_phase()
    expect set_amps(ann, watts_per_amp).status() == 200
    expect limits(ann) == "2.000 kW, {amps} A"
    skip_to("01-05T12:00")
    expect limits(ann) == "0.000 kW, 0 A"
  })
}

test "a need that doesn't raise the limit doesn't round it up" {
  with_server(() => {
    ann = one_phase()
    expect ask(ann, 8, "01-05T06:00").status() == 201
    expect limits(ann) == "2.000 kW, 8 A"
  })
}

test "nor does a peak that's already set, though it's above the usual one" {
  with_server(() => {
    ann = one_phase()
    report(ann, "01-05T00:00", "4.5")
    expect ask(ann, 15, "01-05T06:00").status() == 201
    expect limits(ann) == "3.500 kW, 15 A"
  })
}
