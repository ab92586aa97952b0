// Some chargers take a whole number of amperes, and no car charges on fewer than 6.
import server/scenarios { Reply, TestClient, kill, start }
import ./helpers {
  ask, ask_for_60_kwh, at, january_night, report, settings_json, sign_up, skip_to, skip_to_moment,
  sundays_of, valid_until, watts_drawn,
}
import ./ledger { Settings, WattsPerAmp }
import ./main
import ./units { Kilo }

with scenarios

fn with_server(scenario: fn()) { scenarios.run(main.main, scenario) }

// These are README.md's settings.
fn set_amps(owner: TestClient, watts_per_amp: Str?, charger_kw: Str = "11") -> Reply {
  owner.put(
    "/household",
    settings_json(margin_kwh: none, charger_kw: charger_kw, watts_per_amp: watts_per_amp),
  )
}

// Returns the owner of a household with 230 W an ampere, and no readings.
fn one_phase(local: Str = "01-05T01:00") -> TestClient {
  skip_to(local)
  owner = sign_up("ann")
  expect set_amps(owner, "230").status() == 200
  skip_to(local)  // Signing up takes time.
  owner
}

fn limits(client: TestClient) -> Text {
  limit = client.get("/limit")
  "{limit.json_at("limit_kw")} kW, {limit.json_at("limit_a")} A"
}

test "watts_per_amp is a whole number from 100 to 1,000, and outlasts a restart" {
  with_server(() => {
    ann = one_phase()
    for accepted in ["100", "1000", "230"] {
      expect set_amps(ann, accepted).json_at("watts_per_amp") == accepted
    }

    saved = ann.get("/household").body
    for refused in ["99", "1001", "230.5", "0", "-230", `"230"`, `""`, "true", "[230]"] {
      expect set_amps(ann, refused, charger_kw: "7").status() == 400
    }

    kill()
    start([])
    expect ann.get("/household").body == saved
    expect ann.get("/household").int_at("watts_per_amp") == 230
  })
}

test "null, or leaving it out, removes watts_per_amp" {
  with_server(() => {
    ann = one_phase()
    expect set_amps(ann, each(some("null"), none)).json_at("watts_per_amp") == "null"
    expect ann.get("/household").json_at("watts_per_amp") == "null"
    expect limits(ann) == "2.000 kW, null A"
  })
}

test "with no needs, the limit is rounded down, and is 0 under 6 A" {
  (watts_per_amp, amps) = each(("230", 8), ("250", 8), ("333", 6), ("334", 0), ("690", 0))
  with_server(() => {
    ann = one_phase()
    expect set_amps(ann, watts_per_amp).status() == 200
    expect limits(ann) == "2.000 kW, {amps} A"
    skip_to("01-05T12:00")
    expect limits(ann) == "0.000 kW, 0 A"
  })
}

test "a need that doesn't raise the limit doesn't round it up" {
  with_server(() => {
    ann = one_phase()
    expect ask(ann, 8, "01-05T06:00").status() == 201
    expect limits(ann) == "2.000 kW, 8 A"
  })
}

test "one that uses a peak that's already set does" {
  with_server(() => {
    ann = one_phase()
    report(ann, "01-05T00:00", "4.5")
    expect ask(ann, 15, "01-05T06:00").status() == 201
    expect limits(ann) == "3.000 kW, 14 A"
  })
}

test "a need that raises the limit rounds it up, to at least 6 A, and changes no other figure" {
  (watts_per_amp, amps) = each(("230", 14), ("250", 12), ("690", 6))
  with_server(() => {
    ann = one_phase()
    expect ask(ann, 15, "01-05T06:00").status() == 201
    expect set_amps(ann, watts_per_amp).status() == 200
    expect limits(ann) == "3.000 kW, {amps} A"
    expect ann.get("/limit").json_at("room_kwh") == "8.999"
    expect ann.get("/plan").json_at("planned_kwh") == "15.000"
  })
}

test "so does a booking" {
  with_server(() => {
    ann = one_phase("01-09T17:00")
    expect sundays_of(ann, 20).status() == 201
    expect limits(ann) == "0.286 kW, 6 A"
  })
}

test "it isn't rounded up past charger_kw" {
  (charger_kw, watts_per_amp, amps) =
    each(("3.600", "230", 15), ("3.600", "690", 0), ("3.680", "230", 16))
  with_server(() => {
    ann = one_phase()
    expect set_amps(ann, watts_per_amp, charger_kw).status() == 200
    expect ask(ann, 30, "01-05T06:00").status() == 201
    expect limits(ann) == "{charger_kw} kW, {amps} A"
  })
}

// The hour has room for 4.199 kW beside the house, and 18 A or 6 A comes to 4.14.
test "nor into the margin" {
  (watts_per_amp, down, up) = each(("230", 17, 18), ("690", 0, 6))
  with_server(() => {
    ann = january_night()
    expect ask(ann, 20, "01-10T06:00").status() == 201
    for (margin, amps) in [("0.1", down), ("0.06", down), ("0.059", up)] {
      settings = settings_json(margin_kwh: margin, watts_per_amp: watts_per_amp)
      expect ann.put("/household", settings).status() == 200
      expect limits(ann) == "4.000 kW, {amps} A"
    }
  })
}

test "nor past the tier, late in an hour that's nearly full" {
  with_server(() => {
    ann = january_night()
    expect set_amps(ann, "230").status() == 200
    ask_for_60_kwh(ann)
    skip_to("01-10T01:30")
    report(ann, "01-10T01:00", "4.099", 30m)
    expect limits(ann) == "1.000 kW, 0 A"
  })
}

test "nor into the room that's kept for bookings to come" {
  (watts_per_amp, kept, unkept) = each(("230", 17, 18), ("690", 0, 6))
  with_server(() => {
    ann = one_phase()
    expect set_amps(ann, watts_per_amp).status() == 200
    routine = sundays_of(ann, 60).text_at("id")  // That makes the level 4.966.
    expect ask(ann, 20, "01-05T06:00").status() == 201
    expect limits(ann) == "3.967 kW, {kept} A"

    expect ann.delete("/routines/{routine}").status() == 204
    expect limits(ann) == "4.000 kW, {unkept} A"
  })
}

test "a charger that waits for the meter gets no amperes either" {
  with_server(() => {
    ann = one_phase()
    expect ask(ann, 15, "01-05T06:00").status() == 201
    expect ann.put("/months/2027-01/agreement", `{"tier":3}`).status() == 200
    skip_to("01-05T01:20")
    expect ann.delete("/months/2027-01/agreement").status() == 204
    expect limits(ann) == "0.000 kW, 0 A"
  })
}

test "a new watts_per_amp in mid-hour starts no wait, and changes nothing but limit_a" {
  with_server(() => {
    ann = one_phase()
    expect ask(ann, 15, "01-05T06:00").status() == 201
    expect sundays_of(ann, 20).status() == 201
    expect ann.put("/months/2027-01/agreement", `{"tier":3}`).status() == 200
    skip_to("01-05T01:20")
    (limit, plan) = (ann.get("/limit"), ann.get("/plan"))
    for (watts_per_amp, amps) in [("690", "6"), ("null", "null"), ("100", "33")] {
      expect set_amps(ann, watts_per_amp).status() == 200
      skip_to("01-05T01:20")
      expect ann.get("/limit").body == limit.body.replace(`"limit_a":14`, "\"limit_a\":{amps}")
      expect ann.get("/plan").body == plan.body
    }
  })
}

// The charger draws its 6 A, or the 0 that rounding down would give. NOTES.md asks the owner which.
test "rounding up before midnight can take room from the hours after it" {
  (hour_kwh, charged_kwh, short_kwh) = each(("5.14", "4.14", "9.306"), ("1", "0", "0.606"))
  with_server(() => {
    ann = one_phase("01-05T23:00")
    expect set_amps(ann, "690").status() == 200
    expect ask(ann, 48, "01-06T06:00").status() == 201
    expect limits(ann) == "2.200 kW, 6 A"
    expect ann.get("/plan").json_at("shortfall_kwh") == "0.000"

    skip_to("01-06T00:00")
    report(ann, "01-05T23:00", hour_kwh)
    need = ann.get("/limit").text_at("need_id")
    expect ann.put("/needs/{need}/delivered", "\{\"kwh\":{charged_kwh}}").status() == 200
    expect ann.get("/plan").json_at("shortfall_kwh") == short_kwh
  })
}

type Second = Int where 0 <= it < 3_600

// With no need, or one that takes all the room, `limit_kw` stays the same from a reading on.
test "from a reading to the hour's end, limit_a comes to the same energy as limit_kw" (
  drawn: Settings,
  per_amp: WattsPerAmp,
  read_at: Second,
) {
  set_time_limit(120s)
  (settings, is_needed) = (Settings { ..drawn, watts_per_amp: per_amp }, each(false, true))
  with_server(() => {
    var now = at("01-05T01:00") + 1s * read_at, joules = 0
    skip_to_moment(now)
    ann = sign_up("ann")
    expect ann.put("/household", settings.json()).status() == 200
    report(ann, "01-05T01:00", "{Kilo.units(settings.house * read_at / 3_600)}", 1s * read_at)
    if is_needed { expect ask(ann, 1_000, "01-05T02:00").status() == 201 }

    skip_to_moment(now)
    watts = watts_drawn(ann.get("/limit"), none)
    while now < at("01-05T02:00") {
      skip_to_moment(now)
      limit = ann.get("/limit")
      expect now < valid_until(limit) <= at("01-05T02:00")
      expect watts_drawn(limit, per_amp) <= settings.charger_kw * 1_000
      joules += watts_drawn(limit, per_amp) * (valid_until(limit) - now).seconds()
      now = valid_until(limit)
    }

    // It's short by less than a second of 6 A, unless the charger is too small for that.
    unused = watts * (3_600 - read_at) - joules
    expect unused >= 0
    expect unused < 6 * per_amp or max(watts + per_amp, 6 * per_amp) > settings.charger_kw * 1_000
  })
}
