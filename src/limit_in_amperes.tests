// Some chargers take a whole number of amperes, and no car charges on fewer than 6.
import server/scenarios { Reply, TestClient, kill, start }
import ./helpers {
  ask, ask_for_60_kwh, at, household_at, january_night, report, set_up, settings_json, skip_to,
  skip_to_moment, sundays_of, valid_until, watts_drawn, with_server,
}
import ./ledger { Settings, WattsPerAmp }
import ./units { Kilo }

with scenarios

fn set_amps(owner: TestClient, watts_per_amp: Str?, charger_kw: Str = "11") -> Reply {
  owner.put("/household", settings_json(charger_kw: charger_kw, watts_per_amp: watts_per_amp))
}

const one_phase = settings_json(watts_per_amp: "230")

fn limits(client: TestClient) -> Text {
  limit = client.get("/limit")
  until = (valid_until(limit) + 1h).seconds() % 86_400  // Norway is an hour ahead in winter.
  clock = [until / 3_600, until / 60 % 60, until % 60].map(part => part.zero_pad(2)).join(":")
  "{limit.json_at("limit_kw")} kW, {limit.json_at("limit_a")} A until {clock}"
}

fn wait_for_the_next_step(client: TestClient) { skip_to_moment(valid_until(client.get("/limit"))) }

test "watts_per_amp is a whole number from 100 to 1,000, and outlasts a restart" {
  with_server(() => {
    ann = household_at("01-05T01:00", one_phase).owner
    for accepted in ["100", "1000", "230"] {
      expect set_amps(ann, accepted).json_at("watts_per_amp") == accepted
    }

    saved = ann.get("/household").body
    for refused in ["99", "1001", "230.5", "0", "-230", `"230"`, `""`, "true", "[230]"] {
      expect set_amps(ann, refused, charger_kw: "7").status() == 400
    }

    kill()
    start([])
    expect ann.get("/household").body == saved
    expect ann.get("/household").int_at("watts_per_amp") == 230
  })
}

test "null, or leaving it out, removes watts_per_amp" {
  with_server(() => {
    ann = household_at("01-05T01:00", one_phase).owner
    expect set_amps(ann, each(some("null"), none)).json_at("watts_per_amp") == "null"
    expect ann.get("/household").json_at("watts_per_amp") == "null"
    expect limits(ann) == "2.000 kW, null A until 02:00:00"
  })
}

test "the lower step is the limit rounded down, or 0 under 6 A, whether or not there's a need" {
  (watts_per_amp, lower) = each(
    ("230", "8 A until 01:18:16"),
    ("250", "8 A until 02:00:00"),
    ("333", "6 A until 01:59:39"),
    ("334", "0 A until 01:00:08"),
    ("690", "0 A until 01:31:01"),
  )
  with_server(() => {
    ann = household_at("01-05T01:00", one_phase).owner
    expect set_amps(ann, watts_per_amp).status() == 200
    if each(false, true) { expect ask(ann, 2, "01-05T06:00").status() == 201 }
    expect limits(ann) == "2.000 kW, {lower}"
    expect ann.get("/limit").json_at("limit_kwh") == "2.000"
    skip_to("01-05T12:00")
    expect limits(ann) == "0.000 kW, 0 A until 13:00:00"
  })
}

test "the higher step is one more, and at least 6, and lasts until the hour ends" {
  (watts_per_amp, lower, higher) = each(("230", 8, 9), ("690", 0, 6))
  with_server(() => {
    ann = household_at("01-05T01:00", one_phase).owner
    expect set_amps(ann, watts_per_amp).status() == 200
    expect ask(ann, 2, "01-05T06:00").status() == 201
    skip_to_moment(valid_until(ann.get("/limit")) - 1s)
    expect ann.get("/limit").int_at("limit_a") == lower
    wait_for_the_next_step(ann)
    expect limits(ann) == "2.000 kW, {higher} A until 02:00:00"
  })
}

test "the steps are reckoned from the hour's reading" {
  with_server(() => {
    ann = household_at("01-05T01:30", one_phase).owner
    expect set_amps(ann, "690").status() == 200
    expect ask(ann, 2, "01-05T06:00").status() == 201
    report(ann, "01-05T01:00", "0.5", 30m)
    expect limits(ann) == "4.000 kW, 0 A until 01:31:01"
  })
}

test "a limit that a need raises has two steps in amperes" {
  (watts_per_amp, lower) = each(
    ("230", "13 A until 01:57:24"),
    ("250", "12 A until 02:00:00"),
    ("690", "0 A until 01:16:32"),
  )
  with_server(() => {
    ann = household_at("01-05T01:00", one_phase).owner
    if each(false, true) { report(ann, "01-05T00:00", "4.5") }
    expect ask(ann, 15, "01-05T06:00").status() == 201
    expect set_amps(ann, watts_per_amp).status() == 200
    expect limits(ann) == "3.000 kW, {lower}"
    expect ann.get("/limit").json_at("room_kwh") == "8.999"
    expect ann.get("/plan").json_at("planned_kwh") == "15.000"
  })
}

test "a limit that a booking raises has two steps in amperes" {
  with_server(() => {
    ann = household_at("01-09T17:00", one_phase).owner
    expect sundays_of(ann, 20).status() == 201
    expect limits(ann) == "0.286 kW, 0 A until 17:47:34"
  })
}

test "there's no higher step past charger_kw" {
  (charger_kw, watts_per_amp, amps) =
    each(("3.600", "230", 15), ("3.600", "690", 0), ("3.680", "230", 16))
  with_server(() => {
    ann = household_at("01-05T01:00", one_phase).owner
    expect set_amps(ann, watts_per_amp, charger_kw).status() == 200
    expect ask(ann, 30, "01-05T06:00").status() == 201
    expect limits(ann) == "{charger_kw} kW, {amps} A until 02:00:00"
  })
}

// The hour has room for 4.099 kWh beside the house and the margin.
test "the higher step stays out of the margin, however far behind the car is" {
  (watts_per_amp, lower, higher) =
    each(("230", "17 A until 01:10:42", 18), ("690", "0 A until 01:00:36", 6))
  with_server(() => {
    ann = january_night()
    expect set_amps(ann, watts_per_amp).status() == 200
    ask_for_60_kwh(ann)
    expect limits(ann) == "4.099 kW, {lower}"
    wait_for_the_next_step(ann)
    expect limits(ann) == "4.099 kW, {higher} A until 02:00:00"
  })
}

test "the higher step stays inside the tier, late in an hour that's nearly full" {
  with_server(() => {
    ann = january_night()
    expect set_amps(ann, "230").status() == 200
    ask_for_60_kwh(ann)
    skip_to("01-10T01:30")
    report(ann, "01-10T01:00", "4.099", 30m)
    expect limits(ann) == "1.000 kW, 0 A until 01:38:16"
  })
}

test "the higher step stays out of the room that's kept for bookings to come" {
  with_server(() => {
    ann = household_at("01-05T01:00", one_phase).owner
    routine = sundays_of(ann, 60).text_at("id")  // That makes the level 4.966.
    expect ask(ann, 20, "01-05T06:00").status() == 201
    expect limits(ann) == "3.967 kW, 17 A until 01:45:08"

    expect ann.delete("/routines/{routine}").status() == 204
    expect limits(ann) == "4.000 kW, 17 A until 01:36:32"
  })
}

test "a charger that waits for the meter gets no amperes either" {
  with_server(() => {
    ann = household_at("01-05T01:00", one_phase).owner
    expect ask(ann, 15, "01-05T06:00").status() == 201
    expect ann.put("/months/2027-01/agreement", `{"tier":3}`).status() == 200
    skip_to("01-05T01:20")
    expect ann.delete("/months/2027-01/agreement").status() == 204
    expect limits(ann) == "0.000 kW, 0 A until 02:00:00"
  })
}

test "a new watts_per_amp in mid-hour starts no wait, and changes only limit_a and valid_until" {
  with_server(() => {
    ann = household_at("01-05T01:00", one_phase).owner
    expect ask(ann, 15, "01-05T06:00").status() == 201
    expect sundays_of(ann, 20).status() == 201
    expect ann.put("/months/2027-01/agreement", `{"tier":3}`).status() == 200
    skip_to("01-05T01:20")
    (limit, plan) = (ann.get("/limit"), ann.get("/plan"))
    for (watts_per_amp, amps) in [("690", "6"), ("null", "null"), ("100", "32")] {
      expect set_amps(ann, watts_per_amp).status() == 200
      skip_to("01-05T01:20")
      changed = ann.get("/limit")
      expect changed.body == limit.body
        .replace(`"limit_a":14`, "\"limit_a\":{amps}")
        .replace(limit.text_at("valid_until"), changed.text_at("valid_until"))
      expect ann.get("/plan").body == plan.body
    }
  })
}

// The planner doesn't raise an hour for less than a watt-hour, and 3 W for two minutes is less.
test "in a short need's last hour, limit_kw can dip and put off the higher step" {
  with_server(() => {
    ann = january_night()
    expect ann.put("/household", settings_json(margin_kwh: "0.096", watts_per_amp: "100")).status()
      == 200
    expect ask(ann, 60, "01-10T02:00").status() == 201
    skip_to("01-10T01:00")
    expect limits(ann) == "4.103 kW, 41 A until 01:58:12"
    wait_for_the_next_step(ann)
    expect limits(ann) == "4.100 kW, 41 A until 02:00:00"
  })
}

type Second = Int where 0 <= it < 3_600

// With no need, or one that takes all of several hours, `limit_kw` stays the same from a reading
// on.
test "from a reading to the hour's end, limit_a comes to the same energy as limit_kw" (
  drawn: Settings,
  per_amp: WattsPerAmp,
  read_at: Second,
) {
  set_time_limit(120s)
  (settings, is_needed) = (Settings { ..drawn, watts_per_amp: per_amp }, each(false, true))
  with_server(() => {
    var now = at("01-05T01:00") + 1s * read_at, joules = 0
    skip_to_moment(now)
    ann = set_up("ann", settings.json())
    report(ann, "01-05T01:00", "{Kilo.units(settings.house * read_at / 3_600)}", 1s * read_at)
    if is_needed { expect ask(ann, 1_000, "01-05T06:00").status() == 201 }

    skip_to_moment(now)
    watts = watts_drawn(ann.get("/limit"), none)
    while now < at("01-05T02:00") {
      skip_to_moment(now)
      limit = ann.get("/limit")
      expect watts_drawn(limit, none) == watts
      expect now < valid_until(limit) <= at("01-05T02:00")
      expect watts_drawn(limit, per_amp) <= settings.charger_kw * 1_000
      joules += watts_drawn(limit, per_amp) * (valid_until(limit) - now).seconds()
      now = valid_until(limit)
    }

    // It's short by less than a second of 6 A, unless the charger is too small for that.
    unused = watts * (3_600 - read_at) - joules
    expect unused >= 0
    expect unused < 6 * per_amp or max(watts + per_amp, 6 * per_amp) > settings.charger_kw * 1_000
  })
}
