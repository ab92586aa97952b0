// Tests that cover every route. Like all scenes, they run the real server on a simulated network,
// disk and clock.
import json
import server/access_test { Customer }
import server/request_search
import server/scenarios { anonymous }
import server/two_worlds
import ./helpers {
  add_routine, ask, at, holder_of, issue_key, log_in, reading_json, report, set_up, settings_json,
  sign_up, usual_tiers, with_key, with_server,
}

with scenarios

// The next two tests find each route by themselves. If they can't make a request work, send that
// route one here.
fn set_up_customer(name: Str) -> Customer {
  // Settings have no text, so it takes a fee of its own to tell one customer's from another's.
  (owner, spare) = (sign_up(name), log_in(name))
  fee = 987_650 + (access_test.names.find(name) else panic("that's one of the names"))
  tiers = usual_tiers.replace("410", "{fee}.43")
  _ = owner.put("/household", settings_json(tiers: tiers, margin_kwh: "0", watts_per_amp: "230"))
  driver = holder_of(issue_key(owner, "{name} driver", "driver"))
  meter = holder_of(issue_key(owner, "{name} meter", "meter"))
  charger = holder_of(issue_key(owner, "{name} charger", "charger"))
  spare_key = issue_key(owner, "{name} lodger", "driver")
  with_password =
    json.object().put("label", name).put("role", "meter").put("password", "{name} password")
  _ = owner.post("/keys", with_password.finish())

  report(meter, "03-01T08:00", "4")
  _ = owner.post("/corrections", reading_json("03-01T07:00", "3"))
  _ = owner.put("/months/2027-03/agreement", `{"tier":3}`)
  _ = owner.get("/months/2027-03")
  _ = owner.get("/months/2027-03/bookings")
  need = ask(driver, 60, "03-02T07:00", "{name} car").text_at("id")
  _ = add_routine(driver, 40, ["tue"], "17:00", "07:00", "{name} van")
  booking = driver.get("/needs").text_at("needs.1.id")
  for id in [need, booking] { _ = charger.put("/needs/{id}/delivered", `{"kwh":2}`) }

  Customer {
    people: [owner, driver, meter, charger],
    leavers: [
      (spare, spare.new_request("POST", "/logout", "")),
      (holder_of(spare_key), owner.new_request("DELETE", "/keys/{spare_key.text_at("id")}", "")),
    ],
    refused: [
      (driver, "POST PUT DELETE /* except /needs /needs/:id /routines /routines/:id /join /login"),
      (meter, "/* except /readings /healthz /join /login"),
      (charger, "/* except /limit /needs /needs/:id/delivered /healthz /join /login"),
      (charger, "POST /needs"),
    ],
  }
}

test "each route keeps households apart" {
  set_time_limit(5m)
  access_test.run(with_server, set_up_customer)
}

test "no sequence of requests breaks a rule" (seed: request_search.Seed) {
  request_search.run(with_server, seed, set_up_customer)
}

// The access test knows a leak by a name. This compares every byte, so it sees numbers too.
test "nothing that a household saves makes a difference to anyone outside it" {
  set_time_limit(5m)
  two_worlds.run(with_server, worlds => {
    (ann, bo) = (sign_up("ann"), set_up("bo"))
    keys = ["driver", "meter", "charger"].map(role => with_key(bo, role))
    _ = worlds.secretly(owner: ann, outsiders: [bo, sign_up("cy"), anonymous()] + keys, () => {
      expect ann.put("/household", settings_json(1, usual_peak_kw: 4)).status() == 200
      report(with_key(ann, "meter"), "03-01T08:00", "7")
      expect ann.put("/months/2027-03/agreement", `{"tier":3}`).status() == 200
      expect add_routine(ann, 45, ["tue"], "17:00", "07:00", "Leaf").status() == 201
      ask(ann, 30, "03-02T07:00", "Leaf")
    })

    report(bo, "03-01T08:00", "2")
    _ = ask(bo, 60, "03-02T07:00")
    worlds.also_get(["/months/2027-03", "/months/2027-03/bookings"])
  })
}
