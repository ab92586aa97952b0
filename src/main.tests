// These tests run the real server on a simulated network, disk and clock.
import json
import tasks
import time
import server/access_test { Customer }
import server/request_search
import server/scenarios { anonymous, checkpoint, day, kill, start, stored_rows, wait }
import server/two_worlds
import ./helpers {
  add_routine, ask, at, holder_of, issue_key, log_in, reading_json, report, report_all, set_up,
  settings_json, sign_up, usual_tiers, with_key, with_server,
}
import ./units { Kilo }

with scenarios

test "the owner's settings outlast a crash" {
  with_server(() => {
    ann = sign_up("ann")
    expect ann.get("/household").text_at("error") == "not_set_up"
    expect ann.put("/household", settings_json(target_tier: 3)).status() == 200

    kill()
    start([])
    expect ann.get("/household").int_at("target_tier") == 3
    expect ann.get("/household").json_at("tiers.2") == `{"from_kw":5.000,"monthly_nok":300.00}`
  })
}

test "an owner and a driver see their own household's settings, and no other's" {
  with_server(() => {
    owners = [sign_up("ann"), sign_up("bo"), sign_up("cy")]
    saved = List.filled_by(3, i => owners[i].put("/household", settings_json(i + 1, Kilo(i))))
    for i, owner in owners {
      expect saved[i].int_at("target_tier") == i + 1
      for reader in [owner, with_key(owner, "driver")] {
        expect reader.get("/household").body == saved[i].body
      }
    }
  })
}

test "tiers that make no sense are refused, and so is a target that isn't one of them" {
  with_server(() => {
    ann = sign_up("ann")
    expect ann.put("/household", settings_json(target_tier: 5)).text_at("error") == "no_such_tier"
    for tiers in [
      `[]`,
      `[{"from_kw":2,"monthly_nok":100}]`,
      `[{"from_kw":0,"monthly_nok":100},{"from_kw":0,"monthly_nok":200}]`,
      `[{"from_kw":0,"monthly_nok":200},{"from_kw":2,"monthly_nok":100}]`,
    ] {
      expect ann.put("/household", settings_json(1, tiers: tiers)).text_at("field") == "tiers"
    }
  })
}

test "a repeated or late reading is ignored, even after a crash" {
  with_server(() => {
    ann = set_up("ann")
    report(ann, "03-01T08:00", "2.5", 30m)
    kill()
    start([])
    readings = [
      reading_json("03-01T08:00", "2.5", 30m),
      reading_json("03-01T08:00", "1", 10m),
      reading_json("03-01T08:00", "3"),
    ]
    expect report_all(ann, readings).body == `{"recorded":1,"ignored":2}`
  })
}

test "if one reading is refused, none of those sent with it is saved" {
  with_server(() => {
    ann = set_up("ann")
    good = reading_json("03-01T08:00", "2")
    expect report_all(ann, [good, reading_json("03-01T10:00", "2")]).text_at("error")
      == "in_the_future"
    expect report_all(ann, [good, reading_json("03-01T07:00", "-1")]).status() == 400
    expect report_all(ann, [good]).int_at("recorded") == 1
  })
}

test "only a day's highest hour counts, and days and months are Norway's" {
  with_server(() => {
    ann = set_up("ann")
    report(ann, "02-10T17:00", "9")
    report(ann, "02-10T23:00", "8")
    report(ann, "02-11T00:00", "3")  // In UTC, this is still the 10th.
    report(ann, "02-20T07:00", "2.999")
    report(ann, "02-21T07:00", "1")
    report(ann, "03-01T00:00", "7")

    february = ann.get("/months/2027-02")
    expect february.json_at("average_kw") == "4.999" and february.int_at("tier_so_far") == 2
    expect february.json_at("monthly_nok") == "190.00"
    expect time.parse(february.text_at("days.0.peak_hour")) == at("02-10T17:00")
    expect List.filled_by(4, i => february.json_at("days.{i}.counts"))
      == ["true", "true", "true", "false"]
    expect ann.get("/months/2027-03").json_at("average_kw") == "2.333"
    expect ann.get("/months/{each("0000-01", "9999-12")}").int_at("tier_so_far") == 1
  })
}

test "the owner can correct a wild reading" {
  with_server(() => {
    ann = set_up("ann")
    report(ann, "03-01T08:00", "60")
    expect ann.get("/months/2027-03").int_at("tier_so_far") == 4
    expect ann.post("/corrections", reading_json("03-01T08:00", "4")).status() == 204
    expect ann.get("/months/2027-03").int_at("tier_so_far") == 1
  })
}

test "whatever fails, no acknowledged reading is lost to another that's sent at the same time" {
  with_server(() => {
    ann = set_up("ann")
    kwhs = [3, 9, 6]
    replies = simulate(() => tasks.map_index(3, i => {
      report_all(ann, [reading_json("03-01T0{i % 2}:00", "{kwhs[i]}")])
    }))

    average = ann.get("/months/2027-03").json_at("average_kw").to_float() else panic("a number")
    for i, reply in replies {
      if reply.end is :status(200) { expect average >= F64(kwhs[i] / 3) }
    }
  })
}

test "a meter's key reports for its household, until it's revoked" {
  with_server(() => {
    ann = set_up("ann")
    key = issue_key(ann, "hall", "meter")
    meter = holder_of(key)
    report(meter, "03-01T08:00", "6")
    expect with_key(ann, "driver").get("/months/2027-03").json_at("average_kw") == "2.000"
    expect meter.post("/corrections", reading_json("03-01T08:00", "0")).status() == 403
    expect ann.get("/keys").text_at("keys.0.role") == "meter"
    expect issue_key(ann, "spouse", "owner").text_at("error") == "bad_role"

    expect ann.delete("/keys/{key.text_at("id")}").status() == 204
    expect report_all(meter, []).status() == 401
  })
}

test "a key that's sent in place of its id stays out of the log" {
  with_server(() => {
    ann = set_up("ann")
    (secret, since) = (issue_key(ann, "Ola", "driver").text_at("key"), checkpoint())
    expect ann.delete("/keys/{secret}").status() == 404
    expect not since.was_logged(secret)
  })
}

test "only the owner can agree to a higher tier, and it's for one month" {
  with_server(() => {
    ann = set_up("ann")
    agreement = "/months/2027-03/agreement"
    other = with_key(ann, each("driver", "meter", "charger"))
    expect other.put(agreement, `{"tier":3}`).status() == 403
    expect ann.get("/months/2027-03").int_at("tier_in_force") == 2

    expect ann.put(agreement, `{"tier":3}`).int_at("tier_in_force") == 3
    expect ann.get("/months/2027-04").int_at("tier_in_force") == 2
    expect ann.delete(agreement).status() == 204
    expect ann.get("/months/2027-03").int_at("tier_in_force") == 2
  })
}

test "an agreement is to a real tier, for this month or the next" {
  with_server(() => {
    ann = set_up("ann")
    expect ann.put("/months/2027-04/agreement", `{"tier":4}`).status() == 200
    expect ann.put("/months/2027-04/agreement", `{"tier":5}`).text_at("error") == "no_such_tier"
    month = each("2027-02", "2027-05")
    expect ann.put("/months/{month}/agreement", `{"tier":3}`).text_at("error") == "wrong_month"
  })
}

test "new tiers or prices withdraw an agreement, and other settings don't" {
  with_server(() => {
    ann = set_up("ann")
    _ = ann.put("/months/2027-03/agreement", `{"tier":3}`)
    _ = ann.put("/household", settings_json(target_tier: 1))
    expect ann.get("/months/2027-03").json_at("agreed_tier") == "3"
    _ = ann.put("/household", settings_json(tiers: usual_tiers.replace("300", "350")))
    expect ann.get("/months/2027-03").json_at("agreed_tier") == "null"
  })
}

test "an old session needs the password to make a key" {
  with_server(() => {
    ann = set_up("ann")
    wait(day)
    expect issue_key(ann, "hall", "meter").status() == 403
    expect ann.post("/keys", `{"label":"a","role":"meter","password":"ann password"}`).status()
      == 201
  })
}

test "a household's keys and data end with its owner's account" {
  with_server(() => {
    ann = set_up("ann")
    meter = with_key(ann, "meter")
    report(meter, "03-01T08:00", "6")
    expect ann.delete("/me").status() == 204
    wait(10s)
    expect report_all(meter, []).status() == 401
    expect ["households", "keys", "days"].all(name => stored_rows(name).is_empty())
  })
}

test "an old session needs the password to delete the account" {
  with_server(() => {
    ann = sign_up("ann")
    wait(day)
    expect ann.delete("/me").status() == 403
    expect ann.call("DELETE", "/me", `{"password":"ann password"}`).status() == 204
  })
}

// The next two tests find each route by themselves. If they can't make a request work, send that
// route one here.
fn set_up_customer(name: Str) -> Customer {
  // Settings have no text, so it takes a fee of its own to tell one customer's from another's.
  (owner, spare) = (sign_up(name), log_in(name))
  fee = 987_650 + (access_test.names.find(name) else panic("that's one of the names"))
  tiers = usual_tiers.replace("410", "{fee}.43")
  _ = owner.put("/household", settings_json(tiers: tiers, margin_kwh: "0", watts_per_amp: "230"))
  driver = holder_of(issue_key(owner, "{name} driver", "driver"))
  meter = holder_of(issue_key(owner, "{name} meter", "meter"))
  charger = holder_of(issue_key(owner, "{name} charger", "charger"))
  spare_key = issue_key(owner, "{name} lodger", "driver")
  with_password =
    json.object().put("label", name).put("role", "meter").put("password", "{name} password")
  _ = owner.post("/keys", with_password.finish())

  report(meter, "03-01T08:00", "4")
  _ = owner.post("/corrections", reading_json("03-01T07:00", "3"))
  _ = owner.put("/months/2027-03/agreement", `{"tier":3}`)
  _ = owner.get("/months/2027-03")
  _ = owner.get("/months/2027-03/bookings")
  need = ask(driver, 60, "03-02T07:00", "{name} car").text_at("id")
  _ = add_routine(driver, 40, ["tue"], "17:00", "07:00", "{name} van")
  booking = driver.get("/needs").text_at("needs.1.id")
  for id in [need, booking] { _ = charger.put("/needs/{id}/delivered", `{"kwh":2}`) }

  Customer {
    people: [owner, driver, meter, charger],
    leavers: [
      (spare, spare.new_request("POST", "/logout", "")),
      (holder_of(spare_key), owner.new_request("DELETE", "/keys/{spare_key.text_at("id")}", "")),
    ],
    refused: [
      (driver, "POST PUT DELETE /* except /needs /needs/:id /routines /routines/:id /join /login"),
      (meter, "/* except /readings /healthz /join /login"),
      (charger, "/* except /limit /needs /needs/:id/delivered /healthz /join /login"),
      (charger, "POST /needs"),
    ],
  }
}

test "each route keeps households apart" {
  set_time_limit(5m)
  access_test.run(with_server, set_up_customer)
}

test "no sequence of requests breaks a rule" (seed: request_search.Seed) {
  request_search.run(with_server, seed, set_up_customer)
}

// The access test knows a leak by a name. This compares every byte, so it sees numbers too.
test "nothing that a household saves makes a difference to anyone outside it" {
  set_time_limit(5m)
  two_worlds.run(with_server, worlds => {
    (ann, bo) = (sign_up("ann"), set_up("bo"))
    keys = ["driver", "meter", "charger"].map(role => with_key(bo, role))
    _ = worlds.secretly(owner: ann, outsiders: [bo, sign_up("cy"), anonymous()] + keys, () => {
      expect ann.put("/household", settings_json(1, usual_peak_kw: 4)).status() == 200
      report(with_key(ann, "meter"), "03-01T08:00", "7")
      expect ann.put("/months/2027-03/agreement", `{"tier":3}`).status() == 200
      expect add_routine(ann, 45, ["tue"], "17:00", "07:00", "Leaf").status() == 201
      ask(ann, 30, "03-02T07:00", "Leaf")
    })

    report(bo, "03-01T08:00", "2")
    _ = ask(bo, 60, "03-02T07:00")
    worlds.also_get(["/months/2027-03", "/months/2027-03/bookings"])
  })
}
