import server/scenarios
import ./helpers { at, report, set_up, settings_json, usual_tiers, with_key, with_server }

with scenarios

test "only a day's highest hour counts, and days and months are Norway's" {
  with_server(() => {
    ann = set_up("ann")
    report(ann, "02-10T17:00", "9")
    report(ann, "02-10T23:00", "8")
    report(ann, "02-11T00:00", "3")  // In UTC, this is still the 10th.
    report(ann, "02-20T07:00", "2.999")
    report(ann, "02-21T07:00", "1")
    report(ann, "03-01T00:00", "7")

    february = ann.get("/months/2027-02")
    expect february.json_at("average_kw") == "4.999" and february.int_at("tier_so_far") == 2
    expect february.json_at("monthly_nok") == "190.00"
    expect time.parse(february.text_at("days.0.peak_hour")) == at("02-10T17:00")
    expect List.filled_by(4, i => february.json_at("days.{i}.counts"))
      == ["true", "true", "true", "false"]
    expect ann.get("/months/2027-03").json_at("average_kw") == "2.333"
    expect ann.get("/months/{each("0000-01", "9999-12")}").int_at("tier_so_far") == 1
  })
}

test "only the owner can agree to a higher tier, and it's for one month" {
  with_server(() => {
    ann = set_up("ann")
    agreement = "/months/2027-03/agreement"
    other = with_key(ann, each("driver", "meter", "charger"))
    expect other.put(agreement, `{"tier":3}`).status() == 403
    expect ann.get("/months/2027-03").int_at("tier_in_force") == 2

    expect ann.put(agreement, `{"tier":3}`).int_at("tier_in_force") == 3
    expect ann.get("/months/2027-04").int_at("tier_in_force") == 2
    expect ann.delete(agreement).status() == 204
    expect ann.get("/months/2027-03").int_at("tier_in_force") == 2
  })
}

test "an agreement is to a real tier, for this month or the next" {
  with_server(() => {
    ann = set_up("ann")
    expect ann.put("/months/2027-04/agreement", `{"tier":4}`).status() == 200
    expect ann.put("/months/2027-04/agreement", `{"tier":5}`).text_at("error") == "no_such_tier"
    month = each("2027-02", "2027-05")
    expect ann.put("/months/{month}/agreement", `{"tier":3}`).text_at("error") == "wrong_month"
  })
}

test "new tiers or prices withdraw an agreement, and other settings don't" {
  with_server(() => {
    ann = set_up("ann")
    _ = ann.put("/months/2027-03/agreement", `{"tier":3}`)
    _ = ann.put("/household", settings_json(target_tier: 1))
    expect ann.get("/months/2027-03").json_at("agreed_tier") == "3"
    _ = ann.put("/household", settings_json(tiers: usual_tiers.replace("300", "350")))
    expect ann.get("/months/2027-03").json_at("agreed_tier") == "null"
  })
}
