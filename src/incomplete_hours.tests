// A month says how many of its hours the meter hasn't reported in full.
import server/scenarios { TestClient }
import ./helpers { Clients, household_at, reading_json, report, skip_to, with_server }

with scenarios

fn partial_and_missing(client: TestClient, month: Str) -> (Int, Int) {
  reply = client.get("/months/{month}")
  (reply.int_at("partial_hours"), reply.int_at("missing_hours"))
}

test "an hour that has ended is partial or missing, until a reading that covers it is kept" {
  with_server(() => {
    Clients { driver, meter, .. } = household_at("01-01T03:30")
    report(meter, "01-01T00:00", "1")
    report(meter, "01-01T01:00", "0.9", 55m)
    report(meter, "01-01T03:00", "0.3", 20m)
    expect partial_and_missing(driver, "2027-01") == (1, 1)

    report(meter, "01-01T01:00", "0.8")
    report(meter, "01-01T02:00", "0.5", 0s)
    expect partial_and_missing(driver, "2027-01") == (1, 1)
    report(meter, "01-01T01:00", "1")
    expect partial_and_missing(driver, "2027-01") == (0, 1)

    skip_to("01-01T04:00")
    expect partial_and_missing(driver, "2027-01") == (1, 1)
  })
}

test "a month to come has no missing hours, and a past one with no readings misses them all" {
  (month, missing) =
    each(("2027-02", 0), ("9999-12", 0), ("2026-10", 745), ("2026-03", 743), ("0000-01", 744))
  with_server(() => {
    Clients { driver, .. } = household_at("01-01T03:30")
    expect partial_and_missing(driver, month) == (0, missing)
  })
}

test "corrected hours count as reported, and an agreement's reply is the month's" {
  with_server(() => {
    ann = household_at("01-01T03:30").owner
    for correction in [reading_json("01-01T00:00", "0"), reading_json("01-01T01:00", "0.6", 30m)] {
      expect ann.post("/corrections", correction).status() == 204
    }

    agreed = ann.put("/months/2027-01/agreement", `{"tier":3}`)
    expect agreed.body == ann.get("/months/2027-01").body
    expect partial_and_missing(ann, "2027-01") == (1, 1)
    expect agreed.json_at("average_kw") == "0.200" and agreed.int_at("tier_in_force") == 3
  })
}
