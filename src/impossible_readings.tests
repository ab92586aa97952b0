// A reading that no household could draw in its time is refused, since it would lift the tier.
import server/scenarios { TestClient }
import ./helpers {
  Clients, household_at, reading_json, report_all, settings_json, sign_up, skip_to, with_server,
}

with scenarios

fn from_noon(kwh: Str, length: Duration) -> Text { reading_json("01-05T12:00", kwh, length) }

fn tier_in_force(client: TestClient) -> Int { client.get("/limit").int_at("tier_in_force") }

// The charger, the house by day and another 50 kW come to 64 kW.
test "an impossible reading is refused, along with those sent with it, but not as a correction" {
  with_server(() => {
    Clients { owner, driver, meter, .. } = household_at("01-05T12:30")
    good = reading_json("01-05T11:00", "3")
    for bad in [from_noon("50", 0s), from_noon("1.001", 0s), from_noon("17.001", 15m)] {
      for refusal in [report_all(meter, [bad]), report_all(owner, [good, bad])] {
        expect refusal.status() == 400 and refusal.text_at("error") == "impossible_reading"
      }
    }

    expect driver.get("/months/2027-01").int_at("days.size") == 0 and tier_in_force(driver) == 2
    expect report_all(meter, [from_noon("1", 0s), from_noon("17", 15m)]).int_at("recorded") == 2
    expect owner.post("/corrections", from_noon("50", 0s)).status() == 204
  })
}

test "a reading's limit goes by the house's higher power, even at night, and to the millisecond" {
  (length, most, too_much) = each((1h, "67", "67.001"), (600ms, "1.011", "1.012"))
  with_server(() => {
    Clients { meter, .. } = household_at("01-05T12:30", settings_json(house_kw: 5))
    expect report_all(meter, [reading_json("01-05T01:00", too_much, length)]).status() == 400
    expect report_all(meter, [reading_json("01-05T01:00", most, length)]).status() == 200
  })
}

test "an impossible reading from before the household was set up stays, and may be sent again" {
  with_server(() => {
    skip_to("01-05T12:30")
    (ann, wild) = (sign_up("ann"), from_noon("50", 0s))
    expect report_all(ann, [wild]).int_at("recorded") == 1
    expect ann.put("/household", settings_json()).status() == 200
    expect tier_in_force(ann) == 4

    expect report_all(ann, [wild, reading_json("01-05T11:00", "3")]).body
      == `{"recorded":1,"ignored":1}`
    expect report_all(ann, [from_noon(each("49", "51"), 0s)]).status() == 400
  })
}

test "an impossible reading that's kept may be sent again, until a correction replaces it" {
  with_server(() => {
    Clients { owner, meter, .. } = household_at("01-05T12:30")
    wild = from_noon("17", 15m)
    expect report_all(meter, [wild]).int_at("recorded") == 1
    expect owner.put("/household", settings_json(charger_kw: "7")).status() == 200
    again = report_all(meter, [wild])
    expect again.status() == 200 and again.body == `{"recorded":0,"ignored":1}`

    expect owner.post("/corrections", from_noon("0.7", 15m)).status() == 204
    refusal = report_all(meter, [wild])
    expect refusal.status() == 400 and refusal.text_at("error") == "impossible_reading"
    expect owner.get("/limit").json_at("used_kwh") == "0.700"
  })
}
