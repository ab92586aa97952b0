import server/scenarios { kill, start }
import ./helpers { settings_json, sign_up, with_key, with_server }
import ./units { Kilo }

with scenarios

test "the owner's settings outlast a crash" {
  with_server(() => {
    ann = sign_up("ann")
    expect ann.get("/household").text_at("error") == "not_set_up"
    expect ann.put("/household", settings_json(target_tier: 3)).status() == 200

    kill()
    start([])
    expect ann.get("/household").int_at("target_tier") == 3
    expect ann.get("/household").json_at("tiers.2") == `{"from_kw":5.000,"monthly_nok":300.00}`
  })
}

test "an owner and a driver see their own household's settings, and no other's" {
  with_server(() => {
    owners = [sign_up("ann"), sign_up("bo"), sign_up("cy")]
    saved = List.filled_by(3, i => owners[i].put("/household", settings_json(i + 1, Kilo(i))))
    for i, owner in owners {
      expect saved[i].int_at("target_tier") == i + 1
      for reader in [owner, with_key(owner, "driver")] {
        expect reader.get("/household").body == saved[i].body
      }
    }
  })
}

test "tiers that make no sense are refused, and so is a target that isn't one of them" {
  with_server(() => {
    ann = sign_up("ann")
    expect ann.put("/household", settings_json(target_tier: 5)).text_at("error") == "no_such_tier"
    for tiers in [
      `[]`,
      `[{"from_kw":2,"monthly_nok":100}]`,
      `[{"from_kw":0,"monthly_nok":100},{"from_kw":0,"monthly_nok":200}]`,
      `[{"from_kw":0,"monthly_nok":200},{"from_kw":2,"monthly_nok":100}]`,
    ] {
      expect ann.put("/household", settings_json(1, tiers: tiers)).text_at("field") == "tiers"
    }
  })
}
