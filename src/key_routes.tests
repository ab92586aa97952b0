import server/scenarios { day, wait }
import ./helpers {
  holder_of, issue_key, reading_json, report, report_all, set_up, with_key, with_server,
}

with scenarios

test "a meter's key reports for its household, until it's revoked" {
  with_server(() => {
    ann = set_up("ann")
    key = issue_key(ann, "hall", "meter")
    meter = holder_of(key)
    report(meter, "03-01T08:00", "6")
    expect with_key(ann, "driver").get("/months/2027-03").json_at("average_kw") == "2.000"
    expect meter.post("/corrections", reading_json("03-01T08:00", "0")).status() == 403
    expect ann.get("/keys").text_at("keys.0.role") == "meter"
    expect issue_key(ann, "spouse", "owner").text_at("error") == "bad_role"

    expect ann.delete("/keys/{key.text_at("key")}").status() == 404  // A key isn't its id.
    expect ann.delete("/keys/{key.text_at("id")}").status() == 204
    expect report_all(meter, []).status() == 401
  })
}

test "an old session needs the password to make a key" {
  with_server(() => {
    ann = set_up("ann")
    wait(day)
    expect issue_key(ann, "hall", "meter").status() == 403
    expect ann.post("/keys", `{"label":"a","role":"meter","password":"ann password"}`).status()
      == 201
  })
}
