import server/scenarios { day, stored_rows, wait }
import ./helpers { report, report_all, set_up, sign_up, with_key, with_server }

with scenarios

test "a household's keys and data end with its owner's account" {
  with_server(() => {
    ann = set_up("ann")
    meter = with_key(ann, "meter")
    report(meter, "03-01T08:00", "6")
    expect ann.delete("/me").status() == 204
    wait(10s)
    expect report_all(meter, []).status() == 401
    expect ["households", "keys", "days"].all(name => stored_rows(name).is_empty())
  })
}

test "an old session needs the password to delete the account" {
  with_server(() => {
    ann = sign_up("ann")
    wait(day)
    expect ann.delete("/me").status() == 403
    expect ann.call("DELETE", "/me", `{"password":"ann password"}`).status() == 204
  })
}
