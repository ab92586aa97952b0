// A caller may paste a key or their own words anywhere, so the log mustn't quote a request.
import server/scenarios { checkpoint, wait }
import ./helpers { at, issue_key, reading_json, set_up, settings_json, with_server }

with scenarios

// Each has MARK wherever its route takes text.
fn requests() -> List<(Text, Text, Text)> {
  [
    ("POST", "/join", `{"name":"MARK","password":"MARK"}`),
    ("POST", "/login", `{"name":"MARK","password":"not MARK"}`),
    ("PUT", "/household", settings_json(tiers: `"MARK"`)),
    ("POST", "/keys", `{"label":"MARK","role":"meter","password":"MARK"}`),
    ("POST", "/keys", `{"label":"","role":"MARK"}`),
    ("DELETE", "/keys/MARK", ""),
    ("POST", "/readings", `{"readings":[{"from":"MARK","MARK":1}]}`),
    ("POST", "/corrections", reading_json("03-01T08:00", `"MARK"`)),
    ("GET", "/months/MARK", ""),
    ("GET", "/months/MARK/bookings", ""),
    ("PUT", "/months/MARK/agreement", `{"tier":"MARK"}`),
    ("DELETE", "/months/MARK/agreement", ""),
    ("POST", "/needs", "\{\"kwh\":1,\"by\":\"{at("03-02T07:00")}\",\"car\":\"MARK\"}"),
    ("DELETE", "/needs/MARK", ""),
    ("PUT", "/needs/MARK/delivered", `{"kwh":1}`),
    ("POST", "/routines", `{"kwh":1,"days":["mon"],"from":"17:00","by":"07:00","car":"MARK"}`),
    ("POST", "/routines", `{"kwh":1,"days":["MARK"],"from":"MARK","by":"MARK"}`),
    ("DELETE", "/routines/MARK", ""),
    ("GET", "/limit?MARK=MARK", ""),
    ("POST", "/MARK", ""),
    ("DELETE", "/me", `{"password":"MARK"}`),
  ]
}

test "no text that a caller sends reaches the log, from a path, a header or a body" {
  with_server(() => {
    ann = set_up("ann")
    secret = issue_key(ann, "Ola", "driver").text_at("key")

    var leaks = List<Text>()
    for index, (method, path, body) in requests() {
      since = checkpoint()
      sender = ann.with_header("idempotency-key", "{secret}-{index}")
      _ = sender.call(method, path.replace("MARK", secret), body.replace("MARK", secret))
      wait(1s)
      if since.was_logged(secret) { leaks.push("{method} {path}") }
    }

    expect leaks == []
  })
}

// After restoring a backup, the operator needs this to revoke it again.
test "the log says which key was revoked" {
  with_server(() => {
    ann = set_up("ann")
    (id, since) = (issue_key(ann, "Ola", "driver").text_at("id"), checkpoint())
    expect ann.delete("/keys/{id}").status() == 204
    expect since.was_logged(id)
  })
}
