// The server keeps the reply to a write that has an idempotency key, in memory that every household
// shares.
import server/scenarios { Reply, TestClient, stored_rows, wait }
import ./helpers {
  ask, holder_of, issue_key, reading_json, report_all, set_up, settings_json, sundays_of, with_key,
  with_server,
}

with scenarios

fn replies_kept() -> Int { stored_rows("kit_keys_used").size }

test "a household can't pile up kept replies by changing its meter's key" {
  with_server(() => {
    ann = set_up("ann")
    for _ in 0..3 {
      key = issue_key(ann, "hall", "meter")
      for i in 0..500 {
        _ = report_all(holder_of(key).with_header("idempotency-key", "{i}"), [])
      }

      expect ann.delete("/keys/{key.text_at("id")}").status() == 204
    }

    expect replies_kept() <= 1_000
  })
}

// Every write that a household can repeat at will, and a role that may make it.
table Write | role: Str {
  settings  | "owner"
  key       | "owner"
  correct   | "owner"
  agree     | "owner"
  withdraw  | "owner"
  readings  | "meter"
  delivery  | "charger"
  need      | "driver"
  cancel    | "driver"
  routine   | "driver"
  end       | "driver"
}

// `retrying` is `client` with a new idempotency key.
fn Write.send(self, client: TestClient, retrying: TestClient, standing_need: Str) -> Reply {
  match self {
    :settings => retrying.put("/household", settings_json())
    :key => retrying.delete("/keys/{issue_key(client, "hall", "meter").text_at("id")}")
    :correct => retrying.post("/corrections", reading_json("03-01T08:00", "2"))
    :agree => retrying.put("/months/2027-03/agreement", `{"tier":3}`)
    :withdraw => retrying.delete("/months/2027-03/agreement")
    :readings => report_all(retrying, [reading_json("03-01T08:00", "2")])
    :delivery => retrying.put("/needs/{standing_need}/delivered", `{"kwh":2}`)
    :need => {
      reply = ask(retrying, 5, "03-02T07:00")
      if reply.status() == 201 { _ = client.delete("/needs/{reply.text_at("id")}") }
      reply
    }
    :cancel => {
      path = "/needs/{ask(client, 5, "03-02T07:00").text_at("id")}"
      reply = retrying.delete(path)
      _ = client.delete(path)
      reply
    }
    :routine => {
      reply = sundays_of(retrying, 5)
      if reply.status() == 201 { _ = client.delete("/routines/{reply.text_at("id")}") }
      reply
    }
    :end => {
      path = "/routines/{sundays_of(client, 5).text_at("id")}"
      reply = retrying.delete(path)
      _ = client.delete(path)
      reply
    }
  }
}

test "whatever a household sends, and by however many keys, at most 1,000 replies are kept" {
  set_time_limit(120s)
  write = each(Write.all)
  with_server(() => {
    ann = set_up("ann")
    standing_need = ask(ann, 5, "03-02T07:00").text_at("id")

    var statuses = List<Int>()
    for round in 0..3 {
      client = if write.role == "owner" { copy ann } else { with_key(ann, write.role) }
      for i in 0..350 {
        retrying = client.with_header("idempotency-key", "{round}-{i}")
        statuses.push(write.send(client, retrying, standing_need).status())
      }
    }

    // A meter or a charger may write every second, so neither is ever turned away.
    accepted = if write.role == "meter" or write.role == "charger" { 1_050 } else { 1_000 }
    expect replies_kept() <= 1_000
    expect statuses[..accepted].all(status => status < 300)
    expect statuses[accepted..].all(status => status == 429)
  })
}

test "a household that has used its allowance can still do without the header, or wait" {
  with_server(() => {
    (ann, bo) = (set_up("ann"), set_up("bo"))
    (meter, first, second) =
      (with_key(ann, "meter"), with_key(ann, "driver"), with_key(ann, "driver"))
    for i in 0..1_000 {
      expect meter.with_header("idempotency-key", "{i}").delete("/needs/0").status() == 403
      expect first.with_header("idempotency-key", "{i}").delete("/needs/0").status() == 404
    }

    retrying = second.with_header("idempotency-key", "k")
    expect ask(retrying, 5, "03-02T07:00").status() == 429
    expect ask(second, 5, "03-02T07:00").status() == 201
    expect ask(bo.with_header("idempotency-key", "k"), 5, "03-02T07:00").status() == 201
    wait(2m)
    expect ask(retrying, 5, "03-02T07:00").status() == 201
  })
}
