import tasks
import server/scenarios { kill, start, stored_rows }
import ./helpers { ask, holder_of, issue_key, set_up, sign_up, skip_to, with_key, with_server }

with scenarios

test "a need is saved once for each idempotency key, and deliveries only add up" {
  with_server(() => {
    ann = set_up("ann")
    (driver, charger) = (with_key(ann, "driver"), with_key(ann, "charger"))
    retrying = driver.with_header("idempotency-key", "k")
    id = ask(retrying, 30, "03-02T07:00").text_at("id")
    expect ask(retrying, 30, "03-02T07:00").text_at("id") == id
    for kwh in [4, 9, 9, 6] { _ = charger.put("/needs/{id}/delivered", "\{\"kwh\":{kwh}}") }
    expect driver.put("/needs/{id}/delivered", `{"kwh":20}`).status() == 403

    kill()
    start([])
    listed = driver.get("/needs")
    expect listed.int_at("needs.size") == 1 and listed.json_at("needs.0.delivered_kwh") == "9.000"
  })
}

test "a need is due today or tomorrow, and ends then" {
  with_server(() => {
    ann = set_up("ann")
    expect ask(ann, 5, each("03-01T10:00", "03-03T00:01")).text_at("error") == "bad_deadline"
    expect ask(ann, 5, "03-03T00:00").status() == 201
    skip_to("03-03T00:00")
    expect ann.get("/needs").int_at("needs.size") == 0
    _ = ask(ann, 5, "03-03T07:00")
    expect stored_rows("needs").size == 1
  })
}

test "a need is canceled by its driver, by the owner, or with its driver's key" {
  with_server(() => {
    ann = set_up("ann")
    key = issue_key(ann, "bo", "driver")
    (bo, cy) = (holder_of(key), with_key(ann, "driver"))
    paths = List.filled_by(3, _ => "/needs/{ask(bo, 5, "03-02T07:00").text_at("id")}")
    cys = ask(cy, 5, "03-02T07:00").text_at("id")

    expect cy.delete(paths[0]).status() == 403
    expect bo.delete(paths[0]).status() == 204 and ann.delete(paths[1]).status() == 204
    _ = ann.delete("/keys/{key.text_at("id")}")
    left = ann.get("/needs")
    expect left.int_at("needs.size") == 1 and left.text_at("needs.0.id") == cys
  })
}

test "a household's drivers share a quota of 20, until a need is canceled or due" {
  with_server(() => {
    ann = set_up("ann")
    driver = with_key(ann, "driver")
    first = ask(ann, 1, "03-02T07:00").text_at("id")
    for _ in 0..19 { expect ask(driver, 1, "03-01T12:00").status() == 201 }
    expect ask(driver, 1, "03-02T07:00").text_at("error") == "too_many_needs"

    expect ann.delete("/needs/{first}").status() == 204
    expect ask(driver, 1, "03-02T07:00").status() == 201
    expect ask(driver, 1, "03-02T07:00").status() == 409
    skip_to("03-01T12:00")
    expect ask(driver, 1, "03-02T07:00").status() == 201
  })
}

test "drivers who ask at the same time can't pass the quota" {
  with_server(() => {
    ann = sign_up("ann")
    for _ in 0..19 { expect ask(ann, 1, "03-02T07:00").status() == 201 }
    drivers = List.filled_by(3, _ => with_key(ann, "driver"))

    // Filling the quota takes most of a run, so each run races for the last place several times.
    simulate(only: [], () => {
      for _ in 0..4 {
        replies = tasks.map_index(3, i => ask(drivers[i], 1, "03-02T07:00"))
        expect replies.map(reply => reply.status()).sorted() == [201, 409, 409]
        for reply in replies {
          if reply.status() == 201 { _ = ann.delete("/needs/{reply.text_at("id")}") }
        }
      }
    })
  })
}
