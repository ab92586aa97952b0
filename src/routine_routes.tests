import tasks
import server/scenarios { kill, start }
import ./helpers { add_routine, holder_of, issue_key, set_up, sundays_of, with_key, with_server }

with scenarios

test "routines are listed oldest first, are saved once for each retry, and outlast a crash" {
  with_server(() => {
    ann = set_up("ann")
    retrying = with_key(ann, "driver").with_header("idempotency-key", "k")
    first = add_routine(retrying, 12, ["tue", "mon"], "17:05", "07:00", "Leaf")
    id = first.text_at("id")
    expect first.status() == 201
    expect first.body.replace(id, "1") == `
      {"id":"1","car":"Leaf","kwh":12.000,"days":["tue","mon"],"from":"17:05","by":"07:00"}
      `
    expect add_routine(retrying, 12, ["tue", "mon"], "17:05", "07:00", "Leaf").body == first.body
    second = ann.post("/routines", `{"kwh":0.5,"days":["sun"],"from":"23:59","by":"00:00"}`)

    kill()
    start([])
    expect ann.get("/routines").body == "\{\"routines\":[{first.body},{second.body}]}"
  })
}

test "a routine has one or more days, none twice, and times that are HH:MM" {
  with_server(() => {
    ann = set_up("ann")
    expect ann.post("/routines", `{"kwh":1,"from":"17:00","by":"07:00"}`).status() == 400
    expect add_routine(ann, 1, [], "17:00", "07:00").status() == 400
    expect add_routine(ann, 1, ["mon", "tue", "mon"], "17:00", "07:00").status() == 400
    expect add_routine(ann, 1, ["Monday"], "17:00", "07:00").status() == 400
    expect sundays_of(ann, -1).status() == 400 and sundays_of(ann, 1_001).status() == 400
    for time in [
      "24:00", "7:00", "07:0", "07:60", "07:00:00", "+7:00", "0700", "07.00", "é:00", "",
    ] {
      expect add_routine(ann, 1, ["mon"], "17:00", time).text_at("field") == "by"
      expect add_routine(ann, 1, ["mon"], time, "07:00").text_at("field") == "from"
    }

    expect ann.get("/routines").int_at("routines.size") == 0
  })
}

test "the meter and the charger can't use routines" {
  with_server(() => {
    ann = set_up("ann")
    (id, device) = (sundays_of(ann, 40).text_at("id"), with_key(ann, each("meter", "charger")))
    expect sundays_of(device, 40).status() == 403
    expect device.get("/routines").status() == 403
    expect device.get("/months/2027-03/bookings").status() == 403
    expect device.delete("/routines/{id}").status() == 403
  })
}

test "a routine is ended by its driver, by the owner, or with its driver's key" {
  with_server(() => {
    ann = set_up("ann")
    key = issue_key(ann, "bo", "driver")
    (bo, cy) = (holder_of(key), with_key(ann, "driver"))
    paths = List.filled_by(3, _ => "/routines/{sundays_of(bo, 5).text_at("id")}")
    cys = sundays_of(cy, 5).text_at("id")

    expect cy.delete(paths[0]).status() == 403 and set_up("di").delete(paths[0]).status() == 404
    expect bo.delete(paths[0]).status() == 204 and ann.delete(paths[1]).status() == 204
    expect bo.delete(paths[0]).status() == 404
    _ = ann.delete("/keys/{key.text_at("id")}")
    left = cy.get("/routines")
    expect left.int_at("routines.size") == 1 and left.text_at("routines.0.id") == cys
  })
}

test "a household's eleventh routine is refused, even if drivers ask at the same time" {
  with_server(() => {
    ann = set_up("ann")
    ids = List.filled_by(9, _ => sundays_of(ann, 1).text_at("id"))
    drivers = List.filled_by(3, _ => with_key(ann, "driver"))
    statuses = simulate(only: [], () => tasks.map_index(3, i => sundays_of(drivers[i], 1).status()))
    expect statuses.sorted() == [201, 409, 409]
    expect sundays_of(ann, 1).text_at("error") == "too_many_routines"

    expect ann.delete("/routines/{ids[0]}").status() == 204
    expect sundays_of(ann, 1).status() == 201
  })
}
