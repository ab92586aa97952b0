// A routine's bookings, as needs.
import tasks
import server/scenarios { Reply, TestClient, kill, start, stored_rows }
import ./helpers {
  Clients, add_routine, ask, at, charges_in, every_day, holder_of, hours_of, household_at,
  issue_key, log_in, set_up, skip_to, skip_to_moment, sundays_of, with_key, with_server,
  working_days,
}

with scenarios

fn listed(client: TestClient, field: Str) -> List<Text> {
  reply = client.get("/needs")
  List.filled_by(reply.int_at("needs.size"), i => reply.text_at("needs.{i}.{field}"))
}

fn deliver(charger: TestClient, id: Str, kwh: Int) -> Reply {
  charger.put("/needs/{id}/delivered", "\{\"kwh\":{kwh}}")
}

test "a booking is listed and planned for before it begins, and is served from then on" {
  with_server(() => {
    Clients { driver, charger, .. } = household_at("01-11T12:00")
    routine_id = add_routine(driver, 12, working_days, "17:00", "07:00").text_at("id")
    expect listed(charger, "from") == ["{at("01-11T17:00")}"]
    expect listed(charger, "by") == ["{at("01-12T07:00")}"]
    expect listed(charger, "routine_id") == [routine_id]
    expect charges_in(driver.get("/plan"))
      == hours_of(10, "0.000") + hours_of(6, "2.000") + hours_of(3, "0.000")

    skip_to("01-11T16:59")
    expect charger.get("/limit").json_at("need_id") == "null"
    skip_to("01-11T17:00")
    expect [charger.get("/limit").text_at("need_id")] == listed(charger, "id")
  })
}

test "a booking's id, what it has had and that it's canceled all outlast a crash" {
  with_server(() => {
    Clients { driver, charger, .. } = household_at("01-11T12:00")
    _ = add_routine(driver, 12, working_days, "17:00", "07:00")
    skip_to("01-12T01:00")
    expect listed(driver, "by") == ["{at("01-12T07:00")}", "{at("01-13T07:00")}"]
    ids = listed(driver, "id")
    for kwh in [6, 4] {
      expect deliver(charger, ids[0], kwh).json_at("delivered_kwh") == "6.000"
    }

    expect driver.delete("/needs/{ids[1]}").status() == 204

    kill()
    start([])
    expect listed(driver, "id") == [ids[0]]
    expect driver.get("/needs").json_at("needs.0.delivered_kwh") == "6.000"
    expect deliver(charger, ids[1], 1).status() == 404
    expect driver.delete("/needs/{ids[1]}").status() == 404

    skip_to("01-13T12:00")
    expect listed(driver, "by") == ["{at("01-14T07:00")}"]
    skip_to("01-15T12:00")
    expect listed(driver, "id") == []
  })
}

test "nothing is planned for a booking before it begins, and other needs are served meanwhile" {
  with_server(() => {
    Clients { driver, charger, .. } = household_at("01-11T22:00")
    _ = add_routine(driver, 3, ["tue"], "01:30", "03:00")
    other = ask(driver, 1, "01-12T04:00")
    expect other.json_at("from") == "null" and other.json_at("routine_id") == "null"
    expect charger.get("/limit").text_at("need_id") == other.text_at("id")
    expect charges_in(driver.get("/plan")) == ["1.000", "0.000", "0.000", "1.000", "2.000", "0.000"]
  })
}

test "a booking comes before a later need with the same deadline, and is served once it begins" {
  with_server(() => {
    Clients { driver, charger, .. } = household_at("01-04T12:00")
    routine_id = add_routine(driver, 5, ["wed"], "22:00", "06:00").text_at("id")
    expect listed(driver, "id") == []

    skip_to("01-05T21:00")
    (booking, other) = ("{routine_id}-2027-01-06", ask(driver, 5, "01-06T06:00").text_at("id"))
    expect listed(driver, "id") == [booking, other]
    expect charger.get("/limit").text_at("need_id") == other
    skip_to("01-05T22:00")
    expect charger.get("/limit").text_at("need_id") == booking
  })
}

test "the limit reckons with a second car's booking before it begins" {
  with_server(() => {
    Clients { driver, charger, .. } = household_at("01-09T17:00")
    _ = sundays_of(driver, 20)
    expect charger.get("/limit").json_at("limit_kw") == "0.286"
    first = listed(driver, "id")[0]

    _ = add_routine(driver, 20, ["sun"], "22:00", "07:00")
    limit = charger.get("/limit")
    expect limit.json_at("limit_kw") == "1.715" and limit.text_at("need_id") == first
    expect driver.get("/plan").json_at("shortfall_kwh") == "0.000"
  })
}

test "a booking that's under way when its routine is made counts, and one that has ended doesn't" {
  with_server(() => {
    Clients { driver, charger, .. } = household_at("01-12T06:59")
    _ = add_routine(driver, 12, ["tue"], "17:00", "07:00")
    ended = add_routine(driver, 12, ["tue"], "17:00", "06:59").text_at("id")
    expect listed(driver, "from") == ["{at("01-11T17:00")}"]
    expect deliver(charger, "{ended}-2027-01-12", 1).status() == 404
  })
}

test "a booking takes deliveries from when it's listed to the end of the day after it's due" {
  with_server(() => {
    Clients { driver, charger, .. } = household_at("01-11T12:00")
    id = "{add_routine(driver, 12, ["wed"], "17:00", "07:00").text_at("id")}-2027-01-13"
    statuses = ["01-11T23:59", "01-12T00:00", "01-14T23:59", "01-15T00:00"].map(time => {
      skip_to(time)
      deliver(charger, id, 1).status()
    })

    expect statuses == [404, 200, 200, 404]
  })
}

test "a routine keeps at most four rows, and they end with it" {
  with_server(() => {
    Clients { driver, charger, .. } = household_at("01-11T12:00")
    routine_id = add_routine(driver, 12, every_day, "00:00", "00:00").text_at("id")
    for day in 0..9 {
      skip_to_moment(at("01-11T12:00") + 24h * day)
      expect listed(driver, "id").map(id => deliver(charger, id, 1).status()) == [200, 200]
      expect stored_rows("bookings").size <= 4
    }

    expect driver.delete("/routines/{routine_id}").status() == 204
    expect listed(driver, "id") == [] and stored_rows("bookings").is_empty()
  })
}

test "bookings don't count toward the 20 needs, and go with their driver's key" {
  with_server(() => {
    ann = set_up("ann")
    key = issue_key(ann, "bo", "driver")
    for _ in 0..19 { expect ask(ann, 1, "03-01T11:00").status() == 201 }
    _ = add_routine(ann, 5, ["tue"], "17:00", "07:00")
    expect deliver(ann, listed(ann, "id")[19], 1).status() == 200
    expect ask(ann, 1, "03-01T11:00").status() == 201

    expect add_routine(holder_of(key), 5, every_day, "09:00", "16:00").status() == 201
    ids = listed(ann, "id")
    expect ids.size == 23 and deliver(ann, ids[20], 1).status() == 200
    _ = ann.delete("/keys/{key.text_at("id")}")
    expect listed(ann, "id") == ids[..20] + [ids[21]] and stored_rows("bookings").size == 1
    expect ann.get("/routines").int_at("routines.size") == 1
  })
}

test "a booking is canceled by its routine's driver or the owner, and by nobody else" {
  with_server(() => {
    ann = set_up("ann")
    (bo, cy) = (with_key(ann, "driver"), with_key(ann, "driver"))
    _ = add_routine(bo, 5, every_day, "09:00", "16:00")
    paths = listed(bo, "id").map(id => "/needs/{id}")
    expect cy.delete(paths[0]).status() == 403 and set_up("di").delete(paths[0]).status() == 404
    expect bo.delete(paths[0]).status() == 204 and ann.delete(paths[1]).status() == 204
    expect listed(bo, "id") == []
  })
}

test "whatever fails, deliveries that race with a cancellation neither undo it nor get lost" {
  with_server(() => {
    Clients { driver, charger, .. } = household_at("01-12T01:00")
    _ = add_routine(driver, 12, every_day, "17:00", "07:00")
    ids = listed(driver, "id")
    replies = simulate(() => tasks.map_index(4, i => match i {
      0 => deliver(charger, ids[0], 6)
      1 => deliver(charger, ids[0], 4)
      2 => driver.delete("/needs/{ids[1]}")
      else => deliver(charger, ids[1], 1)
    }))

    if replies[0].end is :status(200) {
      expect driver.get("/needs").json_at("needs.0.delivered_kwh") == "6.000"
    }

    if replies[2].end is :status(204) { expect listed(driver, "id") == [ids[0]] }
  })
}
