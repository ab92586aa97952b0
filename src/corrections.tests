// A correction of a whole hour is final.
import tasks
import server/scenarios { TestClient, kill, start }
import ./helpers {
  ask_for_60_kwh, january_night, reading_json, report, report_all, skip_to, with_key, with_server,
}

with scenarios

const wild_hour = "01-05T12:00"

fn correct(owner: TestClient, kwh: Str, length: Duration = 1h) {
  expect owner.post("/corrections", reading_json(wild_hour, kwh, length)).status() == 204
}

fn peak_on_the_5th(owner: TestClient) -> Text {
  owner.get("/months/2027-01").json_at("days.2.peak_kwh")
}

// Returns the owner and the meter at 01:00 on the 10th, a day after 50 kWh was corrected to 1.
fn after_a_correction() -> (TestClient, TestClient) {
  ann = january_night()
  meter = with_key(ann, "meter")
  ask_for_60_kwh(ann)
  skip_to("01-09T01:00")
  report(meter, wild_hour, "50")
  correct(ann, "1")
  skip_to("01-10T01:00")
  (ann, meter)
}

test "a wild reading that's sent again doesn't undo its correction" {
  with_server(() => {
    (ann, meter) = after_a_correction()
    batch = [reading_json(wild_hour, "50"), reading_json("01-05T13:00", "0.8")]
    expect report_all(meter, batch).body == `{"recorded":1,"ignored":1}`
    expect peak_on_the_5th(ann) == "1.000"
    limit = ann.get("/limit")
    expect limit.int_at("tier_in_force") == 2 and limit.json_at("limit_kw") == "4.099"
  })
}

test "only another correction changes a final hour, and not the owner's reading or a restart" {
  with_server(() => {
    (ann, _) = after_a_correction()
    kill()
    start([])
    expect report_all(ann, [reading_json(wild_hour, "3")]).int_at("ignored") == 1
    expect peak_on_the_5th(ann) == "1.000"
    correct(ann, "2")
    expect peak_on_the_5th(ann) == "2.000"
  })
}

test "a correction of part of an hour opens it to readings again" {
  with_server(() => {
    (ann, meter) = after_a_correction()
    correct(ann, "0.5", each(30m, 1h - 1s))
    expect report_all(meter, [reading_json(wild_hour, "1.2")]).int_at("recorded") == 1
    expect peak_on_the_5th(ann) == "1.200"
  })
}

test "whatever fails, an acknowledged correction outlasts readings that are sent at the same time" {
  with_server(() => {
    ann = january_night()
    meter = with_key(ann, "meter")
    replies = simulate(() => tasks.map_index(3, i => match i {
      0 => ann.post("/corrections", reading_json(wild_hour, "1"))
      else => report_all(meter, [reading_json(wild_hour, "{50 + i}")])
    }))

    if replies[0].end is :status(204) { expect peak_on_the_5th(ann) == "1.000" }
  })
}
