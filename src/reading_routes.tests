import tasks
import server/scenarios { kill, start }
import ./helpers { reading_json, report, report_all, set_up, with_server }

with scenarios

test "a repeated or late reading is ignored, even after a crash" {
  with_server(() => {
    ann = set_up("ann")
    report(ann, "03-01T08:00", "2.5", 30m)
    kill()
    start([])
    readings = [
      reading_json("03-01T08:00", "2.5", 30m),
      reading_json("03-01T08:00", "1", 10m),
      reading_json("03-01T08:00", "3"),
    ]
    expect report_all(ann, readings).body == `{"recorded":1,"ignored":2}`
  })
}

test "if one reading is refused, none of those sent with it is saved" {
  with_server(() => {
    ann = set_up("ann")
    good = reading_json("03-01T08:00", "2")
    expect report_all(ann, [good, reading_json("03-01T10:00", "2")]).text_at("error")
      == "in_the_future"
    expect report_all(ann, [good, reading_json("03-01T07:00", "-1")]).status() == 400
    expect report_all(ann, [good]).int_at("recorded") == 1
  })
}

test "the owner can correct a wild reading" {
  with_server(() => {
    ann = set_up("ann")
    report(ann, "03-01T08:00", "60")
    expect ann.get("/months/2027-03").int_at("tier_so_far") == 4
    expect ann.post("/corrections", reading_json("03-01T08:00", "4")).status() == 204
    expect ann.get("/months/2027-03").int_at("tier_so_far") == 1
  })
}

test "whatever fails, no acknowledged reading is lost to another that's sent at the same time" {
  with_server(() => {
    ann = set_up("ann")
    kwhs = [3, 9, 6]
    replies = simulate(() => tasks.map_index(3, i => {
      report_all(ann, [reading_json("03-01T0{i % 2}:00", "{kwhs[i]}")])
    }))

    average = ann.get("/months/2027-03").json_at("average_kw").to_float() else panic("a number")
    for i, reply in replies {
      if reply.end is :status(200) { expect average >= F64(kwhs[i] / 3) }
    }
  })
}
