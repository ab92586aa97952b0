// No meter is exact, so the charger leaves some of each hour's room unused.
import json
import server/scenarios
import ./helpers { ask_for_60_kwh, january_night, report, skip_to }
import ./main
import ./units { Kilo }

with scenarios

fn with_server(scenario: fn()) { scenarios.run(main.main, scenario) }

test "a meter that rounds to two decimals costs no tier" {
  with_server(() => {
    ann = january_night()
    ask_for_60_kwh(ann)
    used = json.decode<Kilo>(ann.get("/limit").json_at("limit_kwh")).units + 1_000

    skip_to("01-10T02:00")
    report(ann, "01-10T01:00", "{Kilo.units(used.round_up(10))}")
    month = ann.get("/months/2027-01")
    expect month.int_at("tier_so_far") == 2 and month.json_at("average_kw") == "4.966"
  })
}
