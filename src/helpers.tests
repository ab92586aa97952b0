// What the scenes share. A scene begins on Monday 2027-03-01, just after 10:00 in Norway.
import json
import time
import server/scenarios { Reply, TestClient, anonymous, as_user, move_clock }
import ./main
import ./tariff { Tier, Tiers }
import ./units { Kilo, Nok }

pub fn with_server(scenario: fn()) { scenarios.run(main.main, scenario) }

pub fn sign_up(name: Str) -> TestClient { enter("/join", name) }

pub fn log_in(name: Str) -> TestClient { enter("/login", name) }

fn enter(path: Str, name: Str) -> TestClient {
  as_user(name).with_login(anonymous().post(path, "name={name}&password={name}+password", :form))
}

pub const usual_tiers = `
  [{"from_kw":0,"monthly_nok":125},{"from_kw":2,"monthly_nok":190},
  {"from_kw":5,"monthly_nok":300},{"from_kw":10,"monthly_nok":410}]
  `

// For generated households. In the narrow tariff, one hour can pass several tiers.
pub type Tariff = usual | narrow | wide

pub fn Tariff.thresholds(self) -> List<Int> {
  match self {
    :usual => [0, 2_000, 5_000, 10_000]
    :narrow => [0, 3_000, 3_500, 4_001, 6_000]
    :wide => [0, 5_000, 10_000, 15_000, 20_000]
  }
}

// The spec's rule, worked out with nothing from the code.
pub fn Tariff.tier_of(self, peaks: [Int]) -> Int {
  total = peaks.sorted().last_items(3).sum()
  @thresholds().count(from => total >= 3 * from)
}

pub fn Tariff.tiers(self) -> Tiers {
  @thresholds().map(from => Tier { from_kw: Kilo.units(from), monthly_nok: Nok.units(from) })
}

type MarginWh = Int where 0 <= it <= 2_000

// For generated households, so that many have no margin at all.
pub type Margin = zero | of(MarginWh)

pub fn Margin.wh(self) -> Int {
  if self is :of(wh) { wh } else { 0 }
}

// The body of a `PUT /household`. By default it has README.md's settings, where tier 2 ends at 5 kW
// and the margin is 0.1 kWh. A text is sent as it is, so that it can be invalid, and a none is left
// out.
pub fn settings_json(
  target_tier: Int = 2,
  usual_peak_kw: Kilo = 3,
  tiers: Str = usual_tiers,
  house_kw: Kilo = 1,
  margin_kwh: Str? = none,
  charger_kw: Str = "11",
  watts_per_amp: Str? = none,
) -> Text {
  margin = if margin_kwh is some(kwh) { ",\"margin_kwh\":{kwh}" } else { "" }
  amps = if watts_per_amp is some(watts) { ",\"watts_per_amp\":{watts}" } else { "" }
  """
    \{"tiers":{tiers},"target_tier":{target_tier},
    "charger_kw":{charger_kw},"house_kw":{house_kw},"usual_peak_kw":{usual_peak_kw}{margin}{amps}}
    """
}

const example_settings = settings_json()

// With no margin, a scene's figures show a tier's very edge.
pub const no_margin = settings_json(margin_kwh: "0")

// Returns the owner of a new household.
pub fn set_up(name: Str, settings: Str = example_settings) -> TestClient {
  owner = sign_up(name)
  expect owner.put("/household", settings).status() == 200
  owner
}

pub data Clients { owner: TestClient, driver: TestClient, charger: TestClient, meter: TestClient }

// Sets up a household for "ann" at this time, with a key for each role and no readings.
pub fn household_at(local: Str, settings: Str = example_settings) -> Clients {
  skip_to(local)
  owner = set_up("ann", settings)
  clients = Clients {
    driver: with_key(owner, "driver"),
    charger: with_key(owner, "charger"),
    meter: with_key(owner, "meter"),
    owner,
  }

  skip_to(local)  // Signing up takes time.
  clients
}

// Returns the owner of such a household at 01:00 on 10 January. The month has these peaks, from the
// 2nd on, so by default an hour has room for 5.199 kWh.
pub fn january_night(peaks: List<Text> = ["4.9", "4.9"]) -> TestClient {
  Clients { owner, meter, .. } = household_at("01-10T01:00")
  for index, kwh in peaks { report(meter, "01-0{index + 2}T17:00", kwh) }
  skip_to("01-10T01:00")
  owner
}

pub fn issue_key(owner: TestClient, label: Str, role: Str) -> Reply {
  owner.post("/keys", json.object().put("label", label).put("role", role).finish())
}

pub fn holder_of(key: Reply) -> TestClient {
  as_user(key.text_at("label")).with_header("authorization", "Bearer {key.text_at("key")}")
}

pub fn with_key(owner: TestClient, role: Str) -> TestClient {
  holder_of(issue_key(owner, role, role))
}

// Reads a time such as "03-01T10:00", in 2027 and in Norway's winter time.
pub fn at(local: Str) -> Moment {
  time.parse("2027-{local}:00+01:00") else panic("that's a time")
}

pub fn skip_to(local: Str) { skip_to_moment(at(local)) }

// The clock moves by whole milliseconds, so without the extra one it could stop just short.
pub fn skip_to_moment(moment: Moment) { move_clock(moment - Clock.now() + 1ms) }

pub fn reading_json(from: Str, kwh: Str, length: Duration = 1h) -> Text {
  "\{\"from\":\"{at(from)}\",\"to\":\"{at(from) + length}\",\"kwh\":{kwh}}"
}

pub fn report_all(meter: TestClient, readings: [Text]) -> Reply {
  meter.post("/readings", "\{\"readings\":[{readings.join(",")}]}")
}

pub fn report(meter: TestClient, from: Str, kwh: Str, length: Duration = 1h) {
  expect report_all(meter, [reading_json(from, kwh, length)]).status() == 200
}

pub fn ask(driver: TestClient, kwh: Int, by: Str, car: Str = "") -> Reply {
  driver.post(
    "/needs",
    json.object().put("kwh", kwh).put("by", "{at(by)}").put("car", car).finish(),
  )
}

pub fn add_routine(
  driver: TestClient,
  kwh: Int,
  days: List<Text>,
  from: Str,
  by: Str,
  car: Str = "",
) -> Reply {
  times = json.object().put("days", days).put("from", from).put("by", by)
  driver.post("/routines", times.put("kwh", kwh).put("car", car).finish())
}

pub const working_days: List<Text> = ["mon", "tue", "wed", "thu", "fri"]
pub const every_day: List<Text> = ["mon", "tue", "wed", "thu", "fri", "sat", "sun"]

pub fn sundays_of(driver: TestClient, kwh: Int) -> Reply {
  add_routine(driver, kwh, ["sun"], "17:00", "07:00")
}

// An amount in kWh or kW, as watt-hours or watts.
pub fn units_at(reply: Reply, path: Str) -> Int { json.decode<Kilo>(reply.json_at(path)).units }

pub fn room_in(limit: Reply) -> Int? { json.decode<Kilo?>(limit.json_at("room_kwh"))?.units }

pub fn valid_until(limit: Reply) -> Moment { json.decode<Moment>(limit.json_at("valid_until")) }

pub fn amps_in(limit: Reply) -> (Int?, Moment) {
  (json.decode<Int?>(limit.json_at("limit_a")), valid_until(limit))
}

// What a charger draws under this limit. It goes by `limit_a` if it takes amperes.
pub fn watts_drawn(limit: Reply, watts_per_amp: Int?) -> Int {
  per_amp = watts_per_amp else return units_at(limit, "limit_kw")
  limit.int_at("limit_a") * per_amp
}

pub fn charges_in(plan: Reply) -> List<Text> {
  List.filled_by(plan.int_at("hours.size"), hour => plan.json_at("hours.{hour}.charge_kwh"))
}

pub fn hours_of(count: Size, kwh: Text) -> List<Text> { List.filled(count, kwh) }

// That's more than `january_night` has room for.
pub fn ask_for_60_kwh(driver: TestClient) { expect ask(driver, 60, "01-10T06:00").status() == 201 }
