// Runs the built server on the largest household that its limits allow, with real sockets and
// files. It starts in an empty folder, with the program's path in PROGRAM, and its address in URL.
import exec
import json { Json }
import settings
import tasks
import time
import unix
import web

type Kilo = Decimal(3)

data Login is Json { name: Text, password: Text }
data Joined is Json { token: Text }
data Tier { from_kw: Int, monthly_nok: Int }

data Settings is Json {
  tiers: List<Tier>,
  target_tier: Int = 1,
  charger_kw: Int = 100,
  house_kw: Int = 0,
  usual_peak_kw: Int = 0,
  watts_per_amp: Int = 100,
}

data Reading { from: Moment, to: Moment, kwh: Kilo }
data Report is Json { readings: List<Reading> }
data Receipt is Json { recorded: Int }
data Need is Json { kwh: Int, by: Moment, car: Text }
data Routine is Json { kwh: Int, days: List<Text>, from: Text, by: Text, car: Text }
data PlannedNeed { id: Text }
data HigherTier { tier: Int }
data Plan is Json { needs: List<PlannedNeed>, higher_tiers: List<HigherTier> }
data Bookings is Json { count: Int, tiers: List<HigherTier> }
data Month is Json { partial_hours: Int, missing_hours: Int }
data Limit is Json { limit_kw: Kilo, limit_a: Int }

// Starts the server, and waits until it says that it's ready.
fn start() -> exec.Child {
  program = settings.program("PROGRAM") else panic("PROGRAM isn't set")
  options = exec.Start { output: :pipe, error: :inherit, overrides: exec.any_environment() }
  :started(server) = exec.start(program, options) else panic("the server didn't start")
  if Exec.stream(server, :output)?.next() is none { panic("the server didn't start") }
  server
}

// Wide tiers and a large charger give the planner the most to search.
fn set_up(api: web.Client) {
  tiers =
    List.filled_by(20, i => Tier { from_kw: if i == 0 { 0 } else { 280 + i }, monthly_nok: i })
  body = json.encode(Settings { tiers })
  _ = api.request("/household", web.Request { method: "PUT", body: :json(body) })
}

// Sends the last 8,000 hours, in the largest batches.
fn load_history(api: web.Client) {
  this_hour = Moment.from_seconds(Clock.now().seconds() / 3_600 * 3_600)
  for batch in 0..8 {
    readings = List.filled_by(1_000, i => {
      to = this_hour - 1h * (batch * 1_000 + i)
      Reading { from: to - 1h, to, kwh: 1.234 }
    })

    receipt = api.post_json<Receipt>("/readings", json.encode(Report { readings }))
    if receipt.recorded != 1_000 { panic("a reading wasn't recorded") }
  }
}

// Each has a booking of 24 hours on every day.
fn add_routines(api: web.Client) {
  days: List<Text> = ["mon", "tue", "wed", "thu", "fri", "sat", "sun"]
  for hour in 10..20 {
    (from, by) = ("{hour}:01", "{hour}:01")
    routine = Routine { kwh: 1_000, days: copy days, from, by, car: "a".repeat(100) }
    _ = api.post("/routines", :json(json.encode(routine)))
  }
}

fn check_plans(api: web.Client, fewest_needs: Int, most_needs: Int) {
  began = Clock.monotonic()
  plans = tasks.map_index(8, _ => api.get_json<Plan>("/plan"))
  Console.print("8 plans at once took {Clock.monotonic() - began}")
  for plan in plans {
    if not (fewest_needs <= plan.needs.size <= most_needs) or plan.higher_tiers.size < 19 {
      panic("a plan is incomplete")
    }
  }

  limit = api.get_json<Limit>("/limit")
  if limit.limit_kw != 100 or limit.limit_a != 1_000 { panic("the charger is held back") }
}

// The history covers all of the month that it was 60 days ago.
fn check_history(api: web.Client) {
  month = api.get_json<Month>("/months/{time.date(Clock.now() - 24h * 60).year_month()}")
  if month.partial_hours != 0 or month.missing_hours != 0 { panic("an hour is incomplete") }
}

// Two days from now, it's this month or the next in Norway.
fn check_bookings(api: web.Client) {
  month = time.date(Clock.now() + 48h).year_month()
  began = Clock.monotonic()
  bookings = api.get_json<Bookings>("/months/{month}/bookings")
  Console.print("{bookings.count} bookings took {Clock.monotonic() - began}")
  if bookings.count < 10 or bookings.tiers.size != 20 { panic("the bookings are incomplete") }
}

fn main() {
  url = settings.url("URL") else panic("URL isn't set")
  var api = web.Client { site: web.site(url) }, server = start()
  login = Login { name: "ann", password: "a long password" }
  token = api.post_json<Joined>("/join", json.encode(login)).token
  api.auth = web.bearer_from_secret(copy token, url)

  set_up(api)
  load_history(api)
  for i in 1..=20 {
    need = Need { kwh: 1_000, by: Clock.now() + 1h * i, car: "a".repeat(100) }
    _ = api.post("/needs", :json(json.encode(need)))
  }

  // All of that is really on the disk.
  _ = exec.stop(server, :kill, 0s)
  server = start()

  check_history(api)
  check_plans(api, 20, 20)
  add_routines(api)
  check_plans(api, 30, 40)
  check_bookings(api)

  // On Windows, :term is a kill.
  stopped = exec.stop(server, :term, 10s)
  if stopped is not :exited(0) and Process.system() is not :windows {
    panic("the server didn't stop cleanly")
  }
}
