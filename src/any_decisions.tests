// Follows a household through generated days in which its owner steps in.
import random
import server/scenarios
import ./helpers { log_in, report_all, with_server }
import ./ledger { Entry, Ledger, Settings, clock_date, hour_start }
import ./simulator { Habit, Home, Pace, Post, Season }

with scenarios

type AgreedTier = Int where 2 <= it <= 4

// What an owner may do, just before the charger asks for its limit.
type Decision = agree(AgreedTier) | withdraw | change(Settings) | correct_a_wild_reading
type Decisions = List<Decision> where it.size <= 6

// Three days with any tariff and target, several cars at once, and an owner who steps in. The seed
// chooses the needs, and when each decision is made.
data BusyDays {
  settings: Settings,
  season: Season,
  pace: Pace,
  is_meter_hourly: Bool,
  is_meter_high: Bool,  // By the least margin that the hour has had.
  post: Post,
  stops_at_need: Bool,
  habit: Habit,
  decisions: Decisions,
  seed: u32,
}

// The ledger has what the household will be billed for, whatever the server has been told.
fn decide(decision: Decision, home: Home, edit ledger: Ledger) {
  (owner, month) = (log_in("ann"), clock_date(home.now).year_month())
  match decision {
    :agree(tier) => {
      expect owner.put("/months/{month}/agreement", "\{\"tier\":{tier}}").status() == 200
      ledger.agreements[month] = tier
    }
    :withdraw => {
      expect owner.delete("/months/{month}/agreement").status() == 204
      _ = ledger.agreements.swap_remove(month)
    }
    :change(drawn) => {
      // Powers that change in mid-hour would misdescribe what the house has already drawn.
      Settings { house, usual_peak, .. } = if home.now == hour_start(home.now) {
        drawn
      } else {
        ledger.settings
      }

      settings = Settings { ..drawn, house, usual_peak }
      expect owner.put("/household", settings.json()).status() == 200
      ledger.change_settings(settings)
    }
    :correct_a_wild_reading => {
      end = hour_start(home.now)
      right = Entry { ..ledger.fullest_reading(end - 1h), to: end }
      wild = Entry { ..right, wh: ledger.settings.most_in(1h) }
      expect report_all(home.meter, [wild.json()]).status() == 200
      expect owner.post("/corrections", right.json()).status() == 204
      expect report_all(home.meter, [wild.json()]).status() == 200  // The meter tries again.
    }
  }
}

// Returns what the household is billed for. The house alone may pass a tier, if the owner has
// lowered it or its powers aren't inside it, but never in an hour that the charger has drawn in
// since the owner's last decision.
fn BusyDays.live_through(self) -> Ledger {
  reading_every = if @is_meter_hourly { 1h } else { @pace.step }
  var home = Home("{@season.first_day}T00:00", @settings.json(), reading_every)
  home.post = @post
  home.stops_at_need = @stops_at_need

  var ledger = Ledger { settings: @settings }, rng = random.new(@seed)
  steps = 72 * 3_600 / @pace.step.seconds()
  decided_at = @decisions.map(_ => home.now + @pace.step * rng.below(steps))
  for _ in 0..72 {
    (from, month) = (home.now, clock_date(home.now).year_month())
    while home.now < from + 1h {
      for index, decision in @decisions {
        if decided_at[index] != home.now { continue }
        decide(decision, home, edit ledger)
        home.has_charged_this_hour = false
      }

      if @is_meter_high {
        margin = ledger.settings.margin_wh()
        home.overcount = if home.now == from { margin } else { min(home.overcount, margin) }
      }

      if rng.below(4 * 3_600 / @pace.step.seconds()) == 0 {
        home.plug_in(rng.between(1, 60_000), home.now + @pace.step * rng.between(1, 20))
      }

      in_force = ledger.tier_in_force(month)
      home.watts_per_amp = ledger.settings.watts_per_amp
      home.live(@pace.step, @habit.draw(ledger.settings.house_at(from), edit rng))
      ledger.entries.push(home.reading_since(from))
      if home.has_charged_this_hour { expect ledger.tier_so_far(month) <= in_force }
    }
  }

  for month in @season.months() {
    expect home.driver.get("/months/{month}").int_at("tier_in_force") == ledger.tier_in_force(month)
  }

  ledger
}

test "whatever the owner decides, the charger never takes a month past its tier" (days: BusyDays) {
  set_time_limit(120s)
  with_server(() => { _ = days.live_through() })
}

// An agreement and corrections leave a month on course, which a lower tier or other powers may not.
test "a busy house within its two powers keeps to its target or its agreement" (
  drawn: BusyDays,
  tier: AgreedTier,
) {
  set_time_limit(120s)
  edge = drawn.settings.tariff.thresholds().get(drawn.settings.target) else 6_001
  (house, usual_peak) = (drawn.settings.house % edge, drawn.settings.usual_peak % edge)
  days = BusyDays {
    ..drawn,
    settings: Settings { ..drawn.settings, house, usual_peak },
    is_meter_high: false,  // It would show the house above its powers.
    decisions: drawn.decisions.map(decision => {
      if decision is :agree(_) { Decision.agree(tier) } else { :correct_a_wild_reading }
    }),
  }

  with_server(() => {
    ledger = days.live_through()
    for month in days.season.months() {
      expect ledger.tier_so_far(month)
        <= max(days.settings.target, ledger.agreements.get(month) else 0)
    }
  })
}

// The ways in which a household can be in tier 4 as an hour begins, and then leave it.
type Lowering = withdraw | agree_to_less | lower_the_target | correct_a_wild_reading
type Peak = Int where 0 <= it <= 6_000
type FiveMinutes = Int where 1 <= it <= 11

test "however and whenever the owner lowers the tier, the charger doesn't go on to break it" (
  settings: Settings,
  peaks: [Peak; 2],
  lowered_after: FiveMinutes,
  meter: Pace,
  post: Post,
) {
  set_time_limit(120s)
  lowering = each(Lowering.all)
  with_server(() => {
    var home = Home("03-10T01:00", settings.json(), meter.step), ledger = Ledger { settings }
    home.post = post
    from = home.now
    for index, wh in peaks {
      hour = from - 24h * (index + 1)
      ledger.entries.push(Entry { from: hour, to: hour + 1h, wh })
      expect report_all(home.meter, [ledger.entries[index].json()]).status() == 200
    }

    wild = Entry { ..ledger.entries[0], wh: settings.most_in(1h) }
    match lowering {
      :withdraw | :agree_to_less => decide(:agree(4), home, edit ledger)
      :lower_the_target => decide(:change(Settings { ..settings, target: 4 }), home, edit ledger)
      :correct_a_wild_reading => expect report_all(home.meter, [wild.json()]).status() == 200
    }

    home.plug_in(60_000, from + 1h)
    for _ in 0..lowered_after { home.live(5m, settings.house) }
    match lowering {
      :withdraw => decide(:withdraw, home, edit ledger)
      :agree_to_less => decide(:agree(2), home, edit ledger)
      :lower_the_target => decide(:change(settings), home, edit ledger)
      :correct_a_wild_reading =>
        expect log_in("ann").post("/corrections", ledger.entries[0].json()).status() == 204
    }

    home.has_charged_this_hour = false
    ledger.entries.push(home.reading_since(from))
    month = clock_date(from).year_month()
    for _ in lowered_after..12 {
      in_force = ledger.tier_in_force(month)
      home.live(5m, settings.house)
      ledger.entries.push(home.reading_since(from))
      if home.has_charged_this_hour { expect ledger.tier_so_far(month) <= in_force }
    }
  })
}
