// Sends generated requests to the server, and compares its answers with a plain ledger's.
import json
import time { YearMonth }
import server/scenarios { Reply, TestClient, kill, start }
import ./helpers {
  amps_in, at, report_all, room_in, sign_up, skip_to_moment, units_at, with_key, with_server,
}
import ./ledger { Entry, Ledger, Settings, clock_date, hour_start }

with scenarios

table Start    | time: Str {
  new_month    | "03-31T22:20"
  spring_shift | "03-28T01:20"
  autumn_shift | "10-31T01:20"  // The month ends that night, too.
  short_month  | "02-27T21:20"
  mid_month    | "06-15T12:20"
}

table Gap  | length: Duration {
  minutes  | 10m
  an_hour  | 1h
  hours    | 7h
  a_day    | 24h
  two_days | 49h
}

type Tens = Int where 0 <= it <= 6
type HalfKwhs = Int where 0 <= it <= 24
type Excess = Int where -1 <= it <= 1
type Tier = Int where 1 <= it <= 4

// A reading for this hour or an earlier one. Round amounts make ties and exact thresholds likely.
data Sent { ago: Gap?, minutes: Tens, half_kwhs: HalfKwhs, is_just_under: Bool }

type Action =
  | report(Sent, Sent)
  | report_the_most(Sent, excess: Excess)
  | report_all_again
  | correct(Sent)
  | contradict_corrections(is_owner: Bool)
  | agree(is_next_month: Bool, tier: Tier)
  | withdraw(is_next_month: Bool)
  | change(Settings)
  | ask_for_everything
  | wait(Gap)
  | crash

type Actions = List<Action> where it.size <= 24

type Scene {
  owner: TestClient,
  meter: TestClient,
  charger: TestClient,
  now: Moment,
  ledger: Ledger,
  sent: List<Entry> = [],
  corrections: List<Entry> = [],
  is_needed_until: Moment = Moment.epoch(),
}

fn Scene.entry(self, sent: Sent) -> Entry {
  from = hour_start(@now - (sent.ago?.length else 0s))
  wh = max(sent.half_kwhs * 500 - if sent.is_just_under { 1 } else { 0 }, 0)
  Entry { from, to: min(from + 10m * sent.minutes, @now), wh }
}

fn Scene.month(self, months_ahead: Int) -> YearMonth {
  clock_date(@now).year_month().plus_months(months_ahead) else panic("it's 2027")
}

fn Scene.report(edit self, sender: TestClient, entries: List<Entry>) {
  receipt = report_all(sender, entries.map(entry => entry.json()))
  if entries.any(entry => @ledger.refuses(entry)) {
    expect receipt.status() == 400
    return
  }

  var recorded = 0
  for entry in entries { recorded += Int(@ledger.report(entry)) }
  expect receipt.int_at("recorded") == recorded
  expect receipt.int_at("ignored") == entries.size - recorded
}

// What's refused isn't sent again, since it would take all the rest with it.
fn Scene.send(edit self, entries: List<Entry>) {
  @sent.extend(entries.filter(entry => not @ledger.refuses(entry)))
  @report(@meter, entries)
}

fn Scene.act(edit self, action: Action) {
  earlier_room = @ledger.room(@now)
  match action {
    :report(first, second) => {
      entries: List<Entry> = [@entry(first), @entry(second)]
      @send(entries)
    }
    :report_the_most(sent, excess) => {
      entry = @entry(sent)
      @send([Entry { ..entry, wh: @ledger.settings.most_in(entry.to - entry.from) + excess }])
    }
    :report_all_again => @report(@meter, @sent.reversed())
    :contradict_corrections(is_owner) => {
      higher = @corrections.map(entry => Entry { ..entry, wh: entry.wh + 500 })
      @report(if is_owner { @owner } else { @meter }, higher)
    }
    :correct(sent) => {
      expect @owner.post("/corrections", @entry(sent).json()).status() == 204
      @ledger.correct(@entry(sent))
      @corrections.push(@entry(sent))
    }
    :agree(is_next_month, tier) => {
      month = @month(Int(is_next_month))
      expect @owner.put("/months/{month}/agreement", "\{\"tier\":{tier}}").status() == 200
      @ledger.agreements[month] = tier
    }
    :withdraw(is_next_month) => {
      month = @month(Int(is_next_month))
      expect @owner.delete("/months/{month}/agreement").status() == 204
      _ = @ledger.agreements.swap_remove(month)
    }
    :change(settings) => {
      expect @owner.put("/household", settings.json()).status() == 200
      @ledger.change_settings(settings)
    }
    :ask_for_everything => if @now >= @is_needed_until {
      @is_needed_until = hour_start(@now) + 1h
      need = json.object().put("kwh", 1_000).put("by", "{@is_needed_until}").finish()
      expect @owner.post("/needs", need).status() == 201
    }
    :wait(gap) => {
      @now += gap.length
      skip_to_moment(@now)
    }
    :crash => {
      kill()
      start([])
    }
  }

  if action is :correct(_) | :agree(_, _) | :withdraw(_) | :change(_) {
    @ledger.note_lowering(earlier_room, @now)
  }
}

fn Scene.check_month(self, month: YearMonth) {
  (reply, peaks) = (@owner.get("/months/{month}"), @ledger.peaks(month))
  expect reply.int_at("tier_so_far") == @ledger.tier_so_far(month)
  expect reply.int_at("tier_in_force") == @ledger.tier_in_force(month)
  expect units_at(reply, "average_kw") == peaks.sorted().last_items(3).sum() / 3
  expect List.filled_by(reply.int_at("days.size"), i => units_at(reply, "days.{i}.peak_kwh"))
    == peaks.filter(peak => peak > 0)

  coverage = @ledger.coverage(month, @now)
  expect reply.int_at("partial_hours") == coverage.count(length => 0s < length < 1h)
  expect reply.int_at("missing_hours") == coverage.count(length => length == 0s)
}

fn Scene.check_limit(self) {
  skip_to_moment(@now)  // Requests and restarts take time, which the ledger doesn't count.
  (reply, settings) = (@charger.get("/limit"), @ledger.settings)
  (reading, end) = (@ledger.fullest_reading(hour_start(@now)), hour_start(@now) + 1h)
  room = @ledger.room(@now)
  expect units_at(reply, "used_kwh") == reading.wh and room_in(reply) == room
  expect reply.int_at("tier_in_force") == @ledger.tier_in_force(@month(0))

  // If the house and the charger draw all that they may, and the meter adds the margin to that, the
  // month keeps its tier.
  (watts, unmetered) = (units_at(reply, "limit_kw"), (end - reading.to).seconds())
  var after = copy @ledger
  wh = reading.wh + ((watts + settings.house_at(@now)) * unmetered).ceil_div(3_600)
  after.entries.push(Entry { from: reading.from, to: end, wh: wh + settings.margin_wh() })
  expect watts == 0 or after.tier_so_far(@month(0)) <= @ledger.tier_in_force(@month(0))

  expect amps_in(reply) == @ledger.amps(watts, @now)

  if @ledger.is_waiting(@now) {
    expect watts == 0 and units_at(reply, "limit_kwh") == 0
    expect units_at(@owner.get("/plan"), "hours.0.charge_kwh") == 0
  } else if @now < @is_needed_until {
    // A car that needs it gets all of the room that the house and the margin leave.
    usable = room.map(all => all - settings.margin_wh()) else 1_000_000
    spare = usable * 3_600 / unmetered - settings.house_at(@now)
    most = spare.clamp(0, settings.charger_kw * 1_000)
    expect units_at(reply, "limit_kwh") == most * (end - @now).seconds() / 3_600
  }
}

test "whatever the owner and the meter send, the server agrees with a plain ledger" (
  beginning: Start,
  settings: Settings,
  actions: Actions,
) {
  set_time_limit(120s)
  with_server(() => {
    now = at(beginning.time)
    skip_to_moment(now)
    owner = sign_up("ann")
    (meter, charger) = (with_key(owner, "meter"), with_key(owner, "charger"))
    var scene = Scene { owner, meter, charger, now, ledger: Ledger { settings } }
    for action in [Action.change(settings)] + actions {
      scene.act(action)
      for months_ahead in -1..=1 { scene.check_month(scene.month(months_ahead)) }
      scene.check_limit()
    }
  })
}
