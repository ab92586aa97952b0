// A plain model of one household, for the scenes of 2027. It uses none of the server's code.
import json
import time { Date, YearMonth }
import ./helpers { Margin, Tariff, at }
import ./units { Kilo }

// The seconds since 1970, as Norwegian clocks show them.
fn clock_seconds(moment: Moment) -> Int {
  is_summer = at("03-28T02:00") <= moment < at("10-31T02:00")
  moment.seconds() + if is_summer { 7_200 } else { 3_600 }
}

pub fn clock_hour(moment: Moment) -> Int { clock_seconds(moment) / 3_600 % 24 }

pub fn clock_date(moment: Moment) -> Date { Date.from_day_number(clock_seconds(moment) / 86_400) }

pub fn hour_start(moment: Moment) -> Moment {
  Moment.from_seconds(moment.seconds() / 3_600 * 3_600)
}

type Target = Int where 1 <= it <= 4
type ChargerKw = Int where 1 <= it <= 22
type HouseWatts = Int where 0 <= it <= 6_000

pub data Settings {
  tariff: Tariff,
  target: Target,
  charger_kw: ChargerKw,
  house: HouseWatts,
  usual_peak: HouseWatts,
  margin: Margin?,  // It's left out if it's none.
}

pub fn Settings.json(self) -> Text {
  margin = if @margin is none { "" } else { ",\"margin_kwh\":{Kilo.units(@margin_wh())}" }
  """
    \{"tiers":{json.encode(@tariff.tiers())},"target_tier":{@target},"charger_kw":{@charger_kw},
    "house_kw":{Kilo.units(@house)},"usual_peak_kw":{Kilo.units(@usual_peak)}{margin}}
    """
}

pub fn Settings.margin_wh(self) -> Int { @margin?.wh() else 100 }

pub fn Settings.daytime_house(self) -> Int { max(@usual_peak, @house) }

pub fn Settings.house_at(self, moment: Moment) -> Int {
  if 6 <= clock_hour(moment) < 22 { @daytime_house() } else { @house }
}

pub data Entry { from: Moment, to: Moment, wh: Int }

pub fn Entry.json(self) -> Text {
  json.object().put("from", "{@from}").put("to", "{@to}").put("kwh", Kilo.units(@wh)).finish()
}

pub data Ledger {
  settings: Settings,
  agreements: Map<YearMonth, Int> = Map(),
  entries: List<Entry> = [],  // Every reading that hasn't been corrected.
  final_hours: Set<Moment> = Set(),
  lowered_at: Moment? = none,  // When the owner last lowered an hour's room.
}

pub fn Ledger.change_settings(edit self, settings: Settings) {
  if settings.tariff != @settings.tariff { @agreements = Map() }
  @settings = settings
}

// Returns whether the reading says more than was known of an hour that's still open.
pub fn Ledger.report(edit self, entry: Entry) -> Bool {
  if @final_hours.has(entry.from) { return false }
  known = @fullest_reading(entry.from)
  @entries.push(entry)
  (entry.wh, entry.to) > (known.wh, known.to)
}

pub fn Ledger.correct(edit self, entry: Entry) {
  _ = @final_hours.swap_remove(entry.from)
  if entry.to == entry.from + 1h { @final_hours.add(entry.from) }
  @entries.retain(other => other.from != entry.from)
  @entries.push(entry)
}

pub fn Ledger.fullest_reading(self, from: Moment) -> Entry {
  @entries.filter(entry => entry.from == from).max_by(entry => (entry.wh, entry.to))
    else Entry { from, to: from, wh: 0 }
}

// The 1st is at 0.
pub fn Ledger.peaks(self, month: YearMonth) -> List<Int> {
  var peaks = List.filled(month.last_day().day, 0)
  for entry in @entries {
    date = clock_date(entry.from)
    if date.year_month() == month { peaks[date.day - 1] = max(peaks[date.day - 1], entry.wh) }
  }

  peaks
}

pub fn Ledger.tier_so_far(self, month: YearMonth) -> Int { @settings.tariff.tier_of(@peaks(month)) }

pub fn Ledger.tier_in_force(self, month: YearMonth) -> Int {
  max(max(@settings.target, @agreements.get(month) else 0), @tier_so_far(month))
}

// How high an hour of `date` may go, which is none in the top tier.
pub fn Ledger.ceiling(self, date: Date) -> Int? {
  next_tier = try @settings.tariff.thresholds().get(@tier_in_force(date.year_month()))
  peaks = @peaks(date.year_month())
  others =
    peaks[..date.day - 1] + peaks[date.day..].map(peak => max(peak, @settings.daytime_house()))
  already_set = max(peaks[date.day - 1], peaks.sorted().last_items(3)[0])
  max(3 * next_tier - 1 - others.sorted().last_items(2).sum(), already_set)
}

pub fn Ledger.room(self, now: Moment) -> Int? {
  @ceiling(clock_date(now)).map(ceiling => ceiling - @fullest_reading(hour_start(now)).wh)
}

// Call this after each change of the owner's, with the room that there was before it.
pub fn Ledger.note_lowering(edit self, earlier_room: Int?, now: Moment) {
  room = @room(now) else return
  if room < (earlier_room else Int.max_value()) { @lowered_at = now }
}

pub fn Ledger.is_waiting(self, now: Moment) -> Bool {
  @lowered_at is some(time)
    and hour_start(time) == hour_start(now)
    and @fullest_reading(hour_start(now)).to < time
}
