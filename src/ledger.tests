// A plain model of one household, for the scenes of 2027. It uses none of the server's code.
import json
import time { Date, YearMonth }
import ./helpers { Margin, Tariff, at, every_day, settings_json }
import ./units { Kilo }

// The seconds since 1970, as Norwegian clocks show them.
fn clock_seconds(moment: Moment) -> Int {
  is_summer = at("03-28T02:00") <= moment < at("10-31T02:00")
  moment.seconds() + if is_summer { 7_200 } else { 3_600 }
}

pub fn clock_hour(moment: Moment) -> Int { clock_seconds(moment) / 3_600 % 24 }

pub fn clock_date(moment: Moment) -> Date { Date.from_day_number(clock_seconds(moment) / 86_400) }

pub fn hour_start(moment: Moment) -> Moment {
  Moment.from_seconds(moment.seconds() / 3_600 * 3_600)
}

type Target = Int where 1 <= it <= 4
type ChargerKw = Int where 1 <= it <= 22
type HouseWatts = Int where 0 <= it <= 6_000
pub type WattsPerAmp = Int where 100 <= it <= 1_000

pub data Settings {
  tariff: Tariff,
  target: Target,
  charger_kw: ChargerKw,
  house: HouseWatts,
  usual_peak: HouseWatts,
  margin: Margin?,  // It's left out if it's none.
  watts_per_amp: WattsPerAmp?,
}

pub fn Settings.json(self) -> Text {
  margin_kwh: Text? = @margin.map(margin => "{Kilo.units(margin.wh())}")
  settings_json(
    target_tier: @target,
    usual_peak_kw: Kilo.units(@usual_peak),
    tiers: json.encode(@tariff.tiers()),
    house_kw: Kilo.units(@house),
    margin_kwh: margin_kwh,
    charger_kw: "{@charger_kw}",
    watts_per_amp: json.encode(@watts_per_amp),
  )
}

pub fn Settings.margin_wh(self) -> Int { @margin?.wh() else 100 }

pub fn Settings.daytime_house(self) -> Int { max(@usual_peak, @house) }

// The most watt-hours that a reading of this length may have.
pub fn Settings.most_in(self, length: Duration) -> Int {
  1_000 + (@charger_kw * 1_000 + @daytime_house() + 50_000) * length.seconds() / 3_600
}

pub fn Settings.house_at(self, moment: Moment) -> Int {
  if 6 <= clock_hour(moment) < 22 { @daytime_house() } else { @house }
}

pub data Entry { from: Moment, to: Moment, wh: Int }

pub fn Entry.json(self) -> Text {
  json.object().put("from", "{@from}").put("to", "{@to}").put("kwh", Kilo.units(@wh)).finish()
}

// Routines go by half hours, so that the model can step through a month.
const step = 30m

type HalfHour = Int where 0 <= it < 48
type DayBits = Int where 1 <= it < 128  // Monday is the lowest.
type RoutineKwh = Int where 0 <= it <= 70

pub data Routine { kwh: RoutineKwh, days: DayBits, from: HalfHour, by: HalfHour }

fn Routine.is_on(self, weekday: Int) -> Bool { (@days >> (weekday - 1)) % 2 == 1 }

fn clock_text(time: HalfHour) -> Text { "{(time / 2).zero_pad(2)}:{(time % 2 * 30).zero_pad(2)}" }

pub fn Routine.json(self) -> Text {
  // Monday to Sunday.
  days = Date.from_day_number(4)
    .through(Date.from_day_number(10))
    .filter(date => @is_on(date.weekday()))
    .map(date => every_day[date.weekday() - 1])
  times = json.object().put("from", clock_text(@from)).put("by", clock_text(@by))
  times.put("kwh", @kwh).put("days", days).finish()
}

// The first moment at which clocks show this time or a later one.
fn moment_of(day_number: Int, time: HalfHour) -> Moment {
  shown = day_number * 86_400 + time * 1_800
  var moment = Moment.from_seconds(shown - 7_200)
  while clock_seconds(moment) < shown { moment += step }
  moment
}

pub data Booking { routine_id: Text, from: Moment, due: Moment, wh: Int }

pub data Ledger {
  settings: Settings,
  agreements: Map<YearMonth, Int> = Map(),
  entries: List<Entry> = [],  // Every reading that hasn't been corrected.
  final_hours: Set<Moment> = Set(),
  lowered_at: Moment? = none,  // When the owner last lowered an hour's room.
  routines: List<(Text, Routine)> = [],
  canceled: List<Booking> = [],
}

pub fn Ledger.change_settings(edit self, settings: Settings) {
  if settings.tariff != @settings.tariff { @agreements = Map() }
  @settings = settings
}

pub fn Ledger.refuses(self, entry: Entry) -> Bool {
  entry.wh > @settings.most_in(entry.to - entry.from) and entry != @fullest_reading(entry.from)
}

// Returns whether the reading says more than was known of an hour that's still open.
pub fn Ledger.report(edit self, entry: Entry) -> Bool {
  if @final_hours.has(entry.from) { return false }
  known = @fullest_reading(entry.from)
  @entries.push(entry)
  (entry.wh, entry.to) > (known.wh, known.to)
}

pub fn Ledger.correct(edit self, entry: Entry) {
  _ = @final_hours.swap_remove(entry.from)
  if entry.to == entry.from + 1h { @final_hours.add(entry.from) }
  @entries.retain(other => other.from != entry.from)
  @entries.push(entry)
}

pub fn Ledger.fullest_reading(self, from: Moment) -> Entry {
  @entries.filter(entry => entry.from == from).max_by(entry => (entry.wh, entry.to))
    else Entry { from, to: from, wh: 0 }
}

// The 1st is at 0.
pub fn Ledger.peaks(self, month: YearMonth) -> List<Int> {
  var peaks = List.filled(month.last_day().day, 0)
  for entry in @entries {
    date = clock_date(entry.from)
    if date.year_month() == month { peaks[date.day - 1] = max(peaks[date.day - 1], entry.wh) }
  }

  peaks
}

// How long the reading that's kept covers, for each of the month's hours that has ended.
pub fn Ledger.coverage(self, month: YearMonth, now: Moment) -> List<Duration> {
  var lengths = List<Duration>(), from = moment_of(month.first_day().day_number(), 0)
  while clock_date(from).year_month() == month and from + 1h <= now {
    lengths.push(@fullest_reading(from).to - from)
    from += 1h
  }

  lengths
}

pub fn Ledger.tier_so_far(self, month: YearMonth) -> Int { @settings.tariff.tier_of(@peaks(month)) }

pub fn Ledger.tier_in_force(self, month: YearMonth) -> Int {
  max(max(@settings.target, @agreements.get(month) else 0), @tier_so_far(month))
}

// How high an hour of `date` may go, which is none in the top tier.
pub fn Ledger.ceiling(self, date: Date) -> Int? {
  next_tier = try @settings.tariff.thresholds().get(@tier_in_force(date.year_month()))
  peaks = @peaks(date.year_month())
  others =
    peaks[..date.day - 1] + peaks[date.day..].map(peak => max(peak, @settings.daytime_house()))
  already_set = max(peaks[date.day - 1], peaks.sorted().last_items(3)[0])
  max(3 * next_tier - 1 - others.sorted().last_items(2).sum(), already_set)
}

pub fn Ledger.room(self, now: Moment) -> Int? {
  @ceiling(clock_date(now)).map(ceiling => ceiling - @fullest_reading(hour_start(now)).wh)
}

// Call this after each change of the owner's, with the room that there was before it.
pub fn Ledger.note_lowering(edit self, earlier_room: Int?, now: Moment) {
  room = @room(now) else return
  if room < (earlier_room else Int.max_value()) { @lowered_at = now }
}

pub fn Ledger.is_waiting(self, now: Moment) -> Bool {
  @lowered_at is some(time)
    and hour_start(time) == hour_start(now)
    and @fullest_reading(hour_start(now)).to < time
}

// Every booking that's due in the next nine weeks and isn't canceled, earliest deadline first.
fn Ledger.bookings(self, now: Moment) -> List<Booking> {
  var found = List<Booking>()
  for (routine_id, routine) in @routines {
    for day in clock_date(now).day_number()..=clock_date(now).day_number() + 63 {
      if not routine.is_on(Date.from_day_number(day).weekday()) { continue }
      due = moment_of(day, routine.by)
      from = [day - 1, day].map(it => moment_of(it, routine.from)).filter(it => it < due).max()
        else panic("the day before has one")
      booking = Booking { routine_id, from, due, wh: routine.kwh * 1_000 }
      if now < due and not @canceled.has(booking) { found.push(booking) }
    }
  }

  found.sorted_by(booking => booking.due)
}

pub fn Ledger.booked_needs(self, now: Moment) -> List<Booking> {
  @bookings(now).filter(booking => booking.due <= moment_of(clock_date(now).day_number() + 2, 0))
}

pub fn Ledger.bookings_to_come(self, month: YearMonth, now: Moment) -> List<Booking> {
  @bookings(now).filter(booking => {
    now < booking.from
      and [booking.from, booking.due - 1s].any(time => clock_date(time).year_month() == month)
  })
}

// The joules that the bookings get from a charger that fills each hour to `level`.
pub fn Ledger.delivered(self, bookings: [Booking], level: Int) -> Int {
  var drawn = Map<Moment, Int>(), total = 0
  for booking in bookings {
    var wanted = booking.wh * 3_600, now = booking.from
    while now < booking.due {
      watts = (level - @settings.house_at(now)).clamp(0, @settings.charger_kw * 1_000)
      given = min(wanted, watts * step.seconds() - (drawn.get(now) else 0))
      drawn.get_or_insert(now, 0) += given
      wanted -= given
      total += given
      now += step
    }
  }

  total
}

// Whether every day from `first` on can reach `level`, and any one of them the margin above it.
pub fn Ledger.lets_reach(self, first: Date, level: Int) -> Bool {
  (peaks, in_force) = (@peaks(first.year_month()), @tier_in_force(first.year_month()))
  filled = peaks[..first.day - 1] + peaks[first.day - 1..].map(peak => max(peak, level))
  for day in first.day - 1..peaks.size {
    var high = copy filled
    high[day] = max(high[day], level + @settings.margin_wh())
    if @settings.tariff.tier_of(high) > in_force { return false }
  }

  true
}

// No day can go above its own ceiling either, which leaves the later ones their usual peak.
pub fn Ledger.highest_level(self, first: Date) -> Int {
  ceilings = first.through(first.year_month().last_day()).filter_map(date => @ceiling(date))
  var level = max((ceilings.min() else 100_000) - @settings.margin_wh(), 0)
  for stride in [1_000, 30, 1] {
    while level >= stride and not @lets_reach(first, level - stride + 1) { level -= stride }
  }

  level
}

// The limit with no needs or routines, which fills the hour to the usual peak.
pub fn Ledger.unraised_watts(self, now: Moment) -> Int {
  if @is_waiting(now) { return 0 }
  (today, reading) = (clock_date(now), @fullest_reading(hour_start(now)))
  var wh = @settings.daytime_house()
  if @ceiling(today) is some(ceiling) { wh = min(wh, ceiling - @settings.margin_wh()) }
  unmetered = (reading.from + 1h - reading.to).seconds()
  spare = (wh - reading.wh) * 3_600 / unmetered - @settings.house_at(now)
  spare.clamp(0, @settings.charger_kw * 1_000)
}

// What `limit_a` and `valid_until` should be, if `limit_kw` is `watts`.
pub fn Ledger.amps(self, watts: Int, now: Moment) -> (Int?, Moment) {
  (from, end) = (@fullest_reading(hour_start(now)).to, hour_start(now) + 1h)
  per_amp = @settings.watts_per_amp else return (none, end)
  lower = if watts >= 6 * per_amp { watts / per_amp } else { 0 }
  higher = max(lower + 1, 6)
  if higher * per_amp > @settings.charger_kw * 1_000 { return (lower, end) }

  // The higher step takes one second after another, for as long as the energy lasts.
  var begins = end, joules = lower * per_amp * (end - from).seconds()
  loop {
    joules += (higher - lower) * per_amp
    if joules > watts * (end - from).seconds() { break }
    begins -= 1s
  }

  if now < begins { (lower, begins) } else { (higher, end) }
}
