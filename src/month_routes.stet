// How a month stands, what each tier buys its bookings, and the owner's agreement to a higher tier
// for it.
import error
import json { Json }
import time { Date, YearMonth }
import server/http { Request, Response, SignedIn }
import server/private_rows { Private }
import server/verbs { Verbs }
import ./access { Viewer }
import ./allowance { Month }
import ./bookings { Booking }
import ./calendar { seconds_per_hour }
import ./charging { Loads }
import ./month_level { MonthLevel }
import ./peaks
import ./readings { Day }
import ./saved_months { standing_of }
import ./saved_routines { bookings_to_come }
import ./state { Agreement, State, database }
import ./tariff { TierNumber }
import ./units { Kilo, Nok }
import ./waits

pub fn add_routes(edit router: http.Router<Text>) {
  router.read("GET /months/:month", show)
  router.read("GET /months/:month/bookings", show_bookings)
  router.write("PUT /months/:month/agreement", agree)
  router.write("DELETE /months/:month/agreement", withdraw)
}

data DayReply { date: Date, peak_hour: Moment, peak_kwh: Kilo, counts: Bool }

pub data MonthReply {
  month: YearMonth,
  average_kw: Kilo,
  tier_so_far: Int,
  monthly_nok: Nok,
  agreed_tier: Int?,
  tier_in_force: Int,
  partial_hours: Int,
  missing_hours: Int,
  days: List<DayReply>,
}

MonthReply is Json { writes_null = true }

pub fn describe(state: State, viewer: Viewer, month: YearMonth, now: Moment) -> MonthReply {
  metered = calendar.dates_in(month).map(date => viewer.day(state, date))
  reply_for(month, standing_of(state, viewer, month), metered, now)
}

fn reply_for(month: YearMonth, standing: Month, metered: [Day], now: Moment) -> MonthReply {
  top_days = peaks.top_days(standing.peaks)

  var days = List<DayReply>(), partial_hours = 0, missing_hours = 0
  for index, date in calendar.dates_in(month) {
    ended = metered[index].hours[..calendar.hours_ended(date, now)]
    partial_hours += ended.count(usage => 0 < usage.seconds < seconds_per_hour)
    missing_hours += ended.count(usage => usage.seconds == 0)

    if standing.peaks[index] == 0 { continue }
    days.push(DayReply {
      date,
      peak_hour: calendar.start_of(date) + 1h * metered[index].peak_hour(),
      peak_kwh: Kilo.units(standing.peaks[index]),
      counts: top_days.has(index),
    })
  }

  MonthReply {
    month,
    // Rounding up could show the next tier's threshold.
    average_kw: Kilo.units(peaks.top_total(standing.peaks) / 3),
    tier_so_far: standing.tier_so_far(),
    monthly_nok: standing.fee(standing.tier_so_far()),
    agreed_tier: standing.agreed_tier,
    tier_in_force: standing.tier_in_force(),
    partial_hours,
    missing_hours,
    days,
  }
}

fn show(caller: SignedIn<Text>, request: Request, month: YearMonth) -> MonthReply {
  now = Clock.now()
  database.read(request, state => {
    describe(state, access.viewer_for(state, caller, :see_usage), month, now)
  })
}

fn check_is_this_or_next(month: YearMonth, now: Moment) {
  months_ahead = calendar.date_of(now).year_month().months_until(month)
  error.check(0 <= months_ahead <= 1, "it must be this month or the next", code: "wrong_month")
}

data TierReply { tier: Int, extra_nok: Nok, level_kw: Kilo, shortfall_kwh: Kilo }
pub data BookingsReply is Json { count: Int, kwh: Kilo, tiers: List<TierReply> }

pub fn describe_bookings(
  state: State,
  viewer: Viewer,
  month: YearMonth,
  now: Moment,
) -> BookingsReply {
  today = calendar.date_of(now)
  first_day_left = if month == today.year_month() { today.day - 1 } else { 0 }
  (standing, loads) = (standing_of(state, viewer, month), viewer.household(state).night_loads())
  bookings_reply(bookings_to_come(state, viewer, month, now), standing, first_day_left, loads)
}

fn bookings_reply(to_come: [Booking], standing: Month, day: Size, loads: Loads) -> BookingsReply {
  (demands, in_force) = (month_level.demands_of(to_come), standing.tier_in_force())

  var tiers = List<TierReply>()
  for tier in in_force..=standing.tiers.size {
    agreed = Month { ..standing, agreed_tier: TierNumber(tier) }
    level = MonthLevel(copy demands, agreed, day, loads)
    tiers.push(TierReply {
      tier,
      extra_nok: standing.fee(tier) - standing.fee(in_force),
      level_kw: Kilo.units(level.wh),
      shortfall_kwh: Kilo.units(level.shortfall(agreed, loads)),
    })
  }

  kwh = Kilo.units(to_come.sum(booking => booking.need.wh))
  BookingsReply { count: to_come.size, kwh, tiers }
}

fn show_bookings(caller: SignedIn<Text>, request: Request, month: YearMonth) -> BookingsReply {
  now = Clock.now()
  database.read(request, state => {
    viewer = access.viewer_for(state, caller, :see_usage)
    check_is_this_or_next(month, now)
    describe_bookings(state, viewer, month, now)
  })
}

data NewAgreement is Json { tier: TierNumber }

fn agree(
  caller: SignedIn<Text>,
  request: Request,
  month: YearMonth,
  new: NewAgreement,
) -> Response {
  database.write(request, caller, (state, tx) => {
    viewer = access.writer_for(state, tx, :manage)
    tier_count = viewer.household(state).tiers.size
    error.check(new.tier <= tier_count, "there's no such tier", code: "no_such_tier")
    check_is_this_or_next(month, tx.now)

    agreement = Agreement { tier: new.tier }
    waits.start_if_lowered(edit state, viewer, tx.now, changed => {
      changed.agreements.put((viewer.home(), month), Private(viewer.home(), agreement))
    })

    http.json_of(200, describe(state, viewer, month, tx.now))
  })
}

fn withdraw(caller: SignedIn<Text>, request: Request, month: YearMonth) -> Response {
  database.write(request, caller, (state, tx) => {
    viewer = access.writer_for(state, tx, :manage)
    waits.start_if_lowered(edit state, viewer, tx.now, changed => {
      changed.agreements.remove((viewer.home(), month))
    })

    http.empty(204)
  })
}
