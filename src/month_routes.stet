// How a month stands, and the owner's agreement to a higher tier for it.
import error
import json { Json }
import time { Date, YearMonth }
import server/http { Request, Response, SignedIn }
import server/private_rows { Private }
import server/verbs { Verbs }
import ./access { Viewer }
import ./allowance { Month }
import ./calendar { HourOfDay }
import ./peaks
import ./state { Agreement, State, database }
import ./tariff { TierNumber }
import ./units { Kilo, Nok }
import ./waits

pub fn add_routes(edit router: http.Router<Text>) {
  router.read("GET /months/:month", show)
  router.write("PUT /months/:month/agreement", agree)
  router.write("DELETE /months/:month/agreement", withdraw)
}

data DayReply { date: Date, peak_hour: Moment, peak_kwh: Kilo, counts: Bool }

pub data MonthReply {
  month: YearMonth,
  average_kw: Kilo,
  tier_so_far: Int,
  monthly_nok: Nok,
  agreed_tier: Int?,
  tier_in_force: Int,
  days: List<DayReply>,
}

MonthReply is Json { writes_null = true }

pub fn describe(state: State, viewer: Viewer, month: YearMonth) -> MonthReply {
  peak_hours = calendar.dates_in(month).map(date => viewer.day(state, date).peak_hour())
  reply_for(month, viewer.month(state, month), peak_hours)
}

fn reply_for(month: YearMonth, standing: Month, peak_hours: [HourOfDay]) -> MonthReply {
  top_days = peaks.top_days(standing.peaks)

  var days = List<DayReply>()
  for index, date in calendar.dates_in(month) {
    if standing.peaks[index] == 0 { continue }
    days.push(DayReply {
      date,
      peak_hour: calendar.start_of(date) + 1h * peak_hours[index],
      peak_kwh: Kilo.units(standing.peaks[index]),
      counts: top_days.has(index),
    })
  }

  MonthReply {
    month,
    // Rounding up could show the next tier's threshold.
    average_kw: Kilo.units(peaks.top_total(standing.peaks) / 3),
    tier_so_far: standing.tier_so_far(),
    monthly_nok: standing.fee(standing.tier_so_far()),
    agreed_tier: standing.agreed_tier,
    tier_in_force: standing.tier_in_force(),
    days,
  }
}

fn show(caller: SignedIn<Text>, request: Request, month: YearMonth) -> MonthReply {
  database.read(request, state => {
    describe(state, access.viewer_for(state, caller, :see_usage), month)
  })
}

data NewAgreement is Json { tier: TierNumber }

fn agree(
  caller: SignedIn<Text>,
  request: Request,
  month: YearMonth,
  new: NewAgreement,
) -> Response {
  database.write(request, caller, (state, tx) => {
    viewer = access.writer_for(state, tx, :manage)
    tier_count = viewer.household(state).tiers.size
    error.check(new.tier <= tier_count, "there's no such tier", code: "no_such_tier")
    months_ahead = calendar.date_of(tx.now).year_month().months_until(month)
    error.check(0 <= months_ahead <= 1, "it must be this month or the next", code: "wrong_month")

    agreement = Agreement { tier: new.tier }
    waits.start_if_lowered(edit state, viewer, tx.now, changed => {
      changed.agreements.put((viewer.home(), month), Private(viewer.home(), agreement))
    })

    http.json_of(200, describe(state, viewer, month))
  })
}

fn withdraw(caller: SignedIn<Text>, request: Request, month: YearMonth) -> Response {
  database.write(request, caller, (state, tx) => {
    viewer = access.writer_for(state, tx, :manage)
    waits.start_if_lowered(edit state, viewer, tx.now, changed => {
      changed.agreements.remove((viewer.home(), month))
    })

    http.empty(204)
  })
}
