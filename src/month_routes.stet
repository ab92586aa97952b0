// How a month stands.
import json { Json }
import time { Date, YearMonth }
import server/http { Request, SignedIn }
import server/verbs { Verbs }
import ./access
import ./calendar
import ./peaks
import ./state { database }
import ./tariff
import ./units { Kilo, Nok }

pub fn add_routes(edit router: http.Router<Text>) { router.read("GET /months/:month", show) }

data DayReply { date: Date, peak_hour: Moment, peak_kwh: Kilo, counts: Bool }

data MonthReply is Json {
  month: YearMonth,
  average_kw: Kilo,
  tier_so_far: Int,
  monthly_nok: Nok,
  days: List<DayReply>,
}

fn show(caller: SignedIn<Text>, request: Request, month: YearMonth) -> MonthReply {
  database.read(request, state => {
    viewer = access.viewer_for(state, caller, :see_usage)
    tiers = viewer.household(state).tiers
    month_peaks = viewer.peaks(state, month)
    top_days = peaks.top_days(month_peaks)

    var days = List<DayReply>()
    for index, date in calendar.dates_in(month) {
      if month_peaks[index] == 0 { continue }
      days.push(DayReply {
        date,
        peak_hour: calendar.start_of(date) + 1h * viewer.day(state, date).peak_hour(),
        peak_kwh: Kilo.units(month_peaks[index]),
        counts: top_days.has(index),
      })
    }

    total = peaks.top_total(month_peaks)
    tier_so_far = tariff.tier_for(tiers, total)
    MonthReply {
      month,
      average_kw: Kilo.units(total / 3),  // Rounding up could show the next tier's threshold.
      tier_so_far,
      monthly_nok: tiers[tier_so_far - 1].monthly_nok,
      days,
    }
  })
}
