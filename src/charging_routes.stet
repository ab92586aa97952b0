// The charger's limit.
import json { Json }
import server/http { Request, SignedIn }
import server/verbs { Verbs }
import ./access { Viewer }
import ./allowance { Month }
import ./calendar
import ./charging { Hour, Loads }
import ./planner { Demand, Outlook }
import ./state { State, database }
import ./units { Kilo }

pub fn add_routes(edit router: http.Router<Text>) { router.read("GET /limit", show_limit) }

fn outlook_at(state: State, viewer: Viewer, now: Moment) -> Outlook {
  household = viewer.household(state)
  (today, hour_start) = (calendar.date_of(now), calendar.start_of_hour(now))
  usage = viewer.day(state, today).hours[calendar.hour_of_day(now)]
  Outlook {
    month: viewer.month(state, today.year_month()),
    day: today.day - 1,
    next_month: viewer.month(state, calendar.month_after(today)),
    hour: Hour { usage, elapsed: (now - hour_start).seconds() },
    midnight: (calendar.end_of(today) - hour_start).seconds(),
    loads: Loads { charger: household.charger_kw.units, house: household.house_kw.units },
    demands: viewer.open_needs(state, now).map(((_, need)) => {
      Demand { wh: need.remaining(), due: (need.due - hour_start).seconds() }
    }),
  }
}

// What the tier leaves of an hour, which is none if the tier has no end.
fn room_kwh(month: Month, day: Size, hour: Hour) -> Kilo? {
  if month.is_unlimited() { none } else { Kilo.units(hour.room_under(month.ceiling(day))) }
}

data LimitReply {
  limit_kw: Kilo,
  limit_kwh: Kilo,
  valid_until: Moment,
  need_id: Text?,
  used_kwh: Kilo,
  room_kwh: Kilo?,
  tier_in_force: Int,
}

LimitReply is Json { writes_null = true }

fn show_limit(caller: SignedIn<Text>, request: Request) -> LimitReply {
  now = Clock.now()
  database.read(request, state => {
    viewer = access.viewer_for(state, caller, :see_limit)
    outlook = outlook_at(state, viewer, now)
    offer = outlook.offer()
    open_needs = viewer.open_needs(state, now)
    LimitReply {
      limit_kw: Kilo.units(offer.watts),
      limit_kwh: Kilo.units(offer.wh),
      valid_until: calendar.start_of_hour(now) + 1h,
      need_id: open_needs.first_where(((_, need)) => need.remaining() > 0).map(((id, _)) => id),
      used_kwh: Kilo.units(outlook.hour.usage.wh),
      room_kwh: room_kwh(outlook.month, outlook.day, outlook.hour),
      tier_in_force: outlook.month.tier_in_force(),
    }
  })
}
