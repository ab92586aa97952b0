// The charger's limit.
import json { Json }
import server/http { Request, SignedIn }
import server/verbs { Verbs }
import ./access
import ./calendar
import ./charging { Hour, Loads }
import ./state { database }
import ./units { Kilo }

pub fn add_routes(edit router: http.Router<Text>) { router.read("GET /limit", show_limit) }

data LimitReply {
  limit_kw: Kilo,
  limit_kwh: Kilo,
  valid_until: Moment,
  used_kwh: Kilo,
  room_kwh: Kilo?,
  tier_in_force: Int,
}

LimitReply is Json { writes_null = true }

fn show_limit(caller: SignedIn<Text>, request: Request) -> LimitReply {
  now = Clock.now()
  database.read(request, state => {
    viewer = access.viewer_for(state, caller, :see_limit)
    household = viewer.household(state)
    (today, hour_start) = (calendar.date_of(now), calendar.start_of_hour(now))
    (month, day) = (viewer.month(state, today.year_month()), today.day - 1)
    usage = viewer.day(state, today).hours[calendar.hour_of_day(now)]
    hour = Hour { usage, elapsed: (now - hour_start).seconds() }
    loads = Loads { charger: household.charger_kw.units, house: household.house_kw.units }

    offer = charging.offer(month, day, hour, loads, month.free_level(day))
    LimitReply {
      limit_kw: Kilo.units(offer.watts),
      limit_kwh: Kilo.units(offer.wh),
      valid_until: hour_start + 1h,
      used_kwh: Kilo.units(usage.wh),
      room_kwh: if month.is_unlimited() {
        none
      } else {
        Kilo.units(hour.room_under(month.ceiling(day)))
      },
      tier_in_force: month.tier_in_force(),
    }
  })
}
