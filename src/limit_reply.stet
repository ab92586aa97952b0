// The reply to `GET /limit`.
import json { Json }
import ./access { Viewer }
import ./amperes { Amps, Steps }
import ./calendar { seconds_per_hour }
import ./limit_spec { has_right_amps, is_right, must_wait }
import ./planner
import ./saved_months { standing_of }
import ./situation { Situation, room_at, situation_at }
import ./state { State }
import ./units { Kilo }

pub data LimitReply {
  limit_kw: Kilo,
  limit_kwh: Kilo,
  limit_a: Amps?,
  valid_until: Moment,
  need_id: Text?,
  used_kwh: Kilo,
  room_kwh: Kilo?,
  tier_in_force: Int,
}

pub LimitReply is Json { writes_null = true }

pub fn limit_at(state: State, viewer: Viewer, now: Moment) -> LimitReply {
  claim succeeds == (viewer.saved_household(state) is not none)
  claim if succeeds {
    is_right(
      result,
      standing_of(state, viewer, calendar.date_of(now).year_month()),
      state,
      viewer,
      now,
    )
  }

  claim if succeeds { has_right_amps(result, state, viewer, now) }

  // A wait goes by the very room that the limit shows.
  claim if succeeds { result.room_kwh?.units == room_at(state, viewer, now) }

  situation = situation_at(state, viewer, now)
  prove situation.outlook.hour.is_waiting() == must_wait(state, viewer, now)
  prove viewer.saved_household(state) is some(household)
    and household.margin_kwh.units == situation.outlook.month.margin
  prove viewer.saved_household(state) is some(household)
    and household.watts_per_amp == situation.watts_per_amp
  prove viewer.saved_household(state) is some(household)
    and household.night_loads() == situation.outlook.night_loads
  describe_limit(situation)
}

pub fn describe_limit(situation: Situation) -> LimitReply {
  Situation { now, outlook, open_needs, watts_per_amp } = situation
  (offer, hour) = (planner.offer(outlook), outlook.hour)
  step = watts_per_amp.map(per_amp => {
    Steps(offer.watts, hour.unmetered_from(), outlook.night_loads.charger, per_amp).at(hour.elapsed)
  })

  served = open_needs.first_where(listed => listed.has_begun(now) and listed.need().remaining() > 0)
  LimitReply {
    limit_kw: Kilo.units(offer.watts),
    limit_kwh: Kilo.units(offer.wh),
    limit_a: step?.amps,
    valid_until: calendar.start_of_hour(now) + 1s * (step?.until else seconds_per_hour),
    need_id: served.map(listed => copy listed.id()),
    used_kwh: Kilo.units(hour.usage.wh),
    room_kwh: outlook.room_now().map(wh => Kilo.units(wh)),
    tier_in_force: outlook.month.tier_in_force(),
  }
}
