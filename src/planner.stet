// Chooses how high this hour should go, so that the cars get their charge with peaks that are as
// low as that allows. It only proposes: `charging.offer` keeps the tier.
//
// From an `Outlook`, day_caps.stet chooses a cap for today and one for tomorrow, and then
// hour_fills.stet chooses each hour's fill. Both ask supply.stet what a choice would deliver. The
// words are explained in allowance.stet.
import ./charging { Offer, final_wh }
import ./day_caps
import ./hour_fills
import ./outlook { Outlook }
import ./supply

// Whether every demand can be met with no hour above the usual peak.
fn fits_under_usual_peak(outlook: Outlook) -> Bool {
  usual = day_caps.usual_caps(outlook)
  supply.meets(supply.by_day(outlook, usual.today, usual.tomorrow), outlook.demands)
}

pub fn offer(outlook: Outlook) -> Offer {
  spec month = outlook.month
  spec day = outlook.day
  spec hour = outlook.hour

  // The limit leaves the house its usual peak by day, and its other power by night.
  spec is_daytime = outlook.daytime_today.start <= 0 and outlook.daytime_today.end > 0
  spec house = if is_daytime { month.usual_peak } else { outlook.night_loads.house }
  claim result.watts == 0 or final_wh(hour, house, result.watts) <= month.charging_ceiling(day)
  claim result.watts == 0 or month.can_bear(day, final_wh(hour, house, result.watts) + month.margin)
  claim result.wh == 0 or month.can_bear(day, hour.usage.wh + result.wh + month.margin)

  // No demand takes the room that's kept for later days.
  claim result.watts == 0
    or final_wh(hour, house, result.watts) <= month.ceiling_keeping(day, outlook.level.wh)

  // The energy and the power say the same, and the charger can draw it.
  claim result.wh == result.watts * (3_600 - hour.elapsed) / 3_600
  claim result.watts <= outlook.night_loads.charger

  // The charger gets nothing while it waits for the meter, and otherwise the room under the usual
  // peak, unless the next day has more use for that.
  claim if hour.is_waiting() { result.watts == 0 }
  claim hour.is_waiting()
    or result.watts == outlook.night_loads.charger
    or final_wh(hour, house, result.watts + 1) > min(month.least_cap(day), month.usual_peak)

  // Needs that fit under the usual peak take the hour there and no higher, whatever peaks are set.
  claim if fits_under_usual_peak(outlook)
      and not hour.is_waiting()
      and result.watts < outlook.night_loads.charger {
    final_wh(hour, house, result.watts + 1) > month.usual_cap(day)
  }

  claim if fits_under_usual_peak(outlook) and result.watts > 0 {
    final_wh(hour, house, result.watts) <= month.usual_peak
  }

  fill = if fits_under_usual_peak(outlook) {
    outlook.month.usual_cap(outlook.day)
  } else {
    hour_fills.choose(outlook, day_caps.choose(outlook))[0]
  }

  charging.offer(outlook.month, outlook.day, outlook.hour, outlook.loads_at(0), fill)
}
