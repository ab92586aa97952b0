// What the charger is offered for the rest of this hour.
import ./allowance { Month }
import ./calendar { Seconds, seconds_per_hour }
import ./readings { Usage }
import ./units { Watts, Wh }

pub data Loads { charger: Watts, house: Watts }

// The daytime's loads, given the night's. Nobody knows when in the daytime the house will reach its
// usual peak, so it's taken to be there all that time.
pub fn Loads.by_day(self, month: Month) -> Loads { Loads { ..self, house: month.usual_peak } }

// An hour that has run for `elapsed` seconds, and its latest reading. If the owner has lowered its
// room, they last did so `lowered_at` seconds into it.
pub data Hour { usage: Usage = Usage {}, elapsed: Seconds = 0, lowered_at: Seconds = 0 }
  where elapsed < seconds_per_hour

// Whether the meter has yet to say what was drawn under an earlier limit, which may have been
// higher.
pub fn Hour.is_waiting(self) -> Bool { @usage.seconds < @lowered_at }

// Nobody knows what has been used since the reading, so the charger is taken to have drawn its
// limit all that time. Counting from now would offer the same room again at every call.
pub fn Hour.unmetered_from(self) -> Seconds { min(@usage.seconds, @elapsed) }

fn Hour.unmetered_seconds(self) -> Int { seconds_per_hour - @unmetered_from() }

pub fn Hour.room_under(self, total: Wh) -> Wh { max(total - @usage.wh, 0) }

// What the tier leaves of an hour, which is none if the tier has no end.
pub fn room_in(month: Month, day: Size, hour: Hour) -> Wh? {
  if month.is_unlimited() { none } else { hour.room_under(month.ceiling(day)) }
}

// Where the hour is expected to end if the charger draws nothing more.
pub fn Hour.total_without_charging(self, loads: Loads) -> Int {
  @usage.wh + loads.house * @unmetered_seconds() / seconds_per_hour
}

// The steady power at which the charger, with the house beside it, ends the hour at `fill`.
pub fn Hour.charging_power(self, fill: Wh, loads: Loads) -> Watts {
  if @is_waiting() { return 0 }
  household_power = @room_under(fill) * seconds_per_hour / @unmetered_seconds()
  (household_power - loads.house).clamp(0, loads.charger)
}

// What the charger draws in an hour that has yet to begin, if that's filled to `fill`.
pub data Powers { by_day: Watts, by_night: Watts }

pub fn Powers.new(month: Month, night_loads: Loads, fill: Wh) -> Powers {
  Powers {
    by_day: Hour {}.charging_power(fill, night_loads.by_day(month)),
    by_night: Hour {}.charging_power(fill, night_loads),
  }
}

// The charger may draw `watts` until the hour ends, which comes to `wh`.
pub data Offer { watts: Watts, wh: Wh }

// Where the hour ends up, rounded up, if the house and the charger both draw steadily from its
// reading on. A reading from a clock that runs ahead only counts up to now.
pub spec fn final_wh(hour: Hour, house: Int, charger: Int) -> Int {
  seconds = 3_600 - min(hour.usage.seconds, hour.elapsed)
  hour.usage.wh + ((house + charger) * seconds).ceil_div(3_600)
}

// Every limit that a charger gets comes from here. `fill` is how high the hour is wanted to go,
// and can't take it into the margin under the month's ceiling.
pub fn offer(month: Month, day: Size, hour: Hour, loads: Loads, fill: Wh) -> Offer {
  require day < month.peaks.size

  // The tier holds whether the charger goes by the energy or by the power, and even if the hour
  // ends higher by the margin.
  claim result.wh == 0 or month.can_bear(day, hour.usage.wh + result.wh + month.margin)
  claim result.watts == 0
    or month.can_bear(day, final_wh(hour, loads.house, result.watts) + month.margin)

  // The hour goes no higher than it was wanted to, and leaves the later days their usual peaks.
  claim result.watts == 0
    or final_wh(hour, loads.house, result.watts) <= min(fill, month.charging_ceiling(day))

  // The energy is what that power comes to in the rest of the hour.
  claim result.wh == result.watts * (3_600 - hour.elapsed) / 3_600

  claim if hour.is_waiting() { result.watts == 0 }

  // Otherwise, one more watt would be too much for the charger, the fill or the margin.
  claim result.watts <= loads.charger
  claim hour.is_waiting()
    or result.watts == loads.charger
    or final_wh(hour, loads.house, result.watts + 1) > min(fill, month.charging_ceiling(day))

  watts = hour.charging_power(min(fill, month.charging_ceiling(day)), loads)
  Offer { watts, wh: watts * (seconds_per_hour - hour.elapsed) / seconds_per_hour }
}
