// Holds each hour under its day's cap, as far as that costs the cars nothing.
import ./calendar { seconds_per_hour }
import ./day_caps { DayCaps, free_caps, usual_caps }
import ./outlook { Outlook }
import ./search
import ./supply { Stretch }
import ./units { Wh }

// Each hour's fill, from this one to the last deadline. They start at their days' caps, and go down
// together toward the usual peak until a car would lose by that. The hours that it depends on are
// then pinned, by raising their floors, and the rest go on down.
pub fn choose(outlook: Outlook, caps: DayCaps) -> List<Wh> {
  spec least = min(caps.today, outlook.month.usual_cap(outlook.day))
  claim result.size > 0 and least <= result[0] <= caps.today

  // Holding hours down costs the cars nothing.
  claim served(outlook, result) == served(outlook, at_caps(outlook, caps))

  var fills = at_caps(outlook, caps), floors = at_caps(outlook, usual_caps(outlook))
  most = served(outlook, fills)

  // `one_step_short` has the fills lowered a watt-hour further than the cars can bear, which shows
  // the hours to pin. A cap that sets a new peak is as low as it can be already, so the first round
  // takes a watt-hour off each of those.
  free = free_caps(outlook)
  var one_step_short = at_caps(outlook, DayCaps {
    today: search.lowered_to(caps.today, max(caps.today - 1, 0), free.today),
    tomorrow: search.lowered_to(caps.tomorrow, max(caps.tomorrow - 1, 0), free.tomorrow),
  })

  // This ends because `bound` falls in every round: once the hours that held it up are pinned, one
  // watt-hour less costs the cars nothing. Each round after the first pins a new hour, so there are
  // few.
  loop {
    invariant fills.size > 0 and least <= fills[0] <= caps.today
    invariant floors.size == fills.size and least <= floors[0]
    invariant every fill in fills { fill <= caps.highest() }

    hours = supply.by_hour(outlook, one_step_short)
    for hour in 0..fills.size {
      invariant floors.size == fills.size and least <= floors[0]

      if is_bottleneck(outlook, hours, hour) { floors[hour] = fills[hour] }
    }

    bound = search.lowest(caps.highest(), tried => {
      served(outlook, lowered_to(fills, tried, floors)) == most
    })

    fills = lowered_to(fills, bound, floors)
    if bound == 0 { return fills }
    one_step_short = lowered_to(fills, bound - 1, floors)
  }
}

// Gives each hour its day's cap, from this one to the last deadline.
fn at_caps(outlook: Outlook, caps: DayCaps) -> List<Wh> {
  List.filled_by(max(outlook.last_due().ceil_div(seconds_per_hour), 1), hour => {
    if hour * seconds_per_hour < outlook.midnight { caps.today } else { caps.tomorrow }
  })
}

// The joules that the cars get from these fills.
fn served(outlook: Outlook, fills: [Wh]) -> Int {
  supply.delivered(supply.by_hour(outlook, fills), outlook.demands)
}

fn lowered_to(fills: [Wh], bound: Wh, floors: [Wh]) -> List<Wh> {
  List.filled_by(fills.size, hour => search.lowered_to(fills[hour], bound, floors[hour]))
}

// Whether one more watt in this hour would get the cars more.
fn is_bottleneck(outlook: Outlook, hours: [Stretch], hour: Size) -> Bool {
  var raised = copy hours
  raised[hour].watts += 1
  supply.delivered(raised, outlook.demands) > supply.delivered(hours, outlook.demands)
}
