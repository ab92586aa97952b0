// What the charger can deliver today and tomorrow. Times are counted as in an `Outlook`.
import ./calendar { seconds_per_hour }
import ./charging { Hour, Powers }
import ./outlook { Outlook }
import ./timetable { Demand, Span, Timetable }
import ./units { Wh, joules_per_wh }

// A time in which the charger has one steady power. A supply is a list of these, in order.
pub data Stretch { span: Span, watts: Int }

// A stretch for each hour from this one on, given each one's fill.
pub fn by_hour(outlook: Outlook, fills: [Wh]) -> List<Stretch> {
  List.filled_by(fills.size, index => {
    (start, hour) = (index * seconds_per_hour, if index == 0 { outlook.hour } else { Hour {} })
    Stretch {
      span: Span { start: start + hour.elapsed, end: start + seconds_per_hour },
      watts: hour.charging_power(fills[index], outlook.loads_at(start)),
    }
  })
}

// The same supply, if every hour is filled to its day's cap. This is only for speed: a plan can try
// thousands of caps, and these seven stretches take the place of a list of up to 49.
pub fn by_day(outlook: Outlook, today: Wh, tomorrow: Wh) -> [Stretch; 7] {
  Outlook { hour, midnight, daytime_today, daytime_tomorrow, .. } = outlook
  this_hour = Stretch {
    span: Span { start: hour.elapsed, end: seconds_per_hour },
    watts: hour.charging_power(today, outlook.loads_at(0)),
  }

  later_today = Span { start: seconds_per_hour, end: midnight }
  after_midnight = Span { start: midnight, end: max(outlook.last_due(), midnight) }
  first = around_daytime(outlook, later_today, daytime_today, today)
  second = around_daytime(outlook, after_midnight, daytime_tomorrow, tomorrow)
  [this_hour, first[0], first[1], first[2], second[0], second[1], second[2]]
}

// The parts of `hours` before, in and after the daytime, any of which may be empty.
fn around_daytime(outlook: Outlook, hours: Span, daytime: Span, cap: Wh) -> [Stretch; 3] {
  Span { start, end } = hours
  (dawn, dusk) = (daytime.start.clamp(start, end), daytime.end.clamp(start, end))
  powers = Powers(outlook.month, outlook.night_loads, cap)
  [
    Stretch { span: Span { start, end: dawn }, watts: powers.by_night },
    Stretch { span: Span { start: dawn, end: dusk }, watts: powers.by_day },
    Stretch { span: Span { start: dusk, end }, watts: powers.by_night },
  ]
}

// What the charger can deliver from now until `end`.
fn joules_until(supply: [Stretch], end: Int) -> Int {
  var joules = 0
  for Stretch { span, watts } in supply {
    if end <= span.start { break }
    joules += watts * (min(span.end, end) - span.start)
  }

  joules
}

fn window(supply: [Stretch], demand: Demand<Size>) -> Span {
  demand.window(time => joules_until(supply, time))
}

// The joules that the demands get in all.
pub fn delivered(supply: [Stretch], demands: [Demand<Size>]) -> Int {
  timetable.total(demands, demand => window(supply, demand))
}

// Whether each demand gets all that it asks. A charger reports whole watt-hours, so what's left of
// a need is rounded up, and the energy here is too.
pub fn meets(supply: [Stretch], demands: [Demand<Size>]) -> Bool {
  given = timetable.total(demands, demand => {
    exact = window(supply, demand)
    Span { ..exact, end: exact.end + joules_per_wh - 1 }
  })

  given == demands.sum(demand => demand.wh) * joules_per_wh
}

// The watt-hours that each demand gets, and those that are delivered in each stretch.
pub data Schedule { shares: List<Int>, charges: List<Int> }

pub fn schedule(supply: [Stretch], demands: [Demand<Size>]) -> Schedule {
  var served = Timetable(), shares = List<Int>()
  _ = served.serve_all(demands, demand => window(supply, demand), wh => shares.push(wh))
  charges = supply.map(stretch => {
    before = served.delivered_by(joules_until(supply, stretch.span.start))
    after = served.delivered_by(joules_until(supply, stretch.span.end))
    after / joules_per_wh - before / joules_per_wh
  })

  Schedule { shares, charges }
}
