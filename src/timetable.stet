// Shares one charger among needs that each have a beginning and a deadline.
//
// A position here is the joules that the charger could have delivered by some time. So a stretch of
// time is a span whose length is what can be delivered in it, however the power varies.
import ./units { Wh, joules_per_wh }

// From `start` up to, but not including, `end`.
pub data Span { start: Int, end: Int }

pub fn Span.overlap(self, other: Span) -> Int {
  max(min(@end, other.end) - max(@start, other.start), 0)
}

// What's left of a need. It only has a `from` if it has yet to begin. Lists of these have the
// earliest deadline first.
pub data Demand<Time> { wh: Wh, due: Time, from: Time? = none }

pub fn Demand.window(self, joules_until: fn(Time) -> Int) -> Span {
  start = if @from is some(from) { joules_until(from) } else { 0 }
  Span { start, end: joules_until(@due) }
}

// The stretches in which the charger is busy, in order, with a gap between each and the next.
pub type Timetable { busy: List<Span> = [] }

pub fn Timetable.new() -> Timetable { Timetable {} }

// Gives a need the earliest room that's left in its window, and returns how much that is. Needs
// have to be served earliest deadline first, which also delivers the most in all.
pub fn Timetable.serve(edit self, window: Span, wanted: Int) -> Int {
  at = @busy.partition_point(span => span.end < window.start)
  if at == @busy.size or window.start < @busy[at].start {
    @busy.insert(at, Span { start: window.start, end: window.start })
  }

  // The stretch that the window begins in grows, and takes in each one that it reaches.
  var given = 0
  loop {
    gap = (@busy.get(at + 1)?.start else window.end) - @busy[at].end
    share = min(wanted - given, gap)
    @busy[at].end += share
    given += share
    if at + 1 == @busy.size or share < gap { return given }

    reached = @busy.remove(at + 1)
    @busy[at].end = reached.end
  }
}

// Serves each demand in turn, and returns the joules that they get in all. `note_share` is told
// each one's watt-hours, which are rounded so that they add up.
pub fn Timetable.serve_all<Time>(
  edit self,
  demands: [Demand<Time>],
  window: fn(Demand<Time>) -> Span,
  note_share: fn(Int),
) -> Int {
  var given = 0
  for demand in demands {
    earlier = given
    given += @serve(window(demand), demand.wh * joules_per_wh)
    note_share(given / joules_per_wh - earlier / joules_per_wh)
  }

  given
}

// Just the joules in all. The searches call this often, so it makes no list of shares.
pub fn total<Time>(demands: [Demand<Time>], window: fn(Demand<Time>) -> Span) -> Int {
  var timetable = Timetable()
  timetable.serve_all(demands, window, _ => {})
}

pub fn Timetable.delivered_by(self, position: Int) -> Int {
  @busy.sum(span => span.overlap(Span { start: span.start, end: position }))
}
