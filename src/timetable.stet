// Shares one charger among needs that each have a beginning and a deadline.
//
// A position here is the joules that the charger could have delivered by some time. So a stretch of
// time is a span whose length is what can be delivered in it, however the power varies.

// From `start` up to, but not including, `end`.
pub data Span { start: Int, end: Int }

pub fn Span.overlap(self, other: Span) -> Int {
  max(min(@end, other.end) - max(@start, other.start), 0)
}

// The stretches in which the charger is busy, in order, with a gap between each and the next.
pub type Timetable { busy: List<Span> = [] }

pub fn Timetable.new() -> Timetable { Timetable {} }

// Gives a need the earliest room that's left in its window, and returns how much that is. Needs
// have to be served earliest deadline first, which also delivers the most in all.
pub fn Timetable.serve(edit self, window: Span, wanted: Int) -> Int {
  at = @busy.partition_point(span => span.end < window.start)
  var run = Span { start: window.start, end: window.start }, given = 0
  loop {
    gap = max((@busy.get(at)?.start else window.end) - run.end, 0)
    share = min(wanted - given, gap)
    run.end += share
    given += share
    if at == @busy.size or run.end < @busy[at].start { break }

    reached = @busy.remove(at)
    run = Span { start: min(run.start, reached.start), end: reached.end }
  }

  @busy.insert(at, run)
  given
}

pub fn Timetable.delivered_by(self, position: Int) -> Int {
  @busy.sum(span => span.overlap(Span { start: span.start, end: position }))
}
