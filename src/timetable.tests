test "a need that begins later interrupts one that's due after it" {
  var timetable = Timetable()
  expect timetable.serve(Span { start: 4, end: 6 }, 5) == 2
  expect timetable.serve(Span { start: 1, end: 20 }, 5) == 5
  expect timetable.busy == [Span { start: 1, end: 8 }]
}

type Small = Int where 0 <= it <= 12
data Wish { start: Small, length: Small, wanted: Small }
type Wishes = List<Wish> where it.size <= 7

fn Wish.window(self) -> Span { Span { start: @start, end: @start + @length } }

fn Wish.is_open_at(self, step: Int) -> Bool { @start <= step < @start + @length }

test "each need gets what it would from a charger that always serves the one that's due first" (
  drawn: Wishes,
) {
  wishes = drawn.sorted_by(wish => wish.window().end)
  var timetable = Timetable()
  shares = wishes.map(wish => timetable.serve(wish.window(), wish.wanted))

  var given = wishes.map(_ => 0)
  for step in 0..24 {
    is_waiting = List.filled_by(wishes.size, i => {
      wishes[i].is_open_at(step) and given[i] < wishes[i].wanted
    })

    if is_waiting.find(true) is some(served) { given[served] += 1 }
    expect timetable.delivered_by(step + 1) == given.sum()
  }

  expect shares == given
}

// No charger can give a group of needs more than their windows hold, or the rest more than they
// ask.
test "no order of serving delivers more in all than earliest deadline first" (drawn: Wishes) {
  wishes = drawn.sorted_by(wish => wish.window().end)
  var timetable = Timetable()
  delivered = wishes.map(wish => timetable.serve(wish.window(), wish.wanted)).sum()

  bounds = List.filled_by(1 << wishes.size, members => {
    var group = List<Wish>(), rest = 0
    for i, wish in wishes {
      if (members >> i) % 2 == 1 { group.push(wish) } else { rest += wish.wanted }
    }

    rest + List.filled_by(24, step => Int(group.any(wish => wish.is_open_at(step)))).sum()
  })

  expect delivered == bounds.min()
}
