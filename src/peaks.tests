// A 31-day month that begins with these peaks.
pub fn peaks_of(first_days: [Wh]) -> Peaks { List.filled_by(31, day => first_days.get(day) else 0) }

expect top_days(peaks_of([1, 5, 3, 5, 4])) == [1, 3, 4]
expect top_days(peaks_of([])) == [0, 1, 2]
expect top_total(peaks_of([9_000])) == 9_000

test "a month's total is that of its three highest peaks" (first_days: List<Wh>) {
  peaks = peaks_of(first_days)
  expect top_total(peaks) == peaks.sorted().last_items(3).sum()
}
