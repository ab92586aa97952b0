import ./planner { Night }
import ./readings { Usage }

type Cap = Int where 0 <= it <= 20_000
type Second = Int where 0 <= it < 3_600

test "a supply by day delivers as much, by any time, as the same one by hour" (
  night: Night,
  today: Cap,
  tomorrow: Cap,
  elapsed: Second,
) {
  hour = Hour { usage: Usage { wh: 500, seconds: elapsed }, elapsed }
  outlook = Outlook { ..night.outlook(), hour }
  fills =
    List.filled(night.hours_today, Wh(today)) + List.filled(night.hours_tomorrow, Wh(tomorrow))
  (days, hours) = (by_day(outlook, today, tomorrow), by_hour(outlook, fills))
  for end in 0..=outlook.last_due() by 1_200 {
    expect joules_until(days, end) == joules_until(hours, end)
  }
}
