# Notes

## Rules that must always hold
1. Two peaks from the same day never both count toward my tier.
2. Whatever the needs and routines, my charger is never offered energy that would break my target
   tier on the readings so far, or the higher one that I've agreed to for that month. That holds
   even if the hour ends `margin_kwh` higher than the limit reckoned with.
3. Once a tier is unavoidable, I get all of its headroom, as if I had chosen it. The charger
   leaves my margin of it, as of any room.
4. A peak that I've already set is mine to use again: the room in an hour is never less than what
   would leave my three peaks as they are. Needs use it before they set a new one, and the charger
   leaves my margin of that room too.
5. Only I can choose my target or agree to a higher tier. A driver, the meter and the charger can't.
6. A reading that's late or sent twice never makes an hour look emptier than it is.
7. Nobody outside my household can see or change its data.
8. If my usual peak is inside my tier, my house stays within its two powers and each hour is
   reported by its end, a charger that follows its limits never takes me past the tier in force.
   One that follows `limit_a` keeps my tier, margin and level as surely as one that follows
   `limit_kw`, however often it asks. That isn't promised for a month in which I lower my tier or
   change my powers or `watts_per_amp`, or for errors larger than the margin.
9. While our needs fit under my usual peak, no hour is filled above it, whatever peaks are set. So
   in the house of rule 8, they never raise my three peaks above it. They have to fit with my margin
   left unused, without the time that rule 12 stops the charger, and in whole amperes, rounded down,
   if it follows `limit_a`. Otherwise the charge is made up in other hours, inside the tier.
10. What my household can make the server keep in a day is limited, however many keys I make.
11. The server's log never quotes a caller's own text, since that may be a key.
12. Once I've lowered an hour's room, my charger is offered nothing more in that hour until the
    meter has said what was used up to then. This comes before rules 3 and 4.
13. Only I can change an hour that I've corrected in full, and only by another correction.
14. No need, however large, takes the room that's kept for bookings to come. If the hour ends as the
    limit reckoned, every later day of the month can still reach the level.
15. Each booking is one need, with one `id`. What it has had, or that it's canceled, survives a
    restart.
16. `limit_a` is null, 0 or a whole number from 6 up, and never comes to more than `charger_kw`.
17. Holding the limit down never makes a plan deliver less than if every hour were filled as high as
    its day's highest, or a peak that's already set.

## Other rules
- An average of exactly 5 kW is in the tier that begins there, so the room ends a watt-hour short.
- Days and months are those of Europe/Oslo. The three peaks are always divided by three, so a day
  with no readings counts as 0.
- Of two readings for one hour, the higher is kept, and of equal ones the later. That also goes for
  a correction of part of an hour, and for any that was saved by a build without final corrections.
- An hour whose kept reading ends where it begins is missing, whatever its energy. Hours from before
  the household was set up count too.
- A reading may end up to a minute in the future, and be up to 366 days old. A request holds up to
  1,000, and saves none if one is refused.
- The very reading that's kept for an hour may be sent again, even if it's impossible. Once a
  correction has replaced an impossible reading, it's refused.
- Since its last reading, the charger is taken to have drawn its present limit. So without a new
  reading, `limit_kwh` shrinks as the hour passes.
- A wait is counted in whole seconds, and goes by the `to` of the reading that's kept for the hour,
  even from a clock that runs ahead. The owner's reading or correction can end one too, and a
  correction that covers less of the hour brings it back.
- A first `PUT /household` starts no wait. Nor does a new margin, which leaves `room_kwh` as it is.
- The limit doesn't stop once a need is met, or when there's none.
- A peak that's already set is today's, or the month's third if that's higher.
- The limit reckons in kW, so a car that's on the lower step counts as falling behind. `limit_kw`
  can then be higher when the charger next asks, even for a need that fits under the usual peak.
- On the two evenings before a month's last day, today stays under the usual peak if that gets the
  cars more by leaving the room to tomorrow. It goes no lower than it would if no level were kept.
- A booking only raises the limit before the hour in which it begins if other needs have to make way
  for it. One that begins in mid-hour raises that whole hour.
- The household has one charger. If the needs don't all fit, the plan delivers as much as it can in
  all, to the earliest deadline first. It splits headroom between two days in steps of 0.1 kWh.
- If cars go short, a later plan can move up to 0.1 kWh for each hour from one to another, to
  deliver more in all. It can move more if a booking has yet to begin, and a need begins or ends in
  mid-hour.
- A plan takes today's peak to be at least what the house will draw by itself, but never counts on a
  higher tier that this would make unavoidable.
- An hour isn't raised above the usual peak for less than a watt-hour, which may only be rounding.
  So for a need that's short, `limit_kw` can dip by that much, which puts off the higher step.
- A need that the charger reports nothing for counts as undelivered, so the limit rises toward the
  ceiling as its deadline nears.
- Needs add up, even one driver's. A driver cancels only their own, and revoking their key cancels
  them all. One whose deadline has passed doesn't count toward the household's 20.
- A booking is its routine's driver's. Of needs that are due together, it ranks as if it was made
  with its routine. It takes deliveries from when it's listed to the end of the day after it's due.
- As for any need, the midnight that ends tomorrow counts as tomorrow. So a booking that's due on
  Wednesday at 00:00 is listed from Monday.
- If the clocks' change makes both `from` and `by` mean 03:00, that booking begins the day before.
- The level shares the charger among the bookings to come. What one has had before it begins is left
  out of the level and the shortfall, but not out of `kwh`.
- The usual peak limits the level too. After a peak of 10 kWh, with a usual peak of 3, the level is
  at most 1.899, where the tier and the margin alone would allow 2.449.
- A new target applies at once, and to later months. Changing a tier or its price withdraws every
  agreement. Past months are shown with today's tiers and target.
- A household has up to 20 tiers that begin at up to 300 kW, and 100 keys. Each power is at
  most 100 kW, and a reading, a need or a routine at most 1,000 kWh.
- A write that repeats an `idempotency-key` header within a day gets the first reply. Each caller
  may use 1,000 of those a day, and then gets 429 unless they leave the header out. Making and
  canceling needs and routines also share 1,000 for the household, which come back over a day.
  Readings and deliveries ignore the header, since a repeat only says the same again.
- Deleting the owner's account deletes the household and ends its keys.
