# Household Peak Allowance

An HTTP service that tells a car charger how much it may draw this hour without pushing the
household into a more expensive monthly grid tier.

A Norwegian grid fee depends on the average of the month's three highest hours, each from a
different day. The service works out how much room that leaves in each hour. The charger gets the
room under the house's usual peak. When a driver needs more, the limit rises just as far as it
takes: first toward a peak that's already set, which costs nothing, and only then to a new one. It
always stays a margin short of the edge of the owner's tier. If that isn't enough, the plan says
what each higher tier would deliver and cost, and the owner can agree to one. Drivers can also enter
their weekly routines, and the service then saves the month's room for those.

## Run it

    stet build
    tmp/main

It listens on 127.0.0.1:8080 and keeps its data in data/. `HOST`, `PORT` and `DATA` change those.
This walk-through uses curl 7.82 or later, jq and GNU date:

```sh
api() { key=$1 path=$2; shift 2; curl -s "127.0.0.1:8080$path" -H "Authorization: Bearer $key" "$@"; }

# The owner signs up, enters the grid company's tiers, and aims to stay under 5 kW. The charger
# takes amperes, on three phases at 400 V.
owner=$(curl -s 127.0.0.1:8080/join --json '{"name":"kari","password":"a long password"}' | jq -r .token)
api $owner /household -X PUT --json '{
  "tiers": [{"from_kw":0,"monthly_nok":125}, {"from_kw":2,"monthly_nok":190},
            {"from_kw":5,"monthly_nok":300}, {"from_kw":10,"monthly_nok":410}],
  "target_tier": 2, "charger_kw": 11, "house_kw": 1, "usual_peak_kw": 3, "watts_per_amp": 690}'

meter=$(api $owner /keys --json '{"label":"Fuse box","role":"meter"}' | jq -r .key)
charger=$(api $owner /keys --json '{"label":"Garage","role":"charger"}' | jq -r .key)
driver=$(api $owner /keys --json '{"label":"Ola","role":"driver"}' | jq -r .key)

# The meter reports this hour so far, and a driver asks for 60 kWh within six hours.
api $meter /readings --json '{"readings":[
  {"from":"'$(date -u +%FT%H:00:00Z)'","to":"'$(date -u +%FT%TZ)'","kwh":0.8}]}'
api $driver /needs --json '{"kwh":60,"by":"'$(date -u -d '6 hours' +%FT%TZ)'","car":"Leaf"}'

api $charger /limit
api $driver /plan | jq '{shortfall_kwh, higher_tiers}'

# The owner agrees to tier 3, for this month only.
api $owner /months/$(TZ=Europe/Oslo date +%Y-%m)/agreement -X PUT --json '{"tier":3}'
api $charger /limit | jq '{limit_kw, limit_a, valid_until}'

# The driver wants 45 kWh by 07:00 on working days, and plugs in at 22:00 the night before.
api $driver /routines --json '{"kwh":45,"days":["mon","tue","wed","thu","fri"],
  "from":"22:00","by":"07:00","car":"Leaf"}'

# What each tier buys for the rest of the month, and what saving room for that costs tonight.
api $driver /months/$(TZ=Europe/Oslo date +%Y-%m)/bookings
api $driver /plan | jq '{planned_kwh, held_back_kwh}'
```

## Routes

Amounts are kWh or kW with up to three decimals, and times are RFC 3339. Tiers are numbered from 1.
The owner may use every route, and a key only those that list its role.

| Route | Keys | What it does |
|-|-|-|
| `POST /join`, `/login`, `/logout`, `DELETE /me` | | The owner's account, which has one household |
| `PUT /household` | | Sets the tiers, the target, and the three powers, the margin and `watts_per_amp` below |
| `GET /household` | driver | Shows them |
| `POST /keys`, `GET /keys`, `DELETE /keys/:id` | | Keys for a `meter`, a `charger` or a `driver`. Ten minutes after login, making one needs `password` |
| `POST /readings` | meter | Each reading is the whole household's energy, charger included, `from` the start of an hour `to` a time in it or its end. An impossible one gets 400, as below |
| `POST /corrections` | | Replaces an hour with one reading, even a lower one. If that covers the whole hour, it's final: later readings for the hour count as `ignored`, even the owner's, and only another correction changes it. One that covers part of an hour leaves it open |
| `GET /months/:month` | driver | Each day's peak, the three that count, the tier so far, and `partial_hours` and `missing_hours` |
| `GET /months/:month/bookings` | driver | For this month or the next, the `count` and `kwh` of the bookings to come. `tiers` has the tier in force and each above it, with `extra_nok`, `level_kw` and the bookings' `shortfall_kwh` at that level |
| `PUT`, `DELETE /months/:month/agreement` | | Agrees to a higher tier for this month or the next, or takes that back |
| `POST /needs`, `DELETE /needs/:id` | driver | Asks for `kwh` `by` a time today or tomorrow, or cancels that |
| `GET /needs` | driver, charger | The open needs, earliest first. `from` and `routine_id` are null unless it's a booking |
| `PUT /needs/:id/delivered` | charger | Reports the total `kwh` that this need has had |
| `POST /routines`, `GET /routines`, `DELETE /routines/:id` | driver | Asks for `kwh` on `days` (`mon` to `sun`), `from` one `HH:MM` `by` another in Norwegian time, lists those oldest first, or ends one with its needs. A household has up to 10. A driver ends only their own, and revoking their key ends them all |
| `GET /limit` | driver, charger | `limit_kw`, or `limit_a` in amperes, until `valid_until`, and the `need_id` to serve. `limit_kwh` is what `limit_kw` comes to by the hour's end. `room_kwh` is all that the tier leaves of this hour, and is null in the top tier |
| `GET /plan` | driver | Room and charge for each hour, what each need will lack, and the same for `higher_tiers`. `held_back_kwh` is how much more it would deliver if no level were kept |

`charger_kw` is the most that the charger can draw. The other two powers say what the rest of the
house is taken to draw, by Norwegian clocks, every day:

- `house_kw` from 22:00 until 06:00.
- `usual_peak_kw` from 06:00 until 22:00, or `house_kw` if that's higher. It's the house's own
  highest hour on a normal day, and is also kept free on each day that's left of the month.

The limit, the plan and the higher tiers all reckon with those, for whatever part of an hour no
reading covers yet. So room that the house leaves unused goes to the charger at the next reading.
`room_kwh` is for the house and the charger together.

An hour only goes above the usual peak as far as the needs call for. They use a peak that's already
set, as evenly as they can, before they set a new one.

A house that draws more than these powers still raises its peaks, since an hour that the charger
fills ends higher by the error. While the needs fit under the usual peak, that's all that it costs:
0.15 kW too much at night makes a usual peak of 3 into 3.15. Larger needs use the peak that the
error has raised, so it can then add up from hour to hour. An error that's larger than the margin,
or that takes the usual peak past the tier's edge, can still cost a tier.

No meter is exact, so the limit, the plan and the higher tiers leave `margin_kwh` of each hour's
room unused, even where the room comes from a peak that's already set. It's from 0 to 2, and is 0.1
whenever it's left out. `room_kwh` includes it, and the top tier has none.

If the owner lowers this hour's `room_kwh` by a change to the settings, an agreement or a
correction, the charger may already have used too much. So it waits: the limit is 0, and the plan
and the higher tiers charge nothing in this hour, until the hour's readings cover the time up to
that change or the hour ends. Going from null to a number is lowering it. Neither a restart nor a
higher tier ends the wait, and the charger only learns of it when it next asks.

The charger must keep under `limit_kw` at all times, or else under `limit_a`, and not draw
`limit_kwh` any faster. It should ask again after each reading, and must stop at `valid_until` if it
has no new limit. If you start in the middle of a month, send that month's earlier hours first.

## Readings

`GET /months/:month` counts the month's hours that have ended and aren't reported in full. They're
`partial_hours` if the reading that's kept covers some of the hour, and `missing_hours` if nothing
is covered. The service doesn't guess the rest, so the real tier may be higher unless both are 0.

`POST /readings` answers 400, and saves none of the request, if a reading is more than 1 kWh above
what `charger_kw`, the house's daytime power and another 50 kW come to in its time. With the
settings above, that's over 17 kWh in 15 minutes, or 65 in an hour. This doesn't apply to
corrections, to readings already saved, or before the household is set up. A smaller error is
accepted and can lift the tier, so it still needs a correction.

## Amperes

For a charger that takes whole amperes, set `watts_per_amp` to a whole number from 100 to 1,000.
That's 230 for one phase, and 690 for three phases at 400 V. If it's null or left out there's none,
and `limit_a` is null. It changes `limit_a` and `valid_until`, and no other figure.

The charger may follow `limit_a` in place of `limit_kw`, but has to keep to kW or to amperes for a
whole hour. Changing `watts_per_amp` counts as changing the household's powers, so the tier isn't
promised for that month. `limit_a` comes to the same energy as `limit_kw`, in two steps:

- The lower is `limit_kw` in whole amperes, rounded down, or 0 if that's under 6. The higher is one
  more, and at least 6.
- `limit_kw` is reckoned from the hour's reading, or else its start. The higher step fills the end
  of that time, for as many whole seconds as keep the energy within `limit_kw`'s.
- Until the higher step begins, `limit_a` is the lower, and `valid_until` is that moment. From then
  on it's the higher, until the hour ends.
- If the higher is more than `charger_kw`, the lower lasts the whole hour.

So at 690 W an ampere, 2 kW from 01:00 is 0 A until 01:31:01, and then 6 A until 02:00.

## Routines

A routine has a *booking* due at `by` on each of its days, which begins at the last `from` before
that. One that's already under way counts. A time that the clocks skip means 03:00, and a repeated
one its first.

A booking that's due today or tomorrow is a need like any other, but doesn't count toward the 20.
Canceling it drops that booking alone. The limit and the plan reckon with it before it begins, but
nothing is planned for it until then, and `need_id` doesn't name it.

A month's *bookings to come* have time in it, haven't begun and aren't canceled. One that spans two
months counts whole in both. The month's *level* is the lowest hourly total, for the house and the
charger together, at which they get the most that they can, with the house at its two powers. It's
no higher than the tier and the margin let every remaining day reach, today included, and is 0 with
no bookings to come.

The limit and the plan keep that level free on each later day of the month, as they keep the usual
peak, even if that leaves a car short tonight. Each higher tier uses its own level. Keeping it never
takes the limit below what it would be with no needs or routines, and doesn't change `room_kwh`.

## What it doesn't promise

- **A need fits under the usual peak** only if it does so with the house drawing its two powers in
  full, and a charger that reports its deliveries before it asks again. So a need that's made and
  due in the same daytime raises the limit, even if the house then stays quiet.
- **A plan is a forecast,** and may change between readings. If two cars are both short, much of
  one's share can move to the other.
- **Whole amperes may deliver less than the plan shows,** since it reckons in kW. A deadline in
  mid-hour can miss the higher step, and there's none above `charger_kw`, so a charger that can't
  draw 6 A gets nothing. A need that's short can also lose under 0.1 kWh a day to rounding. A need
  that only fits under the usual peak in kW can raise the limit while the car is on the lower step.
- **A deadline in mid-hour gets only its share of that hour,** since a limit is one steady power. So
  5 kWh from 01:00 to 01:30 is 2 short, in an hour with room for 7.
- **A booking that begins in mid-hour** is only named in `need_id` from then on, and `valid_until`
  takes no note of it. A charger that waits for a `need_id` has to ask again at the `from` that
  `GET /needs` shows, or it loses that part of the hour.
- **The level keeps room, and not the charger's time.** A need that's due before a booking is still
  served first, and a month's `shortfall_kwh` counts no other needs.
- **Anyone who can reach the server may sign up.** Each account has its own quotas, so strangers
  with many accounts could fill it.
- **A charger that follows its limits keeps the tier** (rule 8 in NOTES.md), but that isn't promised
  for a month in which the owner lowers the tier or changes the powers, or for errors larger than
  the margin. The margin is only kept in hours that the charger draws in, so give the two powers as
  the meter counts them.

## What's proved

An hour's *ceiling* is the most that the tier lets the house and the charger use in it together.

What's proved of a single limit goes by the readings so far. It takes the house to keep to its two
powers, and the charger to have drawn no more than that limit since the hour's last reading. So an
earlier hour that's reported late can still cost a tier, even if it's only minutes late. It isn't
proved that a car gets its charge, or what the plan shows.

**The tier**
- A day's peak is its highest hour, and the three peaks that count are the highest from three
  different days.
- `GET /limit` goes by the household's saved settings, and this month's agreement and readings.
  Neither `limit_kw` nor `limit_kwh` takes the month into a tier that the owner hasn't chosen or
  agreed to and that it hasn't already reached, even if the hour ends `margin_kwh` higher.
- `limit_kw` is never above `charger_kw`, and `limit_kwh` is what it comes to in the rest of the
  hour.
- Once a wait is saved, the limit is 0 until the hour's reading covers that time, or the hour ends.
  The function that changes settings, agreements and corrections saves a wait whenever the room
  falls. That every such route uses it, that its room is the reply's `room_kwh`, and that nothing
  else starts a wait, are only tested.
- The reply's `room_kwh` is all that's left of the hour's ceiling, which is never below today's
  peak or the month's third. Only the usual peak is held back: with that counted, one more watt-hour
  would reach the next tier.
- Outside a wait, `limit_kw` gives the charger what it can use under the usual peak, as far as the
  tier and the margin allow. On the two days before a month's last, that's only proved up to a peak
  that's already set. That it rises further when a need calls for that is only tested.
- Once a tier is unavoidable, the ceiling is at least what choosing that tier would give.
- A charger that follows its latest `limit_kw`, or its latest `limit_a`, keeps the tier hour after
  hour, from the month's start, however often it asks and however few readings come in mid-hour.
  This assumes that:
  - It keeps to kW or to amperes for a whole hour.
  - The house keeps to its two powers, and those are inside the tier.
  - Each hour is reported in full before the next one's first limit.
  - Readings in mid-hour are right to the watt-hour and the second. The one that ends the hour may
    be too high by the margin, if the ceiling has that much to spare above the house's own power.
  - Nothing else changes, apart from a higher target or agreement between two hours.
- If the planner finds that the needs fit under the usual peak, it takes the hour no higher than
  that, whatever peaks are set. That it finds so whenever they do fit is only tested.
- By the planner's own count, the cars lose nothing when it lowers a day's new peak, or holds an
  hour under its day's level. That no hour could be lower still is only tested.

**The month's level**
- If a level is above 0, every remaining day of the month can reach it without leaving the tier in
  force, even if one of them ends higher by the margin.
- No need makes the planner give away the level's room. If every remaining day could reach the
  level, every later day still can after an hour that ends as the planner reckoned.
- Keeping a level never holds the planner's level for today under a peak that's already set or the
  usual peak, as far as the tier and the margin allow. For the usual peak on the two days before a
  month's last, that's only tested.
- What's proved above of the limit, `room_kwh` and the tier holds with any routines.
- Finding the bookings, and that the level is the lowest that gets them the most, are only tested.

**Amperes**
- The reply's `limit_a` is null just when no `watts_per_amp` is saved. Otherwise it and
  `valid_until` are this moment's part of the two steps above. It's 0 or at least 6, never comes to
  more than `charger_kw`, and is 0 whenever `limit_kw` is, as in a wait.
- However often a charger asks, in kW or in amperes, the hour ends no higher than the highest that
  its limits reckoned with, or than the house's own power. So both keep the same margin and level.
  This assumes what the proof of the tier does about the house, the readings and the charger.
- Two saved states that differ only in `watts_per_amp` give the same plan, and the same limit but
  for `limit_a` and `valid_until`. That `PUT /household` then saves nothing else, such as a wait, is
  only tested.

Where a rule above names the planner, it's proved of the planner alone. That `GET /limit` gives it
the household's needs and level, and passes on its answer, is only tested.

**The saved data.** The first two are proved for every route, and are also checked on every write.
- Only the owner changes settings, agreements, keys and the time of a wait, lowers an hour, makes
  one final or changes one that is. Only the owner and the meter change readings, and only the
  owner, the drivers and the charger change needs and bookings. Only the owner and the drivers
  change routines.
- A household never has more than 10 routines, or 20 needs besides its bookings.
- Saving readings leaves each one's hour at that much or more, unless it's final, and changes no
  other hour. It lowers none, and changes none that's final, even if the owner sent them. That takes
  a correction. `POST /readings` saves a batch as it was sent. That it always does so before it
  answers 200, and saves nothing else, is only tested. So is which corrections make an hour final.
- Once a household is set up, a batch is only accepted if each reading is within the limit above, or
  is the one that's already kept for its hour. That the route accepts all such is only tested.

**Other households**
- A stored setting, reading, agreement, wait, need, routine or booking can only be read for a caller
  in its household, or to check a write against the rules above.
- Once a caller has been let in, another household's settings, agreements, readings and wait make no
  difference to the settings, the month or the month's bookings that are looked up for them, or to
  what the limit and the plan are made from, even in a refusal. That the routes add nothing to those
  is only tested.

The proofs trust the store, sign-in and the time zone's tables, and say nothing of how long a reply
takes or of a request that panics.

## What's only tested

- **The clock.** Which Norwegian day and hour a time is in, and when the daytime runs, are compared
  with a plain count for every hour from 2025 to 2060.
- **Requests and replies.** Reading and writing JSON, corrections, and the figures for a month.
  Generated requests are compared with a plain ledger. They include late, repeated and impossible
  readings, incomplete hours, agreements, new settings and margins, amperes, waits and crashes.
- **The planner,** which proposes how much of the room to use, and makes the figures in `GET /plan`.
  That those leave the margin, and charge nothing during a wait, is only tested too. With up to four
  needs, some of which begin later, in mid-month and on a month's last days, it's compared with a
  plain search. It's also compared with what each car gets if the house draws its two powers, and
  the charger asks at the moment of each reading and at no other.
- **Routines.** For generated routines on the half hour, the bookings and each tier's level and
  shortfall are compared with the plain ledger, across months' ends, clock changes and crashes. A
  January of 45 kWh a night is followed hour by hour. That the plan and its higher tiers keep the
  level, `held_back_kwh`, and that a booking keeps its `id` and its deliveries, have examples.
- **Whole days.** The routes are followed through a January and through generated days, to test that
  the charger keeps the tier and that needs which fit under the usual peak raise no peak above it.
  For the tier, the days have several tariffs, targets and cars, late and repeated readings, a
  meter that's high by the margin, and an owner who steps in at any time. In generated days, the
  charger follows either `limit_kw` or `limit_a`. They also test that an error in the house's powers
  doesn't add up while the needs fit, and that a charger in amperes gets what the plan promised.
- **Access.** What else each role may do, finding a key's household, and that another household's
  needs, routines and keys make no difference to any reply.
- **Failures.** That data survives crashes and simultaneous requests.
- **Sharing a server.** That a household can't pile up the replies that are kept for retries, and
  that no text from a request reaches the log.

NOTES.md has the open questions and the smaller rules, and REVIEWS.md the gaps that a review found.
