# Household Peak Allowance

This HTTP service tells a car charger how much it may draw this hour without pushing the household
into a more expensive grid tier.

In Norway, the hour in which a household uses the most energy is that day's *peak*. The average of a
month's three highest peaks puts the household in a *tier*, which sets that month's grid fee. The
owner chooses a tier to stay in, the meter reports what is used, and drivers say how much charge
they *need* and by when. The service gives the charger a *limit*. It also gives the drivers a
*plan*, which says what the cars will get, and what a higher tier would deliver and cost.

## Run it

    stet build
    tmp/main

It listens on 127.0.0.1:8080 and keeps its data in data/. `HOST`, `PORT` and `DATA` change those.
Run this example in a second terminal. It uses curl 7.82 or later, jq and GNU date.

```sh
api() { key=$1 route=$2; shift 2; curl -s "127.0.0.1:8080$route" -H "Authorization: Bearer $key" "$@"; }

# The owner signs up, enters the grid company's tiers, and chooses tier 2, which ends at 5 kW. The
# charger can draw 11 kW. The rest of the house draws 1 kW at night, and up to 3 kW by day.
owner=$(curl -s 127.0.0.1:8080/join --json '{"name":"kari","password":"a long password"}' | jq -r .token)
api $owner /household -o /dev/null -X PUT --json '{
  "tiers": [{"from_kw":0,"monthly_nok":125}, {"from_kw":2,"monthly_nok":190},
            {"from_kw":5,"monthly_nok":300}, {"from_kw":10,"monthly_nok":410}],
  "target_tier": 2, "charger_kw": 11, "house_kw": 1, "usual_peak_kw": 3}'

# The meter, the charger and the driver each get a key.
meter=$(api $owner /keys --json '{"label":"Fuse box","role":"meter"}' | jq -r .key)
charger=$(api $owner /keys --json '{"label":"Garage","role":"charger"}' | jq -r .key)
driver=$(api $owner /keys --json '{"label":"Ola","role":"driver"}' | jq -r .key)

# The meter reports 0.8 kWh so far this hour, and the driver needs 60 kWh in five or six hours.
api $meter /readings -o /dev/null --json '{"readings":[
  {"from":"'$(date -u +%FT%H:00:00Z)'","to":"'$(date -u +%FT%TZ)'","kwh":0.8}]}'
api $driver /needs -o /dev/null --json '{"kwh":60,"by":"'$(date -u -d '6 hours' +%FT%H:00:00Z)'"}'

api $charger /limit | jq -c '{limit_kw, valid_until, used_kwh, room_kwh}'
api $driver /plan | jq -c '{planned_kwh, shortfall_kwh}, (.higher_tiers[0] | {tier, extra_nok, shortfall_kwh})'
```

The figures depend on when you run it. At 00:10 Norwegian time on 5 January 2027, they are these:

```json
{"limit_kw":8.718,"valid_until":"2027-01-05T00:00:00.000Z","used_kwh":0.8,"room_kwh":8.199}
{"planned_kwh":46.76,"shortfall_kwh":13.24}
{"tier":3,"extra_nok":110,"shortfall_kwh":0}
```

**The first line** lets the charger draw 8.718 kW until 01:00, which is 00:00 in UTC. To average
under 5 kW, the three peaks may add up to 14.999 kWh. The house will reach 3 by itself on other
days, so this hour may come to 8.999. It has used 0.8, and the other 8.199 is its *room*. The
service leaves 0.1 kWh of that unused, as a *margin* for the meter's error, and sets aside 1 kW for
the house. The charger gets the rest, spread over the 50 minutes that are left.

**The other two lines** say that the car will get 46.76 kWh, which is 13.24 short, and that tier 3
would give it all 60 for 110 NOK more. Only the owner can agree to that, and it's for one month:

```sh
api $owner /months/$(TZ=Europe/Oslo date +%Y-%m)/agreement -X PUT --json '{"tier":3}' | jq .tier_in_force
```

That prints 3. The *tier in force* is the one that the service keeps to. It's the highest of the
owner's target, their agreement and the tier that the month's readings have already reached.

In real use, the charger must keep under its limit at all times, report what it has delivered and
ask again after each reading. It must stop at `valid_until` if it has no new limit. If you start in
the middle of a month, send that month's earlier hours first.

## How the limit is chosen

The house has *two powers*, which it's taken to draw in any time that no reading covers yet. From
22:00 to 06:00 that's `house_kw`. From 06:00 to 22:00 it's the *usual peak*, which is the house's
own highest hour on a normal day. That is `usual_peak_kw`, or `house_kw` if that's higher.

The service keeps room for the usual peak on every day that's left of the month, and the charger may
fill any hour up to it. An hour only goes higher as far as the needs call for. They use a peak
that's already set, as evenly as they can, before they set a new one.

A driver can also enter a weekly *routine*, such as 45 kWh by 07:00 on working days. The need that
it makes for each of its days is a *booking*. The month's *level* is how high the hours have to go
for the bookings that are still to come. The service keeps room for that on each later day too, even
if it leaves a car short tonight.

If the owner lowers this hour's room, the charger may already have used too much. So it *waits*,
with a limit of 0, until a reading covers the time up to that change or the hour ends.

For a charger that takes whole amperes, set `watts_per_amp` to 230 for one phase, or 690 for three
phases at 400 V. It can then follow `limit_a` in place of `limit_kw`. That has *two steps*, a lower
current and then a higher one, which together come to the same energy.

## What's proved

`stet prove --thorough` proves these for every input. What's proved of a single limit goes by the
readings so far. It takes the house to keep to its two powers, and the charger to have drawn no more
than that limit since the hour's last reading. The proofs trust the store, sign-in and the time
zone's tables, and say nothing of how long a reply takes or of a request that panics.

**The limit keeps the tier.**
- The three peaks that count are the highest hours of three different days.
- A limit never takes the month past the tier in force, even if the hour ends higher by the margin.
  It's never above `charger_kw`, and its energy and its power say the same.
- A charger that follows its latest limit keeps the tier hour after hour from the month's start,
  however often it asks. Each hour ends no higher than the highest that its limits reckoned with, or
  than the house's own power. This assumes four things:
  - The charger keeps to kW or to amperes for a whole hour, and the two powers are inside the tier.
  - Each hour is reported in full before the next one's first limit.
  - Readings in mid-hour are exact. The one that ends an hour may be too high by the margin, if the
    hour has that much room above the house's own power.
  - Nothing else changes, apart from a higher target or agreement between two hours.
- The limit is 0 during a wait, and the function that makes the owner's changes starts one whenever
  `room_kwh` falls. That each such route uses it, and that nothing else starts one, is only tested.
- `limit_a` and `valid_until` give the two steps. `limit_a` is 0 or at least 6, is never more than
  `charger_kw` allows, and is 0 whenever `limit_kw` is. The saved `watts_per_amp` changes no other
  figure in the limit or the plan. That setting it starts no wait is only tested.

**The room is all there, and is spent with care.**
- `room_kwh` holds back nothing but the usual peak for later days, and always lets the hour reach
  today's peak or the month's third. Once a tier is unavoidable, there's at least as much room as if
  the owner had chosen it.
- Outside a wait, the charger gets what it can use under the usual peak, as far as the tier and the
  margin allow. On the two days before a month's last, that's only proved up to a peak that's set.
- If the planner finds that the needs fit under the usual peak, it takes the hour no higher. By its
  own count, the cars lose nothing when it lowers a new peak or holds an hour down.
- Every remaining day can reach a level above 0 inside the tier, with the margin to spare. No need
  makes the planner give that room away, if the hour ends as it reckoned. Keeping a level never
  denies today's needs a peak that's already set or the usual peak, as far as the tier and the
  margin allow. For the usual peak on the two days before a month's last, that's only tested.

**Each household's data is its own.**
- Only the owner changes settings, agreements, keys and waits, lowers an hour, or changes one that
  they've corrected in full. Besides the owner, only the meter changes readings, only drivers change
  routines, and only drivers and the charger change needs and bookings. A household has at most 10
  routines, and 20 needs besides its bookings. All of this is also checked on every write.
- Saving readings raises each one's hour to at least that much, unless the owner has corrected it in
  full, and changes no other hour. Once a household is set up, it takes no new reading that it
  couldn't have drawn. That the route accepts all others, and saves them before it answers, is only
  tested.
- A household's saved settings, readings, agreements, waits, needs, routines and bookings can only
  be read for its own callers, or to check a write. The first four make no difference to what's
  looked up for another household's settings, month, bookings, limit or plan.

## What's only tested

`stet test --thorough --scripts` runs the tests, which cover these too.

- **It isn't proved that a car gets its charge, or that the plan is right.** Nor is it proved that
  the limit rises just as far as a need calls for, or that the route gives the planner the right
  needs and level and passes on its answer. Plans for up to four needs are compared with a plain
  search, and with what each car then gets. Simulated households are also followed through a January
  and through generated days.
- **Requests and replies** are compared with a plain model of the household, for generated readings,
  corrections, agreements, settings and routines. That's what checks a month's figures, finding the
  bookings, and that the level is the lowest that gets them the most.
- **The clock** is compared with a plain count of Norwegian hours from 2025 to 2060.
- **Access** is tested on every route. That covers what each role may read, which household a key
  belongs to, and that another household makes no difference to any reply.
- **The server** is tested with crashes and simultaneous requests. Tests also check that a household
  can't pile up the replies that are kept for retries, and that no caller's text reaches the log.

## What it doesn't promise

**A tier can still be lost.**
- A silent meter can cost a tier, since charging goes on and the service doesn't guess at the hours
  that it hasn't heard about.
- A reading that's only minutes late can cost a tier, as at midnight, when the new day is offered
  room that the last hour has already spent. A late reading starts no wait.
- A house that draws more than its two powers raises its peaks. While the needs fit under the usual
  peak, 0.15 kW too much makes a peak of 3 into 3.15. Larger needs use the peak that the error has
  raised, so it can then add up. An error that's larger than the margin, or that takes the usual
  peak past the tier's edge, can cost a tier.
- One need can spend the month's room, since only the tier limits one day's peak. Later nights then
  get little, and a house that passes its usual peak only slightly can cost a tier, since the margin
  is only kept in hours that the charger draws in.
- The tier isn't promised for a month in which the owner lowers it, or changes a power or
  `watts_per_amp` (rule 8 in NOTES.md).

**A plan is a forecast.**
- It may change between readings. If two cars are both short, much of one's share can move to the
  other.
- It can suggest a tier that buys nothing. The level is kept even on the days after the month's last
  booking, so the shortfall that it causes can vanish once that booking begins.
- On a month's third-last day, it can count on room that midnight takes away. The level can rise
  once only two days are left, and the car then gets less than was planned.
- A month's last night can spend the next month's room and leave its own unused, since the charge is
  spread evenly across midnight.
- A need only fits under the usual peak if it does so beside the house's full two powers, with
  deliveries reported before the charger asks again. So a need that's made and due in the same
  daytime raises the limit, even if the house then stays quiet.

**A car can get less than there was room for.**
- A car that's away keeps `need_id`, which says whom to charge, from one that's at home, until its
  need is due or canceled. The charger has no way to say that a car isn't there.
- A deadline in mid-hour gets only its share of that hour, since a limit is one steady power.
- A booking that begins in mid-hour is only named in `need_id` from then on, and `valid_until` takes
  no note of it. A charger that waits for one has to ask again at the `from` in `GET /needs`.
- A routine that's made in mid-hour can lose its level. It starts no wait, and the charger may
  already have drawn the room that its bookings need.
- The level keeps room, and not the charger's time. A need that's due before a booking is still
  served first, and a month's `shortfall_kwh` counts no other needs.
- Whole amperes may deliver less than the plan, which reckons in kW. A deadline in mid-hour can miss
  the higher step, and there's none above `charger_kw`, so a charger that can't draw 6 A gets
  nothing. A need that's short can also lose under 0.1 kWh a day to rounding.

**The server can be used up.**
- Anyone who can reach it may sign up, so strangers with many accounts could fill it.
- Repeats of one request each use one of the household's 1,000 idempotency keys for the day. After
  that, even a repeat gets 429 in place of its first reply, and sending it without the
  `idempotency-key` header would make the need twice.

## Routes

Amounts are kWh or kW with up to three decimals, and times are RFC 3339. Tiers are numbered from 1.
The owner may use every route, and a key only those that list its role.

| Route | Keys | What it does |
|-|-|-|
| `POST /join`, `/login`, `/logout`, `DELETE /me` | | These manage the owner's account, which has one household. |
| `PUT /household` | | It takes the example's settings, and may add `margin_kwh` (0 to 2, or 0.1 if it's left out) and `watts_per_amp` (a whole number from 100 to 1,000). |
| `GET /household` | driver | It shows the settings. |
| `POST /keys`, `GET /keys`, `DELETE /keys/:id` | | These manage keys for a `meter`, a `charger` or a `driver`. Ten minutes after login, making one needs `password`. |
| `POST /readings` | meter | Each reading is the whole household's energy, charger included, `from` the start of an hour `to` a time in it or its end. |
| `POST /corrections` | | It replaces an hour with one reading, even a lower one. |
| `GET /months/:month` | driver | It shows each day's peak, the three that count and the tier so far. It also counts the past hours that are partly reported (`partial_hours`) or not at all (`missing_hours`). Unless both are 0, the real tier may be higher. |
| `GET /months/:month/bookings` | driver | For this month or the next, it gives the `count` and `kwh` of the bookings to come. `tiers` has `extra_nok`, `level_kw` and `shortfall_kwh` for the tier in force and each above it. |
| `PUT`, `DELETE /months/:month/agreement` | | These agree to a higher tier for this month or the next, or take that back. |
| `POST /needs`, `DELETE /needs/:id` | driver | These ask for `kwh` `by` a time today or tomorrow, for an optional `car`, or cancel that. |
| `GET /needs` | driver, charger | It lists the open needs, earliest first. `from` and `routine_id` are null unless it's a booking. |
| `PUT /needs/:id/delivered` | charger | It reports the total `kwh` that this need has had. |
| `POST /routines`, `GET /routines`, `DELETE /routines/:id` | driver | These ask for `kwh` on `days` (`mon` to `sun`), `from` one `HH:MM` `by` another in Norwegian time, list those oldest first, or end one with its bookings. A driver ends only their own, and revoking their key ends them all. |
| `GET /limit` | driver, charger | It gives `limit_kw` and `limit_a` until `valid_until`, and the `need_id` to serve. `limit_kwh` is what `limit_kw` comes to by the hour's end, and mustn't be drawn any faster. `room_kwh` is for the house, the charger and the margin together, and is null in the top tier, which has no margin. |
| `GET /plan` | driver | It gives each hour's room and charge, what each need will lack, and the totals for `higher_tiers`. `held_back_kwh` is how much more it would deliver if no level were kept. |

## Fine print

**Readings.** `POST /readings` answers 400, and saves none of the request, if a reading is more than
1 kWh above what `charger_kw`, the usual peak and another 50 kW come to in its time. In the example,
that's over 17 kWh in 15 minutes. This doesn't apply to corrections, to the reading that's kept for
the hour, or before the household is set up. A smaller error is accepted and can lift the tier, so
it needs a correction. A correction of a whole hour is final: later readings for it are `ignored`,
even the owner's. One for part of an hour leaves it open.

**Waits and the margin.** A change to the settings, an agreement or a correction starts a wait if it
lowers `room_kwh`, or takes it from null to a number. Neither a restart nor a higher tier ends it,
and the charger only learns of it when it next asks. The plan and its higher tiers charge nothing in
that hour either. They leave the margin in every hour, as the limit does, even of a peak that's set.

**Amperes.** `limit_a` is null unless `watts_per_amp` is set, and a charger has to keep to kW or to
amperes for a whole hour. The lower step is `limit_kw` in whole amperes, rounded down, or 0 if
that's under 6. The higher is one more, and at least 6, and is left out if it's more than
`charger_kw`. It fills the end of the hour, for as many whole seconds as keep the energy since the
hour's reading within `limit_kw`'s, and `valid_until` says when each step ends. So at 690 W an
ampere, 2 kW from 01:00 is 0 A until 01:31:01, and then 6 A until 02:00.

**Bookings.** A booking is due at its routine's `by`, and begins at the last `from` before that. One
that's already under way counts. A time that the clocks skip means 03:00, and a repeated one its
first. A booking that's due today or tomorrow is a need like any other, and canceling it drops that
one alone. The limit and the plan reckon with it before it begins, but plan nothing for it until
then.

**The level.** A month's bookings to come have time in it, haven't begun and aren't canceled. One
that spans two months counts whole in both. The level is the lowest hourly total, for the house and
the charger together, at which they get the most that they can. It's 0 if there are none, and is no
higher than the tier and the margin let every remaining day reach, today included. Each higher tier
has its own. Keeping it never takes the limit below what it would be with no needs, and no routine
changes the tier in force or `room_kwh`.

NOTES.md lists the rules that must always hold and the smaller ones, and AGENTS.md is a guide to the
code.
