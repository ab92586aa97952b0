# Reviews

The owner has since decided gaps 1, 2, 6, 9 and 10, and README.md says what the service now does.

## 2027-01-07, at acf4be1

**No bug found.** The gaps below follow the written rules, but can hurt a user.

### What was tried
- **The built server:** the household's routes as a stranger, another household and each role; odd
  numbers, dates and text; repeated writes; 16 callers at once on the quotas and on one hour; a
  kill, a second server on the same data, a linked data folder and a journal cut short; a revoked
  key and a deleted account. A plan for 20 needs, 10 routines and 20 tiers took 40 ms.
- **1,200 generated households, at 25 times each,** around months' ends, the new year, both clock
  changes and an hour's last second. The limit and the plan always answered. The plan added up, kept
  within the limit and the room, and delivered what `higher_tiers` had said once that was agreed.
  One had a higher tier deliver 3 Wh less, which is rounding, and that stopped it and nine more.
- **240 generated routines.** Those whose months showed no shortfall were followed in kW for two
  weeks, across a month's end. No booking that was charged fell short, and the tier held.

### Gaps for the owner to decide
Each was seen with README.md's example settings, in a new household, in 2027 by Norwegian time.
Unless it says otherwise, the house draws its two powers, the meter reports each hour as it ends,
and the charger then reports its delivery and asks again. In 1 and 2 it follows `limit_a` at 690 W
an ampere, as in the walk-through, and in the rest `limit_kw`.

1. **Rounding up once can halve a night's charge, and stop charging for the rest of the month.** At
   21:00 on 4 January, ask for 30 kWh by 06:00. 1.556 kW is rounded up to 6 A, which sets a peak of
   7.14. From midnight `limit_a` is 0, while the plan still shows no shortfall. The car gets 15.18
   kWh, where asking an hour later gets it 33.12. A routine of 20 kWh a night then gets nothing for
   the rest of January. This is NOTES.md's first open question, but costs far more than that says.
   Should it round up when that leaves the later days under 6 A?
2. **Nothing warns that the room is under 6 A.** At 12:00 on 4 January, make a routine of 30 kWh for
   working days, from 22:00 by 07:00. The month's bookings show no shortfall in tier 2, so tier 3
   seems to buy nothing. Of the 19 due in January, the first gets 33.12 kWh, the second 8.28 and the
   rest nothing. Likewise, 2 kWh from 01:00 to 06:00 is planned in full, and gets nothing. README.md
   only says that amperes "may deliver less". Frequent readings help: one every 15 minutes gets each
   booking 29 kWh or more, and one every 5 fills the car in gap 1. Should the plan count in amperes,
   or README.md tell such owners that they need frequent readings?
3. **A reading that's two minutes late at midnight can cost a tier.** At 23:00 on 4 January, ask for
   8 kWh by midnight, and at midnight for 48 by 06:00. Both hours are offered 7.899 kW, until the
   first one's reading comes at 00:02. The limit is then 2 kW, the hour ends at 3.196, and the 6th's
   usual peak makes the average 5.031, in tier 3. Rule 8 leaves this out, but no meter can report an
   hour by its end. Should a late reading that lowers the room start a wait?
4. **The plan can suggest a tier that buys nothing.** With 50 kWh for Sundays, from 17:00 by 07:00,
   the plan at 16:59 on Saturday 24 April is 6.469 kWh short, all of it held back, and tier 3 would
   mend that for 110 NOK. But that's April's last booking. At 17:00 the shortfall is 0, and the car
   gets it all. Should a level be kept on days after the last booking?
5. **One need can spend the month's room, and leave little for error.** At 01:00 on 5 January, ask
   for 10 kWh by 06:00, and plug in at 05:00. That sets a peak of 8.899. A later night from 22:00 to
   06:00 then has room for 16 kWh, and two days on which the house alone reaches 3.06 make it
   tier 3. Should there be a cap on one day's peak, or a margin on the usual peak?
6. **One impossible reading lifts the tier without the owner.** A reading of 50 kWh from 12:00 to
   12:00 is accepted. The tier in force is then 4, and a need of 60 kWh gets 11 kW that night.
   Should a reading that no house could draw be refused?
7. **A routine that's made in mid-hour can lose its level.** At 01:00 on 5 January, ask for 60 kWh
   by 06:00. At 01:30, add 40 kWh for Sundays, from 17:00 by 07:00, which shows no shortfall. The
   limit falls from 7.899 to 4.469 kW, but after that hour's reading the bookings are 48 kWh short.
   Should raising the level start a wait?
8. **A booking that begins in mid-hour misses that hour,** unless the charger asks again by itself.
   One of 10 kWh from 01:30 by 03:00 on Tuesdays is planned 5.95 kWh, and gets 3.967. Should
   `valid_until` be when the booking begins?

The limits that the owner has already settled, such as open sign-up, aren't listed again.

## 2027-01-07, second review, at 6b691c4

**No bug found.** This looked where the first review didn't, and adds six gaps.

### What was tried
- **Old data.** Folders written by 2ff5d9e, 87a0d77 and 10201bc opened in this build, with their
  readings, keys, needs, deliveries and kept replies. Each old build then refused the newer data,
  and lost none of it.
- **The built server:** README.md's walk-through; a key sent in 17 headers, the method and the
  query, which never reached the log; idempotency keys used by another driver, body or route; 60
  keys revoked while their drivers wrote; 43,200 readings and a restart; a kill just after
  `DELETE /me`, and the same name joining again. A deleted account's keys work for about 10 ms more.
- **4,070 generated households, each followed for 60 hours,** with overlapping needs and routines, in
  kW or amperes, mostly near months' ends and clock changes. None left its tier, and the 300 that
  were checked to fit under the usual peak stayed there. Of 2,380 plans in kW, 38 delivered over
  0.5 kWh less than they showed. The 17 that I looked at were made on a month's third-last day, as
  in gap 11.
- **The largest household on a month's last three days,** where the planner searches most. The
  slowest plan took 0.26 s.

The last two used a copy of the server that takes the time from a header. The gaps were all seen in
the program as it's committed.

### Gaps for the owner to decide
The settings and the household are as in the first review, with a charger that follows `limit_kw`.

9. **A small error in `house_kw` grows all month, and costs a tier.** Ask for 15 kWh from 22:00 to
   06:00 on each night of January, which fits under the usual peak. If the house draws 1 kW at
   night, the month's average is 3.000. At 1.1 kW it's 4.999, at 1.15 it's 7.450, in tier 3, and at
   1.5 it's 11.833, in tier 4. The house alone never passes 3 kW. Each hour ends a little above the
   last peak, and the next is then filled to that one. Rule 8 leaves such a house out, but README.md
   doesn't say that the error adds up. Should the limit go above the usual peak when no need calls
   for it?
10. **An hour that's never reported to its end hides a higher tier.** Let the meter's last reading
    in each hour be at :55. At 01:00 on 5 and 6 January, ask for 60 kWh by 06:00. The true peaks are
    8.899, 3.742 and 3, which average 5.21, in tier 3. `GET /months/2027-01` shows 4.779 and tier 2,
    and no reply says that an hour is incomplete. With whole hours it's 4.966. Rule 8 leaves this
    out too. Should the rest of a past hour be estimated, or the month show which are incomplete?
11. **A plan on a month's third-last day can count on room that midnight takes away.** At 23:00 on
    29 January, make a routine of 60 kWh for Sundays, from 17:00 by 07:00, and ask for 37 kWh by
    06:00. The plan shows no shortfall and nothing held back. At midnight, with only two days left,
    the level rises from 4.966 to 5.899, and the car gets 31.5 kWh. A plan is a forecast, but here
    all went as it reckoned, and the driver is asleep. Should it use the level that tomorrow will
    have?
12. **A month's last night spends the next month's room, and leaves its own unused.** At 22:00 on
    31 January, ask for 27 kWh by 06:00. Every hour goes to 4.375, though January has room for 15
    kWh before midnight, and the other 12 fit under February's usual peak. Asking for 45 kWh from
    00:00 to 06:00 on 5 February is then planned 39.144, where it would have had all 45. Should the
    room that ends at midnight be used first?
13. **A car that's away keeps `need_id` from one that's at home.** At 01:00 on 5 January, one driver
    asks for 5 kWh by 06:00 and never plugs in, as when a routine is left on over a holiday. Another
    asks for 8 by 07:00. `need_id` names the first until 06:00, while the limit climbs from 2.5 to
    7.5 kW. A charger that goes by it has one hour left for the second car, at 5.899 kW. Should the
    charger be able to say that a car isn't there?
14. **Repeats of one request use up the household's 1,000 idempotency keys.** A driver's app that
    repeats one `POST /needs` 1,000 times then gets 429 in place of the first reply, though the need
    was made. So does the owner, with a new key. Leaving the header out, as NOTES.md allows, would
    make that need twice. Should a repeat be free?
