# Reviews

## 2027-01-07, at acf4be1

**No bug found.** The gaps below follow the written rules, but can hurt a user.

### What was tried
- **The built server:** the household's routes as a stranger, another household and each role; odd
  numbers, dates and text; repeated writes; 16 callers at once on the quotas and on one hour; a
  kill, a second server on the same data, a linked data folder and a journal cut short; a revoked
  key and a deleted account. A plan for 20 needs, 10 routines and 20 tiers took 40 ms.
- **1,200 generated households, at 25 times each,** around months' ends, the new year, both clock
  changes and an hour's last second. The limit and the plan always answered. The plan added up, kept
  within the limit and the room, and delivered what `higher_tiers` had said once that was agreed.
  One had a higher tier deliver 3 Wh less, which is rounding, and that stopped it and nine more.
- **240 generated routines.** Those whose months showed no shortfall were followed in kW for two
  weeks, across a month's end. No booking that was charged fell short, and the tier held.

### Gaps for the owner to decide
Each was seen with README.md's example settings, in a new household, in 2027 by Norwegian time.
Unless it says otherwise, the house draws its two powers, the meter reports each hour as it ends,
and the charger then reports its delivery and asks again. In 1 and 2 it follows `limit_a` at 690 W
an ampere, as in the walk-through, and in the rest `limit_kw`.

1. **Rounding up once can halve a night's charge, and stop charging for the rest of the month.** At
   21:00 on 4 January, ask for 30 kWh by 06:00. 1.556 kW is rounded up to 6 A, which sets a peak of
   7.14. From midnight `limit_a` is 0, while the plan still shows no shortfall. The car gets 15.18
   kWh, where asking an hour later gets it 33.12. A routine of 20 kWh a night then gets nothing for
   the rest of January. This is NOTES.md's first open question, but costs far more than that says.
   Should it round up when that leaves the later days under 6 A?
2. **Nothing warns that the room is under 6 A.** At 12:00 on 4 January, make a routine of 30 kWh for
   working days, from 22:00 by 07:00. The month's bookings show no shortfall in tier 2, so tier 3
   seems to buy nothing. Of the 19 due in January, the first gets 33.12 kWh, the second 8.28 and the
   rest nothing. Likewise, 2 kWh from 01:00 to 06:00 is planned in full, and gets nothing. README.md
   only says that amperes "may deliver less". Frequent readings help: one every 15 minutes gets each
   booking 29 kWh or more, and one every 5 fills the car in gap 1. Should the plan count in amperes,
   or README.md tell such owners that they need frequent readings?
3. **A reading that's two minutes late at midnight can cost a tier.** At 23:00 on 4 January, ask for
   8 kWh by midnight, and at midnight for 48 by 06:00. Both hours are offered 7.899 kW, until the
   first one's reading comes at 00:02. The limit is then 2 kW, the hour ends at 3.196, and the 6th's
   usual peak makes the average 5.031, in tier 3. Rule 8 leaves this out, but no meter can report an
   hour by its end. Should a late reading that lowers the room start a wait?
4. **The plan can suggest a tier that buys nothing.** With 50 kWh for Sundays, from 17:00 by 07:00,
   the plan at 16:59 on Saturday 24 April is 6.469 kWh short, all of it held back, and tier 3 would
   mend that for 110 NOK. But that's April's last booking. At 17:00 the shortfall is 0, and the car
   gets it all. Should a level be kept on days after the last booking?
5. **One need can spend the month's room, and leave little for error.** At 01:00 on 5 January, ask
   for 10 kWh by 06:00, and plug in at 05:00. That sets a peak of 8.899. A later night from 22:00 to
   06:00 then has room for 16 kWh, and two days on which the house alone reaches 3.06 make it
   tier 3. Should there be a cap on one day's peak, or a margin on the usual peak?
6. **One impossible reading lifts the tier without the owner.** A reading of 50 kWh from 12:00 to
   12:00 is accepted. The tier in force is then 4, and a need of 60 kWh gets 11 kW that night.
   Should a reading that no house could draw be refused?
7. **A routine that's made in mid-hour can lose its level.** At 01:00 on 5 January, ask for 60 kWh
   by 06:00. At 01:30, add 40 kWh for Sundays, from 17:00 by 07:00, which shows no shortfall. The
   limit falls from 7.899 to 4.469 kW, but after that hour's reading the bookings are 48 kWh short.
   Should raising the level start a wait?
8. **A booking that begins in mid-hour misses that hour,** unless the charger asks again by itself.
   One of 10 kWh from 01:30 by 03:00 on Tuesdays is planned 5.95 kWh, and gets 3.967. Should
   `valid_until` be when the booking begins?

The limits that the owner has already settled, such as open sign-up, aren't listed again.
