// The charge that a driver wants on the same days of every week.
//
// Bookings are worked out from their routine whenever they're wanted, so none can be made twice or
// missed. Only what has happened to one is saved.
import json { Json }
import time { Date }
import ./calendar { ClockTime }
import ./needs { CarName, Need }
import ./units { Wh }

pub const max_routines = 10

pub type Weekday = mon | tue | wed | thu | fri | sat | sun
pub Weekday is Json

pub type Weekdays = List<Weekday>
  where 1 <= it.size <= 7, "must have 1 to 7 days",
    every i in 0..it.size {
      every j in 0..i { it[j] != it[i] }
    }, "must have no day twice"

// `driver` is the id of the caller who made it.
pub data Routine {
  driver: Text,
  car: CarName,
  wh: Wh,
  days: Weekdays,
  from: ClockTime,
  by: ClockTime,
  made: Moment,
}

pub data Progress { delivered: Wh = 0, is_canceled: Bool = false }

// The booking that's due on `date`, if there's one, before anything has happened to it.
pub fn Routine.booking(self, routine_id: Str, date: Date) -> Need? {
  if not @days.has(Weekday.all[date.weekday() - 1]) { return none }
  due = calendar.when_clocks_show(date, @by)
  if due <= @made { return none }

  var from = calendar.when_clocks_show(date, @from)
  if from >= due {
    from = calendar.when_clocks_show(calendar.day_before(date), @from)
  }

  Need { driver: @driver, car: @car, wh: @wh, due, from, routine_id: copy routine_id }
}

pub fn booking_id(routine_id: Str, date: Date) -> Text { "{routine_id}-{date}" }

// Yesterday's bookings are still known, since a charger's last report comes after the deadline.
pub fn earliest_date_known(now: Moment) -> Date { calendar.day_before(calendar.date_of(now)) }
