// The charge that a driver wants on the same days of every week.
import json { Json }
import time { Date }
import ./bookings { Booking }
import ./calendar { ClockTime }
import ./needs { CarName, Need }
import ./units { Wh }

pub const max_routines = 10

pub type Weekday = mon | tue | wed | thu | fri | sat | sun
pub Weekday is Json

pub type Weekdays = List<Weekday>
  where 1 <= it.size <= 7, "must have 1 to 7 days",
    every i in 0..it.size {
      every j in 0..i { it[j] != it[i] }
    }, "must have no day twice"

// `driver` is the id of the caller who made it.
pub data Routine {
  driver: Text,
  car: CarName,
  wh: Wh,
  days: Weekdays,
  from: ClockTime,
  by: ClockTime,
  made: Moment,
}

// The booking that's due on `date`, if there's one, before anything has happened to it.
pub fn Routine.booking(self, routine_id: Str, date: Date) -> Booking? {
  if not @days.has(Weekday.all[date.weekday() - 1]) { return none }
  due = calendar.when_clocks_show(date, @by)
  if due <= @made { return none }

  var from = calendar.when_clocks_show(date, @from)
  if from >= due {
    from = calendar.when_clocks_show(calendar.day_before(date), @from)
  }

  need = Need { driver: @driver, car: @car, wh: @wh, due }
  Booking { id: "{routine_id}-{date}", routine_id, date, from, need }
}
