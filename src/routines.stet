// The charge that a driver wants on the same days of every week.
import json { Json }
import ./calendar { ClockTime }
import ./needs { CarName }
import ./units { Wh }

pub const max_routines = 10

pub type Weekday = mon | tue | wed | thu | fri | sat | sun
pub Weekday is Json

pub type Weekdays = List<Weekday>
  where 1 <= it.size <= 7, "must have 1 to 7 days",
    every i in 0..it.size {
      every j in 0..i { it[j] != it[i] }
    }, "must have no day twice"

// `driver` is the id of the caller who made it.
pub data Routine {
  driver: Text,
  car: CarName,
  wh: Wh,
  days: Weekdays,
  from: ClockTime,
  by: ClockTime,
  made: Moment,
}
