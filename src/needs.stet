// The charge that a driver wants by morning.
import server/store
import ./calendar
import ./units { Wh }

pub const max_open_needs = 20

pub type CarName = Text where it.size <= 100

// `driver` is the id of the caller who asked. A one-off need is saved as just this, and a routine's
// is part of a `Booking`.
pub data Need { driver: Text, car: CarName, wh: Wh, due: Moment, delivered: Wh = 0 }

// Earlier builds saved these two fields, which were none in every row.
pub Need is store.Row { removed = ["from", "routine_id"] }

pub fn Need.is_open(self, now: Moment) -> Bool { now < @due }

pub fn Need.remaining(self) -> Wh { max(@wh - @delivered, 0) }

// The charger reports its total for this need, so a report that's late or repeated changes nothing.
pub fn Need.record_delivery(edit self, total: Wh) { @delivered = max(@delivered, total) }

// A plan reaches as far as the end of tomorrow.
pub fn last_deadline(now: Moment) -> Moment {
  calendar.end_of(calendar.day_after(calendar.date_of(now)))
}

pub fn is_valid_deadline(due: Moment, now: Moment) -> Bool { now < due <= last_deadline(now) }
