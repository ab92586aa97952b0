// A booking is the need that a routine makes for one of its days.
//
// Bookings are worked out from their routine whenever they're wanted, so none can be made twice or
// missed. Only a booking's `Progress` is saved.
import time { Date }
import ./calendar
import ./needs { Need }
import ./units { Wh }

// It's due on `date`, and its car is there from `from` on.
pub data Booking { id: Text, routine_id: Text, date: Date, from: Moment, need: Need }

// What has happened to a booking.
pub data Progress { delivered: Wh = 0, is_canceled: Bool = false }

// Yesterday's bookings are still known, since a charger's last report comes after the deadline.
pub fn earliest_date_known(now: Moment) -> Date { calendar.day_before(calendar.date_of(now)) }
