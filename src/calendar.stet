// Days and months are Norway's, so a day has 23, 24 or 25 hours.
import time { Date, TimeOfDay, YearMonth }
import tzdata
import zone { LocalTime }

const norway = tzdata.load("Europe/Oslo") else panic("the zone is built in")

pub const seconds_per_hour = 3_600
pub const max_hours_per_day = 25

// An hour's position in its day, from 0. On the day of a clock change, that isn't what clocks show.
pub type HourOfDay = Int where 0 <= it < max_hours_per_day

// A time within an hour, counted from its start.
pub type Seconds = Int where 0 <= it <= seconds_per_hour

// What Norwegian clocks show, on no day in particular.
pub data ClockTime { hour: time.Hour, minute: time.MinuteOrSecond }

pub ClockTime is Shown {
  fn text(self) -> Text { "{@hour.zero_pad(2)}:{@minute.zero_pad(2)}" }
}

pub ClockTime is FromText {
  misfit = "must be a time from 00:00 to 23:59"

  fn read(text: Str) -> ClockTime? {
    if text.size != 5 or text[2] != ':' { return none }
    ClockTime {
      hour: try time.Hour.of(try text.bytes[..2].parse_digits(10)),
      minute: try time.MinuteOrSecond.of(try text.bytes[3..].parse_digits(10)),
    }
  }
}

pub fn date_of(moment: Moment) -> Date { norway.to_local(moment).date }

pub fn start_of(date: Date) -> Moment { norway.start_of_day(date) }

pub fn day_after(date: Date) -> Date { date.plus_days(1) else panic("it's before the year 10000") }

pub fn day_before(date: Date) -> Date { date.plus_days(-1) else panic("it's after the year 0") }

pub fn month_after(date: Date) -> YearMonth { day_after(date.year_month().last_day()).year_month() }

pub fn end_of(date: Date) -> Moment { start_of(day_after(date)) }

// When clocks first show this time. If they skip it, that's when they jump, to 03:00.
pub fn when_clocks_show(date: Date, clock: ClockTime) -> Moment {
  time_of_day = TimeOfDay { hour: clock.hour, minute: clock.minute, second: 0, ms: 0 }
  match norway.to_moment(LocalTime { date, time: time_of_day }) {
    :unique(moment) | :ambiguous(moment, _) => moment
    :skipped(earlier, _) => norway.next_change(earlier) else panic("the clocks then jump")
  }
}

const dawn = ClockTime { hour: 6, minute: 0 }
const dusk = ClockTime { hour: 22, minute: 0 }

// The start and end of the hours in which a house may reach its usual peak.
pub fn daytime_of(date: Date) -> (Moment, Moment) {
  (when_clocks_show(date, dawn), when_clocks_show(date, dusk))
}

// The seconds of daytime since 1970. Clocks change at night, so every day has as many.
pub fn daytime_until(moment: Moment) -> Int {
  date = date_of(moment)
  (start, end) = daytime_of(date)
  length = (end - start).seconds()
  date.day_number() * length + (moment - start).seconds().clamp(0, length)
}

pub fn dates_in(month: YearMonth) -> List<Date> {
  claim result.size == month.last_day().day
  claim every index in 0..result.size {
    result[index].year_month() == month and result[index].day == index + 1
  }

  List.filled_by(month.last_day().day, index => month.first_day().with_day(index + 1))
}

// Norway's offset from UTC is a whole number of hours, so its hours begin when UTC's do.
pub fn start_of_hour(moment: Moment) -> Moment {
  Moment.from_seconds(moment.seconds().floor_div(seconds_per_hour) * seconds_per_hour)
}

pub fn hour_of_day(moment: Moment) -> HourOfDay {
  (moment - start_of(date_of(moment))).seconds() / seconds_per_hour
}

pub fn hours_ended(date: Date, now: Moment) -> Size {
  today = date_of(now)
  if date > today { return 0 }
  if date == today { hour_of_day(now) } else { (end_of(date) - start_of(date)) / 1h }
}
