// What the meter has reported.
import time { Date }
import ./calendar { HourOfDay, Seconds, max_hours_per_day, seconds_per_hour }
import ./units { Wh }

// The whole household, with its charger, used `wh` in the first `seconds` of an hour.
pub data Usage { wh: Wh = 0, seconds: Seconds = 0 }

// An hour is final if its last correction covered all of it.
pub data Day {
  hours: [Usage; max_hours_per_day] = [Usage {}; max_hours_per_day],
  is_final: [Bool; max_hours_per_day] = [false; max_hours_per_day],
}

// Keeps whichever says more, of this reading and the hour's last, unless the hour is final. An
// hour's usage only grows, so a lower reading came late, or from a device that restarted its count.
// Returns whether it was kept.
pub fn Day.record(edit self, hour: HourOfDay, usage: Usage) -> Bool {
  claim @is_final == old @is_final
  claim if @is_final[hour] {
    not result
  } else {
    @hours[hour].wh == max(old @hours[hour].wh, usage.wh)
  }

  claim @hours[hour] == if result { usage } else { old @hours[hour] }
  claim every other in 0..max_hours_per_day {
    other == hour or @hours[other] == (old @hours)[other]
  }

  if @is_final[hour] { return false }
  known = @hours[hour]
  is_news = usage.wh > known.wh or (usage.wh == known.wh and usage.seconds > known.seconds)
  if is_news { @hours[hour] = usage }
  is_news
}

pub fn Day.correct(edit self, hour: HourOfDay, usage: Usage) {
  @hours[hour] = usage
  @is_final[hour] = usage.seconds == seconds_per_hour
}

// Whether the same hours are final as in `earlier`, and none of them has changed.
pub fn Day.keeps_final_hours(self, earlier: Day) -> Bool {
  every hour in 0..max_hours_per_day {
    @is_final[hour] == earlier.is_final[hour]
      and (not @is_final[hour] or @hours[hour] == earlier.hours[hour])
  }
}

// Whether no hour looks emptier than it did in `earlier`.
pub fn Day.covers(self, earlier: Day) -> Bool {
  every hour in 0..max_hours_per_day { @hours[hour].wh >= earlier.hours[hour].wh }
}

pub fn Day.peak_hour(self) -> HourOfDay {
  claim every usage in @hours { usage.wh <= @hours[result].wh }

  @hours.find_max_by(usage => usage.wh) else panic("a day has hours")
}

// However many high hours a day has, only this one can count.
pub fn Day.peak(self) -> Wh {
  claim every usage in @hours { usage.wh <= result }
  claim any usage in @hours { usage.wh == result }

  @hours[@peak_hour()].wh
}

pub data Reading { date: Date, hour: HourOfDay, usage: Usage }

pub type BadReading = not_from_an_hour | not_within_the_hour | in_the_future | too_old

// A meter's clock may be this far ahead of the server's.
const clock_tolerance = 1m

// This is also the quota on how much history a household can load.
const max_age = 24h * 366

// Files the energy that was used between two times under its Norwegian day and hour.
pub fn Reading.new(from: Moment, to: Moment, wh: Wh, now: Moment) -> Reading {
  if from < now - max_age { fail BadReading.too_old }
  if to > now + clock_tolerance { fail BadReading.in_the_future }
  if not (from <= to <= from + 1h) { fail BadReading.not_within_the_hour }
  if from != calendar.start_of_hour(from) { fail BadReading.not_from_an_hour }

  usage = Usage { wh, seconds: (to - from).seconds() }
  Reading { date: calendar.date_of(from), hour: calendar.hour_of_day(from), usage }
}

// What a reading may have beyond the household's own powers. Both are generous, since a true
// reading that's refused would make its hour look emptier than it is.
const unlisted_watts = 50_000
const unlisted_wh = 1_000

// Whether a household whose charger and house draw up to `watts` could use `wh` in that time.
pub fn is_possible(wh: Wh, length: Duration, watts: Int) -> Bool {
  (wh - unlisted_wh) * 1h.micros() <= (watts + unlisted_watts) * length.micros()
}
