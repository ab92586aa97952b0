// The meter's readings.
import error
import json { Json }
import time { Date }
import server/http { Request, Response, SignedIn }
import server/private_rows { Private }
import server/verbs { Verbs }
import ./access { Viewer }
import ./allowance
import ./calendar
import ./readings { BadReading, Reading }
import ./retries
import ./saved_readings
import ./state { Household, State, database }
import ./units { Kwh }
import ./waits

pub fn add_routes(edit router: http.Router<Text>) {
  // One request can hold a whole month of hours.
  router.with(http.Options { max_body: 256 << 10 }, group => group.write("POST /readings", receive))
  router.write("POST /corrections", correct)
}

data SentReading is Json { from: Moment, to: Moment, kwh: Kwh }

spec fn SentReading.is_filed_as(self, reading: Reading) -> Bool {
  reading.date == calendar.date_of(@from)
    and reading.hour == calendar.hour_of_day(@from)
    and reading.usage.wh == @kwh.units
    and reading.usage.seconds == (@to - @from).seconds()
}

fn SentReading.checked(self, now: Moment) -> Reading {
  claim if succeeds { @is_filed_as(result) }

  Reading(@from, @to, @kwh.units, now) catch reason { fail refusal(reason) }
}

fn refusal(reason: BadReading) -> error.Error {
  match reason {
    :not_from_an_hour => error.bad_request("`from` must be on the hour", code: "not_from_an_hour")
    :not_within_the_hour =>
      error.bad_request("`to` must be within an hour after `from`", code: "not_within_the_hour")
    :in_the_future => error.bad_request("`to` is in the future", code: "in_the_future")
    :too_old => error.bad_request("the reading is over 366 days old", code: "too_old")
  }
}

type SentReadings = List<SentReading> where it.size <= 1_000
data Report is Json { readings: SentReadings }
data Receipt is Json { recorded: Int, ignored: Int }

// Whether the household could have used that much in that time, or its hour already says just that.
spec fn SentReading.is_credible(self, state: State, viewer: Viewer) -> Bool {
  household = viewer.saved_household(state) else return true
  daytime = max(household.usual_peak_kw.units, household.house_kw.units)
  watts = household.charger_kw.units + daytime + 50_000
  saved = viewer.saved_day(state, calendar.date_of(@from)).hours[calendar.hour_of_day(@from)]
  (@kwh.units - 1_000) * 3_600_000_000 <= watts * (@to - @from).micros()
    or (saved.wh == @kwh.units and saved.seconds == (@to - @from).seconds())
}

// A reading that's already saved passes, so that a meter which repeats it can still report the
// rest.
fn SentReading.check_credible(self, reading: Reading, state: State, viewer: Viewer) {
  proved require @is_filed_as(reading)
  claim succeeds == @is_credible(state, viewer)

  if not state.households.has(viewer.home()) { return }
  Household { charger_kw, house_kw, usual_peak_kw, .. } = viewer.household(state)
  watts = charger_kw.units + allowance.peak_to_keep(usual_peak_kw.units, house_kw.units)
  error.check(
    readings.is_possible(reading.usage.wh, @to - @from, watts)
      or viewer.day(state, reading.date).hours[reading.hour] == reading.usage,
    "the household can't have used that much in that time",
    code: "impossible_reading",
  )
}

fn record(edit state: State, viewer: Viewer, readings: [SentReading], now: Moment) -> Int {
  // Once a reading is accepted, its own day and hour show at least that much, or are final.
  claim if succeeds {
    every sent in readings {
      day = viewer.saved_day(state, calendar.date_of(sent.from))
      hour = calendar.hour_of_day(sent.from)
      day.is_final[hour] or day.hours[hour].wh >= sent.kwh.units
    }
  }

  // No reading is accepted that the household couldn't have drawn.
  claim if succeeds {
    every sent in readings { sent.is_credible(old state, viewer) }
  }

  // Whoever sent them, readings change no final hour.
  claim every date: Date {
    viewer.saved_day(state, date).keeps_final_hours(viewer.saved_day(old state, date))
  }

  var checked = List<Reading>()
  for done, sent in readings {
    invariant checked.size == done
    invariant every i in 0..done { readings[i].is_filed_as(checked[i]) }
    invariant every i in 0..done { readings[i].is_credible(state, viewer) }

    reading = sent.checked(now)
    sent.check_credible(reading, state, viewer)
    checked.push(reading)
  }

  saved_readings.record(edit state, viewer, checked)
}

fn receive(caller: SignedIn<Text>, request: Request, sent: Report) -> Response {
  claim before record(_, _, readings, _) { readings == sent.readings }

  database.write(request, retries.unremembered(caller), (state, tx) => {
    viewer = access.writer_for(state, tx, :report_readings)
    recorded = record(edit state, viewer, sent.readings, tx.now)
    http.json_of(200, Receipt { recorded, ignored: sent.readings.size - recorded })
  })
}

// Replaces an hour's reading, even with a lower one. Without this, one wild reading would make a
// dear tier look unavoidable, and the charger would then make it so.
fn correct(caller: SignedIn<Text>, request: Request, sent: SentReading) -> Response {
  database.write(request, caller, (state, tx) => {
    viewer = access.writer_for(state, tx, :manage)
    Reading { date, hour, usage } = sent.checked(tx.now)
    var day = viewer.day(state, date)
    day.correct(hour, usage)
    waits.start_if_lowered(edit state, viewer, tx.now, changed => {
      changed.days.put((viewer.home(), date), Private(viewer.home(), day))
    })

    http.empty(204)
  })
}
