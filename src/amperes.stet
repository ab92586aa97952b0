// A power as a current, for a charger that takes whole amperes. It draws a little too little and
// then a little too much, so that the hour gets the same energy.
import ./calendar { Seconds, seconds_per_hour }
import ./units { Watts, WattsPerAmp }

// No car charges on fewer.
const min_amps = 6

pub type Amps = Int where it == 0 or min_amps <= it <= 1_000

// The higher step comes last. So of any two limits, one is at least as high in every second, and a
// charger that changes between them draws no more than under that one alone.
pub data Steps { lower: Amps, higher: Amps, higher_from: Seconds }

// Whether `amps` is the most that a car can charge on within `watts`.
spec fn is_rounded_down(amps: Int, watts: Int, watts_per_amp: Int) -> Bool {
  if watts < 6 * watts_per_amp {
    amps == 0
  } else {
    amps * watts_per_amp <= watts < (amps + 1) * watts_per_amp
  }
}

// Whether the steps come as near as whole seconds allow to the energy of `watts`, between `from`
// and the hour's end, without passing it or drawing more than `most`.
pub spec fn Steps.stand_for(self, watts: Int, from: Int, most: Int, watts_per_amp: Int) -> Bool {
  (low, high) = (@lower * watts_per_amp, @higher * watts_per_amp)
  unused = watts * (3_600 - from) - low * (@higher_from - from) - high * (3_600 - @higher_from)

  is_rounded_down(@lower, watts, watts_per_amp)
    and from < @higher_from
    and unused >= 0
    and if max(@lower + 1, 6) * watts_per_amp > most {
      @higher == @lower and @higher_from == 3_600
    } else {
      @higher == max(@lower + 1, 6) and unused < high - low
    }
}

pub fn Steps.new(watts: Watts, from: Seconds, most: Watts, watts_per_amp: WattsPerAmp) -> Steps {
  require from < seconds_per_hour
  claim result.stand_for(watts, from, most, watts_per_amp)

  lower: Amps = if watts < min_amps * watts_per_amp { 0 } else { watts / watts_per_amp }
  higher = max(lower + 1, min_amps)
  if higher * watts_per_amp > most {
    return Steps { lower, higher: lower, higher_from: seconds_per_hour }
  }

  spare_joules = (watts - lower * watts_per_amp) * (seconds_per_hour - from)
  seconds = spare_joules / ((higher - lower) * watts_per_amp)
  Steps { lower, higher, higher_from: seconds_per_hour - seconds }
}

// The charger may draw `amps` until this far into the hour.
pub data Step { amps: Amps, until: Seconds }

pub fn Steps.at(self, elapsed: Seconds) -> Step {
  if elapsed < @higher_from {
    Step { amps: @lower, until: @higher_from }
  } else {
    Step { amps: @higher, until: seconds_per_hour }
  }
}
