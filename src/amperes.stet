// A power as a current, for a charger that takes whole amperes.
import ./units { Watts, WattsPerAmp }

// No car charges on fewer.
const min_amps = 6

pub type Amps = Int where it == 0 or min_amps <= it <= 1_000

// Whether `amps` is the most that a car can charge on within `watts`.
pub spec fn is_rounded_down(amps: Int, watts: Int, watts_per_amp: Int) -> Bool {
  if watts < 6 * watts_per_amp {
    amps == 0
  } else {
    amps * watts_per_amp <= watts < (amps + 1) * watts_per_amp
  }
}

// Whether `amps` is the least that a car can charge on and get `watts`.
pub spec fn is_rounded_up(amps: Int, watts: Int, watts_per_amp: Int) -> Bool {
  amps >= 6 and watts <= amps * watts_per_amp and (amps == 6 or (amps - 1) * watts_per_amp < watts)
}

// Whether it's one or the other. No power is rounded up from 0.
pub spec fn is_rounded(amps: Int, watts: Int, watts_per_amp: Int) -> Bool {
  is_rounded_down(amps, watts, watts_per_amp)
    or (watts > 0 and is_rounded_up(amps, watts, watts_per_amp))
}

pub fn rounded_down(watts: Watts, watts_per_amp: WattsPerAmp) -> Amps {
  claim is_rounded_down(result, watts, watts_per_amp)

  amps = watts / watts_per_amp
  if amps < min_amps { 0 } else { amps }
}

// If that would come to more than `most`, it rounds down instead.
pub fn rounded_up(watts: Watts, most: Watts, watts_per_amp: WattsPerAmp) -> Amps {
  claim if max(watts.ceil_div(watts_per_amp), 6) * watts_per_amp <= most {
    is_rounded_up(result, watts, watts_per_amp) and result * watts_per_amp <= most
  } else {
    is_rounded_down(result, watts, watts_per_amp)
  }

  amps = max(watts.ceil_div(watts_per_amp), min_amps)
  if amps * watts_per_amp <= most { amps } else { rounded_down(watts, watts_per_amp) }
}
