// A power as a current, for a charger that takes whole amperes.
import ./units { Watts, WattsPerAmp }

// No car charges on fewer.
const min_amps = 6

pub type Amps = Int where it == 0 or min_amps <= it <= 1_000

pub fn rounded_down(watts: Watts, watts_per_amp: WattsPerAmp) -> Amps {
  amps = watts / watts_per_amp
  if amps < min_amps { 0 } else { amps }
}

// If that would come to more than `most`, it rounds down instead.
pub fn rounded_up(watts: Watts, most: Watts, watts_per_amp: WattsPerAmp) -> Amps {
  amps = max(watts.ceil_div(watts_per_amp), min_amps)
  if amps * watts_per_amp <= most { amps } else { rounded_down(watts, watts_per_amp) }
}
