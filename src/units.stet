// Callers speak of kWh and kW, with up to three decimal places. The arithmetic is in whole
// watt-hours and watts, which are those numbers' `units`.
//
// An hour's energy in kWh is also its average power in kW, so a peak can be given as either.

pub type Kilo = Decimal(3)

// The most that a household can use in one hour, which is far more than any does.
pub const max_wh = 1_000_000

// A joule is a watt for a second, so counting in those rounds nothing.
pub const joules_per_wh = 3_600

pub type Wh = Int where 0 <= it <= max_wh
pub type Watts = Int where 0 <= it <= 100_000
pub type Kwh = Kilo where 0 <= it <= 1_000
pub type Kw = Kilo where 0 <= it <= 100

// How much of each hour's room the charger leaves unused, since no meter is exact.
pub type Margin = Kilo where 0 <= it <= 2

pub const default_margin: Margin = 0.1

// What each ampere of the charger's comes to, which is 230 W on one phase.
pub type WattsPerAmp = Int where 100 <= it <= 1_000

pub type Nok = Decimal(2)
