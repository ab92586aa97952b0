// A grid company's tiers, which are numbered from 1 as on a Norwegian bill.
import json { Json }
import ./units { Kilo, Nok }

type Threshold = Kilo where 0 <= it <= 300
type Fee = Nok where 0 <= it <= 1_000_000

// A tier runs from `from_kw` up to, but not including, the next tier's. The last has no end.
pub data Tier { from_kw: Threshold, monthly_nok: Fee }
pub Tier is Json

const max_tiers = 20

pub type TierNumber = Int where 1 <= it <= max_tiers

pub type Tiers = List<Tier>
  where 1 <= it.size <= max_tiers, "must have 1 to 20 tiers",
    it[0].from_kw == 0, "must begin at 0 kW",
    every i in 0..it.size {
      every j in 0..i {
        it[j].from_kw < it[i].from_kw and it[j].monthly_nok <= it[i].monthly_nok
      }
    }, "must rise in kW, and never fall in price"

// The total of three peaks at which a tier begins.
pub fn Tier.first_total(self) -> Int { 3 * @from_kw.units }

// Returns the tier of a month whose three highest peaks add up to `total`.
pub fn tier_for(tiers: Tiers, total: Size) -> TierNumber {
  claim result <= tiers.size
  claim every i in 0..tiers.size { (i < result) == (total >= 3 * tiers[i].from_kw.units) }

  tiers.find_where(tier => tier.first_total() > total) else tiers.size
}
