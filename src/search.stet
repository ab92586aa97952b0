// The planner brings several amounts down together, by searching for the lowest bound on them that
// costs the cars nothing.
import ./units { Wh }

// The lowest amount that's enough, given that `highest` is, and so is any above one that is.
pub fn lowest(highest: Wh, is_enough: fn(Wh) -> Bool) -> Wh {
  claim result <= highest
  claim result == highest or is_enough(result)

  var low: Wh = 0, high = highest
  while low < high {
    middle = (low + high) / 2
    if is_enough(middle) { high = middle } else { low = middle + 1 }
  }

  high
}

// Brings `wh` down to `bound`, or to `floor` if that's higher. It's never raised.
pub fn lowered_to(wh: Wh, bound: Wh, floor: Wh) -> Wh { min(wh, max(bound, floor)) }
