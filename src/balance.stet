// Solves for an amount of water whose own moving changes how much should move.
import ./plan { max_offtakes }
import ./units { max_passed }

// The most milliliters that the gates at one cell can ask for in a step.
pub const max_demand = max_offtakes * max_passed

pub type Demand = Int where 0 <= it <= max_demand

// Returns an amount that equals its own `demand`, or else one that's short of it, where one more
// would be too much. `first` is the demand at 0.
//
// This is the Illinois form of false position, and it usually takes three or four tries.
pub fn balance_point(first: Demand, demand: fn(Demand) -> Demand) -> Demand {
  claim if first == demand(0) {
    demand(result) == result or (result < demand(result) and demand(result + 1) <= result)
  }

  claim if first == 0 { result == 0 }

  if first == 0 { return 0 }

  // The demand should fall as the amount grows, so it's only rounding that can raise this bound.
  var low: Demand = 0, low_gap = F64(first), high = first, wanted = demand(high)
  while wanted > high {
    invariant low < high and wanted == demand(high)
    decreases max_demand - high

    (low, low_gap, high) = (high, F64(wanted - high), wanted)
    wanted = demand(high)
  }

  if wanted == high { return high }

  var high_gap = F64(wanted - high), was_low = false
  while high - low > 1 {
    invariant low < high and demand(high) < high
    invariant if first == demand(0) { low < demand(low) }
    decreases high - low

    estimate = F64(low) + F64(high - low) * low_gap / (low_gap - high_gap)
    guess = (estimate + 0.5).to_int_clamped(low + 1, high - 1)
    gap = demand(guess) - guess
    if gap == 0 { return guess }

    // If the same end moves twice, the other counts for less, so that it isn't left behind.
    if gap > 0 {
      if was_low { high_gap /= 2.0 }
      (low, low_gap, was_low) = (guess, F64(gap), true)
    } else {
      if not was_low { low_gap /= 2.0 }
      (high, high_gap, was_low) = (guess, F64(gap), false)
    }
  }

  low
}
