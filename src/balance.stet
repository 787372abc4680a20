// Solves for an amount of water whose own moving changes how much should move.

// Returns an amount that's less than one from its own `demand`, or else the last that's short of
// it. The demand mustn't rise as the amount grows, except by rounding, which the answer may then be
// off by. `first` is the demand at 0.
//
// This is the Illinois form of false position, and it usually takes three or four tries.
pub fn balance_point(first: F64, demand: fn(Int) -> F64) -> Size {
  claim if result > 0 { demand(result) > 0.0 }

  var low = 0, low_gap = first
  if low_gap < 1.0 { return 0 }

  var high = (low_gap + 1.0).to_int(0, 1 << 56) else panic("a gate's flow is out of range")
  var high_gap = demand(high) - F64(high), was_low = false

  while high - low > 1 {
    invariant low == 0 or demand(low) > 0.0
    decreases high - low

    estimate = F64(low) + F64(high - low) * low_gap / (low_gap - high_gap)
    guess = estimate.to_int_clamped(low + 1, high - 1)
    wanted = demand(guess)
    gap = wanted - F64(guess)
    prove F64(guess) >= 1.0
    prove if gap > -1.0 { wanted > 0.0 }
    prove identical(wanted, demand(guess))
    if gap.abs() < 1.0 { return guess }

    // If the same end moves twice, the other counts for less, so that it isn't left behind.
    if gap > 0.0 {
      if was_low { high_gap /= 2.0 }
      (low, low_gap, was_low) = (guess, gap, true)
    } else {
      if not was_low { low_gap /= 2.0 }
      (high, high_gap, was_low) = (guess, gap, false)
    }
  }

  low
}
