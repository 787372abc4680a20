// Works out how much water gets through a gate in one step.
//
// The gate's law is applied to the levels at the end of the step. Applied to those at the start, it
// would overshoot and rattle, since a drowned gate's flow changes without limit as the levels meet.
import ./gate { Gate }
import ./grid { Cell }
import ./ledger { milliliters_per_cubic_meter }

// The water on one side of a gate. A source or a ditch is so large that its level doesn't change.
pub type Pool = fixed(F64) | cell(Cell, Int)

// Returns the level once the pool has gained some milliliters, or lost them if that's negative.
pub fn Pool.level(self, gained: Int = 0) -> F64 {
  match self {
    :fixed(level) => level
    :cell(cell, volume) => cell.level(volume + gained)
  }
}

// Returns the milliliters that pass downstream, which are negative if they go the other way.
pub fn volume_through(gate: Gate, above: Pool, below: Pool, seconds: F64) -> Int {
  // A closed gate passes nothing, and no gate passes water uphill.
  claim if gate.opening <= 0.0 { result == 0 }
  claim if result > 0 { above.level() > below.level() }
  claim if result < 0 { above.level() < below.level() }

  flow = gate.flow(above.level(), below.level())
  if flow > 0.0 { return volume_downhill(gate, above, below, seconds) }
  if flow < 0.0 { return -volume_downhill(gate, below, above, seconds) }
  0
}

fn volume_downhill(gate: Gate, high: Pool, low: Pool, seconds: F64) -> Size {
  scale = seconds * milliliters_per_cubic_meter
  balance_point(moved => gate.flow(high.level(-moved), low.level(moved)) * scale)
}

// Returns, to within one, the amount that equals its own `demand`, which has to fall as the amount
// grows. This is the Illinois form of false position, and it usually takes three or four tries.
fn balance_point(demand: fn(Int) -> F64) -> Size {
  var low = 0, low_gap = demand(0)
  var high = low_gap.ceil().to_int(0, 1 << 56) else panic("a gate's flow is out of range")
  var high_gap = demand(high) - F64(high), was_low = false

  while high - low > 1 {
    decreases high - low

    estimate = F64(low) + F64(high - low) * low_gap / (low_gap - high_gap)
    guess = estimate.to_int_clamped(low + 1, high - 1)
    gap = demand(guess) - F64(guess)
    if gap.abs() < 1.0 { return guess }

    // If the same end moves twice, the other counts for less, so that it isn't left behind.
    if gap > 0.0 {
      if was_low { high_gap /= 2.0 }
      (low, low_gap, was_low) = (guess, gap, true)
    } else {
      if not was_low { low_gap /= 2.0 }
      (high, high_gap, was_low) = (guess, gap, false)
    }
  }

  low
}
