// Works out how much water gets through a gate in one step.
//
// The gate's law is applied to the levels at the end of the step. Applied to those at the start, it
// would overshoot and rattle, since a drowned gate's flow changes without limit as the levels meet.
import ./balance { balance_point }
import ./gate { Gate }
import ./grid { Cell }
import ./ledger { milliliters_per_cubic_meter }

// The water on one side of a gate. A source or a ditch is so large that its level doesn't change.
pub type Pool = fixed(F64) | cell(Cell, Int)

// Returns the level once the pool has gained some milliliters, or lost them if that's negative.
pub fn Pool.level(self, gained: Int = 0) -> F64 {
  match self {
    :fixed(level) => level
    :cell(cell, volume) => cell.level(volume + gained)
  }
}

// Returns the milliliters that pass downstream, which are negative if they go the other way.
pub fn volume_through(gate: Gate, above: Pool, below: Pool, seconds: F64) -> Int {
  // A closed gate passes nothing, and no gate passes water uphill.
  claim if gate.opening <= 0.0 { result == 0 }
  claim if result > 0 { above.level() > below.level() }
  claim if result < 0 { above.level() < below.level() }

  flow = gate.flow(above.level(), below.level())
  if flow > 0.0 { return volume_downhill(gate, above, below, seconds) }
  if flow < 0.0 { return -volume_downhill(gate, below, above, seconds) }
  0
}

fn volume_downhill(gate: Gate, high: Pool, low: Pool, seconds: F64) -> Size {
  scale = seconds * milliliters_per_cubic_meter
  balance_point(moved => gate.flow(high.level(-moved), low.level(moved)) * scale)
}
