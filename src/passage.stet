// Works out how much water gets through a sluice or over a weir in one step.
//
// The gate's law is applied to the levels at the end of the step, once the farms on either side
// have drawn. Applied to those at the start, it would overshoot and rattle, since a drowned gate's
// flow changes without limit as the levels meet.
import ./balance { balance_point }
import ./gate { Gate }
import ./grid { Cell, Farms }
import ./sharing { volume_left }
import ./units { Micros }

// The water on one side of a gate. The source is so large that its level doesn't change.
pub type Pool = fixed(F64) | cell(Cell, Int, Farms)

// Returns the level that the pool ends a step with, if the gate gives it some milliliters, or takes
// them if that's negative.
fn Pool.final_level(self, gained: Int, micros: Micros) -> F64 {
  match self {
    :fixed(level) => level
    :cell(cell, volume, farms) => cell.level(volume_left(cell, volume + gained, farms, micros))
  }
}

// Returns the milliliters that pass downstream, which are negative if they go the other way.
pub fn volume_through(gate: Gate, above: Pool, below: Pool, micros: Micros) -> Int {
  // A closed gate passes nothing, and no gate passes water uphill.
  claim if gate.opening <= 0.0 { result == 0 }
  claim if result > 0 { above.final_level(0, micros) > below.final_level(0, micros) }

  claim if result < 0 { above.final_level(0, micros) < below.final_level(0, micros) }

  // Nor does it pass so much that the water ends up uphill, or at or below the sill.
  claim if result > 0 {
    runs_downhill(gate, above.final_level(-result, micros), below.final_level(result, micros))
  }

  claim if result < 0 {
    runs_downhill(gate, below.final_level(result, micros), above.final_level(-result, micros))
  }

  flow = flow_after(gate, above, below, 0, micros)
  if flow > 0.0 { return volume_downhill(gate, above, below, flow, micros) }
  if flow < 0.0 { return -volume_downhill(gate, below, above, -flow, micros) }
  0
}

spec fn runs_downhill(gate: Gate, from_level: F64, to_level: F64) -> Bool {
  from_level > to_level and from_level > gate.sill
}

// `flow` is the gate's with nothing moved.
fn volume_downhill(gate: Gate, high: Pool, low: Pool, flow: F64, micros: Micros) -> Size {
  claim if result > 0 { flow_after(gate, high, low, result, micros) > 0.0 }

  scale = F64(micros)
  balance_point(flow * scale, moved => flow_after(gate, high, low, moved, micros) * scale)
}

// Returns the flow that the step's final levels call for, if `moved` milliliters go through.
fn flow_after(gate: Gate, giver: Pool, taker: Pool, moved: Int, micros: Micros) -> F64 {
  gate.flow(giver.final_level(-moved, micros), taker.final_level(moved, micros))
}
