// Works out how much water gets through a sluice or over a weir in one step.
//
// The gate's law is applied to the levels at the end of the step, once the farms on either side
// have drawn. Applied to those at the start, it would overshoot and rattle, since a drowned gate's
// flow changes without limit as the levels meet.
import ./approach { Approach }
import ./balance { Demand, balance_point, max_demand }
import ./gate { Gate }
import ./grid { Cell, Farms }
import ./ledger { max_water }
import ./sharing { volume_left }
import ./units { Micros, Passed, max_flow, max_passed }

pub type Stored = Int where 0 <= it <= max_water
pub type Gain = Int where -max_demand <= it <= max_demand

// The water on one side of a gate. The source is so large that its level doesn't change.
pub type Pool = fixed(F64) | cell(Cell, Stored, Farms)

// Returns the level that the pool ends a step with, if the gate gives it some milliliters, or takes
// them if that's negative.
pub fn Pool.final_level(self, gained: Gain, micros: Micros) -> F64 {
  match self {
    :fixed(level) => level
    :cell(cell, volume, farms) => cell.level(volume_left(cell, volume + gained, farms, micros))
  }
}

// Returns the milliliters that the law passes downstream, which are negative if they go the other
// way.
pub fn volume_through(gate: Gate, above: Pool, below: Pool, micros: Micros) -> Int {
  // A closed gate passes nothing, and no gate passes water uphill.
  claim if gate.opening <= 0.0 { result == 0 }
  claim if result > 0 { above.final_level(0, micros) > below.final_level(0, micros) }
  claim if result < 0 { above.final_level(0, micros) < below.final_level(0, micros) }

  // Nor does it pass so much that the water ends up uphill, or at or below the sill.
  claim if result > 0 {
    gate.runs_downhill(above.final_level(-result, micros), below.final_level(result, micros))
  }

  claim if result < 0 {
    gate.runs_downhill(below.final_level(result, micros), above.final_level(-result, micros))
  }

  // It passes what the final levels call for, to the milliliter.
  claim if above.final_level(0, micros) > below.final_level(0, micros) {
    is_called_for(gate, above, below, result, micros)
  } else {
    is_called_for(gate, below, above, -result, micros)
  }

  claim result.abs() <= max_flow * micros

  (upstream, downstream) = (above.final_level(0, micros), below.final_level(0, micros))
  if upstream > downstream {
    volume_downhill(gate, above, below, gate.volume(upstream, downstream, micros), micros)
  } else {
    -volume_downhill(gate, below, above, gate.volume(downstream, upstream, micros), micros)
  }
}

// Whether the levels that `moved` leaves call for just that much, or else call for more, when one
// more milliliter would be too much.
spec fn is_called_for(gate: Gate, high: Pool, low: Pool, moved: Int, micros: Micros) -> Bool {
  0 <= moved <= max_passed
    and (volume_after(gate, high, low, moved, micros) == moved
      or volume_after(gate, high, low, moved + 1, micros)
        <= moved
        < volume_after(gate, high, low, moved, micros))
}

// `first` is what the gate would pass with nothing moved.
fn volume_downhill(gate: Gate, high: Pool, low: Pool, first: Passed, micros: Micros) -> Passed {
  proved require first == volume_after(gate, high, low, 0, micros)
  claim is_called_for(gate, high, low, result, micros)
  claim if first == 0 { result == 0 }

  balance_point(first, moved => volume_after(gate, high, low, moved, micros))
}

// Returns what the step's final levels call for, if `moved` milliliters go through.
fn volume_after(gate: Gate, giver: Pool, taker: Pool, moved: Demand, micros: Micros) -> Passed {
  gate.volume(giver.final_level(-moved, micros), taker.final_level(moved, micros), micros)
}

// Returns the milliliters that pass downstream, counting any fast water that comes to the gate.
pub fn volume_passed(gate: Gate, fast: Approach?, above: Pool, below: Pool, micros: Micros) -> Int {
  // It only passes more than the law where fast water runs on, downhill and clear of the lip.
  claim result == volume_through(gate, above, below, micros)
    or (fast is not none
      and max(0, volume_through(gate, above, below, micros)) < result <= max_flow * micros
      and is_left_clear(gate, above, below, result, micros)
      and gate.runs_downhill(above.final_level(-result, micros), below.final_level(result, micros)))

  by_law = volume_through(gate, above, below, micros)
  approach = fast else return by_law

  // The lip is judged afterward, since the water may only touch it until this step's share has
  // left.
  running = balance_point(
    running_after(gate, approach, above, below, 0, micros),
    moved => running_after(gate, approach, above, below, moved, micros),
  )

  runs_on = running > max(0, by_law) and is_left_clear(gate, above, below, running, micros)
  if runs_on { running } else { by_law }
}

// Returns what would run on at the step's final levels, if `moved` milliliters go through.
fn running_after(
  gate: Gate,
  approach: Approach,
  above: Pool,
  below: Pool,
  moved: Demand,
  micros: Micros,
) -> Passed {
  approach.volume(gate, above.final_level(-moved, micros), below.final_level(moved, micros), micros)
}

// Whether a gate ends the step clear of the water, if `moved` milliliters go through.
pub fn is_left_clear(gate: Gate, above: Pool, below: Pool, moved: Gain, micros: Micros) -> Bool {
  gate.regime(above.final_level(-moved, micros), below.final_level(moved, micros)) is :clear
}
