// Works out how much water gets through a sluice and its boards, or over a weir, in one step.
//
// The gate's law is applied to the levels at the end of the step, once the farms on either side
// have drawn. Applied to those at the start, it would overshoot and rattle, since a drowned gate's
// flow changes without limit as the levels meet.
part passage_rules

import ./approach { Approach }
import ./balance { Demand, balance_point, max_demand }
import ./cell { Cell }
import ./crossing { Crossing, WantedVolumes, divide }
import ./farms { Farms }
import ./gate { Gate }
import ./ledger { max_water }
import ./sharing { volume_left }
import ./units { Micros, Passed, max_flow }

pub type Stored = Int where 0 <= it <= max_water
pub type Gain = Int where -max_demand <= it <= max_demand

// The water on one side of a gate. The source is so large that no flow changes its level.
pub type Pool = fixed(F64) | cell(Cell, Stored, Farms)

// Returns the level that the pool ends a step with, if the gate gives it some milliliters, or takes
// them if that's negative.
pub fn Pool.final_level(self, gained: Gain, micros: Micros) -> F64 {
  match self {
    :fixed(level) => level
    :cell(cell, volume, farms) => cell.level(volume_left(cell, volume + gained, farms, micros))
  }
}

// Returns what the law passes under a gate, and over the weir that any boards make beside it.
pub fn crossing_by_law(
  gate: Gate,
  boards: Gate?,
  above: Pool,
  below: Pool,
  micros: Micros,
) -> Crossing {
  // A closed gate passes nothing, and nothing passes water uphill.
  claim if gate.opening <= 0.0 { result.under == 0 }
  claim if result.total() > 0 { above.final_level(0, micros) > below.final_level(0, micros) }
  claim if result.total() < 0 { above.final_level(0, micros) < below.final_level(0, micros) }

  // Nor does so much pass that the water ends up uphill, or at or below the sill or the top.
  claim ends_downhill(gate, boards, above, below, result, micros)

  // Each passes what the final levels call for, to the milliliter.
  claim if above.final_level(0, micros) > below.final_level(0, micros) {
    follows_the_law(gate, boards, above, below, result, micros)
  } else {
    follows_the_law(gate, boards, below, above, result.reversed(), micros)
  }

  claim result.under.abs() <= max_flow * micros

  (upstream, downstream) = (above.final_level(0, micros), below.final_level(0, micros))
  if upstream > downstream {
    downhill_crossing_by_law(gate, boards, above, below, (upstream, downstream), micros)
  } else {
    downhill_crossing_by_law(gate, boards, below, above, (downstream, upstream), micros).reversed()
  }
}

// Returns what the law passes from the higher pool to the lower. `levels` are those that the two
// would end the step with if nothing passed.
fn downhill_crossing_by_law(
  gate: Gate,
  boards: Gate?,
  high: Pool,
  low: Pool,
  levels: (F64, F64),
  micros: Micros,
) -> Crossing {
  proved require identical(levels, (high.final_level(0, micros), low.final_level(0, micros)))
  claim follows_the_law(gate, boards, high, low, result, micros)
  claim if wanted_by_law(gate, boards, high, low, 0, micros).total() == 0 { result.total() == 0 }

  balance(boards, high, low, levels, micros, (from, to) => gate.volume(from, to, micros))
}

// Returns what passes, counting any fast water that comes to the gate.
pub fn crossing_with_fast_water(
  gate: Gate,
  boards: Gate?,
  fast: Approach?,
  above: Pool,
  below: Pool,
  micros: Micros,
) -> Crossing {
  // It only passes more than the law where fast water runs on, downhill and clear of the lip. The
  // boards go by the levels even then.
  spec lawful = crossing_by_law(gate, boards, above, below, micros)
  claim result == lawful
    or (fast is some(approach)
      and max(0, lawful.total()) < result.total()
      and is_left_clear(gate, above, below, result.total(), micros)
      and result.supplies(
        wanted_with_fast_water(gate, boards, approach, above, below, result.total(), micros),
        wanted_with_fast_water(gate, boards, approach, above, below, result.total() + 1, micros),
      ))
  claim ends_downhill(gate, boards, above, below, result, micros)
  claim if gate.opening <= 0.0 { result.under == 0 }
  claim result.under.abs() <= max_flow * micros

  by_law = crossing_by_law(gate, boards, above, below, micros)
  approach = fast else return by_law

  levels = (above.final_level(0, micros), below.final_level(0, micros))
  running = balance(
    boards,
    above,
    below,
    levels,
    micros,
    (from, to) => approach.volume(gate, from, to, micros),
  )

  // The lip is judged last, since the water may only touch it until this step's share has left.
  runs_on = running.total() > max(0, by_law.total())
    and is_left_clear(gate, above, below, running.total(), micros)
  if runs_on { running } else { by_law }
}

// Whether a gate ends the step clear of the water, if `moved` milliliters go through.
pub fn is_left_clear(gate: Gate, above: Pool, below: Pool, moved: Gain, micros: Micros) -> Bool {
  gate.regime(above.final_level(-moved, micros), below.final_level(moved, micros)) is :clear
}

// Solves for gate and boards at once, since each draws down the level that the other goes by.
// `levels` are the pools' if nothing moves, and `under` gives the gate's volume between two levels.
fn balance(
  boards: Gate?,
  giver: Pool,
  taker: Pool,
  levels: (F64, F64),
  micros: Micros,
  under: fn(F64, F64) -> Passed,
) -> Crossing {
  first_under = under(levels.0, levels.1)

  // Most gates have no boards, and their search is quicker if it doesn't ask.
  weir = boards else return Crossing {
    under: balance_point(
      first_under,
      amount => under(giver.final_level(-amount, micros), taker.final_level(amount, micros)),
    ),
  }

  moved = balance_point(
    first_under + weir.volume(levels.0, levels.1, micros),
    amount => wanted_after(amount, weir, giver, taker, micros, under).total(),
  )

  now = wanted_after(moved, weir, giver, taker, micros, under)
  if now.total() == moved { return Crossing { under: now.under, over: now.over } }
  divide(moved, now, wanted_after(moved + 1, weir, giver, taker, micros, under))
}

// Returns what a gate and its boards want at the step's final levels, if `moved` milliliters pass.
fn wanted_after(
  moved: Demand,
  weir: Gate,
  giver: Pool,
  taker: Pool,
  micros: Micros,
  under: fn(F64, F64) -> Passed,
) -> WantedVolumes {
  (from, to) = (giver.final_level(-moved, micros), taker.final_level(moved, micros))
  WantedVolumes { under: under(from, to), over: weir.volume(from, to, micros) }
}
