// Works out how much water gets through a sluice and its boards, or over a weir, in one step.
//
// The gate's law is applied to the levels at the end of the step, once the farms on either side
// have drawn. Applied to those at the start, it would overshoot and rattle, since a drowned gate's
// flow changes without limit as the levels meet.
import ./approach { Approach }
import ./balance { Demand, balance_point, max_demand }
import ./crossing { WantedVolumes, Crossing, divide }
import ./gate { Gate }
import ./grid { Cell, Farms }
import ./ledger { max_water }
import ./sharing { volume_left }
import ./units { Micros, Passed, max_flow }

pub type Stored = Int where 0 <= it <= max_water
pub type Gain = Int where -max_demand <= it <= max_demand

// The water on one side of a gate. The source is so large that no flow changes its level.
pub type Pool = fixed(F64) | cell(Cell, Stored, Farms)

// Returns the level that the pool ends a step with, if the gate gives it some milliliters, or takes
// them if that's negative.
pub fn Pool.final_level(self, gained: Gain, micros: Micros) -> F64 {
  match self {
    :fixed(level) => level
    :cell(cell, volume, farms) => cell.level(volume_left(cell, volume + gained, farms, micros))
  }
}

// Returns what the law passes under a gate, and over the weir that any boards make beside it.
pub fn crossing_by_law(
  gate: Gate,
  boards: Gate?,
  above: Pool,
  below: Pool,
  micros: Micros,
) -> Crossing {
  // A closed gate passes nothing, and nothing passes water uphill.
  claim if gate.opening <= 0.0 { result.under == 0 }
  claim if result.total() > 0 { above.final_level(0, micros) > below.final_level(0, micros) }
  claim if result.total() < 0 { above.final_level(0, micros) < below.final_level(0, micros) }

  // Nor does so much pass that the water ends up uphill, or at or below the sill or the top.
  claim ends_downhill(gate, boards, above, below, result, micros)

  // Each passes what the final levels call for, to the milliliter.
  claim if above.final_level(0, micros) > below.final_level(0, micros) {
    follows_the_law(gate, boards, above, below, result, micros)
  } else {
    follows_the_law(gate, boards, below, above, result.reversed(), micros)
  }

  claim result.under.abs() <= max_flow * micros

  (upstream, downstream) = (above.final_level(0, micros), below.final_level(0, micros))
  if upstream > downstream {
    first = wanted_at(gate, boards, upstream, downstream, micros)
    downhill_crossing_by_law(gate, boards, above, below, first, micros)
  } else {
    first = wanted_at(gate, boards, downstream, upstream, micros)
    downhill_crossing_by_law(gate, boards, below, above, first, micros).reversed()
  }
}

// Whether gate and boards run the same way, and each goes with the levels that the step ends with.
pub spec fn ends_downhill(
  gate: Gate,
  boards: Gate?,
  above: Pool,
  below: Pool,
  moved: Crossing,
  micros: Micros,
) -> Bool {
  upstream = above.final_level(-moved.total(), micros)
  downstream = below.final_level(moved.total(), micros)
  (if moved.under > 0 { gate.runs_downhill(upstream, downstream) })
    and (if moved.under < 0 { gate.runs_downhill(downstream, upstream) })
    and (if moved.over > 0 {
      boards is some(weir) and weir.runs_downhill(upstream, downstream)
    })
    and (if moved.over < 0 {
      boards is some(weir) and weir.runs_downhill(downstream, upstream)
    })
}

// Whether the levels that `moved` leaves call for just that much, or else call for more, when one
// more milliliter would be too much.
spec fn follows_the_law(
  gate: Gate,
  boards: Gate?,
  high: Pool,
  low: Pool,
  moved: Crossing,
  micros: Micros,
) -> Bool {
  moved.total() >= 0
    and moved.supplies(
      wanted_by_law(gate, boards, high, low, moved.total(), micros),
      wanted_by_law(gate, boards, high, low, moved.total() + 1, micros),
    )
}

// `first` is what they would pass with nothing moved.
fn downhill_crossing_by_law(
  gate: Gate,
  boards: Gate?,
  high: Pool,
  low: Pool,
  first: WantedVolumes,
  micros: Micros,
) -> Crossing {
  proved require first == wanted_by_law(gate, boards, high, low, 0, micros)
  claim follows_the_law(gate, boards, high, low, result, micros)
  claim if first.total() == 0 { result.total() == 0 }

  // Most gates have no boards, and their search is quicker if it doesn't ask.
  if boards is none {
    under = balance_point(
      first.under,
      moved => gate.volume(
        high.final_level(-moved, micros),
        low.final_level(moved, micros),
        micros,
      ),
    )

    return Crossing { under }
  }

  balance(
    first,
    has_boards: true,
    wanted: moved => wanted_by_law(gate, boards, high, low, moved, micros),
  )
}

// Solves for gate and boards at once, since each draws down the level that the other goes by.
fn balance(
  first: WantedVolumes,
  has_boards: Bool,
  wanted: fn(Demand) -> WantedVolumes,
) -> Crossing {
  moved = balance_point(first.total(), amount => wanted(amount).total())
  if not has_boards { return Crossing { under: moved } }

  now = wanted(moved)
  if now.total() == moved { return Crossing { under: now.under, over: now.over } }
  divide(moved, now, wanted(moved + 1))
}

// Returns what the step's final levels call for, if `moved` milliliters go through.
fn wanted_by_law(
  gate: Gate,
  boards: Gate?,
  giver: Pool,
  taker: Pool,
  moved: Demand,
  micros: Micros,
) -> WantedVolumes {
  wanted_at(
    gate,
    boards,
    giver.final_level(-moved, micros),
    taker.final_level(moved, micros),
    micros,
  )
}

fn wanted_at(
  gate: Gate,
  boards: Gate?,
  from_level: F64,
  to_level: F64,
  micros: Micros,
) -> WantedVolumes {
  WantedVolumes {
    under: gate.volume(from_level, to_level, micros),
    over: volume_over_boards(boards, from_level, to_level, micros),
  }
}

fn volume_over_boards(boards: Gate?, from_level: F64, to_level: F64, micros: Micros) -> Passed {
  if boards is some(weir) { weir.volume(from_level, to_level, micros) } else { 0 }
}

// Returns what passes, counting any fast water that comes to the gate.
pub fn crossing_with_fast_water(
  gate: Gate,
  boards: Gate?,
  fast: Approach?,
  above: Pool,
  below: Pool,
  micros: Micros,
) -> Crossing {
  // It only passes more than the law where fast water runs on, downhill and clear of the lip. The
  // boards go by the levels even then.
  spec lawful = crossing_by_law(gate, boards, above, below, micros)
  claim result == lawful
    or (fast is some(approach)
      and max(0, lawful.total()) < result.total()
      and is_left_clear(gate, above, below, result.total(), micros)
      and result.supplies(
        wanted_with_fast_water(gate, boards, approach, above, below, result.total(), micros),
        wanted_with_fast_water(gate, boards, approach, above, below, result.total() + 1, micros),
      ))
  claim ends_downhill(gate, boards, above, below, result, micros)
  claim if gate.opening <= 0.0 { result.under == 0 }
  claim result.under.abs() <= max_flow * micros

  by_law = crossing_by_law(gate, boards, above, below, micros)
  approach = fast else return by_law

  // The lip is judged afterward, since the water may only touch it until this step's share has
  // left.
  running = balance(
    wanted_with_fast_water(gate, boards, approach, above, below, 0, micros),
    boards is not none,
    moved => wanted_with_fast_water(gate, boards, approach, above, below, moved, micros),
  )

  runs_on = running.total() > max(0, by_law.total())
    and is_left_clear(gate, above, below, running.total(), micros)
  if runs_on { running } else { by_law }
}

// Returns what would run on, and go over the boards, at the step's final levels, if `moved`
// milliliters go through.
fn wanted_with_fast_water(
  gate: Gate,
  boards: Gate?,
  approach: Approach,
  above: Pool,
  below: Pool,
  moved: Demand,
  micros: Micros,
) -> WantedVolumes {
  (upstream, downstream) = (above.final_level(-moved, micros), below.final_level(moved, micros))
  WantedVolumes {
    under: approach.volume(gate, upstream, downstream, micros),
    over: volume_over_boards(boards, upstream, downstream, micros),
  }
}

// Whether a gate ends the step clear of the water, if `moved` milliliters go through.
pub fn is_left_clear(gate: Gate, above: Pool, below: Pool, moved: Gain, micros: Micros) -> Bool {
  gate.regime(above.final_level(-moved, micros), below.final_level(moved, micros)) is :clear
}
