// The terms that the claims on a passage are written in.
part of passage

// Whether gate and boards run the same way, and each goes with the levels that the step ends with.
pub spec fn ends_downhill(
  gate: Gate,
  boards: Gate?,
  above: Pool,
  below: Pool,
  moved: Crossing,
  micros: Micros,
) -> Bool {
  upstream = above.final_level(-moved.total(), micros)
  downstream = below.final_level(moved.total(), micros)
  (if moved.under > 0 { gate.runs_downhill(upstream, downstream) })
    and (if moved.under < 0 { gate.runs_downhill(downstream, upstream) })
    and (if moved.over > 0 {
      boards is some(weir) and weir.runs_downhill(upstream, downstream)
    })
    and (if moved.over < 0 {
      boards is some(weir) and weir.runs_downhill(downstream, upstream)
    })
}

// Whether the levels that `moved` leaves call for just that much, or else call for more, when one
// more milliliter would be too much.
spec fn follows_the_law(
  gate: Gate,
  boards: Gate?,
  high: Pool,
  low: Pool,
  moved: Crossing,
  micros: Micros,
) -> Bool {
  moved.total() >= 0
    and moved.supplies(
      wanted_by_law(gate, boards, high, low, moved.total(), micros),
      wanted_by_law(gate, boards, high, low, moved.total() + 1, micros),
    )
}

// Returns what the law wants at the step's final levels, if `moved` milliliters go through.
spec fn wanted_by_law(
  gate: Gate,
  boards: Gate?,
  giver: Pool,
  taker: Pool,
  moved: Demand,
  micros: Micros,
) -> WantedVolumes {
  (from, to) = (giver.final_level(-moved, micros), taker.final_level(moved, micros))
  WantedVolumes {
    under: gate.volume(from, to, micros),
    over: volume_over_boards(boards, from, to, micros),
  }
}

// Returns what would run on, and go over the boards, at the step's final levels, if `moved`
// milliliters go through.
spec fn wanted_with_fast_water(
  gate: Gate,
  boards: Gate?,
  approach: Approach,
  above: Pool,
  below: Pool,
  moved: Demand,
  micros: Micros,
) -> WantedVolumes {
  (upstream, downstream) = (above.final_level(-moved, micros), below.final_level(moved, micros))
  WantedVolumes {
    under: approach.volume(gate, upstream, downstream, micros),
    over: volume_over_boards(boards, upstream, downstream, micros),
  }
}

spec fn volume_over_boards(boards: Gate?, from: F64, to: F64, micros: Micros) -> Passed {
  if boards is some(weir) { weir.volume(from, to, micros) } else { 0 }
}
