// Plays lessons on random canals that are like real ones.
import random
import ../canal { Canal }
import ./gate_watch { watch_the_gates }
import ./lessons { head_of, holds_steady, run }
import ./plan { Boards, Offtake, Plan, Reach, Sluice }
import ./random_plans { add_everyday_boards, draw_everyday_reach, move_every_gate }
import ./simulation { Simulation }

test "under fixed settings, an everyday canal settles and no gate hunts" (seed: u32) {
  var rng = random.new(seed)
  var reaches = List.filled_by(3, index => draw_everyday_reach(edit rng, index == 0))
  if each(false, true) { add_everyday_boards(edit rng, edit reaches) }
  offtakes: List<Offtake> = [Offtake { reach: rng.below(3), distance: 40.0, width: 0.6 }]
  var canal = Simulation(Plan { reaches, offtakes, source_depth: 1.5, tail_weir_height: 0.3 })
  canal.set_offtake(0, 0.3 * rng.float())
  for index, reach in reaches {
    if reach.sluice is not none { canal.set_sluice(canal.grid.heads[index], 0.2 + rng.float()) }
  }

  for _ in 0..8000 { canal.run_second() }

  settled = copy canal.motions
  for _ in 0..50 {
    canal.run_second()
    for face, motion in canal.motions { expect motion.flow.is_near(settled[face].flow, 0.002) }
  }
}

// Its sluice may be anything from half as wide as it is to four times.
fn draw_gated_reach(edit rng: random.Rng) -> Reach {
  reach = draw_everyday_reach(edit rng, true)
  sluice = Sluice { width: reach.width * (0.5 + 3.5 * rng.float()) }
  Reach { ..reach, slope: reach.slope / 4.0, bank_height: 3.0, drop: 0.0, sluice }
}

fn expect_sluices_to_add_no_head(edit rng: random.Rng, reaches: List<Reach>, time: Duration) {
  tail_weir_height = 0.5 + 0.5 * rng.float()
  var lesson = Canal(Plan { reaches, source_depth: 1.5, tail_weir_height, cell_length: 20.0 })
  for index, reach in reaches {
    is_shut = reach.sluice?.boards is not none and rng.below(3) == 0
    lesson.set_sluice(index, if is_shut { 0.0 } else { 0.3 + 2.0 * rng.float() })
  }

  run(edit lesson, time)

  // Near a dead end the water loses only a micrometer of head, and a slosh that size would hide it.
  while lesson.elapsed() < 12h.micros() and not holds_steady(edit lesson, 1e-6) {
    run(edit lesson, 20m)
  }

  // The water is still speeding up in the first cell below a wide sluice.
  cells = lesson.profile()
  for index in 1..cells.size {
    cell = cells[index]
    if cell.reach != cells[index - 1].reach { continue }

    expect head_of(cell, reaches[cell.reach].width) <= lesson.sluice(cell.reach).upstream_level
  }
}

test "in a settled canal, no water has more head than it had above its sluice" (seed: u32) {
  var rng = random.new(seed)
  reaches = List.filled_by(1 + rng.below(3), _ => draw_gated_reach(edit rng))
  expect_sluices_to_add_no_head(edit rng, reaches, 4000s)
}

fn expect_checks_to_add_no_head(seed: u32) {
  var rng = random.new(seed)
  var reaches = List.filled_by(2 + rng.below(2), _ => draw_gated_reach(edit rng))
  for edit reach in reaches[1..] {
    boards = Boards { width: reach.width * 20.0 * rng.float().powi(2) + 0.01, height: rng.float() }
    reach.sluice = Sluice { width: reach.width * (0.2 + 1.5 * rng.float()), boards }
  }

  // Narrow boards beside a shut gate are almost a dead end, whose sloshing takes a while to stop.
  expect_sluices_to_add_no_head(edit rng, reaches, 12_000s)
}

test "settled water gains no head at a gate and boards, however wide they are together" (
  seed: u32,
) {
  expect_checks_to_add_no_head(seed)
}

test "the water above a shut gate with very narrow boards gains no head, once it stops sloshing" {
  expect_checks_to_add_no_head(196_708)
}

test "a gate with farms on both sides runs downhill, at the rate that its levels call for" (
  seed: u32,
) {
  var rng = random.new(seed)
  var reaches = List.filled_by(3, index => Reach {
    ..draw_everyday_reach(edit rng, index == 0),
    start_depth: rng.float(),
  })

  if each(false, true) { add_everyday_boards(edit rng, edit reaches) }

  offtakes = List.filled_by(9, index => Offtake {
    reach: index % 3,
    distance: if index < 3 { 0.0 } else { reaches[index % 3].length },
    width: 0.2 + rng.float(),
    sill_height: 0.3 * rng.float(),
    ditch_depth: rng.float(),
  })

  cell_length = 10.0 + 40.0 * rng.float()
  plan = Plan { reaches, offtakes, source_depth: 1.5, tail_weir_height: rng.float(), cell_length }
  watch_the_gates(edit rng, plan, 900)
}

test "a gate in slow water below a chute runs downhill, at the rate that its levels call for" (
  seed: u32,
) {
  var rng = random.new(seed)
  chute = Reach { ..draw_everyday_reach(edit rng, true), slope: 0.01 + 0.04 * rng.float() }
  pool = Reach { ..draw_everyday_reach(edit rng, false), length: 20.0 + 300.0 * rng.float() }
  var reaches: List<Reach> = [chute, pool, draw_everyday_reach(edit rng, false)]
  if each(false, true) { add_everyday_boards(edit rng, edit reaches) }
  watch_the_gates(edit rng, Plan { reaches, source_depth: 1.5, cell_length: 25.0 }, 900)
}

// Its cells are so long that each second is one step, which is the one that the flows are from.
test "the flows that are shown account for each cell's gain, to the milliliter" (seed: u32) {
  var rng = random.new(seed)
  var reaches = List.filled_by(3, index => Reach {
    ..draw_everyday_reach(edit rng, index == 0),
    length: 100.0,
    start_depth: F64(rng.below(2)),
  })

  if each(false, true) { add_everyday_boards(edit rng, edit reaches) }

  offtakes = List.filled_by(4, _ => Offtake { reach: rng.below(3), distance: 0.0, width: 0.6 })
  plan = Plan { reaches, offtakes, source_depth: 2.0 }
  var lesson = Canal(plan)
  for second in 0..300 {
    if second % 100 == 0 { move_every_gate(edit rng, edit lesson, plan) }
    before = lesson.profile()
    run(edit lesson, 1s)

    for index, cell in lesson.profile() {
      var net_flow = cell.inflow - cell.outflow
      for farm, offtake in offtakes {
        if index == 2 * offtake.reach { net_flow -= lesson.offtake(farm).gate.flow }
      }

      kept = (cell.level - before[index].level) * 50.0 * reaches[cell.reach].width
      spilled = F64(cell.spilled - before[index].spilled) / 1e6
      expect net_flow.is_near(kept + spilled, 1e-8)
    }
  }
}

test "a level pool stays still in any everyday canal, whatever is done with its sluices" (
  seed: u32,
) {
  var rng = random.new(seed)
  var reaches = List<Reach>(), bed = 0.0
  for index in 0..4 {
    reach = draw_everyday_reach(edit rng, index == 0)
    bed -= reach.drop + reach.slope * reach.length
    reaches.push(Reach { ..reach, bank_height: 10.0, start_depth: 0.5 - bed })
  }

  if each(false, true) { add_everyday_boards(edit rng, edit reaches) }
  plan = Plan { reaches, source_depth: 0.5, tail_weir_height: 20.0, cell_length: 20.0 }
  var lesson = Canal(plan)
  for _ in 0..5 {
    move_every_gate(edit rng, edit lesson, plan)
    lesson.set_tail_weir(20.0)
    run(edit lesson, 1m)
    for cell in lesson.profile() {
      expect cell.level.is_near(0.5, 1e-6) and cell.outflow.abs() <= 1e-4
    }
  }
}
