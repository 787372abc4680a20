// Plays lessons on random canals. The odd ones use the whole of each range that a plan allows.
import random
import ../canal { Canal, GateReading }
import ./fast_water_model { ends_in_fast_water }
import ./gate { Gate, weir }
import ./lessons { depth_of, head_of, run }
import ./plan { Boards, Offtake, Plan, Reach, Sluice }
import ./random_plans {
  add_odd_boards, add_everyday_boards, draw_crowded_plan, draw_field, draw_opening, draw_odd_plan,
  draw_everyday_reach, move_every_gate,
}
import ./simulation { Simulation }
import ./textbook { ripple_speed }

fn move_gates(edit rng: random.Rng, edit canal: Simulation) {
  for face in 0..canal.grid.faces.size {
    if canal.grid.faces[face] is :sluice(_, _) { canal.set_sluice(face, draw_opening(edit rng)) }
  }

  for offtake in 0..canal.grid.outlets.size { canal.set_offtake(offtake, draw_opening(edit rng)) }
}

// The speed of a dam break's front, if it had the canal's whole height to fall from. No water can
// go faster unless the scheme is making energy.
fn speed_limit(canal: Simulation) -> F64 {
  var top = canal.grid.source_level(), bottom = canal.grid.source_level()
  for cell in canal.grid.cells {
    (top, bottom) = (max(top, cell.bed + cell.bank_height), min(bottom, cell.bed))
  }

  2.0 * ripple_speed(top - bottom)
}

fn play_odd_lesson(seed: u32, has_boards: Bool = false, moves_source: Bool = false) {
  var rng = random.new(seed)
  var plan = draw_odd_plan(edit rng)
  if has_boards { add_odd_boards(edit rng, edit plan) }
  var canal = Simulation(plan)
  var limit = speed_limit(canal)

  for second in 0..200 {
    if second % 50 == 0 { move_gates(edit rng, edit canal) }
    if moves_source and second % 7 == 0 {
      canal.set_source_depth(draw_field(edit rng, :source_depth, 2.0))
      limit = max(limit, speed_limit(canal))
    }

    before = copy canal.ledger
    canal.run_second()

    ledger = canal.ledger
    gone = ledger.delivered.sum() + ledger.spilled.sum() + ledger.passed
    expect ledger.initial + ledger.supplied == ledger.stored.sum() + gone
    expect canal.motions.all(motion => motion.velocity.abs() <= limit)

    for index, cell in canal.grid.cells {
      expect ledger.stored[index] <= cell.capacity
      if canal.grid.faces[index] is :sluice(gate, boards) and gate.opening == 0.0 {
        expect canal.gate_flows[index].under == 0.0
        expect boards is not none or canal.motions[index].flow == 0.0
      }
    }

    for index, outlet in canal.grid.outlets {
      if outlet.gate.opening == 0.0 { expect ledger.delivered[index] == before.delivered[index] }
    }
  }
}

test "no canal loses water, overfills, leaks at a closed gate or blows up" (seed: u32) {
  play_odd_lesson(seed)
}

test "nor does one with boards" (seed: u32) { play_odd_lesson(seed, has_boards: true) }

test "nor does one whose river rises and falls" (seed: u32) {
  play_odd_lesson(seed, has_boards: each(false, true), moves_source: true)
}

test "any new canal whose source is set is exactly the one for a plan with that depth" (seed: u32) {
  var rng = random.new(seed)
  var plan = draw_odd_plan(edit rng)
  add_odd_boards(edit rng, edit plan)
  source_depth = draw_field(edit rng, :source_depth, 2.0)

  var lesson = Canal(plan)
  lesson.set_source_depth(source_depth)
  expect lesson == Canal(Plan { ..plan, source_depth })
}

test "a gate that floods a small ditch doesn't speed it up" { play_odd_lesson(25) }

test "a great change of width adds no energy" {
  play_odd_lesson(each(1_446_790_380, 4_085_090_825))
}

test "listing the farms in another order changes nothing, to the milliliter" (seed: u32) {
  var rng = random.new(seed)
  var plan = draw_crowded_plan(edit rng)
  if each(false, true) { add_odd_boards(edit rng, edit plan) }
  var order = List.filled_by(plan.offtakes.size, index => index)
  rng.shuffle(edit order)
  var canal = Simulation(plan)
  var shuffled = Simulation(Plan { ..plan, offtakes: order.map(index => plan.offtakes[index]) })

  for second in 0..60 {
    if second % 20 == 0 {
      move_gates(edit rng, edit canal)
      for index, face in canal.grid.faces {
        if face is :sluice(gate, _) { shuffled.set_sluice(index, gate.opening) }
      }

      for place, farm in order {
        shuffled.set_offtake(place, canal.grid.outlets[farm].gate.opening)
      }
    }

    canal.run_second()
    shuffled.run_second()
    expect shuffled.ledger.delivered == order.map(farm => canal.ledger.delivered[farm])
    expect shuffled.ledger.stored == canal.ledger.stored
  }
}

test "under fixed settings, an everyday canal settles and no gate hunts" (seed: u32) {
  var rng = random.new(seed)
  var reaches = List.filled_by(3, index => draw_everyday_reach(edit rng, index == 0))
  if each(false, true) { add_everyday_boards(edit rng, edit reaches) }
  offtakes: List<Offtake> = [Offtake { reach: rng.below(3), distance: 40.0, width: 0.6 }]
  var canal = Simulation(Plan { reaches, offtakes, source_depth: 1.5, tail_weir_height: 0.3 })
  canal.set_offtake(0, 0.3 * rng.float())
  for index, reach in reaches {
    if reach.sluice is not none { canal.set_sluice(canal.grid.heads[index], 0.2 + rng.float()) }
  }

  for _ in 0..8000 { canal.run_second() }

  settled = copy canal.motions
  for _ in 0..50 {
    canal.run_second()
    for face, motion in canal.motions { expect motion.flow.is_near(settled[face].flow, 0.002) }
  }
}

// Its sluice may be anything from half as wide as it is to four times.
fn draw_gated_reach(edit rng: random.Rng) -> Reach {
  reach = draw_everyday_reach(edit rng, true)
  sluice = Sluice { width: reach.width * (0.5 + 3.5 * rng.float()) }
  Reach { ..reach, slope: reach.slope / 4.0, bank_height: 3.0, drop: 0.0, sluice }
}

fn expect_sluices_to_add_no_head(edit rng: random.Rng, reaches: List<Reach>, time: Duration) {
  tail_weir_height = 0.5 + 0.5 * rng.float()
  var lesson = Canal(Plan { reaches, source_depth: 1.5, tail_weir_height, cell_length: 20.0 })
  for index, reach in reaches {
    is_shut = reach.sluice?.boards is not none and rng.below(3) == 0
    lesson.set_sluice(index, if is_shut { 0.0 } else { 0.3 + 2.0 * rng.float() })
  }

  run(edit lesson, time)

  // The water is still speeding up in the first cell below a wide sluice.
  cells = lesson.profile()
  for index in 1..cells.size {
    cell = cells[index]
    if cell.reach != cells[index - 1].reach { continue }

    expect head_of(cell, reaches[cell.reach].width) <= lesson.sluice(cell.reach).upstream_level
  }
}

test "in a settled canal, no water has more head than it had above its sluice" (seed: u32) {
  var rng = random.new(seed)
  reaches = List.filled_by(1 + rng.below(3), _ => draw_gated_reach(edit rng))
  expect_sluices_to_add_no_head(edit rng, reaches, 4000s)
}

test "nor has it below a gate and boards, however wide they are together" (seed: u32) {
  var rng = random.new(seed)
  var reaches = List.filled_by(2 + rng.below(2), _ => draw_gated_reach(edit rng))
  for edit reach in reaches[1..] {
    boards = Boards { width: reach.width * 20.0 * rng.float().powi(2) + 0.01, height: rng.float() }
    reach.sluice = Sluice { width: reach.width * (0.2 + 1.5 * rng.float()), boards }
  }

  // Narrow boards beside a shut gate are almost a dead end, whose sloshing takes a while to stop.
  expect_sluices_to_add_no_head(edit rng, reaches, 12_000s)
}

// A sluice, its boards, a weir or an offtake, as the trainer sees it.
data Sighting {
  gate: Gate,
  above: F64,
  below: F64,
  flow: F64,
  is_one_way: Bool = false,
  meets_fast_water: Bool = false,
}

fn sighting(reading: GateReading, width: F64) -> Sighting {
  Sighting {
    gate: Gate { width, sill: reading.sill, opening: reading.opening },
    above: reading.upstream_level,
    below: reading.downstream_level,
    flow: reading.flow,
  }
}

// Returns every gate and weir, from just the plan and the readings.
fn sightings(lesson: Canal, plan: Plan) -> List<Sighting> {
  var found = List<Sighting>()
  for index, offtake in plan.offtakes {
    found.push(Sighting { ..sighting(lesson.offtake(index).gate, offtake.width), is_one_way: true })
  }

  cells = lesson.profile()
  for index, reach in plan.reaches {
    head = cells.count(cell => cell.reach < index)
    meets_fast_water = ends_in_fast_water(cells[..head], plan)
    if reach.sluice is some(sluice) {
      found.push(Sighting { ..sighting(lesson.sluice(index), sluice.width), meets_fast_water })
      if sluice.boards is some(boards) {
        reading = lesson.boards(index)
        expect lesson.sluice(index).flow + reading.flow == cells[head].inflow
        expect lesson.sluice(index).flow * reading.flow >= 0.0
        found.push(Sighting {
          gate: weir(boards.width, lesson.sluice(index).sill + reading.height),
          above: reading.upstream_level,
          below: reading.downstream_level,
          flow: reading.flow,
        })
      }
    } else if reach.drop != 0.0 {
      (upper, lower) = (cells[head - 1], cells[head])
      step = weir(min(reach.width, plan.reaches[index - 1].width), max(upper.bed, lower.bed))
      found.push(Sighting {
        gate: step,
        above: upper.level,
        below: lower.level,
        flow: lower.inflow,
        meets_fast_water,
      })
    }
  }

  last = cells[cells.size - 1]
  tail = weir(plan.reaches[last.reach].width, last.bed + lesson.tail_weir().height)
  found.push(Sighting {
    gate: tail,
    above: last.level,
    below: last.bed,
    flow: last.outflow,
    meets_fast_water: ends_in_fast_water(cells, plan),
  })

  found
}

fn Sighting.runs_downhill(self) -> Bool {
  if @flow > 0.0 { return @above > max(@below, @gate.sill) }
  @flow == 0.0 or (@below > max(@above, @gate.sill) and not @is_one_way)
}

// Rounding to whole milliliters may move a level by `level_error`, and a flow by `flow_error`.
fn Sighting.follows_its_levels(self, level_error: F64, flow_error: F64) -> Bool {
  least = @gate.flow(@above - level_error, @below + level_error)
  most = @gate.flow(@above + level_error, @below - level_error)
  if @is_one_way and most <= 0.0 { return @flow == 0.0 }
  may_run_on = @meets_fast_water and @flow > 0.0 and @gate.regime(@above, @below) is :clear
  least - flow_error <= @flow and (@flow <= most + flow_error or may_run_on)
}

// Looks at every gate in every second, so it doesn't wait for the canal to settle.
fn watch_the_gates(edit rng: random.Rng, plan: Plan, seconds: Int, moves_source: Bool = false) {
  // The rounding is a milliliter for each gate at a cell, and a milliliter in each step.
  start = Simulation(plan)
  var level_error = 0.0, steps_per_second = 1.0
  for index, cell in start.grid.cells {
    milliliters = F64(2 + start.grid.outlets.count(outlet => outlet.cell == index))
    level_error = max(level_error, milliliters * 1e-6 / (cell.length * cell.width))
    steps_per_second = max(steps_per_second, (4.0 * speed_limit(start) / cell.length).ceil())
  }

  var lesson = Canal(plan)
  for second in 0..seconds {
    if second % (seconds / 3) == 0 { move_every_gate(edit rng, edit lesson, plan) }
    if moves_source and second % 4 == 0 {
      lesson.set_source_depth(draw_field(edit rng, :source_depth, 2.0))
      expect sighting(lesson.sluice(0), 1.0).runs_downhill()
    }

    run(edit lesson, 1s)

    seen = sightings(lesson, plan)
    expect seen.filter(one => not one.runs_downhill()) == []
    expect seen.filter(one => not one.follows_its_levels(level_error, steps_per_second * 1e-6))
      == []
  }
}

fn watch_an_odd_canal(seed: u32) {
  var rng = random.new(seed)
  plan = draw_crowded_plan(edit rng)
  watch_the_gates(edit rng, plan, 60)
}

test "every gate of an odd canal runs downhill, at the rate that its levels call for" (seed: u32) {
  watch_an_odd_canal(seed)
}

test "so do the gates and the boards of an odd canal that has boards" (seed: u32) {
  var rng = random.new(seed)
  var plan = draw_crowded_plan(edit rng)
  add_odd_boards(edit rng, edit plan)
  watch_the_gates(edit rng, plan, 60)
}

fn watch_a_moving_river(seed: u32) {
  var rng = random.new(seed)
  var plan = draw_crowded_plan(edit rng)
  add_odd_boards(edit rng, edit plan)
  watch_the_gates(edit rng, plan, 60, moves_source: true)
}

test "so do those of an odd canal whose river rises and falls" (seed: u32) {
  watch_a_moving_river(seed)
}

test "boards that the water never tops change nothing, to the milliliter" (seed: u32) {
  var rng = random.new(seed)
  var plan = draw_crowded_plan(edit rng)
  for edit reach in plan.reaches {
    reach.bank_height = min(reach.bank_height, 19.0)
    reach.start_depth = min(reach.start_depth, 19.0)
  }

  var bare = Canal(plan)
  add_odd_boards(edit rng, edit plan)
  var boarded = Canal(plan)
  for _ in 0..3 {
    for index, reach in plan.reaches {
      if reach.sluice is none { continue }
      opening = draw_opening(edit rng)
      bare.set_sluice(index, opening)
      boarded.set_sluice(index, opening)
      if reach.sluice?.boards is not none { boarded.set_boards(index, 20.0) }
    }

    run(edit bare, 20s)
    run(edit boarded, 20s)
    expect (boarded.profile(), boarded.accounts()) == (bare.profile(), bare.accounts())
  }
}

test "water that turns fast where a smooth canal widens runs on off the tail" {
  watch_an_odd_canal(1_579_440_106)
}

test "what's left of a fast flood that has mostly spilled runs on off the tail" {
  watch_a_moving_river(2465)
}

test "water that's fast only at a narrowing, or up a rising bed, runs on too" {
  watch_a_moving_river(each(13_288, 26_223))
}

test "a farm is short by under a milliliter in each of a flood's many steps" {
  watch_an_odd_canal(23_694)
}

test "so does every gate of an everyday canal that has farms on both sides of each" (seed: u32) {
  var rng = random.new(seed)
  var reaches = List.filled_by(3, index => Reach {
    ..draw_everyday_reach(edit rng, index == 0),
    start_depth: rng.float(),
  })

  if each(false, true) { add_everyday_boards(edit rng, edit reaches) }

  offtakes = List.filled_by(9, index => Offtake {
    reach: index % 3,
    distance: if index < 3 { 0.0 } else { reaches[index % 3].length },
    width: 0.2 + rng.float(),
    sill_height: 0.3 * rng.float(),
    ditch_depth: rng.float(),
  })

  cell_length = 10.0 + 40.0 * rng.float()
  plan = Plan { reaches, offtakes, source_depth: 1.5, tail_weir_height: rng.float(), cell_length }
  watch_the_gates(edit rng, plan, 900)
}

test "so does every gate of a slow canal below a chute" (seed: u32) {
  var rng = random.new(seed)
  chute = Reach { ..draw_everyday_reach(edit rng, true), slope: 0.01 + 0.04 * rng.float() }
  pool = Reach { ..draw_everyday_reach(edit rng, false), length: 20.0 + 300.0 * rng.float() }
  var reaches: List<Reach> = [chute, pool, draw_everyday_reach(edit rng, false)]
  if each(false, true) { add_everyday_boards(edit rng, edit reaches) }
  watch_the_gates(edit rng, Plan { reaches, source_depth: 1.5, cell_length: 25.0 }, 900)
}

// Its cells are so long that each second is one step, which is the one that the flows are from.
test "the flows that are shown account for each cell's gain, to the milliliter" (seed: u32) {
  var rng = random.new(seed)
  var reaches = List.filled_by(3, index => Reach {
    ..draw_everyday_reach(edit rng, index == 0),
    length: 100.0,
    start_depth: F64(rng.below(2)),
  })

  if each(false, true) { add_everyday_boards(edit rng, edit reaches) }

  offtakes = List.filled_by(4, _ => Offtake { reach: rng.below(3), distance: 0.0, width: 0.6 })
  plan = Plan { reaches, offtakes, source_depth: 2.0 }
  var lesson = Canal(plan)
  for second in 0..300 {
    if second % 100 == 0 { move_every_gate(edit rng, edit lesson, plan) }
    before = lesson.profile()
    run(edit lesson, 1s)

    for index, cell in lesson.profile() {
      var net_flow = cell.inflow - cell.outflow
      for farm, offtake in offtakes {
        if index == 2 * offtake.reach { net_flow -= lesson.offtake(farm).gate.flow }
      }

      kept = (cell.level - before[index].level) * 50.0 * reaches[cell.reach].width
      spilled = F64(cell.spilled - before[index].spilled) / 1e6
      expect net_flow.is_near(kept + spilled, 1e-8)
    }
  }
}

test "a level pool stays still in any everyday canal, whatever is done with its sluices" (
  seed: u32,
) {
  var rng = random.new(seed)
  var reaches = List<Reach>(), bed = 0.0
  for index in 0..4 {
    reach = draw_everyday_reach(edit rng, index == 0)
    bed -= reach.drop + reach.slope * reach.length
    reaches.push(Reach { ..reach, bank_height: 10.0, start_depth: 0.5 - bed })
  }

  if each(false, true) { add_everyday_boards(edit rng, edit reaches) }
  plan = Plan { reaches, source_depth: 0.5, tail_weir_height: 20.0, cell_length: 20.0 }
  var lesson = Canal(plan)
  for _ in 0..5 {
    move_every_gate(edit rng, edit lesson, plan)
    lesson.set_tail_weir(20.0)
    run(edit lesson, 1m)
    for cell in lesson.profile() {
      expect cell.level.is_near(0.5, 1e-6) and cell.outflow.abs() <= 1e-4
    }
  }
}
