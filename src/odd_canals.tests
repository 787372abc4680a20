// Plays lessons on random canals that use the whole of each range that a plan allows.
import random
import ../canal { Canal }
import ./gate_watch { watch_the_gates }
import ./lessons { run, speed_limit }
import ./plan { Plan }
import ./random_plans { add_odd_boards, draw_crowded_plan, draw_field, draw_odd_plan, draw_opening }
import ./simulation { Simulation }

fn move_gates(edit rng: random.Rng, edit canal: Simulation) {
  for face in 0..canal.grid.faces.size {
    if canal.grid.faces[face] is :sluice(_, _) { canal.set_sluice(face, draw_opening(edit rng)) }
  }

  for offtake in 0..canal.grid.outlets.size { canal.set_offtake(offtake, draw_opening(edit rng)) }
}

fn play_odd_lesson(seed: u32, has_boards: Bool = false, moves_source: Bool = false) {
  var rng = random.new(seed)
  var plan = draw_odd_plan(edit rng)
  if has_boards { add_odd_boards(edit rng, edit plan) }
  var canal = Simulation(plan)
  var limit = speed_limit(canal)

  for second in 0..200 {
    if second % 50 == 0 { move_gates(edit rng, edit canal) }
    if moves_source and second % 7 == 0 {
      canal.set_source_depth(draw_field(edit rng, :source_depth, 2.0))
      limit = max(limit, speed_limit(canal))
    }

    before = copy canal.ledger
    canal.run_second()

    ledger = canal.ledger
    gone = ledger.delivered.sum() + ledger.spilled.sum() + ledger.passed
    expect ledger.initial + ledger.supplied == ledger.stored.sum() + gone
    expect canal.motions.all(motion => motion.velocity.abs() <= limit)

    for index, cell in canal.grid.cells {
      expect ledger.stored[index] <= cell.capacity
      if canal.grid.faces[index] is :sluice(gate, boards) and gate.opening == 0.0 {
        expect canal.gate_flows[index].under == 0.0
        expect boards is not none or canal.motions[index].flow == 0.0
      }
    }

    for index, outlet in canal.grid.outlets {
      if outlet.gate.opening == 0.0 { expect ledger.delivered[index] == before.delivered[index] }
    }
  }
}

test "no odd canal loses water, overfills, leaks at a closed gate or blows up" (seed: u32) {
  play_odd_lesson(seed)
}

test "no odd canal with boards loses water, overfills, leaks or blows up" (seed: u32) {
  play_odd_lesson(seed, has_boards: true)
}

test "no odd canal whose river moves loses water, overfills, leaks or blows up" (seed: u32) {
  play_odd_lesson(seed, has_boards: each(false, true), moves_source: true)
}

test "any new canal whose source is set is exactly the one for a plan with that depth" (seed: u32) {
  var rng = random.new(seed)
  var plan = draw_odd_plan(edit rng)
  add_odd_boards(edit rng, edit plan)
  source_depth = draw_field(edit rng, :source_depth, 2.0)

  var lesson = Canal(plan)
  lesson.set_source_depth(source_depth)
  expect lesson == Canal(Plan { ..plan, source_depth })
}

test "a gate that floods a small ditch doesn't speed it up" { play_odd_lesson(25) }

test "a great change of width adds no energy" {
  play_odd_lesson(each(1_446_790_380, 4_085_090_825))
}

test "listing the farms in another order changes nothing, to the milliliter" (seed: u32) {
  var rng = random.new(seed)
  var plan = draw_crowded_plan(edit rng)
  if each(false, true) { add_odd_boards(edit rng, edit plan) }
  var order = List.filled_by(plan.offtakes.size, index => index)
  rng.shuffle(edit order)
  var canal = Simulation(plan)
  var shuffled = Simulation(Plan { ..plan, offtakes: order.map(index => plan.offtakes[index]) })

  for second in 0..60 {
    if second % 20 == 0 {
      move_gates(edit rng, edit canal)
      for index, face in canal.grid.faces {
        if face is :sluice(gate, _) { shuffled.set_sluice(index, gate.opening) }
      }

      for place, farm in order {
        shuffled.set_offtake(place, canal.grid.outlets[farm].gate.opening)
      }
    }

    canal.run_second()
    shuffled.run_second()
    expect shuffled.ledger.delivered == order.map(farm => canal.ledger.delivered[farm])
    expect shuffled.ledger.stored == canal.ledger.stored
  }
}

fn watch_an_odd_canal(seed: u32) {
  var rng = random.new(seed)
  plan = draw_crowded_plan(edit rng)
  watch_the_gates(edit rng, plan, 60)
}

test "every gate of an odd canal runs downhill, at the rate that its levels call for" (seed: u32) {
  watch_an_odd_canal(seed)
}

test "the gates and boards of an odd canal run downhill, at the rate that their levels call for" (
  seed: u32,
) {
  var rng = random.new(seed)
  var plan = draw_crowded_plan(edit rng)
  add_odd_boards(edit rng, edit plan)
  watch_the_gates(edit rng, plan, 60)
}

fn watch_a_moving_river(seed: u32) {
  var rng = random.new(seed)
  var plan = draw_crowded_plan(edit rng)
  add_odd_boards(edit rng, edit plan)
  watch_the_gates(edit rng, plan, 60, moves_source: true)
}

test "as its river moves, an odd canal's gates run downhill at the rate that their levels call for" (
  seed: u32,
) {
  watch_a_moving_river(seed)
}

test "boards that the water never tops change nothing, to the milliliter" (seed: u32) {
  var rng = random.new(seed)
  var plan = draw_crowded_plan(edit rng)
  for edit reach in plan.reaches {
    reach.bank_height = min(reach.bank_height, 19.0)
    reach.start_depth = min(reach.start_depth, 19.0)
  }

  var bare = Canal(plan)
  add_odd_boards(edit rng, edit plan)
  var boarded = Canal(plan)
  for _ in 0..3 {
    for index, reach in plan.reaches {
      if reach.sluice is none { continue }
      opening = draw_opening(edit rng)
      bare.set_sluice(index, opening)
      boarded.set_sluice(index, opening)
      if reach.sluice?.boards is not none { boarded.set_boards(index, 20.0) }
    }

    run(edit bare, 20s)
    run(edit boarded, 20s)
    expect (boarded.profile(), boarded.accounts()) == (bare.profile(), bare.accounts())
  }
}

test "water that turns fast where a smooth canal widens runs on off the tail" {
  watch_an_odd_canal(1_579_440_106)
}

test "what's left of a fast flood that has mostly spilled runs on off the tail" {
  watch_a_moving_river(2465)
}

test "water that's fast only at a narrowing, or up a rising bed, runs on" {
  watch_a_moving_river(each(13_288, 26_223))
}

test "a farm is short by under a milliliter in each of a flood's many steps" {
  watch_an_odd_canal(23_694)
}
