// Draws random plans and settings. An odd canal uses the whole of each range that a plan allows,
// and an everyday one is like a real canal. Some tests keep a seed that once found a bug, so a
// change in what's drawn, or in its order, would lose their canals.
import random
import ../canal { Canal }
import ./plan { Boards, Field, Offtake, Plan, Reach, Sluice }

// Returns a value for a field. It's often at an end of the range, and otherwise near `usual`.
pub fn draw_field(edit rng: random.Rng, field: Field, usual: F64) -> F64 {
  match rng.below(8) {
    0 => field.low
    1 => field.high
    else => (usual * (4.0 * rng.float() - 2.0).exp()).clamp(field.low, field.high)
  }
}

fn draw_odd_reach(edit rng: random.Rng, cell_length: F64, is_first: Bool) -> Reach {
  bank_height = draw_field(edit rng, :reach_bank_height, 1.5)
  sluice = Sluice {
    width: draw_field(edit rng, :sluice_width, 2.0),
    sill_height: draw_field(edit rng, :sluice_sill_height, 0.05),
  }

  Reach {
    length: max(1.0, cell_length * 6.0 * rng.float()),
    width: draw_field(edit rng, :reach_width, 3.0),
    slope: draw_field(edit rng, :reach_slope, 0.001),
    bank_height,
    roughness: draw_field(edit rng, :reach_roughness, 0.02),
    drop: if rng.below(3) == 0 { draw_field(edit rng, :reach_drop, 0.3) } else { 0.0 },
    start_depth: bank_height * F64(rng.below(3)) / 2.0,
    sluice: if is_first or rng.below(2) == 0 { sluice } else { none },
  }
}

fn draw_odd_offtake(edit rng: random.Rng, reaches: [Reach]) -> Offtake {
  reach = rng.below(reaches.size)
  Offtake {
    reach,
    distance: reaches[reach].length * F64(rng.below(3)) / 2.0,
    width: draw_field(edit rng, :offtake_width, 0.5),
    sill_height: draw_field(edit rng, :offtake_sill_height, 0.1),
    ditch_depth: draw_field(edit rng, :offtake_ditch_depth, 0.2),
  }
}

pub fn draw_odd_plan(edit rng: random.Rng) -> Plan {
  cell_length = draw_field(edit rng, :cell_length, 20.0)
  reaches =
    List.filled_by(1 + rng.below(4), index => draw_odd_reach(edit rng, cell_length, index == 0))
  offtakes = List.filled_by(rng.below(4), _ => draw_odd_offtake(edit rng, reaches))

  Plan {
    reaches,
    offtakes,
    bed_level: draw_field(edit rng, :bed_level, 100.0),
    source_depth: draw_field(edit rng, :source_depth, 2.0),
    tail_weir_height: draw_field(edit rng, :tail_weir_height, 0.3),
    cell_length,
  }
}

// It has so many farms that most share a cell, or stand beside a gate.
pub fn draw_crowded_plan(edit rng: random.Rng) -> Plan {
  var plan = draw_odd_plan(edit rng)
  for _ in 0..5 * plan.reaches.size { plan.offtakes.push(draw_odd_offtake(edit rng, plan.reaches)) }
  plan
}

// Gives most of a plan's checks boards.
pub fn add_odd_boards(edit rng: random.Rng, edit plan: Plan) {
  for edit reach in plan.reaches[1..] {
    boards = Boards {
      width: draw_field(edit rng, :boards_width, 3.0),
      height: draw_field(edit rng, :boards_height, 0.4),
    }

    if edit reach.sluice is some(sluice) and rng.below(5) > 0 { sluice.boards = boards }
  }
}

pub fn draw_opening(edit rng: random.Rng) -> F64 {
  openings = [0.0, 0.0, 1e-300, 0.01, 0.3, 1.0, 20.0]
  openings[rng.below(7)]
}

pub fn draw_everyday_reach(edit rng: random.Rng, is_first: Bool) -> Reach {
  width = 1.5 + 3.0 * rng.float()
  Reach {
    length: 40.0 + 100.0 * rng.float(),
    width,
    slope: 0.004 * rng.float().powi(2),
    bank_height: 1.0 + rng.float(),
    roughness: 0.015 + 0.02 * rng.float(),
    drop: if rng.below(3) == 0 { rng.float() } else { 0.0 },
    sluice: if is_first or rng.below(2) == 0 { Sluice { width: width * 0.7 } } else { none },
  }
}

// Gives every check boards of an everyday size.
pub fn add_everyday_boards(edit rng: random.Rng, edit reaches: List<Reach>) {
  for edit reach in reaches[1..] {
    boards = Boards { width: reach.width * (0.3 + 2.0 * rng.float()), height: rng.float() }
    if edit reach.sluice is some(sluice) { sluice.boards = boards }
  }
}

pub fn move_every_gate(edit rng: random.Rng, edit lesson: Canal, plan: Plan) {
  for index, reach in plan.reaches {
    if reach.sluice is not none { lesson.set_sluice(index, draw_opening(edit rng)) }
  }

  for offtake in 0..plan.offtakes.size { lesson.set_offtake(offtake, draw_opening(edit rng)) }

  // In a lesson with boards, the tail weir moves too.
  for index, reach in plan.reaches {
    if reach.sluice?.boards is none { continue }
    lesson.set_boards(index, draw_field(edit rng, :boards_height, 0.4))
    lesson.set_tail_weir(draw_field(edit rng, :tail_weir_height, 0.3))
  }
}
