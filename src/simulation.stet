// Steps the water in a canal forward, a second at a time.
part fast_water, simulation_rules

import ./approach { Approach, Tailwater, approach }
import ./cell { max_capacity }
import ./channel { Motion, Side, next_motion }
import ./crossing { Crossing, Flows }
import ./face { Section, boards_stand_on_the_sill }
import ./gate { Gate, gravity }
import ./grid { Grid }
import ./ledger { Ledger, Milliliters, max_water, milliliters_per_cubic_meter }
import ./passage { Pool, is_left_clear, crossing_with_fast_water }
import ./plan { BadPlan, Plan, max_cells }
import ./sharing { Sharing, farms_draw_downhill, shares_so_far, volume_left }
import ./stream { Leg, Stream, may_begin }
import ./units { Micros, flow_of, max_flow, micros_per_second, to_seconds }

// The share of a cell that the fastest wave may cross in one step.
const courant_number = 0.5

pub type Simulation {
  pub readonly grid: Grid,
  pub readonly ledger: Ledger,
  // For each face, in the latest step.
  pub readonly motions: List<Motion>,
  // For each face, how that flow was divided if it has a gate.
  pub readonly gate_flows: List<Flows>,
  // For each offtake, in the latest step.
  pub readonly offtake_flows: List<F64>,
  // What each cell held before the latest step, and how long that step was.
  stored_before: List<Milliliters>,
  latest_step: Micros = micros_per_second,
}
  claim @ledger.stored.size == @grid.cells.size
  claim @ledger.delivered.size == @grid.outlets.size
  claim @motions.size == @grid.faces.size and @offtake_flows.size == @grid.outlets.size
  claim @gate_flows.size == @grid.faces.size and @stored_before.size == @grid.cells.size
  claim every motion in @motions { motion.is_bounded() }

pub fn Simulation.new(plan: Plan) -> Simulation fails BadPlan {
  claim succeeds == plan.is_sound()
  claim if succeeds { result.grid.has_gates_of(plan) and result.is_within_banks() }
  claim if succeeds { result.grid.has_source_of(plan) }
  claim if succeeds { result.runs_downhill() and result.tops_its_boards() }
  claim if succeeds {
    result.ledger.initial <= max_cells * max_capacity and result.ledger.supplied == 0
  }

  grid = Grid(plan)
  ledger = Ledger(grid.cells.map(cell => cell.start_volume), grid.outlets.size)
  motions = List.filled(grid.faces.size, Motion {})
  gate_flows = List.filled(grid.faces.size, Flows {})
  offtake_flows = List.filled(grid.outlets.size, 0.0)
  stored_before = copy ledger.stored
  Simulation { grid, ledger, motions, gate_flows, offtake_flows, stored_before }
}

pub fn Simulation.level(self, cell: Size) -> F64 {
  proved require cell < @grid.cells.size

  @grid.cells[cell].level(@ledger.stored[cell])
}

// Returns the level just upstream of a face.
pub fn Simulation.level_above(self, face: Size) -> F64 {
  proved require face < @grid.faces.size

  if face == 0 { @grid.source_level() } else { @level(face - 1) }
}

// Returns the flow that's shown at the headgate. That's what last passed, unless the source has
// since been set to a level that would show it running uphill, or from below the sill. The water
// itself keeps its motion, so a setting that's taken back leaves no trace.
pub fn Simulation.headgate_flow(self) -> F64 {
  claim if @runs_downhill() { identical(result, @motions[0].flow) }
  claim identical(result, @motions[0].flow) or result == 0.0

  :sluice(gate, _) = @grid.faces[0] else never
  (flow, source, canal) = (@motions[0].flow, @grid.source_level(), @level(0))
  if flow > 0.0 and not (source > canal and source > gate.sill) { return 0.0 }
  if flow < 0.0 and not (canal > source and canal > gate.sill) { return 0.0 }
  flow
}

// Returns the water just upstream of a face.
fn Simulation.pool_above(self, face: Size) -> Pool {
  proved require face < @grid.faces.size

  if face == 0 { :fixed(@grid.source_level()) } else { @pool(face - 1) }
}

// Returns the water just downstream of a face. Beyond the tail, it falls away to the canal's bed.
fn Simulation.pool_below(self, face: Size) -> Pool {
  proved require face < @grid.faces.size

  if face == @grid.cells.size { :fixed(@grid.cells[face - 1].bed) } else { @pool(face) }
}

fn Simulation.pool(self, cell: Size) -> Pool {
  proved require cell < @grid.cells.size

  :cell(@grid.cells[cell], @ledger.stored[cell], @grid.farms(cell))
}

pub fn Simulation.set_sluice(edit self, face: Size, opening: F64) {
  proved require face < @grid.faces.size and @grid.faces[face] is :sluice(_, _)
  claim @grid.moved_only_sluice(old @grid, face, opening) and @has_water_of(old self)
  claim if (old self).runs_downhill() { @runs_downhill() }
  claim if (old self).runs_downhill_past_the_headgate() { @runs_downhill_past_the_headgate() }
  claim if (old self).tops_its_boards() { @tops_its_boards() }

  @grid.set_sluice(face, opening)
}

pub fn Simulation.set_boards(edit self, face: Size, height: F64) {
  proved require face < @grid.faces.size and @grid.faces[face] is :sluice(_, some(_)), height >= 0.0
  claim @grid.moved_only_boards(old @grid, face, height) and @has_water_of(old self)
  claim if (old self).runs_downhill() { @runs_downhill() }
  claim if (old self).runs_downhill_past_the_headgate() { @runs_downhill_past_the_headgate() }

  @grid.set_boards(face, height)
}

pub fn Simulation.set_tail_weir(edit self, height: F64) {
  proved require height >= 0.0
  claim @grid.moved_only_tail_weir(old @grid, height) and @has_water_of(old self)
  claim if (old self).runs_downhill() { @runs_downhill() }
  claim if (old self).runs_downhill_past_the_headgate() { @runs_downhill_past_the_headgate() }

  @grid.set_tail_weir(height)
}

pub fn Simulation.set_offtake(edit self, offtake: Size, opening: F64) {
  proved require offtake < @grid.outlets.size
  claim @grid.moved_only_offtake(old @grid, offtake, opening) and @has_water_of(old self)
  claim if (old self).runs_downhill() { @runs_downhill() }
  claim if (old self).runs_downhill_past_the_headgate() { @runs_downhill_past_the_headgate() }
  claim if (old self).tops_its_boards() { @tops_its_boards() }

  @grid.set_offtake(offtake, opening)
}

pub fn Simulation.set_source_depth(edit self, depth: F64) {
  claim @grid.moved_only_source(old @grid, depth) and @has_water_of(old self)
  claim if (old self).runs_downhill_past_the_headgate() { @runs_downhill_past_the_headgate() }

  @grid.set_source_depth(depth)
}

// Runs one second, in as many steps as stability needs. Their lengths depend only on the water.
pub fn Simulation.run_second(edit self) {
  proved require @has_room_for(micros_per_second)
  claim @gained_at_most(old @ledger, micros_per_second)
  claim identical(@grid, old @grid)
  claim @runs_downhill() and @tops_its_boards()
  claim @is_within_banks() and @spilled_only_in_full_steps(old @ledger)
  claim @closed_gates_passed_nothing(old @ledger) and @closed_gates_show_no_flow()

  var left = micros_per_second
  while left > 0 {
    invariant 0 <= left <= micros_per_second
    invariant @gained_at_most(old @ledger, micros_per_second - left)
    invariant @closed_gates_passed_nothing(old @ledger)
    invariant left == micros_per_second or @closed_gates_show_no_flow()
    invariant @spilled_only_in_full_steps(old @ledger)
    invariant left == micros_per_second or (@is_within_banks() and @runs_downhill())
    invariant left == micros_per_second or @tops_its_boards()
    decreases left

    micros = step_length(left, @crossing_rate())
    @step(micros)
    left -= micros
  }
}

// Divides what's left of a second into equal steps, and returns the length of the first.
fn step_length(left: Micros, crossing_rate: F64) -> Micros {
  claim result <= left

  steps = (to_seconds(left) * crossing_rate / courant_number).ceil()
  left / steps.to_int_clamped(1, left)
}

// Returns the most cells that a wave could cross in a second. It takes every cell to be full, since
// a gate can fill a dry one in a single step.
fn Simulation.crossing_rate(self) -> F64 {
  var rate = 0.0
  for index, cell in @grid.cells {
    current = max(@motions[index].velocity.abs(), @motions[index + 1].velocity.abs())
    rate = max(rate, (current + (gravity * cell.bank_height).sqrt()) / cell.length)
  }

  rate
}

// The levels that each gate settles on have to be those that the step ends with, since the trainer
// is shown them, and a steady flow then doesn't depend on the step's length. So the gates go after
// the open faces, and allow for what the farms will draw next. No cell has a gate at both ends, and
// spilling changes no level.
fn Simulation.step(edit self, micros: Micros) {
  proved require @has_room_for(micros)
  claim @gained_at_most(old @ledger, micros)
  claim @spilled_only_when_full(old @ledger)
  claim @closed_gates_passed_nothing(old @ledger) and @closed_gates_show_no_flow()
  claim @runs_downhill() and @tops_its_boards()

  @accelerate(micros)
  @note_start(micros)
  @cross_open_faces(micros)
  @cross_gates(micros)
  @deliver(micros)
  @spill()
}

// Finds the motion at every open face, from the state at the start of the step.
fn Simulation.accelerate(edit self, micros: Micros) {
  seconds = to_seconds(micros)
  var previous = @motions[0], upper = @side(0)
  for face in 1..@grid.cells.size {
    invariant previous.is_bounded() and identical(upper, @side(face - 1))

    (now, lower) = (@motions[face], @side(face))
    if @grid.faces[face] is :open(section) {
      above = Side { ..upper, beyond: previous.in_line_with(upper.width) }
      below = Side { ..lower, beyond: @motions[face + 1].in_line_with(lower.width) }
      @motions[face] = next_motion(section, now, above, below, seconds)
    }

    (previous, upper) = (now, lower)
  }
}

fn Simulation.side(self, cell: Size) -> Side {
  proved require cell < @grid.cells.size

  volume = F64(@ledger.stored[cell]) / milliliters_per_cubic_meter
  gain = flow_of(@ledger.stored[cell] - @stored_before[cell], @latest_step)
  Side { level: @level(cell), width: @grid.cells[cell].width, volume, gain }
}

// Keeps what the next step needs to tell how fast each cell filled in this one.
fn Simulation.note_start(edit self, micros: Micros) {
  for cell, volume in @ledger.stored { @stored_before[cell] = volume }
  @latest_step = micros
}

fn Simulation.cross_open_faces(edit self, micros: Micros) {
  claim @ledger.initial == old @ledger.initial and @ledger.supplied == old @ledger.supplied

  for index, face in @grid.faces {
    if face is not :open(_) { continue }

    // The ledger moves no more than a cell holds, which always fits in an Int.
    wanted = (@motions[index].flow * F64(micros)).round().to_int_clamped()
    moved = @ledger.cross(index, wanted)
    @motions[index].flow = flow_of(moved, micros)
  }
}

// Goes down the canal in order, so that each gate knows of any fast water that comes to it.
fn Simulation.cross_gates(edit self, micros: Micros) {
  proved require @has_room_for(micros)
  claim @gained_at_most(old @ledger, micros)
  claim if @grid.is_closed(0) { @ledger.supplied == old @ledger.supplied }
  claim @closed_sluices_show_no_flow_above(@grid.faces.size)
  claim every face in 0..@grid.faces.size { @will_run_downhill(face, micros) }

  // This is any fast water in the cell above the face.
  var stream: Stream? = none
  for face in 0..@grid.faces.size {
    invariant @closed_sluices_show_no_flow_above(face)
    invariant if @grid.is_closed(0) { @ledger.supplied == old @ledger.supplied }
    invariant @gained_at_most(old @ledger, if face == 0 { 0 } else { micros })
    invariant every done in 0..face { @will_run_downhill(done, micros) }

    match @grid.faces[face] {
      :open(section) => stream = @follow_stream(face, section, stream)
      :sluice(gate, _) | :weir(gate) => {
        arriving = @approach(face, gate, stream)
        @cross_gate(face, gate, arriving, micros)
        stream = if arriving is some(fast) { @run_on(face, gate, fast, micros) } else { none }
      }
    }
  }
}

// Moves one step's water through a gate and over any boards. The gate passes what its law says, or
// more where fast water runs on. The boards always go by the law.
fn Simulation.cross_gate(edit self, face: Size, gate: Gate, arriving: Approach?, micros: Micros) {
  proved require face < @grid.faces.size, if face == 0 { @has_room_for(micros) }
  proved require @grid.faces[face] is :sluice(own, _) | :weir(own) and identical(own, gate)
  claim @gained_at_most(old @ledger, if face == 0 { micros } else { 0 })
  claim if face > 0 or gate.opening <= 0.0 { @ledger.supplied == old @ledger.supplied }
  claim if gate.opening <= 0.0 { @gate_flows[face].under == 0.0 }
  claim before Ledger.cross(_, _, amount) {
    if gate.opening <= 0.0 {
      last crossing_with_fast_water returned parts and amount == parts.over
    }
  }

  claim @will_run_downhill(face, micros)
  claim every other, motion in @motions {
    other == face or identical(motion, (old @motions)[other])
  }

  claim every other, flows in @gate_flows {
    other == face or identical(flows, (old @gate_flows)[other])
  }

  claim every cell, volume in @ledger.stored {
    face - 1 <= cell <= face or volume == (old @ledger.stored)[cell]
  }

  (above, below) = (@pool_above(face), @pool_below(face))
  boards = @grid.faces[face].boards()
  crossing = crossing_with_fast_water(gate, boards, arriving, above, below, micros)
  wanted = crossing.total()

  // The water stays over the sill, so there's enough for all that's wanted.
  proof boards_stand_on_the_sill(@grid.faces[face], @grid.cells[min(face, @grid.cells.size - 1)])
  spec (upstream, downstream) =
    (above.final_level(-wanted, micros), below.final_level(wanted, micros))
  prove if crossing.under > 0 or crossing.over > 0 { gate.runs_downhill(upstream, downstream) }
  prove if crossing.under < 0 or crossing.over < 0 { gate.runs_downhill(downstream, upstream) }
  prove if wanted > 0 and face > 0 { wanted <= @ledger.stored[face - 1] }
  prove if wanted < 0 { face < @grid.cells.size and -wanted <= @ledger.stored[face] }

  moved = @ledger.cross(face, wanted)
  prove moved == wanted
  @record_crossing(face, crossing, micros)
}

// Keeps the flows that a gate's reading shows, and the motion that it gives the water beside it.
fn Simulation.record_crossing(edit self, face: Size, crossing: Crossing, micros: Micros) {
  proved require face < @grid.faces.size

  flows = crossing.flows(micros)
  @gate_flows[face] = flows
  flow = flows.total()
  spread = @grid.faces[face].spread(flows)
  @motions[face] = Motion { velocity: @exit_velocity(face, flow, micros), flow, spread }
}

// Returns how fast a gate's flow enters the cell that receives it. The jet spends itself close to
// the gate, so this is the cell's mean velocity, and at most the critical one.
fn Simulation.exit_velocity(self, face: Size, flow: F64, micros: Micros) -> F64 {
  claim result.abs() <= 15.0

  index = if flow > 0.0 { face } else { face - 1 }
  if flow == 0.0 or not 0 <= index < @grid.cells.size { return 0.0 }

  cell = @grid.cells[index]
  unit_flow = flow.abs() / cell.width

  // A flow whose critical depth is above the banks goes over them, and not faster down the canal.
  critical_depth = (unit_flow * unit_flow / gravity).cbrt()
    .max_ignoring_nan(0.0)
    .min_ignoring_nan(cell.bank_height)
  critical_speed = (gravity * critical_depth).sqrt()
  depth = cell.depth(volume_left(cell, @ledger.stored[index], @grid.farms(index), micros))
  mean_speed = unit_flow / depth
  speed = if 0.0 <= mean_speed < critical_speed { mean_speed } else { critical_speed }
  if flow > 0.0 { speed } else { -speed }
}

fn Simulation.deliver(edit self, micros: Micros) {
  claim @closed_farms_got_nothing(old @ledger)
  claim @closed_farms_show_no_flow_above(@grid.cells.size)
    and @farms_run_downhill_above(@grid.cells.size)
  claim @ledger.spilled == old @ledger.spilled
  claim every cell, volume in @ledger.stored {
    volume == left_after_farms(@grid, cell, (old @ledger.stored)[cell], micros)
  }

  for cell in 0..@grid.cells.size {
    invariant @closed_farms_show_no_flow_above(cell) and @farms_run_downhill_above(cell)
    invariant every other, volume in @ledger.stored {
      before = (old @ledger.stored)[other]
      volume == if other < cell { left_after_farms(@grid, other, before, micros) } else { before }
    }

    if not @grid.outlets_by_cell[cell].is_empty() { @deliver_from(cell, micros) }
  }
}

fn Simulation.deliver_from(edit self, cell: Size, micros: Micros) {
  proved require cell < @grid.cells.size
  claim @closed_farms_got_nothing(old @ledger)
  claim @ledger.stored[cell] == left_after_farms(@grid, cell, (old @ledger.stored)[cell], micros)
  claim every other, volume in @ledger.stored {
    other == cell or volume == (old @ledger.stored)[other]
  }

  claim every index, outlet in @grid.outlets {
    flow = @offtake_flows[index]
    if outlet.cell != cell {
      identical(flow, (old @offtake_flows)[index])
    } else {
      flow == 0.0
        or (flow > 0.0
          and not outlet.gate.opening <= 0.0
          and outlet.gate.runs_downhill(@level(cell), outlet.ditch_level))
    }
  }

  farms = @grid.farms(cell)
  sharing = Sharing(@grid.cells[cell], @ledger.stored[cell], farms, micros)
  proof farms_draw_downhill(@grid.cells[cell], @ledger.stored[cell], farms, micros)
  prove sharing.given_to(farms) <= @ledger.stored[cell]
  for done, index in farms.indexes {
    invariant @closed_farms_got_nothing(old @ledger)
    invariant @ledger.stored[cell]
      == (old @ledger.stored)[cell]
        - farms.indexes[..done].sum(farm => sharing.share(farms.outlets[farm]))
    invariant every other, volume in @ledger.stored {
      other == cell or volume == (old @ledger.stored)[other]
    }

    invariant every farm in farms.indexes[..done] {
      identical(@offtake_flows[farm], flow_of(sharing.share(farms.outlets[farm]), micros))
    }

    invariant every farm, outlet in @grid.outlets {
      outlet.cell == cell or identical(@offtake_flows[farm], (old @offtake_flows)[farm])
    }

    share = sharing.share(farms.outlets[index])
    proof shares_so_far(sharing, farms, done)
    prove share <= @ledger.stored[cell]
    moved = @ledger.deliver(cell, index, share)
    prove moved == share
    @offtake_flows[index] = flow_of(moved, micros)
  }
}

// A bank is a weir that's as long as its cell, so it sheds any excess with almost no head. This
// goes last, so that only water which found no other way out is spilled.
fn Simulation.spill(edit self) {
  claim @spilled_only_when_full(old @ledger)
  claim every cell in 0..@grid.cells.size { identical(@level(cell), (old self).level(cell)) }

  for index, cell in @grid.cells {
    invariant every other, volume in @ledger.stored {
      before = (old @ledger.stored)[other]
      volume == if other < index { min(before, @grid.cells[other].capacity) } else { before }
    }

    @ledger.spill(index, cell.capacity)
  }
}
