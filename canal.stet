// Simulates water moving through an irrigation canal, for a training program in C.
//
// Lengths and levels are in meters, flows in cubic meters a second, and volumes in milliliters.
// A sluice and its boards go by the index of the reach that they head, and an offtake by its index
// in the plan.

// A panic would abort the trainer in the middle of a lesson.
must not panic
must terminate

import ./src/face { weir_beside }
import ./src/gate { BoardsState, Gate, Regime, weir }
import ./src/ledger { Ledger, max_water, total }
import ./src/plan { BadPlan, Boards, Plan, max_height }
import ./src/simulation { Simulation }
import ./src/units

export const micros_per_second = units.micros_per_second

// With the limits on a plan, this keeps the totals of milliliters inside 64 bits.
const max_days = 1000
const max_micros = max_days * 86_400 * micros_per_second

// A canal, its gate settings and its water, at some time into a lesson.
pub type Canal { simulation: Simulation, micros: Int where 0 <= it <= max_micros }
  claim @simulation.is_within_banks() and @simulation.runs_downhill_past_the_headgate()
  claim @simulation.has_room_for(max_micros - @micros / micros_per_second * micros_per_second)
  // Only a new source depth can leave the headgate's last flow at odds with its levels.
  claim every pub method except [set_source_depth] {
    if (old @simulation).runs_downhill() { @simulation.runs_downhill() }
  }
  // Only a new height can leave water shown crossing boards from below their top.
  claim every pub method except [set_boards, set_tail_weir] {
    if (old @simulation).tops_its_boards() { @simulation.tops_its_boards() }
  }

// Why a call on a canal was refused. The canal is left as it was.
pub type BadRequest =
  | no_such_sluice
  | no_such_offtake
  | bad_opening
  | negative_time
  | lesson_too_long
  | no_such_boards
  | bad_height
  | bad_source_depth

BadRequest is Shown {
  fn text(self) -> Text {
    match self {
      :no_such_sluice => "there's no sluice at the head of that reach"
      :no_such_offtake => "there's no such offtake"
      :bad_opening => "an opening must be from 0 to {max_height} meters"
      :negative_time => "time can't go backward"
      :lesson_too_long => "a lesson can't last more than {max_days} days"
      :no_such_boards => "there are no boards at the head of that reach"
      :bad_height => "a height must be from 0 to {max_height} meters"
      :bad_source_depth => "the source's depth must be from 0 to {max_height} meters"
    }
  }
}

// Says in English what's wrong with a plan.
export fn describe_bad_plan(problem: BadPlan) -> Text { "{problem}" }

// Says in English what's wrong with a request.
export fn describe_bad_request(problem: BadRequest) -> Text { "{problem}" }

// Builds a canal, with all of its gates closed and its water at rest. It keeps none of the plan.
export fn Canal.new(plan: Plan) -> Canal fails BadPlan {
  claim succeeds == plan.is_sound()
  claim if succeeds {
    result.simulation.grid.has_source_of(plan) and result.simulation.runs_downhill()
  }

  claim if succeeds {
    result.simulation.grid.has_gates_of(plan) and result.simulation.tops_its_boards()
  }

  Canal { simulation: Simulation(plan), micros: 0 }
}

// Sets the gap under the sluice at the head of a reach. Reach 0's is the headgate.
export fn Canal.set_sluice(edit self, reach: Int, opening: F64) fails BadRequest {
  spec before = old @simulation
  claim succeeds == (before.grid.has_sluice(reach) and 0.0 <= opening <= 20.0)
  claim if fails { identical(self, old self) }

  // It moves just that gate, and no water.
  claim @simulation.has_water_of(before) and @micros == old @micros
  claim if succeeds {
    @simulation.grid.moved_only_sluice(before.grid, before.grid.heads[reach], opening)
  }

  claim if succeeds { identical(@sluice(reach).opening, opening) }
  claim every other: Int {
    if other != reach and (old self).sluice(other) returns reading {
      identical(@sluice(other), reading)
    }
  }

  (face, _) = @find_sluice(reach)
  check_opening(opening)
  @simulation.set_sluice(face, opening)
}

// Sets how far the top of a check's boards is above the sill of its sluice.
export fn Canal.set_boards(edit self, reach: Int, height: F64) fails BadRequest {
  spec before = old @simulation
  claim succeeds == (before.grid.has_boards(reach) and 0.0 <= height <= 20.0)
  claim if fails { identical(self, old self) }

  // It moves just those boards, and no water.
  claim @simulation.has_water_of(before) and @micros == old @micros
  claim if succeeds {
    @simulation.grid.moved_only_boards(before.grid, before.grid.heads[reach], height)
  }

  claim if succeeds { identical(@boards(reach).height, height) }

  (face, _, _) = @find_boards(reach)
  check_height(height)
  @simulation.set_boards(face, height)
}

// Sets how far the tail weir's crest is above the last cell's bed.
export fn Canal.set_tail_weir(edit self, height: F64) fails BadRequest {
  spec before = old @simulation
  claim succeeds == (0.0 <= height <= 20.0)
  claim if fails { identical(self, old self) }

  // It moves just that weir, and no water.
  claim @simulation.has_water_of(before) and @micros == old @micros
  claim if succeeds { @simulation.grid.moved_only_tail_weir(before.grid, height) }
  claim if succeeds { identical(@tail_weir().height, height) }

  check_height(height)
  @simulation.set_tail_weir(height)
}

// Sets the gap under an offtake's gate.
export fn Canal.set_offtake(edit self, offtake: Int, opening: F64) fails BadRequest {
  spec before = old @simulation
  claim succeeds == (0 <= offtake < before.grid.outlets.size and 0.0 <= opening <= 20.0)
  claim if fails { identical(self, old self) }

  // It moves just that gate, and no water.
  claim @simulation.has_water_of(before) and @micros == old @micros
  claim if succeeds {
    @simulation.grid.moved_only_offtake(before.grid, offtake, opening)
  }

  claim if succeeds { identical(@offtake(offtake).gate.opening, opening) }

  if not 0 <= offtake < @simulation.grid.outlets.size { fail :no_such_offtake }
  check_opening(opening)
  @simulation.set_offtake(offtake, opening)
}

// Sets how far the source stands above the plan's bed level. It stays there until it's set again.
export fn Canal.set_source_depth(edit self, depth: F64) fails BadRequest {
  spec before = old @simulation
  claim succeeds == (0.0 <= depth <= 20.0)
  claim if fails { identical(self, old self) }

  // It moves just the source, and no water in the canal.
  claim @simulation.has_water_of(before) and @micros == old @micros
  claim if succeeds { @simulation.grid.moved_only_source(before.grid, depth) }
  claim if succeeds { identical(@source_depth(), depth) }

  if not 0.0 <= depth <= max_height { fail :bad_source_depth }
  @simulation.set_source_depth(depth)
}

fn check_opening(opening: F64) fails BadRequest {
  if not 0.0 <= opening <= max_height { fail :bad_opening }
}

fn check_height(height: F64) fails BadRequest {
  if not 0.0 <= height <= max_height { fail :bad_height }
}

// Returns the sluice at the head of a reach, and its face.
fn Canal.find_sluice(self, reach: Int) -> (Size, Gate) fails BadRequest {
  face = @simulation.grid.heads.get(reach) else fail :no_such_sluice
  :sluice(gate, _) = @simulation.grid.faces[face] else fail :no_such_sluice
  (face, gate)
}

// Returns the boards at the head of a reach, with their face and the gate beside them.
fn Canal.find_boards(self, reach: Int) -> (Size, Gate, Boards) fails BadRequest {
  face = @simulation.grid.heads.get(reach) else fail :no_such_boards
  :sluice(gate, some(boards)) = @simulation.grid.faces[face] else fail :no_such_boards
  (face, gate, boards)
}

// Lets time pass. The water moves each time that the lesson's clock reaches a whole second, so it
// makes no difference how a stretch of time is split among calls.
export fn Canal.advance(edit self, microseconds: Int) fails BadRequest {
  claim fails == not 0 <= microseconds <= max_micros - old @micros
  claim if fails { identical(self, old self) }

  // No gate moves by itself.
  claim identical(@simulation.grid, old @simulation.grid)

  // A closed gate passes nothing in any step, and reads no flow once the water has moved. For one
  // with boards, `Simulation.cross_gate` claims that only their share is moved.
  spec has_moved = old @micros % micros_per_second + microseconds >= micros_per_second
  claim before Ledger.cross(_, face, wanted) {
    if (old @simulation).grid.is_closed(face)
        and (old @simulation).grid.faces[face] is :sluice(_, none) {
      wanted == 0
    }
  }

  claim if @sluice(0) returns headgate and headgate.regime is :closed {
    @accounts().supplied == (old self).accounts().supplied
  }

  claim every reach: Int {
    if succeeds and has_moved and @sluice(reach) returns gate and gate.regime is :closed {
      gate.flow == 0.0
    }
  }

  claim every offtake: Int {
    if @offtake(offtake) returns farm and farm.gate.regime is :closed {
      farm.delivered == (old self).offtake(offtake).delivered
        and if succeeds and has_moved { farm.gate.flow == 0.0 }
    }
  }

  // Once the water has moved, none is shown crossing boards from below their top.
  claim if succeeds and has_moved { @simulation.tops_its_boards() }

  // And what really passed the headgate goes with its levels, so that's what it reads.
  claim if succeeds and has_moved { @simulation.runs_downhill() }

  // A cell's spill only grows if some step of this advance left it full to its banks.
  claim @simulation.spilled_only_in_full_steps(old @simulation.ledger)

  // The outcome depends only on how many whole seconds the clock has passed.
  claim if succeeds { @micros == old @micros + microseconds }
  claim identical(
    @simulation,
    after(old @simulation, @micros / micros_per_second - old @micros / micros_per_second),
  )

  if microseconds < 0 { fail :negative_time }
  if microseconds > max_micros - @micros { fail :lesson_too_long }

  end = @micros + microseconds
  for done in 0..end / micros_per_second - @micros / micros_per_second {
    invariant identical(@simulation, after(old @simulation, done))
    invariant identical(@simulation.grid, old @simulation.grid)
    invariant @simulation.gained_at_most(old @simulation.ledger, done * micros_per_second)
    invariant @simulation.closed_gates_passed_nothing(old @simulation.ledger)
    invariant @simulation.spilled_only_in_full_steps(old @simulation.ledger)
    invariant @simulation.is_within_banks() and @simulation.runs_downhill_past_the_headgate()
    invariant done == 0 or @simulation.runs_downhill()
    invariant done == 0 or @simulation.closed_gates_show_no_flow()
    invariant done == 0 or @simulation.tops_its_boards()

    @simulation.run_second()
  }

  @micros = end
}

// Returns a simulation after one more second. Claims can't call a method that edits, so they call
// this in place of `run_second`. That requires room in the accounts, which is what the `if` tests.
// Canal's claims show that there always is room, so no second of a lesson is skipped.
fn a_second_later(take simulation: Simulation) -> Simulation {
  claim never panics
  claim terminates

  if simulation.ledger.initial + simulation.ledger.supplied <= max_water - units.max_passed {
    simulation.run_second()
  }

  simulation
}

// Returns a simulation after some whole seconds.
spec fn after(start: Simulation, seconds: Int) -> Simulation {
  if seconds <= 0 { start } else { a_second_later(after(start, seconds - 1)) }
}

proof fn seconds_add_up(start: Simulation, first: Int, second: Int) {
  require first >= 0, second >= 0
  claim identical(after(after(start, first), second), after(start, first + second))

  if second > 0 { seconds_add_up(start, first, second - 1) }
}

// Fast-forwarding doesn't change how a lesson ends: two advances leave a canal exactly as one does.
pub fn splitting_time_changes_nothing(canal: Canal, first: Size, second: Size) -> ProofOnly<Bool> {
  require canal.micros + first + second <= max_micros
  claim succeeds and result

  var watched = copy canal, skipped = copy canal
  watched.advance(first)
  spec halfway = watched.micros / micros_per_second
  watched.advance(second)
  skipped.advance(first + second)

  proof seconds_add_up(
    canal.simulation,
    halfway - canal.micros / micros_per_second,
    watched.micros / micros_per_second - halfway,
  )
  proof_only(identical(watched, skipped))
}

// A depth that's set partway through a second counts for all of it, and the last of several is the
// one that counts: the canal is exactly as if that one had been set at the start.
pub fn the_last_depth_counts(canal: Canal, first: F64, pause: Size, last: F64) -> ProofOnly<Bool> {
  require 0.0 <= first <= 20.0, 0.0 <= last <= 20.0, canal.micros + pause <= max_micros
  require canal.micros % micros_per_second + pause < micros_per_second
  claim succeeds and result

  var set_twice = copy canal, set_once = copy canal
  set_twice.set_source_depth(first)
  set_twice.advance(pause)
  set_twice.set_source_depth(last)
  set_once.set_source_depth(last)
  set_once.advance(pause)
  proof_only(identical(set_twice, set_once))
}

// Returns how many microseconds the lesson has run.
export fn Canal.elapsed(self) -> Int { @micros }

// Returns how far the source stands above the plan's bed level.
export fn Canal.source_depth(self) -> F64 {
  claim identical(@sluice(0).upstream_level, @simulation.grid.bed_level + result)

  @simulation.grid.source_depth
}

// Where all the water has gone since the lesson began, in milliliters. The first two add up to
// exactly the other four.
pub data Accounts {
  // What the canal started with.
  initial: Int,
  // What came in through the headgate, less any that ran back.
  supplied: Int,
  stored: Int,
  delivered: Int,
  spilled: Int,
  // What went over the tail weir.
  passed: Int,
}

// Totals the water in the whole canal.
export fn Canal.accounts(self) -> Accounts {
  claim result.initial + result.supplied
    == result.stored + result.delivered + result.spilled + result.passed
  claim result.stored >= 0 and result.delivered >= 0 and result.spilled >= 0 and result.passed >= 0
  claim result.initial == @simulation.ledger.initial and result.passed == @simulation.ledger.passed
  claim result.supplied == @simulation.ledger.supplied
  claim result.stored == @simulation.ledger.stored.sum()
  claim result.delivered == @simulation.ledger.delivered.sum()
  claim result.spilled == @simulation.ledger.spilled.sum()

  ledger = @simulation.ledger
  Accounts {
    initial: ledger.initial,
    supplied: ledger.supplied,
    stored: total(ledger.stored),
    delivered: total(ledger.delivered),
    spilled: total(ledger.spilled),
    passed: ledger.passed,
  }
}

// The water in one cell of the canal.
pub data CellReading {
  reach: Int,
  // From the headgate to the cell's middle.
  distance: F64,
  // The levels of the bed, the top of the banks and the water, which is the bed's in a dry cell.
  bed: F64,
  bank: F64,
  level: F64,
  // The flows at the cell's upper and lower ends, counting any boards. Downstream is positive.
  inflow: F64,
  outflow: F64,
  // What has gone over its banks since the lesson began.
  spilled: Int,
}

// Returns every cell, from the headgate to the tail.
export fn Canal.profile(self) -> List<CellReading> {
  claim result.size == @simulation.grid.cells.size
  claim every index, cell in result {
    identical(cell.level, @simulation.level(index))
      and cell.spilled == @simulation.ledger.spilled[index]
      and if index > 0 or @simulation.runs_downhill() {
        identical(cell.inflow, @simulation.motions[index].flow)
      }
  }

  // The water is between the bed and the top of the banks, and at the top if the cell is full. The
  // 0.1 mm allows for rounding a cell's capacity to the milliliter.
  claim every index, cell in result {
    cell.bed <= cell.level <= cell.bank + 1e-4
      and if @simulation.is_full(index) { cell.level >= cell.bank - 1e-4 }
  }

  // The sluice or weir below each cell runs downhill, and from above its sill or crest. For
  // the tail weir's crest, that's unless a height was set since the water last moved.
  claim every index, cell in result {
    below = if index + 1 < result.size { result[index + 1].level } else { cell.bed }
    if index + 1 < result.size or @simulation.tops_its_boards() {
      @simulation.grid.faces[index + 1].allows(cell.outflow, cell.level, below)
    } else {
      not cell.outflow < 0.0 and if cell.outflow > 0.0 { cell.level > below }
    }
  }

  claim every index in 1..result.size { identical(result[index].inflow, result[index - 1].outflow) }

  List.filled_by(@simulation.grid.cells.size, index => {
    cell = @simulation.grid.cells[index]
    CellReading {
      reach: cell.reach,
      distance: cell.distance,
      bed: cell.bed,
      bank: cell.bed + cell.bank_height,
      level: @simulation.level(index),
      inflow: if index == 0 {
        @simulation.headgate_flow()
      } else {
        @simulation.motions[index].flow
      },
      outflow: @simulation.motions[index + 1].flow,
      spilled: @simulation.ledger.spilled[index],
    }
  })
}

// A gate, and the water at it. A new setting shows at once in `opening` and `regime`, and in `flow`
// once the water has moved. A new source depth shows at once in the headgate's `upstream_level` and
// `regime`. If its last flow would then run uphill, or from below the sill, `flow` reads 0
// meanwhile.
pub data GateReading {
  regime: Regime,
  opening: F64,
  // The level of the sill. The lip is `opening` above it.
  sill: F64,
  upstream_level: F64,
  // For an offtake, this is the level in the farm's ditch.
  downstream_level: F64,
  flow: F64,
}

// Whether the regime is the one that the reading's own numbers give. The width plays no part in it.
spec fn GateReading.has_its_regime(self) -> Bool {
  @regime == Gate { width: 1.0, sill: @sill, opening: @opening }.regime(
    @upstream_level, @downstream_level,
  )
}

// Whether an open gate is called drowned, with water below that's over its lip and holds it back.
spec fn GateReading.is_drowned_by_its_ditch(self) -> Bool {
  @regime is :drowned
    and not @upstream_level > @downstream_level
    and not (@opening <= 0.0 or @downstream_level - @sill <= @opening)
}

// An offtake's gate, and what its farm has had since the lesson began.
pub data OfftakeReading { gate: GateReading, delivered: Int }

// Reads the sluice at the head of a reach. Its flow is only what goes under its gate.
export fn Canal.sluice(self, reach: Int) -> GateReading fails BadRequest {
  claim succeeds == @simulation.grid.has_sluice(reach)
  claim if succeeds { result.has_its_regime() }

  // It shows the same water as the profile does.
  claim if succeeds {
    (cells, face) = (@profile(), @simulation.grid.heads[reach])
    above = if face == 0 { @simulation.grid.source_level() } else { cells[face - 1].level }
    identical(result.upstream_level, above)
      and identical(result.downstream_level, cells[face].level)
      and if not @simulation.grid.has_boards(reach) { result.flow == cells[face].inflow }
  }

  // The headgate reads what last passed if its levels allow that, and otherwise nothing.
  claim if succeeds and reach == 0 {
    (headgate, passed) = (@simulation.grid.faces[0], @simulation.motions[0].flow)
    is_allowed = headgate.allows(passed, result.upstream_level, result.downstream_level)
    result.flow == if is_allowed { passed } else { 0.0 }
  }

  // Whichever way the water runs, it comes from the higher side, and from above the sill.
  claim if succeeds and result.flow > 0.0 {
    result.upstream_level > result.downstream_level and result.upstream_level > result.sill
  }

  claim if succeeds and result.flow < 0.0 {
    result.downstream_level > result.upstream_level and result.downstream_level > result.sill
  }

  (face, gate) = @find_sluice(reach)
  (above, below) = (@simulation.level_above(face), @simulation.level(face))
  flow = if face == 0 { @simulation.headgate_flow() } else { @simulation.gate_flows[face].under }
  read_gate(gate, gate.regime(above, below), above, below, flow)
}

// Reads an offtake.
export fn Canal.offtake(self, offtake: Int) -> OfftakeReading fails BadRequest {
  claim succeeds == (0 <= offtake < @simulation.grid.outlets.size)
  claim if succeeds {
    result.gate.has_its_regime() or result.gate.is_drowned_by_its_ditch()
  }

  // It's only called free while the canal stands over its lip, with a fall toward the farm.
  claim if succeeds and result.gate.regime is :free {
    gate = result.gate
    gate.upstream_level > gate.downstream_level
      and not gate.upstream_level - gate.sill <= gate.opening
  }

  // It shows the same water as the profile and the accounts do.
  claim if succeeds {
    identical(result.gate.upstream_level, @profile()[@simulation.grid.outlets[offtake].cell].level)
      and result.delivered == @simulation.ledger.delivered[offtake]
  }

  // Water only runs toward the farm, and only while the canal is above the ditch and the sill.
  claim if succeeds and result.gate.flow != 0.0 {
    gate = result.gate
    gate.flow > 0.0
      and gate.upstream_level > gate.downstream_level
      and gate.upstream_level > gate.sill
  }

  outlet = @simulation.grid.outlets.get(offtake) else fail :no_such_offtake
  (level, flow) = (@simulation.level(outlet.cell), @simulation.offtake_flows[offtake])
  OfftakeReading {
    gate: read_gate(outlet.gate, outlet.regime(level), level, outlet.ditch_level, flow),
    delivered: @simulation.ledger.delivered[offtake],
  }
}

fn read_gate(
  gate: Gate,
  regime: Regime,
  upstream_level: F64,
  downstream_level: F64,
  flow: F64,
) -> GateReading {
  GateReading {
    regime,
    opening: gate.opening,
    sill: gate.sill,
    upstream_level,
    downstream_level,
    flow,
  }
}

// Boards, and the water at them. A new setting shows at once in `height`, `top` and `state`, and in
// `flow` once the water has moved.
pub data BoardsReading {
  state: BoardsState,
  height: F64,
  // The level of their top.
  top: F64,
  upstream_level: F64,
  downstream_level: F64,
  // What goes over them. Downstream is positive.
  flow: F64,
}

// Whether the state is the one that the reading's own numbers give. The width plays no part in it.
spec fn BoardsReading.has_its_state(self) -> Bool {
  @state == weir(1.0, @top).state_as_boards(@upstream_level, @downstream_level)
}

// Reads the boards beside the sluice at the head of a reach.
export fn Canal.boards(self, reach: Int) -> BoardsReading fails BadRequest {
  claim succeeds == @simulation.grid.has_boards(reach)
  claim if succeeds { result.has_its_state() }

  // They stand on the sluice's sill, between the same two levels.
  claim if succeeds {
    gate = @sluice(reach)
    identical(result.top, gate.sill + result.height)
      and identical(result.upstream_level, gate.upstream_level)
      and identical(result.downstream_level, gate.downstream_level)
  }

  // What passes the check is what goes under plus what goes over, and they never run opposite ways.
  claim if succeeds {
    (under, over) = (@sluice(reach).flow, result.flow)
    @profile()[@simulation.grid.heads[reach]].inflow == under + over
      and not (under > 0.0 and over < 0.0)
      and not (under < 0.0 and over > 0.0)
  }

  // Whichever way the water runs, it comes from the higher side.
  claim if succeeds and result.flow > 0.0 { result.upstream_level > result.downstream_level }
  claim if succeeds and result.flow < 0.0 { result.downstream_level > result.upstream_level }

  // Unless a height was set since the water last moved, it comes from above their top too.
  claim if succeeds and @simulation.tops_its_boards() {
    (if result.flow > 0.0 { result.upstream_level > result.top })
      and (if result.flow < 0.0 { result.downstream_level > result.top })
  }

  (face, gate, boards) = @find_boards(reach)
  (above, below) = (@simulation.level_above(face), @simulation.level(face))
  read_boards(
    weir_beside(gate, boards),
    boards.height,
    above,
    below,
    @simulation.gate_flows[face].over,
  )
}

// Reads the tail weir, as boards. Its lower level is the last cell's bed.
export fn Canal.tail_weir(self) -> BoardsReading {
  claim result.has_its_state() and result.state is not :drowned

  // It shows the same water as the profile does.
  spec last_cell = @profile()[@simulation.grid.cells.size - 1]
  claim identical(result.top, last_cell.bed + result.height)
  claim identical(result.upstream_level, last_cell.level)
  claim identical(result.downstream_level, last_cell.bed)
  claim identical(result.flow, last_cell.outflow)

  // Unless a height was set since the water last moved, its water comes from above its top.
  claim if @simulation.tops_its_boards() and result.flow > 0.0 {
    result.upstream_level > result.top
  }

  grid = @simulation.grid
  face = grid.cells.size
  :weir(crest) = grid.faces[face] else never
  (above, below) = (@simulation.level_above(face), grid.cells[face - 1].bed)
  read_boards(crest, grid.tail_weir_height, above, below, @simulation.motions[face].flow)
}

fn read_boards(
  crest: Gate,
  height: F64,
  upstream_level: F64,
  downstream_level: F64,
  flow: F64,
) -> BoardsReading {
  BoardsReading {
    state: crest.state_as_boards(upstream_level, downstream_level),
    height,
    top: crest.sill,
    upstream_level,
    downstream_level,
    flow,
  }
}
