// Judges whether fast water runs on through a gate or over a weir, and how much of it does.
import ./cell { Cell }
import ./gate { Gate, gravity }
import ./stream { Course, Stream }
import ./units { Micros, Passed, max_flow }

// The water below a gate. `cell` is the first one, and the flows are at its two ends. `depth` is
// the next cell's, since water is still speeding up in the first one below a wide sluice.
pub data Tailwater { cell: Cell, inflow: F64, outflow: F64, depth: F64 }

// A stream in the cell above a gate, with the energy to carry its whole flow through.
pub data Approach {
  stream: Stream,
  bed: F64,
  width: F64,
  // Water below that stands higher than this holds it back.
  backwater_level: F64,
  // What it would be in the cell below, if it could be fast there.
  onward: Stream? = none,
  // Whether it sweeps the water below away, and so keeps its speed.
  stays_fast: Bool = false,
}

// Returns none if the gate is too narrow for the stream's energy, its sill is too high or its lip
// is too low. There's no tailwater at the tail.
pub fn approach(stream: Stream, cell: Cell, gate: Gate, tailwater: Tailwater?) -> Approach? {
  if not capacity(gate, cell.bed + stream.energy(), gate.sill) >= stream.flow { return none }

  unhindered = Approach {
    stream,
    bed: cell.bed,
    width: cell.width,
    backwater_level: F64.infinity(),
  }

  below = tailwater else return unhindered

  // It pays for any step up, and gains nothing by falling off a step down.
  climb = max(0.0, below.cell.bed - cell.bed)
  onward = stream.carried(stream.energy() - climb, Course { width: below.cell.width })
  if onward is some(jet) and below.is_swept_away_by(jet) {
    return Approach { ..unhindered, onward, stays_fast: true }
  }

  // A pond that spills passes only part of the stream. If the rest would back it up again, letting
  // it go would make the gate hunt.
  backwater_level = max(cell.bed + stream.depth - below.rise_with(stream.flow), gate.sill)
  Approach { ..unhindered, onward, backwater_level }
}

// Whether it's too shallow to hold a stream's jump. If it has only part of the stream's flow, it's
// judged by the depth that it would have with all of it, at the same Froude number.
fn Tailwater.is_swept_away_by(self, jet: Stream) -> Bool {
  share = max(0.0, min(1.0, @outflow / jet.flow))
  @depth.powi(3) <= jet.jump_depth().powi(3) * share * share
}

// Guesses how far it would rise with a greater flow. Depth is taken to go in proportion to flow,
// which is too much behind a weir or in open channel, and too little behind a gate's lip.
fn Tailwater.rise_with(self, flow: F64) -> F64 {
  if @inflow > 0.0 { @depth * max(0.0, flow / @inflow - 1.0) } else { F64.infinity() }
}

// Returns the whole milliliters that run on in a step, if the gate is clear and the levels hold.
//
// The cell empties at the stream's speed, so it passes what arrives once it's at the stream's
// depth, and a pond drains, as fast as the water's energy and the lip allow.
pub fn Approach.volume(self, gate: Gate, above: F64, below: F64, micros: Micros) -> Passed {
  claim if result > 0 { gate.runs_downhill(above, below) }
  claim result <= max_flow * micros

  if not (above > below and above > gate.sill and below <= @backwater_level) { return 0 }

  depth = above - @bed
  pond = Stream { flow: @stream.flow, speed: @stream.flow / (@width * depth), depth }
  most = capacity(gate, @bed + max(@stream.energy(), pond.energy()), below)
  flow = min(@stream.speed * @width * depth, most)
  if not flow > 0.0 { return 0 }
  (flow * F64(micros)).to_int_clamped(0, max_flow * micros)
}

// Returns the most that can pass a clear gate, with no loss, from water whose head is at some
// level. It crosses the sill no deeper than the opening, however low the level beside the gate is.
fn capacity(gate: Gate, head: F64, level_below: F64) -> F64 {
  energy = head - gate.sill
  depth = min(max(2.0 / 3.0 * energy, level_below - gate.sill), gate.opening)
  if not 0.0 < depth < energy { return 0.0 }
  gate.width * depth * (2.0 * gravity * (energy - depth)).sqrt()
}
