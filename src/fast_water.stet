// Takes fast water down the canal in a step, face by face, from the headgate to the tail.
//
// At an open face, it's followed into the next cell. At a gate, it's judged before any water moves,
// since it may get more through than the gate law does, and afterward it may run on below.
part of simulation

// Returns the stream in the cell below an open face, given any that's in the cell above.
fn Simulation.follow_stream(self, face: Size, section: Section, stream: Stream?) -> Stream? {
  proved require 0 < face < @grid.cells.size

  if not may_begin(section, @motions[face]) and stream is none { return none }

  leg = Leg {
    section,
    motion: @motions[face],
    above: @grid.cells[face - 1],
    below: @grid.cells[face],
    volume_above: @ledger.stored[face - 1],
  }

  if @is_head_of_a_chute(face, section) {
    leg.follow_into_chute(stream, @motions[face - 1])
  } else {
    leg.follow(stream)
  }
}

// The bed can only steepen at a reach's first two faces, since the first spans half of its first
// cell.
fn Simulation.is_head_of_a_chute(self, face: Size, section: Section) -> Bool {
  proved require face < @grid.cells.size

  section.may_be_steep and (face < 2 or @grid.cells[face - 2].reach != @grid.cells[face].reach)
}

// Returns how a stream meets a gate, or none if there's no stream or it can't get through.
fn Simulation.approach(self, face: Size, gate: Gate, stream: Stream?) -> Approach? {
  proved require face < @grid.faces.size
  claim if face == 0 { result is none }

  if face == 0 { return none }
  approach(try stream, @grid.cells[face - 1], gate, @tailwater(face))
}

// Returns the water below a gate, or none at the tail.
fn Simulation.tailwater(self, face: Size) -> Tailwater? {
  second = try @grid.cells.get(face + 1)
  Tailwater {
    cell: @grid.cells[face],
    inflow: @motions[face].flow,
    outflow: @motions[face + 1].flow,
    depth: second.depth(@ledger.stored[face + 1]),
  }
}

// Once a gate's water has moved, this returns the stream in the cell below, and lets the water keep
// its speed if it stays fast there. The stream is followed even under water that's backing the gate
// up, so that a pond below can drain first.
fn Simulation.run_on(edit self, face: Size, gate: Gate, fast: Approach, micros: Micros) -> Stream? {
  proved require 0 < face < @grid.faces.size
  claim every index, motion in @motions { identical(motion.flow, (old @motions)[index].flow) }

  onward = try fast.onward

  // The pools already count what passed in this step, so no more goes through.
  if not is_left_clear(gate, @pool_above(face), @pool_below(face), 0, micros) { return none }

  // It leaves no faster than it really came, so a pond gains nothing, and pays for any step up.
  velocity = min(@motions[face - 1].velocity, onward.speed)
  flow = @motions[face].flow
  if flow > 0.0 and fast.stays_fast and velocity > @motions[face].velocity {
    @motions[face] = Motion { velocity, flow }
  }

  onward
}
