// The tests' own model of where fast water can be, which goes by just the plan and the profile. It
// says where a gate may pass more than the gate law does, and shares no code with the library.
import ../canal { CellReading }
import ./lessons { depth_of }
import ./plan { Plan, Reach }
import ./textbook { critical_depth, critical_energy, critical_slope, energy_at }

// Whether fast water may reach the end of some cells.
pub fn ends_in_fast_water(cells: [CellReading], plan: Plan) -> Bool {
  for start, cell in cells {
    if start > 0 and enters_fast(cells[start - 1], cells[start..], plan) { return true }
    if [cell.inflow, cell.outflow].any(
      flow => flow > 0.0 and may_stay_fast(cells[start..], flow, plan)
    ) {
      return true
    }
  }

  false
}

// Whether a flow that leaves the first cell has the energy to be fast in the last, even if a pond
// hides it. Slow water is taken at a ripple's speed, from which a steep bed or a widening makes it
// fast.
fn may_stay_fast(cells: [CellReading], flow: F64, plan: Plan) -> Bool {
  reach = plan.reaches[cells[0].reach]
  depth = min(depth_of(cells[0]), critical_depth(flow, reach.width))
  if cells.size == 1 { return depth < critical_depth(flow, reach.width) }

  // A chute falls for half a cell above its first cell's middle, and for half below its last one's.
  var least = critical_energy(flow, reach.width)
  if cells[1].reach == cells[0].reach {
    cell_length = cells[1].distance - cells[0].distance
    least += (reach.slope - critical_slope(reach, flow)) * cell_length
  }

  keeps_enough_energy(cells, flow, max(energy_at(flow, reach.width, depth), least), plan)
}

// Whether water is fast as it enters the first cell from open channel, and has the energy to stay
// so. At a narrowing or on a rising bed, neither cell's own depth shows that.
fn enters_fast(above: CellReading, cells: [CellReading], plan: Plan) -> Bool {
  (cell, reach) = (cells[0], plan.reaches[cells[0].reach])
  if is_gate_or_step(above, cell, plan) or not is_fast_between(above, cell, reach) { return false }

  fall = max(0.0, above.bed - cell.bed)
  energy = energy_at(cell.inflow, reach.width, entry_depth(above, cell)) + fall
  keeps_enough_energy(cells, cell.inflow, energy, plan)
}

fn entry_depth(upper: CellReading, lower: CellReading) -> F64 {
  upper.level - max(upper.bed, lower.bed)
}

fn is_fast_between(upper: CellReading, lower: CellReading, channel: Reach) -> Bool {
  lower.inflow > 0.0
    and 0.0 < entry_depth(upper, lower) < critical_depth(lower.inflow, channel.width)
}

fn is_gate_or_step(upper: CellReading, lower: CellReading, plan: Plan) -> Bool {
  reach = plan.reaches[lower.reach]
  lower.reach != upper.reach and (reach.sluice is not none or reach.drop != 0.0)
}

fn keeps_enough_energy(
  cells: [CellReading],
  first_flow: F64,
  first_energy: F64,
  plan: Plan,
) -> Bool {
  var flow = first_flow, energy = first_energy
  for index in 1..cells.size {
    (upper, lower) = (cells[index - 1], cells[index])
    channel = plan.reaches[lower.reach]

    // If only part of it goes on, and that part is seen to be fast, it keeps the energy of the
    // whole.
    if lower.inflow < flow and is_fast_between(upper, lower, channel) { flow = lower.inflow }

    // It crosses a sluice or a step with no friction, and gains nothing by a drop.
    if is_gate_or_step(upper, lower, plan) {
      energy -= max(0.0, lower.bed - upper.bed)
    } else {
      roughness = min(channel.roughness, plan.reaches[upper.reach].roughness)
      friction = critical_slope(Reach { ..channel, roughness }, flow)
      energy += upper.bed - lower.bed - friction * (lower.distance - upper.distance)
    }

    if energy < critical_energy(flow, channel.width) { return false }
  }

  true
}
