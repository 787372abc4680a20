// Helpers for the tests that play a lesson, as a trainer would.
import ../canal { Canal, CellReading }
import ./simulation { Simulation }
import ./textbook { head_of_speed, ripple_speed }

pub fn run(edit canal: Canal, time: Duration) { canal.advance(time.micros()) }

// Lets some time pass, and returns the mean flow over all of the banks.
pub fn spill_over(edit canal: Canal, time: Duration) -> F64 {
  before = canal.accounts().spilled
  run(edit canal, time)
  F64(canal.accounts().spilled - before) / F64(time.micros())
}

// Watches for five minutes, and returns whether every level stayed within `tolerance` of where it
// was, and every flow within 1% of the supply.
pub fn holds_steady(edit canal: Canal, tolerance: F64) -> Bool {
  before = canal.profile()
  for _ in 0..300 {
    run(edit canal, 1s)
    for index, cell in canal.profile() {
      if not cell.level.is_near(before[index].level, tolerance) { return false }
      if not cell.outflow.is_near(before[index].outflow, 0.01 * before[0].inflow) { return false }
    }
  }

  true
}

pub fn last_cell(canal: Canal, reach: Int) -> CellReading {
  canal.profile().last_where(cell => cell.reach == reach) else panic("there's no such reach")
}

pub fn depth_of(cell: CellReading) -> F64 { cell.level - cell.bed }

// Returns the level that a cell's water could rise to, if it lost none of its energy.
pub fn head_of(cell: CellReading, width: F64) -> F64 {
  cell.level + head_of_speed(cell.outflow / (width * depth_of(cell)))
}

// Whether a flow is within 1% of what's expected.
pub fn is_about(flow: F64, expected: F64) -> Bool { flow.is_near(expected, 0.01 * expected) }

// Returns the speed of a dam break's front, if it had the canal's whole height to fall from. No
// water can go faster unless the scheme is making energy.
pub fn speed_limit(canal: Simulation) -> F64 {
  var top = canal.grid.source_level(), bottom = canal.grid.source_level()
  for cell in canal.grid.cells {
    (top, bottom) = (max(top, cell.bed + cell.bank_height), min(bottom, cell.bed))
  }

  2.0 * ripple_speed(top - bottom)
}
