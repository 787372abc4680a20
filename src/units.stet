// The units of the simulation's time steps, and the most water that a gate can move in one.
//
// Time is counted in whole microseconds, volumes in whole milliliters, and flows in cubic meters a
// second. One cubic meter a second is exactly one milliliter a microsecond, so a flow times a
// step's length is the volume that it moves, with no factor to convert.

pub const micros_per_second = 1_000_000

// The length of a step.
pub type Micros = Int where 1 <= it <= micros_per_second

// In cubic meters a second. The largest gate that a plan allows passes under a third of this.
pub const max_flow = 100_000

// What one gate passes in a step, in milliliters.
pub const max_passed = max_flow * micros_per_second
pub type Passed = Int where 0 <= it <= max_passed

pub fn to_seconds(micros: Micros) -> F64 {
  claim 0.9e-6 <= result <= 1.0

  F64(micros) / F64(micros_per_second)
}

// Returns the flow that moves some milliliters in a step.
pub fn flow_of(moved: Int, micros: Micros) -> F64 {
  claim (result > 0.0) == (moved > 0) and (result < 0.0) == (moved < 0)
  claim result.abs() <= 1e19

  proof conversion_is_bounded(moved)
  F64(moved) / F64(micros)
}

pub proof fn conversion_is_bounded(volume: Int) {
  require -(1 << 63) <= volume < 1 << 63

  claim F64(volume).abs() <= 9.3e18
}
