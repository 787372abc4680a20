// The textbook's formulas for a rectangular channel, which the tests hold the library to. They use
// none of the library's own, so that one slip can't change both.
import ./plan { Reach }

const gravity = 9.81

// Returns how high a speed could lift the water.
pub fn head_of_speed(speed: F64) -> F64 { speed * speed / (2.0 * gravity) }

// Returns how fast water goes once it has fallen some height.
pub fn speed_of_head(head: F64) -> F64 { (2.0 * gravity * head).sqrt() }

pub fn ripple_speed(depth: F64) -> F64 { (gravity * depth).sqrt() }

// Returns a flow's depth plus the head of its speed.
pub fn energy_at(flow: F64, width: F64, depth: F64) -> F64 {
  depth + head_of_speed(flow / (width * depth))
}

// Returns the depth at which a flow runs at the speed of a ripple.
pub fn critical_depth(flow: F64, width: F64) -> F64 { ((flow / width).powi(2) / gravity).cbrt() }

// Returns the least energy that can carry a flow through some width.
pub fn critical_energy(flow: F64, width: F64) -> F64 { 1.5 * critical_depth(flow, width) }

// Returns the most that some energy can carry through some width.
pub fn critical_flow(energy: F64, width: F64) -> F64 {
  width * (gravity * (energy / 1.5).powi(3)).sqrt()
}

// Returns the least width that some energy can carry a flow through.
pub fn critical_width(flow: F64, energy: F64) -> F64 { flow / critical_flow(energy, 1.0) }

// Returns the slope that Manning's formula needs to carry a flow at a depth.
pub fn friction_slope(reach: Reach, flow: F64, depth: F64) -> F64 {
  area = reach.width * depth
  radius = area / (reach.width + 2.0 * depth)
  (reach.roughness * flow / (area * radius.pow(2.0 / 3.0))).powi(2)
}

// Returns the slope that keeps a flow at a ripple's speed. Faster water loses more to friction.
pub fn critical_slope(reach: Reach, flow: F64) -> F64 {
  friction_slope(reach, flow, critical_depth(flow, reach.width))
}

// Returns the depth that a flow settles at on a long reach, by Manning's formula.
pub fn normal_depth(reach: Reach, flow: F64) -> F64 {
  var depth = 0.3
  for _ in 0..30 {
    perimeter = reach.width + 2.0 * depth
    depth =
      (reach.roughness * flow / reach.slope.sqrt()).pow(0.6) * perimeter.pow(0.4) / reach.width
  }

  depth
}
