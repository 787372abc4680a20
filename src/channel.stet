// The momentum half of the shallow-water equations, on a staggered grid (Stelling and Duinmeijer,
// 2003). Each face has a velocity, which belongs to the water between the middles of its two cells.
// Gravity acts on the slope of the surface, so a level pool stays still on any bed, and momentum is
// carried along with the water, so a bore travels at the right speed.
import ./cell { Width }
import ./face { Section }
import ./gate { gravity }

// A film that's thinner than this, in meters, stays where it is.
const film_depth = 1e-4

// How water is crossing a face, in meters and cubic meters a second. Downstream is positive.
pub data Motion {
  velocity: F64 = 0.0,
  flow: F64 = 0.0,
  // The width that a sluice spreads the water over. It's 0 at any other face, and for fast water
  // that shoots through, which has no time to spread and slow.
  spread: F64 = 0.0,
}

// No water comes near this speed. It's only the one that friction is proved to hold any water to,
// which shows that the scheme can't run away to infinity or NaN.
const speed_bound = 2e8

pub spec fn Motion.is_bounded(self) -> Bool {
  @velocity.abs() <= speed_bound and @flow.abs() <= 1e19
}

// Returns the part of the motion at a face that's in line with a cell beside it. Water is slower in
// a sluice that's wider than the cell, and has to gain the rest of its speed by falling, as it does
// at any other narrowing.
pub fn Motion.in_line_with(self, cell_width: Width) -> Motion {
  claim if @is_bounded() { result.is_bounded() }

  if not @spread > cell_width { return self }

  share = cell_width / @spread
  Motion { velocity: @velocity * share, flow: @flow * share }
}

// One of a face's two cells, and the motion at that cell's other face. `gain` is how fast the cell
// filled in the latest step, in cubic meters a second.
pub data Side { level: F64, width: Width, volume: F64, gain: F64 = 0.0, beyond: Motion = Motion {} }

pub spec fn Side.is_bounded(self, section: Section) -> Bool {
  -2e7 <= @level <= section.bed + 20.01
    and 0.0 <= @volume <= 1e14
    and @beyond.is_bounded()
    and @gain.abs() <= 1e19
}

// Returns the motion at an open face after a step of `seconds`.
pub fn next_motion(
  section: Section,
  now: Motion,
  above: Side,
  below: Side,
  seconds: F64,
) -> Motion {
  proved require now.is_bounded(), above.is_bounded(section), below.is_bounded(section)
  proved require 0.9e-6 <= seconds <= 1.0
  claim result.is_bounded()

  surface_slope = (above.level - below.level) / section.span
  carried = carried_velocity(section, now, above, below, seconds)
  frictionless = carried + gravity * surface_slope * seconds
  prove surface_slope.abs() <= 1.01e8
  prove frictionless.abs() <= speed_bound + 2e-4 + 1e9 * seconds

  // The depth is taken on the side that the water leaves, so a dry cell gives nothing. With a
  // branch, the processor can guess the side and start on the friction early, which saves a tenth.
  if frictionless > 0.0 {
    motion_at(section, above.level - section.bed, frictionless, seconds)
  } else {
    motion_at(section, below.level - section.bed, frictionless, seconds)
  }
}

fn motion_at(section: Section, depth: F64, frictionless: F64, seconds: F64) -> Motion {
  proved require depth <= 20.02, 0.9e-6 <= seconds <= 1.0
  proved require frictionless.abs() <= speed_bound + 2e-4 + 1e9 * seconds
  claim result.is_bounded()

  if depth < film_depth { return Motion {} }

  velocity = with_friction(section, depth, frictionless, seconds)
  Motion { velocity, flow: velocity * section.width * depth }
}

// Mixes the velocity of the water that has arrived from either side into the face's own.
fn carried_velocity(section: Section, now: Motion, above: Side, below: Side, seconds: F64) -> F64 {
  proved require now.is_bounded(), above.is_bounded(section), below.is_bounded(section)
  proved require 0.0 <= seconds <= 1.0
  claim result.abs() <= speed_bound + 1e-4

  // Only the share of a wider cell that's in line with the face counts. That gives Bernoulli's drop
  // where the canal narrows, and keeps a change of width from adding energy.
  (above_share, below_share) = (section.width / above.width, section.width / below.width)
  from_above = arriving_flow(
    above.beyond.flow * above_share + now.flow,
    above.gain * above_share,
    is_slowing: above.beyond.velocity > now.velocity,
  )

  from_below = arriving_flow(
    -(below.beyond.flow * below_share + now.flow),
    below.gain * below_share,
    is_slowing: now.velocity > below.beyond.velocity,
  )

  own_volume = (above.volume * above_share + below.volume * below_share) / 2.0
  mixed_velocity(
    Water { volume: own_volume, velocity: now.velocity },
    Water { volume: from_above * seconds, velocity: above.beyond.velocity },
    Water { volume: from_below * seconds, velocity: below.beyond.velocity },
  )
}

// Returns the flow that brings a face the velocity from the far end of a cell. `both_ends` is the
// sum of the flows toward the face at the cell's two ends.
//
// Their mean alone would make a pool surge where a jet slows in it, since the more that left, the
// more of the jet's speed it would take along. Counting the cell's gain cancels that, and changes
// no steady flow. A cell that's filling mixes both of its faces alike, so a bore keeps its
// momentum.
fn arriving_flow(both_ends: F64, gain: F64, is_slowing: Bool) -> F64 {
  proved require both_ends.abs() <= 1e23, gain.abs() <= 1e23
  claim 0.0 <= result <= 1e24

  max(0.0, max(0.0, both_ends) + if is_slowing { gain } else { 0.0 }) / 2.0
}

data Water { volume: F64, velocity: F64 }

spec fn Water.is_bounded(self) -> Bool { 0.0 <= @volume <= 1e25 and @velocity.abs() <= speed_bound }

// The water that arrives takes the place of as much of the face's own, so it makes no new speed.
fn mixed_velocity(own: Water, first: Water, second: Water) -> F64 {
  proved require own.is_bounded(), first.is_bounded(), second.is_bounded()
  claim result.abs() <= speed_bound + 1e-4

  // Any less than this might underflow.
  arrived = first.volume + second.volume
  if arrived < 1e-30 { return own.velocity }

  momentum_gained = first.volume * (first.velocity - own.velocity)
    + second.volume * (second.velocity - own.velocity)
  own.velocity + momentum_gained / max(own.volume, arrived)
}

// Applies Manning's friction at the step's final velocity, by solving v + drag * v * |v| =
// frictionless. That can only slow the water, however thin it is, and never turns it around.
fn with_friction(section: Section, depth: F64, frictionless: F64, seconds: F64) -> F64 {
  proved require film_depth <= depth <= 20.02, 0.9e-6 <= seconds <= 1.0
  proved require frictionless.abs() <= speed_bound + 2e-4 + 1e9 * seconds
  claim result.abs() <= speed_bound

  radius = section.width * depth / (section.width + 2.0 * depth)
  prove 1e-5 <= radius <= 20.1
  drag = gravity * section.roughness * section.roughness * seconds / (radius * cube_root(radius))
  prove 1e-7 * seconds <= drag <= 1e12
  proof drag_holds_the_speed(frictionless, drag, seconds)
  2.0 * frictionless / (1.0 + (1.0 + 4.0 * drag * frictionless.abs()).sqrt())
}

// The prover can't follow `cbrt`, so this states its range. That changes nothing from 1e-6 to 27.
fn cube_root(radius: F64) -> F64 {
  claim 0.01 <= result <= 3.0

  radius.cbrt().max_ignoring_nan(0.01).min_ignoring_nan(3.0)
}

// At the bound, friction takes away more speed than the steepest surface can add.
proof fn drag_holds_the_speed(frictionless: F64, drag: F64, seconds: F64) {
  require 0.9e-6 <= seconds <= 1.0, 1e-7 * seconds <= drag <= 1e12
  require frictionless.abs() <= speed_bound + 2e-4 + 1e9 * seconds

  claim (2.0 * frictionless / (1.0 + (1.0 + 4.0 * drag * frictionless.abs()).sqrt())).abs()
    <= speed_bound
}
