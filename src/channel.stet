// The momentum half of the shallow-water equations, on a staggered grid (Stelling and Duinmeijer,
// 2003). Each face has a velocity, which belongs to the water between the middles of its two cells.
// Gravity acts on the slope of the surface, so a level pool stays still on any bed, and momentum is
// carried along with the water, so a bore travels at the right speed.
import ./gate { gravity }
import ./grid { Section }

// A film that's thinner than this, in meters, stays where it is.
const film_depth = 1e-4

// How water is crossing a face, in meters and cubic meters a second. Downstream is positive.
pub data Motion { velocity: F64 = 0.0, flow: F64 = 0.0 }

// One of a face's two cells, and the motion at that cell's other face.
pub data Side { level: F64, width: F64, volume: F64, beyond: Motion }

// Returns the motion at an open face after a step of `seconds`.
pub fn next_motion(
  section: Section,
  now: Motion,
  above: Side,
  below: Side,
  seconds: F64,
) -> Motion {
  surface_slope = (above.level - below.level) / section.span
  carried = carried_velocity(section, now, above, below, seconds)
  frictionless = carried + gravity * surface_slope * seconds

  // The depth is taken on the side that the water leaves, so a dry cell gives nothing.
  depth = (if frictionless > 0.0 { above.level } else { below.level }) - section.bed
  if depth < film_depth { return Motion {} }

  velocity = with_friction(section, depth, frictionless, seconds)
  Motion { velocity, flow: velocity * section.width * depth }
}

// Mixes the velocity of the water that has arrived from either side into the face's own.
fn carried_velocity(section: Section, now: Motion, above: Side, below: Side, seconds: F64) -> F64 {
  // Only the share of a wider cell that's in line with the face counts. That gives Bernoulli's drop
  // where the canal narrows, and keeps a change of width from adding energy.
  (above_share, below_share) = (section.width / above.width, section.width / below.width)
  from_above = max(0.0, (above.beyond.flow * above_share + now.flow) / 2.0) * seconds
  from_below = max(0.0, -(below.beyond.flow * below_share + now.flow) / 2.0) * seconds
  arrived = from_above + from_below
  if arrived == 0.0 { return now.velocity }

  volume = max((above.volume * above_share + below.volume * below_share) / 2.0, arrived)
  momentum_gained = from_above * (above.beyond.velocity - now.velocity)
    + from_below * (below.beyond.velocity - now.velocity)
  now.velocity + momentum_gained / volume
}

// Applies Manning's friction at the step's final velocity, by solving v + drag * v * |v| =
// frictionless. That can only slow the water, however thin it is, and never turns it around.
fn with_friction(section: Section, depth: F64, frictionless: F64, seconds: F64) -> F64 {
  radius = section.width * depth / (section.width + 2.0 * depth)
  drag = gravity * section.roughness * section.roughness * seconds / (radius * radius.cbrt())
  2.0 * frictionless / (1.0 + (1.0 + 4.0 * drag * frictionless.abs()).sqrt())
}
