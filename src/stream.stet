// Follows fast water down the canal.
//
// Fast water outruns its own ripples, so it's set by what lies above it. But a pond hides it from
// the gate below, and would last for ever if the gate went by the water beside it. So the stream is
// followed through any pond, by its energy, as it would run if the pond weren't there.
import ./cell { Cell }
import ./channel { Motion }
import ./face { Section }
import ./gate { gravity }

// Fast water on its way downstream. At the head of a chute, `entry_speed` is how fast it came into
// its cell, or would have with no pond.
pub data Stream { flow: F64, speed: F64, depth: F64, entry_speed: F64? = none }

pub fn Stream.new(flow: F64, speed: F64, width: F64) -> Stream {
  Stream { flow, speed, depth: flow / (width * speed) }
}

// Whether water runs downstream faster than a ripple could travel up it.
fn is_fast(flow: F64, speed: F64, width: F64) -> Bool {
  speed * speed * speed * width > gravity * flow and flow > 0.0
}

// Returns a flow at just the speed of a ripple, where it has the least energy that can carry it.
fn critical_stream(flow: F64, width: F64) -> Stream {
  Stream(flow, (gravity * flow / width).cbrt(), width)
}

// Returns its depth plus the head of its speed.
pub fn Stream.energy(self) -> F64 { @depth + @speed * @speed / (2.0 * gravity) }

// Returns the depth that a hydraulic jump would take it to. It sweeps any shallower water away.
pub fn Stream.jump_depth(self) -> F64 {
  ((@depth * (@depth + 8.0 * @speed * @speed / gravity)).sqrt() - @depth) / 2.0
}

// Whether a stream could begin at an open face. That's quick to tell, and in most canals none can.
pub fn may_begin(section: Section, motion: Motion) -> Bool {
  section.may_be_steep or is_fast(motion.flow, motion.velocity, section.width)
}

// A stream's way across an open face, from the middle of one cell to the middle of the next.
pub data Leg {
  section: read Section,
  motion: read Motion,
  above: read Cell,
  below: read Cell,
  volume_above: Int,
}

fn Leg.fall(self) -> F64 { @above.bed - @below.bed }

// Returns the leg as a channel of some width.
fn Leg.course(self, width: F64) -> Course {
  Course { width, length: @section.span, roughness: @section.roughness }
}

// Returns the stream in the cell below, given any that's in the cell above.
pub fn Leg.follow(self, stream: Stream?) -> Stream? {
  (start, energy) = try @departure(stream)
  start.carried(energy + @fall(), @course(@below.width))
}

// Follows a stream at the head of a chute, where `inlet` is the motion at the face before.
//
// A face's velocity has already gained from the fall across it. A pond hides that gain, and here
// the stream from above doesn't have it either, so it has to be worked out.
pub fn Leg.follow_into_chute(self, stream: Stream?, inlet: Motion) -> Stream? {
  (start, known_energy) = try @departure(stream)
  entering = @entering_motion(stream, start.flow, inlet)
  speed = start.speed_without_a_pond(entering, @fall(), @course(@section.width))

  var energy = known_energy
  if is_fast(start.flow, speed, @section.width) {
    energy = max(energy, Stream(start.flow, speed, @section.width).energy())
  }

  onward = try start.carried(energy + @fall(), @course(@below.width))
  Stream { ..onward, entry_speed: max(speed, @motion.velocity) }
}

// Returns the stream that leaves the cell above, and its energy, or none if no fast water does.
fn Leg.departure(self, stream: Stream?) -> (Stream, F64)? {
  var energy = 0.0
  start = if is_fast(@motion.flow, @motion.velocity, @section.width) {
    // Water begins to slow before it reaches a pond, so the stream may have more energy than shows.
    if stream is some(known) { energy = known.energy() }
    Stream(@motion.flow, @motion.velocity, @section.width)
  } else if stream is some(hidden) and @above.depth(@volume_above) > hidden.depth {
    // This is a pond. Shallower water would only mean that the stream hasn't come this far yet.
    hidden
  } else if @section.may_be_steep and @motion.flow > 0.0 {
    // Water turns fast at the head of a chute, or would if a pond didn't cover it.
    critical_stream(@motion.flow, @above.width)
  } else {
    return none
  }

  (start, max(energy, start.energy()))
}

// Returns how a flow would enter the cell above, if no pond covered it. Water that isn't fast yet,
// or that a narrowing chokes, is taken to come at a ripple's speed.
fn Leg.entering_motion(self, stream: Stream?, flow: F64, inlet: Motion) -> Motion {
  if stream is some(known) and @section.width == @above.width {
    return Motion { velocity: known.entry_speed else known.speed, flow }
  }

  velocity = critical_stream(flow, @above.width).speed
  Motion { velocity, flow, spread: inlet.spread }.in_line_with(@above.width)
}

// A stretch of channel that a stream runs along. One with no length takes nothing in friction.
pub data Course { width: F64, length: F64 = 0.0, roughness: F64 = 0.0 }

// Returns the head that friction takes from a stream, by Manning's formula, and how fast that grows
// with the logarithm of its speed.
fn Course.friction_loss(self, stream: Stream) -> (F64, F64) {
  radius = @width * stream.depth / (@width + 2.0 * stream.depth)
  loss = @roughness * @roughness * @length * stream.speed * stream.speed / (radius * radius.cbrt())
  (loss, loss * (2.0 + 4.0 / 3.0 * radius / stream.depth))
}

// Returns what the stream becomes at the end of a course, where it has `energy` less what friction
// takes on the way, or none if that can't keep it fast.
//
// This is Newton's method. The energy that fast water needs is convex in its speed, so after the
// first try it closes in from above, and only ends up slow if there's no answer.
pub fn Stream.carried(self, energy: F64, course: Course) -> Stream? {
  width = course.width
  var speed = if is_fast(@flow, @speed, width) { @speed } else { (2.0 * gravity * energy).sqrt() }
  for _ in 0..50 {
    if not is_fast(@flow, speed, width) { return none }

    guess = Stream(@flow, speed, width)
    (loss, loss_growth) = course.friction_loss(guess)
    growth = speed * speed / gravity - guess.depth + loss_growth
    correction = (guess.energy() + loss - energy) / growth
    speed -= correction * speed
    if correction.abs() < 1e-4 { break }
  }

  if is_fast(@flow, speed, width) { Stream(@flow, speed, width) } else { none }
}

// Returns the velocity that `next_motion` settles on at a face, if the water is as deep below it as
// above. The fall then pays for friction, and for speeding up the water that enters.
//
// This is Newton's method, as in `carried`. Water that's near its full speed takes one try.
fn Stream.speed_without_a_pond(self, entering: Motion, fall: F64, course: Course) -> F64 {
  share = (entering.flow + @flow) / (2.0 * @flow)
  var speed = max(@speed, entering.velocity)
  for _ in 0..50 {
    (loss, loss_growth) = course.friction_loss(Stream(@flow, speed, course.width))
    needed = share * speed * (speed - entering.velocity) / gravity + loss
    growth = share * speed * (2.0 * speed - entering.velocity) / gravity + loss_growth
    correction = (needed - fall) / growth
    speed -= correction * speed
    if correction.abs() < 1e-4 { break }
  }

  speed
}
