// Judges how a gate is flowing, and how much it passes, from the water levels on its two sides.
// Lengths are in meters, and flows in cubic meters a second.
part gate_limits

import ./units { Micros, Passed, max_flow }

pub const gravity = 9.81

// The jet under a sharp lip narrows to this share of the opening.
const contraction = 0.61

// How a gate meets the water.
pub type Regime =
  // It's shut, and passes nothing.
  | closed
  // Its lip is above the water on both sides, so raising it further does nothing. The sill acts as
  // a weir, which high water below can still hold back, and which fast water may run on over.
  | clear
  // The jet shoots out from under the lip, and the level below has no effect on the flow.
  | free
  // The water below covers the jet, so the higher it stands, the less gets through.
  | drowned

// How boards meet the water.
pub type BoardsState =
  // Neither level is over their top, and they pass nothing.
  | dry
  // The water falls over them, and the lower level has no effect on the flow.
  | free
  // The lower level is over their top by more than about 0.717 of the higher one's depth there, and
  // holds the flow back.
  | drowned

// A vertical sluice gate. `sill` is a level, and `opening` is the gap between the sill and the lip.
pub data Gate { width: F64, sill: F64, opening: F64 = 0.0 }

// A fixed weir is a gate whose lip is never in the water.
pub fn weir(width: F64, crest: F64) -> Gate { Gate { width, sill: crest, opening: F64.infinity() } }

pub fn Gate.regime(self, upstream: F64, downstream: F64) -> Regime {
  claim (result is :closed) == (@opening <= 0.0)
  claim if upstream.is_finite() and downstream.is_finite() and @opening > 0.0 {
    (result is :clear) == (upstream - @sill <= @opening and downstream - @sill <= @opening)
  }

  (head, tail) = @depths(upstream, downstream)
  if @opening <= 0.0 { return :closed }
  if head <= @opening { return :clear }
  if tail > drowning_depth(head, @jet_depth(head)) { :drowned } else { :free }
}

// Judges a weir, whose regime as a gate is always clear.
pub fn Gate.state_as_boards(self, upstream: F64, downstream: F64) -> BoardsState {
  claim (result is :dry) == not (upstream > @sill or downstream > @sill)
  claim if result is :drowned { upstream > @sill and downstream > @sill }

  if not (upstream > @sill or downstream > @sill) { return :dry }
  if not (upstream > @sill and downstream > @sill) { return :free }

  (head, tail) = @depths(upstream, downstream)
  if tail > drowning_depth(head, @jet_depth(head)) { :drowned } else { :free }
}

// Returns the flow through the gate, which is negative if it runs upstream.
pub fn Gate.flow(self, upstream: F64, downstream: F64) -> F64 {
  // A closed gate passes nothing, and no gate passes water uphill.
  claim if @opening <= 0.0 { result == 0.0 }
  claim if result > 0.0 { upstream > downstream }
  claim if result < 0.0 { upstream < downstream }
  claim if result > 0.0 { upstream > @sill }

  (head, tail) = @depths(upstream, downstream)
  if @opening <= 0.0 or head <= 0.0 { return 0.0 }

  jet = @jet_depth(head)
  speed = (2.0 * gravity * driving_head(head, tail, jet)).sqrt()
  rate = (@width * jet * speed).abs()
  if upstream > downstream { rate } else if upstream < downstream { -rate } else { 0.0 }
}

// Returns the whole milliliters that pass from one side to the other in a step, if the levels hold.
// It's 0 if the water runs the other way.
pub fn Gate.volume(self, from_level: F64, to_level: F64, micros: Micros) -> Passed {
  claim if @opening <= 0.0 { result == 0 }
  claim if result > 0 { @runs_downhill(from_level, to_level) }
  claim result <= max_flow * micros

  // The law can underflow to NaN at heights near 1e-300 m, which is no flow.
  flow = @flow(from_level, to_level)
  if not flow > 0.0 { return 0 }
  (flow * F64(micros)).to_int_clamped(0, max_flow * micros)
}

// Whether water can cross from one level to another, which takes a fall and a depth over the sill.
pub spec fn Gate.runs_downhill(self, from_level: F64, to_level: F64) -> Bool {
  from_level > to_level and from_level > @sill
}

// The same, for a flow that's negative if it goes upstream.
pub spec fn Gate.allows(self, flow: F64, above: F64, below: F64) -> Bool {
  (if flow > 0.0 { @runs_downhill(above, below) })
    and (if flow < 0.0 { @runs_downhill(below, above) })
}

// Returns the depths over the sill on the higher side and on the lower.
fn Gate.depths(self, upstream: F64, downstream: F64) -> (F64, F64) {
  (above, below) = (upstream - @sill, downstream - @sill)
  if upstream > downstream { (above, below) } else { (below, above) }
}

// Once the lip leaves the water, this gives a broad-crested weir's flow to within 1%, so the flow
// doesn't jump there.
fn Gate.jet_depth(self, head: F64) -> F64 {
  contraction * if head <= @opening { head } else { @opening }
}

// Returns the depth that a hydraulic jump from the free jet would rise to. Any deeper water below
// pushes the jump back onto the gate.
fn drowning_depth(head: F64, jet: F64) -> F64 {
  ((jet * (16.0 * head - 15.0 * jet)).sqrt() - jet) / 2.0
}

// Returns how far the water falls from above the gate to the surface over the jet.
//
// For a drowned gate, Henry's equations keep energy as far as the jet and momentum after it. Their
// exact solution jumps as the gate drowns, which would make a gate chatter. So this takes one step
// toward it, from a guess at the depth over the jet that's exact at the moment of drowning.
fn driving_head(head: F64, tail: F64, jet: F64) -> F64 {
  limit = drowning_depth(head, jet)
  if not tail > limit { return head - jet }

  // The guess falls back to the bare jet as the lip nears the surface. Without that, the last few
  // centimeters of opening could reduce the flow.
  lift = jet / (contraction * head)
  submergence = (tail - limit) / (head - limit)
  guess = jet + (head - jet) * submergence * (1.0 - lift * lift)
  recovered_share = 4.0 * jet * (1.0 - jet / tail) / (tail + guess)
  (head - tail) / (1.0 - recovered_share)
}

// Backing up the canal has no effect on a gate for as long as it's free.
pub proof fn free_flow_ignores_the_level_below(gate: Gate, above: F64, below: F64, other: F64) {
  require above > below, above > other
  require gate.regime(above, below) is :free, gate.regime(above, other) is :free

  claim identical(gate.flow(above, below), gate.flow(above, other))
}

// Raising a gate that's clear of the water has no effect.
pub proof fn clear_flow_ignores_the_opening(gate: Gate, wider: F64, above: F64, below: F64) {
  require gate.regime(above, below) is :clear, wider >= gate.opening

  claim identical(gate.flow(above, below), Gate { ..gate, opening: wider }.flow(above, below))
}
