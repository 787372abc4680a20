// Plays lessons on random chutes, and holds their fast water to what the textbook says it can do.
import random
import ../canal { GateReading }
import ./chute_lessons { ChuteLesson, ChutePlan, lifted, with_sluice }
import ./gate { Gate }
import ./lessons { depth_of, head_of, is_about, run }
import ./plan { Boards, Reach, Sluice }
import ./textbook { critical_energy, critical_width, energy_at, normal_depth, speed_of_head }

// A steep channel and its steady flow, by the textbook's formulas.
data Chute { reach: Reach, opening: F64, flow: F64, depth: F64, energy: F64, cell_length: F64 }

fn draw_chute(edit rng: random.Rng) -> Chute {
  (width, slope) = (1.5 + 2.0 * rng.float(), 0.008 + 0.07 * rng.float().powi(2))
  opening = 0.1 + 0.3 * rng.float()
  flow = Gate { width, sill: 0.0, opening }.flow(2.0, 0.0)
  reach = Reach { length: 150.0, width, slope, bank_height: 4.0, roughness: 0.015 }
  depth = normal_depth(reach, flow)
  energy = energy_at(flow, width, depth)
  Chute { reach, opening, flow, depth, energy, cell_length: 15.0 + 35.0 * rng.float() }
}

// Returns the energy that it takes to carry the flow through some width.
fn Chute.energy_needed(self, width: F64) -> F64 { critical_energy(@flow, width) }

// The first reach gives the water room to reach its steady depth.
fn Chute.plan(self, below: Reach?, tail_weir_height: F64 = 0.0) -> ChutePlan {
  ChutePlan {
    above: [with_sluice(@reach, @reach.width), @reach],
    below,
    headgate_opening: @opening,
    tail_weir_height,
    cell_length: @cell_length,
  }
}

// Returns the settled lesson. Any sluice at the foot has been shut for a while, and lifted out.
fn Chute.settle(self, below: Reach?, tail_weir_height: F64) -> ChuteLesson {
  var lesson = @plan(below, tail_weir_height).play(5m, opening: 0.0)
  if below?.sluice is not none { lesson.set_sluice(lifted) }

  // With only 2% of its energy to spare, a pond can take most of an hour to drain.
  run(edit lesson.canal, 90m)
  lesson
}

// A floor that's some height over the chute's bed, at the tail, at a step or in a sluice.
fn Chute.settle_at_sill(self, edit rng: random.Rng, width: F64, height: F64) -> ChuteLesson {
  if width != @reach.width {
    return @settle(Reach { ..@reach, sluice: Sluice { width, sill_height: height } }, 0.0)
  }

  if rng.below(2) == 0 { return @settle(none, height) }
  cell_fall = @reach.slope * 150.0 / (150.0 / @cell_length).ceil()
  @settle(Reach { ..@reach, drop: -cell_fall - height }, 0.0)
}

fn Chute.draw_width(self, edit rng: random.Rng, narrowest: F64, widest: F64) -> F64 {
  if rng.below(2) == 0 { @reach.width } else { narrowest + (widest - narrowest) * rng.float() }
}

test "any fast water runs on through any width and over any sill that it has the energy for" (
  seed: u32,
) {
  var rng = random.new(seed)
  chute = draw_chute(edit rng)

  // It's left 2% of its energy to spare, or half of the little that it has if it's barely fast.
  usable = max(0.98 * chute.energy, (chute.energy + chute.energy_needed(chute.reach.width)) / 2.0)
  narrowest = critical_width(chute.flow, usable)
  width = chute.draw_width(edit rng, narrowest, 1.5 * chute.reach.width)
  height = (usable - chute.energy_needed(width)) * rng.float()
  lesson = chute.settle_at_sill(edit rng, width, height)

  // It can't run uphill, so its last cell has to stand as high as the sill and the water below.
  foot = lesson.foot()
  below = lesson.cells_below().first()?.level else foot.bed
  expect is_about(foot.outflow, chute.flow)
  expect depth_of(foot).is_near(max(chute.depth, max(height, below - foot.bed)), 0.02)
}

test "fast water that lacks the energy ponds until the gate law lets it all by" (seed: u32) {
  var rng = random.new(seed)
  chute = draw_chute(edit rng)
  width = chute.draw_width(edit rng, 0.4 * chute.reach.width, chute.reach.width)
  height = max(0.0, 1.02 * chute.energy - chute.energy_needed(width)) + 0.2 * rng.float()
  foot = chute.settle_at_sill(edit rng, width, height).foot()

  by_law = Gate { width, sill: foot.bed + height, opening: 5.0 }.flow(foot.level, foot.bed)
  expect is_about(foot.outflow, chute.flow)
  expect is_about(by_law, chute.flow)
}

// A sluice at the foot of a chute, whose water has the energy to cross it, at some depth.
data Throat { chute: Chute, sluice: Sluice, depth: F64 }

fn draw_throat(edit rng: random.Rng) -> Throat {
  var chute = draw_chute(edit rng)
  while 0.9 * chute.energy < chute.energy_needed(chute.reach.width) { chute = draw_chute(edit rng) }

  usable = 0.9 * chute.energy
  narrowest = critical_width(chute.flow, usable)
  width = chute.draw_width(edit rng, narrowest, 1.5 * chute.reach.width)
  sill_height = (usable - chute.energy_needed(width)) * rng.float()

  var depth = 0.0
  for _ in 0..100 {
    depth = chute.flow / (width * speed_of_head(chute.energy - sill_height - depth))
  }

  Throat { chute, sluice: Sluice { width, sill_height }, depth }
}

// Returns the lesson once the water has come, with the sluice at some opening all along.
fn Throat.start(self, opening: F64) -> ChuteLesson {
  @chute.plan(Reach { ..@chute.reach, drop: 2.0, sluice: @sluice }).play(10m, opening)
}

// Watches the sluice at a new opening. Any flow beyond the gate law's has to fit under its lip,
// with the energy that the water has. A little more arrives just after a pond is let go, and its
// energy grows at most in proportion.
fn Throat.watch(self, edit lesson: ChuteLesson, opening: F64, seconds: Int) {
  lesson.set_sluice(opening)
  for _ in 0..seconds {
    run(edit lesson.canal, 1s)

    surge = max(1.0, lesson.foot().inflow / @chute.flow)
    head = @chute.energy * surge - @sluice.sill_height
    depth = min(opening, 2.0 / 3.0 * head)
    most = @sluice.width * depth * speed_of_head(head - depth)
    expect lesson.sluice().flow <= 1.01 * max(most, @flow_by_law(lesson.sluice()))
  }
}

fn Throat.flow_by_law(self, reading: GateReading) -> F64 {
  gate = Gate { width: @sluice.width, sill: reading.sill, opening: reading.opening }
  gate.flow(reading.upstream_level, reading.downstream_level)
}

test "no sluice passes more fast water than fits under its lip, and the rest ponds" (seed: u32) {
  var rng = random.new(seed)
  throat = draw_throat(edit rng)
  opening = throat.depth * (0.98 - 0.979 * rng.float().powi(2))
  var lesson = throat.start(each(lifted, opening))
  throat.watch(edit lesson, opening, 600)

  gate = lesson.sluice()
  expect gate.regime == :free
  expect gate.flow.is_near(throat.flow_by_law(gate), 0.01 * gate.flow)
}

test "any fast water that fits under a lip runs on, and its pond leaves no faster than fits" (
  seed: u32,
) {
  var rng = random.new(seed)
  throat = draw_throat(edit rng)

  // With a wide sluice, it's the water beside the gate that has to clear the lip.
  least = max(throat.depth, throat.chute.depth - throat.sluice.sill_height)
  opening = least * (1.05 + rng.float().powi(2))
  var lesson = throat.start(each(lifted, opening))
  throat.watch(edit lesson, opening, 300)
  expect lesson.sluice().regime == :clear
  expect is_about(lesson.sluice().flow, throat.chute.flow)

  throat.watch(edit lesson, 0.0, 1 + rng.below(3))
  throat.watch(edit lesson, opening, 60)
}

// The reach below is flat and smooth, so that no fall or friction hides a gain.
fn expect_to_leave_with_no_more_head(seed: u32, boards: Boards? = none) {
  var rng = random.new(seed)
  chute = draw_chute(edit rng)
  width = chute.reach.width * (0.6 + rng.float())
  sluice = Sluice {
    width: width * (0.6 + 2.0 * rng.float()),
    sill_height: 0.2 * rng.float(),
    boards,
  }

  basin = Reach {
    ..chute.reach,
    length: 60.0,
    width,
    slope: 0.0,
    roughness: 0.008,
    drop: 0.2 - (0.4 + chute.reach.slope * chute.cell_length) * rng.float(),
    sluice: if rng.below(2) == 0 or boards is not none { sluice } else { none },
  }

  lesson = chute.settle(basin, 0.5 * rng.float().powi(2))
  foot = lesson.foot()
  head_above = max(foot.bed + chute.energy, head_of(foot, chute.reach.width))

  // The water is still speeding up in the first cell below a wide sluice.
  for cell in lesson.cells_below()[1..] { expect head_of(cell, width) <= head_above + 0.001 }
}

test "water comes out of a chute with no more head than it had, whatever is at its foot" (
  seed: u32,
) {
  expect_to_leave_with_no_more_head(seed)
}

test "water that comes out of a chute gains no head at a check with boards" (
  seed: u32,
  width: u8,
  height: u8,
) {
  expect_to_leave_with_no_more_head(seed, Boards {
    width: 0.1 + F64(width) / 10.0,
    height: F64(height) / 500.0,
  })
}

test "fast water pays for a high step up, even with long cells" {
  expect_to_leave_with_no_more_head(1_140_738_047)
}

// Returns a chute of a few cells, and whatever feeds it: a headgate, or a canal with or without a
// drop, which may be wider or narrower, and mild or nearly as steep.
fn draw_short_chute(edit rng: random.Rng) -> List<Reach> {
  chute = Reach {
    length: 30.0 + 70.0 * rng.float(),
    width: 1.5 + 2.5 * rng.float(),
    slope: 0.015 + 0.08 * rng.float(),
    bank_height: 3.0,
    roughness: 0.012 + 0.006 * rng.float(),
  }

  sluice = Sluice { width: chute.width * (0.5 + rng.float()) }
  canal = Reach { ..chute, length: 100.0, slope: 0.001, sluice }
  match rng.below(5) {
    0 => [Reach { ..chute, sluice }]
    1 => [canal, chute]
    2 => [canal, Reach { ..chute, drop: rng.float() }]
    3 => [Reach { ..canal, width: chute.width * (0.7 + rng.float()) }, chute]
    else => [Reach { ..canal, slope: 0.8 * chute.slope * rng.float() }, chute]
  }
}

test "on any short chute, water that ran on through a gate does so again after it has ponded" (
  seed: u32,
) {
  var rng = random.new(seed)
  reaches = draw_short_chute(edit rng)
  (headgate_opening, cell_length) = (0.1 + 0.3 * rng.float(), 15.0 + 85.0 * rng.float().powi(2))
  plan = ChutePlan { above: reaches, headgate_opening, cell_length }

  // The gate leaves it the energy for 6% more flow than it has when nothing is in its way.
  (chute, foot) = (reaches[reaches.size - 1], plan.play(20m).foot())
  energy = head_of(foot, chute.width) - foot.bed
  width = critical_width(1.06 * foot.outflow, energy)
  below = Reach { ..chute, drop: 2.0, sluice: Sluice { width } }

  gate = ChutePlan { ..plan, below }.expect_to_drain()
  expect gate.upstream_level.is_near(foot.level, 0.01)
}
