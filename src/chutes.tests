// Plays lessons on canals that are steep enough for their water to run fast.
import random
import ../canal { Canal, CellReading, GateReading }
import ./gate { Gate, Regime }
import ./lessons { depth_of, head_of, is_about, last_cell, run }
import ./plan { Boards, Plan, Reach, Sluice }
import ./textbook { critical_energy, critical_width, energy_at, normal_depth, speed_of_head }

// In every lesson here, the chute is reach 1.
fn Canal.foot_of_chute(self) -> CellReading {
  cells = @profile()
  cells[cells.count(cell => cell.reach <= 1) - 1]
}

// Lets some time pass, and returns the mean flow over the chute's banks.
fn Canal.spill_over(edit self, time: Duration) -> F64 {
  before = @profile().sum(cell => if cell.reach == 1 { cell.spilled } else { 0 })
  run(edit self, time)
  after = @profile().sum(cell => if cell.reach == 1 { cell.spilled } else { 0 })
  F64(after - before) / F64(time.micros())
}

// It carries 2.864 m³/s at a depth of 0.463 m, with 0.95 m of energy.
fn concrete(bank_height: F64) -> Reach {
  Reach { length: 500.0, width: 2.0, slope: 0.01, bank_height, roughness: 0.015 }
}

fn behind_sluice(width: F64) -> Reach { Reach { ..concrete(1.5), sluice: Sluice { width } } }

data ChuteLesson { bank_height: F64 = 0.7, below: Reach? = none, tail_weir_height: F64 = 0.0 }

// Returns the canal an hour after its gates are opened. Any sluice below the chute is lifted out.
fn ChuteLesson.start(self, cell_length: F64) -> Canal {
  var reaches: List<Reach> = [behind_sluice(2.0), concrete(@bank_height)]
  if @below is some(reach) { reaches.push(reach) }

  var canal =
    Canal(Plan { reaches, source_depth: 2.0, tail_weir_height: @tail_weir_height, cell_length })
  canal.set_sluice(0, 0.4)
  if @below?.sluice is not none { canal.set_sluice(2, 5.0) }
  run(edit canal, 1h)
  canal
}

fn Canal.expect_to_run_on(edit self) {
  for _ in 0..100 {
    expect @spill_over(1s) == 0.0
    expect is_about(@foot_of_chute().outflow, 2.864)
    expect depth_of(@foot_of_chute()).is_near(0.463, 0.05)
  }
}

test "fast water runs on off the tail, and over a weir that it has the energy for" {
  var canal = ChuteLesson { tail_weir_height: each(0.0, 0.01) }.start(each(10.0, 50.0))
  canal.expect_to_run_on()
}

test "fast water runs on over a drop" {
  below = Reach { ..concrete(1.5), drop: each(0.001, 1.0) }
  var canal = ChuteLesson { below }.start(each(10.0, 50.0))
  canal.expect_to_run_on()
}

test "fast water runs on through a clear gate, ponds at its lip, and runs on when that's lifted" {
  set_time_limit(120s)
  var canal = ChuteLesson { below: behind_sluice(2.0) }.start(each(10.0, 50.0))
  expect canal.sluice(2).regime == :clear
  canal.expect_to_run_on()

  canal.set_sluice(2, 0.2)
  run(edit canal, 1h)
  expect canal.sluice(2).regime == :free
  expect canal.sluice(2).flow.is_near(0.822, 0.001)
  expect depth_of(canal.foot_of_chute()).is_near(0.7, 1e-4)
  expect canal.spill_over(100s).is_near(2.043, 0.001)

  canal.set_sluice(2, 5.0)
  run(edit canal, 1h)
  expect canal.sluice(2).regime == :clear
  canal.expect_to_run_on()
}

test "fast water ponds at a crest that's too high for its energy, or a gate that's too narrow" {
  (lesson, depth) = each(
    (ChuteLesson { bank_height: 2.0, tail_weir_height: 0.3 }, 1.196),
    (ChuteLesson { bank_height: 2.0, below: behind_sluice(1.0) }, 1.423),
  )

  canal = lesson.start(each(10.0, 50.0))
  expect depth_of(canal.foot_of_chute()).is_near(depth, 0.01)
  expect canal.accounts().spilled == 0
}

test "fast water ponds when the tail weir is raised, and runs on when that's lowered again" {
  var canal = ChuteLesson { bank_height: 2.0 }.start(50.0)
  canal.set_tail_weir(0.3)
  run(edit canal, 1h)
  expect depth_of(canal.foot_of_chute()).is_near(1.196, 0.01)

  canal.set_tail_weir(0.01)
  run(edit canal, 1h)
  canal.expect_to_run_on()
}

test "a full pool backs up the chute above it, and the whole flow spills" {
  below = Reach { ..behind_sluice(2.0), length: 100.0, slope: 0.0, bank_height: 3.0 }
  var canal = ChuteLesson { below, tail_weir_height: 5.0 }.start(each(10.0, 50.0))
  expect depth_of(canal.foot_of_chute()).is_near(0.7, 1e-4)

  var spill = 0.0
  for _ in 0..600 {
    spill += canal.spill_over(1s) / 600.0
    gate = canal.sluice(2)
    expect gate.flow * (gate.upstream_level - gate.downstream_level) >= 0.0
  }

  expect is_about(spill, 2.864)
}

test "slow water loses head at a clear gate" {
  set_time_limit(120s)
  mild = Reach { ..behind_sluice(2.0), length: 3000.0, width: 3.0, slope: 0.001, bank_height: 2.5 }
  reaches: List<Reach> = [mild, Reach { ..mild, sluice: Sluice { width: 3.0 } }]
  var canal = Canal(Plan { reaches, source_depth: 2.0 })
  canal.set_sluice(0, 0.4)
  canal.set_sluice(1, 5.0)
  run(edit canal, 9h)

  gate = canal.sluice(1)
  expect gate.flow.is_near(2.864, 0.001)
  expect (gate.upstream_level - gate.sill).is_near(0.782, 0.001)
}

test "water that has slowed since it left a chute loses head at a clear gate" {
  set_time_limit(120s)
  chute = Reach {
    ..behind_sluice(2.0),
    length: 300.0,
    slope: 0.02,
    roughness: 0.014,
    bank_height: 3.0,
  }

  slow = Reach { length: 1500.0, width: 3.0, slope: 0.0005, bank_height: 3.0, roughness: 0.022 }
  reaches: List<Reach> = [chute, slow, Reach { ..slow, drop: 1.5, sluice: Sluice { width: 2.0 } }]
  var canal = Canal(Plan { reaches, source_depth: 2.0 })
  canal.set_sluice(0, 0.2)
  canal.set_sluice(2, 9.0)
  run(edit canal, 6h)

  gate = canal.sluice(2)
  expect gate.flow.is_near(1.481, 0.001)
  expect (gate.upstream_level - gate.sill).is_near(0.578, 0.002)
}

test "a lip that only just clears fast water lets it by" {
  var canal = ChuteLesson { below: behind_sluice(2.0) }.start(each(10.0, 50.0))
  canal.set_sluice(2, 0.47)
  canal.expect_to_run_on()
  expect canal.accounts().spilled == 0
}

// Shuts the sluice below the chute until it has ponded, and then lifts it out for a while.
fn Canal.pond_and_release(edit self) {
  @set_sluice(2, 0.0)
  run(edit self, 2m)
  @set_sluice(2, 5.0)
  run(edit self, 10m)
}

test "a pond drains even if it covers all of a short chute, or its gate is wider than the chute" {
  (length, width) = each((10.0, 2.0), (100.0, 6.0))
  upper = Reach { ..behind_sluice(2.0), length, bank_height: 2.0 }
  lower = Reach { ..behind_sluice(width), length: 20.0 }
  reaches: List<Reach> = [upper, Reach { ..upper, sluice: none }, lower]
  var canal = Canal(Plan { reaches, source_depth: 2.0, cell_length: 4.0 })
  canal.set_sluice(0, 0.4)
  canal.pond_and_release()
  canal.expect_to_run_on()
}

test "a chute's pond drains across a flat apron, which it had flooded too" {
  chute = Reach { ..concrete(0.8), length: 100.0, slope: 0.05 }
  apron = Reach { ..behind_sluice(2.0), length: 20.0, slope: 0.0 }
  reaches: List<Reach> = [Reach { ..chute, sluice: Sluice { width: 2.0 } }, chute, apron]
  var canal = Canal(Plan { reaches, source_depth: 2.0, cell_length: 10.0 })
  canal.set_sluice(0, 0.4)
  canal.pond_and_release()

  expect canal.spill_over(100s) == 0.0
  expect canal.profile().all(cell => cell.reach == 0 or depth_of(cell) < 0.4)
}

test "a slow canal either backs up a chute or lets it all by, and the gate doesn't hunt" {
  set_time_limit(120s)
  (drop, flow) = each((0.0, 1.556), (0.4, 1.976), (0.5, 1.976), (0.6, 2.864), (1.0, 2.864))
  below = Reach { ..behind_sluice(2.0), slope: 0.001, drop }
  var canal = ChuteLesson { below }.start(10.0)
  for _ in 0..60 {
    expect canal.spill_over(10s).is_near(2.864 - flow, 0.002)
    expect canal.sluice(2).flow.is_near(flow, 0.002)
  }
}

test "the tail feels nothing of a fast front until it arrives" {
  // A trickle is slow on this slope, and a full flow is fast.
  reach = Reach { ..behind_sluice(2.0), length: 1000.0, slope: 0.005 }
  var canal = Canal(Plan { reaches: [reach], source_depth: 2.0, cell_length: 20.0 })
  canal.set_sluice(0, 0.001)
  run(edit canal, 2h)
  trickle = canal.profile()[49].outflow

  canal.set_sluice(0, 0.2)
  while canal.profile()[45].outflow < 2.0 * trickle {
    expect is_about(canal.profile()[49].outflow, trickle)
    run(edit canal, 1s)
  }
}

// A steep channel and its steady flow, by the textbook's formulas.
data Chute { reach: Reach, opening: F64, flow: F64, depth: F64, energy: F64, cell_length: F64 }

fn draw_chute(edit rng: random.Rng) -> Chute {
  (width, slope) = (1.5 + 2.0 * rng.float(), 0.008 + 0.07 * rng.float().powi(2))
  opening = 0.1 + 0.3 * rng.float()
  flow = Gate { width, sill: 0.0, opening }.flow(2.0, 0.0)
  reach = Reach { length: 150.0, width, slope, bank_height: 4.0, roughness: 0.015 }
  depth = normal_depth(reach, flow)
  energy = energy_at(flow, width, depth)
  Chute { reach, opening, flow, depth, energy, cell_length: 15.0 + 35.0 * rng.float() }
}

// Returns the energy that it takes to carry the flow through some width.
fn Chute.energy_needed(self, width: F64) -> F64 { critical_energy(@flow, width) }

// Returns the settled canal. Any sluice below the chute has been shut for a while, and lifted out.
fn Chute.settle(self, below: Reach?, tail_weir_height: F64) -> Canal {
  var reaches: List<Reach> = [Reach { ..@reach, sluice: Sluice { width: @reach.width } }, @reach]
  if below is some(reach) { reaches.push(reach) }

  var canal =
    Canal(Plan { reaches, source_depth: 2.0, tail_weir_height, cell_length: @cell_length })
  canal.set_sluice(0, @opening)
  run(edit canal, 5m)
  if below?.sluice is not none { canal.set_sluice(2, 5.0) }

  // With only 2% of its energy to spare, a pond can take most of an hour to drain.
  run(edit canal, 90m)
  canal
}

// A floor that's some height over the chute's bed, at the tail, at a step or in a sluice.
fn Chute.settle_at_sill(self, edit rng: random.Rng, width: F64, height: F64) -> Canal {
  if width != @reach.width {
    return @settle(Reach { ..@reach, sluice: Sluice { width, sill_height: height } }, 0.0)
  }

  if rng.below(2) == 0 { return @settle(none, height) }
  cell_fall = @reach.slope * 150.0 / (150.0 / @cell_length).ceil()
  @settle(Reach { ..@reach, drop: -cell_fall - height }, 0.0)
}

fn Chute.draw_width(self, edit rng: random.Rng, narrowest: F64, widest: F64) -> F64 {
  if rng.below(2) == 0 { @reach.width } else { narrowest + (widest - narrowest) * rng.float() }
}

test "any fast water runs on through any width and over any sill that it has the energy for" (
  seed: u32,
) {
  var rng = random.new(seed)
  chute = draw_chute(edit rng)

  // It's left 2% of its energy to spare, or half of the little that it has if it's barely fast.
  usable = max(0.98 * chute.energy, (chute.energy + chute.energy_needed(chute.reach.width)) / 2.0)
  narrowest = critical_width(chute.flow, usable)
  width = chute.draw_width(edit rng, narrowest, 1.5 * chute.reach.width)
  height = (usable - chute.energy_needed(width)) * rng.float()
  canal = chute.settle_at_sill(edit rng, width, height)

  // It can't run uphill, so its last cell has to stand as high as the sill and the water below.
  foot = canal.foot_of_chute()
  below = canal.profile().first_where(cell => cell.reach == 2)?.level else foot.bed
  expect is_about(foot.outflow, chute.flow)
  expect depth_of(foot).is_near(max(chute.depth, max(height, below - foot.bed)), 0.02)
}

test "fast water that lacks the energy ponds until the gate law lets it all by" (seed: u32) {
  var rng = random.new(seed)
  chute = draw_chute(edit rng)
  width = chute.draw_width(edit rng, 0.4 * chute.reach.width, chute.reach.width)
  height = max(0.0, 1.02 * chute.energy - chute.energy_needed(width)) + 0.2 * rng.float()
  foot = chute.settle_at_sill(edit rng, width, height).foot_of_chute()

  by_law = Gate { width, sill: foot.bed + height, opening: 5.0 }.flow(foot.level, foot.bed)
  expect is_about(foot.outflow, chute.flow)
  expect is_about(by_law, chute.flow)
}

// A sluice at the foot of a chute, whose water has the energy to cross it, at some depth.
data Throat { chute: Chute, sluice: Sluice, depth: F64 }

fn draw_throat(edit rng: random.Rng) -> Throat {
  var chute = draw_chute(edit rng)
  while 0.9 * chute.energy < chute.energy_needed(chute.reach.width) { chute = draw_chute(edit rng) }

  usable = 0.9 * chute.energy
  narrowest = critical_width(chute.flow, usable)
  width = chute.draw_width(edit rng, narrowest, 1.5 * chute.reach.width)
  sill_height = (usable - chute.energy_needed(width)) * rng.float()

  var depth = 0.0
  for _ in 0..100 {
    depth = chute.flow / (width * speed_of_head(chute.energy - sill_height - depth))
  }

  Throat { chute, sluice: Sluice { width, sill_height }, depth }
}

// Returns the canal once the water has come, with the sluice at some opening all along.
fn Throat.start(self, opening: F64) -> Canal {
  chute = @chute.reach
  reaches: List<Reach> = [
    Reach { ..chute, sluice: Sluice { width: chute.width } },
    chute,
    Reach { ..chute, drop: 2.0, sluice: @sluice },
  ]

  var canal = Canal(Plan { reaches, source_depth: 2.0, cell_length: @chute.cell_length })
  canal.set_sluice(0, @chute.opening)
  canal.set_sluice(2, opening)
  run(edit canal, 10m)
  canal
}

// Watches the sluice at a new opening. Any flow beyond the gate law's has to fit under its lip,
// with the energy that the water has. A little more arrives just after a pond is let go, and its
// energy grows at most in proportion.
fn Throat.watch(self, edit canal: Canal, opening: F64, seconds: Int) {
  canal.set_sluice(2, opening)
  for _ in 0..seconds {
    run(edit canal, 1s)

    surge = max(1.0, canal.foot_of_chute().inflow / @chute.flow)
    head = @chute.energy * surge - @sluice.sill_height
    depth = min(opening, 2.0 / 3.0 * head)
    most = @sluice.width * depth * speed_of_head(head - depth)
    expect canal.sluice(2).flow <= 1.01 * max(most, @flow_by_law(canal.sluice(2)))
  }
}

fn Throat.flow_by_law(self, reading: GateReading) -> F64 {
  gate = Gate { width: @sluice.width, sill: reading.sill, opening: reading.opening }
  gate.flow(reading.upstream_level, reading.downstream_level)
}

test "no sluice passes more fast water than fits under its lip, and the rest ponds" (seed: u32) {
  var rng = random.new(seed)
  throat = draw_throat(edit rng)
  opening = throat.depth * (0.98 - 0.979 * rng.float().powi(2))
  var canal = throat.start(each(5.0, opening))
  throat.watch(edit canal, opening, 600)

  gate = canal.sluice(2)
  expect gate.regime == :free
  expect gate.flow.is_near(throat.flow_by_law(gate), 0.01 * gate.flow)
}

test "any fast water that fits under a lip runs on, and its pond leaves no faster than fits" (
  seed: u32,
) {
  var rng = random.new(seed)
  throat = draw_throat(edit rng)

  // With a wide sluice, it's the water beside the gate that has to clear the lip.
  least = max(throat.depth, throat.chute.depth - throat.sluice.sill_height)
  opening = least * (1.05 + rng.float().powi(2))
  var canal = throat.start(each(5.0, opening))
  throat.watch(edit canal, opening, 300)
  expect canal.sluice(2).regime == :clear
  expect is_about(canal.sluice(2).flow, throat.chute.flow)

  throat.watch(edit canal, 0.0, 1 + rng.below(3))
  throat.watch(edit canal, opening, 60)
}

// The reach below is flat and smooth, so that no fall or friction hides a gain.
fn expect_to_leave_with_no_more_head(seed: u32, boards: Boards? = none) {
  var rng = random.new(seed)
  chute = draw_chute(edit rng)
  width = chute.reach.width * (0.6 + rng.float())
  sluice = Sluice {
    width: width * (0.6 + 2.0 * rng.float()),
    sill_height: 0.2 * rng.float(),
    boards,
  }

  basin = Reach {
    ..chute.reach,
    length: 60.0,
    width,
    slope: 0.0,
    roughness: 0.008,
    drop: 0.2 - (0.4 + chute.reach.slope * chute.cell_length) * rng.float(),
    sluice: if rng.below(2) == 0 or boards is not none { sluice } else { none },
  }

  canal = chute.settle(basin, 0.5 * rng.float().powi(2))
  foot = canal.foot_of_chute()
  head_above = max(foot.bed + chute.energy, head_of(foot, chute.reach.width))

  // The water is still speeding up in the first cell below a wide sluice.
  for cell in canal.profile().filter(cell => cell.reach == 2)[1..] {
    expect head_of(cell, width) <= head_above + 0.001
  }
}

test "water comes out of a chute with no more head than it had, whatever is at its foot" (
  seed: u32,
) {
  expect_to_leave_with_no_more_head(seed)
}

test "water that comes out of a chute gains no head at a check with boards" (
  seed: u32,
  width: u8,
  height: u8,
) {
  expect_to_leave_with_no_more_head(seed, Boards {
    width: 0.1 + F64(width) / 10.0,
    height: F64(height) / 500.0,
  })
}

test "fast water pays for a high step up, even with long cells" {
  expect_to_leave_with_no_more_head(1_140_738_047)
}

// Its water runs 0.128 m deep, and carries 1.481 m³/s. The sluice is at `opening` after 10 minutes.
fn chute_with_a_sill(sill_height: F64, first: F64, opening: F64, cell_length: F64) -> Canal {
  chute = Reach { length: 200.0, width: 3.0, slope: 0.05, bank_height: 1.8, roughness: 0.014 }
  reaches: List<Reach> = [
    Reach { ..chute, sluice: Sluice { width: 2.0 } },
    Reach { ..chute, sluice: Sluice { width: 3.0, sill_height } },
  ]

  var canal = Canal(Plan { reaches, source_depth: 2.0, cell_length })
  canal.set_sluice(0, 0.2)
  canal.set_sluice(1, first)
  run(edit canal, 10m)
  canal.set_sluice(1, opening)
  run(edit canal, 1h)
  canal
}

// Checks the sluice of that chute, and that the rest of the water goes over the banks above it.
fn Canal.expect_to_pass(edit self, regime: Regime, flow: F64, spill: F64) {
  expect @sluice(1).regime == regime
  expect is_about(@sluice(1).flow, flow)

  before = @accounts().spilled
  run(edit self, 1m)
  expect (F64(@accounts().spilled - before) / 60e6).is_near(spill, 0.01 * spill)
  foot = last_cell(self, 0)
  expect foot.level.is_near(foot.bank, 1e-4) == (spill > 0.0)
}

test "fast water that doesn't fit under a lip is held back, however high the sill is" {
  set_time_limit(120s)
  (sill_height, opening, flow, spill) =
    each((0.2, 0.001, 0.0103, 1.471), (0.2, 0.1, 1.006, 0.475), (0.1, 0.05, 0.524, 0.957))
  var canal = chute_with_a_sill(sill_height, each(1.0, opening), opening, each(2.0, 10.0, 50.0))
  canal.expect_to_pass(:free, flow, spill)

  canal.set_sluice(1, 5.0)
  run(edit canal, 1h)
  canal.expect_to_pass(:clear, 1.481, 0.0)
}

test "fast water that fits between a sill and a lip runs on" {
  set_time_limit(120s)
  var canal = chute_with_a_sill(each(0.1, 0.2), 1.0, 0.3, each(2.0, 10.0, 50.0))
  canal.expect_to_pass(:clear, 1.481, 0.0)
  expect canal.accounts().spilled == 0
}

// Plays an hour with the last reach's sluice lifted out, and then shuts it for a minute. An hour
// after it's lifted again, the water has to be as it was. Returns that sluice's first reading.
fn expect_to_drain(reaches: List<Reach>, opening: F64, cell_length: F64) -> GateReading {
  last = reaches.size - 1
  var canal = Canal(Plan { reaches, source_depth: 2.0, cell_length })
  canal.set_sluice(0, opening)
  canal.set_sluice(last, 5.0)
  run(edit canal, 1h)
  before = canal.sluice(last)

  canal.set_sluice(last, 0.0)
  run(edit canal, 1m)
  canal.set_sluice(last, 5.0)
  run(edit canal, 1h)

  after = canal.sluice(last)
  expect after.regime == :clear and after.flow.is_near(before.flow, 0.01 * before.flow)
  expect after.upstream_level.is_near(before.upstream_level, 0.01)
  before
}

test "the pond on a short chute drains, even if it reaches the chute's first cell" {
  chute = Reach { length: 50.0, width: 3.0, slope: 0.03, bank_height: 1.8, roughness: 0.014 }
  reaches: List<Reach> = [
    Reach { ..chute, sluice: Sluice { width: 2.0 } },
    Reach { ..chute, slope: 0.02, sluice: Sluice { width: 1.8 } },
  ]

  gate = expect_to_drain(reaches, 0.4, each(10.0, 25.0, 50.0))
  expect is_about(gate.flow, 2.864)
  expect (gate.upstream_level - gate.sill).is_near(0.246, 0.01)
}

// Returns a chute of a few cells, and whatever feeds it: a headgate, or a canal with or without a
// drop, which may be wider or narrower, and mild or nearly as steep.
fn draw_short_chute(edit rng: random.Rng) -> List<Reach> {
  chute = Reach {
    length: 30.0 + 70.0 * rng.float(),
    width: 1.5 + 2.5 * rng.float(),
    slope: 0.015 + 0.08 * rng.float(),
    bank_height: 3.0,
    roughness: 0.012 + 0.006 * rng.float(),
  }

  sluice = Sluice { width: chute.width * (0.5 + rng.float()) }
  canal = Reach { ..chute, length: 100.0, slope: 0.001, sluice }
  match rng.below(5) {
    0 => [Reach { ..chute, sluice }]
    1 => [canal, chute]
    2 => [canal, Reach { ..chute, drop: rng.float() }]
    3 => [Reach { ..canal, width: chute.width * (0.7 + rng.float()) }, chute]
    else => [Reach { ..canal, slope: 0.8 * chute.slope * rng.float() }, chute]
  }
}

test "on any short chute, water that ran on through a gate does so again after it has ponded" (
  seed: u32,
) {
  var rng = random.new(seed)
  reaches = draw_short_chute(edit rng)
  (opening, cell_length) = (0.1 + 0.3 * rng.float(), 15.0 + 85.0 * rng.float().powi(2))
  var free = Canal(Plan { reaches, source_depth: 2.0, cell_length })
  free.set_sluice(0, opening)
  run(edit free, 20m)

  // The gate leaves it the energy for 6% more flow than it has when nothing is in its way.
  (chute, foot) = (reaches[reaches.size - 1], free.profile().last() else never)
  energy = head_of(foot, chute.width) - foot.bed
  width = critical_width(1.06 * foot.outflow, energy)
  below = Reach { ..chute, drop: 2.0, sluice: Sluice { width } }

  gate = expect_to_drain(reaches + [below], opening, cell_length)
  expect gate.upstream_level.is_near(foot.level, 0.01)
}
