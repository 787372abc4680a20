// Plays lessons on canals that are steep enough for their water to run fast.
import ../canal { Canal, CellReading }
import ./chute_lessons { ChutePlan, with_sluice }
import ./gate { Regime }
import ./lessons { depth_of, is_about, last_cell, run }
import ./plan { Plan, Reach, Sluice }

// In every lesson here, the chute is reach 1.
fn Canal.foot_of_chute(self) -> CellReading {
  cells = @profile()
  cells[cells.count(cell => cell.reach <= 1) - 1]
}

// Lets some time pass, and returns the mean flow over the chute's banks.
fn Canal.spill_over(edit self, time: Duration) -> F64 {
  before = @profile().sum(cell => if cell.reach == 1 { cell.spilled } else { 0 })
  run(edit self, time)
  after = @profile().sum(cell => if cell.reach == 1 { cell.spilled } else { 0 })
  F64(after - before) / F64(time.micros())
}

// It carries 2.864 m³/s at a depth of 0.463 m, with 0.95 m of energy.
fn concrete(bank_height: F64) -> Reach {
  Reach { length: 500.0, width: 2.0, slope: 0.01, bank_height, roughness: 0.015 }
}

fn behind_sluice(width: F64) -> Reach { Reach { ..concrete(1.5), sluice: Sluice { width } } }

data ChuteLesson { bank_height: F64 = 0.7, below: Reach? = none, tail_weir_height: F64 = 0.0 }

// Returns the canal an hour after its gates are opened. Any sluice below the chute is lifted out.
fn ChuteLesson.start(self, cell_length: F64) -> Canal {
  var reaches: List<Reach> = [behind_sluice(2.0), concrete(@bank_height)]
  if @below is some(reach) { reaches.push(reach) }

  var canal =
    Canal(Plan { reaches, source_depth: 2.0, tail_weir_height: @tail_weir_height, cell_length })
  canal.set_sluice(0, 0.4)
  if @below?.sluice is not none { canal.set_sluice(2, 5.0) }
  run(edit canal, 1h)
  canal
}

fn Canal.expect_to_run_on(edit self) {
  for _ in 0..100 {
    expect @spill_over(1s) == 0.0
    expect is_about(@foot_of_chute().outflow, 2.864)
    expect depth_of(@foot_of_chute()).is_near(0.463, 0.05)
  }
}

test "fast water runs on off the tail, and over a weir that it has the energy for" {
  var canal = ChuteLesson { tail_weir_height: each(0.0, 0.01) }.start(each(10.0, 50.0))
  canal.expect_to_run_on()
}

test "fast water runs on over a drop" {
  below = Reach { ..concrete(1.5), drop: each(0.001, 1.0) }
  var canal = ChuteLesson { below }.start(each(10.0, 50.0))
  canal.expect_to_run_on()
}

test "fast water runs on through a clear gate, ponds at its lip, and runs on when that's lifted" {
  set_time_limit(120s)
  var canal = ChuteLesson { below: behind_sluice(2.0) }.start(each(10.0, 50.0))
  expect canal.sluice(2).regime == :clear
  canal.expect_to_run_on()

  canal.set_sluice(2, 0.2)
  run(edit canal, 1h)
  expect canal.sluice(2).regime == :free
  expect canal.sluice(2).flow.is_near(0.822, 0.001)
  expect depth_of(canal.foot_of_chute()).is_near(0.7, 1e-4)
  expect canal.spill_over(100s).is_near(2.043, 0.001)

  canal.set_sluice(2, 5.0)
  run(edit canal, 1h)
  expect canal.sluice(2).regime == :clear
  canal.expect_to_run_on()
}

test "fast water ponds at a crest that's too high for its energy, or a gate that's too narrow" {
  (lesson, depth) = each(
    (ChuteLesson { bank_height: 2.0, tail_weir_height: 0.3 }, 1.196),
    (ChuteLesson { bank_height: 2.0, below: behind_sluice(1.0) }, 1.423),
  )

  canal = lesson.start(each(10.0, 50.0))
  expect depth_of(canal.foot_of_chute()).is_near(depth, 0.01)
  expect canal.accounts().spilled == 0
}

test "fast water ponds when the tail weir is raised, and runs on when that's lowered again" {
  var canal = ChuteLesson { bank_height: 2.0 }.start(50.0)
  canal.set_tail_weir(0.3)
  run(edit canal, 1h)
  expect depth_of(canal.foot_of_chute()).is_near(1.196, 0.01)

  canal.set_tail_weir(0.01)
  run(edit canal, 1h)
  canal.expect_to_run_on()
}

test "a full pool backs up the chute above it, and the whole flow spills" {
  below = Reach { ..behind_sluice(2.0), length: 100.0, slope: 0.0, bank_height: 3.0 }
  var canal = ChuteLesson { below, tail_weir_height: 5.0 }.start(each(10.0, 50.0))
  expect depth_of(canal.foot_of_chute()).is_near(0.7, 1e-4)

  var spill = 0.0
  for _ in 0..600 {
    spill += canal.spill_over(1s) / 600.0
    gate = canal.sluice(2)
    expect gate.flow * (gate.upstream_level - gate.downstream_level) >= 0.0
  }

  expect is_about(spill, 2.864)
}

test "slow water loses head at a clear gate" {
  set_time_limit(120s)
  mild = Reach { ..behind_sluice(2.0), length: 3000.0, width: 3.0, slope: 0.001, bank_height: 2.5 }
  reaches: List<Reach> = [mild, Reach { ..mild, sluice: Sluice { width: 3.0 } }]
  var canal = Canal(Plan { reaches, source_depth: 2.0 })
  canal.set_sluice(0, 0.4)
  canal.set_sluice(1, 5.0)
  run(edit canal, 9h)

  gate = canal.sluice(1)
  expect gate.flow.is_near(2.864, 0.001)
  expect (gate.upstream_level - gate.sill).is_near(0.782, 0.001)
}

test "water that has slowed since it left a chute loses head at a clear gate" {
  set_time_limit(120s)
  chute = Reach {
    ..behind_sluice(2.0),
    length: 300.0,
    slope: 0.02,
    roughness: 0.014,
    bank_height: 3.0,
  }

  slow = Reach { length: 1500.0, width: 3.0, slope: 0.0005, bank_height: 3.0, roughness: 0.022 }
  reaches: List<Reach> = [chute, slow, Reach { ..slow, drop: 1.5, sluice: Sluice { width: 2.0 } }]
  var canal = Canal(Plan { reaches, source_depth: 2.0 })
  canal.set_sluice(0, 0.2)
  canal.set_sluice(2, 9.0)
  run(edit canal, 6h)

  gate = canal.sluice(2)
  expect gate.flow.is_near(1.481, 0.001)
  expect (gate.upstream_level - gate.sill).is_near(0.578, 0.002)
}

test "a lip that only just clears fast water lets it by" {
  var canal = ChuteLesson { below: behind_sluice(2.0) }.start(each(10.0, 50.0))
  canal.set_sluice(2, 0.47)
  canal.expect_to_run_on()
  expect canal.accounts().spilled == 0
}

// Shuts the sluice below the chute until it has ponded, and then lifts it out for a while.
fn Canal.pond_and_release(edit self) {
  @set_sluice(2, 0.0)
  run(edit self, 2m)
  @set_sluice(2, 5.0)
  run(edit self, 10m)
}

test "a pond drains even if it covers all of a short chute, or its gate is wider than the chute" {
  (length, width) = each((10.0, 2.0), (100.0, 6.0))
  upper = Reach { ..behind_sluice(2.0), length, bank_height: 2.0 }
  lower = Reach { ..behind_sluice(width), length: 20.0 }
  reaches: List<Reach> = [upper, Reach { ..upper, sluice: none }, lower]
  var canal = Canal(Plan { reaches, source_depth: 2.0, cell_length: 4.0 })
  canal.set_sluice(0, 0.4)
  canal.pond_and_release()
  canal.expect_to_run_on()
}

test "a chute's pond drains across a flat apron, which it had flooded too" {
  chute = Reach { ..concrete(0.8), length: 100.0, slope: 0.05 }
  apron = Reach { ..behind_sluice(2.0), length: 20.0, slope: 0.0 }
  reaches: List<Reach> = [Reach { ..chute, sluice: Sluice { width: 2.0 } }, chute, apron]
  var canal = Canal(Plan { reaches, source_depth: 2.0, cell_length: 10.0 })
  canal.set_sluice(0, 0.4)
  canal.pond_and_release()

  expect canal.spill_over(100s) == 0.0
  expect canal.profile().all(cell => cell.reach == 0 or depth_of(cell) < 0.4)
}

test "a slow canal either backs up a chute or lets it all by, and the gate doesn't hunt" {
  set_time_limit(120s)
  (drop, flow) = each((0.0, 1.556), (0.4, 1.976), (0.5, 1.976), (0.6, 2.864), (1.0, 2.864))
  below = Reach { ..behind_sluice(2.0), slope: 0.001, drop }
  var canal = ChuteLesson { below }.start(10.0)
  for _ in 0..60 {
    expect canal.spill_over(10s).is_near(2.864 - flow, 0.002)
    expect canal.sluice(2).flow.is_near(flow, 0.002)
  }
}

test "the tail feels nothing of a fast front until it arrives" {
  // A trickle is slow on this slope, and a full flow is fast.
  reach = Reach { ..behind_sluice(2.0), length: 1000.0, slope: 0.005 }
  var canal = Canal(Plan { reaches: [reach], source_depth: 2.0, cell_length: 20.0 })
  canal.set_sluice(0, 0.001)
  run(edit canal, 2h)
  trickle = canal.profile()[49].outflow

  canal.set_sluice(0, 0.2)
  while canal.profile()[45].outflow < 2.0 * trickle {
    expect is_about(canal.profile()[49].outflow, trickle)
    run(edit canal, 1s)
  }
}

// Its water runs 0.128 m deep, and carries 1.481 m³/s. The sluice is at `opening` after 10 minutes.
fn chute_with_a_sill(sill_height: F64, first: F64, opening: F64, cell_length: F64) -> Canal {
  chute = Reach { length: 200.0, width: 3.0, slope: 0.05, bank_height: 1.8, roughness: 0.014 }
  reaches: List<Reach> = [
    Reach { ..chute, sluice: Sluice { width: 2.0 } },
    Reach { ..chute, sluice: Sluice { width: 3.0, sill_height } },
  ]

  var canal = Canal(Plan { reaches, source_depth: 2.0, cell_length })
  canal.set_sluice(0, 0.2)
  canal.set_sluice(1, first)
  run(edit canal, 10m)
  canal.set_sluice(1, opening)
  run(edit canal, 1h)
  canal
}

// Checks the sluice of that chute, and that the rest of the water goes over the banks above it.
fn Canal.expect_to_pass(edit self, regime: Regime, flow: F64, spill: F64) {
  expect @sluice(1).regime == regime
  expect is_about(@sluice(1).flow, flow)

  before = @accounts().spilled
  run(edit self, 1m)
  expect (F64(@accounts().spilled - before) / 60e6).is_near(spill, 0.01 * spill)
  foot = last_cell(self, 0)
  expect foot.level.is_near(foot.bank, 1e-4) == (spill > 0.0)
}

test "fast water that doesn't fit under a lip is held back, however high the sill is" {
  set_time_limit(120s)
  (sill_height, opening, flow, spill) =
    each((0.2, 0.001, 0.0103, 1.471), (0.2, 0.1, 1.006, 0.475), (0.1, 0.05, 0.524, 0.957))
  var canal = chute_with_a_sill(sill_height, each(1.0, opening), opening, each(2.0, 10.0, 50.0))
  canal.expect_to_pass(:free, flow, spill)

  canal.set_sluice(1, 5.0)
  run(edit canal, 1h)
  canal.expect_to_pass(:clear, 1.481, 0.0)
}

test "fast water that fits between a sill and a lip runs on" {
  set_time_limit(120s)
  var canal = chute_with_a_sill(each(0.1, 0.2), 1.0, 0.3, each(2.0, 10.0, 50.0))
  canal.expect_to_pass(:clear, 1.481, 0.0)
  expect canal.accounts().spilled == 0
}

test "the pond on a short chute drains, even if it reaches the chute's first cell" {
  chute = Reach { length: 50.0, width: 3.0, slope: 0.03, bank_height: 1.8, roughness: 0.014 }
  gate = ChutePlan {
    above: [with_sluice(chute, 2.0)],
    below: with_sluice(Reach { ..chute, slope: 0.02 }, 1.8),
    cell_length: each(10.0, 25.0, 50.0),
  }.expect_to_drain()

  expect is_about(gate.flow, 2.864)
  expect (gate.upstream_level - gate.sill).is_near(0.246, 0.01)
}
