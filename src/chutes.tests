// Plays lessons on canals that are steep enough for their water to run fast.
import ../canal { Canal, CellReading }
import ./plan { Plan, Reach, Sluice }

fn Canal.run(edit self, time: Duration) { @advance(time.micros()) }

// In every lesson here, the chute is reach 1.
fn Canal.foot_of_chute(self) -> CellReading {
  cells = @profile()
  cells[cells.count(cell => cell.reach <= 1) - 1]
}

fn CellReading.depth(self) -> F64 { @level - @bed }

// Lets some time pass, and returns the mean flow over the chute's banks.
fn Canal.spill_over(edit self, time: Duration) -> F64 {
  before = @profile().sum(cell => if cell.reach == 1 { cell.spilled } else { 0 })
  @run(time)
  after = @profile().sum(cell => if cell.reach == 1 { cell.spilled } else { 0 })
  F64(after - before) / F64(time.micros())
}

// It carries 2.864 m³/s at a depth of 0.463 m, with 0.95 m of energy.
fn concrete(bank_height: F64) -> Reach {
  Reach { length: 500.0, width: 2.0, slope: 0.01, bank_height, roughness: 0.015 }
}

fn behind_sluice(width: F64) -> Reach { Reach { ..concrete(1.5), sluice: Sluice { width } } }

data ChuteLesson { bank_height: F64 = 0.7, below: Reach? = none, tail_weir_height: F64 = 0.0 }

// Returns the canal an hour after its gates are opened. Any sluice below the chute is lifted out.
fn ChuteLesson.start(self, cell_length: F64) -> Canal {
  var reaches: List<Reach> = [behind_sluice(2.0), concrete(@bank_height)]
  if @below is some(reach) { reaches.push(reach) }

  var canal =
    Canal(Plan { reaches, source_depth: 2.0, tail_weir_height: @tail_weir_height, cell_length })
  canal.set_sluice(0, 0.4)
  if @below?.sluice is not none { canal.set_sluice(2, 5.0) }
  canal.run(1h)
  canal
}

fn Canal.expect_to_run_on(edit self) {
  for _ in 0..100 {
    expect @spill_over(1s) == 0.0
    expect @foot_of_chute().outflow.is_near(2.864, 0.01 * 2.864)
    expect @foot_of_chute().depth().is_near(0.463, 0.05)
  }
}

test "fast water runs on off the tail, and over a weir that it has the energy for" {
  var canal = ChuteLesson { tail_weir_height: each(0.0, 0.01) }.start(each(10.0, 50.0))
  canal.expect_to_run_on()
}

test "it runs on over a drop" {
  below = Reach { ..concrete(1.5), drop: each(0.001, 1.0) }
  var canal = ChuteLesson { below }.start(each(10.0, 50.0))
  canal.expect_to_run_on()
}

test "it runs on through a clear gate, is held back by its lip, and runs on when that's lifted" {
  set_time_limit(120s)
  var canal = ChuteLesson { below: behind_sluice(2.0) }.start(each(10.0, 50.0))
  expect canal.sluice(2).regime == :clear
  canal.expect_to_run_on()

  canal.set_sluice(2, 0.2)
  canal.run(1h)
  expect canal.sluice(2).regime == :free
  expect canal.sluice(2).flow.is_near(0.822, 0.001)
  expect canal.foot_of_chute().depth().is_near(0.7, 1e-4)
  expect canal.spill_over(100s).is_near(2.043, 0.001)

  canal.set_sluice(2, 5.0)
  canal.run(1h)
  expect canal.sluice(2).regime == :clear
  canal.expect_to_run_on()
}

test "it ponds at a crest that's too high for its energy, or a gate that's too narrow" {
  (lesson, depth) = each(
    (ChuteLesson { bank_height: 2.0, tail_weir_height: 0.3 }, 1.196),
    (ChuteLesson { bank_height: 2.0, below: behind_sluice(1.0) }, 1.423),
  )

  canal = lesson.start(each(10.0, 50.0))
  expect canal.foot_of_chute().depth().is_near(depth, 0.01)
  expect canal.accounts().spilled == 0
}

test "a full pool below backs it up, and it all spills" {
  below = Reach { ..behind_sluice(2.0), length: 100.0, slope: 0.0, bank_height: 3.0 }
  var canal = ChuteLesson { below, tail_weir_height: 5.0 }.start(each(10.0, 50.0))
  expect canal.foot_of_chute().depth().is_near(0.7, 1e-4)

  var spill = 0.0
  for _ in 0..600 {
    spill += canal.spill_over(1s) / 600.0
    gate = canal.sluice(2)
    expect gate.flow * (gate.upstream_level - gate.downstream_level) >= 0.0
  }

  expect spill.is_near(2.864, 0.01 * 2.864)
}

test "slow water still loses head at a clear gate" {
  set_time_limit(120s)
  mild = Reach { ..behind_sluice(2.0), length: 3000.0, width: 3.0, slope: 0.001, bank_height: 2.5 }
  reaches: List<Reach> = [mild, Reach { ..mild, sluice: Sluice { width: 3.0 } }]
  var canal = Canal(Plan { reaches, source_depth: 2.0 })
  canal.set_sluice(0, 0.4)
  canal.set_sluice(1, 5.0)
  canal.run(9h)

  gate = canal.sluice(1)
  expect gate.flow.is_near(2.864, 0.001)
  expect (gate.upstream_level - gate.sill).is_near(0.782, 0.001)
}
