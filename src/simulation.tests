import ./plan { Reach, Sluice }
import ./samples { channel, gated, two_farms }
import ./textbook { critical_energy, friction_slope, head_of_speed, ripple_speed }

fn Simulation.run(edit self, seconds: Int) {
  for _ in 0..seconds { @run_second() }
}

fn Simulation.depth(self, cell: Size) -> F64 { @level(cell) - @grid.cells[cell].bed }

// A canal that water can't enter or leave.
fn basin(reaches: List<Reach>, cell_length: F64) -> Simulation {
  Simulation(Plan { reaches, source_depth: 0.0, tail_weir_height: 20.0, cell_length })
}

test "a level pool stays still, across changes of slope and width and at its shore" {
  upper = Reach { ..gated(400.0), slope: 0.004, start_depth: 1.0 }
  lower = Reach { ..channel(300.0), slope: 0.001, width: 7.0, start_depth: 1.3 }
  var canal = basin([upper, lower], 50.0)
  before = copy canal.ledger.stored
  expect before[0] == 0

  canal.run(600)
  expect canal.ledger.stored == before
}

// A wide, smooth, flat channel, with a step in the water's surface 200 m along it.
fn dam_break(upper_depth: F64, lower_depth: F64) -> Simulation {
  flume = Reach { length: 200.0, width: 100.0, slope: 0.0, bank_height: 2.5, roughness: 0.001 }
  upper = Reach { ..flume, start_depth: upper_depth, sluice: Sluice { width: 1.0 } }
  basin([upper, Reach { ..flume, start_depth: lower_depth }], 1.0)
}

test "a dam break onto a dry bed follows Ritter's solution" {
  var canal = dam_break(1.0, 0.0)
  canal.run(20)

  celerity = ripple_speed(1.0)
  for index, cell in canal.grid.cells {
    speed = ((cell.distance - 200.0) / 20.0).clamp(-celerity, 2.0 * celerity)
    expect canal.depth(index).is_near((2.0 * celerity - speed).powi(2) / (9.0 * 9.81), 0.03)
  }
}

test "a bore has the height and the speed of Stoker's solution, in either direction" {
  is_mirrored = each(false, true)
  var canal = if is_mirrored { dam_break(1.0, 2.0) } else { dam_break(2.0, 1.0) }
  canal.run(20)

  // It's 1.454 m deep, and travels at 4.183 m/s, which is 84 m in this time.
  depths = List.filled_by(200, at => canal.depth(if is_mirrored { 199 - at } else { 200 + at }))
  expect depths[..60].all(depth => depth.is_near(1.454, 0.01))
  expect depths.find_where(depth => depth < 1.227) is some(83..=85)
}

test "a ripple travels at the square root of g times the depth" {
  var canal = dam_break(2.002, 2.0)
  canal.run(30)
  depths = List.filled_by(200, at => canal.depth(200 + at))
  expect depths.find_where(depth => depth < 2.0005) is some(131..=135)
}

fn Simulation.is_steady(self, share: F64) -> Bool {
  flow = @motions[0].flow
  flow > 0.0 and @motions.all(motion => motion.flow.is_near(flow, share * flow))
}

test "a long reach settles at Manning's depth, whether it's mild or steep" {
  reach = Reach { ..gated(2000.0), slope: each(0.002, 0.05) }
  var canal = Simulation(Plan { reaches: [reach], source_depth: 1.5, cell_length: 100.0 })
  canal.set_sluice(0, 0.2)
  canal.run(6000)

  expect canal.is_steady(0.001)
  slope = friction_slope(reach, canal.motions[0].flow, canal.depth(10))
  expect slope.is_near(reach.slope, 0.005 * reach.slope)
}

test "a front runs down a dry reach at the speed of the steady flow behind it" {
  reach = Reach { ..gated(5000.0), slope: 0.002 }
  var canal = Simulation(Plan { reaches: [reach], source_depth: 1.5 })
  canal.set_sluice(0, 0.2)
  while canal.depth(50) < 0.01 { canal.run_second() }

  var seconds = 0
  while canal.depth(90) < 0.01 {
    canal.run_second()
    seconds += 1
  }

  speed = canal.motions[0].flow / (3.0 * canal.depth(10))
  expect (2000.0 / F64(seconds)).is_near(speed, 0.02 * speed)
}

test "the pool behind a weir follows the backwater equation" {
  reach = Reach { ..gated(1000.0), slope: 0.0005, start_depth: 1.2 }
  var canal = Simulation(Plan { reaches: [reach], source_depth: 2.0, tail_weir_height: 0.8 })
  canal.set_sluice(0, 0.3)
  canal.run(6000)
  expect canal.is_steady(0.001)

  // This walks upstream from the last cell, a meter at a time.
  flow = canal.motions[0].flow
  var depth = canal.depth(19)
  expect depth.is_near(0.8 + critical_energy(flow, 3.0), 0.005)
  for cell in reverse 0..19 {
    for _ in 0..50 {
      froude_squared = (flow / (3.0 * depth) / ripple_speed(depth)).powi(2)
      depth -= (reach.slope - friction_slope(reach, flow, depth)) / (1.0 - froude_squared)
    }

    expect canal.depth(cell).is_near(depth, 0.005)
  }
}

test "the surface dips by Bernoulli's amount where the canal narrows" {
  wide = Reach { ..gated(100.0), width: 6.0, slope: 0.0, roughness: 0.001, start_depth: 1.0 }
  reaches: List<Reach> = [wide, Reach { ..wide, width: 2.0, sluice: none }]
  var canal =
    Simulation(Plan { reaches, source_depth: 2.0, tail_weir_height: 0.6, cell_length: 10.0 })
  canal.set_sluice(0, 0.3)
  canal.run(4000)
  expect canal.is_steady(0.001)

  flow = canal.motions[0].flow
  (slow, fast) = (flow / (6.0 * canal.depth(5)), flow / (2.0 * canal.depth(15)))
  dip = head_of_speed(fast) - head_of_speed(slow)
  expect (canal.level(5) - canal.level(15)).is_near(dip, 0.1 * dip)
}

test "a canal that's closed at its end settles at its source's level, from above or below" {
  reach = Reach { ..gated(200.0), start_depth: each(0.0, 1.7) }
  plan = Plan { reaches: [reach, gated(200.0)], source_depth: 1.0 }
  var canal = Simulation(plan)
  canal.set_sluice(0, 0.5)
  canal.run(4000)

  expect every cell in 0..4 { canal.level(cell).is_near(1.0, 0.002) }
  expect canal.ledger.stored[4..].sum() == 0
}

test "water below a drop doesn't hold back the reach above it" {
  flume = Reach { ..gated(200.0), bank_height: 3.0 }
  stored_above = [0.0, 0.8].map(tail_weir_height => {
    reaches: List<Reach> = [flume, Reach { ..flume, sluice: none, drop: 1.5 }]
    var canal = Simulation(Plan { reaches, source_depth: 1.5, tail_weir_height })
    canal.set_sluice(0, 0.2)
    canal.run(3000)
    expect canal.is_steady(0.001)
    copy canal.ledger.stored[..4]
  })

  expect stored_above[0] == stored_above[1]
}

test "a farm gets what its gate's law says, and the rest goes on" {
  var canal = Simulation(two_farms())
  for face in copy canal.grid.heads { canal.set_sluice(face, 0.2) }
  canal.set_offtake(0, 0.2)
  canal.run(15_000)

  outlet = canal.grid.outlets[0]
  expected = outlet.gate.flow(canal.level(outlet.cell), outlet.ditch_level)
  expect expected > 0.1 and canal.offtake_flows[0].is_near(expected, 1e-5)
  expect canal.motions[0].flow.is_near(expected + canal.motions[12].flow, 0.005)
  expect canal.ledger.delivered[0] > 0 and canal.ledger.delivered[1] == 0
}

test "a ditch that's higher than the canal neither takes water nor gives it" {
  var plan = two_farms()
  plan.reaches[0].start_depth = 0.8
  plan.offtakes[0].ditch_depth = 1.0
  var canal = Simulation(plan)
  canal.set_offtake(0, 0.3)
  canal.run(60)
  expect canal.ledger.stored.sum() == canal.ledger.initial
  expect canal.ledger.delivered == [0, 0]
}

test "a closed check gate sends the flow over the lowest bank" {
  var plan = two_farms()
  plan.reaches[0].slope = 0.002
  var canal = Simulation(plan)
  canal.set_sluice(0, 0.2)
  while canal.ledger.spilled.sum() == 0 { canal.run_second() }
  expect canal.depth(5).is_near(1.8, 1e-9)

  canal.run(3000)
  before = canal.ledger.spilled[5]
  canal.run(100)
  expect (F64(canal.ledger.spilled[5] - before) / 100e6).is_near(canal.motions[0].flow, 0.005)
  expect canal.ledger.spilled.sum() == canal.ledger.spilled[5]
}

test "a reach runs dry and refills, and then flows as it did the first time" {
  reach = Reach { ..gated(200.0), slope: 0.01 }
  var canal = Simulation(Plan { reaches: [reach], source_depth: 1.5 })
  canal.set_sluice(0, 0.2)
  canal.run(1000)
  full = canal.ledger.stored.sum()

  canal.set_sluice(0, 0.0)
  canal.run(30_000)
  expect every cell in 0..4 { canal.depth(cell) < 0.001 }

  canal.set_sluice(0, 0.2)
  canal.run(1000)
  expect (canal.ledger.stored.sum() - full).abs() < full / 10_000
  expect canal.ledger.supplied == canal.ledger.stored.sum() + canal.ledger.passed
}

test "a second is divided into as few steps as keep a wave within half a cell" {
  expect step_length(1_000_000, each(0.0, 0.5)) == 1_000_000
  expect step_length(1_000_000, 0.51) == 500_000
  expect step_length(1_000_000, 1.5) == 333_333
  expect step_length(333_334, 1.4) == 333_334
}

test "a step is never shorter than a microsecond" {
  expect step_length(each(1, 1_000_000), each(1e9, F64.infinity())) == 1
}

test "the fastest wave is carried by the current, in either direction" {
  var canal = basin([gated(100.0)], 50.0)
  canal.motions[1].velocity = each(-3.0, 3.0)
  expect canal.crossing_rate().is_near((3.0 + ripple_speed(1.8)) / 50.0, 1e-12)
}

test "water that runs back through a sluice does just what it would going forward" {
  empty = Reach { ..gated(100.0), slope: 0.0 }
  full = Reach { ..empty, start_depth: 1.5 }
  var forward = basin([full, empty], 10.0), backward = basin([empty, full], 10.0)
  forward.set_sluice(10, 0.4)
  backward.set_sluice(10, 0.4)
  forward.run(60)
  backward.run(60)

  expect forward.motions[10].flow > 0.5
  for cell in 0..20 {
    expect backward.depth(19 - cell).is_near(forward.depth(cell), 1e-5)
  }
}
