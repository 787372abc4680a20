// Plays lessons on canals that are steep enough for their water to run fast.
import ./chute_lessons { ChuteLesson, ChutePlan, lifted, with_sluice }
import ./gate { Regime }
import ./lessons { depth_of, is_about, run, spill_over }
import ./plan { Offtake, Reach, Sluice }

// It carries 2.864 m³/s at a depth of 0.463 m, with 0.95 m of energy.
const concrete = Reach {
  length: 500.0,
  width: 2.0,
  slope: 0.01,
  bank_height: 1.5,
  roughness: 0.015,
}

// Two reaches of that chute. `bank_height` is the second one's, which is where any pond is.
fn long_chute(cell_length: F64, bank_height: F64 = 0.7, below: Reach? = none) -> ChutePlan {
  ChutePlan {
    above: [with_sluice(concrete, 2.0), Reach { ..concrete, bank_height }],
    below,
    cell_length,
  }
}

fn ChuteLesson.expect_to_run_on(edit self) {
  for _ in 0..100 {
    expect @spill_at_foot(1s) == 0.0
    expect is_about(@foot().outflow, 2.864)
    expect depth_of(@foot()).is_near(0.463, 0.05)
  }
}

test "fast water runs on off the tail, and over a weir that it has the energy for" {
  plan = ChutePlan { ..long_chute(each(10.0, 50.0)), tail_weir_height: each(0.0, 0.01) }
  var lesson = plan.play(1h)
  lesson.expect_to_run_on()
}

test "fast water runs on over a drop" {
  below = Reach { ..concrete, drop: each(0.001, 1.0) }
  var lesson = long_chute(each(10.0, 50.0), below: below).play(1h)
  lesson.expect_to_run_on()
}

test "fast water runs on through a clear gate, ponds at its lip, and runs on when that's lifted" {
  set_time_limit(120s)
  var lesson = long_chute(each(10.0, 50.0), below: with_sluice(concrete, 2.0)).play(1h)
  expect lesson.sluice().regime == :clear
  lesson.expect_to_run_on()

  lesson.hold_sluice(0.2, 1h)
  expect lesson.sluice().regime == :free
  expect lesson.sluice().flow.is_near(0.822, 0.001)
  expect depth_of(lesson.foot()).is_near(0.7, 1e-4)
  expect lesson.spill_at_foot(100s).is_near(2.043, 0.001)

  lesson.hold_sluice(lifted, 1h)
  expect lesson.sluice().regime == :clear
  lesson.expect_to_run_on()
}

test "fast water ponds at a crest that's too high for its energy, or a gate that's too narrow" {
  chute = long_chute(each(10.0, 50.0), bank_height: 2.0)
  (plan, depth) = each(
    (ChutePlan { ..chute, tail_weir_height: 0.3 }, 1.196),
    (ChutePlan { ..chute, below: with_sluice(concrete, 1.0) }, 1.423),
  )

  lesson = plan.play(1h)
  expect depth_of(lesson.foot()).is_near(depth, 0.01)
  expect lesson.canal.accounts().spilled == 0
}

test "fast water ponds when the tail weir is raised, and runs on when that's lowered again" {
  var lesson = long_chute(50.0, bank_height: 2.0).play(1h)
  lesson.canal.set_tail_weir(0.3)
  run(edit lesson.canal, 1h)
  expect depth_of(lesson.foot()).is_near(1.196, 0.01)

  lesson.canal.set_tail_weir(0.01)
  run(edit lesson.canal, 1h)
  lesson.expect_to_run_on()
}

test "a full pool backs up the chute above it, and the whole flow spills" {
  below = Reach { ..with_sluice(concrete, 2.0), length: 100.0, slope: 0.0, bank_height: 3.0 }
  var lesson = ChutePlan { ..long_chute(each(10.0, 50.0)), below, tail_weir_height: 5.0 }.play(1h)
  expect depth_of(lesson.foot()).is_near(0.7, 1e-4)

  var spill = 0.0
  for _ in 0..600 {
    spill += lesson.spill_at_foot(1s) / 600.0
    gate = lesson.sluice()
    expect gate.flow * (gate.upstream_level - gate.downstream_level) >= 0.0
  }

  expect is_about(spill, 2.864)
}

test "slow water loses head at a clear gate" {
  set_time_limit(120s)
  mild = Reach { ..concrete, length: 3000.0, width: 3.0, slope: 0.001, bank_height: 2.5 }
  plan = ChutePlan { above: [with_sluice(mild, 2.0)], below: with_sluice(mild, 3.0) }

  gate = plan.play(9h).sluice()
  expect gate.flow.is_near(2.864, 0.001)
  expect (gate.upstream_level - gate.sill).is_near(0.782, 0.001)
}

test "water that has slowed since it left a chute loses head at a clear gate" {
  set_time_limit(120s)
  chute = Reach { length: 300.0, width: 2.0, slope: 0.02, bank_height: 3.0, roughness: 0.014 }
  slow = Reach { length: 1500.0, width: 3.0, slope: 0.0005, bank_height: 3.0, roughness: 0.022 }
  plan = ChutePlan {
    above: [with_sluice(chute, 2.0), slow],
    below: with_sluice(Reach { ..slow, drop: 1.5 }, 2.0),
    headgate_opening: 0.2,
  }

  gate = plan.play(6h, opening: 9.0).sluice()
  expect gate.flow.is_near(1.481, 0.001)
  expect (gate.upstream_level - gate.sill).is_near(0.578, 0.002)
}

test "a lip that only just clears fast water lets it by" {
  var lesson = long_chute(each(10.0, 50.0), below: with_sluice(concrete, 2.0)).play(1h)
  lesson.set_sluice(0.47)
  lesson.expect_to_run_on()
  expect lesson.canal.accounts().spilled == 0
}

test "a pond drains even if it covers all of a short chute, or its gate is wider than the chute" {
  (length, width) = each((10.0, 2.0), (100.0, 6.0))
  chute = Reach { ..concrete, length, bank_height: 2.0 }
  plan = ChutePlan {
    above: [with_sluice(chute, 2.0), chute],
    below: with_sluice(Reach { ..concrete, length: 20.0 }, width),
    cell_length: 4.0,
  }

  var lesson = plan.play(2m, opening: 0.0)
  lesson.hold_sluice(lifted, 10m)
  lesson.expect_to_run_on()
}

test "a chute's pond drains across a flat apron, which it had flooded too" {
  chute = Reach { ..concrete, length: 100.0, slope: 0.05, bank_height: 0.8 }
  plan = ChutePlan {
    above: [with_sluice(chute, 2.0), chute],
    below: with_sluice(Reach { ..concrete, length: 20.0, slope: 0.0 }, 2.0),
    cell_length: 10.0,
  }

  var lesson = plan.play(2m, opening: 0.0)
  lesson.hold_sluice(lifted, 10m)
  expect lesson.spill_at_foot(100s) == 0.0
  expect lesson.canal.profile().all(cell => cell.reach == 0 or depth_of(cell) < 0.4)
}

test "a slow canal either backs up a chute or lets it all by, and the gate doesn't hunt" {
  set_time_limit(120s)
  (drop, flow) = each((0.0, 1.556), (0.4, 1.976), (0.5, 1.976), (0.6, 2.864), (1.0, 2.864))
  below = Reach { ..with_sluice(concrete, 2.0), slope: 0.001, drop }
  var lesson = long_chute(10.0, below: below).play(1h)
  for _ in 0..60 {
    expect lesson.spill_at_foot(10s).is_near(2.864 - flow, 0.002)
    expect lesson.sluice().flow.is_near(flow, 0.002)
  }
}

test "the tail feels nothing of a fast front until it arrives" {
  // A trickle is slow on this slope, and a full flow is fast.
  reach = with_sluice(Reach { ..concrete, length: 1000.0, slope: 0.005 }, 2.0)
  var lesson = ChutePlan { above: [reach], headgate_opening: 0.001, cell_length: 20.0 }.play(2h)
  trickle = lesson.foot().outflow

  lesson.canal.set_sluice(0, 0.2)
  while lesson.canal.profile()[45].outflow < 2.0 * trickle {
    expect is_about(lesson.foot().outflow, trickle)
    run(edit lesson.canal, 1s)
  }
}

// With a headgate that's 2 m wide and open 0.2 m, it carries 1.481 m³/s at a depth of 0.128 m.
const steep = Reach { length: 200.0, width: 3.0, slope: 0.05, bank_height: 1.8, roughness: 0.014 }

fn chute_with_a_sill(sill_height: F64, cell_length: F64) -> ChutePlan {
  ChutePlan {
    above: [with_sluice(steep, 2.0)],
    below: Reach { ..steep, sluice: Sluice { width: 3.0, sill_height } },
    headgate_opening: 0.2,
    cell_length,
  }
}

// Checks the sluice at the foot, and that the rest of the water goes over the banks above it.
fn ChuteLesson.expect_to_pass(edit self, regime: Regime, flow: F64, spill: F64) {
  expect @sluice().regime == regime
  expect is_about(@sluice().flow, flow)
  expect is_about(spill_over(edit @canal, 1m), spill)
  expect @foot().level.is_near(@foot().bank, 1e-4) == (spill > 0.0)
}

test "fast water that doesn't fit under a lip is held back, however high the sill is" {
  set_time_limit(120s)
  (sill_height, opening, flow, spill) =
    each((0.2, 0.001, 0.0103, 1.471), (0.2, 0.1, 1.006, 0.475), (0.1, 0.05, 0.524, 0.957))
  var lesson = chute_with_a_sill(sill_height, each(2.0, 10.0, 50.0)).play(10m, each(1.0, opening))
  lesson.hold_sluice(opening, 1h)
  lesson.expect_to_pass(:free, flow, spill)

  lesson.hold_sluice(lifted, 1h)
  lesson.expect_to_pass(:clear, 1.481, 0.0)
}

test "fast water that fits between a sill and a lip runs on" {
  set_time_limit(120s)
  var lesson = chute_with_a_sill(each(0.1, 0.2), each(2.0, 10.0, 50.0)).play(10m, opening: 1.0)
  lesson.hold_sluice(0.3, 1h)
  lesson.expect_to_pass(:clear, 1.481, 0.0)
  expect lesson.canal.accounts().spilled == 0
}

test "the pond on a short chute drains, even if it reaches the chute's first cell" {
  chute = Reach { ..steep, length: 50.0, slope: 0.03 }
  plan = ChutePlan {
    above: [with_sluice(chute, 2.0)],
    below: with_sluice(Reach { ..chute, slope: 0.02 }, 1.8),
    cell_length: each(10.0, 25.0, 50.0),
  }

  gate = plan.expect_to_drain()
  expect is_about(gate.flow, 2.864)
  expect (gate.upstream_level - gate.sill).is_near(0.246, 0.01)
}

test "fast water never runs on into an offtake, even with the energy to climb its sill" {
  farm = Offtake { reach: 0, distance: 300.0, width: 1.0 }
  plan = ChutePlan {
    above: [with_sluice(Reach { ..steep, length: 400.0 }, 2.0)],
    offtakes: [Offtake { ..farm, distance: 200.0, sill_height: 0.3 }, farm],
    headgate_opening: 0.2,
    cell_length: 10.0,
  }

  var canal = plan.start().canal
  for offtake in 0..2 { canal.set_offtake(offtake, 0.5) }
  run(edit canal, 1h)

  (raised, level) = (canal.offtake(0), canal.offtake(1))
  expect (raised.gate.regime, raised.delivered) == (:clear, 0)
  expect level.gate.regime == :clear and is_about(level.gate.flow, 0.0729)
  expect is_about(canal.tail_weir().flow, 1.408)
}

test "a lip that cleared fast water stays in the pond that a moment's closing starts" {
  chute = with_sluice(Reach { ..steep, length: 300.0, slope: 0.03 }, 3.0)
  plan = ChutePlan {
    above: [Reach { ..chute, bank_height: 1.2 }],
    below: chute,
    headgate_opening: 0.35,
  }

  var lesson = plan.play(1h, opening: 0.4)
  lesson.expect_to_pass(:clear, 3.792, 0.0)

  lesson.hold_sluice(0.0, 1m)
  lesson.hold_sluice(0.4, 1h)
  lesson.expect_to_pass(:free, 3.170, 0.622)

  lesson.hold_sluice(lifted, 1h)
  lesson.expect_to_pass(:clear, 3.792, 0.0)
}
