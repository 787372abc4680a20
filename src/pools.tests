// Plays lessons on pools that a jet of water runs into, from a narrow ditch or a chute.
import random
import ../canal { Canal }
import ./gate { weir }
import ./lessons { depth_of, holds_steady, is_about, last_cell, run }
import ./plan { Offtake, Plan, Reach, Sluice }

fn mild_channel(length: F64, width: F64) -> Reach {
  Reach { length, width, slope: 0.001, bank_height: 1.8, roughness: 0.014 }
}

test "a basin that's fed by a narrow ditch settles, and spills nothing" {
  set_time_limit(120s)
  ditch = Reach { ..mild_channel(200.0, 1.0), sluice: Sluice { width: 1.0 } }
  basin = Reach { ..mild_channel(20.0, 20.0), bank_height: each(1.8, 0.45) }
  var canal = Canal(Plan {
    reaches: [ditch, basin],
    source_depth: 2.0,
    tail_weir_height: 0.3,
    cell_length: each(5.0, 10.0, 25.0, 50.0, 100.0),
  })

  canal.set_sluice(0, 0.5)
  run(edit canal, 6h)

  spilled = canal.accounts().spilled
  for _ in 0..300 {
    run(edit canal, 1s)
    last = last_cell(canal, 1)
    expect is_about(last.outflow, 1.759) and depth_of(last).is_near(0.440, 0.01)
  }

  expect canal.accounts().spilled == spilled
}

test "a pool below a chute settles, and its farm gets all of the water" {
  set_time_limit(120s)
  chute = Reach {
    ..mild_channel(400.0, 3.0),
    slope: 0.05,
    bank_height: 2.5,
    sluice: Sluice { width: 2.0 },
  }

  pool = Reach { ..mild_channel(20.0, 3.0), bank_height: each(1.8, 1.45) }
  var canal = Canal(Plan {
    reaches: [chute, pool],
    offtakes: [Offtake { reach: 1, distance: 20.0, width: 1.0, sill_height: 0.3 }],
    source_depth: 2.0,
    tail_weir_height: 1.5,
    cell_length: each(10.0, 25.0, 50.0, 100.0),
  })

  canal.set_sluice(0, 0.1)
  canal.set_offtake(0, 0.3)
  run(edit canal, 6h)

  spilled = canal.accounts().spilled
  for _ in 0..300 {
    run(edit canal, 1s)
    last = last_cell(canal, 1)
    expect depth_of(last).is_near(1.345, 0.01)
    expect is_about(canal.offtake(0).gate.flow, 0.752)
  }

  expect canal.accounts().spilled == spilled
}

// Returns a number from a range, with each tenfold part of it as likely as another.
fn draw_between(edit rng: random.Rng, low: F64, high: F64) -> F64 {
  low * (high / low).pow(rng.float())
}

// Whether the tail weir lets fast water run on in some seconds, and holds it back in others.
fn Canal.is_on_the_edge_of_running_on(edit self, width: F64) -> Bool {
  var seconds_running = 0
  for _ in 0..300 {
    run(edit self, 1s)
    tail = @tail_weir()
    by_law = weir(width, tail.top).flow(tail.upstream_level, tail.downstream_level)
    if tail.flow > 1.01 * by_law { seconds_running += 1 }
  }

  0 < seconds_running < 300
}

// Gives a channel a headgate, and leads it into a pool with a farm somewhere and a weir at its end.
fn expect_to_settle(edit rng: random.Rng, channel: Reach, pool_width: F64) {
  pool = Reach { ..mild_channel(draw_between(edit rng, 10.0, 100.0), pool_width), bank_height: 4.0 }
  farm = Offtake {
    reach: 1,
    distance: pool.length * rng.float(),
    width: 1.0,
    sill_height: 0.4 * rng.float(),
  }

  var canal = Canal(Plan {
    reaches: [Reach { ..channel, bank_height: 4.0, sluice: Sluice { width: channel.width } }, pool],
    offtakes: [farm],
    source_depth: 2.0,
    tail_weir_height: 1.5 * rng.float(),
    cell_length: draw_between(edit rng, 10.0, 100.0),
  })

  canal.set_sluice(0, 0.1 + 0.4 * rng.float())
  canal.set_offtake(0, F64(rng.below(3)) / 5.0)
  while canal.elapsed() < 24h.micros() and not holds_steady(edit canal, 0.001) {
    run(edit canal, 20m)
  }

  // A pond that comes and goes on that edge is another matter, and a rare one.
  expect holds_steady(edit canal, 0.001) or canal.is_on_the_edge_of_running_on(pool_width)
  expect canal.accounts().spilled == 0
}

test "any basin that's fed steadily by a ditch settles, however much wider it is" (seed: u32) {
  var rng = random.new(seed)
  ditch = mild_channel(draw_between(edit rng, 50.0, 200.0), draw_between(edit rng, 0.5, 2.0))
  expect_to_settle(edit rng, ditch, ditch.width * draw_between(edit rng, 3.0, 40.0))
}

test "any pool that's fed steadily by a chute settles" (seed: u32) {
  var rng = random.new(seed)
  channel = mild_channel(draw_between(edit rng, 50.0, 400.0), draw_between(edit rng, 1.0, 4.0))
  chute = Reach { ..channel, slope: draw_between(edit rng, 0.01, 0.1) }
  expect_to_settle(edit rng, chute, chute.width * draw_between(edit rng, 1.0, 4.0))
}
