// Plays lessons on pools that a jet of water runs into, from a narrow ditch or a chute.
import ../canal { Canal, CellReading }
import ./plan { Offtake, Plan, Reach, Sluice }

fn Canal.run(edit self, time: Duration) { @advance(time.micros()) }

fn CellReading.depth(self) -> F64 { @level - @bed }

fn concrete(length: F64, width: F64) -> Reach {
  Reach { length, width, slope: 0.001, bank_height: 1.8, roughness: 0.014 }
}

test "a basin that's fed by a narrow ditch settles, and spills nothing" {
  set_time_limit(120s)
  ditch = Reach { ..concrete(200.0, 1.0), sluice: Sluice { width: 1.0 } }
  basin = Reach { ..concrete(20.0, 20.0), bank_height: each(1.8, 0.45) }
  var canal = Canal(Plan {
    reaches: [ditch, basin],
    source_depth: 2.0,
    tail_weir_height: 0.3,
    cell_length: each(5.0, 10.0, 25.0, 50.0, 100.0),
  })

  canal.set_sluice(0, 0.5)
  canal.run(6h)

  spilled = canal.accounts().spilled
  for _ in 0..300 {
    canal.run(1s)
    last = canal.profile().last() else never
    expect last.outflow.is_near(1.759, 0.01 * 1.759) and last.depth().is_near(0.440, 0.01)
  }

  expect canal.accounts().spilled == spilled
}

test "a pool below a chute settles, and its farm gets all of the water" {
  set_time_limit(120s)
  chute = Reach {
    ..concrete(400.0, 3.0),
    slope: 0.05,
    bank_height: 2.5,
    sluice: Sluice { width: 2.0 },
  }

  pool = Reach { ..concrete(20.0, 3.0), bank_height: each(1.8, 1.45) }
  var canal = Canal(Plan {
    reaches: [chute, pool],
    offtakes: [Offtake { reach: 1, distance: 20.0, width: 1.0, sill_height: 0.3 }],
    source_depth: 2.0,
    tail_weir_height: 1.5,
    cell_length: each(10.0, 25.0, 50.0, 100.0),
  })

  canal.set_sluice(0, 0.1)
  canal.set_offtake(0, 0.3)
  canal.run(6h)

  spilled = canal.accounts().spilled
  for _ in 0..300 {
    canal.run(1s)
    last = canal.profile().last() else never
    expect last.depth().is_near(1.345, 0.01)
    expect canal.offtake(0).gate.flow.is_near(0.752, 0.01 * 0.752)
  }

  expect canal.accounts().spilled == spilled
}
