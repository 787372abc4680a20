// Plays lessons on canals whose checks have boards.
import ../canal { Canal }
import ./plan { Boards, Offtake, Plan, Reach, Sluice }

fn Canal.run(edit self, time: Duration) { @advance(time.micros()) }

// Returns the depth of a reach's last cell.
fn Canal.pool(self, reach: Int) -> F64 {
  cell = @profile().last_where(cell => cell.reach == reach) else panic("there's no such reach")
  cell.level - cell.bed
}

fn is_about(flow: F64, expected: F64) -> Bool { flow.is_near(expected, 0.01 * expected) }

const usual_boards = Boards { width: 3.0, height: 1.0 }

// Two reaches with a check between them, which start dry. The headgate passes 1.481 m³/s.
fn checked_canal(boards: Boards?, offtakes: List<Offtake> = []) -> Canal {
  reach = Reach { length: 2000.0, width: 3.0, slope: 0.001, bank_height: 1.8, roughness: 0.02 }
  reaches: List<Reach> = [
    Reach { ..reach, sluice: Sluice { width: 2.0 } },
    Reach { ..reach, drop: 1.0, sluice: Sluice { width: 1.0, boards } },
  ]

  var canal = Canal(Plan { reaches, offtakes, source_depth: 2.0, tail_weir_height: 0.5 })
  canal.set_sluice(0, 0.2)
  canal
}

test "the whole flow goes over the boards beside a closed gate, and none of it is spill" {
  set_time_limit(120s)
  var canal = checked_canal(usual_boards)
  canal.run(6h)

  expect (canal.sluice(1).regime, canal.sluice(1).flow) == (:closed, 0.0)
  expect is_about(canal.profile()[40].inflow, 1.481)
  expect canal.pool(0).is_near(1.441, 0.002)
  expect canal.accounts().spilled == 0
}

test "it all spills without boards, and just the same with boards above the banks" {
  set_time_limit(120s)
  var bare = checked_canal(none), boarded = checked_canal(Boards { width: 3.0, height: 20.0 })
  bare.run(6h)
  boarded.run(6h)
  expect (boarded.profile(), boarded.accounts()) == (bare.profile(), bare.accounts())

  before = bare.accounts().spilled
  bare.run(100s)
  expect is_about(F64(bare.accounts().spilled - before) / 100e6, 1.481)
  expect bare.pool(0).is_near(1.8, 0.002)
}
