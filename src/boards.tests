// Plays lessons on canals whose checks have boards.
import ../canal { BoardsReading, Canal }
import ./gate { weir }
import ./lessons { depth_of, is_about, last_cell, run, spill_over }
import ./plan { Boards, Offtake, Plan, Reach, Sluice }
import ./samples { usual_reach }
import ./textbook { head_of_speed }

// Returns the depth of a reach's last cell.
fn Canal.pool(self, reach: Int) -> F64 { depth_of(last_cell(self, reach)) }

const usual_boards = Boards { width: 3.0, height: 1.0 }

// Two reaches with a check between them, which start dry. The headgate passes 1.481 m³/s.
fn checked_canal(boards: Boards?, offtakes: List<Offtake> = []) -> Canal {
  reach = usual_reach(2000.0)
  reaches: List<Reach> = [
    reach,
    Reach { ..reach, drop: 1.0, sluice: Sluice { width: 1.0, boards } },
  ]

  var canal = Canal(Plan { reaches, offtakes, source_depth: 2.0, tail_weir_height: 0.5 })
  canal.set_sluice(0, 0.2)
  canal
}

test "the whole flow goes over the boards beside a closed gate, and none of it is spill" {
  set_time_limit(120s)
  var canal = checked_canal(usual_boards)
  run(edit canal, 6h)

  expect (canal.sluice(1).regime, canal.sluice(1).flow) == (:closed, 0.0)
  expect canal.boards(1).state == :free and is_about(canal.boards(1).flow, 1.481)
  expect canal.profile()[40].inflow == canal.boards(1).flow
  expect canal.pool(0).is_near(1.441, 0.002)
  expect canal.accounts().spilled == 0
}

test "a closed check spills the whole flow if it has no boards, or they're above the banks" {
  set_time_limit(120s)
  var bare = checked_canal(none), boarded = checked_canal(Boards { width: 3.0, height: 20.0 })
  run(edit bare, 6h)
  run(edit boarded, 6h)
  expect (boarded.profile(), boarded.accounts()) == (bare.profile(), bare.accounts())

  expect is_about(spill_over(edit bare, 100s), 1.481)
  expect bare.pool(0).is_near(1.8, 0.002)
}

// The check's gate is open too, and there's a farm just above it.
fn shared_check() -> Canal {
  farm = Offtake { reach: 0, distance: 2000.0, width: 0.6, sill_height: 0.8 }
  var canal = checked_canal(usual_boards, [farm])
  canal.set_offtake(0, 0.2)
  canal.set_sluice(1, 0.3)
  run(edit canal, 6h)
  canal
}

fn Canal.expect_shares(self, pool: F64, under: F64, over: F64, farm: F64) {
  expect @pool(0).is_near(pool, 0.002)
  expect @sluice(1).regime == :free and is_about(@sluice(1).flow, under)
  expect @boards(1).state == :free and is_about(@boards(1).flow, over)
  expect @offtake(0).gate.regime == :free and is_about(@offtake(0).gate.flow, farm)
}

test "gate, boards and farm draw at one level, and the boards take most of any extra water" {
  set_time_limit(120s)
  var canal = shared_check()
  canal.expect_shares(1.210, 0.821, 0.486, 0.174)

  (cells, boards) = (canal.profile(), canal.boards(1))
  expect is_about(cells[40].inflow, 1.307)
  expect (boards.height, boards.top) == (1.0, cells[39].bed + 1.0)
  expect (boards.upstream_level, boards.downstream_level) == (cells[39].level, cells[40].level)

  canal.set_sluice(0, 0.24)
  run(edit canal, 6h)
  canal.expect_shares(1.274, 0.847, 0.727, 0.192)
}

test "a new height shows at once and moves no water, and then the pool rises to it" {
  set_time_limit(120s)
  var canal = shared_check()
  before = copy canal
  canal.set_boards(1, 1.4)

  top = before.sluice(1).sill + 1.4
  expect canal.boards(1) == BoardsReading { ..before.boards(1), height: 1.4, top, state: :dry }
  expect (canal.sluice(1), canal.offtake(0)) == (before.sluice(1), before.offtake(0))
  expect (canal.profile(), canal.accounts()) == (before.profile(), before.accounts())

  var skipped = copy canal
  run(edit canal, 1s)
  expect canal.boards(1).flow == 0.0

  for _ in 0..30_000 { run(edit canal, 700ms) }
  run(edit canal, 599s)
  canal.expect_shares(1.545, 0.946, 0.279, 0.256)

  run(edit skipped, 6h)
  expect skipped == canal
}

test "the tail weir is set and read as boards are" {
  set_time_limit(120s)
  var canal = checked_canal(usual_boards)
  expect (canal.tail_weir().height, canal.tail_weir().state) == (0.5, :dry)
  run(edit canal, 6h)
  expect canal.tail_weir().state == :free and is_about(canal.tail_weir().flow, 1.481)
  expect canal.pool(1).is_near(0.941, 0.002)

  before = copy canal
  canal.set_tail_weir(1.2)
  bed = canal.profile()[79].bed
  expect canal.tail_weir()
    == BoardsReading { ..before.tail_weir(), height: 1.2, top: bed + 1.2, state: :dry }
  expect canal.tail_weir().downstream_level == bed
  expect (canal.profile(), canal.boards(1)) == (before.profile(), before.boards(1))

  run(edit canal, 1s)
  expect (canal.tail_weir().state, canal.tail_weir().flow) == (:dry, 0.0)

  run(edit canal, 6h)
  expect canal.tail_weir().state == :free and is_about(canal.tail_weir().flow, 1.481)
  expect canal.pool(1).is_near(1.641, 0.002)
}

test "water runs back over boards until it's down to their top, or level" {
  set_time_limit(120s)
  flat = Reach { length: 500.0, width: 3.0, slope: 0.0, bank_height: 1.8, roughness: 0.02 }
  reaches: List<Reach> = [
    Reach { ..flat, start_depth: 0.2, sluice: Sluice { width: 2.0 } },
    Reach { ..flat, start_depth: 1.4, sluice: Sluice { width: 1.0, boards: usual_boards } },
  ]

  var canal = Canal(Plan { reaches, source_depth: 2.0, tail_weir_height: 3.0 })
  run(edit canal, 10s)
  expect canal.boards(1).state == :free and canal.boards(1).flow < 0.0

  run(edit canal, 6h)
  expect canal.boards(1).upstream_level.is_near(0.6, 0.005)
  expect canal.boards(1).downstream_level.is_near(1.0, 0.005)

  canal.set_boards(1, 0.5)
  run(edit canal, 6h)
  expect canal.boards(1).state == :drowned
  expect canal.boards(1).upstream_level.is_near(0.8, 0.01)
  expect canal.boards(1).downstream_level.is_near(0.8, 0.01)
  expect canal.accounts().stored == canal.accounts().initial
}

test "a bad height is refused, as are boards that aren't there, and nothing changes" {
  var canal = checked_chute(0.5, 50.0)
  before = copy canal
  for height in [-0.001, 20.001, F64.nan(), F64.infinity()] {
    expect canal.set_boards(2, height) fails :bad_height
    expect canal.set_tail_weir(height) fails :bad_height
  }

  for reach in [-1, 0, 1, 3] {
    expect canal.set_boards(reach, 1.0) fails :no_such_boards
    expect canal.boards(reach) fails :no_such_boards
  }

  expect canal == before
  expect checked_canal(none).boards(1) fails :no_such_boards

  for height in [0.0, 20.0] {
    canal.set_boards(2, height)
    canal.set_tail_weir(height)
    expect (canal.boards(2).height, canal.tail_weir().height) == (height, height)
  }
}

// A chute that carries 2.864 m³/s at a depth of 0.463 m, and ends at a check with wide boards.
fn checked_chute(height: F64, cell_length: F64) -> Canal {
  chute = Reach { length: 500.0, width: 2.0, slope: 0.01, bank_height: 1.5, roughness: 0.015 }
  reaches: List<Reach> = [
    Reach { ..chute, sluice: Sluice { width: 2.0 } },
    Reach { ..chute, bank_height: 0.9 },
    Reach {
      ..chute,
      drop: 1.0,
      sluice: Sluice { width: 2.0, boards: Boards { width: 8.0, height } },
    },
  ]

  var canal = Canal(Plan { reaches, source_depth: 2.0, cell_length })
  canal.set_sluice(0, 0.4)
  canal
}

test "boards take what a lip holds back of a chute, which runs on when the gate is lifted" {
  set_time_limit(120s)
  var canal = checked_chute(0.5, each(10.0, 50.0))
  canal.set_sluice(2, 0.2)
  run(edit canal, 1h)
  expect canal.pool(1).is_near(0.779, 0.002)
  expect is_about(canal.sluice(2).flow, 0.876) and is_about(canal.boards(2).flow, 1.988)
  expect spill_over(edit canal, 100s) == 0.0

  canal.set_sluice(2, 5.0)
  run(edit canal, 1h)
  expect canal.sluice(2).regime == :clear and is_about(canal.sluice(2).flow, 2.864)
  expect canal.pool(1).is_near(0.463, 0.002)
  expect (canal.boards(2).state, canal.boards(2).flow) == (:dry, 0.0)
  expect spill_over(edit canal, 100s) == 0.0
}

test "boards that are lower than fast water go by its level, and the rest runs on" {
  set_time_limit(120s)
  var canal = checked_chute(each(0.0, 0.3), each(10.0, 50.0))
  canal.set_sluice(2, 5.0)
  run(edit canal, 1h)

  (gate, boards) = (canal.sluice(2), canal.boards(2))
  expect is_about(
    boards.flow,
    weir(8.0, boards.top).flow(boards.upstream_level, boards.downstream_level),
  )
  expect is_about(gate.flow + boards.flow, 2.864)

  // It keeps the chute's speed, and gains no more than it would by falling to the cell's depth.
  speed = gate.flow / (2.0 * canal.pool(1))
  expect speed >= 2.864 / (2.0 * 0.463)
  expect canal.pool(1) + head_of_speed(speed) <= 0.951
}
