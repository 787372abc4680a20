import ./src/lessons { depth_of, is_about, run, spill_over }
import ./src/plan { Offtake, Reach, Sluice }
import ./src/samples { channel, gated, two_farms, usual_reach }
import ./src/textbook { critical_flow }

test "open the headgate at dawn, and the far farm sees nothing for hours" {
  farm = Offtake { reach: 0, distance: 7800.0, width: 0.6 }
  plan = Plan { reaches: [gated(8000.0)], offtakes: [farm], source_depth: 2.0, cell_length: 100.0 }
  var canal = Canal(plan)
  canal.set_sluice(0, 0.2)
  canal.set_offtake(0, 0.2)

  run(edit canal, 3h)
  expect canal.offtake(0).delivered == 0
  expect canal.accounts().stored == canal.accounts().supplied

  run(edit canal, 3h)
  expect canal.offtake(0).gate.flow > 0.05
  expect canal.offtake(0).delivered == canal.accounts().delivered
}

test "closing a check gate backs up the canal, which drowns the headgate and slows it" {
  var plan = two_farms()
  for edit reach in plan.reaches { reach.slope = 0.0006 }
  var canal = Canal(plan)
  canal.set_sluice(0, 0.15)
  canal.set_sluice(1, 1.5)
  canal.set_offtake(0, 0.1)
  run(edit canal, 2h)
  (headgate, farm) = (canal.sluice(0), canal.offtake(0).gate)
  expect (headgate.regime, canal.sluice(1).regime) == (:free, :clear)

  canal.set_sluice(1, 0.1)
  run(edit canal, 2h)
  expect canal.sluice(0).regime == :drowned
  expect canal.sluice(0).flow < 0.8 * headgate.flow
  expect canal.offtake(0).gate.flow > 1.2 * farm.flow
}

test "in one long advance, a shut check and a shut farm pass nothing, and the canal spills" {
  var plan = two_farms()
  plan.reaches[0].slope = 0.002
  var canal = Canal(plan)
  canal.set_sluice(0, 0.2)
  canal.set_offtake(1, 0.2)
  run(edit canal, 2h)

  (cells, water) = (canal.profile(), canal.accounts())
  expect water.spilled > 0 and cells[5].spilled == water.spilled
  expect cells[5].level.is_near(cells[5].bank, 1e-6)
  expect cells[6..].all(cell => cell.level == cell.bed)
  expect (water.delivered, water.passed) == (0, 0)
}

test "water runs back through an open headgate, and comes off what was supplied" {
  reach = Reach { ..gated(200.0), start_depth: 1.7 }
  var canal = Canal(Plan { reaches: [reach], source_depth: 1.0, tail_weir_height: 3.0 })
  canal.set_sluice(0, 0.2)
  run(edit canal, 1m)

  (headgate, water) = (canal.sluice(0), canal.accounts())
  expect headgate.flow < 0.0 and headgate.upstream_level == 1.0
  expect water.supplied < 0 and water.supplied == water.stored - water.initial
}

test "the readings agree with each other" {
  var canal = Canal(Plan { ..two_farms(), bed_level: 100.0 })
  canal.set_sluice(0, 0.3)
  canal.set_sluice(1, 0.2)
  run(edit canal, 30m)

  (cells, check) = (canal.profile(), canal.sluice(1))
  expect canal.sluice(0).upstream_level == 102.0
  expect (check.upstream_level, check.downstream_level) == (cells[5].level, cells[6].level)
  expect check.flow > 0.0 and check.flow == cells[5].outflow and check.flow == cells[6].inflow
  expect (check.opening, check.sill) == (0.2, cells[5].bed)
  expect (cells[6].reach, cells[6].distance) == (1, 650.0)
  expect cells[6].bank.is_near(101.67, 1e-9)

  var cubic_meters = 0.0
  for cell in cells { cubic_meters += depth_of(cell) * 3.0 * 100.0 }
  expect (cubic_meters * 1e6).is_near(F64(canal.accounts().stored), 1.0)
}

test "a lesson ends the same at sixty frames a second as in one jump" {
  var watched = Canal(two_farms())
  watched.set_sluice(0, 0.3)
  var skipped = copy watched
  for _ in 0..36_000 { watched.advance(16_667) }
  skipped.advance(16_667 * 36_000)

  expect watched.elapsed() == 600_012_000
  expect watched.accounts().supplied > 0
  expect watched == skipped
}

test "a bad request is refused, and changes nothing" {
  var canal = Canal(Plan { ..two_farms(), reaches: [gated(600.0), channel(600.0)] })
  canal.advance(1)
  before = copy canal

  for reach in [-1, 1, 2] {
    expect canal.set_sluice(reach, 0.1) fails :no_such_sluice
    expect canal.sluice(reach) fails :no_such_sluice
  }

  for offtake in [-1, 2] {
    expect canal.set_offtake(offtake, 0.1) fails :no_such_offtake
    expect canal.offtake(offtake) fails :no_such_offtake
  }

  for opening in [-0.1, 20.1, F64.nan(), F64.infinity()] {
    expect canal.set_sluice(0, opening) fails :bad_opening
    expect canal.set_offtake(0, opening) fails :bad_opening
  }

  expect canal.advance(-1) fails :negative_time
  expect run(edit canal, 24h * 1000) fails :lesson_too_long
  expect canal.advance(Int.max_value()) fails :lesson_too_long
  expect canal == before
}

test "a refused request is put into words" {
  (problem, words) = each(
    (BadRequest.no_such_sluice, "there's no sluice at the head of that reach"),
    (BadRequest.no_such_offtake, "there's no such offtake"),
    (BadRequest.bad_opening, "an opening must be from 0 to 20 meters"),
    (BadRequest.negative_time, "time can't go backward"),
    (BadRequest.lesson_too_long, "a lesson can't last more than 1000 days"),
    (BadRequest.no_such_boards, "there are no boards at the head of that reach"),
    (BadRequest.bad_height, "a height must be from 0 to 20 meters"),
    (BadRequest.bad_source_depth, "the source's depth must be from 0 to 20 meters"),
  )

  expect describe_bad_request(problem) == words
}

test "a new setting shows at once in its gate's opening and regime, and in no other reading" {
  var canal = Canal(two_farms())
  for index in 0..2 {
    canal.set_sluice(index, 0.3)
    canal.set_offtake(index, 0.1)
  }

  run(edit canal, 30m)
  before = copy canal
  canal.set_sluice(1, 0.0)
  canal.set_offtake(0, 20.0)

  expect canal.sluice(1) == GateReading { ..before.sluice(1), opening: 0.0, regime: :closed }
  expect canal.offtake(0).gate
    == GateReading { ..before.offtake(0).gate, opening: 20.0, regime: :clear }
  expect (canal.sluice(0), canal.offtake(1)) == (before.sluice(0), before.offtake(1))
  expect (canal.profile(), canal.accounts()) == (before.profile(), before.accounts())
}

fn one_reach() -> Canal {
  Canal(Plan { reaches: [usual_reach(2000.0)], source_depth: 2.0 })
}

test "a gate that's opened at the very end of a second is open for all of it" {
  var canal = one_reach()
  canal.advance(999_999)
  canal.set_sluice(0, 0.2)
  canal.advance(1)
  expect canal.accounts().supplied == 1_481_109
}

test "a gate that's shut at the very end of a second is shut for all of it" {
  var canal = one_reach()
  canal.set_sluice(0, 0.2)
  canal.advance(999_999)
  canal.set_sluice(0, 0.0)
  canal.advance(1)
  expect canal.accounts().supplied == 0
}

test "a gate that's just been shut reads its last flow until the next whole second" {
  var canal = one_reach()
  canal.set_sluice(0, 0.2)
  run(edit canal, 1h)
  supplied = canal.accounts().supplied
  canal.set_sluice(0, 0.0)

  canal.advance(999_999)
  expect canal.sluice(0).regime == :closed and is_about(canal.sluice(0).flow, 1.481)

  canal.advance(1)
  expect (canal.sluice(0).flow, canal.accounts().supplied) == (0.0, supplied)
}

test "a sluice whose sill is above the banks is accepted, reads clear and passes nothing" {
  upper = usual_reach(500.0)
  lower = Reach { ..upper, sluice: Sluice { width: 2.0, sill_height: 2.0 } }
  var canal = Canal(Plan { reaches: [upper, lower], source_depth: 2.0 })
  canal.set_sluice(0, 0.2)
  canal.set_sluice(1, 1.0)
  run(edit canal, 6h)

  expect (canal.sluice(1).regime, canal.sluice(1).flow) == (:clear, 0.0)
  expect canal.profile().all(cell => cell.reach == 0 or depth_of(cell) == 0.0)
  expect canal.sluice(0).regime == :drowned and is_about(canal.sluice(0).flow, 0.986)
  expect is_about(spill_over(edit canal, 1m), 0.986)
}

test "a starting pool that doesn't reach the middle of a cell holds nothing" {
  (cell_length, milliliters) = each((1.0, 18_750_000), (50.0, 0))
  reach = Reach { ..usual_reach(200.0), slope: 0.02, start_depth: 0.5 }
  canal = Canal(Plan { reaches: [reach], source_depth: 2.0, cell_length })
  expect canal.accounts().initial == milliliters
}

// One reach that starts dry, with some farms at its end.
fn farms_at_the_tail(farms: List<Offtake>, tail_weir_height: F64, cell_length: F64) -> Canal {
  reaches: List<Reach> = [Reach { ..gated(500.0), slope: 0.0005 }]
  Canal(Plan { reaches, offtakes: farms, source_depth: 2.0, tail_weir_height, cell_length })
}

// Two farms at one place share all that the headgate passes. Their gates differ only in width.
fn settled_neighbors(widths: [F64], cell_length: F64) -> Canal {
  farms = widths.map(width => Offtake { reach: 0, distance: 500.0, width, ditch_depth: 1.0 })
  var canal = farms_at_the_tail(farms, 3.0, cell_length)
  canal.set_sluice(0, 0.1)
  for farm in 0..farms.size { canal.set_offtake(farm, 0.5) }
  run(edit canal, 12h)
  canal
}

test "two farms alike at one place each get half" {
  set_time_limit(120s)
  canal = settled_neighbors([1.0, 1.0], each(10.0, 50.0))
  (first, second) = (canal.offtake(0).gate.flow, canal.offtake(1).gate.flow)
  expect first.is_near(second, 0.001 * second)
  expect first.is_near(canal.sluice(0).flow / 2.0, 0.001 * first)
  expect first.is_near(0.33, 0.005)
}

test "a farm twice as wide as its neighbor gets twice as much, whichever is listed first" {
  set_time_limit(120s)
  (widths, wide, narrow) = each(([1.0, 0.5], 0, 1), ([0.5, 1.0], 1, 0))
  canal = settled_neighbors(widths, each(10.0, 50.0))
  expect (canal.offtake(wide).gate.flow / canal.offtake(narrow).gate.flow).is_near(2.0, 0.002)
}

// Two flat reaches, with one farm beside the check gate between them and another near the tail.
data CheckLesson {
  near_farm: Offtake = Offtake { reach: 0, distance: 500.0, width: 1.0 },
  check_opening: F64 = 0.3,
  far_opening: F64 = 0.1,
}

fn CheckLesson.settled_check(self, cell_length: F64) -> GateReading {
  flat = Reach { ..gated(500.0), slope: 0.0, start_depth: 1.2 }
  var canal = Canal(Plan {
    reaches: [flat, Reach { ..flat, sluice: Sluice { width: 3.0 } }],
    offtakes: [@near_farm, Offtake { reach: 1, distance: 400.0, width: 0.3 }],
    source_depth: 2.0,
    tail_weir_height: 3.0,
    cell_length,
  })

  canal.set_sluice(0, 0.25)
  canal.set_sluice(1, @check_opening)
  canal.set_offtake(0, 0.4)
  canal.set_offtake(1, @far_opening)
  run(edit canal, 12h)
  canal.sluice(1)
}

fn GateReading.fall(self) -> F64 { @upstream_level - @downstream_level }

test "the water falls across a check gate that has a farm just above it" {
  set_time_limit(120s)
  check = CheckLesson {}.settled_check(each(10.0, 50.0))
  expect check.regime == :drowned
  expect 0.0010 <= check.fall() <= 0.0012
  expect check.flow.is_near(0.092, 0.001)
}

test "the water falls further across a check gate at a smaller opening, with a farm just above" {
  set_time_limit(120s)
  check = CheckLesson { check_opening: 0.1 }.settled_check(each(10.0, 50.0))
  expect 0.011 <= check.fall() <= 0.0125
}

test "the water stands level across a check gate when only the farm just above it draws" {
  set_time_limit(120s)
  check = CheckLesson { far_opening: 0.0 }.settled_check(each(10.0, 50.0))
  expect check.fall().abs() <= 0.0001
}

test "a check gate with a farm just below it passes what its levels call for" {
  set_time_limit(120s)
  near_farm = Offtake { reach: 1, distance: 0.0, width: 1.0 }
  check = CheckLesson { near_farm }.settled_check(each(10.0, 50.0))
  gate = Gate { width: 3.0, sill: 0.0, opening: 0.3 }
  expected = gate.flow(check.upstream_level, check.downstream_level)
  expect check.flow > 1.0
  expect is_about(check.flow, expected)
}

test "nothing goes over the tail weir while a farm holds the water below its crest" {
  set_time_limit(120s)
  farm = Offtake { reach: 0, distance: 500.0, width: 1.0 }
  var canal = farms_at_the_tail([farm], 0.53, each(10.0, 50.0))
  canal.set_sluice(0, 0.085)
  canal.set_offtake(0, 1.0)
  run(edit canal, 12h)

  cells = canal.profile()
  tail = cells[cells.size - 1]
  expect tail.outflow == 0.0
  expect depth_of(tail).is_near(0.525, 0.001)
  expect canal.sluice(0).flow.is_near(0.641, 0.001)
  expect canal.offtake(0).gate.flow.is_near(canal.sluice(0).flow, 1e-5)
}

test "a farm's gate that its ditch covers is drowned all the while that the canal fills" {
  farm = Offtake { reach: 0, distance: 500.0, width: 1.0, ditch_depth: 1.0 }
  var canal = farms_at_the_tail([farm], 3.0, 50.0)
  canal.set_sluice(0, 0.1)
  canal.set_offtake(0, 0.1)
  while canal.offtake(0).delivered == 0 {
    expect canal.offtake(0).gate.regime == :drowned
    run(edit canal, 1m)
  }

  // Its lip can still be raised clear of the ditch.
  canal.set_offtake(0, 1.5)
  expect canal.offtake(0).gate.regime == :clear
}

// A smooth, flat reach that's 2 m wide.
fn flume(length: F64, headgate_width: F64) -> Reach {
  sluice = Sluice { width: headgate_width }
  Reach { length, width: 2.0, slope: 0.0, bank_height: 2.5, roughness: 0.013, sluice }
}

test "a headgate that's wider than its canal doesn't make it surge over banks above the source" {
  var canal = Canal(Plan {
    reaches: [flume(100.0, 4.0)],
    offtakes: [Offtake { reach: 0, distance: 0.0, width: 1.5 }],
    source_depth: 1.5,
    tail_weir_height: 9.0,
    cell_length: each(10.0, 50.0),
  })

  canal.set_sluice(0, 2.0)
  canal.set_offtake(0, 2.0)
  run(edit canal, 8h)
  for _ in 0..100 {
    run(edit canal, 1s)
    expect canal.profile().all(cell => 1.4 < cell.level <= 1.501)
  }

  expect canal.accounts().spilled == 0
}

test "a headgate that's wider than its canal doesn't lift a steady flow above the source" {
  basin = Reach { ..flume(100.0, 1.0), width: 4.0, sluice: none }
  reaches: List<Reach> = [flume(20.0, 6.0), basin]
  var canal = Canal(Plan { reaches, source_depth: 1.5, tail_weir_height: 0.4, cell_length: 10.0 })
  canal.set_sluice(0, 2.0)
  run(edit canal, 1h)

  expect canal.profile().all(cell => cell.level < 1.5)

  // That's the most that a channel 2 m wide can carry from a head of 1.5 m.
  expect 5.0 < canal.sluice(0).flow <= critical_flow(1.5, 2.0)
}
