// Plays lessons in which the river rises and falls.
import ../canal { Canal, GateReading }
import ./lessons { depth_of, is_about, run }
import ./plan { Plan, Reach, Sluice }
import ./samples { usual_reach }

fn usual_plan() -> Plan {
  Plan { reaches: [usual_reach(2000.0)], source_depth: 2.0, tail_weir_height: 0.5 }
}

test "the source starts at the plan's depth, above the plan's bed level" {
  reach = Reach { ..usual_reach(2000.0), drop: each(-1.0, 0.0, 1.0) }
  canal = Canal(Plan { ..usual_plan(), reaches: [reach], bed_level: 350.0, source_depth: 1.2 })
  expect (canal.source_depth(), canal.sluice(0).upstream_level) == (1.2, 351.2)
}

// Opens the headgate, and waits. By the usual plan, it and the tail then both pass 1.481 m³/s.
fn settled(take canal: Canal) -> Canal {
  canal.set_sluice(0, 0.2)
  run(edit canal, 6h)
  canal
}

test "a lower river shows at once, slows the headgate in a second, and reaches the tail later" {
  var canal = settled(Canal(usual_plan()))
  expect canal.source_depth() == 2.0
  before = copy canal
  canal.set_source_depth(1.2)

  headgate = canal.sluice(0)
  expect canal.source_depth() == 1.2
  expect headgate == GateReading { ..before.sluice(0), upstream_level: 1.2 }
  expect (headgate.regime, headgate.opening) == (:free, 0.2) and is_about(headgate.flow, 1.481)
  expect (canal.profile(), canal.accounts()) == (before.profile(), before.accounts())

  run(edit canal, 1s)
  expect is_about(canal.sluice(0).flow, 1.122)

  run(edit canal, 5m)
  expect is_about(canal.tail_weir().flow, 1.481)

  run(edit canal, 6h)
  last = canal.profile()[39]
  expect is_about(canal.tail_weir().flow, 1.122) and depth_of(last).is_near(0.866, 0.002)
  expect canal.source_depth() == 1.2
}

test "a much lower river drowns the headgate at once, until the canal has fallen too" {
  var canal = settled(Canal(usual_plan()))
  canal.set_source_depth(0.7)
  expect (canal.sluice(0).regime, canal.sluice(0).upstream_level) == (:drowned, 0.7)
  expect canal.sluice(0).downstream_level.is_near(0.540, 0.002)

  run(edit canal, 6h)
  expect canal.sluice(0).regime == :free and is_about(canal.sluice(0).flow, 0.822)
}

test "a source that's set before any time has passed gives the lesson of a plan with that depth" {
  plan = Plan { ..usual_plan(), bed_level: 350.0 }
  var canal = Canal(plan)
  canal.set_source_depth(3.0)
  expect (canal.source_depth(), canal.sluice(0).upstream_level) == (3.0, 353.0)

  canal = settled(canal)
  expect is_about(canal.sluice(0).flow, 1.834)
  expect canal == settled(Canal(Plan { ..plan, source_depth: 3.0 }))
}

test "the last depth that's set in a second counts for all of that second" {
  var canal = settled(Canal(usual_plan()))
  var set_once = copy canal
  run(edit canal, 400ms)
  canal.set_source_depth(each(3.0, 0.0))
  run(edit canal, 300ms)
  canal.set_source_depth(1.2)
  run(edit canal, 3_599_300ms)

  set_once.set_source_depth(1.2)
  run(edit set_once, 1h)
  expect canal == set_once
}

test "a bad depth is refused, and changes nothing" {
  var canal = settled(Canal(usual_plan()))
  before = copy canal
  for depth in [-0.001, 20.001, F64.infinity(), -F64.infinity(), F64.nan()] {
    expect canal.set_source_depth(depth) fails :bad_source_depth
    expect canal == before
  }
}

test "both ends of the range are accepted, and an empty river supplies nothing" {
  var canal = Canal(usual_plan())
  canal.set_sluice(0, 0.2)
  for depth in [20.0, 0.0] {
    canal.set_source_depth(depth)
    expect canal.source_depth() == depth
  }

  run(edit canal, 1h)
  expect canal.profile().all(cell => cell.level == cell.bed)
  expect canal.accounts().supplied == 0
}

// A flat reach that holds 2,100 m³, behind a closed headgate and a high tail weir.
fn full_pool() -> Canal {
  reach = Reach { ..usual_reach(500.0), slope: 0.0, start_depth: 1.4 }
  Canal(Plan { reaches: [reach], source_depth: 2.0, tail_weir_height: 3.0 })
}

test "a canal drains back into a fallen river, but only once the headgate is opened" {
  var canal = full_pool()
  run(edit canal, 1m)
  canal.set_source_depth(0.8)
  run(edit canal, 1m)
  expect canal.accounts().stored == 2_100_000_000

  canal.set_sluice(0, 0.2)
  run(edit canal, 10s)
  expect canal.sluice(0).regime == :drowned and canal.sluice(0).flow < 0.0

  run(edit canal, 6h)
  expect canal.profile().all(cell => depth_of(cell).is_near(0.8, 0.002))
  expect (F64(canal.accounts().supplied) / 1e6).is_near(-900.0, 3.0)
  expect canal.source_depth() == 0.8
}

test "a river that's dropped below the canal isn't shown feeding it" {
  var canal = settled(Canal(usual_plan()))
  before = copy canal
  canal.set_source_depth(each(0.0, 0.3, before.sluice(0).downstream_level))
  run(edit canal, 999ms)

  var cells = before.profile()
  cells[0].inflow = 0.0
  expect canal.sluice(0).flow == 0.0
  expect (canal.profile(), canal.accounts()) == (cells, before.accounts())

  canal.set_source_depth(2.0)
  expect (canal.sluice(0), canal.profile()) == (before.sluice(0), before.profile())
}

test "a river that's dropped to the sill isn't shown feeding the canal, though it's above it" {
  reach = Reach { ..usual_reach(2000.0), sluice: Sluice { width: 2.0, sill_height: 1.0 } }
  var canal = settled(Canal(Plan { ..usual_plan(), reaches: [reach] }))
  expect canal.sluice(0).flow > 0.0 and canal.sluice(0).downstream_level < 0.9

  canal.set_source_depth(each(0.9, 1.0))
  expect (canal.sluice(0).flow, canal.profile()[0].inflow) == (0.0, 0.0)
}

test "a canal isn't shown draining into a river that has risen above it" {
  var canal = full_pool()
  canal.set_source_depth(0.8)
  canal.set_sluice(0, 0.2)
  run(edit canal, 10s)
  backflow = canal.sluice(0).flow

  canal.set_source_depth(0.0)
  expect backflow < 0.0 and canal.sluice(0).flow == backflow

  canal.set_source_depth(2.0)
  expect (canal.sluice(0).flow, canal.profile()[0].inflow) == (0.0, 0.0)

  run(edit canal, 1s)
  expect canal.sluice(0).flow > 0.0
}
