// Plays lessons in which the river rises and falls.
import ../canal { Canal }
import ./plan { Plan, Reach, Sluice }

const usual_reach = Reach {
  length: 2000.0,
  width: 3.0,
  slope: 0.001,
  bank_height: 1.8,
  roughness: 0.02,
  sluice: Sluice { width: 2.0 },
}

fn usual_plan() -> Plan {
  Plan { reaches: [usual_reach], source_depth: 2.0, tail_weir_height: 0.5 }
}

test "the source starts at the plan's depth, above the plan's bed level" {
  reach = Reach { ..usual_reach, drop: each(-1.0, 0.0, 1.0) }
  canal = Canal(Plan { ..usual_plan(), reaches: [reach], bed_level: 350.0, source_depth: 1.2 })
  expect (canal.source_depth(), canal.sluice(0).upstream_level) == (1.2, 351.2)
}
