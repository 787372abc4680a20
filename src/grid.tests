import ./samples { channel, gated, two_farms }

fn kinds(grid: Grid) -> Text {
  grid.faces
    .map(face => match face {
      :open(_) => "."
      :sluice(_, _) => "S"
      :weir(_) => "W"
    })
    .join("")
}

test "reaches meet at a sluice, at a drop, or in open channel" {
  reaches = [gated(150.0), channel(10.0), Reach { ..channel(101.0), drop: 0.5 }, gated(100.0)]
  grid = Grid(Plan { reaches, source_depth: 1.0 })
  expect kinds(grid) == "S....W..S.W"
  expect grid.heads == [0, 3, 5, 8]
  expect grid.cells.map(cell => cell.reach) == [0, 0, 0, 1, 1, 2, 2, 2, 3, 3]
}

test "the bed follows the slopes and the drops, and a sill is on the higher side" {
  upper = Reach { ..gated(100.0), slope: 0.01 }
  lower = Reach { ..upper, drop: 2.0, sluice: Sluice { width: 1.0, sill_height: 0.125 } }
  grid = Grid(Plan { reaches: [upper, lower], bed_level: 10.0, source_depth: 1.0 })
  expect grid.source_level() == 11.0
  expect grid.cells.map(cell => cell.distance) == [25.0, 75.0, 125.0, 175.0]
  expect grid.cells.map(cell => cell.bed) == [9.75, 9.25, 6.75, 6.25]
  expect grid.faces[0] == :sluice(Gate { width: 2.0, sill: 10.0, opening: 0.0 }, none)
  expect grid.faces[2] == :sluice(Gate { width: 1.0, sill: 9.375, opening: 0.0 }, none)
}

test "a reach starts as a level pool at its lower end" {
  (slope, liters) = each((0.01, [0, 0, 37_500, 112_500]), (-0.01, [112_500, 37_500, 0, 0]))
  grid =
    Grid(Plan { reaches: [Reach { ..gated(200.0), slope, start_depth: 1.0 }], source_depth: 1.0 })
  expect grid.cells.map(cell => cell.start_volume) == liters.map(amount => amount * 1000)
  expect grid.cells.all(cell => cell.capacity == 270_000_000)
}

test "an offtake at the end of a reach stays above the next gate" {
  expect Grid(two_farms()).outlets.map(outlet => outlet.cell) == [5, 11]
}

test "an offtake's sill is above the bed of its own cell, and its ditch is above that sill" {
  (distance, cell) = each((0.0, 2), (49.9, 2), (50.0, 3), (99.9, 3), (150.0, 5), (200.0, 5))
  farm = Offtake { reach: 1, distance, width: 0.6, sill_height: 0.25, ditch_depth: 0.5 }
  reaches = [gated(100.0), channel(200.0)]
  grid = Grid(Plan { reaches, offtakes: [farm], bed_level: 10.0, source_depth: 1.0 })

  sill = grid.cells[cell].bed + 0.25
  gate = Gate { width: 0.6, sill, opening: 0.0 }
  expect grid.outlets == [Outlet { cell, gate, ditch_level: sill + 0.5 }]
}

test "a step up or down in the bed is a weir, with its crest on the higher side" {
  (drop, crest) = each((0.5, 0.0), (-0.5, 0.5))
  flat = Reach { ..gated(100.0), slope: 0.0 }
  lower = Reach { ..flat, width: 2.0, drop, sluice: none }
  grid = Grid(Plan { reaches: [flat, lower], source_depth: 1.0 })
  expect grid.faces[2] == :weir(weir(2.0, crest))
}

test "where two reaches meet in open channel, each one's roughness counts by its cell's length" {
  upper = Reach { ..gated(20.0), slope: 0.0, roughness: 0.01 }
  lower = Reach { ..channel(60.0), slope: 0.0, roughness: 0.05, width: 2.0 }
  grid = Grid(Plan { reaches: [upper, lower], source_depth: 1.0 })
  :open(section) = grid.faces[2] else panic("the reaches meet in open channel")
  expect (section.width, section.span) == (2.0, 20.0)
  expect section.roughness.is_near(0.04, 1e-12)
}

test "a bad plan isn't laid out" {
  expect Grid(Plan { reaches: [], source_depth: 1.0 }) fails :no_headgate
}
