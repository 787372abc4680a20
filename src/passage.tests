import ./gate { weir }
import ./samples { square_meter }

fn tank(liters: Int) -> Pool { :cell(square_meter(), liters * 1000, Farms([], [])) }

test "between fixed levels, a gate passes what its law says" {
  gate = Gate { width: 1.0, sill: 0.0, opening: 0.3 }
  moved = crossing_by_law(gate, none, :fixed(2.0), :fixed(1.5), 500_000).total()
  expect F64(moved).is_near(gate.flow(2.0, 1.5) * 0.5e6, 1.0)
  expect crossing_by_law(gate, none, :fixed(1.5), :fixed(2.0), 500_000).total() == -moved
}

test "a huge gate levels two small pools, and goes no further" {
  gate = Gate { width: 200.0, sill: 0.0, opening: 5.0 }
  expect crossing_by_law(gate, none, tank(1000), tank(0), 1_000_000).total() is 499_000..=500_000
}

type Liters = Int where 0 <= it <= 2500
type Centimeters = Int where 0 <= it <= 300

test "the search agrees with plain bisection" (
  high: Liters,
  low: Liters,
  width: Centimeters,
  opening: Centimeters,
) {
  gate = Gate { width: F64(width + 1) / 10.0, sill: 0.1, opening: F64(opening) / 100.0 }
  (above, below) = (tank(max(high, low)), tank(min(high, low)))

  var expected = 0
  for bit in reverse 0..32 {
    more = expected + (1 << bit)
    flow = gate.flow(above.final_level(-more, 1_000_000), below.final_level(more, 1_000_000))
    if flow * 1e6 >= F64(more) { expected = more }
  }

  expect (crossing_by_law(gate, none, above, below, 1_000_000).total() - expected).abs() <= 1
}

test "between fixed levels, a gate and its boards each pass what they would alone" {
  (gate, boards) =
    (Gate { width: 1.0, sill: 0.0, opening: each(0.0, 0.3) }, weir(3.0, each(1.0, 2.5)))
  moved = crossing_by_law(gate, boards, :fixed(2.0), :fixed(1.5), 500_000)
  expect F64(moved.under).is_near(gate.flow(2.0, 1.5) * 0.5e6, 1.0)
  expect F64(moved.over).is_near(boards.flow(2.0, 1.5) * 0.5e6, 1.0)
  expect crossing_by_law(gate, boards, :fixed(1.5), :fixed(2.0), 500_000) == moved.reversed()
}

test "between small pools, each passes what the levels that they leave call for" (
  upper: Liters,
  lower: Liters,
  width: Centimeters,
  top: Centimeters,
  opening: Centimeters,
) {
  gate = Gate { width: 0.2, sill: 0.0, opening: F64(opening) / 100.0 }
  boards = weir(F64(width + 1) / 10.0, F64(top) / 100.0)
  moved = crossing_by_law(gate, boards, tank(upper), tank(lower), 1_000_000)
  above = tank(upper).final_level(-moved.total(), 1_000_000)
  below = tank(lower).final_level(moved.total(), 1_000_000)

  // A milliliter is a micrometer deep.
  for (way, volume) in [(gate, moved.under), (boards, moved.over)] {
    expect F64(volume) >= way.flow(above - 1.01e-6, below + 1.01e-6) * 1e6 - 1.0
    expect F64(volume) <= way.flow(above + 1.01e-6, below - 1.01e-6) * 1e6 + 1.0
  }
}
