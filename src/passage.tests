import ./samples { square_meter }

fn tank(liters: Int) -> Pool { :cell(square_meter(), liters * 1000, Farms([], [])) }

test "between fixed levels, a gate passes what its law says" {
  gate = Gate { width: 1.0, sill: 0.0, opening: 0.3 }
  moved = volume_through(gate, :fixed(2.0), :fixed(1.5), 500_000)
  expect F64(moved).is_near(gate.flow(2.0, 1.5) * 0.5e6, 1.0)
  expect volume_through(gate, :fixed(1.5), :fixed(2.0), 500_000) == -moved
}

test "a huge gate levels two small pools, and goes no further" {
  gate = Gate { width: 200.0, sill: 0.0, opening: 5.0 }
  expect volume_through(gate, tank(1000), tank(0), 1_000_000) is 499_000..=500_000
}

type Liters = Int where 0 <= it <= 2500
type Centimeters = Int where 0 <= it <= 300

test "the search agrees with plain bisection" (
  high: Liters,
  low: Liters,
  width: Centimeters,
  opening: Centimeters,
) {
  gate = Gate { width: F64(width + 1) / 10.0, sill: 0.1, opening: F64(opening) / 100.0 }
  (above, below) = (tank(max(high, low)), tank(min(high, low)))

  var expected = 0
  for bit in reverse 0..32 {
    more = expected + (1 << bit)
    flow = gate.flow(above.final_level(-more, 1_000_000), below.final_level(more, 1_000_000))
    if flow * 1e6 >= F64(more) { expected = more }
  }

  expect (volume_through(gate, above, below, 1_000_000) - expected).abs() <= 1
}
