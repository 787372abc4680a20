fn opened(opening: F64) -> Gate { Gate { width: 1.0, sill: 0.0, opening } }

fn is_within(share: F64, value: F64, expected: F64) -> Bool {
  (value - expected).abs() <= share * expected.abs()
}

test "a gate goes from free to drowned as the water below rises" {
  // The jet is 0.183 m deep at a Froude number of 4.456, so its jump rises to 1.065 m.
  gate = opened(0.3)
  expect gate.regime(2.0, each(-5.0, 0.0, 0.5, 1.06)) == :free
  expect gate.regime(2.0, each(1.07, 1.5, 2.0)) == :drowned
}

test "a gate is clear only when its lip is above the water on both sides" {
  gate = Gate { width: 1.0, sill: 10.0, opening: 0.5 }
  expect gate.regime(10.49, 10.4) == :clear
  expect gate.regime(9.0, 9.0) == :clear
  expect gate.regime(10.51, 10.0) == :free
  expect gate.regime(10.4, 10.51) == :drowned
}

test "a closed gate passes nothing" {
  expect opened(0.0).regime(2.0, 0.0) == :closed
  expect opened(0.0).flow(2.0, 0.0) == 0.0
}

test "nothing flows when the water is below the sill, or level" {
  expect opened(0.3).flow(-0.1, -2.0) == 0.0
  expect opened(0.3).flow(1.0, 1.0) == 0.0
}

test "a gate works the same way in both directions" {
  (gate, low) = (opened(each(0.3, 3.0)), each(0.0, 1.5))
  expect gate.flow(low, 2.0) == -gate.flow(2.0, low)
  expect gate.regime(low, 2.0) == gate.regime(2.0, low)
}

test "a free gate is within 5% of the textbook's discharge coefficient" {
  opening = each(0.05, 0.3, 0.6, 1.0)
  coefficient = 0.61 / (1.0 + 0.61 * opening / 2.0).sqrt()
  expected = coefficient * opening * (2.0 * 9.81 * 2.0).sqrt()
  expect is_within(0.05, opened(opening).flow(2.0, 0.0), expected)
}

test "a clear gate passes what a broad-crested weir does" {
  head = each(0.01, 0.4, 2.0)
  expect is_within(0.011, weir(3.0, 0.0).flow(head, -1.0), 1.705 * 3.0 * head.pow(1.5))
}

// The gap is widest just after a gate drowns, where the law bridges a jump in that solution.
test "a drowned gate is close to the exact solution of Henry's equations" {
  opening = each(0.05, 0.3, 0.6)
  (tail, gap) = each((1.6, 0.07), (1.8, 0.03), (1.99, 0.01))
  jet = 0.61 * opening
  k = 4.0 * jet * (1.0 - jet / tail)
  over_jet = k / 2.0 + (k * k / 4.0 - k * 2.0 + tail * tail).sqrt()
  expected = jet * (2.0 * 9.81 * (2.0 - over_jet)).sqrt()
  expect is_within(gap, opened(opening).flow(2.0, tail), expected)
}

// The law has no scale of its own, so one level above the gate stands for all.
test "backing up a gate slows it if it's drowned, not if it's free, and never suddenly" {
  for percent in 1..=120 {
    gate = opened(F64(percent) / 100.0)
    for millimeters in 1..990 {
      tail = F64(millimeters) / 1000.0
      (before, after) = (gate.flow(1.0, tail - 0.001), gate.flow(1.0, tail))
      expect 0.95 * before < after <= before
      if gate.regime(1.0, tail) is :free { expect after == before }
      if gate.regime(1.0, tail) is :drowned { expect after < before }
    }
  }
}

test "a wider opening or a higher level above never passes less" {
  for percent in 0..100 {
    tail = F64(percent) / 100.0
    for millimeters in 1..1200 {
      opening = F64(millimeters) / 1000.0
      flow = opened(opening).flow(1.0, tail)
      expect opened(opening + 0.001).flow(1.0, tail) >= flow
      expect opened(opening).flow(1.001, tail) > flow
    }
  }
}
