import ./textbook { critical_flow, speed_of_head }

fn opened(opening: F64) -> Gate { Gate { width: 1.0, sill: 0.0, opening } }

fn is_within(share: F64, value: F64, expected: F64) -> Bool {
  (value - expected).abs() <= share * expected.abs()
}

test "a gate goes from free to drowned as the water below rises" {
  // The jet is 0.183 m deep at a Froude number of 4.456, so its jump rises to 1.065 m.
  gate = opened(0.3)
  expect gate.regime(2.0, each(-5.0, 0.0, 0.5, 1.06)) == :free
  expect gate.regime(2.0, each(1.07, 1.5, 2.0)) == :drowned
}

test "a gate is clear only when its lip is above the water on both sides" {
  gate = Gate { width: 1.0, sill: 10.0, opening: 0.5 }
  expect gate.regime(10.49, 10.4) == :clear
  expect gate.regime(9.0, 9.0) == :clear
  expect gate.regime(10.51, 10.0) == :free
  expect gate.regime(10.4, 10.51) == :drowned
}

test "a closed gate passes nothing" {
  expect opened(0.0).regime(2.0, 0.0) == :closed
  expect opened(0.0).flow(2.0, 0.0) == 0.0
}

test "nothing flows when the water is below the sill, or level" {
  expect opened(0.3).flow(-0.1, -2.0) == 0.0
  expect opened(0.3).flow(1.0, 1.0) == 0.0
}

test "a gate works the same way in both directions" {
  (gate, low) = (opened(each(0.3, 3.0)), each(0.0, 1.5))
  expect gate.flow(low, 2.0) == -gate.flow(2.0, low)
  expect gate.regime(low, 2.0) == gate.regime(2.0, low)
}

test "a free gate is within 5% of the textbook's discharge coefficient" {
  opening = each(0.05, 0.3, 0.6, 1.0)
  coefficient = 0.61 / (1.0 + 0.61 * opening / 2.0).sqrt()
  expected = coefficient * opening * speed_of_head(2.0)
  expect is_within(0.05, opened(opening).flow(2.0, 0.0), expected)
}

test "a clear gate passes what a broad-crested weir does" {
  head = each(0.01, 0.4, 2.0)
  expect is_within(0.011, weir(3.0, 0.0).flow(head, -1.0), critical_flow(head, 3.0))
}

// At these small openings, the gap narrows as the water below rises.
test "a drowned gate is close to the exact solution of Henry's equations" {
  opening = each(0.05, 0.3, 0.6)
  (tail, gap) = each((1.6, 0.07), (1.8, 0.03), (1.99, 0.01))
  jet = 0.61 * opening
  k = 4.0 * jet * (1.0 - jet / tail)
  over_jet = k / 2.0 + (k * k / 4.0 - k * 2.0 + tail * tail).sqrt()
  expected = jet * speed_of_head(2.0 - over_jet)
  expect is_within(gap, opened(opening).flow(2.0, tail), expected)
}

// Solves Henry's equations by bisection, for the flow through a meter's width of a drowned gate.
// Energy is kept as far as the jet, and momentum from there to the water below.
fn henrys_flow(opening: F64, head: F64, tail: F64) -> F64 {
  jet = 0.61 * opening

  // The water over the jet is the deepest that balances the momentum, so the search starts where
  // the surplus is least.
  var shallow = 2.0 * jet * (1.0 - jet / tail), deep = tail
  for _ in 0..50 {
    over_jet = (shallow + deep) / 2.0
    momentum = 2.0 * jet * jet * (head - over_jet)
    surplus = (over_jet * over_jet - tail * tail) / 2.0 + momentum / jet - momentum / tail
    if surplus > 0.0 { deep = over_jet } else { shallow = over_jet }
  }

  jet * speed_of_head(head - deep)
}

// Returns the share by which a drowned gate passes more than Henry's equations give.
fn excess_over_henry(gate: Gate, head: F64, tail: F64) -> F64 {
  flow = gate.flow(gate.sill + head, gate.sill + tail)
  flow / (gate.width * henrys_flow(gate.opening, head, tail)) - 1.0
}

test "a gate that's open 0.338 m between depths of 0.857 m and 0.647 m is 14% above Henry" {
  gate = Gate { width: 2.69, sill: 0.0, opening: 0.338 }
  expect gate.regime(0.857, 0.647) == :drowned
  expect (2.69 * henrys_flow(0.338, 0.857, 0.647)).is_near(1.649, 0.003)
  expect gate.flow(0.857, 0.647).is_near(1.877, 0.003)
}

// README.md quotes these figures.
test "over the whole drowned range, a gate passes from 0 to 14% more than Henry's equations give" {
  var widest = 0.0, widest_when_level = 0.0
  for step in 1..200 {
    gate = opened(F64(step) / 200.0)
    limit = drowning_depth(1.0, 0.61 * gate.opening)
    for position in 0..=100 {
      submergence = (F64(position) / 100.0).clamp(1e-6, 1.0 - 1e-6)
      tail = limit + (1.0 - limit) * submergence
      expect gate.regime(1.0, tail) == :drowned

      excess = excess_over_henry(gate, 1.0, tail)
      expect -1e-6 <= excess <= 0.14
      widest = max(widest, excess)
      if position == 100 { widest_when_level = max(widest_when_level, excess) }
    }
  }

  expect widest.is_near(0.139, 0.001)
  expect widest_when_level.is_near(0.134, 0.001)
}

type Millionths = Int where 1 <= it < 1_000_000

test "a drowned gate of any size, at any level, passes 0 to 14% more than Henry's equations give" (
  size: Millionths,
  lift: Millionths,
  submergence: Millionths,
  sill: i8,
) {
  head = 0.01 + 20.0 * F64(size) / 1e6
  gate = Gate { width: 3.0, sill: F64(sill), opening: head * F64(lift) / 1e6 }
  limit = drowning_depth(head, 0.61 * gate.opening)
  tail = limit + (head - limit) * F64(submergence) / 1e6
  expect -1e-4 <= excess_over_henry(gate, head, tail) <= 0.14
}

// Rule 9 is measured against the law, so no other test would notice a small change in it.
test "the gate law stays as it is" {
  (opening, head, tail, flow) = each(
    (0.3, 2.0, 0.5, 1.092642),
    (0.05, 2.0, 1.0, 0.140034),
    (0.338, 0.857, 0.647, 0.696977),
    (0.3, 1.39, 1.23, 0.382261),
    (1.9, 2.0, 1.99, 0.811175),
    (3.0, 2.0, 0.5, 4.772618),
    (3.0, 2.0, 1.9, 2.575588),
  )

  expect opened(opening).flow(head, tail).is_near(flow, 1e-6)
}

// The law has no scale of its own, so one level above the gate stands for all.
test "backing up a gate slows it if it's drowned, not if it's free, and never suddenly" {
  for percent in 1..=120 {
    gate = opened(F64(percent) / 100.0)
    for millimeters in 1..990 {
      tail = F64(millimeters) / 1000.0
      (before, after) = (gate.flow(1.0, tail - 0.001), gate.flow(1.0, tail))
      expect 0.95 * before < after <= before
      if gate.regime(1.0, tail) is :free { expect after == before }
      if gate.regime(1.0, tail) is :drowned { expect after < before }
    }
  }
}

test "a wider opening or a higher level above never passes less" {
  for percent in 0..100 {
    tail = F64(percent) / 100.0
    for millimeters in 1..1200 {
      opening = F64(millimeters) / 1000.0
      flow = opened(opening).flow(1.0, tail)
      expect opened(opening + 0.001).flow(1.0, tail) >= flow
      expect opened(opening).flow(1.001, tail) > flow
    }
  }
}

test "the largest gate passes under a third of the cap, and its volume is its flow" {
  gate = Gate { width: 200.0, sill: 0.0, opening: 20.0 }
  expect gate.flow(20.0, 0.0).is_near(30_185.0, 1.0)
  expect F64(gate.volume(20.0, 0.0, 1_000_000)).is_near(gate.flow(20.0, 0.0) * 1e6, 1.0)
  expect gate.volume(0.0, 20.0, 1_000_000) == 0
}

// The proof of the cap leaves these out.
test "a vanishing opening or depth passes nothing" {
  tiny = each(5e-324, 1e-300, 1e-160, 1e-30, 1e-20)
  (opening, head) =
    each((tiny, tiny), (tiny, 2.0 * tiny), (tiny, 1e-25), (tiny, 20.0), (20.0, tiny))
  tail = each(-1.0, -tiny / 4.0, 0.0, tiny / 2.0, head / 2.0, 0.99 * head)
  expect Gate { width: 200.0, sill: 0.0, opening }.volume(head, tail, 1_000_000) == 0
}

test "boards are dry, free or drowned by the levels on both sides, whichever is higher" {
  (high, low, state) = each(
    (10.0, 10.0, BoardsState.dry),
    (9.9, 5.0, BoardsState.dry),
    (10.001, 10.0, BoardsState.free),
    (12.0, 5.0, BoardsState.free),
    (12.0, 11.433, BoardsState.free),
    (12.0, 11.435, BoardsState.drowned),
    (10.1, 10.1, BoardsState.drowned),
  )

  boards = weir(3.0, 10.0)
  expect (boards.state_as_boards(high, low), boards.state_as_boards(low, high)) == (state, state)
}

test "backing boards up slows them just when they read drowned" {
  boards = weir(3.0, 0.0)
  for millimeters in 0..=1000 {
    tail = F64(millimeters) / 1000.0
    is_held_back = boards.flow(1.0, tail) < boards.flow(1.0, -1.0)
    expect is_held_back == (boards.state_as_boards(1.0, tail) is :drowned)
  }
}
