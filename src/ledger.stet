// Keeps account of the water. It's counted in whole milliliters, so that rounding can't lose any,
// and only this module can move it. The hydraulics say how much they want moved, and each method
// moves as much of that as is there.

pub type Milliliters = Int where it >= 0

// The most water that a ledger can account for. It leaves room in 64 bits for what a gate may ask.
pub const max_water = 9_100_000_000_000_000_000

pub const milliliters_per_cubic_meter = 1e6

pub type Ledger {
  pub readonly initial: Int,
  // What came in through the headgate, less any that ran back.
  pub readonly supplied: Int = 0,
  // For each cell.
  pub readonly stored: List<Milliliters>,
  // For each offtake.
  pub readonly delivered: List<Milliliters>,
  // For each cell.
  pub readonly spilled: List<Milliliters>,
  pub readonly passed: Milliliters = 0,
} where spilled.size == stored.size
  // Every drop is accounted for.
  claim @initial + @supplied == @stored.sum() + @delivered.sum() + @spilled.sum() + @passed
  claim 0 <= @initial <= max_water and @initial + @supplied <= max_water
  // Nothing can balance the accounts by changing what the canal began with.
  claim every method { @initial == old @initial }

pub fn Ledger.new(take stored: List<Milliliters>, offtake_count: Size) -> Ledger {
  proved require stored.sum() <= max_water
  claim result.initial == stored.sum() and result.supplied == 0

  initial = total(stored)
  spilled = List<Milliliters>.filled(stored.size, 0)
  Ledger { initial, stored, spilled, delivered: List<Milliliters>.filled(offtake_count, 0) }
}

pub fn total(amounts: [Milliliters]) -> Milliliters {
  proved require amounts.sum() <= max_water
  claim result == amounts.sum()

  var sum = 0
  for amount in amounts { sum += amount }
  sum
}

// Moves water across a face, and returns how much. Face n lies just upstream of cell n, so the
// first is the headgate and the last is the tail. A negative amount goes upstream.
pub fn Ledger.cross(edit self, face: Size, wanted: Int) -> Int {
  proved require face <= @stored.size, @stored.size > 0
  proved require if face == 0 { @initial + @supplied + wanted <= max_water }

  // It moves all that's wanted, unless that would overdraw a cell or come in over the tail.
  spec above = if face == 0 { max(wanted, 0) } else { (old @stored)[face - 1] }
  spec below = if face == (old @stored).size { 0 } else { (old @stored)[face] }
  claim result == max(-below, min(wanted, above))
  claim @supplied == old @supplied + if face == 0 { result } else { 0 }
  claim @passed == old @passed + if face == @stored.size { result } else { 0 }
  claim @delivered == old @delivered and @spilled == old @spilled
  claim every cell, amount in @stored {
    gained = if cell == face { result } else if cell == face - 1 { -result } else { 0 }
    amount == (old @stored)[cell] + gained
  }

  is_head = face == 0
  is_tail = face == @stored.size
  var amount = max(wanted, if is_tail { 0 } else { -@stored[face] })
  if not is_head { amount = min(amount, @stored[face - 1]) }

  if is_head { @supplied += amount } else { @stored[face - 1] -= amount }
  if is_tail { @passed += amount } else { @stored[face] += amount }
  amount
}

// Moves water from a cell to a farm, and returns how much.
pub fn Ledger.deliver(edit self, cell: Size, offtake: Size, wanted: Milliliters) -> Milliliters {
  proved require cell < @stored.size, offtake < @delivered.size
  claim result == min(wanted, (old @stored)[cell])
  claim @delivered[offtake] == (old @delivered)[offtake] + result
  claim @stored[cell] == (old @stored)[cell] - result
  claim every other, amount in @delivered { other == offtake or amount == (old @delivered)[other] }
  claim every other, amount in @stored { other == cell or amount == (old @stored)[other] }

  amount = min(wanted, @stored[cell])
  @stored[cell] -= amount
  @delivered[offtake] += amount
  amount
}

// Spills whatever a cell holds beyond its capacity.
pub fn Ledger.spill(edit self, cell: Size, capacity: Milliliters) {
  proved require cell < @stored.size
  claim @stored[cell] == min((old @stored)[cell], capacity)
  claim @spilled[cell] == (old @spilled)[cell] + max((old @stored)[cell] - capacity, 0)
  claim every other, amount in @stored { other == cell or amount == (old @stored)[other] }
  claim every other, amount in @spilled { other == cell or amount == (old @spilled)[other] }

  excess = @stored[cell] - capacity
  if excess <= 0 { return }

  @stored[cell] -= excess
  @spilled[cell] += excess
}
