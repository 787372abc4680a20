// A short length of canal that holds water. Its bed is level, at the height of the canal's at its
// middle.
part cell_proofs

import ./ledger { Milliliters, milliliters_per_cubic_meter }
import ./units { conversion_is_bounded }

// These ranges follow from those of a plan, with room for rounding.
pub type Elevation = F64 where -2e7 <= it <= 2e7
pub type Length = F64 where 0.49 <= it <= 101.0
pub type Width = F64 where 0.1 <= it <= 200.0
pub const max_capacity = 410_000_000_000

pub data Cell {
  reach: Size,
  // From the headgate to the cell's middle.
  distance: F64,
  length: Length,
  width: Width,
  bed: Elevation,
  bank_height: F64 where 0.1 <= it <= 20.0,
  roughness: F64 where 0.001 <= it <= 0.2,
  // What it holds when it's full to its banks.
  capacity: Milliliters,
  start_volume: Milliliters,
}
  where start_volume <= capacity <= max_capacity
    and (F64(capacity) / (length * width * milliliters_per_cubic_meter) - bank_height).abs() <= 2e-5

pub fn Cell.depth(self, volume: Int) -> F64 {
  F64(volume) / (@length * @width * milliliters_per_cubic_meter)
}

// Water that's beyond the cell's capacity is on its way over the banks, and doesn't raise the
// level.
pub fn Cell.level(self, volume: Int) -> F64 {
  claim if volume >= 0 { result >= @bed }
  claim if volume <= 0 { result <= @bed }
  claim -1e15 <= result <= @bed + @bank_height + 1e-4
  claim if volume >= @capacity { result >= @bed + @bank_height - 1e-4 }

  spec area = @length * @width * milliliters_per_cubic_meter
  prove -2e7 <= @bed <= 2e7 and 48_000.0 <= area <= 2.1e11 and 0.1 <= @bank_height <= 20.0
  proof conversion_is_bounded(min(volume, @capacity))
  prove -9.3e18 <= F64(min(volume, @capacity)) <= F64(@capacity) <= 5e12
  prove -2e14 <= @depth(min(volume, @capacity)) <= F64(@capacity) / area <= @bank_height + 3e-5
  @bed + @depth(min(volume, @capacity))
}

// Rounds a number of cubic meters.
pub fn to_milliliters(volume: F64) -> Int {
  proved require 0.0 <= volume <= 1e12

  (volume * milliliters_per_cubic_meter).round().to_int() else never
}
