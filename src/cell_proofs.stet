// Proves that rounding keeps a cell's volumes and levels in order, and its capacity near its banks.
part of cell

pub proof fn more_water_stands_higher(cell: Cell, less: Int, more: Int) {
  require -(1 << 62) <= less <= more < 1 << 63

  claim cell.level(less) <= cell.level(more)

  (low, high) = (min(less, cell.capacity), min(more, cell.capacity))
  prove -5e18 <= F64(low) <= F64(high) <= 5e12
  prove 48_000.0 <= cell.length * cell.width * milliliters_per_cubic_meter <= 2.1e11
  prove -2e14 <= cell.depth(low) <= cell.depth(high) <= 2e14
  prove -2e7 <= cell.bed <= 2e7
}

pub proof fn rounding_keeps_order(less: F64, more: F64) {
  require 0.0 <= less <= more <= 4.05e5
  claim 0 <= to_milliliters(less) <= to_milliliters(more) <= max_capacity

  prove less * 1e6 <= more * 1e6
  prove (less * 1e6).round() <= (more * 1e6).round()
}

pub proof fn capacity_is_close(area: F64, height: F64) {
  require 0.048 <= area <= 20_300.0, 0.1 <= height <= 20.0
  claim (F64(to_milliliters(area * height)) / (area * 1e6) - height).abs() <= 2e-5
}
