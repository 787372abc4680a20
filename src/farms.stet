// The offtakes, as the simulation sees them: each on a cell, and those of one cell together.
import ./balance { Demand }
import ./cell { Cell }
import ./gate { Gate, Regime }
import ./plan { max_offtakes }
import ./units { Passed }

// An offtake, in its place on the grid.
pub data Outlet { cell: Size, gate: Gate, ditch_level: F64 }

// `level` is the canal's. A ditch gives nothing back, so where a sluice would flow freely the other
// way, an offtake is just covered.
pub fn Outlet.regime(self, level: F64) -> Regime {
  regime = @gate.regime(level, @ditch_level)
  if regime is :free and not level > @ditch_level { :drowned } else { regime }
}

pub spec fn Outlet.is_in(self, cells: [Cell]) -> Bool {
  @cell < cells.size and @gate.sill >= cells[@cell].bed
}

// The outlets of one cell.
pub type Farms { pub readonly outlets: [Outlet], pub readonly indexes: [Size] }
  claim @indexes.size <= max_offtakes and every index in @indexes { index < @outlets.size }

pub fn Farms.new(outlets: [Outlet], indexes: [Size]) -> Farms {
  proved require indexes.size <= max_offtakes, every index in indexes { index < outlets.size }

  Farms { outlets, indexes }
}

// Whether no farm's sill is below a cell's bed.
pub spec fn Farms.stand_on(self, cell: Cell) -> Bool {
  every index in @indexes { @outlets[index].gate.sill >= cell.bed }
}

pub fn Farms.sum(self, amount: fn(Outlet) -> Passed) -> Demand {
  @indexes.sum(index => amount(@outlets[index]))
}
