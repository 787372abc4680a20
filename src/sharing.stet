// Shares out a cell's water among its farms, for one step.
//
// They all draw at once, each as its gate's law says for the level that they leave between them.
// The sums are of whole milliliters, so not even their rounding depends on the farms' order.
part sharing_proofs

import ./balance { Demand, balance_point, max_demand }
import ./cell { Cell, more_water_stands_higher }
import ./farms { Farms, Outlet }
import ./ledger { max_water }
import ./units { Micros, Passed }

// What a cell would hold if a gate gave or took some amount, which may overdraw it.
pub type Volume = Int where -max_demand <= it <= max_water + max_demand

// `wanted` is what the farms' gates would pass in all, at `level`.
pub type Sharing { level: F64, wanted: Demand, micros: Micros, cutback: Cutback? = none }

// A level moves by whole milliliters, so there may be none at which the farms want just what the
// cell has given up. They then want `excess` too much, and `fall` less than that at `next_level`,
// which is a milliliter lower. Each gives up the same fraction of its own part of that fall, so a
// large gate that's barely flowing doesn't short its neighbors.
type Cutback { next_level: F64, excess: Int, fall: Int } where 0 < excess <= fall

pub fn Sharing.new(cell: Cell, volume: Volume, farms: Farms, micros: Micros) -> Sharing {
  claim result.is_for(cell, volume, farms) and result.micros == micros

  first = total_demand(farms, cell.level(volume), micros)
  taken = balance_point(first, amount => total_demand(farms, cell.level(volume - amount), micros))
  level = cell.level(volume - taken)
  wanted = total_demand(farms, level, micros)
  if wanted == taken { return Sharing { level, wanted, micros } }

  next_level = cell.level(volume - taken - 1)
  fall = wanted - total_demand(farms, next_level, micros)
  Sharing { level, wanted, micros, cutback: Cutback { next_level, excess: wanted - taken, fall } }
}

// Returns what one of the farms gets.
pub fn Sharing.share(self, outlet: Outlet) -> Passed {
  claim if outlet.gate.opening <= 0.0 { result == 0 }

  wanted = demand(outlet, @level, @micros)
  cutback = @cutback else return wanted
  own_fall = wanted - demand(outlet, cutback.next_level, @micros)
  cut = own_fall.mul_div(cutback.excess, cutback.fall, :ceiling) else never
  wanted - cut
}

pub spec fn Sharing.given_to(self, farms: Farms) -> Int {
  farms.indexes.sum(index => @share(farms.outlets[index]))
}

// Returns what a cell holds once its farms have had their shares.
pub fn volume_left(cell: Cell, volume: Volume, farms: Farms, micros: Micros) -> Int {
  claim result == volume - Sharing(cell, volume, farms, micros).given_to(farms)
  claim volume - max_demand <= result <= volume

  if farms.indexes.is_empty() { return volume }

  sharing = Sharing(cell, volume, farms, micros)
  proof shares_add_up(sharing, cell, volume, farms)
  if sharing.cutback is none { return volume - sharing.wanted }
  volume - farms.sum(outlet => sharing.share(outlet))
}

fn total_demand(farms: Farms, level: F64, micros: Micros) -> Demand {
  farms.sum(outlet => demand(outlet, level, micros))
}

// Returns what an offtake would pass if the canal stayed at a level. A ditch never gives water
// back, as if it had a flap.
fn demand(outlet: Outlet, level: F64, micros: Micros) -> Passed {
  outlet.gate.volume(level, outlet.ditch_level, micros)
}
