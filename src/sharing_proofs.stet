// Proves that the farms in a cell never overdraw it, or draw it down below their own gates.
part of sharing

pub proof fn farms_draw_downhill(cell: Cell, volume: Volume, farms: Farms, micros: Micros) {
  require volume >= 0, farms.stand_on(cell)

  spec sharing = Sharing(cell, volume, farms, micros)
  spec left = volume_left(cell, volume, farms, micros)
  claim left >= 0
  claim every index in farms.indexes {
    outlet = farms.outlets[index]
    if sharing.share(outlet) > 0 {
      outlet.gate.runs_downhill(cell.level(left), outlet.ditch_level)
    }
  }

  shares_add_up(sharing, cell, volume, farms)
  more_water_stands_higher(cell, volume - sharing.taken(), left)
  more_water_stands_higher(cell, volume - sharing.taken() - 1, left)

  // A cell that had given up all of its water would be at its bed, where no farm wants any.
  if volume <= sharing.taken() {
    prove every index in farms.indexes { demand(farms.outlets[index], sharing.level, micros) == 0 }
    prove total_demand(farms, sharing.level, micros) == 0
  }
}

pub proof fn shares_so_far(sharing: Sharing, farms: Farms, done: Size) {
  require done < farms.indexes.size

  spec before = farms.indexes[..done].sum(farm => sharing.share(farms.outlets[farm]))
  spec after = farms.indexes[..done + 1].sum(farm => sharing.share(farms.outlets[farm]))
  claim after == before + sharing.share(farms.outlets[farms.indexes[done]])
  claim after <= sharing.given_to(farms)
}

// What the cell gives up to come down to `level`.
spec fn Sharing.taken(self) -> Int { @wanted - (@cutback?.excess else 0) }

// Whether the fields mean what their comments say.
spec fn Sharing.is_for(self, cell: Cell, volume: Volume, farms: Farms) -> Bool {
  @taken() >= 0
    and identical(@level, cell.level(volume - @taken()))
    and @wanted == total_demand(farms, @level, @micros)
    and if @cutback is some(cutback) {
      identical(cutback.next_level, cell.level(volume - @taken() - 1))
        and cutback.fall == @wanted - total_demand(farms, cutback.next_level, @micros)
    }
}

proof fn shares_add_up(sharing: Sharing, cell: Cell, volume: Volume, farms: Farms) {
  require sharing.is_for(cell, volume, farms)

  claim 0 <= sharing.given_to(farms) <= sharing.taken()
  claim if sharing.cutback is none { sharing.given_to(farms) == sharing.wanted }

  if sharing.cutback is some(cutback) {
    cuts_cover_the_excess(sharing, cutback, farms.outlets, farms.indexes)
    prove sharing.wanted - cutback.fall == farms.indexes.sum(
      index => demand(farms.outlets[index], cutback.next_level, sharing.micros)
    )

    // The farms' own falls add up to the whole fall, so their cuts add up to the excess at least.
    prove sharing.wanted - sharing.given_to(farms) >= cutback.excess
  }
}

// Each cut is rounded up, so together they're at least their fraction of the fall.
proof fn cuts_cover_the_excess(
  sharing: Sharing,
  cutback: Cutback,
  outlets: [Outlet],
  indexes: [Size],
) {
  require sharing.cutback is some(own) and identical(own, cutback)
  require every index in indexes { index < outlets.size }

  spec wanted = indexes.sum(index => demand(outlets[index], sharing.level, sharing.micros))
  spec next = indexes.sum(index => demand(outlets[index], cutback.next_level, sharing.micros))
  spec given = indexes.sum(index => sharing.share(outlets[index]))
  claim (wanted - given) * cutback.fall >= (wanted - next) * cutback.excess

  if indexes.size > 0 {
    cuts_cover_the_excess(sharing, cutback, outlets, indexes[..indexes.size - 1])
  }
}
