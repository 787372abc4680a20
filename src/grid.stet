// A canal as cells, which hold water, and the faces between them, which pass it. Face n lies just
// upstream of cell n. The water itself is in the simulation.
part grid_layout, grid_settings

import ./cell { Cell, Elevation, Length, capacity_is_close, rounding_keeps_order, to_milliliters }
import ./face { Face, Section, fits_between, weir_below }
import ./farms { Farms, Outlet }
import ./gate { Gate, gravity, weir }
import ./plan { BadPlan, Boards, Offtake, Plan, Reach, Sluice, max_cells, max_offtakes }

pub type Grid {
  // The plan's level for the bed at the headgate, and how far the source stands above that.
  pub readonly bed_level: F64,
  pub readonly source_depth: F64,
  // How far the last face's crest is above the last cell's bed.
  pub readonly tail_weir_height: F64,
  pub readonly cells: List<Cell>,
  pub readonly faces: List<Face>,
  // The face at the head of each reach.
  pub readonly heads: List<Size>,
  pub readonly outlets: List<Outlet>,
  // For each cell, the indexes of its outlets.
  pub readonly outlets_by_cell: List<List<Size>>,
}
  claim 0 < @cells.size <= max_cells and @faces.size == @cells.size + 1
  claim @faces[0] is :sluice(_, none) and @faces[@cells.size] is :weir(_)
  claim identical(
    @faces[@cells.size],
    :weir(weir_below(@cells[@cells.size - 1], @tail_weir_height)),
  )
  claim every index, cell in @cells { fits_between(cell, @faces[index], @faces[index + 1]) }
  claim are_heads(@heads, @cells.size) and @heads.first() == 0
  claim @outlets.size <= max_offtakes and every outlet in @outlets { outlet.is_in(@cells) }
  claim @outlets_by_cell.size == @cells.size and are_grouped(@outlets, @outlets_by_cell)

spec fn are_heads(heads: [Size], cell_count: Int) -> Bool {
  every index, head in heads {
    head < cell_count and every other in 0..index { heads[other] < head }
  }
}

// Whether each outlet is listed under its own cell, and no other.
spec fn are_grouped(outlets: [Outlet], by_cell: [List<Size>]) -> Bool {
  every cell, indexes in by_cell {
    indexes.size <= outlets.size
      and every index in indexes { index < outlets.size and outlets[index].cell == cell }
  }
    and every index, outlet in outlets {
      outlet.cell < by_cell.size and by_cell[outlet.cell].has(index)
    }
}

pub fn Grid.source_level(self) -> F64 { @bed_level + @source_depth }

pub fn Grid.farms(self, cell: Size) -> Farms {
  proved require cell < @cells.size
  claim result.stand_on(@cells[cell])

  Farms(@outlets, @outlets_by_cell[cell])
}

pub spec fn Grid.is_closed(self, face: Int) -> Bool {
  @faces.get(face) is some(:sluice(gate, _)) and gate.opening <= 0.0
}

pub spec fn Grid.has_sluice(self, reach: Int) -> Bool {
  0 <= reach < @heads.size and @faces[@heads[reach]] is :sluice(_, _)
}

pub spec fn Grid.has_boards(self, reach: Int) -> Bool {
  0 <= reach < @heads.size and @faces[@heads[reach]] is :sluice(_, some(_))
}
