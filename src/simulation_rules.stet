// The terms that the claims on a simulation are written in.
part of simulation

// Whether every volume, total and flow is the same as in another canal.
pub spec fn Simulation.has_water_of(self, other: Simulation) -> Bool {
  identical(@ledger, other.ledger)
    and identical(@motions, other.motions)
    and identical(@gate_flows, other.gate_flows)
    and identical(@offtake_flows, other.offtake_flows)
    and identical(@stored_before, other.stored_before)
    and @latest_step == other.latest_step
}

// Whether the accounts would still fit in 64 bits if the headgate ran at its most for some time.
pub spec fn Simulation.has_room_for(self, micros: Int) -> Bool {
  @ledger.initial + @ledger.supplied + max_flow * micros <= max_water
}

// Whether no more was supplied than the headgate could pass in some time.
pub spec fn Simulation.gained_at_most(self, before: Ledger, micros: Int) -> Bool {
  @ledger.initial == before.initial and @ledger.supplied <= before.supplied + max_flow * micros
}

// Whether what last passed every sluice, weir and offtake runs downhill, by the levels that are
// shown. The tops that can be set are left to `tops_its_boards`.
pub spec fn Simulation.runs_downhill(self) -> Bool {
  @faces_run_downhill_from(0) and @farms_run_downhill_above(@grid.cells.size)
}

// The same as `runs_downhill`, except that the headgate only has to pass all of its flow under its
// gate. A new source depth can leave the headgate's last flow running uphill, but no other gate
// goes by the source's level, so this holds after every setting.
pub spec fn Simulation.runs_downhill_past_the_headgate(self) -> Bool {
  @faces_run_downhill_from(1)
    and @farms_run_downhill_above(@grid.cells.size)
    and @motions[0].flow == @gate_flows[0].under
}

// Whether the flows run downhill at `first_face` and at every face downstream of it.
spec fn Simulation.faces_run_downhill_from(self, first_face: Int) -> Bool {
  every index, face in @grid.faces {
    (flow, above, below) = (@motions[index].flow, @level_above(index), @level_below(index))
    index < first_face
      or if index < @grid.cells.size {
        face.allows(flow, above, below) and face.divides(flow, @gate_flows[index], above, below)
      } else {
        not flow < 0.0 and if flow > 0.0 { above > below }
      }
  }
}

// Whether what's shown going over boards, or the tail weir, comes from above their top. Raising
// them may undo this until the water next moves.
pub spec fn Simulation.tops_its_boards(self) -> Bool {
  every index, face in @grid.faces {
    (above, below) = (@level_above(index), @level_below(index))
    face.is_topped_by(@gate_flows[index], above, below)
      and if index == @grid.cells.size { face.allows(@motions[index].flow, above, below) }
  }
}

spec fn Simulation.level_below(self, face: Int) -> F64 {
  require 0 <= face <= @grid.cells.size

  if face == @grid.cells.size { @grid.cells[face - 1].bed } else { @level(face) }
}

// Whether the flows run downhill at the farms of every cell upstream of `end_cell`.
spec fn Simulation.farms_run_downhill_above(self, end_cell: Int) -> Bool {
  every index, outlet in @grid.outlets {
    flow = @offtake_flows[index]
    if outlet.cell < end_cell and flow != 0.0 {
      flow > 0.0 and outlet.gate.runs_downhill(@level(outlet.cell), outlet.ditch_level)
    }
  }
}

// Whether a face will run downhill once the farms have drawn.
spec fn Simulation.will_run_downhill(self, face: Int, micros: Micros) -> Bool {
  require 0 <= face < @grid.faces.size

  above = if face == 0 { @grid.source_level() } else { @final_level(face - 1, micros) }
  below = if face == @grid.cells.size {
    @grid.cells[face - 1].bed
  } else {
    @final_level(face, micros)
  }

  @grid.faces[face].allows(@motions[face].flow, above, below)
    and @grid.faces[face].divides(@motions[face].flow, @gate_flows[face], above, below)
    and @grid.faces[face].is_topped_by(@gate_flows[face], above, below)
}

spec fn Simulation.final_level(self, cell: Int, micros: Micros) -> F64 {
  require 0 <= cell < @grid.cells.size

  @grid.cells[cell].level(left_after_farms(@grid, cell, @ledger.stored[cell], micros))
}

spec fn left_after_farms(grid: Grid, cell: Int, stored: Int, micros: Micros) -> Int {
  require 0 <= cell < grid.cells.size, 0 <= stored <= max_water

  volume_left(grid.cells[cell], stored, grid.farms(cell), micros)
}

// No cell is over its banks, and any that has spilled is full to them.
spec fn Simulation.spilled_only_when_full(self, before: Ledger) -> Bool {
  before.spilled.size == @grid.cells.size and every index, cell in @grid.cells {
    has_spilled = @ledger.spilled[index] != before.spilled[index]
    if has_spilled {
      @ledger.stored[index] == cell.capacity
    } else {
      @ledger.stored[index] <= cell.capacity
    }
  }
}

pub spec fn Simulation.is_within_banks(self) -> Bool {
  every index, cell in @grid.cells { @ledger.stored[index] <= cell.capacity }
}

pub spec fn Simulation.is_full(self, cell: Int) -> Bool {
  0 <= cell < @grid.cells.size and @ledger.stored[cell] == @grid.cells[cell].capacity
}

// Whether each cell that has spilled was full at the end of one of the steps that were taken.
pub spec fn Simulation.spilled_only_in_full_steps(self, before: Ledger) -> Bool {
  before.spilled.size == @grid.cells.size and every cell, spilled in @ledger.spilled {
    spilled == before.spilled[cell]
      or any Simulation.step(stepped, _) returned _ { stepped.is_full(cell) }
  }
}

// Whether no closed farm or closed headgate has added to its total. No other gate has one.
pub spec fn Simulation.closed_gates_passed_nothing(self, before: Ledger) -> Bool {
  @closed_farms_got_nothing(before)
    and if @grid.is_closed(0) { @ledger.supplied == before.supplied }
}

pub spec fn Simulation.closed_gates_show_no_flow(self) -> Bool {
  @closed_sluices_show_no_flow_above(@grid.faces.size)
    and @closed_farms_show_no_flow_above(@grid.cells.size)
}

spec fn Simulation.closed_sluices_show_no_flow_above(self, end_face: Int) -> Bool {
  every face, flows in @gate_flows {
    if face < end_face and @grid.is_closed(face) { flows.under == 0.0 }
  }
}

spec fn Simulation.closed_farms_show_no_flow_above(self, end_cell: Int) -> Bool {
  every index, outlet in @grid.outlets {
    if outlet.cell < end_cell and outlet.gate.opening <= 0.0 { @offtake_flows[index] == 0.0 }
  }
}

spec fn Simulation.closed_farms_got_nothing(self, before: Ledger) -> Bool {
  before.delivered.size == @grid.outlets.size and every index, outlet in @grid.outlets {
    if outlet.gate.opening <= 0.0 { @ledger.delivered[index] == before.delivered[index] }
  }
}
