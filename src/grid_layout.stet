// Divides a plan's reaches into cells, joins them with faces, and places its offtakes.
part of grid

// Whether the grid has a sluice, and boards, for just the reaches that a plan gives them, and all
// of its offtakes.
pub spec fn Grid.has_gates_of(self, plan: Plan) -> Bool {
  @outlets.size == plan.offtakes.size
    and @heads.size == plan.reaches.size
    and every index, reach in plan.reaches {
      @has_sluice(index) == (reach.sluice is not none) and @has_boards(index) == reach.has_boards()
    }
}

pub spec fn Grid.has_source_of(self, plan: Plan) -> Bool {
  identical(@bed_level, plan.bed_level) and identical(@source_depth, plan.source_depth)
}

// Lays out a plan, with all of its gates closed.
pub fn Grid.new(plan: Plan) -> Grid fails BadPlan {
  claim succeeds == plan.is_sound()
  claim if succeeds { result.has_gates_of(plan) and result.has_source_of(plan) }

  plan.check()

  var cells = List<Cell>(), faces = List<Face>(), heads = List<Size>()
  var distance = 0.0, bed = plan.bed_level
  for index, reach in plan.reaches {
    invariant cells.size == plan.reaches[..index].sum(done => done.cells_needed(plan.cell_length))
    invariant cells.size <= max_cells and (cells.size == 0) == (index == 0)
    invariant bed.abs() <= 1e4 + 121.0 * F64(cells.size)
    invariant are_laid(cells, faces)
    invariant heads.size == index and are_heads(heads, cells.size)
    invariant index == 0 or heads[0] == 0
    invariant every done, head in heads {
      head + plan.reaches[done].cells_needed(plan.cell_length) <= cells.size
        and (faces[head] is :sluice(_, _)) == (plan.reaches[done].sluice is not none)
        and (faces[head] is :sluice(_, some(_))) == plan.reaches[done].has_boards()
    }

    heads.push(cells.size)
    bed -= reach.drop
    stretch = divide(reach, index, distance, bed, plan.cell_length)
    head = match cells.last() {
      none => sluice_face(reach.sluice else never, plan.bed_level, stretch[0])
      some(above) => join(above, stretch[0], reach)
    }

    lay(edit cells, edit faces, head, stretch)
    distance += reach.length
    bed -= reach.slope * reach.length
  }

  tail_weir_height = plan.tail_weir_height
  faces.push(:weir(weir_below(cells[cells.size - 1], tail_weir_height)))

  outlets = plan.offtakes.map(offtake => place_offtake(offtake, plan, cells, heads))
  outlets_by_cell = group_outlets(outlets, cells.size)
  (bed_level, source_depth) = (plan.bed_level, plan.source_depth)
  Grid { bed_level, source_depth, tail_weir_height, cells, faces, heads, outlets, outlets_by_cell }
}

// Whether some whole reaches have been laid, with a face above each of their cells.
spec fn are_laid(cells: [Cell], faces: [Face]) -> Bool {
  faces.size == cells.size
    and if cells.size > 0 {
      faces[0] is :sluice(_, none)
        and faces[cells.size - 1] is :open(_)
        and faces[cells.size - 1].stands_on(cells[cells.size - 1])
        and every index in 0..cells.size - 1 {
          fits_between(cells[index], faces[index], faces[index + 1])
        }
    }
}

// Adds the cells of one reach, below the face at its head.
fn lay(edit cells: List<Cell>, edit faces: List<Face>, head: Face, stretch: [Cell]) {
  proved require are_laid(cells, faces), stretch.size >= 2, head.stands_on(stretch[0])
  proved require if cells.last() is some(above) {
    head.stands_on(above)
  } else {
    head is :sluice(_, none)
  }

  claim are_laid(cells, faces) and cells.size == (old cells).size + stretch.size
  claim identical(faces[..=(old faces).size], old faces + [head])

  cells.extend(stretch)
  faces.push(head)
  faces.append(List.filled_by(stretch.size - 1, at => open_face(stretch[at], stretch[at + 1])))
}

// `distance` and `head_bed` say where the reach begins.
fn divide(reach: Reach, index: Size, distance: F64, head_bed: F64, cell_length: F64) -> List<Cell> {
  proved require reach.is_sound(), 1.0 <= cell_length <= 100.0, head_bed.abs() <= 1.5e7
  claim result.size == reach.cells_needed(cell_length)
  claim reach.length <= 102.0 * F64(result.size)

  count = reach.cell_count(cell_length)
  length = reach.length / F64(count)
  List.filled_by(count, position => {
    along = (F64(position) + 0.5) * length
    prove 0.0 <= along <= reach.length
    make_cell(reach, index, distance, head_bed, length, along)
  })
}

// `along` is the distance from the head of the reach to the cell's middle.
fn make_cell(
  reach: Reach,
  index: Size,
  distance: F64,
  head_bed: F64,
  length: Length,
  along: F64,
) -> Cell {
  proved require reach.is_sound(), head_bed.abs() <= 1.5e7, 0.0 <= along <= reach.length

  // The proof steps show that the cell meets its type's `where`.
  lowest_bed = head_bed - max(0.0, reach.slope * reach.length)
  bed = head_bed - reach.slope * along
  prove bed >= lowest_bed
  start_depth = max(0.0, reach.start_depth - (bed - lowest_bed))
  prove 0.0 <= start_depth <= reach.bank_height
  area = length * reach.width
  prove 0.0 <= area * start_depth <= area * reach.bank_height <= 4.05e5
  proof rounding_keeps_order(area * start_depth, area * reach.bank_height)
  proof capacity_is_close(area, reach.bank_height)
  Cell {
    reach: index,
    distance: distance + along,
    length,
    width: reach.width,
    bed,
    bank_height: reach.bank_height,
    roughness: reach.roughness,
    capacity: to_milliliters(area * reach.bank_height),
    start_volume: to_milliliters(area * start_depth),
  }
}

// Returns the face at the head of a reach. A step in the bed is a weir, since water falls off it
// and doesn't run down it.
fn join(above: Cell, below: Cell, reach: Reach) -> Face {
  proved require reach.is_sound()
  claim result.stands_on(above) and result.stands_on(below)
  claim (result is :sluice(_, _)) == (reach.sluice is not none)
  claim (result is :sluice(_, some(_))) == reach.has_boards()

  if reach.sluice is some(sluice) { return sluice_face(sluice, above.bed, below) }
  if reach.drop == 0.0 { return open_face(above, below) }
  :weir(weir(min(above.width, below.width), max(above.bed, below.bed)))
}

fn sluice_face(sluice: Sluice, bed_above: Elevation, below: Cell) -> Face {
  proved require 0.0 <= sluice.sill_height <= 20.0
  claim result is :sluice(gate, boards)
    and gate.sill >= bed_above
    and gate.sill >= below.bed
    and identical(boards, sluice.boards)

  sill = max(bed_above, below.bed) + sluice.sill_height
  :sluice(Gate { width: sluice.width, sill }, sluice.boards)
}

fn open_face(above: Cell, below: Cell) -> Face {
  claim never panics
  claim result is :open(_) and result.stands_on(above) and result.stands_on(below)

  lengths = above.length + below.length
  width = min(above.width, below.width)
  roughness = (above.roughness * above.length + below.roughness * below.length) / lengths

  // By Manning's formula, this is the least slope that keeps water at a ripple's speed. It's the
  // one for a depth of a sixth of the width.
  critical_slope = 8.0 / 3.0 * gravity * roughness * roughness / width.cbrt()
  :open(Section {
    width,
    bed: max(above.bed, below.bed),
    span: lengths / 2.0,
    roughness,
    may_be_steep: above.bed - below.bed > critical_slope * lengths / 2.0,
  })
}

fn place_offtake(offtake: Offtake, plan: Plan, cells: [Cell], heads: [Size]) -> Outlet {
  proved require plan.is_sound(), offtake.is_sound(plan.reaches), heads.size == plan.reaches.size
  proved require heads[offtake.reach] + plan.reaches[offtake.reach].cells_needed(plan.cell_length)
    <= cells.size
  claim result.is_in(cells)

  first = heads[offtake.reach]
  count = plan.reaches[offtake.reach].cell_count(plan.cell_length)

  // One that's at the very end of its reach belongs to the last cell.
  cell = first + (offtake.distance / cells[first].length).floor().to_int_clamped(0, count - 1)
  sill = cells[cell].bed + offtake.sill_height
  Outlet {
    cell,
    gate: Gate { width: offtake.width, sill },
    ditch_level: sill + offtake.ditch_depth,
  }
}

fn group_outlets(outlets: [Outlet], cell_count: Size) -> List<List<Size>> {
  proved require every outlet in outlets { outlet.cell < cell_count }
  claim result.size == cell_count and are_grouped(outlets, result)

  var by_cell = List.filled(cell_count, List<Size>())
  for index, outlet in outlets { by_cell[outlet.cell].push(index) }

  by_cell
}
