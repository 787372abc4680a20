// Divides a plan into cells, which hold water, and the faces between them, which pass it. Face n
// lies just upstream of cell n. Each cell has a level bed, at the height of the canal's at its
// middle.
import ./gate { Gate, weir }
import ./ledger { Milliliters, milliliters_per_cubic_meter }
import ./plan { BadPlan, Plan, Reach, Sluice }

pub data Cell {
  reach: Size,
  // From the headgate to the cell's middle.
  distance: F64,
  length: F64,
  width: F64,
  bed: F64,
  bank_height: F64,
  roughness: F64,
  // What it holds when it's full to its banks.
  capacity: Milliliters,
  start_volume: Milliliters,
}

// The channel where two cells meet with nothing between them.
pub data Section {
  width: F64,
  // The higher of the two beds.
  bed: F64,
  // The distance between the cells' middles.
  span: F64,
  roughness: F64,
}

pub type Face = open(Section) | sluice(Gate) | weir(Gate)

// An offtake, in its place on the grid.
pub data Outlet { cell: Size, gate: Gate, ditch_level: F64 }

pub data Grid {
  source_level: F64,
  cells: List<Cell>,
  faces: List<Face>,
  // The face at the head of each reach.
  heads: List<Size>,
  outlets: List<Outlet>,
  // For each cell, the indexes of its outlets.
  outlets_by_cell: List<List<Size>>,
}

// The outlets of one cell.
pub data Farms { outlets: [Outlet], indexes: [Size] }

pub fn Grid.farms(self, cell: Size) -> Farms {
  Farms { outlets: @outlets, indexes: @outlets_by_cell[cell] }
}

pub fn Farms.sum(self, amount: fn(Outlet) -> Int) -> Int {
  @indexes.sum(index => amount(@outlets[index]))
}

// Lays out a plan, with all of its gates closed.
pub fn Grid.new(plan: Plan) -> Grid fails BadPlan {
  plan.check()

  var cells = List<Cell>(), faces = List<Face>(), heads = List<Size>()
  var distance = 0.0, bed = plan.bed_level
  for index, reach in plan.reaches {
    heads.push(cells.size)
    bed -= reach.drop
    for position, cell in divide(reach, index, distance, bed, plan.cell_length) {
      faces.push(match cells.last() {
        none =>
          sluice_face(reach.sluice else panic("the plan has a headgate"), plan.bed_level, cell)
        some(above) => if position == 0 { join(above, cell, reach) } else { open_face(above, cell) }
      })

      cells.push(cell)
    }

    distance += reach.length
    bed -= reach.slope * reach.length
  }

  last = cells.last() else panic("the plan has a reach")
  faces.push(:weir(weir(last.width, last.bed + plan.tail_weir_height)))

  outlets = place_offtakes(plan, cells, heads)
  var outlets_by_cell = List.filled(cells.size, List<Size>())
  for index, outlet in outlets { outlets_by_cell[outlet.cell].push(index) }

  source_level = plan.bed_level + plan.source_depth
  Grid { source_level, cells, faces, heads, outlets, outlets_by_cell }
}

// `distance` and `head_bed` say where the reach begins.
fn divide(reach: Reach, index: Size, distance: F64, head_bed: F64, cell_length: F64) -> List<Cell> {
  count = reach.cell_count(cell_length)
  length = reach.length / F64(count)
  lowest_bed = head_bed - max(0.0, reach.slope * reach.length)

  List.filled_by(count, position => {
    along = (F64(position) + 0.5) * length
    bed = head_bed - reach.slope * along
    start_depth = max(0.0, reach.start_depth - (bed - lowest_bed))
    Cell {
      reach: index,
      distance: distance + along,
      length,
      width: reach.width,
      bed,
      bank_height: reach.bank_height,
      roughness: reach.roughness,
      capacity: to_milliliters(length * reach.width * reach.bank_height),
      start_volume: to_milliliters(length * reach.width * start_depth),
    }
  })
}

// Returns the face at the head of a reach. A step in the bed is a weir, since water falls off it
// and doesn't run down it.
fn join(above: Cell, below: Cell, reach: Reach) -> Face {
  if reach.sluice is some(sluice) { return sluice_face(sluice, above.bed, below) }
  if reach.drop == 0.0 { return open_face(above, below) }
  :weir(weir(min(above.width, below.width), max(above.bed, below.bed)))
}

fn sluice_face(sluice: Sluice, bed_above: F64, below: Cell) -> Face {
  :sluice(Gate { width: sluice.width, sill: max(bed_above, below.bed) + sluice.sill_height })
}

fn open_face(above: Cell, below: Cell) -> Face {
  lengths = above.length + below.length
  :open(Section {
    width: min(above.width, below.width),
    bed: max(above.bed, below.bed),
    span: lengths / 2.0,
    roughness: (above.roughness * above.length + below.roughness * below.length) / lengths,
  })
}

fn place_offtakes(plan: Plan, cells: [Cell], heads: [Size]) -> List<Outlet> {
  plan.offtakes.map(offtake => {
    first = heads[offtake.reach]
    count = plan.reaches[offtake.reach].cell_count(plan.cell_length)

    // One that's at the very end of its reach belongs to the last cell.
    cell = first + (offtake.distance / cells[first].length).floor().to_int_clamped(0, count - 1)
    sill = cells[cell].bed + offtake.sill_height
    Outlet {
      cell,
      gate: Gate { width: offtake.width, sill },
      ditch_level: sill + offtake.ditch_depth,
    }
  })
}

// Rounds a number of cubic meters, which may be negative.
pub fn to_milliliters(volume: F64) -> Int {
  (volume * milliliters_per_cubic_meter).round().to_int() else panic("a volume is out of range")
}

pub fn Cell.depth(self, volume: Int) -> F64 {
  F64(volume) / (@length * @width * milliliters_per_cubic_meter)
}

// Water that's beyond the cell's capacity is on its way over the banks, and doesn't raise the
// level.
pub fn Cell.level(self, volume: Int) -> F64 { @bed + @depth(min(volume, @capacity)) }
