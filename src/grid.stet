// Divides a plan into cells, which hold water, and the faces between them, which pass it. Face n
// lies just upstream of cell n. Each cell has a level bed, at the height of the canal's at its
// middle.
import ./balance { Demand }
import ./crossing { Flows }
import ./gate { Gate, Regime, gravity, weir }
import ./ledger { Milliliters, milliliters_per_cubic_meter }
import ./plan { BadPlan, Boards, Offtake, Plan, Reach, Sluice, max_cells, max_offtakes }
import ./units { Passed, conversion_is_bounded }

// These ranges follow from those of a plan, with room for rounding.
pub type Elevation = F64 where -2e7 <= it <= 2e7
pub type Length = F64 where 0.49 <= it <= 101.0
pub type Width = F64 where 0.1 <= it <= 200.0
pub const max_capacity = 410_000_000_000

pub data Cell {
  reach: Size,
  // From the headgate to the cell's middle.
  distance: F64,
  length: Length,
  width: Width,
  bed: Elevation,
  bank_height: F64 where 0.1 <= it <= 20.0,
  roughness: F64 where 0.001 <= it <= 0.2,
  // What it holds when it's full to its banks.
  capacity: Milliliters,
  start_volume: Milliliters,
}
  where start_volume <= capacity <= max_capacity
    and (F64(capacity) / (length * width * milliliters_per_cubic_meter) - bank_height).abs() <= 2e-5

// The channel where two cells meet with nothing between them.
pub data Section {
  width: Width,
  // The higher of the two beds.
  bed: Elevation,
  // The distance between the cells' middles.
  span: F64 where 0.4 <= it <= 110.0,
  roughness: F64 where 0.0009 <= it <= 0.22,
  // Whether the bed falls enough that some flow would run fast down it.
  may_be_steep: Bool = false,
}

pub type Face = open(Section) | sluice(Gate, Boards?) | weir(Gate)

// Returns the weir that boards make beside a gate.
pub fn weir_beside(gate: Gate, boards: Boards) -> Gate {
  weir(boards.width, gate.sill + boards.height)
}

// Returns the weir that ends a canal.
fn weir_below(last: Cell, height: F64) -> Gate { weir(last.width, last.bed + height) }

// Returns the weir that the face's boards make, if it has any.
pub fn Face.boards(self) -> Gate? {
  :sluice(gate, some(boards)) = self else return none
  weir_beside(gate, boards)
}

// Returns the width that a sluice spreads its water over, or 0 at any other face. With boards, it's
// the one width that gives the water the momentum of its two parts. That's at most their sum, and
// it doesn't jump when the boards begin to flow.
pub fn Face.spread(self, flows: Flows) -> F64 {
  :sluice(gate, beside) = self else return 0.0
  boards = beside else return gate.width
  if flows.over == 0.0 { return gate.width }

  flows.total().powi(2) / (flows.under.powi(2) / gate.width + flows.over.powi(2) / boards.width)
}

// Whether the face's floor is at or above a cell's bed.
pub spec fn Face.stands_on(self, cell: Cell) -> Bool {
  match self {
    :open(section) => section.bed >= cell.bed
    :sluice(gate, boards) => gate.sill >= cell.bed and if boards is some(own) { own.height >= 0.0 }
    :weir(gate) => gate.sill >= cell.bed
  }
}

// Whether a flow across the face goes with the levels on its two sides. In open channel, momentum
// can carry water uphill.
pub spec fn Face.runs_downhill(self, flow: F64, above: F64, below: F64) -> Bool {
  match self {
    :open(_) => true
    :sluice(gate, _) | :weir(gate) => gate.allows(flow, above, below)
  }
}

// Whether a sluice's flow is what goes under its gate plus what goes over any boards, and both of
// those go with the levels too.
pub spec fn Face.divides(self, flow: F64, parts: Flows, above: F64, below: F64) -> Bool {
  if self is :sluice(gate, boards) {
    flow == parts.under + parts.over
      and gate.allows(parts.under, above, below)
      and gate.allows(parts.over, above, below)
      and if boards is none { parts.over == 0.0 and flow == parts.under }
  }
}

// Whether what goes over any boards comes from above their top.
pub spec fn Face.is_topped_by(self, parts: Flows, above: F64, below: F64) -> Bool {
  if @boards() is some(crest) { crest.allows(parts.over, above, below) }
}

pub proof fn boards_stand_on_the_sill(face: Face, cell: Cell) {
  require face.stands_on(cell)

  claim if face is :sluice(gate, _) and face.boards() is some(crest) { crest.sill >= gate.sill }
}

// Whether a cell can lie between two faces. It can't have a gate at both ends.
pub spec fn Cell.fits_between(self, upper: Face, lower: Face) -> Bool {
  upper.stands_on(self) and lower.stands_on(self) and (upper is :open(_) or lower is :open(_))
}

// An offtake, in its place on the grid.
pub data Outlet { cell: Size, gate: Gate, ditch_level: F64 }

// `level` is the canal's. A ditch gives nothing back, so where a sluice would flow freely the other
// way, an offtake is just covered.
pub fn Outlet.regime(self, level: F64) -> Regime {
  regime = @gate.regime(level, @ditch_level)
  if regime is :free and not level > @ditch_level { :drowned } else { regime }
}

pub type Grid {
  // The plan's level for the bed at the headgate, and how far the source stands above that.
  pub readonly bed_level: F64,
  pub readonly source_depth: F64,
  // How far the last face's crest is above the last cell's bed.
  pub readonly tail_weir_height: F64,
  pub readonly cells: List<Cell>,
  pub readonly faces: List<Face>,
  // The face at the head of each reach.
  pub readonly heads: List<Size>,
  pub readonly outlets: List<Outlet>,
  // For each cell, the indexes of its outlets.
  pub readonly outlets_by_cell: List<List<Size>>,
}
  claim 0 < @cells.size <= max_cells and @faces.size == @cells.size + 1
  claim @faces[0] is :sluice(_, none) and @faces[@cells.size] is :weir(_)
  claim identical(
    @faces[@cells.size],
    :weir(weir_below(@cells[@cells.size - 1], @tail_weir_height)),
  )
  claim every index, cell in @cells { cell.fits_between(@faces[index], @faces[index + 1]) }
  claim are_heads(@heads, @cells.size) and @heads.first() == 0
  claim @outlets.size <= max_offtakes and every outlet in @outlets { outlet.is_in(@cells) }
  claim @outlets_by_cell.size == @cells.size and are_grouped(@outlets, @outlets_by_cell)

spec fn are_heads(heads: [Size], cell_count: Int) -> Bool {
  every index, head in heads {
    head < cell_count and every other in 0..index { heads[other] < head }
  }
}

spec fn Outlet.is_in(self, cells: [Cell]) -> Bool {
  @cell < cells.size and @gate.sill >= cells[@cell].bed
}

// Whether each outlet is listed under its own cell, and no other.
spec fn are_grouped(outlets: [Outlet], by_cell: [List<Size>]) -> Bool {
  every cell, indexes in by_cell {
    indexes.size <= outlets.size
      and every index in indexes { index < outlets.size and outlets[index].cell == cell }
  }
    and every index, outlet in outlets {
      outlet.cell < by_cell.size and by_cell[outlet.cell].has(index)
    }
}

pub fn Grid.source_level(self) -> F64 { @bed_level + @source_depth }

// The outlets of one cell.
pub type Farms { pub readonly outlets: [Outlet], pub readonly indexes: [Size] }
  claim @indexes.size <= max_offtakes and every index in @indexes { index < @outlets.size }

pub fn Farms.new(outlets: [Outlet], indexes: [Size]) -> Farms {
  proved require indexes.size <= max_offtakes, every index in indexes { index < outlets.size }

  Farms { outlets, indexes }
}

// Whether no farm's sill is below a cell's bed.
pub spec fn Farms.stand_on(self, cell: Cell) -> Bool {
  every index in @indexes { @outlets[index].gate.sill >= cell.bed }
}

pub fn Grid.farms(self, cell: Size) -> Farms {
  proved require cell < @cells.size
  claim result.stand_on(@cells[cell])

  Farms(@outlets, @outlets_by_cell[cell])
}

pub fn Farms.sum(self, amount: fn(Outlet) -> Passed) -> Demand {
  @indexes.sum(index => amount(@outlets[index]))
}

pub fn Grid.set_sluice(edit self, face: Size, opening: F64) {
  proved require face < @faces.size and @faces[face] is :sluice(_, _)
  claim @moved_only_sluice(old self, face, opening)

  :sluice(gate, boards) = @faces[face] else never
  @faces[face] = :sluice(Gate { ..gate, opening }, boards)
}

pub fn Grid.set_boards(edit self, face: Size, height: F64) {
  proved require face < @faces.size and @faces[face] is :sluice(_, some(_)), height >= 0.0
  claim @moved_only_boards(old self, face, height)

  :sluice(gate, some(boards)) = @faces[face] else never
  @faces[face] = :sluice(gate, Boards { ..boards, height })
}

pub fn Grid.set_tail_weir(edit self, height: F64) {
  proved require height >= 0.0
  claim @moved_only_tail_weir(old self, height)

  @tail_weir_height = height
  @faces[@cells.size] = :weir(weir_below(@cells[@cells.size - 1], height))
}

pub fn Grid.set_offtake(edit self, offtake: Size, opening: F64) {
  proved require offtake < @outlets.size
  claim @moved_only_offtake(old self, offtake, opening)

  @outlets[offtake].gate.opening = opening
}

pub fn Grid.set_source_depth(edit self, depth: F64) {
  claim @moved_only_source(old self, depth)

  @source_depth = depth
}

// Whether the grid is as it was, except that the sluice at a face has a new opening.
pub spec fn Grid.moved_only_sluice(self, before: Grid, face: Int, opening: F64) -> Bool {
  @has_layout_of(before)
    and identical(@source_depth, before.source_depth)
    and identical(@outlets, before.outlets)
    and identical(@tail_weir_height, before.tail_weir_height)
    and before.faces.get(face) is some(:sluice(gate, boards))
    and identical(
      @faces,
      before.faces.with_item_at(face, :sluice(Gate { ..gate, opening }, boards)),
    )
}

// The same, for the height of its boards.
pub spec fn Grid.moved_only_boards(self, before: Grid, face: Int, height: F64) -> Bool {
  @has_layout_of(before)
    and identical(@source_depth, before.source_depth)
    and identical(@outlets, before.outlets)
    and identical(@tail_weir_height, before.tail_weir_height)
    and before.faces.get(face) is some(:sluice(gate, some(boards)))
    and identical(@faces, before.faces.with_item_at(face, :sluice(gate, Boards {
      ..boards,
      height,
    })))
}

// The same, for the tail weir, whose crest goes with its height.
pub spec fn Grid.moved_only_tail_weir(self, before: Grid, height: F64) -> Bool {
  @has_layout_of(before)
    and identical(@source_depth, before.source_depth)
    and identical(@outlets, before.outlets)
    and identical(@tail_weir_height, height)
    and identical(@faces, before.faces.with_item_at(@cells.size, @faces[@cells.size]))
}

// The same, for an offtake.
pub spec fn Grid.moved_only_offtake(self, before: Grid, offtake: Int, opening: F64) -> Bool {
  @has_layout_of(before)
    and identical(@source_depth, before.source_depth)
    and identical(@faces, before.faces)
    and identical(@tail_weir_height, before.tail_weir_height)
    and before.outlets.get(offtake) is some(outlet)
    and identical(@outlets, before.outlets.with_item_at(offtake, Outlet {
      ..outlet,
      gate: Gate { ..outlet.gate, opening },
    }))
}

// The same, for the source's depth.
pub spec fn Grid.moved_only_source(self, before: Grid, depth: F64) -> Bool {
  @has_layout_of(before)
    and identical(@source_depth, depth)
    and identical(@faces, before.faces)
    and identical(@outlets, before.outlets)
    and identical(@tail_weir_height, before.tail_weir_height)
}

spec fn Grid.has_layout_of(self, other: Grid) -> Bool {
  identical(@bed_level, other.bed_level)
    and identical(@cells, other.cells)
    and @heads == other.heads
    and @outlets_by_cell == other.outlets_by_cell
}

pub spec fn Grid.is_closed(self, face: Int) -> Bool {
  @faces.get(face) is some(:sluice(gate, _)) and gate.opening <= 0.0
}

pub spec fn Grid.has_sluice(self, reach: Int) -> Bool {
  0 <= reach < @heads.size and @faces[@heads[reach]] is :sluice(_, _)
}

pub spec fn Grid.has_boards(self, reach: Int) -> Bool {
  0 <= reach < @heads.size and @faces[@heads[reach]] is :sluice(_, some(_))
}

// Whether the grid has a sluice, and boards, for just the reaches that a plan gives them, and all
// of its offtakes.
pub spec fn Grid.has_gates_of(self, plan: Plan) -> Bool {
  @outlets.size == plan.offtakes.size
    and @heads.size == plan.reaches.size
    and every index, reach in plan.reaches {
      @has_sluice(index) == (reach.sluice is not none) and @has_boards(index) == reach.has_boards()
    }
}

pub spec fn Grid.has_source_of(self, plan: Plan) -> Bool {
  identical(@bed_level, plan.bed_level) and identical(@source_depth, plan.source_depth)
}

// Lays out a plan, with all of its gates closed.
pub fn Grid.new(plan: Plan) -> Grid fails BadPlan {
  claim succeeds == plan.is_sound()
  claim if succeeds { result.has_gates_of(plan) and result.has_source_of(plan) }

  plan.check()

  var cells = List<Cell>(), faces = List<Face>(), heads = List<Size>()
  var distance = 0.0, bed = plan.bed_level
  for index, reach in plan.reaches {
    invariant cells.size == plan.reaches[..index].sum(done => done.cells_needed(plan.cell_length))
    invariant cells.size <= max_cells and (cells.size == 0) == (index == 0)
    invariant bed.abs() <= 1e4 + 121.0 * F64(cells.size)
    invariant are_laid(cells, faces)
    invariant heads.size == index and are_heads(heads, cells.size)
    invariant index == 0 or heads[0] == 0
    invariant every done, head in heads {
      head + plan.reaches[done].cells_needed(plan.cell_length) <= cells.size
        and (faces[head] is :sluice(_, _)) == (plan.reaches[done].sluice is not none)
        and (faces[head] is :sluice(_, some(_))) == plan.reaches[done].has_boards()
    }

    heads.push(cells.size)
    bed -= reach.drop
    stretch = divide(reach, index, distance, bed, plan.cell_length)
    head = match cells.last() {
      none => sluice_face(reach.sluice else never, plan.bed_level, stretch[0])
      some(above) => join(above, stretch[0], reach)
    }

    lay(edit cells, edit faces, head, stretch)
    distance += reach.length
    bed -= reach.slope * reach.length
  }

  tail_weir_height = plan.tail_weir_height
  faces.push(:weir(weir_below(cells[cells.size - 1], tail_weir_height)))

  outlets = plan.offtakes.map(offtake => place_offtake(offtake, plan, cells, heads))
  outlets_by_cell = group_outlets(outlets, cells.size)
  (bed_level, source_depth) = (plan.bed_level, plan.source_depth)
  Grid { bed_level, source_depth, tail_weir_height, cells, faces, heads, outlets, outlets_by_cell }
}

// Whether some whole reaches have been laid, with a face above each of their cells.
spec fn are_laid(cells: [Cell], faces: [Face]) -> Bool {
  faces.size == cells.size
    and if cells.size > 0 {
      faces[0] is :sluice(_, none)
        and faces[cells.size - 1] is :open(_)
        and faces[cells.size - 1].stands_on(cells[cells.size - 1])
        and every index in 0..cells.size - 1 {
          cells[index].fits_between(faces[index], faces[index + 1])
        }
    }
}

// Adds the cells of one reach, below the face at its head.
fn lay(edit cells: List<Cell>, edit faces: List<Face>, head: Face, stretch: [Cell]) {
  proved require are_laid(cells, faces), stretch.size >= 2, head.stands_on(stretch[0])
  proved require if cells.last() is some(above) {
    head.stands_on(above)
  } else {
    head is :sluice(_, none)
  }

  claim are_laid(cells, faces) and cells.size == (old cells).size + stretch.size
  claim identical(faces[..=(old faces).size], old faces + [head])

  cells.extend(stretch)
  faces.push(head)
  faces.append(List.filled_by(stretch.size - 1, at => open_face(stretch[at], stretch[at + 1])))
}

// `distance` and `head_bed` say where the reach begins.
fn divide(reach: Reach, index: Size, distance: F64, head_bed: F64, cell_length: F64) -> List<Cell> {
  proved require reach.is_sound(), 1.0 <= cell_length <= 100.0, head_bed.abs() <= 1.5e7
  claim result.size == reach.cells_needed(cell_length)
  claim reach.length <= 102.0 * F64(result.size)

  count = reach.cell_count(cell_length)
  length = reach.length / F64(count)
  List.filled_by(count, position => {
    along = (F64(position) + 0.5) * length
    prove 0.0 <= along <= reach.length
    make_cell(reach, index, distance, head_bed, length, along)
  })
}

// `along` is the distance from the head of the reach to the cell's middle.
fn make_cell(
  reach: Reach,
  index: Size,
  distance: F64,
  head_bed: F64,
  length: Length,
  along: F64,
) -> Cell {
  proved require reach.is_sound(), head_bed.abs() <= 1.5e7, 0.0 <= along <= reach.length

  // The proof steps show that the cell meets its type's `where`.
  lowest_bed = head_bed - max(0.0, reach.slope * reach.length)
  bed = head_bed - reach.slope * along
  prove bed >= lowest_bed
  start_depth = max(0.0, reach.start_depth - (bed - lowest_bed))
  prove 0.0 <= start_depth <= reach.bank_height
  area = length * reach.width
  prove 0.0 <= area * start_depth <= area * reach.bank_height <= 4.05e5
  proof rounding_keeps_order(area * start_depth, area * reach.bank_height)
  proof capacity_is_close(area, reach.bank_height)
  Cell {
    reach: index,
    distance: distance + along,
    length,
    width: reach.width,
    bed,
    bank_height: reach.bank_height,
    roughness: reach.roughness,
    capacity: to_milliliters(area * reach.bank_height),
    start_volume: to_milliliters(area * start_depth),
  }
}

// Returns the face at the head of a reach. A step in the bed is a weir, since water falls off it
// and doesn't run down it.
fn join(above: Cell, below: Cell, reach: Reach) -> Face {
  proved require reach.is_sound()
  claim result.stands_on(above) and result.stands_on(below)
  claim (result is :sluice(_, _)) == (reach.sluice is not none)
  claim (result is :sluice(_, some(_))) == reach.has_boards()

  if reach.sluice is some(sluice) { return sluice_face(sluice, above.bed, below) }
  if reach.drop == 0.0 { return open_face(above, below) }
  :weir(weir(min(above.width, below.width), max(above.bed, below.bed)))
}

fn sluice_face(sluice: Sluice, bed_above: Elevation, below: Cell) -> Face {
  proved require 0.0 <= sluice.sill_height <= 20.0
  claim result is :sluice(gate, boards)
    and gate.sill >= bed_above
    and gate.sill >= below.bed
    and identical(boards, sluice.boards)

  sill = max(bed_above, below.bed) + sluice.sill_height
  :sluice(Gate { width: sluice.width, sill }, sluice.boards)
}

fn open_face(above: Cell, below: Cell) -> Face {
  claim never panics
  claim result is :open(_) and result.stands_on(above) and result.stands_on(below)

  lengths = above.length + below.length
  width = min(above.width, below.width)
  roughness = (above.roughness * above.length + below.roughness * below.length) / lengths

  // By Manning's formula, this is the least slope that keeps water at a ripple's speed. It's the
  // one for a depth of a sixth of the width.
  critical_slope = 8.0 / 3.0 * gravity * roughness * roughness / width.cbrt()
  :open(Section {
    width,
    bed: max(above.bed, below.bed),
    span: lengths / 2.0,
    roughness,
    may_be_steep: above.bed - below.bed > critical_slope * lengths / 2.0,
  })
}

fn place_offtake(offtake: Offtake, plan: Plan, cells: [Cell], heads: [Size]) -> Outlet {
  proved require plan.is_sound(), offtake.is_sound(plan.reaches), heads.size == plan.reaches.size
  proved require heads[offtake.reach] + plan.reaches[offtake.reach].cells_needed(plan.cell_length)
    <= cells.size
  claim result.is_in(cells)

  first = heads[offtake.reach]
  count = plan.reaches[offtake.reach].cell_count(plan.cell_length)

  // One that's at the very end of its reach belongs to the last cell.
  cell = first + (offtake.distance / cells[first].length).floor().to_int_clamped(0, count - 1)
  sill = cells[cell].bed + offtake.sill_height
  Outlet {
    cell,
    gate: Gate { width: offtake.width, sill },
    ditch_level: sill + offtake.ditch_depth,
  }
}

fn group_outlets(outlets: [Outlet], cell_count: Size) -> List<List<Size>> {
  proved require every outlet in outlets { outlet.cell < cell_count }
  claim result.size == cell_count and are_grouped(outlets, result)

  var by_cell = List.filled(cell_count, List<Size>())
  for index, outlet in outlets { by_cell[outlet.cell].push(index) }

  by_cell
}

// Rounds a number of cubic meters.
fn to_milliliters(volume: F64) -> Int {
  proved require 0.0 <= volume <= 1e12

  (volume * milliliters_per_cubic_meter).round().to_int() else never
}

proof fn rounding_keeps_order(less: F64, more: F64) {
  require 0.0 <= less <= more <= 4.05e5
  claim 0 <= to_milliliters(less) <= to_milliliters(more) <= max_capacity

  prove less * 1e6 <= more * 1e6
  prove (less * 1e6).round() <= (more * 1e6).round()
}

proof fn capacity_is_close(area: F64, height: F64) {
  require 0.048 <= area <= 20_300.0, 0.1 <= height <= 20.0
  claim (F64(to_milliliters(area * height)) / (area * 1e6) - height).abs() <= 2e-5
}

pub fn Cell.depth(self, volume: Int) -> F64 {
  F64(volume) / (@length * @width * milliliters_per_cubic_meter)
}

// Water that's beyond the cell's capacity is on its way over the banks, and doesn't raise the
// level.
pub fn Cell.level(self, volume: Int) -> F64 {
  claim if volume >= 0 { result >= @bed }
  claim if volume <= 0 { result <= @bed }
  claim -1e15 <= result <= @bed + @bank_height + 1e-4
  claim if volume >= @capacity { result >= @bed + @bank_height - 1e-4 }

  spec area = @length * @width * milliliters_per_cubic_meter
  prove -2e7 <= @bed <= 2e7 and 48_000.0 <= area <= 2.1e11 and 0.1 <= @bank_height <= 20.0
  proof conversion_is_bounded(min(volume, @capacity))
  prove -9.3e18 <= F64(min(volume, @capacity)) <= F64(@capacity) <= 5e12
  prove -2e14 <= @depth(min(volume, @capacity)) <= F64(@capacity) / area <= @bank_height + 3e-5
  @bed + @depth(min(volume, @capacity))
}

pub proof fn more_water_stands_higher(cell: Cell, less: Int, more: Int) {
  require -(1 << 62) <= less <= more < 1 << 63

  claim cell.level(less) <= cell.level(more)

  (low, high) = (min(less, cell.capacity), min(more, cell.capacity))
  prove -5e18 <= F64(low) <= F64(high) <= 5e12
  prove 48_000.0 <= cell.length * cell.width * milliliters_per_cubic_meter <= 2.1e11
  prove -2e14 <= cell.depth(low) <= cell.depth(high) <= 2e14
  prove -2e7 <= cell.bed <= 2e7
}
