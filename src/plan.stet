// A canal as the trainer describes it. Lengths are in meters. The numbers are plain floats that
// `check` tests, since a ranged type would abort a C caller where this can give it a reason.

// A whole canal, from its source to its tail.
pub data Plan {
  // From upstream to downstream. The first one's sluice is the headgate.
  reaches: List<Reach>,
  offtakes: List<Offtake> = [],
  // The level of the bed at the headgate. Every level in a reading is on the same datum.
  bed_level: F64 = 0.0,
  // How far the river or reservoir behind the headgate starts above that bed.
  source_depth: F64,
  // The starting height of the weir that ends the last reach. With 0, the bed's end is its crest.
  tail_weir_height: F64 = 0.0,
  // The longest that a cell may be, from 1 to 100. Shorter cells give sharper waves and truer
  // delays, and take more time. A front may come early by up to six cells, or eight on a canal
  // that's flat for tens of kilometers. Each sluice or step may put it out by one more, either way,
  // or by several if its pond is deep. README.md says how to choose.
  cell_length: F64 = 50.0,
}

// A stretch of rectangular channel.
pub data Reach {
  length: F64,
  width: F64,
  // The bed's fall in each meter.
  slope: F64,
  // The height of the banks above the bed.
  bank_height: F64,
  // Manning's n, which is about 0.015 for concrete and 0.025 for earth.
  roughness: F64,
  // How far the bed steps down at the head of this reach.
  drop: F64 = 0.0,
  // The reach starts as a level pool, this deep at its lower end. With 0, it starts dry.
  start_depth: F64 = 0.0,
  // The gate at the head of this reach, if it has one.
  sluice: Sluice? = none,
}

// A gate across the canal.
pub data Sluice {
  width: F64,
  // The height of its sill above the higher of the beds on its two sides.
  sill_height: F64 = 0.0,
  // Any sluice but the headgate may have them.
  boards: Boards? = none,
}

// A weir beside a sluice, between the same two pools, whose height the trainer can set.
pub data Boards {
  width: F64,
  // How far their top is above the sluice's sill.
  height: F64,
}

// A gate in the bank, which leads to a farm.
pub data Offtake {
  // The index of the reach that it's on.
  reach: Int,
  // How far it is from the head of that reach.
  distance: F64,
  width: F64,
  // The height of its sill above the canal's bed, at the middle of the cell that it's in.
  sill_height: F64 = 0.0,
  // How far the water in the farm's ditch stands above that sill.
  ditch_depth: F64 = 0.0,
}

// The upper limits are well beyond any real canal, and keep counts of milliliters inside 64 bits.
pub const max_height = 20.0
const max_width = 200.0
pub const max_cells = 100_000
pub const max_offtakes = 1_000_000

// Each number in a plan, with its range.
pub table Field       | low: F64    | high: F64 {
  bed_level           | -1e4        | 1e4
  source_depth        | 0.0         | max_height
  tail_weir_height    | 0.0         | max_height
  cell_length         | 1.0         | 100.0
  reach_length        | 1.0         | 1e6
  reach_width         | 0.1         | max_width
  reach_slope         | -0.1        | 0.1
  reach_bank_height   | 0.1         | max_height
  reach_roughness     | 0.001       | 0.2
  reach_drop          | -max_height | max_height
  reach_start_depth   | 0.0         | max_height
  sluice_width        | 0.01        | max_width
  sluice_sill_height  | 0.0         | max_height
  offtake_width       | 0.01        | max_width
  offtake_sill_height | 0.0         | max_height
  offtake_ditch_depth | 0.0         | max_height
  boards_width        | 0.01        | max_width
  boards_height       | 0.0         | max_height
}

// `index` is that of the reach or the offtake that has the field. It's none for the plan's own.
pub data BadNumber { field: Field, index: Int? }

// Why a plan was refused.
pub type BadPlan =
  | out_of_range(BadNumber)
  // There's no first reach, or it has no sluice.
  | no_headgate
  // This reach's start_depth is more than its bank_height.
  | starts_over_banks(Int)
  // This offtake names a reach that isn't there, or a distance that's outside its reach.
  | offtake_off_canal(Int)
  | too_many_cells
  | too_many_offtakes
  | boards_at_headgate

BadPlan is Shown {
  fn text(self) -> Text {
    match self {
      :out_of_range(BadNumber { field, index }) => {
        place = if index is some(at) { "[{at}]" } else { "" }
        "{field.name}{place} must be from {field.low} to {field.high}"
      }
      :no_headgate => "the canal must begin with a reach that has a sluice"
      :starts_over_banks(reach) => "reach {reach} starts with water above its banks"
      :offtake_off_canal(offtake) => "offtake {offtake} isn't at a point on any reach"
      :too_many_cells => "the canal needs more than {max_cells} cells, so raise cell_length"
      :too_many_offtakes => "a canal can't have more than {max_offtakes} offtakes"
      :boards_at_headgate => "the headgate can't have boards"
    }
  }
}

spec fn Field.allows(self, value: F64) -> Bool { @low <= value <= @high }

// Whether a canal can be built from a plan.
pub spec fn Plan.is_sound(self) -> Bool {
  Field.bed_level.allows(@bed_level)
    and Field.source_depth.allows(@source_depth)
    and Field.tail_weir_height.allows(@tail_weir_height)
    and Field.cell_length.allows(@cell_length)
    and @reaches.size > 0
    and @reaches[0].sluice is not none
    and not @reaches[0].has_boards()
    and every reach in @reaches { reach.is_sound() }
    and @reaches.sum(reach => reach.cells_needed(@cell_length)) <= max_cells
    and @offtakes.size <= max_offtakes
    and every offtake in @offtakes { offtake.is_sound(@reaches) }
}

pub spec fn Reach.is_sound(self) -> Bool {
  Field.reach_length.allows(@length)
    and Field.reach_width.allows(@width)
    and Field.reach_slope.allows(@slope)
    and Field.reach_bank_height.allows(@bank_height)
    and Field.reach_roughness.allows(@roughness)
    and Field.reach_drop.allows(@drop)
    and Field.reach_start_depth.allows(@start_depth)
    and @start_depth <= @bank_height
    and if @sluice is some(sluice) {
      Field.sluice_width.allows(sluice.width)
        and Field.sluice_sill_height.allows(sluice.sill_height)
        and if sluice.boards is some(boards) {
          Field.boards_width.allows(boards.width) and Field.boards_height.allows(boards.height)
        }
    }
}

pub spec fn Reach.has_boards(self) -> Bool { @sluice is some(sluice) and sluice.boards is not none }

pub spec fn Offtake.is_sound(self, reaches: [Reach]) -> Bool {
  0 <= @reach < reaches.size
    and 0.0 <= @distance <= reaches[@reach].length
    and Field.offtake_width.allows(@width)
    and Field.offtake_sill_height.allows(@sill_height)
    and Field.offtake_ditch_depth.allows(@ditch_depth)
}

pub spec fn Reach.cells_needed(self, cell_length: F64) -> Int {
  claim result >= 2

  max(2, (@length / cell_length).ceil().to_int() else 0)
}

pub fn Plan.check(self) fails BadPlan {
  claim succeeds == @is_sound()

  check_range(:bed_level, @bed_level)
  check_range(:source_depth, @source_depth)
  check_range(:tail_weir_height, @tail_weir_height)
  check_range(:cell_length, @cell_length)
  if @reaches.is_empty() { fail :no_headgate }
  headgate = @reaches[0].sluice else fail :no_headgate
  if headgate.boards is not none { fail :boards_at_headgate }

  var cell_count = 0
  for index, reach in @reaches {
    invariant cell_count == @reaches[..index].sum(done => done.cells_needed(@cell_length))

    reach.check(index)
    cell_count += reach.cell_count(@cell_length)
    if cell_count > max_cells { fail :too_many_cells }
  }

  if @offtakes.size > max_offtakes { fail :too_many_offtakes }
  for index, offtake in @offtakes { offtake.check(index, @reaches) }
}

fn Reach.check(self, index: Int) fails BadPlan {
  claim succeeds == @is_sound()

  check_range(:reach_length, @length, index)
  check_range(:reach_width, @width, index)
  check_range(:reach_slope, @slope, index)
  check_range(:reach_bank_height, @bank_height, index)
  check_range(:reach_roughness, @roughness, index)
  check_range(:reach_drop, @drop, index)
  check_range(:reach_start_depth, @start_depth, index)
  if @start_depth > @bank_height { fail :starts_over_banks(index) }

  if @sluice is some(sluice) {
    check_range(:sluice_width, sluice.width, index)
    check_range(:sluice_sill_height, sluice.sill_height, index)
    if sluice.boards is some(boards) {
      check_range(:boards_width, boards.width, index)
      check_range(:boards_height, boards.height, index)
    }
  }
}

fn Offtake.check(self, index: Int, reaches: [Reach]) fails BadPlan {
  claim succeeds == @is_sound(reaches)

  reach = reaches.get(@reach) else fail :offtake_off_canal(index)
  if not 0.0 <= @distance <= reach.length { fail :offtake_off_canal(index) }

  check_range(:offtake_width, @width, index)
  check_range(:offtake_sill_height, @sill_height, index)
  check_range(:offtake_ditch_depth, @ditch_depth, index)
}

fn check_range(field: Field, value: F64, index: Int? = none) fails BadPlan {
  if not field.low <= value <= field.high { fail :out_of_range(BadNumber { field, index }) }
}

// A reach has at least two cells, so that no cell has a gate at both ends.
pub fn Reach.cell_count(self, cell_length: F64) -> Size {
  proved require @is_sound(), Field.cell_length.allows(cell_length)
  claim result == @cells_needed(cell_length)
  claim result <= 1_000_001
  claim 0.49 <= @length / F64(result) <= 101.0

  max(2, (@length / cell_length).ceil().to_int() else never)
}
