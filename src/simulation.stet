// Steps the water in a canal forward, a second at a time.
import ./channel { Motion, Side, next_motion }
import ./gate { gravity }
import ./grid { Grid, to_milliliters }
import ./ledger { Ledger, Milliliters, milliliters_per_cubic_meter }
import ./plan { BadPlan, Plan }

// The share of a cell that the fastest wave may cross in one step.
const courant_number = 0.5

pub type Simulation {
  pub readonly grid: Grid,
  pub readonly ledger: Ledger,
  // For each face, in the latest step.
  pub readonly motions: List<Motion>,
}

pub fn Simulation.new(plan: Plan) -> Simulation fails BadPlan {
  grid = Grid(plan)
  ledger = Ledger(grid.cells.map(cell => cell.start_volume), grid.outlets.size)
  motions = List.filled(grid.faces.size, Motion {})
  Simulation { grid, ledger, motions }
}

pub fn Simulation.level(self, cell: Size) -> F64 { @grid.cells[cell].level(@ledger.stored[cell]) }

// Runs one second, in as many steps as stability needs. Their lengths depend only on the water.
pub fn Simulation.run_second(edit self) {
  var left = 1.0
  loop {
    steps = (left * @crossing_rate() / courant_number).ceil()
    if not steps > 1.0 { break }

    @step(left / steps)
    left -= left / steps
  }

  @step(left)
}

// Returns the most cells that a wave could cross in a second. It takes every cell to be full, since
// a gate can fill a dry one in a single step.
fn Simulation.crossing_rate(self) -> F64 {
  var rate = 0.0
  for index, cell in @grid.cells {
    current = max(@motions[index].velocity.abs(), @motions[index + 1].velocity.abs())
    rate = max(rate, (current + (gravity * cell.bank_height).sqrt()) / cell.length)
  }

  rate
}

fn Simulation.step(edit self, seconds: F64) {
  @accelerate(seconds)
  @cross_open_faces(seconds)
}

// Finds the motion at every open face, from the state at the start of the step.
fn Simulation.accelerate(edit self, seconds: F64) {
  var previous = @motions[0]
  for face in 1..@grid.cells.size {
    now = @motions[face]
    if @grid.faces[face] is :open(section) {
      (above, below) = (@side(face - 1, previous), @side(face, @motions[face + 1]))
      @motions[face] = next_motion(section, now, above, below, seconds)
    }

    previous = now
  }
}

fn Simulation.side(self, cell: Size, beyond: Motion) -> Side {
  volume = F64(@ledger.stored[cell]) / milliliters_per_cubic_meter
  Side { level: @level(cell), volume, beyond }
}

fn Simulation.cross_open_faces(edit self, seconds: F64) {
  for index, face in @grid.faces {
    if face is not :open(_) { continue }

    moved = @ledger.cross(index, to_milliliters(@motions[index].flow * seconds))
    @motions[index].flow = flow_of(moved, seconds)
  }
}

fn flow_of(moved: Int, seconds: F64) -> F64 { F64(moved) / (milliliters_per_cubic_meter * seconds) }
