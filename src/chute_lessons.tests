// Builds the lessons on chutes, so that a test can speak of a chute's foot and of the sluice there
// without counting reaches.
import ../canal { Canal, CellReading, GateReading }
import ./lessons { is_about, last_cell, run }
import ./plan { Offtake, Plan, Reach, Sluice }

// The opening of a sluice that's lifted well out of the water.
pub const lifted = 5.0

// A canal that starts dry, below a source that's 2 m deep.
pub data ChutePlan {
  // The reaches from the headgate down to the foot.
  above: List<Reach>,
  // Any reach beyond the foot. Its sluice, if it has one, starts shut.
  below: Reach? = none,
  offtakes: List<Offtake> = [],
  headgate_opening: F64 = 0.4,
  tail_weir_height: F64 = 0.0,
  cell_length: F64 = 50.0,
}

pub fn with_sluice(reach: Reach, width: F64) -> Reach {
  Reach { ..reach, sluice: Sluice { width } }
}

pub type ChuteLesson { pub canal: Canal, plan: ChutePlan }

// Returns the lesson just as its headgate is opened.
pub fn ChutePlan.start(self) -> ChuteLesson {
  var reaches = copy @above
  if @below is some(reach) { reaches.push(reach) }

  var canal = Canal(Plan {
    reaches,
    offtakes: @offtakes,
    source_depth: 2.0,
    tail_weir_height: @tail_weir_height,
    cell_length: @cell_length,
  })

  canal.set_sluice(0, @headgate_opening)
  ChuteLesson { canal, plan: self }
}

// Returns the lesson after some time, with any sluice at the foot at one opening all along.
pub fn ChutePlan.play(self, time: Duration, opening: F64 = lifted) -> ChuteLesson {
  var lesson = @start()
  if @below?.sluice is not none { lesson.set_sluice(opening) }
  run(edit lesson.canal, time)
  lesson
}

// Returns the last cell above the foot.
pub fn ChuteLesson.foot(self) -> CellReading { last_cell(@canal, @plan.above.size - 1) }

pub fn ChuteLesson.cells_below(self) -> List<CellReading> {
  @canal.profile().filter(cell => cell.reach == @plan.above.size)
}

// Reads the sluice at the foot.
pub fn ChuteLesson.sluice(self) -> GateReading { @canal.sluice(@plan.above.size) }

pub fn ChuteLesson.set_sluice(edit self, opening: F64) {
  @canal.set_sluice(@plan.above.size, opening)
}

// Sets the sluice at the foot, and lets some time pass.
pub fn ChuteLesson.hold_sluice(edit self, opening: F64, time: Duration) {
  @set_sluice(opening)
  run(edit @canal, time)
}

// Lets some time pass, and returns the mean flow over the banks of the reach that ends at the foot.
pub fn ChuteLesson.spill_at_foot(edit self, time: Duration) -> F64 {
  before = @spilled_at_foot()
  run(edit @canal, time)
  F64(@spilled_at_foot() - before) / F64(time.micros())
}

fn ChuteLesson.spilled_at_foot(self) -> Int {
  @canal.profile().sum(cell => if cell.reach == @plan.above.size - 1 { cell.spilled } else { 0 })
}

// Plays an hour with the sluice lifted out, and then shuts it for a minute. An hour after it's
// lifted again, the water has to be as it was. Returns the sluice's first reading.
pub fn ChutePlan.expect_to_drain(self) -> GateReading {
  var lesson = @play(1h)
  before = lesson.sluice()
  lesson.hold_sluice(0.0, 1m)
  lesson.hold_sluice(lifted, 1h)

  after = lesson.sluice()
  expect after.regime == :clear and is_about(after.flow, before.flow)
  expect after.upstream_level.is_near(before.upstream_level, 0.01)
  before
}
