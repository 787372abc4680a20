// The place where water passes from one cell to the next: open channel, a sluice or a weir.
import ./cell { Cell, Elevation, Width }
import ./crossing { Flows }
import ./gate { Gate, weir }
import ./plan { Boards }

// The channel where two cells meet with nothing between them.
pub data Section {
  width: Width,
  // The higher of the two beds.
  bed: Elevation,
  // The distance between the cells' middles.
  span: F64 where 0.4 <= it <= 110.0,
  roughness: F64 where 0.0009 <= it <= 0.22,
  // Whether the bed falls enough that some flow would run fast down it.
  may_be_steep: Bool = false,
}

pub type Face = open(Section) | sluice(Gate, Boards?) | weir(Gate)

// Returns the weir that boards make beside a gate.
pub fn weir_beside(gate: Gate, boards: Boards) -> Gate {
  weir(boards.width, gate.sill + boards.height)
}

// Returns the weir that ends a canal.
pub fn weir_below(last: Cell, height: F64) -> Gate { weir(last.width, last.bed + height) }

// Returns the weir that the face's boards make, if it has any.
pub fn Face.boards(self) -> Gate? {
  :sluice(gate, some(boards)) = self else return none
  weir_beside(gate, boards)
}

// Returns the width that a sluice spreads its water over, or 0 at any other face. With boards, it's
// the one width that gives the water the momentum of its two parts. That's at most their sum, and
// it doesn't jump when the boards begin to flow.
pub fn Face.spread(self, flows: Flows) -> F64 {
  :sluice(gate, beside) = self else return 0.0
  boards = beside else return gate.width
  if flows.over == 0.0 { return gate.width }

  flows.total().powi(2) / (flows.under.powi(2) / gate.width + flows.over.powi(2) / boards.width)
}

// Whether the face's floor is at or above a cell's bed.
pub spec fn Face.stands_on(self, cell: Cell) -> Bool {
  match self {
    :open(section) => section.bed >= cell.bed
    :sluice(gate, boards) => gate.sill >= cell.bed and if boards is some(own) { own.height >= 0.0 }
    :weir(gate) => gate.sill >= cell.bed
  }
}

// Whether a flow across the face goes with the levels on its two sides. In open channel, momentum
// can carry water uphill.
pub spec fn Face.allows(self, flow: F64, above: F64, below: F64) -> Bool {
  match self {
    :open(_) => true
    :sluice(gate, _) | :weir(gate) => gate.allows(flow, above, below)
  }
}

// Whether a sluice's flow is what goes under its gate plus what goes over any boards, and both of
// those go with the levels too.
pub spec fn Face.divides(self, flow: F64, parts: Flows, above: F64, below: F64) -> Bool {
  if self is :sluice(gate, boards) {
    flow == parts.under + parts.over
      and gate.allows(parts.under, above, below)
      and gate.allows(parts.over, above, below)
      and if boards is none { parts.over == 0.0 and flow == parts.under }
  }
}

// Whether what goes over any boards comes from above their top.
pub spec fn Face.is_topped_by(self, parts: Flows, above: F64, below: F64) -> Bool {
  if @boards() is some(crest) { crest.allows(parts.over, above, below) }
}

pub proof fn boards_stand_on_the_sill(face: Face, cell: Cell) {
  require face.stands_on(cell)

  claim if face is :sluice(gate, _) and face.boards() is some(crest) { crest.sill >= gate.sill }
}

// Whether a cell can lie between two faces. It can't have a gate at both ends.
pub spec fn fits_between(cell: Cell, upper: Face, lower: Face) -> Bool {
  upper.stands_on(cell) and lower.stands_on(cell) and (upper is :open(_) or lower is :open(_))
}
