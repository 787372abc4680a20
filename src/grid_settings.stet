// Applies the trainer's settings. They're all that can change in a grid once it's laid out.
part of grid

pub fn Grid.set_sluice(edit self, face: Size, opening: F64) {
  proved require face < @faces.size and @faces[face] is :sluice(_, _)
  claim @moved_only_sluice(old self, face, opening)

  :sluice(gate, boards) = @faces[face] else never
  @faces[face] = :sluice(Gate { ..gate, opening }, boards)
}

pub fn Grid.set_boards(edit self, face: Size, height: F64) {
  proved require face < @faces.size and @faces[face] is :sluice(_, some(_)), height >= 0.0
  claim @moved_only_boards(old self, face, height)

  :sluice(gate, some(boards)) = @faces[face] else never
  @faces[face] = :sluice(gate, Boards { ..boards, height })
}

pub fn Grid.set_tail_weir(edit self, height: F64) {
  proved require height >= 0.0
  claim @moved_only_tail_weir(old self, height)

  @tail_weir_height = height
  @faces[@cells.size] = :weir(weir_below(@cells[@cells.size - 1], height))
}

pub fn Grid.set_offtake(edit self, offtake: Size, opening: F64) {
  proved require offtake < @outlets.size
  claim @moved_only_offtake(old self, offtake, opening)

  @outlets[offtake].gate.opening = opening
}

pub fn Grid.set_source_depth(edit self, depth: F64) {
  claim @moved_only_source(old self, depth)

  @source_depth = depth
}

// Whether the grid is exactly as it was, except that the sluice at a face has a new opening.
pub spec fn Grid.moved_only_sluice(self, before: Grid, face: Int, opening: F64) -> Bool {
  before.faces.get(face) is some(:sluice(gate, boards))
    and @replaced_only_face(before, face, :sluice(Gate { ..gate, opening }, boards))
}

// The same, for the height of its boards.
pub spec fn Grid.moved_only_boards(self, before: Grid, face: Int, height: F64) -> Bool {
  before.faces.get(face) is some(:sluice(gate, some(boards)))
    and @replaced_only_face(before, face, :sluice(gate, Boards { ..boards, height }))
}

spec fn Grid.replaced_only_face(self, before: Grid, face: Int, replacement: Face) -> Bool {
  identical(self, Grid { ..before, faces: before.faces.with_item_at(face, replacement) })
}

// The tail weir's face moves too, since a claim on Grid ties its crest to its height.
pub spec fn Grid.moved_only_tail_weir(self, before: Grid, height: F64) -> Bool {
  faces = before.faces.with_item_at(@cells.size, @faces[@cells.size])
  identical(self, Grid { ..before, tail_weir_height: height, faces })
}

pub spec fn Grid.moved_only_offtake(self, before: Grid, offtake: Int, opening: F64) -> Bool {
  outlet = before.outlets.get(offtake) else return false
  moved = Outlet { ..outlet, gate: Gate { ..outlet.gate, opening } }
  identical(self, Grid { ..before, outlets: before.outlets.with_item_at(offtake, moved) })
}

pub spec fn Grid.moved_only_source(self, before: Grid, depth: F64) -> Bool {
  identical(self, Grid { ..before, source_depth: depth })
}
