// Applies the trainer's settings. They're all that can change in a grid once it's laid out.
part of grid

pub fn Grid.set_sluice(edit self, face: Size, opening: F64) {
  proved require face < @faces.size and @faces[face] is :sluice(_, _)
  claim @moved_only_sluice(old self, face, opening)

  :sluice(gate, boards) = @faces[face] else never
  @faces[face] = :sluice(Gate { ..gate, opening }, boards)
}

pub fn Grid.set_boards(edit self, face: Size, height: F64) {
  proved require face < @faces.size and @faces[face] is :sluice(_, some(_)), height >= 0.0
  claim @moved_only_boards(old self, face, height)

  :sluice(gate, some(boards)) = @faces[face] else never
  @faces[face] = :sluice(gate, Boards { ..boards, height })
}

pub fn Grid.set_tail_weir(edit self, height: F64) {
  proved require height >= 0.0
  claim @moved_only_tail_weir(old self, height)

  @tail_weir_height = height
  @faces[@cells.size] = :weir(weir_below(@cells[@cells.size - 1], height))
}

pub fn Grid.set_offtake(edit self, offtake: Size, opening: F64) {
  proved require offtake < @outlets.size
  claim @moved_only_offtake(old self, offtake, opening)

  @outlets[offtake].gate.opening = opening
}

pub fn Grid.set_source_depth(edit self, depth: F64) {
  claim @moved_only_source(old self, depth)

  @source_depth = depth
}

// Whether the grid is as it was, except that the sluice at a face has a new opening.
pub spec fn Grid.moved_only_sluice(self, before: Grid, face: Int, opening: F64) -> Bool {
  @has_layout_of(before)
    and identical(@source_depth, before.source_depth)
    and identical(@outlets, before.outlets)
    and identical(@tail_weir_height, before.tail_weir_height)
    and before.faces.get(face) is some(:sluice(gate, boards))
    and identical(
      @faces,
      before.faces.with_item_at(face, :sluice(Gate { ..gate, opening }, boards)),
    )
}

// The same, for the height of its boards.
pub spec fn Grid.moved_only_boards(self, before: Grid, face: Int, height: F64) -> Bool {
  @has_layout_of(before)
    and identical(@source_depth, before.source_depth)
    and identical(@outlets, before.outlets)
    and identical(@tail_weir_height, before.tail_weir_height)
    and before.faces.get(face) is some(:sluice(gate, some(boards)))
    and identical(@faces, before.faces.with_item_at(face, :sluice(gate, Boards {
      ..boards,
      height,
    })))
}

// The same, for the tail weir, whose crest goes with its height.
pub spec fn Grid.moved_only_tail_weir(self, before: Grid, height: F64) -> Bool {
  @has_layout_of(before)
    and identical(@source_depth, before.source_depth)
    and identical(@outlets, before.outlets)
    and identical(@tail_weir_height, height)
    and identical(@faces, before.faces.with_item_at(@cells.size, @faces[@cells.size]))
}

// The same, for an offtake.
pub spec fn Grid.moved_only_offtake(self, before: Grid, offtake: Int, opening: F64) -> Bool {
  @has_layout_of(before)
    and identical(@source_depth, before.source_depth)
    and identical(@faces, before.faces)
    and identical(@tail_weir_height, before.tail_weir_height)
    and before.outlets.get(offtake) is some(outlet)
    and identical(@outlets, before.outlets.with_item_at(offtake, Outlet {
      ..outlet,
      gate: Gate { ..outlet.gate, opening },
    }))
}

// The same, for the source's depth.
pub spec fn Grid.moved_only_source(self, before: Grid, depth: F64) -> Bool {
  @has_layout_of(before)
    and identical(@source_depth, depth)
    and identical(@faces, before.faces)
    and identical(@outlets, before.outlets)
    and identical(@tail_weir_height, before.tail_weir_height)
}

spec fn Grid.has_layout_of(self, other: Grid) -> Bool {
  identical(@bed_level, other.bed_level)
    and identical(@cells, other.cells)
    and @heads == other.heads
    and @outlets_by_cell == other.outlets_by_cell
}
