import ./samples { channel, gated, two_farms }

test "a sound plan is accepted" { expect two_farms().check() succeeds }

fn with_boards(boards: Boards) -> Sluice { Sluice { width: 1.0, boards } }

fn with_number(field: Field, value: F64) -> Plan {
  var plan = two_farms()
  match field {
    :bed_level => plan.bed_level = value
    :source_depth => plan.source_depth = value
    :tail_weir_height => plan.tail_weir_height = value
    :cell_length => plan.cell_length = value
    :reach_length => plan.reaches[1].length = value
    :reach_width => plan.reaches[1].width = value
    :reach_slope => plan.reaches[1].slope = value
    :reach_bank_height => plan.reaches[1].bank_height = value
    :reach_roughness => plan.reaches[1].roughness = value
    :reach_drop => plan.reaches[1].drop = value
    :reach_start_depth => plan.reaches[1].start_depth = value
    :sluice_width => plan.reaches[1].sluice = Sluice { width: value }
    :sluice_sill_height => plan.reaches[1].sluice = Sluice { width: 1.0, sill_height: value }
    :offtake_width => plan.offtakes[1].width = value
    :offtake_sill_height => plan.offtakes[1].sill_height = value
    :offtake_ditch_depth => plan.offtakes[1].ditch_depth = value
    :boards_width => plan.reaches[1].sluice = with_boards(Boards { width: value, height: 1.0 })
    :boards_height => plan.reaches[1].sluice = with_boards(Boards { width: 3.0, height: value })
  }

  plan
}

test "any number that's out of range is refused, by name" {
  field = each(Field.all)
  value = each(field.low - 0.001, field.high + 0.001, F64.nan(), F64.infinity())
  is_plans_own = field is :bed_level | :source_depth | :tail_weir_height | :cell_length
  expected = BadNumber { field, index: if is_plans_own { none } else { 1 } }
  expect with_number(field, value).check() fails :out_of_range(expected)
}

// The claims and the test above take the ranges from the table, so they'd miss a change in it.
test "each number has the range that trainers were given" {
  field = each(Field.all)
  expect (field.low, field.high) == match field {
    :bed_level => (-10_000.0, 10_000.0)
    :cell_length => (1.0, 100.0)
    :reach_length => (1.0, 1e6)
    :reach_width => (0.1, 200.0)
    :reach_slope => (-0.1, 0.1)
    :reach_bank_height => (0.1, 20.0)
    :reach_roughness => (0.001, 0.2)
    :reach_drop => (-20.0, 20.0)
    :sluice_width | :offtake_width | :boards_width => (0.01, 200.0)
    :source_depth | :reach_start_depth | :offtake_ditch_depth | :boards_height => (0.0, 20.0)
    :tail_weir_height | :sluice_sill_height | :offtake_sill_height => (0.0, 20.0)
  }
}

test "a canal needs a headgate" {
  expect Plan { reaches: [], source_depth: 1.0 }.check() fails :no_headgate
  expect Plan { reaches: [channel(100.0)], source_depth: 1.0 }.check() fails :no_headgate
}

test "the headgate can't have boards" {
  var plan = two_farms()
  plan.reaches[0].sluice = with_boards(Boards { width: 3.0, height: 1.0 })
  expect plan.check() fails :boards_at_headgate
}

test "boards may be at either end of their ranges, even above the banks, but need some width" {
  field = each(Field.boards_width, Field.boards_height)
  expect with_number(field, each(field.low, field.high)).check() succeeds
  expect with_number(:boards_width, 0.0).check() fails :out_of_range(_)
}

test "a reach can start full, but no fuller" {
  expect with_number(:reach_start_depth, 1.8).check() succeeds
  expect with_number(:reach_start_depth, 1.81).check() fails :starts_over_banks(1)
}

test "an offtake has to be on a reach" {
  var plan = two_farms()
  (reach, distance) = each((-1, 0.0), (2, 0.0), (1, -0.1), (1, 600.1), (1, F64.nan()))
  plan.offtakes[1] = Offtake { reach, distance, width: 1.0 }
  expect plan.check() fails :offtake_off_canal(1)
}

test "the cells are limited over the whole canal" {
  var plan = Plan { reaches: [gated(6e4), channel(4e4)], source_depth: 1.0, cell_length: 1.0 }
  expect plan.check() succeeds
  plan.reaches[1].length += 0.5
  expect plan.check() fails :too_many_cells
}

test "a refusal says what's wrong" {
  (problem, words) = each(
    (
      BadPlan.out_of_range(BadNumber { field: :reach_width, index: 3 }),
      "reach_width[3] must be from 0.1 to 200",
    ),
    (
      BadPlan.out_of_range(BadNumber { field: :cell_length, index: none }),
      "cell_length must be from 1 to 100",
    ),
    (BadPlan.no_headgate, "the canal must begin with a reach that has a sluice"),
    (BadPlan.starts_over_banks(2), "reach 2 starts with water above its banks"),
    (BadPlan.offtake_off_canal(4), "offtake 4 isn't at a point on any reach"),
    (BadPlan.too_many_cells, "the canal needs more than 100000 cells, so raise cell_length"),
    (BadPlan.too_many_offtakes, "a canal can't have more than 1000000 offtakes"),
    (BadPlan.boards_at_headgate, "the headgate can't have boards"),
  )

  expect "{problem}" == words
}
