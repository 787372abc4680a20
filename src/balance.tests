test "the balance is where a falling demand meets the amount" {
  expect balance_point(900, amount => max(0, 900 - 2 * amount)) == 300
  expect balance_point(900, _ => 900) == 900
  expect balance_point(0, _ => 0) == 0
}

test "where the demand jumps past the amount, the balance is the last that's short of it" {
  edge = each(1, 2, 500, 900)
  expect balance_point(900, amount => if amount < edge { 900 } else { 0 }) == edge - 1
}

test "a demand that rounding has raised is followed up" {
  expect balance_point(5, amount => if amount == 0 { 5 } else { 7 }) == 7
}
