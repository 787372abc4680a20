test "water is followed from the headgate to each of its ends" {
  var ledger = Ledger.new([10, 0], 1)
  expect ledger.cross(0, 90) == 90
  expect ledger.cross(1, 70) == 70
  expect ledger.deliver(1, 0, 20) == 20
  expect ledger.cross(2, 5) == 5
  ledger.spill(0, 30)
  ledger.spill(1, 30)

  expect (ledger.initial, ledger.supplied, ledger.passed) == (10, 90, 5)
  expect ledger.stored == [30, 30]
  expect ledger.delivered == [20]
  expect ledger.spilled == [0, 15]
}

test "a cell gives no more than it holds, in any direction" {
  var ledger = Ledger.new([10, 0], 1)
  expect ledger.cross(1, 99) == 10
  expect ledger.deliver(0, 0, 99) == 0
  expect ledger.cross(1, -99) == -10
  expect ledger.cross(2, 99) == 0
  expect ledger.cross(0, -99) == -10
  expect ledger.stored == [0, 0]
  expect ledger.supplied == -10
}

test "nothing comes back over the tail" {
  var ledger = Ledger.new([10], 0)
  expect ledger.cross(1, 4) == 4
  expect ledger.cross(1, -4) == 0
}
