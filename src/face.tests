test "a check spreads its water over the gate, the boards or both, as they carry it" {
  check: Face = :sluice(Gate { width: 1.0, sill: 0.0 }, Boards { width: 3.0, height: 1.0 })
  (under, over, width) = each((2.0, 0.0, 1.0), (2.0, 1e-9, 1.0), (0.0, 2.0, 3.0), (-1.0, -3.0, 4.0))
  expect check.spread(Flows { under, over }).is_near(width, 1e-6)
}
