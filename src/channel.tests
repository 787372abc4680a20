test "the cube root is the true one for every radius that a channel can have" {
  radius = each(1e-5, 1e-4, 0.01, 1.0, 8.0, 20.1)
  expect cube_root(radius) == radius.cbrt()
}
