test "the cube root is the true one for every radius that a channel can have" {
  radius = each(1e-5, 1e-4, 0.01, 1.0, 8.0, 20.1)
  expect cube_root(radius) == radius.cbrt()
}

test "a film under 0.1 mm deep stays where it is, and a deeper one runs" {
  section = Section { width: 1.0, bed: 0.0, span: 1.0, roughness: 0.02 }
  dry = Side { level: -0.1, width: 1.0, volume: 0.0, beyond: Motion {} }
  (depth, is_running) = each((0.000099, false), (0.000101, true))
  film = Side { ..dry, level: depth, volume: depth }
  expect (next_motion(section, Motion {}, film, dry, 1.0).flow > 0.0) == is_running
  expect (next_motion(section, Motion {}, dry, film, 1.0).flow < 0.0) == is_running
}
