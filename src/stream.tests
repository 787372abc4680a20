import ./plan { Reach }
import ./textbook { critical_depth, energy_at, friction_slope }

type Percent = Int where 1 <= it <= 100

test "a stream is carried to the depth that plain bisection finds, if there's a fast one" (
  flow_share: Percent,
  speed_share: Percent,
  width_share: Percent,
  energy_share: Percent,
  length_share: Percent,
) {
  (flow, width) = (F64(flow_share) / 10.0, F64(width_share) / 10.0)
  (energy, length) = (F64(energy_share) / 20.0, 1.25 * F64(length_share - 1))
  reach = Reach { length, width, slope: 0.0, bank_height: 20.0, roughness: 0.02 }
  stream = Stream(flow, F64(speed_share) / 5.0, 2.0)

  var shallow = 0.0, deep = critical_depth(flow, width)
  for _ in 0..60 {
    depth = (shallow + deep) / 2.0
    needed = energy_at(flow, width, depth) + length * friction_slope(reach, flow, depth)
    if needed > energy { shallow = depth } else { deep = depth }
  }

  found = stream.carried(energy, Course { width, length, roughness: reach.roughness })
  expect (found is none) == (deep == critical_depth(flow, width))
  if found is some(carried) { expect carried.depth.is_near(deep, 0.001 * deep) }
}

test "a stream's depth, energy and jump are the textbook's" {
  stream = Stream(2.864, 3.093, 2.0)
  expect stream.depth.is_near(0.463, 0.001) and stream.energy().is_near(0.951, 0.001)
  expect stream.jump_depth().is_near(0.746, 0.001)
}
