import ./gate { Gate }
import ./samples { square_meter }

fn farm(width: F64, ditch_level: F64) -> Outlet {
  Outlet { cell: 0, gate: Gate { width, sill: 0.0, opening: 0.3 }, ditch_level }
}

fn shares(volume: Int, outlets: [Outlet]) -> List<Passed> {
  indexes = List<Size>.filled_by(outlets.size, index => index)
  sharing = Sharing(square_meter(), volume, Farms(outlets, indexes), 1_000_000)
  outlets.map(outlet => sharing.share(outlet))
}

test "each farm gets what its gate passes at the level that they all leave" {
  outlets = [farm(0.1, 0.0), farm(0.3, 1.0), farm(0.2, 1.1)]
  got = shares(1_500_000, outlets)
  level = square_meter().level(1_500_000 - got.sum())
  for index, outlet in outlets {
    expect F64(got[index]).is_near(outlet.gate.flow(level, outlet.ditch_level) * 1e6, 2.0)
  }
}

test "farms alike share alike when water is short, and take no more than there is" {
  volume = each(0, 1, 2, 100, 10_001)
  got = shares(volume, List.filled(3, farm(200.0, 0.0)))
  expect got[0] == got[1] and got[1] == got[2]
  expect got.sum() <= volume
}

test "a huge gate that holds the canal at its ditch's level doesn't short a small one" {
  (small, huge) = (farm(0.01, 0.0), farm(200.0, 1.0))
  got = shares(1_020_000, [small, huge])
  expect F64(got[0]).is_near(small.gate.flow(1.0, 0.0) * 1e6, 1.0)
  expect got.sum() is 19_998..=20_000
}

test "water that's over the banks doesn't add to a farm's share" {
  outlet = farm(0.1, 0.0)
  expect F64(shares(5_000_000, [outlet])[0]).is_near(outlet.gate.flow(2.0, 0.0) * 1e6, 1.0)
}

// A plan may have such heights, and the gate law's products underflow on them.
test "a dry cell gives nothing to a farm whose sill and ditch are vanishingly low" {
  gate = Gate { width: 1.0, sill: 1e-301, opening: 0.3 }
  expect shares(0, [Outlet { cell: 0, gate, ditch_level: 1e-300 }]) == [0]
}
