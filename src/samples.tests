// Canals that the tests share.
import ./cell { Cell }
import ./plan { Offtake, Plan, Reach, Sluice }

// A dry earth channel, with no gate.
pub fn channel(length: F64) -> Reach {
  Reach { length, width: 3.0, slope: 0.0002, bank_height: 1.8, roughness: 0.025 }
}

// The same, with a sluice at its head.
pub fn gated(length: F64) -> Reach { Reach { ..channel(length), sluice: Sluice { width: 2.0 } } }

// A gated channel that's steeper and smoother. Its sluice passes 1.481 m³/s when it's open 0.2 m
// below a source that's 2 m deep.
pub fn usual_reach(length: F64) -> Reach {
  Reach { ..gated(length), slope: 0.001, roughness: 0.02 }
}

// Two reaches, with a farm just above the check gate between them and another near the tail.
pub fn two_farms() -> Plan {
  Plan {
    reaches: [gated(600.0), gated(600.0)],
    offtakes: [
      Offtake { reach: 0, distance: 600.0, width: 0.6, sill_height: 0.2 },
      Offtake { reach: 1, distance: 500.0, width: 0.6, sill_height: 0.2 },
    ],
    source_depth: 2.0,
    tail_weir_height: 0.4,
    cell_length: 100.0,
  }
}

// A square meter of canal, so a liter is a millimeter deep.
pub fn square_meter() -> Cell {
  Cell {
    reach: 0,
    distance: 0.5,
    length: 1.0,
    width: 1.0,
    bed: 0.0,
    bank_height: 2.0,
    roughness: 0.02,
    capacity: 2_000_000,
    start_volume: 0,
  }
}
