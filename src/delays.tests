// Times fronts on dry canals, and holds them to rule 5 of NOTES.md.
import random
import ../canal { Canal, describe_bad_plan }
import ./lessons { depth_of, run }
import ./plan { Boards, Field, Plan, Reach, Sluice }
import ./samples { gated }

// A front's trip down a dry canal, and the depths behind it when it first passed the tail.
data Trip { minutes: F64, depths: List<F64> }

// `opening` is the headgate's. A sluice with boards stays shut, and any other is opened 3 m.
fn time_the_front(reaches: List<Reach>, opening: F64, cell_length: F64) -> Trip {
  var canal = Canal(Plan { reaches, source_depth: 2.0, cell_length })
  for index, reach in reaches {
    if reach.sluice is some(sluice) and sluice.boards is none { canal.set_sluice(index, 3.0) }
  }

  canal.set_sluice(0, opening)
  while canal.accounts().passed == 0 { run(edit canal, 1s) }
  Trip { minutes: F64(canal.elapsed()) / 60e6, depths: canal.profile().map(cell => depth_of(cell)) }
}

// It's negative for a front that's early.
fn Trip.cells_late(self, true_minutes: F64) -> F64 {
  (@minutes - true_minutes) / (true_minutes / F64(@depths.size))
}

// Returns the time that ever shorter cells would tend to, given a trip with longer ones too.
fn Trip.true_minutes(self, coarse: Trip) -> F64 {
  (cells, fewer) = (F64(@depths.size), F64(coarse.depths.size))
  (@minutes * cells - coarse.minutes * fewer) / (cells - fewer)
}

// Returns the deepest water's depth over the mean depth.
fn Trip.pond_ratio(self) -> F64 {
  (@depths.max() else never) / (@depths.sum() / F64(@depths.size))
}

test "cells over 100 m long are refused, and with 100 m a front takes 191 minutes for 8 km" {
  reach = Reach { ..gated(8000.0), slope: 0.0005 }
  expect time_the_front([reach], 0.2, 100.0).minutes.is_near(191.0, 2.0)

  for cell_length in [100.001, 1000.0] {
    var words = "accepted"
    _ = Canal(Plan { reaches: [reach], source_depth: 2.0, cell_length }) catch problem {
      words = describe_bad_plan(problem)
    }

    expect words == "cell_length must be from 1 to 100"
  }
}

// Those are the 6 cells that rule 5 and README.md quote.
test "the longest cells that are allowed bring a front early by under 600 m of its trip" (
  seed: u32,
) {
  var rng = random.new(seed)
  reach = Reach {
    ..gated(200.0 + 1800.0 * rng.float()),
    width: 2.0 + 4.0 * rng.float(),
    slope: 0.01 * rng.float().powi(4),
    roughness: 0.012 + 0.02 * rng.float(),
  }

  opening = 0.1 + 0.5 * rng.float()
  fine = time_the_front([reach], opening, 10.0).minutes
  coarse = time_the_front([reach], opening, Field.cell_length.high).minutes
  expect 0.0 <= (fine - coarse) / fine * reach.length < 600.0
}

fn earth(slope: F64) -> Reach {
  Reach { length: 500.0, width: 3.0, slope, bank_height: 1.8, roughness: 0.02 }
}

fn boarded(slope: F64) -> Reach {
  Reach {
    ..earth(slope),
    sluice: Sluice { width: 3.0, boards: Boards { width: 3.0, height: 1.0 } },
  }
}

// The first has a headgate, in place of whatever heads the others.
fn in_a_row(reach: Reach, count: Size) -> List<Reach> {
  List.filled_by(count, index => if index == 0 {
    Reach { ..reach, drop: 0.0, sluice: Sluice { width: 2.0 } }
  } else {
    reach
  })
}

// test/delays.sh has the shorter cells, which give these times.
test "past 19 drops, sluices or sets of boards, a front is at most 25 cells early or 19 late" {
  set_time_limit(120s)
  (reach, minutes) = each(
    (Reach { ..earth(0.0005), drop: 0.3 }, 346.0),
    (Reach { ..earth(0.0005), sluice: Sluice { width: 3.0 } }, 376.0),
    (boarded(0.002), 874.0),
  )

  trip = time_the_front(in_a_row(reach, 20), 0.05, each(50.0, 100.0))
  expect -25.0 <= trip.cells_late(minutes) <= 19.0
}

// Returns a reach that begins with a drop, a step up, a sluice or boards.
fn draw_head(edit rng: random.Rng, channel: Reach, kind: Int) -> Reach {
  (width, height) = (channel.width * (0.5 + 0.5 * rng.float()), 0.1 + 0.9 * rng.float())
  match kind {
    0 => Reach { ..channel, drop: height }
    1 => Reach { ..channel, drop: -0.3 * height }
    2 => Reach { ..channel, sluice: Sluice { width, sill_height: height * F64(rng.below(2)) } }
    else => Reach { ..channel, sluice: Sluice { width, boards: Boards { width, height } } }
  }
}

test "each sluice or step puts a front out by at most one more cell, unless its pond is deep" (
  seed: u32,
) {
  var rng = random.new(seed)
  channel = Reach {
    length: 100.0 + 200.0 * rng.float(),
    width: 2.0 + 2.0 * rng.float(),
    slope: 0.0002 + 0.005 * rng.float().powi(3),
    bank_height: 2.5,
    roughness: 0.012 + 0.02 * rng.float(),
  }

  // Most have one kind all the way, since different kinds may cancel.
  (steps, kind) = (3 + rng.below(8), rng.below(5))
  var reaches = in_a_row(channel, 1)
  for _ in 0..steps {
    reaches.push(draw_head(edit rng, channel, if kind < 4 { kind } else { rng.below(4) }))
  }

  opening = 0.05 + 0.3 * rng.float()
  fine = time_the_front(reaches, opening, 15.0)
  coarse = time_the_front(reaches, opening, 50.0 + 50.0 * rng.float())
  allowed = F64(steps) * if fine.pond_ratio() <= 2.0 { 1.0 } else { fine.pond_ratio() }
  expect -6.0 - allowed <= coarse.cells_late(fine.true_minutes(coarse)) <= allowed
}

// README.md quotes this canal, as an example of rule 5's exception.
test "five deep ponds on a steep, shallow canal make a front 8 cells late" {
  set_time_limit(120s)
  reaches = in_a_row(boarded(0.005), 6)
  (fine, coarse) = (time_the_front(reaches, 0.05, 10.0), time_the_front(reaches, 0.05, 100.0))
  expect fine.pond_ratio().is_near(3.6, 0.1)
  expect coarse.cells_late(fine.true_minutes(coarse)).is_near(8.0, 0.5)
}
