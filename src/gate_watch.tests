// Watches every gate of a canal through a lesson, and holds its readings to rules 4 and 9 of
// NOTES.md: the water runs downhill, at the rate that the gate law gives for its levels.
import random
import ../canal { Canal, GateReading }
import ./fast_water_model { ends_in_fast_water }
import ./gate { Gate, weir }
import ./lessons { run, speed_limit }
import ./plan { Plan }
import ./random_plans { draw_field, move_every_gate }
import ./simulation { Simulation }

// A sluice, its boards, a weir or an offtake, as the trainer sees it.
data Sighting {
  gate: Gate,
  above: F64,
  below: F64,
  flow: F64,
  is_one_way: Bool = false,
  meets_fast_water: Bool = false,
}

fn sighting(reading: GateReading, width: F64) -> Sighting {
  Sighting {
    gate: Gate { width, sill: reading.sill, opening: reading.opening },
    above: reading.upstream_level,
    below: reading.downstream_level,
    flow: reading.flow,
  }
}

// Returns every gate and weir, from just the plan and the readings.
fn sightings(lesson: Canal, plan: Plan) -> List<Sighting> {
  var found = List<Sighting>()
  for index, offtake in plan.offtakes {
    found.push(Sighting { ..sighting(lesson.offtake(index).gate, offtake.width), is_one_way: true })
  }

  cells = lesson.profile()
  for index, reach in plan.reaches {
    head = cells.count(cell => cell.reach < index)
    meets_fast_water = ends_in_fast_water(cells[..head], plan)
    if reach.sluice is some(sluice) {
      found.push(Sighting { ..sighting(lesson.sluice(index), sluice.width), meets_fast_water })
      if sluice.boards is some(boards) {
        reading = lesson.boards(index)
        expect lesson.sluice(index).flow + reading.flow == cells[head].inflow
        expect lesson.sluice(index).flow * reading.flow >= 0.0
        found.push(Sighting {
          gate: weir(boards.width, lesson.sluice(index).sill + reading.height),
          above: reading.upstream_level,
          below: reading.downstream_level,
          flow: reading.flow,
        })
      }
    } else if reach.drop != 0.0 {
      (upper, lower) = (cells[head - 1], cells[head])
      step = weir(min(reach.width, plan.reaches[index - 1].width), max(upper.bed, lower.bed))
      found.push(Sighting {
        gate: step,
        above: upper.level,
        below: lower.level,
        flow: lower.inflow,
        meets_fast_water,
      })
    }
  }

  last = cells[cells.size - 1]
  tail = weir(plan.reaches[last.reach].width, last.bed + lesson.tail_weir().height)
  found.push(Sighting {
    gate: tail,
    above: last.level,
    below: last.bed,
    flow: last.outflow,
    meets_fast_water: ends_in_fast_water(cells, plan),
  })

  found
}

fn Sighting.runs_downhill(self) -> Bool {
  if @flow > 0.0 { return @above > max(@below, @gate.sill) }
  @flow == 0.0 or (@below > max(@above, @gate.sill) and not @is_one_way)
}

// Rounding to whole milliliters may move a level by `level_error`, and a flow by `flow_error`.
fn Sighting.follows_its_levels(self, level_error: F64, flow_error: F64) -> Bool {
  least = @gate.flow(@above - level_error, @below + level_error)
  most = @gate.flow(@above + level_error, @below - level_error)
  if @is_one_way and most <= 0.0 { return @flow == 0.0 }
  may_run_on = @meets_fast_water and @flow > 0.0 and @gate.regime(@above, @below) is :clear
  least - flow_error <= @flow and (@flow <= most + flow_error or may_run_on)
}

// Looks at every gate in every second, so it doesn't wait for the canal to settle.
pub fn watch_the_gates(edit rng: random.Rng, plan: Plan, seconds: Int, moves_source: Bool = false) {
  // The rounding is a milliliter for each gate at a cell, and a milliliter in each step.
  start = Simulation(plan)
  var level_error = 0.0, steps_per_second = 1.0
  for index, cell in start.grid.cells {
    milliliters = F64(2 + start.grid.outlets.count(outlet => outlet.cell == index))
    level_error = max(level_error, milliliters * 1e-6 / (cell.length * cell.width))
    steps_per_second = max(steps_per_second, (4.0 * speed_limit(start) / cell.length).ceil())
  }

  var lesson = Canal(plan)
  for second in 0..seconds {
    if second % (seconds / 3) == 0 { move_every_gate(edit rng, edit lesson, plan) }
    if moves_source and second % 4 == 0 {
      lesson.set_source_depth(draw_field(edit rng, :source_depth, 2.0))
      expect sighting(lesson.sluice(0), 1.0).runs_downhill()
    }

    run(edit lesson, 1s)

    seen = sightings(lesson, plan)
    expect seen.filter(one => not one.runs_downhill()) == []
    expect seen.filter(one => not one.follows_its_levels(level_error, steps_per_second * 1e-6))
      == []
  }
}
