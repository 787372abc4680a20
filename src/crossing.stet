// Divides the water that passes a check between its gate and its boards, in whole milliliters.
import ./balance { Demand }
import ./units { Micros, Passed, flow_of, max_passed }

// What goes under a gate and over any boards beside it, in one step. Downstream is positive.
pub data Crossing {
  under: Int where -max_passed <= it <= max_passed = 0,
  over: Int where -max_passed <= it <= max_passed = 0,
}

pub fn Crossing.total(self) -> Int { @under + @over }

pub fn Crossing.reversed(self) -> Crossing { Crossing { under: -@under, over: -@over } }

// The same, in cubic meters a second. All that a weir passes counts as under its gate.
pub data Flows { under: F64 = 0.0, over: F64 = 0.0 }

pub fn Crossing.flows(self, micros: Micros) -> Flows {
  claim (result.under > 0.0) == (@under > 0) and (result.under < 0.0) == (@under < 0)
  claim (result.over > 0.0) == (@over > 0) and (result.over < 0.0) == (@over < 0)
  claim if result.total() > 0.0 { @under > 0 or @over > 0 }
  claim if result.total() < 0.0 { @under < 0 or @over < 0 }
  claim if @under == 0 { result.under == 0.0 }
  claim if @over == 0 { result.over == 0.0 and result.total() == result.under }
  claim result.total().abs() <= 1e19

  Flows { under: flow_of(@under, micros), over: flow_of(@over, micros) }
}

pub fn Flows.total(self) -> F64 { @under + @over }

// The milliliters that a gate and its boards would each pass in a step, if their levels held.
pub data WantedVolumes { under: Passed, over: Passed }

pub fn WantedVolumes.total(self) -> Demand { @under + @over }

// Whether gate and boards each pass what's wanted `now`, at the levels that they leave. `next` is
// what would be wanted after one more milliliter. If that milliliter would be too much, they may
// fall short, though each still passes at least its part of `next`.
pub spec fn Crossing.supplies(self, now: WantedVolumes, next: WantedVolumes) -> Bool {
  min(now.under, next.under) <= @under <= now.under
    and min(now.over, next.over) <= @over <= now.over
    and (@total() == now.total() or next.total() <= @total())
}

// A level moves by whole milliliters, so the levels that `moved` leaves may call for more than it.
// The boards give up no more than their own part of that, and nor does the gate, so wide boards
// that are barely flowing don't short a small gate.
pub fn divide(moved: Demand, now: WantedVolumes, next: WantedVolumes) -> Crossing {
  proved require next.total() <= moved < now.total()
  claim result.total() == moved and result.supplies(now, next)

  over = max(moved - now.under, min(now.over, next.over))
  Crossing { under: moved - over, over }
}
