# Canal
A library that simulates water moving through an irrigation canal's reaches and gates, for a
training program in C. You describe a canal, set its gates and let time pass. It gives back levels,
flows, deliveries and spill, and says whether each gate is free, drowned or clear of the water.

## Building it
    stet release canal.stet --lib c -o out
    cc -O2 -iquote out hosts/c/lesson.c out/libcanal.a -o out/lesson
    out/lesson

That plays a [short lesson](hosts/c/lesson.c), in which the headgate opens at dawn and the far farm
waits until noon. [lesson.txt](hosts/c/lesson.txt) is what it prints.

## Calling it
```c
#include <stdio.h>
#include "canal.h"

int main(void) {
  canal_Reach reach = {.length = 2000, .width = 3, .slope = 0.0005, .bank_height = 1.8, .roughness = 0.025,
                       .sluice = {.is_some = true, .value = {.width = 2}}};
  canal_Plan plan = {.reaches = {.data = &reach, .size = 1}, .source_depth = 2, .cell_length = 50};
  canal_CanalOrBadPlan made = canal_Canal_new(&plan);
  if (made.kind != canal_CanalOrBadPlan_ok) return 1;

  if (canal_Canal_set_sluice(&made.ok, 0, 0.2).kind != canal_NothingOrBadRequest_ok) return 1;
  int64_t ten_minutes = 600 * canal_micros_per_second;
  if (canal_Canal_advance(&made.ok, ten_minutes).kind != canal_NothingOrBadRequest_ok) return 1;

  canal_CellReadingList cells = canal_Canal_profile(&made.ok);
  for (size_t i = 0; i < cells.size; i++) {
    printf("%4.0f m: %.2f m deep\n", cells.data[i].distance, cells.data[i].level - cells.data[i].bed);
  }
  canal_drop_CellReadingList(&cells);
  canal_drop_Canal(&made.ok);
}
```

| Call, after `canal_` | What it does |
|-|-|
| `Canal_new` | Builds a canal from a plan, with every gate closed |
| `Canal_set_sluice`, `Canal_set_offtake` | Sets a gate's opening. A sluice goes by the reach that it heads, so 0 is the headgate |
| `Canal_advance`, `Canal_elapsed` | Lets some microseconds pass, and reads the lesson's clock |
| `Canal_profile` | Gives each cell's bed, bank, level, flows and spill, for a side view |
| `Canal_sluice`, `Canal_offtake` | Gives a gate's regime, levels and flow, and a farm's total |
| `Canal_accounts` | Totals what was supplied, stored, delivered, spilled and passed on |
| `describe_bad_plan`, `describe_bad_request` | Puts a refusal into words |

Lengths are in meters, flows in cubic meters a second, and volumes in whole milliliters. out/canal.h
explains each field, and [src/plan.stet](src/plan.stet) has their ranges. A canal may have 100,000
cells and 1,000,000 offtakes, and a lesson may last 1,000 days. Don't use a canal on two threads while
one is changing it.

## The model
- Channels are rectangular, with Manning's friction. The shallow-water equations are stepped by
  first-order finite volumes on a staggered grid.
- A gate is **clear** if its lip is above the water on both sides, **drowned** if the water below
  would push the hydraulic jump back onto it, and otherwise **free**.
- A drowned gate passes from 0 to 14% more than the exact solution of Henry's equations, which the
  gate law smooths so that gates don't chatter. The gap is widest (13.9%) just after a gate drowns at
  an opening of 0.4 of the depth above it. It's nearly as wide (13.4%) when the lip is just under
  water that's almost level.
- Each gate's flow is solved for the levels that a step ends with, which are those in its reading.
  The farms in a cell draw at once, together with any sluice or weir beside them.
- Long cells bring a front early. On 8 km of dry canal it took 238 minutes with cells of 10 m, 232
  with 50 m and 214 with 200 m.
- The sample's 11 km, in cells of 50 m, takes about 1.5 s for a day. The shortest cell sets the time
  step, so a reach of only a few meters slows the whole canal.

## What's proved
These hold for every call that returns.
- The accounts balance to the milliliter: what the canal began with and was supplied is what's
  stored, delivered, spilled or passed on. None of those four is ever negative.
- Two advances leave a canal exactly as one advance of their total does.
- After each step, no cell is over its banks, and any that spilled in it is full to them. A farm
  whose gate was closed got nothing.
- The gate law passes nothing through a closed gate, and nothing uphill. It calls an open gate clear
  exactly when the lip is at or above both levels. A free gate's flow doesn't depend on the level
  below it, and raising a clear gate changes nothing.
- The amount that's worked out for a sluice or a weir never leaves the side that it comes from at or
  below the other side, or the sill, by the levels that it expects once the farms have drawn. That
  the readings then show those levels is only tested.
- A refused setting or advance changes nothing.

## What's only tested
- That the water behaves as it should: still pools, dam breaks onto wet and dry beds, the speeds of
  ripples and fronts, Manning's depth, backwater curves, narrowings, and drying and refilling. Most
  are compared with exact solutions, and none with a real canal.
- Where a gate turns from free to drowned, how much it passes, and that backing it up slows it. The
  distance from Henry's solution is measured on a grid over the whole drowned range, and at random.
- That by the readings, every sluice, weir and offtake runs downhill, and passes what the gate law
  gives for its levels, apart from rounding. Random canals are held to this after every second.
- That the order of the farms in a plan changes nothing, to the milliliter.
- That bad plans and settings are refused, and that the readings show the canal's state.
- That the scheme stays stable, on random canals from the whole of each range. Indexes and sums are
  checked as the library runs, and a failed check aborts the program.
