# Canal
This library simulates water moving through an irrigation canal. It's for a training program in C,
called the trainer here, which teaches new operators that a gate opened at dawn may do nothing for the
far farm until noon. The trainer describes a canal, sets its gates and lets time pass. The library gives
back levels, flows, deliveries and spill, and says whether each gate is free, drowned or clear of the
water. Lessons, water orders and the display are left to the trainer.

A canal is a row of **reaches,** each a stretch of rectangular channel. A **sluice** is a gate across
the head of a reach. The first one is the **headgate,** which lets water in from a river, or **source,**
and any other is a **check.** An **offtake** is a gate in the bank that leads to a farm. Water passes
between a gate's floor, or **sill,** and its **lip.** Whatever reaches the far end leaves over the
**tail weir.** The library divides each reach into **cells,** and keeps one level for each.

## Building it
    stet release canal.stet --lib c -o out
    cc -O2 -iquote out hosts/c/lesson.c out/libcanal.a -o out/lesson
    out/lesson

Those commands build the library and play a [sample lesson](hosts/c/lesson.c), in which the headgate
opens at dawn and the far farm waits until noon. [lesson.txt](hosts/c/lesson.txt) is what it prints. To
build your own program, put its name in place of hosts/c/lesson.c.

## Running a lesson
Build a canal from a plan, open some gates, advance the clock and read the water. You can repeat the
last three in any order. This program opens a dry canal's gates, and looks at it ten minutes later.

```c
#include <inttypes.h>
#include <stdio.h>
#include "canal.h"

int main(void) {
  const int64_t second = canal_micros_per_second;

  canal_Reach reach = {.length = 1000, .width = 3, .slope = 0.001, .bank_height = 1.8, .roughness = 0.02,
                       .sluice = {.is_some = true, .value = {.width = 2}}};
  canal_Reach reaches[] = {reach, reach};
  canal_Offtake farm = {.reach = 0, .distance = 200, .width = 0.5};
  // Changes to the plan go here.

  canal_Plan plan = {.reaches = {.data = reaches, .size = 2}, .offtakes = {.data = &farm, .size = 1},
                     .source_depth = 2, .cell_length = 10};
  canal_CanalOrBadPlan made = canal_Canal_new(&plan);
  if (made.kind != canal_CanalOrBadPlan_ok) return 1;
  canal_Canal canal = made.ok;

  if (canal_Canal_set_sluice(&canal, 0, 0.2).kind != canal_NothingOrBadRequest_ok) return 1;
  if (canal_Canal_set_sluice(&canal, 1, 0.3).kind != canal_NothingOrBadRequest_ok) return 1;
  if (canal_Canal_set_offtake(&canal, 0, 0.1).kind != canal_NothingOrBadRequest_ok) return 1;
  if (canal_Canal_advance(&canal, 600 * second).kind != canal_NothingOrBadRequest_ok) return 1;

  printf("The clock reads %" PRId64 " microseconds.\n", canal_Canal_elapsed(&canal));
  printf("The headgate passes %.2f m3/s, and the farm gets %.2f.\n",
         canal_Canal_sluice(&canal, 0).ok.flow, canal_Canal_offtake(&canal, 0).ok.gate.flow);

  canal_CellReadingList cells = canal_Canal_profile(&canal);
  for (size_t i = 0; i < cells.size; i += 30) {
    printf("%4.0f m: %.2f m deep\n", cells.data[i].distance, cells.data[i].level - cells.data[i].bed);
  }
  canal_drop_CellReadingList(&cells);

  // More of the lesson goes here.

  canal_drop_Canal(&canal);
  return 0;
}
```

It prints these lines, which show that the water has yet to reach the check at 1,000 m.

```text
The clock reads 600000000 microseconds.
The headgate passes 1.48 m3/s, and the farm gets 0.09.
   5 m: 0.54 m deep
 305 m: 0.46 m deep
 605 m: 0.26 m deep
 905 m: 0.00 m deep
1205 m: 0.00 m deep
1505 m: 0.00 m deep
1805 m: 0.00 m deep
```

**Work out times in `int64_t`,** as the example does with `second`. `canal_micros_per_second` is a C
`int`, so multiplying it by another `int` overflows past 2,147 seconds, often with no warning.
`21600 * second` is six hours, and that form is safe for any lesson.

| Call, after `canal_` | What it does |
|-|-|
| `Canal_new` | Builds a canal from a plan, with every gate closed |
| `Canal_set_sluice`, `Canal_set_offtake` | Sets a gate's opening. A sluice goes by the reach that it heads, so 0 is the headgate |
| `Canal_set_boards`, `Canal_set_tail_weir` | Sets the height of a check's boards, by their reach, or of the tail weir |
| `Canal_set_source_depth`, `Canal_source_depth` | Sets and reads the depth of the river behind the headgate |
| `Canal_advance`, `Canal_elapsed` | Lets some microseconds pass, and reads the lesson's clock |
| `Canal_profile` | Gives each cell's bed, bank, level, flows and spill, for a side view |
| `Canal_sluice`, `Canal_offtake` | Gives a gate's regime, levels and flow, and a farm's total |
| `Canal_boards`, `Canal_tail_weir` | Gives their height, top, state, levels and flow |
| `Canal_accounts` | Totals what was supplied, stored, delivered, spilled and passed on |
| `describe_bad_plan`, `describe_bad_request` | Puts a refusal into words |

Lengths are in meters, flows in cubic meters a second, and volumes in whole milliliters. out/canal.h
explains each field, and [src/plan.stet](src/plan.stet) has their ranges. A canal may have 100,000
cells and 1,000,000 offtakes, and a lesson may last 1,000 days. Don't use a canal on two threads while
one is changing it. A bad number is refused with a reason, and changes nothing.

The water moves each time that the clock reaches a whole second. A setting that's made partway through
a second counts for all of that second, and the last of several is the one that counts. It shows at
once in a gate's opening and regime, but a flow reads what last passed until the water next moves. So in
a paused lesson, a gate that's just been closed or a weir that's just been raised may still show a flow.

## Choosing the cells
The plan's `cell_length` is the longest that a cell may be, from 1 to 100 m. Short cells give truer
delays and levels, and long ones run faster. The front of the water is what long cells get most wrong,
so choose them by the delay that you want to teach.

1. **Count the sluices and steps in the bed after the headgate,** and call that `n`. For delays that are
   right to 5%, use cells no longer than `0.05 * canal_length / (6 + n)`. On 10 km with 19 checks,
   that's 20 m. Cells of 10 m are then within 2.5%, 50 m within 12.5% and 100 m within 25%.
2. **Shorten them if a shallow canal has deep ponds,** as it does with high boards or sills, a steep bed
   and a small flow. When the front reaches the tail, divide the profile's greatest depth by its mean
   depth. If that's over 2, divide the cell length by it.
3. **Shorten them again for small features.** A narrow flume, a small starting pool, a farm whose sill
   is near the water's surface and a chute that pulses all need cells of a few meters. "Limits" has
   each.
4. **Avoid very short reaches,** since the shortest cell sets the time step, and every reach has at
   least two. A reach of 1 m is accepted, but it makes the sample lesson's canal 20 times slower.

The first two steps come from how far cells can put a front out. A cell's time is the whole trip's,
divided by the number of cells.
- A front may be early by the time that it takes to run 6 cells, or up to 8 on a canal that's flat for
  tens of kilometers. That's why cells over 100 m are refused. On 8 km of dry canal it took 202 minutes
  with cells of 10 m, 197 with 50 m and 190 with 100 m.
- The same lead counts for more on a short canal. With cells of 100 m it's about 13% of the delay on
  4 km, 40% on 1 km and nearly all of it on 200 m. Even cells of 50 m lose most of the delay on 200 m,
  where a front took 24 s with those and 124 s with cells of 5 m.
- Each sluice or step after the headgate may put a front out by one more cell, early or late. So a delay
  is right to within `(6 + n) * cell_length / canal_length` of itself.
- Where the greatest depth is over twice the mean, each sluice or step may count for as many cells as
  that ratio, and usually counts for about half as many. Five sets of boards 1 m high, 500 m apart on a
  slope of 0.005, had a ratio of 3.6. A front that took 127 minutes with cells of 5 m took 159 with
  100 m.

The sample's 11 km, in cells of 50 m, takes about 1.5 s to run for a day. A cell of fast water takes
about two thirds longer than one of slow water. A canal with 100,000 cells of 50 m takes about 1.3 s to
run for 100 s, and one with a million offtakes beside one check may run slower than real time.

## Boards
Boards are a weir beside a gate, whose height the operator can change. Any sluice but the headgate may
have them, from 0.01 to 200 m wide, with their top from 0 to 20 m over its sill. Water goes under the
gate and over the boards. Boards hold a pool much steadier than a gate does when the flow changes. A
`canal_Sluice` whose `boards` is left zero has none.

To try them, paste this into the example, where it says that changes to the plan go.

```c
// The check is a gate 1 m wide, beside boards that are 3 m wide and 1 m high.
reaches[1].sluice.value = (canal_Sluice){
  .width = 1, .boards = {.is_some = true, .value = {.width = 3, .height = 1}}};
```

Then paste this where more of the lesson goes.

```c
// The operator adds a board, and raises the tail weir.
if (canal_Canal_set_boards(&canal, 1, 1.2).kind != canal_NothingOrBadRequest_ok) return 1;
if (canal_Canal_set_tail_weir(&canal, 0.8).kind != canal_NothingOrBadRequest_ok) return 1;
if (canal_Canal_advance(&canal, 7200 * second).kind != canal_NothingOrBadRequest_ok) return 1;

canal_BoardsReadingOrBadRequest boards = canal_Canal_boards(&canal, 1);
if (boards.kind == canal_BoardsReadingOrBadRequest_ok && boards.ok.state != canal_BoardsState_dry) {
  printf("%.2f over, %.2f under\n", boards.ok.flow, canal_Canal_sluice(&canal, 1).ok.flow);
}
printf("%.2f over the tail\n", canal_Canal_tail_weir(&canal).flow);
```

- Boards are **dry** if neither level is over their top, **drowned** if the lower one is over it by
  more than about 0.717 of the higher one's depth there, and otherwise **free**. Their flow is negative
  if it runs upstream. Boards above the banks pass nothing.
- A sluice's reading gives only what goes under its gate. The profile gives both flows together.
- A new height and state show at once. The flow reads what last passed until the water next moves.
- The tail weir starts at the plan's `tail_weir_height`. It's never drowned, and its lower level reads
  as the last cell's bed.

## The river
The source starts at the plan's `source_depth`, and can be set at any time to any depth from 0 to 20 m
over the plan's `bed_level`. Any other number is refused as `bad_source_depth`. With the river down from
2 m to 1.2 m, the same opening passes a quarter less water, until the operator resets the headgate.
To try it, paste this into the example, where more of the lesson goes.

```c
// The river drops overnight.
if (canal_Canal_set_source_depth(&canal, 1.2).kind != canal_NothingOrBadRequest_ok) return 1;

// The side view can be redrawn while the lesson is paused.
canal_GateReading headgate = canal_Canal_sluice(&canal, 0).ok;
printf("%.2f m deep, at level %.2f\n", canal_Canal_source_depth(&canal), headgate.upstream_level);

if (canal_Canal_advance(&canal, 600 * second).kind != canal_NothingOrBadRequest_ok) return 1;
printf("%.2f before, %.2f now\n", headgate.flow, canal_Canal_sluice(&canal, 0).ok.flow);
```

- The source keeps its level until it's set again, however much the canal takes or gives back. For a
  gradual rise or fall, set it a little at a time between advances. The farm ditches keep the plan's
  levels.
- The headgate's upstream level and regime change at once. Its flow reads what last passed until the
  water next moves, or 0 if the new level would show that running uphill, or from below the sill. So
  does the first cell's `inflow`.
- If the river falls below the canal, water runs back through an open headgate. Its flow is then
  negative, and comes off what was supplied.

## The model
Channels are rectangular, with Manning's friction. The shallow-water equations are stepped by
first-order finite volumes on a staggered grid. Each cell has a level bed, at the height of the canal's
at its middle. A step in the bed with no sluice is a weir, as the tail is, and slow water ponds behind
it until it can pass.

### Gates
- A gate is **closed** if its opening is 0. It's **clear** if its lip is above the water on both sides,
  as it is when there's no water at it. It's **drowned** if the water below would push the hydraulic
  jump back onto it, and otherwise it's **free**.
- A sluice that runs backward is judged from its higher side. An offtake never runs backward, so a ditch
  that covers its lip and stands above the canal drowns it, and it passes nothing.
- The **gate law** gives a gate's flow from its width, its opening and the levels on its two sides. Each
  flow is solved for the levels that a time step ends with, which are those in the gate's reading. The
  farms in a cell draw at once and at one level, together with any sluice, boards or weir beside them.
- A sill may be above the banks, and its gate then never passes anything.

### Fast water
Water is fast when it outruns a ripple, as it does on a steep reach, or **chute.** Its energy is its
depth plus the head of its speed. It runs on through a clear gate, over a step and off the tail, if that
energy can carry its whole flow through. It has to fit under the lip, and it's deeper on a raised sill
or in a narrow gate than in its channel.

A lip too low, a crest too high, a gate too narrow, or deep water below that stands over its surface
holds it back. It then ponds until the gate law lets it by, and drains when the obstruction goes. A
check's boards go by the levels alone, even then.

## Limits
The model differs from a real canal in these ways, and some of them could teach an operator the wrong
thing. "Choosing the cells" has the limits on delays.

### At gates and narrowings
- **A drowned gate passes from 0 to 14% more** than the exact solution of Henry's equations, which the
  gate law smooths so that gates don't chatter. The gap is widest (13.9%) just after a gate drowns at
  an opening of 0.4 of the depth above it. It's nearly as wide (13.4%) when the lip is just under
  water that's almost level.
- **A narrow gate into a wide pool drowns too late,** since the gate law takes no account of the pool's
  width. A headgate 0.5 m wide and open 0.5 m, into a reach 10 m wide, read free and passed 0.879 m³/s
  whether the pool was 0.18 or 1.24 m deep. As a submerged orifice in the deeper one, it would pass
  about 0.59.
- **Slow water loses some head at a clear gate or a step,** since it goes by its levels alone. The loss
  is about the head of its speed, which is 5 cm at 1 m/s.
- **Any `drop` but exactly 0 makes a weir,** however tiny it is. One of 1e-17 m, which you could get by
  subtracting two levels, raised the water above it by up to 17 cm on the canals that were tried. Where
  two reaches should meet smoothly, give exactly 0.
- **Long cells let too much into a steep, narrow flume.** Where 6 m narrowed to 1 m at a slope of 0.01,
  the pool above stood 2% too low with cells of 1 m, 10% with 10 m and 18% with 50 m.
- **A short flume passes more than its energy allows,** even with cells of 1 m. One that's 2 m long and
  1 m wide, in a mild canal 3 m wide, passed 0.926 m³/s from a pool whose head could carry 0.80.

### Heights go by the middle of a cell
- **The cell length can decide whether a farm gets water.** A sill's height is measured from the bed at
  the middle of its cell, so on a slope it moves with the cells. At the head of a reach with a slope of
  0.002, a farm with a sill of 0.3 m got nothing with cells of 1 or 5 m, and 11% of the supply with
  100 m.
- **A small starting pool can vanish,** if it doesn't reach the middle of a cell. At a slope of 0.02, in
  a reach 3 m wide, a `start_depth` of 0.5 m holds 18.75 m³ with cells of 1 m, and nothing with 50 m.

### On chutes
- **A chute ponds too soon where it meets deep water,** so give it high banks at its foot. One that runs
  0.46 m deep is backed up by water 0.46 m over its bed, where a real one holds out to 0.75 m. Low banks
  may then show a spill that a real canal wouldn't have, which on one canal was 31% of the flow.
- **A lip that's in a pond stays there,** even if it would clear the fast water, so a moment's closing
  can start a spill that lasts. One chute ran 3.79 m³/s under a gate that was open 0.4 m. Once the gate
  had been shut for a minute and put back, it passed 3.17, and the rest spilled. Lift the gate until it
  reads clear, and the pond drains, though slowly if the water has little energy to spare. A front is a
  little deeper than the flow behind it, so it can start such a pond at a lip with under 5% to spare.
- **A pond on a chute of a few cells may stay** if the water only just has the energy for its gate.
  Make the gate 6% wider than the water needs, or 20% on a chute under 20 m long.

### Canals that don't settle
A pool that's fed steadily settles, with any cell length, even below a chute or a narrow ditch. These
are the canals that may keep moving under fixed settings.
- **A dead-end pool just below a spill may slosh,** typically by 1 to 10 cm. Raise the banks that spill,
  or give the pool a way out.
- **The water at a farm beside a very wide open sluice may slosh,** by about 2 cm.
- **A pond may linger, or come and go,** where fast water is on the very edge of being backed up, or of
  having the energy to pass.
- **Fast water may pulse** if it only just runs on through a gate, a step or the tail weir, or only just
  sweeps away the water below one. About one random canal with a chute in 2,000 did, by up to 26 cm.
  Use cells of 5 m or less, or change the flow by a fifth, to get off that edge.
- **A tail that was steady may pulse for good once its weir has been raised and lowered.** Below a chute
  and 100 m of nearly flat channel, in cells of 25 m, one that had passed 8.97 m³/s then swung from
  about 6.6 to 10, twice a minute. With cells of 5, 10 or 50 m it settled again.

## What's proved
`stet prove` shows that these hold for every plan, and after any sequence of calls.
- **No call panics or runs forever.** Every index is in range, every total fits in 64 bits, and a
  second takes at most a million steps. That says little about how long an advance takes. The
  program still aborts if `Canal_new`, `Canal_profile` or a `describe_` call runs out of memory, or
  if a `describe_` call is given a value that isn't one of its type's.
- **The accounts balance** to the milliliter: what the canal began with and was supplied is what's
  stored, delivered, spilled or passed on. None of those four is ever negative.
- **Fast-forwarding changes nothing.** Two advances leave a canal exactly as one of their total does.
- **Nothing runs uphill at a gate.** By the readings, the water at every sluice, set of boards, weir and
  offtake comes from the higher side, and from above the sill or top. A farm never gives any back. In
  open channel, momentum can carry water uphill. Two cases differ, until the water next moves:
  - Boards or a tail weir that were just raised still read what last passed over the old top.
  - After a new source depth, the rule is checked on every reading of the headgate, whose flow reads 0
    if it would break the rule. No flow is hidden that way at any other time.
- **A check's flow in the profile** is exactly what its sluice and its boards read, added together, and
  those two never run opposite ways.
- **A closed gate passes nothing** in any step of an advance, though its boards may. A closed farm's
  total stays as it was, and so does the supply while the headgate is closed. A gate's flow reads 0
  from the first whole second after it's closed. Until then, it reads what it last passed.
- **Water spills only at the banks.** A cell's spill grows in an advance only if one of that advance's
  steps left it full. A full cell's level is within 0.1 mm of its banks, and no level is ever further
  over them than that, or under the bed.
- **A plan is accepted** exactly when its numbers are in their ranges, it has a headgate with no
  boards, no reach starts over its banks, its offtakes are on the canal, and it's within the limits on
  size. The canal then has a sluice, and boards, for just the reaches that were given them, and as many
  offtakes as the plan.
- **A setting is accepted** exactly when that gate exists and the opening is from 0 to 20 m. It
  changes that gate's opening, and no other gate, level, flow or total. The same goes for the height of
  boards or the tail weir.
- **An advance is accepted** unless it's negative or goes past 1,000 days. It moves no gate.
- **A source depth is accepted** exactly when it's from 0 to 20 m. It moves no gate, boards or water,
  and changes no total. It starts as the plan's, and reads back exactly until it's set again. The
  headgate's upstream level is always the plan's bed level plus that depth. If it's set twice before
  the water next moves, the first depth leaves no trace.
- **A refused call changes nothing.**
- **A gate's regime** is the one that the gate law gives for its reading's levels, which in the canal
  are the profile's. The exception is an offtake that its ditch drowns. An offtake is only free while
  the canal stands over its lip and its ditch.
- **An open gate is clear** exactly when its lip is at or above both levels. That fast water has to fit
  under the lip is only tested.
- **Boards read dry** exactly when neither level in their reading is over their top, and drowned only
  if both are. The tail weir is never drowned.
- **By the gate law,** a free gate's flow doesn't depend on the level on its lower side, and raising a
  clear gate changes nothing.
- **No speed becomes infinite or NaN.** The proof's bound is far above any real speed, so it doesn't
  show that the scheme is stable. It doesn't look inside the cube root, whose result the code holds
  to its true range.
- **A gate's flow is capped** at 100,000 m³/s, which is what keeps the totals in range. The gate law
  stays under that for any gate up to 200 m wide, under up to 20.1 m of water. That no canal has a
  larger gate is only tested, as are openings and depths under 1e-20 m.

These rules leave three things to the tests.
- **They don't say how much water moves,** and so whether the canal's gates follow the gate law. A canal
  whose water never moved would keep every rule above.
- **They don't give the size of a flow in a reading.** Its direction at a gate is proved, but not that
  it matches the water that the accounts moved.
- **They don't say where free turns to drowned,** for gates or for boards.

## What's only tested
`stet test --scripts` checks these on chosen and random canals, but nothing proves them.
- The water behaves as it should in still pools, dam breaks onto wet and dry beds, ripples, fronts,
  steady flow at Manning's depth, backwater curves, narrowings, and reaches that dry and refill. Most of
  those are compared with exact solutions, and none with a real canal.
- The longest cells bring a front no earlier than this page says, on random canals of up to 2 km and on
  one of 8 km.
- Drops, sluices and boards put a front out by no more than this page says, on random canals with up to
  10 of them and on three with 19.
- A gate turns from free to drowned where it should, passes about what it should, and slows when it's
  backed up. Its distance from Henry's solution is measured on a grid over the whole drowned range, and
  at random.
- By the readings, every sluice, set of boards, weir and offtake passes what the gate law gives for its
  levels, apart from rounding. A clear gate or a weir may pass more if fast water has the energy to
  reach it. Random canals are held to this after every second, even as the river rises and falls.
- A source that's set before any time has passed gives exactly the canal that a plan with that depth
  does, on random plans.
- Boards that the water never tops change nothing, to the milliliter.
- Fast water runs on just when it has the energy, and its pond drains, on random chutes both long and
  short.
- No sluice passes more fast water than fits under its lip, in any second, on random chutes.
- No sluice gives the water energy, even one that's wider than its channel, alone or with its boards.
  Fast water gains none by running on.
- The flows that are shown add up to each cell's gain.
- The order of the farms in a plan changes nothing, to the milliliter.
- Beds, banks, sills, crests, boards and offtakes are where the plan puts them, and every gate starts
  closed.
- Each number in a plan has the range that trainers were given, and a refusal names the right fault.
- No water goes faster than its fall allows, on random canals from the whole of each range.
- Everyday canals settle under fixed settings, and so do random pools that a ditch or a chute feeds. Not
  every canal does, as "Limits" says.
- The examples on this page compile with no warning, and the first prints what's shown.

Most of the figures in "Limits", and the running times, were measured by hand, and no test holds them.

## Changing the library
[NOTES.md](NOTES.md) has the rules that any change must keep. [canal.stet](canal.stet) has the calls,
and [src/simulation.stet](src/simulation.stet) takes the water through a time step, so start with those.
Each .stet file begins by saying what it's for. The tests share their helpers through src/lessons.tests,
src/samples.tests, src/random_plans.tests, src/chute_lessons.tests and src/textbook.tests.
