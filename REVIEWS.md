# Reviews
## 2027-01-06, at 3ad10f0
Four bugs, all in canals with a chute. None turned up in setting the river, or on mild slopes.

### What was tried
Everything went through the released C library.
- The river at both ends of its range and beyond, below the canal, and draining it back over boards.
  On 300 random canals, settings that were made and taken back within each second left no trace, and
  a bed level of 9,000 gave the same depths.
- 4,000 random canals, after a change of every setting, against the gate law. Thousands more were
  brought to the same settings by two histories, and watched for ponds and surges that last.
- Fronts on eight canals, bad indexes, 100,000 cells (1.2 s for 100 s), 1,000,000 offtakes beside one
  check (10 s for 3 s), and the largest gate wide open for 1,000 days. The accounts always balanced.

### Bugs
Unless it says otherwise, a reach is 3 m wide with roughness 0.014 and 1.8 m banks, and starts dry.
The source is 2 m deep, the headgate is 2 m wide, and sills, drops and the tail weir are 0.

**1. A gate that's open 1 mm passes a whole chute, if its sill is higher than the water is deep.**
- Input: two reaches of 200 m at a slope of 0.05, in cells of 10 m. The second has a sluice 3 m wide,
  with a sill height of 0.2 m. Open the headgate 0.2 m and that sluice 1 m. After 10 minutes lower the
  sluice to 0.001 m, and advance a day.
- Right: the water runs 0.128 m deep, so the lip is in it and holds it back (NOTES.md, rule 13). The
  gate should read free and pass 0.010 m³/s, and the rest should spill. With a sill of 0.1 m, it does.
- Seen: it reads **clear and passes all 1.481 m³/s**, which is 494 m/s through that gap, and nothing
  spills. Openings of 0.1 m, 0.01 m and 0.000001 m pass the same, and only 0 stops it. It happens too
  with cells of 2 or 50 m, at a slope of 0.03, and if the gate is set before the water comes.

**2. A pool below a chute surges for ever, and spills water that its farm should get.**
- Input: 400 m at a slope of 0.05 with 2.5 m banks, and then 20 m at 0.001 with 1.45 m banks and no
  sluice, in cells of 50 m. The tail weir is 1.5 m high. An offtake at the very end is 1 m wide, with a
  sill height of 0.3 m. Open the headgate 0.1 m and the offtake 0.3 m, and advance 10 days.
- Right: the pool settles 1.345 m deep, the farm gets all 0.753 m³/s and nothing spills, as with cells
  of 2, 5 or 10 m.
- Seen: the last cell swings from 1.20 to 1.45 m deep and its inflow from -1.17 to 2.70 m³/s, and
  **27 m³ spills every hour**. With cells of 25 m that's 56 m³, and with 100 m it's 126. This isn't the
  sloshing below a spill that README.md allows: with 1.8 m banks nothing spills, and the pool still
  swings by 25 cm, or 40 cm with cells of 100 m.

**3. The pond on a short chute never drains once its gate is lifted clear.**
- Input: 50 m at a slope of 0.03, and then 50 m at 0.02 behind a sluice 1.8 m wide, in cells of 50 m.
  Open the headgate 0.4 m and the sluice 5 m. After an hour, 2.864 m³/s runs on through it, 0.246 m
  deep. Shut the sluice for a minute, and open it 5 m again.
- Right: the pond drains back to 0.246 m (rule 13), as it does with cells of 5 or 10 m. The water has
  the energy for 9% more flow, and the level below is 0.3 m under the sill, so nothing backs it up.
- Seen: the gate reads clear, and the pond is **still 0.962 m deep after 11 days**.

**4. Once the tail weir has been raised and lowered, the flow over it pulses for ever.**
- Input: two reaches 100 m long and 5 m wide, in cells of 25 m. The first has a slope of 0.05 and
  roughness 0.02, and the second a slope of 0.0002 and no sluice. The source is 3 m deep, and the
  headgate is 5 m wide and open 0.4 m. After an hour set the tail weir to 2 m, and 25 minutes later to 0.
- Right: the tail goes back to a steady 8.971 m³/s (rule 13), as it does with cells of 10 or 50 m. A
  pond may come and go on the edge of being backed up, but nothing backs up the tail.
- Seen: after 10 days it still **swings from 6.59 to 10.22 m³/s**, about twice a minute.

### For the owner to decide
README.md or NOTES.md allows each of these, but they could teach an operator the wrong thing.
- **A chute spills early where it meets deep water.** In the canal of the test "a slow canal below
  either backs it up…", a drop of 0.6 m passes all 2.864 m³/s. One of 0.5 m spills 31% of it.
- **A moment's closing can start a spill that lasts.** A chute ran 3.62 m³/s under a gate that was open
  0.5 m. Shut for a minute and put back, it passed 3.30 a day later, with its pond full to the banks.
- **The default cells lose most of a short canal's delay.** On 200 m at a slope of 0.001, the front
  takes 28 s with cells of 50 m, and 126 s with 5 m.
- **They lower the pool above a narrow flume,** from 1.04 m with cells of 1 m to 0.89 m.
- **Any drop but exactly 0 is a weir.** One of 1e-17 m, which a trainer could get by subtracting two
  levels, raised the water above it from 0.706 to 0.875 m.
- **A paused lesson can contradict itself.** Just after they're set, a closed gate and a dry tail weir
  both still read 1.481 m³/s.
- **A dead end below a spill keeps sloshing,** by 6 cm on one mild canal.
- **One reach of 1 m** took a day on 11 km from 1.8 s to 35 s.

## 2027-01-06, a second review, at c8a4536
Two more bugs, both on mild slopes. The code hasn't changed, so bugs 1 to 4 are still open.

### What was tried
Everything went through the released C library. Only the first two items found a bug.
- 4,000 random mild canals, with reaches from 0.5 to 20 m wide, drops, boards and farms. They were
  watched for surges, for water above the river, and for shown flows that don't match the accounts.
- Fronts on 66 canals of 8 to 20 reaches, joined by drops, checks, boards or nothing.
- Hundreds of canals with cells of 5 and 50 m, and 500 that were drained, refilled and timed.
- Short flumes, starting pools, and the refusal of NaN in each field of a reach.
- A C host with four canals on four threads, another rounding mode, float traps, a plan that's freed at
  once, junk in an absent sluice, and 450,000 frames. The totals were identical, and memory didn't grow.

### Bugs
Unless it says otherwise, a reach has 1.8 m banks and starts dry, the source is 2 m deep, and sills,
drops and the tail weir are 0.

**5. A basin that's fed by a narrow ditch surges for ever, and can spill a third of its water.**
- Input: a ditch 200 m long and 1 m wide, and then a basin 20 m long and 20 m wide with no sluice. Both
  have a slope of 0.001 and roughness 0.014, in cells of 50 m. The tail weir is 0.3 m high. The headgate
  is 1 m wide. Open it 0.5 m, advance 10 days, and then read the tail every second.
- Right: a steady 1.759 m³/s comes in and no setting changes, so the tail passes a steady 1.759. It does
  with cells of 1, 2 or 5 m, and spills nothing even if the basin's banks are only 0.45 m high.
- Seen: the tail **swings from 0.51 to 3.03 m³/s** every 24 s, or from 0.29 to 3.31 with cells of 10 m.
  With those low banks, 152 m³ spills every hour. With cells of 25 m that's 28% of the supply, and
  **with 10 m it's 32%**. There's no chute, dead end or farm, so it isn't sloshing that NOTES.md allows.
- It takes a great widening, and a basin 12 m wide settles. The seven worst random canals swung by 11
  to 35 cm, and each widened at least tenfold somewhere. Some still surged with cells of 5 m.

**6. With many drops or checks, a front is twice as early as rule 5 allows, or nearly two hours late.**
- Input: 20 reaches, each 500 m long and 3 m wide, with roughness 0.02. The headgate is 2 m wide, and
  the other 19 reaches begin as in the table. Open the headgate 0.05 m, and time the tail's first flow.
- Right: NOTES.md's rule 5 and README.md let the cells bring a front early by the time that it takes
  to run 6 of them, or 8 on a far longer and flatter canal. Neither lets it come late.
- Seen, in minutes, where only the first row keeps the rule:

| At the head of each reach | Slope | Cells of 2 m | 50 m | 100 m | Error, in cells |
|-|-|-|-|-|-|
| Nothing | 0.0005 | 373 | 365 | 357 | 4 to 5 early |
| A drop of 0.3 m | 0.0005 | 347 | 325 | 305 | **12 to 13 early** |
| A sluice 3 m wide, open 3 m | 0.0005 | 377 | 357 | 333 | **11 to 12 early** |
| That sluice shut, with boards 3 m wide and 1 m high | 0.002 | 870 | 924 | 982 | **13 late** |

The error grows with their number: with a drop every 1,000 m, the front is 8 cells early. Nor is it
only the first trickle. In the second row, half of the full flow arrives 9 to 10 cells early.

### For the owner to decide
- **A narrow gate ignores a wide pool that covers it.** A headgate 0.5 m wide and open 0.5 m, into a
  flat reach 10 m wide, read free and passed 0.879 m³/s whether the pool was 0.18 or 1.24 m deep. The
  gate law takes no account of the pool's width. As a submerged orifice, it would pass about 0.59.
- **The cell length can decide whether a farm gets water,** since heights go by the middle of a cell.
  Take two reaches of the table's last row, with a farm at the very head that's 1 m wide, with a sill
  of 0.3 m and open 0.3 m. It got nothing with cells of 1 or 5 m, and 11% of the supply with 100 m.
- **A short flume passes more than its energy allows, even with cells of 1 m.** One that's 2 m long and
  1 m wide, in a mild canal 3 m wide, passed 0.926 m³/s from a pool whose head could carry 0.80.
- **A small starting pool can vanish.** At a slope of 0.02, in a reach 3 m wide, a `start_depth` of
  0.5 m holds 18.75 m³ with cells of 1 m, and nothing with 50 m.
- **README.md's `600 * canal_micros_per_second` is a trap to copy.** The constant is a C `int`, so the
  caller's product overflows past 2,147 s. With 21,600 s in an `int` variable, `cc -Wall -Wextra` gave
  no warning, and six hours advanced the lesson by 125 s. hosts/c/lesson.c has the cast that it needs.
