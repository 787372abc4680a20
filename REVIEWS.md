# Reviews
## 2027-01-06, at 3ad10f0
Four bugs, all in canals with a chute. None turned up in setting the river, or on mild slopes.

### What was tried
Everything went through the released C library.
- The river at both ends of its range and beyond, below the canal, and draining it back over boards.
  On 300 random canals, settings that were made and taken back within each second left no trace, and
  a bed level of 9,000 gave the same depths.
- 4,000 random canals, after a change of every setting, against the gate law. Thousands more were
  brought to the same settings by two histories, and watched for ponds and surges that last.
- Fronts on eight canals, bad indexes, 100,000 cells (1.2 s for 100 s), 1,000,000 offtakes beside one
  check (10 s for 3 s), and the largest gate wide open for 1,000 days. The accounts always balanced.

### Bugs
Unless it says otherwise, a reach is 3 m wide with roughness 0.014 and 1.8 m banks, and starts dry.
The source is 2 m deep, the headgate is 2 m wide, and sills, drops and the tail weir are 0.

**1. A gate that's open 1 mm passes a whole chute, if its sill is higher than the water is deep.**
- Input: two reaches of 200 m at a slope of 0.05, in cells of 10 m. The second has a sluice 3 m wide,
  with a sill height of 0.2 m. Open the headgate 0.2 m and that sluice 1 m. After 10 minutes lower the
  sluice to 0.001 m, and advance a day.
- Right: the water runs 0.128 m deep, so the lip is in it and holds it back (NOTES.md, rule 13). The
  gate should read free and pass 0.010 m³/s, and the rest should spill. With a sill of 0.1 m, it does.
- Seen: it reads **clear and passes all 1.481 m³/s**, which is 494 m/s through that gap, and nothing
  spills. Openings of 0.1 m, 0.01 m and 0.000001 m pass the same, and only 0 stops it. It happens too
  with cells of 2 or 50 m, at a slope of 0.03, and if the gate is set before the water comes.

**2. A pool below a chute surges for ever, and spills water that its farm should get.**
- Input: 400 m at a slope of 0.05 with 2.5 m banks, and then 20 m at 0.001 with 1.45 m banks and no
  sluice, in cells of 50 m. The tail weir is 1.5 m high. An offtake at the very end is 1 m wide, with a
  sill height of 0.3 m. Open the headgate 0.1 m and the offtake 0.3 m, and advance 10 days.
- Right: the pool settles 1.345 m deep, the farm gets all 0.753 m³/s and nothing spills, as with cells
  of 2, 5 or 10 m.
- Seen: the last cell swings from 1.20 to 1.45 m deep and its inflow from -1.17 to 2.70 m³/s, and
  **27 m³ spills every hour**. With cells of 25 m that's 56 m³, and with 100 m it's 126. This isn't the
  sloshing below a spill that README.md allows: with 1.8 m banks nothing spills, and the pool still
  swings by 25 cm, or 40 cm with cells of 100 m.

**3. The pond on a short chute never drains once its gate is lifted clear.**
- Input: 50 m at a slope of 0.03, and then 50 m at 0.02 behind a sluice 1.8 m wide, in cells of 50 m.
  Open the headgate 0.4 m and the sluice 5 m. After an hour, 2.864 m³/s runs on through it, 0.246 m
  deep. Shut the sluice for a minute, and open it 5 m again.
- Right: the pond drains back to 0.246 m (rule 13), as it does with cells of 5 or 10 m. The water has
  the energy for 9% more flow, and the level below is 0.3 m under the sill, so nothing backs it up.
- Seen: the gate reads clear, and the pond is **still 0.962 m deep after 11 days**.

**4. Once the tail weir has been raised and lowered, the flow over it pulses for ever.**
- Input: two reaches 100 m long and 5 m wide, in cells of 25 m. The first has a slope of 0.05 and
  roughness 0.02, and the second a slope of 0.0002 and no sluice. The source is 3 m deep, and the
  headgate is 5 m wide and open 0.4 m. After an hour set the tail weir to 2 m, and 25 minutes later to 0.
- Right: the tail goes back to a steady 8.971 m³/s (rule 13), as it does with cells of 10 or 50 m. A
  pond may come and go on the edge of being backed up, but nothing backs up the tail.
- Seen: after 10 days it still **swings from 6.59 to 10.22 m³/s**, about twice a minute.

### For the owner to decide
README.md or NOTES.md allows each of these, but they could teach an operator the wrong thing.
- **A chute spills early where it meets deep water.** In the canal of the test "a slow canal below
  either backs it up…", a drop of 0.6 m passes all 2.864 m³/s. One of 0.5 m spills 31% of it.
- **A moment's closing can start a spill that lasts.** A chute ran 3.62 m³/s under a gate that was open
  0.5 m. Shut for a minute and put back, it passed 3.30 a day later, with its pond full to the banks.
- **The default cells lose most of a short canal's delay.** On 200 m at a slope of 0.001, the front
  takes 28 s with cells of 50 m, and 126 s with 5 m.
- **They lower the pool above a narrow flume,** from 1.04 m with cells of 1 m to 0.89 m.
- **Any drop but exactly 0 is a weir.** One of 1e-17 m, which a trainer could get by subtracting two
  levels, raised the water above it from 0.706 to 0.875 m.
- **A paused lesson can contradict itself.** Just after they're set, a closed gate and a dry tail weir
  both still read 1.481 m³/s.
- **A dead end below a spill keeps sloshing,** by 6 cm on one mild canal.
- **One reach of 1 m** took a day on 11 km from 1.8 s to 35 s.
