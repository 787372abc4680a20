# Notes
## Open questions
1. **Should fast water run on through a clear gate, over a small step and off the tail?** As built,
   it ponds at each until its level alone can drive it over. A concrete chute 2 m wide, with a slope
   of 0.01, carries 2.86 m³/s at a depth of 0.46 m. With banks of 0.7 m, it spills 31% of that at a
   gate that's lifted right out, at a step of 1 mm, or at a tail with no weir. A real one would spill
   nothing. The alternative is to count the speed that the water arrives with, which changes the gate
   law and rule 9.

## Rules that must always hold
1. Every drop is stored, delivered, spilled or passed downstream, even when a reach runs dry and
   refills. No place ever holds less than nothing.
2. Fast-forwarding a lesson doesn't change how it ends.
3. A gate is free, drowned or clear of the water according to the levels on its two sides. Backing
   up the canal slows a drowned gate, and leaves a free one alone.
4. A closed gate passes nothing. By the levels that the trainer is shown, no gate passes water uphill,
   and no weir passes it from below its crest, to within 0.1 mm.
5. A move takes as long to reach the far end as it would in a real canal, and still water stays still.
   The cells may bring a front early, by the time that it takes to run 6 of them, or up to 8 on a
   canal that's flat for tens of kilometers. So no cell may be over 100 m long, which makes that 600
   to 800 m of its trip.
6. Water spills only where the canal is full to its banks.
7. A bad number from the trainer is refused, and changes nothing.
8. A farm's water doesn't depend on its place in the plan's list, even when water is short.
9. Once a canal has settled, each sluice and offtake passes what its opening and the two levels in its
   reading call for, to within 1%, apart from rounding to whole milliliters. The 1% is against the
   library's own gate law, which stays as it is, and not against Henry's exact solution.
10. A good setting is accepted, and moves just that gate and no water.
11. No plan, setting or advance aborts the trainer, or runs forever.

## Other rules
- If the canal stands higher than its source, water runs back through an open headgate, and comes off
  what was supplied.
- The source and the farm ditches keep their levels, a ditch gives nothing back, and nothing backs up
  the tail weir.
- The water moves each time that the clock reaches a whole second. A gate moves at once, and a
  setting made partway through a second counts for all of that second.
- A gate that's shut has a fourth regime, closed. An open one with no water at it is clear.
- An open offtake whose ditch stands over its lip and over the canal is drowned, and passes nothing.
- Water never goes over the top of a gate. It goes over the banks instead, as soon as it tops them.
- A sill's height is measured from the bed at the middle of the neighboring cell, the higher one if
  there are two. The headgate's is from the plan's bed level, unless the first cell is higher.
- A gate that's clear, or a step under water, still costs about the head of the water's speed through
  it. That's 5 cm at 1 m/s.
- A sluice may be wider than its channel. The water then narrows, and falls, just past the first cell.
- A step in the bed with no sluice, and the tail, are weirs. Water ponds behind one until it can pass,
  even at the foot of a steep reach.
- Water under 0.1 mm deep doesn't run along the canal, so a drained reach keeps a film, as stored.
- Offtakes in the same cell draw at one level. Each one's water is rounded down to whole milliliters
  in each step, and what's left over stays in the canal.
- A dead-end pool just below a spill may keep sloshing under fixed settings. So may the water at a
  farm beside a very wide open sluice, by about 2 cm.
- A sill above the banks is accepted, though its gate can never pass anything.
- A reach as short as 1 m is accepted, though it slows the whole canal.
