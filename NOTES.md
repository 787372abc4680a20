# Notes
## Rules that must always hold
1. Every drop is stored, delivered, spilled or passed downstream, even when a reach runs dry and
   refills. No place ever holds less than nothing.
2. Fast-forwarding a lesson doesn't change how it ends.
3. A gate is free, drowned or clear of the water according to the levels on its two sides. Backing
   up the canal slows a drowned gate, and leaves a free one alone. So it is with boards, which are dry
   if neither level is over their top, drowned if the lower one is over it by more than about 0.717 of
   the higher one's depth there, and otherwise free.
4. A closed gate passes nothing itself, though its boards may. By the levels that the trainer is shown,
   no gate or boards pass water uphill, and no weir or boards pass it from below their top, to within
   0.1 mm. After a setting, a flow reads what last passed until the water next moves. But the headgate's
   reads 0 while a new source level would show it running uphill, or from below its sill.
5. A move takes as long to reach the far end as it would in a real canal, and still water stays still.
   The cells may bring a front early, by the time that it takes to run 6 of them, or up to 8 on a
   canal that's flat for tens of kilometers. Each sluice or step after the headgate may put it out by one
   more cell, early or late. A cell's time is the whole trip's, divided by the number of cells, and no
   cell may be over 100 m long. The exception is a canal whose deepest pond is over twice its mean depth
   as the front arrives, where each sluice or step may count for as many cells as that ratio.
6. Water spills only where the canal is full to its banks.
7. A bad number from the trainer is refused, and changes nothing.
8. A farm's water doesn't depend on its place in the plan's list, even when water is short.
9. Once a canal has settled, each sluice and offtake passes what its opening and the two levels in its
   reading call for, to within 1%, apart from rounding to whole milliliters. The 1% is against the
   library's own gate law, and not Henry's exact solution, so a change to that law changes this rule.
   Boards pass what that law gives for a weir of their width at their top, in either direction. The one
   exception is that where fast water runs on, a clear gate or a weir passes what arrives. That never
   covers a check's boards, or a gate that water reaches slowly, even below a chute.
10. A good setting is accepted, whatever the canal is doing. It moves just that gate, those boards or the
    source, and changes no level in the canal and no total. Any depth of the source from 0 to 20 m is
    good, and shows at once in the headgate's upstream level and regime. One that's set before any time
    has passed gives exactly the lesson that a plan with that depth does.
11. No plan, setting or advance aborts the trainer, or runs forever.
12. Fast water runs on through a clear gate, over a step and off the tail, and doesn't pond or spill,
    whenever its energy can carry its whole flow through that width, over that sill or crest and under
    that lip. That makes no water and no energy, and rule 4 still holds. No gate passes more of it than
    fits under its lip, and it fits if the opening is at least as deep as it is on crossing the sill. A
    lip that it doesn't fit under or that's in the water, a crest too high, a gate too narrow or water
    backed up from below holds it back, whether that came before or after the water, and its pond settles
    by the gate law. When the obstruction goes, the pond drains.
13. What passes a check is what goes under its gate plus what goes over its boards, and the two never
    run opposite ways. It all stays in the canal. Together they may be wider than the channel, and add
    no energy. Boards that the water never tops change nothing, to the milliliter.
14. A pool that's fed steadily under fixed settings settles, with any allowed cell length, however narrow
    or steep the channel that feeds it. The exceptions are README.md's "Canals that don't settle".

## Other rules
- Water never goes over the top of a gate. It goes over the banks instead, as soon as it tops them.
- A sluice's sill is measured from the higher of its two cells' beds. The headgate's is measured from the
  plan's bed level, unless the first cell is higher.
- A step in the bed is a weir that can't be set.
- A sluice may be wider than its channel. The water then narrows, and falls, just past the first cell.
  So it does below boards, or a gate and boards that are wider together.
- Water under 0.1 mm deep doesn't run along the canal, so a drained reach keeps a film, as stored.
- Each offtake's water is rounded down to whole milliliters in each step, and what's left over stays in
  the canal.

### Fast water
- Only water that's going downstream runs on, and never into an offtake.
- Its whole flow includes what the farms in its last cell, or in its pond, are about to take, and what's
  about to go over the boards. All of that has to fit under the lip, so boards don't help it through a
  gate that's too narrow or too low. Its depth on crossing a sill is for that whole flow, spread over the
  gate's width.
- Boards that are lower than its surface draw its last cell down, and the rest runs on.
- It keeps its speed below a gate or a step. It pays for a step up, and gains nothing by a drop. Where
  the water below is deep enough to hold a jump, its speed is spent at once. Only water that deep can
  back it up.
- Where it runs on over a sill that's higher than its surface, or sweeps away water below that is, its
  last cell rises to just that level, to keep rule 4.
- Whether a pond drains goes by the energy that the water would have without it, which is an estimate.
  So one on a chute of a few cells may stay if that would carry under about 5% more than its flow, or
  up to 15% more on a chute under 20 m long that an open canal feeds.
