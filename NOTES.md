# Notes
## Open questions
- SPEC.md names four places for water to go, and none is back upstream. If the canal stands higher
  than its source, water does run back through an open headgate here, and comes off what was supplied.
- SPEC.md doesn't say what lies beyond the canal. Here the source keeps one level, each farm ditch
  keeps one level and never gives water back, and the tail is a weir that nothing backs up.

## Rules that must always hold
1. Every drop is stored, delivered, spilled or passed downstream, even when a reach runs dry and
   refills. No place ever holds less than nothing.
2. Fast-forwarding a lesson doesn't change how it ends.
3. A gate is free, drowned or clear of the water according to the levels on its two sides. Backing
   up the canal slows a drowned gate, and leaves a free one alone.
4. A closed gate passes nothing, and no gate passes water uphill.
5. A move takes as long to reach the far end as it would in a real canal, and still water stays still.
6. Water spills only where the canal is full to its banks.
7. A bad number from the trainer is refused, and changes nothing.
