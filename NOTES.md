# Notes

## Rules that must always hold
1. At full depth, every point that I put in lies inside a decoded cube, and every decoded cube held
   one of my points.
2. The cubes' counts add up exactly to the number of points that I put in.
3. A query never gives me more points than my budget, at any stage, however far it looks ahead.
4. A view has no holes: with any budget above zero, each of my points that the box and the planes
   keep is in just one of its cubes. That goes for every stage of a query, however far it looks
   ahead, whatever the rounding, and whichever query of that scan it started from.
5. A cube's color is the rounded average of its points, however deep it is.
6. A damaged file is refused. It doesn't crash my viewer or show me a wrong scan.
7. If the box's cubes at full depth fit my budget, and no level is over the search limit, I get
   exactly those cubes. With planes, that's the cubes in view. With an eye, it's for steps, and no
   cube that's within the cutoff is split.
8. In a finished view from an eye, no split cube looks less than half as large as a cube that's left
   short of full depth.
9. A query that starts from an earlier one never changes that one, and ends on exactly the view that
   it would have had alone, after the same fetches.
10. A file that opened in an earlier release gives the same cubes as it did.

## Other rules
These are the ones that neither SPEC.md nor README.md gives.

**Scans**
- A scan with no points is valid. Points that repeat are all counted. The same points give the same
  file, in any order.
- The precision has to be above 0 and at most 1e290, which keeps every edge finite.
- Colors have 8 bits a channel, and an average's half rounds up. Points have no other attributes.
- The root cube starts at the scan's lowest cell on each axis.

**Views**
- A cube includes its low sides and not its high ones, and a viewing box includes all of its sides.
  A box with swapped corners or a NaN is refused.
- A box that misses the scan's bounds, a plane that cuts them all away, or a budget of 0 gives an
  empty view and reads nothing.
- Among cubes with equally many points, the earlier in tree order is split first. Counts above 2^24
  are compared to 24 bits, with or without an eye.
- Rounding may decide a near tie or a grazing cube, but alike for every way of asking and every
  chunking.
- A box that reaches the scan's last cell on an axis counts as going on past it. So one that has all
  of the points never looks ahead unless there are planes.
- No stage of a query's own is coarser than it would be without looking ahead.

**Files**
- Damage is noticed only in the chunks that a view reads. So the start of a file that's still
  arriving gives a query's early stages, and a view that needs more than has arrived fails as
  truncated. Bytes after the last chunk are ignored.
- To `query_from`, a file that's opened twice is the same file, but one of an older version and the
  same points encoded anew are different files.
