# Notes

## Open questions
- **What is the "best-filled" view?** Here it's the most even one. The whole box is refined a level
  at a time while the next level fits, and what's left of the budget then splits the cubes that hold
  the most points. Cubes near a camera aren't favored, since a query is given no camera.
- **Should a view look ahead past a level that doesn't fit?** A coarse cube can touch the box while
  all of its points lie outside, so a box that grazes a surface can have fewer cubes at full depth
  than at a coarser level. A query doesn't look ahead. It returns the coarser view, which still
  covers every point in the box, and this is common:
  - A post stands on a floor 20 m wide, at 1 cm, and the box starts 5 cm up. It has 195 cubes at full
    depth. A budget of 10,000 gives 10,000 coarse ones, of which 9,992 have no point in the box.
  - Slices 2 cm thick, of five million points at 1 mm, were given twice the budget that full depth
    needs. About 40% of the survey's came back coarse, and 95% of the landscape's.

  The alternative is to go on down until the cubes that surely have points in the box exceed the
  budget. Then a budget no longer limits reading: the post's view would read 43% of its file, not 4%.
- **Should cells be centered on multiples of the precision?** Here their edges are, so a scan that's
  already rounded to the precision has every point on an edge, and a float's rounding picks the side.
  The 10,000 points 0.000, 0.001, … 9.999 give 8,782 cubes at a precision of 0.001. No rule is broken,
  but neighbors merge and leave gaps. Centered cells would keep them apart, and change every file.
- **How separate is a chunk?** Each is one range of bytes with its own checksum. Reading it takes
  the cubes above it, as colors are differences from the parent, and nothing beside or below it.

## Rules that must always hold
1. At full depth, every point that I put in lies inside a decoded cube.
2. Every decoded cube held one of my points.
3. The cubes' counts add up exactly to the number of points that I put in.
4. A query never gives me more points than my budget.
5. A view has no holes: with any budget above zero, each of my points in the box is in just one of
   its cubes.
6. A cube's color is the rounded average of its points, however deep it is.
7. A damaged file is refused. It doesn't crash my viewer or show me a wrong scan.

## Other rules
- The smallest cubes have their edges at whole multiples of the precision. A cube includes its low
  sides and not its high ones, and a viewing box includes all of its sides.
- The root cube starts at the scan's lowest cell on each axis, so a coarse cube, and even its center,
  can lie past the far sides of the scan.
- A box that misses the scan's bounds, or a budget of 0, gives an empty view. A box with swapped
  corners or a NaN is refused.
- Among cubes with equally many points, the earlier in tree order is split first. Counts above 2^24
  are compared to 24 bits.
- Colors have 8 bits a channel, and an average's half rounds up. Points have no other attributes.
- A scan with no points is valid. Points that repeat are all counted.
- The same points give the same file, in any order.
- The precision has to be above 0 and at most 1e290, which keeps every edge finite.
- Damage is noticed only in the chunks that a view reads, so the start of a file that's still
  arriving gives a query's early stages. A view that needs more than has arrived fails as truncated.
  Bytes after the last chunk are ignored.
- A refinement that fails leaves its query as it was.
