# Notes

## Rules that must always hold
1. At full depth, every point that I put in lies inside a decoded cube, in old files and new.
2. Every decoded cube held one of my points.
3. The cubes' counts add up exactly to the number of points that I put in.
4. A query never gives me more points than my budget, at any stage, however far it looks ahead.
5. A view has no holes: with any budget above zero, each of my points that the box and the planes
   keep is in just one of its cubes. That goes for every stage of a query, however far it looks
   ahead, whatever the rounding, and whichever query of that scan it started from.
6. A cube's color is the rounded average of its points, however deep it is.
7. A damaged file is refused. It doesn't crash my viewer or show me a wrong scan.
8. If the box's cubes at full depth fit my budget, and no level is over the search limit, I get
   exactly those cubes. With planes, that's the cubes in view. With an eye, it's for steps, and no
   cube that's within the cutoff is split.
9. In a finished view from an eye, no split cube looks less than half as large as a cube that's left
   short of full depth.
10. A query that starts from an earlier one ends on exactly the view that it would have had alone,
    after the same fetches.
11. Starting from a query never changes that query.
12. A file that opened in an earlier release gives the same cubes as it did.

## Other rules
- In a newly encoded file, the smallest cubes are centered on whole multiples of the precision, and
  a scan's width is counted in those cells. A file of version 1 keeps its cells, which have their
  edges there. A package that only knows versions 1 and 2 refuses a new file.
- A cube includes its low sides and not its high ones, and a viewing box includes all of its sides.
- A cube is in view if it touches the box, and no one plane has all eight of its corners behind it.
  A plane keeps what lies on it, or on the side that its direction points to.
- A level's size is the number of its occupied cubes that are in view, and can be 0. A view takes
  the levels from the root down, stopping just before the first that's over the search limit, and
  starts from the deepest of them that fits the budget. What's left splits its fullest cubes.
- The search limit is 1,000,000 or four times the budget, whichever is larger, unless one is given.
  One below the budget counts as the budget.
- Looking ends once more cubes than the budget lie wholly inside the box, and are kept whole by
  every plane. A box that reaches the scan's last cell on an axis counts as going on past it, so one
  that has all of the points never looks ahead unless there are planes.
- A cube's apparent size is its width over the distance from the eye to its nearest point, or over
  the precision if that's more. One that looks no larger than the cutoff is never split.
- With an eye, steps take the place of levels. There's one for each power of two, in which every
  cube that looks larger than that power and the cutoff is split, short of full depth. What's left
  of the budget goes to the cubes that the next step would split: the largest-looking first, and
  then the fullest.
- Rounding may decide a near tie or a grazing cube, but alike for every way of asking and every
  chunking. A cube that's behind a plane by no more than a rounding error is kept.
- A query with an eye or planes needs at most one round of fetches for each step or level. It
  fetches no chunk twice, and only those that hold children of cubes that it tries to split. With an
  eye, each round is in the file's order, but may start earlier in the file than the last one ended.
- Making a camera refuses these, with a reason and before any reading: a 17th plane, a direction of
  zero, a negative cutoff, any of their numbers that isn't finite, and a position that's over 2^50
  times the precision from zero on some axis.
- While a query looks ahead, its own stage is the finest view that it has found. None of those is
  coarser than it would be without looking ahead.
- The root cube starts at the scan's lowest cell on each axis, so a coarse cube, and even its center,
  can lie past the far sides of the scan.
- A box that misses the scan's bounds, a plane that cuts them all away, or a budget of 0 gives an
  empty view and reads nothing. A box with swapped corners or a NaN is refused.
- Among cubes with equally many points, the earlier in tree order is split first. Counts above 2^24
  are compared to 24 bits, with or without an eye.
- Colors have 8 bits a channel, and an average's half rounds up. Points have no other attributes.
- A scan with no points is valid. Points that repeat are all counted.
- The same points give the same file, in any order.
- The precision has to be above 0 and at most 1e290, which keeps every edge finite.
- Reading a chunk takes the cubes above it, and nothing beside or below it.
- Damage is noticed only in the chunks that a view reads, which include those that it reads to look
  ahead. So the start of a file that's still arriving gives a query's early stages, and a view that
  needs more than has arrived fails as truncated. Bytes after the last chunk are ignored.
- A refinement that fails leaves its query as it was.
- A query that starts from an earlier one shows the cubes that that one shows, less those that aren't
  in view, with their order, counts and colors. It does so until a stage of its own has at least as
  many cubes, or it's done, either of which may be so from the start. That reads nothing, and it
  wants the same chunks in the same rounds as it would alone.
- It shows its own stages from the start if those cubes are over its budget, or may have a hole, or
  if ruling one out is over README.md's limit on work. They may have one if the new box and planes
  keep a place within the scan's bounds that the earlier ones didn't, and that's in none of the
  earlier cubes, unless those cubes count all of the scan's points. Only reading could tell whether
  such a place has a point. A place that the new planes miss by only a rounding error counts as
  kept.
- A query can't start from one whose file has a different header. That's refused with a reason,
  before any reading. The same file opened twice is fine, but a file of version 2 and the same
  points encoded anew are different files.
