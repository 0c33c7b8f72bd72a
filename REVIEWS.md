# Reviews

## 2027-01-07, of db3b1e3
One bug, which is of time. I found no wrong view, lost point or panic.

### Bug: `query_from` can take a minute where the whole query takes 40 ms
**Input.** A level road, 2 km by 4 m, with one post, at a precision of 0.01 and the default chunking.
It's the 20 million points (0.02 i, 0.02 j, 0), for i below 100,000 and j below 200, and the 300
points (50, 0, 0.01 k), for k from 1 to 300. A viewer picks out a line along the road with a tube of
16 planes, and widens its radius from 5 cm to 6 cm:

```stet
fn tube(radius: F64, sides: Int) -> List<Plane> {
  List.filled_by(sides, side => {
    angle = tau * F64(side) / F64(sides)
    (c, s) = (angle.cos(), angle.sin())
    Plane {
      position: Position { x: 0.0, y: 1.0 - radius * c, z: -radius * s },
      direction: Position { x: 0.0, y: c, z: s },
    }
  })
}

// `earlier` is cloud.camera(planes: tube(0.05, 16)).query(everywhere, 50_000), refined until done.
query = cloud.camera(planes: tube(0.06, 16)).query_from(earlier, everywhere, 50_000)
```

**Right answer.** The 50,000 cubes, in a fraction of a second. The call is there to give a viewer
something to draw while it loads, and SPEC.md says that a view comes quickly. The slowest start that
README.md gives is 0.8 s, for a million cubes.

**What it did.** It returned the 50,000 cubes after 53 s, during which README.md's loop would draw
nothing. These are from `stet build`, on four cores. The starred runs shared the machine.

| Planes | Budget | `query_from` | The new query alone, until it's done |
|-|-|-|-|
| 16 | 10,000 | 20 s | 45 ms |
| 16 | 50,000 | 53 s | 40 ms |
| 16 | 75,000 | 78 s* | 41 ms |
| 16, with up to 1 cm of noise in the road's z | 50,000 | 70 s* | 72 ms |
| 16, moved 1 cm aside and not widened | 50,000 | 29 s* | 67 ms |
| 8 | 50,000 | 7 s | 38 ms |
| 4 | 50,000 | 2.9 s | 27 ms |

Narrowing the tube took 16 ms. With a budget of 100,000, the picture wasn't kept, and that took 43 ms.
A tube at a slant of 0.001 to the road took 0.6 s at most. In a solid block 200 cells wide, widening
a narrow cone of 16 planes by a hair took 1.7 s from 10,386 cubes, against 3 ms for the view.

### For the owner to decide
These follow from README.md, NOTES.md or the ticket, but could hurt a user. The first two are on
bench/survey.stet's scan, with 10 million points and a budget of 200,000.

1. **The ticket's own complaint remains for a perspective camera** (NOTES.md's open question). After
   a step of 10 cm aside, 200,000 cubes dropped to one, and it took 11 rounds to get back to half as
   many. A step forward drops to one too if there's a far plane that moves with the camera, and so
   does lowering the budget by one.
2. **README.md's loop loads nothing more while the eye keeps moving.** Each frame starts from the root
   again, and gets one round. With an eye that moved 1 mm in each of 600 frames from the first, as on
   a turntable or in a headset, the picture never had more than 3 cubes, with or without planes.
3. **The default search limit can hide a small, exact view.** Take a floor of 2,000 by 2,000 points,
   1 cm apart, with a post of 200, at a precision of 0.01. A box that starts 1 cm up has just the post.
   A budget of 10,000 gives 10,000 coarse cubes, where a higher limit gives the post's 200. Nothing
   tells the caller that the limit was reached.
4. **A forged file chooses how much `fetch` is asked for.** One of 138 bytes, with its header's
   checksum mended, wants a range of 2^50 bytes. `view` refuses it as truncated, but in a loop like
   README.md's, it's up to the caller to check.

### What I tried
All of it was from a program that added the package with `stet add`.
- 63,000 scans built from known cells, against a model of my own: depths up to 32, precisions from
  1e-200 to 1e200, map coordinates, many ties, and up to some 300,000 points. Each had a chain of
  eight queries with boxes, eyes, planes and limits. I checked each stage for its budget, holes,
  counts and colors, gave some of them damaged bytes, and compared the last views.
- The limits: the smallest and largest precisions, cells 2^50 from zero, scans nearly 2^32 cells wide,
  extreme directions, a budget of 2^56, any search limit, and an empty scan.
- Every flipped bit and every cut of a file of 4 KB. All were refused.
- Times for 20 chunkings, and for 20 million points that are all the same, in a line, solid, sparse
  or beside one stray point. None took over 6 s.
- Sixteen queries that start from the same one at once, and README.md's two whole examples.

`center_of` gives back a point that was rounded to the precision only to within a float's rounding.
Of 0.000, 0.001, … 9.999, a third differed, by at most 2e-15. I don't count that as a bug.

## 2027-01-07, of 19f1a3a
A second look at the same code. I found one new bug, and a plainer way to meet the one above. Both
are in `query_from`. I found no wrong finished view, wrong decoding or panic.

### Bug: a kept picture can leave out half of a section
**Input.** The scan of README.md's first example, which is the 10,000 points (i / 10, j / 10, 0),
for i and j below 100, at a precision of 0.001. A viewer looks at its left half, and then asks for a
section through two of its points, with two planes that face each other and no thickness:

```stet
// `earlier` is a query of the box x <= 5, with a budget of 10,000, refined until done.
front = Plane {
  position: Position { x: 0.1, y: 0.0, z: 0.0 },
  direction: Position { x: 1.0, y: -1.0, z: 0.0 },
}
back = Plane {
  position: Position { x: 8.1, y: 8.0, z: 0.0 },
  direction: Position { x: -1.0, y: 1.0, z: 0.0 },
}
query = cloud.camera(planes: [front, back]).query_from(earlier, everywhere, 10_000)
```

**Right answer.** Each stage covers the whole diagonal, as it does for the same query alone: 1, 5,
19, 77 and then 99 cubes. NOTES.md's rule 5 allows no hole at any stage, "whatever the rounding",
and README.md says that rounding never loses a point, and that a picture that might have a hole
isn't kept.

**What it did.** Its first three stages are 50 kept cubes, which end at x = 5. The other 49 points
of the finished view are in no cube, and (8.1, 8, 0) is one of them. By the test in
tests/model.stet, both planes keep 57 points, and 33 of those are missing. From the fourth stage on
it's right.

In exact arithmetic these planes have passed each other by 3e-16, and so keep nothing, though the
package's own views show all 99 points. With both planes at one position, or with the two positions
swapped, there's no hole. Of 24,000 such sections through two points of that scan, 3,935 had one.
All 434 holes in my generated scans were of this kind too, and none was at a point that's kept in
exact arithmetic.

### Bug: the slow `query_from` needs no thin view, and just one plane or a box
This may be the first review's bug again, but it's a case for its cure to pass.

**Input.** A floor 40 m square with a post, at a precision of 0.01 and the default chunking. It's
the 16 million points (0.01 i, 0.01 j, 0), for i and j below 4,000, and the 300 points (20, 20, 0.01
k), for k from 1 to 300. The earlier query is done, and keeps what's at or below z = 0.01. The new
one raises that to z = 0.02, as a viewer's slider would.

**Right answer.** Something to draw in a fraction of a second. README.md's slowest start from a
million cubes is 0.8 s.

**What it did.** The cubes came after these times, from `stet build` on four cores. With up to 1 cm
of noise in the floor's z, they were much the same.

| The top is set by | Earlier budget | New budget | `query_from` | The new query alone, until it's done |
|-|-|-|-|-|
| One plane | 200,000 | 200,000 | 2.2 s | 115 ms |
| One plane | 1,000,000 | 1,000,000 | 11 s | 121 ms |
| One plane | 1,000,000 | 1,000 | 11 s, and then it showed just the root | 118 ms |
| The box, with no camera | 1,000,000 | 1,000,000 | 2.2 s | 24 ms |

Lowering the plane took 22 ms from a million cubes.

### For the owner to decide
**Two different scans can have the same header, far more often than a 32-bit checksum suggests.**
Take the gray points (i, j, 0), for i and j below 128, at a precision of 1 and the default chunking,
and lift one to z = 1. Lifting (20, 20) gives the same 89 bytes as lifting (76, 24), (68, 80) or
(12, 84), which is 3 of the 16,383 other choices. A cloud that's opened from the first file decodes
the second with no complaint. `query_from` accepts the pair, and shows the point at (20, 20, 1)
until it's done, when it has the right one. The ticket only asks to compare headers, so this follows
it. But a header can't be used to tell that a file is unchanged. A query whose file was swapped just
before its last round was refused.

### What I tried
All of it was from a program that added the package with `stet add`.
- 40,000 scans with points on and beside cells' edges, or rounded to an F32. The old encoder
  (1393f4a) wrote about half of them, as version 1, and those decoded as they do in that release.
  Each had a chain of 12 queries that moved a little, with planes and boxes right through its
  points. I checked each stage for its budget, holes, counts and colors, and `finish` against
  `view`. Queries that start alone had the same stages and reads as before the ticket (91e6ed9).
- 60 such scans as JavaScript and as Wasm, without AVX-512, with `--dev`, and with `--min` and
  `STET_CORES=64`. All gave the same files and stages. The runtimes for ARM, Mac and Windows aren't
  installed here, so I didn't try those.
- Some 480,000 forged files with their checksums mended: headers, links and chunks, through cameras
  and `query_from`. None panicked, no failed refinement changed its query, and `view` agreed with
  stages.
- 160 million points at a depth of 32, whose file is over 4 GiB, and 300 million in 64 cells. Both
  came back with the right cells, counts and colors. A count of 2^29 wouldn't fit in this machine's
  memory.
- The survey of 50 million points, read from a disk. Chunks from another file, out of order or given
  twice were refused in each round. A viewer's loop of 400,000 frames peaked at 69 MB.
