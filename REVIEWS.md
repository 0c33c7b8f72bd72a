# Reviews

## 2027-01-07, of db3b1e3
One bug, which is of time. I found no wrong view, lost point or panic.

### Bug: `query_from` can take a minute where the whole query takes 40 ms
**Input.** A level road, 2 km by 4 m, with one post, at a precision of 0.01 and the default chunking.
It's the 20 million points (0.02 i, 0.02 j, 0), for i below 100,000 and j below 200, and the 300
points (50, 0, 0.01 k), for k from 1 to 300. A viewer picks out a line along the road with a tube of
16 planes, and widens its radius from 5 cm to 6 cm:

```stet
fn tube(radius: F64, sides: Int) -> List<Plane> {
  List.filled_by(sides, side => {
    angle = tau * F64(side) / F64(sides)
    (c, s) = (angle.cos(), angle.sin())
    Plane {
      position: Position { x: 0.0, y: 1.0 - radius * c, z: -radius * s },
      direction: Position { x: 0.0, y: c, z: s },
    }
  })
}

// `earlier` is cloud.camera(planes: tube(0.05, 16)).query(everywhere, 50_000), refined until done.
query = cloud.camera(planes: tube(0.06, 16)).query_from(earlier, everywhere, 50_000)
```

**Right answer.** The 50,000 cubes, in a fraction of a second. The call is there to give a viewer
something to draw while it loads, and SPEC.md says that a view comes quickly. The slowest start that
README.md gives is 0.8 s, for a million cubes.

**What it did.** It returned the 50,000 cubes after 53 s, during which README.md's loop would draw
nothing. These are from `stet build`, on four cores. The starred runs shared the machine.

| Planes | Budget | `query_from` | The new query alone, until it's done |
|-|-|-|-|
| 16 | 10,000 | 20 s | 45 ms |
| 16 | 50,000 | 53 s | 40 ms |
| 16 | 75,000 | 78 s* | 41 ms |
| 16, with up to 1 cm of noise in the road's z | 50,000 | 70 s* | 72 ms |
| 16, moved 1 cm aside and not widened | 50,000 | 29 s* | 67 ms |
| 8 | 50,000 | 7 s | 38 ms |
| 4 | 50,000 | 2.9 s | 27 ms |

Narrowing the tube took 16 ms. With a budget of 100,000, the picture wasn't kept, and that took 43 ms.
A tube at a slant of 0.001 to the road took 0.6 s at most. In a solid block 200 cells wide, widening
a narrow cone of 16 planes by a hair took 1.7 s from 10,386 cubes, against 3 ms for the view.

### For the owner to decide
These follow from README.md, NOTES.md or the ticket, but could hurt a user. The first two are on
bench/survey.stet's scan, with 10 million points and a budget of 200,000.

1. **The ticket's own complaint remains for a perspective camera** (NOTES.md's open question). After
   a step of 10 cm aside, 200,000 cubes dropped to one, and it took 11 rounds to get back to half as
   many. A step forward drops to one too if there's a far plane that moves with the camera, and so
   does lowering the budget by one.
2. **README.md's loop loads nothing more while the eye keeps moving.** Each frame starts from the root
   again, and gets one round. With an eye that moved 1 mm in each of 600 frames from the first, as on
   a turntable or in a headset, the picture never had more than 3 cubes, with or without planes.
3. **The default search limit can hide a small, exact view.** Take a floor of 2,000 by 2,000 points,
   1 cm apart, with a post of 200, at a precision of 0.01. A box that starts 1 cm up has just the post.
   A budget of 10,000 gives 10,000 coarse cubes, where a higher limit gives the post's 200. Nothing
   tells the caller that the limit was reached.
4. **A forged file chooses how much `fetch` is asked for.** One of 138 bytes, with its header's
   checksum mended, wants a range of 2^50 bytes. `view` refuses it as truncated, but in a loop like
   README.md's, it's up to the caller to check.

### What I tried
All of it was from a program that added the package with `stet add`.
- 63,000 scans built from known cells, against a model of my own: depths up to 32, precisions from
  1e-200 to 1e200, map coordinates, many ties, and up to some 300,000 points. Each had a chain of
  eight queries with boxes, eyes, planes and limits. I checked each stage for its budget, holes,
  counts and colors, gave some of them damaged bytes, and compared the last views.
- The limits: the smallest and largest precisions, cells 2^50 from zero, scans nearly 2^32 cells wide,
  extreme directions, a budget of 2^56, any search limit, and an empty scan.
- Every flipped bit and every cut of a file of 4 KB. All were refused.
- Times for 20 chunkings, and for 20 million points that are all the same, in a line, solid, sparse
  or beside one stray point. None took over 6 s.
- Sixteen queries that start from the same one at once, and README.md's two whole examples.

`center_of` gives back a point that was rounded to the precision only to within a float's rounding.
Of 0.000, 0.001, … 9.999, a third differed, by at most 2e-15. I don't count that as a bug.
