// What several tests ask of a view or a query.

import octree { BadFile, Bounds, Cloud, Cube, Point, Query }
import random { Rng }
import ../model { along }
import ./loading { wanted_chunks }

pub fn holds(cloud: Cloud, cube: Cube, point: Point) -> Bool {
  Bounds { low, high } = cloud.bounds_of(cube)
  [0, 1, 2].all(axis => along(low, axis) <= along(point.position, axis) < along(high, axis))
}

pub fn is_in(point: Point, box: Bounds) -> Bool {
  [0, 1, 2].all(
    axis => along(box.low, axis) <= along(point.position, axis) <= along(box.high, axis)
  )
}

// Whether each of some cubes is inside one of the others.
pub fn are_within(fine: [Cube], coarse: [Cube]) -> Bool {
  fine.all(part => coarse.any(whole => {
    (a, b) = (part.corner, whole.corner)
    part.height <= whole.height
      and Int((a.x ^ b.x) | (a.y ^ b.y) | (a.z ^ b.z)) >> whole.height == 0
  }))
}

// Each point in the box is in one cube, and each cube tells the truth about the points in it.
pub fn expect_faithful(cloud: Cloud, cubes: [Cube], points: [Point], box: Bounds) {
  for point in points {
    if is_in(point, box) { expect cubes.count(cube => holds(cloud, cube, point)) == 1 }
  }

  for cube in cubes {
    held = points.filter(point => holds(cloud, cube, point))
    expect held.size > 0 and cube.count == held.size
    expect cube.color == model.average_color(held)
  }
}

// Refines a query a drawn number of times. Each refinement is first tried with damaged bytes.
pub fn refine_some(file: [u8], edit query: Query, edit rng: Rng) {
  for _ in 0..[0, 1, 3, 99, 99][rng.below(5)] {
    if query.is_done() { break }
    (chunks, before) = (wanted_chunks(file, query), copy query.cubes)
    expect query.refine(chunks.map(chunk => chunk.map(byte => ~byte))) fails BadFile.bad_checksum
    expect query.cubes == before
    query.refine(chunks)
  }
}
