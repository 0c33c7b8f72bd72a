// Queries of a line and of a yard that start from earlier ones.

import octree { BadBox, BadFile, Bounds, Chunking, DifferentFile, Eye, Plane, everywhere }
import ../demo/lens { Lens }
import ./helpers/checks { holds }
import ./helpers/loading { done, refine, shown, sizes, stages_in, wanted_chunks }
import ./helpers/scans { by_level, file_of, line, wedge, yard }
import ./helpers/shorthand { at, between, beyond, cell_point, counts, point, reds }

test "the earlier cubes are shown until there are as many, even with the file opened again" {
  file = file_of(line(), by_level)
  first = octree.open(file)
  earlier = done(file, first.query(everywhere, 4))
  cloud = each(first, octree.open(file_of(line(), by_level)))
  (alone, query) = (cloud.query(everywhere, 16), cloud.query_from(earlier, everywhere, 16))
  expect sizes(file, alone) == [1, 2, 4, 8, 16] and sizes(file, query) == [4, 4, 4, 8, 16]
  expect stages_in(file, query).map(stage => stage.wanted)
    == stages_in(file, alone).map(stage => stage.wanted)
}

test "a refinement that fails still shows the earlier cubes" {
  file = file_of(line(), by_level)
  cloud = octree.open(file)
  earlier = done(file, cloud.query(everywhere, 4))
  var query = cloud.query_from(earlier, everywhere, 16)
  damaged = wanted_chunks(file, query).map(chunk => chunk.map(byte => ~byte))
  expect query.refine(damaged) fails BadFile.bad_checksum
  expect query.cubes == earlier.cubes and sizes(file, query) == [4, 4, 4, 8, 16]
}

test "a smaller box reuses the cubes that touch it" {
  file = file_of(line(), by_level)
  cloud = octree.open(file)
  query = cloud.query_from(done(file, cloud.query(everywhere, 8)), between(2.0, 7.0), 8)
  expect sizes(file, cloud.query(between(2.0, 7.0), 8)) == [1, 1, 2, 3, 6]
  expect sizes(file, query) == [3, 3, 3, 3, 6]
  expect counts(query.cubes) == [2, 2, 2] and reds(query.cubes) == [25, 45, 65]
}

test "an eye that moves reuses its picture" {
  file = file_of(line(), by_level)
  cloud = octree.open(file)
  earlier = done(file, cloud.camera(Eye { position: at(0.0, 0.0, 0.0) }).query(everywhere, 5))
  query = cloud.camera(Eye { position: at(15.0, 0.0, 0.0) }).query_from(earlier, everywhere, 5)
  expect shown(file, query).map(cubes => counts(cubes))
    == List.filled(4, counts(earlier.cubes)) + [[8, 4, 2, 1, 1]]
  expect counts(earlier.cubes) == [1, 1, 2, 4, 8]
}

test "a query that's done shows its own view, however few cubes that has" {
  file = file_of(line(), by_level)
  (cloud, position) = (octree.open(file), at(0.0, 0.0, 0.0))
  earlier = done(file, cloud.query(everywhere, 100))
  all = shown(
    file,
    cloud.camera(Eye { position, cutoff: 1.0 }).query_from(earlier, everywhere, 100),
  )
  expect all.size == 5 and all[..4].all(cubes => cubes == cloud.decode(file))
  expect counts(all[4]) == [1, 1, 1, 1, 2, 2, 4, 4]

  blurred = cloud.camera(Eye { position, cutoff: 16.0 }).query_from(earlier, everywhere, 100)
  expect blurred.is_done() and counts(blurred.cubes) == [16]

  aside = cloud.query_from(earlier, between(20.0, 30.0), 100)
  expect aside.is_done() and aside.cubes == []
}

test "a plane drops the cubes that are behind it" {
  file = file_of(line(), by_level)
  cloud = octree.open(file)
  earlier = done(file, cloud.query(between(2.0, 13.0), 100))
  plane = Plane { position: at(9.25, 0.0, 0.0), direction: at(-1.0, 0.0, 0.0) }
  query = cloud.camera(planes: [plane]).query_from(earlier, between(4.0, 13.0), 100)
  expect shown(file, query) == List.filled(5, copy cloud.decode(file)[4..10])
}

test "a query can start from one that's still loading, which is left as it was" {
  file = file_of(line(), by_level)
  cloud = octree.open(file)
  var first = cloud.query(everywhere, 16)
  for _ in 0..3 { refine(file, edit first) }
  second = cloud.query_from(first, between(0.0, 11.0), 16)
  third = cloud.query_from(second, between(4.0, 11.0), 16)
  expect reds(third.cubes) == [45, 65, 85, 105]
  expect second.cubes.size == 6 and first.cubes.size == 8

  refine(file, edit first)
  expect first.cubes == cloud.decode(file)
}

test "a wedge of the yard starts from a view of all of it" {
  file = file_of(yard(), by_level)
  earlier = done(file, octree.open(file).query(everywhere, 1000))
  query = wedge(file).query_from(earlier, everywhere, 1000)
  expect query.cubes.size == 457 and counts(query.cubes).sum() == 30_847

  last = done(file, query).cubes
  expect last.size == 1000 and counts(last).sum() == 29_912
  expect last == wedge(file).view(file, everywhere, 1000)
}

test "a query of another file is refused, and so is a bad box" {
  other = each(file_of(yard(), by_level), file_of(line(red_step: 5), by_level))
  earlier = done(other, octree.open(other).query(everywhere, each(0, 4)))
  cloud = octree.open(file_of(line(), by_level))
  expect cloud.query_from(earlier, everywhere, each(0, 16)) fails DifferentFile {}
  expect cloud.camera(planes: [beyond(3.0)])
    .query_from(earlier, everywhere, 16) fails DifferentFile {}
  expect "{DifferentFile {}}"
    == "the earlier query is of a different file, as its header isn't the same"
  expect octree.open(other).query_from(earlier, between(1.0, 0.0), 16) fails BadBox {}
}

test "cubes that are over the new budget aren't reused" {
  file = file_of(line(), by_level)
  cloud = octree.open(file)
  earlier = done(file, cloud.query(everywhere, 16))
  expect shown(file, cloud.query_from(earlier, everywhere, 15))
    == shown(file, cloud.query(everywhere, 15))

  // Only those that are in view count.
  expect sizes(file, cloud.query_from(earlier, between(2.0, 7.0), 6)) == [6, 6, 6, 6, 6]
}

test "cubes that would leave a hole aren't reused" {
  file = file_of(line(), by_level)
  cloud = octree.open(file)
  earlier = done(
    file,
    each(
      cloud.query(between(5.0, 99.0), 3),
      cloud.camera(planes: [beyond(5.0)]).query(everywhere, 3),
    ),
  )
  expect counts(earlier.cubes) == [4, 4, 4]
  for box in [between(3.0, 15.0), everywhere] {
    expect shown(file, cloud.query_from(earlier, box, 16)) == shown(file, cloud.query(box, 16))
  }

  // The first of them reaches back this far.
  expect cloud.query_from(earlier, between(3.5, 15.0), 16).cubes == earlier.cubes
}

test "a camera reuses its picture when it steps forward or zooms in, but not when it turns" {
  file = file_of(yard(), by_level)
  cloud = octree.open(file)
  cameras = [(20.0, 0.8, 1.0), (20.1, 0.8, 1.0), (20.0, 0.8, 0.9), (20.0, 0.9, 1.0)].map(
    ((along, heading, angle)) => {
      lens = Lens.new(at(along, along, 3.0), heading, 0.0, angle, 400, 300)
      cloud.camera(lens.eye(), lens.planes())
    }
  )

  earlier = done(file, cameras[0].query(everywhere, 1000))
  reused = cameras.map(own => own.query_from(earlier, everywhere, 1000).cubes.size)
  expect reused[0] == 1000 and reused[1] > 900 and reused[2] > 800 and reused[3] == 1
}

test "a box that an earlier plane keeps all of gets its cubes, though its last cells are cut" {
  file = file_of(yard(), by_level)
  cloud = octree.open(file)
  earlier = done(file, cloud.camera(planes: [beyond(250.0)]).query(everywhere, 2000))
  query = cloud.query_from(earlier, between(250.0, 252.0), 2000)
  expect query.cubes == cloud.view(file, between(250.0, 252.0), 2000)
}

test "a box gets the cubes of one that has the same cells, even while that one is loading" {
  file = file_of(yard(), by_level)
  cloud = octree.open(file)
  first = done(file, cloud.query(between(250.0, 252.0), 2000))
  second = cloud.query_from(first, between(249.75, 252.0), 2000)
  expect cloud.query_from(second, between(249.5, 252.25), 2000).cubes == first.cubes
}

test "cubes that only cover part of a cell leave no hole in the query after next" {
  points = List.filled_by(50, n => point(2.0, F64(n), 0.0)) + [point(2.4, 45.0, 0.0)]
  file = octree.encode(points, 1.0, Chunking { levels: 1 })
  cloud = octree.open(file)
  level = Plane { position: at(0.0, 40.0, 0.0), direction: at(0.0, -1.0, 0.0) }
  first = done(file, cloud.camera(planes: [level]).query(everywhere, 99))

  // This keeps up to y = 40 where x is 2, and so only the wider box has the last point.
  steep =
    cloud.camera(planes: [Plane { position: at(0.0, 0.0, 0.0), direction: at(20.0, -1.0, 0.0) }])
  second = steep.query_from(first, between(0.0, 2.0), 99)
  expect second.cubes == first.cubes
  expect counts(steep.query_from(second, between(0.0, 2.4), 99).cubes) == [51]
}

test "a hole is found in the far corner of a tree of the greatest depth" {
  last = (1 << 32) - 1
  file = octree.encode([0, 9, last - 1, last].map(n => cell_point(n, n, n)), 1.0)
  cloud = octree.open(file)
  earlier = done(file, cloud.query(between(0.0, F64(last - 1)), 9))
  expect counts(cloud.query_from(earlier, between(1.0, F64(last - 1)), 9).cubes) == [1, 1]
  expect counts(cloud.query_from(earlier, between(1.0, F64(last)), 9).cubes) == [4]
}

test "a query that starts from another has its own search limit" {
  file = file_of(yard(), by_level)
  cloud = octree.open(file)
  above = Bounds { ..everywhere, low: at(0.0, 0.0, 2.0) }
  (earlier_limit, limit) = each((100, 1_000_000), (1_000_000, 100))
  earlier = done(file, cloud.query(above, 100, earlier_limit))
  last = done(file, cloud.query_from(earlier, above, 100, limit)).cubes
  expect last == cloud.view(file, above, 100, limit) and last != earlier.cubes
}

fn sheet() -> List<u8> {
  points = List.filled_by(10_000, n => point(F64(n % 100) / 10.0, F64(n / 100) / 10.0, 0.0))

  octree.encode(points, 0.001)
}

// These have passed each other by a rounding error, so exact arithmetic would keep nothing.
const section: List<Plane> = [
  Plane { position: at(0.1, 0.0, 0.0), direction: at(1.0, -1.0, 0.0) },
  Plane { position: at(8.1, 8.0, 0.0), direction: at(-1.0, 1.0, 0.0) },
]

test "a section of no thickness doesn't start from a view of half of it" {
  file = sheet()
  cloud = octree.open(file)
  earlier = done(file, cloud.query(between(-9.0, 5.0), 10_000))
  expect earlier.cubes.size == 5100

  query = cloud.camera(planes: section).query_from(earlier, everywhere, 10_000)
  expect sizes(file, query) == [1, 5, 19, 77, 99, 99, 99, 99]
  for cubes in shown(file, query) {
    for j in 0..99 {
      held = point(F64(j + 1) / 10.0, F64(j) / 10.0, 0.0)
      expect cubes.count(cube => holds(cloud, cube, held)) == 1
    }
  }
}

test "a section of no thickness starts from a view that has all of it" {
  file = sheet()
  cloud = octree.open(file)
  cut = cloud.camera(planes: section)
  half = done(file, cloud.query(between(-9.0, 5.0), 10_000))
  expect sizes(file, cut.query_from(half, between(-9.0, 4.0), 10_000)) == [40; 8]
  for first in [cloud.query(everywhere, 10_000), cut.query(everywhere, 10_000)] {
    expect sizes(file, cut.query_from(done(file, first), everywhere, 10_000)) == [99; 8]
  }
}

test "a file with other levels in its chunks is another file, but a bad box is refused first" {
  file = file_of(line(), by_level)
  earlier = done(file, octree.open(file).query(everywhere, 4))
  other = octree.open(file_of(line(), Chunking { levels: 2 }))
  expect other.query_from(earlier, everywhere, 16) fails DifferentFile {}
  expect other.query_from(earlier, between(1.0, 0.0), 16) fails BadBox {}

  // The line is too short for this to cut it differently.
  same = file_of(line(), Chunking { levels: 1, cubes: 1000 })
  expect sizes(same, octree.open(same).query_from(earlier, everywhere, 16)) == [4, 4, 4, 8, 16]
}

test "a query with a budget of 0 has no cubes to hand on, and takes none" {
  file = file_of(line(), by_level)
  cloud = octree.open(file)
  expect sizes(file, cloud.query_from(cloud.query(everywhere, 0), everywhere, 16))
    == [1, 2, 4, 8, 16]

  query = cloud.query_from(done(file, cloud.query(everywhere, 4)), everywhere, 0)
  expect query.is_done() and query.cubes == []
}

test "a copy of a query that shows earlier cubes is refined by itself" {
  file = file_of(line(), by_level)
  cloud = octree.open(file)
  earlier = done(file, cloud.camera(Eye { position: at(0.0) }).query(everywhere, 5))
  var query = cloud.camera(Eye { position: at(15.0) }).query_from(earlier, everywhere, 5)
  for _ in 0..2 { refine(file, edit query) }

  wanted = query.wanted()
  last = done(file, copy query).cubes
  expect counts(last) == [8, 4, 2, 1, 1]
  expect counts(query.cubes) == [1, 1, 2, 4, 8] and query.wanted() == wanted

  for _ in 0..2 { refine(file, edit query) }
  expect query.is_done() and query.cubes == last
}

test "a slanted plane may lose the picture at another length, or by another of its points" {
  file = file_of(yard())
  cloud = octree.open(file)
  first = Plane { position: at(200.0), direction: at(1.0, -1.0) }
  earlier = done(file, cloud.camera(planes: [first]).query(everywhere, 10_000))
  expect earlier.cubes.size == 1653

  (plane, stages) = each(
    (Plane { ..first, direction: at(2.0, -2.0) }, [1653; 5]),
    (Plane { ..first, direction: at(3.0, -3.0) }, [1, 1, 10, 120, 1653]),
    (Plane { ..first, position: at(201.0, 1.0) }, [1, 1, 10, 120, 1653]),
  )

  query = cloud.camera(planes: [plane]).query_from(earlier, everywhere, 10_000)
  expect sizes(file, query) == stages and done(file, query).cubes == earlier.cubes
}
