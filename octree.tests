import ./tests/helpers/loading { fetch }
import ./tests/helpers/shorthand { at, point }

fn box(low: F64, high: F64) -> Bounds {
  Bounds { low: at(low, low, low), high: at(high, high, high) }
}

const corners = [
  point(-0.15, -0.15, -0.15, Color { red: 10, green: 7, blue: 255 }),
  point(-0.05, 0.15, 0.05, Color { red: 21, green: 7, blue: 255 }),
  point(0.35, -0.15, -0.15, Color { red: 200, green: 7, blue: 255 }),
  point(3.65, 3.65, 3.65, Color { red: 0, green: 7, blue: 255 }),
]

test "a small scan is decoded at full depth" {
  file = encode(corners, 0.5)
  cloud = open(file[..header_size])
  expect cloud.point_count() == 4 and cloud.depth() == 3 and cloud.precision() == 0.5
  expect cloud.bounds() == box(-0.25, 3.75)

  cubes = cloud.decode(file)
  expect cubes.map(found => (found.count, found.color.red)) == [(2, 16), (1, 200), (1, 0)]
  expect cloud.bounds_of(cubes[2]) == box(3.25, 3.75)
  expect cloud.center_of(cubes[1]) == Position { x: 0.5, y: 0.0, z: 0.0 }
}

test "a view is as fine as its budget allows, and a smaller box gets more detail" {
  file = encode(corners, 0.5)
  cloud = open(file)
  expect cloud.view(file, everywhere, 0) == []
  expect cloud.view(file, everywhere, 1).map(found => (found.height, found.count)) == [(3, 4)]
  expect cloud.view(file, everywhere, 2).map(found => (found.height, found.count))
    == [(1, 3), (0, 1)]
  expect cloud.view(file, everywhere, 3) == cloud.decode(file)
  expect cloud.view(file, box(0.0, 1.0), 2) == cloud.decode(file)[..2]
  expect cloud.view(file, box(1.0, 2.0), 9) == []
  expect cloud.view(file, box(5.0, 6.0), 9) == []
}

test "an empty scan, and one that fits in a cell" {
  empty = encode([], 1.0)
  expect open(empty).point_count() == 0 and open(empty).bounds() is none
  expect open(empty).decode(empty) == [] and open(empty).view(empty, everywhere, 9) == []

  single = encode(corners, 10.0)
  expect open(single).decode(single).map(found => (found.height, found.count)) == [(0, 4)]
  expect open(single).view(single, box(11.0, 12.0), 9) == []
}

test "a scan that's rounded to the precision comes back as it went in" {
  start = each(0.0, 5_412_345.0, -5.0, -5_412_345.0)
  points = List.filled_by(10_000, n => point(start + 0.001 * F64(n), 0.0, 0.0))
  file = encode(points, 0.001)
  cloud = open(file)
  cubes = cloud.decode(file)
  expect cubes.size == 10_000
  for n, found in cubes {
    Position { x, y, z } = cloud.center_of(found)
    expect found.count == 1 and (x - points[n].position.x).abs() <= 1e-8 and y == 0.0 and z == 0.0
  }
}

test "a centered cube includes its low sides, and not its high ones" {
  file = encode([point(-0.5, 0.0, 0.0), point(0.49, 0.0, 0.0), point(0.5, 0.0, 0.0)], 1.0)
  cloud = open(file)
  expect cloud.decode(file)
      .map(found => (cloud.bounds_of(found).low.x, cloud.bounds_of(found).high.x, found.count))
    == [(-0.5, 0.5, 2), (0.5, 1.5, 1)]
}

test "a box with swapped corners or a NaN is refused" {
  cloud = open(encode(corners, 0.5))
  expect cloud.query(box(1.0, 0.0), 9) fails BadBox {}
  expect cloud.query(box(0.0, F64.nan()), 9) fails BadBox {}
}

data Offline {}

test "a fetch's own failure reaches the caller" {
  cloud = open(encode(corners, 0.5))
  expect cloud.read_view(everywhere, 9, _ => fail Offline {}) fails Offline {}
}

test "a fetch may refuse the file itself, and the caller can catch the reason" {
  file = encode(corners, 0.5)
  cloud = open(file)
  _ = cloud.read_view(everywhere, 9, range => fetch(file[..header_size], range)) catch reason {
    expect "{reason}" == "part of the octree file is missing"
    return
  }

  panic("a file with no chunks was read")
}
