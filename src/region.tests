import ./cube
import ./grid { Axis }

fn at(x: F64, y: F64, z: F64 = 0.0) -> Position { Position { x, y, z } }

// A flat scan of 100 points, which is 16 by 8 cells.
const flat = Header {
  grid: Grid {
    precision: 1.0,
    is_centered: true,
    x: Axis { first: 0, span: 15 },
    y: Axis { first: 0, span: 7 },
    z: Axis { first: 0, span: 0 },
  },
  chunk_levels: 1,
  root: Cube { ..cube.blank, height: 4, count: 100 },
  first_chunk: none,
}

fn square(x: u32, y: u32, height: u8) -> Cube {
  Cube { ..cube.blank, corner: Cell { x, y, z: 0 }, height }
}

// It has no limits on y or z.
fn strip(low: F64, high: F64, planes: [Plane] = []) -> Region {
  far = F64.infinity()
  Region { box: Bounds { low: at(low, -far, -far), high: at(high, far, far) }, planes }
}

test "any cubes cover a region that's within their own, as far as the scan goes" {
  known = strip(2.0, 15.5)
  expect strip(2.0, 9.0).is_covered_by([], known, flat)
  expect strip(3.0, 99.0).is_covered_by([], known, flat)
  expect not strip(2.0.nextafter(0.0), 9.0).is_covered_by([], known, flat)
}

test "a box can be within some planes, and planes can be within a box" {
  slanted = strip(-9.0, 99.0, [Plane { position: at(0.0, 0.0), direction: at(1.0, -1.0) }])
  expect strip(7.5, 9.0).is_covered_by([], slanted, flat)
  expect not strip(7.25, 9.0).is_covered_by([], slanted, flat)

  var steep = copy slanted
  steep.planes[0].position.x = 3.0
  expect steep.is_covered_by([], strip(2.5, 99.0), flat)
  expect not steep.is_covered_by([], strip(2.75, 99.0), flat)
}

test "cubes cover what they overhang, unless there's a gap between them" {
  cubes = [square(0, 0, 2), square(4, 0, 2), square(0, 4, 2), square(4, 4, 1), square(4, 6, 1)]
  known = strip(3.0, 4.0)
  expect strip(-9.0, 5.25).is_covered_by(cubes, known, flat)
  expect not strip(-9.0, 5.5).is_covered_by(cubes, known, flat)
  for index in 0..cubes.size {
    expect not strip(-9.0, 5.25).is_covered_by(cubes[..index] + cubes[index + 1..], known, flat)
  }

  // This cuts off the corner that the cubes leave open.
  below = Plane { position: at(5.25, 3.25), direction: at(-1.0, -9.0) }
  expect strip(-9.0, 7.0, [below]).is_covered_by(cubes, known, flat)
}

test "cubes that count all of the scan's points cover any region" {
  for count in [99, 100] {
    cubes = [Cube { ..square(0, 0, 3), count }]
    expect strip(-9.0, 99.0).is_covered_by(cubes, strip(3.0, 4.0), flat) == (count == 100)
  }
}
