import ../tests/helpers/shorthand { at }
import ./cube
import ./geometry { Position }
import ./grid { Axis }

// A flat scan of 100 points, which is 16 by 8 cells.
const flat = Header {
  version: :v3,
  grid: Grid {
    precision: 1.0,
    is_centered: true,
    x: Axis { first: 0, span: 15 },
    y: Axis { first: 0, span: 7 },
    z: Axis { first: 0, span: 0 },
  },
  chunk_levels: 1,
  root: Cube { ..cube.blank, height: 4, count: 100 },
  first_chunk: none,
}

fn square(x: u32, y: u32, height: u8) -> Cube {
  Cube { ..cube.blank, corner: Cell { x, y, z: 0 }, height }
}

// It has no limits on y or z.
fn strip(low: F64, high: F64, planes: [Plane] = []) -> Region {
  far = F64.infinity()
  Region { box: Bounds { low: at(low, -far, -far), high: at(high, far, far) }, planes }
}

fn Region.is_covered_by(self, cubes: [Cube], known: Region, header: Header) -> Bool {
  first_covered([self], cubes, known, header, work_limit(cubes.size)) is not none
}

test "any cubes cover a region that's within their own, as far as the scan goes" {
  known = strip(2.0, 15.5)
  expect strip(2.0, 9.0).is_covered_by([], known, flat)
  expect strip(3.0, 99.0).is_covered_by([], known, flat)
  expect not strip(2.0.nextafter(0.0), 9.0).is_covered_by([], known, flat)
}

test "a box can be within some planes, and planes can be within a box" {
  slanted = strip(-9.0, 99.0, [Plane { position: at(0.0, 0.0), direction: at(1.0, -1.0) }])
  expect strip(7.5, 9.0).is_covered_by([], slanted, flat)
  expect not strip(7.25, 9.0).is_covered_by([], slanted, flat)

  var steep = copy slanted
  steep.planes[0].position.x = 3.0
  expect steep.is_covered_by([], strip(2.5 - 1e-12, 99.0), flat)
  expect not steep.is_covered_by([], strip(2.75, 99.0), flat)

  // It only misses a place just short of (2.5, -0.5) by a rounding error.
  expect not steep.is_covered_by([], strip(2.5, 99.0), flat)
}

fn cut_by(position: Position, directions: [Position]) -> Region {
  strip(-F64.infinity(), F64.infinity(), directions.map(direction => Plane { position, direction }))
}

test "a plane covers itself, and itself moved forward by the least bit but not back" {
  (x, direction) = (each(0.0, 0.1, 7.5), each(at(1.0, 0.0), at(0.3, -0.7, 0.1)))
  known = cut_by(at(x, 3.0), [direction])
  answers = [-9.0, x, 9.0].map(toward => {
    cut_by(at(x.nextafter(toward), 3.0), [direction]).is_covered_by([], known, flat)
  })

  expect answers == [false, true, true]
}

test "a wedge or a pyramid covers one that's a hair narrower, wherever its eye is" {
  (eye, sides) = (each(at(3.1, 4.2, 0.3), at(3.5, 4.5, -0.5), at(0.0, 0.0)), each(2, 4))
  views = [0.7, 0.7 - 1e-13].map(width => {
    all = [at(width, 1.0), at(width, -1.0), at(width, 0.0, 1.0), at(width, 0.0, -1.0)]
    cut_by(eye, all[..sides])
  })

  expect views[1].is_covered_by([], views[0], flat)
  expect not views[0].is_covered_by([], views[1], flat)
}

test "a wedge that's as thin as a rounding error reaches behind its edge" {
  var far = flat
  far.grid.y.first = 5_412_345
  edge = at(8.0, 5_412_348.0)
  answers = [1e-16, 1e-11, 0.01].map(width => {
    cut_by(edge, [at(width, 1.0), at(width, -1.0)])
      .is_covered_by([], cut_by(edge, [at(1.0, 0.0)]), far)
  })

  expect answers == [false, false, true]
}

test "a narrowing wedge is recognized at half a degree wide, but not at a tenth" {
  eye = at(8.0, 3.0)
  answers = [0.1, 0.5].map(degrees => {
    width = (degrees / 2.0).to_radians().tan()
    cut_by(eye, [at(width, 1.0), at(width, -1.0)])
      .is_covered_by([], cut_by(eye, [at(1.0, 0.0)]), flat)
  })

  expect answers == [false, true]
}

test "cubes cover what they overhang, unless there's a gap between them" {
  cubes = [square(0, 0, 2), square(4, 0, 2), square(0, 4, 2), square(4, 4, 1), square(4, 6, 1)]
  known = strip(3.0, 4.0)
  expect strip(-9.0, 5.25).is_covered_by(cubes, known, flat)
  expect not strip(-9.0, 5.5).is_covered_by(cubes, known, flat)
  for index in 0..cubes.size {
    expect not strip(-9.0, 5.25).is_covered_by(cubes[..index] + cubes[index + 1..], known, flat)
  }

  // This cuts off the corner that the cubes leave open.
  below = Plane { position: at(5.25, 3.25), direction: at(-1.0, -9.0) }
  expect strip(-9.0, 7.0, [below]).is_covered_by(cubes, known, flat)
}

test "cubes that count all of the scan's points cover any region" {
  for count in [99, 100] {
    cubes = [Cube { ..square(0, 0, 3), count }]
    expect strip(-9.0, 99.0).is_covered_by(cubes, strip(3.0, 4.0), flat) == (count == 100)
  }
}

test "the search gives up once its work is over the limit, unless the root settles it" {
  // These fill x from 0 to 3. Searching the root and its first child reaches them both.
  (cubes, known) = ([square(0, 0, 2), square(0, 4, 2)], strip(2.0, 3.0))
  left = Plane { position: at(0.0, 0.0), direction: at(1.0, 0.0) }
  for (region, work) in [(strip(0.0, 3.0), 2), (strip(-9.0, 3.0, [left]), 4)] {
    expect first_covered([region], cubes, known, flat, work) == region
    expect first_covered([region], cubes, known, flat, work - 1) is none
    expect first_covered([region, strip(2.5, 3.0)], cubes, known, flat, 0) == strip(2.5, 3.0)
  }

  wedge = cut_by(at(4.0, 3.0), [at(1.0, 1.0), at(1.0, -1.0)])
  expect first_covered([wedge], cubes, strip(3.0, 99.0), flat, 0) == wedge
}
