import random

fn at(x: F64, y: F64, z: F64) -> Position { Position { x, y, z } }

test "a plane keeps all that a parallel one does, unless that's the least bit farther back" {
  x = each(0.0, 0.1, -5_412_345.7, 5e-324, 1e300)
  length = each(1.0, 5e-324, 1e300)
  plane = Plane { position: at(x, 0.3, 7.0), direction: at(3.0 * length, length, -length) }
  answers = [-F64.infinity(), x, F64.infinity()].map(toward => {
    position = at(x.nextafter(toward), 0.3, 7.0)
    is_implied(plane, [Plane { position, direction: at(3.0, 1.0, -1.0) }])
  })

  expect answers == [false, true, true]
}

fn wedge(width: F64) -> List<Plane> {
  [1.0, -1.0].map(y => Plane { position: at(0.1, 0.2, 0.3), direction: at(width, y, 0.0) })
}

test "a wedge keeps all of a narrower one with the same edge, though neither side alone shows it" {
  (wide, narrow) = (wedge(0.7), wedge(0.7.nextafter(0.0)))
  expect wide.all(side => is_implied(side, narrow))
  expect not wide.any(side => narrow.any(other => is_implied(side, [other])))
  expect not narrow.any(side => is_implied(side, wide))
  expect not is_implied(wide[0], [])
}

// A plane that keeps the places where `factors` times their coordinates is at least `least`.
data Limit { factors: List<Int>, least: Int }

fn determinant(m: [List<Int>]) -> Int {
  [0, 1, 2].sum(i => {
    (j, k) = ((i + 1) % 3, (i + 2) % 3)
    m[0][i] * (m[1][j] * m[2][k] - m[1][k] * m[2][j])
  })
}

// Finds where three planes meet by Cramer's rule, as three coordinates and their divisor.
fn corner_of(three: [Limit]) -> (List<Int>, Int)? {
  divisor = determinant(three.map(limit => limit.factors))
  if divisor == 0 { return none }
  coordinates = List.filled_by(
    3,
    axis => divisor.sign() * determinant(three.map(limit => {
      List.filled_by(3, own => if own == axis { limit.least } else { limit.factors[own] })
    })),
  )

  (coordinates, divisor.abs())
}

fn Limit.keeps(self, corner: (List<Int>, Int)) -> Bool {
  [0, 1, 2].sum(axis => @factors[axis] * corner.0[axis]) >= @least * corner.1
}

fn keeps_each_corner(limit: Limit, solid: [Limit]) -> Bool {
  for i in 0..solid.size {
    for j in 0..i {
      for k in 0..j {
        corner = corner_of([solid[i], solid[j], solid[k]]) else continue
        if solid.all(side => side.keeps(corner)) and not limit.keeps(corner) { return false }
      }
    }
  }

  true
}

test "a plane keeps all of a solid just when it keeps each of its corners" (seed: u64) {
  var rng = random.new(seed), limits = List<Limit>(), planes = List<Plane>()
  unit = 1.0.ldexp([0, -1074, -500, 900][rng.below(4)])

  // The first six are the sides of a box.
  for index in 0..7 + [0, 1, 2, 4, 16][rng.below(5)] {
    factors = List.filled_by(3, axis => if index >= 6 {
      rng.between(-2, 2)
    } else {
      Int(axis == index / 2) * [1, -1][index % 2]
    })

    position =
      factors.map(factor => -factor.sign() * rng.between(if index < 6 { 2 } else { -1 }, 3))
    limits.push(Limit { factors, least: [0, 1, 2].sum(axis => factors[axis] * position[axis]) })
    length = 1.0.ldexp([0, -1074, 960][rng.below(3)])
    planes.push(Plane { position: scaled(position, unit), direction: scaled(factors, length) })
  }

  last = planes.size - 1
  expect is_implied(planes[last], planes[..last]) == keeps_each_corner(limits[last], limits[..last])
}

fn scaled(numbers: [Int], unit: F64) -> Position {
  at(F64(numbers[0]) * unit, F64(numbers[1]) * unit, F64(numbers[2]) * unit)
}
