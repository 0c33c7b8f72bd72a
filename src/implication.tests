import random
import ../tests/helpers/shorthand { at, scaled }

fn around(center: Position, reach: F64) -> Bounds {
  Position { x, y, z } = center
  Bounds { low: at(x - reach, y - reach, z - reach), high: at(x + reach, y + reach, z + reach) }
}

test "two planes that face each other keep something, unless they've passed by more than rounding" {
  x = each(0.0, 0.1, -5_412_345.7, 5e-324, 1e300)
  length = each(1.0, 5e-324, 1e300)
  plane = Plane { position: at(x, 0.3, 7.0), direction: at(3.0 * length, length, -length) }
  reach = max(x.abs(), 1.0)
  answers = [x.nextafter(F64.infinity()), x, x - 1e-13 * reach].map(own => {
    facing = Plane { position: at(own, 0.3, 7.0), direction: at(-3.0, -1.0, 1.0) }
    surely_keep_nothing([plane, facing], around(plane.position, reach))
  })

  expect answers == [false, false, true]
}

test "a wedge keeps nothing behind its edge, though neither side alone shows it" {
  edge = at(0.1, 0.2, 0.3)
  wedge = [1.0, -1.0].map(y => Plane { position: edge, direction: at(0.7, y, 0.0) })
  (behind, touching) = (around(at(-1.0, 0.2, 0.3), 1.0), around(at(0.0, 0.2, 0.3), 0.1))
  expect surely_keep_nothing(wedge, behind) and not surely_keep_nothing(wedge, touching)
  expect not wedge.any(side => surely_keep_nothing([side], behind))
  expect not surely_keep_nothing([], behind)
}

// A plane that keeps the places where `factors` times their coordinates is at least `least`.
data Limit { factors: List<Int>, least: Int }

fn determinant(m: [List<Int>]) -> Int {
  [0, 1, 2].sum(i => {
    (j, k) = ((i + 1) % 3, (i + 2) % 3)
    m[0][i] * (m[1][j] * m[2][k] - m[1][k] * m[2][j])
  })
}

// Finds where three planes meet by Cramer's rule, as three coordinates and their divisor.
fn corner_of(three: [Limit]) -> (List<Int>, Int)? {
  divisor = determinant(three.map(limit => limit.factors))
  if divisor == 0 { return none }
  coordinates = List.filled_by(
    3,
    axis => divisor.sign() * determinant(three.map(limit => {
      List.filled_by(3, own => if own == axis { limit.least } else { limit.factors[own] })
    })),
  )

  (coordinates, divisor.abs())
}

fn Limit.keeps(self, corner: (List<Int>, Int)) -> Bool {
  [0, 1, 2].sum(axis => @factors[axis] * corner.0[axis]) >= @least * corner.1
}

fn has_a_corner(solid: [Limit]) -> Bool {
  for i in 0..solid.size {
    for j in 0..i {
      for k in 0..j {
        corner = corner_of([solid[i], solid[j], solid[k]]) else continue
        if solid.all(side => side.keeps(corner)) { return true }
      }
    }
  }

  false
}

// Returns whether the drawn planes keep nothing.
fn compare_with_corners(edit rng: random.Rng) -> Bool {
  var limits = List<Limit>(), planes = List<Plane>()
  unit = 1.0.ldexp([0, -1074, -500, 900][rng.below(4)])
  low = List.filled_by(3, _ => -rng.below(4))
  high = List.filled_by(3, _ => rng.below(4))
  for axis in 0..3 {
    factors = List.filled_by(3, own => Int(own == axis))
    limits.push(Limit { factors, least: low[axis] })
    limits.push(Limit { factors: factors.map(factor => -factor), least: -high[axis] })
  }

  for _ in 0..[1, 2, 3, 5, 17][rng.below(5)] {
    factors = List.filled_by(3, _ => rng.between(-2, 2))
    position = factors.map(factor => -factor.sign() * rng.between(-2, 3))
    limits.push(Limit { factors, least: [0, 1, 2].sum(axis => factors[axis] * position[axis]) })
    length = 1.0.ldexp([0, -1074, 960][rng.below(3)])
    planes.push(Plane { position: scaled(position, unit), direction: scaled(factors, length) })
  }

  answer = surely_keep_nothing(planes, Bounds { low: scaled(low, unit), high: scaled(high, unit) })
  expect answer == not has_a_corner(limits)
  answer
}

test "planes keep nothing in a box just when they leave it no corner" (seed: u64) {
  var rng = random.new(seed)
  _ = compare_with_corners(edit rng)
}

test "many of those keep nothing, and many keep something" {
  var rng = random.new(1), empty = 0
  for _ in 0..200 { empty += Int(compare_with_corners(edit rng)) }
  expect 30 < empty < 170
}

// Returns three whole numbers of up to that many bits, which an F64 holds exactly.
fn whole(edit rng: random.Rng, bits: Int) -> List<Int> {
  List.filled_by(3, _ => rng.between(-(1 << bits), 1 << bits))
}

test "a place that's exactly on each plane is never ruled out, though products are rounded" (
  seed: u64,
) {
  var rng = random.new(seed)
  unit = 1.0.ldexp([0, -1074, -500, 900][rng.below(4)])
  place = whole(edit rng, 49)
  planes = List.filled_by(rng.between(1, 17), _ => {
    // A cross product is at right angles to each of its factors.
    (offset, other) = (whole(edit rng, 30), whole(edit rng, 20))
    normal = List.filled_by(3, axis => {
      (next, last) = ((axis + 1) % 3, (axis + 2) % 3)
      offset[next] * other[last] - offset[last] * other[next]
    })

    position = List.filled_by(3, axis => place[axis] + offset[axis])
    Plane { position: scaled(position, unit), direction: scaled(normal, 1.0) }
  })

  low = place.map(own => own - rng.below(1 << [0, 3, 40][rng.below(3)]))
  high = place.map(own => own + rng.below(1 << [0, 3, 40][rng.below(3)]))
  expect not surely_keep_nothing(planes, Bounds {
    low: scaled(low, unit),
    high: scaled(high, unit),
  })
}
