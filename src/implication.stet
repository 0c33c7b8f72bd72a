// Shows that some planes keep no place in a box, though each may keep a part of it.
//
// They keep none if some sum of multiples of them is negative all over the box. A few pivots of the
// dual simplex method look for such a sum. Rounding can lead those astray, but only the test of the
// sum gives the answer, and that allows for its own rounding (rounding.stet).

import vectors { Vec3, vec3 }
import ./geometry { Bounds, Position, unit_scale }
import ./planes { Plane }
import ./rounding { negligible, sum_slack, sum_underflow }

// Says that `constant + factors.dot(place)` is at least 0, where each of the place's coordinates
// goes from 0 to 1 across the box.
data Row { factors: Vec3<F64>, constant: F64 }

const box_sides = [
  Row { factors: vec3(1.0, 0.0, 0.0), constant: 0.0 },
  Row { factors: vec3(0.0, 1.0, 0.0), constant: 0.0 },
  Row { factors: vec3(0.0, 0.0, 1.0), constant: 0.0 },
  Row { factors: vec3(-1.0, 0.0, 0.0), constant: 1.0 },
  Row { factors: vec3(0.0, -1.0, 0.0), constant: 1.0 },
  Row { factors: vec3(0.0, 0.0, -1.0), constant: 1.0 },
]

// The pivots climb to the lowest place that's kept. Up is at an odd angle, so that ties are rare.
const up = vec3(1.0, 0.7548776662466927, 0.5698402909980532)

// This bounds the time if rounding makes them go in a circle.
const max_pivots = 24

// All of the numbers have to be finite. The answer may be false if the planes come within a few
// rounding errors of keeping a place.
pub fn surely_keep_nothing(planes: [Plane], box: Bounds) -> Bool {
  var rows = planes.map(plane => Row.of(plane, box))
  rows.extend(box_sides)
  var basis = [box_sides[0], box_sides[1], box_sides[2]]
  for _ in 0..max_pivots {
    // The basis's three planes meet at a corner. Each edge from there leaves just one of them.
    (a, b, c) = (basis[0].factors, basis[1].factors, basis[2].factors)
    inverse = 1.0 / a.dot(b.cross(c))
    edges = [b.cross(c).scale(inverse), c.cross(a).scale(inverse), a.cross(b).scale(inverse)]
    var corner = vec3(0.0, 0.0, 0.0)
    for index, edge in edges { corner -= edge.scale(basis[index].constant) }

    broken = rows.min_by(row => row.at(corner)) else panic("a box has sides")
    if broken.at(corner) >= 0.0 or basis.has(broken) { return false }

    // If no edge leads toward the row that the corner breaks, the basis cancels it.
    var sum = broken, leaving = 0, least_climb = F64.infinity()
    for index, edge in edges {
      gain = broken.factors.dot(edge)
      if gain < 0.0 { sum = sum.plus(basis[index], times: -gain) }
      if gain > 0.0 and up.dot(edge) / gain < least_climb {
        (leaving, least_climb) = (index, up.dot(edge) / gain)
      }
    }

    if sum.is_negative() { return true }
    basis[leaving] = broken
  }

  false
}

// The row keeps a little more than the plane, so that no sum is negative only by rounding. It's
// scaled by powers of two, so that nothing overflows and no row outweighs another.
fn Row.of(plane: Plane, box: Bounds) -> Row {
  (start, size) = (vector(box.low) - vector(plane.position), vector(box.high) - vector(box.low))
  scale = unit_scale(max(start.max_abs_component(), size.max_abs_component()))
  direction =
    vector(plane.scaled().direction).map(part => if part.abs() < negligible { 0.0 } else { part })
  (terms, factors) = (start.scale(scale).times(direction), size.scale(scale).times(direction))
  error = sum_slack * total(terms.abs() + factors.abs()) + sum_underflow
  weight = unit_scale(error / sum_slack)
  Row { factors: factors.scale(weight), constant: (total(terms) + error) * weight }
}

fn Row.at(self, place: Vec3<F64>) -> F64 { @constant + @factors.dot(place) }

fn Row.plus(self, other: Row, times: F64) -> Row {
  Row {
    factors: @factors + other.factors.scale(times),
    constant: @constant + other.constant * times,
  }
}

// Whether it's negative all over the box.
fn Row.is_negative(self) -> Bool {
  most = @constant + total(@factors.max(vec3(0.0, 0.0, 0.0)))
  @factors.is_finite() and most.is_finite() and most < -sum_underflow
}

fn vector(position: Position) -> Vec3<F64> { vec3(position.x, position.y, position.z) }

fn total(parts: Vec3<F64>) -> F64 { parts.x + parts.y + parts.z }
