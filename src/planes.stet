// Decides what a view's cutting planes keep.
//
// A point that a plane keeps must never be lost to rounding, so each test leans toward keeping, by
// a little more than its own error can be. Every operation also keeps its operands' order. So if a
// corner passes, so does any corner that's farther forward, and a cube's children agree with it.

import ./geometry { Bounds, Position, unit_scale }

// It keeps what lies on it, or on the side that its direction points to. That can have any length.
pub data Plane { position: Position, direction: Position }

// How much of a cube is kept.
pub type Share = nothing | some_of_it | all_of_it

// Directions and distances are scaled by powers of two, so that their products can't overflow.
pub type Planes { planes: List<Plane>, scale: F64 }

// The numbers have to be finite, and each position as near to zero as a scan's point.
pub fn Planes.new(planes: [Plane], precision: F64) -> Planes {
  Planes { planes: planes.map(plane => plane.scaled()), scale: unit_scale(precision) }
}

fn Plane.scaled(self) -> Plane {
  Position { x, y, z } = @direction
  scale = unit_scale(max(x.abs(), max(y.abs(), z.abs())))
  Plane { ..self, direction: Position { x: x * scale, y: y * scale, z: z * scale } }
}

pub fn Plane.reversed(self) -> Plane {
  Position { x, y, z } = @direction
  Plane { ..self, direction: Position { x: -x, y: -y, z: -z } }
}

// Whether it's another plane, or that one moved forward along each axis that it moved on. Then it
// keeps nothing that the other doesn't, even by rounding.
pub fn Plane.is_in_front_of(self, other: Plane) -> Bool {
  Plane { position, direction } = @scaled()
  direction == other.scaled().direction
    and (position.x - other.position.x) * direction.x.sign() >= 0.0
    and (position.y - other.position.y) * direction.y.sign() >= 0.0
    and (position.z - other.position.z) * direction.z.sign() >= 0.0
}

// Moves it back past each place in some bounds that it misses by only a rounding error, or by some
// number of those. That covers what `share_of` keeps, and the rounding of the positions themselves.
pub fn Plane.widened(self, bounds: Bounds, errors: F64 = 1.0) -> Plane {
  (Bounds { low, high }, Position { x, y, z }) = (bounds, @position)
  distance = errors * max(
    rounding_error(low.x, high.x, x),
    max(rounding_error(low.y, high.y, y), rounding_error(low.z, high.z, z)),
  )

  position = Position {
    x: x - distance * @direction.x.sign(),
    y: y - distance * @direction.y.sign(),
    z: z - distance * @direction.z.sign(),
  }

  Plane { ..self, position }
}

fn rounding_error(low: F64, high: F64, position: F64) -> F64 {
  2.0 * slack * max(position - low, high - position) + slack * position.abs() + 5e-324
}

pub fn Planes.is_empty(self) -> Bool { @planes.is_empty() }

// Nothing is kept if one plane has all eight corners behind it, and all of it is if none has any.
pub fn Planes.share_of(self, bounds: Bounds) -> Share {
  Bounds { low, high } = bounds
  var share = Share.all_of_it
  for Plane { position, direction } in @planes {
    x = @reach(low.x, high.x, position.x, direction.x)
    y = @reach(low.y, high.y, position.y, direction.y)
    z = @reach(low.z, high.z, position.z, direction.z)
    if x.most + y.most + z.most < -underflow { return :nothing }
    if x.least + y.least + z.least < -underflow { share = :some_of_it }
  }

  share
}

// What one axis adds to a corner's distance in front of a plane.
data Reach { least: F64, most: F64 }

inline fn Planes.reach(self, low: F64, high: F64, position: F64, direction: F64) -> Reach {
  (back, front) = if direction < 0.0 { (high, low) } else { (low, high) }
  Reach {
    least: raised((back - position) * @scale * direction),
    most: raised((front - position) * @scale * direction),
  }
}

// A term is rounded four times on its way into a sum. This allows for eight, so that it also covers
// a point that's only kept by the rounding in a caller's own dot product.
const slack = 4.0 * F64.epsilon()

// This is more than all that a sum can lose to numbers that are too small for an F64.
const underflow = 1e-300

inline fn raised(term: F64) -> F64 {
  term * if term < 0.0 { 1.0 - slack } else { 1.0 + slack }
}
