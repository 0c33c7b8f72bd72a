// Decides what a view's cutting planes keep.
//
// A point that a plane keeps must never be lost to rounding, so each test leans toward keeping
// (rounding.stet). Every operation also preserves its operands' order. So if a corner passes, so
// does any corner that's farther forward, and a cube's children agree with it.

import ./geometry { Bounds, Position, unit_scale }
import ./rounding { corner_underflow, headroom, raised, rounding_error }

// It keeps what lies on it, or on the side that its direction points to. That can have any length.
pub data Plane { position: Position, direction: Position }

// How much of a cube is kept.
pub type Share = nothing | some_of_it | all_of_it

// Directions and distances are scaled by powers of two, so that their products can't overflow.
pub type Planes { planes: List<Plane>, scale: F64 }

// The numbers have to be finite, and each position as near to zero as a scan's point.
pub fn Planes.new(planes: [Plane], precision: F64) -> Planes {
  Planes {
    planes: planes.map(plane => plane.scaled().times(headroom)),
    scale: unit_scale(precision),
  }
}

pub fn Plane.scaled(self) -> Plane {
  Position { x, y, z } = @direction
  @times(unit_scale(max(x.abs(), max(y.abs(), z.abs()))))
}

pub fn Plane.reversed(self) -> Plane { @times(-1.0) }

fn Plane.times(self, factor: F64) -> Plane {
  Position { x, y, z } = @direction
  Plane { ..self, direction: Position { x: x * factor, y: y * factor, z: z * factor } }
}

// Moves it back past each place in some bounds that it misses by only a rounding error, or by some
// number of those. That covers what `share_of` keeps, and the rounding of the positions themselves.
pub fn Plane.widened(self, bounds: Bounds, errors: F64 = 1.0) -> Plane {
  (Bounds { low, high }, Position { x, y, z }) = (bounds, @position)
  distance = errors * max(
    rounding_error(low.x, high.x, x),
    max(rounding_error(low.y, high.y, y), rounding_error(low.z, high.z, z)),
  )

  position = Position {
    x: x - distance * @direction.x.sign(),
    y: y - distance * @direction.y.sign(),
    z: z - distance * @direction.z.sign(),
  }

  Plane { ..self, position }
}

pub fn Planes.is_empty(self) -> Bool { @planes.is_empty() }

// Nothing is kept if one plane has all eight corners behind it, and all of it is if none has any.
pub fn Planes.share_of(self, bounds: Bounds) -> Share {
  var share = Share.all_of_it
  for plane in @planes {
    own = @share_by(plane, bounds)
    if own is :nothing { return :nothing }
    if own is :some_of_it { share = :some_of_it }
  }

  share
}

// Takes a set of the planes, with a bit for each, and returns those that keep only some of a cube.
// It's none if one keeps nothing.
pub fn Planes.cutting(self, bounds: Bounds, among: u32) -> u32? {
  var found = among, rest = among
  while rest != 0 {
    index = rest.trailing_zeros()
    rest &= rest - 1
    own = @share_by(@planes[index], bounds)
    if own is :nothing { return none }
    if own is :all_of_it { found ^= u32(1) << index }
  }

  found
}

// Returns those in such a set, or all of them.
pub fn Planes.chosen(self, set: u32 = u32.max_value()) -> List<Plane> {
  var found = List<Plane>()
  for index, plane in @planes {
    if (set >> index) & 1 != 0 { found.push(plane) }
  }

  found
}

inline fn Planes.share_by(self, plane: Plane, bounds: Bounds) -> Share {
  (Plane { position, direction }, Bounds { low, high }) = (plane, bounds)
  x = @reach(low.x, high.x, position.x, direction.x)
  y = @reach(low.y, high.y, position.y, direction.y)
  z = @reach(low.z, high.z, position.z, direction.z)
  if x.most + y.most + z.most < -corner_underflow { return :nothing }
  if x.least + y.least + z.least < -corner_underflow { :some_of_it } else { :all_of_it }
}

// What one axis adds to a corner's distance in front of a plane.
data Reach { least: F64, most: F64 }

inline fn Planes.reach(self, low: F64, high: F64, position: F64, direction: F64) -> Reach {
  (back, front) = if direction < 0.0 { (high, low) } else { (low, high) }
  Reach {
    least: raised((back - position) * @scale * direction),
    most: raised((front - position) * @scale * direction),
  }
}
