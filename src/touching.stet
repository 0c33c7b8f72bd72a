// Recognizes new planes that touch an earlier one, and keep nothing that it didn't.
//
// The search for a hole widens the new planes (rounding.stet), so they'd seem to reach past an
// earlier plane wherever they touch it. Two common moves are settled here first, for that reason: a
// plane that stays or moves forward, and a view that narrows around its eye. Any other tie is left
// to the search, which may find a gap. A slanted plane that's given by another of its points is
// one, and so is one whose direction is scaled by anything but a power of two, as it's rounded
// otherwise.

import ./boxes { around_zero, parts_outside }
import ./geometry { Bounds, Position }
import ./implication { surely_keep_nothing }
import ./planes { Plane }
import ./rounding { errors_at_eye }

// Whether some planes are rounded just as an earlier one was, and keep no more of a box than it.
pub fn is_no_wider(planes: [Plane], side: Plane, box: Bounds) -> Bool {
  if planes.any(plane => is_in_front_of(plane, side)) { return true }

  // A view that narrows touches the earlier planes at its eye. One that's as thin as a section
  // could come within a rounding error of places that are far behind the eye.
  at_eye = planes.filter(plane => plane.position == side.position)
  is_narrower(at_eye.map(plane => plane.direction), side.direction)
    and is_implied(side.widened(box, errors: errors_at_eye), at_eye, box)
}

// Whether a plane is another one, or that one moved forward along each axis that it moved on. Then
// it keeps nothing that the other doesn't, even by rounding.
fn is_in_front_of(plane: Plane, other: Plane) -> Bool {
  Plane { position, direction } = plane.scaled()
  direction == other.scaled().direction
    and (position.x - other.position.x) * direction.x.sign() >= 0.0
    and (position.y - other.position.y) * direction.y.sign() >= 0.0
    and (position.z - other.position.z) * direction.z.sign() >= 0.0
}

// Takes the directions of planes that all go through zero, and returns whether `outer` keeps all
// that the others do, with room for rounding. That's the same at any scale, so this only looks at
// a shell around zero. The shell leaves out any axis that all of the planes run along.
fn is_narrower(directions: [Position], outer: Position) -> Bool {
  zero = Position { x: 0.0, y: 0.0, z: 0.0 }
  planes = directions.map(direction => Plane { position: zero, direction })
  reach = Position {
    x: if outer.x != 0.0 or directions.any(own => own.x != 0.0) { 2.0 } else { 0.0 },
    y: if outer.y != 0.0 or directions.any(own => own.y != 0.0) { 2.0 } else { 0.0 },
    z: if outer.z != 0.0 or directions.any(own => own.z != 0.0) { 2.0 } else { 0.0 },
  }

  parts_outside(around_zero(Position { x: 1.0, y: 1.0, z: 1.0 }), around_zero(reach))
    .all(part => is_implied(Plane { position: zero, direction: outer }, planes, part))
}

// Whether a side keeps all of a box that some planes keep, even if they only do so by rounding.
fn is_implied(side: Plane, planes: [Plane], box: Bounds) -> Bool {
  surely_keep_nothing(planes.map(plane => plane.widened(box)) + [side.reversed()], box)
}
