// Arithmetic on boxes. A box includes its sides, so a side is left out by moving it to the next
// F64.

import ./geometry { Bounds, Position }

pub fn overlap(a: Bounds, b: Bounds) -> Bounds? {
  low = Position { x: max(a.low.x, b.low.x), y: max(a.low.y, b.low.y), z: max(a.low.z, b.low.z) }
  high = Position {
    x: min(a.high.x, b.high.x),
    y: min(a.high.y, b.high.y),
    z: min(a.high.z, b.high.z),
  }

  if low.x <= high.x and low.y <= high.y and low.z <= high.z { Bounds { low, high } } else { none }
}

// Returns the part of a finite box that's past each side of another, where there is one.
pub fn parts_outside(inner: Bounds, box: Bounds) -> List<Bounds> {
  (below, above) = (just_below(inner.low), next_to(inner.high, F64.infinity()))
  [
    Bounds { ..box, high: Position { ..box.high, x: below.x } },
    Bounds { ..box, high: Position { ..box.high, y: below.y } },
    Bounds { ..box, high: Position { ..box.high, z: below.z } },
    Bounds { ..box, low: Position { ..box.low, x: above.x } },
    Bounds { ..box, low: Position { ..box.low, y: above.y } },
    Bounds { ..box, low: Position { ..box.low, z: above.z } },
  ].filter_map(part => overlap(part, box))
}

pub fn without_high_sides(bounds: Bounds) -> Bounds {
  Bounds { ..bounds, high: just_below(bounds.high) }
}

pub fn around_zero(high: Position) -> Bounds {
  Bounds { low: Position { x: -high.x, y: -high.y, z: -high.z }, high }
}

// Returns the part of a box that's in one of the octants around a place. The place itself is in the
// highest of them, and `below` is `just_below(middle)`.
pub inline fn part_in_octant(
  box: Bounds,
  octant: Int,
  below: Position,
  middle: Position,
) -> Bounds? {
  overlap(box, Bounds {
    low: by_octant(octant, box.low, middle),
    high: by_octant(octant, below, box.high),
  })
}

// Takes each coordinate from `high` if the octant is in the high half of that axis.
inline fn by_octant(octant: Int, low: Position, high: Position) -> Position {
  Position {
    x: if octant & 1 != 0 { high.x } else { low.x },
    y: if octant & 2 != 0 { high.y } else { low.y },
    z: if octant & 4 != 0 { high.z } else { low.z },
  }
}

pub inline fn just_below(position: Position) -> Position { next_to(position, -F64.infinity()) }

inline fn next_to(position: Position, toward: F64) -> Position {
  Position { x, y, z } = position
  Position { x: x.nextafter(toward), y: y.nextafter(toward), z: z.nextafter(toward) }
}
