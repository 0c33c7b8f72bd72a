// Where cubes are, for claims to use. None of this is built.

import ./families { has_octant, no_octant }
import ./grid { CellBox }

// A cube's lowest cell and its height, without what's in it.
pub spec data Shape { x: u32, y: u32, z: u32, height: Int }

pub spec fn Shape.child(self, octant: Int) -> Shape {
  if not (0 <= octant < no_octant and 1 <= @height <= 32) { return self }

  half = u32(1) << (@height - 1)
  Shape {
    x: if octant & 1 != 0 { @x | half } else { @x },
    y: if octant & 2 != 0 { @y | half } else { @y },
    z: if octant & 4 != 0 { @z | half } else { @z },
    height: @height - 1,
  }
}

pub spec fn Shape.touches(self, box: CellBox) -> Bool {
  reaches(@x, @height, box.low.x, box.high.x)
    and reaches(@y, @height, box.low.y, box.high.y)
    and reaches(@z, @height, box.low.z, box.high.z)
}

// Whether a cube has any of the cells from `low` to `high`, along one axis.
pub spec fn reaches(start: u32, height: Int, low: u32, high: u32) -> Bool {
  0 <= height <= 32 and start <= high and start | u32.wrap((u64(1) << height) - 1) >= low
}

// Whether the box has every cell of the cube.
pub spec fn Shape.is_inside(self, box: CellBox) -> Bool {
  lies_between(@x, @height, box.low.x, box.high.x)
    and lies_between(@y, @height, box.low.y, box.high.y)
    and lies_between(@z, @height, box.low.z, box.high.z)
}

// Whether all of a cube's cells are from `low` to `high`, along one axis.
spec fn lies_between(start: u32, height: Int, low: u32, high: u32) -> Bool {
  0 <= height <= 32 and low <= start and start | u32.wrap((u64(1) << height) - 1) <= high
}

// Whether `wanted` has just those of a cube's children in `set` that touch the box.
pub spec fn Shape.clips(self, set: u8, box: CellBox, wanted: u8) -> Bool {
  opaque

  set & wanted == wanted and every octant in 0..8 {
    has_octant(wanted, octant) == (has_octant(set, octant) and @child(octant).touches(box))
  }
}

pub proof fn parent_of_a_seen_child_is_seen(parent: Shape, set: u8, box: CellBox, wanted: u8) {
  require parent.clips(set, box, wanted), wanted != 0, 1 <= parent.height <= 32
  claim parent.touches(box)

  halves_are_within(parent.x, parent.height, box.low.x, box.high.x)
}

proof fn halves_are_within(start: u32, height: Int, low: u32, high: u32) {
  require 1 <= height <= 32
  claim if reaches(start, height - 1, low, high)
      or reaches(start | (u32(1) << (height - 1)), height - 1, low, high) {
    reaches(start, height, low, high)
  } by bits
}

// Whether a box has every cell of the tree.
pub spec fn is_boundless(box: CellBox) -> Bool {
  (box.low.x, box.low.y, box.low.z) == (0, 0, 0)
    and box.high.x == u32.max_value()
    and box.high.y == u32.max_value()
    and box.high.z == u32.max_value()
}
