// Where cubes are, for claims to use. None of this is built.

import ./families { has_octant, whole }
import ./grid { CellBox }

// A cube's lowest cell and its height, without what's in it.
pub spec data Shape { x: u32, y: u32, z: u32, height: Int }

pub spec fn Shape.child(self, octant: Int) -> Shape {
  if not (0 <= octant < whole and 1 <= @height <= 32) { return self }

  half = u32(1) << (@height - 1)
  Shape {
    x: if octant & 1 != 0 { @x | half } else { @x },
    y: if octant & 2 != 0 { @y | half } else { @y },
    z: if octant & 4 != 0 { @z | half } else { @z },
    height: @height - 1,
  }
}

pub spec fn Shape.touches(self, box: CellBox) -> Bool {
  reaches(@x, @height, box.low.x, box.high.x)
    and reaches(@y, @height, box.low.y, box.high.y)
    and reaches(@z, @height, box.low.z, box.high.z)
}

// Whether a cube has any of the cells from `low` to `high`, along one axis.
pub spec fn reaches(start: u32, height: Int, low: u32, high: u32) -> Bool {
  0 <= height <= 32 and start <= high and start | u32.wrap((u64(1) << height) - 1) >= low
}

// Whether `wanted` has just those of a cube's children in `set` that touch the box.
pub spec fn Shape.clips(self, set: u8, box: CellBox, wanted: u8) -> Bool {
  set & wanted == wanted and every octant in 0..8 {
    has_octant(wanted, octant) == (has_octant(set, octant) and @child(octant).touches(box))
  }
}
