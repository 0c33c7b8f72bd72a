// A cube of the tree, and where its eight children are.
//
// A child's octant is a number from 0 to 7, whose bits 0, 1 and 2 are set if it's in the high half
// of x, y and z. A set of children is a byte with one bit for each octant. Cubes are always listed
// in tree order, which is by the octants on the way down from the root (Morton order).

import ./geometry { Bounds, Color }
import ./grid { Cell, CellBox, Grid, Height }

// No list is longer than this, so no scan is.
pub const max_count = 1 << 48

pub type Count = Int where 1 <= it <= max_count

// A cube that holds at least one point of the scan.
pub data Cube {
  corner: Cell,    // Its lowest cell.
  height: Height,  // It's 2^height cells wide, so the cubes at full depth have a height of 0.
  color: Color,    // The average of its points' colors, rounded half up.
  count: Count,    // How many points it holds.
}

pub fn bounds(cube: Cube, grid: Grid) -> Bounds { grid.bounds_of(cube.cells()) }

internal fn Cube.cells(self) -> CellBox {
  last = u32((1 << @height) - 1)
  CellBox {
    low: @corner,
    high: Cell { x: @corner.x | last, y: @corner.y | last, z: @corner.z | last },
  }
}

// Returns which of its parent's children this is.
internal fn Cube.octant(self) -> Int {
  require @height < 32

  Int(
    (@corner.x >> @height) & 1 | ((@corner.y >> @height) & 1) << 1
      | ((@corner.z >> @height) & 1) << 2
  )
}

internal fn Cube.child_corner(self, octant: Int) -> Cell {
  require @height > 0, 0 <= octant < 8

  shift = @height - 1
  Cell {
    x: @corner.x | (u32(octant & 1) << shift),
    y: @corner.y | (u32((octant >> 1) & 1) << shift),
    z: @corner.z | (u32(octant >> 2) << shift),
  }
}

internal fn Cube.touches(self, box: CellBox) -> Bool {
  CellBox { low, high } = @cells()
  low.x <= box.high.x
    and low.y <= box.high.y
    and low.z <= box.high.z
    and high.x >= box.low.x
    and high.y >= box.low.y
    and high.z >= box.low.z
}

// Returns the set of children that would touch a box, if they were all occupied.
internal inline fn Cube.children_in(self, box: CellBox) -> u8 {
  require @height > 0

  half = 1 << (@height - 1)
  halves_in(@corner.x, half, box.low.x, box.high.x, 0b0101_0101)
    & halves_in(@corner.y, half, box.low.y, box.high.y, 0b0011_0011)
    & halves_in(@corner.z, half, box.low.z, box.high.z, 0b0000_1111)
}

// Returns the children that reach the cells from `low` to `high` along one axis, given the set of
// those in its low half.
inline fn halves_in(start: u32, half: Int, low: u32, high: u32, low_half: u8) -> u8 {
  middle = Int(start) + half
  (if start <= high and middle > low { low_half } else { 0 })
    | (if middle <= high and middle + half > low { ~low_half } else { 0 })
}
