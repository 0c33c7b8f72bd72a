// A cube of the tree, and where its eight children are.
//
// A child's octant is a number from 0 to 7, whose bits 0, 1 and 2 are set if it's in the high half
// of x, y and z. A set of children is a byte with one bit for each octant. Cubes are always listed
// in tree order, which is by the octants on the way down from the root (Morton order).

import ./geometry { Bounds, Color, Position }
import ./grid { Cell, CellBox, Grid, Height, edges_are_numbers }

// No list is longer than this, so no scan is.
pub const max_count = 1 << 48

pub type Count = Int where 1 <= it <= max_count

// A cube that holds at least one point of the scan.
pub data Cube {
  corner: Cell,    // Its lowest cell.
  height: Height,  // It's 2^height cells wide, so the cubes at full depth have a height of 0.
  color: Color,    // The average of its points' colors, rounded half up.
  count: Count,    // How many points it holds.
}

pub spec fn points_in(cubes: [Cube]) -> Int { cubes.sum(cube => cube.count) }

// What a list of cubes holds until they're written.
pub const blank = Cube {
  corner: Cell { x: 0, y: 0, z: 0 },
  height: 0,
  color: Color { red: 0, green: 0, blue: 0 },
  count: 1,
}

// Makes a list ready for a view of some size to be written over it.
pub fn resize(edit cubes: List<Cube>, size: Size) {
  claim cubes.size == size

  cubes.grow_to(size, blank)
  cubes.truncate(size)
}

pub fn bounds(cube: Cube, grid: Grid) -> Bounds { grid.bounds_of(cube.cells()) }

// A position in a cell is inside the bounds that a caller is given for that cell's cube.
pub proof fn bounds_hold_the_cell(cube: Cube, grid: Grid, position: Position) {
  require cube.height == 0, 0.0 < grid.precision <= 1e290, grid.holds(cube.corner, position)

  spec box = bounds(cube, grid)
  claim box.low.x <= position.x < box.high.x
  claim box.low.y <= position.y < box.high.y
  claim box.low.z <= position.z < box.high.z

  edges_are_numbers(grid, grid.x.first + cube.corner.x + 1)
  edges_are_numbers(grid, grid.y.first + cube.corner.y + 1)
  edges_are_numbers(grid, grid.z.first + cube.corner.z + 1)
}

internal fn Cube.cells(self) -> CellBox {
  last = u32((1 << @height) - 1)
  CellBox {
    low: @corner,
    high: Cell { x: @corner.x | last, y: @corner.y | last, z: @corner.z | last },
  }
}
