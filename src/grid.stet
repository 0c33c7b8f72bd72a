// Turns positions into whole numbers of cells, and cells back into positions.
//
// Along each axis, cell n runs from `(n - 0.5) * precision` up to, but not including,
// `(n + 0.5) * precision`. In a file of version 1, it's half a cell higher. Those products are
// rounded, so a division alone can put a point just outside its cell. `edge_at` is therefore the
// only definition of a cell's sides, for the encoder and the decoder alike.

import masks
import parallel
import ./geometry { Bounds, Point, Position }
import ./shape { is_boundless }

// The tree has at most this many levels below its root, so that a cell's coordinate fits in a u32.
pub const max_depth = 32

// This far from zero, an F64 has only a few values left inside each cell.
pub const max_cell = 1 << 50

// How many points are put on the grid at a time.
pub const batch_size = 16

// A cube of height h is 2^h cells wide.
pub type Height = u8 where it <= max_depth

// A cell's number along one axis, counted from zero in the scan's units.
pub type CellNumber = Int where -max_cell <= it <= max_cell

// A cell's place in the tree, counted from the root's low corner.
pub data Cell { x: u32, y: u32, z: u32 }

// A box of cells, which includes both of its corners.
pub data CellBox { low: Cell, high: Cell }

// The cells that a scan reaches along one axis are first, first + 1, and so on up to first + span.
pub data Axis { first: CellNumber, span: u32 }

// Whole multiples of the precision are the cells' centers, or else their low sides.
pub data Grid { precision: F64, is_centered: Bool, x: Axis, y: Axis, z: Axis }

// Where cells begin, on any axis. Cell n begins `shift` cells below `n * precision`.
data Ruler { precision: F64, shift: F64 }

// Why a scan can't be encoded. A number is the index of the first point that's at fault.
pub type BadScan = bad_precision | not_finite(Size) | too_far_out(Size) | too_wide

BadScan is Shown {
  fn text(self) -> Text {
    match self {
      :bad_precision => "the precision has to be above 0, and at most 1e290"
      :not_finite(index) => "point {index} has a coordinate that isn't finite"
      :too_far_out(index) => "point {index} is over 2^50 times the precision away from zero"
      :too_wide => "the scan spans over 2^32 cells on one axis, so it needs a coarser precision"
    }
  }
}

// The upper limit keeps every edge finite.
pub fn is_precision(precision: F64) -> Bool { 0.0 < precision <= 1e290 }

// Returns the smallest grid that has a cell for each of the points.
pub fn Grid.around(points: [Point], precision: F64) -> Grid fails BadScan {
  if not is_precision(precision) { fail :bad_precision }

  start = points.first()?.position else Position { x: 0.0, y: 0.0, z: 0.0 }
  var bounds = Bounds { low: start, high: start }, has_nan = false
  for (own, own_has_nan) in parallel.map(points.chunks(1 << 16).list(), part => extent(part)) {
    bounds = union(bounds, own)
    has_nan |= own_has_nan
  }

  Bounds { low, high } = bounds
  limit = F64(max_cell) * precision
  if has_nan or not is_bounded_by(low, limit) or not is_bounded_by(high, limit) {
    index = points.find_where(point => not is_bounded_by(point.position, limit))
      else panic("some point set those bounds")
    is_finite = is_bounded_by(points[index].position, F64.max_value())
    fail if is_finite { BadScan.too_far_out(index) } else { BadScan.not_finite(index) }
  }

  ruler = Ruler.new(precision, is_centered: true)
  Grid {
    precision,
    is_centered: true,
    x: Axis.between(low.x, high.x, ruler),
    y: Axis.between(low.y, high.y, ruler),
    z: Axis.between(low.z, high.z, ruler),
  }
}

// Returns the number of levels below the root, which is also the root's height.
pub fn Grid.depth(self) -> Height { u8((@x.span | @y.span | @z.span).bit_width()) }

// Whether a position is inside a cell.
pub spec fn Grid.holds(self, cell: Cell, position: Position) -> Bool {
  is_in_cell(position.x, @x.first + cell.x, @ruler())
    and is_in_cell(position.y, @y.first + cell.y, @ruler())
    and is_in_cell(position.z, @z.first + cell.z, @ruler())
}

// Returns the cell of one of the points that the grid was made for.
pub fn Grid.cell_of(self, position: Position) -> Cell {
  claim @holds(result, position)

  Cell {
    x: u32(cell_number(position.x, @ruler()) - @x.first),
    y: u32(cell_number(position.y, @ruler()) - @y.first),
    z: u32(cell_number(position.z, @ruler()) - @z.first),
  }
}

// Does what `cell_of` does for a batch of points, with vector instructions. The result has a row of
// cells for each axis.
pub inline fn Grid.cells_of(self, points: [Point]) -> [[u32; batch_size]; 3] {
  require points.size == batch_size
  claim every k in 0..batch_size {
    @holds(Cell { x: result[0][k], y: result[1][k], z: result[2][k] }, points[k].position)
  }

  var xs = [0.0; batch_size], ys = [0.0; batch_size], zs = [0.0; batch_size]
  for k in 0..batch_size {
    Position { x, y, z } = points[k].position
    (xs[k], ys[k], zs[k]) = (x, y, z)
  }

  [@x.cells_of(xs, @ruler()), @y.cells_of(ys, @ruler()), @z.cells_of(zs, @ruler())]
}

// Returns the cells that touch a box, or none if the box misses the scan. A box that reaches the
// scan's last cell takes in the rest of the tree. So a cube that overhangs the scan can be wholly
// inside it, and a header that understates a span can't hide any points.
pub fn Grid.cells_in(self, box: Bounds) -> CellBox? {
  claim if is_endless(box.low.x, box.high.x)
      and is_endless(box.low.y, box.high.y)
      and is_endless(box.low.z, box.high.z) {
    result is some(cells) and is_boundless(cells)
  }

  (low_x, high_x) = try @x.cells_in(box.low.x, box.high.x, @ruler())
  (low_y, high_y) = try @y.cells_in(box.low.y, box.high.y, @ruler())
  (low_z, high_z) = try @z.cells_in(box.low.z, box.high.z, @ruler())
  CellBox {
    low: Cell { x: low_x, y: low_y, z: low_z },
    high: Cell { x: high_x, y: high_y, z: high_z },
  }
}

// Returns the space that the scan's cells take up.
pub fn Grid.bounds(self) -> Bounds {
  last = Cell { x: @x.span, y: @y.span, z: @z.span }
  @bounds_of(CellBox { low: Cell { x: 0, y: 0, z: 0 }, high: last })
}

// Returns the space that a box of cells takes up. Its high sides belong to the next cells.
pub fn Grid.bounds_of(self, cells: CellBox) -> Bounds {
  Bounds {
    low: Position {
      x: edge(@x.first + cells.low.x, @ruler()),
      y: edge(@y.first + cells.low.y, @ruler()),
      z: edge(@z.first + cells.low.z, @ruler()),
    },
    high: Position {
      x: edge(@x.first + cells.high.x + 1, @ruler()),
      y: edge(@y.first + cells.high.y + 1, @ruler()),
      z: edge(@z.first + cells.high.z + 1, @ruler()),
    },
  }
}

// Does what `bounds_of` does for a cube that's `side` cells wide, in a way that suits vectors. Its
// sums are exact, so the edges are the same.
pub inline fn Grid.bounds_from(self, corner: Cell, side: F64) -> Bounds {
  x = F64(@x.first) + F64(corner.x)
  y = F64(@y.first) + F64(corner.y)
  z = F64(@z.first) + F64(corner.z)
  ruler = @ruler()
  Bounds {
    low: Position { x: edge_at(x, ruler), y: edge_at(y, ruler), z: edge_at(z, ruler) },
    high: Position {
      x: edge_at(x + side, ruler),
      y: edge_at(y + side, ruler),
      z: edge_at(z + side, ruler),
    },
  }
}

inline fn Grid.ruler(self) -> Ruler { Ruler.new(@precision, @is_centered) }

inline fn Ruler.new(precision: F64, is_centered: Bool) -> Ruler {
  // The smallest F64 has no half. Its cells hold one value each, and shifted edges would be rounded
  // together in pairs.
  Ruler { precision, shift: if is_centered and precision > 5e-324 { 0.5 } else { 0.0 } }
}

fn Axis.between(low: F64, high: F64, ruler: Ruler) -> Axis fails BadScan {
  first = cell_number(low, ruler)
  Axis { first, span: u32.of(cell_number(high, ruler) - first) else fail :too_wide }
}

inline fn Axis.cells_of(self, coordinates: [F64; batch_size], ruler: Ruler) -> [u32; batch_size] {
  claim every k in 0..batch_size { is_in_cell(coordinates[k], @first + result[k], ruler) }

  // Once 2^52 has been added to a u32, the float's low bits are that number.
  offset = F64((1 << 52) - @first)
  scale = 1.0 / ruler.precision
  var guesses = [0.0; batch_size], cells = [u32(0); batch_size]
  for k in 0..batch_size {
    nearest = (coordinates[k] * scale + ruler.shift).round_half_even()
    guesses[k] = if edge_at(nearest, ruler) <= coordinates[k] { nearest } else { nearest - 1.0 }
  }

  for k in 0..batch_size { cells[k] = u32.wrap((guesses[k] + offset).bits()) }

  // It's the cells that are tested, and not the guesses, so nothing rests on that trick.
  var numbers = [0.0; batch_size]
  for k in 0..batch_size { numbers[k] = F64(@first) + F64(cells[k]) }
  hits = masks.bitmask_x16(k => edge_at(numbers[k], ruler) <= coordinates[k])
    & masks.bitmask_x16(k => coordinates[k] < edge_at(numbers[k] + 1.0, ruler))

  prove every k in 0..batch_size {
    identical(numbers[k], F64(@first + cells[k]))
      and identical(numbers[k] + 1.0, F64(@first + cells[k] + 1))
  } by {
    adds_exactly(@first, cells[k])
  }

  prove if hits == 0xffff {
    every k in 0..batch_size {
      edge_at(numbers[k], ruler) <= coordinates[k] < edge_at(numbers[k] + 1.0, ruler)
    }
  }

  // The guess can be wrong if the precision is so small that its inverse is infinite.
  if hits != 0xffff {
    for k in 0..batch_size { cells[k] = u32(cell_number(coordinates[k], ruler) - @first) }
  }

  cells
}

// So a coordinate that isn't at or above an edge is below it.
pub proof fn edges_are_numbers(grid: Grid, cell: Int) {
  require is_precision(grid.precision), -2 * max_cell <= cell <= 2 * max_cell
  claim not edge(cell, grid.ruler()).is_nan()
}

proof fn adds_exactly(first: CellNumber, cell: u32) {
  claim identical(F64(first) + F64(cell), F64(first + cell))
  claim identical(F64(first + cell) + 1.0, F64(first + cell + 1))
}

spec fn is_endless(low: F64, high: F64) -> Bool {
  low == -F64.infinity() and high == F64.infinity()
}

fn Axis.cells_in(self, low: F64, high: F64, ruler: Ruler) -> (u32, u32)? {
  claim if is_endless(low, high) { result == (0, u32.max_value()) }

  if low == -F64.infinity() and high == F64.infinity() { return (0, u32.max_value()) }

  start = edge(@first, ruler)
  last = edge(@first + @span, ruler)
  end = edge(@first + @span + 1, ruler)
  if not (low < end and high >= start) { return none }

  (
    if low <= start { 0 } else { u32(cell_number(low, ruler) - @first) },
    if high >= last { u32.max_value() } else { u32(cell_number(high, ruler) - @first) },
  )
}

// Returns where a cell begins.
fn edge(cell: Int, ruler: Ruler) -> F64 { edge_at(F64(cell), ruler) }

inline fn edge_at(cell: F64, ruler: Ruler) -> F64 { (cell - ruler.shift) * ruler.precision }

spec fn is_in_cell(coordinate: F64, cell: Int, ruler: Ruler) -> Bool {
  edge(cell, ruler) <= coordinate and not (edge(cell + 1, ruler) <= coordinate)
}

// Returns the cell that holds a coordinate, which has to be within about `max_cell` cells of zero.
inline fn cell_number(coordinate: F64, ruler: Ruler) -> Int {
  claim is_in_cell(coordinate, result, ruler)

  // The quotient is rounded, and then cut toward zero, so it can be a step off in either direction.
  var cell = (coordinate / ruler.precision).to_int() else panic("the coordinate is off the grid")
  while not (edge(cell, ruler) <= coordinate) { cell -= 1 }
  while edge(cell + 1, ruler) <= coordinate { cell += 1 }
  cell
}

// Whether each coordinate is a number that's no farther from zero than a limit.
pub fn is_bounded_by(position: Position, limit: F64) -> Bool {
  position.x.abs() <= limit and position.y.abs() <= limit and position.z.abs() <= limit
}

// Returns the bounds of some points, and whether any has a NaN, which the bounds may not show.
simd fn extent(points: [Point]) -> (Bounds, Bool) {
  require points.size > 0

  var low = points[0].position, high = low, has_nan = false
  for index, Point { position, .. } in points {
    points.prefetch(index + 64)
    Position { x, y, z } = position
    low = Position { x: lesser(low.x, x), y: lesser(low.y, y), z: lesser(low.z, z) }
    high = Position { x: greater(high.x, x), y: greater(high.y, y), z: greater(high.z, z) }
    has_nan |= x.is_nan() | y.is_nan() | z.is_nan()
  }

  (Bounds { low, high }, has_nan)
}

// These take one instruction, where `min` and `max` take several to deal with NaNs.
inline fn lesser(a: F64, b: F64) -> F64 {
  if a < b { a } else { b }
}

pub inline fn greater(a: F64, b: F64) -> F64 {
  if a > b { a } else { b }
}

fn union(a: Bounds, b: Bounds) -> Bounds {
  Bounds {
    low: Position { x: min(a.low.x, b.low.x), y: min(a.low.y, b.low.y), z: min(a.low.z, b.low.z) },
    high: Position {
      x: max(a.high.x, b.high.x),
      y: max(a.high.y, b.high.y),
      z: max(a.high.z, b.high.z),
    },
  }
}
