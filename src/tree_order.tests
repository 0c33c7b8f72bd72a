import random
import ./geometry { Color, Position }
import ./grid { Cell }

// The octants on the way down from a root of the greatest height.
fn path(cell: Cell) -> List<u32> {
  List.filled_by(32, level => {
    bit = 31 - level
    (cell.x >> bit) % 2 + (cell.y >> bit) % 2 * 2 + (cell.z >> bit) % 2 * 4
  })
}

// Each point's color is its index, so that one that's lost or repeated is noticed. The last one is
// at zero, where the grid then starts.
fn points_at(cells: [Cell]) -> List<Point> {
  List.filled_by(cells.size + 1, index => {
    Cell { x, y, z } = if index < cells.size { cells[index] } else { Cell { x: 0, y: 0, z: 0 } }
    Point {
      position: Position { x: F64(x), y: F64(y), z: F64(z) },
      color: Color { red: u8.wrap(index), green: u8.wrap(index >> 8), blue: u8(index >> 16) },
    }
  })
}

fn order_of(sorted: Sorted) -> List<Int> { sorted.keys.map(key => Int(key % (1 << color_bits))) }

fn expect_sorts(cells: [Cell], block_size: Size) {
  points = points_at(cells)
  unit = Grid.around(points, 1.0)
  sorted = sort(points, unit, block_size)
  order = order_of(sorted)
  expect order.sorted() == List.filled_by(points.size, index => index)

  paths = order.map(index => path(unit.cell_of(points[index].position)))
  joins = sorted.joins()
  expect paths.is_sorted()
  for index, own in paths {
    expect own == List.filled_by(32, level => u32(sorted.path_of(index, 31 - level) % 8))
    expect joins[index]
      == if index == 0 { 33 } else { 32 - own.common_prefix(paths[index - 1]).size }
  }
}

test "any cells are sorted as their paths from the root are" (cells: List<Cell>) {
  for block_size in [1, 4, 1 << 16] { expect_sorts(cells, block_size) }
}

test "clusters of every size are sorted" {
  var rng = random.new(each(1, 2))
  cells = List.filled_by(600, _ => {
    width = 1 << rng.below(33)
    Cell { x: u32(rng.below(width)), y: u32(rng.below(width)), z: u32(rng.below(width)) }
  })

  expect_sorts(cells, each(20, 200, 1 << 16))
}

test "the longest block keeps its last point, and one more point starts another" {
  size = each(1 << 16, (1 << 16) + 1)
  points = points_at(List.filled_by(size - 1, n => Cell { x: u32(size - 1 - n), y: 0, z: 0 }))
  expect order_of(sort(points, Grid.around(points, 1.0))) == List.filled_by(size, n => size - 1 - n)
}
