import random

// The octants on the way down from a root of the greatest height.
fn path(cell: Cell) -> List<u32> {
  List.filled_by(32, level => {
    bit = 31 - level
    (cell.x >> bit) % 2 + (cell.y >> bit) % 2 * 2 + (cell.z >> bit) % 2 * 4
  })
}

// Each sample's color is its index, so that one that's lost or repeated is noticed.
fn expect_sorts(cells: [Cell], part_size: Size) {
  var samples = List.filled_by(cells.size, index => Sample {
    cell: cells[index],
    color: Color { red: u8(index % 256), green: u8(index / 256), blue: 0 },
  })

  original = copy samples
  sort(edit samples, part_size)
  expect samples.map(sample => path(sample.cell)) == cells.map(cell => path(cell)).sorted()
  expect samples.sorted_by(sample => (sample.color.green, sample.color.red)) == original
}

test "any cells are sorted as their paths from the root are" (cells: List<Cell>) {
  for part_size in [1, 4, 1 << 16] { expect_sorts(cells, part_size) }
}

test "clusters of every size are sorted" {
  var rng = random.new(each(1, 2))
  cells = List.filled_by(600, _ => {
    width = 1 << rng.below(33)
    Cell { x: u32(rng.below(width)), y: u32(rng.below(width)), z: u32(rng.below(width)) }
  })

  expect_sorts(cells, each(20, 1 << 16))
}

test "the longest part keeps its last index, and one more sample divides it" {
  size = each(1 << 16, (1 << 16) + 1)
  black = Color { red: 0, green: 0, blue: 0 }
  rising = List.filled_by(size, x => Sample { cell: Cell { x: u32(x), y: 0, z: 0 }, color: black })
  var samples = rising.reversed()
  sort(edit samples)
  expect samples == rising
}
