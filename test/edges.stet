// The tuned code changes path with size. This goes to both sides of each such edge through the
// public calls, with crowded cells and extreme colors, and compares with the independent model.

import octree { Bounds, Chunking, Color, Point, Position, everywhere }
import random
import ../tests/helpers/loading { done }
import ../tests/model

data Differs { scan: Text, part: Text }

fn main() {
  try_color_totals()
  try_count_widths()
  try_vector_widths()
  try_depths()
  try_sort_sizes()
  try_cores()
}

// Up to 4,096 points are totaled in one word (`tally.span`), and 8,225 white ones would overflow a
// channel of it (`tally.sum_bits`). A crowd can also begin on either side of a saved total.
fn try_color_totals() {
  for palette in Palette.all {
    for size in [4095, 4096, 4097, 8191, 8192, 8193, 8224, 8225, 16_385] {
      for before in [1, 4095, 4096] {
        cells = crowd(before, 0) + crowd(size, 1) + crowd(size / 2, 4) + crowd(size - size / 2, 5)
        compare("{before} and then {size} {palette.name} points", paint(cells, palette))
      }
    }
  }

  // A cube of each count up to the span has its own multiplier.
  for palette in [Palette.white, :halfway] {
    for count in 1..4200 by 2 {
      points = paint(crowd(count, 0) + crowd(count + 1, 1), palette)
      compare_decoded("{count} {palette.name} points and one more", points, Chunking {})
    }
  }
}

// A family's counts are written in one go if they have at most four bits each.
fn try_count_widths() {
  for children in 2..=8 {
    for spare in [0, 1, 15, 16, 31, 32, 255, 256] {
      for fullest in 0..children {
        cells =
          List.filled_by(children + spare, n => nth_cell(if n < children { n } else { fullest }))
        compare("{spare} more in child {fullest} of {children}", paint(cells, :clashing))
      }
    }
  }
}

// Points and cubes are taken 8, 16 or 64 at a time, and a note counts parents up to 256.
fn try_vector_widths() {
  for edge in [8, 16, 32, 64, 128, 256, 512] {
    for size in edge - 1..=edge + 1 {
      compare("{size} neighbors", paint(List.filled_by(size, n => nth_cell(n)), :clashing))

      // A run of only children has a family at each end.
      cells = List.filled_by(size + 2, n => nth_cell(8 * n)) + [nth_cell(7), nth_cell(8 * size + 9)]
      compare("{size} only children", paint(cells, :clashing))
    }
  }
}

// The sort's buckets grow from a depth of 5 to 17, and a tag's path runs out every 11 levels.
fn try_depths() {
  for depth in 1..=32 {
    var rng = random.new(depth), cells: List<[Int; 3]> = [[0; 3], [(1 << depth) - 1; 3]]
    while cells.size < 1500 {
      ([x, y, z], reach) = (cells[rng.below(cells.size)], 1 << rng.between(0, depth))
      cells.push([x ^ rng.below(reach), y ^ rng.below(reach), z ^ rng.below(reach)])
    }

    compare("a depth of {depth}", paint(cells, :noisy), Chunking {
      levels: 1 + depth % 4,
      cubes: 90,
    })
  }
}

// A bucket of over 1,024 keys is divided, into parts of about 128, and a part of over 4,096 is
// divided again. Points are read in blocks of 65,536.
fn try_sort_sizes() {
  for edge in [128, 1024, 4096, 65_536] {
    for size in edge - 2..=edge + 1 {
      // A far point makes the buckets 8,192 cells wide, so all of the others share one.
      for width in [1, 2, 30, 8192] {
        var rng = random.new(size), cells: List<[Int; 3]> = [[0; 3], [100_000; 3]]
        while cells.size <= size {
          cells.push([rng.below(width), rng.below(width), rng.below(width)])
        }

        compare_decoded("{size} points, {width} cells wide", paint(cells, :noisy), Chunking {})
      }
    }
  }
}

fn try_cores() {
  // A view's list gets a core of its own if it's to grow by 20,000 (`descent.worth_a_core`). It has
  // one cube at first, and a query that's refined in stages has 16,384 before the last band.
  sheet = paint(List.filled_by(1 << 17, n => [n % 256, n / 256 % 256, 0]), :noisy)
  file = octree.encode(sheet, 1.0, Chunking { levels: 1 })
  for budget in [20_000, 20_001, 36_383, 36_384, 65_535, 65_536] {
    compare_view("a sheet", sheet, file, everywhere, budget)
  }

  // From 64 chunks on, a band is freed on all cores.
  for chunks in [63, 64] {
    row = paint(List.filled_by(4 * chunks, x => [x, 0, 0]), :clashing)
    compare("{chunks} chunks", row, Chunking { levels: 2, cubes: 4 })
  }

  // From 400,000 roots on, a band is decoded in parts.
  for roots in [399_999, 400_000] {
    cells = List.filled_by(roots, n => nth_cell(8 * n + n % 8)) + crowd(5000, 0)
    compare_decoded("{roots} roots", paint(cells, :clashing), Chunking { levels: 1 })
  }
}

fn crowd(size: Int, x: Int) -> List<[Int; 3]> { List.filled(size, [x, 0, 0]) }

// Returns a cell by its place in tree order.
fn nth_cell(place: Int) -> [Int; 3] {
  var cell = [0; 3]
  for bit in 0..place.bit_width() { cell[bit % 3] |= ((place >> bit) & 1) << (bit / 3) }
  cell
}

type Palette =
  | white
  | black
  | halfway   // An average is a half, or as near to one as an odd count allows.
  | clashing  // Neighboring cells differ by as much as they can.
  | noisy

// Gives each cell a point, and shuffles them.
fn paint(cells: [[Int; 3]], palette: Palette) -> List<Point> {
  var rng = random.new(cells.size)
  var points = List.filled_by(cells.size, index => {
    [x, y, z] = cells[index]
    [red, green, blue] = match palette {
      :white => [255; 3]
      :black => [0; 3]
      :halfway => [255 - index % 2, 254 + index % 2, 255 * (index % 2)]
      :clashing => [255 * (x % 2), 255 * (y % 2), 255 * ((x + z + 1) % 2)]
      :noisy => [rng.below(256), 255 * rng.below(2), rng.below(256)]
    }

    Point {
      position: Position { x: F64(x), y: F64(y), z: F64(z) },
      color: Color { red: u8(red), green: u8(green), blue: u8(blue) },
    }
  })

  rng.shuffle(edit points)
  points
}

// Compares the decoded cubes, and coarse and fine views of the whole scan and of one side of it.
fn compare(scan: Str, points: [Point], chunking: Chunking = Chunking {}) {
  compare_decoded(scan, points, chunking)
  file = octree.encode(points, 1.0, chunking)
  cubes = octree.open(file).decode(file).size
  for budget in [1, 2, cubes / 3 + 3] { compare_view(scan, points, file, everywhere, budget) }

  var side = everywhere
  side.low.x = points[0].position.x
  compare_view(scan, points, file, side, cubes / 2 + 1)
}

fn compare_decoded(scan: Str, points: [Point], chunking: Chunking) {
  file = octree.encode(points, 1.0, chunking)
  if octree.open(file).decode(file) != model.view(points, everywhere, points.size) {
    fail Differs { scan, part: "the decoded cubes" }
  }
}

fn compare_view(scan: Str, points: [Point], file: [u8], box: Bounds, budget: Size) {
  cloud = octree.open(file)
  query = done(file, cloud.query(box, budget))
  expected = model.view(points, box, budget)
  if cloud.view(file, box, budget) != expected or query.cubes != expected {
    fail Differs { scan, part: "a view of {budget}" }
  }
}
