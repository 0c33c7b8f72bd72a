import random
import ../tests/plain
import ./geometry { Color, Position }

fn red_at(x: F64, y: F64, red: u8) -> Point {
  Point { position: Position { x, y, z: 0.0 }, color: Color { red, green: 0, blue: 0 } }
}

test "a file of three chunks, worked by hand" {
  points = [red_at(3.0, 3.0, 10), red_at(0.0, 0.0, 10), red_at(1.0, 0.0, 11)]
  file = encode(points, 1.0, Chunking { levels: 1, cubes: 1 })

  // The root's red is 10, and its children's are 11 and 10. The first has the one spare point.
  top: List<u8> = [0b1001, 0b00_10_0010, 0, 0b1]
  low_corner: List<u8> = [0b0011, 0b0001_0001, 0]
  high_corner: List<u8> = [0b1000]
  var first = copy top
  Link.to(low_corner, 1, header_size + 4 + 2 * link_size).write(edit first)
  Link.to(high_corner, 1, header_size + 4 + 2 * link_size + 3).write(edit first)
  expect file[header_size..] == first + low_corner + high_corner

  parsed = Header.parse(file)
  expect parsed.root?.count == 3 and parsed.root?.color.red == 10
  expect parsed.first_chunk == Link.to(first, 1, header_size)
}

test "a scan with one cell or none is only a header" {
  expect encode([], 1.0, Chunking {}).size == header_size
  file = encode([red_at(-0.4, -0.4, 0), red_at(0.4, 0.4, 255)], 1.0, Chunking {})
  expect file.size == header_size
  expect Header.parse(file).root?.color.red == 128
}

test "a run takes whole subtrees until it's large enough, and takes in a small remainder" {
  // These are four cubes of height 1, with 3, 2, 4 and 1 occupied cells.
  joins: List<u8> = [0, 1, 1, 2, 0, 1, 2, 1, 1, 1, 3]
  expect runs(joins, 1, Chunking { levels: 1, cubes: 2 }) == [(0, 3), (3, 6), (6, 10), (10, 11)]
  expect runs(joins, 1, Chunking { levels: 1, cubes: 4 }) == [(0, 6), (6, 11)]
  expect runs(joins, 1, Chunking { levels: 1, cubes: 99 }) == [(0, 11)]
}

test "long runs are cut as the plain version cuts them" (seed: u64) {
  var rng = random.new(seed)
  points =
    List.filled_by(300, _ => red_at(40.0 * rng.float(), 9.0 * rng.float(), u8(rng.below(256))))
  chunking = Chunking { levels: rng.between(1, 3), cubes: rng.between(1, 200) }
  expect encode(points, 1.0, chunking) == plain.encode(points, 1.0, chunking)
}

test "averages are exact on both sides of the count that one word can total" {
  count = each(4095, 4096, 4097, 9000)
  white = Color { red: 255, green: 255, blue: 255 }
  var points = List.filled_by(count, index => Point {
    ..red_at(1.5, 0.5, 0),
    color: Color { ..white, green: u8(255 - index % 2) },
  })

  points.extend([red_at(0.5, 0.5, 7), red_at(3.5, 0.5, 9)])
  expect encode(points, 1.0, Chunking {}) == plain.encode(points, 1.0)
}
