import random
import ../tests/helpers/shorthand { at, cell_point }
import ../tests/plain
import ./encoder { Chunking }
import ./fixtures { all_cells }
import ./geometry { Bounds }
import ./header { header_size }
import ./link { Link, link_size }

fn decoded(file: [u8], part_size: Size) -> List<Cube> {
  decode(Header.parse(file), all_cells, file, part_size)
}

test "the cubes are the plain version's, however the tree is divided" (seed: u64) {
  var rng = random.new(seed)
  points = List.filled_by(rng.below(150), _ => {
    (x, y) = (rng.below(1 << rng.below(9)), rng.below(20))
    cell_point(x, y, red: x, green: y)
  })

  chunking = Chunking { levels: rng.between(1, 3), cubes: rng.between(1, 12) }
  file = encoder.encode(points, 1.0, chunking)
  box = Bounds { low: at(0.0), high: at(999.0, 999.0) }
  for part_size in [1, 3, 20] {
    expect decoded(file, part_size) == plain.view(file, box, 999)
  }
}

// Returns a file of two subtrees with two chunks each, which are stored in the given order. The
// upper ones are 0 and 1, the lower ones are 2 and 3, and a chunk that's left out shares its twin's
// bytes.
fn stored_in(order: [Int]) -> List<u8> {
  twins = [cell_point(0), cell_point(4)]
  var header = Header.parse(encoder.encode(twins, 1.0, Chunking { levels: 1, cubes: 1 }))
  var offsets = [0; 4], end = header_size + 2 + 2 * link_size
  for chunk in order {
    offsets[chunk] = end
    end += if chunk < 2 { 1 + link_size } else { 1 }
  }

  if not order.has(3) { offsets[3] = offsets[2] }
  var chunks: List<List<u8>> = [[1], [1], [1], [1]], top: List<u8> = [0b11, 0]
  for upper in 0..2 {
    Link.to([1], 1, offsets[upper + 2]).write(edit chunks[upper])
    Link.to(chunks[upper], 1, offsets[upper]).write(edit top)
  }

  header.first_chunk = Link.to(top, 1, header_size)
  header.bytes() + top + order.flat_map(chunk => chunks[chunk])
}

test "links that go back are refused, even from one part to another" {
  part_size = each(1, 9)
  expect decoded(stored_in([0, 1, 2, 3]), part_size).map(own => own.corner.x) == [0, 4]
  expect decoded(stored_in([0, 1, 2]), part_size) fails :malformed
  expect decoded(stored_in([0, 1, 3, 2]), part_size) fails :malformed
  expect decoded(stored_in([0, 2, 1, 3]), part_size) fails :malformed
}
