// Scans that are nearly the same, and mustn't be taken for each other.

import octree { BadFile, Chunking, DifferentFile, everywhere, header_size }
import random
import ./helpers/loading { done }
import ./helpers/scans { raster }
import ./helpers/shorthand { cell_point }

test "a raster with another point lifted is another file" {
  first = octree.encode(raster((20, 20)), 1.0)
  other = octree.encode(raster(each((76, 24), (68, 80), (12, 84))), 1.0)
  earlier = done(first, octree.open(first).query(everywhere, 20_000))
  expect octree.open(other).query_from(earlier, everywhere, 20_000) fails DifferentFile {}
  expect octree.open(first).decode(other) fails BadFile.bad_checksum
}

// By chance, one pair of these would share a header in about 100,000 runs, and two pairs never.
test "scans that differ by the same small change in different places have different headers" (
  seed: u64,
) {
  var rng = random.new(seed)
  chunking = Chunking { levels: rng.between(1, 3), cubes: [1, 4, 16][rng.below(3)] }
  (width, change) = ([1, 4, 16][rng.below(3)], rng.below(4))
  points = List.filled_by(256, n => cell_point(n % width, n / width, 0))
  files = List.filled_by(points.size, index => {
    var own = copy points
    match change {
      0 => own[index].position.z = 1.0
      1 => own[index].color.red = 1
      2 => own.push(points[index])
      else => _ = own.remove(index)
    }

    octree.encode(own, 1.0, chunking)
  })

  expect Set.of(files.map(file => copy file[..header_size])).size >= Set.of(files).size - 1
}

test "a raster's points give the same file in any order" {
  var points = raster((20, 20)), rng = random.new(1)
  rng.shuffle(edit points)
  expect octree.encode(points, 1.0) == octree.encode(raster((20, 20)), 1.0)
}
