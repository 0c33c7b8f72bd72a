// Scans that are nearly the same, and mustn't be taken for each other, and files of version 2,
// whose headers may not tell them apart.

import codec
import octree { BadFile, Chunking, DifferentFile, everywhere, header_size }
import random
import sha256
import ./helpers/drawn { chunkings, shot_of_a_scan }
import ./helpers/loading { alone, done, stages_in }
import ./helpers/scans { raster }
import ./helpers/shorthand { cell_point }
import ./plain

test "a raster with another point lifted is another file" {
  first = octree.encode(raster((20, 20)), 1.0)
  other = octree.encode(raster(each((76, 24), (68, 80), (12, 84))), 1.0)
  earlier = done(first, octree.open(first).query(everywhere, 20_000))
  expect octree.open(other).query_from(earlier, everywhere, 20_000) fails DifferentFile {}
  expect octree.open(first).decode(other) fails BadFile.bad_checksum
}

// By chance, one pair of these would share a header in about 100,000 runs, and two pairs never.
test "scans that differ by the same small change in different places have different headers" (
  seed: u64,
) {
  var rng = random.new(seed)
  chunking = Chunking { levels: rng.between(1, 3), cubes: [1, 4, 16][rng.below(3)] }
  (width, change) = ([1, 4, 16][rng.below(3)], rng.below(4))
  points = List.filled_by(256, n => cell_point(n % width, n / width, 0))
  files = List.filled_by(points.size, index => {
    var own = copy points
    match change {
      0 => own[index].position.z = 1.0
      1 => own[index].color.red = 1
      2 => own.push(points[index])
      else => _ = own.remove(index)
    }

    octree.encode(own, 1.0, chunking)
  })

  expect Set.of(files.map(file => copy file[..header_size])).size >= Set.of(files).size - 1
}

test "a raster's points give the same file in any order" {
  var points = raster((20, 20)), rng = random.new(1)
  rng.shuffle(edit points)
  expect octree.encode(points, 1.0) == octree.encode(raster((20, 20)), 1.0)
}

test "a raster of version 2 opens, and a query of it starts from another" {
  // This hash is of the file that version 2's encoder wrote, so it mustn't be made again.
  file = plain.encode(raster((20, 20)), 1.0, checksum: :plain)
  expect codec.hex(sha256.sha256(file))
    == "8cc113b7f05712ac00a6eaa09ee9a9635ddb7a7989137ec541480e73772566bc"

  (cubes, anew) = (octree.open(file).decode(file), octree.encode(raster((20, 20)), 1.0))
  expect cubes.size == 16_384 and cubes == octree.open(anew).decode(anew)

  earlier = done(file, octree.open(file).query(everywhere, 20_000))
  expect octree.open(file).query_from(earlier, everywhere, 20_000).cubes == cubes

  // Earlier releases refuse any version above 2.
  expect anew.size == file.size and (file[4], anew[4]) == (2, 3)
}

test "a file of version 2 has the same stages and fetches as a new one" (seed: u64) {
  var rng = random.new(seed)
  (points, shot) = shot_of_a_scan(edit rng)
  chunking = chunkings[rng.below(chunkings.size)]
  older = plain.encode(points, 1.0, chunking, checksum: :plain)
  anew = octree.encode(points, 1.0, chunking)
  expect stages_in(older, alone(older, shot)) == stages_in(anew, alone(anew, shot))
}
