// Files of earlier versions. Version 1's cells have their edges at whole multiples of the
// precision. Its bytes here are from the encoder that wrote that version, so they mustn't be made
// again. Version 2 only differs from a new file in its checksums, so the plain encoder writes it.

import codec
import octree { Bounds, Color, DifferentFile, Point, Position, everywhere }
import random
import sha256
import ./helpers/drawn { chunkings, shot_of_a_scan }
import ./helpers/loading { alone, done, sizes, stages_in }
import ./helpers/scans { file_of, line, raster }
import ./plain

fn bytes_of(lines: [Str]) -> List<u8> { codec.from_hex(lines.join("")) else panic("it's hex") }

fn diagonal(at: F64) -> Position { Position { x: at, y: at, z: at } }

test "an old file of two points in one cell still has one cube, where a new one has two" {
  // The points are (0.25, 0.25, 0.25) and (0.75, 0.75, 0.75), at a precision of 1.
  file = bytes_of([
    "5050434f0102000000000000f03f00000000000000000000000000000000000000000000000000000000000000",
    "000000000002000000000000000a141e000000000000000000000000000000000000000000000000afea4f97",
  ])

  cloud = octree.open(file)
  expect cloud.decode(file).map(cube => (cloud.bounds_of(cube), cube.count))
    == [(Bounds { low: diagonal(0.0), high: diagonal(1.0) }, 2)]

  color = cloud.decode(file)[0].color
  anew = octree.encode([0.25, 0.75].map(at => Point { position: diagonal(at), color }), 1.0)
  centered = octree.open(anew)
  expect centered.decode(anew).map(cube => centered.center_of(cube))
    == [diagonal(0.0), diagonal(1.0)]

  // The old package refuses any version but 1.
  expect anew[4] == 3
}

test "an old file keeps its cells, counts and colors exactly" {
  // Point n of 12 is at (0.1 (n - 3), 5,412,345 + 0.07 (n % 4), -1.7), and the first two repeat.
  file = bytes_of([
    "5050434f01029a9999999999b93ffdffffffffffffff0b000000badb39030000000002000000efffffffffffff",
    "ff000000000e000000000000006001ff01000000590000000000000029000000000000007bb539cca0cc80ff03",
    "b80400c00b00900301570400d000400103000000820000000000000031000000000000006e80f3390b0b0b9701",
    "004401801200183b01800a001e00b21300a800e001200304020304020304023503a0005433000a40cd002800",
  ])

  cloud = octree.open(file)
  cubes = cloud.decode(file).sorted_by(cube => cube.corner.x)
  expect cubes.size == 12
  for n, cube in cubes {
    (x, y) = (F64(n - 3), F64(54_123_450 + [0, 0, 1, 2][n % 4]))
    expect cloud.bounds_of(cube) == Bounds {
      low: Position { x: x * 0.1, y: y * 0.1, z: -17.0 * 0.1 },
      high: Position { x: (x + 1.0) * 0.1, y: (y + 1.0) * 0.1, z: -16.0 * 0.1 },
    }

    expect cube.count == if n < 2 { 2 } else { 1 }
    expect cube.color == Color { red: u8(20 * n), green: u8(n % 2), blue: 255 }
  }

  // A box goes by the old cells too.
  var box = everywhere
  (box.low.x, box.high.x) = (0.06, 0.09)
  expect cloud.view(file, box, 9) == [cubes[3]]
}

test "an old file gets looking ahead too" {
  // The points are (i + 0.75, j + 0.75, 0.75) for i and j from 0 to 3, and (0.75, 0.75, 1.75).
  file = bytes_of([
    "5050434f0102000000000000f03f00000000000000000300000000000000000000000300000000000000000000",
    "00010000001100000000000000010203010000005900000000000000090000000000000086c3442ff1f1ebca0f",
    "40331f0f0f0f0000",
  ])

  cloud = octree.open(file)
  var box = everywhere
  box.low.z = 1.25
  expect cloud.view(file, box, 1, search_limit: 1).map(cube => cube.count) == [17]
  expect cloud.view(file, box, 1).map(cube => (cloud.center_of(cube), cube.count))
    == [(Position { x: 0.5, y: 0.5, z: 1.5 }, 1)]
}

// The points are the line's, which are (n, 0, 0) for n from 0 to 15.
fn old_line() -> List<u8> {
  bytes_of([
    "5050434f0102000000000000f03f00000000000000000f00000000000000000000000000000000000000000000",
    "000000000010000000000000004b00000100000059000000000000002d00000000000000632362103538b8a503",
    "f70400a000c00103037602000a00b313005000180400000086000000000000003a00000000000000e551be8d03",
    "0303033501a0005413000a403501a0005413000a40030303030303030394000a4009a00094000a4009a0009400",
    "0a4009a00094000a4009a000",
  ])
}

test "an eye and a plane go by an old file's cells" {
  file = old_line()
  cloud = octree.open(file)
  middle = Position { x: 8.0, y: 0.0, z: 0.0 }
  cubes = cloud.camera(octree.Eye { position: middle }).view(file, everywhere, 7)
  expect cubes.map(cube => cube.count) == [4, 2, 1, 1, 2, 2, 4]

  half = cloud.camera(planes: [octree.Plane { position: middle, direction: middle }])
  expect half.view(file, everywhere, 16) == cloud.decode(file)[7..]
}

test "a query of an old file starts from another, but one of its points encoded anew doesn't" {
  file = old_line()
  cloud = octree.open(file)
  eye = octree.Eye { position: Position { x: 8.0, y: 0.0, z: 0.0 } }
  earlier = done(file, cloud.camera(eye).query(everywhere, 7))
  expect sizes(file, cloud.query_from(earlier, everywhere, 16)) == [7, 7, 16]
  expect sizes(file, cloud.query(everywhere, 16)) == [1, 4, 16]
  expect octree.open(file_of(line())).query_from(earlier, everywhere, 16) fails DifferentFile {}
}

test "a raster of version 2 opens, and a query of it starts from another" {
  // This hash is of the file that version 2's encoder wrote, so it mustn't be made again.
  file = plain.encode(raster((20, 20)), 1.0, version: :v2)
  expect codec.hex(sha256.sha256(file))
    == "8cc113b7f05712ac00a6eaa09ee9a9635ddb7a7989137ec541480e73772566bc"

  (cubes, anew) = (octree.open(file).decode(file), octree.encode(raster((20, 20)), 1.0))
  expect cubes.size == 16_384 and cubes == octree.open(anew).decode(anew)

  earlier = done(file, octree.open(file).query(everywhere, 20_000))
  expect octree.open(file).query_from(earlier, everywhere, 20_000).cubes == cubes

  // Earlier releases refuse any version above 2.
  expect anew.size == file.size and (file[4], anew[4]) == (2, 3)
}

test "a file of version 2 has the same stages and fetches as a new one" (seed: u64) {
  var rng = random.new(seed)
  (points, shot) = shot_of_a_scan(edit rng)
  chunking = chunkings[rng.below(chunkings.size)]
  older = plain.encode(points, 1.0, chunking, version: :v2)
  anew = octree.encode(points, 1.0, chunking)
  expect stages_in(older, alone(older, shot)) == stages_in(anew, alone(anew, shot))
}
