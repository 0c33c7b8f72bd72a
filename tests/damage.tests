import crc
import octree {
  BadBox, BadFile, Bounds, ByteRange, Chunking, Color, Cube, Eye, Point, Position, everywhere,
  header_size,
}
import random
import ./forger { Forger }
import ./helpers/loading { done, fetch, sizes, wanted_chunks }
import ./helpers/scans { by_level, file_of, line }
import ./helpers/shorthand { counts }
import ./plain

const points = List.filled_by(40, index => Point {
  position: Position { x: F64(index % 11), y: F64(index * index % 13), z: F64(index % 2) },
  color: Color { red: u8(index * 6), green: u8(index % 3), blue: 9 },
})

const small_chunks = Chunking { levels: 2, cubes: 4 }

// Makes the checksums of the header and the first chunk right again, as a forger would.
fn reseal(edit file: [u8]) {
  first_end = header_size + Int(file.load_le64(73))
  file.store_le32(81, forger.checksum_of(file[header_size..first_end], version: file[4]))
  file.store_le32(85, crc.crc32c(0, file[..85]))
}

test "a change to any byte is noticed, in a new file or one of version 2" {
  var file = each(
    octree.encode(points, 1.0, small_chunks),
    plain.encode(points, 1.0, small_chunks, version: :v2),
  )
  cloud = octree.open(file)
  for at in header_size..file.size {
    file[at] ^= 1 << (at % 8)
    expect cloud.decode(file) fails :bad_checksum
    file[at] ^= 1 << (at % 8)
  }
}

test "a file that's cut short is refused, though its start still has a coarse view" {
  file = octree.encode(points, 1.0, small_chunks)
  cloud = octree.open(file)
  for size in 0..file.size { expect cloud.decode(file[..size]) fails :truncated }

  first = cloud.query(everywhere, 4).wanted()[0]
  expect cloud.view(file[..first.offset + first.size], everywhere, 4)
    == cloud.view(file, everywhere, 4)
}

test "a refinement that fails can be tried again" {
  file = octree.encode(points, 1.0, small_chunks)
  cloud = octree.open(file)
  var query = cloud.query(everywhere, 30)
  while not query.is_done() {
    chunks = wanted_chunks(file, query)
    before = copy query.cubes
    expect query.refine(chunks[1..]) fails :truncated
    expect query.refine(chunks.map(chunk => chunk.reversed())) fails :bad_checksum
    expect query.cubes == before
    query.refine(chunks)
  }

  expect query.cubes == cloud.view(file, everywhere, 30)
  expect query.wanted() == []
}

test "a forged file is refused, or else keeps the rules on counts and budgets" {
  original = octree.encode(points, 1.0, each(small_chunks, Chunking { levels: 32 }))
  for at in 5..header_size + Int(original.load_le64(73)) {
    if 73 <= at < header_size { continue }  // Resealing needs the size, and writes the rest.
    for bit in 0..8 {
      var file = copy original
      file[at] ^= 1 << bit
      reseal(edit file)
      cloud = octree.open(file) catch _ { continue }
      for budget in [9, 1000] {
        cubes = cloud.view(file, everywhere, budget) catch _ { continue }
        expect cubes.size <= budget and cubes.sum(cube => cube.count) == cloud.point_count()
      }
    }
  }
}

type Outcome = shown(List<Cube>) | refused(BadFile)

fn outcome(view: fn() -> List<Cube> fails BadFile) -> Outcome {
  :shown(view() catch reason { return :refused(reason) })
}

// Returns a range of a file. If some of it is missing, this either says so or returns no bytes.
fn try_fetch(file: [u8], range: ByteRange, is_strict: Bool) -> List<u8> fails BadFile {
  fetch(file, range) catch reason {
    if is_strict { fail reason }
    []
  }
}

test "a caller catches the same reason for damage, however it reads the file" (seed: u64) {
  var rng = random.new(seed), file = octree.encode(points, 1.0, small_chunks)
  cloud = octree.open(file)
  at = rng.below(file.size)
  if rng.chance(0.5) { file.truncate(at) } else { file[at] ^= 1 }

  (budget, is_strict) = (rng.below(points.size + 2), rng.chance(0.5))
  expected = outcome(() => cloud.view(file, everywhere, budget) catch BadBox(_) { panic("no box") })
  fetched = Outcome.shown(
    cloud.read_view(everywhere, budget, range => try_fetch(file, range, is_strict))
  ) catch failure {
    match failure {
      BadFile(reason) => Outcome.refused(reason)
      BadBox(_) => panic("no box")
    }
  }

  query = cloud.query(everywhere, budget)
  finished = Outcome.shown(query.finish(range => try_fetch(file, range, is_strict))) catch reason {
    Outcome.refused(reason)
  }

  expect fetched == expected and finished == expected
}

test "a forged chunk is read or refused as the plain version does" {
  original = octree.encode(points, 1.0, each(small_chunks, Chunking { levels: 32 }))
  corner = Bounds { low: points[0].position, high: Position { x: 4.0, y: 9.0, z: 0.0 } }
  for at in header_size..header_size + Int(original.load_le64(73)) {
    var file = copy original
    file[at] ^= 1 << (at % 8)
    reseal(edit file)
    cloud = octree.open(file)
    expect outcome(() => cloud.decode(file)) == outcome(() => plain.view(file, everywhere, 1000))
    for (box, budget) in [(everywhere, 20), (corner, 5), (corner, 1000)] {
      expect outcome(() => cloud.view(file, box, budget) catch BadBox(_) { panic("no box") })
        == outcome(() => plain.view(file, box, budget))
    }
  }
}

test "forgeries at any depth are read or refused as the plain version does" (seed: u64) {
  var rng = random.new(seed)
  chunking = Chunking { levels: rng.between(1, 3), cubes: rng.between(1, 12) }
  copies = [1, 1, 30, 1 << 24, 1 << 42][rng.below(5)]
  source = Forger.new(plain.encode(points, [1.0, 0.25][rng.below(2)], chunking, copies))
  for _ in 0..8 {
    high = points[rng.below(points.size)].position
    box = Bounds { low: Position { ..points[0].position, x: high.x * rng.float() }, high }
    expect forger.judge(source.forge(edit rng), box, rng.between(1, 45)) is :refused | :decoded
  }
}

test "a refinement that fails part way through a forged chunk leaves its query as it was" {
  var file = octree.encode(points, 1.0, Chunking { levels: 32 })
  file[file.size - 9..].fill(255)
  reseal(edit file)
  var query = octree.open(file).query(everywhere, 1000)
  before = copy query.cubes
  expect query.refine([copy file[header_size..]]) fails :malformed
  expect query.cubes == before and not query.is_done()
}

// The box has five of these points, and misses the others by one cell. Its levels have sizes 1, 4,
// 9, 36 and 5, so a budget of 5 to 8 looks past two of them.
const grazed = List.filled_by(41, n => Point {
  position: Position { x: F64(n % 6 * 2), y: F64(n % 36 / 6 * 2), z: F64(n / 36) },
  color: Color { red: u8(n * 6), green: u8(n % 3), blue: 9 },
})

const upper = Bounds { ..everywhere, low: Position { ..everywhere.low, z: 1.0 } }

test "damage is noticed in a chunk that's only read to look ahead" {
  var file = octree.encode(grazed, 1.0, Chunking { levels: 1, cubes: 4 })
  cloud = octree.open(file)
  coarse = cloud.view(file, upper, 6, search_limit: 6)
  expect cloud.view(file, upper, 6).map(cube => cube.height) == [0; 5]

  last = plain.stages(file, upper, 6, search_limit: 6).last()?.wanted.last() else panic("it reads")
  for at in last.offset + last.size..file.size {
    file[at] ^= 1
    expect cloud.view(file, upper, 6, search_limit: 6) == coarse

    // A budget of 4 looks through the same levels, and finds nothing that fits.
    for budget in [4, 6] {
      expect cloud.view(file, upper, budget) fails BadFile.bad_checksum
      expect cloud.view(file[..at], upper, budget) fails BadFile.truncated
    }

    file[at] ^= 1
  }
}

test "a refinement that fails while it looks ahead keeps the view, and can be tried again" {
  file = octree.encode(grazed, 1.0, Chunking { levels: 1, cubes: 4 })
  cloud = octree.open(file)
  var query = cloud.query(upper, 6), sizes = List<Int>()
  while not query.is_done() {
    chunks = wanted_chunks(file, query)
    before = copy query.cubes
    expect query.refine(chunks.map(chunk => chunk.map(byte => ~byte))) fails :bad_checksum
    expect query.cubes == before
    query.refine(chunks)
    sizes.push(query.cubes.size)
  }

  expect sizes == [4, 6, 6, 5] and query.cubes == cloud.view(file, upper, 6)
}

test "forgeries that are met while looking ahead are treated as the plain version does" (
  seed: u64,
) {
  var rng = random.new(seed)
  chunking = Chunking { levels: rng.between(1, 4), cubes: rng.between(1, 12) }
  source = Forger.new(plain.encode(grazed, 1.0, chunking, [1, 30, 1 << 42][rng.below(3)]))
  for _ in 0..8 {
    limit: Int? = if rng.chance(0.7) { none } else { rng.below(40) }
    expect forger.judge(source.forge(edit rng), upper, rng.between(1, 20), limit) is :refused
      | :decoded
  }
}

test "two links can't share a chunk" {
  twins = [0.0, 2.0].map(x => Point { ..points[0], position: Position { x, y: 0.0, z: 0.0 } })
  var file = octree.encode(twins, 1.0, Chunking { levels: 1, cubes: 1 })

  // The first chunk is two bytes and two links, and the chunks below it are equal.
  first_link = header_size + 2
  file.copy_items(first_link, first_link + 24, 24)
  reseal(edit file)
  expect octree.open(file).decode(file) fails :malformed

  // From here, the two links are followed in different steps.
  camera = octree.open(file).camera(Eye { position: Position { x: -1.0, y: 0.0, z: 0.0 } })
  expect camera.view(file, everywhere, 9) fails BadFile.malformed
}

test "a camera notices damage in just the chunks that it reads, and gives the same reasons" {
  var file = octree.encode(points, 1.0, Chunking { levels: each(1, 2), cubes: 4 })
  camera = octree.open(file).camera(Eye { position: points[0].position, cutoff: 0.4 })
  var ranges = List<ByteRange>()
  sound = camera.read_view(everywhere, 99, range => {
    ranges.push(range)
    fetch(file, range)
  })

  expect ranges.sum(range => range.size) < file.size - header_size
  for at in header_size..file.size {
    file[at] ^= 1 << (at % 8)
    if ranges.any(range => range.offset <= at < range.offset + range.size) {
      expect camera.view(file, everywhere, 99) fails BadFile.bad_checksum
      expect camera.view(file[..at], everywhere, 99) fails BadFile.truncated
      expect camera.read_view(
        everywhere,
        99,
        range => try_fetch(file[..at], range, false),
      ) fails BadFile.truncated
    } else {
      expect camera.view(file, everywhere, 99) == sound
    }

    file[at] ^= 1 << (at % 8)
  }
}

test "a camera's refinement that fails can be tried again, even while it looks ahead" {
  file = octree.encode(grazed, 1.0, Chunking { levels: 1, cubes: 4 })
  camera = octree.open(file).camera(Eye { position: Position { x: 0.0, y: 0.0, z: 30.0 } })
  expect camera.view(file, upper, 6) != camera.view(file, upper, 6, search_limit: 6)

  var query = camera.query(upper, 6)
  while not query.is_done() {
    chunks = wanted_chunks(file, query)
    before = copy query.cubes
    expect query.refine(chunks[1..]) fails :truncated
    expect query.refine(chunks.map(chunk => chunk.map(byte => ~byte))) fails :bad_checksum
    expect query.cubes == before
    query.refine(chunks)
  }

  expect query.cubes == camera.view(file, upper, 6) and query.cubes.size == 5
}

const line_start = Eye { position: Position { x: 0.0, y: 0.0, z: 0.0 } }

test "bytes after the last chunk are ignored" {
  sound = file_of(line(), by_level)
  file = sound + List.filled(100, u8(255))
  cloud = octree.open(file)
  expect cloud.decode(file).size == 16 and cloud.decode(file) == cloud.decode(sound)
  expect counts(cloud.view(file, everywhere, 4)) == [4, 4, 4, 4]
  expect counts(cloud.camera(line_start).view(file, everywhere, 5)) == [1, 1, 2, 4, 8]
}

test "an extra chunk or an extra byte is refused, until the query is done" {
  file = file_of(line(), by_level)
  cloud = octree.open(file)
  var (query, stages) = each(
    (cloud.query(everywhere, 16), [1, 2, 4, 8, 16]),
    (cloud.camera(line_start).query(everywhere, 16), [1, 2, 3, 4, 16]),
  )

  [chunk] = wanted_chunks(file, query) else panic("a new query wants one chunk")
  expect query.refine([chunk, chunk]) fails :truncated
  expect query.refine([chunk + [0]]) fails :bad_checksum
  expect sizes(file, query) == stages

  query = done(file, query)
  query.refine([chunk])
  query.refine([])
  expect query.is_done() and query.cubes == cloud.decode(file)
}
