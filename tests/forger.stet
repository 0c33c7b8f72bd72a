// Changes any part of a file, and makes all of its checksums right again. Then it sees what the
// package's public calls make of that.

import crc
import octree { Bounds, Cloud, Cube, Eye, Plane, Position, Query, everywhere, header_size }
import random { Rng }
import xxh
import ../src/link { link_size }
import ./plain

// Where the header has these fields.
const levels_at = 5
const spans_at = [22, 34, 46]
const count_at = 50
const first_link_at = 61

// A sound file, and where the links to each band's chunks are.
pub type Forger { original: List<u8>, bands: List<List<Int>> }

// The file has to have at least one chunk.
pub fn Forger.new(file: [u8]) -> Forger {
  var at = first_link_at
  bands = plain.stages(file, everywhere, 8 * file.size)[1..]
    .map(stage => stage.wanted.map(range => {
      fields = concat([u64(range.offset).le_bytes(), u64(range.size).le_bytes()])
      at += file[at + 4..].find_bytes(fields) else panic("links are in the order of their chunks")
      at
    }))

  Forger { original: file, bands }
}

// Makes up to three changes. Each band is as likely to be changed as any other.
pub fn Forger.forge(self, edit rng: Rng) -> List<u8> {
  var file = copy @original
  for _ in 0..[1, 1, 2, 3][rng.below(4)] {
    band = @bands[rng.below(@bands.size)]
    index = rng.below(band.size)
    (start, end) = range_at(@original, band[index]) else panic("the original is sound")
    match rng.below(8) {
      0 => change_header(edit file, edit rng)
      1 | 2 => change_links(edit file, band[index], band[(index + 1) % band.size], edit rng)
      else => change_chunk(edit file[start..end], edit rng)
    }
  }

  for at in reverse @bands.flatten() {
    (start, end) = range_at(file, at) else continue
    file.store_le32(at + 20, checksum_of(file[start..end], version: file[4]))
  }

  file.store_le32(header_size - 4, crc.crc32c(0, file[..header_size - 4]))
  file
}

pub fn checksum_of(chunk: [u8], version: u8) -> u32 {
  sum = crc.crc32c(0, chunk)
  if version < 3 { sum } else { xxh.xxh32(sum.le_bytes()) }
}

// Returns the bytes that a link leads to, if they're in the file.
fn range_at(file: [u8], link_at: Int) -> (Int, Int)? {
  (offset, size) =
    (try Size.of(file.load_le64(link_at + 4)), try Size.of(file.load_le64(link_at + 12)))
  if offset + size <= file.size { (offset, offset + size) } else { none }
}

fn change_header(edit file: [u8], edit rng: Rng) {
  match rng.below(4) {
    0 => file[levels_at] = u8(rng.between(1, 5))
    1 => file.store_le32(spans_at[rng.below(3)], u32((1 << rng.below(33)) - 1))
    2 => file.store_le64(count_at, file.load_le64(count_at) +% u64.wrap(rng.between(-9, 9)))
    else =>
      file.store_le64(count_at, u64((1 << [0, 24, 29, 32, 48][rng.below(5)]) + rng.between(-1, 1)))
  }
}

fn change_links(edit file: [u8], at: Int, other: Int, edit rng: Rng) {
  step = [-link_size, -1, 1, link_size, 1 << 56][rng.below(5)]
  match rng.below(6) {
    0 => file.store_le64(at + 4, file.load_le64(at + 4) +% u64.wrap(step))
    1 => file.store_le64(at + 12, file.load_le64(at + 12) +% u64.wrap(step))
    2 => file.copy_items(other, at, link_size)

    // The chunk ends early, anywhere in one of its levels.
    3 | 4 => file.store_le64(at + 12, u64(rng.below(Int(file.load_le32(at + 12)) + 1)))

    // One chunk gives a subtree to another, so that they still have the right number in all.
    else => {
      file.store_le32(at, file.load_le32(at) -% 1)
      file.store_le32(other, file.load_le32(other) +% 1)
    }
  }
}

fn change_chunk(edit chunk: [u8], edit rng: Rng) {
  // A small chunk is mostly links, so this favors its start.
  at = rng.below(if rng.chance(0.5) { chunk.size } else { chunk.size.ceil_div(16) })
  edit rest = chunk[at..min(at + (1 << rng.below(12)), chunk.size)]
  match rng.below(6) {
    0 | 1 => rest[0] ^= u8(1 << rng.below(8))
    2 | 3 => rest[0] = rest[0].rotate_left(rng.between(1, 7))  // A set keeps its size.
    4 => rest.fill([u8(0), 1, 255][rng.below(3)])
    else => rest.copy_from(rng.bytes(rest.size))
  }
}

pub type Verdict = refused | decoded | broken(Text)

// Reads a file in every way, and returns whether it could be decoded, or else a rule that broke.
pub fn judge(file: [u8], box: Bounds, budget: Size, limit: Int? = none) -> Verdict {
  cloud = octree.open(file) catch _ { return :refused }
  for own_box in [box, everywhere] {
    view = unless_refused(() => cloud.view(file, own_box, budget, limit))
    if view != unless_refused(() => plain.view(file, own_box, budget, limit)) {
      return :broken("a view is the plain version's")
    }

    if view is some(cubes) and cubes.size > budget { return :broken("a view fits its budget") }
    query = cloud.query(own_box, budget, limit) catch _ { return :broken("the box is accepted") }
    if broken_in_stages(query, file, budget, view) is some(rule) { return :broken(rule) }
  }

  decoded = unless_refused(() => cloud.decode(file))
  if decoded != unless_refused(() => plain.view(file, everywhere, 8 * file.size)) {
    return :broken("the decoded cubes are the plain version's")
  }

  if broken_by_camera(cloud, file, box, budget, limit, decoded) is some(rule) {
    return :broken(rule)
  }

  cubes = decoded else return :refused
  if cubes.sum(cube => cube.count) == cloud.point_count() {
    :decoded
  } else {
    :broken("the counts add up")
  }
}

// Looks from the scan's lowest corner, with and without a plane through it.
fn broken_by_camera(
  cloud: Cloud,
  file: [u8],
  box: Bounds,
  budget: Size,
  limit: Int?,
  decoded: List<Cube>?,
) -> Text? {
  position = try cloud.bounds()?.low
  half = Plane { position, direction: Position { x: 1.0, y: -1.0, z: 0.5 } }

  // A forged header can put that corner too far out.
  whole = cloud.camera(Eye { position }) catch _ { return none }
  cut = cloud.camera(Eye { position }, [half]) catch _ { return "the plane is accepted" }
  if unless_refused(() => whole.view(file, everywhere, 8 * file.size)) != decoded {
    return "with budget to spare, an eye sees the decoded cubes, or refuses them too"
  }

  // Each is also started from the other, as far as that can be read.
  for (camera, own_box, other, other_box) in [
    (whole, everywhere, cut, box),
    (cut, box, whole, everywhere),
  ] {
    view = unless_refused(() => camera.view(file, own_box, budget, limit))
    if view is none and decoded is not none { return "a file that decodes has a camera's view" }
    if own_box == everywhere and view is some(cubes) {
      if cubes.sum(cube => cube.count) != cloud.point_count() { return "an eye sees every point" }
    }

    query = camera.query(own_box, budget, limit) catch _ { return "the box is accepted" }
    if broken_in_stages(query, file, budget, view) is some(rule) { return rule }

    var earlier = other.query(other_box, budget, limit) catch _ { return "the box is accepted" }
    while not earlier.is_done() {
      earlier.refine(bytes_of(file, earlier.wanted())) catch _ { break }
    }

    later = camera.query_from(earlier, own_box, budget, limit) catch _ {
      return "it's the same file"
    }

    if broken_in_stages(later, file, budget, view) is some(rule) { return rule }
  }

  none
}

fn broken_in_stages(take query: Query, file: [u8], budget: Size, view: List<Cube>?) -> Text? {
  var fetched = List<octree.ByteRange>()
  while not query.is_done() {
    (cubes, wanted) = (copy query.cubes, query.wanted())
    fetched.extend(wanted)
    fetched.sort_by(range => (range.offset, range.size))
    for index in 1..fetched.size {
      last = fetched[index - 1]
      if fetched[index].offset < last.offset + last.size { return "no byte is fetched twice" }
    }

    query.refine(bytes_of(file, wanted)) catch _ {
      if query.cubes != cubes or query.wanted() != wanted { return "a failure changes nothing" }
      return if view is none { none } else { "a query fails only if its view does" }
    }

    if query.cubes.size > budget { return "each stage fits the budget" }
  }

  if view == query.cubes { none } else { "a query ends with its view" }
}

// A range that's not all in the file gets no bytes.
fn bytes_of(file: [u8], ranges: [octree.ByteRange]) -> List<List<u8>> {
  ranges.map(range => copy (file.slice(range.offset, range.offset + range.size) else []))
}

fn unless_refused<E>(get: fn() -> List<Cube> fails E) -> List<Cube>? {
  get() catch _ { return none }
}
