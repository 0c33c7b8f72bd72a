import xxh

const sample = Header {
  version: :v3,
  grid: Grid {
    precision: 0.5,
    is_centered: true,
    x: Axis { first: -2, span: 5 },
    y: Axis { first: 3, span: 0 },
    z: Axis { first: 0, span: 1 },
  },
  chunk_levels: 2,
  root: Cube {
    corner: Cell { x: 0, y: 0, z: 0 },
    height: 3,
    color: Color { red: 1, green: 2, blue: 3 },
    count: 7,
  },
  first_chunk: Link.to("123456789", 1, header_size),
}

// The sample with eight bytes replaced, and a checksum to match.
fn forged(at: Int, word: u64) -> List<u8> {
  var bytes = sample.bytes()
  bytes.store_le64(at, word)
  bytes.store_le32(checksum_at, crc.crc32c(0, bytes[..checksum_at]))
  bytes
}

test "a header is laid out as its comment says, and reads back" {
  bytes = sample.bytes()
  expect bytes.size == header_size
  expect bytes[..14] == ['P', 'P', 'C', 'O', 3, 2, 0, 0, 0, 0, 0, 0, 0xe0, 0x3f]
  expect bytes[14..26] == [254, 255, 255, 255, 255, 255, 255, 255, 5, 0, 0, 0]
  expect bytes[50..61] == [7, 0, 0, 0, 0, 0, 0, 0, 1, 2, 3]
  expect [bytes.le32(61), bytes.le32(81)] == [1, xxh.xxh32([0x83, 0x92, 0x06, 0xe3])]
  expect [bytes.le64(65), bytes.le64(73)] == [89, 9]
  expect Header.parse(bytes) == sample

  empty = Header { ..sample, root: none, first_chunk: none }
  expect Header.parse(empty.bytes()) == empty
}

test "the version says what the cells and the links are like, and the checksum covers it" {
  (version, number, is_centered) = each((Version.v1, 1, false), (Version.v2, 2, true))
  older = Header { ..sample, version, grid: Grid { ..sample.grid, is_centered } }
  var bytes = older.bytes()
  expect bytes[4] == number and Header.parse(bytes) == older
  expect not version.scrambles_checksums
  bytes[4] += 1
  expect Header.parse(bytes) fails :bad_checksum
}

test "a header that's cut short or changed is refused" {
  bytes = sample.bytes()
  for size in 0..header_size { expect Header.parse(bytes[..size]) fails :truncated }
  expect Header.parse("LASF") fails :not_an_octree
  expect Header.parse(['P', 'P', 'C', 'O', 0]) fails :unknown_version(0)
  expect Header.parse(['P', 'P', 'C', 'O', 4]) fails :unknown_version(4)
  for at in 5..header_size {
    var changed = copy bytes
    changed[at] ^= 1
    expect Header.parse(changed) fails :bad_checksum
  }
}

test "an impossible header is refused, though its checksum is right" {
  expect Header.parse(forged(5, 0)) fails :malformed
  expect Header.parse(forged(6, F64.nan().bits())) fails :malformed
  expect Header.parse(forged(26, 1 << 51)) fails :malformed
  expect Header.parse(forged(50, 1 << 49)) fails :malformed
  expect Header.parse(forged(61, 2)) fails :malformed
  expect Header.parse(forged(65, 1 << 63)) fails :malformed
  expect Header.parse(forged(73, 1 << 63)) fails :malformed
}

test "a link accepts only its own chunk" {
  version = each(Version.all)
  first = Link.to("abc", 1, 0, version)
  expect first.verify("abc", version) succeeds
  expect first.verify("ab", version) fails :truncated
  expect first.verify("abd", version) fails :bad_checksum
  expect first.verify("abcd", version) fails :bad_checksum
}
