// A link says where a chunk is. The header has the first chunk's, and each chunk has its
// children's.
//
//   4 bytes   how many subtrees the chunk has
//   8 bytes   its offset in the file
//   8 bytes   its size
//   4 bytes   its checksum, which is its CRC-32C, scrambled by XXH32 if the version says so
//
// A chunk's checksum is stored in its parent, so a sound chunk from the wrong place or the wrong
// file is refused too, and the header depends on all of the file.

import crc
import xxh
import ./damage { BadFile }
import ./version { Version, latest_version }

pub const link_size = 24

// Some bytes of a file.
pub data ByteRange { offset: Size, size: Size }

// Returns those parts of a file that's in memory.
pub fn bytes_at(file: [u8], ranges: [ByteRange]) -> List<[u8]> fails BadFile {
  ranges.map(
    range => file.slice(range.offset, range.offset + range.size) else fail BadFile.truncated
  )
}

// The stretch of a file that some chunks are in.
pub type Extent { start: Int, end: Int }

pub const no_extent = Extent { start: Int.max_value(), end: 0 }

pub fn Extent.of(range: ByteRange) -> Extent {
  Extent { start: range.offset, end: range.offset + range.size }
}

// Joins extents that an encoder would store in this order, and fails if one begins before the last
// has ended. Links that went back could share a chunk, and so make a few bytes into billions of
// cubes.
pub fn joined_in_order(extents: [Extent]) -> Extent fails BadFile {
  var all = no_extent
  for Extent { start, end } in extents {
    if start < all.end { fail :malformed }
    all = Extent { start: min(all.start, start), end: max(all.end, end) }
  }

  all
}

// A chunk's CRC covers its children's checksums. CRCs are linear, so if those are plain CRCs too,
// the same change in two places often comes out the same at the top. Scrambling each one stops
// that. No two CRCs scramble to the same number, so it notices all the damage that a CRC does.
fn checksum_of(chunk: [u8], version: Version) -> u32 {
  sum = crc.crc32c(0, chunk)
  if version.scrambles_checksums { xxh.xxh32(sum.le_bytes()) } else { sum }
}

pub data Link { subtrees: u32, range: ByteRange, checksum: u32 }

// Returns a link to a chunk that's stored at the given offset.
pub fn Link.to(
  chunk: [u8],
  subtrees: u32,
  offset: Size,
  version: Version = latest_version,
) -> Link {
  Link {
    subtrees,
    range: ByteRange { offset, size: chunk.size },
    checksum: checksum_of(chunk, version),
  }
}

pub fn Link.write(self, edit output: List<u8>) {
  output.put_le32(@subtrees)
  output.put_le64(u64(@range.offset))
  output.put_le64(u64(@range.size))
  output.put_le32(@checksum)
}

pub fn Link.parse(bytes: [u8]) -> Link fails BadFile {
  require bytes.size == link_size

  offset = Size.of(bytes.load_le64(4)) else fail :malformed
  size = Size.of(bytes.load_le64(12)) else fail :malformed
  Link {
    subtrees: bytes.load_le32(0),
    range: ByteRange { offset, size },
    checksum: bytes.load_le32(20),
  }
}

// Fails unless these are the bytes of the linked chunk.
pub fn Link.verify(self, chunk: [u8], version: Version) fails BadFile {
  if chunk.size < @range.size { fail :truncated }
  if chunk.size > @range.size or checksum_of(chunk, version) != @checksum { fail :bad_checksum }
}
