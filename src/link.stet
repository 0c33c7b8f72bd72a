// A link says where a chunk is. The header has the first chunk's, and each chunk has its
// children's.
//
//   4 bytes   how many subtrees the chunk has
//   8 bytes   its offset in the file
//   8 bytes   its size
//   4 bytes   its CRC-32C
//
// A chunk's checksum is kept in its parent, so a sound chunk from the wrong place or the wrong file
// is refused too.

import crc
import ./damage { BadFile }

pub const link_size = 24

// Some bytes of a file.
pub data ByteRange { offset: Size, size: Size }

// Returns those parts of a file that's in memory.
pub fn bytes_at(file: [u8], ranges: [ByteRange]) -> List<[u8]> fails BadFile {
  ranges.map(
    range => file.slice(range.offset, range.offset + range.size) else fail BadFile.truncated
  )
}

pub data Link { subtrees: u32, range: ByteRange, checksum: u32 }

// Returns a link to a chunk that's stored at the given offset.
pub fn Link.to(chunk: [u8], subtrees: u32, offset: Size) -> Link {
  Link { subtrees, range: ByteRange { offset, size: chunk.size }, checksum: crc.crc32c(0, chunk) }
}

pub fn Link.write(self, edit output: List<u8>) {
  output.put_le32(@subtrees)
  output.put_le64(u64(@range.offset))
  output.put_le64(u64(@range.size))
  output.put_le32(@checksum)
}

pub fn Link.parse(bytes: [u8]) -> Link fails BadFile {
  require bytes.size == link_size

  offset = Size.of(bytes.load_le64(4)) else fail :malformed
  size = Size.of(bytes.load_le64(12)) else fail :malformed
  Link {
    subtrees: bytes.load_le32(0),
    range: ByteRange { offset, size },
    checksum: bytes.load_le32(20),
  }
}

// Fails unless these are the bytes of the linked chunk.
pub fn Link.verify(self, chunk: [u8]) fails BadFile {
  if chunk.size < @range.size { fail :truncated }
  if chunk.size > @range.size or crc.crc32c(0, chunk) != @checksum { fail :bad_checksum }
}
