// The start of a file, which has the grid and the root cube. Numbers are little-endian.
//
//   at  size
//    0     4  "PPCO"
//    4     1  the version's number (version.stet)
//    5     1  how many levels each chunk has, from 1 to 32. The deepest chunks may have fewer
//    6     8  the precision, as an F64
//   14    36  for each of x, y and z, the first cell (8 bytes, signed) and the span (4 bytes)
//   50     8  the number of points
//   58     3  their average red, green and blue
//   61    24  a link to the first chunk, or zeros if the tree has no cubes below its root
//   85     4  the CRC-32C of all of the above

import crc
import ./cube { Count, Cube }
import ./damage { BadFile }
import ./geometry { Color }
import ./grid { Axis, Cell, CellNumber, Grid, max_depth }
import ./link { Link, link_size }
import ./version { Version }

pub const header_size = 89

const magic = "PPCO"
const checksum_at = header_size - 4

pub type ChunkLevels = Int where 1 <= it <= max_depth

pub data Header {
  version: Version,
  grid: Grid,
  chunk_levels: ChunkLevels,
  root: Cube?,  // An empty scan has none.
  first_chunk: Link?,
} where grid.is_centered == version.has_centered_cells

pub fn Header.point_count(self) -> Size { @root?.count else 0 }

// Whether a file's header gives this number of points.
pub spec fn states_count(file: [u8], count: Int) -> Bool {
  file.size >= header_size and little_endian(file[50..58]) == count
}

pub fn Header.bytes(self) -> List<u8> {
  claim result.size == header_size and states_count(result, @point_count())

  var output = copy magic.bytes
  output.extend([@version.number, u8(@chunk_levels)])
  output.put_le64(@grid.precision.bits())
  for axis in [@grid.x, @grid.y, @grid.z] {
    output.put_le_i64(axis.first)
    output.put_le32(axis.span)
  }

  prove output.size == 50
  output.put_le64(u64(@point_count()))
  spec count_bytes = output[50..58]
  prove little_endian(count_bytes) == @point_count()
  if @root is some(root) {
    output.extend([root.color.red, root.color.green, root.color.blue])
  }

  if @first_chunk is some(first) { first.write(edit output) }
  output.grow_to(checksum_at, 0)
  output.put_le32(crc.crc32c(0, output))
  output
}

// Reads the header from the start of a file, and ignores any bytes after it.
pub fn Header.parse(bytes: [u8]) -> Header fails BadFile {
  claim if succeeds { states_count(bytes, result.point_count()) }

  if not magic.bytes.starts_with(bytes.first_items(magic.size)) { fail :not_an_octree }
  number = bytes.get(4) else fail :truncated
  version = Version.numbered(number) else fail :unknown_version(number)
  if bytes.size < header_size { fail :truncated }
  if bytes.load_le32(checksum_at) != crc.crc32c(0, bytes[..checksum_at]) { fail :bad_checksum }

  chunk_levels = ChunkLevels.of(bytes[5]) else fail :malformed
  cells = Grid {
    precision: F64.from_bits(bytes.load_le64(6)),
    is_centered: version.has_centered_cells,
    x: parse_axis(bytes[14..26]),
    y: parse_axis(bytes[26..38]),
    z: parse_axis(bytes[38..50]),
  }

  if not grid.is_precision(cells.precision) { fail :malformed }
  if bytes.load_le64(50) == 0 {
    return Header { version, grid: cells, chunk_levels, root: none, first_chunk: none }
  }

  root = Cube {
    corner: Cell { x: 0, y: 0, z: 0 },
    height: cells.depth(),
    color: Color { red: bytes[58], green: bytes[59], blue: bytes[60] },
    count: Count.of(bytes.load_le64(50)) else fail :malformed,
  }

  if root.height == 0 {
    return Header { version, grid: cells, chunk_levels, root, first_chunk: none }
  }

  first_chunk = Link.parse(bytes[61..61 + link_size])
  if first_chunk.subtrees != 1 { fail :malformed }
  Header { version, grid: cells, chunk_levels, root, first_chunk }
}

fn parse_axis(bytes: [u8]) -> Axis fails BadFile {
  require bytes.size == 12

  first = CellNumber.of(Int.wrap(bytes.load_le64(0))) else fail :malformed
  Axis { first, span: bytes.load_le32(8) }
}
