// Turns a point into the two words that it's sorted by: its bucket, and its key in that bucket.

import ./geometry { Color, Point }
import ./grid { Cell, Grid, batch_size }

// A key's red, green and blue are its lowest three bytes.
pub const color_bits = 24

// A key has room for this many levels.
pub const max_bucket_height = (64 - color_bits) / 3

pub type BucketHeight = Int where 0 <= it <= max_bucket_height

// Whether a bucket's path and a key stand for a point's color, and for a cell that holds it.
pub spec fn is_key_of(
  point: Point,
  cells: Grid,
  height: BucketHeight,
  path: Int,
  key: u64,
) -> Bool {
  opaque

  any cell: Cell {
    cells.holds(cell, point.position)
      and path == bucket_path(bucket_of(cell.x, cell.y, cell.z, height))
      and key == key_of(cell.x, cell.y, cell.z, color_word(point.color), height)
  }
}

pub simd fn make_keys(
  points: [Point],
  cells: Grid,
  height: BucketHeight,
  edit keys: [u64],
  edit buckets: [u64],
) {
  require keys.size == points.size, buckets.size == points.size, points.size % batch_size == 0
  claim every i in 0..points.size {
    is_key_of(points[i], cells, height, bucket_path(buckets[i]), keys[i])
  }

  var at: Size = 0
  while at + batch_size <= points.size {
    invariant at % batch_size == 0 and at <= points.size
    invariant every i in 0..at {
      is_key_of(points[i], cells, height, bucket_path(buckets[i]), keys[i])
    }

    for k in 0..batch_size by 2 { points.prefetch(at + 4 * batch_size + k) }
    end = at + batch_size
    make_batch(points[at..end], cells, height, edit keys[at..end], edit buckets[at..end])
    at = end
  }
}

inline fn make_batch(
  points: [Point],
  cells: Grid,
  height: BucketHeight,
  edit keys: [u64],
  edit buckets: [u64],
) {
  require points.size == batch_size, keys.size == batch_size, buckets.size == batch_size
  claim every k in 0..batch_size {
    is_key_of(points[k], cells, height, bucket_path(buckets[k]), keys[k])
  }

  [x, y, z] = cells.cells_of(points)
  var colors = [u32(0); batch_size]
  for k in 0..batch_size { colors[k] = color_word(points[k].color) }
  for k in 0..batch_size { keys[k] = key_of(x[k], y[k], z[k], colors[k], height) }
  for k in 0..batch_size { buckets[k] = bucket_of(x[k], y[k], z[k], height) }
  prove every k in 0..batch_size {
    is_key_of(points[k], cells, height, bucket_path(buckets[k]), keys[k])
  } by {
    cell_gives_the_key(
      points[k],
      cells,
      height,
      Cell { x: x[k], y: y[k], z: z[k] },
      buckets[k],
      keys[k],
    )
  }
}

proof fn cell_gives_the_key(
  point: Point,
  cells: Grid,
  height: BucketHeight,
  cell: Cell,
  bucket: u64,
  key: u64,
) {
  require cells.holds(cell, point.position), bucket == bucket_of(cell.x, cell.y, cell.z, height)
  require key == key_of(cell.x, cell.y, cell.z, color_word(point.color), height)
  claim is_key_of(point, cells, height, bucket_path(bucket), key)
}

inline fn color_word(color: Color) -> u32 {
  u32(color.red) | (u32(color.green) << 8) | (u32(color.blue) << 16)
}

// Which child a cell is in, of the cube above it whose children have this height.
spec fn octant_at(x: u32, y: u32, z: u32, height: Int) -> u32 {
  require 0 <= height < 32

  ((x >> height) & 1) | (((y >> height) & 1) << 1) | (((z >> height) & 1) << 2)
}

inline fn key_of(x: u32, y: u32, z: u32, color: u32, height: BucketHeight) -> u64 {
  inside = (u32(1) << height) - 1
  low = interleave(x & inside & 255, y & inside & 255, z & inside & 255)
  high = interleave((x & inside) >> 8, (y & inside) >> 8, (z & inside) >> 8)
  (u64(high) <<% (color_bits + 24)) | (u64(low) << color_bits) | color
}

// A bucket is given as its x, y and z, in 21 bits each.
inline fn bucket_of(x: u32, y: u32, z: u32, height: BucketHeight) -> u64 {
  u64(x >> height) | (u64(y >> height) << 21) | (u64(z >> height) <<% 42)
}

// A key has the point's color, and the octant of its cell at each level inside its bucket.
pub proof fn a_key_has_its_octants(cell: Cell, color: Color, height: BucketHeight, level: Int) {
  require 0 <= level < max_bucket_height

  spec key = key_of(cell.x, cell.y, cell.z, color_word(color), height)
  claim u8.wrap(key) == color.red
    and u8.wrap(key >> 8) == color.green
    and u8.wrap(key >> 16) == color.blue by bits
  claim (key >> (color_bits + 3 * level)) & 7
    == if level < height { octant_at(cell.x, cell.y, cell.z, level) } else { 0 } by bits
}

// A bucket's path has the octants above that. A tree has at most 19 levels above its buckets.
pub proof fn a_path_has_its_octants(cell: Cell, height: BucketHeight, level: Int) {
  require 0 <= level < 19, (cell.x | cell.y | cell.z) >> height < 1 << 19

  spec path = bucket_path(bucket_of(cell.x, cell.y, cell.z, height))
  claim (path >> (3 * level)) & 7 == octant_at(cell.x, cell.y, cell.z, height + level) by bits
}

pub fn bucket_path(bucket: u64) -> Int {
  (path_part(bucket >> 14) << 42) | (path_part(bucket >> 7) << 21) | path_part(bucket)
}

// Returns the path of a bucket's lowest seven levels.
fn path_part(bucket: u64) -> Int {
  Int(
    interleave(u32(bucket & 127), u32((bucket >> 21) & 127), u32((bucket >> 42) & 127)) & 0x1f_ffff
  )
}

// Returns the path of eight levels to a cell whose coordinates are below 256.
inline fn interleave(x: u32, y: u32, z: u32) -> u32 {
  spread(x) | (spread(y) <<% 1) | (spread(z) <<% 2)
}

// Moves each bit of a byte to three times its position.
inline fn spread(byte: u32) -> u32 {
  fours = (byte | (byte <<% 8)) & 0x00_f00f
  twos = (fours | (fours <<% 4)) & 0x0c_30c3
  (twos | (twos <<% 2)) & 0x24_9249
}
