// Sorts points into tree order, so that each cube's points are next to each other.
//
// A cell's path is the octants on the way down to it, in three bits each. A whole path can take 96
// bits, so the points are first grouped into buckets, which are the cubes of one height. A point is
// then a key of 64 bits, with its path inside its bucket and below that its color.

import masks
import parallel
import sorted/numbers
import ./geometry { Color, Point }
import ./grid { Grid, batch_size, max_depth }
import ./scatter { Scatter, has_at, have_same_keys }

// A key's red, green and blue are its lowest three bytes.
pub const color_bits = 24

// A key has room for this many levels.
const max_bucket_height = (64 - color_bits) / 3

pub type BucketHeight = Int where 0 <= it <= max_bucket_height

// A scan in tree order. Bucket b has the keys from starts[b] up to starts[b + 1].
pub data Sorted {
  keys: List<u64>,
  bucket_height: BucketHeight,
  paths: List<Int>,  // The path from the root to each bucket that has any points.
  starts: List<Int>,
}

// The keys of one bucket that came from one block of points.
data Piece { path: Int, start: Int, size: Size }

// A block's keys fit in a core's cache. Tests pass a smaller `block_size`, so that a short list
// takes every path.
pub fn sort(points: [Point], cells: Grid, block_size: Size = 1 << 16) -> Sorted {
  require 1 <= block_size <= 1 << 16

  // Even a shallow tree gets enough buckets to share among the cores.
  height = (Int(cells.depth()) - 4).clamp(0, max_bucket_height)
  var grouped = List.filled(points.size, u64(0))
  blocks =
    List.filled_by(points.size.ceil_div(block_size) + 1, n => min(n * block_size, points.size))
  var pieces = parallel
    .map_parts(edit grouped, blocks, (block, edit own) => {
      group(points[blocks[block]..blocks[block + 1]], cells, height, blocks[block], edit own)
    })
    .flatten()

  parallel.sort_by_int(edit pieces, piece => piece.path)
  var paths = List<Int>(), starts = List<Int>(), first_pieces = List<Int>(), end = 0
  for index, piece in pieces {
    if paths.last() != piece.path {
      paths.push(piece.path)
      starts.push(end)
      first_pieces.push(index)
    }

    end += piece.size
  }

  starts.push(end)
  first_pieces.push(pieces.size)
  var keys = List.filled(points.size, u64(0))
  parallel.parts(edit keys, starts, (bucket, edit own) => {
    sort_pieces(
      grouped,
      pieces[first_pieces[bucket]..first_pieces[bucket + 1]],
      3 * height,
      block_size,
      edit own,
    )
  })

  Sorted { keys, bucket_height: height, paths, starts }
}

// Returns the octants of the cubes that hold a point, from a height up, for as many as fit.
pub fn Sorted.path_of(self, index: Int, height: Int) -> u64 {
  require 0 <= height <= max_depth

  above = u64(@paths[@starts.partition_point(start => start <= index) - 1])
  if height >= @bucket_height { return above >> min(3 * (height - @bucket_height), 63) }
  (above <<% (3 * (@bucket_height - height))) | (@keys[index] >> (color_bits + 3 * height))
}

// Returns the height of the smallest cube that holds each point and the one before it. The first
// point's is above any cube's.
pub fn Sorted.joins(self) -> List<u8> {
  var joins = List.filled(@keys.size, u8(0))
  joins.parallel_chunks(1 << 16, (start, edit own) => {
    first = max(start, 1)
    find_joins(@keys[first - 1..start + own.size], edit own[first - start..])
  })

  for bucket, path in @paths {
    joins[@starts[bucket]] = u8(
      if bucket == 0 {
        max_depth + 1
      } else {
        @bucket_height + levels_in(u64(path ^ @paths[bucket - 1]))
      }
    )
  }

  joins
}

simd fn find_joins(keys: [u64], edit joins: [u8]) {
  require keys.size == joins.size + 1

  for index in 0..joins.size {
    joins[index] = u8(levels_in((keys[index] ^ keys[index + 1]) >> color_bits))
  }
}

// Vectors can't divide, so this multiplies by about a third.
inline fn levels_in(path: u64) -> Int {
  claim result == (path.bit_width() + 2) / 3

  ((path.bit_width() + 2) * 43) >> 7
}

// Makes the keys of a block of points, with each bucket's together. The block begins at `start`.
fn group(
  points: [Point],
  cells: Grid,
  height: BucketHeight,
  start: Int,
  edit grouped: [u64],
) -> List<Piece> {
  var keys = List.filled(points.size.round_up(batch_size), u64(0))
  var buckets = List.filled(keys.size, u64(0))
  whole = points.size - points.size % batch_size
  make_keys(points[..whole], cells, height, edit keys[..whole], edit buckets[..whole])
  if whole < points.size {
    padded = List.filled_by(batch_size, k => points[min(whole + k, points.size - 1)])
    make_keys(padded, cells, height, edit keys[whole..], edit buckets[whole..])
  }

  // A scanner's points come in runs that share a bucket, and each run is moved as one.
  ends = run_ends(buckets[..points.size])
  var numbering = Map<u64, u32>(), pieces = List<Piece>(), run_start = u32(0)
  owners = ends.map(end => {
    bucket = buckets[run_start]
    owner = numbering.get_or_insert(bucket, u32(pieces.size))
    if owner == pieces.size {
      pieces.push(Piece { path: bucket_path(bucket), start: 0, size: 0 })
    }

    pieces[owner].size += Int(end - run_start)
    run_start = end
    owner
  })

  var places = List<Int>(), filled = 0
  for edit piece in pieces {
    places.push(filled)
    piece.start = start + filled
    filled += piece.size
  }

  run_start = 0
  for run, end in ends {
    edit place = places[owners[run]]
    for index in run_start..end {
      grouped[place] = keys[index]
      place += 1
    }

    run_start = end
  }

  pieces
}

// A bucket is given as its x, y and z, in 21 bits each.
simd fn make_keys(
  points: [Point],
  cells: Grid,
  height: BucketHeight,
  edit keys: [u64],
  edit buckets: [u64],
) {
  require keys.size == points.size, buckets.size == points.size, points.size % batch_size == 0

  inside = (u32(1) << height) - 1
  for at in 0..points.size by batch_size {
    for k in 0..batch_size by 2 { points.prefetch(at + 4 * batch_size + k) }
    batch = points[at..at + batch_size]
    [x, y, z] = cells.cells_of(batch)
    var colors = [u32(0); batch_size]
    for k in 0..batch_size {
      Color { red, green, blue } = batch[k].color
      colors[k] = u32(red) | (u32(green) << 8) | (u32(blue) << 16)
    }

    for k in 0..batch_size {
      low = interleave(x[k] & inside & 255, y[k] & inside & 255, z[k] & inside & 255)
      high = interleave((x[k] & inside) >> 8, (y[k] & inside) >> 8, (z[k] & inside) >> 8)
      keys[at + k] = (u64(high) <<% (color_bits + 24)) | (u64(low) << color_bits) | colors[k]
    }

    for k in 0..batch_size {
      buckets[at + k] =
        u64(x[k] >> height) | (u64(y[k] >> height) << 21) | (u64(z[k] >> height) <<% 42)
    }
  }
}

fn bucket_path(bucket: u64) -> Int {
  var path = 0
  for shift in [14, 7, 0] {
    (x, y, z) =
      ((bucket >> shift) & 127, (bucket >> (21 + shift)) & 127, (bucket >> (42 + shift)) & 127)
    path = (path << 21) | interleave(u32(x), u32(y), u32(z))
  }

  path
}

// Returns the path of eight levels to a cell whose coordinates are below 256.
inline fn interleave(x: u32, y: u32, z: u32) -> u32 {
  spread(x) | (spread(y) <<% 1) | (spread(z) <<% 2)
}

// Moves each bit of a byte to three times its position.
inline fn spread(byte: u32) -> u32 {
  fours = (byte | (byte <<% 8)) & 0x00_f00f
  twos = (fours | (fours <<% 4)) & 0x0c_30c3
  (twos | (twos <<% 2)) & 0x24_9249
}

// Returns where each run of equal numbers ends.
simd fn run_ends(buckets: [u64]) -> List<u32> {
  var ends = List<u32>(), at = 0
  while at + 64 < buckets.size {
    var changes = masks.bitmask_x64(k => buckets[at + k] != buckets[at + k + 1])
    while changes != 0 {
      ends.push(u32(at + changes.trailing_zeros() + 1))
      changes &= changes - 1
    }

    at += 64
  }

  for end in at + 1..=buckets.size {
    if end == buckets.size or buckets[end] != buckets[end - 1] { ends.push(u32(end)) }
  }

  ends
}

// Gathers and sorts keys whose paths differ only in their lowest `bits` bits. Many keys are first
// divided by their highest bits, as the vector sort is fastest on short lists.
fn sort_pieces(source: [u64], pieces: [Piece], bits: Int, block_size: Size, edit keys: [u64]) {
  spec all = gathered(source, pieces, pieces.size)
  claim if keys.size == all.size { have_same_keys(keys, all) }

  if bits == 0 or keys.size <= block_size / 64 {
    var filled = 0
    for index, piece in pieces {
      invariant 0 <= filled <= keys.size and keys[..filled] == gathered(source, pieces, index)

      keys[filled..filled + piece.size].copy_from(source[piece.start..piece.start + piece.size])
      filled += piece.size
    }

    prove if keys.size == all.size { keys == all }
    if bits > 0 { sort_short(edit keys) }
    return
  }

  digit_bits = min(bits, (keys.size.bit_width() - 4).clamp(3, 12))
  bits_left = bits - digit_bits
  ends = divide(source, pieces, color_bits + bits_left, digit_bits, edit keys)
  if bits_left == 0 { return }

  // Neighboring digits share a part while it's short, so a part that's divided again has only one.
  var starts: List<Int> = [0], last_end = 0
  for end in ends {
    start = starts[starts.size - 1]
    if end - start > block_size / 512 and start < last_end < end { starts.push(last_end) }
    last_end = end
  }

  starts.push(keys.size)
  sort_parts(starts, bits_left, block_size, edit keys)
}

fn sort_parts(starts: [Int], bits: Int, block_size: Size, edit keys: [u64]) {
  claim have_same_keys(keys, old keys)

  parallel.parts(edit keys, starts, (_, edit part) => {
    invariant have_same_keys(keys, old keys)

    sort_part(bits, block_size, edit part)
  })
}

fn sort_part(bits: Int, block_size: Size, edit keys: [u64]) {
  claim have_same_keys(keys, old keys)

  if keys.size <= block_size / 16 { return sort_short(edit keys) }

  whole = [Piece { path: 0, start: 0, size: keys.size }]
  prove gathered(keys, whole, 1) == keys

  // allow(may-not-terminate): each call takes at least three of the 39 bits.
  sort_pieces(copy keys, whole, bits, block_size, edit keys)
}

fn sort_short(edit keys: [u64]) {
  claim have_same_keys(keys, old keys)

  numbers.sort_u64s(edit keys)
  prove every key: u64 { keys.count_of(key) == (old keys).count_of(key) } by {
    permutation_count_of(keys, old keys, key)
  }
}

// Puts the pieces' keys in order of one digit, and returns where each digit's keys end.
fn divide(
  source: [u64],
  pieces: [Piece],
  shift: Int,
  digit_bits: Int,
  edit keys: [u64],
) -> List<Int> {
  require 0 <= shift < 64, 0 <= digit_bits <= 12
  claim if keys.size == gathered(source, pieces, pieces.size).size {
    have_same_keys(keys, gathered(source, pieces, pieces.size))
  }

  mask = (u64(1) << digit_bits) - 1
  spec all = gathered(source, pieces, pieces.size)
  spec plan = by_digit(all, shift, mask)
  var places = count_digits(source, pieces, shift, mask), end = 0
  for digit in 0..places.size {
    invariant places.size == plan.names.size and end == plan.start_of(digit)
    invariant every i in 0..places.size {
      places[i] == if i < digit { plan.start_of(i) } else { plan.bin(i, all.size).size }
    }

    (places[digit], end) = (end, end + places[digit])
  }

  for index, piece in pieces {
    invariant plan.has_placed(gathered(source, pieces, index).size, places, keys)

    spec first = gathered(source, pieces, index).size
    proof piece_is_gathered(source, pieces, index, pieces.size)
    for k, key in source[piece.start..piece.start + piece.size] {
      invariant plan.has_placed(first + k, places, keys)

      spec (earlier_places, earlier_keys) = (places, keys)
      prove all.get(first + k) == key
      digit = Int(digit_of(key, shift, mask))
      keys[places[digit]] = key
      places[digit] += 1
      proof scatter.place_next(plan, first + k, digit, earlier_places, earlier_keys, places, keys)
    }
  }

  proof scatter.all_are_placed(plan, places, keys, places.size)
  proof scatter.nothing_is_lost(plan)
  prove if keys.size == all.size { keys == plan.output() }
  places
}

// Returns how many of the pieces' keys have each digit.
inline fn count_digits(source: [u64], pieces: [Piece], shift: Int, mask: u64) -> List<Int> {
  require 0 <= shift < 64, mask < 1 << 12

  spec plan = by_digit(gathered(source, pieces, pieces.size), shift, mask)
  claim result.size == mask + 1
    and every i in 0..result.size { result[i] == plan.bin(i, plan.items.size).size }

  var counts = List.filled(Int(mask) + 1, 0)
  for index, piece in pieces {
    invariant counts.size == mask + 1 and every i in 0..counts.size {
      counts[i] == plan.bin(i, gathered(source, pieces, index).size).size
    }

    spec first = gathered(source, pieces, index).size
    proof piece_is_gathered(source, pieces, index, pieces.size)
    if pieces.get(index + 2) is some(later) { source.prefetch(later.start) }
    for k, key in source[piece.start..piece.start + piece.size] {
      invariant counts.size == mask + 1
        and every i in 0..counts.size { counts[i] == plan.bin(i, first + k).size }

      prove plan.items.get(first + k) == key
      counts[Int(digit_of(key, shift, mask))] += 1
    }
  }

  counts
}

inline fn digit_of(key: u64, shift: Int, mask: u64) -> u64 {
  claim result <= mask

  (key >> (shift & 63)) & mask
}

spec fn by_digit(keys: [u64], shift: Int, mask: u64) -> Scatter {
  opaque

  require 0 <= shift < 64, mask < 1 << 12
  claim result.items == keys and result.names.size == mask + 1 and result.is_numbered()
  claim every i, key in keys { result.labels[i] == digit_of(key, shift, mask) }

  Scatter {
    items: keys,
    labels: keys.map(key => digit_of(key, shift, mask)),
    names: range_list(0, mask + 1).map(digit => u64.wrap(digit)),
  }
}

spec fn Piece.keys_in(self, source: [u64]) -> [u64] {
  if 0 <= @start <= source.size - @size { source[@start..@start + @size] } else { [] }
}

// The keys of the first `done` pieces.
spec fn gathered(source: [u64], pieces: [Piece], done: Int) -> [u64] {
  if 0 < done <= pieces.size {
    gathered(source, pieces, done - 1) + pieces[done - 1].keys_in(source)
  } else {
    []
  }
}

proof fn piece_is_gathered(source: [u64], pieces: [Piece], index: Int, done: Int) {
  require 0 <= index < done <= pieces.size
  claim has_at(
    gathered(source, pieces, done),
    gathered(source, pieces, index).size,
    pieces[index].keys_in(source),
  )

  if index < done - 1 { piece_is_gathered(source, pieces, index, done - 1) }
}
