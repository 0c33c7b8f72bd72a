// Sorts points into tree order, so that each cube's points are next to each other.
//
// A cell's path is the octants on the way down to it, in three bits each. A whole path can take 96
// bits, so the points are first grouped into buckets, which are the cubes of one height. A point is
// then a key of 64 bits, with its path inside its bucket and below that its color.

part proofs/tree_order

import parallel
import sorted/numbers
import ./block { Block, Piece, are_within, has_entry, hold_just }
import ./geometry { Point }
import ./grid { Grid, max_depth }
import ./point_keys { BucketHeight, color_bits, is_key_of }
import ./scatter { Scatter, has_at, have_same_keys }

// A scan in tree order. Bucket b has the keys from starts[b] up to starts[b + 1].
pub data Sorted {
  keys: List<u64>,
  bucket_height: BucketHeight,
  paths: List<Int>,  // The path from the root to each bucket that has any points.
  starts: List<Int>,
}

pub spec fn Sorted.keys_of(self, bucket: Int) -> [u64] { part_of(@keys, @starts, bucket) }

spec fn part_of<T: Exact>(items: [T], starts: [Int], index: Int) -> [T] {
  is_there = 0 <= index < starts.size - 1 and 0 <= starts[index] <= starts[index + 1] <= items.size
  if is_there { items[starts[index]..starts[index + 1]] } else { [] }
}

// A block's keys fit in a core's cache. Tests pass a smaller `block_size`, so that a short list
// takes every path.
pub fn sort(points: [Point], cells: Grid, block_size: Size = 1 << 16) -> Sorted {
  require 1 <= block_size <= 1 << 16

  // Each point has a key, in the bucket of a cell that holds it, and each key is some point's.
  claim result.keys.size == points.size
  claim every point in points {
    any bucket, path in result.paths {
      any key in result.keys_of(bucket) { is_key_of(point, cells, result.bucket_height, path, key) }
    }
  }

  claim every bucket, path in result.paths {
    every key in result.keys_of(bucket) {
      any point in points { is_key_of(point, cells, result.bucket_height, path, key) }
    }
  }

  // Even a shallow tree gets enough buckets to share among the cores.
  height = (Int(cells.depth()) - 4).clamp(0, point_keys.max_bucket_height)
  var grouped = List.filled(points.size, u64(0))
  var pieces = group(points, cells, height, block_size, edit grouped)
  parallel.sort_by_int(edit pieces, piece => piece.path)
  sorted = sort_buckets(grouped, pieces, height, block_size)
  proof buckets_hold_the_points(points, cells, grouped, pieces, sorted)
  sorted
}

// Makes the points' keys, a block at a time, and returns the pieces that they're in.
fn group(
  points: [Point],
  cells: Grid,
  height: BucketHeight,
  block_size: Size,
  edit grouped: [u64],
) -> List<Piece> {
  require 1 <= block_size <= 1 << 16, grouped.size == points.size
  claim are_within(result, grouped) and hold_just(result, grouped, points, cells, height)

  var starts: List<Int> = [0]
  while starts[starts.size - 1] < points.size {
    starts.push(min(starts[starts.size - 1] + block_size, points.size))
  }

  lists = group_blocks(points, cells, height, starts, edit grouped)
  var pieces = List<Piece>()
  pieces.reserve_exact(lists.sum(own => own.size))
  for index, own in lists {
    invariant are_within(pieces, grouped)
      and hold_just(pieces, grouped, points[..starts[index]], cells, height)

    proof block_is_grouped(points, cells, height, starts, grouped, index, own)
    pieces.extend(own)
  }

  pieces
}

fn group_blocks(
  points: [Point],
  cells: Grid,
  height: BucketHeight,
  starts: [Int],
  edit grouped: [u64],
) -> List<List<Piece>> {
  proved require are_bounds(starts, points.size), grouped.size == points.size
  claim result.size == starts.size - 1 and every i in 0..result.size {
    block_at(points, cells, height, starts, i) is some(own) and result[i] == own.pieces
  }

  claim are_grouped(points, cells, height, starts, grouped, starts.size - 1)

  parallel.map_parts(edit grouped, starts, (index, edit keys) => {
    group_block(points, cells, height, starts, index, edit keys)
  })
}

fn group_block(
  points: [Point],
  cells: Grid,
  height: BucketHeight,
  starts: [Int],
  index: Int,
  edit keys: [u64],
) -> List<Piece> {
  spec known = block_at(points, cells, height, starts, index)
  claim known is some(own) and result == own.pieces
  claim every i in 0..keys.size { puts(known, i, keys[i]) }

  found = block_at(points, cells, height, starts, index) else panic("each part has a block")
  found.write(edit keys)
  found.pieces
}

fn block_at(
  points: [Point],
  cells: Grid,
  height: BucketHeight,
  starts: [Int],
  index: Int,
) -> Block? {
  claim if result is some(own) {
    0 <= index < starts.size - 1
      and 0 <= starts[index] <= starts[index + 1] <= points.size
      and own.is_of(points[starts[index]..starts[index + 1]], cells, height, starts[index])
  }

  (start, end) = (try starts.get(index), try starts.get(index + 1))
  Block.of(points[start..end], cells, height, start)
}

// Gathers each bucket's keys from its pieces, which are next to each other, and sorts them.
fn sort_buckets(grouped: [u64], pieces: [Piece], height: BucketHeight, block_size: Size) -> Sorted {
  proved require are_within(pieces, grouped)
  claim result.keys.size == grouped.size and result.bucket_height == height
  claim every path: Int {
    every key: u64 {
      result.has(path, key) == has_entry(pieces, grouped, path, key)
    }
  }

  buckets = Buckets.of(proof_only(grouped), pieces)
  var keys = List.filled(grouped.size, u64(0))
  buckets.fill(grouped, pieces, 3 * height, block_size, edit keys)
  spec known = buckets
  sorted = Sorted {
    keys,
    bucket_height: height,
    paths: take buckets.paths,
    starts: take buckets.starts,
  }

  prove every path: Int {
    every key: u64 {
      sorted.has(path, key) == has_entry(pieces, grouped, path, key)
    }
  } by {
    entry_is_kept(known, grouped, pieces, sorted, path, key)
  }

  sorted
}

// Each bucket's path, and where its keys and its pieces start. Those two end with one more entry.
data Buckets { paths: List<Int>, starts: List<Int>, first_pieces: List<Int> }

fn Buckets.of(grouped: ProofOnly<List<u64>>, pieces: [Piece]) -> Buckets {
  proved require are_within(pieces, grouped)
  claim result.divide(grouped, pieces, pieces.size)

  var buckets = Buckets { paths: [], starts: [0], first_pieces: [0] }, next: Size = 0, end = 0
  while next < pieces.size {
    invariant next <= pieces.size
      and buckets.divide(grouped, pieces, next)
      and end == buckets.starts[buckets.paths.size]

    path = pieces[next].path
    (last, size) = bucket_end(grouped, pieces, next)
    buckets.paths.push(path)
    buckets.starts.push(end + size)
    buckets.first_pieces.push(last)
    (next, end) = (last, end + size)
  }

  buckets
}

// Returns where the pieces of one bucket end, and how many keys they have.
inline fn bucket_end(grouped: ProofOnly<List<u64>>, pieces: [Piece], first: Size) -> (Size, Int) {
  require first < pieces.size
  proved require are_within(pieces, grouped)
  claim is_bucket(grouped, pieces, first, result.0, pieces[first].path, result.1)

  var end = first, size = 0
  while end < pieces.size and pieces[end].path == pieces[first].path {
    invariant first <= end <= pieces.size
      and every i in first..end { pieces[i].path == pieces[first].path }

    size += pieces[end].size
    end += 1
  }

  proof gathered_is_whole(grouped, pieces[first..end], end - first)
  (end, size)
}

fn Buckets.fill(
  self,
  grouped: [u64],
  pieces: [Piece],
  bits: Int,
  block_size: Size,
  edit keys: [u64],
) {
  require @starts.size == @paths.size + 1, @starts[@paths.size] <= keys.size
  proved require @divide(grouped, pieces, pieces.size)
  claim @are_filled(grouped, pieces, keys, @paths.size)

  parallel.parts(edit keys, @starts, (bucket, edit own) => {
    @fill_one(grouped, pieces, bucket, bits, block_size, edit own)
  })
}

fn Buckets.fill_one(
  self,
  grouped: [u64],
  pieces: [Piece],
  bucket: Int,
  bits: Int,
  block_size: Size,
  edit keys: [u64],
) {
  claim @is_filled(grouped, pieces, bucket, keys)

  sort_pieces(
    grouped,
    pieces[@first_pieces[bucket]..@first_pieces[bucket + 1]],
    bits,
    block_size,
    edit keys,
  )
}

// Returns the octants of the cubes that hold a point, from a height up, for as many as fit.
pub fn Sorted.path_of(self, index: Int, height: Int) -> u64 {
  require 0 <= height <= max_depth

  above = u64(@paths[@starts.partition_point(start => start <= index) - 1])
  if height >= @bucket_height { return above >> min(3 * (height - @bucket_height), 63) }
  (above <<% (3 * (@bucket_height - height))) | (@keys[index] >> (color_bits + 3 * height))
}

// Returns the height of the smallest cube that holds each point and the one before it. The first
// point's is above any cube's.
pub fn Sorted.joins(self) -> List<u8> {
  var joins = List.filled(@keys.size, u8(0))
  joins.parallel_chunks(1 << 16, (start, edit own) => {
    first = max(start, 1)
    find_joins(@keys[first - 1..start + own.size], edit own[first - start..])
  })

  for bucket, path in @paths {
    joins[@starts[bucket]] = u8(
      if bucket == 0 {
        max_depth + 1
      } else {
        @bucket_height + levels_in(u64(path ^ @paths[bucket - 1]))
      }
    )
  }

  joins
}

simd fn find_joins(keys: [u64], edit joins: [u8]) {
  require keys.size == joins.size + 1

  for index in 0..joins.size {
    joins[index] = u8(levels_in((keys[index] ^ keys[index + 1]) >> color_bits))
  }
}

// Vectors can't divide, so this multiplies by about a third.
inline fn levels_in(path: u64) -> Int {
  claim result == (path.bit_width() + 2) / 3

  ((path.bit_width() + 2) * 43) >> 7
}

// Gathers and sorts keys whose paths differ only in their lowest `bits` bits. Many keys are first
// divided by their highest bits, as the vector sort is fastest on short lists.
fn sort_pieces(source: [u64], pieces: [Piece], bits: Int, block_size: Size, edit keys: [u64]) {
  spec all = gathered(source, pieces, pieces.size)
  claim if keys.size == all.size { have_same_keys(keys, all) }

  if bits == 0 or keys.size <= block_size / 64 {
    var filled = 0
    for index, piece in pieces {
      invariant 0 <= filled <= keys.size and keys[..filled] == gathered(source, pieces, index)

      keys[filled..filled + piece.size].copy_from(source[piece.start..piece.start + piece.size])
      filled += piece.size
    }

    if bits > 0 { sort_short(edit keys) }
    return
  }

  digit_bits = min(bits, (keys.size.bit_width() - 4).clamp(3, 12))
  bits_left = bits - digit_bits
  ends = divide(source, pieces, color_bits + bits_left, digit_bits, edit keys)
  if bits_left == 0 { return }

  // Neighboring digits share a part while it's short, so a part that's divided again has only one.
  var starts: List<Int> = [0], last_end = 0
  for end in ends {
    start = starts[starts.size - 1]
    if end - start > block_size / 512 and start < last_end < end { starts.push(last_end) }
    last_end = end
  }

  starts.push(keys.size)
  sort_parts(starts, bits_left, block_size, edit keys)
}

fn sort_parts(starts: [Int], bits: Int, block_size: Size, edit keys: [u64]) {
  claim have_same_keys(keys, old keys)

  // allow(may-not-terminate): each call takes at least three of the 39 bits.
  parallel.parts(edit keys, starts, (_, edit part) => sort_part(bits, block_size, edit part))
}

fn sort_part(bits: Int, block_size: Size, edit keys: [u64]) {
  claim have_same_keys(keys, old keys)

  if keys.size <= block_size / 16 { return sort_short(edit keys) }

  whole = [Piece { path: 0, start: 0, size: keys.size }]

  sort_pieces(copy keys, whole, bits, block_size, edit keys)
}

fn sort_short(edit keys: [u64]) {
  claim have_same_keys(keys, old keys)

  numbers.sort_u64s(edit keys)
}

// Puts the pieces' keys in order of one digit, and returns where each digit's keys end.
fn divide(
  source: [u64],
  pieces: [Piece],
  shift: Int,
  digit_bits: Int,
  edit keys: [u64],
) -> List<Int> {
  require 0 <= shift < 64, 0 <= digit_bits <= 12
  claim if keys.size == gathered(source, pieces, pieces.size).size {
    have_same_keys(keys, gathered(source, pieces, pieces.size))
  }

  mask = (u64(1) << digit_bits) - 1
  spec all = gathered(source, pieces, pieces.size)
  spec plan = by_digit(all, shift, mask)
  var places = count_digits(source, pieces, shift, mask), end = 0
  for digit in 0..places.size {
    invariant places.size == plan.names.size and end == plan.start_of(digit)
    invariant every i in 0..places.size {
      places[i] == if i < digit { plan.start_of(i) } else { plan.bin(i, all.size).size }
    }

    (places[digit], end) = (end, end + places[digit])
  }

  for index, piece in pieces {
    spec first = gathered(source, pieces, index).size
    proof piece_is_gathered(source, pieces, index, pieces.size)
    for k, key in source[piece.start..piece.start + piece.size] {
      spec (earlier_places, earlier_keys) = (places, keys)
      digit = Int(digit_of(key, shift, mask))
      keys[places[digit]] = key
      places[digit] += 1
      proof scatter.place_next(plan, first + k, digit, earlier_places, earlier_keys, places, keys)
    }
  }

  proof scatter.all_are_placed(plan, places, keys, places.size)
  proof scatter.nothing_is_lost(plan)
  places
}

// Returns how many of the pieces' keys have each digit.
inline fn count_digits(source: [u64], pieces: [Piece], shift: Int, mask: u64) -> List<Int> {
  require 0 <= shift < 64, mask < 1 << 12

  spec plan = by_digit(gathered(source, pieces, pieces.size), shift, mask)
  claim result.size == mask + 1
    and every i in 0..result.size { result[i] == plan.bin(i, plan.items.size).size }

  var counts = List.filled(Int(mask) + 1, 0)
  for index, piece in pieces {
    spec first = gathered(source, pieces, index).size
    proof piece_is_gathered(source, pieces, index, pieces.size)
    if pieces.get(index + 2) is some(later) { source.prefetch(later.start) }
    for k, key in source[piece.start..piece.start + piece.size] {
      invariant counts.size == mask + 1
        and every i in 0..counts.size { counts[i] == plan.bin(i, first + k).size }

      counts[Int(digit_of(key, shift, mask))] += 1
    }
  }

  counts
}

inline fn digit_of(key: u64, shift: Int, mask: u64) -> u64 {
  claim result <= mask

  (key >> (shift & 63)) & mask
}
