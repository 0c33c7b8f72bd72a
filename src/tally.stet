// Adds up points into cubes, and cubes into their parents, and codes each level on the way up.
// level.stet describes a level's bytes.
//
// A cube's points are next to each other, so its count and the sums of its colors are differences
// of running totals. Averages come from those and not from the children's averages, so rounding
// errors don't pile up.

import masks
import parallel
import ./fields { width_bits }
import ./geometry { Color }
import ./lanes { lanes_below, pack, row }
import ./tree_order { Sorted, color_bits }

// Totals are kept in one word, with this many bits for each of red, green and blue. The word wraps,
// but the difference of two is exact if they're at most `span` points apart.
const sum_bits = 21
const span = 4096

// A sorted scan, with all that's needed to tally any part of it.
pub type Scan {
  sorted: Sorted,
  pub readonly joins: List<u8>,
  totals: List<[Int; 3]>,  // The sums of the colors before each multiple of `span` points.
}

pub fn Scan.of(take sorted: Sorted) -> Scan {
  var totals: List<[Int; 3]> = [[0; 3]]
  for word in parallel.map(sorted.keys.chunks(span).list(), keys => sum_of(keys)) {
    totals.push(plus(totals[totals.size - 1], word))
  }

  Scan { joins: sorted.joins(), sorted, totals }
}

// A cube's tag has its color, then its octant and those of some cubes above it, and then the height
// at which it joins the cube before it.
const path_levels = 11
const join_shift = color_bits + 3 * path_levels
const color_mask: u64 = (1 << color_bits) - 1
const path_mask: u64 = (1 << join_shift) - (1 << color_bits)

// Cubes are read up to 64 at a time, so each list has spare room at its end.
const padding = 64

// Cubes of one height, in tree order. `starts` and `sums` also have an entry for the last one's
// end.
pub type Tally {
  pub readonly size: Size,
  tags: List<u64>,
  starts: List<Int>,  // How many points of the scan come before each cube.
  sums: List<u64>,    // The total of those points' colors.
}

fn Tally.with_room(size: Size) -> Tally {
  Tally {
    size,
    tags: List.filled(size + padding, u64(0)),
    starts: List.filled(size + padding, 0),
    sums: List.filled(size + padding, u64(0)),
  }
}

// Returns a cube for each cell that some of the points are in.
pub simd fn Tally.of_cells(scan: Scan, start: Size, end: Size) -> Tally {
  keys = scan.sorted.keys[start..end]
  joins = scan.joins[start..end]
  var tally = Tally.with_room(joins.count(join => join > 0))
  var sum =
    as_word(scan.totals[start / span]) +% sum_of(scan.sorted.keys[start - start % span..start])
  var next = 0
  for index, key in keys {
    tally.tags[next] = (key & (path_mask | color_mask)) | (u64(joins[index]) <<% join_shift)
    tally.starts[next] = start + index
    tally.sums[next] = sum
    sum +%= widen(key)
    next += Int(joins[index] > 0)
  }

  tally.starts[next] = end
  tally.sums[next] = sum
  if tally.size < keys.size {
    for index in 0..tally.size {
      if tally.starts[index + 1] - tally.starts[index] == 1 { continue }
      tally.tags[index] = (tally.tags[index] & ~color_mask) | tally.average(scan, index, index + 1)
    }
  }

  tally
}

// Joins the tallies of neighboring parts of a scan.
pub fn Tally.joined(take parts: List<Tally>) -> Tally {
  if parts.size == 1 { return parts.remove(0) }

  var tally = Tally.with_room(parts.sum(part => part.size)), at = 0
  for part in parts {
    end = at + part.size
    tally.tags[at..end].copy_from(part.tags[..part.size])
    tally.starts[at..end + 1].copy_from(part.starts[..part.size + 1])
    tally.sums[at..end + 1].copy_from(part.sums[..part.size + 1])
    at = end
  }

  tally
}

pub fn Tally.color(self, index: Int) -> Color {
  tag = @tags[index]
  Color { red: u8.wrap(tag), green: u8.wrap(tag >> 8), blue: u8.wrap(tag >> 16) }
}

// Replaces cubes of the given height with their parents, and returns the bytes of that level.
pub fn Tally.climb(edit self, scan: Scan, height: Int) -> List<u8> {
  // The tags need more of their paths when they pass the buckets, and when they've used them up.
  bucket_height = scan.sorted.bucket_height
  first_refill = min(bucket_height, path_levels)
  used = if height < first_refill { height } else { (height - first_refill) % path_levels }
  if height >= first_refill and used == 0 {
    for index, edit tag in @tags[..@size] {
      path = scan.sorted.path_of(@starts[index], height)
      tag = (tag & ~path_mask) | ((path <<% color_bits) & path_mask)
    }
  }

  var sets = List.filled(@size + padding, u8(0)), is_first = List.filled(@size + padding, u8(1))
  end = (@size + 1).round_up(8)
  mark(@tags[..end], height, used, edit sets[..end], edit is_first[..end])
  is_first[@size..].fill(1)
  parents = count_marks(is_first[..@size])
  families = find_families(self, scan, is_first, edit sets, parents)

  // A child takes at most 24 bits for its color, 48 for its count, and a share of the width's 4.
  var bytes = List.filled(parents + 10 * (@size - parents + families.size) + 16, u8(0))
  bytes.truncate(write_fields(families, edit @tags, @starts, edit bytes, parents))
  keep_firsts(
    is_first[..end],
    edit @tags[..end],
    edit @starts[..end],
    edit @sums[..end],
    edit sets[..end],
  )
  bytes[..parents].copy_from(sets[..parents])
  @size = parents
  bytes
}

// Gives each cube the bit for its octant, and marks those that are their parents' first.
simd fn mark(tags: [u64], height: Int, used: Int, edit sets: [u8], edit is_first: [u8]) {
  require sets.size == tags.size, is_first.size == tags.size, tags.size % 8 == 0
  require 0 <= used < path_levels, 0 <= height < 32

  // A tag's join is in its top bits, so whole tags can be compared.
  lowest_first = u64(height + 2) <<% join_shift
  for at in 0..tags.size by 8 {
    var row = [u64(0); 8]
    for k in 0..8 { row[k] = tags[at + k] }
    for k in 0..8 {
      sets[at + k] = u8.wrap(u64(1) << Int((row[k] >> (color_bits + 3 * used)) & 7))
    }

    for k in 0..8 { is_first[at + k] = u8(row[k] >= lowest_first) }
  }
}

simd fn count_marks(marks: [u8]) -> Size { marks.count(mark => mark != 0) }

// A parent that has several children. An only child is the same as its parent, and takes no work.
data Family { first: Int, size: u32 where 2 <= it <= 8, color: u32 }

// Finds the families, and gives each one's first child the set of all of their octants.
simd fn find_families(
  tally: Tally,
  scan: Scan,
  is_first: [u8],
  edit sets: [u8],
  parents: Size,
) -> List<Family> {
  var families = List<Family>()
  families.reserve_exact(min(parents, tally.size - parents))
  for block in 0..tally.size by 64 {
    marks = is_first[block..block + 65]
    var firsts = masks.bitmask_x64(k => marks[k] > marks[k + 1])
    while firsts != 0 {
      first = block + firsts.trailing_zeros()
      firsts &= firsts - 1
      size = (is_first.load_le64(first + 1).trailing_zeros() >> 3) + 1
      families.push(Family {
        first,
        size: u32(size),
        color: tally.average(scan, first, first + size),
      })
    }
  }

  // Multiplying adds up the bytes of a word in its top one.
  for Family { first, size, .. } in families {
    sets[first] =
      u8(((sets.load_le64(first) <<% (64 - 8 * Int(size))) *% 0x0101_0101_0101_0101) >> 56)
  }

  families
}

// Writes the families' bit fields from `start`, and returns where they end. Each first child is
// left with its parent's color.
simd fn write_fields(
  families: [Family],
  edit tags: [u64],
  starts: [Int],
  edit bytes: [u8],
  start: Size,
) -> Size {
  require starts.size == tags.size

  var writer = Fields { at: start }
  for Family { first, size, color } in families {
    edit own_tags = tags[first..first + 9]
    writer.put_colors(own_tags, size, color, edit bytes)
    writer.put_counts(starts[first..first + 9], size, edit bytes)
    own_tags[0] = (own_tags[0] & ~color_mask) | color
  }

  writer.at + Int(writer.waiting > 0)
}

// Moves the first children together, which makes them the parents.
simd fn keep_firsts(
  is_first: [u8],
  edit tags: [u64],
  edit starts: [Int],
  edit sums: [u64],
  edit sets: [u8],
) {
  require tags.size == is_first.size,
    starts.size == tags.size,
    sums.size == tags.size,
    sets.size == tags.size
  require tags.size % 8 == 0

  var next: Size = 0
  for at in 0..tags.size by 8 {
    // Multiplying gathers the eight marks into the top byte.
    marks = u8((is_first.load_le64(at) *% 0x0102_0408_1020_4080) >> 56)
    pack(row(tags, at), marks, edit tags, next)
    pack(row(starts, at), marks, edit starts, next)
    pack(row(sums, at), marks, edit sums, next)
    pack(row(sets, at), marks, edit sets, next)
    next += marks.count_ones()
  }
}

// Bit fields that are being written. The low `waiting` bits of `word` go in the byte at `at`.
type Fields { at: Int, word: u64 = 0, waiting: Int where 0 <= it < 8 = 0 }

inline fn Fields.put(edit self, value: u64, width: Int, edit bytes: [u8]) {
  require 0 <= width <= 56

  word = @word | (value <<% @waiting)
  bits = @waiting + width
  bytes.store_le64(@at, word)
  self = Fields { at: @at + (bits >> 3), word: word >> (bits & 56), waiting: bits & 7 }
}

inline fn Fields.put_colors(edit self, tags: [u64], size: u32, parent: u32, edit bytes: [u8]) {
  require tags.size >= 8, 2 <= size <= 8

  var codes = [u32(0); 8], all = u32(0)
  for k in 0..8 { codes[k] = u32.wrap(tags[k]) }
  for k in 0..8 { codes[k] = zigzag(codes[k], parent) & lanes_below[size][k] }
  for k in 0..8 { all |= codes[k] }
  width = u8.wrap(all | (all >> 8) | (all >> 16)).bit_width()
  for k in 0..8 {
    code = codes[k]
    codes[k] = (code & 255) | ((((code >> 8) & 255) | ((code >> 16) <<% width)) <<% width)
  }

  // The codes past the last child are zero, and are given no bits.
  step = 3 * width
  @put(u64(width) | (pair(codes, 0, step) <<% width_bits), width_bits + 2 * step, edit bytes)
  @put(pair(codes, 2, step), min(Int(size) - 2, 2) * step, edit bytes)
  if size > 4 {
    @put(pair(codes, 4, step), min(Int(size) - 4, 2) * step, edit bytes)
    @put(pair(codes, 6, step), max(Int(size) - 6, 0) * step, edit bytes)
  }
}

inline fn pair(codes: [u32; 8], first: Int, step: Int) -> u64 {
  u64(codes[first]) | (u64(codes[first + 1]) <<% step)
}

// Returns the zigzag codes of the differences between two colors, in a byte each.
inline fn zigzag(color: u32, from: u32) -> u32 {
  claim reads_back(result, from, color, 0) by bits
  claim reads_back(result, from, color, 8) by bits
  claim reads_back(result, from, color, 16) by bits

  differences = ((color | 0x80_8080) -% (from & 0x7f_7f7f)) ^ ((color ^ ~from) & 0x80_8080)
  signs = (differences >> 7) & 0x01_0101
  ((differences <<% 1) & 0xfe_fefe) ^ ((signs << 8) -% signs)
}

// The codes 0, 1, 2, 3, 4… stand for the differences 0, -1, 1, -2, 2…, which wrap at 256.
spec fn reads_back(codes: u32, from: u32, color: u32, shift: Int) -> Bool {
  require 0 <= shift <= 16

  (code, start) = (u8.wrap(codes >> shift), u8.wrap(from >> shift))
  u8.wrap(color >> shift)
    == if code & 1 == 0 { start +% (code >> 1) } else { start -% (code >> 1) -% 1 }
}

inline fn Fields.put_counts(edit self, starts: [Int], size: u32, edit bytes: [u8]) {
  require starts.size == 9, 2 <= size <= 8

  last = Int(size) - 1
  width = u64(starts[size] - starts[0] - size).bit_width()
  if width > 4 {
    for k in 0..last { @put(u64(starts[k + 1] - starts[k] - 1), width, edit bytes) }
    return
  }

  // Small counts all fit in one lane. The lanes that are masked off may hold anything.
  var extras = [u32(0); 8], all = u32(0)
  for k in 0..8 { extras[k] = u32.wrap(starts[k + 1] -% starts[k] -% 1) }
  for k in 0..8 {
    all |= (extras[k] & lanes_below[last][k]) <<% Int((u32(k) *% u32(width)) & 31)
  }

  @put(u64(all), last * width, edit bytes)
}

// Returns the color of the cubes from `first` up to `end` together, as a tag has it.
inline fn Tally.average(self, scan: Scan, first: Int, end: Int) -> u32 {
  count = @starts[end] - @starts[first]
  if count > span {
    return large_average(
      scan.totals_at(@starts[first], @sums[first]),
      scan.totals_at(@starts[end], @sums[end]),
      count,
    )
  }

  // Halves round up.
  [red, green, blue] =
    channels_of(@sums[end] -% @sums[first] +% u64(count >> 1) *% widen(0x01_0101))
  inverse = inverses[count]
  u32(((red * inverse) >> 32) | (((green * inverse) >> 32) << 8) | (((blue * inverse) >> 32) << 16))
}

// Multiplying by inverses[n] and dropping 32 bits divides by n, exactly, for numbers below 2^20.
const inverses: List<Int> = List.filled_by(span + 1, n => (1 << 32).ceil_div(max(n, 1)))

fn large_average(before: [Int; 3], after: [Int; 3], count: Int) -> u32 {
  var color = 0
  for channel in 0..3 {
    color |= ((after[channel] - before[channel] + count / 2) / count) << (8 * channel)
  }

  u32(color)
}

// Returns the sums of the colors before a point, given their total in one word.
fn Scan.totals_at(self, index: Int, word: u64) -> [Int; 3] {
  known = @totals[index / span]
  plus(known, word -% as_word(known))
}

simd fn sum_of(keys: [u64]) -> u64 {
  var sum = u64(0)
  for key in keys { sum +%= widen(key) }
  sum
}

// Returns a key's color as a total.
inline fn widen(key: u64) -> u64 {
  (key & 0xff) | ((key & 0xff00) << (sum_bits - 8)) | ((key & 0xff_0000) << (2 * sum_bits - 16))
}

fn as_word(sums: [Int; 3]) -> u64 {
  u64(sums[0]) +% (u64(sums[1]) <<% sum_bits) +% (u64(sums[2]) <<% (2 * sum_bits))
}

inline fn channels_of(word: u64) -> [Int; 3] {
  mask = (u64(1) << sum_bits) - 1
  [Int(word & mask), Int((word >> sum_bits) & mask), Int(word >> (2 * sum_bits))]
}

fn plus(sums: [Int; 3], word: u64) -> [Int; 3] {
  [red, green, blue] = channels_of(word)
  [sums[0] + red, sums[1] + green, sums[2] + blue]
}
