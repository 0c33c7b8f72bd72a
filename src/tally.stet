// Adds up points into cubes, and cubes into their parents, and codes each level on the way up.
// level.stet describes a level's bytes.
//
// A cube's points are next to each other, so its count and the sums of its colors are differences
// of running totals. Averages come from those and not from the children's averages, so rounding
// errors don't pile up.

part proofs/tally

import masks
import parallel
import ./families { has_octant, members_below, one_more_member }
import ./fields { width_bits }
import ./geometry { Color }
import ./lanes { lanes_below, pack, row }
import ./point_keys { color_bits }
import ./tree_order { Sorted }

// Totals are kept in one word, with this many bits for each of red, green and blue. The word wraps,
// but the difference of two is exact if they're at most `span` points apart.
const sum_bits = 21
const span = 4096

// A sorted scan, with all that's needed to tally any part of it.
pub type Scan {
  sorted: Sorted,
  pub readonly joins: List<u8>,
  totals: List<[Int; 3]>,  // The sums of the colors before each multiple of `span` points.
}

pub fn Scan.of(take sorted: Sorted) -> Scan {
  var totals: List<[Int; 3]> = [[0; 3]]
  for word in parallel.map(sorted.keys.chunks(span).list(), keys => sum_of(keys)) {
    totals.push(plus(totals[totals.size - 1], word))
  }

  Scan { joins: sorted.joins(), sorted, totals }
}

// A cube's tag has its color, then its octant and those of some cubes above it, and then the height
// at which it joins the cube before it.
const path_levels = 11
const join_shift = color_bits + 3 * path_levels
const color_mask: u64 = (1 << color_bits) - 1
const path_mask: u64 = (1 << join_shift) - (1 << color_bits)

// Cubes are read up to 64 at a time, so each list has spare room at its end.
const padding = 64

// Cubes of one height, in tree order. `starts` and `sums` also have an entry for the last one's
// end.
pub type Tally {
  pub readonly size: Size,
  tags: List<u64>,
  starts: List<Int>,  // How many points of the scan come before each cube.
  sums: List<u64>,    // The total of those points' colors.
}

fn Tally.with_room(size: Size) -> Tally {
  Tally {
    size,
    tags: List.filled(size + padding, u64(0)),
    starts: List.filled(size + padding, 0),
    sums: List.filled(size + padding, u64(0)),
  }
}

// Returns a cube for each cell that some of the points are in.
pub simd fn Tally.of_cells(scan: Scan, start: Size, end: Size) -> Tally {
  require start <= end <= scan.joins.size, end <= scan.sorted.keys.size

  // Each point that's the first in its cell starts a cube, and there are no others.
  spec firsts = scan.joins[start..end]
  claim result.size == marked_before(firsts, firsts.size)
  claim result.has_cells(scan.sorted.keys[start..end], firsts, start, firsts.size)

  keys = scan.sorted.keys[start..end]
  joins = scan.joins[start..end]
  var tally = Tally.with_room(joins.count(join => join != 0))
  var sum =
    as_word(scan.totals[start / span]) +% sum_of(scan.sorted.keys[start - start % span..start])
  var next = 0
  for index, key in keys {
    invariant next == marked_before(joins, index) and tally.has_cells(keys, joins, start, index)

    proof marks_are_in_order(joins, index)
    tally.tags[next] = tag_of(key, joins[index])
    tally.starts[next] = start + index
    tally.sums[next] = sum
    sum +%= widen(key)
    next += Int(joins[index] > 0)
  }

  tally.starts[next] = end
  tally.sums[next] = sum
  if tally.size < keys.size {
    for index in 0..tally.size {
      invariant tally.has_cells(keys, joins, start, joins.size)

      if tally.starts[index + 1] - tally.starts[index] == 1 { continue }
      tally.tags[index] = with_color(tally.tags[index], tally.average(scan, index, index + 1))
    }
  }

  tally
}

// Whether each of the first `done` keys that's marked has a cube, which has its path.
pub spec fn Tally.has_cells(self, keys: [u64], marks: [u8], start: Int, done: Int) -> Bool {
  done <= min(keys.size, marks.size) and every i in 0..done {
    place = marked_before(marks, i)
    marks[i] == 0
      or (place < min(@tags.size, @starts.size)
        and @starts[place] == start + i
        and @tags[place] & path_mask == keys[i] & path_mask)
  }
}

// How many of the marks before `end` aren't 0.
pub spec fn marked_before(marks: [u8], end: Int) -> Int {
  claim 0 <= result <= max(end, 0)
  claim if 0 <= end <= marks.size { result == marks[..end].count(mark => mark != 0) }

  if 0 < end <= marks.size { marked_before(marks, end - 1) + Int(marks[end - 1] != 0) } else { 0 }
}

inline fn tag_of(key: u64, join: u8) -> u64 {
  claim result & path_mask == key & path_mask by bits

  (key & (path_mask | color_mask)) | (u64(join) <<% join_shift)
}

inline fn with_color(tag: u64, color: u32) -> u64 {
  claim result & path_mask == tag & path_mask by bits

  (tag & ~color_mask) | (color & color_mask)
}

// Joins the tallies of neighboring parts of a scan.
pub fn Tally.joined(take parts: List<Tally>) -> Tally {
  if parts.size == 1 { return parts.remove(0) }

  var tally = Tally.with_room(parts.sum(part => part.size)), at = 0
  for part in parts {
    end = at + part.size
    tally.tags[at..end].copy_from(part.tags[..part.size])
    tally.starts[at..end + 1].copy_from(part.starts[..part.size + 1])
    tally.sums[at..end + 1].copy_from(part.sums[..part.size + 1])
    at = end
  }

  tally
}

pub fn Tally.color(self, index: Int) -> Color {
  tag = @tags[index]
  Color { red: u8.wrap(tag), green: u8.wrap(tag >> 8), blue: u8.wrap(tag >> 16) }
}

// Replaces cubes of the given height with their parents, and returns the bytes of that level.
pub fn Tally.climb(edit self, scan: Scan, height: Int) -> List<u8> {
  // The tags need more of their paths when they pass the buckets, and when they've used them up.
  bucket_height = scan.sorted.bucket_height
  first_refill = min(bucket_height, path_levels)
  used = if height < first_refill { height } else { (height - first_refill) % path_levels }
  if height >= first_refill and used == 0 {
    for index, edit tag in @tags[..@size] {
      path = scan.sorted.path_of(@starts[index], height)
      tag = (tag & ~path_mask) | ((path <<% color_bits) & path_mask)
    }
  }

  @code_level(scan, height, used)
}

// Whether the cube with a tag is its parent's first child, and the bit for its octant.
spec fn is_first_child(tag: u64, height: Int) -> Bool { tag >> join_shift >= height + 2 }

spec fn octant_of(tag: u64, used: Int) -> Int {
  if 0 <= used < path_levels { Int((tag >> (color_bits + 3 * used)) & 7) } else { 0 }
}

// The set of the octants of a cube and its later siblings.
spec fn set_from(tags: [u64], height: Int, used: Int, index: Int) -> u8 {
  decreases tags.size - index

  if not (0 <= index < tags.size) { return 0 }
  is_last = index + 1 == tags.size or is_first_child(tags[index + 1], height)
  (u8(1) << octant_of(tags[index], used))
    | if is_last { 0 } else { set_from(tags, height, used, index + 1) }
}

// The sets of the parents of the first `done` cubes.
spec fn sets_of(tags: [u64], height: Int, used: Int, done: Int) -> [u8] {
  if not (0 < done <= tags.size) { return [] }
  earlier = sets_of(tags, height, used, done - 1)
  if is_first_child(tags[done - 1], height) {
    earlier + [set_from(tags, height, used, done - 1)]
  } else {
    earlier
  }
}

// `used` is how many of each tag's octants are below this height.
fn Tally.code_level(edit self, scan: Scan, height: Int, used: Int) -> List<u8> {
  require @size <= @tags.size

  // The level begins with each parent's set of just its own children's octants.
  spec tags = (old @tags)[..old @size]
  claim @size <= result.size and result[..@size] == sets_of(tags, height, used, tags.size)

  var sets = List.filled(@size + padding, u8(0)), is_first = List.filled(@size + padding, u8(1))
  end = (@size + 1).round_up(8)
  mark(@tags[..end], height, used, edit sets[..end], edit is_first[..end])
  is_first[@size..].fill(1)
  parents = count_marks(is_first[..@size])
  families = find_families(self, scan, is_first, parents)
  unite_sets(families, proof_only(tags), proof_only(is_first), height, used, edit sets)
  spec united = sets

  // A child takes at most 24 bits for its color, 48 for its count, and a share of the width's 4.
  var bytes = List.filled(parents + 10 * (@size - parents + families.size) + 16, u8(0))
  bytes.truncate(write_fields(families, edit @tags, @starts, edit bytes, parents))
  keep_firsts(
    is_first[..end],
    edit @tags[..end],
    edit @starts[..end],
    edit @sums[..end],
    edit sets[..end],
  )
  proof {
    sets_are_kept(tags, height, used, is_first[..end], united[..end], sets[..end], tags.size)
  }

  bytes[..parents].copy_from(sets[..parents])
  @size = parents
  bytes
}

// Gives each cube the bit for its octant, and marks those that are their parents' first.
simd fn mark(tags: [u64], height: Int, used: Int, edit sets: [u8], edit is_first: [u8]) {
  require sets.size == tags.size, is_first.size == tags.size, tags.size % 8 == 0
  require 0 <= used < path_levels, 0 <= height < 32
  claim every i in 0..tags.size { is_marked(tags[i], height, used, sets[i], is_first[i]) }

  var at: Size = 0
  while at + 8 <= tags.size {
    invariant at % 8 == 0 and at <= tags.size

    var row = [u64(0); 8]
    for k in 0..8 { row[k] = tags[at + k] }
    mark_octants(row, used, edit sets[at..at + 8])
    mark_firsts(row, height, edit is_first[at..at + 8])
    at += 8
  }
}

inline fn mark_octants(tags: [u64; 8], used: Int, edit sets: [u8]) {
  require sets.size == 8, 0 <= used < path_levels
  claim every k in 0..8 { sets[k] == u8(1) << octant_of(tags[k], used) }

  for k in 0..8 { sets[k] = octant_bit(tags[k], used) }
}

inline fn octant_bit(tag: u64, used: Int) -> u8 {
  require 0 <= used < path_levels
  claim result == u8(1) << octant_of(tag, used) by bits

  u8.wrap(u64(1) << Int((tag >> (color_bits + 3 * used)) & 7))
}

inline fn mark_firsts(tags: [u64; 8], height: Int, edit is_first: [u8]) {
  require is_first.size == 8, 0 <= height < 32
  claim every k in 0..8 { is_first[k] == u8(is_first_child(tags[k], height)) }

  // A tag's join is in its top bits, so whole tags can be compared.
  lowest_first = u64(height + 2) << join_shift
  for k in 0..8 { is_first[k] = u8(tags[k] >= lowest_first) }
}

simd fn count_marks(marks: [u8]) -> Size { marks.count(mark => mark != 0) }

// A parent that has several children. An only child is the same as its parent, and takes no work.
data Family { first: Int, size: u32 where 2 <= it <= 8, color: u32 }

simd fn find_families(tally: Tally, scan: Scan, is_first: [u8], parents: Size) -> List<Family> {
  proved require tally.size < is_first.size,
    every i, mark in is_first { mark == 1 or (mark == 0 and i < tally.size) }
  claim are_families(result, is_first, tally.size)

  var families = List<Family>()
  families.reserve_exact(min(parents, tally.size - parents))
  var block: Size = 0
  while block < tally.size {
    marks = is_first[block..block + 65]
    var firsts = masks.bitmask_x64(k => marks[k] > marks[k + 1])
    spec var seen: Int = block
    while firsts != 0 {
      invariant block <= seen <= block + 64 and are_families(families, is_first, seen)
      invariant has_firsts(firsts, is_first, block, seen)

      first = block + masks.first_set_bit(firsts)
      proof pass_only_children(families, is_first, firsts, block, seen, first)
      prove starts_family(is_first, first) and seen <= first
      firsts = masks.clear_first_set_bit(firsts)
      size = family_size(is_first, first)
      family = Family { first, size: u32(size), color: tally.average(scan, first, first + size) }
      proof add_family(families, is_first, family)
      families.push(family)
      spec seen = first + 1
    }

    block += 64
  }

  families
}

// Returns how far it is to the next mark, or 9 if that's over 8.
inline fn family_size(is_first: [u8], first: Size) -> Int {
  require first + 9 <= is_first.size
  claim 1 <= result <= 9 and (result == 9 or is_first[first + result] != 0)
  claim every i in first + 1..first + result { is_first[i] == 0 }

  word = is_first.load_le64(first + 1)
  zeros = word.trailing_zeros() >> 3
  prove every k in 0..8 {
    (k >= zeros or byte_of(word, k) == 0) and (k != zeros or byte_of(word, k) != 0)
  } by bits

  zeros + 1
}

// Gives each family's first child the set of all of their octants.
simd fn unite_sets(
  families: [Family],
  tags: ProofOnly<List<u64>>,
  marks: ProofOnly<List<u8>>,
  height: Int,
  used: Int,
  edit sets: [u8],
) {
  proved require are_marks(marks, tags, height),
    are_families(families, marks, tags.size),
    tags.size <= sets.size
  proved require every i in 0..tags.size { sets[i] == u8(1) << octant_of(tags[i], used) }
  claim every i in 0..tags.size { marks[i] == 0 or sets[i] == set_from(tags, height, used, i) }

  for index, Family { first, size, .. } in families {
    proof only_children_are_united(
      sets,
      marks,
      tags,
      height,
      used,
      after_family(families, index),
      first,
    )
    proof family_is_united(sets, marks, tags, height, used, first, first + size)
    sets[first] = union_at(sets, first, Int(size))
  }
}

inline fn union_at(sets: [u8], first: Int, size: Int) -> u8 {
  require 0 <= first <= sets.size - 8, 2 <= size <= 8
  claim result == union_of(sets, first, first + size)

  word = sets.load_le64(first)
  proof bytes_unite(sets, first, size, word, 0)
  union_in(word, size)
}

// Returns the union of a word's lowest bytes.
inline fn union_in(word: u64, size: Int) -> u8 {
  require 2 <= size <= 8
  claim result == union_of_bytes(word, 0, size) by bits

  eight = word <<% (64 - 8 * size)
  four = eight | (eight >> 32)
  two = four | (four >> 16)
  u8.wrap(two | (two >> 8))
}

// Writes the families' bit fields from `start`, and returns where they end. Each first child is
// left with its parent's color.
simd fn write_fields(
  families: [Family],
  edit tags: [u64],
  starts: [Int],
  edit bytes: [u8],
  start: Size,
) -> Size {
  require starts.size == tags.size

  var writer = Fields { at: start }
  for Family { first, size, color } in families {
    edit own_tags = tags[first..first + 9]
    writer.put_colors(own_tags, size, color, edit bytes)
    writer.put_counts(starts[first..first + 9], size, edit bytes)
    own_tags[0] = with_color(own_tags[0], color)
  }

  writer.at + Int(writer.waiting > 0)
}

// Moves the first children together, which makes them the parents.
simd fn keep_firsts(
  is_first: [u8],
  edit tags: [u64],
  edit starts: [Int],
  edit sums: [u64],
  edit sets: [u8],
) {
  require tags.size == is_first.size,
    starts.size == tags.size,
    sums.size == tags.size,
    sets.size == tags.size
  require tags.size % 8 == 0
  proved require every mark in is_first { mark <= 1 }
  claim are_kept(is_first, old tags, tags, tags.size)
    and are_kept(is_first, old starts, starts, tags.size)
  claim are_kept(is_first, old sums, sums, tags.size)
    and are_kept(is_first, old sets, sets, tags.size)

  var next: Size = 0, at: Size = 0
  while at + 8 <= tags.size {
    invariant at % 8 == 0 and at <= tags.size and next == marked_before(is_first, at)

    marks = gather_marks(is_first, at)
    keep_row(is_first, proof_only(old tags), marks, at, next, edit tags)
    keep_row(is_first, proof_only(old starts), marks, at, next, edit starts)
    keep_row(is_first, proof_only(old sums), marks, at, next, edit sums)
    keep_row(is_first, proof_only(old sets), marks, at, next, edit sets)
    next += marks.count_ones()
    at += 8
  }
}

inline fn gather_marks(is_first: [u8], at: Size) -> u8 {
  require at + 8 <= is_first.size
  proved require every mark in is_first { mark <= 1 }
  claim has_marks(result, is_first, at)

  proof loaded_word_has_bytes(is_first, at)
  low_bits_of(is_first.load_le64(at))
}

// Multiplying gathers a bit from each byte into the top one.
inline fn low_bits_of(word: u64) -> u8 {
  claim if every k in 0..8 { byte_of(word, k) <= 1 } {
    every k in 0..8 { has_octant(result, k) == (byte_of(word, k) != 0) }
  } by bits

  u8((word *% 0x0102_0408_1020_4080) >> 56)
}

inline fn keep_row<T: Plain>(
  is_first: [u8],
  before: ProofOnly<List<T>>,
  marks: u8,
  at: Size,
  next: Size,
  edit items: [T],
) {
  proved require has_marks(marks, is_first, at),
    next == marked_before(is_first, at),
    are_kept(is_first, before, items, at)
  claim are_kept(is_first, before, items, at + 8)

  pack(row(items, at), marks, edit items, next)
  prove every i in at..at + 8 {
    is_first[i] == 0 or identical(items[marked_before(is_first, i)], before[i])
  } by {
    marks_are_counted(is_first, at, marks, i - at)
  }
}

// Bit fields that are being written. The low `waiting` bits of `word` go in the byte at `at`.
type Fields { at: Int, word: u64 = 0, waiting: Int where 0 <= it < 8 = 0 }

inline fn Fields.put(edit self, value: u64, width: Int, edit bytes: [u8]) {
  require 0 <= width <= 56

  word = @word | (value <<% @waiting)
  bits = @waiting + width
  bytes.store_le64(@at, word)
  self = Fields { at: @at + (bits >> 3), word: word >> (bits & 56), waiting: bits & 7 }
}

inline fn Fields.put_colors(edit self, tags: [u64], size: u32, parent: u32, edit bytes: [u8]) {
  require tags.size >= 8, 2 <= size <= 8

  var codes = [u32(0); 8], all = u32(0)
  for k in 0..8 { codes[k] = u32.wrap(tags[k]) }
  for k in 0..8 { codes[k] = zigzag(codes[k], parent) & lanes_below[size][k] }
  for k in 0..8 { all |= codes[k] }
  width = u8.wrap(all | (all >> 8) | (all >> 16)).bit_width()
  for k in 0..8 {
    code = codes[k]
    codes[k] = (code & 255) | ((((code >> 8) & 255) | ((code >> 16) <<% width)) <<% width)
  }

  // The codes past the last child are zero, and are given no bits.
  step = 3 * width
  @put(u64(width) | (pair(codes, 0, step) <<% width_bits), width_bits + 2 * step, edit bytes)
  @put(pair(codes, 2, step), min(Int(size) - 2, 2) * step, edit bytes)
  if size > 4 {
    @put(pair(codes, 4, step), min(Int(size) - 4, 2) * step, edit bytes)
    @put(pair(codes, 6, step), max(Int(size) - 6, 0) * step, edit bytes)
  }
}

inline fn pair(codes: [u32; 8], first: Int, step: Int) -> u64 {
  u64(codes[first]) | (u64(codes[first + 1]) <<% step)
}

// Returns the zigzag codes of the differences between two colors, in a byte each.
inline fn zigzag(color: u32, from: u32) -> u32 {
  claim reads_back(result, from, color, 0) by bits
  claim reads_back(result, from, color, 8) by bits
  claim reads_back(result, from, color, 16) by bits

  differences = ((color | 0x80_8080) -% (from & 0x7f_7f7f)) ^ ((color ^ ~from) & 0x80_8080)
  signs = (differences >> 7) & 0x01_0101
  ((differences <<% 1) & 0xfe_fefe) ^ ((signs << 8) -% signs)
}

// The codes 0, 1, 2, 3, 4… stand for the differences 0, -1, 1, -2, 2…, which wrap at 256.
spec fn reads_back(codes: u32, from: u32, color: u32, shift: Int) -> Bool {
  require 0 <= shift <= 16

  (code, start) = (u8.wrap(codes >> shift), u8.wrap(from >> shift))
  u8.wrap(color >> shift)
    == if code & 1 == 0 { start +% (code >> 1) } else { start -% (code >> 1) -% 1 }
}

inline fn Fields.put_counts(edit self, starts: [Int], size: u32, edit bytes: [u8]) {
  require starts.size == 9, 2 <= size <= 8

  last = Int(size) - 1
  width = u64(starts[size] - starts[0] - size).bit_width()
  if width > 4 {
    for k in 0..last { @put(u64(starts[k + 1] - starts[k] - 1), width, edit bytes) }
    return
  }

  // Small counts all fit in one lane. The lanes that are masked off may hold anything.
  var extras = [u32(0); 8], all = u32(0)
  for k in 0..8 { extras[k] = u32.wrap(starts[k + 1] -% starts[k] -% 1) }
  for k in 0..8 {
    all |= (extras[k] & lanes_below[last][k]) <<% Int((u32(k) *% u32(width)) & 31)
  }

  @put(u64(all), last * width, edit bytes)
}

// Returns the color of the cubes from `first` up to `end` together, as a tag has it.
inline fn Tally.average(self, scan: Scan, first: Int, end: Int) -> u32 {
  count = @starts[end] - @starts[first]
  if count > span {
    return large_average(
      scan.totals_at(@starts[first], @sums[first]),
      scan.totals_at(@starts[end], @sums[end]),
      count,
    )
  }

  // Halves round up.
  [red, green, blue] = with_halves(@sums[end] -% @sums[first], count)
  u32(quotient(red, count) | (quotient(green, count) << 8) | (quotient(blue, count) << 16))
}

inline fn with_halves(word: u64, count: Int) -> [Int; 3] {
  channels_of(word +% u64(count >> 1) *% widen(0x01_0101))
}

inline fn quotient(sum: Int, count: Int) -> Int { (sum * inverses[count]) >> 32 }

// For up to `span` points of any colors, no channel of a word spills into the next, and multiplying
// gives the exact rounded average.
pub proof fn small_averages_are_exact(count: Int, sums: [Int; 3], channel: Int) {
  require 1 <= count <= span, 0 <= channel < 3, every sum in sums { 0 <= sum <= 255 * count }
  claim quotient(with_halves(as_word(sums), count)[channel], count)
    == (sums[channel] + count / 2) / count

  prove with_halves(as_word(sums), count)[channel] == sums[channel] + count / 2

  multiplying_divides(sums[channel] + count / 2, count)
}

// Multiplying by inverses[n] and dropping 32 bits divides by n, exactly, for numbers below 2^20.
const inverses: List<Int> = List.filled_by(span + 1, n => (1 << 32).ceil_div(max(n, 1)))

fn large_average(before: [Int; 3], after: [Int; 3], count: Int) -> u32 {
  var color = 0
  for channel in 0..3 {
    color |= ((after[channel] - before[channel] + count / 2) / count) << (8 * channel)
  }

  u32(color)
}

// Returns the sums of the colors before a point, given their total in one word.
fn Scan.totals_at(self, index: Int, word: u64) -> [Int; 3] {
  known = @totals[index / span]
  plus(known, word -% as_word(known))
}

simd fn sum_of(keys: [u64]) -> u64 {
  var sum = u64(0)
  for key in keys { sum +%= widen(key) }
  sum
}

// Returns a key's color as a total.
inline fn widen(key: u64) -> u64 {
  (key & 0xff) | ((key & 0xff00) << (sum_bits - 8)) | ((key & 0xff_0000) << (2 * sum_bits - 16))
}

fn as_word(sums: [Int; 3]) -> u64 {
  u64(sums[0]) +% (u64(sums[1]) <<% sum_bits) +% (u64(sums[2]) <<% (2 * sum_bits))
}

inline fn channels_of(word: u64) -> [Int; 3] {
  mask = (u64(1) << sum_bits) - 1
  [Int(word & mask), Int((word >> sum_bits) & mask), Int(word >> (2 * sum_bits))]
}

fn plus(sums: [Int; 3], word: u64) -> [Int; 3] {
  [red, green, blue] = channels_of(word)
  [sums[0] + red, sums[1] + green, sums[2] + blue]
}
