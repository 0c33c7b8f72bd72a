// Unpacks the bit fields of a level, which level.stet describes. Each family's place depends on the
// one before it, so they're taken in order.

import masks
import cursor/low_bits
import ./damage { BadFile }
import ./lanes { lanes_below, set_bits }
import ./layer { Counts, Span, padding }

pub const width_bits = 4

// A child's note has its octant in the low three bits, and then these. The top byte counts
// parents, so it goes up by one from each parent of a span to the next.
pub const note_unsplit = 8
pub const note_width_shift = 4
pub const note_parent_shift = 8

// The children of some spans of parents. Each list ends with padding.
pub data Unpacked {
  spans: List<Span>,
  notes: List<u16>,  // These are by slot, as are the codes.
  codes: List<u32>,  // The low bits are the child's color differences, and the rest mean nothing.
  counts: Counts,    // These are by place.
  children: Size,    // How many there are in the whole level.
  size: Size,        // The level's, in bytes.
}

// The parents of a level, and what's to be done with them.
pub data Request {
  // Each is the level's own set, or one child that stands in for a family that isn't to be decoded.
  sets: [u8],
  kept: [u8],  // If a parent has an entry here that isn't 0, its child is marked as unsplit.
  counts: read Counts,
  first: Size,  // The first parent's place, which the counts and spans go by.
  spans: [Span],
  needs_all_counts: Bool,  // If not, children outside the spans are left without counts.
}

// Returns how many members the sets have in all.
pub simd fn members(sets: [u8]) -> Size {
  var total = 0
  for at in 0..sets.size - 7 by 8 { total += sets.load_le64(at).count_ones() }
  total + sets.last_items(sets.size % 8).load_le64_padded().count_ones()
}

pub fn unpack(bytes: [u8], request: Request) -> Unpacked fails BadFile {
  Request { sets, first, .. } = request
  var spans = List<Span>(), end = 0, children = 0, slots = 0
  for parents in request.spans {
    start = parents.place - first
    place = children + members(sets[end..start])
    end = start + parents.size
    size = members(sets[start..end])
    spans.push(Span { place, slot: slots, size })
    (children, slots) = (place + size, slots + size)
  }

  children += members(sets[end..])
  var notes = List.filled(slots + padding, u16(0)), codes = List.filled(slots + padding, u32(0))
  var reader = Reader.new(bytes, sets.size)
  counts = match request.counts {
    :narrow(all) => {
      var own = List.filled(children + padding, u32(0))
      reader.read_narrow(request, all[first..], spans, edit notes, edit codes, edit own)
      Counts.narrow(own)
    }

    :wide(all) => {
      var own = List.filled(children + padding, 0)
      reader.read_wide(request, all[first..], spans, edit notes, edit codes, edit own)
      Counts.of(own)
    }
  }

  if reader.position > 8 * bytes.size { fail :malformed }
  Unpacked { spans, notes, codes, counts, children, size: reader.position.ceil_div(8) }
}

// A family's fields are all in this many bytes, from the one that they start in, with enough after
// them for a vector's load.
const window_size = 64

// `tail` has the last window's worth of the bytes, and then zeros.
type Reader { bytes: [u8], position: Size, tail: [u8; 2 * window_size] }

fn Reader.new(bytes: [u8], parents: Size) -> Reader {
  last = bytes.last_items(window_size)
  var tail = [u8(0); 2 * window_size]
  tail[window_size - last.size..window_size].copy_from(last)
  Reader { bytes, position: 8 * parents, tail }
}

fn Reader.read_narrow(
  edit self,
  request: Request,
  parent_counts: [u32],
  spans: [Span],
  edit notes: [u16],
  edit codes: [u32],
  edit counts: [u32],
) fails BadFile {
  var end = 0, place = 0
  for index in 0..=spans.size {
    // First come the parents between this span and the last.
    start = if index < spans.size {
      request.spans[index].place - request.first
    } else {
      request.sets.size
    }

    if start > end {
      (sets, own_counts) = (@bytes[end..start], parent_counts[end..start + padding])
      @position = if request.needs_all_counts {
        @read_counts(sets, own_counts, edit counts[place..])
      } else {
        @skip(sets, own_counts)
      }
    }

    span = spans.get(index) else break
    end = start + request.spans[index].size
    place = span.place + span.size
    @position = @read_families(
      @bytes[start..end],
      request.sets[start..end],
      only_child_notes(request, start, end),
      parent_counts[start..end + padding],
      edit notes[span.slot..span.slot + span.size + padding],
      edit codes[span.slot..span.slot + span.size + padding],
      edit counts[span.place..place + padding],
    )
  }
}

// Returns the note that each parent's child gets if it's the only one, and then padding.
simd fn only_child_notes(request: Request, start: Size, end: Size) -> List<u16> {
  sets = request.sets[start..end]
  var notes = List.filled(sets.size + padding, u16(0))
  for index, edit note in notes[..sets.size] {
    set = u16(sets[index])
    note = (u16.wrap(index) <<% note_parent_shift)
      | min(set & 0b1010_1010, 1)
      | min(set & 0b1100_1100, 2)
      | min(set & 0b1111_0000, 4)
  }

  if request.kept.slice(start, end) is some(kept) {
    for index, edit note in notes[..kept.size] {
      note = if kept[index] != 0 { (note & ~7) | note_unsplit } else { note }
    }
  }

  notes
}

// Decodes each family with a child in each lane, and returns the position after them. `sets` is
// from the level, and `requested` from the request.
simd fn Reader.read_families(
  self,
  sets: [u8],
  requested: [u8],
  parent_notes: [u16],
  parent_counts: [u32],
  edit notes: [u16],
  edit codes: [u32],
  edit counts: [u32],
) -> Size fails BadFile {
  require requested.size == sets.size, parent_notes.size == sets.size + padding
  require parent_counts.size == parent_notes.size,
    codes.size == notes.size,
    counts.size == notes.size

  var position = @position, next: Size = 0, child: Size = 0
  for block in 0..sets.size by 64 {
    var several = several_in(sets, block)
    decoded = several_in(requested, block)
    while several != 0 {
      bit = several.trailing_zeros()
      several &= several - 1
      parent = block + bit
      if parent >= sets.size { break }
      window = @window(position)
      family = Family.at(window, edit position, sets[parent], parent_counts[parent])
      if (decoded >> bit) & 1 == 0 { continue }

      // The parents since the last family each have one child.
      while parent - next > 16 {
        copy_row(parent_notes, next, edit notes, child)
        copy_row(parent_counts, next, edit counts, child)
        (next, child) = (next + 16, child + 16)
      }

      copy_row(parent_notes, next, edit notes, child)
      copy_row(parent_counts, next, edit counts, child)
      child += parent - next
      if child + 8 > notes.size { panic("there's room for each child") }
      shared = (u16.wrap(parent) <<% note_parent_shift) | (u16(family.width) << note_width_shift)
      for k in 0..8 { notes[child + k] = octants[sets[parent]][k] | shared }
      colors = read_fields(window, family.colors_at, 3 * family.width)
      for k in 0..8 { codes[child + k] = colors[k] }
      family.share_out(window, edit counts[child..child + 8])
      (next, child) = (parent + 1, child + family.size)
    }
  }

  for start in next..sets.size by 16 {
    copy_row(parent_notes, start, edit notes, child + start - next)
    copy_row(parent_counts, start, edit counts, child + start - next)
  }

  position
}

// Does the same for just the counts.
simd fn Reader.read_counts(self, sets: [u8], parent_counts: [u32], edit counts: [u32]) -> Size
    fails BadFile {
  require parent_counts.size == sets.size + padding

  var position = @position, next: Size = 0, child: Size = 0
  for block in 0..sets.size by 64 {
    var several = several_in(sets, block)
    while several != 0 {
      parent = block + several.trailing_zeros()
      several &= several - 1
      window = @window(position)
      family = Family.at(window, edit position, sets[parent], parent_counts[parent])
      while parent - next > 16 {
        copy_row(parent_counts, next, edit counts, child)
        (next, child) = (next + 16, child + 16)
      }

      copy_row(parent_counts, next, edit counts, child)
      child += parent - next
      family.share_out(window, edit counts[child..child + 8])
      (next, child) = (parent + 1, child + family.size)
    }
  }

  for start in next..sets.size by 16 {
    copy_row(parent_counts, start, edit counts, child + start - next)
  }

  position
}

// Returns the position after some parents' fields.
simd fn Reader.skip(self, sets: [u8], parent_counts: [u32]) -> Size fails BadFile {
  var position = @position
  for block in 0..sets.size by 64 {
    var several = several_in(sets, block)
    while several != 0 {
      parent = block + several.trailing_zeros()
      several &= several - 1
      _ = Family.at(@window(position), edit position, sets[parent], parent_counts[parent])
    }
  }

  position
}

inline fn Reader.window(self, position: Size) -> [u8] fails BadFile {
  claim if succeeds { result.size == window_size }

  at = position >> 3
  if at + window_size <= @bytes.size { return @bytes[at..at + window_size] }

  if at > @bytes.size { fail :malformed }
  start = at + window_size - @bytes.size
  @tail[start..start + window_size]
}

// A parent with several children. Each child has one point for certain, and the counts share out
// the spare ones. The positions are in its window.
data Family {
  size: Int where 1 <= it <= 8,
  width: Int where 0 <= it <= 8,
  spare: u32,
  colors_at: Int where 0 <= it <= 7 + width_bits,
  counts_at: Int where 0 <= it <= 7 + width_bits + 3 * 8 * 8,
}

// Moves the position past the family.
inline fn Family.at(window: [u8], edit position: Size, set: u8, count: u32) -> Family
    fails BadFile {
  require window.size == window_size

  size = set.count_ones()
  width = Int((window.load_le32(0) >> (position & 7)) & 15)
  if size == 0 or size > count or width > 8 { fail :malformed }
  spare = u32(count - size)
  colors_at = (position & 7) + width_bits
  position += width_bits + (size - 1) * spare.bit_width() + (3 * size) * width
  Family { size, width, spare, colors_at, counts_at: colors_at + (3 * size) * width }
}

// Writes the children's counts in the first of eight lanes.
inline fn Family.share_out(self, window: [u8], edit counts: [u32]) fails BadFile {
  require window.size == window_size, counts.size == 8

  // A narrow count has at most 29 bits, so seven fields of its width can't overflow a lane.
  count_width = @spare.bit_width()
  var extras = read_fields(window, @counts_at, count_width), sum = u32(0)
  for k in 0..8 {
    extras[k] &= field_masks[count_width] & lanes_below[@size - 1][k]
  }

  for k in 0..8 { sum +%= extras[k] }
  if sum > @spare { fail :malformed }
  for k in 0..8 { counts[k] = extras[k] +% 1 }
  counts[@size - 1] = @spare - sum + 1
}

inline fn has_several(set: u8) -> Bool { set & (set -% 1) != 0 }

// Returns a bit for each of up to 64 sets from `start`, which is set if it has several children.
inline fn several_in(sets: [u8], start: Size) -> u64 {
  if start + 64 <= sets.size { return masks.bitmask_x64(k => has_several(sets[start + k])) }

  var padded = [u8(0); 64]
  padded[..sets.size - start].copy_from(sets[start..])
  masks.bitmask_x64(k => has_several(padded[k]))
}

inline fn copy_row<T: Plain>(from: [T], start: Size, edit to: [T], at: Size) {
  source = from[start..start + 16]
  edit target = to[at..at + 16]
  for k in 0..16 { target[k] = source[k] }
}

// Returns eight fields in a row, each with whatever bits come after it.
inline fn read_fields(window: [u8], position: Int, width: Int) -> [u32; 8] {
  require window.size == window_size, 0 <= position < 8 * (window_size - 36), 0 <= width <= 32

  at = position >> 3
  var lows = [u32(0); 8], highs = [u32(0); 8], found = [u32(0); 8]
  for k in 0..8 { lows[k] = window.load_le32(at + 4 * k) }
  for k in 0..8 { highs[k] = window.load_le32(at + 4 + 4 * k) <<% 1 }
  for k in 0..8 {
    bit = field_starts[width][position & 7][k]
    word = Int((bit >> 5) & 7)
    found[k] = (lows[word] >> Int(bit & 31)) | (highs[word] <<% Int(~bit & 31))
  }

  found
}

// Loading from these tables takes fewer instructions than working things out. This one is by width.
const field_masks: [u32; 33] = make_field_masks()

fn make_field_masks() -> [u32; 33] {
  var table = [u32(0); 33]
  for width, edit mask in table { mask = u32((1 << width) - 1) }
  table
}

// Where eight fields start, by their width and the first one's start.
const field_starts: [[[u32; 8]; 8]; 33] = make_field_starts()

fn make_field_starts() -> [[[u32; 8]; 8]; 33] {
  var table = [[[u32(0); 8]; 8]; 33]
  for width, edit rows in table {
    for first, edit row in rows {
      for k in 0..8 { row[k] = u32(first + k * width) }
    }
  }

  table
}

// For each set, the octants that are in it.
const octants: [[u16; 8]; 256] = make_octants()

fn make_octants() -> [[u16; 8]; 256] {
  var table = [[u16(0); 8]; 256]
  for set, edit row in table {
    for k in 0..8 { row[k] = u16(set_bits[set][k]) }
  }

  table
}

// Does what `read_narrow` does, a field at a time, for counts of any size.
fn Reader.read_wide(
  edit self,
  request: Request,
  parent_counts: [Int],
  spans: [Span],
  edit notes: [u16],
  edit codes: [u32],
  edit counts: [Int],
) fails BadFile {
  all_notes = only_child_notes(request, 0, request.sets.size)
  var child_notes = List<u16>(), child_codes = List<u32>()
  for parent, set in request.sets {
    first = child_notes.size
    size = @bytes[parent].count_ones()
    var spare = parent_counts[parent] - size
    width = if size > 1 { @field(@position, width_bits) } else { 0 }
    if spare < 0 or width > 8 { fail :malformed }
    (colors_at, count_width) = (@position + width_bits, spare.bit_width())
    counts_at = colors_at + 3 * size * width
    if size > 1 { @position = counts_at + (size - 1) * count_width }
    if not has_several(set) {
      child_notes.push(all_notes[parent])
      child_codes.push(0)
      counts[first] = parent_counts[parent]
      continue
    }

    for k in 0..size {
      extra = if k == size - 1 { spare } else { @field(counts_at + k * count_width, count_width) }
      if extra > spare { fail :malformed }
      spare -= extra
      child_notes.push(
        octants[set][k]
          | (u16.wrap(parent) <<% note_parent_shift)
          | (u16(width) << note_width_shift)
      )
      child_codes.push(u32(@field(colors_at + 3 * k * width, 3 * width)))
      counts[first + k] = extra + 1
    }
  }

  for Span { place, slot, size } in spans {
    notes[slot..slot + size].copy_from(child_notes[place..place + size])
    codes[slot..slot + size].copy_from(child_codes[place..place + size])
  }
}

fn Reader.field(self, position: Int, width: Int) -> Int {
  require position >= 0, 0 <= width <= 57

  Int(low_bits.peek_at(@bytes, position) & ((u64(1) << width) - 1))
}
