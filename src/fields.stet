// Unpacks the bit fields of a level, which level.stet describes.

import hint
import masks
import cursor/low_bits
import ./damage { BadFile }
import ./lanes { lanes_below, set_bits }
import ./layer { Counts, padding }

pub const width_bits = 4

// A child's note has its octant in the low three bits, and then these. Of its parent's number in
// the level, it has the low byte.
pub const note_unsplit = 8
pub const note_width_shift = 4
pub const note_parent_shift = 8

// Each list has an entry for each child, and then padding.
pub data Unpacked {
  notes: List<u16>,
  codes: List<u32>,  // The low bits are the child's color differences, and the rest mean nothing.
  counts: Counts,
  size: Size,  // The level's, in bytes.
}

// Returns how many members the sets have in all.
pub simd fn members(sets: [u8]) -> Size {
  var total = 0
  for at in 0..sets.size - 7 by 8 { total += sets.load_le64(at).count_ones() }
  total + sets.last_items(sets.size % 8).load_le64_padded().count_ones()
}

// Each of `sets` is the level's own, or one of its children that stands in for a family that isn't
// to be decoded. That child is marked as unsplit if the parent has an entry in `kept` that isn't 0.
// The parents' counts begin at `first`.
pub fn unpack(bytes: [u8], sets: [u8], kept: [u8], counts: Counts, first: Size) -> Unpacked
    fails BadFile {
  parent_notes = only_child_notes(sets, kept)
  room = members(sets) + padding
  var notes = List.filled(room, u16(0)), codes = List.filled(room, u32(0))
  end = first + sets.size + padding
  match counts {
    :narrow(all) => {
      var own = List.filled(room, u32(0))
      size =
        unpack_narrow(bytes, sets, parent_notes, all[first..end], edit notes, edit codes, edit own)
      Unpacked { notes, codes, counts: :narrow(own), size }
    }

    :wide(all) => {
      var own = List.filled(room, 0)
      size =
        unpack_wide(bytes, sets, parent_notes, all[first..end], edit notes, edit codes, edit own)
      Unpacked { notes, codes, counts: Counts.of(own), size }
    }
  }
}

// Returns the note that each parent's child gets if it's the only one, and then padding.
simd fn only_child_notes(sets: [u8], kept: [u8]) -> List<u16> {
  var notes = List.filled(sets.size + padding, u16(0))
  for index, edit note in notes[..sets.size] {
    set = u16(sets[index])
    note = (u16.wrap(index) <<% note_parent_shift)
      | min(set & 0b1010_1010, 1)
      | min(set & 0b1100_1100, 2)
      | min(set & 0b1111_0000, 4)
  }

  for index, edit note in notes[..kept.size] {
    note = if kept[index] != 0 { (note & ~7) | note_unsplit } else { note }
  }

  notes
}

// A family's fields are all in this many bytes, from the one that they start in, with enough after
// them for a vector's load.
const window_size = 64

// Decodes each family with a child in each lane, and returns the level's size.
simd fn unpack_narrow(
  bytes: [u8],
  sets: [u8],
  parent_notes: [u16],
  parent_counts: [u32],
  edit notes: [u16],
  edit codes: [u32],
  edit counts: [u32],
) -> Size fails BadFile {
  require sets.size <= bytes.size, parent_notes.size == sets.size + padding
  require parent_counts.size == parent_notes.size,
    codes.size == notes.size,
    counts.size == notes.size

  tail_start = max(bytes.size - window_size, 0)
  var tail = [u8(0); 2 * window_size]
  tail[..bytes.size - tail_start].copy_from(bytes[tail_start..])

  // A child's place is `extra` more than its parent's, for the families that have been passed.
  var position: Size = 8 * sets.size, next: Size = 0, extra: Size = 0
  for block in 0..sets.size by 64 {
    var several = several_in(bytes[..sets.size], block)
    while several != 0 {
      parent = block + several.trailing_zeros()
      several &= several - 1
      at = position >> 3
      window = if at + window_size <= bytes.size {
        bytes[at..at + window_size]
      } else {
        hint.cold_path()
        if at > bytes.size { fail :malformed }
        tail[at - tail_start..at - tail_start + window_size]
      }

      // Each child has one point for certain, and the counts share out the spare ones.
      set = bytes[parent]
      size = set.count_ones()
      spare = Int(parent_counts[parent]) - size
      width = Int((window.load_le16(0) >> (position & 7)) & 15)
      if spare < 0 or width > 8 or size == 0 { fail :malformed }
      count_width = spare.bit_width()
      colors_at = (position & 7) + width_bits
      counts_at = colors_at + 3 * size * width
      position = (position & ~7) + (size - 1) * count_width + counts_at
      if sets[parent] != set { continue }

      // The parents since the last family each have one child.
      loop {
        copy_row(parent_notes, next, edit notes, next + extra)
        copy_row(parent_counts, next, edit counts, next + extra)
        next += 16
        if next >= parent { break }
      }

      child = parent + extra
      if child + 8 > notes.size { panic("there's room for each child") }
      shared = (u16.wrap(parent) <<% note_parent_shift) | (u16(width) << note_width_shift)
      for k in 0..8 { notes[child + k] = octants[set][k] | shared }
      colors = read_fields(window, colors_at, 3 * width)
      for k in 0..8 { codes[child + k] = colors[k] }

      var extras = read_fields(window, counts_at, count_width), sum = u32(0)
      for k in 0..8 {
        extras[k] &= field_masks[count_width] & lanes_below[size - 1][k]
      }

      for k in 0..8 { sum +%= extras[k] }
      if sum > spare { fail :malformed }
      for k in 0..8 { counts[child + k] = extras[k] +% 1 }
      counts[child + size - 1] = u32(spare - sum) +% 1
      next = parent + 1
      extra += size - 1
    }
  }

  for start in next..sets.size by 16 {
    copy_row(parent_notes, start, edit notes, start + extra)
    copy_row(parent_counts, start, edit counts, start + extra)
  }

  if position > 8 * bytes.size { fail :malformed }
  position.ceil_div(8)
}

inline fn has_several(set: u8) -> Bool { set & (set -% 1) != 0 }

// Returns a bit for each of up to 64 sets from `start`, which is set if it has several children.
inline fn several_in(sets: [u8], start: Size) -> u64 {
  if start + 64 <= sets.size { return masks.bitmask_x64(k => has_several(sets[start + k])) }

  var padded = [u8(0); 64]
  padded[..sets.size - start].copy_from(sets[start..])
  masks.bitmask_x64(k => has_several(padded[k]))
}

inline fn copy_row<T: Plain>(from: [T], start: Size, edit to: [T], at: Size) {
  source = from[start..start + 16]
  edit target = to[at..at + 16]
  for k in 0..16 { target[k] = source[k] }
}

// Returns eight fields in a row, each with whatever bits come after it.
inline fn read_fields(window: [u8], position: Int, width: Int) -> [u32; 8] {
  require window.size == window_size, 0 <= position < 8 * (window_size - 36), 0 <= width <= 32

  at = position >> 3
  var lows = [u32(0); 8], highs = [u32(0); 8], found = [u32(0); 8]
  for k in 0..8 { lows[k] = window.load_le32(at + 4 * k) }
  for k in 0..8 { highs[k] = window.load_le32(at + 4 + 4 * k) <<% 1 }
  for k in 0..8 {
    bit = u32(position & 7) +% field_starts[width][k]
    word = Int((bit >> 5) & 7)
    found[k] = (lows[word] >> Int(bit & 31)) | (highs[word] <<% Int(~bit & 31))
  }

  found
}

// These are by a field's width. Loading them takes fewer instructions than working them out.
const field_masks: List<u32> = List.filled_by(33, width => u32((1 << width) - 1))

const field_starts: List<[u32; 8]> = List.filled_by(33, width => {
  var starts = [u32(0); 8]
  for k in 0..8 { starts[k] = u32(k * width) }
  starts
})

// For each set, the octants that are in it.
const octants: List<[u16; 8]> = set_bits.map(bits => {
  var own = [u16(0); 8]
  for k in 0..8 { own[k] = u16(bits[k]) }
  own
})

// Does the same a field at a time, for counts of any size.
fn unpack_wide(
  bytes: [u8],
  sets: [u8],
  parent_notes: [u16],
  parent_counts: [Int],
  edit notes: [u16],
  edit codes: [u32],
  edit counts: [Int],
) -> Size fails BadFile {
  var position = 8 * sets.size, child = 0
  for parent, set in sets {
    (notes[child], counts[child]) = (parent_notes[parent], parent_counts[parent])
    size = bytes[parent].count_ones()
    if size > 1 {
      var spare = parent_counts[parent] - size
      width = field(bytes, position, width_bits)
      if spare < 0 or width > 8 { fail :malformed }
      count_width = spare.bit_width()
      colors_at = position + width_bits
      counts_at = colors_at + 3 * size * width
      position = counts_at + (size - 1) * count_width
      for k in 0..(if set == bytes[parent] { size } else { 0 }) {
        extra = if k == size - 1 {
          spare
        } else {
          field(bytes, counts_at + k * count_width, count_width)
        }

        if extra > spare { fail :malformed }
        spare -= extra
        notes[child + k] = octants[set][k]
          | (u16.wrap(parent) <<% note_parent_shift)
          | (u16(width) << note_width_shift)
        codes[child + k] = u32(field(bytes, colors_at + 3 * k * width, 3 * width))
        counts[child + k] = extra + 1
      }
    }

    child += set.count_ones()
  }

  if position > 8 * bytes.size { fail :malformed }
  position.ceil_div(8)
}

fn field(bytes: [u8], position: Int, width: Int) -> Int {
  require position >= 0, 0 <= width <= 57

  Int(low_bits.peek_at(bytes, position) & ((u64(1) << width) - 1))
}
