// Helpers for working on eight items at a time, which a `simd fn` does with one vector.

import ./families { has_octant, members_below }

// For each byte, the positions of its set bits. For a set of children, those are their octants.
pub const set_bits: [[u32; 8]; 256] = make_set_bits()

fn make_set_bits() -> [[u32; 8]; 256] {
  var table = [[u32(0); 8]; 256]
  for byte, edit positions in table {
    for index, bit in [0, 1, 2, 3, 4, 5, 6, 7].filter(bit => (byte >> bit) & 1 == 1) {
      positions[index] = u32(bit)
    }
  }

  table
}

// Row n has all bits set in its first n lanes, and none in the others.
pub const lanes_below: [[u32; 8]; 9] = make_lanes_below()

fn make_lanes_below() -> [[u32; 8]; 9] {
  var table = [[u32(0); 8]; 9]
  for count, edit lanes in table { lanes[..count].fill(u32.max_value()) }
  table
}

// Returns eight items, from `at` on.
pub inline fn row<T: Plain>(items: [T], at: Int) -> [T; 8] {
  claim 0 <= at <= items.size - 8 and every k in 0..8 { identical(result[k], items[at + k]) }

  own = items[at..at + 8]
  var found = [own[0]; 8]
  for k in 0..8 { found[k] = own[k] }
  found
}

// Writes the lanes that are in a set next to each other, from `at` on. The rest of the eight items
// there are overwritten too.
pub inline fn pack<T: Plain>(from: [T; 8], set: u8, edit items: [T], at: Int) {
  require 0 <= at <= items.size - 8
  claim every k in 0..8 {
    if has_octant(set, k) { identical(items[at + (members_below(set, k) & 7)], from[k]) }
  }

  claim every i in 0..items.size { at <= i < at + 8 or identical(items[i], (old items)[i]) }

  prove every k in 0..8 {
    if has_octant(set, k) { set_bits[set][members_below(set, k) & 7] == k }
  } by bits

  edit own = items[at..at + 8]
  for k in 0..8 { own[k] = from[Int(set_bits[set][k] & 7)] }
}

// Copies the items from `start` up to `end`, and up to 16 more.
pub inline fn copy_rows<T: Plain>(from: [T], start: Size, end: Size, edit to: [T], at: Size) {
  proved require start <= end
  claim end <= from.size and at + end - start <= to.size
  claim every i in 0..at { identical(to[i], (old to)[i]) }
  claim every i in at..at + end - start { identical(to[i], from[start + i - at]) }
  claim every i in 0..to.size {
    identical(to[i], (old to)[i])
      or (at <= i and start + i - at < from.size and identical(to[i], from[start + i - at]))
  }

  var done: Size = 0
  while end - start - done > 16 {
    copy_row(from, start + done, edit to, at + done)
    done += 16
  }

  copy_row(from, start + done, edit to, at + done)
}

inline fn copy_row<T: Plain>(from: [T], start: Size, edit to: [T], at: Size) {
  claim start + 16 <= from.size and at + 16 <= to.size
  claim every i in 0..to.size {
    identical(to[i], if at <= i < at + 16 { from[start + i - at] } else { (old to)[i] })
  }

  source = from[start..start + 16]
  edit target = to[at..at + 16]
  for k in 0..16 { target[k] = source[k] }
}
