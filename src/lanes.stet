// Helpers for working on eight items at a time, which a `simd fn` does with one vector.

// For each byte, the positions of its set bits. For a set of children, those are their octants.
pub const set_bits: List<[u32; 8]> = List.filled_by(256, byte => {
  var positions = [u32(0); 8], filled = 0
  for bit in 0..8 {
    if (byte >> bit) & 1 == 1 {
      positions[filled] = u32(bit)
      filled += 1
    }
  }

  positions
})

// Row n has all bits set in its first n lanes, and none in the others.
pub const lanes_below: List<[u32; 8]> = List.filled_by(9, count => {
  var lanes = [u32(0); 8]
  for k in 0..count { lanes[k] = u32.max_value() }
  lanes
})

// Returns eight items, from `at` on.
pub inline fn row<T: Plain>(items: [T], at: Int) -> [T; 8] {
  own = items[at..at + 8]
  var found = [own[0]; 8]
  for k in 0..8 { found[k] = own[k] }
  found
}

// Writes the lanes that are in a set next to each other, from `at` on. The rest of the eight items
// there are overwritten too.
pub inline fn pack<T: Plain>(from: [T; 8], set: u8, edit items: [T], at: Int) {
  edit own = items[at..at + 8]
  for k in 0..8 { own[k] = from[Int(set_bits[set][k] & 7)] }
}
