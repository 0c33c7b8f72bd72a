// Reads one level of the tree, which is the children of a list of parents that the reader has.
// tally.stet writes them.
//
// A level begins with one byte for each parent, which is the set of its occupied children. They
// come first so that a query can tell what a level would cost before it decodes any of it. Then
// there are bit fields, lowest bit first and padded to a whole byte, for each parent with several
// children:
//
//   4 bits       w, the width of its color differences, from 0 to 8
//   3 * w bits   for each child, its red, green and blue minus the parent's. They wrap at 256, and
//                have zigzag codes
//   c bits       for each child but the last, its count minus 1. The width c is just enough for the
//                parent's count minus its number of children
//
// The last child has the points that are left, so counts can't fail to add up. An only child has
// its parent's color and count, and takes no bits.

import cursor/low_bits
import ./cube { Cube }
import ./damage { BadFile }
import ./geometry { Color }
import ./plan { Choice }

pub const width_bits = 4

// Returns each parent's set of occupied children, from bytes that begin with their level.
pub fn occupancy(bytes: [u8], parents: [Cube]) -> [u8] fails BadFile {
  bytes.slice(0, parents.size) else fail :malformed
}

spec fn points_in(cubes: [Cube]) -> Int { cubes.sum(cube => cube.count) }

// Returns all of the parents' children, and the size of their level in bytes.
pub fn read_all(bytes: [u8], parents: [Cube]) -> (List<Cube>, Size) fails BadFile {
  claim if succeeds { points_in(result.0) == points_in(parents) }

  sets = occupancy(bytes, parents)
  var children = List<Cube>(), position = 8 * parents.size
  children.reserve_exact(sets.sum(set => set.count_ones()))
  for index, parent in parents {
    read_family(bytes, edit position, parent, sets[index], sets[index], edit children)
  }

  (children, (position + 7) / 8)
}

// Returns what a view shows of each parent: either the parent itself, or some of its children.
pub fn read_chosen(bytes: [u8], parents: [Cube], choices: [Choice]) -> List<Cube> fails BadFile {
  require choices.size == parents.size
  claim if succeeds { result.size <= plan.exact_cost(choices) }

  sets = occupancy(bytes, parents)
  var shown = List<Cube>(), position = 8 * parents.size
  shown.reserve_exact(plan.cost(choices))
  for index, parent in parents {
    invariant shown.size <= plan.exact_cost(choices[..index])

    choice = choices[index]
    if not choice.is_split { shown.push(parent) }
    wanted = if choice.is_split { choice.children } else { 0 }
    read_family(bytes, edit position, parent, sets[index], wanted, edit shown)
  }

  shown
}

// Appends those of a parent's occupied children that are wanted, and moves past its bit fields.
inline fn read_family(
  bytes: [u8],
  edit position: Int,
  parent: Cube,
  occupied: u8,
  wanted: u8,
  edit output: List<Cube>,
) fails BadFile {
  require parent.height > 0
  claim if succeeds { output.size <= old output.size + wanted.count_ones() }
  claim if succeeds and wanted == occupied {
    points_in(output) == points_in(old output) + parent.count
  }

  size = occupied.count_ones()
  if size == 0 or size > parent.count { fail :malformed }
  height = parent.height - 1
  if size == 1 {
    if wanted != 0 {
      output.push(Cube { ..parent, corner: parent.child_corner(occupied.trailing_zeros()), height })
    }

    return
  }

  // Each child has one point for certain, and the counts share out the spare ones.
  var spare = parent.count - size
  count_width = spare.bit_width()
  width = field(bytes, position, width_bits)
  var color_at = position + width_bits, count_at = color_at + size * 3 * width
  end = count_at + (size - 1) * count_width
  if width > 8 or end > 8 * bytes.size { fail :malformed }
  position = end
  if wanted == 0 { return }

  var remaining = occupied
  while remaining != 0 {
    invariant output.size + (remaining & wanted).count_ones()
      <= old output.size + wanted.count_ones()
    invariant remaining & occupied == remaining and (remaining != 0 or spare == 0)
    invariant if wanted == occupied {
      points_in(output) + spare + remaining.count_ones() == points_in(old output) + parent.count
    }

    proof without_lowest(remaining, wanted)
    octant = remaining.trailing_zeros()
    remaining &= remaining - 1
    extra = if remaining == 0 { spare } else { field(bytes, count_at, count_width) }
    if extra > spare { fail :malformed }
    if (wanted >> octant) & 1 == 1 {
      color = add_differences(parent.color, low_bits.peek_at(bytes, color_at), width)
      output.push(Cube { corner: parent.child_corner(octant), height, color, count: extra + 1 })
    }

    spare -= extra
    color_at += 3 * width
    count_at += count_width
  }
}

inline fn field(bytes: [u8], position: Int, width: Int) -> Int {
  require position >= 0, 0 <= width <= 57

  Int(low_bits.peek_at(bytes, position) & ((u64(1) << width) - 1))
}

inline fn add_differences(color: Color, codes: u64, width: Int) -> Color {
  require 0 <= width <= 8

  mask = (u64(1) << width) - 1
  Color {
    red: color.red +% from_zigzag(u8(codes & mask)),
    green: color.green +% from_zigzag(u8((codes >> width) & mask)),
    blue: color.blue +% from_zigzag(u8((codes >> (2 * width)) & mask)),
  }
}

// The codes 0, 1, 2, 3, 4… stand for the differences 0, -1, 1, -2, 2…, so that small ones are
// short.
fn from_zigzag(code: u8) -> u8 { (code >> 1) ^ (u8(0) -% (code & 1)) }

// What removing the lowest octant does to a set, and to the part of it that's wanted.
proof fn without_lowest(set: u8, wanted: u8) {
  require set != 0

  spec rest = set & (set - 1)
  spec is_wanted = (wanted >> set.trailing_zeros()) & 1 == 1
  claim rest.count_ones() == set.count_ones() - 1 by bits
  claim (rest & wanted).count_ones() == (set & wanted).count_ones() - Int(is_wanted) by bits
  claim if set & wanted == set { is_wanted and rest & wanted == rest } by bits
}
