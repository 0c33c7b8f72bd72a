// A child's note says where it is. It has its octant in the low three bits, and then the fields
// below. The top byte counts parents, so it goes up by one from each parent of a span to the next.

part proofs/child_notes

import ./families {
  Child, are_single, children_of, family_of, has_octant, is_unsplit, members_below, no_octant,
}
import ./lanes { copy_rows, set_bits }
import ./layer { padding }

pub const note_unsplit = 8
pub const note_width_shift = 4
pub const note_parent_shift = 8

pub spec fn describes(note: u16, child: Child) -> Bool {
  note >> note_parent_shift == child.parent % 256 and note & 15 == child.octant
}

// Whether the notes from `start` on are those of some children.
pub spec fn describe(notes: [u16], start: Int, children: [Child]) -> Bool {
  0 <= start <= notes.size - children.size
    and every i in 0..children.size { describes(notes[start + i], children[i]) }
}

// Whether the first `end` notes are those of the first `done` parents' children.
pub spec fn are_noted(sets: [u8], unsplit: [u8], done: Int, notes: [u16], end: Int) -> Bool {
  children_of(sets, unsplit, done).size == end
    and describe(notes, 0, children_of(sets, unsplit, done))
}

pub spec fn are_only_child_notes(notes: [u16], sets: [u8], unsplit: [u8]) -> Bool {
  sets.size <= notes.size and every i in 0..sets.size {
    is_only_child_note(notes[i], i, sets[i], is_unsplit(unsplit, i))
  }
}

spec fn is_only_child_note(note: u16, parent: Int, set: u8, is_parent: Bool) -> Bool {
  note >> note_parent_shift == parent % 256
    and if is_parent {
      note & 15 == no_octant
    } else {
      set.count_ones() != 1 or is_member(set, 0, Int(note & 15))
    }
}

// Whether an octant is in a set, with `k` others before it.
spec fn is_member(set: u8, k: Int, octant: Int) -> Bool {
  has_octant(set, octant) and members_below(set, octant) == k
}

// Returns the note that each parent's child gets if it's the only one, and then padding.
pub simd fn only_child_notes(sets: [u8], unsplit: [u8]) -> List<u16> {
  require unsplit.size <= sets.size
  claim are_only_child_notes(result, sets, unsplit)

  var notes = List.filled(sets.size + padding, u16(0))
  for index, set in sets { notes[index] = only_child_note(index, set) }

  for index, mark in unsplit {
    note = notes[index]
    notes[index] = if mark != 0 { as_unsplit(note) } else { note }
  }

  notes
}

inline fn only_child_note(parent: Size, set: u8) -> u16 {
  claim result >> note_parent_shift == parent % 256 by bits
  claim set.count_ones() != 1 or is_member(set, 0, Int(result & 15)) by bits

  (u16.wrap(parent) <<% note_parent_shift)
    | min(u16(set) & 0b1010_1010, 1)
    | min(u16(set) & 0b1100_1100, 2)
    | min(u16(set) & 0b1111_0000, 4)
}

inline fn as_unsplit(note: u16) -> u16 {
  claim result >> note_parent_shift == note >> note_parent_shift
    and result & 15 == no_octant by bits

  (note & ~7) | note_unsplit
}

// Notes the only children of the parents from `start` up to `end`, from `child` on.
pub inline fn note_only_children(
  sets: [u8],
  unsplit: [u8],
  only: [u16],
  start: Size,
  end: Size,
  edit notes: [u16],
  child: Size,
) {
  proved require start <= end <= sets.size, are_single(sets, start, end)
  proved require are_only_child_notes(only, sets, unsplit),
    are_noted(sets, unsplit, start, notes, child)
  claim are_noted(sets, unsplit, end, notes, child + end - start)

  copy_rows(only, start, end, edit notes, child)
  proof only_children_are_noted(sets, unsplit, only, start, end, notes, child)
}

// Notes the children of a parent that's split, in the first of eight lanes.
pub inline fn note_family(
  sets: [u8],
  unsplit: ProofOnly<List<u8>>,
  parent: Size,
  width: Int,
  edit notes: [u16],
  child: Size,
) {
  require parent < sets.size, 0 <= width <= 8, child + 8 <= notes.size
  proved require not is_unsplit(unsplit, parent), are_noted(sets, unsplit, parent, notes, child)
  claim are_noted(sets, unsplit, parent + 1, notes, child + sets[parent].count_ones())

  set = sets[parent]
  shared = (u16.wrap(parent) <<% note_parent_shift) | (u16(width) << note_width_shift)
  for k in 0..8 { notes[child + k] = octants[set][k] | shared }
  proof {
    families.octants_are_counted(set, 255, 8)
    prove every k in 0..set.count_ones() {
      describes(notes[child + k], family_of(sets, unsplit, parent)[k])
    } by {
      table_has_octants(set, k)
      families.is_nth_octant(set, k, octants[set][k])
      note_has_its_fields(parent, width, octants[set][k], notes[child + k])
    }

    prove are_noted(sets, unsplit, parent, notes, child)
    one_more_is_noted(sets, unsplit, parent, notes, child)
  }
}

// For each set, the octants that are in it.
const octants: [[u16; 8]; 256] = make_octants()

fn make_octants() -> [[u16; 8]; 256] {
  var table = [[u16(0); 8]; 256]
  for set, edit row in table {
    for k in 0..8 { row[k] = u16(set_bits[set][k]) }
  }

  table
}
