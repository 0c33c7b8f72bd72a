// Why the notes that are written describe a level's children.

part of child_notes

proof fn only_children_are_noted(
  sets: [u8],
  unsplit: [u8],
  only: [u16],
  start: Int,
  end: Int,
  notes: [u16],
  child: Int,
) {
  require 0 <= start <= end <= sets.size,
    are_single(sets, start, end),
    child + end - start <= notes.size
  require are_only_child_notes(only, sets, unsplit), are_noted(sets, unsplit, start, notes, child)
  require every i in child..child + end - start { notes[i] == only[start + i - child] }
  decreases end - start
  claim are_noted(sets, unsplit, end, notes, child + end - start)

  if start < end {
    last = end - 1
    only_children_are_noted(sets, unsplit, only, start, last, notes, child)
    prove notes[child + last - start] == only[last]
  }
}

proof fn one_more_is_noted(sets: [u8], unsplit: [u8], parent: Int, notes: [u16], child: Int) {
  require 0 <= parent < sets.size, are_noted(sets, unsplit, parent, notes, child)
  require describe(notes, child, family_of(sets, unsplit, parent))
  claim are_noted(sets, unsplit, parent + 1, notes, child + family_of(sets, unsplit, parent).size)
}

proof fn note_has_its_fields(parent: Size, width: Int, octant: u16, note: u16) {
  require 0 <= width <= 8, octant < 8
  require note
    == octant | ((u16.wrap(parent) <<% note_parent_shift) | (u16(width) << note_width_shift))
  claim note >> note_parent_shift == parent % 256 and note & 15 == octant by bits
}

proof fn table_has_octants(set: u8, k: Int) {
  require 0 <= k < 8, k < set.count_ones()
  claim is_member(set, k, octants[set][k]) by bits
}
