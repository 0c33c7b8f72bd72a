// Why the sets that are written for a level are just those of its cubes.

part of tally

// No cube is lost from a parent's set, and none is made up: the set has an octant exactly if one
// of the cubes from `first` up to `end`, which are siblings, is in it.
pub proof fn a_set_has_just_its_children(
  tags: [u64],
  height: Int,
  used: Int,
  first: Int,
  end: Int,
  octant: Int,
) {
  require 0 <= first < end <= tags.size, end == tags.size or is_first_child(tags[end], height)
  require every i in first + 1..end { not is_first_child(tags[i], height) }
  require 0 <= octant < 8
  decreases end - first
  claim has_octant(set_from(tags, height, used, first), octant)
    == any i in first..end { octant_of(tags[i], used) == octant }

  if first + 1 < end {
    a_set_has_just_its_children(tags, height, used, first + 1, end, octant)
  }
}

proof fn marks_are_in_order(marks: [u8], end: Int) {
  require 0 <= end <= marks.size
  claim every i in 0..end {
    marks[i] == 0 or marked_before(marks, i) < marked_before(marks, end)
  }

  if end > 0 { marks_are_in_order(marks, end - 1) }
}

spec fn is_marked(tag: u64, height: Int, used: Int, set: u8, mark: u8) -> Bool {
  set == u8(1) << octant_of(tag, used) and mark == u8(is_first_child(tag, height))
}

// Whether first children are marked with a 1, as is all that comes after the last cube.
spec fn are_marks(marks: [u8], tags: [u64], height: Int) -> Bool {
  tags.size < marks.size and every i in 0..marks.size {
    marks[i] == u8(i >= tags.size or is_first_child(tags[i], height))
  }
}

spec fn starts_family(marks: [u8], index: Int) -> Bool {
  0 <= index < marks.size - 1 and marks[index] > marks[index + 1]
}

spec fn start_no_family(marks: [u8], start: Int, end: Int) -> Bool {
  every i in start..end { not starts_family(marks, i) }
}

spec fn is_family(marks: [u8], first: Int, end: Int) -> Bool {
  starts_family(marks, first)
    and first < end < marks.size
    and marks[end] != 0
    and every i in first + 1..end { marks[i] == 0 }
}

// The place after the first child of the family before this one.
spec fn after_family(found: [Family], index: Int) -> Int {
  if 0 < index <= found.size { found[index - 1].first + 1 } else { 0 }
}

// Whether these are all of the families that start before `end`, in order.
spec fn are_families(found: [Family], marks: [u8], end: Int) -> Bool {
  after_family(found, found.size) <= end
    and start_no_family(marks, after_family(found, found.size), end)
    and every i, family in found {
      is_family(marks, family.first, family.first + family.size)
        and after_family(found, i) <= family.first
        and start_no_family(marks, after_family(found, i), family.first)
    }
}

// Whether a block's mask has just the families that start from `next` on.
spec fn has_firsts(mask: u64, marks: [u8], block: Int, next: Int) -> Bool {
  every k in 0..64 {
    has_bit(mask, k) == (next <= block + k and starts_family(marks, block + k))
  }
}

proof fn pass_only_children(
  found: [Family],
  marks: [u8],
  mask: u64,
  block: Int,
  start: Int,
  end: Int,
) {
  require are_families(found, marks, start), has_firsts(mask, marks, block, start)
  require block <= start <= end <= block + 64, every k in 0..end - block { not has_bit(mask, k) }
  claim are_families(found, marks, end)
}

proof fn add_family(found: [Family], marks: [u8], family: Family) {
  require are_families(found, marks, family.first),
    is_family(marks, family.first, family.first + family.size)
  claim are_families(found + [family], marks, family.first + 1)
}

spec fn union_of(sets: [u8], start: Int, end: Int) -> u8 {
  decreases end - start

  if 0 <= start < end <= sets.size { sets[start] | union_of(sets, start + 1, end) } else { 0 }
}

spec fn union_of_bytes(word: u64, start: Int, end: Int) -> u8 {
  var union = u8(0)
  for k in 0..8 {
    if start <= k < end { union |= byte_of(word, k) }
  }

  union
}

proof fn bytes_unite(sets: [u8], first: Int, size: Int, word: u64, start: Int) {
  require 0 <= first <= sets.size - 8,
    0 <= start <= size <= 8,
    every k in 0..8 { byte_of(word, k) == sets[first + k] }
  decreases size - start
  claim union_of_bytes(word, start, size) == union_of(sets, first + start, first + size)

  if start < size {
    bytes_unite(sets, first, size, word, start + 1)
    one_more_byte(word, start, size)
  }
}

proof fn one_more_byte(word: u64, start: Int, end: Int) {
  require 0 <= start < 8, 0 <= end <= 8, start < end
  claim union_of_bytes(word, start, end)
    == byte_of(word, start) | union_of_bytes(word, start + 1, end) by bits
}

// Whether the first children before `done` have their families' sets, and later cubes their own.
spec fn are_united(
  sets: [u8],
  marks: [u8],
  tags: [u64],
  height: Int,
  used: Int,
  done: Int,
) -> Bool {
  tags.size <= min(sets.size, marks.size) and every i in 0..tags.size {
    if i < done {
      marks[i] == 0 or sets[i] == set_from(tags, height, used, i)
    } else {
      sets[i] == u8(1) << octant_of(tags[i], used)
    }
  }
}

proof fn only_children_are_united(
  sets: [u8],
  marks: [u8],
  tags: [u64],
  height: Int,
  used: Int,
  start: Int,
  end: Int,
) {
  require are_marks(marks, tags, height), are_united(sets, marks, tags, height, used, start)
  require start <= end, start_no_family(marks, start, end)
  claim are_united(sets, marks, tags, height, used, end)
}

proof fn family_is_united(
  sets: [u8],
  marks: [u8],
  tags: [u64],
  height: Int,
  used: Int,
  start: Int,
  end: Int,
) {
  require are_marks(marks, tags, height),
    0 <= start < end <= min(tags.size, sets.size),
    marks[end] != 0
  require every i in start + 1..end { marks[i] == 0 }
  require every i in start..end { sets[i] == u8(1) << octant_of(tags[i], used) }
  decreases end - start
  claim union_of(sets, start, end) == set_from(tags, height, used, start)

  if start + 1 < end {
    family_is_united(sets, marks, tags, height, used, start + 1, end)
  }
}

// Whether the marked items among the first `done` have moved together, and the rest are unchanged.
spec fn are_kept<T: Exact>(marks: [u8], before: [T], after: [T], done: Int) -> Bool {
  before.size == marks.size and after.size == marks.size and every i in 0..marks.size {
    if i < done {
      marks[i] == 0 or identical(after[marked_before(marks, i)], before[i])
    } else {
      identical(after[i], before[i])
    }
  }
}

spec fn has_marks(set: u8, marks: [u8], at: Int) -> Bool {
  0 <= at <= marks.size - 8 and every k in 0..8 { has_octant(set, k) == (marks[at + k] != 0) }
}

proof fn marks_are_counted(marks: [u8], at: Int, set: u8, done: Int) {
  require has_marks(set, marks, at), 0 <= done <= 8
  claim marked_before(marks, at + done) == marked_before(marks, at) + members_below(set, done)
  claim members_below(set, done) <= done and members_below(set, 8) == set.count_ones()

  one_more_member(set, max(done, 1))
  if done > 0 { marks_are_counted(marks, at, set, done - 1) }
}

proof fn sets_are_kept(
  tags: [u64],
  height: Int,
  used: Int,
  marks: [u8],
  before: [u8],
  after: [u8],
  done: Int,
) {
  require are_marks(marks, tags, height),
    are_kept(marks, before, after, marks.size),
    0 <= done <= tags.size
  require every i in 0..tags.size {
    marks[i] == 0 or before[i] == set_from(tags, height, used, i)
  }

  claim after[..marked_before(marks, done)] == sets_of(tags, height, used, done)

  if done > 0 {
    sets_are_kept(tags, height, used, marks, before, after, done - 1)
  }
}

// The build works this out.
const has_good_inverses: Bool = are_inverses(inverses)

fn are_inverses(table: [Int]) -> Bool {
  table.size == span + 1 and every n in 1..table.size {
    0 <= table[n] <= 1 << 32 and 1 << 32 <= n * table[n] < (1 << 32) + n
  }
}

proof fn multiplying_divides(sum: Int, count: Int) {
  require 1 <= count <= span, 0 <= sum < 256 * count
  claim quotient(sum, count) == sum / count

  prove has_good_inverses

  inverse_divides(sum, count, inverses[count])
}

proof fn inverse_divides(sum: Int, count: Int, inverse: Int) {
  require 1 <= count <= span, 0 <= sum < 256 * count, 1 << 32 <= count * inverse < (1 << 32) + count
  claim (sum * inverse) >> 32 == sum / count

  prove (sum / count) * (1 << 32) <= sum * inverse
}
