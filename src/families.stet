// What it means for a level to be read rightly, for claims to use. None of this is built.
//
// A level has a set of children for each parent, and lists the children one family after another.

// How many members the sets have in all.
pub spec fn member_count(sets: [u8]) -> Int { sets.sum(set => set.count_ones()) }

// Whether each of the parents from `start` up to `end` has just one child.
pub spec fn are_single(sets: [u8], start: Int, end: Int) -> Bool {
  every i in 0..sets.size {
    if start <= i < end { sets[i].count_ones() == 1 }
  }
}

// Whether a view shows a parent itself, in place of its children.
pub spec fn is_unsplit(unsplit: [u8], parent: Int) -> Bool {
  0 <= parent < unsplit.size and unsplit[parent] != 0
}

// How many parents have a child in the box, given their sets of such children.
pub spec fn in_view(wanted: [u8]) -> Int { wanted.count(set => set != 0) }

// Whether none of the parents from `start` up to `end` has.
pub spec fn are_unseen(wanted: [u8], start: Int, end: Int) -> Bool {
  every i in 0..wanted.size {
    if start <= i < end { wanted[i] == 0 }
  }
}

// A parent can only be left unsplit if it has a child in the box.
pub spec fn can_leave_unsplit(wanted: [u8], unsplit: [u8]) -> Bool {
  (unsplit.size == 0 or unsplit.size == wanted.size) and every i in 0..wanted.size {
    if is_unsplit(unsplit, i) { wanted[i] != 0 }
  }
}

// How many cubes a view has for the first `done` parents.
pub spec fn view_size(wanted: [u8], unsplit: [u8], done: Int) -> Int {
  claim if unsplit.size == 0 and 0 <= done <= wanted.size { result == member_count(wanted[..done]) }

  if not (0 < done <= wanted.size) { return 0 }
  view_size(wanted, unsplit, done - 1)
    + if is_unsplit(unsplit, done - 1) { 1 } else { wanted[done - 1].count_ones() }
}

pub proof fn unseen_add_nothing(wanted: [u8], unsplit: [u8], start: Int, end: Int) {
  require 0 <= start <= end <= wanted.size,
    are_unseen(wanted, start, end),
    can_leave_unsplit(wanted, unsplit)
  decreases end - start
  claim view_size(wanted, unsplit, end) == view_size(wanted, unsplit, start)
  claim in_view(wanted[..end]) == in_view(wanted[..start])

  if start < end { unseen_add_nothing(wanted, unsplit, start, end - 1) }
}

// A cube that a level leads to. If it's the parent itself, its octant is `no_octant`.
pub spec data Child { parent: Int, octant: Int }

pub const no_octant = 8

pub spec fn has_octant(set: u8, octant: Int) -> Bool {
  0 <= octant < 8 and (set >> octant) & 1 == 1
}

// The members of a set that are below `end`, in order.
pub spec fn octants_in(set: u8, end: Int) -> [Int] {
  claim every octant in result { has_octant(set, octant) }

  if end <= 0 { return [] }
  if has_octant(set, end - 1) {
    octants_in(set, end - 1) + [end - 1]
  } else {
    octants_in(set, end - 1)
  }
}

pub spec fn family_of(sets: [u8], unsplit: [u8], parent: Int) -> [Child] {
  require 0 <= parent < sets.size
  claim every child in result { child.parent == parent and 0 <= child.octant <= no_octant }
  claim every child in result { (child.octant == no_octant) == is_unsplit(unsplit, parent) }

  if is_unsplit(unsplit, parent) { return [Child { parent, octant: no_octant }] }
  octants_in(sets[parent], 8).map(octant => Child { parent, octant })
}

// The children of the first `done` parents, in tree order.
pub spec fn children_of(sets: [u8], unsplit: [u8], done: Int) -> [Child] {
  claim every child in result { 0 <= child.parent < done and 0 <= child.octant <= no_octant }
  claim every child in result {
    (child.octant == no_octant) == is_unsplit(unsplit, child.parent)
  }

  if not (0 < done <= sets.size) { return [] }
  children_of(sets, unsplit, done - 1) + family_of(sets, unsplit, done - 1)
}

// Whether children go through their parents from the first on, and skip none.
pub spec fn skip_no_parent(children: [Child]) -> Bool {
  (children.size == 0 or children[0].parent == 0) and every j in 0..children.size {
    every i in 0..j { 0 <= children[j].parent - children[i].parent <= j - i }
  }
}

// Whether each parent's count is the sum of its own children's.
pub spec fn adds_up(sets: [u8], parents: [Int], children: [Int]) -> Bool {
  claim if result {
    parents.size == sets.size and children.size == member_count(sets)
  }

  claim if result { children.sum() == parents.sum() }

  if parents.size != sets.size { return false }
  if sets.size == 0 { return children.size == 0 }

  last = sets.size - 1
  start = children.size - sets[last].count_ones()
  start >= 0
    and children[start..].sum() == parents[last]
    and adds_up(sets[..last], parents[..last], children[..start])
}

// Whether that's so of the first `done` parents, whose children end at `end`.
pub spec fn adds_up_to(sets: [u8], parents: [Int], done: Int, children: [Int], end: Int) -> Bool {
  0 <= done <= min(sets.size, parents.size)
    and 0 <= end <= children.size
    and adds_up(sets[..done], parents[..done], children[..end])
}

// Some more families are written after those that are done, which turns `before` into `after`.
pub proof fn add_families(
  sets: [u8],
  parents: [Int],
  done: Int,
  next: Int,
  before: [Int],
  after: [Int],
  end: Int,
  next_end: Int,
) {
  require adds_up_to(sets, parents, done, before, end)
  require done <= next <= min(sets.size, parents.size), end <= next_end <= after.size
  require every i in 0..end { after[i] == before[i] }
  require adds_up(sets[done..next], parents[done..next], after[end..next_end])
  decreases next - done
  claim adds_up_to(sets, parents, next, after, next_end)

  if next == done {} else {
    start = next_end - sets[next - 1].count_ones()
    add_families(sets, parents, done, next - 1, before, after, end, start)
  }
}

pub proof fn only_children_add_up(sets: [u8], parents: [Int], children: [Int]) {
  require parents.size == sets.size,
    children == parents,
    every set in sets { set.count_ones() == 1 }
  claim adds_up(sets, parents, children)

  if sets.size > 0 {
    last = sets.size - 1
    only_children_add_up(sets[..last], parents[..last], children[..last])
  }
}

pub proof fn one_family_adds_up(sets: [u8], parents: [Int], children: [Int]) {
  require sets.size == 1, parents.size == 1
  require children.size == sets[0].count_ones(), children.sum() == parents[0]
  claim adds_up(sets, parents, children)
}

pub proof fn word_has_members(sets: [u8], word: u64) {
  require sets.size <= 8
  require every k in 0..8 {
    u8.wrap(word >> (8 * k)) == if k < sets.size { sets[k] } else { 0 }
  }

  claim word.count_ones() == member_count(sets)

  prove word.count_ones()
    == u8.wrap(word).count_ones()
      + u8.wrap(word >> 8).count_ones()
      + u8.wrap(word >> 16).count_ones()
      + u8.wrap(word >> 24).count_ones()
      + u8.wrap(word >> 32).count_ones()
      + u8.wrap(word >> 40).count_ones()
      + u8.wrap(word >> 48).count_ones()
      + u8.wrap(word >> 56).count_ones() by bits

  cases sets.size
}

// What's so of a level is so of any run of its families.
pub proof fn part_adds_up(sets: [u8], parents: [Int], children: [Int], start: Int, end: Int) {
  require adds_up(sets, parents, children), 0 <= start <= end <= sets.size
  decreases sets.size

  spec from = member_count(sets[..start])
  spec to = member_count(sets[..end])
  claim 0 <= from <= to <= children.size
    and adds_up(sets[start..end], parents[start..end], children[from..to])

  if start < end {
    last = sets.size - 1
    cut = member_count(sets[..last])
    part_adds_up(sets[..last], parents[..last], children[..cut], start, min(end, last))
  }
}

pub proof fn every_parent_has_a_child(sets: [u8], unsplit: [u8], done: Int) {
  require 0 <= done <= sets.size, not sets.has(0)

  spec children = children_of(sets, unsplit, done)
  claim skip_no_parent(children)
  claim if done > 0 {
    children.size > 0 and children[children.size - 1].parent == done - 1
  }

  if done > 0 { every_parent_has_a_child(sets, unsplit, done - 1) }
}

pub spec fn members_below(set: u8, end: Int) -> Int {
  require 0 <= end <= 8

  (u32(set) & ((u32(1) << end) - 1)).count_ones()
}

pub proof fn one_more_member(set: u8, end: Int) {
  require 1 <= end <= 8
  claim members_below(set, end)
    == members_below(set, end - 1) + Int(has_octant(set, end - 1)) by bits
  claim members_below(set, 8) == set.count_ones() by bits
}

pub proof fn octants_are_counted(set: u8, others: u8, end: Int) {
  require 0 <= end <= 8
  claim octants_in(set, end).size == members_below(set, end)
  claim octants_in(set, end).count(octant => has_octant(others, octant))
    == members_below(set & others, end)
  claim every k, octant in octants_in(set, end) {
    0 <= octant < 8 and members_below(set, octant) == k
  }

  claim members_below(set, 8) == set.count_ones()
    and members_below(set & others, 8) == (set & others).count_ones()

  one_more_member(set, max(end, 1))
  one_more_member(set & others, max(end, 1))
  if end > 0 {
    octants_are_counted(set, others, end - 1)
    prove has_octant(set & others, end - 1)
      == (has_octant(set, end - 1) and has_octant(others, end - 1)) by bits
  }
}

// A member is known by how many come before it.
pub proof fn is_nth_octant(set: u8, k: Int, octant: Int) {
  require 0 <= k < set.count_ones(), has_octant(set, octant), members_below(set, octant) == k
  claim octants_in(set, 8).size == set.count_ones() and octants_in(set, 8)[k] == octant

  octants_are_counted(set, 255, 8)
  ranks_differ(set, octant, octants_in(set, 8)[k])
}

proof fn ranks_differ(set: u8, a: Int, b: Int) {
  require 0 <= a < 8, 0 <= b < 8, has_octant(set, a), has_octant(set, b)
  claim a == b or members_below(set, a) != members_below(set, b) by bits
}

pub proof fn members_split(sets: [u8], start: Int, end: Int) {
  require 0 <= start <= end <= sets.size
  claim member_count(sets[..end]) == member_count(sets[..start]) + member_count(sets[start..end])
  claim 0 <= member_count(sets[..start]) <= member_count(sets[..end]) <= member_count(sets)
}
