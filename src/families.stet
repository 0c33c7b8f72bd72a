// What it means for a level to be read rightly, for claims to use. None of this is built.
//
// A level has a set of children for each parent, and lists the children one family after another.

// How many members the sets have in all.
pub spec fn member_count(sets: [u8]) -> Int { sets.sum(set => set.count_ones()) }

// Whether a view shows a parent whole, in place of its children.
pub spec fn is_kept(kept: [u8], parent: Int) -> Bool {
  0 <= parent < kept.size and kept[parent] != 0
}

// Whether each parent's count is the sum of its own children's.
pub spec fn adds_up(sets: [u8], parents: [Int], children: [Int]) -> Bool {
  claim if result {
    parents.size == sets.size and children.size == member_count(sets)
  }

  claim if result { children.sum() == parents.sum() }

  if parents.size != sets.size { return false }
  if sets.size == 0 { return children.size == 0 }

  last = sets.size - 1
  start = children.size - sets[last].count_ones()
  start >= 0
    and children[start..].sum() == parents[last]
    and adds_up(sets[..last], parents[..last], children[..start])
}

// Whether that's so of the first `done` parents, whose children end at `end`.
pub spec fn adds_up_to(sets: [u8], parents: [Int], done: Int, children: [Int], end: Int) -> Bool {
  0 <= done <= min(sets.size, parents.size)
    and 0 <= end <= children.size
    and adds_up(sets[..done], parents[..done], children[..end])
}

// Some more families are written after those that are done, which turns `before` into `after`.
pub proof fn add_families(
  sets: [u8],
  parents: [Int],
  done: Int,
  next: Int,
  before: [Int],
  after: [Int],
  end: Int,
  next_end: Int,
) {
  require adds_up_to(sets, parents, done, before, end)
  require done <= next <= min(sets.size, parents.size), end <= next_end <= after.size
  require every i in 0..end { after[i] == before[i] }
  require adds_up(sets[done..next], parents[done..next], after[end..next_end])
  decreases next - done
  claim adds_up_to(sets, parents, next, after, next_end)

  if next == done {
    prove after[..end] == before[..end]
  } else {
    start = next_end - sets[next - 1].count_ones()
    unfold adds_up(sets[done..next], parents[done..next], after[end..next_end])
    prove end <= start and after[start..next_end].sum() == parents[next - 1]
    prove adds_up(sets[done..next - 1], parents[done..next - 1], after[end..start])
    add_families(sets, parents, done, next - 1, before, after, end, start)
    unfold adds_up(sets[..next], parents[..next], after[..next_end])
  }
}

pub proof fn only_children_add_up(sets: [u8], parents: [Int], children: [Int]) {
  require parents.size == sets.size,
    children == parents,
    every set in sets { set.count_ones() == 1 }
  claim adds_up(sets, parents, children)

  if sets.size > 0 {
    last = sets.size - 1
    only_children_add_up(sets[..last], parents[..last], children[..last])
  }
}

pub proof fn one_family_adds_up(sets: [u8], parents: [Int], children: [Int]) {
  require sets.size == 1, parents.size == 1
  require children.size == sets[0].count_ones(), children.sum() == parents[0]
  claim adds_up(sets, parents, children)

  unfold adds_up(sets, parents, children) 2
}

pub proof fn word_has_members(sets: [u8], word: u64) {
  require sets.size <= 8
  require every k in 0..8 {
    u8.wrap(word >> (8 * k)) == if k < sets.size { sets[k] } else { 0 }
  }

  claim word.count_ones() == member_count(sets)

  prove word.count_ones()
    == u8.wrap(word).count_ones()
      + u8.wrap(word >> 8).count_ones()
      + u8.wrap(word >> 16).count_ones()
      + u8.wrap(word >> 24).count_ones()
      + u8.wrap(word >> 32).count_ones()
      + u8.wrap(word >> 40).count_ones()
      + u8.wrap(word >> 48).count_ones()
      + u8.wrap(word >> 56).count_ones() by bits

  cases sets.size
}

// What's so of a level is so of any run of its families.
pub proof fn part_adds_up(sets: [u8], parents: [Int], children: [Int], start: Int, end: Int) {
  require adds_up(sets, parents, children), 0 <= start <= end <= sets.size
  decreases sets.size

  spec from = member_count(sets[..start])
  spec to = member_count(sets[..end])
  claim 0 <= from <= to <= children.size
    and adds_up(sets[start..end], parents[start..end], children[from..to])

  members_split(sets, start, end)
  if start < end {
    last = sets.size - 1
    members_split(sets, start, last)
    cut = member_count(sets[..last])
    unfold adds_up(sets, parents, children)
    prove cut == children.size - sets[last].count_ones()
    part_adds_up(sets[..last], parents[..last], children[..cut], start, min(end, last))
    if end == sets.size {
      unfold adds_up(sets[start..end], parents[start..end], children[from..to])
    }
  }
}

pub proof fn members_split(sets: [u8], start: Int, end: Int) {
  require 0 <= start <= end <= sets.size
  claim member_count(sets[..end]) == member_count(sets[..start]) + member_count(sets[start..end])
  claim 0 <= member_count(sets[..start]) <= member_count(sets[..end]) <= member_count(sets)
}
