// Why reading families by blocks and spans passes over none, and overwrites none.

part of fields

pub proof fn no_parent_is_skipped(request: Request, parents: Span) {
  require not request.sets.has(0)
  claim families.skip_no_parent(request.children_in(parents))

  (start, end) = (parents.place - request.first, parents.place - request.first + parents.size)
  if start >= 0 and end <= request.sets.size {
    families.every_parent_has_a_child(
      request.sets[start..end],
      if end <= request.kept.size { request.kept[start..end] } else { [] },
      parents.size,
    )
  }
}

// Another span's notes are written, which turns `before` into `after`.
proof fn add_notes(request: Request, spans: [Span], index: Int, before: [u16], after: [u16]) {
  require 0 <= index < min(spans.size, request.spans.size),
    are_packed(spans),
    request.are_noted(spans, index, before)

  spec span = spans[index]
  spec children = request.children_in(request.spans[index])

  require after.size == before.size, span.slot + span.size + padding <= after.size
  require every i in 0..span.slot { after[i] == before[i] }
  require children.size == span.size,
    describe(after[span.slot..span.slot + span.size + padding], 0, children)

  claim request.are_noted(spans, index + 1, after)

  prove describe(after, span.slot, children)
  prove every i in 0..index {
    describe(after, spans[i].slot, request.children_in(request.spans[i]))
  } by {
    prove spans[i].slot + spans[i].size <= span.slot
    prove describe(before, spans[i].slot, request.children_in(request.spans[i]))
  }
}

// The spans that are done still add up if the counts before `place` are left alone.
proof fn counts_stay(
  request: Request,
  parents: [Int],
  spans: [Span],
  done: Int,
  before: [Int],
  after: [Int],
  place: Int,
) {
  require 0 <= done <= min(spans.size, request.spans.size),
    after.size == before.size,
    0 <= place <= after.size
  require every i in 0..done { spans[i].place + spans[i].size <= place }
  require every i in 0..done {
    request.adds_up_in(request.spans[i], parents, spans[i], before)
  }

  require every i in 0..place { after[i] == before[i] }
  claim every i in 0..done {
    request.adds_up_in(request.spans[i], parents, spans[i], after)
  } by {
    (start, end) = (spans[i].place, spans[i].place + spans[i].size)
    prove after[start..end] == before[start..end]
  }
}

proof fn next_family(mask: u64, sets: [u8], block: Int, next: Int, parent: Int) {
  require not sets.has(0), are_single(sets, next, block), has_families(mask, sets, block, next)
  require block <= parent <= block + 64, every k in 0..parent - block { not has_bit(mask, k) }
  claim are_single(sets, next, parent)

  prove every i in 0..sets.size {
    if max(next, block) <= i < parent { sets[i].count_ones() == 1 }
  } by {
    prove not has_bit(mask, i - block)
    prove sets[i] != 0
  }
}

proof fn no_family_left(mask: u64, sets: [u8], block: Int, next: Int) {
  require not sets.has(0),
    are_single(sets, next, block),
    has_families(mask, sets, block, next),
    mask == 0
  claim are_single(sets, next, block + 64)

  zero_has_no_bits()
  next_family(mask, sets, block, next, block + 64)
}
