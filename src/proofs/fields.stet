// Why reading families by blocks and spans passes over none, and overwrites none.

part of fields

pub proof fn no_parent_is_skipped(request: Request, parents: Span) {
  require not request.sets.has(0)
  claim families.skip_no_parent(request.children_in(parents))

  (start, end) = (parents.place - request.first, parents.place - request.first + parents.size)
  if start >= 0 and end <= request.sets.size {
    families.every_parent_has_a_child(
      request.sets[start..end],
      if end <= request.unsplit.size { request.unsplit[start..end] } else { [] },
      parents.size,
    )
  }
}

proof fn next_family(mask: u64, sets: [u8], block: Int, next: Int, parent: Int) {
  require not sets.has(0), are_single(sets, next, block), has_families(mask, sets, block, next)
  require block <= parent <= block + 64, every k in 0..parent - block { not has_bit(mask, k) }
  claim are_single(sets, next, parent)
}
