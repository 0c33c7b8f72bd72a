// Why the sets of a level say exactly how many of its cubes a view has, before any is decoded.

part of level

// A parent with a child in the box touches the box, so it was counted a level higher.
pub proof fn parents_were_counted(level: Level) {
  claim in_view(level.wanted) <= level.parents.shown

  spans = level.parents.spans
  spans_were_counted(level, spans.size)
  families.unseen_add_nothing(
    level.wanted,
    [],
    end_before(spans, spans.size, level.parents.first),
    level.wanted.size,
  )
}

proof fn spans_were_counted(level: Level, done: Int) {
  spec run = level.parents

  require 0 <= done <= run.spans.size

  claim in_view(level.wanted[..end_before(run.spans, done, run.first)])
    <= run.layer.shown_in(run.spans[..done], run.box)

  if done > 0 {
    span = run.spans[done - 1]
    spans_were_counted(level, done - 1)
    families.unseen_add_nothing(
      level.wanted,
      [],
      end_before(run.spans, done - 1, run.first),
      span.place - run.first,
    )
    span_was_counted(level, span, span.size)
  }
}

proof fn span_was_counted(level: Level, span: Span, done: Int) {
  spec run = level.parents
  spec start = span.place - run.first

  require 0 <= done <= span.size,
    0 <= start,
    start + span.size <= run.size,
    is_clipped(run, span, level.sets(), level.wanted)

  claim in_view(level.wanted[..start + done]) - in_view(level.wanted[..start])
    <= run.layer.shown_between(span.slot, span.slot + done, run.box)

  if done > 0 {
    span_was_counted(level, span, done - 1)
    (last, slot) = (start + done - 1, span.slot + done - 1)
    if level.wanted[last] != 0 {
      if not run.layer.is_inside {
        prove run.layer.shape_at(slot).height == run.layer.height
        shape.parent_of_a_seen_child_is_seen(
          run.layer.shape_at(slot),
          level.sets()[last],
          run.box,
          level.wanted[last],
        )
      }

      prove run.layer.shows(slot, run.box)
    }
  }
}

proof fn pass_unseen(level: Level, found: [Span], start: Int, end: Int) {
  require level.has_found(found, start), start <= end, are_unseen(level.wanted, start, end)
  claim level.has_found(found, end)
}

proof fn find_another(level: Level, found: [Span], within: Span, span: Span) {
  spec first = level.parents.first

  require level.has_found(found, span.place - first),
    is_clipped(level.parents, within, level.sets(), level.wanted)
  require first <= within.place <= span.place, span.place + span.size <= within.place + within.size
  require span.slot - within.slot == span.place - within.place

  claim level.has_found(found + [span], span.place + span.size - first)

  prove is_clipped(level.parents, span, level.sets(), level.wanted)
  prove every i in 0..found.size + 1 {
    end_before(found + [span], i, first) == end_before(found, i, first)
  }
}

// Whether `below` has the children that a request asks of a level, each in its own octant.
spec fn Level.leads_to(self, request: Request, below: Layer) -> Bool {
  request.first == @parents.first
    and @allows(request.sets, request.kept)
    and can_keep(@wanted, request.kept)
    and @has_found(request.spans, @parents.size)
    and 1 <= @parents.layer.height <= 32
    and below.height == @parents.layer.height - 1
    and below.is_inside == @is_inside
    and below.spans.size == request.spans.size
    and every i in 0..below.spans.size {
      @has_children_at(request, request.spans[i], below, below.spans[i])
    }
}

spec fn Level.has_children_at(
  self,
  request: Request,
  source: Span,
  below: Layer,
  span: Span,
) -> Bool {
  request.children_in(source).size == span.size
    and are_children(
      @parents.layer,
      source,
      request.children_in(source),
      below.xs,
      below.ys,
      below.zs,
      below.colors,
      span.slot,
    )
}

proof fn children_are_even(level: Level, request: Request, below: Layer) {
  require level.leads_to(request, below), request.kept.is_empty()
  claim every i in 0..below.spans.size { below.is_even(below.spans[i]) } by {
    span_is_even(level, request, request.spans[i], below, below.spans[i])
  }
}

proof fn span_is_even(level: Level, request: Request, source: Span, below: Layer, span: Span) {
  spec above = level.parents.layer

  require level.has_children_at(request, source, below, span), request.kept.is_empty()
  require above.is_even(source), 1 <= above.height <= 32, below.height == above.height - 1

  claim below.is_even(span)

  prove every slot in span.slot..span.slot + span.size {
    below.shape_at(slot).height == below.height
  } by {
    child = request.children_in(source)[slot - span.slot]
    prove 0 <= child.parent < source.size and 0 <= child.octant < 8
    prove below.shape_at(slot) == above.shape_at(source.slot + child.parent).child(child.octant)
    prove above.shape_at(source.slot + child.parent).height == above.height
  }
}

proof fn spans_are_shown(level: Level, request: Request, below: Layer, done: Int) {
  require level.leads_to(request, below), 0 <= done <= below.spans.size
  claim below.shown_in(below.spans[..done], level.parents.box)
    == view_size(level.wanted, request.kept, end_before(request.spans, done, request.first))

  if done > 0 {
    source = request.spans[done - 1]
    (start, end) = (source.place - request.first, source.place - request.first + source.size)
    spans_are_shown(level, request, below, done - 1)
    families.unseen_add_nothing(
      level.wanted,
      request.kept,
      end_before(request.spans, done - 1, request.first),
      start,
    )
    kept = if end <= request.kept.size { request.kept[start..end] } else { [] }
    prove level.has_children_at(request, source, below, below.spans[done - 1])
    span_is_shown(
      level,
      request,
      below,
      source,
      request.sets[start..end],
      kept,
      below.spans[done - 1].slot,
      source.size,
    )
  }
}

// `sets` and `kept` are the span's parts of the request's.
proof fn span_is_shown(
  level: Level,
  request: Request,
  below: Layer,
  source: Span,
  sets: [u8],
  kept: [u8],
  slot: Int,
  done: Int,
) {
  spec above = level.parents.layer
  spec box = level.parents.box
  spec start = source.place - request.first
  spec children = children_of(sets, kept, done)

  require level.leads_to(request, below),
    is_clipped(level.parents, source, level.sets(), level.wanted)
  require 0 <= done <= source.size, 0 <= start, start + source.size <= request.sets.size
  require sets == request.sets[start..start + source.size]
  require every i in 0..source.size { is_kept(kept, i) == is_kept(request.kept, start + i) }
  require are_children(above, source, children, below.xs, below.ys, below.zs, below.colors, slot)

  claim below.shown_between(slot, slot + children.size, box)
    == view_size(level.wanted, request.kept, start + done)
      - view_size(level.wanted, request.kept, start)

  if done > 0 {
    last = done - 1
    (earlier, family) = (children_of(sets, kept, last), family_of(sets, kept, last))
    (parent, first) = (above.shape_at(source.slot + last), slot + earlier.size)
    wanted = level.wanted[start + last]
    prove children == earlier + family
    prove every i in 0..earlier.size { earlier[i] == children[i] }
    span_is_shown(level, request, below, source, sets, kept, slot, last)
    shown_splits(below, slot, first, slot + children.size, box)
    prove parent.height == above.height
    prove every k in 0..family.size {
      below.shape_at(first + k) == parent.child(family[k].octant)
    } by {
      prove children[earlier.size + k] == family[k] and family[k].parent == last
    }

    if is_kept(kept, last) {
      prove family.size == 1 and family[0].octant == 8
      prove below.shape_at(first) == parent
      prove below.shows(first, box)
      prove below.shown_between(first, first + 1, box) == 1
    } else {
      octants = octants_in(sets[last], 8)
      prove family.size == octants.size
        and every k in 0..octants.size { family[k].octant == octants[k] }
      prove sets[last] == level.sets()[start + last]
        or wanted == 0 and is_one_of(sets[last], level.sets()[start + last])
      family_is_shown(below, first, parent, level.sets()[start + last], sets[last], wanted, box)
    }
  }
}

proof fn family_is_shown(
  below: Layer,
  first: Int,
  parent: shape.Shape,
  set: u8,
  requested: u8,
  wanted: u8,
  box: CellBox,
) {
  spec octants = octants_in(requested, 8)

  require 1 <= parent.height <= 32, below.height == parent.height - 1
  require requested == set or (wanted == 0 and is_one_of(requested, set))
  require if below.is_inside { wanted == set } else { parent.clips(set, box, wanted) }
  require every k in 0..octants.size { below.shape_at(first + k) == parent.child(octants[k]) }

  claim below.shown_between(first, first + octants.size, box) == wanted.count_ones()

  unfold parent.clips(set, box, wanted)
  prove requested & wanted == wanted and requested & set == requested
  prove every octant in 0..8 {
    if has_octant(requested, octant) { has_octant(set, octant) }
  } by bits

  prove every k in 0..octants.size {
    below.shows(first + k, box) == has_octant(wanted, octants[k])
  } by {
    prove has_octant(requested, octants[k]) and has_octant(set, octants[k])
    unfold below.shows(first + k, box)
  }

  octants_are_shown(below, first, octants, wanted, box, octants.size)
  families.octants_are_counted(requested, wanted, 8)
}

proof fn octants_are_shown(
  below: Layer,
  first: Int,
  octants: [Int],
  wanted: u8,
  box: CellBox,
  done: Int,
) {
  require 0 <= done <= octants.size
  require every k in 0..octants.size {
    below.shows(first + k, box) == has_octant(wanted, octants[k])
  }

  claim below.shown_between(first, first + done, box)
    == octants[..done].count(octant => has_octant(wanted, octant))

  if done > 0 {
    octants_are_shown(below, first, octants, wanted, box, done - 1)
  }
}
