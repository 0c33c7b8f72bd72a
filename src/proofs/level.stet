// Why the sets of a level say exactly how many of its cubes a view has, before any is decoded.

part of level

// A parent with a child in the box touches the box, so it was counted a level higher.
pub proof fn parents_were_counted(level: Level) {
  claim in_view(level.wanted) <= level.parents.shown

  spans = level.parents.spans
  spans_were_counted(level, spans.size)
}

proof fn spans_were_counted(level: Level, done: Int) {
  spec run = level.parents

  require 0 <= done <= run.spans.size

  claim in_view(level.wanted[..end_before(run.spans, done, run.first)])
    <= run.layer.shown_in(run.spans[..done], run.box)

  if done > 0 {
    span = run.spans[done - 1]
    spans_were_counted(level, done - 1)
    families.unseen_add_nothing(
      level.wanted,
      [],
      end_before(run.spans, done - 1, run.first),
      span.place - run.first,
    )
    span_was_counted(level, span, span.size)
  }
}

proof fn span_was_counted(level: Level, span: Span, done: Int) {
  spec run = level.parents
  spec start = span.place - run.first

  require 0 <= done <= span.size,
    0 <= start,
    start + span.size <= run.size,
    is_clipped(run, span, level.sets(), level.wanted)

  claim in_view(level.wanted[..start + done]) - in_view(level.wanted[..start])
    <= run.layer.shown_between(span.slot, span.slot + done, run.box)

  if done > 0 {
    span_was_counted(level, span, done - 1)
    (last, slot) = (start + done - 1, span.slot + done - 1)
    if level.wanted[last] != 0 {
      if not run.layer.is_inside {
        shape.parent_of_a_seen_child_is_seen(
          run.layer.shape_at(slot),
          level.sets()[last],
          run.box,
          level.wanted[last],
        )
      }
    }
  }
}

// Whether `below` has the children that a request asks of a level, each in its own octant.
spec fn Level.leads_to(self, request: Request, below: Layer) -> Bool {
  request.first == @parents.first
    and @allows(request.sets, request.unsplit)
    and can_leave_unsplit(@wanted, request.unsplit)
    and @has_found(request.spans, @parents.size)
    and 1 <= @parents.layer.height <= 32
    and below.height == @parents.layer.height - 1
    and below.is_inside == @is_inside
    and below.spans.size == request.spans.size
    and every i in 0..below.spans.size {
      @has_children_at(request, request.spans[i], below, below.spans[i])
    }
}

spec fn Level.has_children_at(
  self,
  request: Request,
  source: Span,
  below: Layer,
  span: Span,
) -> Bool {
  request.children_in(source).size == span.size
    and are_children(
      @parents.layer,
      source,
      request.children_in(source),
      below.xs,
      below.ys,
      below.zs,
      below.colors,
      span.slot,
    )
}

proof fn children_are_even(level: Level, request: Request, below: Layer) {
  require level.leads_to(request, below), request.unsplit.is_empty()
  claim every i in 0..below.spans.size { below.is_even(below.spans[i]) }
}

proof fn spans_are_shown(level: Level, request: Request, below: Layer, done: Int) {
  require level.leads_to(request, below), 0 <= done <= below.spans.size
  claim below.shown_in(below.spans[..done], level.parents.box)
    == view_size(level.wanted, request.unsplit, end_before(request.spans, done, request.first))

  if done > 0 {
    source = request.spans[done - 1]
    (start, end) = (source.place - request.first, source.place - request.first + source.size)
    spans_are_shown(level, request, below, done - 1)
    families.unseen_add_nothing(
      level.wanted,
      request.unsplit,
      end_before(request.spans, done - 1, request.first),
      start,
    )
    unsplit = if end <= request.unsplit.size { request.unsplit[start..end] } else { [] }
    span_is_shown(
      level,
      request,
      below,
      source,
      request.sets[start..end],
      unsplit,
      below.spans[done - 1].slot,
      source.size,
    )
  }
}

// `sets` and `unsplit` are the span's parts of the request's.
proof fn span_is_shown(
  level: Level,
  request: Request,
  below: Layer,
  source: Span,
  sets: [u8],
  unsplit: [u8],
  slot: Int,
  done: Int,
) {
  spec above = level.parents.layer
  spec box = level.parents.box
  spec start = source.place - request.first
  spec children = children_of(sets, unsplit, done)

  require level.leads_to(request, below),
    is_clipped(level.parents, source, level.sets(), level.wanted)
  require 0 <= done <= source.size, 0 <= start, start + source.size <= request.sets.size
  require sets == request.sets[start..start + source.size]
  require every i in 0..source.size {
    is_unsplit(unsplit, i) == is_unsplit(request.unsplit, start + i)
  }

  require are_children(above, source, children, below.xs, below.ys, below.zs, below.colors, slot)

  claim below.shown_between(slot, slot + children.size, box)
    == view_size(level.wanted, request.unsplit, start + done)
      - view_size(level.wanted, request.unsplit, start)

  if done > 0 {
    last = done - 1
    (earlier, family) = (children_of(sets, unsplit, last), family_of(sets, unsplit, last))
    (parent, first) = (above.shape_at(source.slot + last), slot + earlier.size)
    wanted = level.wanted[start + last]
    span_is_shown(level, request, below, source, sets, unsplit, slot, last)
    shown_splits(below, slot, first, slot + children.size, box)
    prove every k in 0..family.size { below.shape_at(first + k) == parent.child(family[k].octant) }

    if is_unsplit(unsplit, last) {} else {
      family_is_shown(below, first, parent, level.sets()[start + last], sets[last], wanted, box)
    }
  }
}

proof fn family_is_shown(
  below: Layer,
  first: Int,
  parent: shape.Shape,
  set: u8,
  requested: u8,
  wanted: u8,
  box: CellBox,
) {
  spec octants = octants_in(requested, 8)

  require 1 <= parent.height <= 32, below.height == parent.height - 1
  require requested == set or (wanted == 0 and is_one_of(requested, set))
  require if below.is_inside { wanted == set } else { parent.clips(set, box, wanted) }
  require every k in 0..octants.size { below.shape_at(first + k) == parent.child(octants[k]) }

  claim below.shown_between(first, first + octants.size, box) == wanted.count_ones()

  octants_are_shown(below, first, octants, wanted, box, octants.size)
  families.octants_are_counted(requested, wanted, 8)
}

proof fn octants_are_shown(
  below: Layer,
  first: Int,
  octants: [Int],
  wanted: u8,
  box: CellBox,
  done: Int,
) {
  require 0 <= done <= octants.size
  require every k in 0..octants.size {
    below.shows(first + k, box) == has_octant(wanted, octants[k])
  }

  claim below.shown_between(first, first + done, box)
    == octants[..done].count(octant => has_octant(wanted, octant))

  if done > 0 {
    octants_are_shown(below, first, octants, wanted, box, done - 1)
  }
}
