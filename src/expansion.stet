// The second pass over a level, which works out corners and colors from the children's notes and
// color codes, with a child in each lane of a vector.

import ./child_notes { describe, describes, note_parent_shift, note_unsplit, note_width_shift }
import ./families { Child, skip_no_parent, no_octant }
import ./fields { Request }
import ./layer { Counts, Layer, Span, padding, shape_in }

// Whether the cubes of a span are the children of those of another, each in its own octant.
pub spec fn are_children(
  above: Layer,
  source: Span,
  children: [Child],
  xs: [u32],
  ys: [u32],
  zs: [u32],
  colors: [u32],
  slot: Int,
) -> Bool {
  every i in 0..children.size {
    shape_in(xs, ys, zs, colors, slot + i)
      == above.shape_at(source.slot + children[i].parent).child(children[i].octant)
  }
}

// Works out the corners and colors of the children that have been unpacked.
pub fn layer_below(
  above: Layer,
  request: Request,
  take spans: List<Span>,
  notes: [u16],
  codes: [u32],
  take counts: Counts,
  is_inside: Bool,
) -> Layer {
  proved require not request.sets.has(0),
    request.has_children(spans),
    request.are_noted(spans, spans.size, notes)
  claim result.height == above.height - 1 and result.is_inside == is_inside
  claim result.spans == old spans and identical(result.counts, old counts)
  claim every i in 0..result.spans.size {
    if above.is_even(request.spans[i]) {
      are_children(
        above,
        request.spans[i],
        request.children_in(request.spans[i]),
        result.xs,
        result.ys,
        result.zs,
        result.colors,
        result.spans[i].slot,
      )
    }
  }

  slots = notes.size - padding
  var xs = with_room(slots), ys = with_room(slots), zs = with_room(slots), colors = with_room(slots)
  for index, span in spans {
    invariant xs.size == fields.slots_before(spans, index)
      and ys.size == xs.size
      and zs.size == xs.size
      and colors.size == xs.size
    invariant every i in 0..index {
      if above.is_even(request.spans[i]) {
        are_children(
          above,
          request.spans[i],
          request.children_in(request.spans[i]),
          xs,
          ys,
          zs,
          colors,
          spans[i].slot,
        )
      }
    }

    source = request.spans[index]
    proof fields.no_parent_is_skipped(request, source)
    add_span(
      above,
      source,
      proof_only(request.children_in(source)),
      notes[span.slot..span.slot + span.size + padding],
      codes[span.slot..span.slot + span.size + padding],
      edit xs,
      edit ys,
      edit zs,
      edit colors,
    )
  }

  xs.extend([u32(0); padding])
  ys.extend([u32(0); padding])
  zs.extend([u32(0); padding])
  colors.extend([u32(0); padding])

  Layer { height: above.height - 1, counts, spans, xs, ys, zs, colors, is_inside }
}

// Appends the children of one span of parents.
fn add_span(
  above: Layer,
  source: Span,
  children: ProofOnly<List<Child>>,
  notes: [u16],
  codes: [u32],
  edit xs: List<u32>,
  edit ys: List<u32>,
  edit zs: List<u32>,
  edit colors: List<u32>,
) {
  proved require notes.size == children.size + padding,
    describe(notes, 0, children),
    skip_no_parent(children)
  proved require every child in children {
    0 <= child.octant <= no_octant and child.parent < source.size
  }

  proved require ys.size == xs.size, zs.size == xs.size, colors.size == xs.size
  claim xs.size == old xs.size + children.size
  claim ys.size == xs.size and zs.size == xs.size and colors.size == xs.size
  claim every slot in 0..old xs.size {
    shape_in(xs, ys, zs, colors, slot) == shape_in(old xs, old ys, old zs, old colors, slot)
  }

  claim if above.is_even(source) {
    are_children(above, source, children, xs, ys, zs, colors, old xs.size)
  }

  (from, end) = (source.slot, source.slot + source.size + padding)
  expand(
    above.height - 1,
    children,
    notes,
    codes,
    above.xs[from..end],
    above.ys[from..end],
    above.zs[from..end],
    above.colors[from..end],
    edit xs,
    edit ys,
    edit zs,
    edit colors,
  )
}

// Lists are left empty until they're written, as filling them first takes nearly as long again.
fn with_room(size: Size) -> List<u32> {
  var list = List<u32>()
  list.reserve_exact(size + padding)
  list
}

// Works out the corners and colors of a span's children, which have the given height, and appends
// them. Each list that's read has padding.
simd fn expand(
  height: Int,
  children: ProofOnly<List<Child>>,
  notes: [u16],
  codes: [u32],
  parent_xs: [u32],
  parent_ys: [u32],
  parent_zs: [u32],
  parent_colors: [u32],
  edit xs: List<u32>,
  edit ys: List<u32>,
  edit zs: List<u32>,
  edit colors: List<u32>,
) {
  require 0 <= height < 32, codes.size == notes.size
  require parent_ys.size == parent_xs.size, parent_zs.size == parent_xs.size
  require parent_colors.size == parent_xs.size
  proved require notes.size == children.size + padding,
    describe(notes, 0, children),
    skip_no_parent(children)
  claim are_moved(old xs, xs, parent_xs, children, children.size, 1, u32(1) << height)
  claim are_moved(old ys, ys, parent_ys, children, children.size, 2, u32(1) << height)
  claim are_moved(old zs, zs, parent_zs, children, children.size, 4, u32(1) << height)
  claim are_lowered(old colors, colors, parent_colors, children, children.size)
  proved require every child in children { child.octant <= no_octant }
  proved require ys.size == xs.size, zs.size == xs.size, colors.size == xs.size
  claim xs.size == old xs.size + children.size
  claim ys.size == xs.size and zs.size == xs.size and colors.size == xs.size

  half = u32(1) << height
  end = xs.size + notes.size - padding
  var parent: Size = 0, number = u8(notes[0] >> note_parent_shift)
  var at: Size = 0
  while at < notes.size - padding {
    spec done = min(at, children.size)

    invariant xs.size == old xs.size + at
      and ys.size == xs.size
      and zs.size == xs.size
      and colors.size == xs.size
    invariant at % 16 == 0
      and if at < children.size {
        parent == children[max(at - 16, 0)].parent and number == parent % 256
      }

    invariant are_moved(old xs, xs, parent_xs, children, done, 1, half)
    invariant are_moved(old ys, ys, parent_ys, children, done, 2, half)
    invariant are_moved(old zs, zs, parent_zs, children, done, 4, half)
    invariant are_lowered(old colors, colors, parent_colors, children, done)

    prove describes(notes[at], children[at]) and 0 <= children[at].parent - parent <= 16

    // Sixteen children have at most sixteen parents, from the first one's on.
    next_number = u8(notes[at] >> note_parent_shift)
    parent += next_number -% number
    number = next_number
    if parent + 16 > parent_xs.size { panic("each child's parent is in the span") }

    // The lists are too short for the processor to notice in time that they're used in order.
    parent_xs.prefetch(parent + 128)
    parent_ys.prefetch(parent + 128)
    parent_zs.prefetch(parent + 128)
    parent_colors.prefetch(parent + 128)
    xs.prefetch(xs.size + 128)
    ys.prefetch(xs.size + 128)
    zs.prefetch(xs.size + 128)
    colors.prefetch(xs.size + 128)
    (own, lanes) = read_notes(proof_only(children), notes, at, number)
    xs.extend(with_half(pick(parent_xs, parent, lanes), own, 1, half))
    ys.extend(with_half(pick(parent_ys, parent, lanes), own, 2, half))
    zs.extend(with_half(pick(parent_zs, parent, lanes), own, 4, half))
    colors.extend(with_differences(pick(parent_colors, parent, lanes), own, codes[at..at + 16]))

    at += 16
  }

  xs.truncate(end)
  ys.truncate(end)
  zs.truncate(end)
  colors.truncate(end)
}

// Whether a list has gone from `before` to `after` by gaining at least `count` items.
spec fn has_grown(before: [u32], after: [u32], count: Int) -> Bool {
  0 <= count <= after.size - before.size and every i in 0..before.size { after[i] == before[i] }
}

// Whether a list has gained the corners of the first `done` children, along the axis of one bit.
spec fn are_moved(
  before: [u32],
  after: [u32],
  parents: [u32],
  children: [Child],
  done: Int,
  bit: u32,
  half: u32,
) -> Bool {
  done <= children.size and has_grown(before, after, done) and every i in 0..done {
    0 <= children[i].parent < parents.size
      and after[before.size + i]
        == moved(parents[children[i].parent], u32.wrap(children[i].octant), bit, half)
  }
}

spec fn moved(corner: u32, octant: u32, bit: u32, half: u32) -> u32 {
  if octant & bit != 0 { corner | half } else { corner }
}

// The same for their heights, which are the low bytes of their colors.
spec fn are_lowered(
  before: [u32],
  after: [u32],
  parents: [u32],
  children: [Child],
  done: Int,
) -> Bool {
  done <= children.size and has_grown(before, after, done) and every i in 0..done {
    0 <= children[i].parent < parents.size
      and is_lowered(
        parents[children[i].parent],
        after[before.size + i],
        children[i].octant == no_octant,
      )
  }
}

spec fn is_lowered(parent: u32, child: u32, is_parent: Bool) -> Bool {
  parent & 255 == 0 or child & 255 == (parent & 255) - Int(not is_parent)
}

// Whether the lanes have the notes of the children from `at` on, and their parents' distances from
// the first one's.
spec fn is_row(children: [Child], at: Int, own: [u32; 16], lanes: [u32; 16]) -> Bool {
  0 <= at < children.size and every k in 0..16 {
    if at + k < children.size {
      own[k] & 15 == children[at + k].octant
        and children[at].parent + (lanes[k] & 15) == children[at + k].parent
    }
  }
}

inline fn read_notes(
  children: ProofOnly<List<Child>>,
  notes: [u16],
  at: Size,
  number: u8,
) -> ([u32; 16], [u32; 16]) {
  require at + 16 <= notes.size
  proved require describe(notes, 0, children), skip_no_parent(children)
  proved require at < children.size, number == children[at].parent % 256
  claim is_row(children, at, result.0, result.1)

  var own = [u32(0); 16], lanes = [u32(0); 16]
  for k in 0..16 { own[k] = u32(notes[at + k]) }
  for k in 0..16 { lanes[k] = (own[k] >> note_parent_shift) -% u32(number) }

  (own, lanes)
}

// Moves the corners whose notes have an axis's bit to the high half of their parents.
inline fn with_half(corners: [u32; 16], notes: [u32; 16], bit: u32, half: u32) -> [u32; 16] {
  claim every k in 0..16 { result[k] == moved(corners[k], notes[k], bit, half) }

  var found = corners
  for k in 0..16 {
    found[k] = if notes[k] & bit != 0 { corners[k] | half } else { corners[k] }
  }

  found
}

// The low byte is the height, which goes down by one unless the parent wasn't split.
inline fn with_differences(parents: [u32; 16], notes: [u32; 16], codes: [u32]) -> [u32; 16] {
  require codes.size == 16
  claim every k in 0..16 {
    is_lowered(parents[k], result[k], notes[k] & note_unsplit != 0)
  }

  var colors = parents
  for k in 0..16 { colors[k] = child_color(parents[k], notes[k], codes[k]) }
  colors
}

inline fn child_color(parent: u32, note: u32, code: u32) -> u32 {
  claim is_lowered(parent, result, note & note_unsplit != 0) by bits

  sum = add_differences(parent, code, Int((note >> note_width_shift) & 15))
  if note & note_unsplit != 0 { sum } else { sum -% 1 }
}

// Returns items from among the sixteen at `start`, by the low four bits of each lane.
inline fn pick(items: [u32], start: Size, lanes: [u32; 16]) -> [u32; 16] {
  require start + 16 <= items.size
  claim every k in 0..16 { result[k] == items[start + (lanes[k] & 15)] }

  var row = [u32(0); 16], picked = [u32(0); 16]
  for k in 0..16 { row[k] = items[start + k] }
  for k in 0..16 { picked[k] = row[Int(lanes[k] & 15)] }
  picked
}

// `bits` begins with three zigzag codes. The codes 0, 1, 2, 3… are the differences 0, -1, 1, -2…
inline fn add_differences(color: u32, bits: u32, width: Int) -> u32 {
  require 0 <= width < 16

  mask = (u32(1) << width) - 1
  codes = ((bits & mask) <<% 8)
    | (((bits >> width) & mask) <<% 16)
    | ((((bits >> width) >> width) & mask) <<% 24)
  signs = codes & 0x0101_0100
  differences = ((codes >> 1) & 0x7f7f_7f00) ^ ((signs <<% 8) -% signs)

  // Each byte wraps by itself.
  ((color & 0x7f7f_7f7f) +% (differences & 0x7f7f_7f7f)) ^ ((color ^ differences) & 0x8080_8080)
}
