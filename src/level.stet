// Reads one level of the tree, which is the children of a list of parents that the reader has.
// tally.stet writes them.
//
// A level begins with one byte for each parent, which is the set of its occupied children. They
// come first so that a query can tell what a level would cost before it decodes any of it. Then
// there are bit fields, lowest bit first and padded to a whole byte, for each parent with several
// children:
//
//   4 bits       w, the width of its color differences, from 0 to 8
//   3 * w bits   for each child, its red, green and blue minus the parent's. They wrap at 256, and
//                have zigzag codes
//   c bits       for each child but the last, its count minus 1. The width c is just enough for the
//                parent's count minus its number of children
//
// The last child has the points that are left, so counts can't fail to add up. An only child has
// its parent's color and count, and takes no bits.
//
// A first pass (fields.stet) goes through the families in order, as each one's place depends on the
// last. It leaves a note and a color code for each child, from which a second pass
// (expansion.stet) works out corners and colors.

part proofs/level

import ./damage { BadFile }
import ./enclosed
import ./expansion { are_children, layer_below }
import ./families {
  adds_up, can_leave_unsplit, children_of, family_of, has_octant, in_view, is_unsplit, member_count,
  octants_in, view_size,
}
import ./fields { Request, Unpacked, members }
import ./grid { CellBox }
import ./layer { Layer, Run, Span, are_ordered, end_before, shown_splits, take_in }
import ./shape { is_boundless }

// A level whose sets have been read, and nothing else yet.
pub type Level {
  pub readonly parents: Run,
  pub readonly bytes: [u8],       // The rest of its chunk, from its own first byte on.
  pub readonly wanted: List<u8>,  // For each parent, the set of its children that touch the box.
  pub readonly cost: Size,        // How many of those children there are.
  is_inside: Bool,                // Whether all of every parent is in the box.
}
  claim @wanted.size == @parents.size <= @bytes.size
  claim every i in 0..@parents.size { @bytes[i] != 0 }
  claim @cost == member_count(@wanted)
  claim if is_boundless(@parents.box) { @is_inside }
  claim take_in(@parents.spans, @parents.first, @wanted, @parents.size)
  claim every span in @parents.spans {
    is_clipped(@parents, span, @bytes[..@parents.size], @wanted)
  }
  claim if @is_inside { @wanted == @bytes[..@parents.size] } else { not @parents.layer.is_inside }
  claim if @is_inside {
    @parents.spans.size == 1 and @parents.spans[0].size == @parents.size
  }

spec fn is_clipped(parents: Run, span: Span, sets: [u8], wanted: [u8]) -> Bool {
  parents.layer.is_even(span)
    and (parents.layer.is_inside
      or parents.layer.clips(span, parents.first, sets, parents.box, wanted))
}

pub spec fn Level.sets(self) -> [u8] { @bytes[..@parents.size] }

// Whether this level's parents are as many as another's children, and hold the same points.
pub spec fn Level.is_below(self, above: Level) -> Bool {
  @parents.box == above.parents.box
    and @parents.shown == above.cost
    and @parents.points() == above.parents.points()
}

pub fn Level.open(take parents: Run, bytes: [u8]) -> Level fails BadFile {
  from bytes
  proved require parents.is_even()
  claim if succeeds { identical(result.parents, old parents) }

  sets = bytes.slice(0, parents.size) else fail :malformed
  if sets.has(0) { fail :malformed }

  (wanted, is_inside) = parents.clip(sets)
  Level { parents, bytes, cost: members(wanted), wanted, is_inside }
}

// Returns how many of the children lie wholly inside the box.
pub fn Level.enclosed_count(self) -> Size {
  claim if is_boundless(@parents.box) { result == @cost }

  if @is_inside { @cost } else { enclosed.count(@parents, @wanted) }
}

// Returns the children, and the level's size in bytes.
pub fn Level.descend(self) -> (Run, Size) fails BadFile {
  // The counts of each parent's children add up to its own, whatever the bytes are.
  claim if succeeds { adds_up(@sets(), @parents.counts(), result.0.counts()) }
  claim if succeeds {
    result.0.first == 0
      and result.0.shown == @cost
      and result.0.is_even()
      and result.0.box == @parents.box
  }

  claim if succeeds and is_boundless(@parents.box) { result.0.layer.is_inside }

  @split(@bytes[..@wanted.size], [], @cost, needs_all_counts: true)
}

// Returns what a view shows of each parent: its children that touch the box, or the parent itself
// if it has an entry in `unsplit` that isn't 0. `size` is how many cubes that comes to.
pub fn Level.show(self, unsplit: [u8], size: Size) -> Run fails BadFile {
  require unsplit.is_empty() or unsplit.size == @wanted.size
  proved require can_leave_unsplit(@wanted, unsplit),
    size == view_size(@wanted, unsplit, @wanted.size)
  claim if succeeds { result.shown == size }
  claim if succeeds and is_boundless(@parents.box) {
    result.layer.is_inside and result.points() == @parents.points()
  }

  @split(@sets_shown(unsplit), unsplit, size, needs_all_counts: false).0
}

// A parent that's unsplit or out of sight has its first child stand in for all of them. So their
// fields aren't decoded, and that child is either marked as the parent or left out of the view.
simd fn Level.sets_shown(self, unsplit: [u8]) -> List<u8> {
  claim @allows(result, unsplit)

  var sets = copy @bytes[..@wanted.size]
  wanted = @wanted[..sets.size]
  for index, edit set in sets {
    invariant every i in 0..sets.size {
      if i < index and @wanted[i] == 0 {
        is_one_of(sets[i], @bytes[i])
      } else {
        sets[i] == @bytes[i]
      }
    }

    set = if wanted[index] == 0 { first_of(set) } else { set }
  }

  for index, edit set in sets[..unsplit.size] {
    set = if unsplit[index] != 0 { first_of(set) } else { set }
  }

  sets
}

spec fn Level.allows(self, sets: [u8], unsplit: [u8]) -> Bool {
  sets.size == @wanted.size and every i in 0..sets.size {
    if is_unsplit(unsplit, i) {
      is_one_of(sets[i], @bytes[i])
    } else {
      sets[i] == @bytes[i] or (@wanted[i] == 0 and is_one_of(sets[i], @bytes[i]))
    }
  }
}

spec fn is_one_of(one: u8, set: u8) -> Bool { one.count_ones() == 1 and one & set == one }

inline fn first_of(set: u8) -> u8 {
  claim if set != 0 { is_one_of(result, set) } by bits
  claim if set.count_ones() == 1 { result == set } by bits

  set & (u8(0) -% set)
}

// `shown` is how many of the children touch the box.
fn Level.split(self, sets: [u8], unsplit: [u8], shown: Size, needs_all_counts: Bool) -> (Run, Size)
    fails BadFile {
  require 1 <= @parents.layer.height <= 32
  proved require can_leave_unsplit(@wanted, unsplit),
    shown == view_size(@wanted, unsplit, @wanted.size)
  proved require @allows(sets, unsplit), not needs_all_counts or sets == @sets()
  claim if succeeds { result.0.first == 0 }
  claim if succeeds { result.0.shown == shown and result.0.box == @parents.box }
  claim if succeeds and unsplit.is_empty() { result.0.is_even() }
  claim if succeeds { result.0.layer.is_inside == @is_inside }
  claim if succeeds and (needs_all_counts or @is_inside) {
    adds_up(sets, @parents.counts(), result.0.counts())
  }

  Run { layer: above, first, .. } = @parents
  sources = @wanted_spans()
  request = Request { sets, unsplit, counts: above.counts, first, spans: sources, needs_all_counts }
  Unpacked { spans, notes, codes, counts, children, size } = fields.unpack(@bytes, request)
  layer = layer_below(above, request, spans, notes, codes, counts, @is_inside)
  proof spans_are_shown(self, request, layer, sources.size)
  proof families.unseen_add_nothing(
    @wanted,
    unsplit,
    end_before(sources, sources.size, first),
    sets.size,
  )
  proof if unsplit.is_empty() { children_are_even(self, request, layer) }
  (Run.of(layer, children, shown, @parents.box), size)
}

// Returns spans that take in each parent that has a child in the box. They go on over short gaps.
fn Level.wanted_spans(self) -> List<Span> {
  claim are_ordered(result, @parents.first, @parents.first + @parents.size)
  claim if @is_inside { result == @parents.spans }
  claim take_in(result, @parents.first, @wanted, @parents.size)
  claim every span in result { is_clipped(@parents, span, @sets(), @wanted) }

  if @is_inside { return @parents.spans }

  var found = List<Span>()
  for index, span in @parents.spans {
    invariant @has_found(found, end_before(@parents.spans, index, @parents.first))

    @find_wanted(span, edit found)
  }

  found
}

// Whether these are such spans for the first `done` parents.
spec fn Level.has_found(self, spans: [Span], done: Int) -> Bool {
  are_ordered(spans, @parents.first, @parents.first + done)
    and take_in(spans, @parents.first, @wanted, done)
    and every span in spans { is_clipped(@parents, span, @sets(), @wanted) }
}

inline fn Level.find_wanted(self, span: Span, edit found: List<Span>) {
  proved require is_clipped(@parents, span, @sets(), @wanted),
    @has_found(found, span.place - @parents.first)
  claim @has_found(found, span.place + span.size - @parents.first)

  offset = span.place - @parents.first
  wanted = @wanted[offset..offset + span.size]
  var end = 0
  while wanted[end..].find_where(set => set != 0) is some(gap) {
    invariant 0 <= end <= wanted.size and @has_found(found, offset + end)

    start = end + gap
    end = next_gap(wanted, start + 1)
    own = Span { place: span.place + start, slot: span.slot + start, size: end - start }
    found.push(own)
  }
}

// Returns where the next long run of empty sets begins, or where the last set that isn't empty
// ends.
inline fn next_gap(sets: [u8], start: Size) -> Size {
  proved require start <= sets.size
  claim start <= result <= sets.size

  var end = start
  while end < sets.size {
    ahead = sets[end..].load_le64_padded()
    if ahead == 0 { break }
    end += bytes_in(ahead)
  }

  end
}

inline fn bytes_in(word: u64) -> Int {
  claim if word != 0 {
    1 <= result <= 8 and u8.wrap(word >> (8 * (result - 1))) != 0
  } by bits

  (word.bit_width() + 7) >> 3
}
