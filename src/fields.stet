// Unpacks the bit fields of a level, which level.stet describes. Each family's place depends on the
// one before it, so they're taken in order.

part proofs/fields

import masks
import cursor/low_bits
import ./child_notes {
  are_noted, are_only_child_notes, describe, note_family, note_only_children, only_child_notes,
}
import ./damage { BadFile }
import ./families {
  Child, adds_up, adds_up_to, are_single, children_of, is_unsplit, member_count, word_has_members,
}
import ./lanes { copy_rows, lanes_below }
import ./layer { Counts, Span, are_narrow, are_ordered, narrow_limit, padding }

pub const width_bits = 4

// The children of some spans of parents. Each list ends with padding.
pub data Unpacked {
  spans: List<Span>,
  notes: List<u16>,  // These are by slot, as are the codes.
  codes: List<u32>,  // The low bits are the child's color differences, and the rest mean nothing.
  counts: Counts,    // These are by place.
  children: Size,    // How many there are in all of the level.
  size: Size,        // The level's, in bytes.
}

// The parents of a level, and what's to be done with them.
pub data Request {
  // Each is the level's own set, or one child that stands in for a family that isn't to be decoded.
  sets: [u8],
  unsplit: [u8],  // If a parent's entry here isn't 0, its child is marked as the parent itself.
  counts: read Counts,
  first: Size,  // The first parent's place, which the counts and spans go by.
  spans: [Span],
  needs_all_counts: Bool,  // If not, children outside the spans are left without counts.
}

pub spec fn Request.suits(self, bytes: [u8]) -> Bool {
  @sets.size <= bytes.size
    and stand_for(@sets, bytes[..@sets.size])
    and (not @needs_all_counts or @sets == bytes[..@sets.size])
    and unsplit_have_stand_ins(@sets, @unsplit)
    and @counts.is_valid()
    and @first + @sets.size <= @counts.values().size
    and are_ordered(@spans, @first, @first + @sets.size)
}

spec fn stand_for(requested: [u8], sets: [u8]) -> Bool {
  requested.size == sets.size and every i in 0..sets.size {
    sets[i] != 0 and (requested[i] == sets[i] or requested[i].count_ones() == 1)
  }
}

spec fn unsplit_have_stand_ins(sets: [u8], unsplit: [u8]) -> Bool {
  (unsplit.size == 0 or unsplit.size == sets.size) and every i in 0..sets.size {
    if is_unsplit(unsplit, i) { sets[i].count_ones() == 1 }
  }
}

// The children of a span of parents, which are numbered from the span's first.
pub spec fn Request.children_in(self, parents: Span) -> [Child] {
  (start, end) = (parents.place - @first, parents.place - @first + parents.size)
  if start < 0 or end > @sets.size { return [] }
  children_of(
    @sets[start..end],
    if end <= @unsplit.size { @unsplit[start..end] } else { [] },
    parents.size,
  )
}

// Whether the first `done` spans of children have their notes.
pub spec fn Request.are_noted(self, spans: [Span], done: Int, notes: [u16]) -> Bool {
  done <= min(spans.size, @spans.size) and every i in 0..done {
    @children_in(@spans[i]).size == spans[i].size
      and describe(notes, spans[i].slot, @children_in(@spans[i]))
  }
}

pub spec fn Request.gets_all_counts(self) -> Bool {
  @needs_all_counts or (@spans.size == 1 and @spans[0].size == @sets.size)
}

// Whether a span has the places of the children of a span of parents.
pub spec fn Request.leads_to(self, parents: Span, children: Span) -> Bool {
  start = parents.place - @first
  0 <= start
    and start + parents.size <= @sets.size
    and children.place == member_count(@sets[..start])
    and children.size == member_count(@sets[start..start + parents.size])
}

// Whether the count of each parent in a span is the sum of its children's. `parent_counts` begins
// with the first parent's.
pub spec fn Request.adds_up_in(
  self,
  parents: Span,
  parent_counts: [Int],
  children: Span,
  counts: [Int],
) -> Bool {
  (start, end) = (parents.place - @first, parents.place - @first + parents.size)
  0 <= start
    and end <= min(@sets.size, parent_counts.size)
    and children.place + children.size <= counts.size
    and adds_up(
      @sets[start..end],
      parent_counts[start..end],
      counts[children.place..children.place + children.size],
    )
}

// Whether these are the spans of the children of the request's spans, with slots from 0 on.
pub spec fn Request.has_children(self, spans: [Span]) -> Bool {
  spans.size == @spans.size
    and (every i in 0..spans.size { @leads_to(@spans[i], spans[i]) })
    and are_ordered(spans, 0, member_count(@sets))
    and are_packed(spans)
}

pub spec fn are_packed(spans: [Span]) -> Bool {
  every j in 0..spans.size {
    spans[j].slot == slots_before(spans, j)
      and every i in 0..j { spans[i].slot + spans[i].size <= spans[j].slot }
  }
}

pub spec fn slots_before(spans: [Span], index: Int) -> Int {
  if 0 < index <= spans.size { spans[index - 1].slot + spans[index - 1].size } else { 0 }
}

// Returns how many members the sets have in all.
pub simd fn members(sets: [u8]) -> Size {
  claim result == member_count(sets)

  var total = 0, at: Size = 0
  while at + 8 <= sets.size {
    invariant at <= sets.size and total == member_count(sets[..at])

    proof word_has_members(sets[at..at + 8], sets.load_le64(at))
    total += sets.load_le64(at).count_ones()
    at += 8
  }

  proof word_has_members(sets[at..], sets[at..].load_le64_padded())
  total + sets[at..].load_le64_padded().count_ones()
}

// Returns the children's spans, how many children the level has, and how many the spans have.
fn Request.place_children(self) -> (List<Span>, Size, Size) {
  proved require are_ordered(@spans, @first, @first + @sets.size)
  claim @has_children(result.0) and result.1 == member_count(@sets)

  Request { sets, first, .. } = self
  var spans = List<Span>(), end = 0, children = 0, slots = 0
  for index, parents in @spans {
    invariant spans.size == index
      and 0 <= end <= sets.size
      and children == member_count(sets[..end])
    invariant are_ordered(spans, 0, children)
    invariant are_packed(spans) and slots == slots_before(spans, index)

    start = parents.place - first
    place = children + members(sets[end..start])
    end = start + parents.size
    size = members(sets[start..end])
    spans.push(Span { place, slot: slots, size })
    (children, slots) = (place + size, slots + size)
  }

  (spans, children + members(sets[end..]), slots)
}

pub fn unpack(bytes: [u8], request: Request) -> Unpacked fails BadFile {
  proved require request.suits(bytes)

  spec parents = request.counts.values()[request.first..]
  claim if succeeds {
    request.has_children(result.spans) and result.counts.is_valid()
  }

  claim if succeeds {
    request.are_noted(result.spans, result.spans.size, result.notes)
  }

  claim if succeeds {
    result.children == member_count(request.sets) <= result.counts.values().size
  }

  claim if succeeds {
    every i in 0..result.spans.size {
      request.adds_up_in(request.spans[i], parents, result.spans[i], result.counts.values())
    }
  }

  claim if succeeds and request.gets_all_counts() {
    adds_up_to(request.sets, parents, request.sets.size, result.counts.values(), result.children)
  }

  Request { sets, first, .. } = request
  (spans, children, slots) = request.place_children()
  var notes = List.filled(slots + padding, u16(0)), codes = List.filled(slots + padding, u32(0))
  var reader = Reader.new(bytes, sets.size)
  counts = match request.counts {
    :narrow(all) => {
      var own = List.filled(children + padding, u32(0))
      reader.read_narrow(request, all[first..], spans, edit notes, edit codes, edit own)
      Counts.narrow(own)
    }

    :wide(all) => {
      var own = List.filled(children + padding, 0)
      reader.read_wide(request, all[first..], spans, edit notes, edit codes, edit own)
      Counts.of(own)
    }
  }

  if reader.position > 8 * bytes.size { fail :malformed }
  Unpacked { spans, notes, codes, counts, children, size: reader.position.ceil_div(8) }
}

// A family's fields are all in this many bytes, from the one that they start in, with enough after
// them for a vector's load.
const window_size = 64

// `tail` has the last window's worth of the bytes, and then zeros.
type Reader { bytes: [u8], position: Size, tail: [u8; 2 * window_size] }

fn Reader.new(bytes: [u8], parents: Size) -> Reader {
  last = bytes.last_items(window_size)
  var tail = [u8(0); 2 * window_size]
  tail[window_size - last.size..window_size].copy_from(last)
  Reader { bytes, position: 8 * parents, tail }
}

fn Reader.read_narrow(
  edit self,
  request: Request,
  parent_counts: [u32],
  spans: [Span],
  edit notes: [u16],
  edit codes: [u32],
  edit counts: [u32],
) fails BadFile {
  proved require request.suits(@bytes), request.has_children(spans)
  proved require are_narrow(parent_counts),
    request.sets.size <= parent_counts.size,
    are_narrow(counts)
  claim if succeeds { are_narrow(counts) }
  claim if succeeds { request.are_noted(spans, spans.size, notes) }
  claim if succeeds {
    every i in 0..spans.size {
      request.adds_up_in(request.spans[i], parent_counts, spans[i], counts)
    }
  }

  claim if succeeds and request.gets_all_counts() {
    adds_up_to(request.sets, parent_counts, request.sets.size, counts, member_count(request.sets))
  }

  var end: Size = 0, place: Size = 0
  for index, span in spans {
    invariant request.are_noted(spans, index, notes)

    invariant every i in 0..index { spans[i].place + spans[i].size <= place }
    invariant every i in 0..index {
      request.adds_up_in(request.spans[i], parent_counts, spans[i], counts)
    }

    start = request.spans[index].place - request.first
    @pass_over(request, parent_counts, end, start, edit counts, place)
    spec before = counts
    end = start + request.spans[index].size
    place = span.place + span.size
    unsplit = request.unsplit.slice(start, end) else []
    @position = @read_families(
      @bytes[start..end],
      request.sets[start..end],
      unsplit,
      only_child_notes(request.sets[start..end], unsplit),
      parent_counts[start..end + padding],
      edit notes[span.slot..span.slot + span.size + padding],
      edit codes[span.slot..span.slot + span.size + padding],
      edit counts[span.place..place + padding],
    )

    prove request.adds_up_in(request.spans[index], parent_counts, span, counts)
    proof if request.needs_all_counts {
      families.add_families(
        request.sets, parent_counts, start, end, before, counts, span.place, place,
      )
    }
  }

  @pass_over(request, parent_counts, end, request.sets.size, edit counts, place)
}

// Reads past parents that aren't in any span. Their children begin at `place`.
fn Reader.pass_over(
  edit self,
  request: Request,
  parent_counts: [u32],
  start: Size,
  end: Size,
  edit counts: [u32],
  place: Size,
) fails BadFile {
  proved require request.suits(@bytes), start <= end <= request.sets.size, place <= counts.size
  proved require are_narrow(parent_counts), are_narrow(counts)
  proved require if request.needs_all_counts {
    adds_up_to(request.sets, parent_counts, start, counts, place)
  }

  claim @bytes == old @bytes
  claim if succeeds {
    are_narrow(counts) and every i in 0..place { counts[i] == (old counts)[i] }
  }

  claim if succeeds and request.needs_all_counts {
    adds_up_to(request.sets, parent_counts, end, counts, member_count(request.sets[..end]))
  }

  if start == end { return }

  (sets, own_counts) = (@bytes[start..end], parent_counts[start..end + padding])
  if request.needs_all_counts {
    @position = @read_counts(sets, own_counts, edit counts[place..])
    proof {
      families.add_families(
        request.sets,
        parent_counts,
        start,
        end,
        old counts,
        counts,
        place,
        place + member_count(sets),
      )
    }
  } else {
    @position = @skip(sets, own_counts)
  }
}

// Decodes each family with a child in each lane, and returns the position after them. `sets` is
// from the level, and `requested` from the request.
simd fn Reader.read_families(
  self,
  sets: [u8],
  requested: [u8],
  unsplit: [u8],
  parent_notes: [u16],
  parent_counts: [u32],
  edit notes: [u16],
  edit codes: [u32],
  edit counts: [u32],
) -> Size fails BadFile {
  require requested.size == sets.size, parent_notes.size == sets.size + padding
  require parent_counts.size == parent_notes.size,
    codes.size == notes.size,
    counts.size == notes.size
  proved require stand_for(requested, sets), are_narrow(parent_counts), are_narrow(counts)
  proved require unsplit_have_stand_ins(requested, unsplit),
    are_only_child_notes(parent_notes, requested, unsplit)
  claim if succeeds {
    are_noted(requested, unsplit, sets.size, notes, member_count(requested))
  }

  claim if succeeds { are_narrow(counts) }
  claim if succeeds {
    adds_up_to(requested, parent_counts, sets.size, counts, member_count(requested))
  }

  var position = @position, next: Size = 0, child: Size = 0, block: Size = 0
  while block < sets.size {
    invariant next <= block and are_single(requested, next, block)
    invariant are_noted(requested, unsplit, next, notes, child)
    invariant are_narrow(counts) and adds_up_to(requested, parent_counts, next, counts, child)

    var several = several_in(sets, block)
    decoded = several_in(requested, block)
    spec var seen: Int = block
    while several != 0 {
      invariant max(next, block) <= seen <= block + 64 and are_single(requested, next, seen)
      invariant has_families(several, sets, block, seen)

      bit = masks.first_set_bit(several)
      parent = block + bit
      proof next_family(several, sets, block, seen, parent)
      prove parent < sets.size and are_single(requested, next, parent)
      prove if has_bit(decoded, bit) {
        requested[parent] == sets[parent]
      } else {
        requested[parent].count_ones() == 1
      }

      several = masks.clear_first_set_bit(several)
      spec seen = parent + 1
      if parent >= sets.size { break }
      window = @window(position)
      family = Family.at(window, edit position, sets[parent], parent_counts[parent])
      if (decoded >> bit) & 1 == 0 { continue }

      // The parents since the last family each have one child.
      note_only_children(requested, unsplit, parent_notes, next, parent, edit notes, child)
      inherit_counts(proof_only(requested), parent_counts, next, parent, edit counts, child)
      child += parent - next
      note_family(requested, proof_only(unsplit), parent, family.width, edit notes, child)
      colors = read_fields(window, family.colors_at, 3 * family.width)
      for k in 0..8 { codes[child + k] = colors[k] }
      family.add_counts(window, proof_only(requested), parent_counts, parent, edit counts, child)
      (next, child) = (parent + 1, child + family.size)
    }

    block += 64
  }

  note_only_children(requested, unsplit, parent_notes, next, sets.size, edit notes, child)
  inherit_counts(proof_only(requested), parent_counts, next, sets.size, edit counts, child)
  position
}

// Does the same for just the counts.
simd fn Reader.read_counts(self, sets: [u8], parent_counts: [u32], edit counts: [u32]) -> Size
    fails BadFile {
  require parent_counts.size == sets.size + padding
  proved require not sets.has(0), are_narrow(parent_counts), are_narrow(counts)
  claim if succeeds { are_narrow(counts) }
  claim if succeeds {
    adds_up_to(sets, parent_counts, sets.size, counts, member_count(sets))
  }

  var position = @position, next: Size = 0, child: Size = 0, block: Size = 0
  while block < sets.size {
    invariant next <= block and are_single(sets, next, block)

    var several = several_in(sets, block)
    while several != 0 {
      invariant next <= block + 64
        and are_single(sets, next, block)
        and has_families(several, sets, block, next)

      parent = block + masks.first_set_bit(several)
      proof next_family(several, sets, block, next, parent)
      several = masks.clear_first_set_bit(several)
      window = @window(position)
      family = Family.at(window, edit position, sets[parent], parent_counts[parent])
      inherit_counts(proof_only(sets), parent_counts, next, parent, edit counts, child)
      child += parent - next
      family.add_counts(window, proof_only(sets), parent_counts, parent, edit counts, child)
      (next, child) = (parent + 1, child + family.size)
    }

    block += 64
  }

  inherit_counts(proof_only(sets), parent_counts, next, sets.size, edit counts, child)
  position
}

// Gives the only children of the parents from `start` up to `end` their counts, from `child` on.
inline fn inherit_counts(
  sets: ProofOnly<List<u8>>,
  parents: [u32],
  start: Size,
  end: Size,
  edit counts: [u32],
  child: Size,
) {
  proved require start <= end <= sets.size, sets.size <= parents.size, are_single(sets, start, end)
  proved require are_narrow(parents),
    are_narrow(counts),
    adds_up_to(sets, parents, start, counts, child)
  claim are_narrow(counts) and adds_up_to(sets, parents, end, counts, child + end - start)

  copy_rows(parents, start, end, edit counts, child)
  proof {
    families.only_children_add_up(
      sets[start..end],
      parents[start..end],
      counts[child..child + end - start],
    )
    families.add_families(sets, parents, start, end, old counts, counts, child, child + end - start)
  }
}

// Does the same for one parent that has several.
inline fn Family.add_counts(
  self,
  window: [u8],
  sets: ProofOnly<List<u8>>,
  parents: [u32],
  parent: Size,
  edit counts: [u32],
  child: Size,
) fails BadFile {
  require window.size == window_size
  proved require parent < sets.size <= parents.size
  proved require @size == sets[parent].count_ones(), @size + @spare == parents[parent]
  proved require are_narrow(parents),
    are_narrow(counts),
    adds_up_to(sets, parents, parent, counts, child)
  claim if succeeds {
    are_narrow(counts) and adds_up_to(sets, parents, parent + 1, counts, child + @size)
  }

  @share_out(window, edit counts[child..child + 8])
}

// Whether a block's mask has just its parents from `next` on that have several children.
spec fn has_families(mask: u64, sets: [u8], block: Int, next: Int) -> Bool {
  block >= 0 and every k in 0..64 {
    has_bit(mask, k) == (next <= block + k < sets.size and sets[block + k].count_ones() > 1)
  }
}

// Returns the position after some parents' fields.
simd fn Reader.skip(self, sets: [u8], parent_counts: [u32]) -> Size fails BadFile {
  var position = @position
  for block in 0..sets.size by 64 {
    var several = several_in(sets, block)
    while several != 0 {
      parent = block + several.trailing_zeros()
      several &= several - 1
      _ = Family.at(@window(position), edit position, sets[parent], parent_counts[parent])
    }
  }

  position
}

inline fn Reader.window(self, position: Size) -> [u8] fails BadFile {
  claim if succeeds { result.size == window_size }

  at = position >> 3
  if at + window_size <= @bytes.size { return @bytes[at..at + window_size] }

  if at > @bytes.size { fail :malformed }
  start = at + window_size - @bytes.size
  @tail[start..start + window_size]
}

// A parent with several children. Each child has one point for certain, and the counts share out
// the spare ones. The positions are in its window.
data Family {
  size: Int where 1 <= it <= 8,
  width: Int where 0 <= it <= 8,
  spare: u32,
  colors_at: Int where 0 <= it <= 7 + width_bits,
  counts_at: Int where 0 <= it <= 7 + width_bits + 3 * 8 * 8,
}

// Moves the position past the family.
inline fn Family.at(window: [u8], edit position: Size, set: u8, count: u32) -> Family
    fails BadFile {
  require window.size == window_size
  claim if succeeds {
    result.size == set.count_ones() and result.size + result.spare == count
  }

  size = set.count_ones()
  width = Int((window.load_le32(0) >> (position & 7)) & 15)
  if size == 0 or size > count or width > 8 { fail :malformed }
  spare = u32(count - size)
  colors_at = (position & 7) + width_bits
  position += width_bits + (size - 1) * spare.bit_width() + (3 * size) * width
  Family { size, width, spare, colors_at, counts_at: colors_at + (3 * size) * width }
}

// Writes the children's counts in the first of eight lanes.
inline fn Family.share_out(self, window: [u8], edit counts: [u32]) fails BadFile {
  require window.size == window_size, counts.size == 8
  proved require @size + @spare < narrow_limit
  claim if succeeds {
    are_narrow(counts) and counts[..@size].sum() == @size + @spare
  }

  // A narrow count has at most 29 bits, so seven fields of its width can't overflow a lane.
  count_width = @spare.bit_width()
  var extras = read_fields(window, @counts_at, count_width), sum = u32(0)
  for k in 0..8 {
    extras[k] &= field_masks[count_width] & lanes_below[@size - 1][k]
  }

  prove field_masks[count_width] < narrow_limit by { cases count_width }

  prove every k in 0..8 {
    extras[k] < narrow_limit and (k < @size - 1 or extras[k] == 0)
  }

  for k in 0..8 { sum +%= extras[k] }
  if sum > @spare { fail :malformed }
  for k in 0..8 { counts[k] = extras[k] +% 1 }
  counts[@size - 1] = @spare - sum + 1
}

inline fn has_several(set: u8) -> Bool {
  claim result == (set.count_ones() > 1) by bits

  set & (set -% 1) != 0
}

// Returns a bit for each of up to 64 sets from `start`, which is set if it has several children.
inline fn several_in(sets: [u8], start: Size) -> u64 {
  claim has_families(result, sets, start, 0)

  if start + 64 <= sets.size { return masks.bitmask_x64(k => has_several(sets[start + k])) }

  var padded = [u8(0); 64]
  padded[..sets.size - start].copy_from(sets[start..])
  masks.bitmask_x64(k => has_several(padded[k]))
}

// Returns eight fields in a row, each with whatever bits come after it.
inline fn read_fields(window: [u8], position: Int, width: Int) -> [u32; 8] {
  require window.size == window_size, 0 <= position < 8 * (window_size - 36), 0 <= width <= 32

  at = position >> 3
  var lows = [u32(0); 8], highs = [u32(0); 8], found = [u32(0); 8]
  for k in 0..8 { lows[k] = window.load_le32(at + 4 * k) }
  for k in 0..8 { highs[k] = window.load_le32(at + 4 + 4 * k) <<% 1 }
  for k in 0..8 {
    bit = field_starts[width][position & 7][k]
    word = Int((bit >> 5) & 7)
    found[k] = (lows[word] >> Int(bit & 31)) | (highs[word] <<% Int(~bit & 31))
  }

  found
}

// Loading from these tables takes fewer instructions than working things out. This one is by width.
const field_masks: [u32; 33] = make_field_masks()

fn make_field_masks() -> [u32; 33] {
  var table = [u32(0); 33]
  for width, edit mask in table { mask = u32((1 << width) - 1) }
  table
}

// Where eight fields start, by their width and the first one's start.
const field_starts: [[[u32; 8]; 8]; 33] = make_field_starts()

fn make_field_starts() -> [[[u32; 8]; 8]; 33] {
  var table = [[[u32(0); 8]; 8]; 33]
  for width, edit rows in table {
    for first, edit row in rows {
      for k in 0..8 { row[k] = u32(first + k * width) }
    }
  }

  table
}

// Does what `read_narrow` does, a field at a time, for counts of any size.
fn Reader.read_wide(
  edit self,
  request: Request,
  parent_counts: [Int],
  spans: [Span],
  edit notes: [u16],
  edit codes: [u32],
  edit counts: [Int],
) fails BadFile {
  proved require request.suits(@bytes),
    request.has_children(spans),
    request.sets.size <= parent_counts.size
  claim if succeeds { request.are_noted(spans, spans.size, notes) }
  claim if succeeds {
    every i in 0..spans.size {
      request.adds_up_in(request.spans[i], parent_counts, spans[i], counts)
    }
  }

  claim if succeeds {
    adds_up_to(request.sets, parent_counts, request.sets.size, counts, member_count(request.sets))
  }

  var widths = List<Int>(), child_codes = List<u32>(), child: Size = 0
  for parent, set in request.sets {
    size = @bytes[parent].count_ones()
    spare = parent_counts[parent] - size
    width = if size > 1 { @field(@position, width_bits) } else { 0 }
    if spare < 0 or width > 8 { fail :malformed }
    colors_at = @position + width_bits
    counts_at = colors_at + 3 * size * width
    if size > 1 { @position = counts_at + (size - 1) * spare.bit_width() }
    widths.push(width)
    for k in 0..set.count_ones() {
      child_codes.push(u32(@field(colors_at + 3 * k * width, 3 * width)))
    }

    end = child + set.count_ones()
    spec before = counts
    @share_wide(counts_at, parent_counts[parent], edit counts[child..end])
    proof {
      families.one_family_adds_up(
        request.sets[parent..parent + 1],
        parent_counts[parent..parent + 1],
        counts[child..end],
      )
      families.add_families(
        request.sets,
        parent_counts,
        parent,
        parent + 1,
        before,
        counts,
        child,
        end,
      )
    }

    child = end
  }

  prove every i in 0..spans.size {
    request.adds_up_in(request.spans[i], parent_counts, spans[i], counts)
  } by {
    start = request.spans[i].place - request.first
    families.part_adds_up(
      request.sets,
      parent_counts[..request.sets.size],
      counts[..child],
      start,
      start + request.spans[i].size,
    )
  }

  request.write_notes(spans, widths, edit notes)
  for Span { place, slot, size } in spans {
    codes[slot..slot + size].copy_from(child_codes[place..place + size])
  }
}

// Takes the width of each parent's color differences.
fn Request.write_notes(self, spans: [Span], widths: [Int], edit notes: [u16]) {
  proved require @has_children(spans), not @sets.has(0), unsplit_have_stand_ins(@sets, @unsplit)
  claim @are_noted(spans, spans.size, notes)

  for index, span in spans {
    start = @spans[index].place - @first
    end = start + @spans[index].size
    unsplit = @unsplit.slice(start, end) else []
    note_each(
      @sets[start..end],
      unsplit,
      widths[start..end],
      edit notes[span.slot..span.slot + span.size + padding],
    )
  }
}

fn note_each(sets: [u8], unsplit: [u8], widths: [Int], edit notes: [u16]) {
  proved require not sets.has(0), unsplit_have_stand_ins(sets, unsplit)
  claim are_noted(sets, unsplit, sets.size, notes, member_count(sets))

  only = only_child_notes(sets, unsplit)
  var child: Size = 0
  for parent, set in sets {
    if has_several(set) {
      note_family(sets, proof_only(unsplit), parent, widths[parent], edit notes, child)
    } else {
      note_only_children(sets, unsplit, only, parent, parent + 1, edit notes, child)
    }

    child += set.count_ones()
  }
}

// Shares a count among a family's children. An only child gets it all, and no field is read.
fn Reader.share_wide(self, position: Int, count: Int, edit counts: [Int]) fails BadFile {
  require counts.size > 0
  claim if succeeds { counts.sum() == count }

  var spare = count - counts.size
  (width, last) = (spare.bit_width(), counts.size - 1)
  for k in 0..last {
    invariant counts[..k].sum() + spare == count - counts.size + k

    extra = @field(position + k * width, width)
    if extra > spare { fail :malformed }
    spare -= extra
    counts[k] = extra + 1
  }

  counts[last] = spare + 1
}

fn Reader.field(self, position: Int, width: Int) -> Int {
  require position >= 0, 0 <= width <= 57

  Int(low_bits.peek_at(@bytes, position) & ((u64(1) << width) - 1))
}
