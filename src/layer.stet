// The cubes of one level of one chunk, with a list for each field so that vectors can work on them.
//
// Every cube's count shapes the bytes of the level below, so a layer has them all. It has corners
// and colors only for some spans of cubes, which take in all that touch the query's box.

part proofs/layer

import masks
import ./cube { Cube, points_in }
import ./families { are_unseen, has_octant }
import ./geometry { Color }
import ./grid { CellBox }
import ./shape { Shape, is_boundless, reaches }

// Cubes are read and written up to this many at a time, so each list has that much spare room.
pub const padding = 16

// Below this, all of a family's counts add up within 32 bits.
pub const narrow_limit = 1 << 29

pub spec fn are_narrow(counts: [u32]) -> Bool {
  every count in counts { count < narrow_limit }
}

// Only the top of a vast scan has wide counts, so those needn't be fast.
pub type Counts = narrow(List<u32>) | wide(List<Int>)

pub spec fn Counts.values(self) -> [Int] {
  match self {
    :narrow(counts) => counts
    :wide(counts) => counts
  }
}

pub spec fn Counts.is_valid(self) -> Bool {
  match self {
    :narrow(counts) => are_narrow(counts)
    :wide(_) => true
  }
}

pub fn Counts.of(take counts: List<Int>) -> Counts {
  claim result.is_valid() and result.values() == old counts

  if counts.any(count => count >= narrow_limit) { return :wide(counts) }
  :narrow(counts.map(count => u32(count)))
}

pub inline fn Counts.at(self, place: Int) -> Int {
  match self {
    :narrow(counts) => counts[place]
    :wide(counts) => counts[place]
  }
}

// Neighboring cubes. The first has this place in its level, and this slot in the layer's lists.
pub data Span { place: Size, slot: Size, size: Size }

// Whether spans are in order and apart, among the places from `start` up to `end`.
pub spec fn are_ordered(spans: [Span], start: Int, end: Int) -> Bool {
  (every span in spans { start <= span.place and span.place + span.size <= end })
    and every j in 0..spans.size {
      every i in 0..j { spans[i].place + spans[i].size <= spans[j].place }
    }
}

pub spec fn is_one_span(spans: [Span], size: Int) -> Bool {
  spans.size == 1 and spans[0].size == size
}

// Where the span before this one ends, counted from the place `first`.
pub spec fn end_before(spans: [Span], index: Int, first: Int) -> Int {
  if 0 < index <= spans.size { spans[index - 1].place + spans[index - 1].size - first } else { 0 }
}

// Whether spans take in each of the first `done` parents that has a child in the box.
pub spec fn take_in(spans: [Span], first: Int, wanted: [u8], done: Int) -> Bool {
  are_unseen(wanted, end_before(spans, spans.size, first), done) and every i in 0..spans.size {
    are_unseen(wanted, end_before(spans, i, first), spans[i].place - first)
  }
}

pub data Layer {
  height: Int,
  counts: Counts,
  spans: List<Span>,
  xs: List<u32>,
  ys: List<u32>,
  zs: List<u32>,

  // From the lowest byte up, each cube's height, red, green and blue, as a Cube has them. A cube
  // that wasn't split is one level higher than its layer.
  colors: List<u32>,
  is_inside: Bool,  // If so, one span has every cube, and all of each one is in the box.
}

pub spec fn Layer.shape_at(self, slot: Int) -> Shape { shape_in(@xs, @ys, @zs, @colors, slot) }

// Whether all of a span's cubes have the layer's own height.
pub spec fn Layer.is_even(self, span: Span) -> Bool {
  every slot in span.slot..span.slot + span.size { @shape_at(slot).height == @height }
}

// Whether a view of the box has the cube in a slot.
pub spec fn Layer.shows(self, slot: Int, box: CellBox) -> Bool {
  opaque

  @is_inside or @has_in_sight(slot, box)
}

// How many it has of the slots from `start` up to `end`.
pub spec fn Layer.shown_between(self, start: Int, end: Int, box: CellBox) -> Int {
  decreases end - start
  claim 0 <= result <= max(end - start, 0)

  if end <= start {
    0
  } else {
    @shown_between(start, end - 1, box) + Int(@shows(end - 1, box))
  }
}

pub spec fn Layer.shown_in(self, spans: [Span], box: CellBox) -> Int {
  spans.sum(span => @shown_between(span.slot, span.slot + span.size, box))
}

// Whether `wanted` has the children of a span's cubes that touch the box. It and `sets` begin at
// the place `first`.
pub spec fn Layer.clips(
  self,
  span: Span,
  first: Int,
  sets: [u8],
  box: CellBox,
  wanted: [u8],
) -> Bool {
  start = span.place - first
  1 <= @height <= 32
    and 0 <= start
    and start + span.size <= min(sets.size, wanted.size)
    and every i in start..start + span.size {
      Shape { ..@shape_at(span.slot + i - start), height: @height }.clips(sets[i], box, wanted[i])
    }
}

pub spec fn shape_in(xs: [u32], ys: [u32], zs: [u32], colors: [u32], slot: Int) -> Shape {
  Shape {
    x: item(xs, slot),
    y: item(ys, slot),
    z: item(zs, slot),
    height: item(colors, slot) & 255,
  }
}

spec fn item(list: [u32], slot: Int) -> u32 {
  if 0 <= slot < list.size { list[slot] } else { 0 }
}

// Whether this is a layer of `size` cubes.
pub spec fn Layer.has_cubes(self, size: Int) -> Bool { @has_run(0, size, @spans) }

pub spec fn Layer.has_run(self, first: Int, size: Int, spans: [Span]) -> Bool {
  @counts.is_valid()
    and first + size <= @counts.values().size
    and are_ordered(spans, first, first + size)
    and (not @is_inside or is_one_span(spans, size))
}

// The cubes have to be of the given height.
pub fn Layer.of(height: Int, cubes: [Cube]) -> Layer {
  claim result.has_cubes(cubes.size) and result.height == height and not result.is_inside
  claim every i in 0..cubes.size { result.counts.values()[i] == cubes[i].count }
  claim every span in result.spans { result.is_even(span) }
  claim result.spans.size == 1 and result.spans[0].size == cubes.size

  level = u8(height)
  padded = cubes + List.filled(padding, cube.blank)
  Layer {
    height,
    counts: Counts.of(padded.map(own => own.count)),
    spans: [Span { place: 0, slot: 0, size: cubes.size }],
    xs: padded.map(own => own.corner.x),
    ys: padded.map(own => own.corner.y),
    zs: padded.map(own => own.corner.z),
    colors: padded.map(own => color_word(level, own.color)),
    is_inside: false,
  }
}

fn color_word(height: u8, color: Color) -> u32 {
  claim result & 255 == height

  u32(height) | (u32(color.red) << 8) | (u32(color.green) << 16) | (u32(color.blue) << 24)
}

// Returns a bit for each of up to 16 cubes of a span from `at` on, which is set if it touches the
// box.
pub inline fn Layer.touching(self, span: Span, at: Int, box: CellBox) -> u16 {
  proved require 0 <= at < span.size
  claim every k in 0..64 {
    has_bit(u64(result), k)
      == (k < min(span.size - at, 16) and @has_in_sight(span.slot + at + k, box))
  }

  (start, end) = (span.slot + at, span.slot + at + 16)
  (xs, ys, zs, colors) = (@xs[start..end], @ys[start..end], @zs[start..end], @colors[start..end])
  last = u32((1 << @height) - 1)
  found = both(
    both(reaching(xs, last, box.low.x, box.high.x), reaching(ys, last, box.low.y, box.high.y)),
    reaching(zs, last, box.low.z, box.high.z),
  )

  // A cube is left unsplit only if some of its children touch the box.
  unsplit = masks.bitmask_x16(k => colors[k] & 255 != u32(@height))

  first_lanes(found, unsplit, min(span.size - at, 16))
}

pub spec fn Layer.has_in_sight(self, slot: Int, box: CellBox) -> Bool {
  @shape_at(slot).height != @height or @shape_at(slot).touches(box)
}

inline fn reaching(starts: [u32], last: u32, low: u32, high: u32) -> u16 {
  require starts.size == 16
  claim every k in 0..16 {
    has_bit(u64(result), k) == (starts[k] <= high and starts[k] | last >= low)
  }

  both(masks.bitmask_x16(k => starts[k] <= high), masks.bitmask_x16(k => starts[k] | last >= low))
}

inline fn both(a: u16, b: u16) -> u16 {
  claim every k in 0..16 {
    has_bit(u64(result), k) == (has_bit(u64(a), k) and has_bit(u64(b), k))
  } by bits

  a & b
}

// Returns the lanes below `count` that are in either mask.
inline fn first_lanes(a: u16, b: u16, count: Int) -> u16 {
  require 0 <= count <= 16
  claim every k in 0..64 {
    has_bit(u64(result), k) == (k < count and (has_bit(u64(a), k) or has_bit(u64(b), k)))
  } by bits

  (a | b) & u16.wrap((u32(1) << count) - 1)
}

// Returns how many of a span's cubes touch the box.
inline fn Layer.count_shown(self, span: Span, box: CellBox) -> Size {
  claim result == @shown_between(span.slot, span.slot + span.size, box)

  if @is_inside { return span.size }

  var shown = 0, at: Size = 0
  while at < span.size {
    invariant shown == @shown_between(span.slot, span.slot + min(at, span.size), box)

    found = @touching(span, at, box)
    proof {
      (start, count) = (span.slot + at, min(span.size - at, 16))
      mask_is_counted(self, start, count, count, box, found)
      only_low_bits(found, count)
      shown_splits(self, span.slot, start, start + count, box)
    }

    shown += found.count_ones()
    at += 16
  }

  shown
}

spec fn ones_below(mask: u16, end: Int) -> Int {
  require 0 <= end <= 16

  (u32(mask) & ((u32(1) << end) - 1)).count_ones()
}

// Some neighboring cubes of a layer, which several chunks may share: `size` of them from the place
// `first` on. `spans` has the parts of the layer's spans that are among them, and `shown` is how
// many touch the box.
pub type Run {
  pub readonly layer: Frozen<Layer>,
  pub readonly first: Size,
  pub readonly size: Size,
  pub readonly spans: List<Span>,
  pub readonly shown: Size,
  pub readonly box: CellBox,
}
  claim @layer.has_run(@first, @size, @spans)
  claim @shown == @layer.shown_in(@spans, @box)
  claim if is_boundless(@box) { is_one_span(@spans, @size) }

// Whether these can be the parents of a level, which a cube that wasn't split can't.
pub spec fn Run.is_even(self) -> Bool {
  every span in @spans { @layer.is_even(span) }
}

// How many of the cubes before a place touch the box.
pub spec fn Run.shown_before(self, place: Int) -> Int { @spans.sum(span => @shown_of(span, place)) }

spec fn Run.shown_of(self, span: Span, place: Int) -> Int {
  @layer.shown_between(span.slot, span.slot + min(max(place - span.place, 0), span.size), @box)
}

pub spec fn Run.counts(self) -> [Int] { @layer.counts.values()[@first..@first + @size] }

// How many points the cubes hold.
pub spec fn Run.points(self) -> Int { @counts().sum() }

// Returns all of a layer's cubes, given how many there are and how many touch the box.
pub fn Run.of(take layer: Layer, size: Size, shown: Size, box: CellBox) -> Run {
  proved require layer.has_cubes(size), shown == layer.shown_in(layer.spans, box)
  proved require if is_boundless(box) { is_one_span(layer.spans, size) }
  claim identical(result.layer, Frozen.of(old layer)) and result.spans == old layer.spans
  claim result.first == 0 and result.size == size and result.shown == shown and result.box == box

  spans = copy layer.spans
  Run { layer: Frozen.of(layer), first: 0, size, spans, shown, box }
}

// The cubes have to be of the given height.
pub fn Run.of_cubes(height: Int, cubes: [Cube], box: CellBox) -> Run {
  claim result.is_even() and result.box == box and result.shown <= cubes.size
  claim result.points() == points_in(cubes)

  layer = Layer.of(height, cubes)
  shown = layer.count_shown(layer.spans[0], box)
  Run.of(layer, cubes.size, shown, box)
}

pub simd fn Run.part(self, first: Size, size: Size) -> Run {
  proved require @first <= first, size > 0, first + size <= @first + @size
  claim identical(result.layer, @layer) and result.first == first and result.size == size
  claim result.counts() == @counts()[first - @first..first - @first + size]
  claim result.shown == @shown_before(first + size) - @shown_before(first)
  claim result.box == @box and if @is_even() { result.is_even() }

  box = @box
  var spans = List<Span>(), shown = 0
  start = @spans.partition_point(span => span.place + span.size <= first)
  prove every span in @spans[..start] { span.place + span.size <= first }
  prove every span in @spans[..start] { @shown_of(span, first + size) == @shown_of(span, first) }
  for index in start..@spans.size {
    invariant shown == @layer.shown_in(spans, box)
    invariant if @is_even() {
      every own in spans { @layer.is_even(own) }
    }

    invariant shown + @spans[..index].sum(span => @shown_of(span, first))
      == @spans[..index].sum(span => @shown_of(span, first + size))
    invariant spans.size == index - start and are_ordered(spans, first, first + size)
    invariant every own in spans {
      own.place + own.size <= @spans[index - 1].place + @spans[index - 1].size
    }

    invariant if is_one_span(@spans, @size) {
      every own in spans { own.size == size }
    }

    span = @spans[index]
    if span.place >= first + size { break }
    place = max(span.place, first)
    own = Span {
      place,
      slot: span.slot + place - span.place,
      size: min(span.place + span.size, first + size) - place,
    }

    spans.push(own)
    shown += @layer.count_shown(own, box)
    prove if @is_even() { @layer.is_even(span) and @layer.is_even(own) }
    proof shown_splits(@layer, span.slot, own.slot, own.slot + own.size, box)
    prove @shown_of(span, first + size)
      == @shown_of(span, first) + @layer.shown_between(own.slot, own.slot + own.size, box)
  }

  spec rest = @spans[start + spans.size..]
  prove every span in rest { span.place >= first + size }
  prove every span in rest { @shown_of(span, first + size) == @shown_of(span, first) }
  prove rest.sum(span => @shown_of(span, first + size)) == rest.sum(span => @shown_of(span, first))
  Run { layer: @layer, first, size, spans, shown, box: @box }
}

// Takes each cube's set of children, and returns the sets of those that touch the box, and whether
// every cube is all inside it.
pub fn Run.clip(self, sets: [u8]) -> (List<u8>, Bool) {
  proved require sets.size == @size
  claim result.0.size == @size
  claim if is_boundless(@box) { result.1 }
  claim @layer.is_inside
    or every span in @spans { @layer.clips(span, @first, sets, @box, result.0) }
  claim take_in(@spans, @first, result.0, @size)
  claim if result.1 { result.0 == sets } else { not @layer.is_inside }
  claim if result.1 { @spans.size == 1 and @spans[0].size == @size }

  if @layer.is_inside { return (copy sets, true) }

  var wanted = List.filled(sets.size, u8(0))
  var is_inside = @spans.size == 1 and @spans[0].size == sets.size
  for index, span in @spans {
    invariant if is_inside {
      @spans.size == 1 and @spans[0].size == @size and (index == 0 or wanted == sets)
    }

    (start, end) = (span.place - @first, span.place - @first + span.size)
    if not @layer.clip(span, @box, sets[start..end], edit wanted[start..end]) { is_inside = false }
  }

  (wanted, is_inside)
}

simd fn Layer.clip(self, span: Span, box: CellBox, sets: [u8], edit wanted: [u8]) -> Bool {
  require sets.size == span.size, wanted.size == span.size, 1 <= @height <= 32
  claim @clips(span, span.place, sets, box, wanted)
  claim if result { wanted == sets } else { not is_boundless(box) }

  (start, end) = (span.slot, span.slot + span.size)
  (xs, ys, zs) = (@xs[start..end], @ys[start..end], @zs[start..end])
  var outside = u32(0)
  for index in 0..sets.size {
    (own, beyond) = clip_one(xs[index], ys[index], zs[index], @height, sets[index], box)
    wanted[index] = own
    outside = either(outside, beyond)
  }

  outside == 0
}

// Returns the children in a set that touch the box, and 0 only if all of their parent is inside it.
inline fn clip_one(x: u32, y: u32, z: u32, height: Int, set: u8, box: CellBox) -> (u8, u32) {
  require 1 <= height <= 32
  claim Shape { x, y, z, height }.clips(set, box, result.0)
  claim if result.1 == 0 { result.0 == set } else { not is_boundless(box) }

  half = u32(1) << (height - 1)
  touching = halves_in(x, half, box.low.x, box.high.x, 0b0101_0101)
    & halves_in(y, half, box.low.y, box.high.y, 0b0011_0011)
    & halves_in(z, half, box.low.z, box.high.z, 0b0000_1111)
  outside = either(
    either(
      reaches_out(x, half, box.low.x, box.high.x),
      reaches_out(y, half, box.low.y, box.high.y),
    ),
    reaches_out(z, half, box.low.z, box.high.z),
  )
  wanted = set & u8.wrap(touching)
  proof {
    inside_has_both_halves(x, height, box.low.x, box.high.x, 0b0101_0101)
    inside_has_both_halves(y, height, box.low.y, box.high.y, 0b0011_0011)
    inside_has_both_halves(z, height, box.low.z, box.high.z, 0b0000_1111)
  }

  prove if outside == 0 { touching == u32.max_value() }
  prove every octant in 0..8 {
    has_octant(wanted, octant)
      == (has_octant(set, octant)
        and reaches(if octant & 1 != 0 { x | half } else { x }, height - 1, box.low.x, box.high.x)
        and reaches(if octant & 2 != 0 { y | half } else { y }, height - 1, box.low.y, box.high.y)
        and reaches(if octant & 4 != 0 { z | half } else { z }, height - 1, box.low.z, box.high.z))
  } by bits

  (wanted, outside)
}

// Returns the children that reach the cells from `low` to `high` along one axis, given the set of
// those in its low half.
inline fn halves_in(start: u32, half: u32, low: u32, high: u32, low_half: u32) -> u32 {
  (if (start <= high) & (start | (half -% 1) >= low) { low_half } else { 0 })
    | (if (start | half <= high) & (start | half | (half -% 1) >= low) { ~low_half } else { 0 })
}

inline fn either(a: u32, b: u32) -> u32 {
  claim (result == 0) == (a == 0 and b == 0) by bits

  a | b
}

// This isn't 0 if a cube has cells below `low` or above `high`.
inline fn reaches_out(start: u32, half: u32, low: u32, high: u32) -> u32 {
  (max(start, low) ^ start) | (max(start | half | (half -% 1), high) ^ high)
}
