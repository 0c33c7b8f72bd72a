// The cubes of one level of one chunk, with a list for each field so that vectors can work on them.
//
// Every cube's count shapes the bytes of the level below, so a layer has them all. It has corners
// and colors only for some spans of cubes, which take in all that touch the query's box.

import masks
import ./cube { Cube }
import ./geometry { Color }
import ./grid { Cell, CellBox }
import ./shape { Shape }

// Cubes are read and written up to this many at a time, so each list has that much spare room.
pub const padding = 16

// Below this, all of a family's counts add up within 32 bits.
pub const narrow_limit = 1 << 29

pub spec fn are_narrow(counts: [u32]) -> Bool {
  every count in counts { count < narrow_limit }
}

// Only the top of a vast scan has wide counts, so those needn't be fast.
pub type Counts = narrow(List<u32>) | wide(List<Int>)

pub spec fn Counts.values(self) -> [Int] {
  match self {
    :narrow(counts) => counts
    :wide(counts) => counts
  }
}

pub spec fn Counts.is_valid(self) -> Bool {
  match self {
    :narrow(counts) => are_narrow(counts)
    :wide(_) => true
  }
}

pub fn Counts.of(take counts: List<Int>) -> Counts {
  claim result.is_valid() and result.values() == old counts

  if counts.any(count => count >= narrow_limit) { return :wide(counts) }
  :narrow(counts.map(count => u32(count)))
}

pub inline fn Counts.at(self, place: Int) -> Int {
  match self {
    :narrow(counts) => counts[place]
    :wide(counts) => counts[place]
  }
}

// Neighboring cubes. The first has this place in its level, and this slot in the layer's lists.
pub data Span { place: Size, slot: Size, size: Size }

// Whether spans are in order and apart, among the places from `start` up to `end`.
pub spec fn are_ordered(spans: [Span], start: Int, end: Int) -> Bool {
  (every span in spans { start <= span.place and span.place + span.size <= end })
    and every j in 0..spans.size {
      every i in 0..j { spans[i].place + spans[i].size <= spans[j].place }
    }
}

pub data Layer {
  height: Int,
  counts: Counts,
  spans: List<Span>,
  xs: List<u32>,
  ys: List<u32>,
  zs: List<u32>,

  // From the lowest byte up, each cube's height, red, green and blue, as a Cube has them. A cube
  // that wasn't split is one level higher than its layer.
  colors: List<u32>,
  is_inside: Bool,  // If so, one span has every cube, and all of each one is in the box.
}

pub spec fn Layer.shape_at(self, slot: Int) -> Shape { shape_in(@xs, @ys, @zs, @colors, slot) }

// Whether all of a span's cubes have the layer's own height.
pub spec fn Layer.is_even(self, span: Span) -> Bool {
  every slot in span.slot..span.slot + span.size { @shape_at(slot).height == @height }
}

pub spec fn shape_in(xs: [u32], ys: [u32], zs: [u32], colors: [u32], slot: Int) -> Shape {
  Shape {
    x: item(xs, slot),
    y: item(ys, slot),
    z: item(zs, slot),
    height: item(colors, slot) & 255,
  }
}

spec fn item(list: [u32], slot: Int) -> u32 {
  if 0 <= slot < list.size { list[slot] } else { 0 }
}

// Whether this is a layer of `size` cubes.
pub spec fn Layer.has_cubes(self, size: Int) -> Bool { @has_run(0, size, @spans) }

pub spec fn Layer.has_run(self, first: Int, size: Int, spans: [Span]) -> Bool {
  @counts.is_valid()
    and first + size <= @counts.values().size
    and are_ordered(spans, first, first + size)
    and (not @is_inside or (spans.size == 1 and spans[0].size == size))
}

// The cubes have to be of the given height.
pub fn Layer.of(height: Int, cubes: [Cube]) -> Layer {
  claim result.has_cubes(cubes.size) and result.height == height and not result.is_inside
  claim every i in 0..cubes.size { result.counts.values()[i] == cubes[i].count }

  padded = cubes + List.filled(padding, cube.blank)
  Layer {
    height,
    counts: Counts.of(padded.map(own => own.count)),
    spans: [Span { place: 0, slot: 0, size: cubes.size }],
    xs: padded.map(own => own.corner.x),
    ys: padded.map(own => own.corner.y),
    zs: padded.map(own => own.corner.z),
    colors: padded.map(
      own => [u8(height), own.color.red, own.color.green, own.color.blue].load_le32(0)
    ),
    is_inside: false,
  }
}

// Returns a bit for each of up to 16 cubes of a span from `at` on, which is set if it touches the
// box.
inline fn Layer.touching(self, span: Span, at: Int, box: CellBox) -> u16 {
  (start, end) = (span.slot + at, span.slot + at + 16)
  (xs, ys, zs, colors) = (@xs[start..end], @ys[start..end], @zs[start..end], @colors[start..end])
  last = u32((1 << @height) - 1)
  found = masks.bitmask_x16(k => xs[k] <= box.high.x)
    & masks.bitmask_x16(k => xs[k] | last >= box.low.x)
    & masks.bitmask_x16(k => ys[k] <= box.high.y)
    & masks.bitmask_x16(k => ys[k] | last >= box.low.y)
    & masks.bitmask_x16(k => zs[k] <= box.high.z)
    & masks.bitmask_x16(k => zs[k] | last >= box.low.z)

  // A cube is left whole only if some of its children touch the box.
  unsplit = masks.bitmask_x16(k => colors[k] & 255 != u32(@height))
  (found | unsplit) & u16((1 << min(span.size - at, 16)) - 1)
}

// Writes the cubes of some spans that touch the box. The list has to have room for just those.
pub simd fn Layer.write(self, spans: [Span], box: CellBox, edit cubes: [Cube]) {
  var filled = 0
  for span in spans {
    if @is_inside {
      @write_all(span, edit cubes[filled..filled + span.size])
      filled += span.size
      continue
    }

    // Cubes are written in stretches that all touch the box, and most are long.
    var stretch = Span { ..span, size: 0 }
    for at in 0..span.size by 16 {
      var found = u32(@touching(span, at, box))
      while found != 0 {
        first = found.trailing_zeros()
        size = (~(found >> first)).trailing_zeros()
        found &= found + (u32(1) << first)
        if stretch.slot + stretch.size == span.slot + at + first {
          stretch.size += size
        } else {
          @write_all(stretch, edit cubes[filled..filled + stretch.size])
          filled += stretch.size
          stretch = Span { place: span.place + at + first, slot: span.slot + at + first, size }
        }
      }
    }

    @write_all(stretch, edit cubes[filled..filled + stretch.size])
    filled += stretch.size
  }

  if filled < cubes.size { panic("the cubes that touch the box were counted") }
}

fn Layer.write_all(self, span: Span, edit cubes: [Cube]) {
  require cubes.size == span.size

  (start, end) = (span.slot, span.slot + span.size)
  (xs, ys, zs, colors) = (@xs[start..end], @ys[start..end], @zs[start..end], @colors[start..end])
  match @counts {
    :narrow(all) =>
      write_cubes(xs, ys, zs, colors, all[span.place..span.place + span.size], edit cubes)
    :wide(all) => {
      for index, edit own in cubes {
        own = as_cube(xs[index], ys[index], zs[index], colors[index], all[span.place + index])
      }
    }
  }
}

fn write_cubes(xs: [u32], ys: [u32], zs: [u32], colors: [u32], counts: [u32], edit cubes: [Cube]) {
  require xs.size == cubes.size, ys.size == cubes.size, zs.size == cubes.size
  require colors.size == cubes.size, counts.size == cubes.size

  var at: Size = 0
  while at + 8 <= cubes.size {
    // The lists are too short for the processor to notice in time that they're read in order.
    xs.prefetch(at + 96)
    ys.prefetch(at + 96)
    zs.prefetch(at + 96)
    colors.prefetch(at + 96)
    counts.prefetch(at + 96)
    for k in [0, 3, 6] { cubes.prefetch(at + 64 + k) }
    for k in 0..8 {
      cubes[at + k] = as_cube(xs[at + k], ys[at + k], zs[at + k], colors[at + k], counts[at + k])
    }

    at += 8
  }

  for index in at..cubes.size {
    cubes[index] = as_cube(xs[index], ys[index], zs[index], colors[index], counts[index])
  }
}

inline fn as_cube(x: u32, y: u32, z: u32, color: u32, count: Int) -> Cube {
  [height, red, green, blue] = color.le_bytes()
  Cube { corner: Cell { x, y, z }, height, color: Color { red, green, blue }, count }
}

// Some neighboring cubes of a layer, which several chunks may share: `size` of them from the place
// `first` on. `spans` has the parts of the layer's spans that are among them, and `shown` is how
// many touch the box.
pub type Run {
  pub readonly layer: Frozen<Layer>,
  pub readonly first: Size,
  pub readonly size: Size,
  pub readonly spans: List<Span>,
  pub readonly shown: Size,
}
  claim @layer.has_run(@first, @size, @spans)

pub spec fn Run.counts(self) -> [Int] { @layer.counts.values()[@first..@first + @size] }

// How many points the cubes hold.
pub spec fn Run.points(self) -> Int { @counts().sum() }

// Returns all of a layer's cubes, given how many there are and how many touch the box.
pub fn Run.of(take layer: Layer, size: Size, shown: Size) -> Run {
  proved require layer.has_cubes(size)
  claim identical(result.layer, Frozen.of(old layer)) and result.spans == old layer.spans
  claim result.first == 0 and result.size == size and result.shown == shown

  spans = copy layer.spans
  Run { layer: Frozen.of(layer), first: 0, size, spans, shown }
}

pub simd fn Run.part(self, first: Size, size: Size, box: CellBox) -> Run {
  proved require @first <= first, size > 0, first + size <= @first + @size
  claim identical(result.layer, @layer) and result.first == first and result.size == size

  var spans = List<Span>(), shown = 0
  start = @spans.partition_point(span => span.place + span.size <= first)
  for index in start..@spans.size {
    invariant spans.size == index - start and are_ordered(spans, first, first + size)
    invariant every own in spans {
      own.place + own.size <= @spans[index - 1].place + @spans[index - 1].size
    }

    invariant if @layer.is_inside {
      every own in spans { own.size == size }
    }

    span = @spans[index]
    if span.place >= first + size { break }
    place = max(span.place, first)
    own = Span {
      place,
      slot: span.slot + place - span.place,
      size: min(span.place + span.size, first + size) - place,
    }

    spans.push(own)
    if @layer.is_inside {
      shown += own.size
    } else {
      for at in 0..own.size by 16 { shown += @layer.touching(own, at, box).count_ones() }
    }
  }

  Run { layer: @layer, first, size, spans, shown }
}

pub fn Run.write(self, box: CellBox, edit cubes: [Cube]) { @layer.write(@spans, box, edit cubes) }

// Takes each cube's set of children, and returns the sets of those that touch the box, and whether
// every cube is all inside it.
pub fn Run.clip(self, sets: [u8], box: CellBox) -> (List<u8>, Bool) {
  proved require sets.size == @size
  claim result.0.size == @size
  claim if result.1 { @spans.size == 1 and @spans[0].size == @size }

  if @layer.is_inside { return (copy sets, true) }

  var wanted = List.filled(sets.size, u8(0))
  var is_inside = @spans.size == 1 and @spans[0].size == sets.size
  for span in @spans {
    (start, end) = (span.place - @first, span.place - @first + span.size)
    if not @layer.clip(span, box, sets[start..end], edit wanted[start..end]) { is_inside = false }
  }

  (wanted, is_inside)
}

simd fn Layer.clip(self, span: Span, box: CellBox, sets: [u8], edit wanted: [u8]) -> Bool {
  require sets.size == span.size, wanted.size == span.size, 1 <= @height <= 32

  (start, end) = (span.slot, span.slot + span.size)
  (xs, ys, zs) = (@xs[start..end], @ys[start..end], @zs[start..end])
  half = u32(1) << (@height - 1)
  var outside = u32(0)
  for index in 0..sets.size {
    touching = halves_in(xs[index], half, box.low.x, box.high.x, 0b0101_0101)
      & halves_in(ys[index], half, box.low.y, box.high.y, 0b0011_0011)
      & halves_in(zs[index], half, box.low.z, box.high.z, 0b0000_1111)
    wanted[index] = sets[index] & u8.wrap(touching)
    outside |= reaches_out(xs[index], half, box.low.x, box.high.x)
      | reaches_out(ys[index], half, box.low.y, box.high.y)
      | reaches_out(zs[index], half, box.low.z, box.high.z)
  }

  outside == 0
}

// Returns the children that reach the cells from `low` to `high` along one axis, given the set of
// those in its low half.
inline fn halves_in(start: u32, half: u32, low: u32, high: u32, low_half: u32) -> u32 {
  (if (start <= high) & (start | (half -% 1) >= low) { low_half } else { 0 })
    | (if (start | half <= high) & (start | half | (half -% 1) >= low) { ~low_half } else { 0 })
}

// This isn't 0 if a cube has cells below `low` or above `high`.
inline fn reaches_out(start: u32, half: u32, low: u32, high: u32) -> u32 {
  (max(start, low) ^ start) | (max(start | half | (half -% 1), high) ^ high)
}
