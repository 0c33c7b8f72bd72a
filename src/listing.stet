// Turns the cubes of a run that touch its box into the list that a caller gets.

part proofs/listing

import ./cube { Cube }
import ./geometry { Color }
import ./grid { Cell, CellBox }
import ./layer { Layer, Run, Span, shape_in }
import ./shape { Shape }

pub fn write(run: Run, edit cubes: [Cube]) {
  require cubes.size == run.shown

  // The list gets just the cubes that touch the box, in order, and no blank is left in it.
  spec shapes = shapes_in(run.layer, run.spans, run.spans.size, run.box)
  claim shapes.size == cubes.size and begin_with(cubes, shapes)
  claim if run.layer.is_inside {
    cubes.size == run.size and every i in 0..run.size { cubes[i].count == run.counts()[i] }
  }

  if run.layer.is_inside {
    span = run.spans[0]
    write_all(run.layer, span, edit cubes)
    proof stretch_is_listed(
      run.layer,
      span.slot,
      span.slot,
      span.slot + span.size,
      span.slot + span.size,
      run.box,
    )
  } else {
    var filled: Size = 0
    for index, span in run.spans {
      spec earlier = shapes_in(run.layer, run.spans, index, run.box)

      invariant earlier.size == filled and begin_with(cubes, earlier)

      filled += write_span(run.layer, span, run.box, edit cubes[filled..])
    }
  }
}

spec fn shape_of(own: Cube) -> Shape {
  Shape { x: own.corner.x, y: own.corner.y, z: own.corner.z, height: own.height }
}

spec fn begin_with(cubes: [Cube], shapes: [Shape]) -> Bool {
  shapes.size <= cubes.size and every i in 0..shapes.size { shape_of(cubes[i]) == shapes[i] }
}

// The cubes that touch the box, of the first `done` spans.
spec fn shapes_in(source: Layer, spans: [Span], done: Int, box: CellBox) -> [Shape] {
  claim if 0 <= done <= spans.size { result.size == source.shown_in(spans[..done], box) }

  if not (0 < done <= spans.size) { return [] }
  span = spans[done - 1]
  shapes_in(source, spans, done - 1, box)
    + shapes_between(source, span.slot, span.slot + span.size, box)
}

spec fn shapes_between(source: Layer, start: Int, end: Int, box: CellBox) -> [Shape] {
  decreases end - start
  claim result.size == source.shown_between(start, end, box)

  if end <= start { return [] }
  earlier = shapes_between(source, start, end - 1, box)
  if source.shows(end - 1, box) { earlier + [source.shape_at(end - 1)] } else { earlier }
}

spec fn are_shown(source: Layer, start: Int, end: Int, box: CellBox, is_shown: Bool) -> Bool {
  every slot in start..end { source.shows(slot, box) == is_shown }
}

// Whether a stretch is shown, and nothing after it is, up to the slot `next`.
spec fn is_last_stretch(source: Layer, stretch: Span, next: Int, box: CellBox) -> Bool {
  end = stretch.slot + stretch.size
  end <= next
    and are_shown(source, stretch.slot, end, box, true)
    and are_shown(source, end, next, box, false)
}

// Whether a mask has just the shown cubes of the 16 from `start`, leaving out the first `done`.
spec fn has_shown(
  mask: u32,
  source: Layer,
  start: Int,
  done: Int,
  count: Int,
  box: CellBox,
) -> Bool {
  mask < 1 << 16 and 0 <= done <= count <= 16 and every k in 0..16 {
    has_bit(u64(mask), k) == (done <= k < count and source.shows(start + k, box))
  }
}

// Writes the cubes of a span that touch the box, and returns how many there are. They're written in
// stretches that all touch it, and most are long.
simd fn write_span(source: Layer, span: Span, box: CellBox, edit cubes: [Cube]) -> Size {
  proved require not source.is_inside

  spec shapes = shapes_between(source, span.slot, span.slot + span.size, box)
  claim result == shapes.size and begin_with(cubes, shapes)

  var stretch = Span { ..span, size: 0 }, filled: Size = 0, at: Size = 0
  while at < span.size {
    var found = u32(source.touching(span, at, box))
    spec (start, count) = (span.slot + at, min(span.size - at, 16))
    spec var done = 0
    while found != 0 {
      invariant is_last_stretch(source, stretch, start + done, box)
        and has_shown(found, source, start, done, count, box)

      (first, size, rest) = first_stretch(found)
      proof stretch_is_found(found, source, start, done, count, box, first, size, rest)
      if stretch.slot + stretch.size == span.slot + at + first {
        stretch.size += size
      } else {
        add_stretch(
          source,
          span.slot,
          stretch,
          span.slot + at + first,
          box,
          edit cubes,
          edit filled,
        )
        stretch = Span { place: span.place + at + first, slot: span.slot + at + first, size }
      }

      found = rest
      spec done = first + size
    }

    at += 16
  }

  add_stretch(source, span.slot, stretch, span.slot + span.size, box, edit cubes, edit filled)
  filled
}

spec fn is_listed(
  source: Layer,
  start: Int,
  end: Int,
  box: CellBox,
  cubes: [Cube],
  filled: Int,
) -> Bool {
  start <= end
    and filled == shapes_between(source, start, end, box).size
    and begin_with(cubes, shapes_between(source, start, end, box))
}

// The stretch's span begins at the slot `start`, and the next stretch at `next`.
inline fn add_stretch(
  source: Layer,
  start: Int,
  stretch: Span,
  next: Int,
  box: CellBox,
  edit cubes: [Cube],
  edit filled: Size,
) {
  proved require is_listed(source, start, stretch.slot, box, cubes, filled),
    is_last_stretch(source, stretch, next, box)
  claim is_listed(source, start, next, box, cubes, filled)

  write_all(source, stretch, edit cubes[filled..filled + stretch.size])
  filled += stretch.size
  proof stretch_is_listed(source, start, stretch.slot, stretch.slot + stretch.size, next, box)
}

// Returns where a mask's lowest run of set bits starts, its length, and the mask without it.
inline fn first_stretch(mask: u32) -> (Size, Size, u32) {
  claim if 0 < mask < 1 << 16 { is_first_stretch(mask, result.0, result.1, result.2) } by bits

  first = mask.trailing_zeros() & 31
  (first, (~(mask >> first)).trailing_zeros(), mask & (mask +% (u32(1) << first)))
}

spec fn is_first_stretch(mask: u32, first: Int, size: Int, rest: u32) -> Bool {
  0 <= first and 0 < size and first + size <= 16 and every k in 0..16 {
    if k < first + size {
      has_bit(u64(mask), k) == (k >= first) and not has_bit(u64(rest), k)
    } else {
      has_bit(u64(rest), k) == has_bit(u64(mask), k)
    }
  }
}

fn write_all(source: Layer, span: Span, edit cubes: [Cube]) {
  require cubes.size == span.size
  claim every i in 0..cubes.size { shape_of(cubes[i]) == source.shape_at(span.slot + i) }
  claim every i in 0..cubes.size { source.counts.values().get(span.place + i) == cubes[i].count }

  (start, end) = (span.slot, span.slot + span.size)
  (xs, ys, zs, colors) =
    (source.xs[start..end], source.ys[start..end], source.zs[start..end], source.colors[start..end])
  match source.counts {
    :narrow(all) =>
      write_cubes(xs, ys, zs, colors, all[span.place..span.place + span.size], edit cubes)
    :wide(all) => {
      for index, edit own in cubes {
        own = as_cube(xs[index], ys[index], zs[index], colors[index], all[span.place + index])
      }
    }
  }
}

fn write_cubes(xs: [u32], ys: [u32], zs: [u32], colors: [u32], counts: [u32], edit cubes: [Cube]) {
  require xs.size == cubes.size, ys.size == cubes.size, zs.size == cubes.size
  require colors.size == cubes.size, counts.size == cubes.size
  claim every i in 0..cubes.size { cubes[i].count == counts[i] }
  claim every i in 0..cubes.size { shape_of(cubes[i]) == shape_in(xs, ys, zs, colors, i) }

  var at: Size = 0
  while at + 8 <= cubes.size {
    // The lists are too short for the processor to notice in time that they're read in order.
    xs.prefetch(at + 96)
    ys.prefetch(at + 96)
    zs.prefetch(at + 96)
    colors.prefetch(at + 96)
    counts.prefetch(at + 96)
    for k in [0, 3, 6] { cubes.prefetch(at + 64 + k) }
    for k in 0..8 {
      cubes[at + k] = as_cube(xs[at + k], ys[at + k], zs[at + k], colors[at + k], counts[at + k])
    }

    at += 8
  }

  for index in at..cubes.size {
    cubes[index] = as_cube(xs[index], ys[index], zs[index], colors[index], counts[index])
  }
}

// Returns one cube of a layer whose slots are its places, as they are when it's all in the box.
pub inline fn cube_at(source: Layer, place: Size) -> Cube {
  count = source.counts.at(place)
  as_cube(source.xs[place], source.ys[place], source.zs[place], source.colors[place], count)
}

inline fn as_cube(x: u32, y: u32, z: u32, color: u32, count: Int) -> Cube {
  claim result.count == count and shape_of(result) == Shape { x, y, z, height: color & 255 }

  [height, red, green, blue] = color.le_bytes()
  Cube { corner: Cell { x, y, z }, height, color: Color { red, green, blue }, count }
}
