// Counts the children of a level that lie wholly inside the box. Each of those has an occupied cube
// in the box at every depth below it, so no deeper level is smaller than that count.

import ./families { has_octant }
import ./fields
import ./grid { CellBox }
import ./layer { Layer, Run, Span }
import ./shape { Shape }

// Takes each cube's set of children.
pub fn count(parents: Run, sets: [u8]) -> Size {
  parents.spans.sum(span => {
    start = span.place - parents.first
    count_span(parents.layer, span, parents.box, sets[start..start + span.size])
  })
}

simd fn count_span(layer: Layer, span: Span, box: CellBox, sets: [u8]) -> Size {
  require sets.size == span.size, 1 <= layer.height <= 32

  (start, end) = (span.slot, span.slot + span.size)
  (xs, ys, zs) = (layer.xs[start..end], layer.ys[start..end], layer.zs[start..end])
  var inside = List.filled(sets.size, u8(0))
  for index, edit own in inside {
    own = sets[index] & octants_inside(xs[index], ys[index], zs[index], layer.height, box)
  }

  fields.members(inside)
}

// Returns the set of a cube's octants that are wholly inside the box.
inline fn octants_inside(x: u32, y: u32, z: u32, height: Int, box: CellBox) -> u8 {
  require 1 <= height <= 32
  claim every octant in 0..8 {
    has_octant(result, octant) == Shape { x, y, z, height }.child(octant).is_inside(box)
  } by bits

  half = u32(1) << (height - 1)
  u8.wrap(
    halves_inside(x, half, box.low.x, box.high.x, 0b0101_0101)
      & halves_inside(y, half, box.low.y, box.high.y, 0b0011_0011)
      & halves_inside(z, half, box.low.z, box.high.z, 0b0000_1111)
  )
}

// Returns the octants that are within the cells from `low` to `high` along one axis, given the set
// of those in the cube's low half.
inline fn halves_inside(start: u32, half: u32, low: u32, high: u32, low_half: u32) -> u32 {
  (if (low <= start) & (start | (half -% 1) <= high) { low_half } else { 0 })
    | (if (low <= start | half) & (start | half | (half -% 1) <= high) { ~low_half } else { 0 })
}
