// What a camera makes of a cube: whether it's in view, how large it looks, and when it's split.

import ./cube { Cube }
import ./geometry { Bounds, Position, unit_scale }
import ./grid { Cell, CellBox, Grid, greater }
import ./planes { Planes, Share }
import ./viewpoint { Eye, Viewpoint }

// The step that splits a cube. It's the exponent bits of the greatest power of two below the cube's
// apparent size, so steps count down. A child looks at most half as large as its parent, even after
// rounding, so its step is always a later one.
pub type Step = u16

// The step of a cube that's at full depth, or within the cutoff.
pub const unsplit: Step = 0

// Distances are multiplied by `scale`, so that their squares can't overflow or vanish.
pub type Sight { grid: Grid, eye: Eye?, planes: Planes, scale: F64 }

pub fn Sight.new(grid: Grid, viewpoint: Viewpoint) -> Sight {
  planes = Planes.new(viewpoint.planes, grid.precision)
  Sight { grid, eye: viewpoint.eye, planes, scale: unit_scale(grid.precision) }
}

// Whether one plane cuts away the scan's whole bounds.
pub fn Sight.misses_the_scan(self) -> Bool { @planes.share_of(@grid.bounds()) is :nothing }

// Returns how much of a cube the box and the planes keep. It's in view unless that's nothing.
pub fn Sight.share_of(self, of: Cube, box: CellBox) -> Share {
  CellBox { low, high } = of.cells()
  if not (is_at_most(low, box.high) and is_at_most(box.low, high)) { return :nothing }

  share = @planes.share_of(cube.bounds(of, @grid))
  is_inside = is_at_most(box.low, low) and is_at_most(high, box.high)
  if share is :all_of_it and not is_inside { :some_of_it } else { share }
}

fn is_at_most(a: Cell, b: Cell) -> Bool { a.x <= b.x and a.y <= b.y and a.z <= b.z }

// With no eye, this is the cube's width in cells, which makes each step a level.
pub inline fn Sight.apparent_size(self, of: Cube) -> F64 {
  side = F64(1 << of.height)
  if @eye is some(eye) { @size_from(eye.position, of.corner, side) } else { side }
}

inline fn Sight.size_from(self, eye: Position, corner: Cell, side: F64) -> F64 {
  Bounds { low, high } = @grid.bounds_from(corner, side)
  x = gap(low.x, high.x, eye.x) * @scale
  y = gap(low.y, high.y, eye.y) * @scale
  z = gap(low.z, high.z, eye.z) * @scale
  cell = @grid.precision * @scale
  cell * side / greater((x * x + y * y + z * z).sqrt(), cell)
}

inline fn gap(low: F64, high: F64, at: F64) -> F64 { greater(greater(low - at, at - high), 0.0) }

pub fn Sight.step_of(self, of: Cube) -> Step {
  @steps_of([of.corner.x], [of.corner.y], [of.corner.z], of.height)[0]
}

// Takes the corners of some cubes of one height.
pub simd fn Sight.steps_of(self, xs: [u32], ys: [u32], zs: [u32], height: Int) -> List<Step> {
  require ys.size == xs.size, zs.size == xs.size, 0 <= height <= 32

  var steps = List.filled(xs.size, unsplit)
  if height == 0 { return steps }

  side = F64(1 << height)
  Eye { position, cutoff } = @eye else return List.filled(xs.size, step_for(side))
  for index, edit step in steps {
    size = @size_from(position, Cell { x: xs[index], y: ys[index], z: zs[index] }, side)
    step = if size <= cutoff { unsplit } else { step_for(size) }
  }

  steps
}

inline fn step_for(size: F64) -> Step { u16.wrap((size.bits() -% 1) >> 52) }
