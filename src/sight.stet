// What a camera makes of a cube: whether it's in view, how large it looks, and when it's split.

import ./cube { Cube }
import ./geometry { Bounds, Position, unit_scale }
import ./grid { Cell, CellBox, Grid, greater, is_bounded_by, max_cell }
import ./planes { Plane, Planes, Share }

pub const max_planes = 16

// A cube's apparent size is its width divided by its distance from this position. One that looks no
// larger than the cutoff is never split.
pub data Eye { position: Position, cutoff: F64 = 0.0 }

// Why an eye or some planes are refused. A number is the index of the first plane that's at fault.
pub type BadCamera =
  | eye_not_finite
  | eye_too_far_out
  | bad_cutoff
  | too_many_planes
  | plane_not_finite(Size)
  | plane_too_far_out(Size)
  | no_direction(Size)

BadCamera is Shown {
  fn text(self) -> Text {
    match self {
      :eye_not_finite => "the eye has a coordinate that isn't finite"
      :eye_too_far_out => "the eye is over 2^50 times the precision away from zero"
      :bad_cutoff => "the cutoff has to be finite, and 0 or more"
      :too_many_planes => "a view can have at most {max_planes} planes"
      :plane_not_finite(index) => "plane {index} has a number that isn't finite"
      :plane_too_far_out(index) => "plane {index} is over 2^50 times the precision away from zero"
      :no_direction(index) => "plane {index} has a direction of zero"
    }
  }
}

// The step that splits a cube. It's the exponent bits of the greatest power of two below the cube's
// apparent size, so steps count down. A child looks at most half as large as its parent, even after
// rounding, so its step is always a later one.
pub type Step = u16

// The step of a cube that's at full depth, or within the cutoff.
pub const unsplit: Step = 0

// Distances are multiplied by `scale`, so that their squares can't overflow or vanish.
pub type Sight { grid: Grid, eye: Eye?, planes: Planes, scale: F64 }

pub fn Sight.new(grid: Grid, eye: Eye?, planes: [Plane]) -> Sight fails BadCamera {
  (finite, limit) = (F64.max_value(), F64(max_cell) * grid.precision)
  if eye is some(Eye { position, cutoff }) {
    if not is_bounded_by(position, finite) { fail :eye_not_finite }
    if not is_bounded_by(position, limit) { fail :eye_too_far_out }
    if not (0.0 <= cutoff <= finite) { fail :bad_cutoff }
  }

  if planes.size > max_planes { fail :too_many_planes }
  for index, Plane { position, direction } in planes {
    if not (is_bounded_by(position, finite) and is_bounded_by(direction, finite)) {
      fail :plane_not_finite(index)
    }

    if not is_bounded_by(position, limit) { fail :plane_too_far_out(index) }
    if is_bounded_by(direction, 0.0) { fail :no_direction(index) }
  }

  Sight { grid, eye, planes: Planes.new(planes, grid.precision), scale: unit_scale(grid.precision) }
}

pub fn Sight.plain(grid: Grid) -> Sight {
  Sight.new(grid, none, []) catch _ { panic("there's nothing to refuse") }
}

// Whether there's neither an eye nor a plane.
pub fn Sight.is_plain(self) -> Bool { @eye is none and @planes.is_empty() }

// Whether one plane cuts away the scan's whole bounds.
pub fn Sight.misses_the_scan(self) -> Bool { @planes.share_of(@grid.bounds()) is :nothing }

// Returns how much of a cube the box and the planes keep. It's in view unless that's nothing.
pub fn Sight.share_of(self, of: Cube, box: CellBox) -> Share {
  CellBox { low, high } = of.cells()
  if not (is_at_most(low, box.high) and is_at_most(box.low, high)) { return :nothing }

  share = @planes.share_of(cube.bounds(of, @grid))
  is_inside = is_at_most(box.low, low) and is_at_most(high, box.high)
  if share is :all_of_it and not is_inside { :some_of_it } else { share }
}

fn is_at_most(a: Cell, b: Cell) -> Bool { a.x <= b.x and a.y <= b.y and a.z <= b.z }

// With no eye, this is the cube's width in cells, which makes each step a level.
pub inline fn Sight.apparent_size(self, of: Cube) -> F64 {
  side = F64(1 << of.height)
  if @eye is some(eye) { @size_from(eye.position, of.corner, side) } else { side }
}

inline fn Sight.size_from(self, eye: Position, corner: Cell, side: F64) -> F64 {
  Bounds { low, high } = @grid.bounds_from(corner, side)
  x = gap(low.x, high.x, eye.x) * @scale
  y = gap(low.y, high.y, eye.y) * @scale
  z = gap(low.z, high.z, eye.z) * @scale
  cell = @grid.precision * @scale
  cell * side / greater((x * x + y * y + z * z).sqrt(), cell)
}

inline fn gap(low: F64, high: F64, at: F64) -> F64 { greater(greater(low - at, at - high), 0.0) }

pub fn Sight.step_of(self, of: Cube) -> Step {
  @steps_of([of.corner.x], [of.corner.y], [of.corner.z], of.height)[0]
}

// Takes the corners of some cubes of one height.
pub simd fn Sight.steps_of(self, xs: [u32], ys: [u32], zs: [u32], height: Int) -> List<Step> {
  require ys.size == xs.size, zs.size == xs.size, 0 <= height <= 32

  var steps = List.filled(xs.size, unsplit)
  if height == 0 { return steps }

  side = F64(1 << height)
  Eye { position, cutoff } = @eye else return List.filled(xs.size, step_for(side))
  for index, edit step in steps {
    size = @size_from(position, Cell { x: xs[index], y: ys[index], z: zs[index] }, side)
    step = if size <= cutoff { unsplit } else { step_for(size) }
  }

  steps
}

inline fn step_for(size: F64) -> Step { u16.wrap((size.bits() -% 1) >> 52) }
