// Decides whether one view's cubes can stand in for another view without leaving a hole.
//
// They hold every point in their own region. So a point can only be missing where the new region
// reaches out of that one, within the scan's bounds, and between the cubes.

import ./cube { Cube }
import ./geometry { Bounds, Position }
import ./grid { Cell, CellBox, Grid, Height }
import ./header { Header }
import ./implication { surely_keep_nothing }
import ./planes { Plane, Planes }

// The places that a box and some planes keep, even if only by rounding. The box includes its sides,
// which may be infinite.
pub data Region { box: Bounds, planes: List<Plane> }

// Returns the box that has just the positions that are in some cells.
pub fn box_of(cells: CellBox, grid: Grid) -> Bounds { without_high_sides(grid.bounds_of(cells)) }

fn without_high_sides(bounds: Bounds) -> Bounds {
  Bounds { ..bounds, high: next_to(bounds.high, -F64.infinity()) }
}

inline fn next_to(position: Position, toward: F64) -> Position {
  Position { x, y, z } = position
  Position { x: x.nextafter(toward), y: y.nextafter(toward), z: z.nextafter(toward) }
}

// Returns how much work it may take to rule out a hole in a picture of some cubes. Each cube of the
// tree that's searched counts as one, and one more for each new plane that cuts it.
pub fn work_limit(cubes: Size) -> Int { 3 * max(cubes, 1_000_000) }

// Takes cubes in tree order that hold each of the scan's points in `known`, and returns the first
// of the regions in which they're sure to hold each one too. Once the work is used up, that takes a
// region that can be settled at the root.
pub fn first_covered(
  regions: [Region],
  cubes: [Cube],
  known: Region,
  header: Header,
  work: Int,
) -> Region? {
  has_every_point = cubes.sum(cube => cube.count) == header.point_count()
  var work_left = work
  for region in regions {
    if has_every_point or not region.may_have_gap(cubes, known, header.grid, edit work_left) {
      return region
    }
  }

  none
}

// Searches past each side of the known box, and behind each known plane.
fn Region.may_have_gap(
  self,
  cubes: [Cube],
  known: Region,
  grid: Grid,
  edit work_left: Int,
) -> Bool {
  box = overlap(@box, without_high_sides(grid.bounds())) else return false
  planes = Planes.new(@planes.map(plane => plane.widened(box)), grid.precision)
  var searches = parts_outside(known.box, box).map(part => Search { grid, box: part, planes })
  for side in known.planes {
    if is_no_wider(@planes, side, box) { continue }
    searches.push(Search { grid, box, planes, behind: Planes.new([side], grid.precision) })
  }

  (root, all) = (Cell { x: 0, y: 0, z: 0 }, u32((1 << @planes.size) - 1))
  for search in searches {
    if search.finds_gap(root, grid.depth(), search.box, cubes, all, edit work_left) { return true }
  }

  false
}

// It looks for a place that a box and some planes keep, and that's behind one more if there is one.
type Search { grid: Grid, box: Bounds, planes: Planes, behind: Planes? = none }

// Taking the planes together is slower than taking them one by one. So it's only done at the root,
// in a cube that has none of the view's, and where it may save a search among more than this many.
const many_cubes = 256

// Whether a cube of the tree may have such a place that's in none of `cubes`, which are the view's
// cubes that are inside it. `part` is the box's part of it, and `among` the planes that may cut it.
fn Search.finds_gap(
  self,
  corner: Cell,
  height: Height,
  part: Bounds,
  cubes: [Cube],
  among: u32,
  edit work_left: Int,
) -> Bool {
  decreases height

  if cubes.first() is some(first) and first.height == height { return false }
  if @behind is some(side) and side.share_of(part) is :all_of_it { return false }
  cutting = @planes.cutting(part, among) else return false
  work_left -= 1 + cutting.count_ones()
  if cubes.is_empty() or cubes.size > many_cubes or height == @grid.depth() {
    var together = @planes.chosen(cutting)
    if @behind is some(side) { together.extend(side.chosen().map(own => own.reversed())) }
    if surely_keep_nothing(together, part) { return false }
  }

  if cubes.is_empty() or work_left < 0 { return true }

  half = u32(1) << (height - 1)
  middle = @grid.bounds_from(corner, F64(half)).high
  below = next_to(middle, -F64.infinity())
  var rest = cubes
  for octant in 0..8 {
    child = moved(corner, octant, half)
    size = rest.partition_point(cube => is_in_cube(cube.corner, child, height - 1))
    halves = Bounds {
      low: by_octant(octant, part.low, middle),
      high: by_octant(octant, below, part.high),
    }

    if overlap(part, halves) is some(own) {
      if @finds_gap(child, height - 1, own, rest[..size], cutting, edit work_left) { return true }
    }

    rest = rest[size..]
  }

  false
}

// Takes each coordinate from `high` if the octant is in the high half of that axis.
inline fn by_octant(octant: Int, low: Position, high: Position) -> Position {
  Position {
    x: if octant & 1 != 0 { high.x } else { low.x },
    y: if octant & 2 != 0 { high.y } else { low.y },
    z: if octant & 4 != 0 { high.z } else { low.z },
  }
}

// Whether some planes are rounded just as an earlier one was, and keep no more than it. Once they
// were widened, they'd seem to reach past it wherever they touch it.
fn is_no_wider(planes: [Plane], side: Plane, box: Bounds) -> Bool {
  if planes.any(plane => plane.is_in_front_of(side)) { return true }

  // A view that narrows touches the earlier planes at its eye. One that's as thin as a section
  // could come within a rounding error of places that are far behind the eye.
  at_eye = planes.filter(plane => plane.position == side.position)
  is_narrower(at_eye.map(plane => plane.direction), side.direction)
    and is_implied(side.widened(box, errors: 1000.0), at_eye, box)
}

// Takes the directions of planes that all go through zero, and returns whether `outer` keeps all
// that the others do, with room for rounding. That's the same at any scale, so this only looks at
// a shell around zero. The shell leaves out any axis that all of the planes run along.
fn is_narrower(directions: [Position], outer: Position) -> Bool {
  zero = Position { x: 0.0, y: 0.0, z: 0.0 }
  planes = directions.map(direction => Plane { position: zero, direction })
  reach = Position {
    x: if outer.x != 0.0 or directions.any(own => own.x != 0.0) { 2.0 } else { 0.0 },
    y: if outer.y != 0.0 or directions.any(own => own.y != 0.0) { 2.0 } else { 0.0 },
    z: if outer.z != 0.0 or directions.any(own => own.z != 0.0) { 2.0 } else { 0.0 },
  }

  parts_outside(around_zero(Position { x: 1.0, y: 1.0, z: 1.0 }), around_zero(reach))
    .all(part => is_implied(Plane { position: zero, direction: outer }, planes, part))
}

fn around_zero(high: Position) -> Bounds {
  Bounds { low: Position { x: -high.x, y: -high.y, z: -high.z }, high }
}

// Whether a side keeps all of a box that some planes keep, even if they only do so by rounding.
fn is_implied(side: Plane, planes: [Plane], box: Bounds) -> Bool {
  surely_keep_nothing(planes.map(plane => plane.widened(box)) + [side.reversed()], box)
}

// Moves a cube's corner along the axes on which an octant is in the high half.
fn moved(corner: Cell, octant: Int, distance: u32) -> Cell {
  Cell {
    x: corner.x + if octant & 1 != 0 { distance } else { 0 },
    y: corner.y + if octant & 2 != 0 { distance } else { 0 },
    z: corner.z + if octant & 4 != 0 { distance } else { 0 },
  }
}

fn is_in_cube(cell: Cell, corner: Cell, height: Int) -> Bool {
  ((cell.x ^ corner.x) | (cell.y ^ corner.y) | (cell.z ^ corner.z)).bit_width() <= height
}

fn overlap(a: Bounds, b: Bounds) -> Bounds? {
  low = Position { x: max(a.low.x, b.low.x), y: max(a.low.y, b.low.y), z: max(a.low.z, b.low.z) }
  high = Position {
    x: min(a.high.x, b.high.x),
    y: min(a.high.y, b.high.y),
    z: min(a.high.z, b.high.z),
  }

  if low.x <= high.x and low.y <= high.y and low.z <= high.z { Bounds { low, high } } else { none }
}

// Returns the part of a finite box that's past each side of another, where there is one.
fn parts_outside(inner: Bounds, box: Bounds) -> List<Bounds> {
  (below, above) = (next_to(inner.low, -F64.infinity()), next_to(inner.high, F64.infinity()))
  [
    Bounds { ..box, high: Position { ..box.high, x: below.x } },
    Bounds { ..box, high: Position { ..box.high, y: below.y } },
    Bounds { ..box, high: Position { ..box.high, z: below.z } },
    Bounds { ..box, low: Position { ..box.low, x: above.x } },
    Bounds { ..box, low: Position { ..box.low, y: above.y } },
    Bounds { ..box, low: Position { ..box.low, z: above.z } },
  ].filter_map(part => overlap(part, box))
}
