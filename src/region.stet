// Decides whether one view's cubes can stand in for another view without leaving a hole.
//
// They hold every point in their own region. So a point can only be missing where the new region
// reaches out of that one, within the scan's bounds, and between the cubes. rounding.stet says why
// rounding can't hide such a place from the search.

import ./boxes { just_below, overlap, part_in_octant, parts_outside, without_high_sides }
import ./cube { Cube }
import ./geometry { Bounds }
import ./grid { Cell, CellBox, Grid, Height }
import ./header { Header }
import ./implication { surely_keep_nothing }
import ./planes { Plane, Planes }
import ./touching { is_no_wider }

// The places that a box and some planes keep, even if only by rounding. The box includes its sides,
// which may be infinite.
pub data Region { box: Bounds, planes: List<Plane> }

// Returns the box that has just the positions that are in some cells.
pub fn box_of(cells: CellBox, grid: Grid) -> Bounds { without_high_sides(grid.bounds_of(cells)) }

// Returns how much work it may take to rule out a hole in a picture of some cubes. Each cube of the
// tree that's searched counts as one, and one more for each new plane that cuts it.
pub fn work_limit(cubes: Size) -> Int { 3 * max(cubes, 1_000_000) }

// Takes cubes in tree order that hold each of the scan's points in `known`, and returns the first
// of the regions in which they're sure to hold each one too. Once the work is used up, that takes a
// region that can be settled at the root.
pub fn first_covered(
  regions: [Region],
  cubes: [Cube],
  known: Region,
  header: Header,
  work: Int,
) -> Region? {
  has_every_point = cubes.sum(cube => cube.count) == header.point_count()
  var work_left = work
  for region in regions {
    if has_every_point or not region.may_have_gap(cubes, known, header.grid, edit work_left) {
      return region
    }
  }

  none
}

// Searches past each side of the known box, and behind each known plane.
fn Region.may_have_gap(
  self,
  cubes: [Cube],
  known: Region,
  grid: Grid,
  edit work_left: Int,
) -> Bool {
  box = overlap(@box, without_high_sides(grid.bounds())) else return false
  planes = Planes.new(@planes.map(plane => plane.widened(box)), grid.precision)
  var searches = parts_outside(known.box, box).map(part => Search { grid, box: part, planes })
  for side in known.planes {
    if is_no_wider(@planes, side, box) { continue }
    searches.push(Search { grid, box, planes, behind: Planes.new([side], grid.precision) })
  }

  (root, all) = (Cell { x: 0, y: 0, z: 0 }, u32((1 << @planes.size) - 1))
  for search in searches {
    if search.finds_gap(root, grid.depth(), search.box, cubes, all, edit work_left) { return true }
  }

  false
}

// It looks for a place that a box and some planes keep, and that's behind one more if there is one.
type Search { grid: Grid, box: Bounds, planes: Planes, behind: Planes? = none }

// Taking the planes together is slower than taking them one by one. So it's only done at the root,
// in a cube that has none of the view's, and where it may save a search among more than this many.
const many_cubes = 256

// Whether a cube of the tree may have such a place that's in none of `cubes`, which are the view's
// cubes that are inside it. `part` is the box's part of it, and `among` the planes that may cut it.
fn Search.finds_gap(
  self,
  corner: Cell,
  height: Height,
  part: Bounds,
  cubes: [Cube],
  among: u32,
  edit work_left: Int,
) -> Bool {
  decreases height

  if cubes.first() is some(first) and first.height == height { return false }
  if @behind is some(side) and side.share_of(part) is :all_of_it { return false }
  cutting = @planes.cutting(part, among) else return false
  work_left -= 1 + cutting.count_ones()
  if cubes.is_empty() or cubes.size > many_cubes or height == @grid.depth() {
    var together = @planes.chosen(cutting)
    if @behind is some(side) { together.extend(side.chosen().map(own => own.reversed())) }
    if surely_keep_nothing(together, part) { return false }
  }

  if cubes.is_empty() or work_left < 0 { return true }

  half = u32(1) << (height - 1)
  middle = @grid.bounds_from(corner, F64(half)).high
  below = just_below(middle)
  var rest = cubes
  for octant in 0..8 {
    child = moved(corner, octant, half)
    size = rest.partition_point(cube => is_in_cube(cube.corner, child, height - 1))
    if part_in_octant(part, octant, below, middle) is some(own) {
      if @finds_gap(child, height - 1, own, rest[..size], cutting, edit work_left) { return true }
    }

    rest = rest[size..]
  }

  false
}

// Moves a cube's corner along the axes on which an octant is in the high half.
fn moved(corner: Cell, octant: Int, distance: u32) -> Cell {
  Cell {
    x: corner.x + if octant & 1 != 0 { distance } else { 0 },
    y: corner.y + if octant & 2 != 0 { distance } else { 0 },
    z: corner.z + if octant & 4 != 0 { distance } else { 0 },
  }
}

fn is_in_cube(cell: Cell, corner: Cell, height: Int) -> Bool {
  ((cell.x ^ corner.x) | (cell.y ^ corner.y) | (cell.z ^ corner.z)).bit_width() <= height
}
