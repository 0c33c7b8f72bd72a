// Decides whether one view's cubes can stand in for another view without leaving a hole.
//
// They hold every point in their own region. So a point can only be missing where the new region
// reaches out of that one, within the scan's bounds, and between the cubes.

import ./cube { Cube }
import ./geometry { Bounds, Position, dot }
import ./grid { Cell, CellBox, Grid, Height }
import ./header { Header }
import ./implication { is_implied }
import ./planes { Plane, Planes }

// The places that a box and some planes keep, even if only by rounding. The box includes its sides,
// which may be infinite.
pub data Region { box: Bounds, planes: List<Plane> }

// Returns the box that has just the positions that are in some cells.
pub fn box_of(cells: CellBox, grid: Grid) -> Bounds { without_high_sides(grid.bounds_of(cells)) }

fn without_high_sides(bounds: Bounds) -> Bounds {
  (high, down) = (bounds.high, -F64.infinity())
  Bounds {
    ..bounds,
    high: Position {
      x: high.x.nextafter(down),
      y: high.y.nextafter(down),
      z: high.z.nextafter(down),
    },
  }
}

// Takes cubes in tree order that hold each of the scan's points in `known`, and returns whether
// they're sure to hold each one in this region too.
pub fn Region.is_covered_by(self, cubes: [Cube], known: Region, header: Header) -> Bool {
  if cubes.sum(cube => cube.count) == header.point_count() { return true }

  scan = without_high_sides(header.grid.bounds())
  box = overlap(@box, scan) else return true
  known_box = overlap(known.box, scan) else return false
  search = Search { grid: header.grid, box, planes: @planes.map(plane => plane.widened(box)) }
  root = Cell { x: 0, y: 0, z: 0 }
  sides = known.planes.filter(side => not is_no_wider(@planes, side, box))
  not search.finds_gap(root, header.grid.depth(), cubes, sides_of(known_box) + sides)
}

// Whether some planes are rounded just as an earlier one was, and keep no more than it. Once they
// were widened, they'd seem to reach past it wherever they touch it.
fn is_no_wider(planes: [Plane], side: Plane, box: Bounds) -> Bool {
  if planes.any(plane => plane.is_in_front_of(side)) { return true }

  // A view that narrows touches the earlier planes at its eye. One that's as thin as a section
  // could come within a rounding error of places that are far behind the eye.
  at_eye = planes.filter(plane => plane.position == side.position)
  is_narrower(at_eye.map(plane => plane.direction), side.direction)
    and is_implied(
      side.widened(box, errors: 1000.0),
      sides_of(box) + at_eye.map(plane => plane.widened(box)),
    )
}

// Takes the directions of planes that all go through zero, and returns whether `outer` keeps all
// that the others do, with room for rounding. That's the same at any scale, so this only looks at
// the sides of one cube.
fn is_narrower(directions: [Position], outer: Position) -> Bool {
  zero = Position { x: 0.0, y: 0.0, z: 0.0 }
  cube = Bounds {
    low: Position { x: -1.0, y: -1.0, z: -1.0 },
    high: Position { x: 1.0, y: 1.0, z: 1.0 },
  }

  planes = directions.map(direction => Plane { position: zero, direction }.widened(cube))
  sides_of(cube).all(side => {
    // An axis that all of the planes run along makes no difference to any of them.
    is_unused = dot(outer, side.direction) == 0.0
      and directions.all(direction => dot(direction, side.direction) == 0.0)
    is_unused
      or is_implied(
        Plane { position: zero, direction: outer },
        sides_of(cube) + planes + [side.reversed()],
      )
  })
}

type Search { grid: Grid, box: Bounds, planes: [Plane] }

// Whether a cube of the tree has a place that the box and the planes keep, that's behind one of
// `sides`, and that's in none of `cubes`. Those are the view's cubes that are inside it.
fn Search.finds_gap(self, corner: Cell, height: Height, cubes: [Cube], sides: [Plane]) -> Bool {
  decreases height

  if cubes.first() is some(first) and first.height == height { return false }
  cells = CellBox { low: corner, high: moved(corner, 7, u32((1 << height) - 1)) }
  part = overlap(@box, box_of(cells, @grid)) else return false

  // The exact test is slow with many planes, and few of them reach into a small cube.
  walls = sides_of(part)
    + @planes.filter(plane => Planes.new([plane], @grid.precision).share_of(part) is not :all_of_it)
  crossed = sides.filter(side => not walls.has(side) and not is_implied(side, walls))
  if crossed.is_empty() { return false }
  if cubes.is_empty() { return true }

  var rest = cubes
  for octant in 0..8 {
    child = moved(corner, octant, u32(1) << (height - 1))
    size = rest.partition_point(cube => is_within(cube.corner, child, height - 1))
    if @finds_gap(child, height - 1, rest[..size], crossed) { return true }
    rest = rest[size..]
  }

  false
}

// Moves a cube's corner along the axes on which an octant is in the high half.
fn moved(corner: Cell, octant: Int, distance: u32) -> Cell {
  Cell {
    x: corner.x + if octant & 1 != 0 { distance } else { 0 },
    y: corner.y + if octant & 2 != 0 { distance } else { 0 },
    z: corner.z + if octant & 4 != 0 { distance } else { 0 },
  }
}

fn is_within(cell: Cell, corner: Cell, height: Int) -> Bool {
  ((cell.x ^ corner.x) | (cell.y ^ corner.y) | (cell.z ^ corner.z)).bit_width() <= height
}

fn overlap(a: Bounds, b: Bounds) -> Bounds? {
  low = Position { x: max(a.low.x, b.low.x), y: max(a.low.y, b.low.y), z: max(a.low.z, b.low.z) }
  high = Position {
    x: min(a.high.x, b.high.x),
    y: min(a.high.y, b.high.y),
    z: min(a.high.z, b.high.z),
  }

  if low.x <= high.x and low.y <= high.y and low.z <= high.z { Bounds { low, high } } else { none }
}

// Returns six planes that keep just a box, which has to be finite.
fn sides_of(box: Bounds) -> List<Plane> {
  [(box.low, 1.0), (box.high, -1.0)].flat_map(((position, inward)) => [
    Plane { position, direction: Position { x: inward, y: 0.0, z: 0.0 } },
    Plane { position, direction: Position { x: 0.0, y: inward, z: 0.0 } },
    Plane { position, direction: Position { x: 0.0, y: 0.0, z: inward } },
  ])
}
