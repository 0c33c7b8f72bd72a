// A slow, plain version of the package, which calls none of its code. Its cells are 1 unit wide,
// and centered on whole numbers.

import octree { Bounds, Cell, Color, Cube, Eye, Plane, Point, Position }

data Node { low: [Int; 3], height: Int, points: List<Point> }

// Returns the view of a box, by the rule in README.md.
pub fn view(points: [Point], box: Bounds, budget: Int, search_limit: Int? = none) -> List<Cube> {
  if points.is_empty() or budget == 0 { return [] }
  (origin, last, height) = extent(points)
  if not touches(origin, last, box) { return [] }

  // This takes every level up to the limit, even where the package can tell that none will fit.
  limit = search_limit else max(1_000_000, 4 * budget)
  var level: List<Node> = [Node { low: origin, height, points }]
  var nodes = copy level
  for _ in 0..height {
    level = level.flat_map(node => children(node, box))
    if level.size > limit and level.size > budget { break }
    if level.size <= budget { nodes = level }
  }

  if nodes.any(node => node.height > 0) { nodes = split_fullest(nodes, box, budget) }
  nodes.map(node => as_cube(node, origin))
}

// Returns a scan's first and last cells, and its root's height.
fn extent(points: [Point]) -> ([Int; 3], [Int; 3], Int) {
  origin = by_axis(axis => points.map(point => cell(point, axis)).min() else 0)
  last = by_axis(axis => points.map(point => cell(point, axis)).max() else 0)
  var height = 0
  while [0, 1, 2].any(axis => last[axis] - origin[axis] >= 1 << height) { height += 1 }
  (origin, last, height)
}

// All that a camera is asked for.
pub data Shot { box: Bounds, budget: Size, limit: Int?, eye: Eye?, planes: List<Plane> }

// A camera's view, and for each step that it has to look at, the cubes that the step splits.
pub data Sighting { cubes: List<Cube> = [], tried: List<List<Cube>> = [] }

pub fn sighting(points: [Point], shot: Shot) -> Sighting {
  Shot { box, budget, planes, .. } = shot
  if points.is_empty() or budget == 0 { return Sighting {} }
  (origin, last, height) = extent(points)
  if not touches(origin, last, box) or is_cut_away(origin, last, planes) { return Sighting {} }

  // This takes every step up to the limit, even after the looking should have ended.
  limit = shot.limit else max(1_000_000, 4 * budget)
  var step: List<Node> = [Node { low: origin, height, points }]
  var best = copy step, best_power = 40, tried = List<List<Cube>>(), is_looking = true
  for power in reverse -60..40 {
    due = step.filter(node => shot.splits(node, power))
    if is_looking and due.size > 0 { tried.push(due.map(node => as_cube(node, origin))) }
    if due.size > 0 { step = step.flat_map(node => shot.refined(node, power)) }
    if step.size > limit and step.size > budget { break }
    if step.size <= budget { (best, best_power) = (step, power) }
    if step.count(node => shot.encloses(node, last)) > budget { is_looking = false }
  }

  cubes = shot.split_largest(best, best_power - 1).map(node => as_cube(node, origin))
  Sighting { cubes, tried }
}

// Returns those of a view's cubes that are in view in another shot of the same points.
pub fn still_in_view(points: [Point], cubes: [Cube], shot: Shot) -> List<Cube> {
  origin = extent(points).0
  cubes.filter(cube => {
    low = by_axis(axis => origin[axis] + [cube.corner.x, cube.corner.y, cube.corner.z][axis])
    far = far_cell(Node { low, height: cube.height, points: [] })
    touches(low, far, shot.box) and not is_cut_away(low, far, shot.planes)
  })
}

// Returns what a query shows at each stage if it starts with some cubes, given what it would alone.
pub fn stages_after(reused: [Cube], alone: [List<Cube>]) -> List<List<Cube>> {
  first_own = alone.find_where(cubes => cubes.size >= reused.size) else alone.size - 1
  List.filled(first_own, copy reused) + alone[first_own..]
}

// With no eye, this makes each step a level.
fn Shot.apparent_size(self, node: Node) -> F64 {
  width = F64(1 << node.height)
  eye = @eye else return width
  squares = [0, 1, 2].map(axis => {
    (at, low) = (along(eye.position, axis), F64(node.low[axis]) - 0.5)
    away = at.clamp(low, low + width) - at
    away * away
  })

  width / max((squares[0] + squares[1] + squares[2]).sqrt(), 1.0)
}

fn Shot.splits(self, node: Node, power: Int) -> Bool {
  node.height > 0 and @apparent_size(node) > max(1.0.ldexp(power), @eye?.cutoff else 0.0)
}

// Splits a cube again and again. Nothing here assumes that once is enough.
fn Shot.refined(self, node: Node, power: Int) -> List<Node> {
  max_depth 33

  if not @splits(node, power) { return [node] }
  children(node, @box)
    .filter(child => not is_cut_away(child.low, far_cell(child), @planes))
    .flat_map(child => @refined(child, power))
}

fn Shot.split_largest(self, nodes: [Node], power: Int) -> List<Node> {
  finer = nodes.map(node => @refined(node, power))
  var parts =
    List.filled_by(nodes.size, at => if finer[at].size <= 1 { finer[at] } else { [nodes[at]] })
  var size = parts.sum(part => part.size)
  indexes = List.filled_by(nodes.size, at => at)
  for at in indexes.sorted_by(own => (-@apparent_size(nodes[own]), -nodes[own].points.size)) {
    if size - parts[at].size + finer[at].size <= @budget {
      size += finer[at].size - parts[at].size
      parts[at] = finer[at]
    }
  }

  parts.flatten()
}

// A box that reaches the scan's last cell goes on past it.
fn Shot.encloses(self, node: Node, last: [Int; 3]) -> Bool {
  end = by_axis(axis => min(far_cell(node)[axis], last[axis]))
  touches(node.low, node.low, @box)
    and touches(end, end, @box)
    and @planes.all(plane => corners(node.low, far_cell(node)).all(at => keeps(plane, at)))
}

fn is_cut_away(first: [Int; 3], last: [Int; 3], planes: [Plane]) -> Bool {
  planes.any(plane => corners(first, last).all(at => not keeps(plane, at)))
}

pub fn keeps(plane: Plane, at: Position) -> Bool {
  Plane { position, direction } = plane
  (at.x - position.x) * direction.x
      + (at.y - position.y) * direction.y
      + (at.z - position.z) * direction.z
    >= 0.0
}

fn corners(first: [Int; 3], last: [Int; 3]) -> List<Position> {
  sides = [0, 1, 2].map(axis => [F64(first[axis]) - 0.5, F64(last[axis]) + 0.5])
  List.filled_by(8, n => Position {
    x: sides[0][n % 2],
    y: sides[1][n / 2 % 2],
    z: sides[2][n / 4],
  })
}

fn far_cell(node: Node) -> [Int; 3] { by_axis(axis => node.low[axis] + (1 << node.height) - 1) }

fn split_fullest(nodes: [Node], box: Bounds, budget: Int) -> List<Node> {
  var parts = nodes.map(node => {
    finer = children(node, box)
    if finer.size <= 1 { finer } else { [node] }
  })

  indexes = List.filled_by(nodes.size, index => index)
  var size = parts.sum(part => part.size)
  for index in indexes.sorted_by(each_index => -nodes[each_index].points.size) {
    finer = children(nodes[index], box)
    if size - parts[index].size + finer.size <= budget {
      size += finer.size - parts[index].size
      parts[index] = finer
    }
  }

  parts.flatten()
}

// Returns the occupied children that touch the box.
fn children(node: Node, box: Bounds) -> List<Node> {
  half = 1 << (node.height - 1)
  var found = List<Node>()
  for z in [0, half] {
    for y in [0, half] {
      for x in [0, half] {
        low = [node.low[0] + x, node.low[1] + y, node.low[2] + z]
        points = node.points.filter(point => {
          [0, 1, 2].all(axis => low[axis] <= cell(point, axis) < low[axis] + half)
        })

        if points.size > 0 and touches(low, by_axis(axis => low[axis] + half - 1), box) {
          found.push(Node { low, height: node.height - 1, points })
        }
      }
    }
  }

  found
}

fn touches(first: [Int; 3], last: [Int; 3], box: Bounds) -> Bool {
  [0, 1, 2].all(axis => {
    F64(first[axis]) - 0.5 <= along(box.high, axis) and along(box.low, axis) < F64(last[axis]) + 0.5
  })
}

fn as_cube(node: Node, origin: [Int; 3]) -> Cube {
  [x, y, z] = by_axis(axis => node.low[axis] - origin[axis])
  Cube {
    corner: Cell { x: u32(x), y: u32(y), z: u32(z) },
    height: u8(node.height),
    color: average_color(node.points),
    count: node.points.size,
  }
}

pub fn average_color(points: [Point]) -> Color {
  Color {
    red: average(points.map(point => point.color.red)),
    green: average(points.map(point => point.color.green)),
    blue: average(points.map(point => point.color.blue)),
  }
}

fn average(values: [u8]) -> u8 {
  u8((F64(values.sum(value => Int(value))) / F64(values.size)).round().to_int() else panic("empty"))
}

fn cell(point: Point, axis: Int) -> Int {
  at = along(point.position, axis)
  below = at.floor().to_int() else panic("the model's points are finite")
  if at < F64(below) + 0.5 { below } else { below + 1 }
}

pub fn along(position: Position, axis: Int) -> F64 { [position.x, position.y, position.z][axis] }

fn by_axis(value: fn(Int) -> Int) -> [Int; 3] { [value(0), value(1), value(2)] }
