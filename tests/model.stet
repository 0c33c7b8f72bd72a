// A slow, plain version of the package, which calls none of its code. Its cells are 1 unit wide,
// and centered on whole numbers.

import octree { Bounds, Cell, Color, Cube, Point, Position }

data Node { low: [Int; 3], height: Int, points: List<Point> }

// Returns the view of a box, by the rule in README.md.
pub fn view(points: [Point], box: Bounds, budget: Int, search_limit: Int? = none) -> List<Cube> {
  if points.is_empty() or budget == 0 { return [] }
  origin = by_axis(axis => points.map(point => cell(point, axis)).min() else 0)
  last = by_axis(axis => points.map(point => cell(point, axis)).max() else 0)
  if not touches(origin, last, box) { return [] }

  var height = 0
  while [0, 1, 2].any(axis => last[axis] - origin[axis] >= 1 << height) { height += 1 }

  // This takes every level up to the limit, even where the package can tell that none will fit.
  limit = search_limit else max(1_000_000, 4 * budget)
  var level: List<Node> = [Node { low: origin, height, points }]
  var nodes = copy level
  for _ in 0..height {
    level = level.flat_map(node => children(node, box))
    if level.size > limit and level.size > budget { break }
    if level.size <= budget { nodes = level }
  }

  if nodes.any(node => node.height > 0) { nodes = split_fullest(nodes, box, budget) }
  nodes.map(node => as_cube(node, origin))
}

fn split_fullest(nodes: [Node], box: Bounds, budget: Int) -> List<Node> {
  var parts = nodes.map(node => {
    finer = children(node, box)
    if finer.size <= 1 { finer } else { [node] }
  })

  indexes = List.filled_by(nodes.size, index => index)
  var size = parts.sum(part => part.size)
  for index in indexes.sorted_by(each_index => -nodes[each_index].points.size) {
    finer = children(nodes[index], box)
    if size - parts[index].size + finer.size <= budget {
      size += finer.size - parts[index].size
      parts[index] = finer
    }
  }

  parts.flatten()
}

// Returns the occupied children that touch the box.
fn children(node: Node, box: Bounds) -> List<Node> {
  half = 1 << (node.height - 1)
  var found = List<Node>()
  for z in [0, half] {
    for y in [0, half] {
      for x in [0, half] {
        low = [node.low[0] + x, node.low[1] + y, node.low[2] + z]
        points = node.points.filter(point => {
          [0, 1, 2].all(axis => low[axis] <= cell(point, axis) < low[axis] + half)
        })

        if points.size > 0 and touches(low, by_axis(axis => low[axis] + half - 1), box) {
          found.push(Node { low, height: node.height - 1, points })
        }
      }
    }
  }

  found
}

fn touches(first: [Int; 3], last: [Int; 3], box: Bounds) -> Bool {
  [0, 1, 2].all(axis => {
    F64(first[axis]) - 0.5 <= along(box.high, axis) and along(box.low, axis) < F64(last[axis]) + 0.5
  })
}

fn as_cube(node: Node, origin: [Int; 3]) -> Cube {
  [x, y, z] = by_axis(axis => node.low[axis] - origin[axis])
  Cube {
    corner: Cell { x: u32(x), y: u32(y), z: u32(z) },
    height: u8(node.height),
    color: average_color(node.points),
    count: node.points.size,
  }
}

pub fn average_color(points: [Point]) -> Color {
  Color {
    red: average(points.map(point => point.color.red)),
    green: average(points.map(point => point.color.green)),
    blue: average(points.map(point => point.color.blue)),
  }
}

fn average(values: [u8]) -> u8 {
  u8((F64(values.sum(value => Int(value))) / F64(values.size)).round().to_int() else panic("empty"))
}

fn cell(point: Point, axis: Int) -> Int {
  at = along(point.position, axis)
  below = at.floor().to_int() else panic("the model's points are finite")
  if at < F64(below) + 0.5 { below } else { below + 1 }
}

pub fn along(position: Position, axis: Int) -> F64 { [position.x, position.y, position.z][axis] }

fn by_axis(value: fn(Int) -> Int) -> [Int; 3] { [value(0), value(1), value(2)] }
