// Goes to both sides of the default search limit, which takes levels of a million cubes.

import octree { Bounds, Color, Point, Position, everywhere }
import ../tests/helpers/loading { done, fetch }

data Differs { budget: Int, level: Int }

fn main() {
  for (budget, limit) in [(10, 1_000_000), (250_000, 1_000_000), (300_000, 1_200_000)] {
    for level in [limit, limit + 1] { look_past(level, budget, is_found: level == limit) }
  }
}

// The box has one point. At the level above full depth, it touches a cube for each point of a
// floor.
fn look_past(level: Size, budget: Size, is_found: Bool) {
  color = Color { red: 1, green: 2, blue: 3 }
  var points = List.filled_by(level, n => Point {
    position: Position { x: F64(n % 1000 * 2), y: F64(n / 1000 * 2), z: 0.0 },
    color,
  })

  points.push(Point { position: Position { x: 0.0, y: 0.0, z: 1.0 }, color })
  box = Bounds { ..everywhere, low: Position { ..everywhere.low, z: 1.0 } }
  file = octree.encode(points, 1.0)
  cloud = octree.open(file)
  cubes = cloud.view(file, box, budget)
  is_right = if is_found {
    cubes.map(cube => (cube.height, cube.count)) == [(0, 1)]
  } else {
    cubes.sum(cube => cube.count) == points.size and cubes == cloud.view(file, box, budget, budget)
  }

  query = done(file, cloud.query(box, budget))
  fetched = cloud.read_view(box, budget, range => fetch(file, range))
  if not (is_right and query.cubes == cubes and fetched == cubes) { fail Differs { budget, level } }
}
