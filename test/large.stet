// Runs a scan that's large enough for many chunks and for threads, which plain tests don't use.

import octree { Bounds, Cloud, Cube, Point, Position, everywhere }
import ../demo/landscape
import ../tests/helpers/loading { done, fetch }
import ../tests/helpers/scripts { confirm }
import ../tests/model { along }

const precision = 0.0625  // A power of two, so that a plain division finds a point's cell exactly.

// The scan is within 2^16 cells of zero on each axis.
fn cell_key(position: Position) -> Int {
  (cell(position.x) << 40) + (cell(position.y) << 20) + cell(position.z)
}

fn cell(coordinate: F64) -> Int {
  (coordinate / precision + 0.5).floor().to_int() else panic("the scan is finite")
}

// Each cube, repeated by its count, has to match the points' cells one for one.
fn has_same_cells(cloud: Cloud, cubes: [Cube], points: [Point]) -> Bool {
  keys = cubes.flat_map(cube => List.filled(cube.count, cell_key(cloud.center_of(cube))))
  keys.sorted() == points.map(point => cell_key(point.position)).sorted()
}

fn main() {
  points = landscape.scan(2_000_000)
  file = octree.encode(points, precision)
  cloud = octree.open(file)
  cubes = cloud.decode(file)
  confirm(has_same_cells(cloud, cubes, points), "the cubes hold exactly the points")
  confirm(file.size < 4 * points.size, "a point takes under four bytes")

  for budget in [1000, 50_000, 1_000_000] {
    view = cloud.view(file, everywhere, budget)
    confirm(budget - 7 < view.size <= budget, "a view fills its budget")
    confirm(view.sum(cube => cube.count) == points.size, "a whole view counts every point")
  }

  patch = Bounds {
    low: Position { x: 150.0, y: 150.0, z: 0.0 },
    high: Position { x: 160.0, y: 160.0, z: 50.0 },
  }

  var bytes_read = 0
  detail = cloud.read_view(patch, 100_000, range => {
    bytes_read += range.size
    fetch(file, range)
  })

  inside = points.filter(point => {
    [point.position.x, point.position.y].all(at => cell(150.0) <= cell(at) <= cell(160.0))
  })

  confirm(has_same_cells(cloud, detail, inside), "a small box gets its points at full depth")
  confirm(bytes_read < file.size / 20, "a small box reads a small part of the file")

  check_reused_cubes(cloud, file, patch)
}

fn check_reused_cubes(cloud: Cloud, file: [u8], patch: Bounds) {
  budget = 1_000_000
  half = Bounds { ..everywhere, low: Position { ..everywhere.low, x: 100.0 } }
  earlier = done(file, cloud.query(half, budget))
  for box in [half, patch] {
    touching = earlier.cubes.filter(cube => touches(cloud.bounds_of(cube), box))
    query = cloud.query_from(earlier, box, budget)
    confirm(
      touching.size > 1000 and query.cubes == touching,
      "a query starts with the cubes in view",
    )
    confirm(done(file, query).cubes == cloud.view(file, box, budget), "it ends as it would alone")
  }

  confirm(cloud.query_from(earlier, everywhere, budget).cubes.size == 1, "no stage has a hole")
}

fn touches(cube: Bounds, box: Bounds) -> Bool {
  [0, 1, 2].all(
    axis => along(cube.low, axis) <= along(box.high, axis)
      and along(box.low, axis) < along(cube.high, axis)
  )
}
