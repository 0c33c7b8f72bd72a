// Times the package on a made-up scan, and checks that no point is lost.
//
//     bench [POINTS]

import octree { Bounds, Position, everywhere }
import ../demo/landscape
import ../tests/helpers/loading { fetch }
import ./setup { points_asked }

fn main() {
  size = points_asked("bench", usual: 20_000_000, least: 0)
  points = landscape.scan(size)
  var start = Clock.monotonic()
  file = octree.encode(points, 0.01)
  per_point = F64(file.size) / F64(points.size)
  Console.print("encode: {Clock.monotonic() - start}, {per_point.to_fixed(2)} bytes a point")

  cloud = octree.open(file)
  tower = Bounds {
    low: Position { x: 120.0, y: 60.0, z: 0.0 },
    high: Position { x: 140.0, y: 80.0, z: 50.0 },
  }

  // This is just above the lake, so its views have to look ahead.
  var slice = everywhere
  (slice.low.z, slice.high.z) = (3.05, 3.07)

  for (name, box) in [("whole", everywhere), ("tower", tower), ("slice", slice)] {
    for budget in [10_000, 100_000, 1_000_000] {
      var reads = 0, bytes = 0
      start = Clock.monotonic()
      cubes = cloud.read_view(box, budget, range => {
        reads += 1
        bytes += range.size
        fetch(file, range)
      })

      time = Clock.monotonic() - start
      Console.print(
        "{name}, {budget}: {time}, {cubes.size} cubes, {bytes / 1000} KB in {reads} reads"
      )
    }
  }

  start = Clock.monotonic()
  cubes = cloud.decode(file)
  Console.print("decode: {Clock.monotonic() - start}, {cubes.size} cubes")
  if cubes.sum(cube => cube.count) != points.size { panic("the counts don't add up") }
}
