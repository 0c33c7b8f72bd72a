// Starts queries from pictures of up to a million cubes, each of which has to take under a second.

import math { tau }
import octree { Bounds, Cloud, Plane, Point, Position, Query, everywhere }
import random { Rng }
import ../tests/helpers/loading { done }
import ../tests/helpers/scripts { Broken, confirm }
import ../tests/helpers/shorthand { at, gray, point }

fn main() {
  check_the_floor()
  check_the_road()
  for shape in Shape.all { check_drawn_moves(shape) }
}

fn check_the_floor() {
  scan = Scan.of(with_post(4000, 4000, 0.01, at(20.0, 20.0, 0.0)))
  earlier = done(scan.file, scan.query(top(0.01), 1_000_000))
  confirm(earlier.cubes.size == 1_000_000, "the floor fills its budget")

  raised = scan.start("a raised plane", earlier, top(0.02), 1_000_000)
  confirm(raised.cubes == earlier.cubes, "a raised plane reuses the floor")

  small = scan.start("a small budget", earlier, top(0.02), 1000)
  confirm(small.cubes.size == 1, "a small budget starts from the root")

  high = scan.start("a high plane", earlier, top(1.0), 1_000_000)
  confirm(high.cubes.size == 1, "a high plane starts from the root")

  boxed = done(scan.file, scan.query(box_up_to(0.01), 1_000_000))
  taller = scan.start("a taller box", boxed, box_up_to(0.02), 1_000_000)
  confirm(taller.cubes == earlier.cubes, "a taller box reuses the floor")
}

fn check_the_road() {
  scan = Scan.of(with_post(100_000, 200, 0.02, at(50.0, 0.0, 0.0)))
  earlier = done(scan.file, scan.query(tube(0.05), 50_000))
  alone = scan.query(tube(0.06), 50_000)
  wider = scan.start("a wider tube", earlier, tube(0.06), 50_000)
  confirm(wider.cubes == earlier.cubes or wider.cubes == alone.cubes, "a tube shows either picture")

  last = done(scan.file, wider).cubes
  confirm(
    last.size == 50_000 and last == done(scan.file, alone).cubes,
    "a tube ends as it would alone",
  )
}

// Each of these solids has a million cubes that are 2 cells wide, and one point far above it.
table Shape | length: Int | width: Int | height: Int {
  sheet     | 2000        | 2000       | 1
  rod       | 2_000_000   | 2          | 1
  block     | 200         | 200        | 200
}

// A view that grows into cubes that were already shown is the slowest to search for a hole.
fn check_drawn_moves(shape: Shape) {
  (width, height) = (shape.width, shape.height)
  var points = List.filled_by(shape.length * width * height, n => {
    point(
      0.01 * F64(n / height / width),
      0.01 * F64(n / height % width),
      0.01 * F64(n % height),
      gray,
    )
  })

  points.push(point(0.0, 0.0, 9.0, gray))
  scan = Scan.of(points)
  for seed in 0..20 {
    var rng = random.new(seed)
    first = view_around(shape, edit rng)
    earlier = done(scan.file, scan.query(first, 1_000_000))
    _ = scan.start("{shape.name} {seed}", earlier, grown(first, edit rng), 1_000_000)
  }
}

// Returns up to 16 planes that graze a solid: a stack of lids, a tube or a cone.
fn view_around(shape: Shape, edit rng: Rng) -> View {
  (count, turn) = ([1, 2, 5, 16, 16][rng.below(5)], [0.0, tau][rng.below(2)])
  (slant, stray) = ([0.0, 1e-9, 1e-3][rng.below(3)], [0.0, 1e-300, 5e-324][rng.below(3)])
  (wide, tall) = (0.005 * F64(shape.width - 1), 0.005 * F64(shape.height - 1))
  planes = List.filled_by(count, side => {
    angle = turn * F64(side) / F64(count)
    (cos, sin) = (angle.cos(), angle.sin())

    // Tiny numbers can slow down exact arithmetic and floats alike.
    Plane {
      position: at(stray, wide + (wide + 0.001) * sin, tall + (tall + 0.001) * cos),
      direction: at(slant * rng.float() / F64(shape.length) + stray, -sin, -cos),
    }
  })

  View { planes }
}

// Moves some of the planes outward, and may tilt them a little.
fn grown(view: View, edit rng: Rng) -> View {
  (distance, tilt) = ([1e-9, 0.002][rng.below(2)], [0.0, 1e-9][rng.below(2)])
  share = [0.0, 0.5, 1.0][rng.below(3)]
  var next = copy view
  for index, edit plane in next.planes {
    if index > 0 and not rng.chance(share) { continue }
    plane.position.y -= distance * plane.direction.y
    plane.position.z -= distance * plane.direction.z
    plane.direction.x += tilt * (rng.float() - 0.5)
  }

  next
}

// Returns a level raster, and a post that's 3 m high.
fn with_post(columns: Size, rows: Size, pitch: F64, foot: Position) -> List<Point> {
  List.filled_by(columns * rows + 300, n => if n < 300 {
    point(foot.x, foot.y, 0.01 * F64(n + 1), gray)
  } else {
    point(pitch * F64((n - 300) / rows), pitch * F64((n - 300) % rows), 0.0, gray)
  })
}

data View { box: Bounds = everywhere, planes: List<Plane> = [] }

fn top(height: F64) -> View {
  View { planes: [Plane { position: at(0.0, 0.0, height), direction: at(0.0, 0.0, -1.0) }] }
}

fn box_up_to(height: F64) -> View {
  View { box: Bounds { low: at(-9.0, -9.0, -9.0), high: at(99.0, 99.0, height) } }
}

fn tube(radius: F64) -> View {
  planes = List.filled_by(16, side => {
    angle = tau * F64(side) / 16.0
    (cos, sin) = (angle.cos(), angle.sin())
    Plane { position: at(0.0, 1.0 - radius * cos, -radius * sin), direction: at(0.0, cos, sin) }
  })

  View { planes }
}

data Scan { file: List<u8>, cloud: Cloud }

fn Scan.of(points: [Point]) -> Scan {
  file = octree.encode(points, 0.01)
  Scan { cloud: octree.open(file), file }
}

fn Scan.query(self, view: View, budget: Size) -> Query {
  @cloud.camera(planes: view.planes).query(view.box, budget)
}

// Other scripts share the machine, so a slow start is tried again.
fn Scan.start(self, name: Str, earlier: Query, view: View, budget: Size) -> Query {
  camera = @cloud.camera(planes: view.planes)
  for _ in 0..5 {
    before = Clock.monotonic()
    query = camera.query_from(earlier, view.box, budget)
    time = Clock.monotonic() - before
    Console.print("{name}: {query.cubes.size} of {earlier.cubes.size} cubes in {time}")
    if time < 1s { return query }
  }

  fail Broken { rule: "{name} starts in under a second" }
}
