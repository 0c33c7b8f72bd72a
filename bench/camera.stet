// Times a camera's views of the site survey, beside zooms with the same budget.
//
//     camera [POINTS]

import math { tau }
import octree { Bounds, Camera, Cloud, Eye, Plane, Position, everywhere }
import random
import ../demo/lens { Lens }
import ./survey

data BadArgument {}

BadArgument is Shown {
  fn text(self) -> Text { "usage: camera [POINTS]" }
}

type Kind = zoom | perspective | eye_alone | section

// A place just above the ground, and a way to face.
data Spot { position: Position, heading: F64 }

fn main() {
  size = match Env.args() {
    [] => 50_000_000
    [argument] => argument.to_int() else fail BadArgument {}
    else => fail BadArgument {}
  }

  if size < 1 { fail BadArgument {} }
  file = octree.encode(survey.scan(size), 0.001)
  cloud = octree.open(file)
  low = cloud.bounds()?.low else panic("the scan has points")
  var rng = random.new(7)
  spots = List.filled_by(40, _ => {
    (x, y) = (40.0 + 220.0 * rng.float(), 30.0 + 40.0 * rng.float())
    position = Position { x: low.x + x, y: low.y + y, z: low.z + 0.008 * x + 0.012 * y + 1.7 }
    Spot { position, heading: tau * rng.float() }
  })

  for budget in [200_000, 1_000_000] {
    for kind in Kind.all { time_views(cloud, file, kind, spots, budget) }
  }
}

fn time_views(cloud: Cloud, file: [u8], kind: Kind, spots: [Spot], budget: Size) {
  var direct = 0s, staged = 0s, cubes = 0, bytes = 0, rounds = 0
  for spot in spots {
    (camera, box) = aim(cloud, kind, spot)
    var start = Clock.monotonic()
    cubes += camera.view(file, box, budget).size
    direct += Clock.monotonic() - start

    start = Clock.monotonic()
    var query = camera.query(box, budget)
    while not query.is_done() {
      ranges = query.wanted()
      query.refine(ranges.map(range => copy file[range.offset..range.offset + range.size]))
      bytes += ranges.sum(range => range.size)
      rounds += 1
    }

    staged += Clock.monotonic() - start
  }

  count = spots.size
  Console.print(
    "{kind.name}, {budget}: {direct / count}, or {staged / count} in stages, {cubes / count} cubes, "
      + "{bytes / count / 1000} KB in {rounds / count} rounds"
  )
}

fn aim(cloud: Cloud, kind: Kind, spot: Spot) -> (Camera, Bounds) {
  Spot { position, heading } = spot
  match kind {
    :zoom => {
      Position { x, y, z } = position
      low = Position { x: x - 20.0, y: y - 20.0, z: z - 20.0 }
      (cloud.camera(), Bounds { low, high: Position { x: x + 20.0, y: y + 20.0, z: z + 20.0 } })
    }

    // With no cutoff, these fill their budgets.
    :eye_alone => (cloud.camera(Eye { position }), everywhere)
    :perspective => {
      planes = Lens.new(position, heading, 0.0, tau / 6.0, 1920, 1080).planes()
      (cloud.camera(Eye { position }, planes), everywhere)
    }

    // This is upright, and 4 cm thick.
    :section => {
      planes = [0.02, -0.02].map(away => {
        direction = Position { x: away * heading.cos(), y: away * heading.sin(), z: 0.0 }
        side = Position { ..position, x: position.x - direction.x, y: position.y - direction.y }
        Plane { position: side, direction }
      })

      (cloud.camera(planes: planes), everywhere)
    }
  }
}
