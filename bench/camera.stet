// Times a camera's views of the site survey, beside zooms with the same budget.
//
//     camera [POINTS]

import math { tau }
import octree { Bounds, Camera, Cloud, Eye, Plane, Position, everywhere }
import random
import ../demo/lens { Lens }
import ../tests/helpers/loading { refine }
import ./setup { box_around, points_asked }
import ./survey

type Kind = zoom | perspective | eye_alone | section

// A place just above the ground, and a way to face.
data Spot { position: Position, heading: F64 }

fn main() {
  size = points_asked("camera", usual: 50_000_000)
  file = octree.encode(survey.scan(size), 0.001)
  cloud = octree.open(file)
  low = cloud.bounds()?.low else panic("the scan has points")
  var rng = random.new(7)
  spots = List.filled_by(40, _ => {
    (x, y) = (40.0 + 220.0 * rng.float(), 30.0 + 40.0 * rng.float())
    position = Position { x: low.x + x, y: low.y + y, z: low.z + 0.008 * x + 0.012 * y + 1.7 }
    Spot { position, heading: tau * rng.float() }
  })

  // The kinds take turns, so that a busy machine slows them all alike.
  for budget in [200_000, 1_000_000] {
    var totals = List.filled(Kind.all.size, Totals {})
    for spot in spots {
      for index, kind in Kind.all {
        (camera, box) = aim(cloud, kind, spot)
        totals[index].add_view(camera, file, box, budget)
      }
    }

    for index, Totals { direct, staged, cubes, bytes, rounds } in totals {
      (count, zooms) = (spots.size, direct.float_seconds() / totals[0].direct.float_seconds())
      Console.print(
        "{Kind.all[index].name}, {budget}: {direct / count} ({zooms.to_fixed(1)} zooms), "
          + "{staged / count} in stages, {cubes / count} cubes, "
          + "{bytes / count / 1000} KB in {rounds / count} rounds"
      )
    }
  }
}

data Totals {
  direct: Duration = 0s,
  staged: Duration = 0s,
  cubes: Int = 0,
  bytes: Int = 0,
  rounds: Int = 0,
}

fn Totals.add_view(edit self, camera: Camera, file: [u8], box: Bounds, budget: Size) {
  var start = Clock.monotonic()
  @cubes += camera.view(file, box, budget).size
  @direct += Clock.monotonic() - start

  start = Clock.monotonic()
  var query = camera.query(box, budget)
  while not query.is_done() {
    @bytes += query.wanted().sum(range => range.size)
    @rounds += 1
    refine(file, edit query)
  }

  @staged += Clock.monotonic() - start
}

fn aim(cloud: Cloud, kind: Kind, spot: Spot) -> (Camera, Bounds) {
  Spot { position, heading } = spot
  match kind {
    :zoom => (cloud.camera(), box_around(position, 40.0))

    // With no cutoff, these fill their budgets.
    :eye_alone => (cloud.camera(Eye { position }), everywhere)
    :perspective => {
      planes = Lens.new(position, heading, 0.0, tau / 6.0, 1920, 1080).planes()
      (cloud.camera(Eye { position }, planes), everywhere)
    }

    // This is upright, and 4 cm thick.
    :section => {
      planes = [0.02, -0.02].map(away => {
        direction = Position { x: away * heading.cos(), y: away * heading.sin(), z: 0.0 }
        side = Position { ..position, x: position.x - direction.x, y: position.y - direction.y }
        Plane { position: side, direction }
      })

      (cloud.camera(planes: planes), everywhere)
    }
  }
}
