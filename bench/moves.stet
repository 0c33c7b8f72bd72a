// Times starting a query from a finished one in the site survey, and counts how often each kind of
// move reuses the picture.
//
//     moves [POINTS]

import math { tau }
import octree { Bounds, Camera, Cloud, Position, everywhere }
import random
import ../demo/lens { Lens }
import ../tests/helpers/loading { done }
import ./setup { box_around, points_asked }
import ./survey

type Move = eye_alone | forward | narrower | sidestep | turn | smaller_box | pan

fn main() {
  size = points_asked("moves", usual: 50_000_000)
  file = octree.encode(survey.scan(size), 0.001)
  cloud = octree.open(file)
  low = cloud.bounds()?.low else panic("the scan has points")
  for budget in [200_000, 1_000_000] {
    for move in Move.all {
      var rng = random.new(7), times = List<Duration>(), reused = 0
      for _ in 0..40 {
        (x, y) = (40.0 + 220.0 * rng.float(), 30.0 + 40.0 * rng.float())
        at = Position { x: low.x + x, y: low.y + y, z: low.z + 0.008 * x + 0.012 * y + 1.7 }
        heading = tau * rng.float()
        (first, first_box) = aim(cloud, move, at, heading, 0.0)
        earlier = done(file, first.query(first_box, budget))

        (camera, box) = aim(cloud, move, at, heading, 0.1)
        start = Clock.monotonic()
        query = camera.query_from(earlier, box, budget)
        times.push(Clock.monotonic() - start)
        reused += Int(query.cubes.size > 1)
      }

      times.sort()
      Console.print(
        "{move.name}, {budget}: reused {reused} of {times.size} times, "
          + "typically in {times[times.size / 2]} and at most {times[times.size - 1]}"
      )
    }
  }
}

// Returns a view after a move of some meters, or some radians.
fn aim(cloud: Cloud, move: Move, at: Position, heading: F64, amount: F64) -> (Camera, Bounds) {
  (east, north) = (amount * heading.cos(), amount * heading.sin())
  aside = Position { ..at, x: at.x + north, y: at.y - east }
  (position, facing, angle) = match move {
    :smaller_box => return (cloud.camera(), box_around(at, 40.0 - 2.0 * amount))
    :pan => return (cloud.camera(), box_around(aside, 40.0))
    :forward => (Position { ..at, x: at.x + east, y: at.y + north }, heading, 1.0)
    :narrower => (at, heading, 1.0 - amount)
    :eye_alone | :sidestep => (aside, heading, 1.0)
    :turn => (at, heading + amount, 1.0)
  }

  planes = if move is :eye_alone {
    []
  } else {
    Lens.new(position, facing, 0.0, angle, 1920, 1080).planes()
  }

  (cloud.camera(octree.Eye { position }, planes), everywhere)
}
