// Compares a camera's views with the model's, on scans that are large enough for many parts, many
// chunks and threads.

import math { tau }
import octree { Chunking, Eye, Plane, Point, Position, everywhere }
import ../bench/survey
import ../demo/landscape
import ../demo/lens { Lens }
import ../tests/helpers/loading { done }
import ../tests/model { Shot }

data Differs { scan: Text, shot: Int }

fn main() {
  compare("a landscape", in_cells(landscape.scan(120_000), 0.25))
  compare("a survey", in_cells(survey.scan(60_000), 0.01))
}

// The model's cells are 1 wide.
fn in_cells(points: [Point], precision: F64) -> List<Point> {
  points.map(point => {
    Position { x, y, z } = point.position
    Point { ..point, position: Position { x: x / precision, y: y / precision, z: z / precision } }
  })
}

fn compare(scan: Str, points: [Point]) {
  files = [Chunking {}, Chunking { levels: 1, cubes: 40 }, Chunking { levels: 32 }].map(
    chunking => octree.encode(points, 1.0, chunking)
  )
  for index, shot in shots(points[points.size / 2].position, points.size / 4) {
    expected = model.sighting(points, shot).cubes
    Console.print("{scan}, shot {index}: {expected.size} cubes")
    for file in files {
      camera = octree.open(file).camera(shot.eye, shot.planes)
      query = done(file, camera.query(shot.box, shot.budget))
      if query.cubes != expected or camera.view(file, shot.box, shot.budget) != expected {
        fail Differs { scan, shot: index }
      }
    }
  }
}

fn shots(near: Position, budget: Size) -> List<Shot> {
  // From a cell's center, many cubes look just as large as others.
  position = Position { x: near.x.round(), y: near.y.round(), z: near.z.round() + 20.0 }
  frame = Lens.new(position, 1.0, -0.2, tau / 3.0, 400, 300)
  slanted = Plane { position, direction: Position { x: 1.0, y: 1.0, z: 0.25 } }
  var low = everywhere
  low.high.z = position.z

  plain = Shot { box: everywhere, budget, limit: none, eye: none, planes: [] }
  [
    Shot { ..plain, eye: Eye { position } },
    Shot { ..plain, eye: frame.eye(), planes: frame.planes(), budget: budget / 3 },
    Shot { ..plain, eye: Eye { position, cutoff: 0.01 }, box: low },
    Shot { ..plain, planes: [slanted], budget: budget / 2 },
  ]
}
