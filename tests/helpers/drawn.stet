// Draws scans, boxes, eyes and planes at random.

import octree { Bounds, Chunking, Color, Eye, Plane, Point, Position, everywhere }
import random { Rng }
import ../model { Shot, along }
import ./shorthand { position_of }

pub const chunkings = [
  Chunking {},
  Chunking { levels: 1, cubes: 1 },
  Chunking { levels: 2, cubes: 6 },
  Chunking { levels: 3, cubes: 20 },
  Chunking { levels: 32, cubes: 1 },
]

pub const precisions = [0.001, 0.1, 0.3, 1.0, 7.0, 1e-300, 1e290]

// Returns up to 80 points, in clusters that are up to 2^32 steps wide. Many of them repeat another,
// or lie just on a step or halfway between two.
pub fn scan(edit rng: Rng, step: F64) -> List<Point> {
  width = 1 << [0, 2, 3, 5, 9, 31][rng.below(6)]
  start = rng.between(-1_000_000_000_000, 1_000_000_000_000) * rng.below(2) - width / 2
  var steps = [0, 0, 0]
  List.filled_by(rng.below(81), _ => {
    jump = min(width, 1 << [0, 1, 3, 31][rng.below(4)])
    for edit along_axis in steps { along_axis = (along_axis + rng.below(jump)) % width }
    place = steps.map(count => (F64(start + count) + F64(rng.below(3)) / 4.0) * step)
    [red, green, blue] = rng.bytes(3)[..] else panic("there are three bytes")
    position = Position { x: place[0], y: place[1], z: place[2] }
    Point { position, color: Color { red, green: green / 64, blue } }
  })
}

// Returns a box whose sides pass through points, pass near them, or are infinite.
pub fn box_near(points: [Point], edit rng: Rng, step: F64) -> Bounds {
  if points.is_empty() { return everywhere }
  a = points[rng.below(points.size)].position
  b = points[rng.below(points.size)].position
  sides = List.filled_by(3, axis => {
    nudge = F64(rng.between(-2, 2)) * step
    ends = [along(a, axis), along(b, axis) + nudge].sorted()
    if rng.chance(0.4) { (-F64.infinity(), F64.infinity()) } else { (ends[0], ends[1]) }
  })

  Bounds {
    low: Position { x: sides[0].0, y: sides[1].0, z: sides[2].0 },
    high: Position { x: sides[0].1, y: sides[1].1, z: sides[2].1 },
  }
}

// Returns a scan of up to 100 points, a box that they mostly just miss, a budget and a search
// limit. The points lie in a few layers, so that the levels' sizes can rise and fall more than
// once.
pub fn grazing(edit rng: Rng) -> (List<Point>, Bounds, Size, Int?) {
  (width, side) = (1 << rng.between(3, 6), rng.between(1, 31))
  layers = List.filled_by(3, _ => side - 1 - rng.below(1 << rng.below(4)))
  points = List.filled_by(rng.between(1, 100), _ => {
    z = if rng.chance(0.1) { side + rng.below(width) } else { layers[rng.below(3)] }
    position = Position { x: F64(rng.below(width)), y: F64(rng.below(width)), z: F64(z) }
    Point { position, color: Color { red: u8(rng.below(256)), green: 0, blue: 9 } }
  })

  var box = if rng.chance(0.3) { box_near(points, edit rng, 1.0) } else { everywhere }
  (box.low.z, box.high.z) = (F64(side), F64(side + rng.below(2 * width)))
  budget = rng.between(1, 3 + points.size / 4)
  (points, box, budget, if rng.chance(0.5) { none } else { rng.below(points.size) })
}

// Returns a place that's some quarters of a step from a point, which makes for many exact ties.
pub fn near(points: [Point], edit rng: Rng, step: F64) -> Position {
  start = rng.choice(points)?.position else position_of(_ => 0.0)
  reach = [0, 2, 8, 200][rng.below(4)]
  position_of(axis => along(start, axis) + F64(rng.between(-reach, reach)) / 4.0 * step)
}

pub fn eye_near(points: [Point], edit rng: Rng, step: F64) -> Eye {
  cutoff = [0.0, 0.0, 0.0, 0.5, 0.2, 3.0 * rng.float()][rng.below(6)]
  Eye { position: near(points, edit rng, step), cutoff }
}

// Some are followed by one that faces them, to make a thin section.
pub fn planes_near(points: [Point], edit rng: Rng, step: F64) -> List<Plane> {
  var planes = List<Plane>()
  for _ in 0..[0, 1, 1, 2, 8][rng.below(5)] {
    direction = position_of(_ => F64(rng.between(-3, 3)))
    if direction == position_of(_ => 0.0) { continue }
    position = near(points, edit rng, step)
    planes.push(Plane { position, direction })
    if rng.chance(0.3) {
      planes.push(Plane {
        position: Position { ..position, x: position.x + direction.x * step },
        direction: position_of(axis => -along(direction, axis)),
      })
    }
  }

  planes
}

// Half of these only graze their box, or a plane that stands in for its floor.
pub fn shot_of_a_scan(edit rng: Rng) -> (List<Point>, Shot) {
  var (points, box, budget, limit) = grazing(edit rng)
  var planes = List<Plane>()
  if rng.chance(0.5) {
    points = scan(edit rng, 1.0)
    box = if rng.chance(0.3) { box_near(points, edit rng, 1.0) } else { everywhere }
    budget = rng.below(points.size + 2)
    planes = planes_near(points, edit rng, 1.0)
  } else if rng.chance(0.5) {
    direction = Position { x: 0.0, y: F64(rng.below(2)) / 64.0, z: 1.0 }
    planes.push(Plane { position: Position { x: 0.0, y: 0.0, z: box.low.z }, direction })
    box.low.z = -F64.infinity()
  }

  eye: Eye? = if rng.chance(0.75) { eye_near(points, edit rng, 1.0) } else { none }
  (points, Shot { box, budget, limit, eye, planes })
}

// Returns a shot whose numbers aren't round, with planes that pass exactly through points.
pub fn rough_shot(points: [Point], edit rng: Rng, precision: F64) -> Shot {
  planes = List.filled_by(rng.below(4), _ => Plane {
    position: rng.choice(points)?.position else position_of(_ => 0.0),
    direction: position_of(_ => [0.1, -0.3, 0.7, rng.float() - 0.5][rng.below(4)]),
  })

  Shot {
    box: if rng.chance(0.3) { box_near(points, edit rng, precision) } else { everywhere },
    budget: rng.below(points.size + 2) + 1,
    limit: none,
    eye: if rng.chance(0.75) { eye_near(points, edit rng, precision) } else { none },
    planes,
  }
}
