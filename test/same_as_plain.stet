// Compares the package with the plain version, on scans that are large enough for many chunks and
// for threads.

import octree { Bounds, Chunking, Color, Point, Position, everywhere }
import random
import ../bench/survey
import ../demo/landscape
import ../tests/helpers/loading { stages_in }
import ../tests/plain { Stage }

data Differs { scan: Text, part: Text }

fn main() {
  site = survey.scan(700_000)
  compare("a survey", site, 0.001, Chunking {})
  compare("a survey in deep chunks", site[..200_000], 0.001, Chunking { levels: 5, cubes: 300 })
  compare("a coarse survey", site, 0.5, Chunking { levels: 1, cubes: 100 })
  compare("a sparse survey", site[..100_000], 1e-7, Chunking {})

  var hills = landscape.scan(400_000)
  compare("a shuffled scan", hills, 0.01, Chunking {})
  hills.push(Point { ..hills[0], position: Position { x: -4e6, y: 9e6, z: 1e5 } })
  compare("a scan with a stray point", hills, 0.25, Chunking {})
  compare_crowded()
}

// The root's count is above 2^24, and the total of its reds is above 2^32.
fn compare_crowded() {
  copies = (1 << 22) + 1
  points = List.filled_by(5, n => Point {
    position: Position { x: F64(n * n / 3), y: F64(n / 4), z: 0.0 },
    color: Color { red: 255, green: u8(254 + n % 2), blue: u8(60 * n) },
  })

  crowd = List.filled_by(points.size * copies, n => points[n % points.size])
  if octree.encode(crowd, 1.0) != plain.encode(points, 1.0, Chunking {}, copies) {
    fail Differs { scan: "a crowded scan", part: "the file" }
  }
}

fn compare(scan: Str, points: [Point], precision: F64, chunking: Chunking) {
  file = octree.encode(points, precision, chunking)
  if file != plain.encode(points, precision, chunking) { fail Differs { scan, part: "the file" } }

  cloud = octree.open(file)
  if cloud.decode(file) != plain.view(file, everywhere, points.size) {
    fail Differs { scan, part: "the decoded cubes" }
  }

  var rng = random.new(points.size)
  for turn in 0..12 {
    box = box_for(turn, points[rng.below(points.size)].position, 50.0 * rng.float())
    budget = rng.between(1000, points.size / 2)
    if not is_plain_view(file, box, budget) { fail Differs { scan, part: "view {turn}" } }

    // A slice often has to look ahead if its budget is about what full depth needs.
    if turn % 4 is 1 | 2 {
      needed = cloud.view(file, box, points.size).size
      if not is_plain_view(file, box, max(needed + rng.between(-9, 9), 1)) {
        fail Differs { scan, part: "view {turn}, on a tight budget" }
      }
    }
  }
}

fn is_plain_view(file: [u8], box: Bounds, budget: Size) -> Bool {
  cloud = octree.open(file)
  stages = stages_in(file, cloud.query(box, budget))
  stages == plain.stages(file, box, budget)
    and stages.last()?.cubes == cloud.view(file, box, budget)
}

// Returns the whole scan, a cube or a slice, by turns.
fn box_for(turn: Int, at: Position, reach: F64) -> Bounds {
  var box = everywhere
  match turn % 4 {
    0 => {}
    1 => (box.low.x, box.high.x) = (at.x, at.x + reach / 100.0)
    2 => (box.low.z, box.high.z) = (at.z, at.z + reach / 100.0)
    else => {
      box.low = Position { x: at.x - reach, y: at.y - reach, z: at.z - reach }
      box.high = Position { x: at.x + reach, y: at.y + reach, z: at.z + reach }
    }
  }

  box
}
