// Forges chunks at every depth of files that are large enough for threads. A panic fails it too.

import octree { Bounds, Chunking, Point, Position }
import random
import ../bench/survey
import ../demo/landscape
import ../tests/forger { Forger }

data Broken { scan: Text, seed: Int, rule: Text }

fn main() {
  hills = landscape.scan(60_000)
  forge("a landscape", hills, 0.05, Chunking {}, 150)
  forge("a landscape in small chunks", hills, 0.5, Chunking { levels: 1, cubes: 50 }, 150)
  forge("a crowded survey", survey.scan(300_000), 0.1, Chunking { levels: 4, cubes: 500 }, 150)

  // This has so many cubes that it's decoded in several parts.
  forge("a large landscape", landscape.scan(500_000), 0.02, Chunking {}, 12)
}

fn forge(scan: Str, points: [Point], precision: F64, chunking: Chunking, tries: Int) {
  source = Forger.new(octree.encode(points, precision, chunking))
  var decoded = 0
  for seed in 0..tries {
    var rng = random.new(seed)
    low = points[rng.below(points.size)].position
    box = Bounds {
      low,
      high: Position { x: low.x + 60.0, y: low.y + 60.0 * rng.float(), z: low.z + 9.0 },
    }

    match forger.judge(source.forge(edit rng), box, rng.between(1, points.size)) {
      :refused => {}
      :decoded => decoded += 1
      :broken(rule) => fail Broken { scan, seed, rule }
    }
  }

  Console.print("{scan}: {decoded} of {tries} forgeries were decoded")
  if not (tries / 10 < decoded < tries - tries / 10) {
    fail Broken { scan, seed: tries, rule: "many forgeries are decoded, and many are refused" }
  }
}
