// Tries the rules of NOTES.md on generated scans, through the package's interface.

import octree { Bounds, Color, Cube, Point, Position, everywhere }
import random
import ./helpers/checks { are_within, expect_faithful, holds, is_in }
import ./helpers/drawn { box_near, chunkings, grazing, scan }
import ./helpers/loading { stages_in }
import ./model { along }
import ./plain { Stage }

test "at full depth, the cubes hold exactly the points" (seed: u64) {
  var rng = random.new(seed)
  precision = [0.001, 0.1, 0.3, 1.0, 7.0, 1e-300, 1e290][rng.below(7)]
  points = scan(edit rng, precision)
  file = octree.encode(points, precision, chunkings[rng.below(chunkings.size)])
  cloud = octree.open(file)
  cubes = cloud.decode(file)
  expect cubes.all(cube => cube.height == 0)
  expect cubes.sum(cube => cube.count) == points.size and cloud.point_count() == points.size
  expect_faithful(cloud, cubes, points, everywhere)
}

test "a scan that's rounded to the precision has a cube centered on each distinct point" (
  seed: u64,
) {
  var rng = random.new(seed)
  precision = [0.001, 0.1, 0.3, 1.0, 7.0, 1e-300, 1e290][rng.below(7)]
  points = scan(edit rng, 1.0).map(point => {
    [x, y, z] = [0, 1, 2].map(axis => along(point.position, axis).floor() * precision)
      else panic("there are three axes")
    Point { ..point, position: Position { x, y, z } }
  })

  file = octree.encode(points, precision)
  cloud = octree.open(file)
  cubes = cloud.decode(file)
  expect_faithful(cloud, cubes, points, everywhere)
  for cube in cubes {
    held = points.filter(point => holds(cloud, cube, point))
    expect held.all(point => point.position == held[0].position)
    for axis in 0..3 {
      at = along(held[0].position, axis)
      expect (along(cloud.center_of(cube), axis) - at).abs() <= 2.0 * F64.epsilon() * at.abs()
    }
  }
}

test "each stage of a query is within its budget and has no holes" (seed: u64) {
  var rng = random.new(seed)
  points = scan(edit rng, 0.1)
  file = octree.encode(points, 0.1, chunkings[rng.below(chunkings.size)])
  cloud = octree.open(file)
  box = box_near(points, edit rng, 0.1)
  budget = rng.below(points.size + 2) + 1
  stages = stages_in(file, cloud.query(box, budget))
  var read_up_to = octree.header_size
  for Stage { wanted, cubes } in stages {
    expect cubes.size <= budget
    expect_faithful(cloud, cubes, points, box)
    for range in wanted {
      expect range.offset >= read_up_to
      read_up_to = range.offset + range.size
    }
  }

  last = stages[stages.size - 1].cubes
  expect last == cloud.view(file, box, budget)

  // A split adds at most seven cubes, so there's less room than that unless nothing is left to
  // split.
  expect last.size > budget - 7 or last.all(cube => cube.height == 0)
}

test "a view is the plain version's, however the file is chunked" (seed: u64) {
  var rng = random.new(seed)
  points = scan(edit rng, 1.0)
  files = chunkings.map(chunking => octree.encode(points, 1.0, chunking))
  for box in [everywhere, box_near(points, edit rng, 1.0), box_near(points, edit rng, 1.0)] {
    budget = rng.below(points.size + 2)
    expected = model.view(points, box, budget)
    for file in files { expect octree.open(file).view(file, box, budget) == expected }
  }
}

test "a file and each stage of a query are the plain version's" (seed: u64) {
  var rng = random.new(seed)
  precision = [0.001, 0.3, 1.0, 1e-300, 1e290][rng.below(5)]
  points = scan(edit rng, precision)
  chunking = chunkings[rng.below(chunkings.size)]
  file = octree.encode(points, precision, chunking)
  expect file == plain.encode(points, precision, chunking)

  box = box_near(points, edit rng, precision)
  budget = rng.below(points.size + 2)
  expect stages_of(file, box, budget, none) == plain.stages(file, box, budget)
}

fn stages_of(file: [u8], box: Bounds, budget: Size, limit: Int?) -> List<Stage> {
  stages_in(file, octree.open(file).query(box, budget, limit))
}

test "a view that looks ahead is the model's, and its stages are the plain version's" (seed: u64) {
  var rng = random.new(seed)
  (points, box, budget, limit) = grazing(edit rng)
  expected = model.view(points, box, budget, limit)
  for chunking in chunkings {
    file = octree.encode(points, 1.0, chunking)
    stages = stages_of(file, box, budget, limit)
    expect octree.open(file).view(file, box, budget, limit) == expected
    expect stages == plain.stages(file, box, budget, limit) and stages.last()?.cubes == expected
  }
}

test "many grazing views are made finer by looking ahead, and many aren't" {
  var rng = random.new(1), finer = 0
  for _ in 0..200 {
    (points, box, budget, limit) = grazing(edit rng)
    finer += Int(model.view(points, box, budget, limit) != model.view(points, box, budget, budget))
  }

  expect 50 < finer < 150
}

test "no stage is over budget, has a hole or is coarser for looking ahead" (seed: u64) {
  var rng = random.new(seed)
  (points, box, budget, limit) = grazing(edit rng)
  file = octree.encode(points, 1.0, chunkings[rng.below(chunkings.size)])
  (stages, without) = (stages_of(file, box, budget, limit), stages_of(file, box, budget, budget))
  expect stages.size >= without.size
  for index, Stage { cubes, .. } in stages {
    expect cubes.size <= budget
    expect_faithful(octree.open(file), cubes, points, box)
    expect are_within(cubes, without[min(index, without.size - 1)].cubes)
    expect index == 0 or are_within(cubes, stages[index - 1].cubes)
  }
}

test "a budget that's just enough for the box at full depth gets exactly those cubes" (seed: u64) {
  var rng = random.new(seed)
  (points, box, _, _) = grazing(edit rng)
  file = octree.encode(points, 1.0, chunkings[rng.below(chunkings.size)])
  cloud = octree.open(file)
  finest = cloud.decode(file).filter(cube => {
    points.any(point => holds(cloud, cube, point) and is_in(point, box))
  })

  // No level has more cubes than there are points.
  expect cloud.view(file, box, max(finest.size, 1), search_limit: points.size) == finest
}

test "a view of the whole scan never looks ahead, however tight its box is" (seed: u64) {
  var rng = random.new(seed)
  points = scan(edit rng, 0.1)
  file = octree.encode(points, 0.1, chunkings[rng.below(chunkings.size)])
  sorted = List.filled_by(3, axis => points.map(point => along(point.position, axis)).sorted())
  [x, y, z] = sorted.map(own => (own.first() else 0.0, own.last() else 0.0))
    else panic("there are three axes")
  tight = Bounds {
    low: Position { x: x.0, y: y.0, z: z.0 },
    high: Position { x: x.1, y: y.1, z: z.1 },
  }

  budget = rng.below(points.size + 2)
  for box in [everywhere, tight, octree.open(file).bounds() else everywhere] {
    expect stages_of(file, box, budget, none) == stages_of(file, everywhere, budget, budget)
  }
}

// Counts are ranked roughly above 2^24, and are read by other code from 2^29 on.
test "a vast scan is viewed as the model says, on both sides of each limit on counts" (seed: u64) {
  var rng = random.new(seed)
  points = scan(edit rng, 1.0)
  limit = 1 << [24, 29, 32, 41][rng.below(4)]
  copies = limit / (1 << rng.below(6)) + rng.between(-1, 1)
  file = plain.encode(points, 1.0, chunkings[rng.below(chunkings.size)], copies)
  for box in [everywhere, box_near(points, edit rng, 1.0)] {
    for budget in [rng.below(points.size + 1), points.size] {
      expect octree.open(file).view(file, box, budget)
        == model.view(points, box, budget).map(cube => Cube { ..cube, count: cube.count * copies })
    }
  }
}

test "the order of the points makes no difference" (seed: u64) {
  var rng = random.new(seed)
  var points = scan(edit rng, 0.1)
  file = octree.encode(points, 0.1)
  rng.shuffle(edit points)
  expect octree.encode(points, 0.1) == file
}

test "any floats are either refused or kept" (points: List<Point>, precision: F64) {
  file = octree.encode(points, precision) catch _ { return }
  cloud = octree.open(file)
  expect_faithful(cloud, cloud.decode(file), points, everywhere)
}

test "a tree of the greatest depth keeps its far corners" {
  white = Color { red: 255, green: 255, blue: 255 }
  points = [-2_147_483_648.5, 2_147_483_645.5, 2_147_483_647.0].map(at => Point {
    position: Position { x: at, y: at, z: at },
    color: white,
  })

  file = octree.encode(points, 1.0, chunkings[each(0..chunkings.size)])
  cloud = octree.open(file)
  expect cloud.depth() == 32
  for budget in 1..=3 {
    expect cloud.view(file, everywhere, budget) == model.view(points, everywhere, budget)
    expect_faithful(cloud, cloud.view(file, everywhere, budget), points, everywhere)
  }
}
