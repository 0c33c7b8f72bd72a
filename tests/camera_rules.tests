// Tries the rules for an eye and for cutting planes on generated scans.

import octree { Bounds, ByteRange, Chunking, Cloud, Cube, Eye, Plane, Position, everywhere }
import random
import ./helpers/checks { are_within, expect_faithful, holds, is_in }
import ./helpers/drawn {
  chunkings, eye_near, grazing, near, precisions, rough_shot, scan, shot_of_a_scan,
}
import ./helpers/loading { alone, stages_in }
import ./helpers/shorthand { position_of }
import ./model { Shot, along }
import ./plain { Stage }

fn view(file: [u8], shot: Shot) -> List<Cube> {
  octree.open(file).camera(shot.eye, shot.planes).view(file, shot.box, shot.budget, shot.limit)
}

fn stages(file: [u8], shot: Shot) -> List<Stage> { stages_in(file, alone(file, shot)) }

test "a camera's view is the model's, however the file is chunked and however it's asked for" (
  seed: u64,
) {
  var rng = random.new(seed)
  (points, shot) = shot_of_a_scan(edit rng)
  expected = model.sighting(points, shot).cubes
  for chunking in chunkings {
    file = octree.encode(points, 1.0, chunking)
    expect view(file, shot) == expected and stages(file, shot).last()?.cubes == expected
  }
}

test "many of those views are made finer by looking ahead, and many are cut by a plane" {
  var rng = random.new(1), finer = 0, cut = 0
  for _ in 0..200 {
    (points, shot) = shot_of_a_scan(edit rng)
    file = octree.encode(points, 1.0)
    finer += Int(view(file, shot) != view(file, Shot { ..shot, limit: 0 }))
    cut += Int(view(file, shot) != view(file, Shot { ..shot, planes: [] }))
  }

  expect 20 < finer < 150 and 50 < cut < 150
}

// Returns each chunk of a file, and the cubes whose subtrees it has.
fn chunks_of(file: [u8]) -> List<(ByteRange, List<Cube>)> {
  var chunks = List<(ByteRange, List<Cube>)>()
  bands = plain.stages(file, everywhere, file.size)
  for index in 1..bands.size {
    var roots = bands[index - 1].cubes[..]
    for range in bands[index].wanted {
      fields = concat([u64(range.offset).le_bytes(), u64(range.size).le_bytes()])
      size = Int(file.load_le32((file.find_bytes(fields) else panic("it has a link")) - 4))
      chunks.push((range, copy roots[..size]))
      roots = roots[size..]
    }
  }

  chunks
}

test "a query fetches just the chunks of the cubes that it tries to split, once each" (seed: u64) {
  var rng = random.new(seed)
  (points, shot) = shot_of_a_scan(edit rng)
  chunking = chunkings[rng.below(chunkings.size)]
  file = octree.encode(points, 1.0, chunking)

  // Each step has one round, with the chunks that no earlier step needed, unless there are none.
  var chunks = chunks_of(file), rounds = List<List<ByteRange>>()
  for cubes in model.sighting(points, shot).tried {
    round = chunks.filter(((_, roots)) => roots.any(root => cubes.has(root))).map(own => own.0)
    chunks.retain(((range, _)) => not round.has(range))
    if not round.is_empty() { rounds.push(round) }
  }

  expect stages(file, shot)[1..].map(stage => stage.wanted) == rounds
}

test "a plane that keeps everything leaves each stage as it is with no camera" (seed: u64) {
  var rng = random.new(seed)
  (points, box, budget, limit) = grazing(edit rng)
  file = octree.encode(points, 1.0, chunkings[rng.below(chunkings.size)])
  planes: List<Plane> = [
    Plane { position: position_of(_ => -99.0), direction: position_of(_ => 1.0) },
  ]
  expect stages(file, Shot { box, budget, limit, eye: none, planes })
    == plain.stages(file, box, budget, limit)
}

test "no stage of a camera's query is over budget, has a hole or is coarser than the last" (
  seed: u64,
) {
  var rng = random.new(seed)
  precision = precisions[rng.below(precisions.size)]
  points = scan(edit rng, precision)
  shot = rough_shot(points, edit rng, precision)
  kept = points.filter(point => {
    is_in(point, shot.box) and shot.planes.all(plane => model.keeps(plane, point.position))
  })

  file = octree.encode(points, precision, chunkings[rng.below(chunkings.size)])
  cloud = octree.open(file)
  all = stages(file, shot)
  nowhere = Bounds { low: everywhere.high, high: everywhere.low }
  for index, Stage { cubes, .. } in all {
    expect cubes.size <= shot.budget
    for point in kept { expect cubes.count(cube => holds(cloud, cube, point)) == 1 }
    expect_faithful(cloud, cubes, points, nowhere)
    expect index == 0 or are_within(cubes, all[index - 1].cubes)
  }

  expect all.last()?.cubes == view(octree.encode(points, precision), shot)
}

fn apparent_size(cloud: Cloud, cube: Cube, eye: Position) -> F64 {
  Bounds { low, high } = cloud.bounds_of(cube)
  Position { x, y, z } = position_of(axis => {
    (along(eye, axis).clamp(along(low, axis), along(high, axis)) - along(eye, axis))
  })

  F64(1 << cube.height) / max(x.hypot(y).hypot(z) / cloud.precision(), 1.0)
}

fn parent_of(cube: Cube) -> Cube {
  (corner, above) = (cube.corner, u32.wrap(-(2 << cube.height)))
  Cube {
    ..cube,
    corner: octree.Cell { x: corner.x & above, y: corner.y & above, z: corner.z & above },
    height: cube.height + 1,
  }
}

test "no split cube looks less than half as large as one that's left short of full depth" (
  seed: u64,
) {
  var rng = random.new(seed)
  precision = precisions[rng.below(precisions.size)]
  points = scan(edit rng, precision)
  eye = eye_near(points, edit rng, precision)
  file = octree.encode(points, precision)
  cloud = octree.open(file)
  cubes = view(file, Shot { ..rough_shot(points, edit rng, precision), eye })
  left = cubes.filter(cube => cube.height > 0).map(cube => apparent_size(cloud, cube, eye.position))
  for cube in cubes {
    if cube.height == cloud.depth() { continue }

    // This size is worked out in another way than the package's, so its last digit may differ.
    split = apparent_size(cloud, parent_of(cube), eye.position) * (1.0 + 1e-15)
    expect split > eye.cutoff and left.all(size => split >= size / 2.0)
  }
}

test "a vast scan is seen as the model says, on both sides of each limit on counts" (seed: u64) {
  var rng = random.new(seed)
  (points, shot) = shot_of_a_scan(edit rng)
  copies = (1 << [24, 29, 32, 41][rng.below(4)]) / (1 << rng.below(6)) + rng.between(-1, 1)
  file = plain.encode(points, 1.0, chunkings[rng.below(chunkings.size)], copies)
  expect view(file, shot)
    == model.sighting(points, shot).cubes.map(cube => Cube { ..cube, count: cube.count * copies })
}

test "any floats are either refused or give a view" (eye: Eye?, planes: List<Plane>, seed: u64) {
  var rng = random.new(seed)
  precision = precisions[rng.below(precisions.size)]
  points = scan(edit rng, precision)
  file = octree.encode(points, precision)
  camera = octree.open(file).camera(eye, planes.first_items(2)) catch _ { return }
  cubes = camera.view(file, everywhere, 20)
  expect cubes.size <= 20 and (planes.size > 0 or cubes.sum(cube => cube.count) == points.size)
}

test "an eye that sees the whole scan never looks ahead, on any budget" (seed: u64) {
  var rng = random.new(seed)
  points = grazing(edit rng).0
  file = octree.encode(points, 1.0, Chunking { levels: 1, cubes: 1 })
  eye = Eye { position: near(points, edit rng, 1.0) }
  for budget in 1..points.size {
    shot = Shot { box: everywhere, budget, limit: none, eye, planes: [] }
    expect stages(file, shot) == stages(file, Shot { ..shot, limit: budget })
  }
}
