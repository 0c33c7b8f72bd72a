// Tries the rules for starting from an earlier query, on generated scans.

import octree { Chunking, Point }
import random { Rng }
import ./helpers/checks { holds, is_in, refine_some }
import ./helpers/drawn {
  box_near, chunkings, eye_near, planes_near, precisions, rough_shot, scan, shot_of_a_scan,
}
import ./helpers/loading { after, alone, done, fetch, shown, stages_in, watch }
import ./helpers/shorthand { cell_point }
import ./model { Shot }

// Returns a shot that keeps no place that another doesn't.
fn narrowed(shot: Shot, points: [Point], edit rng: Rng) -> Shot {
  var next = copy shot
  next.eye = if rng.chance(0.5) { eye_near(points, edit rng, 1.0) } else { none }
  next.budget = if rng.chance(0.5) { shot.budget } else { rng.below(2 * shot.budget + 2) }
  next.limit = if rng.chance(0.7) { none } else { rng.below(points.size + 1) }
  if rng.chance(0.3) {
    x = rng.choice(points)?.position.x else 0.0
    next.box.high.x = x.clamp(shot.box.low.x, shot.box.high.x)
  }

  for edit plane in next.planes {
    plane.position.y += plane.direction.y * F64(rng.below(2)) / 4.0
  }

  if rng.chance(0.3) {
    next.planes.extend(planes_near(points, edit rng, 1.0).first_items(2))
  }

  next.planes.truncate(16)
  rng.shuffle(edit next.planes)
  next
}

// Compares a chain of queries with the model. Returns how many of them showed an earlier one's
// cubes.
fn follow_narrower_shots(edit rng: Rng) -> Int {
  var (points, shot) = shot_of_a_scan(edit rng)
  file = octree.encode(points, 1.0, chunkings[rng.below(chunkings.size)])
  var query = alone(file, shot), changed = 0
  for _ in 0..4 {
    refine_some(file, edit query, edit rng)
    shot = narrowed(shot, points, edit rng)
    (reused, own) = (model.still_in_view(points, query.cubes, shot), shown(file, alone(file, shot)))
    query = after(query, file, shot)
    expect shown(file, query)
      == if reused.size <= shot.budget { model.stages_after(reused, own) } else { own }
    changed += Int(query.cubes != own[0])
  }

  changed
}

test "a query that brings no new place into view has the model's stages" (seed: u64) {
  var rng = random.new(seed)
  _ = follow_narrower_shots(edit rng)
}

test "many of those show an earlier query's cubes, and many don't" {
  var rng = random.new(1), changed = 0
  for _ in 0..100 { changed += follow_narrower_shots(edit rng) }
  expect 80 < changed < 320
}

// Returns a shot that's a little to one side of another, or turned a little.
fn nudged(shot: Shot, edit rng: Rng, step: F64) -> Shot {
  var next = copy shot
  distance = step * [1e-15, 0.25, 1.0, 3.0][rng.below(4)]
  (next.box.low.x, next.box.high.y) = (shot.box.low.x - distance, shot.box.high.y + distance)
  for edit plane in next.planes {
    if rng.chance(0.5) { plane.position.z += distance * F64(rng.between(-1, 1)) }
    if rng.chance(0.3) { plane.direction.x += [1e-16, 0.01][rng.below(2)] }
  }

  next
}

test "whatever a query starts from, it keeps to its budget, has no holes and ends as it would alone" (
  seed: u64,
) {
  var rng = random.new(seed)
  precision = precisions[rng.below(precisions.size)]
  points = scan(edit rng, precision)
  file = octree.encode(points, precision, chunkings[rng.below(chunkings.size)])
  cloud = octree.open(file)
  var shot = rough_shot(points, edit rng, precision), earlier = alone(file, shot)
  for _ in 0..4 {
    refine_some(file, edit earlier, edit rng)
    shot = if rng.chance(0.5) {
      nudged(shot, edit rng, precision)
    } else {
      rough_shot(points, edit rng, precision)
    }

    before = stages_in(file, earlier)
    query = after(earlier, file, shot)
    (all, own) = (stages_in(file, query), stages_in(file, alone(file, shot)))
    expect all.map(stage => stage.wanted) == own.map(stage => stage.wanted)
      and all.last() == own.last()
    expect query.finish(range => fetch(file, range)) == own.last()?.cubes
    expect stages_in(file, earlier) == before

    wanted = points.filter(held => {
      is_in(held, shot.box) and shot.planes.all(plane => model.keeps(plane, held.position))
    })

    for stage in all {
      expect stage.cubes.size <= shot.budget
      for held in wanted {
        expect stage.cubes.count(cube => holds(cloud, cube, held)) == 1
      }
    }

    earlier = query
  }
}

// Few queries find nothing by looking ahead and still have fewer cubes than the earlier one, so
// this tries every budget.
test "a query that looks ahead behind earlier cubes can be finished from any stage" (seed: u64) {
  var rng = random.new(seed)
  (points, first) = shot_of_a_scan(edit rng)
  file = octree.encode(points, 1.0, Chunking { levels: 1 })
  eye = eye_near(points, edit rng, 1.0)
  for budget in 2..=min(first.budget, 12) {
    shot = Shot { ..first, budget }
    earlier = done(file, alone(file, Shot { ..shot, eye, limit: 0 }))
    expected = done(file, alone(file, shot)).cubes
    _ = watch(file, after(earlier, file, shot), query => {
      expect query.finish(range => fetch(file, range)) == expected
    })
  }
}

test "a box reuses the earlier cubes unless it has a new cell that's in none of them" (seed: u64) {
  var rng = random.new(seed)
  (depth, share) = (rng.between(1, 4), [0.2, 0.6, 0.95][rng.below(3)])
  cells = List.filled_by(7 * 6 * depth, n => cell_point(n % 7, n / 7 % 6, n / 42))
  var points: List<Point> = [cells[0], cells[cells.size - 1]]
  for cell in cells {
    if rng.chance(share) { points.push(cell) }
  }

  file = octree.encode(points, 1.0, chunkings[rng.below(chunkings.size)])
  cloud = octree.open(file)
  first = Shot {
    box: box_near(points, edit rng, 1.0),
    budget: rng.below(40),
    limit: none,
    eye: none,
    planes: [],
  }

  var earlier = alone(file, first)
  refine_some(file, edit earlier, edit rng)

  shot = Shot { ..nudged(first, edit rng, 1.0), budget: 40 }
  has_gap = cells.any(cell => {
    is_in(cell, shot.box)
      and not is_in(cell, first.box)
      and not earlier.cubes.any(cube => holds(cloud, cube, cell))
  })

  has_every_point = earlier.cubes.sum(cube => cube.count) == points.size
  (reused, own) = (model.still_in_view(points, earlier.cubes, shot), shown(file, alone(file, shot)))
  expect shown(file, after(earlier, file, shot))
    == if has_every_point or not has_gap { model.stages_after(reused, own) } else { own }
}
