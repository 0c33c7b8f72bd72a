// Looks for holes in reused pictures where only rounding says what the planes keep.

import octree { Plane, Point, Position, everywhere }
import random { Rng }
import ./helpers/checks { holds, is_in, refine_some }
import ./helpers/loading { after, alone, done, shown }
import ./helpers/shorthand { at, point }
import ./model { Shot, along }

// The points of a block of 6 by 6 by 2, which are all at their cells' centers or all at corners.
data Lattice { precision: F64, first: F64, pitch: F64 }

fn lattice(edit rng: Rng) -> Lattice {
  Lattice {
    precision: [0.001, 0.1, 0.3, 1.0, 1e-300, 1e290][rng.below(6)],
    first: [0.0, -3.0, 5_412_345_678.0][rng.below(3)] + [0.0, 0.5][rng.below(2)],
    pitch: [1.0, 3.0, 100.0][rng.below(3)],
  }
}

fn Lattice.place(self, steps: [Int]) -> Position {
  own = steps.map(count => (@first + @pitch * F64(count)) * @precision)
  at(own[0], own[1], own[2])
}

// A plane that would go through some of the lattice's points, if nothing were rounded.
data Cut { through: List<Int>, normal: List<Int> }

fn cut(edit rng: Rng) -> Cut {
  var normal = List.filled_by(3, _ => rng.between(-2, 2) * rng.below(2))
  normal[rng.below(2)] = [-1, 1, 3][rng.below(3)]
  Cut { through: [rng.below(6), rng.below(6), rng.below(2)], normal }
}

// Returns the same cut, given by another of its points.
fn Cut.slid(self, edit rng: Rng) -> Cut {
  (own, far) = (@through, [0, 1, -1, 2, 1000][rng.below(5)])
  Cut { ..self, through: [own[0] + far * @normal[1], own[1] - far * @normal[0], own[2]] }
}

fn Cut.facing(self) -> Cut { Cut { ..self, normal: @normal.map(own => -own) } }

fn Lattice.plane(self, of: Cut, edit rng: Rng) -> Plane {
  length = [1.0, 1.0, 0.1][rng.below(3)]
  normal = of.normal.map(own => F64(own) * length)
  var plane = Plane { position: @place(of.through), direction: at(normal[0], normal[1], normal[2]) }
  toward = [-1.0, 1.0][rng.below(2)]
  match rng.below(6) {
    0 => plane.position.x = plane.position.x.nextafter(toward * F64.infinity())
    1 => plane.direction.x += toward * [2e-16, 2e-15, 1e-13][rng.below(3)]
    else => {}
  }

  plane
}

// Returns a half, a section or a wedge, most of whose planes are versions of one cut.
fn Lattice.shot(self, main: Cut, edit rng: Rng) -> Shot {
  var cuts = List<Cut>(), box = everywhere
  if rng.chance(0.8) { cuts.push(main.slid(edit rng)) }
  if rng.chance(0.5) { cuts.push(main.slid(edit rng).facing()) }
  if rng.chance(0.3) { cuts.push(Cut { ..cut(edit rng), through: main.through }) }
  if rng.chance(0.3) { box.high.x = @place(cut(edit rng).through).x }
  if rng.chance(0.3) { box.low.y = @place(main.through).y }
  planes = cuts.map(own => @plane(own, edit rng))
  Shot { box, budget: 99, limit: none, eye: none, planes }
}

// Whether a plane would keep a position if each of their coordinates were rounded the other way.
fn nearly_keeps(plane: Plane, position: Position, precision: F64) -> Bool {
  [0, 1, 2].sum(axis => {
    (own, on) = (along(position, axis), along(plane.position, axis))
    direction = along(plane.direction, axis)
    (own - on) / precision * direction
      + F64.epsilon() * ((own.abs() + on.abs()) / precision) * direction.abs()
  }) >= 0.0
}

// Returns how many queries of a chain showed an earlier one's cubes.
fn follow_grazing_shots(edit rng: Rng) -> Int {
  (block, main) = (lattice(edit rng), cut(edit rng))
  points = List.filled_by(72, n => Point {
    ..point(0.0),
    position: block.place([n % 6, n / 6 % 6, n / 36]),
  })

  file = octree.encode(points, block.precision)
  cloud = octree.open(file)
  var query = alone(file, block.shot(main, edit rng)), changed = 0
  for _ in 0..12 {
    refine_some(file, edit query, edit rng)
    shot = block.shot(main, edit rng)
    query = after(query, file, shot)
    changed += Int(query.cubes.size > 1)

    (last, stages) = (done(file, alone(file, shot)).cubes, shown(file, query))
    for held in points {
      is_kept = is_in(held, shot.box)
        and shot.planes.all(plane => nearly_keeps(plane, held.position, block.precision))
      if is_kept and last.any(cube => holds(cloud, cube, held)) {
        for cubes in stages { expect cubes.count(cube => holds(cloud, cube, held)) == 1 }
      }
    }
  }

  changed
}

test "each stage has each point of the last that the planes miss by no more than rounding" (
  seed: u64,
) {
  var rng = random.new(seed)
  _ = follow_grazing_shots(edit rng)
}

test "many of those queries show an earlier one's cubes, and many don't" {
  var rng = random.new(1), changed = 0
  for _ in 0..100 { changed += follow_grazing_shots(edit rng) }
  expect 200 < changed < 1000
}
