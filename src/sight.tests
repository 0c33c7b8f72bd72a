import random { Rng }
import ../tests/helpers/shorthand { at }
import ../tests/plain
import ./grid { Axis, max_cell }
import ./planes { Plane }

fn grid_of(precision: F64, first: Int = 0) -> Grid {
  axis = Axis { first, span: u32.max_value() }
  Grid { precision, is_centered: false, x: axis, y: axis, z: axis }
}

fn sight_of(cells: Grid, eye: Eye, planes: [Plane]) -> Sight {
  Sight.new(cells, Viewpoint.new(eye, planes, cells.precision))
}

fn cube_at(x: u32, y: u32, z: u32, height: u8) -> Cube {
  Cube { ..cube.blank, corner: Cell { x, y, z }, height }
}

test "a cube's apparent size is its width over its distance, which is at least the precision" {
  unit = each(1.0, 3.0, 5e-324, 1.0.ldexp(-1000), 1.0.ldexp(960))
  sizes = [at(1.0, 4.0, 2.0), at(11.0, 16.0, 4.0), at(3.0, 9.0, 1.0), at(5.0, 9.0, 1.0)].map(
    eye => {
      position = at(eye.x * unit, eye.y * unit, eye.z * unit)
      sight_of(grid_of(unit), Eye { position }, []).apparent_size(cube_at(4, 8, 0, 2))
    }
  )

  expect sizes == [0.8, 0.8, 4.0, 4.0]
}

test "a step splits the cubes that look larger than both its power and the cutoff" {
  // Their apparent sizes are 2, 1, 1/2, 1/3 and 1/4.
  cubes = [u32(0), 2, 4, 6, 8].map(x => cube_at(x, 0, 0, 1))
  eye = Eye { position: at(0.0, 0.0, 0.0) }
  sight = sight_of(grid_of(1.0), eye, [])
  steps = cubes.map(own => sight.step_of(own))
  expect steps.map(step => Int(steps[0] - step)) == [0, 1, 2, 2, 3]
  expect sight.step_of(cube_at(0, 0, 0, 0)) == unsplit

  blurred = sight_of(grid_of(1.0), Eye { ..eye, cutoff: 0.5 }, [])
  expect cubes.map(own => blurred.step_of(own)) == [steps[0], steps[1], unsplit, unsplit, unsplit]
}

// Returns a place that's near the tree's corner, or anywhere that an eye may be.
fn somewhere(edit rng: Rng, cells: Grid) -> Position {
  [x, y, z] = [cells.x.first, cells.y.first, cells.z.first].map(first => {
    away = (2.0 * rng.float() - 1.0).ldexp([3, 3, 20, 33, 51][rng.below(5)])
    (F64(first) + away).clamp(-F64(max_cell), F64(max_cell)) * cells.precision
  }) else panic("there are three axes")

  at(x, y, z)
}

test "on any path down the tree, steps come in order, and shares agree" (seed: u64) {
  var rng = random.new(seed)
  precision = [1.0, 0.1, 5e-324, 1e-310, 1e290][rng.below(5)]
  cells = Grid { ..grid_of(precision, rng.between(-1, 1) * max_cell), is_centered: rng.chance(0.5) }
  direction = at(rng.float() - 0.5, rng.float() - 0.5, 0.1)
  plane = Plane { position: somewhere(edit rng, cells), direction }
  sight = sight_of(cells, Eye { position: somewhere(edit rng, cells) }, [plane])
  box = CellBox {
    low: Cell { x: 1, y: 0, z: 0 },
    high: Cell { x: 1 << 31, y: 1 << 31, z: 1 << 31 },
  }

  var parent = cube_at(0, 0, 0, 32)
  while parent.height > 0 {
    children = List.filled_by(8, octant => plain.child_of(parent, octant))
    share = sight.share_of(parent, box)
    for child in children {
      expect sight.apparent_size(child) <= sight.apparent_size(parent) / 2.0
      expect sight.step_of(child) < sight.step_of(parent)
      expect cells.bounds_from(child.corner, F64(1 << child.height)) == cube.bounds(child, cells)
      expect share is :some_of_it or sight.share_of(child, box) == share
    }

    parent = children[if rng.chance(0.9) { 0 } else { rng.below(8) }]
  }
}
