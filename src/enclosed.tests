import random
import ../tests/plain
import ./cube { Cube }
import ./fixtures { run_of }
import ./grid { Cell }

// Whether the box has both of a cube's far corners.
fn is_enclosed(own: Cube, box: CellBox) -> Bool {
  (Cell { x, y, z }, last) = (own.corner, u32((1 << own.height) - 1))
  [own.corner, Cell { x: x + last, y: y + last, z: z + last }].all(
    corner => plain.touches(Cube { ..own, corner, height: 0 }, box)
  )
}

test "the count is of the occupied children that have all of their cells in the box" (seed: u64) {
  var rng = random.new(seed)
  height = [1, 2, 3, 30, 32][rng.below(5)]
  across = min(4, 1 << (32 - height))
  parents = List.filled_by(rng.between(1, 80), _ => {
    corner = List.filled_by(3, _ => u32(rng.below(across) << height))
    Cube {
      ..cube.blank,
      corner: Cell { x: corner[0], y: corner[1], z: corner[2] },
      height: u8(height),
    }
  })

  // Each side of the box is on a side of some child, or one cell from it.
  sides = List.filled_by(3, _ => {
    List
      .filled_by(2, _ => {
        side = (rng.between(0, 2 * across) << (height - 1)) + rng.between(-2, 1)
        u32(side.clamp(0, u32.max_value()))
      })
      .sorted()
  })

  box = CellBox {
    low: Cell { x: sides[0][0], y: sides[1][0], z: sides[2][0] },
    high: Cell { x: sides[0][1], y: sides[1][1], z: sides[2][1] },
  }

  sets = rng.bytes(parents.size)
  first = rng.below(parents.size)
  var expected = 0
  for index in first..parents.size {
    for octant in 0..8 {
      is_occupied = (sets[index] >> octant) % 2 == 1
      expected += Int(is_occupied and is_enclosed(plain.child_of(parents[index], octant), box))
    }
  }

  expect count(run_of(parents, box).part(first, parents.size - first), sets[first..]) == expected
}
