import ../tests/plain
import ./fixtures { cubes_of, run_of }
import ./grid { Cell }

type Corner = u32 where it < 16

test "clipping agrees with the cells of each child" (low: [Corner; 3], high: [Corner; 3]) {
  box = CellBox {
    low: Cell { x: min(low[0], high[0]), y: min(low[1], high[1]), z: min(low[2], high[2]) },
    high: Cell { x: max(low[0], high[0]), y: max(low[1], high[1]), z: max(low[2], high[2]) },
  }

  black = Color { red: 0, green: 0, blue: 0 }
  parent = Cube { corner: Cell { x: 4, y: 8, z: 0 }, height: 2, color: black, count: 1 }
  (wanted, is_inside) = run_of([parent], box).clip([255])
  expect is_inside
    == (box.low.x <= 4
      and box.high.x >= 7
      and box.low.y <= 8
      and box.high.y >= 11
      and box.low.z == 0
      and box.high.z >= 3)

  for octant in 0..8 {
    child = plain.child_of(parent, octant)
    Cell { x, y, z } = child.corner
    is_touching = [x, x + 1].any(cell => box.low.x <= cell <= box.high.x)
      and [y, y + 1].any(cell => box.low.y <= cell <= box.high.y)
      and [z, z + 1].any(cell => box.low.z <= cell <= box.high.z)

    expect cubes_of(run_of([child], box).part(0, 1)) == [child].filter(_ => is_touching)
    expect ((wanted[0] >> octant) & 1 == 1) == is_touching
  }
}
