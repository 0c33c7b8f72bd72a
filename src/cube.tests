type Corner = u32 where it < 16

test "children_in agrees with the cells of each child" (low: [Corner; 3], high: [Corner; 3]) {
  box = CellBox {
    low: Cell { x: min(low[0], high[0]), y: min(low[1], high[1]), z: min(low[2], high[2]) },
    high: Cell { x: max(low[0], high[0]), y: max(low[1], high[1]), z: max(low[2], high[2]) },
  }

  black = Color { red: 0, green: 0, blue: 0 }
  parent = Cube { corner: Cell { x: 4, y: 8, z: 0 }, height: 2, color: black, count: 1 }
  for octant in 0..8 {
    child = Cube { ..parent, corner: parent.child_corner(octant), height: 1 }
    Cell { x, y, z } = child.corner
    is_touching = [x, x + 1].any(cell => box.low.x <= cell <= box.high.x)
      and [y, y + 1].any(cell => box.low.y <= cell <= box.high.y)
      and [z, z + 1].any(cell => box.low.z <= cell <= box.high.z)

    expect child.octant() == octant
    expect child.touches(box) == is_touching
    expect ((parent.children_in(box) >> octant) & 1 == 1) == is_touching
  }
}
