import ../tests/plain
import ./cube { max_count }
import ./grid { Cell }

const gray = Color { red: 100, green: 100, blue: 100 }

fn cube_at(x: u32, y: u32, z: u32, height: u8, count: Int, color: Color = gray) -> Cube {
  Cube { corner: Cell { x, y, z }, height, color, count }
}

fn written(parents: [Cube], children: [Cube]) -> List<u8> {
  plain.write_level(parents.map(parent => plain.Family {
    parent,
    children: children.filter(child => child.touches(parent.cells())),
  }))
}

test "a level, worked by hand" {
  parents = [cube_at(0, 0, 0, 1, 5), cube_at(2, 0, 0, 1, 9)]
  children = [
    cube_at(1, 0, 0, 0, 3, Color { red: 101, green: 100, blue: 99 }),
    cube_at(0, 1, 1, 0, 2, Color { red: 98, green: 100, blue: 101 }),
    cube_at(3, 1, 1, 0, 9),
  ]

  // The width is 2. The color codes are 2, 0, 1 and 3, 0, 2. The first count is 3 - 1, in two bits.
  bytes: List<u8> = [0b0100_0010, 0b1000_0000, 0b00_10_0010, 0b10_00_11_01, 0b10]
  expect written(parents, children) == bytes
  expect read_all(bytes, parents) == (copy children[..], 5)
}

data Child { color: Color, count: u32 }

test "any family reads back as it was written" (color: Color, slots: [Child?; 8], scale: u8) {
  var children = List<Cube>()
  for octant, slot in slots {
    child = slot else continue
    (x, y, z) = (u32(octant % 2), u32(octant / 2 % 2), u32(octant / 4))
    count = Int(child.count) * (Int(scale) + 1) + 1
    children.push(cube_at(x << 31, y << 31, z << 31, 31, count, child.color))
  }

  if children.size < 2 { return }
  parents = [cube_at(0, 0, 0, 32, children.sum(child => child.count), color)]
  bytes = written(parents, children)
  expect read_all(bytes, parents) == (children, bytes.size)
}

test "the largest count reads back" {
  parents = [cube_at(0, 0, 0, 1, max_count)]
  children: List<Cube> = [cube_at(0, 0, 0, 0, max_count - 1), cube_at(1, 1, 1, 0, 1)]
  expect read_all(written(parents, children), parents).0 == children
}

test "an impossible level is refused" {
  parents = [cube_at(0, 0, 0, 1, 4)]
  expect read_all([0b11, 0b10_0000], parents).0.map(child => child.count) == [3, 1]
  expect read_all([0b11, 0b11_0000], parents) fails :malformed  // The last child has no point.
  expect read_all([0b1_1111, 0], parents) fails :malformed  // There are more children than points.
  expect read_all([0, 0], parents) fails :malformed  // There are no children.
  expect read_all([0b11, 9, 0, 0, 0, 0, 0, 0, 0], parents) fails :malformed  // It's too wide.
  expect read_all([0b11, 8, 0], parents) fails :malformed  // The colors are cut short.
  expect read_all([], parents) fails :malformed
}

test "a parent that's kept or out of sight doesn't disturb the ones after it" {
  parents = [cube_at(0, 0, 0, 1, 9), cube_at(2, 0, 0, 1, 9), cube_at(0, 2, 0, 1, 9)]
  children = parents.flat_map(parent => List.filled_by(3, octant => Cube {
    corner: parent.child_corner(octant),
    height: 0,
    color: Color { ..gray, red: u8(parent.corner.y * 50 + u32(octant)) },
    count: octant + 2,
  }))

  choices = [
    Choice { children: 0b111, is_split: false },
    Choice { children: 0, is_split: true },
    Choice { children: 0b101, is_split: true },
  ]

  shown = read_chosen(written(parents, children), parents, choices)
  expect shown == [parents[0], children[6], children[8]]
}
