import random
import ../tests/plain
import ./cube { Cube, max_count }
import ./fixtures { all_cells, cubes_of, run_of }
import ./geometry { Color }
import ./grid { Cell }

const gray = Color { red: 100, green: 100, blue: 100 }

fn cube_at(x: u32, y: u32, z: u32, height: u8, count: Int, color: Color = gray) -> Cube {
  Cube { corner: Cell { x, y, z }, height, color, count }
}

fn written(parents: [Cube], children: [Cube]) -> List<u8> {
  plain.write_level(parents.map(parent => plain.Family {
    parent,
    children: children.filter(child => plain.touches(parent, CellBox {
      low: child.corner,
      high: child.corner,
    })),
  }))
}

// Returns the children in a box, and the level's size.
fn read_all(bytes: [u8], parents: [Cube], box: CellBox = all_cells) -> (List<Cube>, Size) {
  (children, end) = Level.open(run_of(parents, box), bytes).descend()
  (cubes_of(children), end)
}

test "a level, worked by hand" {
  parents = [cube_at(0, 0, 0, 1, 5), cube_at(2, 0, 0, 1, 9)]
  children = [
    cube_at(1, 0, 0, 0, 3, Color { red: 101, green: 100, blue: 99 }),
    cube_at(0, 1, 1, 0, 2, Color { red: 98, green: 100, blue: 101 }),
    cube_at(3, 1, 1, 0, 9),
  ]

  // The width is 2. The color codes are 2, 0, 1 and 3, 0, 2. The first count is 3 - 1, in two bits.
  bytes: List<u8> = [0b0100_0010, 0b1000_0000, 0b00_10_0010, 0b10_00_11_01, 0b10]
  expect written(parents, children) == bytes
  expect read_all(bytes, parents) == (copy children[..], 5)
}

data Child { color: Color, count: u32 }

test "any family reads back as it was written" (color: Color, slots: [Child?; 8], scale: u8) {
  var children = List<Cube>()
  for octant, slot in slots {
    child = slot else continue
    (x, y, z) = (u32(octant % 2), u32(octant / 2 % 2), u32(octant / 4))
    count = Int(child.count) * (Int(scale) + 1) + 1
    children.push(cube_at(x << 31, y << 31, z << 31, 31, count, child.color))
  }

  if children.size < 2 { return }
  parents = [cube_at(0, 0, 0, 32, children.sum(child => child.count), color)]
  bytes = written(parents, children)
  expect read_all(bytes, parents) == (children, bytes.size)
}

test "the largest count reads back" {
  parents = [cube_at(0, 0, 0, 1, max_count)]
  children: List<Cube> = [cube_at(0, 0, 0, 0, max_count - 1), cube_at(1, 1, 1, 0, 1)]
  expect read_all(written(parents, children), parents).0 == children
}

test "an impossible level is refused" {
  parents = [cube_at(0, 0, 0, 1, 4)]
  expect read_all([0b11, 0b10_0000], parents).0.map(child => child.count) == [3, 1]
  expect read_all([0b11, 0b11_0000], parents) fails :malformed  // The last child has no point.
  expect read_all([0b1_1111, 0], parents) fails :malformed  // There are more children than points.
  expect read_all([0, 0], parents) fails :malformed  // There are no children.
  expect read_all([0b11, 9, 0, 0, 0, 0, 0, 0, 0], parents) fails :malformed  // It's too wide.
  expect read_all([0b11, 8, 0], parents) fails :malformed  // The colors are cut short.
  expect read_all([], parents) fails :malformed
}

test "a parent that's unsplit or out of sight doesn't disturb the ones after it" {
  parents = [cube_at(0, 0, 0, 1, 9), cube_at(2, 0, 0, 1, 9), cube_at(0, 2, 0, 1, 9)]
  children = parents.flat_map(parent => List.filled_by(3, octant => Cube {
    corner: plain.child_of(parent, octant).corner,
    height: 0,
    color: Color { ..gray, red: u8(parent.corner.y * 50 + u32(octant)) },
    count: octant + 2,
  }))

  // The box leaves out the second parent, and one child of each of the others.
  box = CellBox { ..all_cells, high: Cell { x: 0, y: 3, z: 0 } }
  bytes = written(parents, children)
  shown = cubes_of(Level.open(run_of(parents, box), bytes).show([1, 0, 0], 3))
  expect shown == [parents[0], children[6], children[8]]
}

// Returns a row of parents along x, with long runs of only children and counts of every width.
fn any_level(edit rng: random.Rng) -> List<plain.Family> {
  (chance, widest) = (rng.float().powi(2), [0, 3, 25, 26, 29, 45][rng.below(6)])
  List.filled_by(rng.between(1, 300), index => {
    var parent = cube_at(u32(2 * index), 0, 0, 1, 1, any_color(edit rng, 256))
    set = if rng.chance(chance) { rng.between(1, 255) } else { 1 << rng.below(8) }
    var children = List<Cube>(), reach = 1 << rng.below(9)
    for octant in 0..8 {
      if (set >> octant) % 2 == 0 { continue }
      color = if set.count_ones() == 1 {
        parent.color
      } else {
        any_color(edit rng, reach, parent.color)
      }

      children.push(Cube {
        ..plain.child_of(parent, octant),
        color,
        count: rng.between(1, 1 << widest),
      })
    }

    parent.count = children.sum(child => child.count)
    plain.Family { parent, children }
  })
}

fn any_color(edit rng: random.Rng, reach: Int, near: Color = gray) -> Color {
  [red, green, blue] = [near.red, near.green, near.blue].map(
    from => u8.wrap(from + rng.below(reach) - reach / 2)
  )[..] else panic("there are three channels")
  Color { red, green, blue }
}

test "any level reads back in any box, and a changed one is read as the plain version does" (
  seed: u64,
) {
  var rng = random.new(seed)
  families = any_level(edit rng)
  parents = families.map(family => family.parent)
  var bytes = plain.write_level(families)
  low = Cell { x: u32(rng.below(parents.size)), y: u32(rng.below(2)), z: 0 }
  box = CellBox { low, high: Cell { x: low.x + u32(rng.below(600)), y: 1, z: u32(rng.below(2)) } }
  children = families.flat_map(family => family.children)
  expect read_all(bytes, parents) == (children, bytes.size)
  expect read_all(bytes, parents, box).0 == children.filter(child => plain.touches(child, box))

  bytes[rng.below(bytes.size)] ^= u8(1 << rng.below(8))
  (changed, size) = plain.read_level(bytes, parents, List.filled(parents.size, true)) catch _ {
    expect read_all(bytes, parents) fails :malformed
    return
  }

  expect read_all(bytes, parents) == (changed.flat_map(family => family.children), size)
}

test "any choice of parents to leave unsplit is shown, in any box" (seed: u64) {
  var rng = random.new(seed)
  families = any_level(edit rng)
  low = Cell { x: u32(rng.below(families.size)), y: u32(rng.below(2)), z: 0 }
  box = CellBox { low, high: Cell { x: low.x + u32(rng.below(600)), y: 1, z: u32(rng.below(2)) } }
  var unsplit = List<u8>(), expected = List<Cube>()
  for family in families {
    children = family.children.filter(child => plain.touches(child, box))
    is_left = children.size > 1 and rng.chance(0.5)
    unsplit.push(u8(is_left))
    if is_left { expected.push(family.parent) } else { expected.extend(children) }
  }

  bytes = plain.write_level(families)
  parents = run_of(families.map(family => family.parent), box)
  expect cubes_of(Level.open(parents, bytes).show(unsplit, expected.size)) == expected
}
