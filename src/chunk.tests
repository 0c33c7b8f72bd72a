import ./cube { Cube }
import ./fixtures { all_cells, cubes_of, run_of }
import ./geometry { Color }
import ./grid { Cell }

const root = Cube {
  corner: Cell { x: 0, y: 0, z: 0 },
  height: 2,
  color: Color { red: 9, green: 9, blue: 9 },
  count: 3,
}

// Reads a chunk whose one level has three cubes, and whose links have these numbers of subtrees.
fn branches_of(shares: [u32], extra_bytes: Size = 0, box: CellBox = all_cells) -> List<Branch> {
  var bytes: List<u8> = [0b1000_0011, 0]
  for subtrees in shares { Link.to("child", subtrees, 500).write(edit bytes) }
  bytes.grow_by(extra_bytes, 0)
  branch = Branch { link: Link.to(bytes, 1, 0), roots: run_of([root], box) }
  branches_in(first_level(branch, bytes, :v3))
}

test "a chunk is read from its own bytes, and its links share out its lowest cubes" {
  [first, second] = branches_of([2, 1]) else panic("there should be two branches")
  expect cubes_of(first.roots).map(own => own.corner.x) == [0, 2]
  expect cubes_of(second.roots)
    == [Cube { ..root, corner: Cell { x: 2, y: 2, z: 2 }, height: 1, count: 1 }]
}

test "links that don't cover each cube once are refused" {
  expect branches_of([]) fails :malformed
  expect branches_of([2]) fails :malformed
  expect branches_of([2, 2]) fails :malformed
  expect branches_of([3, 0]) fails :malformed
  expect branches_of([3], extra_bytes: 1) fails :malformed
}

test "a child chunk outside the box is left out" {
  corner = CellBox { low: root.corner, high: root.corner }
  expect branches_of([2, 1], box: corner).map(branch => branch.link.subtrees) == [2]
}
