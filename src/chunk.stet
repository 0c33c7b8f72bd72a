// Reads one chunk, a level at a time. encoder.stet describes its layout.

import ./cube { Cube }
import ./damage { BadFile }
import ./grid { CellBox }
import ./level
import ./link { Link, link_size }

// All that it takes to read a chunk: where it is, and the cubes whose subtrees it has.
pub data Branch { link: Link, roots: List<Cube> }

// A chunk that has been read down to some level. `rest` is the bytes that come after that level.
pub data Chunk { cubes: List<Cube>, rest: [u8] }

pub fn Chunk.open(branch: Branch, bytes: [u8]) -> Chunk fails BadFile {
  branch.link.verify(bytes)
  Chunk { cubes: branch.roots, rest: bytes }
}

// Returns the chunk one level further down.
pub fn Chunk.descended(self) -> Chunk fails BadFile {
  (cubes, size) = level.read_all(@rest, @cubes)
  Chunk { cubes, rest: @rest[size..] }
}

// Returns the child chunks that reach into a box. This one has to be at its lowest level, and short
// of full depth.
pub fn Chunk.branches_in(self, box: CellBox) -> List<Branch> fails BadFile {
  if @rest.size % link_size != 0 { fail :malformed }

  var branches = List<Branch>(), start = 0
  for at in 0..@rest.size by link_size {
    child = Link.parse(@rest[at..at + link_size])
    if child.subtrees == 0 or child.subtrees > @cubes.size - start { fail :malformed }
    roots = @cubes[start..start + child.subtrees]
    if roots.any(root => root.touches(box)) { branches.push(Branch { link: child, roots }) }
    start += child.subtrees
  }

  if start < @cubes.size { fail :malformed }
  branches
}
