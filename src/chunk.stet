// Reads one chunk, a level at a time. encoder.stet describes its layout.

import ./cube { Cube }
import ./damage { BadFile }
import ./level
import ./link { Link, link_size }

// All that it takes to read a chunk: where it is, and the cubes whose subtrees it has.
pub data Branch { link: Link, roots: List<Cube> }

// A chunk that has been read down to some level. `rest` is the bytes that come after that level.
pub data Chunk { cubes: List<Cube>, rest: [u8] }

pub fn Chunk.open(branch: Branch, bytes: [u8]) -> Chunk fails BadFile {
  branch.link.verify(bytes)
  Chunk { cubes: branch.roots, rest: bytes }
}

// Returns the chunk one level further down.
pub fn Chunk.descended(self) -> Chunk fails BadFile {
  (cubes, size) = level.read_all(@rest, @cubes)
  Chunk { cubes, rest: @rest[size..] }
}

// Returns the child chunks of one that has been read to its lowest level, short of full depth.
pub fn Chunk.branches(self) -> List<Branch> fails BadFile {
  if @rest.size % link_size != 0 { fail :malformed }

  var branches = List<Branch>(), start = 0
  for at in 0..@rest.size by link_size {
    child = Link.parse(@rest[at..at + link_size])
    if child.subtrees == 0 or child.subtrees > @cubes.size - start { fail :malformed }
    branches.push(Branch { link: child, roots: copy @cubes[start..start + child.subtrees] })
    start += child.subtrees
  }

  if start < @cubes.size { fail :malformed }
  branches
}
