// Reads one chunk, a level at a time. encoder.stet describes its layout.

import ./damage { BadFile }
import ./grid { CellBox }
import ./layer { Run }
import ./level { Level }
import ./link { Link, link_size }

// All that it takes to read a chunk: where it is, and the cubes whose subtrees it has.
pub data Branch { link: Link, roots: Run }

pub fn first_level(branch: Branch, bytes: [u8], box: CellBox) -> Level fails BadFile {
  branch.link.verify(bytes)
  Level.open(branch.roots, bytes, 0, box)
}

pub fn next_level(above: Level, bytes: [u8], box: CellBox) -> Level fails BadFile {
  (cubes, end) = above.descend(bytes)
  Level.open(cubes, bytes, end, box)
}

// Reads a chunk's last level, which has to be short of full depth, and returns the child chunks
// that reach into the box.
pub fn branches_in(last: Level, bytes: [u8], box: CellBox) -> List<Branch> fails BadFile {
  (cubes, end) = last.descend(bytes)
  links = bytes[end..]
  if links.size % link_size != 0 { fail :malformed }

  var branches = List<Branch>(), start = 0
  for at in 0..links.size by link_size {
    child = Link.parse(links[at..at + link_size])
    if child.subtrees == 0 or child.subtrees > cubes.size - start { fail :malformed }
    roots = cubes.part(start, child.subtrees, box)
    if roots.shown > 0 { branches.push(Branch { link: child, roots }) }
    start += child.subtrees
  }

  if start < cubes.size { fail :malformed }
  branches
}
