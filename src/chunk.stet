// Reads one chunk, a level at a time. encoder.stet describes its layout.

import ./damage { BadFile }
import ./grid { CellBox }
import ./layer { Run }
import ./level { Level }
import ./link { Link, link_size }

// All that it takes to read a chunk: where it is, and the cubes whose subtrees it has.
pub data Branch { link: Link, roots: Run }

pub fn first_level(branch: Branch, bytes: [u8], box: CellBox) -> Level fails BadFile {
  branch.link.verify(bytes)
  Level.open(branch.roots, bytes, box)
}

pub fn next_level(above: Level, box: CellBox) -> Level fails BadFile {
  (cubes, end) = above.descend()
  Level.open(cubes, above.bytes[end..], box)
}

// Does the same in place, which frees the level above on the core that read it.
pub fn step_down(edit level: Level, box: CellBox) fails BadFile {
  (cubes, end) = level.descend()
  level = Level.open(cubes, level.bytes[end..], box)
}

// Reads a chunk's last level, which has to be short of full depth, and returns the child chunks
// that reach into the box.
pub fn branches_in(last: Level, box: CellBox) -> List<Branch> fails BadFile {
  (cubes, end) = last.descend()
  links = last.bytes[end..]
  if links.size % link_size != 0 { fail :malformed }

  var branches = List<Branch>(), start = 0
  for at in 0..links.size by link_size {
    child = Link.parse(links[at..at + link_size])
    if child.subtrees == 0 or child.subtrees > cubes.size - start { fail :malformed }
    roots = cubes.part(start, child.subtrees, box)
    if roots.shown > 0 { branches.push(Branch { link: child, roots }) }
    start += child.subtrees
  }

  if start < cubes.size { fail :malformed }
  branches
}
