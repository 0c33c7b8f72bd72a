// Reads one chunk, a level at a time. encoder.stet describes its layout.

import ./damage { BadFile }
import ./grid { CellBox }
import ./layer { Run }
import ./level { Level }
import ./link { Link, link_size }
import ./shape { is_boundless }
import ./version { Version }

// All that it takes to read a chunk: where it is, and the cubes whose subtrees it has.
pub data Branch { link: Link, roots: Run }

// How many of the branches' roots touch the box.
pub spec fn shown_by(branches: [Branch]) -> Int { branches.sum(branch => branch.roots.shown) }

pub spec fn points_under(branches: [Branch]) -> Int {
  branches.sum(branch => branch.roots.points())
}

pub spec fn all_suit(branches: [Branch], box: CellBox) -> Bool {
  every branch in branches { branch.roots.is_even() and branch.roots.box == box }
}

pub fn first_level(branch: Branch, bytes: [u8], version: Version) -> Level fails BadFile {
  proved require branch.roots.is_even()
  claim if succeeds { identical(result.parents, branch.roots) }

  branch.link.verify(bytes, version)
  Level.open(branch.roots, bytes)
}

// Goes on to the next level in place, which frees the level above on the core that read it.
pub fn go_down(edit level: Level) fails BadFile {
  claim if succeeds { level.is_below(old level) }

  (cubes, end) = level.descend()
  level = Level.open(cubes, level.bytes[end..])
}

// Reads a chunk's last level, which has to be short of full depth, and returns the child chunks
// that reach into the box.
pub fn branches_in(last: Level) -> List<Branch> fails BadFile {
  claim if succeeds {
    all_suit(result, last.parents.box) and shown_by(result) == last.cost
  }

  claim if succeeds and is_boundless(last.parents.box) {
    points_under(result) == last.parents.points()
  }

  (cubes, end) = last.descend()
  links = last.bytes[end..]
  if links.size % link_size != 0 { fail :malformed }

  var branches = List<Branch>(), start = 0
  proof layer.shown_at_the_ends(cubes)
  for index in 0..links.size / link_size {
    invariant if cubes.layer.is_inside { points_under(branches) == cubes.counts()[..start].sum() }
    invariant all_suit(branches, cubes.box) and shown_by(branches) == cubes.shown_before(start)

    child = Link.parse(links[index * link_size..][..link_size])
    if child.subtrees == 0 or child.subtrees > cubes.size - start { fail :malformed }
    roots = cubes.part(start, child.subtrees)
    proof if cubes.layer.is_inside { layer.inside_is_all_shown(roots) }
    prove roots.points() == cubes.counts()[start..start + child.subtrees].sum()
    prove cubes.counts()[..start + child.subtrees].sum()
      == cubes.counts()[..start].sum() + roots.points()
    if roots.shown > 0 { branches.push(Branch { link: child, roots }) }
    start += child.subtrees
  }

  if start < cubes.size { fail :malformed }
  branches
}

// Does the same from the level before the last.
pub fn branches_below(above: Level) -> List<Branch> fails BadFile {
  claim if succeeds { all_suit(result, above.parents.box) }
  claim if succeeds and is_boundless(above.parents.box) {
    points_under(result) == above.parents.points()
  }

  (cubes, end) = above.descend()
  branches_in(Level.open(cubes, above.bytes[end..]))
}
