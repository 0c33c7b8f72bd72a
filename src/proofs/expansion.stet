// Why each lane gets its own child's parent and octant.

part of expansion

proof fn child_is_moved(parent: Shape, octant: Int, child: Shape) {
  require 1 <= parent.height <= 32, 0 <= octant <= whole

  spec half = u32(1) << (parent.height - 1)

  require child.x == moved(parent.x, u32.wrap(octant), 1, half)
  require child.y == moved(parent.y, u32.wrap(octant), 2, half)
  require child.z == moved(parent.z, u32.wrap(octant), 4, half)
  require child.height == parent.height - Int(octant != whole)

  claim child == parent.child(octant) by { cases octant }
}

proof fn lane_finds_parent(note: u16, child: Child, first: Int, number: u8) {
  require describes(note, child), 0 <= first <= child.parent < first + 16, number == first % 256
  claim first + (((u32(note) >> note_parent_shift) -% u32(number)) & 15) == child.parent
  claim u32(note) & 15 == child.octant
}

proof fn move_row(
  start: [u32],
  before: [u32],
  after: [u32],
  parents: [u32],
  children: [Child],
  at: Int,
  own: [u32; 16],
  lanes: [u32; 16],
  bit: u32,
  half: u32,
) {
  require is_row(children, at, own, lanes), 0 <= children[at].parent <= parents.size - 16, bit < 8
  require are_moved(start, before, parents, children, at, bit, half)
  require before.size == start.size + at, has_grown(before, after, 16)
  require every k in 0..16 {
    after[before.size + k]
      == moved(parents[children[at].parent + (lanes[k] & 15)], own[k], bit, half)
  }

  claim are_moved(start, after, parents, children, min(at + 16, children.size), bit, half)

  prove every i in at..min(at + 16, children.size) {
    0 <= children[i].parent < parents.size
      and after[start.size + i]
        == moved(parents[children[i].parent], u32.wrap(children[i].octant), bit, half)
  } by {
    note = own[i - at]
    prove note & 15 == children[i].octant
      and children[at].parent + (lanes[i - at] & 15) == children[i].parent
    prove (note & 15) & bit == note & bit by bits
  }
}

proof fn lower_row(
  start: [u32],
  before: [u32],
  after: [u32],
  parents: [u32],
  children: [Child],
  at: Int,
  own: [u32; 16],
  lanes: [u32; 16],
) {
  require is_row(children, at, own, lanes), 0 <= children[at].parent <= parents.size - 16
  require every child in children { child.octant <= whole }
  require are_lowered(start, before, parents, children, at)
  require before.size == start.size + at, has_grown(before, after, 16)
  require every k in 0..16 {
    is_lowered(
      parents[children[at].parent + (lanes[k] & 15)],
      after[before.size + k],
      own[k] & note_unsplit != 0,
    )
  }

  claim are_lowered(start, after, parents, children, min(at + 16, children.size))

  prove every i in at..min(at + 16, children.size) {
    0 <= children[i].parent < parents.size
      and is_lowered(
        parents[children[i].parent],
        after[start.size + i],
        children[i].octant == whole,
      )
  } by {
    note = own[i - at]
    prove note & 15 == children[i].octant
      and children[at].parent + (lanes[i - at] & 15) == children[i].parent
    prove (note & note_unsplit != 0) == (note & 15 >= 8) by bits
  }
}
