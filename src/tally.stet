// Adds up points into cubes, and cubes into their parents.

import ./cube { Cube }
import ./geometry { Color }
import ./grid { Cell, Height }
import ./tree_order { Sample, joining_height }

// The sums of some points' colors. Averages come from these and not from the children's averages,
// so rounding errors don't pile up.
data Sums { red: Int = 0, green: Int = 0, blue: Int = 0 }

// Cubes of one height, in tree order, and the sums for each.
pub type Tally { pub readonly cubes: List<Cube> = [], sums: List<Sums> = [] }

// Returns a cube for each cell that the sorted samples are in.
pub fn Tally.of_cells(samples: [Sample]) -> Tally {
  var tally = Tally.with_room(samples.size), next = 0
  while next < samples.size {
    first = next
    cell = samples[first].cell
    var sums = Sums {}
    while next < samples.size and samples[next].cell == cell {
      Color { red, green, blue } = samples[next].color
      sums = sums.plus(Sums { red, green, blue })
      next += 1
    }

    color = if next - first == 1 { samples[first].color } else { sums.average(next - first) }
    tally.cubes.push(Cube { corner: cell, height: 0, color, count: next - first })
    tally.sums.push(sums)
  }

  tally
}

// Returns the cubes one level up, which have the given height.
pub fn Tally.parents(self, height: Height) -> Tally {
  inside = u32((1 << height) - 1)
  var tally = Tally.with_room(@cubes.size), next = 0
  while next < @cubes.size {
    first = @cubes[next]
    var sums = @sums[next], count = Int(first.count)
    next += 1
    while next < @cubes.size and joining_height(@cubes[next].corner, first.corner) <= height {
      sums = sums.plus(@sums[next])
      count += @cubes[next].count
      next += 1
    }

    Cell { x, y, z } = first.corner
    corner = Cell { x: x & ~inside, y: y & ~inside, z: z & ~inside }
    color = if count == first.count { first.color } else { sums.average(count) }
    tally.cubes.push(Cube { corner, height, color, count })
    tally.sums.push(sums)
  }

  tally
}

pub fn Tally.extend(edit self, later: Tally) {
  @cubes.extend(later.cubes)
  @sums.extend(later.sums)
}

pub fn Tally.with_room(size: Size) -> Tally {
  var tally = Tally {}
  tally.cubes.reserve_exact(size)
  tally.sums.reserve_exact(size)
  tally
}

fn Sums.plus(self, other: Sums) -> Sums {
  Sums { red: @red + other.red, green: @green + other.green, blue: @blue + other.blue }
}

inline fn Sums.average(self, count: Int) -> Color {
  Color { red: mean(@red, count), green: mean(@green, count), blue: mean(@blue, count) }
}

// Halves round up.
inline fn mean(sum: Int, count: Int) -> u8 { u8((sum + count / 2) / count) }
