// Decides which cubes a camera's view splits, when there isn't room for a whole step.
//
// The rule is plan.stet's, but the largest-looking cubes go first. Ties go to the fullest, and then
// by tree order.

import parallel
import ./plan { rank_of }

// What becomes of one cube in a step.
pub data Fate {
  is_split: Bool = false,
  seen: u8 = 0,   // If the step would split it, the set of its children that are in view.
  whole: u8 = 0,  // Those of them that the box and the planes keep all of.
}

// Returns how many cubes take its place.
pub inline fn Fate.size(self) -> Size {
  if @is_split { @seen.count_ones() } else { 1 }
}

// A split that leaves one cube or none is free.
pub inline fn Fate.takes_room(self) -> Bool { @size() > 1 }

pub fn size_after(fates: [Fate]) -> Size { fates.sum(fate => fate.size()) }

// A cube whose split takes room, and where its fate is.
pub type Candidate { apparent_size: F64, rank: u32, part: u32, index: u32 }

pub inline fn Candidate.new(apparent_size: F64, count: Int, part: Size, index: Size) -> Candidate {
  Candidate { apparent_size, rank: rank_of(count), part: u32(part), index: u32(index) }
}

inline fn Candidate.goes_before(self, other: Candidate) -> Bool {
  if @apparent_size != other.apparent_size { return @apparent_size > other.apparent_size }
  if @rank != other.rank { return @rank > other.rank }
  (@part, @index) < (other.part, other.index)
}

// Takes the fates of a whole step, part by part, and leaves only the splits that there's room for.
pub fn fit(
  take all: List<List<Fate>>,
  take candidates: List<Candidate>,
  budget: Size,
) -> List<List<Fate>> {
  var fates = parallel.map(all, own => own.map(fate => Fate {
    ..fate,
    is_split: fate.size() <= 1 and fate.is_split,
  }))

  var room = budget - parallel.map(fates, own => size_after(own)).sum()
  parallel.sort_with(edit candidates, (a, b) => a.goes_before(b))
  for Candidate { part, index, .. } in candidates {
    edit fate = fates[part][index]
    added = fate.seen.count_ones() - 1
    if added <= room {
      fate.is_split = true
      room -= added
    }
  }

  fates
}
