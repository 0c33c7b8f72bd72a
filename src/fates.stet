// Decides which cubes a camera's view splits, when there isn't room for all of a step.
//
// The rule is plan.stet's, but the largest-looking cubes go first. Ties go to the fullest, and then
// by tree order. The cubes are put in buckets by how large they look, and a bucket is only sorted
// if there isn't room for all of it.

import parallel
import ./plan { rank_of }

// What becomes of one cube in a step.
pub data Fate {
  is_split: Bool,
  seen: u8,      // The set of its children that are in view, if the step would split it.
  enclosed: u8,  // Those of them that the box and the planes keep all of.
}

// A cube that the step leaves alone stands in for an only child.
pub inline fn Fate.unsplit(is_enclosed: Bool) -> Fate {
  Fate { is_split: false, seen: 1, enclosed: u8(is_enclosed) }
}

// Returns how many cubes take its place.
pub inline fn Fate.size(self) -> Size {
  if @is_split { @seen.count_ones() } else { 1 }
}

// A split that leaves one cube or none is free.
pub inline fn Fate.takes_room(self) -> Bool { @size() > 1 }

pub spec fn cubes_after(fates: [Fate]) -> Int { fates.sum(fate => fate.size()) }

pub spec fn total_after(all: [List<Fate>]) -> Int { all.sum(own => cubes_after(own)) }

pub fn size_after(fates: [Fate]) -> Size {
  claim result == cubes_after(fates)

  fates.sum(fate => fate.size())
}

// Takes the fates of a step, part by part.
pub fn step_size(all: [List<Fate>]) -> Int {
  claim result == total_after(all)

  parallel.map(all, own => size_after(own)).sum()
}

// A cube whose split takes room, and where its fate is.
pub type Candidate { apparent_size: F64, rank: u32, part: u32, index: u32, added: u8 }

pub inline fn Candidate.new(
  fate: Fate,
  apparent_size: F64,
  count: Int,
  part: Size,
  index: Size,
) -> Candidate {
  (rank, added) = (rank_of(count), u8(fate.size() - 1))
  Candidate { apparent_size, rank, part: u32(part), index: u32(index), added }
}

inline fn Candidate.goes_before(self, other: Candidate) -> Bool {
  if @apparent_size != other.apparent_size { return @apparent_size > other.apparent_size }
  if @rank != other.rank { return @rank > other.rank }
  (@part, @index) < (other.part, other.index)
}

const bucket_bits = 6

// The cubes that a step splits look larger than one power of two, and no larger than the next. So
// the top bits of their fractions are in the order of their sizes.
inline fn Candidate.bucket(self) -> Size {
  Int(((@apparent_size.bits() -% 1) >> (52 - bucket_bits)) % (1 << bucket_bits))
}

// Takes the fates and the candidates of a step, part by part, and leaves only the splits that
// there's room for.
pub fn fit(all: [List<Fate>], candidates: [List<Candidate>], budget: Size) -> List<List<Fate>> {
  proved require all.sum(own => own.size) <= budget
  claim result.size == all.size and total_after(result) <= budget

  var fates = parallel.map(all, own => only_free_splits(own))
  var room = budget - step_size(fates)
  groups = parallel.map(candidates.chunks(32).list(), parts => in_buckets(parts))
  for bucket in reverse 0..1 << bucket_bits {
    invariant fates.size == all.size and room >= 0 and total_after(fates) + room == budget

    if room == 0 { break }
    for Candidate { part, index, .. } in in_order(groups, bucket, room) {
      invariant fates.size == all.size and room >= 0 and total_after(fates) + room == budget

      split_if_it_fits(edit fates[part], index, edit room)
    }
  }

  fates
}

inline fn split_if_it_fits(edit fates: List<Fate>, index: Size, edit room: Int) {
  proved require room >= 0
  claim room >= 0 and cubes_after(fates) + room == cubes_after(old fates) + old room

  added = fates[index].seen.count_ones() - fates[index].size()
  if added <= room {
    fates[index].is_split = true
    room -= added
  }
}

fn only_free_splits(fates: [Fate]) -> List<Fate> {
  claim cubes_after(result) <= fates.size

  fates.map(fate => Fate { ..fate, is_split: fate.is_split and not fate.takes_room() })
}

fn in_buckets(parts: [List<Candidate>]) -> List<List<Candidate>> {
  var buckets = List.filled(1 << bucket_bits, List<Candidate>())
  for own in parts {
    for candidate in own { buckets[candidate.bucket()].push(candidate) }
  }

  buckets
}

// Returns those of a bucket's candidates that may fit. If they all do, any order gives the same.
fn in_order(groups: [List<List<Candidate>>], bucket: Size, room: Int) -> List<Candidate> {
  var found = List<Candidate>()
  for buckets in groups { found.extend(buckets[bucket]) }
  if found.sum(candidate => Int(candidate.added)) > room {
    found.retain(candidate => candidate.added <= room)
    parallel.sort_with(edit found, (a, b) => a.goes_before(b))
  }

  found
}
