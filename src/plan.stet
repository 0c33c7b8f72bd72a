// Decides which cubes of a level a view shows whole, and which it splits into their children.
//
// The rule is to go through the cubes from the most points to the fewest, and split each one that
// there's still room for. That needs no sort. A search finds the count down to which every cube
// fits, the cubes with the next count are taken in order, and then there's room for at most six
// more.

import parallel
import ./layer { Counts }
import ./level { Level }

// What a view does with one chunk's part of a level.
pub data Choice {
  kept: List<u8>,  // For each cube, 0 if it's split. This is empty if they all are.
  size: Size,      // How many cubes that puts in the view.
}

// The budget has to allow one for each cube that has a child in the box.
pub fn fit(levels: [Level], budget: Size) -> List<Choice> {
  var queues = parallel.map(
    levels,
    level => Queue.of(level.wanted, level.parents.layer.counts, level.parents.first),
  )
  var room = budget - queues.sum(queue => queue.in_view)
  if room < 0 {
    panic("the cubes in view were within the budget, a level higher")
  }

  // All of the cubes above this rank fit, and those that have it may not.
  rank = last_rank(queues, room)
  costs = parallel.map(queues, queue => (queue.cost_from(rank + 1), queue.cost_from(rank)))
  room -= costs.sum(cost => cost.0)
  var ranks = List.filled(queues.size, rank + 1)
  for index, (above, with_ties) in costs {
    if with_ties - above <= room {
      ranks[index] = rank
      room -= with_ties - above
    } else {
      queues[index].split_ties(rank, edit room)
      break
    }
  }

  queues.parallel_each((index, edit queue) => queue.split_from(ranks[index]))
  while room > 0 {
    best = parallel.map(queues, queue => queue.best_rank(room))
    top = best.max() else 0
    if top == 0 { break }
    queues[best.find(top) else panic("it's one of them")].split_first(top, edit room)
  }

  parallel.filled_by(levels.size, index => queues[index].choice(levels[index].cost))
}

// Returns the lowest rank for which all of the cubes above it fit. Counts are usually low.
fn last_rank(queues: [Queue], room: Int) -> u32 {
  var low = u32(0), high = u32(2)
  while not all_fit(queues, high + 1, room) { (low, high) = (high + 1, 4 * high) }
  while low < high {
    middle = (low + high) / 2
    if all_fit(queues, middle + 1, room) { high = middle } else { low = middle + 1 }
  }

  low
}

fn all_fit(queues: [Queue], rank: u32, room: Int) -> Bool {
  parallel.map(queues, queue => queue.cost_from(rank)).sum() <= room
}

// A cube's key has its rank, and in its low three bits the cubes that splitting it would add. Those
// are cleared once it's split. A split that leaves one cube or none is free.
type Queue { keys: List<u32>, in_view: Size }

simd fn Queue.of(wanted: [u8], counts: Counts, first: Size) -> Queue {
  // A count is nearly always its own rank, which vectors can work out.
  var keys = List.filled(wanted.size, u32(0)), is_ranked = false
  if counts is :narrow(all) {
    var bits = u32(0)
    for index, count in all[first..first + wanted.size] {
      keys[index] = (count <<% 3) | added_by(wanted[index])
      bits |= count
    }

    is_ranked = bits <= exact_ranks
  }

  if not is_ranked {
    for index, edit key in keys {
      key = (rank_of(counts.at(first + index)) << 3) | added_by(wanted[index])
    }
  }

  Queue { keys, in_view: wanted.count(set => set != 0) }
}

inline fn added_by(set: u8) -> u32 { u32((set & (set -% 1)).count_ones()) }

const exact_ranks = 1 << 24

// A higher count is rounded as an F32, whose bits are in the order of its value. So a rank has at
// most 28 bits.
fn rank_of(count: Int) -> u32 {
  if count <= exact_ranks {
    u32(count)
  } else {
    F32(count).bits() - F32(exact_ranks).bits() + exact_ranks
  }
}

// Returns what it would add to split every cube of a rank or above.
simd fn Queue.cost_from(self, rank: u32) -> Int {
  // A block is short enough that its sum can't overflow a lane.
  var total = 0
  for block in @keys.chunks(1 << 24) {
    var sum = u32(0)
    for key in block {
      sum +%= if key >> 3 >= rank { key & 7 } else { 0 }
    }

    total += sum
  }

  total
}

simd fn Queue.split_from(edit self, rank: u32) {
  for edit key in @keys {
    key = if key >> 3 >= rank { key & ~7 } else { key }
  }
}

// Splits the cubes of one rank in order, up to the first that doesn't fit.
fn Queue.split_ties(edit self, rank: u32, edit room: Int) {
  for edit key in @keys {
    if key >> 3 != rank { continue }
    if key & 7 > room { return }
    room -= key & 7
    key &= ~7
  }
}

// Returns the highest rank of a whole cube that there's room to split, or 0.
simd fn Queue.best_rank(self, room: Int) -> u32 {
  most = u32(min(room, 7))
  var best = u32(0)
  for key in @keys {
    best = max(best, if (key & 7) -% 1 < most { key >> 3 } else { 0 })
  }

  best
}

// Splits the first cube of a rank that there's room for.
fn Queue.split_first(edit self, rank: u32, edit room: Int) {
  index = @keys.find_where(key => key >> 3 == rank and 0 < key & 7 <= room)
    else panic("the rank is a cube's that fits")
  room -= @keys[index] & 7
  @keys[index] &= ~7
}

// Takes what it would cost to split every cube.
simd fn Queue.choice(self, cost: Size) -> Choice {
  Choice { kept: @keys.map(key => u8(key & 7)), size: cost - @cost_from(0) }
}
