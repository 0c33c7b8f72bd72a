// Decides which cubes of a level a view leaves unsplit, and which it splits into their children.
//
// The rule is to go through the cubes from the most points to the fewest, and split each one that
// there's still room for. That needs no sort. A search finds the count down to which every cube
// fits, the cubes with the next count are taken in order, and then there's room for at most six
// more.

import parallel
import ./families { can_leave_unsplit, in_view, member_count, view_size }
import ./layer { Counts }
import ./level { Level }

// What a view does with one chunk's part of a level.
pub data Choice {
  unsplit: List<u8>,  // For each cube, 0 if it's split. This is empty if they all are.
  size: Size,         // How many cubes that puts in the view.
}

// Whether the size is just what the choice shows of a level.
pub spec fn Choice.suits(self, level: Level) -> Bool {
  can_leave_unsplit(level.wanted, @unsplit)
    and @size == view_size(level.wanted, @unsplit, level.wanted.size)
}

// The view has to have fitted the budget a level higher.
pub fn fit(levels: [Level], budget: Size) -> List<Choice> {
  proved require levels.sum(level => level.parents.shown) <= budget
  claim result.size == levels.size and every i in 0..levels.size { result[i].suits(levels[i]) }
  claim result.sum(choice => choice.size) <= budget

  var queues = parallel.map(
    levels,
    level => Queue.of(level.wanted, level.parents.layer.counts, level.parents.first),
  )
  var room = budget - queues.sum(queue => queue.in_view)

  // The room starts at 0 or more, and each split takes from it just what it adds to the view.
  prove every own in levels { in_view(own.wanted) <= own.parents.shown } by {
    level.parents_were_counted(own)
  }

  spec before = queues
  prove queues.sum(queue => queue.in_view) + all_cost_left(queues)
    == levels.sum(level => level.cost)
  split_fullest(edit queues, edit room)
  fill_up(edit queues, edit room)
  prove are_only_split(before, queues)

  choices = parallel.filled_by(levels.size, index => queues[index].choice(levels[index].cost))
  prove every i in 0..levels.size {
    choices[i].size + cost_left(queues[i].keys) == levels[i].cost
  }

  prove every i in 0..levels.size { choices[i].suits(levels[i]) } by {
    keys_give_the_size(queues[i].keys, levels[i].wanted, choices[i].unsplit, levels[i].wanted.size)
  }

  choices
}

// Whether each key is split, or else has what splitting its cube would add.
spec fn are_keys_of(keys: [u32], wanted: [u8]) -> Bool {
  keys.size == wanted.size and every i in 0..keys.size {
    keys[i] & 7 == 0 or (keys[i] & 7) + 1 == wanted[i].count_ones()
  }
}

spec fn is_only_split(before: [u32], after: [u32]) -> Bool {
  after.size == before.size
    and every i in 0..after.size { after[i] == before[i] or after[i] & 7 == 0 }
}

spec fn are_only_split(before: [Queue], after: [Queue]) -> Bool {
  after.size == before.size
    and every i in 0..after.size { is_only_split(before[i].keys, after[i].keys) }
}

proof fn keys_give_the_size(keys: [u32], wanted: [u8], unsplit: [u8], done: Int) {
  require are_keys_of(keys, wanted), 0 <= done <= keys.size
  require unsplit.size == keys.size, every i in 0..keys.size { unsplit[i] == keys[i] & 7 }
  claim can_leave_unsplit(wanted, unsplit)
  claim view_size(wanted, unsplit, done) == member_count(wanted[..done]) - cost_left(keys[..done])

  if done > 0 { keys_give_the_size(keys, wanted, unsplit, done - 1) }
}

// How many cubes it would add to split all that are still unsplit, or just those from a rank up.
spec fn cost_left(keys: [u32]) -> Int { keys.sum(key => Int(key & 7)) }

spec fn cost_left_from(keys: [u32], rank: Int) -> Int {
  keys.sum(key => if key >> 3 >= rank { Int(key & 7) } else { 0 })
}

spec fn all_cost_left(queues: [Queue]) -> Int { queues.sum(queue => cost_left(queue.keys)) }

// Splits cubes from the most points to the fewest, up to the first that doesn't fit.
fn split_fullest(edit queues: [Queue], edit room: Int) {
  proved require room >= 0
  claim room >= 0 and old room - room == all_cost_left(old queues) - all_cost_left(queues)
  claim are_only_split(old queues, queues)

  // All of the cubes above this rank fit, and those that have it may not.
  rank = last_rank(queues, room)
  costs = parallel.map(queues, queue => (queue.cost_from(rank + 1), queue.cost_from(rank)))
  room -= costs.sum(cost => cost.0)

  // The queues before this one have room for all of their ties.
  var tied: Size = 0
  for index, (above, with_ties) in costs {
    invariant tied == index and room >= 0
    invariant old room - room
      == costs[..index].sum(cost => cost.1) + costs[index..].sum(cost => cost.0)

    if with_ties - above > room { break }
    room -= with_ties - above
    tied += 1
  }

  spec paid = costs[..tied].map(cost => cost.1) + costs[tied..].map(cost => cost.0)
  prove old room - room == paid.sum()
  queues.parallel_each(
    (index, edit queue) => queue.split_from(if index < tied { rank } else { rank + 1 })
  )
  prove every i in 0..queues.size {
    cost_left(queues[i].keys) + paid[i] == cost_left((old queues)[i].keys)
  }

  prove all_cost_left(queues) + paid.sum() == all_cost_left(old queues)
  prove are_only_split(old queues, queues)
  if tied < queues.size { queues[tied].split_ties(rank, edit room) }
}

// Uses up the room that's left, on the fullest cubes that fit in it.
fn fill_up(edit queues: [Queue], edit room: Int) {
  proved require room >= 0
  claim room >= 0 and old room - room == all_cost_left(old queues) - all_cost_left(queues)
  claim are_only_split(old queues, queues)

  while room > 0 {
    best = parallel.map(queues, queue => queue.best_rank(room))
    top = best.max() else 0
    if top == 0 { break }
    queues[best.find(top) else panic("it's one of them")].split_first(top, edit room)
  }
}

// Returns the lowest rank for which all of the cubes above it fit. Counts are usually low.
fn last_rank(queues: [Queue], room: Int) -> u32 {
  claim queues.sum(queue => cost_left_from(queue.keys, result + 1)) <= room

  var low = u32(0), high = u32(2)
  while not all_fit(queues, high + 1, room) { (low, high) = (high + 1, 4 * high) }
  while low < high {
    invariant low <= high and queues.sum(queue => cost_left_from(queue.keys, high + 1)) <= room

    middle = (low + high) / 2
    if all_fit(queues, middle + 1, room) { high = middle } else { low = middle + 1 }
  }

  low
}

fn all_fit(queues: [Queue], rank: u32, room: Int) -> Bool {
  claim result == (queues.sum(queue => cost_left_from(queue.keys, rank)) <= room)

  parallel.map(queues, queue => queue.cost_from(rank)).sum() <= room
}

// A cube's key has its rank, and in its low three bits the cubes that splitting it would add. Those
// are cleared once it's split. A split that leaves one cube or none is free.
type Queue { keys: List<u32>, in_view: Size }

simd fn Queue.of(wanted: [u8], counts: Counts, first: Size) -> Queue {
  claim result.in_view == in_view(wanted) and are_keys_of(result.keys, wanted)
  claim result.in_view + cost_left(result.keys) == member_count(wanted)

  // A count is nearly always its own rank, which vectors can work out.
  var keys = List.filled(wanted.size, u32(0)), is_ranked = false
  if counts is :narrow(all) {
    var bits = u32(0)
    for index, count in all[first..first + wanted.size] {
      invariant every i in 0..index { keys[i] & 7 == added_by(wanted[i]) }

      keys[index] = (count <<% 3) | added_by(wanted[index])
      bits |= count
    }

    is_ranked = bits <= exact_ranks
  }

  if not is_ranked {
    for index, edit key in keys {
      invariant every i in 0..index { keys[i] & 7 == added_by(wanted[i]) }

      key = (rank_of(counts.at(first + index)) << 3) | added_by(wanted[index])
    }
  }

  Queue { keys, in_view: wanted.count(set => set != 0) }
}

inline fn added_by(set: u8) -> u32 {
  claim result <= 7 and result + Int(set != 0) == set.count_ones() by bits

  u32((set & (set -% 1)).count_ones())
}

const exact_ranks = 1 << 24

// A higher count is rounded as an F32, whose bits are in the order of its value. So a rank has at
// most 28 bits.
pub fn rank_of(count: Int) -> u32 {
  if count <= exact_ranks {
    u32(count)
  } else {
    F32(count).bits() - F32(exact_ranks).bits() + exact_ranks
  }
}

// Returns what it would add to split every cube of a rank or above.
simd fn Queue.cost_from(self, rank: u32) -> Int {
  claim result == cost_left_from(@keys, rank)

  // A block is short enough that its sum can't overflow a lane.
  var total = 0, start: Size = 0
  while start < @keys.size {
    block = @keys[start..min(start + (1 << 24), @keys.size)]
    var sum = u32(0)
    for index, key in block {
      invariant sum == cost_left_from(block[..index], rank) and sum <= 7 * index

      sum +%= if key >> 3 >= rank { key & 7 } else { 0 }
    }

    total += sum
    start += block.size
  }

  total
}

simd fn Queue.split_from(edit self, rank: u32) {
  claim cost_left(@keys) == cost_left(old @keys) - cost_left_from(old @keys, rank)
  claim is_only_split(old @keys, @keys)

  for edit key in @keys {
    key = if key >> 3 >= rank { key & ~7 } else { key }
  }
}

// Splits the cubes of one rank in order, up to the first that doesn't fit.
fn Queue.split_ties(edit self, rank: u32, edit room: Int) {
  proved require room >= 0
  claim room >= 0 and old room - room == cost_left(old @keys) - cost_left(@keys)
  claim is_only_split(old @keys, @keys)

  for edit key in @keys {
    if key >> 3 != rank { continue }
    if key & 7 > room { return }
    room -= key & 7
    key &= ~7
  }
}

// Returns the highest rank of an unsplit cube that there's room to split, or 0.
simd fn Queue.best_rank(self, room: Int) -> u32 {
  most = u32(min(room, 7))
  var best = u32(0)
  for key in @keys {
    best = max(best, if (key & 7) -% 1 < most { key >> 3 } else { 0 })
  }

  best
}

// Splits the first cube of a rank that there's room for.
fn Queue.split_first(edit self, rank: u32, edit room: Int) {
  claim room >= 0 and old room - room == cost_left(old @keys) - cost_left(@keys)
  claim is_only_split(old @keys, @keys)

  index = @keys.find_where(key => key >> 3 == rank and 0 < key & 7 <= room)
    else panic("the rank is a cube's that fits")
  room -= @keys[index] & 7
  @keys[index] &= ~7
}

// Takes what it would cost to split every cube.
simd fn Queue.choice(self, cost: Size) -> Choice {
  claim result.size == cost - cost_left(@keys)
  claim result.unsplit.size == @keys.size
    and every i in 0..@keys.size { result.unsplit[i] == @keys[i] & 7 }

  Choice { unsplit: @keys.map(key => u8(key & 7)), size: cost - @cost_from(0) }
}
