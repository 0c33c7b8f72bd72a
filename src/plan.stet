// Decides which cubes of a level a view shows whole, and which it splits into their children.

import sorted/numbers
import ./cube { Count, Cube }
import ./grid { CellBox }

pub data Choice {
  children: u8,  // The set of the cube's occupied children that touch the box.
  is_split: Bool,
}

// Returns how many cubes the choices put in a view.
pub fn cost(choices: [Choice]) -> Int {
  claim result == exact_cost(choices)

  choices.sum(choice => choice.cost())
}

pub spec fn exact_cost(choices: [Choice]) -> Int { choices.sum(choice => choice.cost()) }

fn Choice.cost(self) -> Int {
  if @is_split { @children.count_ones() } else { 1 }
}

// Chooses to split every cube, given their sets of occupied children.
pub fn split_all(cubes: [Cube], occupancy: [u8], box: CellBox) -> List<Choice> {
  require occupancy.size == cubes.size

  List.filled_by(cubes.size, index => Choice {
    children: occupancy[index] & cubes[index].children_in(box),
    is_split: true,
  })
}

// Chooses again, to fit a budget. It goes through the cubes from the most points to the fewest, and
// splits each one that there's still room for. The budget has to allow one for each cube in view.
pub fn fit(edit choices: [Choice], counts: [Count], budget: Size) {
  require counts.size == choices.size
  claim exact_cost(choices) <= budget

  // A split that leaves one cube or none is free.
  var queue = List<u64>()
  for index, edit choice in choices {
    choice.is_split = choice.children.count_ones() <= 1
    if not choice.is_split { queue.push(queue_key(counts[index], index)) }
  }

  var room = budget - cost(choices)
  if room < 0 {
    panic("the cubes in view were within the budget, a level higher")
  }

  numbers.sort_u64s(edit queue)
  for key in queue {
    invariant room >= 0 and exact_cost(choices) + room == budget

    if room == 0 { break }
    edit choice = choices[Int(key & index_mask)]
    extra = choice.children.count_ones() - choice.cost()
    if extra <= room {
      choice.is_split = true
      room -= extra
    }
  }
}

const index_bits = 33
const index_mask: u64 = (1 << index_bits) - 1

// Returns a key that's smaller for a fuller cube, and then for an earlier one. A positive F32's 31
// bits are in the order of its value, and leave room for the index. They round counts above 2^24.
fn queue_key(count: Count, index: Int) -> u64 {
  require 0 <= index <= index_mask

  (u64(~F32(count).bits()) <<% index_bits) | u64(index)
}
