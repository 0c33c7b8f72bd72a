// What a counting sort does, for claims to use. It gives each label a bin of just the right size,
// and then puts each item at the next place in its label's bin. None of this is built.

// Each item has a label, and bin b is for the label `names[b]`.
pub spec data Scatter { items: List<u64>, labels: List<u64>, names: List<u64> }

// Those of the first `done` items that have a label.
pub spec fn picked(items: [u64], labels: [u64], label: u64, done: Int) -> [u64] {
  if not (0 < done <= min(items.size, labels.size)) { return [] }
  earlier = picked(items, labels, label, done - 1)
  if labels[done - 1] == label { earlier + [items[done - 1]] } else { earlier }
}

pub spec fn Scatter.bin(self, bin: Int, done: Int) -> [u64] {
  if 0 <= bin < @names.size { picked(@items, @labels, @names[bin], done) } else { [] }
}

// The first few bins, one after another.
pub spec fn Scatter.joined(self, bins: Int, done: Int) -> [u64] {
  if bins <= 0 { [] } else { @joined(bins - 1, done) + @bin(bins - 1, done) }
}

pub spec fn Scatter.start_of(self, bin: Int) -> Int { @joined(bin, @items.size).size }

pub spec fn Scatter.output(self) -> [u64] { @joined(@names.size, @items.size) }

// Whether the first `done` items are in their bins, and `places` has each bin's next place.
pub spec fn Scatter.has_placed(self, done: Int, places: [Int], output: [u64]) -> Bool {
  @labels.size == @items.size and places.size == @names.size and every bin in 0..places.size {
    places[bin] == @start_of(bin) + @bin(bin, done).size
      and has_at(output, @start_of(bin), @bin(bin, done))
  }
}

pub spec fn has_at(list: [u64], start: Int, part: [u64]) -> Bool {
  every i in start..start + part.size { list.get(i) == part[i - start] }
}

pub spec fn are_distinct(names: [u64]) -> Bool {
  every j in 0..names.size {
    every i in 0..j { names[i] != names[j] }
  }
}

// Whether two lists have the same items, in any order.
pub spec fn have_same_keys(a: [u64], b: [u64]) -> Bool {
  a.size == b.size and every key: u64 { a.count_of(key) == b.count_of(key) }
}

pub proof fn picked_has_its_items(items: [u64], labels: [u64], label: u64, done: Int, item: u64) {
  require 0 <= done <= min(items.size, labels.size)
  claim picked(items, labels, label, done).has(item)
    == any i in 0..done { labels[i] == label and items[i] == item }

  if done > 0 { picked_has_its_items(items, labels, label, done - 1, item) }
}

pub proof fn picked_grows(items: [u64], labels: [u64], label: u64, start: Int, end: Int) {
  require 0 <= start <= end <= min(items.size, labels.size)
  decreases end - start

  spec growth = picked(items, labels, label, end).size - picked(items, labels, label, start).size
  claim growth >= 0
  claim if every i in start..end { labels[i] == label } { growth == end - start }
  claim if every i in start..end { labels[i] != label } { growth == 0 }

  if start < end { picked_grows(items, labels, label, start, end - 1) }
}

// A bin is in its place among any number of bins that take it in.
pub proof fn bin_is_in_place(plan: Scatter, bin: Int, bins: Int) {
  require 0 <= bin < bins
  claim plan.start_of(bin) + plan.bin(bin, plan.items.size).size <= plan.start_of(bins)
  claim has_at(
    plan.joined(bins, plan.items.size),
    plan.start_of(bin),
    plan.bin(bin, plan.items.size),
  )

  if bin < bins - 1 { bin_is_in_place(plan, bin, bins - 1) }
}

// The next item goes in its bin, and overwrites no other.
pub proof fn place_next(
  plan: Scatter,
  done: Int,
  bin: Int,
  places: [Int],
  output: [u64],
  next_places: [Int],
  next_output: [u64],
) {
  require plan.has_placed(done, places, output), are_distinct(plan.names)
  require 0 <= done < plan.items.size, 0 <= bin < places.size, plan.names[bin] == plan.labels[done]
  require places[bin] < output.size,
    next_output == output.with_item_at(places[bin], plan.items[done])
  require next_places == places.with_item_at(bin, places[bin] + 1)
  claim plan.has_placed(done + 1, next_places, next_output)

  picked_grows(plan.items, plan.labels, plan.names[bin], done + 1, plan.items.size)
  prove every other in 0..places.size {
    next_places[other] == plan.start_of(other) + plan.bin(other, done + 1).size
      and has_at(next_output, plan.start_of(other), plan.bin(other, done + 1))
  } by {
    if other != bin {
      picked_grows(plan.items, plan.labels, plan.names[other], done, plan.items.size)
      bin_is_in_place(plan, min(bin, other), max(bin, other))
    }
  }
}

pub proof fn all_are_placed(plan: Scatter, places: [Int], output: [u64], bins: Int) {
  require plan.has_placed(plan.items.size, places, output), 0 <= bins <= places.size
  claim has_at(output, 0, plan.joined(bins, plan.items.size))

  if bins > 0 { all_are_placed(plan, places, output, bins - 1) }
}

// Whether each label is the number of its bin.
pub spec fn Scatter.is_numbered(self) -> Bool {
  @labels.size == @items.size
    and (every bin, name in @names { name == bin })
    and every label in @labels { label < @names.size }
}

pub proof fn nothing_is_lost(plan: Scatter) {
  require plan.is_numbered()
  claim have_same_keys(plan.output(), plan.items)

  prove every key: u64 { plan.output().count_of(key) == plan.items.count_of(key) } by {
    key_is_kept(plan, plan.items.size, key)
  }
}

proof fn key_is_kept(plan: Scatter, done: Int, key: u64) {
  require plan.is_numbered(), 0 <= done <= plan.items.size
  claim plan.joined(plan.names.size, done).size == done
  claim plan.joined(plan.names.size, done).count_of(key) == plan.items[..done].count_of(key)

  if done > 0 {
    key_is_kept(plan, done - 1, key)
    one_more_item(plan, plan.names.size, done - 1, key)
  }
}

proof fn one_more_item(plan: Scatter, bins: Int, done: Int, key: u64) {
  require plan.is_numbered(), 0 <= done < plan.items.size, 0 <= bins <= plan.names.size

  spec is_in = plan.labels[done] < bins
  claim plan.joined(bins, done + 1).size == plan.joined(bins, done).size + Int(is_in)
  claim plan.joined(bins, done + 1).count_of(key)
    == plan.joined(bins, done).count_of(key) + Int(is_in and plan.items[done] == key)

  if bins > 0 { one_more_item(plan, bins - 1, done, key) }
}
