// Goes down the tree for a camera, a step at a time, to the deepest step that fits a budget.
//
// It does for steps what descent.stet does for levels. A step has cubes of many heights, so they're
// stored in one list, in which each knows where its children are. With no eye, the steps are
// levels.

import parallel
import ./cube { Cube, resize }
import ./damage { BadFile }
import ./fates { Candidate, Fate, cubes_after, size_after, step_size, total_after }
import ./grid { CellBox }
import ./header { Header }
import ./link { ByteRange }
import ./lists { free, starts_of }
import ./sight { Sight, Step, unsplit }
import ./tiers { Node, Origin, Tiers, root_origin }

// Some neighboring cubes, which one core works on. `step` is the first that splits any of them, and
// `due` has the tiers that it needs.
type Part { nodes: List<Node>, step: Step, due: List<u32> }

const part_size = 2048

fn Part.of(take nodes: List<Node>) -> Frozen<Part> {
  var step = unsplit, due = List<u32>()
  for node in nodes {
    if node.step > step { due.clear() }
    step = max(step, node.step)
    if node.step == step and due.last() != node.origin.tier { due.push(node.origin.tier) }
  }

  Frozen.of(Part { nodes, step, due })
}

// Cubes in tree order. A copy shares them.
pub type Nodes { parts: List<Frozen<Part>> }

spec fn cubes_in(parts: [Frozen<Part>]) -> Int { parts.sum(part => part.nodes.size) }

pub spec fn Nodes.count(self) -> Int { cubes_in(@parts) }

pub fn Nodes.size(self) -> Size {
  claim result == @count()

  @parts.sum(part => part.nodes.size)
}

// Writes the cubes in a list that's just long enough.
pub fn Nodes.write(self, edit cubes: [Cube]) {
  parallel.parts(edit cubes, starts_of(@parts.map(part => part.nodes.size)), (index, edit own) => {
    for at, node in @parts[index].nodes { own[at] = node.cube }
  })
}

// The cubes of one step, and all that it takes to go on to the next.
pub type Frontier { sight: Sight, box: CellBox, pub readonly nodes: Nodes, tiers: Tiers }

// Returns the first step, which is the root, unless no step would split that.
pub fn Frontier.first(header: Header, sight: Sight, box: CellBox) -> Frontier? {
  claim if result is some(first) { first.nodes.count() == 1 }

  root = try header.root
  step = sight.step_of(root)
  if step == unsplit { return none }

  is_enclosed = sight.share_of(root, box) is :all_of_it
  part = Part.of([Node { cube: root, origin: root_origin, step, is_enclosed }])
  var first = Frontier {
    sight,
    box,
    nodes: Nodes { parts: [part] },
    tiers: Tiers.new(header, sight),
  }

  first.tiers.ask_for(part.due) catch _ { panic("one chunk can't be out of order") }
  first
}

pub fn Frontier.wanted(self) -> List<ByteRange> { @tiers.wanted() }

// What a round of chunks leads to. If the next frontier fits the budget, it's the best view so far.
// Otherwise `ending` is, and if there's none, the best is from an earlier round.
data Outcome { ending: Nodes? = none, next: Frontier? = none }

// Takes the bytes of each wanted chunk, and returns the step that's next. If the view ends before
// that, even for now, it's written in `cubes`.
pub fn Frontier.read(
  self,
  chunks: [[u8]],
  budget: Size,
  search_limit: Int,
  edit cubes: List<Cube>,
) -> Frontier? fails BadFile {
  proved require cubes.size <= budget <= search_limit
  claim cubes.size <= budget
  claim if fails { cubes == old cubes }
  claim if succeeds and result is some(next) { next.nodes.count() <= search_limit }

  Outcome { ending, next } = @take_steps(chunks, budget, search_limit)
  if ending is some(nodes) {
    resize(edit cubes, nodes.size())
    nodes.write(edit cubes)
  }

  next
}

// Goes through steps until one needs more chunks. It works on a copy, so that a failure changes
// nothing.
fn Frontier.take_steps(self, chunks: [[u8]], budget: Size, search_limit: Int) -> Outcome
    fails BadFile {
  proved require budget <= search_limit
  claim if succeeds and result.ending is some(nodes) { nodes.count() <= budget }
  claim if succeeds and result.next is some(next) { next.nodes.count() <= search_limit }

  var own = copy self, ending: Nodes? = none
  own.tiers.receive(chunks, @sight)
  var (step, due) = @next_step()
  loop {
    own.tiers.decode(due, @sight)
    all = parallel.map(own.nodes.parts, part => own.fates_in(part, step))
    cost = step_size(all)
    if cost <= budget {
      ending = none
    } else {
      // A view that ends here is saved in case no deeper step fits.
      if own.nodes.size() <= budget { ending = own.after(own.fitted(all, budget)) }
      if cost > search_limit or enclosed_count(all) > budget { return Outcome { ending } }
    }

    free(replace(edit own.nodes, own.after(all)).parts)
    own.tiers.pass(step)
    (step, due) = own.next_step()
    if step == unsplit {
      return Outcome { ending: if cost <= budget { own.nodes } else { ending } }
    }

    own.tiers.ask_for(due)
    if not own.wanted().is_empty() { return Outcome { ending, next: own } }
  }
}

// Returns the next step that splits any cube, and the tiers that it needs.
fn Frontier.next_step(self) -> (Step, List<u32>) {
  step = @nodes.parts.map(part => part.step).max() else unsplit
  var due = Set<u32>()
  for part in @nodes.parts {
    if part.step == step { due.extend(part.due) }
  }

  (step, due.keys())
}

fn Frontier.fates_in(self, part: Part, step: Step) -> List<Fate> {
  claim result.size == part.nodes.size

  part.nodes.map(node => if node.step == step {
    @split_of(node)
  } else {
    Fate.unsplit(node.is_enclosed)
  })
}

inline fn Frontier.split_of(self, node: Node) -> Fate {
  families = @tiers.families(node.origin.tier)
  set = families.set_of(node.origin)
  if node.is_enclosed { return Fate { is_split: true, seen: set, enclosed: set } }

  var fate = Fate { is_split: true, seen: 0, enclosed: 0 }, rest = set
  for index in 0..set.count_ones() {
    bit = take_lowest(edit rest)
    share = @sight.share_of(families.cube(families.start_of(node.origin) + index), @box)
    if share is not :nothing { fate.seen |= bit }
    if share is :all_of_it { fate.enclosed |= bit }
  }

  fate
}

// Returns how many cubes are enclosed after a step. Each of those has an occupied cube in view at
// every depth below it, so no later step is smaller than that.
fn enclosed_count(all: [List<Fate>]) -> Size {
  parallel.map(all, own => own.sum(fate => fate.enclosed.count_ones())).sum()
}

// Leaves only the splits that there's room for.
fn Frontier.fitted(self, all: [List<Fate>], budget: Size) -> List<List<Fate>> {
  proved require all.sum(own => own.size) <= budget
  claim result.size == all.size and total_after(result) <= budget

  candidates = parallel.filled_by(all.size, index => {
    var own = List<Candidate>()
    for at, Node { cube, .. } in @nodes.parts[index].nodes {
      fate = all[index][at]
      if fate.takes_room() {
        own.push(Candidate.new(fate, @sight.apparent_size(cube), cube.count, index, at))
      }
    }

    own
  })

  fates.fit(all, candidates, budget)
}

// Returns the cubes that are in view after these splits.
fn Frontier.after(self, all: [List<Fate>]) -> Nodes {
  claim result.count() == total_after(all)

  parts = parallel.filled_by(all.size, index => @split(@nodes.parts[index], all[index]))
  Nodes { parts: parts.flatten() }
}

// A part that grows too long is divided.
fn Frontier.split(self, part: Frozen<Part>, own: [Fate]) -> List<Frozen<Part>> {
  require own.size == part.nodes.size
  claim cubes_in(result) == cubes_after(own)

  if not own.any(fate => fate.is_split) { return [part] }

  share = own.size.ceil_div(max(size_after(own) / part_size, 1))
  var parts = List<Frozen<Part>>(), start: Size = 0
  while start < own.size {
    end = min(start + share, own.size)
    nodes = @replaced(part.nodes[start..end], own[start..end])
    if not nodes.is_empty() { parts.push(Part.of(nodes)) }
    start = end
  }

  parts
}

fn Frontier.replaced(self, parents: [Node], own: [Fate]) -> List<Node> {
  require own.size == parents.size
  claim result.size == cubes_after(own)

  var nodes = List<Node>(), at: Size = 0
  nodes.reserve_exact(size_after(own))
  while at < parents.size {
    invariant at <= own.size and nodes.size == cubes_after(own[..at])

    (parent, fate) = (parents[at], own[at])
    at += 1
    if not fate.is_split {
      nodes.push(parent)
    } else if not parent.is_enclosed {
      @add_seen(parent.origin, fate, edit nodes)
    } else {
      // Most enclosed cubes are next to others in their tier, and then so are their children.
      var size = fate.size(), next = parent.origin.next()
      while at < parents.size
          and own[at].is_split
          and parents[at].is_enclosed
          and parents[at].origin == next {
        invariant at <= own.size and nodes.size + size == cubes_after(own[..at])

        size += own[at].size()
        (at, next) = (at + 1, next.next())
      }

      families = @tiers.families(parent.origin.tier)
      families.add_children(families.start_of(parent.origin), size, true, edit nodes)
    }
  }

  nodes
}

fn Frontier.add_seen(self, parent: Origin, fate: Fate, edit nodes: List<Node>) {
  claim nodes.size == old nodes.size + fate.seen.count_ones()

  families = @tiers.families(parent.tier)
  (set, start) = (families.set_of(parent), families.start_of(parent))
  var rest = fate.seen
  while rest != 0 {
    invariant nodes.size + rest.count_ones() == old nodes.size + fate.seen.count_ones()

    bit = take_lowest(edit rest)
    place = start + (set & (bit - 1)).count_ones()
    families.add_children(place, 1, fate.enclosed & bit != 0, edit nodes)
  }
}

// Removes a set's first member, and returns it as a set of one.
inline fn take_lowest(edit set: u8) -> u8 {
  claim if old set != 0 { set.count_ones() == (old set).count_ones() - 1 } by bits

  bit = set & (0 -% set)
  set ^= bit
  bit
}
