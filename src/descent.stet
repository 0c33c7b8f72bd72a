// Reads one band of chunks, on all cores, for as long as the view fits a budget.

import parallel
import ./chunk { Branch, all_suit, shown_by }
import ./cube { Cube }
import ./damage { BadFile }
import ./grid { CellBox }
import ./header { ChunkLevels, Header }
import ./layer { Run }
import ./level { Level }
import ./link { ByteRange }
import ./plan { Choice }

// The next band of chunks. All of their roots have the same height, which is above 0.
pub type Descent {
  pub readonly box: CellBox,
  pub readonly height: Int,
  pub readonly chunk_levels: ChunkLevels,
  pub readonly branches: List<Branch>,
}
  claim all_suit(@branches, @box)

// Returns the first band, unless the tree has no cubes below its root.
pub fn Descent.first(header: Header, box: CellBox) -> Descent? {
  claim if result is some(band) { band.box == box and shown_by(band.branches) <= 1 }

  root = try header.root
  roots = Run.of_cubes(root.height, [root], box)
  branch = Branch { link: try header.first_chunk, roots }
  Descent { box, height: root.height, chunk_levels: header.chunk_levels, branches: [branch] }
}

pub fn Descent.wanted(self) -> List<ByteRange> { @branches.map(branch => branch.link.range) }

// How many of the roots touch the box. Those are the view so far.
pub fn Descent.shown(self) -> Size {
  claim result == shown_by(@branches)

  @branches.sum(branch => branch.roots.shown)
}

pub fn Descent.discard(take self) { free(take @branches) }

// Writes the view so far, in a list that's just long enough.
pub fn Descent.write(self, edit cubes: [Cube]) {
  starts = bounds_of(@branches.map(branch => branch.roots.shown))
  parallel.parts(edit cubes, starts, (index, edit own) => @branches[index].roots.write(edit own))
}

// Divides the chunks evenly, into parts that have from `size` to about twice that many roots.
pub fn Descent.parts(take self, size: Size) -> List<Descent> {
  require size > 0

  total = @shown()
  share = total.ceil_div(max(total / size, 1))
  empty = Descent { box: @box, height: @height, chunk_levels: @chunk_levels, branches: [] }
  var parts = List<Descent>(), roots = 0
  for branch in take @branches {
    if roots >= parts.size * share { parts.push(empty) }
    roots += branch.roots.shown
    parts[parts.size - 1].branches.push(branch)
  }

  parts
}

// A band leads either to another, or to the end of the view.
pub type Outcome = below(Descent) | ending(Ending)

// How many cubes the view then has.
pub spec fn Outcome.shown(self) -> Int {
  match self {
    :below(band) => shown_by(band.branches)
    :ending(ending) => ending.pieces.sum(piece => piece.choice.size)
  }
}

// The level at which a view ends, in each chunk, and what's to be shown of it.
pub type Ending { pieces: List<Piece> = [] }

type Piece { level: Level, choice: Choice }
  claim @choice.suits(@level)

fn Ending.of(take levels: List<Level>, take choices: List<Choice>) -> Ending {
  proved require choices.size == levels.size,
    every i in 0..levels.size { choices[i].suits(levels[i]) }
  claim result.pieces.sum(piece => piece.choice.size) == (old choices).sum(choice => choice.size)

  var pieces = List<Piece>()
  pieces.reserve_exact(levels.size)
  for index, level in take levels {
    invariant choices.size == old choices.size
      and every i in index..choices.size { identical(choices[i], (old choices)[i]) }
    invariant pieces.sum(piece => piece.choice.size)
      == (old choices)[..index].sum(choice => choice.size)

    pieces.push(Piece { level, choice: replace(edit choices[index], Choice { kept: [], size: 0 }) })
  }

  Ending { pieces }
}

pub fn Ending.size(self) -> Size { @pieces.sum(piece => piece.choice.size) }

// Decodes the level straight into a list that's just long enough. If it's malformed, the list is
// left partly written.
pub fn Ending.write(take self, edit cubes: [Cube]) fails BadFile {
  starts = bounds_of(@pieces.map(piece => piece.choice.size))
  parallel.parts(edit cubes, starts, (index, edit own) => @pieces[index].write(edit own))
  free(take @pieces)
}

fn Piece.write(self, edit cubes: [Cube]) fails BadFile {
  require cubes.size == @choice.size

  @level.show(@choice.kept, edit cubes)
}

// Takes the bytes of each wanted chunk, and meanwhile makes `cubes` at least `room` long.
//
// A Cube can't be all zeros, so one core has to fill a list of them before the others can write in
// it. That takes about as long as reading a band, so the two are done together.
pub fn Descent.read(
  self,
  chunks: [[u8]],
  budget: Size,
  edit cubes: List<Cube>,
  room: Size,
) -> Outcome fails BadFile {
  proved require shown_by(@branches) <= budget
  claim cubes.size <= max(old cubes.size, room)
  claim if succeeds { result.shown() <= budget }

  if room - cubes.size < worth_a_core {
    cubes.grow_to(room, cube.blank)
    return @read_levels(chunks, budget)
  }

  // The outcome borrows the chunks, so it can't be a job's result.
  var outcome = Outcome.ending(Ending {})
  _ = parallel.both_complete(
    () => { outcome = @read_levels(chunks, budget) },
    () => cubes.grow_to(room, cube.blank),
  )

  outcome
}

const worth_a_core = 20_000

fn Descent.read_levels(self, chunks: [[u8]], budget: Size) -> Outcome fails BadFile {
  require chunks.size == @branches.size
  proved require shown_by(@branches) <= budget
  claim if succeeds { result.shown() <= budget }

  bottom = max(@height - @chunk_levels, 0)
  var levels =
    parallel.filled_by(chunks.size, index => chunk.first_level(@branches[index], chunks[index]))
  prove every i in 0..levels.size { identical(levels[i].parents, @branches[i].roots) }
  prove levels.sum(level => level.parents.shown) == shown_by(@branches)
  var height = @height
  loop {
    invariant every level in levels { level.parents.box == @box }
    invariant levels.sum(level => level.parents.shown) <= budget

    height -= 1
    cost = levels.sum(level => level.cost)
    if cost > budget or height == 0 {
      choices = if cost > budget {
        plan.fit(levels, budget)
      } else {
        levels.map(level => Choice { kept: [], size: level.cost })
      }

      return :ending(Ending.of(levels, choices))
    }

    if height == bottom {
      children = parallel.map(levels, level => chunk.branches_in(level))
      prove every i in 0..levels.size {
        all_suit(children[i], @box) and shown_by(children[i]) == levels[i].cost
      }

      prove children.sum(own => shown_by(own)) == cost
      free(levels)
      return @below(children, bottom)
    }

    // If the band's last level is likely to fit, it's best read while this one is in the cache.
    growth = F64(cost) / F64(levels.sum(level => level.parents.shown))
    if height - 1 == bottom and bottom > 0 and F64(cost) * growth <= F64(budget) {
      if @read_two(levels, budget) is some(children) { return @below(children, bottom) }
    }

    spec above = levels
    levels = step_down(levels)
    prove every i in 0..levels.size { levels[i].parents.shown == above[i].cost }
    prove levels.sum(level => level.parents.shown) == cost
  }
}

// A pass keeps its failure for later, as proofs can't follow one that both edits and fails.
data Step { level: Level, failure: BadFile? = none }

// Reads the next level of each chunk.
fn step_down(take levels: List<Level>) -> List<Level> fails BadFile {
  claim if succeeds {
    result.size == old levels.size
      and every i in 0..result.size { result[i].is_below((old levels)[i]) }
  }

  var steps = List<Step>(), below = List<Level>()
  steps.reserve_exact(levels.size)
  below.reserve_exact(levels.size)
  for level in take levels { steps.push(Step { level }) }
  prove steps.size == old levels.size
    and every i in 0..steps.size { identical(steps[i].level, (old levels)[i]) }
  steps.parallel_each((index, edit step) => {
    invariant every i in index..steps.size { identical(steps[i].level, (old levels)[i]) }
    invariant every i in 0..index {
      steps[i].failure is not none or steps[i].level.is_below((old levels)[i])
    }

    step.run()
  })

  for index, step in take steps {
    invariant below.size == index and every i in 0..index { below[i].is_below((old levels)[i]) }

    if step.failure is some(reason) { fail reason }
    below.push(take step.level)
  }

  below
}

fn Step.run(edit self) {
  claim @failure is not none or @level.is_below(old @level)

  chunk.step_down(edit @level) catch reason { @failure = reason }
}

// Reads the last two levels of each chunk. Returns none if the second doesn't fit, or if either is
// malformed, since a view that ends there reads less and might not see that.
fn Descent.read_two(self, levels: [Level], budget: Size) -> List<List<Branch>>? {
  proved require every level in levels { level.parents.box == @box }
  claim if result is some(found) {
    found.sum(own => shown_by(own)) <= budget and every own in found { all_suit(own, @box) }
  }

  children = parallel.map(levels, level => chunk.branches_below(level)) catch _ { return none }
  prove every i in 0..levels.size { all_suit(children[i], @box) }

  if children.sum(own => own.sum(branch => branch.roots.shown)) <= budget { children } else { none }
}

// Takes each chunk's child chunks in the box.
fn Descent.below(self, take children: List<List<Branch>>, height: Int) -> Outcome fails BadFile {
  proved require every own in children { all_suit(own, @box) }
  claim if succeeds { result.shown() == (old children).sum(own => shown_by(own)) }

  var branches = List<Branch>()
  for index, own in take children {
    invariant all_suit(branches, @box)
    invariant shown_by(branches) == (old children)[..index].sum(earlier => shown_by(earlier))

    branches.append(own)
  }

  // Links that went back could share a chunk, and so make a few bytes into billions of cubes.
  var end = @branches.last().map(last => last.link.range.offset + last.link.range.size) else 0
  for branch in branches {
    if branch.link.range.offset < end { fail :malformed }
    end = branch.link.range.offset + branch.link.range.size
  }

  if branches.is_empty() { return :ending(Ending {}) }
  :below(Descent { box: @box, height, chunk_levels: @chunk_levels, branches })
}

// Returns where parts of these sizes start, and where the last one ends.
fn bounds_of(sizes: [Size]) -> List<Int> {
  var starts: List<Int> = [0]
  for index, size in sizes { starts.push(starts[index] + size) }
  starts
}

// A large view has thousands of lists, which would take one core a while to free.
pub fn free<T>(take items: List<T>) {
  if items.size < 64 { return }

  var slots = List<T?>()
  for item in take items { slots.push(item) }
  slots.parallel_each((_, edit slot) => { slot = none })
}
