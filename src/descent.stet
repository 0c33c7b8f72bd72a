// Reads one band of chunks, on all cores, for as long as the view fits a budget.

import parallel
import ./chunk { Branch }
import ./cube { Cube }
import ./damage { BadFile }
import ./grid { CellBox }
import ./header { ChunkLevels, Header }
import ./layer { Layer, Run }
import ./level { Level }
import ./link { ByteRange }
import ./plan { Choice }

// The next band of chunks. All of their roots have the same height, which is above 0.
pub data Descent { box: CellBox, height: Int, chunk_levels: ChunkLevels, branches: List<Branch> }

// Returns the first band, unless the tree has no cubes below its root.
pub fn Descent.first(header: Header, box: CellBox) -> Descent? {
  root = try header.root
  roots = Run.of(Layer.of(root.height, [root]), 1, 1)
  branch = Branch { link: try header.first_chunk, roots }
  Descent { box, height: root.height, chunk_levels: header.chunk_levels, branches: [branch] }
}

pub fn Descent.wanted(self) -> List<ByteRange> { @branches.map(branch => branch.link.range) }

// How many of the roots touch the box. Those are the view so far.
pub fn Descent.shown(self) -> Size { @branches.sum(branch => branch.roots.shown) }

// Writes the view so far, in a list that's just long enough.
pub fn Descent.write(self, edit cubes: [Cube]) {
  starts = bounds_of(@branches.map(branch => branch.roots.shown))
  parallel.parts(
    edit cubes,
    starts,
    (index, edit own) => @branches[index].roots.write(@box, edit own),
  )
}

// Divides the chunks evenly, into parts that have from `size` to about twice that many roots.
pub fn Descent.parts(take self, size: Size) -> List<Descent> {
  require size > 0

  total = @shown()
  share = total.ceil_div(max(total / size, 1))
  empty = Descent { box: @box, height: @height, chunk_levels: @chunk_levels, branches: [] }
  var parts = List<Descent>(), roots = 0
  for branch in take @branches {
    if roots >= parts.size * share { parts.push(empty) }
    roots += branch.roots.shown
    parts[parts.size - 1].branches.push(branch)
  }

  parts
}

// A band leads either to another, or to the end of the view.
pub type Outcome = below(Descent) | ending(Ending)

// The level at which a view ends, in each chunk, and what's to be shown of it.
pub type Ending { levels: List<Level> = [], choices: List<Choice> = [] }

pub fn Ending.size(self) -> Size { @choices.sum(choice => choice.size) }

// Decodes the level straight into a list that's just long enough. If it's malformed, the list is
// left partly written.
pub fn Ending.write(take self, box: CellBox, edit cubes: [Cube]) fails BadFile {
  parallel.parts(edit cubes, bounds_of(@choices.map(choice => choice.size)), (index, edit own) => {
    @levels[index].show(@choices[index].kept, box, edit own)
  })

  free(take @levels)
}

// Takes the bytes of each wanted chunk, and meanwhile makes `cubes` at least `room` long.
//
// A Cube can't be all zeros, so one core has to fill a list of them before the others can write in
// it. That takes about as long as reading a band, so the two are done together.
pub fn Descent.read(
  self,
  chunks: [[u8]],
  budget: Size,
  edit cubes: List<Cube>,
  room: Size,
) -> Outcome fails BadFile {
  claim cubes.size <= max(old cubes.size, room)

  if room - cubes.size < worth_a_core {
    cubes.grow_to(room, cube.blank)
    return @read_levels(chunks, budget)
  }

  // The outcome borrows the chunks, so it can't be a job's result.
  var outcome = Outcome.ending(Ending {})
  _ = parallel.both_complete(
    () => { outcome = @read_levels(chunks, budget) },
    () => cubes.grow_to(room, cube.blank),
  )

  outcome
}

const worth_a_core = 20_000

fn Descent.read_levels(self, chunks: [[u8]], budget: Size) -> Outcome fails BadFile {
  bottom = max(@height - @chunk_levels, 0)
  var levels = parallel.filled_by(
    chunks.size,
    index => chunk.first_level(@branches[index], chunks[index], @box),
  )
  var height = @height
  loop {
    height -= 1
    cost = levels.sum(level => level.cost)
    if cost > budget or height == 0 {
      choices = if cost > budget {
        plan.fit(levels, budget)
      } else {
        levels.map(level => Choice { kept: [], size: level.cost })
      }

      return :ending(Ending { levels, choices })
    }

    if height == bottom {
      children = parallel.map(levels, level => chunk.branches_in(level, @box))
      free(levels)
      return @below(children, bottom)
    }

    // If the band's last level is likely to fit, it's best read while this one is in the cache.
    growth = F64(cost) / F64(levels.sum(level => level.parents.shown))
    if height - 1 == bottom and bottom > 0 and F64(cost) * growth <= F64(budget) {
      if @read_two(levels, budget) is some(children) { return @below(children, bottom) }
    }

    levels.parallel_each((_, edit level) => chunk.step_down(edit level, @box))
  }
}

// Reads the last two levels of each chunk. Returns none if the second doesn't fit, or if either is
// malformed, since a view that ends there reads less and might not see that.
fn Descent.read_two(self, levels: [Level], budget: Size) -> List<List<Branch>>? {
  children = parallel.map(levels, level => {
    chunk.branches_in(chunk.next_level(level, @box), @box)
  }) catch _ {
    return none
  }

  if children.sum(own => own.sum(branch => branch.roots.shown)) <= budget { children } else { none }
}

// Takes each chunk's child chunks in the box.
fn Descent.below(self, take children: List<List<Branch>>, height: Int) -> Outcome fails BadFile {
  var branches = List<Branch>()
  for own in take children { branches.append(own) }

  // Links that went back could share a chunk, and so make a few bytes into billions of cubes.
  var end = @branches.last().map(last => last.link.range.offset + last.link.range.size) else 0
  for branch in branches {
    if branch.link.range.offset < end { fail :malformed }
    end = branch.link.range.offset + branch.link.range.size
  }

  if branches.is_empty() { return :ending(Ending {}) }
  :below(Descent { box: @box, height, chunk_levels: @chunk_levels, branches })
}

// Returns where parts of these sizes start, and where the last one ends.
fn bounds_of(sizes: [Size]) -> List<Int> {
  var starts: List<Int> = [0]
  for index, size in sizes { starts.push(starts[index] + size) }
  starts
}

// A large view has thousands of lists, which would take one core a while to free.
pub fn free<T>(take items: List<T>) {
  if items.size < 64 { return }

  var slots = List<T?>()
  for item in take items { slots.push(item) }
  slots.parallel_each((_, edit slot) => { slot = none })
}
