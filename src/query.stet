// Goes down the tree inside a box, for as long as the view fits a budget.

import parallel
import ./chunk { Branch }
import ./cube { Cube }
import ./damage { BadFile }
import ./grid { CellBox }
import ./header { ChunkLevels, Header }
import ./layer { Layer, Run }
import ./level { Level }
import ./link { ByteRange }
import ./plan { Choice }

// A view that's being refined. It does no reading itself: fetch the ranges that `wanted` returns,
// in any way and any order, and pass them to `refine`. `cubes` can be drawn at any time.
pub type Query {
  pub readonly budget: Size,
  pub readonly cubes: List<Cube>,  // The view so far, in tree order.
  pending: Descent?,
}
  tested claim @cubes.size <= @budget

// The next band of chunks. All of their roots have the same height, which is above 0.
type Descent { box: CellBox, height: Int, chunk_levels: ChunkLevels, branches: List<Branch> }

// Starts with a view of just the root. `box` is none if it misses the scan.
pub fn start(header: Header, box: CellBox?, budget: Size) -> Query {
  claim result.budget == budget

  empty = Query { budget, cubes: [], pending: none }
  root = header.root else return empty
  cells = box else return empty
  if budget == 0 { return empty }

  pending = header.first_chunk.map(first => Descent {
    box: cells,
    height: root.height,
    chunk_levels: header.chunk_levels,
    branches: [Branch { link: first, roots: Run.of(Layer.of(root.height, [root]), 1, 1) }],
  })

  Query { budget, cubes: [root], pending }
}

// Whether the view is as good as the budget allows.
pub fn Query.is_done(self) -> Bool { @pending is none }

// Returns the chunks that the next `refine` needs, in the file's order. There are none once it's
// done.
pub fn Query.wanted(self) -> List<ByteRange> {
  descent = @pending else return []
  descent.branches.map(branch => branch.link.range)
}

// Takes the bytes of each wanted range, in that order, and makes the view up to one band finer. If
// it fails, the query is unchanged, so the ranges can be fetched again.
pub fn Query.refine(edit self, chunks: [List<u8>]) fails BadFile {
  claim @budget == old @budget

  descent = @pending else return
  if chunks.size != descent.branches.size { fail :truncated }

  // The view so far is the roots of the wanted chunks, so it can be put back.
  next = descent.run(chunks.map(bytes => bytes[..]), @budget, edit @cubes) catch reason {
    descent.show_roots(edit @cubes)
    fail reason
  }

  if next is some(below) { below.show_roots(edit @cubes) }
  @pending = next
}

// Does all of the refining that's left, calling `fetch` for each chunk, and returns the last view.
pub fn Query.finish<E>(take self, fetch: fn(ByteRange) -> List<u8> fails E) -> List<Cube>
    fails E | BadFile {
  tested claim if succeeds { result.size <= old @budget }

  var cubes = take @cubes, pending = take @pending
  while pending is some(descent) {
    chunks = descent.branches.map(branch => fetch(branch.link.range))
    pending = descent.run(chunks.map(bytes => bytes[..]), @budget, edit cubes)
  }

  cubes
}

// Does the same from a file that's in memory, without copying its chunks.
pub fn Query.finish_in(take self, file: [u8]) -> List<Cube> fails BadFile {
  tested claim if succeeds { result.size <= old @budget }

  var cubes = take @cubes, pending = take @pending
  while pending is some(descent) {
    pending = descent.run(descent.chunks_in(file), @budget, edit cubes)
  }

  cubes
}

fn Descent.chunks_in(self, file: [u8]) -> List<[u8]> fails BadFile {
  @branches.map(branch => {
    ByteRange { offset, size } = branch.link.range
    file.slice(offset, offset + size) else fail BadFile.truncated
  })
}

// Reads a band. Returns the next one if the view could be better still, and otherwise writes the
// view.
fn Descent.run(self, chunks: [[u8]], budget: Size, edit cubes: List<Cube>) -> Descent?
    fails BadFile {
  match take @read(chunks, budget) {
    :below(next) => next
    :last(levels, choices) => {
      starts = make_room(choices.map(choice => choice.size), edit cubes)
      parallel.parts(edit cubes, starts, (index, edit own) => {
        levels[index].show(chunks[index], choices[index].kept, @box, edit own)
      })

      none
    }
  }
}

// A band leads either to another, or to the level at which the view ends.
type Outcome = below(Descent) | last(List<Level>, List<Choice>)

fn Descent.read(self, chunks: [[u8]], budget: Size) -> Outcome fails BadFile {
  bottom = max(@height - @chunk_levels, 0)
  var levels = parallel.filled_by(
    chunks.size,
    index => chunk.first_level(@branches[index], chunks[index], @box),
  )
  var height = @height
  loop {
    height -= 1
    cost = levels.sum(level => level.cost)
    if cost > budget or height == 0 {
      choices = if cost > budget {
        plan.fit(levels, budget)
      } else {
        levels.map(level => Choice { kept: [], size: level.cost })
      }

      return :last(levels, choices)
    }

    if height == bottom {
      return @below(
        parallel.filled_by(
          chunks.size,
          index => chunk.branches_in(levels[index], chunks[index], @box),
        ),
        bottom,
      )
    }

    // If the last level will fit, it's best read with this one, while the cubes are in the cache.
    growth = F64(cost) / F64(levels.sum(level => level.parents.shown))
    if height - 1 == bottom and bottom > 0 and F64(cost) * growth <= F64(budget) {
      if @read_two(levels, chunks, budget) is some(branches) { return @below(branches, bottom) }
    }

    levels =
      parallel.filled_by(chunks.size, index => chunk.next_level(levels[index], chunks[index], @box))
  }
}

// Reads the last two levels of each chunk. Returns none if the second doesn't fit, or if either is
// malformed, since a view that ends there reads less and might not see that.
fn Descent.read_two(self, levels: [Level], chunks: [[u8]], budget: Size) -> List<List<Branch>>? {
  branches = parallel.filled_by(chunks.size, index => {
    chunk.branches_in(chunk.next_level(levels[index], chunks[index], @box), chunks[index], @box)
  }) catch _ {
    return none
  }

  if branches.sum(own => own.sum(branch => branch.roots.shown)) <= budget { branches } else { none }
}

// Takes each chunk's child chunks in the box.
fn Descent.below(self, take children: List<List<Branch>>, height: Int) -> Outcome fails BadFile {
  var branches = List<Branch>()
  for own in take children { branches.append(own) }

  // Links that went back could share a chunk, and so make a few bytes into billions of cubes.
  var end = @branches.last().map(last => last.link.range.offset + last.link.range.size) else 0
  for branch in branches {
    if branch.link.range.offset < end { fail :malformed }
    end = branch.link.range.offset + branch.link.range.size
  }

  if branches.is_empty() { return :last([], []) }
  :below(Descent { box: @box, height, chunk_levels: @chunk_levels, branches })
}

fn Descent.show_roots(self, edit cubes: List<Cube>) {
  starts = make_room(@branches.map(branch => branch.roots.shown), edit cubes)
  parallel.parts(
    edit cubes,
    starts,
    (index, edit own) => @branches[index].roots.write(@box, edit own),
  )
}

// Makes a list just long enough for parts of these sizes, and returns their bounds.
fn make_room(sizes: [Size], edit cubes: List<Cube>) -> List<Int> {
  var starts: List<Int> = [0]
  for index, size in sizes { starts.push(starts[index] + size) }
  cubes.grow_to(starts[sizes.size], cube.blank)
  cubes.truncate(starts[sizes.size])
  starts
}
