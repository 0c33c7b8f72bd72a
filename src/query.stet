// Goes down the tree inside a box, for as long as the view fits a budget.

import parallel
import ./chunk { Branch, Chunk }
import ./cube { Cube }
import ./damage { BadFile }
import ./grid { CellBox }
import ./header { ChunkLevels, Header }
import ./level
import ./link { ByteRange }
import ./plan { Choice }

// A view that's being refined. It does no reading itself: fetch the ranges that `wanted` returns,
// in any way and any order, and pass them to `refine`. `cubes` can be drawn at any time.
pub type Query {
  pub readonly budget: Size,
  pub readonly cubes: List<Cube>,  // The view so far, in tree order.
  pending: Descent?,
}
  claim @cubes.size <= @budget

// The next band of chunks. All of their roots have the same height, which is above 0.
type Descent { box: CellBox, height: Int, chunk_levels: ChunkLevels, branches: List<Branch> }

// Starts with a view of just the root. `box` is none if it misses the scan.
pub fn start(header: Header, box: CellBox?, budget: Size) -> Query {
  claim result.budget == budget

  empty = Query { budget, cubes: [], pending: none }
  root = header.root else return empty
  cells = box else return empty
  if budget == 0 { return empty }

  pending = header.first_chunk.map(first => Descent {
    box: cells,
    height: root.height,
    chunk_levels: header.chunk_levels,
    branches: [Branch { link: first, roots: [root] }],
  })

  Query { budget, cubes: [root], pending }
}

// Whether the view is as good as the budget allows.
pub fn Query.is_done(self) -> Bool { @pending is none }

// Returns the chunks that the next `refine` needs, in the file's order. There are none once it's
// done.
pub fn Query.wanted(self) -> List<ByteRange> {
  descent = @pending else return []
  descent.branches.map(branch => branch.link.range)
}

// Takes the bytes of each wanted range, in that order, and makes the view up to one band finer. If
// it fails, the query is unchanged, so the ranges can be fetched again.
pub fn Query.refine(edit self, chunks: [List<u8>]) fails BadFile {
  claim @budget == old @budget

  descent = @pending else return
  if chunks.size != descent.branches.size { fail :truncated }

  (cubes, pending) = descent.run(chunks, @budget, shows_progress: true)
  self = Query { budget: @budget, cubes, pending }
}

// Does all of the refining that's left, calling `fetch` for each chunk, and returns the last view.
pub fn Query.finish<E>(take self, fetch: fn(ByteRange) -> List<u8> fails E) -> List<Cube>
    fails E | BadFile {
  claim if succeeds { result.size <= old @budget }

  var cubes = take @cubes, pending = take @pending
  while pending is some(descent) {
    chunks = descent.branches.map(branch => fetch(branch.link.range))
    (cubes, pending) = descent.run(chunks, @budget, shows_progress: false)
  }

  cubes
}

// Returns the best view that this band allows, and the next band if it could be better still. If
// there's a next band, the view is only made for a caller that shows progress.
fn Descent.run(
  self,
  bytes: [List<u8>],
  budget: Size,
  shows_progress: Bool,
) -> (List<Cube>, Descent?) fails BadFile {
  claim if succeeds { result.0.size <= budget }

  bottom = max(@height - @chunk_levels, 0)
  var chunks = parallel.filled_by(bytes.size, index => Chunk.open(@branches[index], bytes[index]))
  var height = @height
  loop {
    var choices = parallel
      .map(chunks, chunk => {
        plan.split_all(chunk.cubes, level.occupancy(chunk.rest, chunk.cubes), @box)
      })
      .flatten()

    height -= 1
    if plan.cost(choices) > budget {
      counts = parallel.map(chunks, chunk => chunk.cubes.map(cube => cube.count)).flatten()
      plan.fit(edit choices, counts, budget)
      return (shown(chunks, choices), none)
    }

    if height == 0 { return (shown(chunks, choices), none) }
    if height == bottom {
      return (if shows_progress { shown(chunks, choices) } else { [] }, @next(chunks, bottom))
    }

    chunks = parallel.map(chunks, chunk => chunk.descended())
  }
}

// Returns the band below, given chunks that are one level above their lowest.
fn Descent.next(self, chunks: [Chunk], height: Int) -> Descent? fails BadFile {
  var branches = List<Branch>()
  for part in take parallel.map(chunks, chunk => chunk.descended().branches_in(@box)) {
    branches.append(part)
  }

  // Links that went back could share a chunk, and so make a few bytes into billions of cubes.
  var end = @branches.last().map(last => last.link.range.offset + last.link.range.size) else 0
  for branch in branches {
    if branch.link.range.offset < end { fail :malformed }
    end = branch.link.range.offset + branch.link.range.size
  }

  if branches.is_empty() { return none }
  Descent { box: @box, height, chunk_levels: @chunk_levels, branches }
}

// Returns the view that the choices make. There's one for each cube of each chunk, in order.
fn shown(chunks: [Chunk], choices: [Choice]) -> List<Cube> fails BadFile {
  claim if succeeds { result.size <= plan.exact_cost(choices) }

  var starts: List<Int> = [0]
  for index, chunk in chunks { starts.push(starts[index] + chunk.cubes.size) }
  parts = parallel.filled_by(chunks.size, index => {
    own = choices[starts[index]..starts[index + 1]]
    level.read_chosen(chunks[index].rest, chunks[index].cubes, own)
  })

  proof costs_add_up(parts, choices, starts, parts.size)
  parts.flatten()
}

// If each part of a view is within the cost of its own choices, so are the first few together.
proof fn costs_add_up(parts: [List<Cube>], choices: [Choice], starts: [Int], count: Int) {
  require 0 <= count <= parts.size, starts.size == parts.size + 1, starts[0] == 0
  require every index, part in parts {
    0 <= starts[index] <= starts[index + 1] <= choices.size
      and part.size <= plan.exact_cost(choices[starts[index]..starts[index + 1]])
  }

  claim 0 <= starts[count] <= choices.size
  claim parts[..count].flat_map(part => part).size <= plan.exact_cost(choices[..starts[count]])

  if count > 0 { costs_add_up(parts, choices, starts, count - 1) }
}
