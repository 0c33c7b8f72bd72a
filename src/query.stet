// Goes down the tree inside a box, for as long as the view fits a budget.

import ./chunk { points_under, shown_by }
import ./cube { Cube, points_in }
import ./damage { BadFile }
import ./descent { Descent }
import ./grid { CellBox }
import ./header { Header }
import ./link { ByteRange }
import ./shape { is_boundless }

// A view that's being refined. It does no reading itself: fetch the ranges that `wanted` returns,
// in any way and any order, and pass them to `refine`. `cubes` can be drawn at any time.
pub type Query {
  pub readonly budget: Size,
  pub readonly cubes: List<Cube>,  // The view so far, in tree order.
  pending: Descent?,
  growth: F64 = 1.0,  // How many times more cubes were in view after the last band than before it.
}
  claim @cubes.size <= @budget
  claim if @pending is some(band) { shown_by(band.branches) <= @budget }

pub spec fn leaves_nothing_out(query: Query) -> Bool {
  if query.pending is some(band) { is_boundless(band.box) } else { true }
}

// How many points the cubes in view hold, if the box leaves nothing out.
pub spec fn points_held(query: Query) -> Int {
  if query.pending is some(band) { points_under(band.branches) } else { points_in(query.cubes) }
}

// Starts with a view of just the root. `box` is none if it misses the scan.
pub fn start(header: Header, box: CellBox?, budget: Size) -> Query {
  claim result.budget == budget
  claim if budget > 0 and box is some(cells) and is_boundless(cells) {
    leaves_nothing_out(result) and points_held(result) == header.point_count()
  }

  empty = Query { budget, cubes: [], pending: none }
  root = header.root else return empty
  cells = box else return empty
  if budget == 0 { return empty }

  Query { budget, cubes: [root], pending: Descent.first(header, cells) }
}

// Whether the view is as good as the budget allows.
pub fn Query.is_done(self) -> Bool { @pending is none }

// Returns the chunks that the next `refine` needs, in the file's order. There are none once it's
// done.
pub fn Query.wanted(self) -> List<ByteRange> { @pending?.wanted() else [] }

// Takes the bytes of each wanted range, in that order, and makes the view up to one band finer. If
// it fails, the query is unchanged, so the ranges can be fetched again.
pub fn Query.refine(edit self, chunks: [List<u8>]) fails BadFile {
  claim @budget == old @budget

  // No refinement loses a point or makes one up, even if it fails.
  claim if leaves_nothing_out(old self) {
    leaves_nothing_out(self) and points_held(self) == points_held(old self)
  }

  if @is_done() { return }
  if chunks.size != @wanted().size { fail :truncated }

  // A failure leaves the same band pending, so its roots are the view as it was.
  @advance(chunks.map(bytes => bytes[..]), shows_progress: true) catch reason {
    @show_pending()
    fail reason
  }

  @show_pending()
}

// Does all of the refining that's left, calling `fetch` for each chunk, and returns the last view.
pub fn Query.finish<E>(take self, fetch: fn(ByteRange) -> List<u8> fails E | BadFile) -> List<Cube>
    fails E | BadFile {
  claim if succeeds { result.size <= old @budget }
  claim if succeeds and leaves_nothing_out(old self) { points_in(result) == points_held(old self) }

  while not @is_done() {
    chunks = @wanted().map(range => fetch(range))
    @advance(chunks.map(bytes => bytes[..]), shows_progress: false)
  }

  take @cubes
}

// Does the same from a file that's in memory, without copying its chunks.
pub fn finish_in(take query: Query, file: [u8]) -> List<Cube> fails BadFile {
  claim if succeeds { result.size <= old query.budget }
  claim if succeeds and leaves_nothing_out(old query) {
    points_in(result) == points_held(old query)
  }

  while not query.is_done() {
    // No band loses a point or makes one up.
    invariant if leaves_nothing_out(old query) {
      leaves_nothing_out(query) and points_held(query) == points_held(old query)
    }

    query.advance(link.bytes_at(file, query.wanted()), shows_progress: false)
  }

  take query.cubes
}

// Reads the pending band. If the view ends there, it writes the view, and otherwise `cubes` is left
// with anything in it.
fn Query.advance(edit self, chunks: [[u8]], shows_progress: Bool) fails BadFile {
  claim @budget == old @budget
  claim if leaves_nothing_out(old self) {
    leaves_nothing_out(self) and points_held(self) == points_held(old self)
  }

  band = @pending else return
  bytes = chunks.sum(own => own.size)

  // The view usually grows a little less than it last did. Each cube takes at least a bit.
  guess = (F64(band.shown()) * @growth.pow(0.8)).to_int_clamped(0, min(@budget, 8 * bytes))
  is_near_budget = 4 * guess >= @budget
  if is_near_budget { @cubes.reserve_exact(@budget - @cubes.size) }
  is_needed = shows_progress or is_near_budget or band.height <= band.chunk_levels
  budget = @budget
  outcome = band.read(chunks, budget, edit @cubes, if is_needed { guess } else { 0 })

  var next: Descent? = none
  match take outcome {
    :below(below) => {
      @growth = F64(below.shown()) / F64(band.shown())
      next = below
    }

    :ending(ending) => {
      resize(edit @cubes, ending.size())
      ending.write(edit @cubes)
    }
  }

  if take replace(edit @pending, next) is some(done) { done.discard() }
}

fn Query.show_pending(edit self) {
  claim @budget == old @budget
  claim leaves_nothing_out(self) == leaves_nothing_out(old self)
    and points_held(self) == points_held(old self)

  band = @pending else return
  resize(edit @cubes, band.shown())
  band.write(edit @cubes)
}

fn resize(edit cubes: List<Cube>, size: Size) {
  claim cubes.size == size

  cubes.grow_to(size, cube.blank)
  cubes.truncate(size)
}
