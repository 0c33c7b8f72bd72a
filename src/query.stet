// Goes down the tree inside a box, to the deepest level that fits a budget.
//
// A coarse cube can touch the box while its points lie outside, so a level that doesn't fit may
// have one below it that does. A query looks ahead for that, through levels of up to its search
// limit. With an eye, steps take the place of levels.
//
// A query that starts from an earlier one does just what it would alone, behind that one's cubes.

import parallel
import ./chunk { points_under, shown_by }
import ./cube { Cube, points_in }
import ./damage { BadFile }
import ./descent { Descent, Outcome }
import ./frontier { Frontier }
import ./geometry { Bounds }
import ./header { Header }
import ./link { ByteRange }
import ./region { Region, box_of, first_covered, work_limit }
import ./shape { is_boundless }
import ./sight { Sight }
import ./viewpoint { Viewpoint }

// A view that's being refined. It does no reading itself: fetch the ranges that `wanted` returns,
// in any way and any order, and pass them to `refine`. `cubes` can be drawn at any time.
pub type Query {
  pub readonly budget: Size,
  search_limit: Int,
  pub readonly cubes: List<Cube>,  // The view so far, in tree order.
  pending: Pending?,
  growth: F64 = 1.0,  // How many times more cubes were in view after the last band than before it.
  header: Header,
  region: Region,           // Unless the budget is 0, `cubes` hold each point that's in here.
  hidden: Picture? = none,  // Its own view so far, while `cubes` are an earlier query's.
}
  claim @cubes.size <= @budget <= @search_limit

  // An earlier query's cubes are only shown until it has as many of its own, or is done.
  claim if @hidden is some(own) { own.cubes.size < @cubes.size and @pending is not none }

  // No band is read for more cubes than the search limit, and a whole scan is never looked through.
  claim if @pending is some(:band(band)) {
    shown_by(band.branches) <= if is_boundless(band.box) { @budget } else { @search_limit }
  }

  claim if @pending is some(:step(step)) { step.nodes.count() <= @search_limit }

// Some cubes, and a region in which they hold each point.
type Picture { cubes: List<Cube>, region: Region }

// A view with an eye or planes goes by steps, and any other by bands.
type Pending = band(Descent) | step(Frontier)

// Returns how many cubes are in view before the next chunks are read.
fn Pending.shown(self) -> Size {
  match self {
    :band(band) => band.shown()
    :step(step) => step.nodes.size()
  }
}

pub spec fn leaves_nothing_out(query: Query) -> Bool {
  query.pending is none or (query.pending is some(:band(band)) and is_boundless(band.box))
}

spec fn is_looking_ahead(query: Query) -> Bool {
  match query.pending {
    some(:band(band)) => shown_by(band.branches) > query.budget
    some(:step(step)) => step.nodes.count() > query.budget
    none => false
  }
}

// How many points the cubes in view hold, if the box leaves nothing out.
pub spec fn points_held(query: Query) -> Int {
  if query.pending is some(:band(band)) {
    points_under(band.branches)
  } else {
    points_in(query.cubes)
  }
}

// Returns the query as it would be if it hadn't started from an earlier one.
pub spec fn as_if_alone(query: Query) -> Query {
  own = query.hidden else return query
  Query { ..query, cubes: own.cubes, region: own.region, hidden: none }
}

// Starts with a view of just the root.
pub fn start(
  header: Header,
  viewpoint: Viewpoint,
  box: Bounds,
  budget: Size,
  given_limit: Int?,
) -> Query {
  claim result.budget == budget and result.hidden is none
  claim if budget > 0
      and viewpoint.is_plain()
      and header.grid.cells_in(box) is some(cells)
      and is_boundless(cells) {
    leaves_nothing_out(result) and points_held(result) == header.point_count()
  }

  search_limit = max(given_limit else max(1_000_000, 4 * budget), budget)
  asked = Region { box, planes: viewpoint.planes }
  empty = Query { budget, search_limit, cubes: [], pending: none, header, region: asked }
  root = header.root else return empty
  cells = header.grid.cells_in(box) else return empty
  sight = Sight.new(header.grid, viewpoint)
  if budget == 0 or sight.misses_the_scan() { return empty }

  pending = if viewpoint.is_plain() {
    Descent.first(header, cells).map(band => Pending.band(band))
  } else {
    Frontier.first(header, sight, cells).map(step => Pending.step(step))
  }

  // A view has all of each cell that its box touches.
  region = Region { ..asked, box: box_of(cells, header.grid) }
  Query { budget, search_limit, cubes: [root], pending, header, region }
}

// A query's cubes only mean anything in the file that they're from.
pub data DifferentFile {}

DifferentFile is Shown {
  fn text(self) -> Text {
    "the earlier query is of a different file, as its header isn't the same"
  }
}

// Makes a new query show those of an earlier one's cubes that are in view, unless they'd be over
// its budget or might leave a hole. `viewpoint` and `box` are what it was started with.
pub fn start_from(take query: Query, earlier: Query, viewpoint: Viewpoint, box: Bounds) -> Query
    fails DifferentFile {
  proved require query.hidden is none
  claim fails == (earlier.header != old query.header)
  claim if succeeds { identical(as_if_alone(result), old query) }

  // It makes up no cube, count or color.
  claim if succeeds and result.cubes != old query.cubes {
    every own in result.cubes { earlier.cubes.has(own) }
  }

  header = query.header
  if earlier.header != header { fail DifferentFile {} }
  if query.is_done() { return query }
  cells = header.grid.cells_in(box) else panic("it would be done if its box missed the scan")

  // An earlier plane may keep all of the box, and yet cut the cells at its sides.
  regions: List<Region> = [query.region, Region { ..query.region, box }]
  work = work_limit(earlier.cubes.size)
  covered = first_covered(regions, earlier.cubes, earlier.region, header, work) else return query
  sight = Sight.new(header.grid, viewpoint)
  kept = parallel.filter(earlier.cubes, own => sight.share_of(own, cells) is not :nothing)
  if kept.size > query.budget { return query }

  query.show_kept(Picture { cubes: kept, region: covered })
  query
}

// Shows an earlier query's cubes in place of its own, if it has fewer and isn't done.
fn Query.show_kept(edit self, take kept: Picture?) {
  proved require @hidden is none, if kept is some(picture) { picture.cubes.size <= @budget }

  picture = take kept else return
  if @cubes.size < picture.cubes.size and not @is_done() { @hidden = @swap_picture(picture) }
}

// Undoes that, and returns what it was showing of the earlier query's.
fn Query.show_own(edit self) -> Picture? { @swap_picture(try @hidden.take()) }

fn Query.swap_picture(edit self, take picture: Picture) -> Picture {
  proved require @hidden is none, picture.cubes.size <= @budget

  Picture { cubes, region } = take picture
  Picture { cubes: replace(edit @cubes, cubes), region: replace(edit @region, region) }
}

// Whether the view is as good as the budget allows.
pub fn Query.is_done(self) -> Bool { @pending is none }

// Returns the chunks that the next `refine` needs, in the file's order. There are none once it's
// done.
pub fn Query.wanted(self) -> List<ByteRange> {
  match @pending {
    some(:band(band)) => band.wanted()
    some(:step(step)) => step.wanted()
    none => []
  }
}

// Takes the bytes of each wanted range, in that order, and reads as far as they go. While the query
// looks ahead, its view stays the same until it finds a finer one. If this fails, the query is
// unchanged, so the ranges can be fetched again.
pub fn Query.refine(edit self, chunks: [List<u8>]) fails BadFile {
  claim @budget == old @budget

  // No refinement loses a point or makes one up, even if it fails.
  claim if leaves_nothing_out(old self) {
    leaves_nothing_out(self) and points_held(self) == points_held(old self)
  }

  claim if fails and is_looking_ahead(old self) { @cubes == old @cubes }

  if @is_done() { return }
  if chunks.size != @wanted().size { fail :truncated }

  kept = @show_own()

  // A failure leaves the same band pending, so its roots are the view as it was, if they fit.
  @advance(chunks.map(bytes => bytes[..]), shows_progress: true) catch reason {
    @show_pending()
    @show_kept(kept)
    fail reason
  }

  @show_pending()
  @show_kept(kept)
}

// Does all of the refining that's left, calling `fetch` for each chunk, and returns the last view.
pub fn Query.finish<E>(take self, fetch: fn(ByteRange) -> List<u8> fails E | BadFile) -> List<Cube>
    fails E | BadFile {
  claim if succeeds { result.size <= old @budget }
  claim if succeeds and leaves_nothing_out(old self) { points_in(result) == points_held(old self) }

  _ = @show_own()
  while not @is_done() {
    chunks = @wanted().map(range => fetch(range))
    @advance(chunks.map(bytes => bytes[..]), shows_progress: false)
  }

  take @cubes
}

// Does the same from a file that's in memory, without copying its chunks.
pub fn finish_in(take query: Query, file: [u8]) -> List<Cube> fails BadFile {
  claim if succeeds { result.size <= old query.budget }
  claim if succeeds and leaves_nothing_out(old query) {
    points_in(result) == points_held(old query)
  }

  _ = query.show_own()
  while not query.is_done() {
    // No band loses a point or makes one up.
    invariant if leaves_nothing_out(old query) {
      leaves_nothing_out(query) and points_held(query) == points_held(old query)
    }

    query.advance(link.bytes_at(file, query.wanted()), shows_progress: false)
  }

  take query.cubes
}

// Reads the wanted chunks. If that leaves a band or a step pending that fits the budget, `cubes` is
// left with anything in it, and otherwise with the best view so far.
fn Query.advance(edit self, chunks: [[u8]], shows_progress: Bool) fails BadFile {
  proved require @hidden is none
  claim @budget == old @budget and @hidden is none
  claim if leaves_nothing_out(old self) {
    leaves_nothing_out(self) and points_held(self) == points_held(old self)
  }

  claim if fails { identical(@pending, old @pending) }
  claim if fails and is_looking_ahead(old self) { @cubes == old @cubes }

  if @pending is some(:step(step)) {
    frontier.Outcome { ending, next } = step.read(chunks, @budget, @search_limit)
    if ending is some(nodes) {
      resize(edit @cubes, nodes.size())
      nodes.write(edit @cubes)
    }

    @pending = if take next is some(own) { :step(own) } else { none }
    return
  }

  some(:band(band)) = @pending else return
  bytes = chunks.sum(own => own.size)

  // While it looks ahead, nothing but `cubes` has the view, so that has to outlast a failure.
  is_looking = band.shown() > @budget

  // The view usually grows a little less than it last did. Each cube takes at least a bit.
  guess = (F64(band.shown()) * @growth.pow(0.8)).to_int_clamped(0, min(@budget, 8 * bytes))
  is_near_budget = 4 * guess >= @budget
  if is_near_budget { @cubes.reserve_exact(@budget - @cubes.size) }
  is_needed = shows_progress or is_near_budget or band.bottom() == 0
  room = if is_needed and not is_looking { guess } else { 0 }
  (budget, search_limit) = (@budget, @search_limit)
  Outcome { ending, below } = band.read(chunks, budget, search_limit, edit @cubes, room)
  if take ending is some(finer) {
    var cubes = if is_looking { List<Cube>() } else { replace(edit @cubes, []) }
    resize(edit cubes, finer.size())
    finer.write(edit cubes)
    @cubes = cubes
  }

  if below is some(next) { @growth = F64(next.shown()) / F64(band.shown()) }
  pending: Pending? = if take below is some(next) { :band(next) } else { none }
  if take replace(edit @pending, pending) is some(:band(done)) { done.discard() }
}

// Shows the pending band's roots or step's cubes, unless they're only being looked past.
fn Query.show_pending(edit self) {
  proved require @hidden is none
  claim @budget == old @budget and @hidden is none
  claim identical(@pending, old @pending)
  claim if @pending is not some(:step(_)) { points_held(self) == points_held(old self) }
  claim if is_looking_ahead(old self) { @cubes == old @cubes }

  pending = @pending else return
  if pending.shown() > @budget { return }
  resize(edit @cubes, pending.shown())
  match pending {
    :band(band) => band.write(edit @cubes)
    :step(step) => step.nodes.write(edit @cubes)
  }
}

fn resize(edit cubes: List<Cube>, size: Size) {
  claim cubes.size == size

  cubes.grow_to(size, cube.blank)
  cubes.truncate(size)
}
