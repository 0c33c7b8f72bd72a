// A view that's loaded in stages, which may start by showing an earlier query's cubes.
//
// progress.stet finds the query's own view. While earlier cubes are being reused, that goes on just
// as it would alone, out of sight.

import parallel
import ./bands { Bands }
import ./cube { Cube, points_in }
import ./damage { BadFile }
import ./frontier { Frontier }
import ./geometry { Bounds }
import ./header { Header }
import ./link { ByteRange }
import ./progress { Progress, by_bands, by_steps }
import ./region { Region, box_of, first_covered, work_limit }
import ./shape { is_boundless }
import ./sight { Sight }
import ./viewpoint { Viewpoint }

// A view that's being refined. It does no reading itself: fetch the ranges that `wanted` returns,
// in any way and any order, and pass them to `refine`. `cubes` can be drawn at any time.
pub type Query {
  pub readonly budget: Size,
  search_limit: Int,
  header: Header,
  progress: Progress,

  // These two are always what it shows, whether that's its own view or an earlier query's.
  pub readonly cubes: List<Cube>,  // The view so far, in tree order.
  region: Region,  // Unless the budget is 0, `cubes` hold each point that's in here.

  // Its own view so far, while it's reusing an earlier query's. Once it shows this, it never goes
  // back.
  waiting: Picture? = none,
}
  claim @cubes.size <= @budget <= @search_limit
  claim @progress.keeps_to(@budget, @search_limit)

  // An earlier query's cubes are only shown until it has as many of its own, or is done.
  claim if @waiting is some(own) { own.cubes.size < @cubes.size and @progress is not :done }

// Some cubes, and a region in which they hold each point.
type Picture { cubes: List<Cube>, region: Region }

pub spec fn leaves_nothing_out(query: Query) -> Bool { query.progress.leaves_nothing_out() }

// How many points the cubes in view hold, if the box leaves nothing out.
pub spec fn points_held(query: Query) -> Int { query.progress.points_held(query.cubes) }

// Returns the query as it would be if it hadn't started from an earlier one.
pub spec fn as_if_alone(query: Query) -> Query {
  own = query.waiting else return query
  Query { ..query, cubes: own.cubes, region: own.region, waiting: none }
}

// Starts with a view of just the root.
pub fn start(
  header: Header,
  viewpoint: Viewpoint,
  box: Bounds,
  budget: Size,
  given_limit: Int?,
) -> Query {
  claim result.budget == budget and result.waiting is none
  claim if budget > 0
      and viewpoint.is_plain()
      and header.grid.cells_in(box) is some(cells)
      and is_boundless(cells) {
    leaves_nothing_out(result) and points_held(result) == header.point_count()
  }

  search_limit = max(given_limit else max(1_000_000, 4 * budget), budget)
  asked = Region { box, planes: viewpoint.planes }
  empty = Query { budget, search_limit, header, progress: :done, cubes: [], region: asked }
  root = header.root else return empty
  cells = header.grid.cells_in(box) else return empty
  sight = Sight.new(header.grid, viewpoint)
  if budget == 0 or sight.misses_the_scan() { return empty }

  progress = if viewpoint.is_plain() {
    by_bands(Bands.first(header, cells))
  } else {
    by_steps(Frontier.first(header, sight, cells))
  }

  // A view has all of each cell that its box touches.
  region = Region { ..asked, box: box_of(cells, header.grid) }
  Query { budget, search_limit, header, progress, cubes: [root], region }
}

// A query's cubes only mean anything in the file that they're from.
pub data DifferentFile {}

DifferentFile is Shown {
  fn text(self) -> Text {
    "the earlier query is of a different file, as its header isn't the same"
  }
}

// Makes a new query show those of an earlier one's cubes that are in view, unless they'd be over
// its budget or might leave a hole. `viewpoint` and `box` are what it was started with.
pub fn start_from(take query: Query, earlier: Query, viewpoint: Viewpoint, box: Bounds) -> Query
    fails DifferentFile {
  proved require query.waiting is none
  claim fails == (earlier.header != old query.header)
  claim if succeeds { identical(as_if_alone(result), old query) }

  // It makes up no cube, count or color.
  claim if succeeds and result.cubes != old query.cubes {
    every own in result.cubes { earlier.cubes.has(own) }
  }

  header = query.header
  if earlier.header != header { fail DifferentFile {} }
  if query.is_done() { return query }
  cells = header.grid.cells_in(box) else panic("it would be done if its box missed the scan")

  // An earlier plane may keep all of the box, and yet cut the cells at its sides.
  regions: List<Region> = [query.region, Region { ..query.region, box }]
  work = work_limit(earlier.cubes.size)
  covered = first_covered(regions, earlier.cubes, earlier.region, header, work) else return query
  sight = Sight.new(header.grid, viewpoint)
  reused = parallel.filter(earlier.cubes, own => sight.share_of(own, cells) is not :nothing)
  if not (query.cubes.size < reused.size <= query.budget) { return query }

  own = Picture { cubes: query.cubes, region: query.region }
  Query { ..query, cubes: reused, region: covered, waiting: own }
}

// Whether the view is as good as the budget allows.
pub fn Query.is_done(self) -> Bool { @progress is :done }

// Returns the chunks that the next `refine` needs, in the file's order. There are none once it's
// done.
pub fn Query.wanted(self) -> List<ByteRange> { @progress.wanted() }

// Takes the bytes of each wanted range, in that order, and reads as far as they go. While the query
// looks ahead, its view stays the same until it finds a finer one. If this fails, the query is
// unchanged, so the ranges can be fetched again.
pub fn Query.refine(edit self, chunks: [List<u8>]) fails BadFile {
  claim @budget == old @budget

  // No refinement loses a point or makes one up, even if it fails.
  claim if leaves_nothing_out(old self) {
    leaves_nothing_out(self) and points_held(self) == points_held(old self)
  }

  claim if fails and (old @progress).is_looking_ahead(@budget) { @cubes == old @cubes }

  if @is_done() { return }
  if chunks.size != @wanted().size { fail :truncated }

  edit own_cubes = if edit @waiting is some(own) { own.cubes } else { @cubes }
  bytes = chunks.map(chunk => chunk[..])
  @progress.advance(bytes, @budget, @search_limit, edit own_cubes, shows_progress: true)

  has_caught_up = own_cubes.size >= @cubes.size or @progress is :done
  if has_caught_up and take @waiting.take() is some(own) {
    (@cubes, @region) = (own.cubes, own.region)
  }
}

// Does all of the refining that's left, calling `fetch` for each chunk, and returns the last view.
pub fn Query.finish<E>(take self, fetch: fn(ByteRange) -> List<u8> fails E | BadFile) -> List<Cube>
    fails E | BadFile {
  claim if succeeds { result.size <= old @budget }
  claim if succeeds and leaves_nothing_out(old self) { points_in(result) == points_held(old self) }

  (budget, search_limit) = (@budget, @search_limit)
  var (progress, cubes) = @own_part()
  while progress is not :done {
    chunks = progress.wanted().map(range => fetch(range))
    bytes = chunks.map(chunk => chunk[..])
    progress.advance(bytes, budget, search_limit, edit cubes, shows_progress: false)
  }

  cubes
}

// Does the same from a file that's in memory, without copying its chunks.
pub fn finish_in(take query: Query, file: [u8]) -> List<Cube> fails BadFile {
  claim if succeeds { result.size <= old query.budget }
  claim if succeeds and leaves_nothing_out(old query) {
    points_in(result) == points_held(old query)
  }

  Query { budget, search_limit, .. } = query
  var (progress, cubes) = query.own_part()
  while progress is not :done {
    // No band loses a point or makes one up.
    invariant if leaves_nothing_out(old query) {
      progress.leaves_nothing_out() and progress.points_held(cubes) == points_held(old query)
    }

    bytes = link.bytes_at(file, progress.wanted())
    progress.advance(bytes, budget, search_limit, edit cubes, shows_progress: false)
  }

  cubes
}

// Returns its progress and its own view, and frees any cubes that it was reusing.
fn Query.own_part(take self) -> (Progress, List<Cube>) {
  Query { progress, cubes, waiting, .. } = take self
  (progress, if take waiting is some(own) { own.cubes } else { cubes })
}
