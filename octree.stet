// Codes scanned points as a tree of occupied cubes, which gives a coarse view of the whole scan
// first and finer detail only in the boxes that are asked for.
//
//     file = octree.encode(points, 0.001)
//     cloud = octree.open(file)
//     for cube in cloud.view(file, box, 500_000) { draw(cloud.center_of(cube), cube.color) }
//
// A view is a list of cubes, each of which is drawn as one point. src/encoder.stet describes the
// format.

pub module

import ./src/cube { points_in }
import ./src/damage
import ./src/decoder
import ./src/encoder
import ./src/geometry
import ./src/grid
import ./src/header { Header }
import ./src/link
import ./src/planes as cutting
import ./src/query as queries
import ./src/viewpoint { Viewpoint }

pub type Position = geometry.Position
pub type Color = geometry.Color
pub type Point = geometry.Point
pub type Bounds = geometry.Bounds
pub type Cube = cube.Cube
pub type Cell = grid.Cell
pub type Height = grid.Height
pub type Count = cube.Count
pub type Chunking = encoder.Chunking
pub type ChunkLevels = header.ChunkLevels
pub type Eye = viewpoint.Eye
pub type Plane = cutting.Plane
pub type Query = queries.Query
pub type ByteRange = link.ByteRange
pub type BadScan = grid.BadScan
pub type BadFile = damage.BadFile
pub type BadCamera = viewpoint.BadCamera
pub type DifferentFile = queries.DifferentFile

// How many bytes `open` needs from the start of a file.
pub const header_size = header.header_size

// A box that has all of any scan in it.
pub const everywhere: Bounds = Bounds {
  low: Position { x: -F64.infinity(), y: -F64.infinity(), z: -F64.infinity() },
  high: Position { x: F64.infinity(), y: F64.infinity(), z: F64.infinity() },
}

// A box with swapped corners or a NaN is refused, as an empty view would hide the mistake.
pub data BadBox {}

BadBox is Shown {
  fn text(self) -> Text {
    "the box's low corner has to be at or below its high one, on each axis"
  }
}

// Returns the bytes of a file. `precision` is how wide the smallest cubes are, in the points'
// units. The order of the points makes no difference.
pub fn encode(points: [Point], precision: F64, chunking: Chunking = Chunking {}) -> List<u8>
    fails BadScan {
  claim if succeeds { header.states_count(result, points.size) }

  encoder.encode(points, precision, chunking)
}

// What a file's header says. It holds no chunks, so any number of views can share it.
pub type Cloud { header: Header }

// Takes a whole file, or just its first `header_size` bytes.
pub fn open(file: [u8]) -> Cloud fails BadFile { Cloud { header: Header.parse(file) } }

pub fn Cloud.point_count(self) -> Size { @header.point_count() }

pub fn Cloud.precision(self) -> F64 { @header.grid.precision }

// Returns the number of levels below the root.
pub fn Cloud.depth(self) -> Int { @header.grid.depth() }

// Returns the smallest box that has all of the cubes at full depth, or none for an empty scan.
pub fn Cloud.bounds(self) -> Bounds? {
  if @header.root is none { none } else { @header.grid.bounds() }
}

// Returns where a cube is. Each of its points is at or above `low`, and below `high`.
pub fn Cloud.bounds_of(self, of: Cube) -> Bounds { cube.bounds(of, @header.grid) }

pub fn Cloud.center_of(self, of: Cube) -> Position {
  Bounds { low, high } = @bounds_of(of)
  Position { x: (low.x + high.x) / 2.0, y: (low.y + high.y) / 2.0, z: (low.z + high.z) / 2.0 }
}

// Returns every cube at full depth, from a file that's in memory.
pub fn Cloud.decode(self, file: [u8]) -> List<Cube> fails BadFile {
  // The cubes' counts add up to the scan's, whatever bytes the file has.
  claim if succeeds { points_in(result) == @point_count() }

  decoder.decode(@header, @header.grid.cells_in(everywhere) else return [], file)
}

// Returns the best view of a box that has at most `budget` cubes, from a file that's in memory. The
// box includes its sides, which may be infinite.
//
// It looks past a level that doesn't fit for a finer one that does, and stops before any that has
// more than `search_limit` cubes in the box. By default that's 1,000,000 or four times the budget,
// whichever is larger. With a limit of the budget or less, it never looks ahead.
pub fn Cloud.view(
  self,
  file: [u8],
  box: Bounds,
  budget: Size,
  search_limit: Int? = none,
) -> List<Cube> fails BadBox | BadFile {
  claim if succeeds { result.size <= budget }
  claim if succeeds and box == everywhere and budget > 0 { points_in(result) == @point_count() }

  queries.finish_in(@query(box, budget, search_limit), file)
}

// Returns the same view, and calls `fetch` for just the chunks that it needs, in the file's order.
// `fetch` may fail with a BadFile, such as `:truncated`, as well as with failures of its own.
pub fn Cloud.read_view<E>(
  self,
  box: Bounds,
  budget: Size,
  fetch: fn(ByteRange) -> List<u8> fails E | BadFile,
  search_limit: Int? = none,
) -> List<Cube> fails E | BadFile | BadBox {
  claim if succeeds { result.size <= budget }
  claim if succeeds and box == everywhere and budget > 0 { points_in(result) == @point_count() }

  @query(box, budget, search_limit).finish(fetch)
}

// Starts the same view, for a caller that draws while it loads or fetches several chunks at once.
pub fn Cloud.query(self, box: Bounds, budget: Size, search_limit: Int? = none) -> Query
    fails BadBox {
  claim if succeeds { result.budget == budget }
  claim if succeeds and box == everywhere and budget > 0 {
    queries.leaves_nothing_out(result) and queries.points_held(result) == @point_count()
  }

  @plain_camera().query(box, budget, search_limit)
}

// Starts the same query, which shows those of an earlier one's cubes that are in view until it has
// as many of its own, or is done. That one may have a camera, and may still be loading. This reads
// nothing, and makes no difference to what's fetched, or to the last view.
//
// No stage is over budget or has a hole. So if those cubes are too many, or might leave out a point
// that has come into view, the query shows its own stages from the start.
pub fn Cloud.query_from(
  self,
  earlier: Query,
  box: Bounds,
  budget: Size,
  search_limit: Int? = none,
) -> Query fails BadBox | DifferentFile {
  claim if succeeds { result.budget == budget }

  @plain_camera().query_from(earlier, box, budget, search_limit)
}

fn Cloud.plain_camera(self) -> Camera { Camera { header: @header, viewpoint: Viewpoint.plain() } }

// A cloud as it's seen from an eye, or cut by planes, or both. It has each of the cloud's ways of
// asking for a view.
pub type Camera { header: Header, viewpoint: Viewpoint }

// With an eye, a view is finer where its cubes look larger. It leaves out any cube that's wholly
// behind one of the planes, of which there can be 16. This reads nothing, so make one for each
// frame.
pub fn Cloud.camera(self, eye: Eye? = none, planes: [Plane] = []) -> Camera fails BadCamera {
  Camera { header: @header, viewpoint: Viewpoint.new(eye, planes, @precision()) }
}

// Does what `Cloud.view` does, through the camera.
pub fn Camera.view(
  self,
  file: [u8],
  box: Bounds,
  budget: Size,
  search_limit: Int? = none,
) -> List<Cube> fails BadBox | BadFile {
  claim if succeeds { result.size <= budget }

  queries.finish_in(@query(box, budget, search_limit), file)
}

// Does what `Cloud.read_view` does. With an eye, `fetch` may have to go back in the file, but it's
// never asked for the same bytes twice.
pub fn Camera.read_view<E>(
  self,
  box: Bounds,
  budget: Size,
  fetch: fn(ByteRange) -> List<u8> fails E | BadFile,
  search_limit: Int? = none,
) -> List<Cube> fails E | BadFile | BadBox {
  claim if succeeds { result.size <= budget }

  @query(box, budget, search_limit).finish(fetch)
}

// Does what `Cloud.query` does.
pub fn Camera.query(self, box: Bounds, budget: Size, search_limit: Int? = none) -> Query
    fails BadBox {
  claim if succeeds { result.budget == budget }

  Bounds { low, high } = box
  if not (low.x <= high.x and low.y <= high.y and low.z <= high.z) { fail BadBox {} }
  queries.start(@header, @viewpoint, box, budget, search_limit)
}

// Does what `Cloud.query_from` does.
pub fn Camera.query_from(
  self,
  earlier: Query,
  box: Bounds,
  budget: Size,
  search_limit: Int? = none,
) -> Query fails BadBox | DifferentFile {
  claim if succeeds { result.budget == budget }

  alone = @query(box, budget, search_limit)
  queries.start_from(alone, earlier, @viewpoint, box)
}
