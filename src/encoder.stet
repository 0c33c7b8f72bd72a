// Turns points into a file.
//
// The tree's levels are cut into bands, and each band into chunks. A chunk has the subtrees of a
// run of neighboring cubes, down to the bottom of its band:
//
//   - each of its levels, from the top down (level.stet)
//   - unless it reaches full depth, a link to each of its child chunks (link.stet). In order, they
//     share out the cubes of its lowest level
//
// A file is a header (header.stet) and then the chunks, band by band and in tree order. So the
// start of a file is a coarse view of the whole scan, and a query with no eye only reads forward.

import masks
import parallel
import ./cube { Cube }
import ./geometry { Point }
import ./grid { BadScan, Cell, Grid, Height }
import ./header { ChunkLevels, Header, header_size, states_count }
import ./link { Link, link_size }
import ./tally { Scan, Tally }
import ./tree_order
import ./version { latest_version }

// How a tree is cut into chunks. Larger numbers mean fewer reads, and more bytes that a view reads
// but doesn't use. They don't affect what a view shows.
pub data Chunking {
  levels: ChunkLevels = 2,                     // How many levels a chunk has.
  cubes: Int where 1 <= it <= 1 << 30 = 4096,  // About how many cubes its lowest level has.
}

// A chunk that has no links yet, since its children have no places in the file.
type Draft { subtrees: u32, levels: List<u8>, children: Size }

// Some neighboring cubes of one height, and the chunks of each band below them, deepest band first.
type Drafted { roots: Tally, bands: List<List<Draft>> }

pub fn encode(points: [Point], precision: F64, chunking: Chunking) -> List<u8> fails BadScan {
  claim if succeeds { states_count(result, points.size) }

  grid = Grid.around(points, precision)
  (root, bands) = draft_tree(points, grid, chunking)
  (file, first_chunk) = lay_out(bands)
  header = Header {
    version: latest_version,
    grid,
    chunk_levels: chunking.levels,
    root,
    first_chunk,
  }

  var whole = take file
  start = header.bytes()
  whole[..header_size].copy_from(start)
  whole
}

// The sorted points are freed when this returns, before the file takes its own memory.
fn draft_tree(points: [Point], grid: Grid, chunking: Chunking) -> (Cube?, List<List<Draft>>) {
  claim (result.0?.count else 0) == points.size

  if points.is_empty() { return (none, []) }

  scan = Scan.of(tree_order.sort(points, grid))
  height = grid.depth()
  Drafted { roots, bands } = draft_chunk(scan, 0, points.size, height, chunking)
  root = Cube {
    corner: Cell { x: 0, y: 0, z: 0 },
    height,
    color: roots.color(0),
    count: points.size,
  }

  (root, if height == 0 { [] } else { bands })
}

// Codes everything below some cubes of one height, which hold the points from `start` up to `end`.
fn draft_chunk(scan: Scan, start: Size, end: Size, height: Height, chunking: Chunking) -> Drafted {
  decreases height

  bottom = band_bottom(height, chunking)
  var bands = List<List<Draft>>(), parts = List<Tally>(), children = 0
  if bottom == 0 {
    parts.push(Tally.of_cells(scan, start, end))
  } else {
    ranges = runs(scan.joins[start..end], bottom, chunking)
    children = ranges.size
    for child in take parallel.map(
      ranges,
      ((from, to)) => draft_chunk(scan, start + from, start + to, bottom, chunking),
    ) {
      Drafted { roots, bands: own } = take child
      parts.push(roots)
      bands.grow_to(own.size, [])
      for band, drafts in take own { bands[band].append(drafts) }
    }
  }

  // The levels are tallied from the bottom up, and stored from the top down.
  var roots = Tally.joined(parts)
  var levels = List.filled_by(height - bottom, level => roots.climb(scan, bottom + level))
  levels.reverse()
  bands.push([Draft { subtrees: u32(roots.size), levels: levels.flatten(), children }])
  Drafted { roots, bands }
}

fn band_bottom(top: Height, chunking: Chunking) -> Height { u8(max(Int(top) - chunking.levels, 0)) }

// Divides the points of some cubes of one height among chunks, and returns each one's range. Each
// of `joins` is the height at which a point joins the one before it.
simd fn runs(joins: [u8], height: Height, chunking: Chunking) -> List<(Int, Int)> {
  bottom = band_bottom(height, chunking)
  var ranges = List<(Int, Int)>(), end = 0
  while end < joins.size {
    var start = end, cubes = 1
    end += 1

    // Whole strides are counted at once, while the chunk is sure not to end in them.
    while end + stride <= joins.size {
      more = masks.bitmask_x64(k => joins[end + k] > bottom).count_ones()
      may_end = masks.bitmask_x64(k => joins[end + k] > height) != 0
      if cubes + more >= chunking.cubes and may_end { break }
      cubes += more
      end += stride
    }

    while end < joins.size and (cubes < chunking.cubes or joins[end] <= height) {
      cubes += Int(joins[end] > bottom)
      end += 1
    }

    // A small remainder isn't worth a read of its own.
    if 2 * cubes < chunking.cubes and ranges.pop() is some(previous) { start = previous.0 }
    ranges.push((start, end))
  }

  ranges
}

const stride = 64

// Returns a file with room for its header, and the first chunk's link.
fn lay_out(take bands: List<List<Draft>>) -> (List<u8>, Link?) {
  var end = header_size + bands.sum(band => band.sum(draft => draft.size()))
  var file = List.filled(end, u8(0)), links = List<Link>()

  // A chunk has its children's checksums, so the deepest band is written first.
  for band in take bands {
    end -= band.sum(draft => draft.size())
    var offsets: List<Int> = [end], first_links: List<Int> = [0]
    for index, draft in band {
      offsets.push(offsets[index] + draft.size())
      first_links.push(first_links[index] + draft.children)
    }

    links = parallel.map_parts(edit file, offsets, (index, edit chunk) => {
      draft = band[index]
      var own = List<u8>()
      for child in links[first_links[index]..first_links[index + 1]] { child.write(edit own) }
      chunk[..draft.levels.size].copy_from(draft.levels)
      chunk[draft.levels.size..].copy_from(own)
      Link.to(chunk, draft.subtrees, offsets[index])
    })
  }

  (file, links.first())
}

fn Draft.size(self) -> Int { @levels.size + link_size * @children }
