// Turns points into a file.
//
// The tree's levels are cut into bands, and each band into chunks. A chunk has the subtrees of a
// run of neighboring cubes, down to the bottom of its band:
//
//   - each of its levels, from the top down (level.stet)
//   - unless it reaches full depth, a link to each of its child chunks (link.stet). In order, they
//     share out the cubes of its lowest level
//
// A file is a header (header.stet) and then the chunks, band by band and in tree order. So the
// start of a file is a coarse view of the whole scan, and a query only ever reads forward.

import parallel
import ./geometry { Point }
import ./grid { BadScan, Grid, Height }
import ./header { ChunkLevels, Header, header_size }
import ./level
import ./link { Link, link_size }
import ./tally { Tally }
import ./tree_order { Sample, joining_height }

// How a tree is cut into chunks. Larger numbers mean fewer reads, and more bytes that a view reads
// but doesn't use. They don't affect what a view shows.
pub data Chunking {
  levels: ChunkLevels = 2,                     // How many levels a chunk has.
  cubes: Int where 1 <= it <= 1 << 30 = 4096,  // About how many cubes its lowest level has.
}

// A chunk that has no links yet, since its children have no places in the file.
type Draft { subtrees: u32, levels: List<u8>, children: List<Draft> }

pub fn encode(points: [Point], precision: F64, chunking: Chunking) -> List<u8> fails BadScan {
  grid = Grid.around(points, precision)
  var samples =
    parallel.map(points, point => Sample { cell: grid.cell_of(point.position), color: point.color })

  tree_order.sort(edit samples)
  joins = parallel.filled_by(samples.size, index => {
    u8(joining_height(samples[max(index - 1, 0)].cell, samples[index].cell))
  })

  (draft, top) = draft_chunk(samples, joins, grid.depth(), chunking)
  var file = List.filled(header_size, u8(0))
  first_chunk: Link? = if grid.depth() > 0 { append_chunks(draft, edit file) } else { none }
  header = Header { grid, chunk_levels: chunking.levels, root: top.cubes.first(), first_chunk }
  file[..header_size].copy_from(header.bytes())
  file
}

// Codes everything below some cubes of one height, given their sorted samples, and returns those
// cubes too. Each of `joins` is the height at which a sample joins the one before it.
fn draft_chunk(
  samples: [Sample],
  joins: [u8],
  height: Height,
  chunking: Chunking,
) -> (Draft, Tally) {
  decreases height

  bottom = band_bottom(height, chunking)
  var children = List<Draft>(), lowest = Tally.with_room(0)
  if bottom == 0 {
    lowest = Tally.of_cells(samples)
  } else {
    parts = parallel.map(runs(joins, bottom, chunking), ((start, end)) => {
      draft_chunk(samples[start..end], joins[start..end], bottom, chunking)
    })

    lowest = Tally.with_room(parts.sum(part => part.1.cubes.size))
    for (child, roots) in take parts {
      children.push(child)
      lowest.extend(roots)
    }
  }

  // The levels are tallied from the bottom up, and stored from the top down.
  var levels = List<List<u8>>(), tally = take lowest
  for above in bottom + 1..=height {
    parents = tally.parents(above)
    var bytes = List<u8>()
    level.write(parents.cubes, tally.cubes, edit bytes)
    levels.insert(0, bytes)
    tally = parents
  }

  (Draft { subtrees: u32(tally.cubes.size), levels: levels.flatten(), children }, tally)
}

fn band_bottom(top: Height, chunking: Chunking) -> Height { u8(max(Int(top) - chunking.levels, 0)) }

// Divides the samples of some cubes of one height among chunks, and returns each one's range.
fn runs(joins: [u8], height: Height, chunking: Chunking) -> List<(Int, Int)> {
  bottom = band_bottom(height, chunking)
  var ranges = List<(Int, Int)>(), end = 0
  while end < joins.size {
    var start = end, cubes = 1
    end += 1
    while end < joins.size and (cubes < chunking.cubes or joins[end] <= height) {
      cubes += Int(joins[end] > bottom)
      end += 1
    }

    // A small remainder isn't worth a read of its own.
    if 2 * cubes < chunking.cubes and ranges.pop() is some(previous) { start = previous.0 }
    ranges.push((start, end))
  }

  ranges
}

// Appends a chunk and all that are below it, and returns its link.
fn append_chunks(first: Draft, edit file: List<u8>) -> Link {
  var band_sizes = List<Int>(), offsets = List<Int>(), end = file.size
  measure(first, 0, edit band_sizes)
  for size in band_sizes {
    offsets.push(end)
    end += size
  }

  file.grow_to(end, 0)
  place(first, edit offsets, edit file)
}

fn measure(draft: Draft, band: Int, edit band_sizes: List<Int>) {
  band_sizes.grow_to(band + 1, 0)
  band_sizes[band] += draft.levels.size + link_size * draft.children.size
  for child in draft.children { measure(child, band + 1, edit band_sizes) }
}

// `offsets` has the next free place in the chunk's own band, and in each band below it.
fn place(draft: Draft, edit offsets: [Int], edit file: [u8]) -> Link {
  var links = List<u8>()
  for child in draft.children { place(child, edit offsets[1..], edit file).write(edit links) }

  start = offsets[0]
  offsets[0] += draft.levels.size + links.size
  edit chunk = file[start..offsets[0]]
  chunk[..draft.levels.size].copy_from(draft.levels)
  chunk[draft.levels.size..].copy_from(links)
  Link.to(chunk, draft.subtrees, start)
}
