// Sorts points into tree order, so that each cube's points are next to each other.
//
// A long list is divided among cubes a few levels down, on all cores, until each part fits in a
// core's cache. A part is then sorted by keys of 64 bits, with vector instructions.

import parallel
import sorted/numbers
import ./geometry { Color }
import ./grid { Cell }

// A point that has been put on the grid.
pub data Sample { cell: Cell, color: Color }

const blank = Sample { cell: Cell { x: 0, y: 0, z: 0 }, color: Color { red: 0, green: 0, blue: 0 } }

// A key has three bits for each of its levels, and then the sample's index.
const key_levels = 16
const index_bits = 16

const bucket_levels = 4
const bucket_count = 1 << (3 * bucket_levels)

// Some samples in order of their buckets. Bucket b is from starts[b] up to starts[b + 1].
type Block { samples: List<Sample>, starts: List<u32> }

// Tests pass a smaller `part_size`, so that a short list takes every path.
pub fn sort(edit samples: [Sample], part_size: Size = 1 << index_bits) {
  require 1 <= part_size <= 1 << index_bits

  height = common_height(samples)
  if height == 0 { return }
  if samples.size <= part_size { return sort_by_keys(edit samples, height) }

  starts = divide(edit samples, max(height - bucket_levels, 0), 2 * part_size)

  // allow(may-not-terminate): each part is in a cube four levels down, so this goes at most 8 deep.
  parallel.parts(edit samples, starts, (_, edit part) => sort(edit part, part_size))
}

// Returns the height of the smallest cube that holds both cells.
pub fn joining_height(a: Cell, b: Cell) -> Int { differences(a, b).bit_width() }

fn differences(a: Cell, b: Cell) -> u32 { (a.x ^ b.x) | (a.y ^ b.y) | (a.z ^ b.z) }

// Returns the height of the smallest cube that holds all of the samples.
fn common_height(samples: [Sample]) -> Int {
  first = samples.first() else return 0
  parallel
    .reduce(
      samples,
      u32(0),
      (bits, sample) => bits | differences(sample.cell, first.cell),
      (a, b) => a | b,
    )
    .bit_width()
}

// Groups the samples by their cubes of a given height, and returns where each group starts.
fn divide(edit samples: [Sample], height: Int, block_size: Size) -> List<Int> {
  blocks = parallel.map(samples.chunks(block_size).list(), block => Block.of(block, height))
  var starts = List.filled(bucket_count + 1, 0)
  for block in blocks {
    for bucket, start in block.starts { starts[bucket] += start }
  }

  parallel.parts(edit samples, starts, (bucket, edit part) => {
    if part.is_empty() { return }
    var filled = 0
    for block in blocks {
      piece = block.samples[block.starts[bucket]..block.starts[bucket + 1]]
      part[filled..filled + piece.size].copy_from(piece)
      filled += piece.size
    }
  })

  starts
}

fn Block.of(samples: [Sample], height: Int) -> Block {
  buckets = samples.map(sample => u16(octants(sample.cell, height, bucket_levels)))

  // Each entry begins as its bucket's end, and moves down to the start as the bucket is filled.
  var starts = List.filled(bucket_count + 1, u32(0))
  for bucket in buckets { starts[bucket] += 1 }
  for bucket in 0..bucket_count { starts[bucket + 1] += starts[bucket] }

  var sorted = List.filled(samples.size, blank)
  for index, bucket in buckets {
    starts[bucket] -= 1
    sorted[starts[bucket]] = samples[index]
  }

  Block { samples: sorted, starts }
}

// Sorts samples that all lie in one cube of the given height.
fn sort_by_keys(edit samples: [Sample], height: Int) {
  lowest = max(height - key_levels, 0)
  var keys = List.filled_by(samples.size, index => {
    cell = samples[index].cell
    path = (octants(cell, lowest + 8, 8) << 24) | octants(cell, lowest, 8)
    (path << index_bits) | u64(index)
  })

  numbers.sort_u64s(edit keys)
  unsorted = copy samples
  for index, key in keys {
    samples[index] = unsorted[Int(key & ((1 << index_bits) - 1))]
  }

  if lowest == 0 { return }

  // The keys had no room for the lowest levels, so samples with equal keys aren't in order yet.
  var start = 0
  for end in 1..=keys.size {
    if end < keys.size and keys[end] >> index_bits == keys[start] >> index_bits { continue }

    // allow(may-not-terminate): two keys cover all 32 levels, so this goes only one call deeper.
    if end - start > 1 { sort_by_keys(edit samples[start..end], lowest) }
    start = end
  }
}

// Returns the octants of up to 8 cubes above a cell, from the given height up, in three bits each.
inline fn octants(cell: Cell, height: Int, levels: Int) -> u64 {
  require 0 <= height < 64, 0 <= levels <= 8

  mask = (1 << levels) - 1
  x = spread[(Int(cell.x) >> height) & mask]
  y = spread[(Int(cell.y) >> height) & mask]
  z = spread[(Int(cell.z) >> height) & mask]
  u64(x) | (u64(y) << 1) | (u64(z) << 2)
}

// Each byte, with its bits moved to three times their positions.
const spread: List<u32> = List.filled_by(256, byte => {
  var bits = u32(0)
  for position in 0..8 { bits |= u32((byte >> position) & 1) << (3 * position) }
  bits
})
