// Why a block's pieces have just the keys of its points.

part of block

pub proof fn pieces_hold_the_points(
  block: Block,
  points: [Point],
  cells: Grid,
  height: BucketHeight,
  start: Int,
  grouped: [u64],
) {
  require block.is_of(points, cells, height, start), has_at(grouped, start, block.plan().output())
  require 0 <= start <= grouped.size - points.size
  claim are_within(block.pieces, grouped)
    and hold_just(block.pieces, grouped, points, cells, height)

  prove every bin in 0..block.pieces.size {
    0 <= block.pieces[bin].start <= grouped.size - block.pieces[bin].size
      and every key in block.pieces[bin].keys_in(grouped) {
        any point in points { is_key_of(point, cells, height, block.pieces[bin].path, key) }
      }
  } by {
    piece_has_its_keys(block, grouped, bin, 0)
    prove every key in block.pieces[bin].keys_in(grouped) {
      any point in points { is_key_of(point, cells, height, block.pieces[bin].path, key) }
    } by {
      piece_has_its_keys(block, grouped, bin, key)
    }
  }

  prove every i in 0..points.size {
    any piece in block.pieces { piece.holds(grouped, points[i], cells, height) }
  } by {
    if block.names.find(block.buckets[i]) is some(bin) {
      piece_has_its_keys(block, grouped, bin, block.keys[i])
    }
  }
}

proof fn piece_has_its_keys(block: Block, grouped: [u64], bin: Int, key: u64) {
  spec plan = block.plan()

  require 0 <= block.start <= grouped.size - plan.output().size,
    has_at(grouped, block.start, plan.output()),
    0 <= bin < block.pieces.size

  spec piece = block.pieces[bin]
  claim 0 <= piece.start <= grouped.size - piece.size
  claim piece.keys_in(grouped).has(key) == any i in 0..block.keys.size {
    block.buckets[i] == block.names[bin] and block.keys[i] == key
  }

  scatter.bin_is_in_place(plan, bin, block.pieces.size)
  scatter.picked_has_its_items(block.keys, block.buckets, block.names[bin], block.keys.size, key)
}

pub proof fn joined_pieces_hold_both(
  pieces: [Piece],
  more: [Piece],
  source: [u64],
  points: [Point],
  others: [Point],
  cells: Grid,
  height: BucketHeight,
) {
  require hold_just(pieces, source, points, cells, height),
    hold_just(more, source, others, cells, height)
  claim hold_just(pieces + more, source, points + others, cells, height)
}

proof fn run_goes_on(ends: [u32], buckets: [u64], mask: u64, at: Int, start: Int, last: Int) {
  require is_in_open_run(ends, buckets, start), has_changes(mask, buckets, at, start)
  require at <= start <= last <= at + 64, every k in 0..last - at { not has_bit(mask, k) }
  decreases last - start
  claim is_in_open_run(ends, buckets, last)

  if start < last { run_goes_on(ends, buckets, mask, at, start, last - 1) }
}
