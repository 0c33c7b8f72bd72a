// Why the sort keeps just the points that it's given.

part of tree_order

// Whether these are where the parts of a list start, and then its size.
spec fn are_bounds(starts: [Int], size: Int) -> Bool {
  starts.size > 0
    and starts[0] == 0
    and starts[starts.size - 1] == size
    and every j in 0..starts.size {
      0 <= starts[j] <= size and every i in 0..j { starts[i] <= starts[j] }
    }
}

// Whether a block that writes anything at an index writes this key.
spec fn puts(known: Block?, index: Int, key: u64) -> Bool {
  opaque

  known is some(own) and (own.plan().output().get(index) else key) == key
}

spec fn are_grouped(
  points: [Point],
  cells: Grid,
  height: BucketHeight,
  starts: [Int],
  grouped: [u64],
  done: Int,
) -> Bool {
  done < starts.size and every i in 0..done {
    every at in 0..grouped.size {
      if starts[i] <= at < starts[i + 1] {
        puts(block_at(points, cells, height, starts, i), at - starts[i], grouped[at])
      }
    }
  }
}

proof fn block_is_grouped(
  points: [Point],
  cells: Grid,
  height: BucketHeight,
  starts: [Int],
  grouped: [u64],
  index: Int,
  pieces: [Piece],
) {
  require are_bounds(starts, points.size), grouped.size == points.size, 0 <= index < starts.size - 1
  require are_grouped(points, cells, height, starts, grouped, starts.size - 1)

  spec known = block_at(points, cells, height, starts, index)

  require known is some(found) and pieces == found.pieces

  claim are_within(pieces, grouped)
    and hold_just(pieces, grouped, points[starts[index]..starts[index + 1]], cells, height)

  if known is some(own) {
    (start, output) = (starts[index], own.plan().output())

    block.pieces_hold_the_points(
      own,
      points[start..starts[index + 1]],
      cells,
      height,
      start,
      grouped,
    )
  }
}

spec fn Sorted.has(self, path: Int, key: u64) -> Bool {
  any bucket in 0..@paths.size { @paths[bucket] == path and @keys_of(bucket).has(key) }
}

proof fn buckets_hold_the_points(
  points: [Point],
  cells: Grid,
  grouped: [u64],
  pieces: [Piece],
  sorted: Sorted,
) {
  spec height = sorted.bucket_height

  require hold_just(pieces, grouped, points, cells, height)
  require every path: Int {
    every key: u64 {
      sorted.has(path, key) == has_entry(pieces, grouped, path, key)
    }
  }

  claim every point in points {
    any bucket, path in sorted.paths {
      any key in sorted.keys_of(bucket) { is_key_of(point, cells, height, path, key) }
    }
  } by {
    if pieces.first_where(piece => piece.holds(grouped, point, cells, height)) is some(own) {
      if own.keys_in(grouped).first_where(key => is_key_of(point, cells, height, own.path, key))
          is some(found) {
        prove sorted.has(own.path, found)
      }
    }
  }

  claim every bucket, path in sorted.paths {
    every key in sorted.keys_of(bucket) {
      any point in points { is_key_of(point, cells, height, path, key) }
    }
  } by {
    prove sorted.has(path, key)
  }
}

spec fn is_bucket(
  grouped: [u64],
  pieces: [Piece],
  first: Int,
  end: Int,
  path: Int,
  size: Int,
) -> Bool {
  0 <= first <= end <= pieces.size
    and size == gathered(grouped, pieces[first..end], end - first).size
    and every i in first..end { pieces[i].path == path }
}

// Whether the buckets share out the first `done` pieces.
spec fn Buckets.divide(self, grouped: [u64], pieces: [Piece], done: Int) -> Bool {
  @starts.size == @paths.size + 1
    and @first_pieces.size == @starts.size
    and are_bounds(@starts, @starts[@paths.size])
    and are_bounds(@first_pieces, done)
    and every i in 0..@paths.size {
      is_bucket(
        grouped,
        pieces,
        @first_pieces[i],
        @first_pieces[i + 1],
        @paths[i],
        @starts[i + 1] - @starts[i],
      )
    }
}

spec fn Buckets.is_filled(self, grouped: [u64], pieces: [Piece], bucket: Int, keys: [u64]) -> Bool {
  opaque

  own = part_of(pieces, @first_pieces, bucket)
  keys.size != gathered(grouped, own, own.size).size
    or have_same_keys(keys, gathered(grouped, own, own.size))
}

spec fn Buckets.are_filled(self, grouped: [u64], pieces: [Piece], keys: [u64], done: Int) -> Bool {
  done < @starts.size and every i in 0..done {
    0 <= @starts[i] <= @starts[i + 1] <= keys.size
      and @is_filled(grouped, pieces, i, keys[@starts[i]..@starts[i + 1]])
  }
}

proof fn entry_is_kept(
  buckets: Buckets,
  grouped: [u64],
  pieces: [Piece],
  sorted: Sorted,
  path: Int,
  key: u64,
) {
  require buckets.divide(grouped, pieces, pieces.size),
    buckets.are_filled(grouped, pieces, sorted.keys, buckets.paths.size)
  require sorted.paths == buckets.paths, sorted.starts == buckets.starts
  claim sorted.has(path, key) == has_entry(pieces, grouped, path, key)

  entry_is_kept_so_far(buckets, grouped, pieces, sorted, path, key, buckets.paths.size)
}

proof fn entry_is_kept_so_far(
  buckets: Buckets,
  grouped: [u64],
  pieces: [Piece],
  sorted: Sorted,
  path: Int,
  key: u64,
  done: Int,
) {
  require buckets.divide(grouped, pieces, pieces.size),
    buckets.are_filled(grouped, pieces, sorted.keys, buckets.paths.size)
  require sorted.paths == buckets.paths,
    sorted.starts == buckets.starts,
    0 <= done <= buckets.paths.size
  claim (any i in 0..done { sorted.paths[i] == path and sorted.keys_of(i).has(key) })
    == any i in 0..buckets.first_pieces[done] {
      pieces[i].path == path and pieces[i].keys_in(grouped).has(key)
    }

  if done > 0 {
    entry_is_kept_so_far(buckets, grouped, pieces, sorted, path, key, done - 1)
    (first, end, keys) =
      (buckets.first_pieces[done - 1], buckets.first_pieces[done], sorted.keys_of(done - 1))
    prove buckets.is_filled(grouped, pieces, done - 1, keys)
    count_of_positive(keys, key)
    gathered_has_its_keys(grouped, pieces, first, end, end - first, key)
  }
}

spec fn by_digit(keys: [u64], shift: Int, mask: u64) -> Scatter {
  opaque

  require 0 <= shift < 64, mask < 1 << 12
  claim result.items == keys and result.names.size == mask + 1 and result.is_numbered()
  claim every i, key in keys { result.labels[i] == digit_of(key, shift, mask) }

  Scatter {
    items: keys,
    labels: keys.map(key => digit_of(key, shift, mask)),
    names: range_list(0, mask + 1).map(digit => u64.wrap(digit)),
  }
}

// The keys of the first `done` pieces.
spec fn gathered(source: [u64], pieces: [Piece], done: Int) -> [u64] {
  if 0 < done <= pieces.size {
    gathered(source, pieces, done - 1) + pieces[done - 1].keys_in(source)
  } else {
    []
  }
}

proof fn piece_is_gathered(source: [u64], pieces: [Piece], index: Int, done: Int) {
  require 0 <= index < done <= pieces.size
  claim has_at(
    gathered(source, pieces, done),
    gathered(source, pieces, index).size,
    pieces[index].keys_in(source),
  )

  if index < done - 1 { piece_is_gathered(source, pieces, index, done - 1) }
}

proof fn gathered_is_whole(source: [u64], pieces: [Piece], done: Int) {
  require are_within(pieces, source), 0 <= done <= pieces.size
  claim gathered(source, pieces, done).size == pieces[..done].sum(piece => piece.size)

  if done > 0 { gathered_is_whole(source, pieces, done - 1) }
}

proof fn gathered_has_its_keys(
  source: [u64],
  pieces: [Piece],
  first: Int,
  end: Int,
  done: Int,
  key: u64,
) {
  require 0 <= first <= first + done <= end <= pieces.size
  claim gathered(source, pieces[first..end], done).has(key)
    == any i in first..first + done { pieces[i].keys_in(source).has(key) }

  if done > 0 {
    gathered_has_its_keys(source, pieces, first, end, done - 1, key)
  }
}
