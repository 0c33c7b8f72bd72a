// Makes the keys of a block of points, and puts each bucket's together.

part proofs/block

import masks
import ./geometry { Point }
import ./grid { Grid, batch_size }
import ./point_keys { BucketHeight, bucket_path, is_key_of, make_keys }
import ./scatter { Scatter, are_distinct, has_at, picked }

// The keys of one bucket that came from one block of points.
pub data Piece { path: Int, start: Int, size: Size }

pub spec fn Piece.keys_in(self, source: [u64]) -> [u64] {
  if 0 <= @start <= source.size - @size { source[@start..@start + @size] } else { [] }
}

pub spec fn are_within(pieces: [Piece], source: [u64]) -> Bool {
  every piece in pieces { 0 <= piece.start <= source.size - piece.size }
}

pub spec fn has_entry(pieces: [Piece], source: [u64], path: Int, key: u64) -> Bool {
  any piece in pieces { piece.path == path and piece.keys_in(source).has(key) }
}

pub spec fn Piece.holds(
  self,
  source: [u64],
  point: Point,
  cells: Grid,
  height: BucketHeight,
) -> Bool {
  opaque

  any key in @keys_in(source) { is_key_of(point, cells, height, @path, key) }
}

// Whether each point has a key in the pieces, and each of their keys is some point's.
pub spec fn hold_just(
  pieces: [Piece],
  source: [u64],
  points: [Point],
  cells: Grid,
  height: BucketHeight,
) -> Bool {
  (every point in points {
    any piece in pieces { piece.holds(source, point, cells, height) }
  })
    and every piece in pieces {
      every key in piece.keys_in(source) {
        any point in points { is_key_of(point, cells, height, piece.path, key) }
      }
    }
}

// A scanner's points come in runs that share a bucket, and each run is moved as one.
pub type Block {
  keys: List<u64>,    // These are in the points' order.
  ends: List<u32>,    // Where each run ends.
  owners: List<u32>,  // Each run's piece.
  start: Int,         // Where the block begins in the scan.
  pub readonly pieces: List<Piece>,
  buckets: ProofOnly<List<u64>>,  // Each point's.
  names: ProofOnly<List<u64>>,    // Each piece's bucket.
}
  claim @buckets.size == @keys.size and are_runs(@ends, @buckets, @keys.size)
  claim are_numbered(@names, @buckets, @ends, @owners) and @owners.size == @ends.size
  claim are_bins(
    @pieces,
    Scatter { items: @keys, labels: @buckets, names: @names },
    @start,
    @pieces.size,
  )

pub spec fn Block.plan(self) -> Scatter {
  Scatter { items: @keys, labels: @buckets, names: @names }
}

pub spec fn Block.is_of(
  self,
  points: [Point],
  cells: Grid,
  height: BucketHeight,
  start: Int,
) -> Bool {
  @start == start
    and @keys.size == points.size
    and @plan().output().size == points.size
    and every i in 0..points.size {
      is_key_of(points[i], cells, height, bucket_path(@buckets[i]), @keys[i])
    }
}

pub fn Block.of(points: [Point], cells: Grid, height: BucketHeight, start: Int) -> Block {
  claim result.is_of(points, cells, height, start)

  (keys, buckets) = keys_of(points, cells, height)
  ends = run_ends(buckets)
  var numbering = Numbering {}, owners = List<u32>(), run_start = u32(0)
  owners.reserve_exact(ends.size)
  for run, end in ends {
    invariant owners.size == run and run_start == start_of_run(ends, run) and run_start <= keys.size

    owners.push(numbering.add(keys, buckets, run_start, end))
    run_start = end
  }

  spec plan = Scatter { items: keys, labels: buckets, names: numbering.names }
  var pieces = take numbering.pieces
  place_pieces(proof_only(plan), start, edit pieces)
  Block {
    keys,
    ends,
    owners,
    start,
    pieces,
    buckets: proof_only(buckets),
    names: proof_only(plan.names),
  }
}

// Returns each point's key, and its bucket.
fn keys_of(points: [Point], cells: Grid, height: BucketHeight) -> (List<u64>, List<u64>) {
  claim result.0.size == points.size and result.1.size == points.size
  claim every i in 0..points.size {
    is_key_of(points[i], cells, height, bucket_path(result.1[i]), result.0[i])
  }

  var keys = List.filled(points.size.round_up(batch_size), u64(0))
  var buckets = List.filled(keys.size, u64(0))
  whole = points.size - points.size % batch_size
  make_keys(points[..whole], cells, height, edit keys[..whole], edit buckets[..whole])
  if whole < points.size {
    padded = List.filled_by(batch_size, k => points[min(whole + k, points.size - 1)])
    make_keys(padded, cells, height, edit keys[whole..], edit buckets[whole..])
  }

  keys.truncate(points.size)
  buckets.truncate(points.size)
  (keys, buckets)
}

// A piece for each bucket that has been seen.
data Numbering {
  numbers: Map<u64, u32> = Map(),
  pieces: List<Piece> = [],
  names: ProofOnly<List<u64>> = proof_only([]),
}

// Whether the pieces have counted the first `done` keys.
spec fn Numbering.counts(self, keys: [u64], buckets: [u64], done: Int) -> Bool {
  @names.size == @pieces.size
    and @pieces.sum(piece => piece.size) == done
    and (every name, number in @numbers { @names.get(number) == name })
    and (every number, name in @names { @numbers.get(name) is some(found) and found == number })
    and (every i in 0..min(done, buckets.size) { @numbers.has(buckets[i]) })
    and every i, piece in @pieces {
      piece.path == bucket_path(@names[i])
        and piece.size == picked(keys, buckets, @names[i], done).size
    }
}

// Counts a run, and returns the number of its piece.
inline fn Numbering.add(edit self, keys: [u64], buckets: [u64], start: u32, end: u32) -> u32 {
  proved require keys.size == buckets.size,
    is_run(buckets, start, end),
    @counts(keys, buckets, start)
  claim @counts(keys, buckets, end) and @names.get(result) == buckets[start]
  claim (old @names).is_prefix_of(@names) and are_distinct(@names)

  bucket = buckets[start]
  prove every name in @names {
    picked(keys, buckets, name, end).size
      == picked(keys, buckets, name, start).size + if name == bucket { end - start } else { 0 }
  } by {
    scatter.picked_grows(keys, buckets, name, start, end)
  }

  proof scatter.picked_grows(keys, buckets, bucket, 0, start)
  proof scatter.picked_grows(keys, buckets, bucket, start, end)
  owner = @numbers.get_or_insert(bucket, u32(@pieces.size))
  if owner == @pieces.size {
    @pieces.push(Piece { path: bucket_path(bucket), start: 0, size: 0 })
    @names = proof_only(@names + [bucket])
  }

  @pieces[owner].size += Int(end - start)
  owner
}

spec fn are_numbered(names: [u64], buckets: [u64], ends: [u32], owners: [u32]) -> Bool {
  are_distinct(names) and every run, owner in owners {
    owner < names.size and buckets.get(start_of_run(ends, run)) == names[owner]
  }
}

// Whether the pieces are the plan's bins, and the first `done` of them know where they start.
spec fn are_bins(pieces: [Piece], plan: Scatter, start: Int, done: Int) -> Bool {
  pieces.size == plan.names.size
    and (every label in plan.labels { plan.names.has(label) })
    and every i, piece in pieces {
      piece.path == bucket_path(plan.names[i])
        and piece.size == plan.bin(i, plan.items.size).size
        and (i >= done or piece.start == start + plan.start_of(i))
    }
}

fn place_pieces(plan: ProofOnly<Scatter>, start: Int, edit pieces: [Piece]) {
  proved require are_bins(pieces, plan, start, 0)
  claim are_bins(pieces, plan, start, pieces.size)
  claim plan.output().size == (old pieces).sum(piece => piece.size)

  var filled = 0
  for index in 0..pieces.size {
    invariant are_bins(pieces, plan, start, index) and filled == plan.start_of(index)
    invariant filled == (old pieces)[..index].sum(piece => piece.size)

    pieces[index].start = start + filled
    filled += pieces[index].size
  }
}

// Writes the keys of each piece in turn.
pub fn Block.write(self, edit grouped: [u64]) {
  claim has_at(grouped, 0, @plan().output())

  spec plan = @plan()
  keys = @keys[..]
  var places = @pieces.map(piece => piece.start - @start), run_start = 0
  for run, end in @ends {
    invariant run_start == start_of_run(@ends, run) and plan.has_placed(run_start, places, grouped)

    owner = @owners[run]
    prove is_run(@buckets, run_start, end) and @names[owner] == @buckets[run_start]
    var place = places[owner]
    for index in run_start..Int(end) {
      spec before = grouped
      grouped[place] = keys[index]
      proof scatter.place_next(
        plan,
        index,
        owner,
        places.with_item_at(owner, place),
        before,
        places.with_item_at(owner, place + 1),
        grouped,
      )
      place += 1
    }

    places[owner] = place
    run_start = end
  }

  proof scatter.all_are_placed(plan, places, grouped, places.size)
}

spec fn start_of_run(ends: [u32], run: Int) -> Int {
  if 0 < run <= ends.size { ends[run - 1] } else { 0 }
}

spec fn is_run(buckets: [u64], start: Int, end: Int) -> Bool {
  0 <= start < end <= buckets.size and every i in start..end { buckets[i] == buckets[start] }
}

// Whether the first `done` buckets are divided into runs of equal ones.
spec fn are_runs(ends: [u32], buckets: [u64], done: Int) -> Bool {
  start_of_run(ends, ends.size) == done
    and every run, end in ends { is_run(buckets, start_of_run(ends, run), end) }
}

// Whether the bucket at `last` is in the first run that hasn't ended.
spec fn is_in_open_run(ends: [u32], buckets: [u64], last: Int) -> Bool {
  start = start_of_run(ends, ends.size)
  are_runs(ends, buckets, start) and is_run(buckets, start, last + 1)
}

// Returns where each run of equal numbers ends.
simd fn run_ends(buckets: [u64]) -> List<u32> {
  claim are_runs(result, buckets, buckets.size)

  if buckets.is_empty() { return [] }

  var ends = List<u32>(), at: Size = 0
  while at + 64 < buckets.size {
    var changes = masks.bitmask_x64(k => buckets[at + k] != buckets[at + k + 1])
    spec var seen: Int = at
    while changes != 0 {
      invariant at <= seen <= at + 64
        and is_in_open_run(ends, buckets, seen)
        and has_changes(changes, buckets, at, seen)

      last = at + masks.first_set_bit(changes)
      proof run_goes_on(ends, buckets, changes, at, seen, last)
      end_run(buckets, last, edit ends)
      changes = masks.clear_first_set_bit(changes)
      spec seen = last + 1
    }

    proof run_goes_on(ends, buckets, changes, at, seen, at + 64)
    at += 64
  }

  for last in at..buckets.size - 1 {
    if buckets[last] != buckets[last + 1] { end_run(buckets, last, edit ends) }
  }

  end_run(buckets, buckets.size - 1, edit ends)
  ends
}

inline fn end_run(buckets: [u64], last: Int, edit ends: List<u32>) {
  proved require is_in_open_run(ends, buckets, last)
  claim are_runs(ends, buckets, last + 1)

  ends.push(u32(last + 1))
}

spec fn has_changes(mask: u64, buckets: [u64], at: Int, next: Int) -> Bool {
  0 <= at < buckets.size - 64 and every k in 0..64 {
    has_bit(mask, k) == (next <= at + k and buckets[at + k] != buckets[at + k + 1])
  }
}
