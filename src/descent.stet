// Reads one band of chunks, on all cores, for as long as a level that fits the budget may yet come.

import parallel
import ./chunk { Branch, all_suit, points_under, shown_by }
import ./cube { Cube }
import ./damage { BadFile }
import ./ending { Ending, points_above }
import ./grid { CellBox }
import ./header { Header }
import ./layer { Run }
import ./level { Level }
import ./link { ByteRange, Extent, joined_in_order }
import ./listing
import ./lists { free, starts_of }
import ./shape { is_boundless }

// The next band of chunks. All of their roots have the same height, which is above 0.
pub type Descent {
  header: Header,
  pub readonly box: CellBox,
  pub readonly height: Int,
  pub readonly branches: List<Branch>,
}
  claim all_suit(@branches, @box)

// Returns the first band, unless the tree has no cubes below its root.
pub fn Descent.first(header: Header, box: CellBox) -> Descent? {
  claim if result is some(band) { band.box == box and shown_by(band.branches) <= 1 }
  claim if result is some(band) {
    header.root is some(root) and points_under(band.branches) == root.count
  }

  root = try header.root
  roots = Run.of_cubes(root.height, [root], box)
  branch = Branch { link: try header.first_chunk, roots }
  Descent { header, box, height: root.height, branches: [branch] }
}

// Returns other chunks of the same file, to be read in the same box.
fn Descent.band_of(self, take branches: List<Branch>, height: Int) -> Descent {
  proved require all_suit(branches, @box)

  Descent { ..self, height, branches }
}

// Returns the height of the lowest cubes in its chunks.
pub fn Descent.bottom(self) -> Int { max(@height - @header.chunk_levels, 0) }

pub fn Descent.wanted(self) -> List<ByteRange> { @branches.map(branch => branch.link.range) }

// How many of the roots touch the box. If they fit the budget, those are the view so far.
pub fn Descent.shown(self) -> Size {
  claim result == shown_by(@branches)

  @branches.sum(branch => branch.roots.shown)
}

pub fn Descent.discard(take self) { free(take @branches) }

// Writes those roots, in a list that's just long enough.
pub fn Descent.write(self, edit cubes: [Cube]) {
  starts = starts_of(@branches.map(branch => branch.roots.shown))
  parallel.parts(
    edit cubes,
    starts,
    (index, edit own) => listing.write(@branches[index].roots, edit own),
  )
}

pub spec fn points_of(parts: [Descent]) -> Int { parts.sum(part => points_under(part.branches)) }

// Divides the chunks evenly, into parts that have from `size` to about twice that many roots.
pub fn Descent.parts(take self, size: Size) -> List<Descent> {
  require size > 0
  claim every part in result { part.box == old @box }
  claim points_of(result) == points_under(old @branches)

  total = @shown()
  share = total.ceil_div(max(total / size, 1))
  empty = @band_of([], @height)
  var parts = List<Descent>(), roots = 0
  for index, branch in take @branches {
    invariant every part in parts { part.box == empty.box }
    invariant points_of(parts) == points_under((old @branches)[..index])

    if roots >= parts.size * share { parts.push(empty) }
    roots += branch.roots.shown
    parts[parts.size - 1].branches.push(branch)
  }

  parts
}

// What a band leads to. If the next band's roots fit the budget, they're the best view so far.
// Otherwise `ending` is, and if there's none, the best is from an earlier band.
pub data Outcome { ending: Ending? = none, below: Descent? = none }

pub spec fn Outcome.keeps_to(self, box: CellBox, budget: Int, search_limit: Int) -> Bool {
  (if @ending is some(own) { own.count() <= budget })
    and if @below is some(band) { band.box == box and shown_by(band.branches) <= search_limit }
}

// Whether the box leaves nothing out, there's no looking ahead, and the cubes then hold this many
// points.
pub spec fn Outcome.has_all(self, points: Int, budget: Int) -> Bool {
  if @below is some(band) {
    @ending is none
      and is_boundless(band.box)
      and shown_by(band.branches) <= budget
      and points_under(band.branches) == points
  } else {
    @ending is some(own) and own.leaves_nothing_out() and own.points() == points
  }
}

// Takes the bytes of each wanted chunk, and meanwhile makes `cubes` at least `room` long.
//
// A Cube can't be all zeros, so one core has to fill a list of them before the others can write in
// it. That takes about as long as reading a band, so the two are done together.
pub fn Descent.read(
  self,
  chunks: [[u8]],
  budget: Size,
  search_limit: Int,
  edit cubes: List<Cube>,
  room: Size,
) -> Outcome fails BadFile {
  proved require budget <= search_limit, if is_boundless(@box) { shown_by(@branches) <= budget }
  claim (old cubes).is_prefix_of(cubes) and cubes.size <= max(old cubes.size, room)
  claim if succeeds { result.keeps_to(@box, budget, search_limit) }
  claim if succeeds and is_boundless(@box) { result.has_all(points_under(@branches), budget) }

  if room - cubes.size < worth_a_core {
    cubes.grow_to(room, cube.blank)
    return @read_levels(chunks, budget, search_limit)
  }

  // The outcome borrows the chunks, so it can't be a job's result.
  var outcome = Outcome {}
  _ = parallel.both_complete(
    () => { outcome = @read_levels(chunks, budget, search_limit) },
    () => cubes.grow_to(room, cube.blank),
  )

  outcome
}

const worth_a_core = 20_000

fn Descent.read_levels(self, chunks: [[u8]], budget: Size, search_limit: Int) -> Outcome
    fails BadFile {
  require chunks.size == @branches.size
  proved require budget <= search_limit, if is_boundless(@box) { shown_by(@branches) <= budget }
  claim if succeeds { result.keeps_to(@box, budget, search_limit) }
  claim if succeeds and is_boundless(@box) { result.has_all(points_under(@branches), budget) }

  bottom = @bottom()
  var levels = parallel.filled_by(
    chunks.size,
    index => chunk.first_level(@branches[index], chunks[index], @header.version),
  )
  prove every i in 0..levels.size { identical(levels[i].parents, @branches[i].roots) }
  prove levels.sum(level => level.parents.shown) == shown_by(@branches)
  prove points_above(levels) == points_under(@branches)
  var height = @height, ending: Ending? = none
  loop {
    invariant every level in levels { level.parents.box == @box }
    invariant if is_boundless(@box) { levels.sum(level => level.parents.shown) <= budget }
    invariant if ending is some(own) { own.count() <= budget }
    invariant points_above(levels) == points_under(@branches)

    height -= 1
    (shown, cost) = (levels.sum(level => level.parents.shown), levels.sum(level => level.cost))
    if height == 0 or cost > search_limit or (cost > budget and rules_out_deeper(levels, budget)) {
      if shown <= budget or cost <= budget { ending = Ending.fitted(levels, budget) }
      return Outcome { ending }
    }

    // A view that ends here is saved in case no deeper level fits.
    if cost <= budget {
      ending = none
    } else if shown <= budget {
      ending = Ending.fitted(levels, budget)
    }

    if height == bottom {
      children = parallel.map(levels, level => chunk.branches_in(level))
      prove every i in 0..levels.size {
        all_suit(children[i], @box) and shown_by(children[i]) == levels[i].cost
      }

      prove children.sum(own => shown_by(own)) == cost
      proof if is_boundless(@box) {
        prove every i in 0..levels.size { points_under(children[i]) == levels[i].parents.points() }
        prove children.sum(own => points_under(own)) == points_above(levels)
      }

      free(levels)
      return @below(children, bottom, ending)
    }

    // If the band's last level is likely to fit, it's best read while this one is in the cache.
    growth = F64(cost) / F64(shown)
    if height - 1 == bottom and bottom > 0 and F64(cost) * growth <= F64(budget) {
      if @read_two(levels, budget) is some(children) { return @below(children, bottom, none) }
    }

    spec above = levels
    levels = next_levels(levels)
    prove every i in 0..levels.size { levels[i].parents.shown == above[i].cost }
    prove levels.sum(level => level.parents.shown) == cost
    prove every i in 0..levels.size { levels[i].parents.points() == above[i].parents.points() }
    prove points_above(levels) == points_above(above)
  }
}

// Whether more of the children than the budget lie wholly inside the box.
fn rules_out_deeper(levels: [Level], budget: Size) -> Bool {
  claim if every level in levels { is_boundless(level.parents.box) } {
    result == (levels.sum(level => level.cost) > budget)
  }

  parallel.map(levels, level => level.enclosed_count()).sum() > budget
}

// An attempt to read a chunk's next level. It saves its failure for later, as proofs can't follow a
// parallel loop that both edits and fails.
data Attempt { level: Level, failure: BadFile? = none }

// Reads the next level of each chunk.
fn next_levels(take levels: List<Level>) -> List<Level> fails BadFile {
  claim if succeeds {
    result.size == old levels.size
      and every i in 0..result.size { result[i].is_below((old levels)[i]) }
  }

  var attempts = List<Attempt>(), below = List<Level>()
  attempts.reserve_exact(levels.size)
  below.reserve_exact(levels.size)
  for level in take levels { attempts.push(Attempt { level }) }
  prove attempts.size == old levels.size
    and every i in 0..attempts.size { identical(attempts[i].level, (old levels)[i]) }
  attempts.parallel_each((index, edit attempt) => {
    invariant every i in 0..index {
      attempts[i].failure is not none or attempts[i].level.is_below((old levels)[i])
    }

    attempt.run()
  })

  for index, attempt in take attempts {
    invariant below.size == index and every i in 0..index { below[i].is_below((old levels)[i]) }

    if attempt.failure is some(reason) { fail reason }
    below.push(take attempt.level)
  }

  below
}

fn Attempt.run(edit self) {
  claim @failure is not none or @level.is_below(old @level)

  chunk.go_down(edit @level) catch reason { @failure = reason }
}

// Reads the last two levels of each chunk. Returns none if the second doesn't fit, or if either is
// malformed, since a view that ends there reads less and might not see that.
fn Descent.read_two(self, levels: [Level], budget: Size) -> List<List<Branch>>? {
  proved require every level in levels { level.parents.box == @box }
  claim if result is some(found) {
    found.sum(own => shown_by(own)) <= budget and every own in found { all_suit(own, @box) }
  }

  claim if is_boundless(@box) and result is some(found) {
    found.sum(own => points_under(own)) == points_above(levels)
  }

  children = parallel.map(levels, level => chunk.branches_below(level)) catch _ { return none }
  prove every i in 0..levels.size { all_suit(children[i], @box) }
  proof if is_boundless(@box) {
    prove every i in 0..levels.size { points_under(children[i]) == levels[i].parents.points() }
    prove children.sum(own => points_under(own)) == points_above(levels)
  }

  if children.sum(own => own.sum(branch => branch.roots.shown)) <= budget { children } else { none }
}

// Takes each chunk's child chunks in the box.
fn Descent.below(
  self,
  take children: List<List<Branch>>,
  height: Int,
  take ending: Ending?,
) -> Outcome fails BadFile {
  proved require every own in children { all_suit(own, @box) }

  spec shown = (old children).sum(own => shown_by(own))
  claim if succeeds and result.below is some(band) {
    band.box == @box and shown_by(band.branches) == shown
  }

  claim if succeeds and result.ending is some(own) {
    own.is_empty() or identical(result.ending, old ending)
  }

  claim if succeeds and is_boundless(@box) and old ending is none {
    result.has_all((old children).sum(own => points_under(own)), shown)
  }

  var branches = List<Branch>()
  for index, own in take children {
    invariant shown_by(branches) == (old children)[..index].sum(earlier => shown_by(earlier))
    invariant points_under(branches)
      == (old children)[..index].sum(earlier => points_under(earlier))

    branches.append(own)
  }

  // The next band has to be stored after this one.
  last = @branches.last_items(1).map(branch => Extent.of(branch.link.range))
  _ = joined_in_order(last + branches.map(branch => Extent.of(branch.link.range)))

  if branches.is_empty() { return Outcome { ending: Ending.empty() } }
  Outcome { ending, below: @band_of(branches, height) }
}
