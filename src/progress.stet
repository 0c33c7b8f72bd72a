// Goes down the tree inside a box, a round of chunks at a time, to the deepest level that fits a
// budget.
//
// A coarse cube can touch the box while its points lie outside, so a level that doesn't fit may
// have one below it that does. A query looks ahead for that, through levels of up to its search
// limit. With an eye, steps take the place of levels.

import ./bands { Bands }
import ./chunk { points_under, shown_by }
import ./cube { Cube, points_in, resize }
import ./damage { BadFile }
import ./frontier { Frontier }
import ./link { ByteRange }
import ./shape { is_boundless }

// How far down a query is. One with an eye or planes goes by steps, and any other by bands.
pub type Progress = bands(Bands) | steps(Frontier) | done

pub fn by_bands(take left: Bands?) -> Progress {
  if take left is some(bands) { :bands(bands) } else { :done }
}

pub fn by_steps(take left: Frontier?) -> Progress {
  if take left is some(frontier) { :steps(frontier) } else { :done }
}

// No band or step is read for more cubes than the search limit, and a whole scan is never looked
// through.
pub spec fn Progress.keeps_to(self, budget: Int, search_limit: Int) -> Bool {
  match self {
    :bands(bands) => shown_by(bands.next.branches)
      <= if is_boundless(bands.next.box) { budget } else { search_limit }
    :steps(frontier) => frontier.nodes.count() <= search_limit
    :done => true
  }
}

pub spec fn Progress.is_looking_ahead(self, budget: Int) -> Bool {
  match self {
    :bands(bands) => shown_by(bands.next.branches) > budget
    :steps(frontier) => frontier.nodes.count() > budget
    :done => false
  }
}

pub spec fn Progress.leaves_nothing_out(self) -> Bool {
  self is :done or (self is :bands(bands) and is_boundless(bands.next.box))
}

// How many points the cubes in view hold, if the box leaves nothing out.
pub spec fn Progress.points_held(self, cubes: [Cube]) -> Int {
  if self is :bands(bands) { points_under(bands.next.branches) } else { points_in(cubes) }
}

pub fn Progress.wanted(self) -> List<ByteRange> {
  match self {
    :bands(bands) => bands.next.wanted()
    :steps(frontier) => frontier.wanted()
    :done => []
  }
}

// Takes the bytes of each wanted chunk, and goes on to the next round.
//
// With `shows_progress`, `cubes` is the best view so far both before and after, and a failure
// changes nothing. A caller that only wants the last view goes without, which skips writing each
// view that a later round is sure to replace.
pub fn Progress.advance(
  edit self,
  chunks: [[u8]],
  budget: Size,
  search_limit: Int,
  edit cubes: List<Cube>,
  shows_progress: Bool,
) fails BadFile {
  proved require cubes.size <= budget <= search_limit, @keeps_to(budget, search_limit)
  claim cubes.size <= budget and @keeps_to(budget, search_limit)
  claim if (old self).leaves_nothing_out() {
    @leaves_nothing_out() and @points_held(cubes) == (old self).points_held(old cubes)
  }

  claim if fails { identical(self, old self) }
  claim if fails and shows_progress { cubes.size == old cubes.size }
  claim if fails and (old self).is_looking_ahead(budget) { cubes == old cubes }

  next: Progress = match self {
    :bands(bands) => by_bands(bands.read(chunks, budget, search_limit, edit cubes, shows_progress))
    :steps(frontier) => by_steps(frontier.read(chunks, budget, search_limit, edit cubes))
    :done => return
  }

  if take replace(edit self, next) is :bands(spent) { spent.discard() }
  if shows_progress { @show(budget, edit cubes) }
}

// Writes the next band's roots or step's cubes, which are the best view so far if they fit.
fn Progress.show(self, budget: Size, edit cubes: List<Cube>) {
  proved require cubes.size <= budget
  claim cubes.size <= budget
  claim if self is :done or @is_looking_ahead(budget) { cubes == old cubes }

  match self {
    :bands(bands) if bands.next.shown() <= budget => {
      resize(edit cubes, bands.next.shown())
      bands.next.write(edit cubes)
    }

    :steps(frontier) if frontier.nodes.size() <= budget => {
      resize(edit cubes, frontier.nodes.size())
      frontier.nodes.write(edit cubes)
    }

    else => {}
  }
}
