// Writes a view's last level, on all cores. Each chunk's part of it is decoded straight into the
// list of cubes.

part proofs/ending

import parallel
import ./cube { Cube, points_in }
import ./damage { BadFile }
import ./layer { Run }
import ./level { Level }
import ./listing
import ./lists { are_starts_of, free, starts_of }
import ./plan { Choice }
import ./shape { is_boundless }

// The level at which a view ends, in each chunk, and what's to be shown of it.
pub type Ending { pieces: List<Piece> }

type Piece { level: Level, choice: Choice }
  claim @choice.suits(@level)

// Returns the ending of a view that has no cubes.
pub fn Ending.empty() -> Ending { Ending { pieces: [] } }

pub spec fn Ending.is_empty(self) -> Bool { @pieces.is_empty() }

// How many cubes it shows.
pub spec fn Ending.count(self) -> Int { @pieces.sum(piece => piece.choice.size) }

pub spec fn Ending.leaves_nothing_out(self) -> Bool {
  every piece in @pieces { is_boundless(piece.level.parents.box) }
}

pub spec fn Ending.points(self) -> Int { @pieces.sum(piece => piece.level.parents.points()) }

pub spec fn points_above(levels: [Level]) -> Int { levels.sum(level => level.parents.points()) }

// Splits all of the parents if their children fit, and otherwise as many as there's room for.
pub fn Ending.fitted(take levels: List<Level>, budget: Size) -> Ending {
  proved require levels.sum(level => level.cost) <= budget
    or levels.sum(level => level.parents.shown) <= budget
  claim result.count() <= budget
  claim result.points() == points_above(old levels)
  claim if every level in old levels { is_boundless(level.parents.box) } {
    result.leaves_nothing_out()
  }

  choices = if levels.sum(level => level.cost) > budget {
    plan.fit(levels, budget)
  } else {
    levels.map(level => Choice { unsplit: [], size: level.cost })
  }

  Ending.of(levels, choices)
}

fn Ending.of(take levels: List<Level>, take choices: List<Choice>) -> Ending {
  proved require choices.size == levels.size,
    every i in 0..levels.size { choices[i].suits(levels[i]) }
  claim result.count() == (old choices).sum(choice => choice.size)
  claim result.points() == points_above(old levels)
  claim if every level in old levels { is_boundless(level.parents.box) } {
    result.leaves_nothing_out()
  }

  var pieces = List<Piece>()
  pieces.reserve_exact(levels.size)
  for index, level in take levels {
    invariant choices.size == old choices.size
      and every i in index..choices.size { identical(choices[i], (old choices)[i]) }
    invariant pieces.sum(piece => piece.choice.size)
      == (old choices)[..index].sum(choice => choice.size)
    invariant pieces.size == index
      and every i in 0..index { identical(pieces[i].level, (old levels)[i]) }

    pieces.push(Piece {
      level,
      choice: replace(edit choices[index], Choice { unsplit: [], size: 0 }),
    })
  }

  Ending { pieces }
}

pub fn Ending.size(self) -> Size {
  claim result == @count()

  @pieces.sum(piece => piece.choice.size)
}

// Decodes the level straight into a list that's just long enough. If it's malformed, the list is
// left partly written.
pub fn Ending.write(take self, edit cubes: [Cube]) fails BadFile {
  proved require cubes.size == @count()
  claim if succeeds and (old self).leaves_nothing_out() { points_in(cubes) == (old self).points() }

  starts = starts_of(@pieces.map(piece => piece.choice.size))
  failures = write_pieces(@pieces, starts, edit cubes)
  for failure in failures {
    if failure is some(reason) { fail reason }
  }

  proof if @leaves_nothing_out() { pieces_add_up(@pieces, starts, cubes, @pieces.size) }
  free(take @pieces)
}

// Returns each piece's failure, as proofs can't follow a parallel loop that both edits and fails.
fn write_pieces(pieces: [Piece], starts: [Int], edit cubes: [Cube]) -> List<BadFile?> {
  proved require are_starts_of(starts, pieces.map(piece => piece.choice.size)),
    starts[pieces.size] == cubes.size
  claim result.size == pieces.size
    and every i in 0..pieces.size { (result[i] is none) == pieces[i].is_sound() }
  claim are_written(pieces, starts, cubes, pieces.size)

  parallel.map_parts(edit cubes, starts, (index, edit own) => pieces[index].write(edit own))
}

fn Piece.write(self, edit cubes: [Cube]) -> BadFile? {
  require cubes.size == @choice.size
  claim (result is none) == @is_sound()
  claim every i in 0..cubes.size { @allows(i, cubes[i].count) }

  run = @decode() catch reason { return reason }
  listing.write(run, edit cubes)
  none
}

fn Piece.decode(self) -> Run fails BadFile { @level.show(@choice.unsplit, @choice.size) }

spec fn Piece.is_sound(self) -> Bool { @decode() returns _ }

// Whether a count is right for one of the piece's cubes. Any will do unless they're all in view.
spec fn Piece.allows(self, index: Int, count: Int) -> Bool {
  opaque

  if @decode() returns run {
    not run.layer.is_inside or run.counts().get(index) == count
  } else {
    true
  }
}

spec fn are_written(pieces: [Piece], starts: [Int], cubes: [Cube], done: Int) -> Bool {
  done <= pieces.size < starts.size and every i in 0..done {
    every at in 0..cubes.size {
      if starts[i] <= at < starts[i + 1] { pieces[i].allows(at - starts[i], cubes[at].count) }
    }
  }
}
