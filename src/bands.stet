// Reads a view that has no camera into its list of cubes, a band at a time.
//
// descent.stet does the reading. This looks after the list, which can be most of a view's memory.
// So a finer view is usually written over the last one, and the list grows while the band is being
// read.

import ./chunk { points_under, shown_by }
import ./cube { Cube, points_in, resize }
import ./damage { BadFile }
import ./descent { Descent, Outcome }
import ./grid { CellBox }
import ./header { Header }
import ./shape { is_boundless }

// The bands that are left to read. `growth` is how many times more cubes were in view after the
// last one than before it.
pub type Bands { pub readonly next: Descent, growth: F64 }

pub fn Bands.first(header: Header, box: CellBox) -> Bands? {
  Bands { next: try Descent.first(header, box), growth: 1.0 }
}

pub fn Bands.discard(take self) { (take @next).discard() }

// Whether the band below this one is in the same box, and within the search limit.
spec fn Bands.may_lead_to(self, below: Descent, search_limit: Int) -> Bool {
  below.box == @next.box and shown_by(below.branches) <= search_limit
}

// Takes the bytes of each wanted chunk, and returns the bands that are left. If the view ends in
// this band, even for now, it's written in `cubes`. Otherwise they may gain blanks for a later one.
// With `shows_progress`, a failure leaves them as they were.
pub fn Bands.read(
  self,
  chunks: [[u8]],
  budget: Size,
  search_limit: Int,
  edit cubes: List<Cube>,
  shows_progress: Bool,
) -> Bands? fails BadFile {
  proved require cubes.size <= budget <= search_limit
  proved require if is_boundless(@next.box) { shown_by(@next.branches) <= budget }
  claim cubes.size <= budget
  claim if fails and shows_progress { cubes.size == old cubes.size }
  claim if fails and shown_by(@next.branches) > budget { cubes == old cubes }
  claim if succeeds and result is some(rest) { @may_lead_to(rest.next, search_limit) }
  claim if succeeds and is_boundless(@next.box) {
    if result is some(rest) {
      shown_by(rest.next.branches) <= budget
        and points_under(rest.next.branches) == points_under(@next.branches)
    } else {
      points_in(cubes) == points_under(@next.branches)
    }
  }

  (size, room) = (cubes.size, @plan_room(edit cubes, chunks, budget, shows_progress))
  below = if @next.shown() > budget {
    @look_ahead(chunks, budget, search_limit, edit cubes)
  } else {
    @read_in_place(chunks, budget, search_limit, edit cubes, room) catch reason {
      // The band's roots are the view as it was.
      if shows_progress {
        resize(edit cubes, size)
        @next.write(edit cubes)
      }

      fail reason
    }
  }

  next = try below
  Bands { growth: F64(next.shown()) / F64(@next.shown()), next }
}

// Writes a finer view over the last one, which a failure can leave partly written.
fn Bands.read_in_place(
  self,
  chunks: [[u8]],
  budget: Size,
  search_limit: Int,
  edit cubes: List<Cube>,
  room: Size,
) -> Descent? fails BadFile {
  proved require cubes.size <= budget <= search_limit,
    room <= budget,
    shown_by(@next.branches) <= budget
  claim cubes.size <= budget
  claim if succeeds and result is some(below) { @may_lead_to(below, search_limit) }
  claim if succeeds and is_boundless(@next.box) {
    if result is some(below) {
      shown_by(below.branches) <= budget
        and points_under(below.branches) == points_under(@next.branches)
    } else {
      points_in(cubes) == points_under(@next.branches)
    }
  }

  Outcome { ending, below } = @next.read(chunks, budget, search_limit, edit cubes, room)
  if take ending is some(finer) {
    resize(edit cubes, finer.size())
    finer.write(edit cubes)
  }

  below
}

// The band's roots are over the budget, so nothing but `cubes` has the view so far. That has to
// outlast a failure, so a finer one gets a new list.
fn Bands.look_ahead(
  self,
  chunks: [[u8]],
  budget: Size,
  search_limit: Int,
  edit cubes: List<Cube>,
) -> Descent? fails BadFile {
  proved require cubes.size <= budget <= search_limit, not is_boundless(@next.box)
  claim cubes.size <= budget
  claim if fails { cubes == old cubes }
  claim if succeeds and result is some(below) { @may_lead_to(below, search_limit) }

  Outcome { ending, below } = @next.read(chunks, budget, search_limit, edit cubes, room: 0)
  if take ending is some(finer) {
    var list = List.filled(finer.size(), cube.blank)
    finer.write(edit list)
    cubes = list
  }

  below
}

// The rest of this file guesses how long the list will have to be. Its numbers only affect speed
// and memory, and no answer depends on them.

// A view grows more slowly as its cubes come down to single points. So the next band's growth is
// taken to be the last one's to this power, which leans toward a list that's a little too short.
const slowdown = 0.8

// A scan is mostly surfaces, on which a cube has about this many children. So a view that's within
// this factor of its budget is about one level from filling it.
const children_on_a_surface = 4

// Returns how long the list should be made while the band is read. If the view is about to fill its
// budget, this reserves all of that, so that the list never has to move.
fn Bands.plan_room(
  self,
  edit cubes: List<Cube>,
  chunks: [[u8]],
  budget: Size,
  shows_progress: Bool,
) -> Size {
  proved require cubes.size <= budget
  claim cubes == old cubes and result <= budget

  // Each cube takes at least a bit.
  most = min(budget, 8 * chunks.sum(own => own.size))
  guess = (F64(@next.shown()) * @growth.pow(slowdown)).to_int_clamped(0, most)
  is_near_budget = children_on_a_surface * guess >= budget
  if is_near_budget { cubes.reserve_exact(budget - cubes.size) }

  will_be_written = shows_progress or is_near_budget or @next.bottom() == 0
  if will_be_written { guess } else { 0 }
}
