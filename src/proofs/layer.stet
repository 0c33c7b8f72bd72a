// Why a run's count of the cubes that touch its box is right.

part of layer

pub proof fn shown_splits(layer: Layer, start: Int, middle: Int, end: Int, box: CellBox) {
  require start <= middle <= end
  decreases end - middle
  claim layer.shown_between(start, end, box)
    == layer.shown_between(start, middle, box) + layer.shown_between(middle, end, box)
  claim if layer.is_inside { layer.shown_between(middle, end, box) == end - middle }

  if middle < end { shown_splits(layer, start, middle, end - 1, box) }
}

proof fn mask_is_counted(layer: Layer, start: Int, count: Int, done: Int, box: CellBox, mask: u16) {
  require 0 <= done <= count <= 16,
    every k in 0..count { has_bit(u64(mask), k) == layer.shows(start + k, box) }
  claim ones_below(mask, done) == layer.shown_between(start, start + done, box)

  if done > 0 {
    mask_is_counted(layer, start, count, done - 1, box, mask)
    prove ones_below(mask, done)
      == ones_below(mask, done - 1) + Int(has_bit(u64(mask), done - 1)) by bits
  }
}

proof fn only_low_bits(mask: u16, count: Int) {
  require 0 <= count <= 16, every k in 0..16 { k < count or not has_bit(u64(mask), k) }
  claim mask.count_ones() == ones_below(mask, count) by bits
}

pub proof fn inside_is_all_shown(run: Run) {
  require run.layer.is_inside
  claim run.shown == run.size

  slot = run.spans[0].slot
  shown_splits(run.layer, slot, slot, slot + run.size, run.box)
}

pub proof fn shown_at_the_ends(run: Run) {
  claim run.shown_before(run.first) == 0 and run.shown_before(run.first + run.size) == run.shown
}

proof fn inside_has_both_halves(start: u32, height: Int, low: u32, high: u32, low_half: u32) {
  require 1 <= height <= 32

  spec half = u32(1) << (height - 1)
  spec last = start | half | (half -% 1)
  claim (reaches_out(start, half, low, high) == 0) == (low <= start and last <= high)
  claim if low <= start and last <= high {
    halves_in(start, half, low, high, low_half) == u32.max_value()
  }

  prove start <= start | (half -% 1) and low_half | ~low_half == u32.max_value() by bits
}
