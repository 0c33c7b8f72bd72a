// Why writing stretches lists just the cubes that touch the box.

part of listing

proof fn stretch_is_found(
  mask: u32,
  source: Layer,
  start: Int,
  done: Int,
  count: Int,
  box: CellBox,
  first: Int,
  size: Int,
  rest: u32,
) {
  require has_shown(mask, source, start, done, count, box),
    is_first_stretch(mask, first, size, rest),
    rest <= mask
  claim done <= first and has_shown(rest, source, start, first + size, count, box)
  claim are_shown(source, start + done, start + first, box, false)
  claim are_shown(source, start + first, start + first + size, box, true)
}

proof fn stretch_is_listed(
  source: Layer,
  start: Int,
  first: Int,
  end: Int,
  next: Int,
  box: CellBox,
) {
  require start <= first <= end <= next,
    are_shown(source, first, end, box, true),
    are_shown(source, end, next, box, false)
  decreases next - first

  spec before = shapes_between(source, start, first, box)
  spec after = shapes_between(source, start, next, box)
  claim after.size == before.size + end - first
  claim every i in 0..after.size {
    after[i] == if i < before.size { before[i] } else { source.shape_at(first + i - before.size) }
  }

  if first < next {
    stretch_is_listed(source, start, first, min(end, next - 1), next - 1, box)
  }
}
