// Every allowance for rounding in the tests of planes. The rule that a view has no holes rests on
// how they fit together. Each of the first three leans toward keeping, and covers the one before
// it.
//
// 1. A view keeps a cube unless a plane misses it by more than the test's own error (planes.stet).
//    So it has each point that exact arithmetic would keep, or a caller's own dot product.
// 2. To reuse an earlier query's cubes, no place that the new view keeps can be missing from them.
//    So the search for such a place (region.stet) first widens the new planes, past all that 1 lets
//    them keep. It doesn't widen the earlier planes. It only trusts them for what passes 1's test,
//    which is how the earlier cubes were chosen.
// 3. The search skips a box where the planes together keep nothing (implication.stet). That test
//    allows for its own error too, so it never skips a place that the widened planes keep.
// 4. Widening makes a new plane seem to reach past an earlier one that it only touches. So the
//    usual ways of touching are recognized before the search (touching.stet).
//
// If an allowance in 1 to 3 is too large, a view has a spare cube or starts from the root. If it's
// too small, there may be a hole. One rounding is half of an `F64.epsilon()`.

// 1. Testing a cube against a plane.

// A term is rounded four times on its way into a corner's distance from a plane. This allows for
// eight, so that it also covers a point that's only kept by the rounding in a caller's dot product.
const corner_slack = 4.0 * F64.epsilon()

pub inline fn raised(term: F64) -> F64 {
  term * if term < 0.0 { 1.0 - corner_slack } else { 1.0 + corner_slack }
}

// Processors are very slow with numbers near the smallest F64. Making directions this long keeps
// even their smallest parts away from those.
pub const headroom = 1.0.ldexp(200)

// This is more than all that a corner's distance can lose to numbers that are too small for an F64.
pub const corner_underflow = 1e-300 * headroom

// 2. Widening a plane.

// Returns how far along one axis a plane at `position` may reach by rounding, among places from
// `low` to `high`. One slack is for `raised`, and one for the rounding that it allows for. The rest
// is for the rounding of the positions themselves, which is what counts at map coordinates.
pub fn rounding_error(low: F64, high: F64, position: F64) -> F64 {
  2.0 * corner_slack * max(position - low, high - position) + corner_slack * position.abs() + 5e-324
}

// 3. Testing several planes together, by a sum of their rows.

// A term is rounded at most 12 times on its way into the test of a sum. This allows for 16.
pub const sum_slack = 8.0 * F64.epsilon()

// Any part of a direction that's smaller than this is left out of a row, for speed.
pub const negligible = 1e-60

// This is more than all that a row or a sum can lose by that, or by underflow.
pub const sum_underflow = 100.0 * negligible

// 4. Recognizing a view that narrows around its eye.

// Widening the sides of a wedge moves its tip back, and the thinner it is, the farther. So even a
// view that's plainly narrower reaches a few rounding errors behind an earlier plane through its
// eye, and one that's as thin as a section reaches far behind it. This is how many errors still
// count as being at the eye. It's a round number between the two, which passes a view that's over
// about a quarter of a degree wide, and leaves a thinner one to the search. Unlike the other
// allowances, this one is safer if it's smaller.
pub const errors_at_eye = 1000.0
