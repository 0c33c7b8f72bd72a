// Decides whether one plane keeps everything that some others do.
//
// The planes of two views often share an eye, or are parallel, and rounding would decide those
// cases by chance. So this works in whole numbers. It looks for a place that's behind the one plane
// and kept by the others, by taking out one axis at a time (Fourier-Motzkin elimination).

import big { Integer }
import ./geometry { Position }
import ./planes { Plane }

// Says that `constant` plus each factor times its coordinate is at least 0. It's a sum of multiples
// of the rows in the set `sources`. If that has the first row, the total has to be above 0.
data Row { factors: List<Integer>, constant: Integer, sources: u32 }

// All of the numbers have to be finite.
pub fn is_implied(plane: Plane, others: [Plane]) -> Bool {
  require others.size < 32

  behind: List<Plane> = [plane.reversed()]
  var rows = rows_of(behind + others)
  for done in 0..3 { rows = without_first_axis(rows, most_sources: done + 2) }

  rows.any(row => row.constant.sign() < 0 or (row.constant.is_zero() and row.sources & 1 != 0))
}

fn rows_of(planes: [Plane]) -> List<Row> {
  positions = whole_numbers(planes.map(plane => plane.position))
  List.filled_by(planes.size, index => {
    factors = whole_numbers([planes[index].direction])
    var constant = Integer.from_int(0)
    for axis, factor in factors {
      constant = constant.sub(factor.mul(positions[3 * index + axis]))
    }

    Row { factors, constant, sources: u32(1) << index }
  })
}

// Returns the coordinates, all multiplied by one power of two.
fn whole_numbers(positions: [Position]) -> List<Integer> {
  parts = positions.flat_map(own => [own.x, own.y, own.z].map(number => number.frexp()))
  lowest = parts.map(((_, exponent)) => exponent).min() else return []
  parts.map(((fraction, exponent)) => {
    Integer.from_int(fraction.ldexp(53).to_int() else panic("it's finite")).shl(exponent - lowest)
  })
}

// Each lower limit on the axis has to be below each upper one. A row with more sources than one
// over the number of axes that are gone follows from the others (Chernikov's rule), so it's left
// out.
fn without_first_axis(rows: [Row], most_sources: Int) -> List<Row> {
  var rest = rows.filter(row => row.factors[0].is_zero())
  for edit row in rest { _ = row.factors.remove(0) }

  uppers = rows.filter(row => row.factors[0].sign() < 0)
  for lower in rows {
    if lower.factors[0].sign() <= 0 { continue }
    for upper in uppers {
      if (lower.sources | upper.sources).count_ones() <= most_sources {
        rest.push(joined(lower, upper))
      }
    }
  }

  rest
}

// Adds the multiples of two rows that make their first factors cancel.
fn joined(lower: Row, upper: Row) -> Row {
  (up, down) = (lower.factors[0], upper.factors[0])
  Row {
    factors: List.filled_by(lower.factors.size - 1, axis => {
      upper.factors[axis + 1].mul(up).sub(lower.factors[axis + 1].mul(down))
    }),
    constant: upper.constant.mul(up).sub(lower.constant.mul(down)),
    sources: lower.sources | upper.sources,
  }
}
