import ../tests/helpers/shorthand { at, point }
import ./fixtures { all_cells }

fn along_x(low: F64, high: F64) -> Bounds { Bounds { low: at(low), high: at(high) } }

test "the grid starts at the lowest cell of each axis, and is as deep as the widest needs" {
  grid = Grid.around([point(-1.3, 9.8, 3.0), point(1.0, 10.2, 3.5)], 0.5)
  expect grid.x == Axis { first: -3, span: 5 }
  expect grid.y == Axis { first: 20, span: 0 }
  expect grid.z == Axis { first: 6, span: 1 }
  expect grid.depth() == 3
  expect Grid.around([], 0.5).depth() == 0
}

test "a coordinate at an edge, or one step from it, is inside its cell" (cell: CellNumber) {
  for precision in [0.001, 0.1, 0.3, 1.0, 7.0, 5e-324, 1e-323, 1.5e-323, 1e290] {
    // A centered cell of the smallest F64 has no room below its center.
    half = if precision == 5e-324 { 0.0 } else { 0.5 }
    for (is_centered, shift) in [(false, 0.0), (true, half)] {
      (ruler, on_edge) = (Ruler.new(precision, is_centered), (F64(cell) - shift) * precision)
      expect cell_number(on_edge, ruler) == cell
      expect cell_number(on_edge.nextafter(-F64.infinity()), ruler) == cell - 1
    }
  }
}

test "each multiple of the precision has its own cell, out to the limit" (any_cell: CellNumber) {
  for precision in [0.001, 0.1, 0.3, 1.0, 7.0, 5e-324, 1e-323, 1.5e-323, 1e290] {
    for cell in [any_cell, -max_cell, max_cell] {
      expect Grid.around([point(F64(cell) * precision)], precision).x.first == cell
    }
  }
}

test "a batch of points gets the cells that each gets alone" (first: CellNumber, steps: [u32; 16]) {
  for precision in [0.001, 0.1, 0.3, 1.0, 7.0, 5e-324, 1e-310, 1e290] {
    points = steps.map(step => {
      cell = first - first.sign() * (step / 2) - first.sign()
      on_edge = edge(cell, Ruler.new(precision, is_centered: true))
      point(on_edge, on_edge.nextafter(-F64.infinity()), on_edge.nextafter(F64.infinity()))
    })

    grid = Grid.around(points, precision)
    [x, y, z] = grid.cells_of(points)
    for k, held in points {
      expect Cell { x: x[k], y: y[k], z: z[k] } == grid.cell_of(held.position)
    }
  }
}

test "rounding doesn't put a point in the cell next door" {
  // 1.7 / 0.1 is 17, but 17 * 0.1 is above 1.7. And 4.3 / 0.1 is below 43, but 43 * 0.1 is 4.3.
  expect cell_number(1.7, Ruler.new(0.1, is_centered: false)) == 16
  expect cell_number(4.3, Ruler.new(0.1, is_centered: false)) == 43

  // The same goes for 0.85 and 8.5 cells, and for 2.15 and 21.5 cells.
  expect cell_number(0.85, Ruler.new(0.1, is_centered: true)) == 8
  expect cell_number(2.15, Ruler.new(0.1, is_centered: true)) == 22
}

test "a scan that no grid can hold is refused" {
  for precision in [0.0, -1.0, F64.nan(), F64.infinity(), 1e291] {
    expect Grid.around([point(0.0)], precision) fails :bad_precision
  }

  expect Grid.around([point(0.0), point(0.0, F64.nan())], 1.0) fails :not_finite(1)
  expect Grid.around(
    [point(0.0), point(F64.nan()), point(1.0), point(1e300)],
    1.0,
  ) fails :not_finite(1)
  expect Grid.around([point(0.0), point(1e300), point(F64.nan())], 1.0) fails :too_far_out(1)
  expect Grid.around([point(0.0, 0.0, -F64.infinity())], 1.0) fails :not_finite(0)
  expect Grid.around([point(F64(max_cell) + 1.0)], 1.0) fails :too_far_out(0)
  expect Grid.around([point(-F64(max_cell))], 1.0).x.first == -max_cell
  expect Grid.around([point(0.0), point(4_294_967_296.0)], 1.0) fails :too_wide
  expect Grid.around([point(0.25), point(4_294_967_295.5)], 1.0) fails :too_wide
  expect Grid.around([point(-0.5), point(4_294_967_295.25)], 1.0).depth() == 32
  expect Grid.around([point(0.5), point(4_294_967_296.25)], 1.0).depth() == 32
}

test "a box includes its sides, and a cell includes only its low side" {
  grid = Grid.around([point(9.5), point(19.0)], 1.0)
  expect grid.cells_in(along_x(11.5, 13.5)).map(cells => (cells.low.x, cells.high.x)) == (2, 4)
  expect grid.cells_in(along_x(0.0, 9.5)).map(cells => (cells.low.x, cells.high.x)) == (0, 0)
  expect grid.cells_in(along_x(18.4, 18.4)).map(cells => (cells.low.x, cells.high.x)) == (8, 8)
  expect grid.cells_in(along_x(19.4, 19.4)).map(cells => (cells.low.x, cells.high.x))
    == (9, u32.max_value())
  expect grid.cells_in(along_x(19.4, 1e300)).map(cells => (cells.low.x, cells.high.x))
    == (9, u32.max_value())
  expect grid.cells_in(along_x(19.5, 30.0)) is none
  expect grid.cells_in(along_x(0.0, 9.4)) is none
}

test "a box that just has all of the points takes in the whole tree" {
  (low, high) = (point(-3.0, 1.0, 5.0), point(9.5, 2.0, 5.0))
  expect Grid.around([low, high], 1.0).cells_in(Bounds { low: low.position, high: high.position })
    == all_cells
}

test "a cell's bounds are in the scan's units" {
  held = point(-0.75, 2.0, 5.25)
  grid = Grid.around([point(-3.0, 1.0, 5.0), held], 0.5)
  cell = grid.cell_of(held.position)
  expect cell == Cell { x: 5, y: 2, z: 1 }
  expect grid.bounds_of(CellBox { low: cell, high: cell })
    == Bounds { low: at(-0.75, 1.75, 5.25), high: at(-0.25, 2.25, 5.75) }
}
