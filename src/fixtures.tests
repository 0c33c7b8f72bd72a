// Helpers for testing the reader's parts.

import ./cube { Cube }
import ./grid { Cell, CellBox }
import ./layer { Run }
import ./listing

pub const all_cells = CellBox {
  low: Cell { x: 0, y: 0, z: 0 },
  high: Cell { x: u32.max_value(), y: u32.max_value(), z: u32.max_value() },
}

// The cubes have to be of one height.
pub fn run_of(cubes: [Cube], box: CellBox = all_cells) -> Run {
  Run.of_cubes(cubes.first()?.height else 1, cubes, box)
}

pub fn cubes_of(run: Run) -> List<Cube> {
  var cubes = List.filled(run.shown, cube.blank)
  listing.write(run, edit cubes)
  cubes
}
