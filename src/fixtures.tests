// Helpers for testing the reader's parts.

import ./cube { Cube }
import ./grid { Cell, CellBox }
import ./layer { Layer, Run }

pub const all_cells = CellBox {
  low: Cell { x: 0, y: 0, z: 0 },
  high: Cell { x: u32.max_value(), y: u32.max_value(), z: u32.max_value() },
}

// The cubes have to be of one height.
pub fn run_of(cubes: [Cube]) -> Run {
  Run.of(Layer.of(cubes.first()?.height else 1, cubes), cubes.size, cubes.size)
}

pub fn cubes_of(run: Run, box: CellBox = all_cells) -> List<Cube> {
  var cubes = List.filled(run.shown, cube.blank)
  run.write(box, edit cubes)
  cubes
}
