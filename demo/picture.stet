// Draws a view from above and to one side, with a square for each cube.

import octree { Bounds, Cloud, Cube, Position }

const width = 1000
const height = 700

// Returns a picture in the PPM format, framed around a box.
pub fn draw(cloud: Cloud, cubes: [Cube], frame: Bounds) -> List<u8> {
  Bounds { low, high } = frame
  middle = project(Position {
    x: (low.x + high.x) / 2.0,
    y: (low.y + high.y) / 2.0,
    z: (low.z + high.z) / 2.0,
  })

  scale = F64(height) / (0.85 * (high.x - low.x) + 0.9 * (high.z - low.z))
  var pixels = List.filled(3 * width * height, u8(24))
  var distances = List.filled(width * height, F64.infinity())
  for cube in cubes {
    spot = project(cloud.center_of(cube))
    reach = 0.6 * scale * cloud.precision() * F64(1 << cube.height)
    column = F64(width / 2) + scale * (spot.x - middle.x)
    row = F64(height / 2) - scale * (spot.y - middle.y)
    for y in (row - reach).to_int_clamped(0, height)..(row + reach + 1.0).to_int_clamped(
      0,
      height,
    ) {
      for x in (column - reach).to_int_clamped(0, width)..(column + reach + 1.0).to_int_clamped(
        0,
        width,
      ) {
        at = y * width + x
        if spot.z >= distances[at] { continue }
        distances[at] = spot.z
        pixels[3 * at..3 * at + 3].copy_from([cube.color.red, cube.color.green, cube.color.blue])
      }
    }
  }

  concat(["P6\n{width} {height}\n255\n", pixels])
}

// In the result, x is to the right, y is up, and z is away from the eye.
fn project(position: Position) -> Position {
  back = 0.707 * (position.x + position.y)
  Position {
    x: 0.707 * (position.x - position.y),
    y: 0.5 * back + 0.866 * position.z,
    z: 0.866 * back - 0.5 * position.z,
  }
}
