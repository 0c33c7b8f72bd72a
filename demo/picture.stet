// Draws a view as a picture in the PPM format, with a square for each cube.

import octree { Bounds, Cloud, Color, Cube, Position }
import ./lens { Lens }

pub const width = 1000
pub const height = 700

// Looks from above and to one side, and frames the picture around a box.
pub fn draw(cloud: Cloud, cubes: [Cube], frame: Bounds) -> List<u8> {
  Bounds { low, high } = frame
  middle = project(Position {
    x: (low.x + high.x) / 2.0,
    y: (low.y + high.y) / 2.0,
    z: (low.z + high.z) / 2.0,
  })

  scale = F64(height) / (0.85 * (high.x - low.x) + 0.9 * (high.z - low.z))
  var canvas = Canvas {}
  for cube in cubes {
    spot = project(cloud.center_of(cube))
    place = Position { x: spot.x - middle.x, y: spot.y - middle.y, z: spot.z }
    canvas.paint(place, scale, side_of(cloud, cube), cube.color)
  }

  canvas.bytes()
}

// Looks through a lens, whose picture has to be as large as this one.
pub fn draw_through(cloud: Cloud, cubes: [Cube], lens: Lens) -> List<u8> {
  var canvas = Canvas {}
  for cube in cubes {
    place = lens.relative(cloud.center_of(cube))
    if place.z <= 0.0 { continue }
    canvas.paint(place, 1.0 / (lens.pixel * place.z), side_of(cloud, cube), cube.color)
  }

  canvas.bytes()
}

fn side_of(cloud: Cloud, cube: Cube) -> F64 { cloud.precision() * F64(1 << cube.height) }

type Canvas {
  pixels: List<u8> = List.filled(3 * width * height, u8(24)),
  distances: List<F64> = List.filled(width * height, F64.infinity()),
}

// The place is from the middle of the picture, and `scale` is how many pixels one unit takes there.
fn Canvas.paint(edit self, place: Position, scale: F64, side: F64, color: Color) {
  reach = 0.6 * scale * side
  column = F64(width / 2) + scale * place.x
  row = F64(height / 2) - scale * place.y
  for y in (row - reach).to_int_clamped(0, height)..(row + reach + 1.0).to_int_clamped(0, height) {
    for x in (column - reach).to_int_clamped(0, width)..(column + reach + 1.0).to_int_clamped(
      0,
      width,
    ) {
      at = y * width + x
      if place.z >= @distances[at] { continue }
      @distances[at] = place.z
      @pixels[3 * at..3 * at + 3].copy_from([color.red, color.green, color.blue])
    }
  }
}

fn Canvas.bytes(self) -> List<u8> { concat(["P6\n{width} {height}\n255\n", @pixels]) }

// In the result, x is to the right, y is up, and z is away from the eye.
fn project(position: Position) -> Position {
  back = 0.707 * (position.x + position.y)
  Position {
    x: 0.707 * (position.x - position.y),
    y: 0.5 * back + 0.866 * position.z,
    z: 0.866 * back - 0.5 * position.z,
  }
}
