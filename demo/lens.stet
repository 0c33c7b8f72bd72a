// A perspective camera, and the eye and the planes that stand for it. The scan's z is up.

import octree { Eye, Plane, Position }

// `ahead`, `right` and `up` are 1 long, and at right angles. One pixel is `pixel` wide at a
// distance of 1.
pub data Lens {
  position: Position,
  ahead: Position,
  right: Position,
  up: Position,
  columns: Int,
  rows: Int,
  pixel: F64,
}

// Takes angles in radians: the heading from x toward y, the pitch upward, and the picture's width.
pub fn Lens.new(
  position: Position,
  heading: F64,
  pitch: F64,
  angle: F64,
  columns: Int,
  rows: Int,
) -> Lens {
  (east, north) = (heading.cos(), heading.sin())
  Lens {
    position,
    ahead: Position { x: east * pitch.cos(), y: north * pitch.cos(), z: pitch.sin() },
    right: Position { x: north, y: -east, z: 0.0 },
    up: Position { x: -east * pitch.sin(), y: -north * pitch.sin(), z: pitch.cos() },
    columns,
    rows,
    pixel: 2.0 * (angle / 2.0).tan() / F64(columns),
  }
}

// No cube is split once it's down to a pixel.
pub fn Lens.eye(self) -> Eye { Eye { position: @position, cutoff: @pixel } }

// Returns a plane for each side of the picture, and one that cuts away what's behind the camera.
pub fn Lens.planes(self) -> List<Plane> {
  (wide, tall) = (@pixel * F64(@columns) / 2.0, @pixel * F64(@rows) / 2.0)
  [(wide, 1.0, 0.0), (wide, -1.0, 0.0), (tall, 0.0, 1.0), (tall, 0.0, -1.0), (1.0, 0.0, 0.0)].map(
    ((ahead, right, up)) => Plane {
      position: @position,
      direction: Position {
        x: ahead * @ahead.x + right * @right.x + up * @up.x,
        y: ahead * @ahead.y + right * @right.y + up * @up.y,
        z: ahead * @ahead.z + right * @right.z + up * @up.z,
      },
    }
  )
}

// In the result, x is to the right, y is up, and z is away from the eye.
pub fn Lens.relative(self, at: Position) -> Position {
  (x, y, z) = (at.x - @position.x, at.y - @position.y, at.z - @position.z)
  Position {
    x: x * @right.x + y * @right.y + z * @right.z,
    y: x * @up.x + y * @up.y + z * @up.z,
    z: x * @ahead.x + y * @ahead.y + z * @ahead.z,
  }
}
