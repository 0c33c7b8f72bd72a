// The scans that several tests look at. Each is meant for a precision of 1.

import octree { Camera, Chunking, Eye, Plane, Point }
import ./shorthand { at, cell_point, gray, point }

// With this, each level is a stage of its own.
pub const by_level = Chunking { levels: 1 }

pub fn file_of(points: [Point], chunking: Chunking = Chunking {}) -> List<u8> {
  octree.encode(points, 1.0, chunking)
}

// Returns 16 points along x, each of which is redder than the last.
pub fn line(red_step: Int = 10) -> List<Point> {
  List.filled_by(16, n => cell_point(n, red: red_step * n))
}

// Returns a floor of 256 by 256 points, with a post on it.
pub fn yard() -> List<Point> {
  List.filled_by(65_536, n => cell_point(n % 256, n / 256))
    + List.filled_by(63, n => cell_point(100, 100, n + 1))
}

pub const yard_eye = Eye { position: at(20.0, 20.0, 3.0) }

// Returns a camera that sees a wedge of the yard from its tip.
pub fn wedge(file: [u8]) -> Camera {
  planes = [at(2.0, -1.0), at(-1.0, 2.0)].map(direction => Plane {
    position: yard_eye.position,
    direction,
  })

  octree.open(file).camera(yard_eye, planes)
}

// Returns a floor of 128 by 128 points, of which one may be lifted by a cell.
pub fn raster(lifted: (Int, Int)? = none) -> List<Point> {
  List.filled_by(128 * 128, n => {
    (x, y) = (n / 128, n % 128)
    point(F64(x), F64(y), if lifted == (x, y) { 1.0 } else { 0.0 }, gray)
  })
}
