// Scans that are nearly the same, and mustn't be taken for each other.

import octree { BadFile, Color, DifferentFile, Point, everywhere }
import ./camera { at }
import ./kept { done }

pub fn raster(lifted: (Int, Int)) -> List<Point> {
  List.filled_by(128 * 128, n => Point {
    position: at(F64(n / 128), F64(n % 128), if (n / 128, n % 128) == lifted { 1.0 } else { 0.0 }),
    color: Color { red: 128, green: 128, blue: 128 },
  })
}

test "a raster with another point lifted is another file" {
  first = octree.encode(raster((20, 20)), 1.0)
  other = octree.encode(raster(each((76, 24), (68, 80), (12, 84))), 1.0)
  earlier = done(first, octree.open(first).query(everywhere, 20_000))
  expect octree.open(other).query_from(earlier, everywhere, 20_000) fails DifferentFile {}
  expect octree.open(first).decode(other) fails BadFile.bad_checksum
}
