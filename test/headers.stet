// Encodes a raster once for each point that could be lifted, and counts the different headers.

import octree { header_size }
import ../tests/helpers/scans { raster }

data TooFewHeaders { count: Int }

fn main() {
  var points = raster()
  var headers = Set<List<u8>>()
  for index in 0..points.size {
    points[index].position.z = 1.0
    headers.add(copy octree.encode(points, 1.0)[..header_size])
    points[index].position.z = 0.0
  }

  Console.print("{points.size} rasters have {headers.size} headers")
  if headers.size < 16_380 { fail TooFewHeaders { count: headers.size } }
}
