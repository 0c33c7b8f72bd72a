// A rule about several of the package's calls together.

import ./octree { BadFile, BadScan, Chunking, Cube, Point }

pub fn round_trip(points: [Point], precision: F64, chunking: Chunking) -> List<Cube>
    fails BadScan | BadFile {
  // The cubes' counts add up exactly to the input count.
  // - That a scan's own file is never refused is only tested.
  claim if succeeds { result.sum(cube => cube.count) == points.size }

  file = octree.encode(points, precision, chunking)
  octree.open(file).decode(file)
}
