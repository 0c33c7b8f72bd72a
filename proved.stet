// Rules about several of the package's calls together.

import ./octree { BadBox, BadFile, BadScan, Chunking, Cloud, Cube, Point, everywhere }

pub fn round_trip(points: [Point], precision: F64, chunking: Chunking) -> List<Cube>
    fails BadScan | BadFile {
  // The cubes' counts add up exactly to the input count.
  // - That a scan's own file is never refused is only tested.
  claim if succeeds { result.sum(cube => cube.count) == points.size }

  file = octree.encode(points, precision, chunking)
  octree.open(file).decode(file)
}

// Refines a view of the whole scan with any bytes at all, and carries on after each failure.
pub fn view_in_stages(cloud: Cloud, budget: Size, tries: [List<List<u8>>]) -> List<Cube>?
    fails BadBox {
  // Once the query is done, its cubes' counts add up to the scan's.
  claim if succeeds and budget > 0 and result is some(cubes) {
    cubes.sum(cube => cube.count) == cloud.point_count()
  }

  var query = cloud.query(everywhere, budget)
  for chunks in tries {
    query.refine(chunks) catch _ {}
  }

  if query.is_done() { query.cubes } else { none }
}
