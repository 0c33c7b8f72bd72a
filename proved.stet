// Rules about several of the package's calls together.

import ./octree {
  BadBox, BadFile, BadScan, Bounds, Camera, Chunking, Cloud, Cube, DifferentFile, Point, Query,
  everywhere,
}
import ./src/query { as_if_alone }

pub fn round_trip(points: [Point], precision: F64, chunking: Chunking) -> List<Cube>
    fails BadScan | BadFile {
  // The cubes' counts add up exactly to the input count.
  // - That a scan's own file is never refused is only tested.
  claim if succeeds { result.sum(cube => cube.count) == points.size }

  file = octree.encode(points, precision, chunking)
  octree.open(file).decode(file)
}

// Refines a view of the whole scan with any bytes at all, and carries on after each failure.
pub fn view_in_stages(cloud: Cloud, budget: Size, tries: [List<List<u8>>]) -> List<Cube>?
    fails BadBox {
  // Once the query is done, its cubes' counts add up to the scan's.
  claim if succeeds and budget > 0 and result is some(cubes) {
    cubes.sum(cube => cube.count) == cloud.point_count()
  }

  var query = cloud.query(everywhere, budget)
  for chunks in tries {
    query.refine(chunks) catch _ {}
  }

  if query.is_done() { query.cubes } else { none }
}

// Gives any bytes at all to a query that starts from an earlier one, and to the same query alone.
pub fn ends_as_it_would_alone(
  camera: Camera,
  earlier: Query,
  box: Bounds,
  budget: Size,
  search_limit: Int?,
  tries: [List<List<u8>>],
) -> Bool fails BadBox | DifferentFile {
  // They want the same chunks each time, and are done together, with the same view.
  claim if succeeds { result }

  var alone = camera.query(box, budget, search_limit)
  var query = camera.query_from(earlier, box, budget, search_limit)
  for chunks in tries {
    invariant identical(as_if_alone(query), alone)

    if query.wanted() != alone.wanted() { return false }
    query.refine(chunks) catch _ {}
    alone.refine(chunks) catch _ {}
  }

  query.is_done() == alone.is_done() and (not query.is_done() or query.cubes == alone.cubes)
}
