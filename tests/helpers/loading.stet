// Loads queries from a file that's in memory.

import octree { BadFile, ByteRange, Cube, Query }
import ../model { Shot }
import ../plain { Stage }

pub fn fetch(file: [u8], range: ByteRange) -> List<u8> {
  copy (file.slice(range.offset, range.offset + range.size) else fail BadFile.truncated)
}

pub fn wanted_chunks(file: [u8], query: Query) -> List<List<u8>> {
  query.wanted().map(range => fetch(file, range))
}

pub fn refine(file: [u8], edit query: Query) { query.refine(wanted_chunks(file, query)) }

// Refines a query until it's done. `at_stage` sees it first, and then after each refinement.
pub fn watch<E>(file: [u8], take query: Query, at_stage: fn(Query) fails E) -> Query {
  at_stage(query)
  while not query.is_done() {
    refine(file, edit query)
    at_stage(query)
  }

  query
}

pub fn done(file: [u8], take query: Query) -> Query {
  watch(file, query, _ => {})
}

pub fn stages_in(file: [u8], take query: Query) -> List<Stage> {
  var stages = List<Stage>(), wanted = List<ByteRange>()
  _ = watch(file, query, own => {
    stages.push(Stage { wanted, cubes: own.cubes })
    wanted = own.wanted()
  })

  stages
}

// Returns the cubes of each stage.
pub fn shown(file: [u8], query: Query) -> List<List<Cube>> {
  stages_in(file, query).map(stage => stage.cubes)
}

// Returns how many cubes each stage has.
pub fn sizes(file: [u8], query: Query) -> List<Int> { shown(file, query).map(cubes => cubes.size) }

// Starts a shot's query from the root.
pub fn alone(file: [u8], shot: Shot) -> Query {
  octree.open(file).camera(shot.eye, shot.planes).query(shot.box, shot.budget, shot.limit)
}

// Starts it from an earlier one.
pub fn after(earlier: Query, file: [u8], shot: Shot) -> Query {
  octree.open(file)
    .camera(shot.eye, shot.planes)
    .query_from(earlier, shot.box, shot.budget, shot.limit)
}
