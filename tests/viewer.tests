// Runs the viewer's loop that README.md shows.

import octree { Cloud, Cube, Eye, everywhere }
import random
import ./helpers/drawn { chunkings, eye_near, scan }
import ./helpers/loading { fetch, shown }
import ./helpers/scans { yard }
import ./helpers/shorthand { at }

// The eye is at each of `path` in turn, for one frame.
type Window { path: List<Eye>, drawn: List<List<Cube>> = [] }

fn Window.is_open(self) -> Bool { @drawn.size < @path.size }

fn Window.eye(self) -> Eye { @path[@drawn.size] }

fn Window.draw(edit self, cubes: [Cube]) { @drawn.push(cubes) }

fn run_viewer(cloud: Cloud, edit window: Window, budget: Size, file: [u8]) {
  var eye = window.eye()
  var query = cloud.camera(eye).query(everywhere, budget)
  while window.is_open() {
    if query.is_done() and window.eye() != eye {
      eye = window.eye()
      query = cloud.camera(eye).query_from(query, everywhere, budget)
    }

    if not query.is_done() {
      query.refine(query.wanted().map(range => fetch(file, range)))
    }

    window.draw(query.cubes)
  }
}

const readme: Str = embed "../README.md"
const source: Str = embed "viewer.tests"

test "that's the loop in README.md" {
  start = readme.cut_text("## Reusing the picture").1?.cut_text("```stet\n").1
  block = start?.cut_text("\n```").0 else panic("the README shows a loop")
  own = block.replace("200_000", "budget")
  expect unspaced(source).contains("\{{unspaced(own)}}")
}

fn unspaced(code: Str) -> Text { code.words().list().join("") }

fn frames(file: [u8], path: [Eye], budget: Size) -> List<List<Cube>> {
  var window = Window { path }
  run_viewer(octree.open(file), edit window, budget, file)
  window.drawn
}

test "a walk across the yard has a full picture that follows the eye" {
  set_time_limit(120s)
  file = octree.encode(yard(), 1.0)
  cloud = octree.open(file)
  path =
    List.filled_by(621, frame => Eye { position: at(20.0 + F64(min(frame, 600)) / 4.0, 20.0, 3.0) })
  views = path.map(eye => cloud.camera(eye).view(file, everywhere, 10_000))
  drawn = frames(file, path, 10_000)
  for frame in 20..=620 {
    expect drawn[frame].size == 10_000 and views[frame - 20..=frame].has(drawn[frame])
  }

  expect drawn[620]
    == cloud.camera(Eye { position: at(170.0, 20.0, 3.0) }).view(file, everywhere, 10_000)
}

test "however the eye moves, the picture is full and recent, and ends on the last eye's view" (
  seed: u64,
) {
  var rng = random.new(seed)
  points = scan(edit rng, 1.0)
  file = octree.encode(points, 1.0, chunkings[rng.below(chunkings.size)])
  (budget, restlessness) = (rng.below(points.size + 2), [0.05, 0.5, 1.0][rng.below(3)])
  var path: List<Eye> = [eye_near(points, edit rng, 1.0)]
  for frame in 0..rng.below(80) {
    path.push(if rng.chance(restlessness) { eye_near(points, edit rng, 1.0) } else { path[frame] })
  }

  // A query takes a frame for each round, and may have to wait for the one before it.
  alone = path.map(eye => shown(file, octree.open(file).camera(eye).query(everywhere, budget)))
  rounds = max(alone.map(stages => stages.size - 1).max() else 0, 1)
  last = path.size - 1
  path.grow_by(2 * rounds, path[last])
  drawn = frames(file, path, budget)
  for frame in rounds..path.size {
    recent = alone[min(max(frame - 2 * rounds, 0), last)..=min(frame, last)]
    expect recent.any(stages => stages.has(drawn[frame]))
    expect recent.any(stages => stages[stages.size - 1].size <= drawn[frame].size)
  }

  // The first frame has one round and no more.
  expect drawn[0] == alone[0][min(1, alone[0].size - 1)] and drawn.last() == alone[last].last()
}
