// Runs the viewer's loop that README.md shows.

import octree { ByteRange, Cloud, Cube, Eye, everywhere }
import ./camera { at, yard }

// The eye is at each of `path` in turn, for one frame.
type Window { path: List<Eye>, drawn: List<List<Cube>> = [] }

fn Window.is_open(self) -> Bool { @drawn.size < @path.size }

fn Window.eye(self) -> Eye { @path[@drawn.size] }

fn Window.has_moved(self) -> Bool { @drawn.size > 0 and @eye() != @path[@drawn.size - 1] }

fn Window.draw(edit self, cubes: [Cube]) { @drawn.push(cubes) }

fn run_viewer(cloud: Cloud, edit window: Window, budget: Size, fetch: fn(ByteRange) -> List<u8>) {
  var query = cloud.camera(window.eye()).query(everywhere, budget)
  while window.is_open() {
    if window.has_moved() {
      query = cloud.camera(window.eye()).query_from(query, everywhere, budget)
    }

    if not query.is_done() { query.refine(query.wanted().map(range => fetch(range))) }

    window.draw(query.cubes)
  }
}

const readme: Str = embed "../README.md"
const source: Str = embed "viewer.tests"

test "that's the loop in README.md" {
  start = readme.cut_text("## Keeping the picture").1?.cut_text("```stet\n").1
  shown = start?.cut_text("\n```").0 else panic("the README shows a loop")
  own = shown.replace("200_000", "budget").replace("range.offset, range.size", "range")
  expect unspaced(source).contains("\{{unspaced(own)}}")
}

fn unspaced(code: Str) -> Text { code.words().list().join("") }

fn frames(file: [u8], path: [Eye], budget: Size) -> List<List<Cube>> {
  var window = Window { path }
  run_viewer(octree.open(file), edit window, budget, range => camera.fetch(file, range))
  window.drawn
}

test "a walk across the yard has a full picture that follows the eye" {
  set_time_limit(120s)
  file = octree.encode(yard(), 1.0)
  cloud = octree.open(file)
  path =
    List.filled_by(621, frame => Eye { position: at(20.0 + F64(min(frame, 600)) / 4.0, 20.0, 3.0) })
  views = path.map(eye => cloud.camera(eye).view(file, everywhere, 10_000))
  drawn = frames(file, path, 10_000)
  for frame in 20..=620 {
    expect drawn[frame].size == 10_000 and views[frame - 20..=frame].has(drawn[frame])
  }

  expect drawn[620]
    == cloud.camera(Eye { position: at(170.0, 20.0, 3.0) }).view(file, everywhere, 10_000)
}
