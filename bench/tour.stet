// Times a site survey that's encoded once, viewed 500 times and decoded once. It prints a digest of
// each part's answers, which isn't timed, so that two builds can be compared.
//
//     tour [POINTS]

import crc
import octree { Bounds, Cloud, Cube, Point, Position, everywhere }
import parallel
import random
import ../tests/helpers/loading { refine }
import ./setup { box_around, points_asked }
import ./survey

type Kind = whole | zoom | pan | slice

data View { kind: Kind, box: Bounds, budget: Size }

fn main() {
  size = points_asked("tour", usual: 50_000_000)
  (file, views) = encode_survey(size)
  cloud = octree.open(file)
  for kind in Kind.all {
    for is_staged in [false, true] {
      own = views.filter(view => view.kind == kind)
      time_views(cloud, file, own.chunks(2).filter_map(pair => pair.get(Int(is_staged))), is_staged)
    }
  }

  start = Clock.monotonic()
  cubes = cloud.decode(file)
  time = Clock.monotonic() - start
  Console.print("decode: {time.ms()} ms, {cubes.size} cubes, digest {digest(cubes).hex(16)}")
}

fn encode_survey(size: Size) -> (List<u8>, List<View>) {
  points = survey.scan(size)
  start = Clock.monotonic()
  file = octree.encode(points, 0.001)
  time = Clock.monotonic() - start
  Console.print("encode: {time.ms()} ms, {file.size} bytes, digest {crc.crc32c(0, file).hex(8)}")
  (file, plan_views(points))
}

fn time_views(cloud: Cloud, file: [u8], views: [View], is_staged: Bool) {
  var time = 0s, cubes = 0, total = u64(0)
  for view in views {
    var start = Clock.monotonic()
    if is_staged {
      var query = cloud.query(view.box, view.budget)
      while not query.is_done() {
        refine(file, edit query)
        time += Clock.monotonic() - start
        total +%= digest(query.cubes)
        start = Clock.monotonic()
      }

      cubes += query.cubes.size
    } else {
      shown = cloud.view(file, view.box, view.budget)
      time += Clock.monotonic() - start
      total +%= digest(shown)
      cubes += shown.size
    }
  }

  name = "{views.size} {if is_staged { "staged" } else { "direct" }} {views[0].kind.name} views"
  Console.print("{name}: {time.ms()} ms, {cubes} cubes, digest {total.hex(16)}")
}

// Returns 100 views of the whole scan, 15 zooms and 15 pans of ten views each, and 100 slices.
fn plan_views(points: [Point]) -> List<View> {
  var rng = random.new(7), boxes = List.filled(100, (Kind.whole, everywhere))
  for _ in 0..15 {
    target = points[rng.below(points.size)].position
    for step in 0..10 {
      boxes.push((:zoom, box_around(target, 150.0 * 0.65.powi(step))))
    }

    start = points[rng.below(points.size)].position
    side = 8.0 + 32.0 * rng.float()
    for step in 0..10 {
      center = Position { ..start, x: start.x + side * F64(step - 5) / 8.0 }
      boxes.push((:pan, box_around(center, side)))
    }
  }

  for index in 0..100 {
    at = points[rng.below(points.size)].position
    half = 0.01 + 0.02 * rng.float()
    var box = everywhere
    match index % 3 {
      0 => (box.low.x, box.high.x) = (at.x - half, at.x + half)
      1 => (box.low.y, box.high.y) = (at.y - half, at.y + half)
      else => (box.low.z, box.high.z) = (at.z - half, at.z + half)
    }

    boxes.push((:slice, box))
  }

  boxes.map(((kind, box)) => View { kind, box, budget: rng.between(100_000, 2_000_000) })
}

// Depends on every field of every cube, and on their order.
fn digest(cubes: [Cube]) -> u64 {
  parts = parallel.map(cubes.chunks(16_384).list(), part => {
    var hash = u64(0)
    for cube in part {
      Cube { corner, height, color, count } = cube
      hash = mix(hash, u64(corner.x) | (u64(corner.y) << 32)) ^ mix(
        u64(count),
        u64(corner.z)
          | (u64(height) << 32)
          | (u64(color.red) << 40)
          | (u64(color.green) << 48)
          | (u64(color.blue) << 56),
      )
    }

    hash
  })

  var hash = u64(cubes.size)
  for part in parts { hash = mix(hash, part) }
  hash
}

fn mix(hash: u64, word: u64) -> u64 { (hash.rotate_left(23) ^ word) *% 0x9e37_79b9_7f4a_7c15 }
