// Views of a post on a floor, through boxes that only graze the floor.

import octree { Bounds, Chunking, Cloud, Color, Cube, Point, Position, everywhere }
import ./helpers/checks { holds }
import ./helpers/loading { fetch, shown }
import ./helpers/shorthand { at, point }

const dark = Color { red: 9, green: 9, blue: 9 }

fn post() -> List<Point> {
  List.filled_by(199, n => point(2.0, 2.0, 0.01 * F64(n + 1), dark))
}

fn post_on_floor(chunking: Chunking = Chunking {}) -> List<u8> {
  floor = List.filled_by(160_000, n => point(0.01 * F64(n % 400), 0.01 * F64(n / 400), 0.0, dark))
  octree.encode(floor + post(), 0.01, chunking)
}

// Its levels have sizes 1, 4, 17, 52, 175, 637, 2,524, 49, 98 and 195.
const above = Bounds { ..everywhere, low: Position { ..everywhere.low, z: 0.05 } }

// Whether these are single points of the post, going up from z = 0.05.
fn climb_the_post(cloud: Cloud, cubes: [Cube]) -> Bool {
  every index in 0..cubes.size {
    Position { x, y, z } = cloud.center_of(cubes[index])
    misses = [x - 2.0, y - 2.0, z - 0.01 * F64(index + 5)]
    cubes[index].height == 0 and cubes[index].count == 1 and misses.all(miss => miss.abs() < 1e-9)
  }
}

fn is_whole_post(cloud: Cloud, cubes: [Cube]) -> Bool {
  cubes.size == 195 and climb_the_post(cloud, cubes)
}

// Whether this is the view of 1,000 cubes that doesn't look ahead.
fn is_mostly_floor(cubes: [Cube]) -> Bool {
  cubes.size == 1000
    and cubes.sum(cube => cube.count) == 160_199
    and cubes.count(cube => cube.height == 4) == 514
    and cubes.count(cube => cube.height == 3) == 486
}

test "a box above the floor gets the post at full depth" {
  file = post_on_floor()
  cloud = octree.open(file)
  for budget in [1000, 195] { expect is_whole_post(cloud, cloud.view(file, above, budget)) }
}

test "no way of viewing looks past a level that's over the search limit" {
  file = post_on_floor()
  cloud = octree.open(file)
  for limit in [Int.max_value(), 2524, 2523, 1000, 0, -1] {
    cubes = cloud.view(file, above, 1000, search_limit: limit)
    expect if limit >= 2524 { is_whole_post(cloud, cubes) } else { is_mostly_floor(cubes) }
    expect cloud.read_view(above, 1000, range => fetch(file, range), search_limit: limit) == cubes
    expect cloud.query(above, 1000, search_limit: limit).finish(range => fetch(file, range))
      == cubes
  }
}

test "what's left of the budget splits the deepest level that fits" {
  file = post_on_floor()
  cloud = octree.open(file)
  cubes = cloud.view(file, above, 100)
  expect cubes.size == 100 and climb_the_post(cloud, cubes[..5])
  expect cubes[5..].all(cube => cube.height == 1 and cube.count == 2)
}

test "a box with no points in it is empty, if the search gets that far" {
  file = post_on_floor()
  cloud = octree.open(file)
  box = Bounds { low: at(0.0, 0.0, 0.05), high: at(1.0, 1.0, 0.5) }
  expect cloud.view(file, box, 10) == []

  coarse = cloud.view(file, box, 10, search_limit: 10)
  expect coarse.size == 10 and coarse.sum(cube => cube.count) == 16_384
}

test "a query shows the coarse view while it looks for the fine one" {
  file = post_on_floor(Chunking { levels: 1 })
  cloud = octree.open(file)
  stages = shown(file, cloud.query(above, 1000))
  for cubes in stages {
    expect cubes.size != 1000 or is_mostly_floor(cubes)
    for own in post()[4..] { expect cubes.count(cube => holds(cloud, cube, own)) == 1 }
  }

  expect stages.map(cubes => cubes.size) == [1, 4, 17, 52, 175, 637, 1000, 49, 98, 195]
  expect is_whole_post(cloud, stages[stages.size - 1])
}

test "looking ends as soon as more cubes than the budget are wholly inside the box" {
  // This leaves out the floor's first row. Of the 637 cubes that are 0.16 wide, 612 are inside it.
  file = post_on_floor(Chunking { levels: 1 })
  box = Bounds { ..everywhere, low: Position { ..everywhere.low, y: 0.01 } }
  expect bytes_read(file, box, 611, none) == bytes_read(file, box, 611, 611)
  expect bytes_read(file, box, 612, none) > bytes_read(file, box, 612, 612)
  expect bytes_read(file, above, 0, Int.max_value()) == 0
}

fn bytes_read(file: [u8], box: Bounds, budget: Size, limit: Int?) -> Int {
  var total = 0
  _ = octree.open(file).read_view(box, budget, range => {
    total += range.size
    fetch(file, range)
  }, limit)

  total
}
