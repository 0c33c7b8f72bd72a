// Views of a line and of a yard, from an eye and through cutting planes.

import octree {
  BadBox, BadCamera, Bounds, Camera, Chunking, Cube, Eye, Plane, Position, everywhere,
}
import ./helpers/loading { done, fetch, shown }
import ./helpers/scans { by_level, file_of, line, wedge, yard, yard_eye }
import ./helpers/shorthand { at, beyond, cell_point, counts }

// Asks for a view in every way, and expects them to agree.
fn view(
  file: [u8],
  camera: Camera,
  budget: Size,
  box: Bounds = everywhere,
  limit: Int? = none,
) -> List<Cube> {
  cubes = camera.view(file, box, budget, limit)
  expect camera.read_view(box, budget, range => fetch(file, range), limit) == cubes
  expect done(file, camera.query(box, budget, limit)).cubes == cubes
  cubes
}

fn line_from(x: F64, budget: Size, cutoff: F64 = 0.0) -> List<Cube> {
  file = file_of(line())
  view(file, octree.open(file).camera(Eye { position: at(x, 0.0, 0.0), cutoff }), budget)
}

test "a view is finer near the eye" {
  expect counts(line_from(0.0, 5)) == [1, 1, 2, 4, 8]
  expect line_from(0.0, 5).map(cube => cube.color.red) == [0, 10, 25, 55, 115]
  expect counts(line_from(0.0, 6)) == [1, 1, 1, 1, 4, 8]
  expect line_from(0.0, 16) == octree.open(file_of(line())).decode(file_of(line()))
  expect counts(line_from(15.0, 5)) == [8, 4, 2, 1, 1]
  expect counts(line_from(7.5, 5)) == [4, 2, 2, 4, 4]
  expect counts(view(file_of(line()), octree.open(file_of(line())).camera(), 5)) == [2, 2, 4, 4, 4]
  expect line_from(0.0, 0) == []
}

test "a cube that's within the cutoff isn't split, even with budget to spare" {
  expect counts(line_from(0.0, 100, cutoff: 1.0)) == [1, 1, 1, 1, 2, 2, 4, 4]
  expect counts(line_from(0.0, 100, cutoff: 0.5)) == [1, 1, 1, 1, 1, 1, 2, 2, 2, 4]
  expect counts(line_from(0.0, 100, cutoff: 16.0)) == [16]

  blurred = octree.open(file_of(line())).camera(Eye { position: at(0.0, 0.0, 0.0), cutoff: 16.0 })
  expect blurred.query(everywhere, 100).is_done()
}

test "a plane keeps the cubes that it touches, and one that cuts away the scan reads nothing" {
  file = file_of(line())
  cloud = octree.open(file)
  cells = cloud.decode(file)
  expect view(file, cloud.camera(planes: [beyond(3.5)]), 100) == cells[3..]
  expect view(file, cloud.camera(planes: [beyond(3.75)]), 100) == cells[4..]
  expect view([], cloud.camera(planes: [beyond(15.75)]), 100) == []

  // The root reaches far past the line on this side.
  above = Plane { position: at(0.0, 0.0, 0.75), direction: at(0.0, 0.0, 1.0) }
  expect view([], cloud.camera(planes: [above]), 100) == []
}

test "a section at 45 degrees has just its own cubes" {
  file = file_of(yard())
  cloud = octree.open(file)
  section = cloud.camera(planes: [
    Plane { position: at(0.25, 0.0, 0.0), direction: at(-1.0, 1.0, 0.0) },
    Plane { position: at(0.0, 0.25, 0.0), direction: at(1.0, -1.0, 0.0) },
  ])

  cubes = view(file, section, 1000)
  expect cubes.size == 829
  expect cubes == cloud.decode(file).filter(cube => (Int(cube.corner.x) - cube.corner.y).abs() <= 1)
}

test "a wedge of the yard is seen from its tip" {
  file = file_of(yard())
  cubes = view(file, wedge(file), 1000)
  expect cubes.size == 1000 and counts(cubes).sum() == 29_912
  expect List.filled_by(5, height => cubes.count(cube => cube.height == height))
    == [301, 215, 220, 219, 45]

  finest = view(file, wedge(file), 100_000)
  expect finest.size == 28_148 and finest.all(cube => cube.height == 0)
}

test "each stage of that view fits its budget, and has each kept point once" {
  points = yard()
  kept = points.map(own => own.position).filter(own => {
    (x, y) = (own.x - 20.0, own.y - 20.0)
    2.0 * x >= y and 2.0 * y >= x
  })

  expect kept.size == 27_911
  file = octree.encode(points, 1.0, Chunking { levels: 1 })
  stages = shown(file, wedge(file).query(everywhere, 1000))
  for cubes in stages {
    expect cubes.size <= 1000
    var times = Map<(Int, Int, Int, Int), Int>()
    for Cube { corner, height, .. } in cubes {
      times.increment((corner.x >> height, corner.y >> height, corner.z >> height, height))
    }

    for own in kept {
      [x, y, z] = [own.x, own.y, own.z].map(along => along.to_int() else panic("it's whole"))
        else panic("there are three axes")
      var holders = 0
      for height in 0..=8 {
        holders += times.get((x >> height, y >> height, z >> height, height)) else 0
      }

      expect holders == 1
    }
  }

  usual = octree.encode(points, 1.0)
  expect stages.last() == view(usual, wedge(usual), 1000)
}

test "a view from an eye looks ahead, up to its search limit" {
  file = file_of(yard())
  cloud = octree.open(file)
  box = Bounds { ..everywhere, low: Position { ..everywhere.low, z: 2.0 } }
  post = cloud.decode(file).filter(cube => cube.corner.z >= 2)
  expect post.size == 62
  expect view(file, cloud.camera(yard_eye), 100, box) == post
  expect view(file, cloud.camera(yard_eye), 100, box, 2669) == post
  for limit in [2668, 100] {
    coarse = view(file, cloud.camera(yard_eye), 100, box, limit)
    expect coarse.size == 99 and counts(coarse).sum() == 65_279
  }
}

test "a bad eye or plane is refused before anything is read" {
  cloud = octree.open(file_of(line()))
  zero = at(0.0, 0.0, 0.0)
  expect cloud.camera(Eye { position: at(0.0, F64.nan(), 0.0) }) fails BadCamera.eye_not_finite
  expect cloud.camera(Eye { position: at(F64(1 << 51), 0.0, 0.0) }) fails BadCamera.eye_too_far_out
  expect cloud.camera(Eye { position: zero, cutoff: -1.0 }) fails BadCamera.bad_cutoff
  expect cloud.camera(planes: [
    Plane { position: zero, direction: zero },
  ]) fails BadCamera.no_direction(0)
  expect cloud.camera(planes: List.filled(17, beyond(0.0))) fails BadCamera.too_many_planes
  expect cloud.camera(yard_eye)
    .query(Bounds { low: yard_eye.position, high: zero }, 9) fails BadBox {}
  expect line_from(F64(1 << 50), 16) == cloud.decode(file_of(line()))
}

test "a camera sees an empty scan, and one that fits in a cell" {
  (empty, single) = (octree.encode([], 1.0), octree.encode([cell_point(5, 0, 0)], 1.0))
  expect view(empty, octree.open(empty).camera(yard_eye, [beyond(0.0)]), 9) == []
  expect counts(view(single, octree.open(single).camera(yard_eye, [beyond(5.5)]), 9)) == [1]
  expect view(single, octree.open(single).camera(yard_eye, [beyond(5.75)]), 9) == []
}

test "a box can be a single place, with or without an eye" {
  file = file_of(line(), by_level)
  cloud = octree.open(file)
  camera = each(cloud.camera(), cloud.camera(Eye { position: at(0.0) }))
  for (x, center, red) in [(3.5, 4.0, 40), (-0.5, 0.0, 0)] {
    [cube] = view(file, camera, 16, Bounds { low: at(x), high: at(x) }) else panic("there's one")
    expect cube.height == 0 and cloud.center_of(cube) == at(center)
    expect cube.count == 1 and cube.color.red == red
  }

  past = camera.query(Bounds { low: at(15.5), high: at(15.5) }, 16)
  expect past.is_done() and past.cubes == []
}
