// Makes up a site survey, in meters and in map coordinates: 300 by 100 m of sloping ground with
// buildings and trees, as a dozen tripod scanners see it. Each one turns slowly and sweeps its beam
// upward at a fixed step, so the points come in columns, and are far denser near the stations.

import math { tau }
import octree { Color, Point, Position }
import parallel
import random

// The site's lowest corner on the map.
const origin = Position { x: 512_340.0, y: 5_403_210.0, z: 231.0 }

const length = 300.0
const width = 100.0
const stations = 12
const lowest_angle = -1.05
const highest_angle = 1.2

// About this share of a scanner's beams hit something.
const hit_rate = 0.56

data Building { left: F64, right: F64, front: F64, back: F64, top: F64 }
data Tree { x: F64, y: F64, radius: F64, crown_height: F64 }

const buildings = List.filled_by(10, index => {
  left = 8.0 + 58.0 * F64(index / 2) + 9.0 * F64(index % 2)
  front = if index % 2 == 0 { 2.0 } else { 80.0 }
  top = 9.0 + F64(index * 7 % 12)
  Building { left, right: left + 36.0, front, back: front + 18.0, top }
})

const trees = List.filled_by(70, index => Tree {
  x: 4.0 + (F64(index) * 47.3).floor_mod(292.0),
  y: 25.0 + (F64(index) * 19.1).floor_mod(50.0),
  radius: 2.0 + F64(index % 5) / 2.0,
  crown_height: 8.0 + F64(index % 4),
})

// What one column of beams can hit, by its distance along the ground.
type Obstacle = wall(F64, F64) | trunk(F64, F64) | crown(F64, F64, F64)

type Hit { distance: F64, red: F64, green: F64, blue: F64 }

pub fn scan(size: Size) -> List<Point> {
  var points =
    List.filled(size, Point { position: origin, color: Color { red: 0, green: 0, blue: 0 } })
  starts = List.filled_by(stations + 1, station => size * station / stations)
  parallel.parts(edit points, starts, (station, edit own) => scan_from(station, edit own))
  points
}

fn scan_from(station: Int, edit points: [Point]) {
  var rng = random.stream(1, station)
  x = 14.0 + 24.7 * F64(station)
  y = if station % 2 == 0 { 35.5 } else { 64.5 }
  eye = Position { x, y, z: ground_height(x, y) + 1.6 }
  step = (tau * (highest_angle - lowest_angle) * hit_rate / F64(points.size + 1)).sqrt()
  beams = ((highest_angle - lowest_angle) / step).to_int_clamped(1, 1 << 20)
  slopes = List.filled_by(beams, beam => (lowest_angle + step * F64(beam)).tan())

  var filled = 0, heading = rng.float()
  while filled < points.size {
    (east, north) = (heading.cos(), heading.sin())
    obstacles = obstacles_along(eye, east, north)
    for slope in slopes {
      if filled == points.size { break }
      hit = first_hit(eye, east, north, slope, obstacles, edit rng) else continue
      distance = hit.distance + 0.004 * (rng.float() - 0.5)
      (at_x, at_y) = (eye.x + east * distance, eye.y + north * distance)
      if not (0.0 <= at_x <= length and 0.0 <= at_y <= width) { continue }
      points[filled] = Point {
        position: Position {
          x: origin.x + at_x,
          y: origin.y + at_y,
          z: origin.z + eye.z + slope * distance,
        },
        color: Color {
          red: noisy(hit.red, edit rng),
          green: noisy(hit.green, edit rng),
          blue: noisy(hit.blue, edit rng),
        },
      }

      filled += 1
    }

    heading += step
  }
}

fn ground_height(x: F64, y: F64) -> F64 { 0.008 * x + 0.012 * y }

fn obstacles_along(eye: Position, east: F64, north: F64) -> List<Obstacle> {
  var found = List<Obstacle>()
  for building in buildings {
    (left, right) = ((building.left - eye.x) / east, (building.right - eye.x) / east)
    (front, back) = ((building.front - eye.y) / north, (building.back - eye.y) / north)
    enters = max(min(left, right), min(front, back))
    if 0.0 < enters < min(max(left, right), max(front, back)) {
      found.push(:wall(enters, building.top))
    }
  }

  for tree in trees {
    along = (tree.x - eye.x) * east + (tree.y - eye.y) * north
    aside = ((tree.x - eye.x) * north - (tree.y - eye.y) * east).abs()
    if along < 1.0 or aside >= tree.radius { continue }
    found.push(:crown(along, tree.crown_height, (tree.radius.powi(2) - aside.powi(2)).sqrt()))
    if aside < 0.25 {
      found.push(:trunk(along - (0.0625 - aside.powi(2)).sqrt(), tree.crown_height))
    }
  }

  found
}

fn first_hit(
  eye: Position,
  east: F64,
  north: F64,
  slope: F64,
  obstacles: [Obstacle],
  edit rng: random.Rng,
) -> Hit? {
  descent = ground_height(east, north) - slope
  var best = Hit { distance: F64.infinity(), red: 0.0, green: 0.0, blue: 0.0 }
  if descent > 0.0 {
    distance = 1.6 / descent
    patch = ((eye.x + east * distance) / 3.0).sin() * ((eye.y + north * distance) / 2.0).sin()
    best = Hit { distance, red: 110.0 + 30.0 * patch, green: 115.0, blue: 80.0 + 20.0 * patch }
  }

  for obstacle in obstacles {
    hit = match obstacle {
      :wall(distance, top) => {
        height = eye.z + slope * distance
        if height > top { continue }
        shade = if height.floor_mod(0.3) < 0.03 { 0.7 } else { 1.0 }
        Hit { distance, red: 180.0 * shade, green: 120.0 * shade, blue: 100.0 * shade }
      }

      :trunk(distance, top) => {
        if eye.z + slope * distance > top { continue }
        Hit { distance, red: 85.0, green: 65.0, blue: 45.0 }
      }

      // A beam goes some way into the leaves, and may come out on the other side.
      :crown(middle, height, radius) => {
        above = eye.z + slope * middle - height
        if above.abs() >= radius { continue }
        reach = ((radius.powi(2) - above.powi(2)) / (1.0 + slope.powi(2))).sqrt()
        depth = -1.2 * (1.0 - rng.float()).ln()
        if depth > 2.0 * reach { continue }
        Hit {
          distance: middle - reach + depth,
          red: 40.0,
          green: 70.0 + 60.0 * rng.float(),
          blue: 35.0,
        }
      }
    }

    if hit.distance < best.distance { best = hit }
  }

  if best.distance.is_finite() { best } else { none }
}

// Adds a camera's noise.
fn noisy(value: F64, edit rng: random.Rng) -> u8 {
  u8((value + 12.0 * rng.float()).to_int_clamped(0, 255))
}
