// Makes up a laser scan, in meters: 200 m of hills with a lake, some trees and a round tower.

import math { tau }
import octree { Color, Point, Position }
import random

const batch_size = 65_536

pub const tower_x = 130.0
pub const tower_y = 70.0

pub fn scan(size: Size) -> List<Point> {
  var points = List.filled(size, Point {
    position: ground_at(0.0, 0.0),
    color: Color { red: 0, green: 0, blue: 0 },
  })

  points.parallel_chunks(batch_size, (start, edit batch) => {
    var rng = random.stream(1, start)
    for edit point in batch {
      kind = rng.below(10)
      point = if kind == 0 {
        on_tower(edit rng)
      } else if kind <= 2 {
        in_tree(edit rng)
      } else {
        on_ground(edit rng)
      }
    }
  })

  points
}

fn ground_at(x: F64, y: F64) -> Position {
  Position { x, y, z: max(6.0 + 7.0 * (x / 27.0).sin() * (y / 35.0).cos() + x / 40.0, 3.0) }
}

fn on_ground(edit rng: random.Rng) -> Point {
  position = ground_at(200.0 * rng.float(), 200.0 * rng.float())
  height = position.z
  color = if height == 3.0 {
    speckled(50.0, 110.0, 170.0, edit rng)
  } else {
    speckled(50.0 + 8.0 * height, 110.0 + 4.0 * height, 50.0 + 3.0 * height, edit rng)
  }

  Point { position, color }
}

fn in_tree(edit rng: random.Rng) -> Point {
  tree = F64(rng.below(40))
  foot = ground_at(10.0 + (tree * 55.6).floor_mod(90.0), 110.0 + 2.0 * tree)
  below_top = rng.float().sqrt()
  position = around(foot, 4.0 * below_top, 14.0 - 12.0 * below_top, tau * rng.float())
  Point { position, color: speckled(20.0, 130.0 - 70.0 * below_top, 40.0, edit rng) }
}

fn on_tower(edit rng: random.Rng) -> Point {
  (height, angle) = (36.0 * rng.float(), tau * rng.float())
  radius = if height < 28.0 { 7.0 } else { 36.0 - height }
  is_window = height.floor_mod(7.0) > 4.5 and angle.floor_mod(tau / 8.0) < 0.25
  light = 0.75 + 0.2 * angle.cos()
  color = if height >= 28.0 {
    speckled(200.0 * light, 70.0 * light, 50.0 * light, edit rng)
  } else if is_window {
    speckled(30.0, 30.0, 40.0, edit rng)
  } else {
    speckled(230.0 * light, 220.0 * light, 200.0 * light, edit rng)
  }

  Point { position: around(ground_at(tower_x, tower_y), radius, height, angle), color }
}

fn around(foot: Position, radius: F64, height: F64, angle: F64) -> Position {
  Position {
    x: foot.x + radius * angle.cos(),
    y: foot.y + radius * angle.sin(),
    z: foot.z + height,
  }
}

// Adds a camera's noise.
fn speckled(red: F64, green: F64, blue: F64, edit rng: random.Rng) -> Color {
  Color { red: noisy(red, edit rng), green: noisy(green, edit rng), blue: noisy(blue, edit rng) }
}

fn noisy(value: F64, edit rng: random.Rng) -> u8 {
  u8((value + 12.0 * rng.float()).to_int_clamped(0, 255))
}
