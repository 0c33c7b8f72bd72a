// Short ways to write the tests' inputs, and to read their answers.

import octree { Bounds, Color, Cube, Plane, Point, Position, everywhere }

const black = Color { red: 0, green: 0, blue: 0 }

pub const gray = Color { red: 128, green: 128, blue: 128 }

pub fn at(x: F64, y: F64 = 0.0, z: F64 = 0.0) -> Position { Position { x, y, z } }

// Takes the coordinate on each axis, from 0 to 2.
pub fn position_of(coordinate: fn(Int) -> F64) -> Position {
  Position { x: coordinate(0), y: coordinate(1), z: coordinate(2) }
}

// Returns the position whose coordinates are three whole numbers of a unit.
pub fn scaled(numbers: [Int], unit: F64) -> Position {
  at(F64(numbers[0]) * unit, F64(numbers[1]) * unit, F64(numbers[2]) * unit)
}

pub fn point(x: F64, y: F64 = 0.0, z: F64 = 0.0, color: Color = black) -> Point {
  Point { position: at(x, y, z), color }
}

// Returns the point that's at a cell's center, at a precision of 1.
pub fn cell_point(x: Int, y: Int = 0, z: Int = 0, red: Int = 0, green: Int = 0) -> Point {
  point(F64(x), F64(y), F64(z), Color { red: u8(red), green: u8(green), blue: 0 })
}

// Returns a box that only has limits on x.
pub fn between(low: F64, high: F64) -> Bounds {
  var box = everywhere
  (box.low.x, box.high.x) = (low, high)
  box
}

// Returns a plane that keeps what's at or past some x.
pub fn beyond(x: F64) -> Plane {
  Plane { position: at(x, 0.0, 0.0), direction: at(1.0, 0.0, 0.0) }
}

pub fn counts(cubes: [Cube]) -> List<Int> { cubes.map(cube => cube.count) }

pub fn reds(cubes: [Cube]) -> List<Int> { cubes.map(cube => Int(cube.color.red)) }
