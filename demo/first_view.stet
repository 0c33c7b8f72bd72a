// The example in README.md.

import octree { BadFile, Bounds, ByteRange, Cloud, Color, Cube, Point, Position, everywhere }

fn main() {
  // This scan is a floor of 100 by 100 points, which are 10 cm apart.
  points = List.filled_by(10_000, n => Point {
    position: Position { x: F64(n % 100) / 10.0, y: F64(n / 100) / 10.0, z: 0.0 },
    color: Color { red: u8(n % 100), green: 120, blue: 40 },
  })

  file = octree.encode(points, 0.001)  // The smallest cubes are 1 mm wide.
  cloud = octree.open(file)

  Console.print("The whole floor, with a budget of 4:")
  draw(cloud, cloud.view(file, everywhere, 4))

  Console.print("One corner, with the same budget:")
  corner = Bounds {
    low: Position { x: 0.0, y: 0.0, z: 0.0 },
    high: Position { x: 0.15, y: 0.15, z: 0.0 },
  }

  draw(cloud, cloud.view(file, corner, 4))

  Console.print("The whole floor in stages, with a budget of 1,000:")
  var query = cloud.query(everywhere, 1000)
  loop {
    Console.print("  {query.cubes.size.with_noun("cube", "cubes")}")  // A viewer would draw them.
    if query.is_done() { break }
    query.refine(query.wanted().map(range => fetch(file, range)))
  }
}

fn draw(cloud: Cloud, cubes: [Cube]) {
  for cube in cubes {
    Position { x, y, .. } = cloud.center_of(cube)
    held = cube.count.with_noun("point", "points")
    Console.print("  {held} near ({x.to_fixed(1)}, {y.to_fixed(1)}), with red {cube.color.red}")
  }
}

// A real viewer would read these bytes from a disk or a network.
fn fetch(file: [u8], range: ByteRange) -> List<u8> {
  copy (file.slice(range.offset, range.offset + range.size) else fail BadFile.truncated)
}
