// Saves a made-up scan, and then views it from the file as a viewer would: first the whole scan,
// then just its tower, and then through a camera. It writes the file and three pictures to
// tmp/demo/.

import io
import octree { BadFile, Bounds, ByteRange, Cloud, Cube, Position, Query, everywhere }
import ./landscape { tower_x, tower_y }
import ./lens { Lens }
import ./picture

const budget = 200_000

fn main() {
  io.make_folders("tmp/demo")
  io.save("tmp/demo/landscape.ppco", octree.encode(landscape.scan(5_000_000), 0.01))

  file = io.open("tmp/demo/landscape.ppco")
  cloud = octree.open(fetch(file, ByteRange { offset: 0, size: octree.header_size }))
  Console.print(
    "The file has {cloud.point_count().with_commas()} points in {file.size() / 1000} KB."
  )

  whole = cloud.bounds() else panic("the scan has points")
  show(cloud, file, whole, "whole")

  tower = Bounds {
    low: Position { x: tower_x - 15.0, y: tower_y - 15.0, z: whole.low.z },
    high: Position { x: tower_x + 15.0, y: tower_y + 15.0, z: whole.high.z },
  }

  show(cloud, file, tower, "tower")

  // This looks past the tower, toward the trees.
  position = Position { x: tower_x + 50.0, y: tower_y - 35.0, z: 28.0 }
  lens = Lens.new(position, 2.4, -0.03, 1.1, picture.width, picture.height)
  camera = cloud.camera(lens.eye(), lens.planes())
  cubes = load(camera.query(everywhere, budget), file, "camera")
  save("camera", picture.draw_through(cloud, cubes, lens))
}

fn show(cloud: Cloud, file: io.File, box: Bounds, name: Str) {
  save(name, picture.draw(cloud, load(cloud.query(box, budget), file, name), box))
}

fn load(take query: Query, file: io.File, name: Str) -> List<Cube> {
  Console.print("\nViewing '{name}' with a budget of {budget.with_commas()}:")
  var bytes_read = 0
  while not query.is_done() {
    ranges = query.wanted()
    query.refine(ranges.map(range => fetch(file, range)))

    // A viewer would draw query.cubes here, so that something is on the screen at once.
    bytes_read += ranges.sum(range => range.size)
    Console.print("  {query.cubes.size.with_commas()} cubes after {bytes_read.with_commas()} bytes")
  }

  query.cubes
}

fn save(name: Str, ppm: [u8]) {
  io.save("tmp/demo/{name}.ppm", ppm)
  Console.print("  drawn in tmp/demo/{name}.ppm")
}

fn fetch(file: io.File, range: ByteRange) -> List<u8> {
  file.read_exact(range.offset, range.size) else fail BadFile.truncated
}
