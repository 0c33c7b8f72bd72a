// Saves a made-up scan, and then views it from the file as a viewer would: first the whole scan,
// and then just its tower. It writes the file and two pictures to tmp/demo/.

import io
import octree { BadFile, Bounds, ByteRange, Cloud, Position }
import ./landscape { tower_x, tower_y }
import ./picture

const budget = 200_000

fn main() {
  io.make_folders("tmp/demo")
  io.save("tmp/demo/landscape.ppco", octree.encode(landscape.scan(5_000_000), 0.01))

  file = io.open("tmp/demo/landscape.ppco")
  cloud = octree.open(fetch(file, ByteRange { offset: 0, size: octree.header_size }))
  Console.print(
    "The file has {cloud.point_count().with_commas()} points in {file.size() / 1000} KB."
  )

  whole = cloud.bounds() else panic("the scan has points")
  show(cloud, file, whole, "whole")

  tower = Bounds {
    low: Position { x: tower_x - 15.0, y: tower_y - 15.0, z: whole.low.z },
    high: Position { x: tower_x + 15.0, y: tower_y + 15.0, z: whole.high.z },
  }

  show(cloud, file, tower, "tower")
}

fn show(cloud: Cloud, file: io.File, box: Bounds, name: Str) {
  Console.print("\nViewing '{name}' with a budget of {budget.with_commas()}:")
  var query = cloud.query(box, budget), bytes_read = 0
  while not query.is_done() {
    ranges = query.wanted()
    query.refine(ranges.map(range => fetch(file, range)))

    // A viewer would draw query.cubes here, so that something is on the screen at once.
    bytes_read += ranges.sum(range => range.size)
    Console.print("  {query.cubes.size.with_commas()} cubes after {bytes_read.with_commas()} bytes")
  }

  io.save("tmp/demo/{name}.ppm", picture.draw(cloud, query.cubes, box))
  Console.print("  drawn in tmp/demo/{name}.ppm")
}

fn fetch(file: io.File, range: ByteRange) -> List<u8> {
  file.read_exact(range.offset, range.size) else fail BadFile.truncated
}
