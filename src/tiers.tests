import random
import ../tests/plain
import ./encoder { Chunking }
import ./geometry { Color, Point, Position }
import ./viewpoint { Viewpoint }

fn scattered(edit rng: random.Rng) -> List<Point> {
  List.filled_by(rng.between(2, 60), n => Point {
    position: Position { x: F64(n), y: F64(rng.below(30)), z: F64(rng.below(9)) },
    color: Color { red: u8(rng.below(256)), green: 0, blue: 9 },
  })
}

test "cubes can be split in any order, and no chunk is wanted twice" (seed: u64) {
  var rng = random.new(seed)
  chunking = Chunking { levels: rng.between(1, 7), cubes: rng.between(1, 12) }
  file = encoder.encode(scattered(edit rng), 1.0, chunking)
  start = Header.parse(file)
  plain_sight = Sight.new(start.grid, Viewpoint.plain())
  var tiers = Tiers.new(start, plain_sight), fetched = List<ByteRange>()
  var cubes: List<(Cube, Origin)> = [(start.root else panic("it has points"), root_origin)]
  while cubes.any(((own, _)) => own.height > 0) {
    splits = cubes.map(((own, _)) => own.height > 0 and rng.chance(0.5))
    var due = Set<u32>(), below = List<(Cube, Origin)>()
    for index, (_, origin) in cubes {
      if splits[index] { due.add(origin.tier) }
    }

    tiers.ask_for(due.keys())
    expect tiers.wanted().map(range => range.offset).is_sorted()
    fetched.extend(tiers.wanted())
    tiers.receive(link.bytes_at(file, tiers.wanted()), plain_sight)
    tiers.decode(due.keys(), plain_sight)
    for index, (own, origin) in cubes {
      if splits[index] {
        families = tiers.families(origin.tier)
        var children = List<Node>()
        size = families.set_of(origin).count_ones()
        families.add_children(families.start_of(origin), size, true, edit children)
        below.extend(children.map(child => (child.cube, child.origin)))
      } else {
        below.push((own, origin))
      }
    }

    cubes = below
  }

  stages = plain.stages(file, start.grid.bounds(), 1000)
  expect stages.last()?.cubes == cubes.map(pair => pair.0)
  expect fetched.sorted_by(range => range.offset) == stages.flat_map(stage => stage.wanted)
}

test "with no eye, a tier is dropped as soon as its level has been split" {
  var rng = random.new(1)
  file = encoder.encode(scattered(edit rng), 1.0, Chunking {})
  start = Header.parse(file)
  plain_sight = Sight.new(start.grid, Viewpoint.plain())
  var tiers = Tiers.new(start, plain_sight)
  tiers.ask_for([0])
  tiers.receive(link.bytes_at(file, tiers.wanted()), plain_sight)
  tiers.pass(plain_sight.step_of(start.root else panic("it has points")))
  expect tiers.tiers.map(tier => tier.contents is none) == [true, false]
}
