// A plain encoder and reader, which the fast ones have to match byte for byte and cube for cube.
// They share the grid, the header and links with the package, and nothing else. model.stet is
// plainer still, but knows nothing of files.

import cursor/low_bits
import ../src/cube { Cube }
import ../src/damage { BadFile }
import ../src/encoder { Chunking }
import ../src/geometry { Bounds, Color, Point }
import ../src/grid { Cell, CellBox, Grid }
import ../src/header { Header, header_size }
import ../src/link { ByteRange, Link, link_size }
import ../src/version { Version, latest_version }

data Sample { cell: Cell, color: Color, copies: Int }

type Draft { subtrees: Int, levels: List<u8>, children: Int }

// Each point stands for this many `copies` of itself, so a short list can make a vast scan's file.
// The version has to be one with centered cells.
pub fn encode(
  points: [Point],
  precision: F64,
  chunking: Chunking = Chunking {},
  copies: Int = 1,
  version: Version = latest_version,
) -> List<u8> {
  cells = Grid.around(points, precision)
  var samples =
    points.map(point => Sample { cell: cells.cell_of(point.position), color: point.color, copies })
  samples.sort_with((a, b) => is_before(a.cell, b.cell))

  var bands = List<List<Draft>>(), runs: List<[Sample]> = [samples], height = Int(cells.depth())
  while height > 0 {
    bottom = max(height - chunking.levels, 0)
    var band = List<Draft>(), below = List<[Sample]>()
    for run in runs {
      var levels = List<u8>()
      for top in reverse bottom + 1..=height { levels.extend(write_level(families(run, top))) }
      children = if bottom == 0 { List<[Sample]>() } else { cut(run, bottom, chunking) }
      band.push(Draft { subtrees: groups(run, height).size, levels, children: children.size })
      below.append(children)
    }

    bands.push(band)
    (runs, height) = (below, bottom)
  }

  (chunks, first_chunk) = write_bands(bands, version)
  root: Cube? = if samples.is_empty() { none } else { cube_of(samples, cells.depth()) }
  Header { version, grid: cells, chunk_levels: chunking.levels, root, first_chunk }.bytes() + chunks
}

fn is_before(a: Cell, b: Cell) -> Bool {
  height = ((a.x ^ b.x) | (a.y ^ b.y) | (a.z ^ b.z)).bit_width()
  height > 0 and octant(a, height - 1) < octant(b, height - 1)
}

fn octant(cell: Cell, height: Int) -> Int {
  Int((cell.x >> height) % 2 + (cell.y >> height) % 2 * 2 + (cell.z >> height) % 2 * 4)
}

fn corner_at(cell: Cell, height: Int) -> Cell {
  outside = u32.wrap(-(1 << height))
  Cell { x: cell.x & outside, y: cell.y & outside, z: cell.z & outside }
}

// Returns the samples of each cube of a height.
fn groups(samples: [Sample], height: Int) -> List<[Sample]> {
  samples.chunks_by(sample => corner_at(sample.cell, height))
}

fn cube_of(samples: [Sample], height: Int) -> Cube {
  count = samples.size
  Cube {
    corner: corner_at(samples[0].cell, height),
    height: u8(height),
    color: Color {
      red: u8((samples.sum(sample => Int(sample.color.red)) + count / 2) / count),
      green: u8((samples.sum(sample => Int(sample.color.green)) + count / 2) / count),
      blue: u8((samples.sum(sample => Int(sample.color.blue)) + count / 2) / count),
    },
    count: samples.sum(sample => sample.copies),
  }
}

pub data Family { parent: Cube, children: List<Cube> }

fn families(samples: [Sample], height: Int) -> List<Family> {
  groups(samples, height).map(own => Family {
    parent: cube_of(own, height),
    children: groups(own, height - 1).map(child => cube_of(child, height - 1)),
  })
}

// Divides the cubes of a height among chunks.
fn cut(samples: [Sample], height: Int, chunking: Chunking) -> List<[Sample]> {
  var starts: List<Int> = [0], end = 0, cubes = 0
  for own in groups(samples, height) {
    if cubes >= chunking.cubes {
      starts.push(end)
      cubes = 0
    }

    cubes += groups(own, max(height - chunking.levels, 0)).size
    end += own.size
  }

  if 2 * cubes < chunking.cubes and starts.size > 1 { starts.pop() }
  starts.push(end)
  List.filled_by(starts.size - 1, index => samples[starts[index]..starts[index + 1]])
}

pub fn write_level(level: [Family]) -> List<u8> {
  var sets = List<u8>(), fields = low_bits.Writer.new()
  for Family { parent, children } in level {
    sets.push(u8(children.sum(child => 1 << octant(child.corner, child.height))))
    if children.size == 1 { continue }

    codes = children.flat_map(child => [
      zigzag(child.color.red, parent.color.red),
      zigzag(child.color.green, parent.color.green),
      zigzag(child.color.blue, parent.color.blue),
    ])

    width = (codes.max() else 0).bit_width()
    fields.put(width, 4)
    for code in codes { fields.put(code, width) }
    for child in children[..children.size - 1] {
      for bit in 0..(parent.count - children.size).bit_width() {
        fields.put((child.count - 1) >> bit, 1)
      }
    }
  }

  sets + fields.finish()
}

fn zigzag(value: u8, from: u8) -> Int {
  difference = (Int(value) - from + 128).floor_mod(256) - 128
  if difference >= 0 { 2 * difference } else { -2 * difference - 1 }
}

// Returns all that comes after the header, and the first chunk's link.
fn write_bands(bands: [List<Draft>], version: Version) -> (List<u8>, Link?) {
  sizes = bands.map(band => band.sum(draft => draft.levels.size + link_size * draft.children))
  var later = List<u8>(), links = List<Link>()
  for index, band in reverse bands {
    start = header_size + sizes[..index].sum()
    var bytes = List<u8>(), own = List<Link>(), next = 0
    for draft in band {
      var chunk = copy draft.levels
      for child in links[next..next + draft.children] { child.write(edit chunk) }
      next += draft.children
      own.push(Link.to(chunk, u32(draft.subtrees), start + bytes.size, version))
      bytes.extend(chunk)
    }

    (later, links) = (bytes + later, own)
  }

  (later, links.first())
}

// What a query reads for one refinement, and what it shows then.
pub data Stage { wanted: List<ByteRange>, cubes: List<Cube> }

type Branch { link: Link, roots: List<Cube> }

// The first stage is the view before anything is read.
pub fn stages(file: [u8], bounds: Bounds, budget: Size, search_limit: Int? = none) -> List<Stage>
    fails BadFile {
  start = Header.parse(file)
  var found: List<Stage> = [Stage { wanted: [], cubes: [] }]
  root = start.root else return found
  box = start.grid.cells_in(bounds) else return found
  if budget == 0 { return found }

  found[0].cubes.push(root)
  var branches: List<Branch> = [Branch { link: start.first_chunk else return found, roots: [root] }]
  limit = search_limit else max(1_000_000, 4 * budget)
  while not branches.is_empty() {
    (finer, next) = read_band(file, branches, start, box, budget, limit)
    cubes = finer else found[found.size - 1].cubes
    found.push(Stage { wanted: branches.map(branch => branch.link.range), cubes })
    branches = next
  }

  found
}

pub fn view(file: [u8], bounds: Bounds, budget: Size, search_limit: Int? = none) -> List<Cube>
    fails BadFile {
  var all = stages(file, bounds, budget, search_limit)
  (all.pop() else panic("there's always a first stage")).cubes
}

// Returns the band's finest view, if it has one that fits, and the chunks to read next.
fn read_band(
  file: [u8],
  branches: [Branch],
  start: Header,
  box: CellBox,
  budget: Size,
  limit: Int,
) -> (List<Cube>?, List<Branch>) fails BadFile {
  var rests = branches.map(branch => {
    ByteRange { offset, size } = branch.link.range
    file.slice(offset, offset + size) else fail BadFile.truncated
  })

  for index, branch in branches { branch.link.verify(rests[index], start.version) }
  var cubes = branches.map(branch => branch.roots), best: List<Cube>? = none
  for _ in 0..start.chunk_levels {
    // For each parent of the level, how many children it has in the box.
    parents = cubes.flatten()
    var sizes = List<Int>(), enclosed = 0
    for index, own in cubes {
      for at, parent in own {
        set = rests[index].get(at) else fail :malformed
        if set == 0 { fail :malformed }
        children = octants_in(set).map(at_octant => child_of(parent, at_octant))
        sizes.push(children.count(child => touches(child, box)))
        enclosed += children.count(child => is_inside(child, box))
      }
    }

    is_last = sizes.sum() > max(limit, budget) or enclosed > budget or parents[0].height == 1
    has_view = sizes.sum() <= budget or parents.count(parent => touches(parent, box)) <= budget
    if is_last and not has_view { return (best, []) }

    splits = choose(parents.map(parent => parent.count), sizes, budget)
    var shown = List<Cube>(), first = 0
    for index, edit own in cubes {
      needed = List.filled_by(
        own.size,
        at => not is_last or (splits[first + at] and sizes[first + at] > 0),
      )
      (level, size) = read_level(rests[index], own, needed)
      for at, Family { parent, children } in level {
        shown.extend(
          if splits[first + at] { children.filter(child => touches(child, box)) } else { [parent] }
        )
      }

      first += own.size
      own = level.flat_map(family => family.children)
      rests[index] = rests[index][size..]
    }

    if has_view { best = shown }
    if is_last { return (best, []) }
  }

  var next = List<Branch>()
  for index, own in cubes { next.append(read_links(rests[index], own, box)) }
  var last = branches[branches.size - 1].link.range
  for branch in next {
    if branch.link.range.offset < last.offset + last.size { fail :malformed }
    last = branch.link.range
  }

  (best, next)
}

// Returns which cubes to split, given their counts and their numbers of children in the box.
pub fn choose(counts: [Int], sizes: [Int], budget: Size) -> List<Bool> {
  var splits = sizes.map(size => size <= 1), room = budget - sizes.count(size => size > 0)
  for index in List.filled_by(sizes.size, index => index).sorted_by(index => -F32(counts[index])) {
    if 0 < sizes[index] - 1 <= room {
      splits[index] = true
      room -= sizes[index] - 1
    }
  }

  splits
}

// Returns the parents with their children, or with none where they aren't needed, and the level's
// size in bytes.
pub fn read_level(bytes: [u8], parents: [Cube], needed: [Bool]) -> (List<Family>, Size)
    fails BadFile {
  if bytes.size < parents.size { fail :malformed }

  var level = List<Family>(), position = 8 * parents.size
  for index, parent in parents {
    var children = octants_in(bytes[index]).map(at_octant => child_of(parent, at_octant))
    if not (1 <= children.size <= parent.count) { fail :malformed }
    if children.size > 1 {
      width = field(bytes, edit position, 4)
      if width > 8 { fail :malformed }
      for edit child in children {
        child.color.red = add_code(child.color.red, field(bytes, edit position, width))
        child.color.green = add_code(child.color.green, field(bytes, edit position, width))
        child.color.blue = add_code(child.color.blue, field(bytes, edit position, width))
      }

      count_width = (parent.count - children.size).bit_width()
      var counts =
        List.filled_by(children.size - 1, _ => field(bytes, edit position, count_width) + 1)
      counts.push(parent.count - counts.sum())
      if needed[index] {
        if counts.any(count => count < 1) { fail :malformed }
        for at, edit child in children { child.count = counts[at] }
      }
    }

    level.push(Family { parent, children: if needed[index] { children } else { [] } })
  }

  (level, position.ceil_div(8))
}

fn field(bytes: [u8], edit position: Int, width: Int) -> Int fails BadFile {
  if position + width > 8 * bytes.size { fail :malformed }
  value = Int(low_bits.peek_at(bytes, position) % (u64(1) << width))
  position += width
  value
}

fn add_code(from: u8, code: Int) -> u8 {
  u8((from + (if code % 2 == 0 { code / 2 } else { -(code + 1) / 2 })).floor_mod(256))
}

fn read_links(bytes: [u8], cubes: [Cube], box: CellBox) -> List<Branch> fails BadFile {
  if bytes.size % link_size != 0 { fail :malformed }

  var branches = List<Branch>(), rest = cubes
  for own in bytes.chunks(link_size) {
    child = Link.parse(own)
    if not (1 <= child.subtrees <= rest.size) { fail :malformed }
    roots = rest[..child.subtrees]
    if roots.any(root => touches(root, box)) { branches.push(Branch { link: child, roots }) }
    rest = rest[child.subtrees..]
  }

  if not rest.is_empty() { fail :malformed }
  branches
}

fn octants_in(set: u8) -> List<Int> {
  [0, 1, 2, 3, 4, 5, 6, 7].filter(bit => (set >> bit) % 2 == 1)
}

// The child has its parent's color and count, as an only child does.
pub fn child_of(parent: Cube, at_octant: Int) -> Cube {
  half = 1 << (parent.height - 1)
  corner = Cell {
    x: u32(parent.corner.x + half * (at_octant % 2)),
    y: u32(parent.corner.y + half * (at_octant / 2 % 2)),
    z: u32(parent.corner.z + half * (at_octant / 4)),
  }

  Cube { ..parent, corner, height: parent.height - 1 }
}

fn is_inside(cube: Cube, box: CellBox) -> Bool {
  side = 1 << cube.height
  box.low.x <= cube.corner.x <= Int(box.high.x) + 1 - side
    and box.low.y <= cube.corner.y <= Int(box.high.y) + 1 - side
    and box.low.z <= cube.corner.z <= Int(box.high.z) + 1 - side
}

pub fn touches(cube: Cube, box: CellBox) -> Bool {
  side = 1 << cube.height
  Int(box.low.x) - side < cube.corner.x <= box.high.x
    and Int(box.low.y) - side < cube.corner.y <= box.high.y
    and Int(box.low.z) - side < cube.corner.z <= box.high.z
}
