// Holds the parts of a file that a camera's view has reached. A tier is one level of one chunk.
//
// The cubes of a tier are at different distances from the eye, so they're split in different steps.
// All of it is decoded when the first of them is, and it's held until the last has been.

import parallel
import ./chunk
import ./cube { Cube }
import ./damage { BadFile }
import ./grid { Cell, CellBox }
import ./header { Header }
import ./layer { Layer, Run }
import ./level { Level }
import ./link { ByteRange, Extent, Link, joined_in_order }
import ./listing { cube_at }
import ./lists { free }
import ./sight { Sight, Step, unsplit }

// Where a cube's children are: the number of the tier that has them, and the cube's place among
// that tier's parents.
pub data Origin { tier: u32, place: u32 }

pub const root_origin = Origin { tier: 0, place: 0 }

pub inline fn Origin.next(self) -> Origin { Origin { ..self, place: @place + 1 } }

// A cube in view. It's enclosed if the box and the planes keep all of it. At full depth, its origin
// means nothing.
pub data Node { cube: Cube, origin: Origin, step: Step, is_enclosed: Bool }

const all_cells = CellBox {
  low: Cell { x: 0, y: 0, z: 0 },
  high: Cell { x: u32.max_value(), y: u32.max_value(), z: u32.max_value() },
}

// A copy shares what's been decoded.
pub type Tiers {
  header: Header,
  tiers: List<Tier>,
  asked: List<Request> = [],   // Every chunk that's been wanted, in the file's order.
  wanted: List<Request> = [],  // Those that haven't come yet.
}

// It has no contents once its last step has passed.
type Tier { last_step: Step, contents: Frozen<Contents>? }

type Contents = unfetched(Link, Parents) | fetched(Rest) | decoded(Families)

type Parents { run: Run }
  claim @run.is_even() and @run.box == all_cells

// A level's parents, and where it starts in its chunk.
data Rest { parents: Parents, chunk: Frozen<List<u8>>, at: Size }

// `first` is the first of the chunk's roots.
data Request { tier: u32, first: Cube, range: ByteRange }

// The children of a tier's parents.
pub type Families {
  sets: List<u8>,
  starts: List<u32>,  // The place of each parent's first child.
  children: Frozen<Layer>,
  steps: List<Step>,  // These are by place, as are the children.

  // The children are shared among tiers that are numbered from `first_tier` on. `owners` has each
  // child's, counted from there, and `firsts` has the place at which each begins.
  owners: List<u32>,
  firsts: List<Size>,
  first_tier: u32 = 0,
}

pub inline fn Families.set_of(self, parent: Origin) -> u8 { @sets[parent.place] }

// Returns the place of a parent's first child. The others follow it.
pub inline fn Families.start_of(self, parent: Origin) -> Size { @starts[parent.place] }

pub inline fn Families.cube(self, place: Size) -> Cube { cube_at(@children, place) }

// Appends `size` children, from the place `start` on.
pub inline fn Families.add_children(
  self,
  start: Size,
  size: Size,
  is_enclosed: Bool,
  edit nodes: List<Node>,
) {
  claim nodes.size == old nodes.size + size

  (steps, owners) = (@steps[start..start + size], @owners[start..start + size])
  for index in 0..size {
    (place, owner) = (start + index, owners[index])
    origin = Origin { tier: @first_tier + owner, place: u32(place - @firsts[owner]) }
    nodes.push(Node { cube: @cube(place), origin, step: steps[index], is_enclosed })
  }
}

// Starts with the root's tier, which isn't wanted yet.
pub fn Tiers.new(header: Header, sight: Sight) -> Tiers {
  var tiers = List<Tier>()
  if header.root is some(root) and header.first_chunk is some(first) {
    roots = Run.of_cubes(root.height, [root], all_cells)
    tiers.push(Tier.of(:unfetched(first, Parents { run: roots }), [sight.step_of(root)]))
  }

  Tiers { header, tiers }
}

// Takes the step of each of its parents.
simd fn Tier.of(take contents: Contents, steps: [Step]) -> Tier {
  var last_step = Step.max_value()
  for step in steps {
    last_step = min(last_step, if step == unsplit { Step.max_value() } else { step })
  }

  Tier { last_step, contents: Frozen.of(contents) }
}

fn Tiers.contents(self, tier: u32) -> read Contents {
  (@tiers[tier].contents else panic("a tier is held until its last step")).value
}

pub inline fn Tiers.families(self, tier: u32) -> read Families {
  :decoded(families) = @contents(tier) else panic("a tier is decoded before its cubes are split")
  families
}

pub fn Tiers.wanted(self) -> List<ByteRange> { @wanted.map(request => request.range) }

// Asks for the chunks of those of some tiers that haven't been fetched.
pub fn Tiers.ask_for(edit self, due: [u32]) fails BadFile {
  for tier in due {
    :unfetched(link, Parents { run: roots }) = @contents(tier) else continue
    @wanted.push(Request { tier, first: cube_at(roots.layer, roots.first), range: link.range })
  }

  @wanted.sort_with((a, b) => is_stored_before(a.first, b.first))
  @asked.extend(@wanted)
  @asked.sort_with((a, b) => is_stored_before(a.first, b.first))
  _ = joined_in_order(@asked.map(request => Extent.of(request.range)))
}

// Chunks are stored band by band, and then in tree order.
fn is_stored_before(a: Cube, b: Cube) -> Bool {
  if a.height != b.height { return a.height > b.height }

  // The highest bit that differs decides, and at each height z counts for most.
  (p, q) = (a.corner, b.corner)
  (x, y, z) = ((p.x ^ q.x).bit_width(), (p.y ^ q.y).bit_width(), (p.z ^ q.z).bit_width())
  if z >= max(x, y) { p.z < q.z } else if y >= x { p.y < q.y } else { p.x < q.x }
}

// Takes the bytes of each wanted chunk, and decodes its first level.
pub fn Tiers.receive(edit self, chunks: [[u8]], sight: Sight) fails BadFile {
  require chunks.size == @wanted.size

  tiers = replace(edit @wanted, []).map(request => request.tier)
  found = parallel.filled_by(chunks.size, index => {
    :unfetched(link, roots) = @contents(tiers[index]) else panic("it was wanted")
    link.verify(chunks[index], @header.version)
    @read(Rest { parents: roots, chunk: Frozen.of(copy chunks[index]), at: 0 }, sight)
  })

  @store(tiers, found)
}

// Decodes those of some tiers that haven't been. Their chunks have to have come.
pub fn Tiers.decode(edit self, due: [u32], sight: Sight) fails BadFile {
  tiers = due.filter(tier => @contents(tier) is not :decoded(_))
  found = parallel.map(tiers, tier => {
    :fetched(rest) = @contents(tier) else panic("its chunk has come")
    @read(rest, sight)
  })

  @store(tiers, found)
}

// Returns a tier's families, and the tiers that their children are the parents of.
fn Tiers.read(self, rest: Rest, sight: Sight) -> (Families, List<Tier>) fails BadFile {
  Rest { parents, chunk: bytes, at } = rest
  level = Level.open(parents.run, bytes.value[at..])
  (sets, height) = (level.wanted, parents.run.layer.height - 1)
  if height > 0 and (@header.grid.depth() - height) % @header.chunk_levels == 0 {
    branches = chunk.branches_in(level)
    sizes = branches.map(branch => branch.roots.size)
    families = Families.of(sets, branches[0].roots.layer, sizes, sight)
    below = branches.map(branch => {
      chunk.Branch { link, roots } = branch
      Tier.of(:unfetched(link, Parents { run: roots }), families.steps[roots.first..][..roots.size])
    })

    return (families, below)
  }

  (children, size) = level.descend()
  families = Families.of(sets, children.layer, [children.size], sight)
  if height == 0 { return (families, []) }

  below = Rest { parents: Parents { run: children }, chunk: bytes, at: at + size }
  next = Tier.of(:fetched(below), families.steps)
  (families, [next])
}

// `sizes` says how many of the children each tier below has.
fn Families.of(
  take sets: List<u8>,
  take children: Frozen<Layer>,
  sizes: [Size],
  sight: Sight,
) -> Families {
  var starts = List.filled(sets.size, u32(0)), size = 0
  for index, set in sets {
    starts[index] = u32(size)
    size += set.count_ones()
  }

  var owners = List<u32>(), firsts = List<Size>()
  owners.reserve_exact(size)
  for owner, share in sizes {
    firsts.push(owners.size)
    owners.grow_by(share, u32(owner))
  }

  Layer { xs, ys, zs, height, .. } = children
  steps = sight.steps_of(xs[..size], ys[..size], zs[..size], height)
  Families { sets, starts, children, steps, owners, firsts }
}

fn Tiers.store(edit self, tiers: [u32], take found: List<(Families, List<Tier>)>) {
  for index, (families, below) in take found {
    var own = families
    own.first_tier = u32(@tiers.size)
    @tiers[tiers[index]].contents = Frozen.of(Contents.decoded(own))
    @tiers.append(below)
  }
}

// Drops the tiers that no step after this one can need.
pub fn Tiers.pass(edit self, step: Step) {
  var spent = List<Frozen<Contents>>()
  for edit tier in @tiers {
    if tier.last_step >= step and tier.contents.take() is some(contents) { spent.push(contents) }
  }

  free(spent)
}
