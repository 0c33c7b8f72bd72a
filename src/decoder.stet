// Decodes a whole file. A view needs all of a level before it can go on, to know what fits. With no
// budget to keep to, the tree is instead taken a part at a time, each all the way down, so that
// little is in memory beside the result.

import ./chunk { points_under }
import ./cube { Cube, points_in }
import ./damage { BadFile }
import ./descent { Descent, Outcome }
import ./grid { CellBox, max_depth }
import ./header { Header }
import ./link { Extent, joined_in_order, no_extent }
import ./shape { is_boundless }

// Enough roots to keep every core busy. Tests pass a smaller `part_size`.
pub fn decode(header: Header, box: CellBox, file: [u8], part_size: Size = 200_000) -> List<Cube>
    fails BadFile {
  claim if succeeds and is_boundless(box) { points_in(result) == header.point_count() }

  root = header.root else return []
  first = Descent.first(header, box) else return [root]

  // Each cube has at least a bit in the file, and nearly always more than a byte.
  var decoder = Decoder { part_size, most: min(root.count, file.size) }
  decoder.cubes.reserve_exact(decoder.most)
  decoder.add(first, file)

  // Each band has to be stored after the one above it.
  _ = joined_in_order(decoder.bands.reversed())

  var cubes = take decoder.cubes
  cubes.truncate(decoder.written)
  if cubes.size < decoder.most / 2 { cubes.shrink_to_fit() }
  cubes
}

type Decoder {
  part_size: Size,
  most: Size,  // A guess at how many cubes there can be.
  cubes: List<Cube> = [],
  written: Size = 0,  // The cubes after these are blank.

  // Where each band's chunks have been so far, by the height of their roots. `Descent.read` only
  // sees the order of the chunks in one part.
  bands: [Extent; max_depth + 1] = [no_extent; max_depth + 1],
}

spec fn Decoder.points(self) -> Int { points_in(@cubes[..min(@written, @cubes.size)]) }

fn Decoder.add(edit self, take band: Descent, file: [u8]) fails BadFile {
  proved require @written <= @cubes.size
  claim if succeeds { @written <= @cubes.size }
  claim if succeeds and is_boundless(old band.box) {
    @points() == (old self).points() + points_under(old band.branches)
  }

  parts = band.parts(@part_size)
  spec all = parts
  for index, part in take parts {
    invariant if is_boundless(old band.box) {
      @points() == (old self).points() + descent.points_of(all[..index])
    }

    spec done = @cubes[..@written]
    wanted = part.wanted()
    edit extent = @bands[part.height]
    extent = joined_in_order([extent] + wanted.map(range => Extent.of(range)))
    chunks = link.bytes_at(file, wanted)

    // One core can fill about a cube for every three bytes that the others read.
    paced = @cubes.size + chunks.sum(own => own.size) / 3
    room = min(paced, min(@most, @written + 16 * @part_size))

    // This budget never binds, as no scan has more cubes than points.
    budget = max(part.shown(), cube.max_count)
    Outcome { ending, below } = part.read(chunks, budget, budget, edit @cubes, room)
    part.discard()
    if take below is some(next) {
      // allow(may-not-terminate): each band is lower than the last, and there are at most 32.
      @add(next, file)
    } else if take ending is some(last) {
      end = @written + last.size()
      @cubes.grow_to(end, cube.blank)
      last.write(edit @cubes[@written..end])
      prove @cubes[..@written] == done
      prove points_in(@cubes[..end]) == points_in(done) + points_in(@cubes[@written..end])
      @written = end
    }
  }
}
