import random

// A cube that the step would split.
data Due { apparent_size: F64, count: Int, seen: u8 }

// Returns which cubes are split. They're shared among parts.
fn splits(cubes: [Due], budget: Size) -> List<Bool> {
  all = cubes.chunks(3)
    .map(own => own.map(due => Fate { is_split: true, seen: due.seen, enclosed: 0 }))
  var candidates = List.filled(all.size, List<Candidate>())
  for at, Due { apparent_size, count, .. } in cubes {
    fate = all[at / 3][at % 3]
    if fate.takes_room() {
      candidates[at / 3].push(Candidate.new(fate, apparent_size, count, at / 3, at % 3))
    }
  }

  fit(all, candidates, budget).flatten().map(fate => fate.is_split)
}

test "the largest-looking cubes go first, then the fullest, and then the earliest" {
  cubes = [(1.5, 9), (1.5, 20), (1.75, 2), (1.5, 9)].map(((apparent_size, count)) => Due {
    apparent_size,
    count,
    seen: 0b11,
  })

  expect splits(cubes, 4) == [false, false, false, false]
  expect splits(cubes, 5) == [false, false, true, false]
  expect splits(cubes, 6) == [false, true, true, false]
  expect splits(cubes, 7) == [true, true, true, false]
}

test "a cube with no child in view makes room, and a smaller split takes up what's left" {
  cubes = [(2.0, u8(0b111)), (1.5, 0), (1.5, 0b100), (1.25, 0b11)].map(
    ((apparent_size, seen)) => Due { apparent_size, count: 9, seen }
  )
  expect splits(cubes, 4) == [false, true, true, true]
}

test "the splits are those of a plain sort, with ties and rounded counts" (seed: u64) {
  var rng = random.new(seed)
  (sizes, base) = (1 << rng.below(12), [8, (1 << 24) - 4, 1 << 47][rng.below(3)])
  cubes = List.filled_by(rng.below(400), _ => Due {
    apparent_size: 2.0 - F64(rng.below(sizes)) / F64(sizes),
    count: base + rng.below(8),
    seen: u8(rng.below(256)) | if seed % 2 == 0 { 0b0111 } else { 0 },
  })

  budget = cubes.size + rng.below(3 * cubes.size + 1)
  var expected = cubes.map(due => due.seen.count_ones() <= 1)
  var room = budget - cubes.count(due => due.seen != 0)
  order = List
    .filled_by(cubes.size, at => at)
    .sorted_by(at => (-cubes[at].apparent_size, -F32(cubes[at].count)))
  for at in order {
    if 0 < cubes[at].seen.count_ones() - 1 <= room {
      expected[at] = true
      room -= cubes[at].seen.count_ones() - 1
    }
  }

  expect splits(cubes, budget) == expected
}
