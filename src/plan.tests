import ../tests/plain
import ./cube { Count, Cube }
import ./fixtures { run_of }
import ./grid { Cell, CellBox }

// Each cube is given as its set of children in the box, and its count. They're shared among chunks.
fn choices_for(cubes: [(u8, Count)], budget: Size) -> List<Choice> {
  // A cube with an empty set is one that's outside the box.
  box = CellBox { low: cube.blank.corner, high: Cell { x: 1, y: 1, z: 1 } }
  parents = cubes.map(((set, count)) => Cube {
    ..cube.blank,
    corner: Cell { x: if set == 0 { 2 } else { 0 }, y: 0, z: 0 },
    height: 1,
    count,
  })

  sets = cubes.map(pair => max(pair.0, 1))
  levels = List.filled_by(
    cubes.size.ceil_div(3),
    n => Level.open(run_of(parents[3 * n..].first_items(3), box), sets[3 * n..]),
  )

  fit(levels, budget)
}

fn splits(cubes: [(u8, Count)], budget: Size) -> List<Bool> {
  choices_for(cubes, budget).flat_map(choice => choice.unsplit.map(unsplit => unsplit == 0))
}

test "the fullest cubes are split first, and a smaller split takes up what's left" {
  cubes: List<(u8, Count)> = [(0b11, 5), (0b1111, 90), (0b111, 40), (0b11, 5)]
  expect splits(cubes, 4) == [false, false, false, false]
  expect splits(cubes, 5) == [true, false, false, false]
  expect splits(cubes, 6) == [false, false, true, false]
  expect splits(cubes, 7) == [false, true, false, false]
  expect splits(cubes, 8) == [true, true, false, false]
  expect splits(cubes, 11) == [true, true, true, true]
}

test "a cube with no child in the box makes room for others" {
  expect splits([(0, 9), (0b100, 9), (0b11, 2)], 3) == [true, true, true]
}

test "the choices fit, and no further split would" (cubes: List<(u8, Count)>, spare: u8) {
  budget = cubes.count(pair => pair.0 != 0) + spare
  sizes = cubes.map(pair => pair.0.count_ones())
  chosen = splits(cubes, budget)
  cost = List.filled_by(sizes.size, index => if chosen[index] { sizes[index] } else { 1 }).sum()
  expect cost <= budget and cost == choices_for(cubes, budget).sum(choice => choice.size)
  for index, size in sizes { expect chosen[index] or size - 1 > budget - cost }
}

test "the choices are those of a plain sort, with ties and rounded counts" (
  cubes: List<(u8, u8)>,
  spare: u8,
) {
  for base in [1, (1 << 24) - 4, (1 << 29) - 4, 1 << 47] {
    counted: List<(u8, Count)> = cubes.map(((set, more)) => (set, base + more % 8))
    budget = cubes.count(pair => pair.0 != 0) + spare % 32
    expect splits(counted, budget)
      == plain.choose(counted.map(pair => pair.1), cubes.map(pair => pair.0.count_ones()), budget)
  }
}
