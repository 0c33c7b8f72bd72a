fn splits(cubes: [(u8, Count)], budget: Size) -> List<Bool> {
  var choices = cubes.map(cube => Choice { children: cube.0, is_split: true })
  fit(edit choices, cubes.map(cube => cube.1), budget)
  choices.map(choice => choice.is_split)
}

test "the fullest cubes are split first, and a smaller split takes up what's left" {
  cubes: List<(u8, Count)> = [(0b11, 5), (0b1111, 90), (0b111, 40), (0b11, 5)]
  expect splits(cubes, 4) == [false, false, false, false]
  expect splits(cubes, 5) == [true, false, false, false]
  expect splits(cubes, 6) == [false, false, true, false]
  expect splits(cubes, 7) == [false, true, false, false]
  expect splits(cubes, 8) == [true, true, false, false]
  expect splits(cubes, 11) == [true, true, true, true]
}

test "a cube with no child in the box makes room for others" {
  expect splits([(0, 9), (0b100, 9), (0b11, 2)], 3) == [true, true, true]
}

test "the choices fit, and no further split would" (cubes: List<(u8, Count)>, spare: u8) {
  budget = cubes.count(cube => cube.0 != 0) + spare
  var choices = cubes.map(cube => Choice { children: cube.0, is_split: true })
  fit(edit choices, cubes.map(cube => cube.1), budget)
  room = budget - cost(choices)
  expect room >= 0
  expect choices.all(choice => choice.is_split or choice.children.count_ones() - 1 > room)
}
