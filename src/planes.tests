import random
import ../tests/helpers/shorthand { at, scaled }

fn share(planes: [Plane], low: Position, high: Position, precision: F64 = 1.0) -> Share {
  Planes.new(planes, precision).share_of(Bounds { low, high })
}

test "a plane keeps what lies on it, whatever the precision and the length of its direction" {
  unit = each(1.0, 5e-324, 1e-300, 1e290)
  length = each(1.0, 3.0, 5e-324, 1e-200, F64.max_value())
  shares = [-1.0, 0.0, 1.0, 4.0, 5.0].map(x => {
    plane = Plane { position: at(x * unit, 0.0, 0.0), direction: at(length, -length, 0.0) }
    share([plane], at(2.0 * unit, 0.0, 0.0), at(4.0 * unit, 2.0 * unit, unit), unit)
  })

  expect shares == [:all_of_it, :all_of_it, :some_of_it, :some_of_it, :nothing]
}

test "a cube is only cut away by one plane that has all of it behind" {
  (low, high) = (at(0.0, 0.0, 0.0), at(4.0, 4.0, 4.0))
  left = Plane { position: at(1.0, 0.0, 0.0), direction: at(-1.0, 0.0, 0.0) }
  right = Plane { position: at(3.0, 0.0, 0.0), direction: at(1.0, 0.0, 0.0) }
  above = Plane { position: at(0.0, 0.0, 5.0), direction: at(0.0, 0.0, 1.0) }
  expect share([], low, high) == :all_of_it
  expect share([left, right], low, high) == :some_of_it
  expect share([left, right, above], low, high) == :nothing
}

// Returns a whole number of up to that many bits, which an F64 holds exactly.
fn whole(edit rng: random.Rng, bits: Int) -> Int { rng.between(-(1 << bits), 1 << bits) }

test "a corner that's exactly on a plane is kept, though its products are rounded" (seed: u64) {
  var rng = random.new(seed)
  unit = 1.0.ldexp([0, -1074, -500, 900][rng.below(4)])
  length = 1.0.ldexp([0, -1074, 960][rng.below(3)])

  // A cross product is at right angles to each of its factors.
  offset = List.filled_by(3, _ => whole(edit rng, 30))
  other = List.filled_by(3, _ => whole(edit rng, 20))
  normal = List.filled_by(3, axis => {
    (next, last) = ((axis + 1) % 3, (axis + 2) % 3)
    offset[next] * other[last] - offset[last] * other[next]
  })

  position = List.filled_by(3, _ => whole(edit rng, 49))
  plane = Plane { position: scaled(position, unit), direction: scaled(normal, length) }
  on = scaled(List.filled_by(3, axis => position[axis] + offset[axis]), unit)
  expect share([plane], on, on, unit) == :all_of_it

  behind = List.filled_by(3, axis => position[axis] + offset[axis] - normal[axis].sign())
  expect share([plane], scaled(behind, unit), scaled(behind, unit), unit) == :nothing
}

test "a corner is kept when part of its plane's direction is too small to scale" {
  // Once they're scaled, the small parts are 1.375 and 2.75 times the smallest F64.
  tiny = 1.0.ldexp(-74)
  direction = at(1.0.ldexp(1000), 1.375 * tiny, -2.75 * tiny)
  on = at(0.0, 2000.0, 1000.0)
  expect share([Plane { position: at(0.0, 0.0, 0.0), direction }], on, on) == :all_of_it
}
