import ./samples { engine_of, simple_car }

// Moves the shift between ratios of 2 and 1, which halves the engine's speed.
fn moved(spacing: Spacing, readings: [(Int, Int)], rev_limit: Rpm) -> (Rpm, Rpm) {
  car = Setup { ..simple_car([20_000, 10_000]), engine: engine_of(readings, rev_limit) }
  [:shift(shift)] = shifts.advise_all(car.engine, car.gears) else panic("it has no shift")
  (shift.rpm, shift_rpm(spacing, car, 20_000, 10_000, shift))
}

// The next gear is the stronger as soon as it's measured, so the shift is at twice `first`.
fn falling_from(first: Int) -> List<(Int, Int)> { [(first, 300), (first + 100, 10), (9000, 10)] }

const crossing_at_6001 = [(1000, 200), (4000, 200), (7000, 50)]
const flat = [(1000, 200), (7000, 200)]

test "a shift goes to the nearest mark, on either side" {
  expect moved(250, crossing_at_6001, 7000) == (6001, 6000)
  expect moved(700, crossing_at_6001, 7000) == (6001, 6300)
  expect moved(17, crossing_at_6001, 7000) == (6001, 6001)
}

test "exactly halfway goes to the lower mark" {
  expect moved(34, crossing_at_6001, 7000) == (6001, 5984)
  expect moved(29, crossing_at_6001, 7000) == (6001, 6003)
}

test "a mark may be at the limit, but not past it" {
  expect moved(700, crossing_at_6001, 6300) == (6001, 6300)
  expect moved(700, crossing_at_6001, 6299) == (6001, 5600)
  expect moved(250, flat, 6400) == (6400, 6250)
  expect moved(250, [(1000, 200), (6400, 200)], 7000) == (6400, 6250)
  expect moved(700, [(0, 200), (50_000, 200)], 50_000) == (50_000, 49_700)
  expect moved(990, [(0, 200), (50_000, 200)], 50_000) == (50_000, 49_500)
}

test "a mark may land on the first reading, but not below it" {
  expect moved(250, falling_from(2000), 9000) == (4000, 4000)
  expect moved(250, falling_from(2001), 9000) == (4002, 4250)

  // From 3,999 rpm, it would land at 1,999.5, which is printed as 2,000.
  expect moved(129, falling_from(2000), 9000) == (4000, 4128)
}

test "a shift keeps its own rpm if no mark is safe" {
  expect moved(250, falling_from(2001), 4249) == (4002, 4002)
  expect moved(1000, [(100, 200), (900, 200)], 900) == (900, 900)
}

test "a mark above the shift is passed over if the gear can't hold it, and so is every higher one" {
  // At 4,250 rpm, the resistance takes 9.4 Nm. The mark below is unsafe, and 4,500 could be held.
  (torque, wanted) = each((10, 4250), (9, 4002))
  dipped = [(2001, 300), (2101, 10), (4200, 10), (4250, torque), (4300, 200), (9000, 200)]
  expect moved(250, dipped, 9000) == (4002, wanted)
}

test "the marks start at 0" { expect moved(1000, [(0, 200), (900, 200)], 900) == (900, 0) }
