import ./samples { is_close, simple_car }

// The sample goes 2 m in a turn of its wheels, and its final drive is 4.
const car = simple_car([30_000, 10_000])

expect is_close(car.road_speed(10_000, 4000), 120.0)
expect is_close(car.road_speed(30_000, 6000), 60.0)
expect car.revs(10_000, 120_00).rpm() == 4000.0

test "the power at the wheels is the engine's, less the losses" {
  gear = each(30_000, 10_000)
  watts = car.force(gear, 200.0) * car.road_speed(gear, 3000) / 3.6
  expect is_close(watts, 0.9 * 200.0 * 3000.0 * tau / 60.0)
}

test "a gear has no force outside the engine's range" {
  expect car.force_at(10_000, each(0, 29_99, 180_01)) is none
  expect car.force_at(10_000, each(30_00, 180_00)) is some(force) and is_close(force, 2261.9467)
}

test "resistance adds up the tires, the air and the slope" {
  expect is_close(car.resistance(0.0, 0.0), 98.0665)
  expect is_close(car.resistance(0.0, 108.0), 98.0665 + 330.75)

  // A grade of 75% is a 3-4-5 triangle.
  expect is_close(car.resistance(0.75, 108.0), 9806.65 * 0.6 + 98.0665 * 0.8 + 330.75)
}

expect is_close(car.speed_against(0.0, 98.0665 + 330.75), 108.0)
