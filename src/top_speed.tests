import random
import ./engine { Engine, torque_scale }
import ./samples { engine_of, simple_car }

test "drag sets the top speed where the force meets the resistance" {
  // The force is 1,130.97 N, so the speed is the root of (1130.97 - 98.07) / 0.3675, or 53.015 m/s.
  car = simple_car([10_000, 5000])
  expect find(car, 0.0) is some(top)
    and top == TopSpeed { speed: 190_85, gear: 1 }
    and not top.is_at_limit(car)
}

test "short gearing sets it at the rev limit" {
  car = simple_car([20_000, 10_000])
  expect find(car, 0.0) is some(top)
    and top == TopSpeed { speed: 180_00, gear: 1 }
    and top.is_at_limit(car)
}

test "an overdrive that's too tall leaves it in the gear below" {
  expect find(simple_car([10_000, 4000]), 0.0) == TopSpeed { speed: 180_00, gear: 0 }
}

test "the order of the gears doesn't matter" {
  expect find(simple_car([10_000, 20_000]), 0.0) == TopSpeed { speed: 180_00, gear: 0 }
}

test "a hill takes a lower gear, and a steep one can't be climbed" {
  car = simple_car([20_000, 10_000])
  expect find(car, 0.3) == TopSpeed { speed: 90_00, gear: 0 }
  expect find(car, 0.6) is none
}

test "a speed that could be held, but can't be reached, doesn't count" {
  // Second gear takes over at 3,000 rpm with too little torque, though it has plenty at 4,000.
  engine = engine_of([(1000, 200), (3000, 20), (4000, 200), (6000, 200)], 6000)
  car = Setup { ..simple_car([20_000, 10_000]), engine }
  expect gear_that_holds(car, 0.0, 150_00) == 1
  expect find(car, 0.0) == TopSpeed { speed: 90_00, gear: 0 }
}

test "speeds that weren't measured don't stop the car" {
  car = Setup {
    ..simple_car([30_000, 10_000]),
    engine: engine_of([(4000, 200), (6000, 200)], 6000),
  }

  expect car.gears.all(gear => car.force_at(gear, 100_00) is none)
  expect find(car, 0.0) == TopSpeed { speed: 180_00, gear: 1 }
}

test "nor do they if the lower gear's force runs out first" {
  // 1st has no force left at its limit of 60 km/h, and 2nd is measured from 90 or from 60 km/h.
  engine = engine_of([(each(3000, 2000), 200), (5000, 200), (5900, 0), (6000, 0)], 6000)
  car = Setup { ..simple_car([30_000, 10_000]), engine }
  expect find(car, 0.0) is some(top) and top.gear == 1 and top.speed > 150_00
}

test "but a gear that's too weak at its first reading can't be taken early" {
  engine = engine_of([(3000, 20), (4000, 200), (6000, 200)], 6000)
  car = Setup { ..simple_car([30_000, 10_000]), engine }
  expect gear_that_holds(car, 0.0, 150_00) == 1
  expect find(car, 0.0) == TopSpeed { speed: 60_00, gear: 0 }
}

test "a curve that starts from no torque doesn't stop the car" {
  car = Setup { ..simple_car([10_000]), engine: engine_of([(0, 0), (6000, 200)], 6000) }
  expect find(car, 0.0) == TopSpeed { speed: 180_00, gear: 0 }
}

test "a dip in the lowest gear doesn't stop the car" {
  // 1st starts at 6,447 N, dips to 5,598 and rises to 6,786. The hills take about 6,600 and 6,000.
  engine = engine_of([(2000, 190), (3000, 165), (4000, 200), (6000, 200)], 6000)
  car = Setup { ..simple_car([30_000, 10_000]), engine, kilograms: 3000.0 }
  expect find(car, each(0.22, 0.198)) == TopSpeed { speed: 60_00, gear: 0 }
}

test "a car that's stuck before it holds any speed doesn't get a later one" {
  // Only 2nd holds a speed on the steeper hill, at 1.62 km/h. Neither hill lets it past 1.58.
  car = Setup {
    ..simple_car([38_000, 37_000]),
    engine: engine_of([(4500, 25), (5000, 150)], 7000),
    final_drive: 1_000_000,
    kilograms: 25_000.0,
  }

  expect gear_that_holds(car, 0.8, 1_62) == 1
  expect [0.8, 0.6].map(grade => find(car, grade)?.speed) == [none, 1_57]
  expect is_any_speed_held(car, 0.8)
}

test "a speed that's only just held isn't lost to rounding" {
  car = Setup {
    ..simple_car([13_000]),
    engine: engine_of([(1600, 3), (2800, 186)], 1834),
    final_drive: 39_000,
    circumference: 1_413_717,
    efficiency: 0.85,
    kilograms: 6000.0,
    drag_coefficient: 0.35,
    frontal_area: 2.2,
    rolling_resistance: 0.012,
  }

  expect find(car, 0.0) == TopSpeed { speed: 30_68, gear: 0 }
}

// Its torque curve is jagged and may be short, so its gears often run out of force between others.
// It's slow and heavy, which makes the search short.
fn rough_car(seed: u64) -> Setup {
  var rng = random.new(seed)
  first = 500 * rng.below(9)
  readings = List.filled_by(6, i => (first + 500 * i, 25 * rng.below(9)))
  gears = List.filled_by(1 + rng.below(4), _ => Ratio(1000 * (5 + rng.below(36))))
  Setup {
    ..simple_car(gears),
    engine: engine_of(readings, 7000),
    final_drive: 1_000_000,
    kilograms: 25_000.0,
  }
}

test "stopping early misses no speed that's held" (seed: u64) {
  set_time_limit(120s)
  car = rough_car(seed)
  for grade in [0.0, 0.3, 0.6, 1.0] {
    // Its tallest gear is at the rev limit by 20 km/h.
    expect is_any_speed_held(car, grade)
      == any speed in 0..20_00 { gear_that_holds(car, grade, speed) is not none }
  }
}

// Comparing answers with each other needs no rule for where a car is stuck.
fn expect_never_slower(tops: [TopSpeed?]) {
  speeds = tops.map(top => top?.speed else -1)
  expect speeds == speeds.sorted()
}

test "a higher rev limit never lowers the top speed" (seed: u64) {
  set_time_limit(120s)
  car = rough_car(seed)
  limits = car.engine.readings[1..].map(reading => reading.rpm)
  for grade in [0.0, 0.1, 0.3] {
    expect_never_slower(limits.map(rev_limit => {
      find(Setup { ..car, engine: Engine { ..car.engine, rev_limit } }, grade)
    }))
  }
}

test "nor does a gentler hill, a lighter load or more torque" (seed: u64) {
  set_time_limit(120s)
  car = rough_car(seed)
  expect_never_slower([0.8, 0.6, 0.4, 0.3, 0.2, 0.1, 0.0].map(grade => find(car, grade)))
  loads = [100_000.0, 50_000.0, 25_000.0, 12_000.0]
  expect_never_slower(loads.map(kilograms => find(Setup { ..car, kilograms }, 0.2)))

  for i in 0..car.engine.readings.size {
    var tuned = copy car
    tuned.engine.readings[i].torque += 100 * torque_scale
    expect_never_slower([find(car, 0.3), find(tuned, 0.3)])
  }
}
