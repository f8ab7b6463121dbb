import ./samples { engine_of, reading }

fn thousandths(turns: Int) -> Revs { Revs { turns, minutes: 1000 } }

const peaked = engine_of([(1000, 100), (3000, 200), (6000, 140)], 5000)

expect peaked.torque_at(thousandths(1_000_000)).rounded_down() == 100 * torque_scale
expect peaked.torque_at(thousandths(2_000_000)).rounded_down() == 150 * torque_scale
expect peaked.torque_at(thousandths(3_000_000)).rounded_down() == 200 * torque_scale
expect peaked.torque_at(thousandths(3_000_500)).rounded_down() == 199_990_000

test "a rev limit between two readings cuts the curve there" {
  expect peaked.curve() == [reading(1000, 100), reading(3000, 200), reading(5000, 160)]
  expect peaked.covers(thousandths(5_000_000)) and not peaked.covers(thousandths(5_000_001))
  expect peaked.covers(thousandths(1_000_000)) and not peaked.covers(thousandths(999_999))
}

test "the curve ends at the last reading if the rev limit is there or above" {
  engine = engine_of([(1000, 100), (6000, 140)], each(6000, 6001, max_rpm))
  expect engine.curve() == [reading(1000, 100), reading(6000, 140)]
}

test "the largest readings don't overflow" {
  engine = engine_of([(0, max_newton_meters), (max_rpm, max_newton_meters)], max_rpm)
  expect engine.torque_at(thousandths(each(0, 1, max_rpm * 500, max_rpm * 1000))).rounded_down()
    == max_newton_meters * torque_scale
}

test "a fraction converts as it would in one piece" (high: u32, low: u64, denominator: u32) {
  torque = ExactTorque {
    numerator: (i128(high) << 54) + i128(low),
    denominator: i128(denominator) + 1,
  }

  expect torque.measured_torque() == F64(torque.numerator) / F64(torque.denominator) / 1e6
}
