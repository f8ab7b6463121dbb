part of setup

// Whole numbers that are in order stay so as floats, give or take the rounding of a division.
proof fn division_keeps_order(speed: Speed, ratio: Int, distance: Int) {
  require 1_000_000 <= ratio <= 100_000_000_000_000, 0 <= distance <= 600_000_000_000_000
  claim if speed * ratio <= distance {
    km_per_hour(speed) <= F64(distance) / F64(ratio) / 100.0 + 1e-7
  }

  claim if speed * ratio >= distance {
    km_per_hour(speed) >= F64(distance) / F64(ratio) / 100.0 - 1e-7
  }

  spec whole = distance / ratio
  spec rest = distance % ratio
  prove 0 <= whole <= 600_000_000
  prove 0 <= rest < ratio
  prove distance == whole * ratio + rest
  prove (F64(distance) / F64(ratio) - F64(whole * ratio + rest) / F64(ratio)).abs() <= 1e-6
  prove (F64(whole * ratio + rest) / F64(ratio) - F64(whole) - F64(rest) / F64(ratio)).abs() <= 1e-6
  prove 0.0 <= F64(rest) / F64(ratio) <= 1.0 + 1e-9
  prove F64(whole) - 3e-6 <= F64(distance) / F64(ratio) <= F64(whole) + 1.0 + 3e-6
  prove if speed * ratio <= distance { speed <= whole }
  prove if speed * ratio >= distance { speed >= whole + 1 or (speed == whole and rest == 0) }
  prove if rest == 0 { F64(distance) / F64(ratio) <= F64(whole) + 3e-6 }
  prove if speed <= whole { km_per_hour(speed) <= km_per_hour(whole) + 1e-8 }
  prove if speed > whole { km_per_hour(speed) >= km_per_hour(whole + 1) - 1e-8 }
}

// Going faster never lowers the resistance, give or take rounding.
pub proof fn resistance_rises(setup: Setup, grade: F64, slower: Speed, faster: Speed) {
  require 0.0 <= grade <= 1.0, slower <= faster <= 600_000_000
  claim 0.0 <= setup.resistance(grade, km_per_hour(faster)) <= 1e20
  claim setup.resistance(grade, km_per_hour(slower))
    <= setup.resistance(grade, km_per_hour(faster)) * 1.0001 + 0.0001
}

// No force in a gear is more than the peak torque gives, give or take rounding.
pub proof fn force_is_within_peak(setup: Setup, gear: Ratio, speed: Speed) {
  claim if setup.force_at(gear, speed) is some(force) {
    0.0 <= force <= setup.force(gear, setup.engine.peak().measured_torque()) * 1.0001 + 0.0001
  }

  revs = setup.revs(gear, speed)
  if setup.engine.covers(revs) {
    (torque, peak) = (setup.engine.torque_at(revs), setup.engine.peak())
    torque_is_within_peak(setup.engine, revs)
    fraction_keeps_order(torque, peak)
    force_rises(setup, gear, torque.measured_torque(), peak.measured_torque())
  }
}

proof fn torque_is_within_peak(engine: Engine, revs: Revs) {
  require engine.covers(revs), revs.minutes <= 12_000_000_000

  spec torque = engine.torque_at(revs)
  claim 0 <= torque.numerator <= engine.peak().torque * torque.denominator
  claim 0 < torque.denominator <= 600_000_000_000_000
}

proof fn fraction_keeps_order(torque: ExactTorque, peak: Reading) {
  require 0 < torque.denominator <= 600_000_000_000_000
  require 0 <= torque.numerator <= peak.torque * torque.denominator
  claim 0.0 <= torque.measured_torque() <= peak.measured_torque() * 1.00001 + 1e-15
}

proof fn force_rises(setup: Setup, gear: Ratio, torque: F64, peak: F64) {
  require 0.0 <= peak <= 2e5, 0.0 <= torque <= peak * 1.00001 + 1e-15
  claim 0.0 <= setup.force(gear, torque) <= setup.force(gear, peak) * 1.0001 + 0.0001
}
