part of setup

// Whole numbers that are in order stay so as floats, give or take the rounding of a division.
proof fn division_keeps_order(speed: Speed, ratio: Int, distance: Int) {
  require 1_000_000 <= ratio <= 100_000_000_000_000, 0 <= distance <= 600_000_000_000_000
  claim if speed * ratio <= distance {
    km_per_hour(speed) <= F64(distance) / F64(ratio) / 100.0 + 1e-7
  }

  claim if speed * ratio >= distance {
    km_per_hour(speed) >= F64(distance) / F64(ratio) / 100.0 - 1e-7
  }

  spec whole = distance / ratio
  spec rest = distance % ratio
  prove 0 <= whole <= 600_000_000
  prove 0 <= rest < ratio
  prove distance == whole * ratio + rest
  prove (F64(distance) / F64(ratio) - F64(whole * ratio + rest) / F64(ratio)).abs() <= 1e-6
  prove (F64(whole * ratio + rest) / F64(ratio) - F64(whole) - F64(rest) / F64(ratio)).abs() <= 1e-6
  prove 0.0 <= F64(rest) / F64(ratio) <= 1.0 + 1e-9
  prove F64(whole) - 3e-6 <= F64(distance) / F64(ratio) <= F64(whole) + 1.0 + 3e-6
  prove if speed * ratio <= distance { speed <= whole }
  prove if speed * ratio >= distance { speed >= whole + 1 or (speed == whole and rest == 0) }
  prove if rest == 0 { F64(distance) / F64(ratio) <= F64(whole) + 3e-6 }
  prove if speed <= whole { km_per_hour(speed) <= km_per_hour(whole) + 1e-8 }
  prove if speed > whole { km_per_hour(speed) >= km_per_hour(whole + 1) - 1e-8 }
}
