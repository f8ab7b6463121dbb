part of top_speed

// Once a gear is past its limit, or the resistance is beyond its peak, it holds no higher speed.
proof fn nothing_is_held_beyond(
  setup: Setup,
  grade: F64,
  gear: Ratio,
  speed: Speed,
  faster: Speed,
) {
  require 0.0 <= grade <= 1.0, speed <= faster

  spec revs = setup.revs(gear, speed)
  spec peak = setup.force(gear, setup.engine.peak().measured_torque())
  spec resistance = setup.resistance(grade, km_per_hour(speed))
  claim if revs.turns > setup.engine.highest_rpm() * revs.minutes
      or resistance > force_ceiling(setup, gear) {
    not holds(setup, grade, gear, faster)
  }

  if setup.force_at(gear, faster) is some(force) {
    prove faster <= 600_000_000
    prove revs.turns <= setup.engine.highest_rpm() * revs.minutes
    force_is_within_peak(setup, gear, faster)
    resistance_rises(setup, grade, speed, faster)
    spec later = setup.resistance(grade, km_per_hour(faster))
    prove 0.0 <= peak <= 1e20
    prove 0.0 <= force <= 1e21
    prove 0.0 <= resistance <= 1e20
    prove 0.0 <= later <= 1e20
  }
}
