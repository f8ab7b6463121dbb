// Moves a shift to where a driver can read it on the tachometer.
import ./engine { Engine, Revs, Rpm }
import ./setup { Setup }
import ./shifts { Ratio, Shift }

// The rpm between the dial's marks, which start at 0.
pub type Spacing = Int where min_spacing <= it <= max_spacing
pub const min_spacing = 10
pub const max_spacing = 1000

// Shifting here doesn't over-rev the engine, and both gears are at speeds that were measured.
spec fn is_harmless(engine: Engine, gear: Ratio, next: Ratio, rpm: Int) -> Bool {
  (first, last) = (engine.readings[0].rpm, engine.readings[engine.readings.size - 1].rpm)
  rpm <= min(engine.rev_limit, last) and first * gear <= rpm * next <= rpm * gear
}

// At this engine speed, the gear pulls at least as hard as the resistance on level ground.
pub fn is_held_on_level(car: Setup, gear: Ratio, rpm: Rpm) -> Bool {
  car.force_at_revs(gear, Revs.at(rpm)) is some(force)
    and force >= car.resistance(0.0, car.road_speed(gear, rpm))
}

// Of two that are as near, the lower counts as the nearer.
spec fn is_at_least_as_near(rpm: Int, other: Int, exact: Int) -> Bool {
  (distance, other_distance) = ((rpm - exact).abs(), (other - exact).abs())
  distance < other_distance or (distance == other_distance and rpm <= other)
}

// The nearest mark at which it's safe to shift, or the shift's own rpm if there's none.
pub fn shift_rpm(spacing: Spacing, engine: Engine, gear: Ratio, next: Ratio, shift: Shift) -> Rpm {
  proved require shifts.is_right(:shift(shift), engine, gear, next)

  // Whatever the dial, following it does no harm.
  claim is_harmless(engine, gear, next, result)

  // If any mark is safe, this is a mark, and no safe one is nearer.
  claim every count: Int {
    if is_harmless(engine, gear, next, count * spacing) {
      result % spacing == 0 and is_at_least_as_near(result, count * spacing, shift.rpm)
    }
  }

  claim result % spacing == 0 or result == shift.rpm

  // The safe speeds are one range, with the shift in it, so only the marks on either side matter.
  below = shift.rpm / spacing * spacing
  above = below + spacing
  prove below % spacing == 0 and above % spacing == 0 and below <= shift.rpm < above
  prove every count: Int { count * spacing <= below or count * spacing >= above }
  (nearer, farther) = if shift.rpm - below <= above - shift.rpm {
    (below, above)
  } else {
    (above, below)
  }

  if is_safe(engine, gear, next, nearer) { return nearer }
  if is_safe(engine, gear, next, farther) { return farther }
  shift.rpm
}

fn is_safe(engine: Engine, gear: Ratio, next: Ratio, mark: Int) -> Bool {
  mark <= engine.highest_rpm() and engine.covers(shifts.revs_after_shift(gear, next, mark))
}
