// Moves a shift to where a driver can read it on the tachometer.
import ./engine { Engine, Rpm }
import ./setup { Setup }
import ./shifts { Ratio, Shift }

// The rpm between the dial's marks, which start at 0.
pub type Spacing = Int where min_spacing <= it <= max_spacing
pub const min_spacing = 10
pub const max_spacing = 1000

// Shifting here doesn't over-rev the engine, and both gears are at speeds that were measured.
spec fn is_harmless(engine: Engine, gear: Ratio, next: Ratio, rpm: Int) -> Bool {
  (first, last) = (engine.readings[0].rpm, engine.readings[engine.readings.size - 1].rpm)
  rpm <= min(engine.rev_limit, last) and first * gear <= rpm * next <= rpm * gear
}

// At this engine speed, the gear pulls at least as hard as the resistance on level ground.
pub fn is_held_on_level(car: Setup, gear: Ratio, rpm: Rpm) -> Bool { car.holds_rpm(0.0, gear, rpm) }

// The gear holds each mark on the way up from the exact shift to `rpm`, if there are any.
spec fn holds_marks_up_to(spacing: Spacing, car: Setup, gear: Ratio, exact: Int, rpm: Int) -> Bool {
  every mark: Rpm {
    if exact < mark <= rpm and mark % spacing == 0 { is_held_on_level(car, gear, mark) }
  }
}

// Of two that are as near, the lower counts as the nearer.
spec fn is_at_least_as_near(rpm: Int, other: Int, exact: Int) -> Bool {
  (distance, other_distance) = ((rpm - exact).abs(), (other - exact).abs())
  distance < other_distance or (distance == other_distance and rpm <= other)
}

// The nearest safe mark that isn't a wait for more than the gear can hold, or the shift's own rpm
// if there's none.
pub fn shift_rpm(spacing: Spacing, car: Setup, gear: Ratio, next: Ratio, shift: Shift) -> Rpm {
  proved require shifts.is_right(:shift(shift), car.engine, gear, next)

  // Whatever the dial, following it does no harm, and isn't a wait for more than the gear can hold.
  claim is_harmless(car.engine, gear, next, result)
  claim result <= shift.rpm or is_held_on_level(car, gear, result)

  // If any mark will do, this is such a mark, and none of them is nearer.
  claim holds_marks_up_to(spacing, car, gear, shift.rpm, result)
  claim every count: Int {
    if is_harmless(car.engine, gear, next, count * spacing)
        and holds_marks_up_to(spacing, car, gear, shift.rpm, count * spacing) {
      result % spacing == 0 and is_at_least_as_near(result, count * spacing, shift.rpm)
    }
  }

  claim result % spacing == 0 or result == shift.rpm

  // The speeds that will do are one range, with the shift in it, so only the marks on either side
  // matter.
  below = shift.rpm / spacing * spacing
  above = below + spacing
  prove below % spacing == 0 and above % spacing == 0 and below <= shift.rpm < above
  prove every count: Int { count * spacing <= below or count * spacing >= above }

  can_go_down = is_safe(car.engine, gear, next, below)
  can_go_up = is_safe(car.engine, gear, next, above) and is_held_on_level(car, gear, above)
  if can_go_down and (shift.rpm - below <= above - shift.rpm or not can_go_up) { return below }
  if can_go_up { above } else { shift.rpm }
}

fn is_safe(engine: Engine, gear: Ratio, next: Ratio, mark: Int) -> Bool {
  mark <= engine.highest_rpm() and engine.covers(shifts.revs_after_shift(gear, next, mark))
}
