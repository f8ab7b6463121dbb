// Moves a shift to where a driver can read it on the tachometer.
import ./engine { Engine, Rpm }
import ./shifts { Ratio, Shift }

// The rpm between the dial's marks, which start at 0.
pub type Spacing = Int where min_spacing <= it <= max_spacing
pub const min_spacing = 10
pub const max_spacing = 1000

// The nearest mark at which it's safe to shift, or the shift's own rpm if there's none.
pub fn shift_rpm(spacing: Spacing, engine: Engine, gear: Ratio, next: Ratio, shift: Shift) -> Rpm {
  // The safe speeds are one range, with the shift in it, so only the marks on either side matter.
  below = shift.rpm / spacing * spacing
  above = below + spacing
  (nearer, farther) = if shift.rpm - below <= above - shift.rpm {
    (below, above)
  } else {
    (above, below)
  }

  if is_safe(engine, gear, next, nearer) { return nearer }
  if is_safe(engine, gear, next, farther) { return farther }
  shift.rpm
}

fn is_safe(engine: Engine, gear: Ratio, next: Ratio, mark: Int) -> Bool {
  mark <= engine.highest_rpm() and engine.covers(shifts.revs_after_shift(gear, next, mark))
}
