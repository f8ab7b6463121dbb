// Chooses round numbers for an axis that starts at zero.

// It has `steps` intervals, each of `step`, whose labels need `decimals` places.
pub data Axis { step: F64, steps: Int, decimals: Int }

// The axis ends above `largest`, so that nothing is drawn on the edge of the plot.
pub fn Axis.covering(largest: F64, max_steps: Int) -> Axis {
  require largest > 0.0 and largest.is_finite() and max_steps > 0

  needed = largest * 1.02
  var exponent = (needed / F64(max_steps)).log10().floor().to_int() else panic("it's finite")
  loop {
    for digit in [1.0, 2.0, 5.0] {
      step = digit * F64(10.0).powi(exponent)
      if (needed / step).ceil().to_int(1, max_steps) is some(steps) {
        return Axis { step, steps, decimals: max(-exponent, 0) }
      }
    }

    exponent += 1
  }
}

pub fn Axis.end(self) -> F64 { @step * F64(@steps) }

pub fn Axis.label(self, tick: Int) -> Text { (@step * F64(tick)).to_fixed(@decimals).with_commas() }

expect Axis.covering(243.0, 16) == Axis { step: 20.0, steps: 13, decimals: 0 }
expect Axis.covering(10_000.0, 12).label(11) == "11,000"
expect Axis.covering(0.9, 12).label(3) == "0.3"

test "an axis covers its values, and isn't mostly empty" (digits: u16, exponent: u8) {
  largest = (F64(digits) + 1.0) * F64(10.0).powi(Int(exponent % 24) - 14)
  axis = Axis.covering(largest, 12)
  expect largest < axis.end() < largest * 1.3 and axis.steps <= 12
}
