// An engine's measured torque, and the range of speeds over which it may be used.
//
// Everything here is a whole number of small units, so that comparisons at a limit are exact.

// These bounds are beyond any road vehicle. They keep the arithmetic within an Int.
pub const max_rpm = 50_000
pub const max_newton_meters = 100_000

pub type Rpm = Int where 0 <= it <= max_rpm

// Torque in millionths of a newton meter.
pub type Torque = Int where 0 <= it <= max_newton_meters * torque_scale
pub const torque_scale = 1_000_000

pub data Reading { rpm: Rpm, torque: Torque }

pub data Engine { readings: List<Reading>, rev_limit: Rpm }
  where readings.size >= 2 and is_rising(readings) and readings[0].rpm < rev_limit

fn is_rising(readings: [Reading]) -> Bool {
  every i in 1..readings.size { readings[i - 1].rpm < readings[i].rpm }
}

pub fn Engine.lowest_rpm(self) -> Rpm { @readings[0].rpm }

// The rev limit, or the last reading if the measurements stop short of it.
pub fn Engine.highest_rpm(self) -> Rpm { min(@rev_limit, @readings[@readings.size - 1].rpm) }

// Whether the engine is measured and within its rev limit at this many thousandths of an rpm.
pub fn Engine.covers(self, milli_rpm: Int) -> Bool {
  claim result
    == (@readings[0].rpm * 1000 <= milli_rpm <= @readings[@readings.size - 1].rpm * 1000
      and milli_rpm <= @rev_limit * 1000)

  @lowest_rpm() * 1000 <= milli_rpm <= @highest_rpm() * 1000
}

// A torque that hasn't been rounded, in the same units as Torque.
pub data ExactTorque { numerator: i128, denominator: Int }

// Whether `torque` is on the straight line between two readings, at `turns / minutes` rpm.
spec fn is_between(
  below: Reading,
  above: Reading,
  turns: Int,
  minutes: Int,
  torque: ExactTorque,
) -> Bool {
  (start, end) = (below.rpm * minutes, above.rpm * minutes)
  start <= turns <= end
    and torque.denominator == end - start
    and torque.numerator
      == below.torque * (end - start) + (above.torque - below.torque) * (turns - start)
}

// The torque at `turns / minutes` rpm. It joins the readings with straight lines, which never
// promise more than was measured.
pub fn Engine.exact_torque(self, turns: Int, minutes: Int) -> ExactTorque {
  proved require minutes > 0 and @lowest_rpm() * minutes <= turns <= @highest_rpm() * minutes
  claim any i in 1..@readings.size {
    is_between(@readings[i - 1], @readings[i], turns, minutes, result)
  }

  var low = 0, high = @readings.size - 1
  while high - low > 1 {
    invariant 0 <= low < high < @readings.size
    invariant @readings[low].rpm * minutes <= turns <= @readings[high].rpm * minutes

    middle = (low + high) / 2
    if @readings[middle].rpm * minutes <= turns { low = middle } else { high = middle }
  }

  (below, above) = (@readings[high - 1], @readings[high])
  (start, end) = (below.rpm * minutes, above.rpm * minutes)
  ExactTorque {
    numerator: i128(below.torque) * i128(end - turns) + i128(above.torque) * i128(turns - start),
    denominator: end - start,
  }
}

// The torque rounded down, for working out forces.
pub fn Engine.torque_at(self, milli_rpm: Int) -> Torque {
  proved require @covers(milli_rpm)

  exact = @exact_torque(milli_rpm, 1000)
  Int(exact.numerator) / exact.denominator
}

// The corners of the torque curve, as far as it may be drawn.
pub fn Engine.curve(self) -> List<Reading> {
  claim every corner in result { @covers(corner.rpm * 1000) }

  // It isn't cut short either: no usable reading is left out, and it ends at the limit.
  claim every reading in @readings {
    if reading.rpm < @highest_rpm() { result.has(reading) }
  }

  claim result.last() is some(last) and last.rpm == @highest_rpm()

  limit = @highest_rpm()
  var corners = @readings.filter(reading => reading.rpm < limit)
  corners.push(Reading { rpm: limit, torque: @torque_at(limit * 1000) })
  corners
}
