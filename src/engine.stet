// An engine's measured torque, and the range of speeds over which it may be used.
//
// Speeds and torques are whole numbers or fractions, so that a tie or a limit isn't moved by
// rounding.

// These bounds are beyond any road vehicle. They keep the arithmetic within an i128.
pub const max_rpm = 50_000
pub const max_newton_meters = 100_000

pub type Rpm = Int where 0 <= it <= max_rpm

// Torque in millionths of the unit that it was measured in, which is a newton meter or larger.
// Converting each reading would round it, and that can turn a tie between two gears into a lead.
pub type Torque = Int where 0 <= it <= max_newton_meters * torque_scale
pub const torque_scale = 1_000_000

pub data Reading { rpm: Rpm, torque: Torque }

pub fn Reading.measured_torque(self) -> F64 { F64(@torque) / F64(torque_scale) }

pub data Engine { readings: List<Reading>, rev_limit: Rpm }
  where readings.size >= 2 and is_rising(readings) and readings[0].rpm < rev_limit

fn is_rising(readings: [Reading]) -> Bool {
  every i in 1..readings.size { readings[i - 1].rpm < readings[i].rpm }
}

proof fn all_pairs_rise(readings: [Reading]) {
  require every i in 1..readings.size { readings[i - 1].rpm < readings[i].rpm }
  claim every i in 0..readings.size {
    every k in i + 1..readings.size { readings[i].rpm < readings[k].rpm }
  }
}

pub fn Engine.lowest_rpm(self) -> Rpm { @readings[0].rpm }

pub fn Engine.last_reading(self) -> Reading { @readings[@readings.size - 1] }

// The rev limit, or the last reading if the measurements stop short of it.
pub fn Engine.highest_rpm(self) -> Rpm { min(@rev_limit, @last_reading().rpm) }

// The first reading that has the most torque. It may be past the rev limit.
pub fn Engine.peak(self) -> Reading {
  claim every reading in @readings { reading.torque <= result.torque }

  @readings.max_by(reading => reading.torque) else panic("there are at least two readings")
}

// An engine speed of `turns / minutes` rpm.
pub data Revs { turns: i128, minutes: i128 } where minutes > 0

pub fn Revs.at(rpm: Rpm) -> Revs { Revs { turns: rpm, minutes: 1 } }
pub fn Revs.rpm(self) -> F64 { F64(@turns) / F64(@minutes) }

// A fraction, in the same units as Torque.
pub data ExactTorque { numerator: i128, denominator: i128 }

pub fn ExactTorque.rounded_down(self) -> Torque { Int(@numerator / @denominator) }

// The prover can't follow a number of over 64 bits into a float, so the numerator goes in two
// halves. Each converts exactly, so their sum is the same float as the whole would give.
pub fn ExactTorque.measured_torque(self) -> F64 {
  half = 1 << 40
  numerator = F64(Int(@numerator / half)) * F64(half) + F64(Int(@numerator % half))
  numerator / F64(Int(@denominator)) / F64(torque_scale)
}

// Whether the engine is measured and within its rev limit at this speed.
pub fn Engine.covers(self, revs: Revs) -> Bool {
  claim result
    == (@readings[0].rpm * revs.minutes
        <= revs.turns
        <= @readings[@readings.size - 1].rpm * revs.minutes
      and revs.turns <= @rev_limit * revs.minutes)

  @lowest_rpm() * revs.minutes <= revs.turns <= @highest_rpm() * revs.minutes
}

// Whether `torque` is on the straight line between two readings.
spec fn is_between(below: Reading, above: Reading, revs: Revs, torque: ExactTorque) -> Bool {
  (start, end) = (below.rpm * revs.minutes, above.rpm * revs.minutes)
  start <= revs.turns <= end
    and torque.denominator == end - start
    and torque.numerator
      == below.torque * (end - start) + (above.torque - below.torque) * (revs.turns - start)
}

// Joins the readings with straight lines, which never promise more torque than was measured.
pub fn Engine.torque_at(self, revs: Revs) -> ExactTorque {
  proved require @covers(revs)
  claim any i in 1..@readings.size { is_between(@readings[i - 1], @readings[i], revs, result) }

  (turns, minutes) = (revs.turns, revs.minutes)
  var low = 0, high = @readings.size - 1
  while high - low > 1 {
    invariant @readings[low].rpm * minutes <= turns <= @readings[high].rpm * minutes

    middle = (low + high) / 2
    if @readings[middle].rpm * minutes <= turns { low = middle } else { high = middle }
  }

  (below, above) = (@readings[high - 1], @readings[high])
  (start, end) = (below.rpm * minutes, above.rpm * minutes)
  ExactTorque {
    numerator: below.torque * (end - turns) + above.torque * (turns - start),
    denominator: end - start,
  }
}

// Whether a corner is on the straight line between two readings, with its torque rounded down.
spec fn is_on_line(below: Reading, above: Reading, corner: Reading) -> Bool {
  width = above.rpm - below.rpm
  exact = below.torque * width + (above.torque - below.torque) * (corner.rpm - below.rpm)
  below.rpm < corner.rpm <= above.rpm
    and corner.torque * width <= exact < (corner.torque + 1) * width
}

// The corners of the torque curve, as far as it may be drawn.
pub fn Engine.curve(self) -> List<Reading> {
  claim every corner in result {
    @readings[0].rpm <= corner.rpm <= min(@readings[@readings.size - 1].rpm, @rev_limit)
  }

  // It isn't cut short either: no usable reading is left out, and it ends at the limit.
  claim every reading in @readings {
    if reading.rpm < @highest_rpm() { result.has(reading) }
  }

  claim result.last() is some(last) and last.rpm == @highest_rpm()

  // The corners are in order, and all but the last are the readings as they were measured.
  claim 2 <= result.size <= @readings.size
  claim every i in 1..result.size { result[i - 1].rpm < result[i].rpm }
  claim every i in 0..result.size - 1 { result[i] == @readings[i] }

  // The last is on the line to the next reading, so it's that reading if the limit falls on it.
  claim is_on_line(@readings[result.size - 2], @readings[result.size - 1], result[result.size - 1])

  limit = @highest_rpm()
  proof all_pairs_rise(@readings)
  usable =
    @readings.find_where(reading => reading.rpm >= limit) else panic("the limit was measured")
  var corners = copy @readings[..usable]
  corners.push(Reading { rpm: limit, torque: @torque_at(Revs.at(limit)).rounded_down() })
  corners
}
