// Decides where to shift between neighboring gears.
//
// The tires, the final drive and the losses scale every gear's force alike, so the engine speed at
// which to shift depends only on the torque curve and the two ratios.
import ./engine { Engine, Revs, Rpm }

// A gear ratio in ten-thousandths, from 0.1 to 1,000.
pub type Ratio = Int where ratio_scale / 10 <= it <= 1000 * ratio_scale
pub const ratio_scale = 10_000

pub type Advice = shift(Shift) | warning(Warning)
pub data Shift { rpm: Rpm, cause: Cause }
pub type Cause = next_pulls_harder | limit

pub type Warning =
  | not_taller  // The next gear doesn't lower the engine's speed.
  | gap         // Even from the limit, it lowers it to less than was measured.

// Item i of the result is about going from gears[i] to gears[i + 1].
pub fn advise_all(engine: Engine, gears: [Ratio]) -> List<Advice> {
  claim result.size == max(gears.size - 1, 0)
  claim every i in 0..result.size { is_right(result[i], engine, gears[i], gears[i + 1]) }

  var advice = List<Advice>()
  for i in 0..max(gears.size - 1, 0) { advice.push(advise(engine, gears[i], gears[i + 1])) }

  advice
}

// Both gears are in the engine's range, at the road speed that `gear` has at `rpm`.
spec fn is_in_range(engine: Engine, gear: Ratio, next: Ratio, rpm: Int) -> Bool {
  (lowest, highest) = (engine.lowest_rpm(), engine.highest_rpm())
  lowest <= rpm <= highest and lowest * gear <= rpm * next <= highest * gear
}

// At the same road speed, both gears are in the engine's range, and the next has the greater force.
spec fn is_overtaken(engine: Engine, gear: Ratio, next: Ratio, rpm: Int) -> Bool {
  if not is_in_range(engine, gear, next, rpm) { return false }

  before = engine.torque_at(Revs { turns: rpm, minutes: 1 })
  after = engine.torque_at(Revs { turns: rpm * next, minutes: gear })
  gear * before.numerator * after.denominator < next * after.numerator * before.denominator
}

pub spec fn is_right(advice: Advice, engine: Engine, gear: Ratio, next: Ratio) -> Bool {
  limit = engine.highest_rpm()
  has_gap = limit * next < engine.lowest_rpm() * gear
  match advice {
    :warning(:not_taller) => next >= gear
    :warning(:gap) => next < gear and has_gap
    :shift(shift) => next < gear
      and not has_gap
      and (every rpm in 0..shift.rpm { not is_overtaken(engine, gear, next, rpm) })
      and match shift.cause {
        :next_pulls_harder => is_overtaken(engine, gear, next, shift.rpm)
        :limit => shift.rpm == limit and not is_overtaken(engine, gear, next, limit)
      }
  }
}

fn advise(engine: Engine, gear: Ratio, next: Ratio) -> Advice {
  claim is_right(result, engine, gear, next)

  // Whatever the rule, a shift doesn't over-rev the engine, and lands on a measured speed.
  claim if result is :shift(shift) {
    shift.rpm <= engine.rev_limit
      and shift.rpm <= engine.readings[engine.readings.size - 1].rpm
      and engine.readings[0].rpm * gear <= shift.rpm * next <= shift.rpm * gear
  }

  if next >= gear { return :warning(:not_taller) }
  limit = engine.highest_rpm()
  if not engine.covers(revs_after_shift(gear, next, limit)) { return :warning(:gap) }

  for rpm in 0..limit + 1 {
    if next_pulls_harder(engine, gear, next, rpm) {
      return :shift(Shift { rpm, cause: :next_pulls_harder })
    }
  }

  :shift(Shift { rpm: limit, cause: :limit })
}

// The engine's speed in the next gear, at the same road speed.
pub fn revs_after_shift(gear: Ratio, next: Ratio, rpm: Rpm) -> Revs {
  Revs { turns: rpm * next, minutes: gear }
}

// Compares the gears at the road speed that `gear` has at `rpm`. It's false on a tie, and wherever
// either gear is outside the engine's range.
fn next_pulls_harder(engine: Engine, gear: Ratio, next: Ratio, rpm: Rpm) -> Bool {
  claim result == is_overtaken(engine, gear, next, rpm)

  (revs, next_revs) = (Revs.at(rpm), revs_after_shift(gear, next, rpm))
  if not engine.covers(revs) or not engine.covers(next_revs) { return false }

  (before, after) = (engine.torque_at(revs), engine.torque_at(next_revs))
  after.numerator * before.denominator * next > before.numerator * after.denominator * gear
}

// Somewhere above `shift_rpm`, both gears are in the engine's range at the same road speed, and the
// lower one has at least as much force.
pub spec fn catches_up(engine: Engine, gear: Ratio, next: Ratio, shift_rpm: Int) -> Bool {
  any rpm in shift_rpm + 1..engine.highest_rpm() + 1 {
    is_in_range(engine, gear, next, rpm) and not is_overtaken(engine, gear, next, rpm)
  }
}

// Whether the next gear's lead at this shift is lost again before the limit, as happens at a dip
// in the torque curve.
pub fn is_lead_lost(engine: Engine, gear: Ratio, next: Ratio, shift: Shift) -> Bool {
  proved require is_right(:shift(shift), engine, gear, next)
  claim result == catches_up(engine, gear, next, shift.rpm)

  // There's no lead to lose after a shift at the limit.
  claim if result { shift.cause is :next_pulls_harder }

  any rpm in shift.rpm + 1..engine.highest_rpm() + 1 {
    not next_pulls_harder(engine, gear, next, rpm)
  }
}
