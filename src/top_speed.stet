// Finds the speed that a car can accelerate to, in whichever gear.
part proofs/top_speed

import ./engine { Reading, Rpm }
import ./setup {
  Setup, Speed, force_is_within_peak, km_per_hour, resistance_rises, road_speed_agrees_with_revs,
  speed_error,
}
import ./shifts { Ratio }

pub data TopSpeed {
  speed: Speed,
  gear: Size,                    // a position in the setup's gears, from 0
  is_lower_bound: Bool = false,  // it may be the readings that end here, and not the car's speed
}

// The gear is in the engine's range at this speed, and pulls at least as hard as the resistance.
pub spec fn holds(setup: Setup, grade: F64, gear: Ratio, speed: Speed) -> Bool {
  setup.force_at(gear, speed) is some(force)
    and force >= setup.resistance(grade, km_per_hour(speed))
}

pub spec fn is_held(setup: Setup, grade: F64, speed: Speed) -> Bool {
  any gear in setup.gears { holds(setup, grade, gear, speed) }
}

// The clutch slips to keep the engine up at this reading, and the gear then pulls at least as hard
// as the resistance.
spec fn slips(setup: Setup, grade: F64, gear: Ratio, speed: Speed, reading: Reading) -> Bool {
  setup.slipping_force_at(gear, speed, reading) is some(force)
    and force >= setup.resistance(grade, km_per_hour(speed))
}

// Any gear can be taken early, with the engine at its first reading. The lowest can slip at any
// engine speed, as it does to get going.
spec fn is_passed_by_slipping(setup: Setup, grade: F64, speed: Speed) -> Bool {
  (any gear in setup.gears { slips(setup, grade, gear, speed, setup.engine.readings[0]) })
    or (any corner in setup.engine.curve() {
      slips(setup, grade, setup.lowest_gear(), speed, corner)
    })
}

// The car would slow down here, whatever the gear.
spec fn is_lost(setup: Setup, grade: F64, speed: Speed) -> Bool {
  not is_held(setup, grade, speed) and not is_passed_by_slipping(setup, grade, speed)
}

// The car can get to this speed from a standstill, and stay there without slipping the clutch.
pub spec fn is_attainable(setup: Setup, grade: F64, speed: Speed) -> Bool {
  is_held(setup, grade, speed) and every lower in 0..speed { not is_lost(setup, grade, lower) }
}

// Goes up from a standstill until the car would slow down. Returns none if no gear has held a speed
// by then.
pub fn find(setup: Setup, grade: F64) -> TopSpeed? {
  claim if result is none {
    every speed: Speed { not is_attainable(setup, grade, speed) }
  }

  claim if result is some(top) {
    top.gear < setup.gears.size and holds(setup, grade, setup.gears[top.gear], top.speed)
  }

  // Nothing stops the car on its way there, and something does before any higher speed.
  claim if result is some(top) {
    is_attainable(setup, grade, top.speed) and every higher: Speed {
      if higher > top.speed { not is_attainable(setup, grade, higher) }
    }
  }

  claim if result is some(top) {
    top.is_lower_bound == might_go_faster(setup, grade, top.speed)
  }

  // The readings are only blamed if they do stop short.
  claim if result is some(top) and top.is_lower_bound {
    setup.engine.readings[setup.engine.readings.size - 1].rpm < setup.engine.rev_limit
  }

  var best: TopSpeed? = none, speed: Speed = 0
  loop {
    invariant every lower in 0..speed { not is_lost(setup, grade, lower) }
    invariant if best is none {
      every lower in 0..speed { not is_held(setup, grade, lower) }
    }

    invariant if best is some(top) {
      top.speed < speed
        and top.gear < setup.gears.size
        and holds(setup, grade, setup.gears[top.gear], top.speed)
        and every higher in top.speed + 1..speed { not is_held(setup, grade, higher) }
    }

    if gear_that_holds(setup, grade, speed) is some(gear) {
      best = TopSpeed { speed, gear }
    } else if not can_slip_past(setup, grade, speed) {
      top = try best
      return TopSpeed { ..top, is_lower_bound: might_go_faster(setup, grade, top.speed) }
    }

    speed += 1
  }
}

fn gear_that_holds(setup: Setup, grade: F64, speed: Speed) -> Size? {
  claim (result is not none) == is_held(setup, grade, speed)
  claim if result is some(gear) {
    gear < setup.gears.size and holds(setup, grade, setup.gears[gear], speed)
  }

  setup.gears.find_where(gear => setup.holds_speed(grade, gear, speed))
}

fn can_slip_past(setup: Setup, grade: F64, speed: Speed) -> Bool {
  claim result == is_passed_by_slipping(setup, grade, speed)

  resistance = setup.resistance(grade, km_per_hour(speed))
  for gear in setup.gears {
    force = setup.slipping_force_at(gear, speed, setup.engine.readings[0]) else continue
    if force >= resistance { return true }
  }

  lowest = setup.lowest_gear()
  setup.engine.curve().any(
    corner => setup.slipping_force_at(lowest, speed, corner) is some(force) and force >= resistance
  )
}

// Whether some gear has revs to spare that weren't measured, and would hold one more unit of speed
// with the last reading's torque.
fn might_go_faster(setup: Setup, grade: F64, speed: Speed) -> Bool {
  last = setup.engine.last_reading()
  resistance = setup.resistance(grade, km_per_hour(speed + 1))
  setup.gears.any(gear => {
    revs = setup.revs(gear, speed + 1)
    last.rpm * revs.minutes < revs.turns <= setup.engine.rev_limit * revs.minutes
      and setup.force(gear, last.measured_torque()) >= resistance
  })
}

// Whether a gear holds some speed, even one that the car can't get to.
pub fn is_any_speed_held(setup: Setup, grade: F64) -> Bool {
  claim result == any speed: Speed { is_held(setup, grade, speed) }

  setup.gears.any(gear => first_speed_held(setup, grade, gear) is not none)
}

// A very tall gear has millions of speeds, so this stops once the resistance is beyond its peak.
fn first_speed_held(setup: Setup, grade: F64, gear: Ratio) -> Speed? {
  require 0.0 <= grade <= 1.0

  claim match result {
    some(speed) => holds(setup, grade, gear, speed)
    none => every speed: Speed { not holds(setup, grade, gear, speed) }
  }

  ceiling = force_ceiling(setup, gear)
  var speed: Speed = 0
  loop {
    revs = setup.revs(gear, speed)
    resistance = setup.resistance(grade, km_per_hour(speed))
    if revs.turns > setup.engine.highest_rpm() * revs.minutes or resistance > ceiling {
      prove every faster: Speed {
        if faster >= speed { not holds(setup, grade, gear, faster) }
      } by {
        nothing_is_held_beyond(setup, grade, gear, speed, faster)
      }

      return none
    }

    if setup.holds_speed(grade, gear, speed) { return speed }
    speed += 1
  }
}

// The gear's peak force, with a margin that keeps rounding from ending a search too soon. The
// margin has to outweigh those in `force_is_within_peak` and `resistance_rises` together, which
// `nothing_is_held_beyond` proves of this same function.
fn force_ceiling(setup: Setup, gear: Ratio) -> F64 {
  setup.force(gear, setup.engine.peak().measured_torque()) * 1.001 + 0.001
}

// Whether the engine runs out of revs at the top speed, and not out of force.
pub fn TopSpeed.is_at_limit(self, setup: Setup) -> Bool {
  setup.force_at(setup.gears[@gear], @speed + 1) is none
}

// Whether the car tops out before it gets to `rpm` in `gear`. A top speed is rounded down, so that
// takes a whole unit of speed above it.
pub fn TopSpeed.falls_short_of(self, setup: Setup, gear: Ratio, rpm: Rpm) -> Bool {
  spec beyond = km_per_hour(@speed + 1)
  claim if result { setup.road_speed(gear, rpm) >= beyond - speed_error }
  claim if not result { setup.road_speed(gear, rpm) <= beyond + speed_error }

  revs = setup.revs(gear, @speed + 1)
  proof road_speed_agrees_with_revs(setup, gear, rpm, @speed + 1)
  revs.turns <= rpm * revs.minutes
}
