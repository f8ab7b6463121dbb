// A car as it is or as it might be, and the forces on it at a steady speed.
part proofs/setup

import math { tau }
import ./engine { Engine, ExactTorque, Reading, Revs, Rpm, Torque }
import ./shifts { Ratio, ratio_scale }

const gravity = 9.80665    // m/s²
const air_density = 1.225  // kg/m³, at sea level and 15 °C

// Road speed in hundredths of a km/h.
pub type Speed = Int where it >= 0

// The distance that the car goes in one turn of its wheels, in micrometers.
pub type Circumference = Int where 100_000 <= it <= 20_000_000

// The sheet keeps within these bounds on the floats, which the proofs about rounding need.
pub data Setup {
  engine: Engine,
  torque_unit: F64,  // the newton meters in one unit of the engine's readings
  gears: List<Ratio>,
  final_drive: Ratio,
  tire: Text,  // as it was entered
  circumference: Circumference,
  efficiency: F64,  // the share of the engine's torque that reaches the wheels
  kilograms: F64,
  drag_coefficient: F64,
  frontal_area: F64,  // m²
  rolling_resistance: F64,
}
  where not gears.is_empty(),
    1.0 <= torque_unit <= 2.0 and 0.0 <= efficiency <= 1.0 and 0.0 <= kilograms <= 1e6,
    0.0 <= drag_coefficient <= 5.0 and 0.0 <= frontal_area <= 100.0,
    0.0 <= rolling_resistance <= 0.5

pub fn km_per_hour(speed: Speed) -> F64 { F64(speed) / 100.0 }

// The one that pulls hardest, which is the first unless they're out of order.
pub fn Setup.lowest_gear(self) -> Ratio {
  claim @gears.has(result) and every gear in @gears { gear <= result }

  @gears.max() else panic("there's at least one gear")
}

fn Setup.overall_ratio(self, gear: Ratio) -> F64 {
  F64(gear * @final_drive) / F64(ratio_scale * ratio_scale)
}

// The road speed in km/h.
pub fn Setup.road_speed(self, gear: Ratio, rpm: Rpm) -> F64 {
  F64(rpm) * 60.0 / @overall_ratio(gear) * F64(@circumference) / 1e9
}

pub fn Setup.revs(self, gear: Ratio, speed: Speed) -> Revs {
  // In an hour, the wheels roll 10^7 micrometers for each unit of speed.
  claim 60 * result.turns * ratio_scale * ratio_scale * @circumference
    == speed * 10_000_000 * result.minutes * gear * @final_drive

  // A unit of speed is 10^7 / 60 micrometers a minute, and the two ratios are scaled by 10^8.
  Revs { turns: i128(speed) * (gear * @final_drive), minutes: @circumference * 600 }
}

// How far rounding may move a road speed, in km/h.
pub const speed_error = 1e-6

// Curves and shifts are placed by `road_speed`, and top speeds are found by `revs`. Each undoes the
// other, so they agree on which side of an engine speed a road speed is.
pub proof fn road_speed_agrees_with_revs(setup: Setup, gear: Ratio, rpm: Rpm, speed: Speed) {
  spec revs = setup.revs(gear, speed)
  claim if revs.turns <= rpm * revs.minutes {
    km_per_hour(speed) <= setup.road_speed(gear, rpm) + speed_error
  }

  claim if revs.turns >= rpm * revs.minutes {
    km_per_hour(speed) >= setup.road_speed(gear, rpm) - speed_error
  }

  division_keeps_order(speed, gear * setup.final_drive, rpm * setup.circumference * 600)
}

// The force at the wheels in newtons, from a torque in the unit of the engine's readings.
pub fn Setup.force(self, gear: Ratio, torque: F64) -> F64 {
  radius = F64(@circumference) / 1e6 / tau
  torque * @torque_unit * @overall_ratio(gear) * @efficiency / radius
}

// Is none if the engine would be outside its range.
pub fn Setup.force_at_revs(self, gear: Ratio, revs: Revs) -> F64? {
  claim (result is not none) == @engine.covers(revs)

  if not @engine.covers(revs) { return none }
  @force(gear, @engine.torque_at(revs).measured_torque())
}

pub fn Setup.force_at(self, gear: Ratio, speed: Speed) -> F64? {
  @force_at_revs(gear, @revs(gear, speed))
}

// The force with the engine at a reading and the clutch slipping. Is none if the wheels would turn
// the engine at least that fast, since a clutch can only lose speed.
pub fn Setup.slipping_force_at(self, gear: Ratio, speed: Speed, reading: Reading) -> F64? {
  revs = @revs(gear, speed)
  if revs.turns >= reading.rpm * revs.minutes { return none }
  @force(gear, reading.measured_torque())
}

// The force in newtons from the slope, the tires and the air. A grade is the rise over the run.
pub fn Setup.resistance(self, grade: F64, speed_in_km_per_hour: F64) -> F64 {
  ground = @kilograms * gravity * (grade + @rolling_resistance) / (1.0 + grade * grade).sqrt()
  meters_per_second = speed_in_km_per_hour / 3.6
  ground + @drag_factor() * (meters_per_second * meters_per_second)
}

// A gear holds a speed if it has a force there, which takes the engine being in its range, and that
// force is at least the resistance.
fn Setup.is_enough(self, pull: F64?, grade: F64, speed_in_km_per_hour: F64) -> Bool {
  pull is some(force) and force >= @resistance(grade, speed_in_km_per_hour)
}

pub fn Setup.holds_speed(self, grade: F64, gear: Ratio, speed: Speed) -> Bool {
  @is_enough(@force_at(gear, speed), grade, km_per_hour(speed))
}

pub fn Setup.holds_rpm(self, grade: F64, gear: Ratio, rpm: Rpm) -> Bool {
  @is_enough(@force_at_revs(gear, Revs.at(rpm)), grade, @road_speed(gear, rpm))
}

// Different entries can have the same product, which floats would round differently. Two speeds are
// enough to compare, since the resistance has one part that's fixed and one that's from the air.
pub fn Setup.has_same_resistance(self, other: Setup, grade: F64) -> Bool {
  [0.0, 100.0].all(speed => {
    newtons = @resistance(grade, speed)
    (other.resistance(grade, speed) - newtons).abs() <= newtons * 1e-12
  })
}

// The speed in km/h at which the resistance has grown to `newtons`.
pub fn Setup.speed_against(self, grade: F64, newtons: F64) -> F64 {
  require newtons >= @resistance(grade, 0.0)

  ((newtons - @resistance(grade, 0.0)) / @drag_factor()).sqrt() * 3.6
}

// The air's drag at 1 m/s.
fn Setup.drag_factor(self) -> F64 { 0.5 * air_density * @drag_coefficient * @frontal_area }
