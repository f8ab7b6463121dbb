// Short ways for tests to write their inputs.
import ./engine { Engine, Reading, Rpm, torque_scale }
import ./setup { Setup }
import ./shifts { Ratio }

pub fn reading(rpm: Int, newton_meters: Int) -> Reading {
  Reading { rpm, torque: newton_meters * torque_scale }
}

pub fn engine_of(readings: [(Int, Int)], rev_limit: Rpm) -> Engine {
  Engine { readings: readings.map(((rpm, torque)) => reading(rpm, torque)), rev_limit }
}

// It has a flat torque curve, and does 30 km/h for each 1,000 rpm in a gear of 1.
pub fn simple_car(gears: [Ratio]) -> Setup {
  Setup {
    engine: engine_of([(1000, 200), (7000, 200)], 6000),
    torque_unit: 1.0,
    gears,
    final_drive: 40_000,
    tire: "636.6198 mm",
    circumference: 2_000_000,
    efficiency: 0.9,
    kilograms: 1000.0,
    drag_coefficient: 0.3,
    frontal_area: 2.0,
    rolling_resistance: 0.01,
  }
}

pub fn is_close(a: F64, b: F64) -> Bool { (a - b).abs() < 0.001 }

// The sheet for simple_car([30_000, 10_000]). A line that's added to it is line 14.
pub const simple_sheet = """
  [present]
  torque: Nm
    1000 200
    7000 200
  rev limit: 6000
  gears: 3 1.0
  final drive: 4
  tire: 636.6198 mm
  weight: 1000 kg
  drag coefficient: 0.3
  frontal area: 2 m2
  efficiency: 90%
  rolling resistance: 0.01
  """
