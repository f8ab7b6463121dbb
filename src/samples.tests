// Short ways for tests to write their inputs.
import ./engine { Engine, Reading, Rpm, torque_scale }

pub fn reading(rpm: Int, newton_meters: Int) -> Reading {
  Reading { rpm, torque: newton_meters * torque_scale }
}

pub fn engine_of(readings: [(Int, Int)], rev_limit: Rpm) -> Engine {
  Engine { readings: readings.map(((rpm, torque)) => reading(rpm, torque)), rev_limit }
}
