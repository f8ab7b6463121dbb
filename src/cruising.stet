// Works out what a setup does at a steady speed.
import ./layers { Layer, Road }
import ./setup { Setup, Speed, km_per_hour }
import ./shifts { Ratio, ratio_scale }
import ./top_speed { holds, is_attainable, is_held }

// What a speedometer counts the turns of.
pub type Speedometer = wheels | gearbox

// In km/h, for a speedometer that's right on the present setup.
pub fn Speedometer.shows(self, present: Setup, car: Setup, speed: Speed) -> F64 {
  tires = F64(present.circumference) / F64(car.circumference)
  gearing = match self {
    :wheels => 1.0
    :gearbox => F64(car.final_drive) / F64(present.final_drive)
  }

  km_per_hour(speed) * tires * gearing
}

// A smaller ratio is taller, and of equal ratios, the later gear.
pub spec fn is_taller(gears: [Ratio], a: Int, b: Int) -> Bool {
  require 0 <= a < gears.size, 0 <= b < gears.size

  gears[a] < gears[b] or (gears[a] == gears[b] and a > b)
}

// The position of the tallest gear, which is the last unless they're out of order.
pub fn top_gear(car: Setup) -> Size {
  claim result < car.gears.size
  claim every other in 0..car.gears.size { not is_taller(car.gears, other, result) }

  last_gear_with(car, car.gears.min() else panic("there's at least one gear"))
}

pub fn top_ratio(car: Setup) -> Ratio {
  claim car.gears.has(result) and every gear in car.gears { result <= gear }

  car.gears[top_gear(car)]
}

// The final drive, in hundredths, that would give `car` the present rpm in top gear at any speed.
pub fn matching_final_drive(present: Setup, car: Setup) -> Int {
  // Engine speed is proportional to the two ratios over the circumference, so this says that it's
  // within half a hundredth of the exact match.
  claim {
    wanted = top_ratio(present) * present.final_drive * car.circumference
    hundredth = top_ratio(car) * (ratio_scale / 100) * present.circumference
    2 * (result * hundredth - wanted).abs() <= hundredth
  }

  divisor = top_ratio(car) * present.circumference * (ratio_scale / 100)
  (top_ratio(present) * present.final_drive).mul_div(car.circumference, divisor, :half_up)
    else panic("the ranges keep it small")
}

// The greatest force on the layer's curves, in newtons.
pub fn peak_pull(layer: Layer) -> F64 {
  var peak = 0.0
  for curve in layer.curves {
    for pull in curve { peak = max(peak, pull.newtons) }
  }

  peak
}

pub type Hold =
  | in_gear(Size)  // This is a position in the setup's gears.
  | out_of_reach
  | not_known  // It's above a top speed that's only a lower bound.
  | no_gear

pub fn hold(car: Setup, road: Road, speed: Speed) -> Hold {
  proved require road.is_for(car)
  claim (result is :in_gear(_)) == is_attainable(car, road.grade, speed)
  claim if result is :in_gear(gear) { is_tallest_to_hold(car, road.grade, speed, gear) }
  claim (result is :out_of_reach | :not_known)
    == not (road.top_speed is some(top) and speed <= top.speed)
  claim if result is :out_of_reach | :not_known {
    (result is :not_known) == (road.top_speed is some(top) and top.is_lower_bound)
  }

  claim if result is :no_gear { not is_held(car, road.grade, speed) }

  // Whatever the rule, the gear that's named doesn't over-rev the engine, or use a speed that
  // wasn't measured.
  claim if result is :in_gear(gear) {
    (revs, readings) = (car.revs(car.gears[gear], speed), car.engine.readings)
    readings[0].rpm * revs.minutes <= revs.turns <= readings[readings.size - 1].rpm * revs.minutes
      and revs.turns <= car.engine.rev_limit * revs.minutes
  }

  top = road.top_speed else return :out_of_reach
  if speed > top.speed {
    return if top.is_lower_bound { :not_known } else { :out_of_reach }
  }

  :in_gear(tallest_to_hold(car, road.grade, speed) else return :no_gear)
}

pub spec fn is_tallest_to_hold(car: Setup, grade: F64, speed: Speed, gear: Int) -> Bool {
  0 <= gear < car.gears.size
    and holds(car, grade, car.gears[gear], speed)
    and every other in 0..car.gears.size {
      if is_taller(car.gears, other, gear) { not holds(car, grade, car.gears[other], speed) }
    }
}

fn tallest_to_hold(car: Setup, grade: F64, speed: Speed) -> Size? {
  claim match result {
    some(gear) => is_tallest_to_hold(car, grade, speed, gear)
    none => not is_held(car, grade, speed)
  }

  ratio = try car.gears.filter(gear => car.holds_speed(grade, gear, speed)).min()
  last_gear_with(car, ratio)
}

fn last_gear_with(car: Setup, ratio: Ratio) -> Size {
  car.gears.find_last_where(gear => gear == ratio) else panic("it's one of the gears")
}
