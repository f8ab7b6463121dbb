// Works out what a setup does at a steady speed.
import ./setup { Setup, Speed, km_per_hour }
import ./shifts { Ratio }

// What a speedometer counts the turns of.
pub type Speedometer = wheels | gearbox

// In km/h, for a speedometer that's right on the present setup.
pub fn Speedometer.shows(self, present: Setup, car: Setup, speed: Speed) -> F64 {
  tires = F64(present.circumference) / F64(car.circumference)
  gearing = match self {
    :wheels => 1.0
    :gearbox => F64(car.final_drive) / F64(present.final_drive)
  }

  km_per_hour(speed) * tires * gearing
}

// A smaller ratio is taller, and of equal ratios, the later gear.
pub spec fn is_taller(gears: [Ratio], a: Int, b: Int) -> Bool {
  require 0 <= a < gears.size, 0 <= b < gears.size

  gears[a] < gears[b] or (gears[a] == gears[b] and a > b)
}

// The position of the tallest gear, which is the last unless they're out of order.
pub fn top_gear(car: Setup) -> Size {
  claim result < car.gears.size
  claim every other in 0..car.gears.size { not is_taller(car.gears, other, result) }

  ratio = car.gears.min() else panic("there's at least one gear")
  car.gears.find_last_where(gear => gear == ratio) else panic("it's one of the gears")
}
