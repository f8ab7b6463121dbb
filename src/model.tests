// A plain model of a car. It's written from SPEC.md, NOTES.md and the textbook formulas, and shares
// nothing with the program.
import math { pi }
import ./drawn { Spot }

// In rpm, kg and m², with the gears as plain ratios. The losses start at README.md's defaults.
pub data Model {
  is_us: Bool,  // whether the chart is in mph and lbf
  readings: List<(F64, F64)> = [],
  torque_unit: F64 = 1.0,  // in Nm
  rev_limit: F64 = 0.0,
  gears: List<F64> = [],
  final_drive: F64 = 0.0,
  tire: Text = "",
  millimeters: F64 = 0.0,
  kilograms: F64 = 0.0,
  drag: F64 = 0.0,
  area: F64 = 0.0,
  efficiency: F64 = 0.85,
  rolling: F64 = 0.012,
}

// This only absorbs the floats' own rounding.
const margin = 1e-9

pub fn Model.lowest(self) -> F64 { @readings[0].0 }
pub fn Model.highest(self) -> F64 { min(@rev_limit, @readings[@readings.size - 1].0) }

// A tire's circumference is kept to a micrometer, which can decide whether a speed is in range.
pub fn Model.radius(self) -> F64 { (@millimeters * pi * 1000.0).round() / 1e6 / (2.0 * pi) }

pub fn Model.speed(self, gear: F64, rpm: F64) -> F64 {
  rpm / gear / @final_drive * 2.0 * pi / 60.0 * @radius() * 3.6
}

// The torque that leaves the gearbox, if the engine is in its range.
fn Model.torque(self, gear: F64, rpm: F64) -> F64? {
  if not (@lowest() - margin <= rpm <= @highest() + margin) { return none }
  var i = 1
  while @readings[i].0 + margin < rpm { i += 1 }
  ((rpm_0, torque_0), (rpm_1, torque_1)) = (@readings[i - 1], @readings[i])
  gear * (torque_0 + (torque_1 - torque_0) * (rpm - rpm_0) / (rpm_1 - rpm_0))
}

fn Model.force(self, gear: F64, rpm: F64) -> F64? {
  (try @torque(gear, rpm)) * @torque_unit * @final_drive * @efficiency / @radius()
}

fn Model.resistance(self, grade: F64, speed: F64) -> F64 {
  angle = grade.atan()
  @kilograms * 9.80665 * (angle.sin() + @rolling * angle.cos())
    + 0.6125 * @drag * @area * (speed / 3.6).powi(2)
}

// The same, with the speed and the result in the chart's units.
pub fn Model.shown_resistance(self, grade: F64, speed: F64) -> F64 {
  @shown(0.0, @resistance(grade, speed / @shown(1.0, 0.0).speed)).force
}

pub fn Model.resists_like(self, other: Model, grade: F64) -> Bool {
  [0.0, 100.0].all(
    speed => (@resistance(grade, speed) - other.resistance(grade, speed)).abs() < margin
  )
}

// Converts km/h and newtons to the chart's units.
pub fn Model.shown(self, speed: F64, force: F64) -> Spot {
  if @is_us {
    Spot { speed: speed / 1.609344, force: force / 4.4482216152605 }
  } else {
    Spot { speed, force }
  }
}

pub fn Model.spot(self, gear: F64, rpm: F64) -> Spot {
  @shown(@speed(gear, rpm), @force(gear, rpm) else panic("it's out of range"))
}

// A curve's last torque is kept to a millionth, which shows if the engine has almost none.
pub fn Model.curve_end(self, gear: F64) -> Spot {
  exact = @torque(1.0, @highest()) else panic("the limit is in range")
  kept = (exact * 1e6 + 1e-4).floor() / 1e6
  @shown(
    @speed(gear, @highest()),
    kept * gear * @torque_unit * @final_drive * @efficiency / @radius(),
  )
}

pub fn Model.next_leads(self, gear: F64, next: F64, rpm: F64) -> Bool {
  @torque(gear, rpm) is some(before)
    and @torque(next, rpm * next / gear) is some(after)
    and after > before + margin
}

// The engine speed of the shift, or none for a warning.
pub fn Model.shift(self, gear: F64, next: F64) -> F64? {
  if next >= gear or @force(next, @highest() * next / gear) is none { return none }
  var rpm = @lowest()
  while rpm < @highest() and not @next_leads(gear, next, rpm) { rpm += 1.0 }
  rpm
}

// Tries every mark up to the limit, or until one above the shift is too much for the gear on level
// ground. It's none if the next gear is out of range from all of them.
pub fn Model.nearest_safe_mark(self, gear: F64, next: F64, shift: F64, dial: F64) -> F64? {
  var safe = List<F64>(), mark = 0.0
  while mark <= @highest() {
    if mark > shift and not @holds(gear, 0.0, @speed(gear, mark)) { break }
    if @force(next, mark * next / gear) is not none { safe.push(mark) }
    mark += dial
  }

  safe.min_by(rpm => ((rpm - shift).abs(), rpm))
}

pub fn Model.catches_up(self, gear: F64, next: F64, shift: F64) -> Bool {
  var rpm = shift + 1.0
  while rpm <= @highest() and @next_leads(gear, next, rpm) { rpm += 1.0 }
  rpm <= @highest()
}

// `gear` is the position of the first gear that holds the speed, and `rpm` is its engine speed.
pub data Top { speed: F64, gear: Size, rpm: F64, is_lower_bound: Bool = false }

// The most force at this road speed with the clutch slipping, or -1 if it can't slip.
fn Model.most_by_slipping(self, speed: F64) -> F64 {
  var most = -1.0
  for gear in @gears {
    is_lowest = @gears.all(other => other <= gear)
    choices = if is_lowest {
      @readings.map(((rpm, _)) => min(rpm, @highest()))
    } else {
      [@lowest()]
    }

    for rpm in choices {
      if speed / @speed(gear, 1.0) < rpm - margin {
        most = max(most, @force(gear, rpm) else panic("it was measured"))
      }
    }
  }

  most
}

// No gear is in range beyond this many steps of 0.01 km/h.
fn Model.last_step(self) -> Int {
  end = @speed(@gears.min_by(gear => gear) else panic("no gears"), @highest())
  (end * 100.0).ceil().to_int() else panic("it's finite")
}

fn Model.holds(self, gear: F64, grade: F64, speed: F64) -> Bool {
  @force(gear, speed / @speed(gear, 1.0)) is some(force) and force >= @resistance(grade, speed)
}

// The engine is above the last reading but within the rev limit, and that torque would be enough.
fn Model.might_hold(self, gear: F64, grade: F64, speed: F64) -> Bool {
  last = @readings[@readings.size - 1].0
  last + margin < speed / @speed(gear, 1.0) <= @rev_limit + margin
    and @force(gear, last) is some(force)
    and force >= @resistance(grade, speed)
}

pub fn Model.holds_any_speed(self, grade: F64) -> Bool {
  any step in 0..@last_step() + 1 { @gears.any(gear => @holds(gear, grade, F64(step) / 100.0)) }
}

pub fn Model.top_speed(self, grade: F64) -> Top? {
  var reached: Top? = none
  for step in 0..=@last_step() {
    speed = F64(step) / 100.0
    if @gears.find_where(gear => @holds(gear, grade, speed)) is some(gear) {
      reached = Top { speed, gear, rpm: speed / @speed(@gears[gear], 1.0) }
    } else if @most_by_slipping(speed) < @resistance(grade, speed) {
      break
    }
  }

  top = try reached
  Top { ..top, is_lower_bound: @gears.any(gear => @might_hold(gear, grade, top.speed + 0.01)) }
}

// Whether one more step of speed would take the engine past its limit.
pub fn Model.is_at_limit(self, top: Top) -> Bool {
  (top.speed + 0.01) / @speed(@gears[top.gear], 1.0) > @highest() + margin
}

pub fn Model.is_above(self, top: Top, gear: F64, rpm: F64) -> Bool {
  (top.speed + 0.01) / @speed(gear, 1.0) <= rpm + margin
}

pub fn Model.rpm(self, gear: Size, speed: F64) -> F64 { speed / @speed(@gears[gear], 1.0) }

pub fn Model.is_below_curve(self, rpm: F64) -> Bool { rpm < @lowest() - margin }
pub fn Model.is_above_curve(self, rpm: F64) -> Bool { rpm > @highest() + margin }

// The gears' positions, with a smaller ratio first, and the later of two that are equal.
pub fn Model.tallest_first(self) -> List<Int> {
  List.filled_by(@gears.size, i => i).sorted_by(i => (@gears[i], -i))
}

// The percentage of its pull that a gear needs at this speed, or none if it can't hold it.
pub fn Model.pull_used(self, gear: Size, grade: F64, speed: F64) -> F64? {
  if not @holds(@gears[gear], grade, speed) { return none }
  100.0 * @resistance(grade, speed) / (try @force(@gears[gear], @rpm(gear, speed)))
}

// The speedometer counts the turns of one shaft, so it shows the present speed for that many turns.
pub fn Model.speedometer(self, present: Model, is_from_gearbox: Bool, speed: F64) -> F64 {
  if is_from_gearbox { return present.speed(1.0, speed / @speed(1.0, 1.0)) }
  speed / @radius() * present.radius()
}

// In the chart's units.
pub fn Model.peak_pull(self) -> F64 {
  var peak = 0.0
  for gear in @gears {
    peak = max(peak, @curve_end(gear).force)
    for (rpm, _) in @readings {
      if rpm < @highest() { peak = max(peak, @spot(gear, rpm).force) }
    }
  }

  peak
}

pub fn Model.final_drive_to_match(self, present: Model) -> F64 {
  @final_drive * present.rpm(present.tallest_first()[0], 100.0) / @rpm(@tallest_first()[0], 100.0)
}
