// Checks finished charts of generated cars against a plain model. The model is written from
// SPEC.md and the textbook formulas, and shares nothing with the program.
import math { pi }
import ./drawn { Spot, chart_of, curves, force_scale, marks, speed_scale, texts }

type Hundreds = Int where 1 <= it <= 20
type NewtonMeters = Int where 0 <= it <= 400
type Tenths = Int where 5 <= it <= 45
type Steps = List<(Hundreds, NewtonMeters)> where 2 <= it.size <= 7
type Gears = List<Tenths> where 1 <= it.size <= 5
type Percent = Int where 1 <= it <= 130
type Millimeters = Int where 450 <= it <= 900
type Tons = Int where 1 <= it <= 9

// Each step is how far the next reading is above the last, and its torque. The rev limit is
// `reach` percent of the way from the first reading to the last.
data Car {
  steps: Steps,
  reach: Percent,
  gears: Gears,
  is_in_order: Bool,
  diameter: Millimeters,
  tons: Tons,
}

// In rpm and Nm, with the gears as plain ratios.
data Model { car: Car, readings: List<(F64, F64)>, rev_limit: F64, gears: List<F64> }

fn Model.new(car: Car) -> Model {
  var readings = List<(F64, F64)>(), rpm = 0.0
  for (hundreds, torque) in car.steps {
    rpm += 100.0 * F64(hundreds)
    readings.push((rpm, F64(torque)))
  }

  rev_limit = readings[0].0 + (rpm - readings[0].0) * F64(car.reach) / 100.0
  tenths = if car.is_in_order { car.gears.sorted().reversed() } else { copy car.gears }
  Model { car, readings, rev_limit, gears: tenths.map(gear => F64(gear) / 10.0) }
}

fn Model.sheet(self) -> Text {
  """
    torque: Nm
    {@readings.map(((rpm, torque)) => "{rpm} {torque}").join("\n")}
    rev limit: {@rev_limit}
    gears: {@gears.map(gear => "{gear}").join(" ")}
    final drive: 3.9
    tire: {@car.diameter} mm
    weight: {@car.tons * 1000} kg
    drag coefficient: 0.35
    frontal area: 2.2 m2
    """
}

fn Model.lowest(self) -> F64 { @readings[0].0 }
fn Model.highest(self) -> F64 { min(@rev_limit, @readings[@readings.size - 1].0) }

// A tire's circumference is kept to a micrometer, which can decide whether a speed is in range.
fn Model.radius(self) -> F64 {
  (F64(@car.diameter) * pi * 1000.0).round() / 1e6 / (2.0 * pi)
}

fn Model.speed(self, gear: F64, rpm: F64) -> F64 {
  rpm / gear / 3.9 * 2.0 * pi / 60.0 * @radius() * 3.6
}

// The margin only absorbs the floats' own rounding.
fn Model.force(self, gear: F64, rpm: F64) -> F64? {
  if not (@lowest() - 1e-9 <= rpm <= @highest() + 1e-9) { return none }
  var i = 1
  while @readings[i].0 + 1e-9 < rpm { i += 1 }
  ((rpm_0, torque_0), (rpm_1, torque_1)) = (@readings[i - 1], @readings[i])
  torque = torque_0 + (torque_1 - torque_0) * (rpm - rpm_0) / (rpm_1 - rpm_0)
  torque * gear * 3.9 * 0.85 / @radius()
}

fn Model.spot(self, gear: F64, rpm: F64) -> Spot {
  Spot { speed: @speed(gear, rpm), force: @force(gear, rpm) else panic("it's out of range") }
}

// The engine speed of the shift, or none for a warning.
fn Model.shift(self, gear: F64, next: F64) -> F64? {
  if next >= gear or @force(next, @highest() * next / gear) is none { return none }
  var rpm = @lowest()
  while rpm < @highest() {
    if @force(next, rpm * next / gear) is some(force) and force > @spot(gear, rpm).force + 1e-6 {
      break
    }

    rpm += 1.0
  }

  rpm
}

fn Model.top_speed(self) -> F64? {
  var reached: F64? = none
  end = @speed(@gears.min_by(gear => gear) else panic("no gears"), @highest())
  for step in 0..=((end * 100.0).ceil().to_int() else panic("it's finite")) {
    speed = F64(step) / 100.0
    resistance = F64(@car.tons) * 9806.65 * 0.012 + 0.6125 * 0.35 * 2.2 * (speed / 3.6).powi(2)
    forces = @gears.filter_map(gear => @force(gear, speed / @speed(gear, 1.0)))
    if forces.any(force => force >= resistance) {
      reached = speed
    } else if not forces.is_empty() and reached is not none {
      break
    }
  }

  reached
}

fn expect_same(svg: Str, found: Spot, wanted: Spot) {
  expect (found.speed - wanted.speed).abs() <= speed_scale(svg).slack
  expect (found.force - wanted.force).abs() <= force_scale(svg).slack
}

fn expect_curves(svg: Str, role: Str, model: Model) {
  corners = model.readings.map(reading => reading.0).filter(rpm => rpm < model.highest())
    + [model.highest()]
  found = curves(svg, "gear {role}")
  expect found.size == model.gears.size
  for i, gear in model.gears {
    expect found[i].size == corners.size
    for k, rpm in corners { expect_same(svg, found[i][k], model.spot(gear, rpm)) }
  }
}

fn expect_shifts(svg: Str, role: Str, model: Model) {
  var shifts = List<Spot>(), shifted = List<Text>(), warned = List<Text>()
  for i in 1..model.gears.size {
    if model.shift(model.gears[i - 1], model.gears[i]) is some(rpm) {
      shifts.push(model.spot(model.gears[i - 1], rpm))
      shifted.push("{i}→{i + 1}")
    } else {
      warned.push("{i}→{i + 1}")
    }
  }

  expect texts(svg, "label shift {role}").map(label => Text(label.cut(' ').0)) == shifted
  expect texts(svg, "label warning {role}").map(label => Text(label.cut(' ').0)) == warned
  expect marks(svg, "warning {role}").size == warned.size
  found = marks(svg, "shift {role}")
  expect found.size == shifts.size
  for i, shift in shifts { expect_same(svg, found[i], shift) }
}

fn expect_top_speed(svg: Str, role: Str, model: Model) {
  found = marks(svg, "top-speed {role}")
  if model.top_speed() is some(wanted) {
    // Both search in steps of 0.01 km/h, so rounding can put them a step apart.
    expect found.size == 1 and (found[0].speed - wanted).abs() <= 0.01 + speed_scale(svg).slack
  } else {
    expect found.is_empty()
  }
}

test "both setups' curves, shifts and top speeds match the model" (present: Car, proposed: Car) {
  set_time_limit(120s)
  (before, after) = (Model(present), Model(proposed))
  svg = chart_of("hills: none\n[present]\n{before.sheet()}\n[proposed]\n{after.sheet()}")
  for (role, model) in [("present", before), ("proposed", after)] {
    expect_curves(svg, role, model)
    expect_shifts(svg, role, model)
    expect_top_speed(svg, role, model)
  }
}
