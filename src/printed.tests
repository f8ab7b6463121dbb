// What the chart should say of a car, going by the plain model.
import ./model { Model, Top }

// A figure that's halfway between two roundings may be printed as either, as in "60.0|60.1".
pub fn figure(value: F64, places: Int) -> Text {
  [value - 1e-7, value + 1e-7].map(near => near.to_fixed(places)).join("|")
}

pub fn expect_reads(found: Str, wanted: Str) {
  words = found.words().list()
  var settled = List<Text>()
  for i, choices in wanted.words().list() {
    settled.push(
      if words.get(i) is some(word) and choices.split('|').has(word) { word } else { choices }
    )
  }

  expect found == settled.join(" ")
}

pub fn speed_figure(model: Model, speed: F64) -> Text { figure(model.shown(speed, 0.0).speed, 1) }

pub fn speed_words(model: Model, speed: F64) -> Text {
  "{speed_figure(model, speed)} {if model.is_us { "mph" } else { "km/h" }}"
}

fn rpm_figure(rpm: F64) -> Text {
  figure(rpm, 0).split('|').map(near => near.with_commas()).join("|")
}

pub const gear_names: List<Text> = ["1st", "2nd", "3rd", "4th", "5th"]

fn limit_words(model: Model) -> Text {
  if model.highest() < model.rev_limit { "the last reading" } else { "the rev limit" }
}

// The change from the present top speed is the difference between the figures in the two cells.
// There's none unless both start with a figure, which a lower bound doesn't.
pub fn change_words(present_cell: Str, proposed_cell: Str) -> Text {
  before = present_cell.cut(' ').0.to_float() else return ""
  after = proposed_cell.cut(' ').0.to_float() else return ""
  if after > before { return "(+{(after - before).to_fixed(1)})" }
  if after < before { return "(−{(before - after).to_fixed(1)})" }
  "(no change)"
}

pub fn top_speed_words(model: Model, grade: F64, found: Top?, change: Str) -> Text {
  top = found else {
    return if model.holds_any_speed(grade) { "Out of reach" } else { "No gear can hold any speed" }
  }

  if top.is_lower_bound {
    return "At least {speed_words(model, top.speed)} in {gear_names[top.gear]}, but the readings stop short of the rev limit"
  }

  start = "{speed_words(model, top.speed)} {change} in {gear_names[top.gear]}"
  if model.is_at_limit(top) { return "{start}, at {limit_words(model)}" }
  "{start} at {rpm_figure(top.rpm)} rpm, where the force runs out"
}

// `level` is the top speed on level ground, and the shift is from the gear at `position`.
pub fn shift_words(model: Model, level: Top?, position: Size) -> Text {
  (name, next_name) = (gear_names[position], gear_names[position + 1])
  next = model.gears.get(position + 1) else return "There's no {next_name} gear"
  gear = model.gears[position]
  if next >= gear {
    return "Warning: {next_name} is no taller than {name}, so check the ratios and their order"
  }

  rpm = model.shift(gear, next) else {
    // It's rounded down, so that it can't look the same as the first reading.
    landing = rpm_figure((model.highest() * next / gear + 1e-7).floor())
    return "Warning: even from {limit_words(model)}, {next_name} drops the engine to {landing} rpm, below the first reading at {rpm_figure(model.lowest())}"
  }

  var text = "{speed_words(model, model.speed(gear, rpm))}, from {rpm_figure(rpm)} to {rpm_figure(rpm * next / gear)} rpm, "
  text.add(
    if model.next_leads(gear, next, rpm) {
      "as {next_name} pulls harder"
    } else {
      "at {limit_words(model)}"
    }
  )
  if model.catches_up(gear, next, rpm) { text.add(" (but {name} catches up again later)") }
  if level is some(top) and model.is_above(top, gear, rpm) { text.add(" (above the top speed)") }
  text
}

pub fn tachometer_words(model: Model, level: Top?, dial: Int, position: Size) -> Text {
  next = model.gears.get(position + 1) else return "There's no {gear_names[position + 1]} gear"
  gear = model.gears[position]
  exact = model.shift(gear, next) else return "No shift"
  rpm = model.nearest_safe_mark(gear, next, exact, F64(dial)) else exact
  speed = speed_figure(model, model.speed(gear, rpm)).split('|').map(near => "({near}").join("|")
  remark = if level is some(top) and model.is_above(top, gear, rpm) {
    "(above the top speed)"
  } else {
    ""
  }

  "Shift at {rpm_figure(rpm)} rpm {speed} {if model.is_us { "mph" } else { "km/h" }}), dropping to {rpm_figure(rpm * next / gear)} rpm {remark}"
}

// The rpm that's printed in a cell such as "5th at 1,392 rpm".
fn rpm_in(cell: Str) -> F64 {
  cell.words().list()[2].replace(",", "").to_float() else panic("no rpm in {cell}")
}

fn signed_words(change: F64, suffix: Str) -> Text {
  if change.abs() < 0.5 - 1e-7 { return "(no change)" }
  sign = if change > 0.0 { "+" } else { "−" }

  // A halfway change goes away from zero, and a huge one is only as exact as a float.
  slack = change.abs() * 1e-14
  [change.abs() - slack, change.abs() + slack]
    .map(near => "({sign}{(near + 1e-9).to_fixed(0).with_commas()}{suffix})")
    .join("|")
}

pub fn rpm_change_words(present_cell: Str, proposed_cell: Str) -> Text {
  signed_words(rpm_in(proposed_cell) - rpm_in(present_cell), "")
}

pub fn top_gear_words(model: Model, speed: F64, change: Str) -> Text {
  gear = model.tallest_first()[0]
  rpm = model.rpm(gear, speed)
  start = "{gear_names[gear]} at {rpm_figure(rpm)} rpm {change}"
  if model.is_below_curve(rpm) { return "{start.trim()}, below the first reading" }
  if model.is_above_curve(rpm) { return "{start.trim()}, above {limit_words(model)}" }
  start
}

pub fn hold_words(model: Model, grade: F64, top: Top?, speed: F64) -> Text {
  reached = top else return "Out of reach"
  if speed > reached.speed {
    return if reached.is_lower_bound { "Not known from these readings" } else { "Out of reach" }
  }

  for gear in model.tallest_first() {
    used = model.pull_used(gear, grade, speed) else continue
    return "{gear_names[gear]} at {rpm_figure(model.rpm(gear, speed))} rpm, using {used.ceil()}% of its pull"
  }

  "No gear holds it"
}

// `before` is the setup that a proposal is compared with.
pub fn peak_pull_words(model: Model, before: Model?) -> Text {
  force = "{amount(model.peak_pull(), 0)} {if model.is_us { "lbf" } else { "N" }}"
  present = before?.peak_pull() else return force
  if present == 0.0 { return force }
  "{force} {signed_words(100.0 * (model.peak_pull() - present) / present, "%")}"
}

fn amount(value: F64, places: Int) -> Text {
  figure(value, places)
    .split('|')
    .map(near => near.without_trailing_zeros().with_commas())
    .join("|")
}

// A row that says back what was entered. It stands out if the proposal changes its `values`.
pub data SetupRow { label: Text, words: Text, values: Text }

pub fn setup_rows(model: Model) -> List<SetupRow> {
  peak = model.readings.max_by(((rpm, torque)) => (torque, -rpm)) else panic("no readings")
  (newton_meters, meters) = (peak.1 * model.torque_unit, 2.0 * model.radius())
  (torque, diameter, weight, area) = if model.is_us {
    (
      "{amount(newton_meters / 1.3558179483314, 1)} lb-ft",
      "{amount(meters / 0.0254, 1)} in",
      "{amount(model.kilograms / 0.45359237, 1)} lb",
      "{amount(model.area / 0.09290304, 2)} ft²",
    )
  } else {
    (
      "{amount(newton_meters, 1)} Nm",
      "{amount(meters * 1000.0, 1)} mm",
      "{amount(model.kilograms, 1)} kg",
      "{amount(model.area, 2)} m²",
    )
  }

  range =
    "{rpm_figure(model.lowest())} to {rpm_figure(model.readings[model.readings.size - 1].0)} rpm"
  efficiency = (model.efficiency * 100.0).round()
  [
    (
      "Torque",
      "peak {torque} at {rpm_figure(peak.0)} rpm, measured from {range}",
      "{model.readings} {model.torque_unit}",
    ),
    ("Rev limit", "{rpm_figure(model.rev_limit)} rpm", "{model.rev_limit}"),
    ("Gears", model.gears.map(gear => "{gear}").join(", "), "{model.gears}"),
    ("Final drive", "{model.final_drive}", "{model.final_drive}"),
    ("Tire", "{model.tire}, diameter {diameter}", model.tire),
    ("Weight", weight, "{model.kilograms}"),
    ("Drag", "coefficient {model.drag}, frontal area {area}", "{model.drag} {model.area}"),
    (
      "Losses",
      "driveline efficiency {efficiency}%, rolling resistance {model.rolling}",
      "{efficiency} {model.rolling}",
    ),
  ].map(((label, words, values)) => SetupRow { label, words, values })
}
