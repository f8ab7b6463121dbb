// Puts each pair of gears into words: its exact shift, its shift by the tachometer, or its warning.
import ./engine { Rpm }
import ./layers { Layer }
import ./setup { Setup }
import ./shifts { Shift, Warning }
import ./summary_rows { Cell, Row, Section }
import ./tachometer { Spacing }
import ./units { Units }
import ./words { gear_name, limit_name, limit_words, pair_name, rpm_text }

pub fn section(units: Units, layers: [Layer]) -> Section {
  rows = pair_rows(layers, (layer, position) => match layer.advice[position] {
    :shift(shift) => Cell { text: explain_shift(units, layer, position, shift) }
    :warning(warning) => Cell {
      text: "Warning: {explain_warning(layer.setup, position, warning)}",
      style: :alert,
    }
  })

  Section { title: "Shifts", rows }
}

pub fn tachometer_section(units: Units, spacing: Spacing, layers: [Layer]) -> Section {
  rows = pair_rows(layers, (layer, position) => match layer.advice[position] {
    :shift(shift) => Cell { text: explain_mark(units, spacing, layer, position, shift) }
    :warning(_) => Cell { text: "No shift", style: :alert }
  })

  Section { title: "By the tachometer", rows }
}

// A line for each pair of gears that has no shift.
pub fn warnings(layers: [Layer]) -> List<Text> {
  var lines = List<Text>()
  for layer in layers {
    for position, advice in layer.advice {
      :warning(warning) = advice else continue
      reason = explain_warning(layer.setup, position, warning)
      lines.push("{layer.role.name} {pair_name(position)}: {reason}")
    }
  }

  lines
}

// A row for each neighboring pair of gears that either setup has.
fn pair_rows(layers: [Layer], cell_for: fn(Layer, Size) -> Cell) -> List<Row> {
  pairs = layers.map(layer => layer.advice.size).max() else 0
  List.filled_by(pairs, position => Row {
    label: "{gear_name(position)} to {gear_name(position + 1)}",
    cells: layers.map(layer => if position < layer.advice.size {
      cell_for(layer, position)
    } else {
      Cell { text: "There's no {gear_name(position + 1)} gear" }
    }),
  })
}

fn explain_mark(
  units: Units,
  spacing: Spacing,
  layer: Layer,
  position: Size,
  shift: Shift,
) -> Text {
  proved require position < layer.advice.size and layer.advice[position] == :shift(shift)
  claim {
    gears = layer.setup.gears
    mark = tachometer.shift_rpm(spacing, layer.setup, gears[position], gears[position + 1], shift)
    result.starts_with("Shift at " + mark.with_commas() + " rpm (")
      and (mark <= shift.rpm or tachometer.is_held_on_level(layer.setup, gears[position], mark))
      and result.ends_with(
        if is_above_top_speed(layer, position, mark) { " (above the top speed)" } else { " rpm" }
      )
  }

  car = layer.setup
  (gear, next) = (car.gears[position], car.gears[position + 1])
  rpm = tachometer.shift_rpm(spacing, car, gear, next, shift)
  speed = units.speed_text(car.road_speed(gear, rpm))
  after = rpm_text(shifts.revs_after_shift(gear, next, rpm))
  remark = above_top_speed_remark(layer, position, rpm)
  "Shift at {rpm.with_commas()} rpm ({speed}), dropping to {after}{remark}"
}

fn explain_shift(units: Units, layer: Layer, position: Size, shift: Shift) -> Text {
  proved require position < layer.advice.size and layer.advice[position] == :shift(shift)
  claim result.starts_with(
    units.speed_text(layer.setup.road_speed(layer.setup.gears[position], shift.rpm))
  )
  claim result.ends_with(shift_remarks(layer, position, shift))

  car = layer.setup
  (gear, next) = (car.gears[position], car.gears[position + 1])
  speed = units.speed_text(car.road_speed(gear, shift.rpm))
  after = rpm_text(shifts.revs_after_shift(gear, next, shift.rpm))
  "{speed}, from {shift.rpm.with_commas()} to {after}, {shift_remarks(layer, position, shift)}"
}

// The car's top speed on level ground is at least a unit of speed short of `rpm` in this gear.
// That goes by the figure shown, even if it's only a lower bound.
spec fn is_above_top_speed(layer: Layer, position: Size, rpm: Rpm) -> Bool {
  top = layer.roads.first()?.top_speed else return false
  beyond = layer.setup.revs(layer.setup.gears[position], top.speed + 1)
  beyond.turns <= rpm * beyond.minutes
}

fn above_top_speed_remark(layer: Layer, position: Size, rpm: Rpm) -> Text {
  car = layer.setup
  is_above =
    layer.level_top_speed() is some(top) and top.falls_short_of(car, car.gears[position], rpm)
  if is_above { " (above the top speed)" } else { "" }
}

// Why the shift is where it is, and what else the customer should know of it.
fn shift_remarks(layer: Layer, position: Size, shift: Shift) -> Text {
  proved require position < layer.advice.size and layer.advice[position] == :shift(shift)
  claim {
    (engine, gears) = (layer.setup.engine, layer.setup.gears)
    why = if shift.cause is :limit {
      "at " + limit_words(engine)
    } else {
      "as " + gear_name(position + 1) + " pulls harder"
    }

    lead = if shifts.catches_up(engine, gears[position], gears[position + 1], shift.rpm) {
      " (but " + gear_name(position) + " catches up again later)"
    } else {
      ""
    }

    above = if is_above_top_speed(layer, position, shift.rpm) {
      " (above the top speed)"
    } else {
      ""
    }

    result == why + lead + above
  }

  car = layer.setup
  (gear, next) = (car.gears[position], car.gears[position + 1])
  var text = match shift.cause {
    :next_pulls_harder => "as {gear_name(position + 1)} pulls harder"
    :limit => "at {limit_name(car)}"
  }

  if shifts.is_lead_lost(car.engine, gear, next, shift) {
    text.add(" (but {gear_name(position)} catches up again later)")
  }

  text + above_top_speed_remark(layer, position, shift.rpm)
}

fn explain_warning(car: Setup, position: Size, warning: Warning) -> Text {
  (name, next_name) = (gear_name(position), gear_name(position + 1))
  match warning {
    :not_taller => "{next_name} is no taller than {name}, so check the ratios and their order"
    :gap => {
      (gear, next) = (car.gears[position], car.gears[position + 1])
      after = shifts.revs_after_shift(gear, next, car.engine.highest_rpm())
      first_reading = car.engine.lowest_rpm().with_commas()
      "even from {limit_name(car)}, {next_name} drops the engine to {Int(after.turns / after.minutes).with_commas()} rpm, below the first reading at {first_reading}"
    }
  }
}
