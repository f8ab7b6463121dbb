// Says back what was entered or assumed, so that a chart can be checked without its sheet.
import math { pi }
import ./layers { Layer }
import ./quantities { UnitPair, area_units, length_units, torque_units, weight_units }
import ./setup { Setup }
import ./shifts { Ratio, ratio_scale }
import ./summary_rows { Cell, Row, Section }
import ./units { Units }

table Input   | label: Str {
  torque      | "Torque"
  rev_limit   | "Rev limit"
  gears       | "Gears"
  final_drive | "Final drive"
  tire        | "Tire"
  weight      | "Weight"
  drag        | "Drag"
  losses      | "Losses"
}

pub fn section(units: Units, layers: [Layer]) -> Section {
  rows = Input.all.map(input => Row {
    label: input.label,
    cells: layers.map(layer => Cell {
      text: describe(input, units, layer.setup),
      style: if differs(input, layers[0].setup, layer.setup) { :changed } else { :plain },
    }),
  })

  Section { title: "Setup", rows }
}

// This compares the values, since their descriptions leave out some detail.
fn differs(input: Input, a: Setup, b: Setup) -> Bool {
  match input {
    :torque => a.engine.readings != b.engine.readings or a.torque_unit != b.torque_unit
    :rev_limit => a.engine.rev_limit != b.engine.rev_limit
    :gears => a.gears != b.gears
    :final_drive => a.final_drive != b.final_drive
    :tire => a.tire != b.tire
    :weight => a.kilograms != b.kilograms
    :drag => (a.drag_coefficient, a.frontal_area) != (b.drag_coefficient, b.frontal_area)
    :losses => (a.efficiency, a.rolling_resistance) != (b.efficiency, b.rolling_resistance)
  }
}

fn describe(input: Input, units: Units, car: Setup) -> Text {
  match input {
    :torque => describe_torque(units, car)
    :rev_limit => "{car.engine.rev_limit.with_commas()} rpm"
    :gears => car.gears.map(ratio_text).join(", ")
    :final_drive => ratio_text(car.final_drive)
    :tire =>
      "{car.tire}, diameter {amount(F64(car.circumference) / 1000.0 / pi, length_units, units)}"
    :weight => amount(car.kilograms, weight_units, units)
    :drag => "coefficient {car.drag_coefficient}, frontal area {amount(car.frontal_area, area_units, units, places: 2)}"
    :losses => "driveline efficiency {(car.efficiency * 100.0).round_to(2)}%, rolling resistance {car.rolling_resistance}"
  }
}

fn describe_torque(units: Units, car: Setup) -> Text {
  readings = car.engine.readings
  peak = car.engine.peak()
  torque = amount(peak.measured_torque() * car.torque_unit, torque_units, units)
  range = "{readings[0].rpm.with_commas()} to {readings[readings.size - 1].rpm.with_commas()} rpm"
  "peak {torque} at {peak.rpm.with_commas()} rpm, measured from {range}"
}

fn ratio_text(ratio: Ratio) -> Text { "{F64(ratio) / F64(ratio_scale)}" }

fn amount(metric_value: F64, choices: UnitPair, units: Units, places: Int = 1) -> Text {
  unit = match units {
    :metric => choices.metric
    :us => choices.us
  }

  "{(metric_value / unit.size).to_fixed(places).without_trailing_zeros().with_commas()} {unit.symbol else unit.name}"
}
