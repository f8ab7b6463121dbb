// Reads a job sheet, which has a customer's car as it is and as it might be. README.md shows one.
import math { pi }
import ./cruising { Speedometer }
import ./engine { Engine, Reading, Rpm, max_newton_meters, max_rpm, torque_scale }
import ./quantities { Invalid, Unit, in_range, measure, number, percentage }
import ./sections { Field, Key, Mistake }
import ./setup { Setup, Speed }
import ./shifts { Ratio, ratio_scale }
import ./tachometer { Spacing, max_spacing, min_spacing }
import ./units { Units }

// In whichever unit it's entered.
const max_cruise = 500

pub data Job {
  title: Text,
  units: Units,
  hills: List<F64>,     // the grades to draw besides level ground, from the gentlest up
  cruise: List<Speed>,  // from the slowest up
  speedometer: Speedometer,
  tachometer: Spacing?,
  present: Setup,
  proposed: Setup?,
}

// Level ground, and then the hills.
pub fn Job.grades(self) -> List<F64> { [0.0] + @hills }

pub fn read(sheet: Str) -> Job {
  // Nothing below [proposed] goes into the present setup.
  claim if succeeds {
    identical(result.present, read_setup(sections.split(sheet).present))
  }

  parts = sections.split(sheet)
  title = optional(parts.heading, :title, text => Text(text)) else "Pulling force in every gear"
  chosen_units = optional(parts.heading, :units, read_units) else Units.metric
  hills = optional(parts.heading, :hills, read_hills) else [0.05, 0.1, 0.2]
  cruise = optional(parts.heading, :cruise, read_cruise) else []
  speedometer = optional(parts.heading, :speedometer, read_speedometer) else Speedometer.wheels
  spacing = optional(parts.heading, :tachometer, read_spacing)
  present = read_setup(parts.present)

  // The first field with a key is the one that's read, so the changes hide what they replace.
  var proposed: Setup? = none
  if parts.proposed is some(changes) { proposed = read_setup(changes + parts.present) }

  Job {
    title,
    units: chosen_units,
    hills,
    cruise,
    speedometer,
    tachometer: spacing,
    present,
    proposed,
  }
}

fn read_setup(fields: [Field]) -> Setup {
  (readings, torque_unit) = read_torque(field_for(fields, :torque))
  rev_limit = required(fields, :rev_limit, text => read_rev_limit(text, readings[0].rpm))
  Setup {
    engine: Engine { readings, rev_limit },
    torque_unit: torque_unit.size,
    gears: required(fields, :gears, read_gears),
    final_drive: required(fields, :final_drive, read_ratio),
    tire: field_for(fields, :tire).value,
    circumference: whole(required(fields, :tire, quantities.tire_diameter) * pi * 1000.0),
    kilograms: required(fields, :weight, quantities.kilograms),
    drag_coefficient: required(
      fields,
      :drag_coefficient,
      text => in_range(number(text), 0.01, 5.0),
    ),
    frontal_area: required(
      fields,
      :frontal_area,
      text => measure(text, quantities.area_units, 0.1, 100.0),
    ),
    efficiency: optional(fields, :efficiency, text => percentage(text, 1.0, 100.0)) else 0.85,
    rolling_resistance: optional(
      fields,
      :rolling_resistance,
      text => in_range(number(text), 0.0, 0.5),
    ) else 0.012,
  }
}

fn field_for(fields: [Field], key: Key) -> Field {
  fields.first_where(field => field.key == key)
    else fail Mistake { line: none, message: "[present] has no {key.label}" }
}

fn required<T: Owned>(fields: [Field], key: Key, parse: fn(Str) -> T fails Invalid) -> T {
  field = field_for(fields, key)
  if field.value.is_empty() {
    fail Mistake { line: field.line, message: "{key.label} is blank" }
  }

  parse(field.value) catch e {
    fail Mistake { line: field.line, message: "{key.label}: {e.message}" }
  }
}

fn optional<T: Owned>(fields: [Field], key: Key, parse: fn(Str) -> T fails Invalid) -> T? {
  if not fields.any(field => field.key == key) { return none }
  required(fields, key, parse)
}

fn read_torque(field: Field) -> (List<Reading>, Unit) {
  unit = quantities.unit_named(field.value, quantities.torque_units) catch e {
    fail Mistake { line: field.line, message: "torque: {e.message}, with the readings below it" }
  }

  var readings = List<Reading>()
  for row in field.rows {
    reading = read_reading(row.text, unit) catch e {
      fail Mistake { line: row.line, message: "torque: {e.message}" }
    }

    // Sorting them instead would hide a slip such as 25000 for 2500.
    if readings.last() is some(previous) and previous.rpm >= reading.rpm {
      fail Mistake {
        line: row.line,
        message: "torque: engine speeds must rise, but {reading.rpm} follows {previous.rpm}",
      }
    }

    readings.push(reading)
  }

  if readings.size < 2 {
    fail Mistake { line: field.line, message: "torque: a curve needs at least two readings" }
  }

  (readings, unit)
}

fn read_reading(text: Str, unit: Unit) -> Reading {
  [rpm, torque] = text.words().list()
    else fail Invalid { message: "expected an engine speed and a torque, as in \"3000 145\"" }
  measured = number(torque)
  _ = in_range(measured * unit.size, 0.0, F64(max_newton_meters), " Nm")
  Reading { rpm: read_rpm(rpm), torque: whole(measured * F64(torque_scale)) }
}

fn read_rpm(text: Str) -> Rpm {
  if text.parse_digits(10) is some(digits) and Rpm.of(digits) is some(rpm) { return rpm }
  fail Invalid { message: "expected a whole number of rpm up to {max_rpm}, but found \"{text}\"" }
}

fn without_rpm(text: Str) -> Text { text.lower_ascii().trim_suffix("rpm").trim() }

fn read_rev_limit(text: Str, lowest: Rpm) -> Rpm {
  limit = read_rpm(without_rpm(text))
  if limit <= lowest {
    fail Invalid { message: "must be above the first torque reading, which is at {lowest} rpm" }
  }

  limit
}

fn read_ratio(text: Str) -> Ratio {
  whole(in_range(number(text), 0.1, 1000.0) * F64(ratio_scale))
}

fn read_gears(text: Str) -> List<Ratio> { text.words().list().map(read_ratio) }

fn read_hills(text: Str) -> List<F64> {
  if text.equals_no_case_ascii("none") { return [] }
  var grades = text.words().list().map(word => percentage(word, 0.1, 100.0))
  grades.sort_by(grade => grade)
  grades.dedup()
  grades
}

fn read_cruise(text: Str) -> List<Speed> {
  unit = quantities.speed_units.both()
      .first_where(known => text.lower_ascii().ends_with(known.name))
    else fail Invalid { message: "must end with mph or km/h" }
  var speeds = text[..text.size - unit.name.size].words().list().map(word => read_speed(word, unit))
  if speeds.is_empty() {
    fail Invalid { message: "expected speeds, as in \"55 70 mph\"" }
  }

  speeds.sort()
  speeds.dedup()
  speeds
}

fn read_speed(text: Str, unit: Unit) -> Speed {
  if text.parse_digits(10) is some(digits) and 1 <= digits <= max_cruise {
    return whole(F64(digits) * unit.size * 100.0)
  }

  fail Invalid { message: "expected a whole number from 1 to {max_cruise}, but found \"{text}\"" }
}

fn read_speedometer(text: Str) -> Speedometer {
  Speedometer.from_name(text.lower_ascii())
    else fail Invalid { message: "must be wheels or gearbox" }
}

fn read_spacing(text: Str) -> Spacing {
  if without_rpm(text).parse_digits(10) is some(digits) and Spacing.of(digits) is some(spacing) {
    return spacing
  }

  fail Invalid {
    message: "expected a whole number of rpm from {min_spacing} to {max_spacing}, but found \"{text}\"",
  }
}

fn read_units(text: Str) -> Units {
  Units.from_name(text.lower_ascii()) else fail Invalid { message: "must be metric or us" }
}

fn whole(value: F64) -> Int { value.round().to_int() else panic("its range was checked") }
