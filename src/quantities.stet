// Reads the numbers, units and tire sizes that a mechanic writes.

// What's wrong with a value, in words for the person who wrote it.
pub data Invalid { message: Text }

// `size` is how many of the metric unit make one of this one.
pub data Unit { name: Text, size: F64 }

pub const newtons_per_pound = 4.4482216152605
pub const kilograms_per_pound = 0.45359237
pub const meters_per_foot = 0.3048
pub const millimeters_per_inch = 25.4

// The first of each list is the metric unit, and the second is the US one.
pub const torque_units: List<Unit> = [
  Unit { name: "Nm", size: 1.0 },
  Unit { name: "lb-ft", size: newtons_per_pound * meters_per_foot },
]

pub const weight_units: List<Unit> = [
  Unit { name: "kg", size: 1.0 },
  Unit { name: "lb", size: kilograms_per_pound },
]

pub const area_units: List<Unit> = [
  Unit { name: "m2", size: 1.0 },
  Unit { name: "ft2", size: meters_per_foot * meters_per_foot },
]

pub const length_units: List<Unit> = [
  Unit { name: "mm", size: 1.0 },
  Unit { name: "in", size: millimeters_per_inch },
]

// Only digits and a point are accepted. A comma could mean either thousands or decimals.
pub fn number(text: Str) -> F64 {
  if text.bytes.all(c => c.is_digit() or c == '.') and text.to_float() is some(value) {
    return value
  }

  fail Invalid { message: "expected a number such as 1250 or 3.45, but found \"{text}\"" }
}

pub fn in_range(value: F64, low: F64, high: F64, suffix: Str = "") -> F64 {
  if not (low <= value <= high) {
    fail Invalid { message: "must be from {low} to {high}{suffix}" }
  }

  value
}

pub fn unit_named(name: Str, units: [Unit]) -> Unit {
  names = units.map(unit => unit.name).join(" or ")
  units.first_where(unit => unit.name.equals_no_case_ascii(name))
    else fail Invalid { message: "the unit must be {names}" }
}

// Reads a number and its unit, such as "2400 lb". The result and its bounds are in the metric unit.
pub fn measure(text: Str, units: [Unit], low: F64, high: F64) -> F64 {
  unit_start = text.bytes.find_where(c => c.is_letter()) else text.size
  amount = number(text[..unit_start].trim())
  unit = unit_named(text[unit_start..], units)
  in_range(amount * unit.size, low, high, " {units[0].name}")
}

// Reads "85%" as 0.85. The sign is required, so that 0.85 isn't taken for less than one percent.
pub fn percentage(text: Str, low: F64, high: F64) -> F64 {
  digits = text.strip_suffix("%")
    else fail Invalid { message: "expected a percentage such as 15%, but found \"{text}\"" }
  in_range(number(digits.trim()), low, high, "%") / 100.0
}

// Reads a size such as 205/55R16 or 33x12.5R15, or a diameter such as "632 mm", as millimeters.
pub fn tire_diameter(text: Str) -> F64 {
  (low, high) = (100.0, 5000.0)
  code = text.upper_ascii().replace(" ", "")
  if not code.has('/') and not code.has('X') { return measure(text, length_units, low, high) }

  diameter = diameter_from_code(code) catch _ {
    fail Invalid {
      message: "expected a size such as 205/55R16 or 33x12.5R15, but found \"{text}\"",
    }
  }

  in_range(diameter, low, high, " mm across")
}

fn diameter_from_code(code: Str) -> F64 {
  (section, some(rim_digits)) = code.cut('R') else fail Invalid { message: "no rim" }
  rim = number(rim_digits) * millimeters_per_inch
  if section.cut('X') is (inches, some(width)) {
    _ = number(width)
    return number(inches) * millimeters_per_inch
  }

  (width, some(profile)) = section.trim_prefix("P").trim_prefix("LT").trim_suffix("Z").cut('/')
    else fail Invalid { message: "no profile" }
  rim + 2.0 * number(width) * number(profile) / 100.0
}
