// Reads the numbers, units and tire sizes that a mechanic writes.

// What's wrong with a value, in words for the person who wrote it.
pub data Invalid { message: Text }

pub data Unit {
  name: Text,            // as it's typed
  size: F64,             // how many of the metric unit make one of this one
  symbol: Text? = none,  // as it's printed, if that's not its name
}

// The two units that a quantity may be entered or shown in.
pub data UnitPair { metric: Unit, us: Unit }

pub fn UnitPair.both(self) -> List<Unit> { [@metric, @us] }

pub const newtons_per_pound = 4.4482216152605
pub const kilograms_per_pound = 0.45359237
pub const meters_per_foot = 0.3048
pub const millimeters_per_inch = 25.4
pub const kilometers_per_mile = 1.609344

pub const torque_units = UnitPair {
  metric: Unit { name: "Nm", size: 1.0 },
  us: Unit { name: "lb-ft", size: newtons_per_pound * meters_per_foot },
}

pub const weight_units = UnitPair {
  metric: Unit { name: "kg", size: 1.0 },
  us: Unit { name: "lb", size: kilograms_per_pound },
}

pub const area_units = UnitPair {
  metric: Unit { name: "m2", size: 1.0, symbol: "m²" },
  us: Unit { name: "ft2", size: meters_per_foot * meters_per_foot, symbol: "ft²" },
}

pub const length_units = UnitPair {
  metric: Unit { name: "mm", size: 1.0 },
  us: Unit { name: "in", size: millimeters_per_inch },
}

pub const speed_units = UnitPair {
  metric: Unit { name: "km/h", size: 1.0 },
  us: Unit { name: "mph", size: kilometers_per_mile },
}

// Only digits and a point are accepted. A comma could mean either thousands or decimals.
pub fn number(text: Str) -> F64 {
  if text.bytes.all(c => c.is_digit() or c == '.') and text.to_float() is some(value) {
    return value
  }

  fail Invalid { message: "expected a number such as 1250 or 3.45, but found \"{text}\"" }
}

pub fn in_range(value: F64, low: F64, high: F64, suffix: Str = "") -> F64 {
  if not (low <= value <= high) {
    fail Invalid { message: "must be from {low} to {high}{suffix}" }
  }

  value
}

pub fn unit_named(name: Str, units: UnitPair) -> Unit {
  if units.metric.name.equals_no_case_ascii(name) { return units.metric }
  if units.us.name.equals_no_case_ascii(name) { return units.us }
  fail Invalid { message: "the unit must be {units.metric.name} or {units.us.name}" }
}

// Reads a number and its unit, such as "2400 lb". The result and its bounds are in the metric unit.
pub fn measure(text: Str, units: UnitPair, low: F64, high: F64) -> F64 {
  (digits, unit_name) = split_off_unit(text)
  amount = number(digits)
  unit = unit_named(unit_name, units)
  in_range(amount * unit.size, low, high, " {units.metric.name}")
}

fn split_off_unit(text: Str) -> (Str, Str) {
  unit_start = text.bytes.find_where(c => c.is_letter()) else text.size
  (text[..unit_start].trim(), text[unit_start..])
}

// Reads a weight as kilograms. Many countries write 40 tons as 40.000 kg, so that form is refused.
pub fn kilograms(text: Str) -> F64 {
  digits = split_off_unit(text).0
  if digits.cut('.') is (before, some(after))
      and 1 <= before.size <= 3
      and after.size == 3
      and (before + after).bytes.all(c => c.is_digit()) {
    fail Invalid {
      message: "put no mark between the thousands, since \"{digits}\" could be read in two ways",
    }
  }

  measure(text, weight_units, 10.0, 1e6)
}

// Reads "85%" as 0.85. The sign is required, so that 0.85 isn't taken for less than one percent.
pub fn percentage(text: Str, low: F64, high: F64) -> F64 {
  digits = text.strip_suffix("%")
    else fail Invalid { message: "expected a percentage such as 15%, but found \"{text}\"" }
  in_range(number(digits.trim()), low, high, "%") / 100.0
}

// Reads a size such as 205/55R16 or 33x12.5R15, or a diameter such as "632 mm", as millimeters.
pub fn tire_diameter(text: Str) -> F64 {
  code = text.upper_ascii().replace(" ", "")
  if not code.has('/') and not code.has('X') { return measure(text, length_units, 100.0, 5000.0) }

  diameter_from_code(code) catch e {
    fail Invalid {
      message: "expected a size such as 205/55R16 or 33x12.5R15, but found \"{text}\" ({e.message})",
    }
  }
}

// Each number is held to what real tires have, since 35/12.5R17 or 195x65R15 would otherwise pass
// for a tire of a very different size. The first is below 80 in inches, and above it in
// millimeters.
fn diameter_from_code(code: Str) -> F64 {
  (section, some(rim_digits)) = code.cut('R') else fail Invalid { message: "it has no R" }
  rim = size_part("rim", rim_digits, 4.0, 63.0, " in")
  if section.cut('X') is (diameter_digits, some(width_digits)) {
    inches = size_part("diameter", diameter_digits, 5.0, 80.0, " in")
    if inches <= max(rim, size_part("width", width_digits, 1.0, 60.0, " in")) {
      fail Invalid { message: "the diameter must be more than the width and the rim" }
    }

    return inches * millimeters_per_inch
  }

  (width_digits, some(profile_digits)) = section
      .trim_prefix("P")
      .trim_prefix("LT")
      .trim_suffix("Z")
      .cut('/')
    else fail Invalid { message: "it has no profile" }
  width = size_part("width", width_digits, 80.0, 1500.0, " mm")
  profile = size_part("profile", profile_digits, 15.0, 110.0, "%")
  rim * millimeters_per_inch + 2.0 * width * profile / 100.0
}

fn size_part(name: Str, digits: Str, low: F64, high: F64, suffix: Str) -> F64 {
  in_range(number(digits), low, high) catch _ {
    fail Invalid { message: "the {name} must be a number from {low} to {high}{suffix}" }
  }
}
