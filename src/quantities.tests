import ./samples { is_close }

expect number("3.45") == 3.45
expect number(each("", ".", "1,200", "-1", "1e3", "NaN", "1.2.3", "1 200")) fails Invalid { .. }
expect number("9".repeat(400)) fails Invalid { .. }

fn weight(text: Str) -> F64 { measure(text, weight_units, 10.0, 2000.0) }

expect weight(each("1000 kg", "1000kg", "1000  KG")) == 1000.0
expect is_close(weight("2000 lb"), 907.185)

expect weight(each("1000", "1000 t", "1000 kg 5")) fails Invalid {
  message: "the unit must be kg or lb",
}

expect weight(each("9 kg", "5000 lb")) fails Invalid { message: "must be from 10 to 2000 kg" }
expect is_close(measure("100 lb-ft", torque_units, 0.0, 1000.0), 135.582)
expect is_close(measure("20 ft2", area_units, 0.0, 10.0), 1.858)

expect percentage(each("85%", "85 %"), 1.0, 100.0) == 0.85
expect percentage(each("0.85", "85", "101%", "%"), 1.0, 100.0) fails Invalid { .. }

test "a tire is given by its size or its diameter" {
  size = each("205/55R16", "205/55 r16", "P205/55ZR16", "LT205/55R16", "631.9 mm")
  expect is_close(tire_diameter(size), 631.9)
  expect is_close(tire_diameter(each("33x12.50R15", "33 in")), 838.2)
  expect is_close(tire_diameter("295/80R22.5"), 1043.5)
}

expect tire_diameter(
  each("205/55", "205/R16", "205/55R16 91V", "33xR15", "16", "2 in", "205/5500R16")
) fails Invalid { .. }

test "a size with any text after it is read or refused" (ending: Text) {
  diameter = tire_diameter("205/55R16{ending}") catch _ { return }
  expect 100.0 <= diameter <= 5000.0
}

test "a size in another notation isn't read as some other tire" {
  size = each("35/12.50R17", "195x65R15", "12.5x33R15", "245/645R18", "30/68R18", "205/55R16 8")
  expect tire_diameter(size) fails Invalid { .. }
}

expect tire_diameter("35/12.50R17") fails Invalid {
  message: "expected a size such as 205/55R16 or 33x12.5R15, but found \"35/12.50R17\" (the width must be a number from 80 to 1500 mm)",
}

type Width = Int where 125 <= it <= 385
type Profile = Int where 25 <= it <= 85
type Rim = Int where 8 <= it <= 24
type Sidewalls = Int where 6 <= it <= 24
type HalfInches = Int where 12 <= it <= 27

// With either separator, and any rating after it, the size is refused or gives the tire's diameter.
fn expect_never_misread(numbers: (F64, F64), rim: Rim, diameter: F64) {
  (first, second) = numbers
  size = "{first}{each("/", "x")}{second}R{rim}{each("", " 6", " 91")}"
  found = tire_diameter(size) catch _ { return }
  expect is_close(found, diameter)
}

test "a metric tire is never misread" (width: Width, profile: Profile, rim: Rim) {
  diameter = F64(width * profile) / 50.0 + F64(rim) * 25.4
  expect is_close(tire_diameter("{width}/{profile}R{rim}"), diameter)

  across = F64(width)
  expect_never_misread(each((across, F64(profile)), (F64(profile), across)), rim, diameter)

  // Racing sizes give the width and the diameter, in millimeters or centimeters.
  scale = each(1.0, 10.0)
  expect_never_misread((across / scale, diameter / scale), rim, diameter)
}

test "nor is one in inches" (sidewalls: Sidewalls, width: HalfInches, rim: Rim) {
  (inches, across) = (F64(rim + sidewalls), F64(width) / 2.0)
  expect is_close(tire_diameter("{inches}x{across}R{rim}"), inches * 25.4)
  expect_never_misread(each((inches, across), (across, inches)), rim, inches * 25.4)
}
