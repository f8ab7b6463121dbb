import ./samples { engine_of, is_close, simple_car, simple_sheet }

const car = simple_car([30_000, 10_000])

expect read(simple_sheet) == Job {
  title: "Pulling force in every gear",
  units: :metric,
  hills: [0.05, 0.1, 0.2],
  cruise: [],
  speedometer: :wheels,
  tachometer: none,
  present: car,
  proposed: none,
}

test "the heading sets the title, the units and the hills" {
  job = read("title: Ann's van\nunits: US\nhills: 12% 6% 12%\n{simple_sheet}")
  expect (job.title, job.units, job.hills) == ("Ann's van", Units.us, [0.06, 0.12])
  expect read("hills: none\n{simple_sheet}").hills.is_empty()
}

test "the proposal keeps what it doesn't change, and leaves the present setup alone" {
  job = read("{simple_sheet}\n[proposed]\nfinal drive: 3.4567\ntorque: Nm\n2000 10\n3000 20")
  engine = engine_of([(2000, 10), (3000, 20)], 6000)
  expect job.proposed == Setup { ..car, final_drive: 34_567, engine }
  expect job.present == car
}

test "losses that aren't given get typical values" {
  present = read(simple_sheet.cut_text("efficiency").0).present
  expect present == Setup { ..car, efficiency: 0.85, rolling_resistance: 0.012 }
}

test "torque in pound-feet is converted" {
  present = read(simple_sheet.replace("Nm", "lb-ft")).present
  expect is_close(present.engine.readings[0].measured_torque() * present.torque_unit, 271.1636)
  expect is_close(present.force(10_000, 200.0), car.force(10_000, 271.16359))
}

fn mistake_in(sheet: Str) -> Text {
  _ = read(sheet) catch e { return "{e.line else 0}: {e.message}" }
  "none"
}

fn mistake_with(right: Str, wrong: Str) -> Text { mistake_in(simple_sheet.replace(right, wrong)) }

test "a mistake is reported with its line" {
  expect mistake_with("weight: 1000 kg", "") == "0: [present] has no weight"
  expect mistake_with("1000 kg", "1000") == "9: weight: the unit must be kg or lb"
  expect mistake_with("3 1.0", "") == "6: gears is blank"
  expect mistake_with("3 1.0", "3 0") == "6: gears: must be from 0.1 to 1000"
  expect mistake_with("3 1.0", "3,1 1,0").starts_with("6: gears: expected a number")
  expect mistake_with("0.3", "30") == "10: drag coefficient: must be from 0.01 to 5"
  expect mistake_with("90%", "0.9").starts_with("12: efficiency: expected a percentage")
  expect mistake_in("units: si\n{simple_sheet}") == "1: units: must be metric or us"
  expect mistake_in("hills: 5\n{simple_sheet}").starts_with("1: hills: expected a percentage")
  expect mistake_in("{simple_sheet}\n[proposed]\ntire: 17").starts_with("15: tire: the unit")
}

test "a torque curve that makes no sense is refused" {
  expect mistake_with("7000 200", "") == "2: torque: a curve needs at least two readings"
  expect mistake_with("7000 200", each("1000 5", "900 5"))
    .starts_with("4: torque: engine speeds must rise")
  expect mistake_with(
    "7000 200",
    each("7000", "7000 -1", "7000.5 1", "50001 1", "7000 1 2", "7000 100001"),
  ).starts_with("4: torque: ")
  expect mistake_with("torque: Nm", "torque:")
    .starts_with("2: torque: the unit must be Nm or lb-ft")
  expect mistake_with("6000", each("1000", "999 rpm"))
    == "5: rev limit: must be above the first torque reading, which is at 1000 rpm"
}

// Each has a place for a value, both ends of its range in NOTES.md, and a value just past each.
const ranges: List<(Text, List<Text>, List<Text>)> = [
  ("torque: Nm\n0 1\n? 1", ["1", "50000"], ["0", "50001"]),
  ("torque: Nm\n0 1\n9 ?", ["0", "100000"], ["-0.1", "100000.1"]),
  ("torque: lb-ft\n0 1\n9 ?", ["0", "73756"], ["-0.1", "73757"]),
  ("rev limit: ?", ["1001", "50000"], ["1000", "50001"]),
  ("gears: 3 ? 1", ["0.1", "1000"], ["0.0999", "1000.001"]),
  ("final drive: ?", ["0.1", "1000"], ["0.0999", "1000.001"]),
  ("tire: ? mm", ["100", "5000"], ["99.9", "5000.1"]),
  ("tire: ? in", ["3.94", "196.8"], ["3.93", "196.9"]),
  ("tire: ?/110R63", ["80", "1500"], ["79", "1501"]),
  ("tire: 80/?R4", ["15", "110"], ["14", "111"]),
  ("tire: 205/55R?", ["4", "63"], ["3.9", "63.1"]),
  ("tire: ?x4R4", ["5", "80"], ["4.9", "80.1"]),
  ("tire: 80x?R15", ["1", "60"], ["0.9", "60.1"]),
  ("tire: 33x?R15", ["32.9"], ["33"]),
  ("tire: 33x12.5R?", ["32.9"], ["33"]),
  ("weight: ? kg", ["10", "1000000"], ["9.9", "1000000.1"]),
  ("weight: ? lb", ["22.1", "2204622"], ["22", "2204623"]),
  ("drag coefficient: ?", ["0.01", "5"], ["0.0099", "5.001"]),
  ("frontal area: ? m2", ["0.1", "100"], ["0.099", "100.1"]),
  ("frontal area: ? ft2", ["1.08", "1076"], ["1.07", "1077"]),
  ("efficiency: ?%", ["1", "100"], ["0.99", "100.1"]),
  ("rolling resistance: ?", ["0", "0.5"], ["-0.001", "0.501"]),
]

fn name_in(entry: Str) -> Text { entry.cut(':').0 }

fn sheet_without(name: Str) -> Text {
  simple_sheet.lines()
    .filter(line => name_in(line) != name and not (name == "torque" and line.starts_with(" ")))
    .join("\n")
}

// The entry goes last, as a proposal or in place of the present one.
fn sheet_with(entry: Str, is_proposed: Bool) -> Text {
  if is_proposed {
    "{simple_sheet}\n[proposed]\n{entry}"
  } else {
    "{sheet_without(name_in(entry))}\n{entry}"
  }
}

test "each range is accepted to its ends, and a value that's past them or unreadable is named" {
  (entry, inside, outside) = each(ranges)
  is_proposed = each(false, true)
  for value in inside {
    expect mistake_in(sheet_with(entry.replace("?", value), is_proposed)) == "none"
  }

  for value in outside + ["many", "1,5"] {
    text = sheet_with(entry.replace("?", value), is_proposed)
    expect mistake_in(text).starts_with("{text.lines().size}: {name_in(entry)}: ")
  }
}

type Heavy = Int where 1000 <= it <= 1_000_000

test "a weight with its thousands marked is never read as another weight" (weight: Heavy) {
  written = weight.with_commas().replace(",", each(".", ",", " ", "'", "\u{a0}"))
  entry = "weight: {written}{each(" kg", "kg", "  LB")}"
  text = sheet_with(entry, each(false, true))
  expect mistake_in(text).starts_with("{text.lines().size}: weight: ")
}

test "only one to three digits, a point and three more are taken for thousands" {
  (before, after) = (each(0..8), each(0..6))
  written = "{"0000025"[7 - before..]}.{"50000"[..after]}"
  mistake = mistake_in(sheet_with("weight: {written} kg", false))
  expect mistake.contains("put no mark between the thousands") == (1 <= before <= 3 and after == 3)
  if before >= 2 and not (before <= 3 and after == 3) {
    expect read(sheet_with("weight: {written} kg", false)).present.kilograms
      == if after == 0 { 25.0 } else { 25.5 }
  }
}

test "hills are accepted from 0.1% to 100%" {
  expect read("hills: 100% 0.1%\n{simple_sheet}").hills == [0.001, 1.0]
  expect mistake_in("hills: 5% {each("0.09", "100.1")}%\n{simple_sheet}")
    == "1: hills: must be from 0.1 to 100%"
}

test "cruising speeds are sorted, without repeats, and in their own unit" {
  expect read("units: us\ncruise: 130 1 500 130 km/h\n{simple_sheet}").cruise
    == [1_00, 130_00, 500_00]
  expect read("cruise: 70 55MPH\n{simple_sheet}").cruise == [88_51, 112_65]
  expect read("speedometer: Gearbox\n{simple_sheet}").speedometer == :gearbox
}

test "every speed in mph is taken at the nearest 0.01 km/h" {
  miles = List.filled_by(500, i => i + 1)
  expect read("cruise: {miles.map(n => "{n}").join(" ")} mph\n{simple_sheet}").cruise
    == miles.map(n => Speed((n * 1_609_344 + 5000) / 10_000))
}

test "a cruising speed that's unreadable or out of range is named" {
  word = each("0", "501", "55.5", "-5", "+5", "55,", "fifty", "mph", "99999999999999999999")
  expect mistake_in("cruise: 70 {word} {each("mph", "km/h")}\n{simple_sheet}")
    == "1: cruise: expected a whole number from 1 to 500, but found \"{word}\""
}

test "other mistakes in the cruising entries are named too" {
  expect mistake_in("cruise: {each("55", "55 kph", "mph 55")}\n{simple_sheet}")
    == "1: cruise: must end with mph or km/h"
  expect mistake_in("cruise: mph\n{simple_sheet}").starts_with("1: cruise: expected speeds")
  expect mistake_in("cruise:\n{simple_sheet}") == "1: cruise is blank"
  expect mistake_in("{simple_sheet}\ncruise: 55 mph") == "14: cruise belongs above [present]"
  expect mistake_in("speedometer: gps\n{simple_sheet}")
    == "1: speedometer: must be wheels or gearbox"
}

test "the tachometer's marks are 10 to 1,000 rpm apart, with or without the unit" {
  spacing = each(10, 333, 1000)
  expect read("tachometer: {spacing}{each("", " rpm", "RPM")}\n{simple_sheet}").tachometer
    == spacing
}

test "any other tachometer is a mistake" {
  value = each(
    "0",
    "9",
    "1001",
    "250.5",
    "250.0",
    "-250",
    "+250",
    "1,000",
    "250 500",
    "rpm",
    "rpm 250",
    "250 rpm rpm",
    "250 mph",
    "none",
    "99999999999999999999",
  )
  expect mistake_in("tachometer: {value}\n{simple_sheet}")
    == "1: tachometer: expected a whole number of rpm from 10 to 1000, but found \"{value}\""
}

test "the tachometer is given once, for both setups" {
  expect mistake_in("tachometer:\n{simple_sheet}") == "1: tachometer is blank"
  expect mistake_in("tachometer: 250\ntachometer: 500\n{simple_sheet}")
    == "2: tachometer was already given on line 1"
  expect mistake_in("{simple_sheet}\n{each("", "[proposed]")}\ntachometer: 250")
    == "15: tachometer belongs above [present]"
}

test "a required entry that's left out is named, even if the proposal has it" {
  name = each(
    "torque",
    "rev limit",
    "gears",
    "final drive",
    "tire",
    "weight",
    "drag coefficient",
    "frontal area",
  )
  proposal = each("", simple_sheet.replace("[present]", "[proposed]"))
  expect mistake_in("{sheet_without(name)}\n{proposal}") == "0: [present] has no {name}"
}

test "an entry that's left blank doesn't fall back on a default or on the present one" {
  name = each("weight", "efficiency", "rolling resistance")
  text = sheet_with("{name}:", each(false, true))
  expect mistake_in(text) == "{text.lines().size}: {name} is blank"
}

expect read(sheet_with("gears: 1.23454 1.23456", false)).present.gears == [12_345, 12_346]
