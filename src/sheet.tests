import ./samples { engine_of, is_close, simple_car, simple_sheet }

const car = simple_car([30_000, 10_000])

expect read(simple_sheet) == Job {
  title: "Pulling force in every gear",
  units: :metric,
  hills: [0.05, 0.1, 0.2],
  present: car,
  proposed: none,
}

test "the heading sets the title, the units and the hills" {
  job = read("title: Ann's van\nunits: US\nhills: 12% 6% 12%\n{simple_sheet}")
  expect (job.title, job.units, job.hills) == ("Ann's van", Units.us, [0.06, 0.12])
  expect read("hills: none\n{simple_sheet}").hills.is_empty()
}

test "the proposal keeps what it doesn't change, and leaves the present setup alone" {
  job = read("{simple_sheet}\n[proposed]\nfinal drive: 3.4567\ntorque: Nm\n2000 10\n3000 20")
  engine = engine_of([(2000, 10), (3000, 20)], 6000)
  expect job.proposed == Setup { ..car, final_drive: 34_567, engine }
  expect job.present == car
}

test "losses that aren't given get typical values" {
  present = read(simple_sheet.cut_text("efficiency").0).present
  expect present == Setup { ..car, efficiency: 0.85, rolling_resistance: 0.012 }
}

test "torque in pound-feet is converted" {
  present = read(simple_sheet.replace("Nm", "lb-ft")).present
  expect is_close(present.engine.readings[0].measured_torque() * present.torque_unit, 271.1636)
  expect is_close(present.force(10_000, 200.0), car.force(10_000, 271.16359))
}

fn mistake_in(sheet: Str) -> Text {
  _ = read(sheet) catch e { return "{e.line else 0}: {e.message}" }
  "none"
}

fn mistake_with(right: Str, wrong: Str) -> Text { mistake_in(simple_sheet.replace(right, wrong)) }

test "a mistake is reported with its line" {
  expect mistake_with("weight: 1000 kg", "") == "0: [present] has no weight"
  expect mistake_with("1000 kg", "1000") == "9: weight: the unit must be kg or lb"
  expect mistake_with("3 1.0", "") == "6: gears is blank"
  expect mistake_with("3 1.0", "3 0") == "6: gears: must be from 0.1 to 1000"
  expect mistake_with("3 1.0", "3,1 1,0").starts_with("6: gears: expected a number")
  expect mistake_with("0.3", "30") == "10: drag coefficient: must be from 0.01 to 5"
  expect mistake_with("90%", "0.9").starts_with("12: efficiency: expected a percentage")
  expect mistake_in("units: si\n{simple_sheet}") == "1: units: must be metric or us"
  expect mistake_in("hills: 5\n{simple_sheet}").starts_with("1: hills: expected a percentage")
  expect mistake_in("{simple_sheet}\n[proposed]\ntire: 17").starts_with("15: tire: the unit")
}

test "a torque curve that makes no sense is refused" {
  expect mistake_with("7000 200", "") == "2: torque: a curve needs at least two readings"
  expect mistake_with("7000 200", each("1000 5", "900 5"))
    .starts_with("4: torque: engine speeds must rise")
  expect mistake_with(
    "7000 200",
    each("7000", "7000 -1", "7000.5 1", "50001 1", "7000 1 2", "7000 100001"),
  ).starts_with("4: torque: ")
  expect mistake_with("torque: Nm", "torque:")
    .starts_with("2: torque: the unit must be Nm or lb-ft")
  expect mistake_with("6000", each("1000", "999 rpm"))
    == "5: rev limit: must be above the first torque reading, which is at 1000 rpm"
}
