import ./samples { simple_sheet }
import ./summarized { lines_of, titles_of }

test "top speeds say what sets them, and how the proposal compares" {
  expect lines_of("hills: 30% 100%\n{simple_sheet}\n[proposed]\ngears: 3 1 0.5", "Top speed") == [
    "On level ground | 180.0 km/h in 2nd, at the rev limit | 190.9 km/h (+10.9) in 3rd at 3,181 rpm, where the force runs out",
    "On 30% hill | 60.0 km/h in 1st, at the rev limit | 60.0 km/h (no change) in 1st, at the rev limit",
    "On 100% hill | No gear can hold any speed | No gear can hold any speed",
  ]
}

test "a change in top speed has no comma, as the speeds have none" {
  rocket = "final drive: 0.5\ntorque: Nm\n1000 50000\n7000 50000"
  expect lines_of("hills: none\n{simple_sheet}\n[proposed]\n{rocket}", "Top speed")[0]
    .ends_with("| 1440.0 km/h (+1260.0) in 2nd, at the rev limit")
}

test "a limit that comes from the measurements isn't called the rev limit" {
  text = "units: us\nhills: none\n{simple_sheet}\n[proposed]\ntorque: Nm\n1000 200\n5000 200"
  expect lines_of(text, "Top speed")[0]
    .ends_with("| At least 93.2 mph in 2nd, but the readings stop short of the rev limit")
  expect lines_of(text, "Shifts")[0]
    .ends_with("| 31.1 mph, from 5,000 to 1,667 rpm, at the last reading")
}

test "a top speed at the last reading is a lower bound only if the car could go 0.01 km/h faster" {
  (ratio, rev_limit, kilograms, wanted) = each(
    // The last kilogram leaves too little force for 180.01 km/h.
    ("1", 7000, 13_695, "At least 180.0 km/h in 1st, but the readings stop short of the rev limit"),
    ("1", 7000, 13_696, "180.0 km/h in 1st, at the last reading"),

    // In this gear, 0.01 km/h is exactly 2 rpm.
    ("6", 6002, 1000, "At least 30.0 km/h in 1st, but the readings stop short of the rev limit"),
    ("6", 6001, 1000, "30.0 km/h in 1st, at the last reading"),
  )
  text = simple_sheet
    .replace("6000", "{rev_limit}")
    .replace("7000 200", "6000 200")
    .replace("3 1.0", ratio)
    .replace("1000 kg", "{kilograms} kg")
  expect lines_of("hills: none\n{text}", "Top speed") == ["On level ground | {wanted}"]
}

test "each pair has a row, with its shift or its warning" {
  expect lines_of("{simple_sheet}\n[proposed]\ngears: 7 1 1", "Shifts") == [
    "1st to 2nd | 60.0 km/h, from 6,000 to 2,000 rpm, at the rev limit | Warning: even from the rev limit, 2nd drops the engine to 857 rpm, below the first reading at 1,000",
    "2nd to 3rd | There's no 3rd gear | Warning: 3rd is no taller than 2nd, so check the ratios and their order",
  ]

  expect lines_of(simple_sheet.replace("3 1.0", "1"), "Shifts").is_empty()
}

test "a shift says if it can't be reached, or its lead doesn't last" {
  tall = lines_of(simple_sheet.replace("3 1.0", "1 0.4 0.3"), "Shifts")
  expect tall.map(row => row.ends_with("(above the top speed)")) == [false, true]

  dipped = simple_sheet.replace("7000 200", "4000 200\n4100 0\n4200 200\n7000 200")
  expect lines_of(dipped, "Shifts") == [
    "1st to 2nd | 40.7 km/h, from 4,067 to 1,356 rpm, as 2nd pulls harder (but 1st catches up again later)",
  ]
}

test "a tie isn't a lead, whatever the torque's unit" {
  // From 4,000 rpm up, 1st has half the torque of 2nd, and twice its ratio.
  text = simple_sheet
    .replace("1000 200\n  7000 200", "1000 220\n3000 220\n4000 110\n6000 110")
    .replace("3 1.0", "2 1")
    .replace("Nm", each("Nm", "lb-ft"))
  expect lines_of(text, "Shifts")
    == ["1st to 2nd | 90.0 km/h, from 6,000 to 3,000 rpm, at the rev limit"]
}

test "a shift that the car only just misses is above the top speed" {
  text = "hills: none\n{simple_sheet.replace("3 1.0", "1 0.5")}"
  shift = "1st to 2nd | 180.0 km/h, from 6,000 to 3,000 rpm, at the rev limit"

  // The last kilogram takes the top speed from 180.00 to 179.99 km/h.
  expect lines_of(text.replace("1000 kg", "13696 kg"), "Shifts") == [shift]
  expect lines_of(text.replace("1000 kg", "13697 kg"), "Shifts")
    == ["{shift} (above the top speed)"]
}

test "a speed that's held but can't be reached isn't called no speed" {
  // The spike falls between two steps of speed in 1st, and only 2nd lands on it.
  text = simple_sheet
    .replace("1000 200\n  7000 200", "1000 0\n3001 0\n3002 200\n3003 0\n7000 0")
    .replace("3 1.0", "10 1")
  expect lines_of("hills: 100%\n{text.replace("1000 kg", "4000 kg")}", "Top speed")
    == ["On level ground | Out of reach", "On 100% hill | No gear can hold any speed"]
}

test "the tachometer has the same rows, with the figures for shifting at the mark" {
  text = "tachometer: 700\n{simple_sheet}\n[proposed]\ngears: 2 1 1"
  expect lines_of(text, "By the tachometer") == [
    "1st to 2nd | Shift at 5,600 rpm (56.0 km/h), dropping to 1,867 rpm | Shift at 5,600 rpm (84.0 km/h), dropping to 2,800 rpm",
    "2nd to 3rd | There's no 3rd gear | No shift",
  ]

  expect lines_of("units: us\n{text}", "By the tachometer")[0].contains("5,600 rpm (34.8 mph)")
}

test "a shift with no safe mark keeps its exact figures" {
  // The mark at 5,600 rpm would drop the engine to 966, and the one at 6,300 is past the limit.
  expect lines_of("tachometer: 700\n{simple_sheet.replace("3 1.0", "5.8 1")}", "By the tachometer")
    == ["1st to 2nd | Shift at 6,000 rpm (31.0 km/h), dropping to 1,034 rpm"]
}

test "a shift by the tachometer is above the top speed by its own road speed" {
  // The top speed is 179.99 km/h, and the exact shift is at 180.
  text = simple_sheet.replace("3 1.0", "1 0.5").replace("1000 kg", "13697 kg")
  expect lines_of("tachometer: 1000\n{text}", "By the tachometer")
    == ["1st to 2nd | Shift at 6,000 rpm (180.0 km/h), dropping to 3,000 rpm (above the top speed)"]
  expect lines_of("tachometer: 700\n{text}", "By the tachometer")
    == ["1st to 2nd | Shift at 5,600 rpm (168.0 km/h), dropping to 2,800 rpm"]
}

test "the tachometer's section follows the shifts, and is left out with them" {
  text = "tachometer: 250\n{simple_sheet}"
  expect titles_of(text) == ["Top speed", "Shifts", "By the tachometer", "Setup"]
  expect titles_of(text.replace("3 1.0", "1")) == ["Top speed", "Setup"]
  expect titles_of(simple_sheet) == ["Top speed", "Shifts", "Setup"]
}
