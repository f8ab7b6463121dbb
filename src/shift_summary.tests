import ./samples { simple_sheet }
import ./summarized { lines_of }

test "each pair has a row, with its shift or its warning" {
  expect lines_of("{simple_sheet}\n[proposed]\ngears: 7 1 1", "Shifts") == [
    "1st to 2nd | 60.0 km/h, from 6,000 to 2,000 rpm, at the rev limit | Warning: even from the rev limit, 2nd drops the engine to 857 rpm, below the first reading at 1,000",
    "2nd to 3rd | There's no 3rd gear | Warning: 3rd is no taller than 2nd, so check the ratios and their order",
  ]

  expect lines_of(simple_sheet.replace("3 1.0", "1"), "Shifts").is_empty()
}

test "a shift says if it's above the top speed, or its lead doesn't last" {
  tall = lines_of(simple_sheet.replace("3 1.0", "1 0.4 0.3"), "Shifts")
  expect tall.map(row => row.ends_with("(above the top speed)")) == [false, true]

  dipped = simple_sheet.replace("7000 200", "4000 200\n4100 0\n4200 200\n7000 200")
  expect lines_of(dipped, "Shifts") == [
    "1st to 2nd | 40.7 km/h, from 4,067 to 1,356 rpm, as 2nd pulls harder (but 1st catches up again later)",
  ]
}

test "a tie isn't a lead, whatever the torque's unit" {
  // From 4,000 rpm up, 1st has half the torque of 2nd, and twice its ratio.
  text = simple_sheet
    .replace("1000 200\n  7000 200", "1000 220\n3000 220\n4000 110\n6000 110")
    .replace("3 1.0", "2 1")
    .replace("Nm", each("Nm", "lb-ft"))
  expect lines_of(text, "Shifts")
    == ["1st to 2nd | 90.0 km/h, from 6,000 to 3,000 rpm, at the rev limit"]
}

test "a shift that the car only just misses is above the top speed" {
  text = "hills: none\n{simple_sheet.replace("3 1.0", "1 0.5")}"
  shift = "1st to 2nd | 180.0 km/h, from 6,000 to 3,000 rpm, at the rev limit"

  // The last kilogram takes the top speed from 180.00 to 179.99 km/h.
  expect lines_of(text.replace("1000 kg", "13696 kg"), "Shifts") == [shift]
  expect lines_of(text.replace("1000 kg", "13697 kg"), "Shifts")
    == ["{shift} (above the top speed)"]
}

test "the tachometer has the same rows, with the figures for shifting at the mark" {
  text = "tachometer: 700\n{simple_sheet}\n[proposed]\ngears: 2 1 1"
  expect lines_of(text, "By the tachometer") == [
    "1st to 2nd | Shift at 5,600 rpm (56.0 km/h), dropping to 1,867 rpm | Shift at 5,600 rpm (84.0 km/h), dropping to 2,800 rpm",
    "2nd to 3rd | There's no 3rd gear | No shift",
  ]

  expect lines_of("units: us\n{text}", "By the tachometer")[0].contains("5,600 rpm (34.8 mph)")
}

test "a shift with no safe mark keeps its exact figures" {
  // The mark at 5,600 rpm would drop the engine to 966, and the one at 6,300 is past the limit.
  expect lines_of("tachometer: 700\n{simple_sheet.replace("3 1.0", "5.8 1")}", "By the tachometer")
    == ["1st to 2nd | Shift at 6,000 rpm (31.0 km/h), dropping to 1,034 rpm"]
}

test "a shift by the tachometer is above the top speed by its own road speed" {
  // The top speed is 179.99 km/h, and the exact shift is at 180.
  text = simple_sheet.replace("3 1.0", "1 0.5").replace("1000 kg", "13697 kg")
  expect lines_of("tachometer: 1000\n{text}", "By the tachometer")
    == ["1st to 2nd | Shift at 6,000 rpm (180.0 km/h), dropping to 3,000 rpm (above the top speed)"]
  expect lines_of("tachometer: 700\n{text}", "By the tachometer")
    == ["1st to 2nd | Shift at 5,600 rpm (168.0 km/h), dropping to 2,800 rpm"]
}
