import ./samples { simple_sheet }
import ./summarized { cells_of, titles_of }

// For `simple_sheet`, with these lines above it and below [proposed].
fn cruising_cells(label: Str, heading: Str, changes: Str) -> List<Text> {
  cells_of("{heading}\n{simple_sheet}\n[proposed]\n{changes}", "Cruising at", label)
}

fn gearing_cells(label: Str, changes: Str) -> List<Text> {
  cells_of("cruise: 1 mph\n{simple_sheet}\n[proposed]\n{changes}", "Gearing", label)
}

test "the top gear is the tallest, and the later of two that are equal" {
  expect cruising_cells("Top gear", "cruise: 120 km/h", "gears: 0.5 2 0.5 1")
    == ["2nd at 4,000 rpm | 3rd at 2,000 rpm (−2,000)"]
}

test "the change in rpm is between the printed figures" {
  // These are 3,333.3 and 3,333.7 rpm, and then 3,366.7 and 3,367.003.
  expect cruising_cells("Top gear", "cruise: 100 101 km/h", "gears: 1.0001") == [
    "2nd at 3,333 rpm | 1st at 3,334 rpm (+1)",
    "2nd at 3,367 rpm | 1st at 3,367 rpm (no change)",
  ]
}

test "the unrounded rpm says whether the top gear is off the curve" {
  expect cruising_cells("Top gear", "cruise: 30 km/h", "gears: 0.9999")
    == ["2nd at 1,000 rpm | 1st at 1,000 rpm (no change), below the first reading"]
  expect cruising_cells("Top gear", "cruise: 180 km/h", "final drive: 4.0001")
    == ["2nd at 6,000 rpm | 2nd at 6,000 rpm (no change), above the rev limit"]
  expect cruising_cells("Top gear", "cruise: 210 km/h", "torque: Nm\n1000 200\n5000 200") == [
    "2nd at 7,000 rpm, above the rev limit | 2nd at 7,000 rpm (no change), above the last reading",
  ]
}

test "tires affect both kinds of speedometer, and the final drive only the gearbox's" {
  (kind, shown) = each(("", 50), ("speedometer: wheels", 50), ("speedometer: gearbox", 75))
  changes = "tire: 1273.2396 mm\nfinal drive: 6\ngears: 2"
  expect cruising_cells("Speedometer", "cruise: 100 km/h\n{kind}", changes)
    == ["shows 100.0 km/h | shows {shown}.0 km/h"]
}

test "each grade gets the tallest gear that holds the speed, with its share rounded up" {
  // 2nd pulls 2,262 N and 1st 6,786. At 60 km/h, the grades take 200 N and 3,014.
  heading = "hills: 30%\ncruise: 60 km/h"
  expect cruising_cells("On level ground", heading, "gears: 1 3 1 0.4")
    == ["2nd at 2,000 rpm, using 9% of its pull | 3rd at 2,000 rpm, using 9% of its pull"]
  expect cruising_cells("On 30% hill", heading, "gears: 1 3 2")
    == ["1st at 6,000 rpm, using 45% of its pull | 3rd at 4,000 rpm, using 67% of its pull"]
}

test "the top speed itself is held, and the next is out of reach" {
  // The last kilogram takes the top speed from 180.00 to 179.99 km/h.
  cells = ["13696", "13697"].flat_map(
    weight => cruising_cells("On level ground", "cruise: 180 km/h", "weight: {weight} kg")
  )
  expect cells == [
    "2nd at 6,000 rpm, using 45% of its pull | 2nd at 6,000 rpm, using 100% of its pull",
    "2nd at 6,000 rpm, using 45% of its pull | Out of reach",
  ]
}

test "a speed that takes a slipping clutch isn't held" {
  expect cruising_cells("On level ground", "cruise: 9 25 km/h", "gears: 9 1") == [
    "No gear holds it | 1st at 2,700 rpm, using 1% of its pull",
    "1st at 2,500 rpm, using 2% of its pull | No gear holds it",
  ]
}

test "a speed that a gear could hold is out of reach if the car can't get to it" {
  weak_start = "torque: Nm\n3000 20\n4000 200\n6000 200"
  expect cruising_cells("On level ground", "cruise: 150 km/h", weak_start)
    == ["2nd at 5,000 rpm, using 33% of its pull | Out of reach"]
  expect cruising_cells("On 100% hill", "hills: 100%\ncruise: 20 km/h", "")
    == ["Out of reach | Out of reach"]
}

test "gearing takes both a cruising speed and a proposal" {
  expect titles_of("{simple_sheet}\n[proposed]") == ["Top speed", "Shifts", "Setup"]
  expect titles_of("cruise: 60 mph\n{simple_sheet}")
    == ["Top speed", "Cruising at 96.6 km/h", "Shifts", "Setup"]
  expect titles_of("units: us\ncruise: 100 50 km/h\n{simple_sheet}\n[proposed]")
    == ["Top speed", "Cruising at 31.1 mph", "Cruising at 62.1 mph", "Gearing", "Shifts", "Setup"]
}

test "peak pull is on the curves, and its change is in the unrounded force" {
  (changes, wanted) = each(
    ("gears: 1 3.57", "8,075 N (+19%)"),
    ("final drive: 4.01", "6,803 N (no change)"),
    ("final drive: 3.99", "6,769 N (no change)"),
    ("final drive: 4.1", "6,955 N (+3%)"),
    ("final drive: 3.9", "6,616 N (−3%)"),
    ("torque: Nm\n1000 0\n11000 200", "3,393 N (−50%)"),
    ("torque: Nm\n1000 0\n7000 0", "0 N (−100%)"),
  )
  expect gearing_cells("Peak pull", changes) == ["6,786 N | {wanted}"]
}

test "a change from no force is left out, and one from almost none is given in full" {
  (torque, wanted) = each(("0", "1,526 lbf"), ("0.000001", "1,526 lbf (+19,999,999,900%)"))
  present = simple_sheet.replace(" 200", " {torque}")
  text = "units: us\ncruise: 1 mph\n{present}\n[proposed]\ntorque: Nm\n0 200\n7000 200"
  expect cells_of(text, "Gearing", "Peak pull") == ["0 lbf | {wanted}"]
}

test "the final drive to match makes up for the tires and the top gear alone" {
  (changes, wanted) = each(
    ("final drive: 5", "4.00"),
    ("tire: 700.28178 mm", "4.40"),
    ("gears: 3 0.6 1", "6.67"),
    ("gears: 6.4", "0.63"),
  )
  expect gearing_cells("Final drive to match", changes) == ["4.00 | {wanted}"]
}
