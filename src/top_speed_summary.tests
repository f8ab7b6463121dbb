import ./samples { simple_sheet }
import ./summarized { lines_of }

test "top speeds say what sets them, and how the proposal compares" {
  expect lines_of("hills: 30% 100%\n{simple_sheet}\n[proposed]\ngears: 3 1 0.5", "Top speed") == [
    "On level ground | 180.0 km/h in 2nd, at the rev limit | 190.9 km/h (+10.9) in 3rd at 3,181 rpm, where the force runs out",
    "On 30% hill | 60.0 km/h in 1st, at the rev limit | 60.0 km/h (no change) in 1st, at the rev limit",
    "On 100% hill | No gear can hold any speed | No gear can hold any speed",
  ]
}

test "a change in top speed has no comma, as the speeds have none" {
  rocket = "final drive: 0.5\ntorque: Nm\n1000 50000\n7000 50000"
  expect lines_of("hills: none\n{simple_sheet}\n[proposed]\n{rocket}", "Top speed")[0]
    .ends_with("| 1440.0 km/h (+1260.0) in 2nd, at the rev limit")
}

test "a limit that comes from the measurements isn't called the rev limit" {
  text = "units: us\nhills: none\n{simple_sheet}\n[proposed]\ntorque: Nm\n1000 200\n5000 200"
  expect lines_of(text, "Top speed")[0]
    .ends_with("| At least 93.2 mph in 2nd, but the readings stop short of the rev limit")
  expect lines_of(text, "Shifts")[0]
    .ends_with("| 31.1 mph, from 5,000 to 1,667 rpm, at the last reading")
}

test "a top speed at the last reading is a lower bound only if the car could go 0.01 km/h faster" {
  (ratio, rev_limit, kilograms, wanted) = each(
    // The last kilogram leaves too little force for 180.01 km/h.
    ("1", 7000, 13_695, "At least 180.0 km/h in 1st, but the readings stop short of the rev limit"),
    ("1", 7000, 13_696, "180.0 km/h in 1st, at the last reading"),

    // In this gear, 0.01 km/h is exactly 2 rpm.
    ("6", 6002, 1000, "At least 30.0 km/h in 1st, but the readings stop short of the rev limit"),
    ("6", 6001, 1000, "30.0 km/h in 1st, at the last reading"),
  )
  text = simple_sheet
    .replace("6000", "{rev_limit}")
    .replace("7000 200", "6000 200")
    .replace("3 1.0", ratio)
    .replace("1000 kg", "{kilograms} kg")
  expect lines_of("hills: none\n{text}", "Top speed") == ["On level ground | {wanted}"]
}

test "a speed that's held but can't be reached isn't called no speed" {
  // The spike falls between two steps of speed in 1st, and only 2nd lands on it.
  text = simple_sheet
    .replace("1000 200\n  7000 200", "1000 0\n3001 0\n3002 200\n3003 0\n7000 0")
    .replace("3 1.0", "10 1")
  expect lines_of("hills: 100%\n{text.replace("1000 kg", "4000 kg")}", "Top speed")
    == ["On level ground | Out of reach", "On 100% hill | No gear can hold any speed"]
}
