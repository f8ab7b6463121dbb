import ./drawn { cell, chart_of, text_of }
import ./samples { simple_sheet }

test "each row has its label, and then a line for each setup" {
  expect text_of("title: A & B\nhills: none\n{simple_sheet}\n[proposed]\ngears: 3").starts_with("""
    A & B

    Top speed
    On level ground
      Present: 180.0 km/h in 2nd, at the rev limit
      Proposed: 60.0 km/h (−120.0) in 1st, at the rev limit

    Shifts
    1st to 2nd
      Present: 60.0 km/h, from 6,000 to 2,000 rpm, at the rev limit
      Proposed: There's no 2nd gear

    Setup
    Torque

    """)
}

test "what was entered can't break a line or steer a terminal" {
  text = "title: a\tb\u{1b}[2J\rc\n{simple_sheet.replace("636.6198 mm", "600 \t\r mm")}"
  expect text_of(text).starts_with("a b\u{fffd}[2J\u{fffd}c\n\n")
  expect text_of(text).contains("\nTire\n  Present: 600 mm, diameter 600 mm\n")
  expect cell(chart_of(text), "Tire", "present") == "600 mm, diameter 600 mm"
}
