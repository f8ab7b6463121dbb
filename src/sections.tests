test "fields keep their lines, and the torque keeps its rows" {
  sheet =
    "\u{feff}Title: Job #4: Ann\r\n\r\n[Present]\n  # measured on Monday\ntorque: Nm\n 1000 90 \n"
  expect split(sheet) == Sections {
    heading: [Field { key: :title, line: 1, value: "Job #4: Ann" }],
    present: [
      Field { key: :torque, line: 5, value: "Nm", rows: [Row { line: 6, text: "1000 90" }] },
    ],
    proposed: none,
  }
}

expect split("[present]\ntire: a\n[proposed]\ntire: b").proposed
  == [Field { key: :tire, line: 4, value: "b" }]

fn mistake_in(sheet: Str) -> Text {
  _ = split(sheet) catch e { return "{e.line else 0}: {e.message}" }
  "none"
}

expect mistake_in(each("", "title: a")) == "0: there's no [present] section"

expect mistake_in(each("\n[proposed]", "[present]\n[present]", "[present]\n[new]"))
  == "2: the sections are [present] and then [proposed], once each"

expect mistake_in("[present]\n[proposed]\n[proposed]").starts_with("3: the sections are")
expect mistake_in("[present]\ntire: a\ntire: b") == "3: tire was already given on line 2"
expect mistake_in("tire: a") == "1: tire belongs below [present]"
expect mistake_in("[present]\ntitle: a") == "2: title belongs above [present]"

expect mistake_in("name: a")
  == "1: \"name\" isn't one of: title, hills, units, cruise, speedometer, tachometer"

expect mistake_in("[present]\ntire: a\n1000 90").starts_with("3: expected a name and a value")
expect mistake_in("[present]\ntorque: Nm\n[proposed]\n1000 90").starts_with("4: expected a name")
