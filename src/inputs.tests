import ./samples { simple_sheet }
import ./summarized { rows_of }

expect rows_of(simple_sheet, "Setup").map(row => row.cells[0].text) == [
  "peak 200 Nm at 1,000 rpm, measured from 1,000 to 7,000 rpm",
  "6,000 rpm",
  "3, 1",
  "4",
  "636.6198 mm, diameter 636.6 mm",
  "1,000 kg",
  "coefficient 0.3, frontal area 2 m²",
  "driveline efficiency 90%, rolling resistance 0.01",
]

expect rows_of("units: us\n{simple_sheet}", "Setup")[5].cells[0].text == "2,204.6 lb"

test "only what the proposal changes stands out" {
  rows = rows_of(
    "{simple_sheet}\n[proposed]\ngears: 3 1\nweight: 1001 kg\ntorque: Nm\n1000 200\n7000 199",
    "Setup",
  )
  expect rows.filter(row => row.cells[1].style is :changed).map(row => row.label)
    == ["Torque", "Weight"]
  expect rows.all(row => row.cells[0].style is :plain)
}

test "the same readings in another unit are a change" {
  cell =
    rows_of("{simple_sheet}\n[proposed]\ntorque: lb-ft\n1000 200\n7000 200", "Setup")[0].cells[1]
  expect cell.style is :changed and cell.text.starts_with("peak 271.2 Nm ")
}
