// Checks a finished chart's table against the plain model.
import ./cars { Order, Written }
import ./drawn { cell, cruising_sections, is_marked_changed, section_headed, table_sections, texts }
import ./model { Model, Top }
import ./printed {
  change_words, expect_reads, figure, gear_names, hold_words, peak_pull_words, rpm_change_words,
  setup_rows, shift_words, speed_words, tachometer_words, top_gear_words, top_speed_words,
}

// One setup's column, and what the model says of that setup.
data Column {
  role: Text,
  model: Model,
  present: Model,
  roads: List<Road>,
  level: Top?,  // the top speed on level ground
}

data Road { label: Text, grade: F64, top: Top? }

pub fn expect_table(svg: Str, order: Order, written: Written) {
  expect_outline(svg, outline(order, written))

  // The outline has settled which sections there are.
  headings = texts(svg, "heading")
  for (role, model) in written.setups {
    roads = order.grades()
      .map(((grade, name)) => Road { label: "On {name}", grade, top: model.top_speed(grade) })
    column = Column { role, model, present: written.setups[0].1, roads, level: roads[0].top }
    column.expect_top_speeds(section_headed(svg, "Top speed"))
    for i, section in cruising_sections(svg) {
      column.expect_cruising(section, order.cruise.km_per_hour()[i], order.cruise.is_from_gearbox)
    }

    if headings.has("Gearing") { column.expect_gearing(section_headed(svg, "Gearing")) }
    if headings.has("Shifts") { column.expect_shifts(section_headed(svg, "Shifts")) }
    if headings.has("By the tachometer") and order.tachometer is some(dial) {
      column.expect_tachometer(section_headed(svg, "By the tachometer"), dial)
    }

    column.expect_setup(section_headed(svg, "Setup"))
  }
}

// Each section's heading and the labels of its rows, in order.
type Outline = List<(Text, List<Text>)>

fn outline(order: Order, written: Written) -> Outline {
  present = written.setups[0].1
  speeds = order.cruise.km_per_hour()
  most_gears = written.setups.map(((_, model)) => model.gears.size).max() else panic("no setups")
  roads = order.grades().map(((_, name)) => "On {name}")
  pairs = List.filled_by(most_gears - 1, i => "{gear_names[i]} to {gear_names[i + 1]}")

  var sections: Outline = [("Top speed", roads)]
  for speed in speeds {
    sections.push(
      ("Cruising at {speed_words(present, speed)}", ["Top gear", "Speedometer"] + roads)
    )
  }

  if not speeds.is_empty() and order.proposal is not :missing {
    sections.push(("Gearing", ["Peak pull", "Final drive to match"]))
  }

  if not pairs.is_empty() {
    sections.push(("Shifts", pairs))
    if order.tachometer is not none { sections.push(("By the tachometer", pairs)) }
  }

  sections.push(("Setup", setup_rows(present).map(row => row.label)))
  sections
}

fn expect_outline(svg: Str, wanted: Outline) {
  (headings, sections) = (texts(svg, "heading"), table_sections(svg))
  expect headings.size == wanted.size
  for i, (heading, labels) in wanted {
    expect_reads(headings[i], heading)
    expect texts(sections[i], "row") == labels
  }
}

fn Column.is_proposed(self) -> Bool { @role == "proposed" }

fn Column.expect_cell(self, section: Str, label: Str, wanted: Str) {
  expect_reads(cell(section, label, @role), wanted)
}

fn Column.expect_top_speeds(self, section: Str) {
  for road in @roads {
    (before, found) = (cell(section, road.label, "present"), cell(section, road.label, @role))
    change = if @is_proposed() { change_words(before, found) } else { "" }
    expect_reads(found, top_speed_words(@model, road.grade, road.top, change))
  }
}

fn Column.expect_cruising(self, section: Str, speed: F64, is_from_gearbox: Bool) {
  (before, found) = (cell(section, "Top gear", "present"), cell(section, "Top gear", @role))
  change = if @is_proposed() { rpm_change_words(before, found) } else { "" }
  expect_reads(found, top_gear_words(@model, speed, change))

  shown = @model.speedometer(@present, is_from_gearbox, speed)
  @expect_cell(section, "Speedometer", "shows {speed_words(@model, shown)}")
  for road in @roads {
    @expect_cell(section, road.label, hold_words(@model, road.grade, road.top, speed))
  }
}

fn Column.expect_gearing(self, section: Str) {
  before: Model? = if @is_proposed() { @present } else { none }
  @expect_cell(section, "Peak pull", peak_pull_words(@model, before))
  @expect_cell(section, "Final drive to match", figure(@model.final_drive_to_match(@present), 2))
}

fn Column.expect_shifts(self, section: Str) {
  for position, label in texts(section, "row") {
    @expect_cell(section, label, shift_words(@model, @level, position))
  }
}

fn Column.expect_tachometer(self, section: Str, dial: Int) {
  for position, label in texts(section, "row") {
    @expect_cell(section, label, tachometer_words(@model, @level, dial, position))
  }
}

fn Column.expect_setup(self, section: Str) {
  before = setup_rows(@present)
  for i, row in setup_rows(@model) {
    @expect_cell(section, row.label, row.words)
    expect is_marked_changed(section, row.label, @role) == (row.values != before[i].values)
  }
}
