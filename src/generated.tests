// Checks finished charts of generated cars against the plain model.
import ./cars { Car, Cruise, Order, typical_order }
import ./drawn {
  cell, chart_of, elements, is_marked_changed, retyped, table_sections, text_of, texts,
}
import ./layers
import ./model { Model, Top }
import ./plot_checks { expect_plot }
import ./printed {
  change_words, expect_reads, figure, gear_names, hold_words, peak_pull_words, rpm_change_words,
  top_gear_words, setup_rows, shift_words, speed_words, tachometer_words, top_speed_words,
}
import ./sheet
import ./sections
import ./summarized { sections_of }

fn expect_setup(svg: Str, role: Str, model: Model, present: Model) {
  before = setup_rows(present)
  for i, row in setup_rows(model) {
    expect_reads(cell(svg, row.label, role), row.words)
    expect is_marked_changed(svg, row.label, role) == (row.values != before[i].values)
  }
}

// Checks one setup's column of the sections that come from `cruise`.
fn expect_cruising(svg: Str, order: Order, role: Str, model: Model, present: Model, tops: [Top?]) {
  speeds = order.cruise.km_per_hour()
  parts = table_sections(svg)
  for i, speed in speeds {
    part = parts[1 + i]
    expect_reads(texts(svg, "heading")[1 + i], "Cruising at {speed_words(model, speed)}")
    top_gear = cell(part, "Top gear", role)
    change = if role == "proposed" {
      rpm_change_words(cell(part, "Top gear", "present"), top_gear)
    } else {
      ""
    }

    expect_reads(top_gear, top_gear_words(model, speed, change))
    shown = model.speedometer(present, order.cruise.is_from_gearbox, speed)
    expect_reads(cell(part, "Speedometer", role), "shows {speed_words(model, shown)}")
    for hill, (grade, name) in order.grades() {
      expect_reads(cell(part, "On {name}", role), hold_words(model, grade, tops[hill], speed))
    }
  }

  if not speeds.is_empty() and order.proposal is not :missing {
    expect texts(svg, "heading")[1 + speeds.size] == "Gearing"
    expect_reads(
      cell(svg, "Peak pull", role),
      peak_pull_words(model, if role == "proposed" { present } else { none }),
    )
    expect_reads(
      cell(svg, "Final drive to match", role),
      figure(model.final_drive_to_match(present), 2),
    )
  }
}

// Checks one setup's column of the section that comes from `tachometer`.
fn expect_tachometer(svg: Str, dial: Int, role: Str, model: Model, level: Top?) {
  headings = texts(svg, "heading")
  shifts_at = headings.find("Shifts") else {
    expect not headings.has("By the tachometer")
    return
  }

  expect headings[shifts_at + 1] == "By the tachometer"
  part = table_sections(svg)[shifts_at + 1]
  for i, row in texts(part, "row") {
    expect_reads(cell(part, row, role), tachometer_words(model, level, dial, i))
  }
}

fn expect_chart(order: Order) {
  written = order.write()
  if not written.is_valid() {
    expect sheet.read(written.sheet) fails sections.Mistake { .. }
    return
  }

  svg = chart_of(written.sheet)
  expect text_of(written.sheet) == retyped(svg)
  expect_plot(svg, order, written)
  most_gears = written.setups.map(((_, model)) => model.gears.size).max() else panic("no setups")
  hill_rows = order.grades().map(((_, name)) => "On {name}")
  shift_rows = List.filled_by(most_gears - 1, i => "{gear_names[i]} to {gear_names[i + 1]}")
  present = written.setups[0].1
  var cruise_rows = List<Text>()
  for _ in order.cruise.km_per_hour() { cruise_rows += ["Top gear", "Speedometer"] + hill_rows }
  if not cruise_rows.is_empty() and written.setups.size == 2 {
    cruise_rows += ["Peak pull", "Final drive to match"]
  }

  tachometer_rows = if order.tachometer is none { List<Text>() } else { shift_rows }
  expect texts(svg, "row")
    == hill_rows
      + cruise_rows
      + shift_rows
      + tachometer_rows
      + setup_rows(present).map(row => row.label)
  for (role, model) in written.setups {
    tops = order.grades().map(((grade, _)) => model.top_speed(grade))
    expect_cruising(svg, order, role, model, present, tops)
    if order.tachometer is some(dial) { expect_tachometer(svg, dial, role, model, tops[0]) }

    expect_setup(svg, role, model, present)
    for i, row in hill_rows {
      found = cell(svg, row, role)
      change = if role == "proposed" { change_words(cell(svg, row, "present"), found) } else { "" }
      expect_reads(found, top_speed_words(model, order.grades()[i].0, tops[i], change))
    }

    for i, row in shift_rows {
      expect_reads(cell(svg, row, role), shift_words(model, tops[0], i))
    }
  }
}

test "each setup's chart matches the model" (order: Order) {
  set_time_limit(120s)
  expect_chart(order)
}

test "typical cars match it too" (seed: u64) {
  set_time_limit(120s)
  expect_chart(typical_order(seed))
}

fn sixty_orders() -> List<Order> { List.filled_by(60, seed => typical_order(u64(seed))) }

test "so do sixty fixed cars" {
  set_time_limit(120s)
  for order in sixty_orders() { expect_chart(order) }
}

// This keeps the comparison from passing just because no car reaches some remark.
test "those sixty get every remark between them" {
  set_time_limit(120s)
  cells = sixty_orders()
    .map(order => order.write())
    .filter(written => written.is_valid())
    .flat_map(written => sections_of(written.sheet))
    .flat_map(section => section.rows)
    .flat_map(row => row.cells.map(each_cell => each_cell.text))
  remarks = [
    "No gear can hold",
    "(+",
    "(−",
    "(no change)",
    "where the force runs out",
    "pulls harder",
    "catches up again later",
    "above the top speed",
    "is no taller",
    "below the first reading",
    "There's no",
    "rpm, at the rev limit",
    "rpm, at the last reading",
    "rd, at the rev limit",
    "but the readings stop short",
    "of its pull",
    "Out of reach",
    "Not known from these readings",
    "No gear holds it",
    "rpm, below the first reading",
    "), below the first reading",
    ", above the rev limit",
    ", above the last reading",
    "rpm (+",
    "rpm (−",
    "%)",
    "Shift at",
    "rpm (above the top speed)",
    "No shift",
  ]
  for remark in remarks { expect cells.count(text => text.contains(remark)) >= 3 }
}

// The lines of the plot, but for those that belong to a cruising speed.
fn plot_of(svg: Str) -> List<Text> {
  svg.cut_text("<text class=\"heading\"").0
    .lines()[1..]
    .filter(line => not line.contains("cruise\""))
    .map(line => Text(line))
}

test "cruising speeds change nothing else in the plot or the table" (seed: u64) {
  set_time_limit(120s)
  order = typical_order(seed)
  (with_cruise, without) = (order.write().sheet, Order { ..order, cruise: Cruise {} }.write().sheet)
  _ = sheet.read(without) catch _ { return }
  expect plot_of(chart_of(with_cruise)) == plot_of(chart_of(without))
  others = text_of(with_cruise)
    .split_text("\n\n")
    .filter(part => not part.starts_with("Cruising at ") and not part.starts_with("Gearing\n"))
  expect others.join("\n\n") == text_of(without)
}

test "the tachometer changes nothing else in the plot or the table" (seed: u64) {
  set_time_limit(120s)
  order = typical_order(seed)
  without = Order { ..order, tachometer: none }.write().sheet
  with_dial = "tachometer: {order.tachometer else 250}\n{without}"
  _ = sheet.read(without) catch _ { return }
  (before, after) = (chart_of(without), chart_of(with_dial))
  expect plot_of(after) == plot_of(before)
  expect elements(after, "cruise") == elements(before, "cruise")
  expect elements(after, "label cruise") == elements(before, "label cruise")
  others = text_of(with_dial)
    .split_text("\n\n")
    .filter(part => not part.starts_with("By the tachometer\n"))
  expect others.join("\n\n") == text_of(without)
}

// The present setup's readings stop at or before the rev limit. The proposal is the same car
// measured in full, and its torque stays as it was over the last two of those readings.
fn short_and_full_run(order: Order, reach: Int) -> Text {
  var steps = copy order.present.steps
  last_torque = steps[steps.size - 2].1
  steps[steps.size - 1].1 = last_torque
  short = Order {
    ..order,
    present: Car { ..order.present, steps, reach },
    proposal: :missing,
  }.write().sheet

  torque = short.cut_text("[present]\n").1 else panic("it has a setup")
  "{short}[proposed]\n{torque.cut_text("rev limit").0}50000 {last_torque}"
}

type Reach = Int where 100 <= it <= 130

test "a short run says nothing of the top speed that the full run shows to be false" (
  seed: u64,
  reach: Reach,
) {
  set_time_limit(120s)
  order = typical_order(seed)
  text = short_and_full_run(order, reach)
  [short, full] = layers.of_job(sheet.read(text)) else panic("it has two setups")
  svg = chart_of(text)
  for hill, (_, name) in order.grades() {
    row = "On {name}"
    is_faster =
      (full.roads[hill].top_speed?.speed else -1) > (short.roads[hill].top_speed?.speed else -1)
    expect cell(svg, row, "present").starts_with("At least ") == is_faster
    if is_faster { expect not cell(svg, row, "proposed").contains("(") }
    if hill == 0 {
      expect texts(svg, "label top-speed present").join(" ").contains("at least") == is_faster
    }

    for part in table_sections(svg)[1..1 + order.cruise.km_per_hour().size] {
      if cell(part, row, "present") == "Out of reach" {
        expect cell(part, row, "proposed") == "Out of reach"
      }
    }
  }
}
