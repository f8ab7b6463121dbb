// Checks finished charts of generated cars against the plain model.
import ./cars { Car, Cruise, Order, typical_order }
import ./drawn { cell, chart_of, cruising_sections, retyped, text_of, texts }
import ./layers
import ./plot_checks { expect_plot }
import ./sheet
import ./sections
import ./summarized { sections_of }
import ./table_checks { expect_table }

fn expect_chart(order: Order) {
  written = order.write()
  if not written.is_valid() {
    expect sheet.read(written.sheet) fails sections.Mistake { .. }
    return
  }

  svg = chart_of(written.sheet)
  expect text_of(written.sheet) == retyped(svg)
  expect_plot(svg, order, written)
  expect_table(svg, order, written)
}

test "each setup's chart matches the model" (order: Order) {
  set_time_limit(120s)
  expect_chart(order)
}

test "typical cars match it too" (seed: u64) {
  set_time_limit(120s)
  expect_chart(typical_order(seed))
}

fn sixty_orders() -> List<Order> { List.filled_by(60, seed => typical_order(u64(seed))) }

test "so do sixty fixed cars" {
  set_time_limit(120s)
  for order in sixty_orders() { expect_chart(order) }
}

// This keeps the comparison from passing just because no car reaches some remark.
test "those sixty get every remark between them" {
  set_time_limit(120s)
  cells = sixty_orders()
    .map(order => order.write())
    .filter(written => written.is_valid())
    .flat_map(written => sections_of(written.sheet))
    .flat_map(section => section.rows)
    .flat_map(row => row.cells.map(each_cell => each_cell.text))
  remarks = [
    "No gear can hold",
    "(+",
    "(−",
    "(no change)",
    "where the force runs out",
    "pulls harder",
    "catches up again later",
    "above the top speed",
    "is no taller",
    "below the first reading",
    "There's no",
    "rpm, at the rev limit",
    "rpm, at the last reading",
    "rd, at the rev limit",
    "but the readings stop short",
    "of its pull",
    "Out of reach",
    "Not known from these readings",
    "No gear holds it",
    "rpm, below the first reading",
    "), below the first reading",
    ", above the rev limit",
    ", above the last reading",
    "rpm (+",
    "rpm (−",
    "%)",
    "Shift at",
    "rpm (above the top speed)",
    "No shift",
  ]
  for remark in remarks { expect cells.count(text => text.contains(remark)) >= 3 }
}

// The chart's lines above the table. The first is left out, since it has the page's height.
fn plot_of(svg: Str) -> List<Text> {
  svg.cut_text("<text class=\"heading\"").0.lines()[1..].map(line => Text(line))
}

// `extended` differs from `plain` only by the sections whose headings start as one of `headings`
// does, and by the elements of the plot that have one of `classes`.
fn expect_only_adds(plain: Order, extended: Order, headings: [Str], classes: [Str]) {
  if not plain.write().is_valid() { return }

  (before, after) = (plain.write().sheet, extended.write().sheet)
  other_lines = plot_of(chart_of(after))
    .filter(line => not classes.any(class => line.contains(" class=\"{class}\"")))
  expect other_lines == plot_of(chart_of(before))

  other_sections = text_of(after)
    .split_text("\n\n")
    .filter(part => not headings.any(heading => part.starts_with(heading)))
  expect other_sections.join("\n\n") == text_of(before)
}

test "cruising speeds change nothing else in the plot or the table" (seed: u64) {
  set_time_limit(120s)
  order = typical_order(seed)
  expect_only_adds(
    Order { ..order, cruise: Cruise {} },
    order,
    ["Cruising at ", "Gearing\n"],
    ["cruise", "label cruise", "leader cruise"],
  )
}

test "the tachometer changes nothing else in the plot or the table" (seed: u64) {
  set_time_limit(120s)
  order = typical_order(seed)
  with_dial = Order { ..order, tachometer: order.tachometer else 250 }
  expect_only_adds(Order { ..order, tachometer: none }, with_dial, ["By the tachometer\n"], [])
}

// The present setup's readings stop at or before the rev limit. The proposal is the same car
// measured in full, and its torque stays as it was over the last two of those readings.
fn short_and_full_run(order: Order, reach: Int) -> Text {
  var steps = copy order.present.steps
  last_torque = steps[steps.size - 2].1
  steps[steps.size - 1].1 = last_torque
  car = Car { ..order.present, steps, reach }
  short = Order { ..order, present: car, proposal: :missing }.write().sheet

  // The proposal is written here, since a generated car can't have a reading at 50,000 rpm. That
  // one is beyond any rev limit.
  "{short}[proposed]\n{car.torque_lines()}50000 {last_torque}"
}

type Reach = Int where 100 <= it <= 130

test "a short run says nothing of the top speed that the full run shows to be false" (
  seed: u64,
  reach: Reach,
) {
  set_time_limit(120s)
  order = typical_order(seed)
  text = short_and_full_run(order, reach)
  [short, full] = layers.of_job(sheet.read(text)) else panic("it has two setups")
  svg = chart_of(text)
  for i, (grade, name) in order.grades() {
    row = "On {name}"
    is_faster = (full.roads[i].top_speed?.speed else -1) > (short.roads[i].top_speed?.speed else -1)
    expect cell(svg, row, "present").starts_with("At least ") == is_faster
    if is_faster { expect not cell(svg, row, "proposed").contains("(") }
    if grade == 0.0 {
      expect texts(svg, "label top-speed present").join(" ").contains("at least") == is_faster
    }

    for part in cruising_sections(svg) {
      if cell(part, row, "present") == "Out of reach" {
        expect cell(part, row, "proposed") == "Out of reach"
      }
    }
  }
}
