// Reads a finished chart back as its reader would: by the labels on its axes.
import ./chart
import ./layers
import ./plain_text
import ./sheet

pub fn chart_of(text: Str) -> Text {
  job = sheet.read(text) catch e { panic("the test's sheet has a mistake: {e.message}") }
  chart.draw(job, layers.of_job(job))
}

pub fn text_of(text: Str) -> Text {
  job = sheet.read(text) catch e { panic("the test's sheet has a mistake: {e.message}") }
  plain_text.write(job, layers.of_job(job))
}

// The chart has an element on each line.
pub fn elements(svg: Str, class: Str) -> List<Text> {
  svg.lines().filter(line => line.contains(" class=\"{class}\"")).map(line => Text(line))
}

pub fn texts(svg: Str, class: Str) -> List<Text> { elements(svg, class).map(content) }

fn content(element: Str) -> Text { (element.cut('>').1 else panic("no content")).cut('<').0 }

fn attribute(element: Str, name: Str) -> Text {
  (element.cut_text(" {name}=\"").1 else panic("no {name}")).cut('"').0
}

fn number(text: Str) -> F64 {
  text.replace(",", "").to_float() else panic("not a number: {text}")
}

pub fn number_in(element: Str, name: Str) -> F64 { number(attribute(element, name)) }

// `slack` is how much the rounding of a position can change its value.
pub data Scale { zero: F64, end: F64, per_pixel: F64, slack: F64 }

fn scale(svg: Str, class: Str, coordinate: Str) -> Scale {
  ticks = elements(svg, class)
  (zero, last) = (number_in(ticks[0], coordinate), ticks[ticks.size - 1])
  per_pixel = number(content(last)) / (number_in(last, coordinate) - zero)
  Scale { zero, end: number(content(last)), per_pixel, slack: per_pixel.abs() * 0.006 }
}

pub fn speed_scale(svg: Str) -> Scale { scale(svg, "speed-tick", "x") }
pub fn force_scale(svg: Str) -> Scale { scale(svg, "force-tick", "y") }

// The scales come from the ticks at the ends, so this checks the numbers between them.
pub fn expect_even_ticks(svg: Str) {
  for (class, coordinate) in [("speed-tick", "x"), ("force-tick", "y")] {
    axis = scale(svg, class, coordinate)
    for tick in elements(svg, class) {
      value = (number_in(tick, coordinate) - axis.zero) * axis.per_pixel
      expect (number(content(tick)) - value).abs() <= axis.slack
    }
  }
}

pub data Spot { speed: F64, force: F64 }

fn spot(speeds: Scale, forces: Scale, x: F64, y: F64) -> Spot {
  Spot { speed: (x - speeds.zero) * speeds.per_pixel, force: (y - forces.zero) * forces.per_pixel }
}

// Each line's corners, in pixels.
pub fn points(svg: Str, class: Str) -> List<List<(F64, F64)>> {
  elements(svg, class).map(element => attribute(element, "points").words().map(pair => {
    (x, some(y)) = pair.cut(',') else panic("not a point")
    (number(x), number(y))
  }))
}

pub fn curves(svg: Str, class: Str) -> List<List<Spot>> {
  (speeds, forces) = (speed_scale(svg), force_scale(svg))
  points(svg, class).map(line => line.map(((x, y)) => spot(speeds, forces, x, y)))
}

pub fn marks(svg: Str, class: Str) -> List<Spot> {
  (speeds, forces) = (speed_scale(svg), force_scale(svg))
  elements(svg, "mark {class}").map(element => {
    ["M", x, y, ..] =
      attribute(element, "d").words().list() else panic("a mark starts at its center")
    spot(speeds, forces, number(x), number(y))
  })
}

// Each label is right beside its spot, or has a line that leads there.
pub fn expect_labels_at(svg: Str, class: Str, spots: [Spot]) {
  (speeds, forces) = (speed_scale(svg), force_scale(svg))
  labels = elements(svg, "label {class}")
  leaders = points(svg, "leader {class}")
  expect labels.size == spots.size
  for i, label in labels {
    (x, y) = (
      speeds.zero + spots[i].speed / speeds.per_pixel,
      forces.zero + spots[i].force / forces.per_pixel,
    )
    expect is_beside(label, x, y)
      or leaders.any(
        line => (line[0].0 - x).hypot(line[0].1 - y) < 0.01
          and is_beside(label, line[1].0, line[1].1)
      )
  }
}

fn is_beside(label: Str, x: F64, y: F64) -> Bool {
  half_width = 3.5 * F64(content(label).char_count())
  (number_in(label, "x") - x).abs() <= half_width + 10.0
    and (number_in(label, "y") - y).abs() <= 14.0
}

// Rounds to whole units of speed and tens of force, for tests with figures worked out by hand.
pub fn rounded(spots: [Spot]) -> Text {
  spots
    .map(each_spot => "{each_spot.speed.to_fixed(0)}:{(each_spot.force / 10.0).round() * 10.0}")
    .join(" ")
}

// What the table says in one row and one setup's column, found by where it is on the page.
pub fn cell(svg: Str, label: Str, role: Str) -> Text {
  cell_lines(svg, label, role).map(content).join(" ").replace("&#39;", "'")
}

pub fn is_marked_changed(svg: Str, label: Str, role: Str) -> Bool {
  cell_lines(svg, label, role).all(line => line.contains("cell changed"))
}

fn cell_lines(svg: Str, label: Str, role: Str) -> List<Text> {
  rows = elements(svg, "row")
  row = rows.find_where(element => content(element) == label) else panic("no row is called {label}")
  top = number_in(rows[row], "y")
  bottom = rows.get(row + 1).map(next => number_in(next, "y")) else F64.infinity()
  left = number_in(elements(svg, "heading {role}")[0], "x")
  svg.lines()
    .filter(
      line => line.contains(" class=\"cell ")
        and number_in(line, "x") == left
        and top <= number_in(line, "y") < bottom
    )
    .map(line => Text(line))
}

// Each starts inside the element for its heading.
pub fn table_sections(svg: Str) -> List<Text> {
  svg.split_text("<text class=\"heading\"").list()[1..].map(section => Text(section))
}

pub fn section_headed(svg: Str, heading: Str) -> Text {
  table_sections(svg).first_where(section => content(section) == heading)
    else panic("no section is headed {heading}")
}

pub fn cruising_sections(svg: Str) -> List<Text> {
  table_sections(svg).filter(section => content(section).starts_with("Cruising at "))
}

// Copies the table out in the form that `--text` has, going by where each part is on the page.
pub fn retyped(svg: Str) -> Text {
  var text = "{texts(svg, "title").join(" ")}\n"
  for section in table_sections(svg) {
    text.add("\n{content(section)}\n")
    roles = ["present", "proposed"].filter(role => section.contains("\"heading {role}\""))
    for label in texts(section, "row") {
      text.add("{label}\n")
      for role in roles {
        text.add("  {texts(section, "heading {role}")[0]}: {cell(section, label, role)}\n")
      }
    }
  }

  text
}
