import ./drawn { chart_of, curves, marks, rounded, texts }
import ./samples { simple_sheet }

test "each gear's curve runs from the first reading to the rev limit" {
  expect curves(chart_of(simple_sheet), "gear present").map(rounded)
    == ["10:6790 60:6790", "30:2260 180:2260"]
}

test "the axes can be in mph and pounds" {
  svg = chart_of("units: us\n{simple_sheet}")
  expect curves(svg, "gear present").map(rounded) == ["6:1530 37:1530", "19:510 112:510"]
  expect texts(svg, "caption") == ["Road speed (mph)", "Force at the wheels (lbf)"]
}

test "the proposal is drawn over the present setup, on the same scales" {
  svg = chart_of("{simple_sheet}\n[proposed]\nfinal drive: 2")
  expect curves(svg, "gear present").map(rounded) == ["10:6790 60:6790", "30:2260 180:2260"]
  expect curves(svg, "gear proposed").map(rounded) == ["20:3390 120:3390", "60:1130 360:1130"]
  expect svg.cut_text("\"gear proposed\"").1 is some(rest) and not rest.contains("\"gear present\"")
}

expect texts(chart_of("title: <Smith & Sons>\n{simple_sheet}"), "title")
  == ["&lt;Smith &amp; Sons&gt;"]

test "a long title in capitals goes on two lines" {
  lines: List<Text> = [
    "WOODWARD MOTOR WORKS: MAZDA ROADSTER, NEW",
    "WHEELS AND CROWN WHEEL CHANGED TO 4.78",
  ]
  expect texts(chart_of("title: {lines.join(" ")}\n{simple_sheet}"), "title") == lines
}

// Pixels in the title's style, as Chromium measured them. The Latin ones are in DejaVu Sans, which
// is among the widest fonts, and the Cyrillic one is in Liberation Sans. The Japanese one wasn't
// measured, and is a square of the font's size.
table Glyph | text: Str  | width: F64 {
  space     | " "        | 7.66
  narrow    | "i"        | 7.54
  digit     | "4"        | 15.31
  wide      | "W"        | 24.27
  accented  | "W\u{301}" | 24.27
  cyrillic  | "Щ"        | 22.42
  japanese  | "車"       | 22.0
  emoji     | "🚗"       | 27.45
  flag      | "🇩🇪"       | 27.45
}

type Repeats = Int where 1 <= it <= 100

// Fails if the line starts or ends partway through a glyph.
fn width_of(line: Str) -> F64 {
  var rest = line, width = 0.0
  while not rest.is_empty() {
    glyph = Glyph.all.last_where(known => rest.starts_with(known.text))
      else panic("a glyph was cut in two")
    width += glyph.width
    rest = rest[glyph.text.size..]
  }

  width
}

test "all of any title is on the page, above the legend" (runs: List<(Glyph, Repeats)>) {
  title = "W" + runs.map(((glyph, count)) => glyph.text.repeat(count)).join("")
  svg = chart_of("title: {title}\n{simple_sheet}")
  lines = texts(svg, "title")
  expect lines.join("").replace(" ", "") == title.replace(" ", "")

  var above = 0.0
  for i, element in drawn.elements(svg, "title") {
    expect drawn.number_in(element, "x") + width_of(lines[i]) <= frame.page_width
    expect drawn.number_in(element, "y") >= above + 22.0
    above = drawn.number_in(element, "y")
  }

  legend_middle = svg.split_text("translate(0 ").list()[1].cut(')').0.to_float()
  expect legend_middle is some(y) and y >= above + 22.0
}

test "the examples' titles stay on one line" {
  title = each("Roadster: 4.78 final drive on 16-inch wheels", "Pickup: 37-inch tires and a camper")
  expect texts(chart_of("title: {title}\n{simple_sheet}"), "title") == [title]
}

test "a word that's too long for a cell is broken too" {
  tire = "600.{"0".repeat(200)}mm"
  svg = chart_of("{simple_sheet}\n[proposed]\ntire: {tire}")
  expect texts(svg, "cell changed")
    == [tire[..73], tire[73..146], "{tire[146..]}, diameter", "600 mm"]
}

fn ends(curve: [drawn.Spot]) -> Text { rounded([curve[0], curve[curve.size - 1]]) }

test "resistance is drawn for level ground and each hill, as far as the edge of the plot" {
  svg = chart_of("hills: 10% 75%\n{simple_sheet}")
  expect curves(svg, "resistance level").map(ends) == ["0:100 200:1230"]
  expect curves(svg, "resistance hill").map(ends) == ["0:1070 200:2210", "0:5960 191:7000"]
}

test "the proposal has its own resistance only if that changes" {
  expect curves(chart_of("{simple_sheet}\n[proposed]\ngears: 2 1"), "resistance level proposed")
    .is_empty()
  loaded = chart_of("{simple_sheet}\n[proposed]\nweight: 2000 kg")
  expect curves(loaded, "resistance level proposed").map(ends) == ["0:200 200:1330"]
}

test "changes that cancel out don't give the proposal its own resistance" {
  changes = each(
    "drag coefficient: 0.4\nfrontal area: 1.5 m2",
    "weight: 1250 kg\nrolling resistance: 0.008",
  )
  svg = chart_of("{simple_sheet}\n[proposed]\n{changes}")
  expect curves(svg, "resistance level proposed").is_empty()
}

test "each curve is named" {
  svg = chart_of("hills: 8%\n{simple_sheet}\n[proposed]\ngears: 3 2 1")
  expect texts(svg, "label gear-name present") == ["1st", "2nd"]
  expect texts(svg, "label gear-name proposed") == ["1st", "2nd", "3rd"]
  expect texts(svg, "label grade") == ["level ground", "8% hill"]
}

test "a shift at the limit drops to the next gear's curve" {
  svg = chart_of(simple_sheet)
  expect rounded(marks(svg, "shift present")) == "60:6790"
  expect curves(svg, "drop present").map(rounded) == ["60:6790 60:2260"]
  expect texts(svg, "label shift present") == ["1→2 at 60.0"]
}

// With gears of 2 and 1, the forces are equal at 6,000 rpm in first.
const falling_sheet = simple_sheet
  .replace("7000 200", "4000 200\n7000 50")
  .replace("6000", "7000")
  .replace("3 1.0", "2 1")

test "a shift before the limit is where the curves cross" {
  expect curves(chart_of(falling_sheet), "drop present").map(rounded) == ["90:2260 90:2260"]
}

test "a pair without a shift gets a warning at the end of its lower gear" {
  svg = chart_of(simple_sheet.replace("3 1.0", "9 1 1 0.5"))
  expect rounded(marks(svg, "warning present")) == "20:20360 180:2260"
  expect texts(svg, "label warning present") == ["1→2 no shift", "2→3 no shift"]
  expect texts(svg, "label shift present") == ["3→4 at 180.0"]
}

test "each setup's top speed on level ground is marked, if it has one" {
  svg = chart_of("{simple_sheet}\n[proposed]\nfinal drive: 2")
  expect rounded(marks(svg, "top-speed present")) == "180:2260"
  expect rounded(marks(svg, "top-speed proposed")) == "191:1130"
  expect texts(svg, "label top-speed present") == ["top speed 180.0 km/h"]
  expect marks(chart_of(simple_sheet.replace(" 200", " 0")), "top-speed present").is_empty()
}

test "the legend has only what the plot uses" {
  always_there = ["Resistance", "Shift (km/h)", "Top speed on level ground"]
  expect texts(chart_of(simple_sheet), "meaning").join(", ") == "Present, {always_there.join(", ")}"
  expect texts(chart_of("{simple_sheet}\n[proposed]\ngears: 1 1"), "meaning").join(", ")
    == "Present, Proposed, {always_there.join(", ")}, Warning (see below)"
}

test "a damaged sheet is refused, or drawn in full" (position: u16, new_byte: u8?) {
  whole = "units: us\nhills: 9%\n{simple_sheet}\n[proposed]\ntire: 205/55R16\n"
  var bytes = copy whole.bytes
  index = Int(position) % bytes.size
  if new_byte is some(byte) { bytes[index] = byte } else { _ = bytes.remove(index) }
  text = bytes.utf8_lossy()
  _ = sheet.read(text) catch _ { return }
  svg = chart_of(text)
  expect svg.ends_with("</svg>\n") and not svg.contains("NaN")
}

test "the ends of the ranges stay inside the plot" {
  set_time_limit(120s)
  torque = each("0", "100000")
  (ratio, rev_limit) = each(("0.1", 1), ("1000", 1), ("1000", 50_000))
  svg = chart_of("""
    hills: 100%
    [present]
    torque: Nm
    0 {torque}
    50000 {torque}
    rev limit: {rev_limit}
    gears: {ratio} 1000
    final drive: {ratio}
    tire: {each(100, 5000)} mm
    {each("weight: 10 kg\nrolling resistance: 0", "weight: 1000000 kg\nrolling resistance: 0.5")}
    {each("drag coefficient: 0.01\nfrontal area: 0.1 m2", "drag coefficient: 5\nfrontal area: 100 m2")}
    """)

  for class in ["gear present", "resistance level", "resistance hill"] {
    expect not drawn.points(svg, class).is_empty()
    for (x, y) in drawn.points(svg, class).join([]) {
      expect frame.left <= x <= frame.right and frame.top <= y <= frame.bottom
    }
  }
}

expect not texts(chart_of(simple_sheet.replace("3 1.0", "1")), "meaning").has("Shift (km/h)")

test "the columns move over for a long heading, and only then" {
  // In bold at 14 pixels, DejaVu Sans is among the widest fonts, and this heading takes 180 of
  // them.
  svg = chart_of("cruise: 500 mph\n{simple_sheet}")
  expect texts(svg, "heading").has("Cruising at 804.7 km/h")
  for heading in drawn.elements(svg, "heading present") {
    expect drawn.number_in(heading, "x") > frame.left + 185.0
  }

  expect drawn.number_in(drawn.elements(chart_of(simple_sheet), "heading present")[0], "x") == 234.0
}

test "each cruising speed on the axis gets a labeled line, and the scales stay" {
  svg = chart_of("cruise: 1 100 200 201 km/h\n{simple_sheet}")
  expect curves(svg, "cruise").map(rounded) == ["1:7000 1:0", "100:7000 100:0", "200:7000 200:0"]
  expect texts(svg, "label cruise") == ["cruise 1.0 km/h", "cruise 100.0 km/h", "cruise 200.0 km/h"]
  expect drawn.speed_scale(svg) == drawn.speed_scale(chart_of(simple_sheet))
}

test "a speed in mph at the end of the axis is on it, though it was rounded up" {
  svg = chart_of("units: us\ncruise: 140 141 mph\n{simple_sheet.replace("3 1.0", "3 0.85")}")
  expect drawn.speed_scale(svg).end == 140.0
  expect texts(svg, "label cruise") == ["cruise 140.0 mph"]
}

test "the labels of close speeds each sit on their own line" {
  svg = chart_of("cruise: 100 101 102 110 km/h\n{simple_sheet}")
  expect drawn.elements(svg, "label cruise").map(label => drawn.number_in(label, "x"))
    == drawn.points(svg, "cruise").map(line => line[0].0)
}
