// Checks a finished chart's plot against the plain model.
import ./cars { Order, Written }
import ./drawn {
  Spot, curves, expect_even_ticks, expect_labels_at, force_scale, marks, speed_scale, texts,
}
import ./model { Model }
import ./printed { expect_reads, gear_names, speed_figure, speed_words }

pub fn expect_plot(svg: Str, order: Order, written: Written) {
  expect_even_ticks(svg)
  for (role, model) in written.setups {
    expect_curves(svg, role, model)
    expect_shifts(svg, role, model)
    expect_top_speed(svg, role, model)
  }

  if order.proposal is :missing { expect curves(svg, "gear proposed").is_empty() }

  (present, last) = (written.setups[0].1, written.setups[written.setups.size - 1].1)
  changed = order.grades().filter(((grade, _)) => not last.resists_like(present, grade))
  expect_resistances(svg, "", present, order.grades())
  expect_resistances(svg, " proposed", last, changed)
  expect_cruise_lines(svg, present, order.cruise.km_per_hour())
}

fn expect_same(svg: Str, found: [Spot], wanted: [Spot]) {
  (speeds, forces) = (speed_scale(svg), force_scale(svg))
  expect found.size == wanted.size
  for i, spot in wanted {
    expect (found[i].speed - spot.speed).abs() <= speeds.slack
    expect (found[i].force - spot.force).abs() <= forces.slack
  }
}

fn expect_curves(svg: Str, role: Str, model: Model) {
  corners = model.readings.map(reading => reading.0).filter(rpm => rpm < model.highest())
  found = curves(svg, "gear {role}")
  expect found.size == model.gears.size
  expect texts(svg, "label gear-name {role}") == gear_names[..found.size]
  expect_labels_at(
    svg,
    "gear-name {role}",
    model.gears.map(gear => model.spot(gear, model.lowest())),
  )
  for i, gear in model.gears {
    expect_same(svg, found[i], corners.map(rpm => model.spot(gear, rpm)) + [model.curve_end(gear)])
  }
}

fn expect_shifts(svg: Str, role: Str, model: Model) {
  var shifts = List<Spot>(), drops = List<Spot>(), warnings = List<Spot>()
  var shifted = List<Text>(), warned = List<Text>()
  for i in 1..model.gears.size {
    (gear, next) = (model.gears[i - 1], model.gears[i])
    if model.shift(gear, next) is some(rpm) {
      shifts.push(model.spot(gear, rpm))
      drops += [model.spot(gear, rpm), model.spot(next, rpm * next / gear)]
      shifted.push("{i}→{i + 1} at {speed_figure(model, model.speed(gear, rpm))}")
    } else {
      warnings.push(model.curve_end(gear))
      warned.push("{i}→{i + 1} no shift")
    }
  }

  expect_reads(texts(svg, "label shift {role}").join(" "), shifted.join(" "))
  expect texts(svg, "label warning {role}") == warned
  expect_same(svg, marks(svg, "shift {role}"), shifts)
  expect_same(svg, curves(svg, "drop {role}").join([]), drops)
  expect_same(svg, marks(svg, "warning {role}"), warnings)
  expect_labels_at(svg, "shift {role}", shifts)
  expect_labels_at(svg, "warning {role}", warnings)
}

fn expect_top_speed(svg: Str, role: Str, model: Model) {
  found = marks(svg, "top-speed {role}")
  top = model.top_speed(0.0) else {
    expect found.is_empty()
    return
  }

  spot = model.spot(model.gears[top.gear], top.rpm)
  expect_same(svg, found, [spot])
  expect_reads(
    texts(svg, "label top-speed {role}").join(" "),
    "top speed {if top.is_lower_bound { "at least" } else { "" }} {speed_words(model, top.speed)}",
  )
  expect_same(svg, curves(svg, "plumb {role}").join([]), [spot, Spot { ..spot, force: 0.0 }])
}

// The curve follows the model from a standstill to an edge of the plot.
fn expect_resistance(svg: Str, curve: [Spot], model: Model, grade: F64) {
  (speeds, forces) = (speed_scale(svg), force_scale(svg))
  for i, spot in curve {
    least = model.shown_resistance(grade, max(spot.speed - speeds.slack, 0.0))
    most = model.shown_resistance(grade, spot.speed + speeds.slack)
    expect least - forces.slack <= spot.force <= most + forces.slack
    if i > 0 {
      expect 0.0 <= spot.speed - curve[i - 1].speed <= speeds.end / 50.0
    }
  }

  last = curve[curve.size - 1]
  expect curve[0].speed == 0.0
  expect last.speed <= speeds.end + speeds.slack and last.force <= forces.end + forces.slack
  expect last.speed >= speeds.end - speeds.slack or last.force >= forces.end - forces.slack
}

// `suffix` tells the proposal's curves and labels from the present ones.
fn expect_resistances(svg: Str, suffix: Str, model: Model, grades: [(F64, Text)]) {
  (level, hills) = (curves(svg, "resistance level{suffix}"), curves(svg, "resistance hill{suffix}"))
  expect level.size == grades.count(((grade, _)) => grade == 0.0)
  expect level.size + hills.size == grades.size
  expect texts(svg, "label grade{suffix}") == grades.map(((_, name)) => name)
  for i, curve in level + hills { expect_resistance(svg, curve, model, grades[i].0) }
}

fn expect_cruise_lines(svg: Str, model: Model, speeds: [F64]) {
  (end, top) = (speed_scale(svg).end, force_scale(svg).end)
  drawn = speeds.filter(speed => model.shown(speed - 0.005, 0.0).speed <= end)
  feet = drawn.map(speed => model.shown(speed, 0.0))
  expect_same(
    svg,
    curves(svg, "cruise").join([]),
    feet.flat_map(foot => [Spot { ..foot, force: top }, foot]),
  )
  expect_reads(
    texts(svg, "label cruise").join(" "),
    drawn.map(speed => "cruise {speed_words(model, speed)}").join(" "),
  )
}
