// Checks finished charts of generated cars against the plain model.
import ./cars { Order }
import ./drawn { Spot, chart_of, curves, force_scale, marks, speed_scale, texts }
import ./model { Model, Top }
import ./sheet
import ./sections

fn expect_same(svg: Str, found: [Spot], wanted: [Spot]) {
  (speeds, forces) = (speed_scale(svg), force_scale(svg))
  expect found.size == wanted.size
  for i, spot in wanted {
    expect (found[i].speed - spot.speed).abs() <= speeds.slack
    expect (found[i].force - spot.force).abs() <= forces.slack
  }
}

fn expect_curves(svg: Str, role: Str, model: Model) {
  corners = model.readings.map(reading => reading.0).filter(rpm => rpm < model.highest())
    + [model.highest()]
  found = curves(svg, "gear {role}")
  expect found.size == model.gears.size
  for i, gear in model.gears {
    expect_same(svg, found[i], corners.map(rpm => model.spot(gear, rpm)))
  }
}

fn expect_shifts(svg: Str, role: Str, model: Model) {
  var shifts = List<Spot>(), drops = List<Spot>(), warnings = List<Spot>()
  var shifted = List<Text>(), warned = List<Text>()
  for i in 1..model.gears.size {
    (gear, next) = (model.gears[i - 1], model.gears[i])
    if model.shift(gear, next) is some(rpm) {
      shifts.push(model.spot(gear, rpm))
      drops += [model.spot(gear, rpm), model.spot(next, rpm * next / gear)]
      shifted.push("{i}→{i + 1}")
    } else {
      warnings.push(model.spot(gear, model.highest()))
      warned.push("{i}→{i + 1}")
    }
  }

  expect texts(svg, "label shift {role}").map(label => Text(label.cut(' ').0)) == shifted
  expect texts(svg, "label warning {role}").map(label => Text(label.cut(' ').0)) == warned
  expect_same(svg, marks(svg, "shift {role}"), shifts)
  expect_same(svg, curves(svg, "drop {role}").join([]), drops)
  expect_same(svg, marks(svg, "warning {role}"), warnings)
}

fn expect_top_speed(svg: Str, role: Str, model: Model, level: Top?) {
  found = marks(svg, "top-speed {role}")
  top = level else {
    expect found.is_empty()
    return
  }

  spot = model.spot(model.gears[top.gear], top.rpm)
  expect_same(svg, found, [spot])
  expect_same(svg, curves(svg, "plumb {role}").join([]), [spot, Spot { ..spot, force: 0.0 }])
}

fn expect_chart(order: Order) {
  written = order.write()

  // A proposal can change the readings or the rev limit alone, and leave no speed between them.
  if written.setups.any(((_, model)) => model.rev_limit <= model.lowest()) {
    expect sheet.read(written.sheet) fails sections.Mistake { .. }
    return
  }

  svg = chart_of(written.sheet)
  for (role, model) in written.setups {
    expect_curves(svg, role, model)
    expect_shifts(svg, role, model)
    expect_top_speed(svg, role, model, model.top_speed())
  }

  if order.proposal is :missing { expect curves(svg, "gear proposed").is_empty() }
}

test "each setup's chart matches the model" (order: Order) {
  set_time_limit(120s)
  expect_chart(order)
}
