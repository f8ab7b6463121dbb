// Draws the forces against road speed.
import markup
import ./engine { Revs }
import ./frame { Frame, Point, pixels, points_text }
import ./labels { Layout, Rectangle, Side, Weight }
import ./layers { Layer }
import ./marks { Mark }
import ./setup { Setup, Speed, km_per_hour }
import ./sheet { Job }
import ./shifts { Shift }
import ./words { gear_name, grade_name, pair_name }

// `parts` is what has been drawn so far, from the bottom up. Labels wait until all of it is there
// for them to avoid.
type Plot { frame: Frame, parts: List<Html>, layout: Layout, labels: List<Label> = [] }

data Label { class: Text, point: Point, side: Side, text: Text }

pub fn draw(job: Job, layers: [Layer]) -> Html {
  scales = frame_for(job, layers)
  var plot = Plot { frame: scales, parts: [scales.draw()], layout: Layout() }
  for grade in job.grades() { plot.add_resistance(job, grade) }
  for layer in layers { plot.add_gears(layer) }
  for layer in layers { plot.add_top_speed(layer, layers) }
  for layer in layers { plot.add_advice(layer) }
  for i, speed in job.cruise.filter(speed => scales.has_speed(speed)) { plot.add_cruise(i, speed) }
  for label in replace(edit plot.labels, []) { plot.add_label(label) }
  "{plot.parts}"
}

fn frame_for(job: Job, layers: [Layer]) -> Frame {
  var fastest = 0.0, strongest = 0.0
  for layer in layers {
    // The resistance is in view even if the engine can't match it.
    strongest = max(strongest, layer.setup.resistance(job.hills.last() else 0.0, 10.0))
    for curve in layer.curves {
      for pull in curve {
        fastest = max(fastest, pull.km_per_hour)
        strongest = max(strongest, pull.newtons)
      }
    }
  }

  Frame.covering(job.units, fastest, strongest)
}

fn Plot.add_line(edit self, class: Str, points: [Point], weight: Weight) {
  @parts.push("<polyline class=\"{class}\" points=\"{points_text(points)}\"/>\n")
  @layout.avoid_line(points, weight)
}

fn Plot.add_label(edit self, label: Label) {
  // The font is the viewer's, so the width is an estimate.
  spot = @layout.place(label.point, label.side, 6.8 * F64(label.text.char_count()) + 4.0, 14.0)
  if spot.leader is some(end) { @add_line("leader {label.class}", [label.point, end], :bold) }
  (x, y) = (pixels(spot.box.center.x), pixels(spot.box.center.y))
  @parts.push(
    "<text class=\"label {label.class}\" x=\"{x}\" y=\"{y}\" dy=\"4\">{label.text}</text>\n"
  )
}

fn Plot.add_gears(edit self, layer: Layer) {
  for position, curve in layer.curves {
    points = curve.map(pull => @frame.point(pull.km_per_hour, pull.newtons))
    @add_line("gear {layer.role.name}", points, :bold)
    @labels.push(Label {
      class: "gear-name {layer.role.name}",
      point: points[0],
      side: :left,
      text: gear_name(position),
    })
  }
}

// The proposal gets a curve of its own only if it changes the resistance.
fn Plot.add_resistance(edit self, job: Job, grade: F64) {
  kind = if grade == 0.0 { "level" } else { "hill" }
  present = resistance_curve(@frame, job.present, grade)
  @add_line("resistance {kind}", present, :faint)
  @label_resistance("grade", present, grade)
  if job.proposed is some(proposed) and not proposed.has_same_resistance(job.present, grade) {
    changed = resistance_curve(@frame, proposed, grade)
    @add_line("resistance {kind} proposed", changed, :faint)
    @label_resistance("grade proposed", changed, grade)
  }
}

// The label goes near the fast end, where there are fewest gears.
fn Plot.label_resistance(edit self, class: Str, curve: [Point], grade: F64) {
  @labels.push(Label {
    class,
    point: curve[curve.size * 19 / 20],
    side: :centered,
    text: grade_name(grade),
  })
}

// It runs from a standstill to whichever edge of the plot it meets.
fn resistance_curve(scales: Frame, car: Setup, grade: F64) -> List<Point> {
  pieces = 60
  end = min(scales.max_speed(), car.speed_against(grade, scales.max_force()))
  List.filled_by(pieces + 1, i => {
    speed = end * F64(i) / F64(pieces)
    scales.point(speed, car.resistance(grade, speed))
  })
}

fn Plot.add_mark(edit self, mark: Mark, layer: Layer, point: Point) {
  @parts.push(mark.draw("{mark.class} {layer.role.name}", point))
  @layout.avoid_box(Rectangle { center: point, width: 4.0, height: 4.0 })
}

fn Plot.label_mark(
  edit self,
  mark: Mark,
  layer: Layer,
  point: Point,
  text: Str,
  side: Side = :upper_right,
) {
  @labels.push(Label { class: "{mark.class} {layer.role.name}", point, side, text })
}

fn Plot.add_advice(edit self, layer: Layer) {
  for position, advice in layer.advice {
    match advice {
      :shift(shift) => @add_shift(layer, position, shift)
      :warning(_) => {
        end = layer.curves[position].last() else panic("a curve ends at the limit")
        point = @frame.point(end.km_per_hour, end.newtons)
        @add_mark(:warning, layer, point)
        @label_mark(:warning, layer, point, "{pair_name(position)} no shift")
      }
    }
  }
}

// The mark is on the gear that's left, with a line to where the next gear takes over.
fn Plot.add_shift(edit self, layer: Layer, position: Size, shift: Shift) {
  car = layer.setup
  (gear, next) = (car.gears[position], car.gears[position + 1])
  speed = car.road_speed(gear, shift.rpm)
  before = car.force_at_revs(gear, Revs.at(shift.rpm)) else panic("a shift starts within range")
  after = car.force_at_revs(next, shifts.revs_after_shift(gear, next, shift.rpm))
    else panic("a shift lands within range")
  (from, to) = (@frame.point(speed, before), @frame.point(speed, after))
  @add_line("drop {layer.role.name}", [from, to], :bold)
  @add_mark(:shift, layer, from)
  @label_mark(
    :shift,
    layer,
    from,
    "{pair_name(position)} at {@frame.units.shown_speed(speed).to_fixed(1)}",
  )
}

fn Plot.add_top_speed(edit self, layer: Layer, layers: [Layer]) {
  top = layer.level_top_speed() else return
  force = layer.setup.force_at(layer.setup.gears[top.gear], top.speed)
    else panic("the gear holds the top speed")
  speed = km_per_hour(top.speed)
  point = @frame.point(speed, force)
  @add_line("plumb {layer.role.name}", [point, @frame.point(speed, 0.0)], :bold)
  @add_mark(:top_speed, layer, point)

  // The labels go at the foot of the lines, and face away from each other.
  is_slower =
    layers.any(other => other.level_top_speed() is some(rival) and rival.speed > top.speed)
  foot = Point { x: point.x, y: frame.bottom - 12.0 }
  side = if is_slower { Side.upper_left } else { Side.upper_right }
  name = if top.is_lower_bound { "top speed at least" } else { "top speed" }
  @label_mark(:top_speed, layer, foot, "{name} {@frame.units.speed_text(speed)}", side)
}

// Other labels don't avoid the line, and are placed before this one, so that nothing else moves.
fn Plot.add_cruise(edit self, position: Size, speed: Speed) {
  foot = @frame.point(km_per_hour(speed), 0.0)
  line = points_text([Point { ..foot, y: frame.top }, foot])

  // The line carries its own look, since the style sheet goes into every chart, and only those with
  // cruising speeds need it.
  @parts.push(
    "<polyline class=\"cruise\" points=\"{line}\" opacity=\"0.6\" stroke-dasharray=\"2 3\"/>\n"
  )

  // The labels go down in steps, so that each of several close speeds can sit on its own line.
  @labels.push(Label {
    class: "cruise",
    point: Point { ..foot, y: frame.top + 12.0 + 22.0 * F64(position % 6) },
    side: :centered,
    text: "cruise {@frame.units.speed_text(km_per_hour(speed))}",
  })
}
