// Draws the forces against road speed.
import markup
import ./frame { Frame, Point, points_text }
import ./layers { Layer }
import ./setup { Setup }
import ./sheet { Job }

// What has been drawn so far, from the bottom up.
type Plot { frame: Frame, parts: List<Html> }

pub fn draw(job: Job, layers: [Layer]) -> Html {
  scales = frame_for(job, layers)
  var plot = Plot { frame: scales, parts: [scales.draw()] }
  for grade in job.grades() { plot.add_resistance(job, grade) }
  for layer in layers { plot.add_gears(layer) }
  "{plot.parts}"
}

fn frame_for(job: Job, layers: [Layer]) -> Frame {
  var fastest = 0.0, strongest = 0.0
  for layer in layers {
    // The resistance is in view even if the engine can't match it.
    strongest = max(strongest, layer.setup.resistance(job.hills.last() else 0.0, 10.0))
    for curve in layer.curves {
      for pull in curve {
        fastest = max(fastest, pull.km_per_hour)
        strongest = max(strongest, pull.newtons)
      }
    }
  }

  Frame.covering(job.units, fastest, strongest)
}

fn Plot.add_line(edit self, class: Str, points: [Point]) {
  @parts.push("<polyline class=\"{class}\" points=\"{points_text(points)}\"/>\n")
}

fn Plot.add_gears(edit self, layer: Layer) {
  for curve in layer.curves {
    points = curve.map(pull => @frame.point(pull.km_per_hour, pull.newtons))
    @add_line("gear {layer.role.name}", points)
  }
}

// The proposal gets a curve of its own only if it changes the resistance.
fn Plot.add_resistance(edit self, job: Job, grade: F64) {
  kind = if grade == 0.0 { "level" } else { "hill" }
  present = resistance_curve(@frame, job.present, grade)
  @add_line("resistance {kind}", present)
  if job.proposed is some(proposed) {
    changed = resistance_curve(@frame, proposed, grade)
    if changed != present { @add_line("resistance {kind} proposed", changed) }
  }
}

// It runs from a standstill to whichever edge of the plot it meets.
fn resistance_curve(scales: Frame, setup: Setup, grade: F64) -> List<Point> {
  pieces = 60
  end = min(scales.max_speed(), setup.speed_against(grade, scales.max_force()))
  List.filled_by(pieces + 1, i => {
    speed = end * F64(i) / F64(pieces)
    scales.point(speed, setup.resistance(grade, speed))
  })
}
