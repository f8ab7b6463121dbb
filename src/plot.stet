// Draws the forces against road speed.
import markup
import ./frame { Frame, points_text }
import ./layers { Layer }
import ./sheet { Job }

pub fn draw(job: Job, layers: [Layer]) -> Html {
  scales = frame_for(job, layers)
  var parts: List<Html> = [scales.draw()]
  for layer in layers {
    for curve in layer.curves {
      points = curve.map(pull => scales.point(pull.km_per_hour, pull.newtons))
      parts.push("<polyline class=\"gear {layer.role.name}\" points=\"{points_text(points)}\"/>\n")
    }
  }

  "{parts}"
}

fn frame_for(job: Job, layers: [Layer]) -> Frame {
  var fastest = 0.0, strongest = 0.0
  for layer in layers {
    // The resistance is in view even if the engine can't match it.
    strongest = max(strongest, layer.setup.resistance(job.hills.last() else 0.0, 10.0))
    for curve in layer.curves {
      for pull in curve {
        fastest = max(fastest, pull.km_per_hour)
        strongest = max(strongest, pull.newtons)
      }
    }
  }

  Frame.covering(job.units, fastest, strongest)
}
