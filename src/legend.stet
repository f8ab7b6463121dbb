// A row of the lines and marks that the plot uses, with what each one means.
import markup
import ./frame { Point, left }
import ./layers { Layer }
import ./marks { Mark }
import ./units { Units }

type Legend { parts: List<Html> = [], x: F64 = left }

pub fn draw(units: Units, layers: [Layer]) -> Html {
  var legend = Legend {}
  for layer in layers { legend.add_line("gear {layer.role.name}", layer.role.title) }
  legend.add_line("resistance level", "Resistance")
  if layers.any(layer => layer.advice.any(advice => advice is :shift(_))) {
    legend.add_mark(:shift, "Shift ({units.speed_name})")
  }

  legend.add_mark(:top_speed, "Top speed on level ground")
  if layers.any(layer => layer.advice.any(advice => advice is :warning(_))) {
    legend.add_mark(:warning, "Warning (see below)")
  }

  "{legend.parts}"
}

fn Legend.add_line(edit self, class: Str, meaning: Str) {
  @parts.push("<line class=\"key {class}\" x1=\"{@x}\" x2=\"{@x + 33.0}\"/>\n")
  @add_meaning(33.0, meaning)
}

fn Legend.add_mark(edit self, mark: Mark, meaning: Str) {
  @parts.push(mark.draw("key {mark.class}", Point { x: @x + 8.0, y: 0.0 }))
  @add_meaning(16.0, meaning)
}

fn Legend.add_meaning(edit self, key_width: F64, meaning: Str) {
  @x += key_width + 7.0
  @parts.push("<text class=\"meaning\" x=\"{@x}\" y=\"4.5\">{meaning}</text>\n")
  @x += 6.0 * F64(meaning.char_count()) + 30.0
}
