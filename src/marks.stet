// The symbols that are put on the curves. Each outline is relative to its center.
import markup
import ./frame { Point, pixels }

pub table Mark | class: Str  | outline: Str {
  shift        | "shift"     | "m -5 0 a 5 5 0 1 0 10 0 a 5 5 0 1 0 -10 0 z"
  top_speed    | "top-speed" | "m 0 -8 l 7 8 l -7 8 l -7 -8 z"
  warning      | "warning"   | "m 0 -8 l 7.5 13 h -15 z"
}

pub fn Mark.draw(self, class: Str, center: Point) -> Html {
  "<path class=\"mark {class}\" d=\"M {pixels(center.x)} {pixels(center.y)} {@outline}\"/>\n"
}
