// The plot's rectangle, and the one pair of scales that everything in it is drawn to.
import markup
import ./axis { Axis }
import ./setup { Speed }
import ./units { Units }

pub const page_width = 1200.0
pub const left = 84.0
pub const right = 1164.0
pub const top = 0.0
pub const bottom = 700.0

// The room that the plot takes, with the labels below it.
pub const height = bottom + 60.0

// A position in pixels, with y going down.
pub data Point { x: F64, y: F64 }

// The axes are in the units that are shown.
pub data Frame { units: Units, speeds: Axis, forces: Axis }

pub fn Frame.covering(units: Units, km_per_hour: F64, newtons: F64) -> Frame {
  Frame {
    units,
    speeds: Axis.covering(units.speed(km_per_hour), 18),
    forces: Axis.covering(units.force(newtons), 14),
  }
}

pub fn Frame.point(self, km_per_hour: F64, newtons: F64) -> Point {
  Point {
    x: left + (right - left) * @units.speed(km_per_hour) / @speeds.end(),
    y: bottom - (bottom - top) * @units.force(newtons) / @forces.end(),
  }
}

// The speed in km/h at the right edge, and the force in newtons at the top.
pub fn Frame.max_speed(self) -> F64 { @speeds.end() / @units.speed(1.0) }
pub fn Frame.max_force(self) -> F64 { @forces.end() / @units.force(1.0) }

// The axis's end is rounded as a speed is, or 140 mph would be just off an axis that ends there.
pub fn Frame.has_speed(self, speed: Speed) -> Bool { F64(speed) <= (@max_speed() * 100.0).round() }

pub fn pixels(length: F64) -> F64 { length.round_to(2) }

// The value of a `points` attribute.
pub fn points_text(points: [Point]) -> Text {
  points.map(point => "{pixels(point.x)},{pixels(point.y)}").join(" ")
}

pub fn Frame.draw(self) -> Html {
  var parts = List<Html>()
  for tick in 0..=@speeds.steps {
    x = pixels(left + (right - left) * F64(tick) / F64(@speeds.steps))
    parts.push("""
      <line class="grid" x1="{x}" y1="{top}" x2="{x}" y2="{bottom}"/>
      <text class="speed-tick" x="{x}" y="{bottom + 20.0}" text-anchor="middle">{@speeds.label(tick)}</text>

      """)
  }

  for tick in 0..=@forces.steps {
    y = pixels(bottom - (bottom - top) * F64(tick) / F64(@forces.steps))
    parts.push("""
      <line class="grid" x1="{left}" y1="{y}" x2="{right}" y2="{y}"/>
      <text class="force-tick" x="{left - 8.0}" y="{y}" dy="4" text-anchor="end">{@forces.label(tick)}</text>

      """)
  }

  """
    {parts}<polyline class="axes" points="{left},{top} {left},{bottom} {right},{bottom}"/>
    <text class="caption" x="{(left + right) / 2.0}" y="{bottom + 44.0}" text-anchor="middle">Road speed ({@units.speed_name})</text>
    <text class="caption" transform="rotate(-90)" x="{-(top + bottom) / 2.0}" y="22" text-anchor="middle">Force at the wheels ({@units.force_name})</text>

    """
}

test "the scales are in the units that are shown" {
  frame = Frame.covering(:us, 156.0, 4200.0)
  expect (frame.speeds.end(), frame.forces.end()) == (100.0, 1000.0)
  expect points_text([frame.point(0.0, 0.0), frame.point(160.9344, 4448.2216)]) == "84,700 1164,0"
}
