// The units in which the chart is labeled. Each method converts from the metric unit.
import ./quantities { kilometers_per_mile, newtons_per_pound }

pub table Units | speed_name: Str | force_name: Str {
  metric        | "km/h"          | "N"
  us            | "mph"           | "lbf"
}

pub fn Units.speed(self, km_per_hour: F64) -> F64 {
  match self {
    :metric => km_per_hour
    :us => km_per_hour / kilometers_per_mile
  }
}

pub fn Units.force(self, newtons: F64) -> F64 {
  match self {
    :metric => newtons
    :us => newtons / newtons_per_pound
  }
}

// The speed as it's printed.
pub fn Units.shown_speed(self, km_per_hour: F64) -> F64 {
  (@speed(km_per_hour) * 10.0).round() / 10.0
}

pub fn Units.speed_text(self, km_per_hour: F64) -> Text {
  "{@shown_speed(km_per_hour).to_fixed(1)} {@speed_name}"
}

expect Units.metric.speed_text(100.0) == "100.0 km/h"
expect Units.us.speed_text(100.0) == "62.1 mph"
expect Units.us.force(1000.0).to_fixed(1) == "224.8"
