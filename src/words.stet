// The wording that the parts of the chart share.
import ./engine { Engine, Revs }
import ./setup { Setup }

// `position` counts from 0.
pub fn gear_name(position: Size) -> Text {
  number = position + 1
  suffix = match number % 10 {
    _ if 11 <= number % 100 <= 13 => "th"
    1 => "st"
    2 => "nd"
    3 => "rd"
    else => "th"
  }

  "{number}{suffix}"
}

// Names the pair that starts with the gear at `position`.
pub fn pair_name(position: Size) -> Text { "{position + 1}→{position + 2}" }

pub fn grade_name(grade: F64) -> Text {
  if grade == 0.0 { "level ground" } else { "{(grade * 100.0).round_to(2)}% hill" }
}

pub fn grade_label(grade: F64) -> Text { "On {grade_name(grade)}" }

pub spec fn limit_words(engine: Engine) -> [u8] {
  last = engine.readings[engine.readings.size - 1]
  if last.rpm < engine.rev_limit { "the last reading" } else { "the rev limit" }
}

pub fn limit_name(car: Setup) -> Str {
  claim result == limit_words(car.engine)

  if car.engine.highest_rpm() == car.engine.rev_limit {
    "the rev limit"
  } else {
    "the last reading"
  }
}

pub fn whole_text(value: F64) -> Text { value.to_fixed(0).with_commas() }

pub fn rpm_text(revs: Revs) -> Text { "{whole_text(revs.rpm())} rpm" }

// `change` has been rounded already, and `size_text` writes it without its sign.
pub fn change_text(change: F64, size_text: fn(F64) -> Text) -> Text {
  if change == 0.0 { return "no change" }
  "{if change > 0.0 { "+" } else { "−" }}{size_text(change.abs())}"
}

expect [0, 1, 2, 3, 10, 11, 12, 20].map(position => gear_name(position)).join(" ")
  == "1st 2nd 3rd 4th 11th 12th 13th 21st"

expect [0.0, 0.07, 0.125].map(grade_name) == ["level ground", "7% hill", "12.5% hill"]

expect [1200.0, -3.0, 0.0].map(change => change_text(change, whole_text))
  == ["+1,200", "−3", "no change"]
