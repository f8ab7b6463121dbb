// The wording that the parts of the chart share.

// `position` counts from 0.
pub fn gear_name(position: Size) -> Text {
  number = position + 1
  suffix = match number % 10 {
    _ if 11 <= number % 100 <= 13 => "th"
    1 => "st"
    2 => "nd"
    3 => "rd"
    else => "th"
  }

  "{number}{suffix}"
}

// Names the pair that starts with the gear at `position`.
pub fn pair_name(position: Size) -> Text { "{position + 1}→{position + 2}" }

pub fn grade_name(grade: F64) -> Text {
  if grade == 0.0 { "level ground" } else { "{(grade * 100.0).round_to(2)}% hill" }
}

pub fn grade_label(grade: F64) -> Text { "On {grade_name(grade)}" }

// Breaks text at spaces. A word that's longer than a line gets a line to itself.
pub fn wrap(text: Str, max_characters: Int) -> List<Text> {
  var lines = List<Text>()
  for word in text.words() {
    if lines.last() is some(line) and line.char_count() + 1 + word.char_count() <= max_characters {
      lines[lines.size - 1].add(" {word}")
    } else {
      lines.push(word)
    }
  }

  lines
}

expect wrap("a bc d efghi j", 4) == ["a bc", "d", "efghi", "j"]

expect [0, 1, 2, 3, 10, 11, 12, 20].map(position => gear_name(position)).join(" ")
  == "1st 2nd 3rd 4th 11th 12th 13th 21st"

expect [0.0, 0.07, 0.125].map(grade_name) == ["level ground", "7% hill", "12.5% hill"]
