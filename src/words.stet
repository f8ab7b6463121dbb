// The wording that the parts of the chart share.
import unicode

// `position` counts from 0.
pub fn gear_name(position: Size) -> Text {
  number = position + 1
  suffix = match number % 10 {
    _ if 11 <= number % 100 <= 13 => "th"
    1 => "st"
    2 => "nd"
    3 => "rd"
    else => "th"
  }

  "{number}{suffix}"
}

// Names the pair that starts with the gear at `position`.
pub fn pair_name(position: Size) -> Text { "{position + 1}→{position + 2}" }

pub fn grade_name(grade: F64) -> Text {
  if grade == 0.0 { "level ground" } else { "{(grade * 100.0).round_to(2)}% hill" }
}

pub fn grade_label(grade: F64) -> Text { "On {grade_name(grade)}" }

// Breaks text at spaces, and inside any word that's too long for a line.
pub fn wrap(text: Str, max_length: Int) -> List<Text> {
  fill_lines(text.words().list().flat_map(word => pieces_of(word, max_length)), " ", max_length)
}

// A letter keeps its accents and a flag stays whole, unless even that's too long for a line.
fn pieces_of(word: Str, max_length: Int) -> List<Text> {
  if length_of(word) <= max_length { return [word] }

  var parts = List<Text>()
  for shown in unicode.graphemes(word) {
    if length_of(shown) <= max_length {
      parts.push(shown)
    } else {
      parts += shown.char_list().map(c => "{c}")
    }
  }

  fill_lines(parts, "", max_length)
}

fn fill_lines(parts: [Text], separator: Str, max_length: Int) -> List<Text> {
  var lines = List<Text>(), length = 0
  for part in parts {
    length += length_of(separator) + length_of(part)
    if not lines.is_empty() and length <= max_length {
      lines[lines.size - 1].add("{separator}{part}")
    } else {
      lines.push(part)
      length = length_of(part)
    }
  }

  lines
}

// In characters, where a wide one, such as most emoji, counts as two.
fn length_of(text: Str) -> Int { text.char_list().sum(c => max(unicode.char_width(c), 1)) }

expect wrap("a bc d efghi j", 4) == ["a bc", "d", "efgh", "i j"]
expect wrap("車車車 abce\u{301}", 4) == ["車車", "車", "abc", "e\u{301}"]
expect wrap("🚗\u{200d}🚗\u{200d}🚗", 4) == ["🚗\u{200d}", "🚗\u{200d}", "🚗"]

expect [0, 1, 2, 3, 10, 11, 12, 20].map(position => gear_name(position)).join(" ")
  == "1st 2nd 3rd 4th 11th 12th 13th 21st"

expect [0.0, 0.07, 0.125].map(grade_name) == ["level ground", "7% hill", "12.5% hill"]
