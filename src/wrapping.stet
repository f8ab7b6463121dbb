// Breaks the title and the table's cells into lines.
import unicode

// Breaks text at spaces, and inside any word that's too long for a line.
pub fn wrap(text: Str, max_length: Int) -> List<Text> {
  fill_lines(text.words().list().flat_map(word => pieces_of(word, max_length)), " ", max_length)
}

// A letter keeps its accents and a flag stays whole, unless even that's too long for a line.
fn pieces_of(word: Str, max_length: Int) -> List<Text> {
  if length_of(word) <= max_length { return [word] }

  var parts = List<Text>()
  for shown in unicode.graphemes(word) {
    if length_of(shown) <= max_length {
      parts.push(shown)
    } else {
      parts += shown.char_list().map(c => "{c}")
    }
  }

  fill_lines(parts, "", max_length)
}

fn fill_lines(parts: [Text], separator: Str, max_length: Int) -> List<Text> {
  var lines = List<Text>(), length = 0
  for part in parts {
    length += length_of(separator) + length_of(part)
    if not lines.is_empty() and length <= max_length {
      lines[lines.size - 1].add("{separator}{part}")
    } else {
      lines.push(part)
      length = length_of(part)
    }
  }

  lines
}

// In characters, where a wide one, such as most emoji, counts as two.
fn length_of(text: Str) -> Int { text.char_list().sum(c => max(unicode.char_width(c), 1)) }

expect wrap("a bc d efghi j", 4) == ["a bc", "d", "efgh", "i j"]
expect wrap("車車車 abce\u{301}", 4) == ["車車", "車", "abc", "e\u{301}"]
expect wrap("🚗\u{200d}🚗\u{200d}🚗", 4) == ["🚗\u{200d}", "🚗\u{200d}", "🚗"]
