// Splits a job sheet into its sections and their fields, without reading the values.

// A mistake in the sheet. `line` counts from 1, and is none if the mistake is something left out.
pub data Mistake { line: Int?, message: Text }

pub table Key        | label: Str           | is_about_setup: Bool {
  title              | "title"              | false
  hills              | "hills"              | false
  units              | "units"              | false
  cruise             | "cruise"             | false
  speedometer        | "speedometer"        | false
  tachometer         | "tachometer"         | false
  torque             | "torque"             | true
  rev_limit          | "rev limit"          | true
  gears              | "gears"              | true
  final_drive        | "final drive"        | true
  tire               | "tire"               | true
  weight             | "weight"             | true
  drag_coefficient   | "drag coefficient"   | true
  frontal_area       | "frontal area"       | true
  efficiency         | "efficiency"         | true
  rolling_resistance | "rolling resistance" | true
}

pub data Row { line: Int, text: Text }

// Only the torque has rows, which are the lines of readings below it.
pub data Field { key: Key, line: Int, value: Text, rows: List<Row> = [] }

// `heading` is what comes before [present].
pub data Sections { heading: List<Field>, present: List<Field>, proposed: List<Field>? }

pub fn split(sheet: Str) -> Sections {
  var sections: List<List<Field>> = [[]]
  for index, untrimmed in sheet.trim_prefix("\u{feff}").lines() {
    (line, text) = (index + 1, untrimmed.trim())
    if text.is_empty() or text.starts_with("#") { continue }

    if text.starts_with("[") {
      if ["[present]", "[proposed]"].get(sections.size - 1) != text.lower_ascii()[..] {
        fail Mistake { line, message: "the sections are [present] and then [proposed], once each" }
      }

      sections.push([])
    } else {
      is_in_setup = sections.size > 1
      add_line(edit sections[sections.size - 1], is_in_setup, line, text)
    }
  }

  present = sections.get(1)
    else fail Mistake { line: none, message: "there's no [present] section" }
  Sections { heading: sections[0], present, proposed: sections.get(2) }
}

// Whether a line of any file is [present], in any way that `split` takes it. The file may be a
// sheet with mistakes, so a byte order mark can be anywhere, and the bytes that UTF-16 adds are
// ignored.
pub fn is_present_line(line: [u8]) -> Bool {
  // The first test is only for speed. It spares most lines of a large file from being copied.
  line.has('[')
    and line
      .filter(byte => byte is not 0 | 0xfe | 0xff)
      .replace("\u{feff}", "")
      .trim()
      .equals_no_case_ascii("[present]")
}

fn add_line(edit fields: List<Field>, is_in_setup: Bool, line: Int, text: Str) {
  (label, some(value)) = text.cut(':') else {
    if fields.last()?.key != Key.torque {
      fail Mistake { line, message: "expected a name and a value, as in \"weight: 1200 kg\"" }
    }

    fields[fields.size - 1].rows.push(Row { line, text })
    return
  }

  key = key_named(label.trim(), is_in_setup, line)
  if fields.first_where(field => field.key == key) is some(earlier) {
    fail Mistake { line, message: "{key.label} was already given on line {earlier.line}" }
  }

  fields.push(Field { key, line, value: value.trim() })
}

fn key_named(label: Str, is_in_setup: Bool, line: Int) -> Key {
  key = Key.all.first_where(key => key.label.equals_no_case_ascii(label)) else {
    known = Key.all.filter(key => key.is_about_setup == is_in_setup).map(key => key.label)
    fail Mistake { line, message: "\"{label}\" isn't one of: {known.join(", ")}" }
  }

  if key.is_about_setup != is_in_setup {
    side = if key.is_about_setup { "below" } else { "above" }
    fail Mistake { line, message: "{key.label} belongs {side} [present]" }
  }

  key
}
