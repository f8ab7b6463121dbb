// Lays out the summary below the plot, with a column for each setup.
import markup
import ./frame { left, right }
import ./layers { Layer }
import ./summary_rows { Row, Section }
import ./wrapping { wrap }

const min_label_width = 150.0
const line_height = 17.0

// An estimate for the widest ordinary text, since the font is the viewer's.
const character_width = 6.2
const heading_character_width = 8.5

pub data Drawing { markup: Html, height: F64 }

pub fn draw(sections: [Section], layers: [Layer]) -> Drawing {
  label_width = label_width_for(sections)
  column_width = (right - left - label_width) / F64(layers.size)
  var parts = List<Html>(), y = 0.0
  for section in sections {
    y += 34.0
    parts.push("<text class=\"heading\" x=\"{left}\" y=\"{y}\">{section.title}</text>\n")
    for column, layer in layers {
      x = left + label_width + column_width * F64(column)
      parts.push(
        "<text class=\"heading {layer.role.name}\" x=\"{x}\" y=\"{y}\">{layer.role.title}</text>\n"
      )
    }

    for row in section.rows {
      drawn = draw_row(row, y, label_width, column_width)
      parts.push(drawn.markup)
      y += drawn.height
    }
  }

  Drawing { markup: "{parts}", height: y }
}

// The columns start far enough in to clear the longest heading.
fn label_width_for(sections: [Section]) -> F64 {
  longest = sections.map(section => section.title.char_count()).max() else 0
  max(min_label_width, heading_character_width * F64(longest) + 10.0)
}

// `above` is the baseline of the text above the row.
fn draw_row(row: Row, above: F64, label_width: F64, column_width: F64) -> Drawing {
  first_line = above + line_height + 7.0
  var parts: List<Html> = [
    "<line class=\"grid\" x1=\"{left}\" y1=\"{above + 7.5}\" x2=\"{right}\" y2=\"{above + 7.5}\"/>\n",
    "<text class=\"row\" x=\"{left}\" y=\"{first_line}\">{row.label}</text>\n",
  ]

  max_characters =
    ((column_width - 10.0) / character_width).to_int(1, 1000) else panic("it's on the page")
  var last_line = first_line
  for column, cell in row.cells {
    x = left + label_width + column_width * F64(column)
    for i, line in wrap(cell.text, max_characters) {
      y = first_line + line_height * F64(i)
      parts.push("<text class=\"cell {cell.style.name}\" x=\"{x}\" y=\"{y}\">{line}</text>\n")
      last_line = max(last_line, y)
    }
  }

  Drawing { markup: "{parts}", height: last_line - above }
}
