// Writes the chart's table as plain text, to be pasted into a quote.
import printf
import ./layers { Layer }
import ./sheet { Job }
import ./summary

pub fn write(job: Job, layers: [Layer]) -> Text {
  var text = "{printf.replace_control_chars(job.title.replace("\t", " "))}\n"
  for section in summary.sections(job, layers) {
    text.add("\n{section.title}\n")
    for row in section.rows {
      text.add("{row.label}\n")
      for column, cell in row.cells {
        // A tire is shown as it was entered, and the chart has one space between its words.
        text.add("  {layers[column].role.title}: {cell.text.words().list().join(" ")}\n")
      }
    }
  }

  text
}
