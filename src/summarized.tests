// Reads parts of a sheet's table, before it's drawn or written out.
import ./layers
import ./sheet
import ./summary
import ./summary_rows { Row, Section }

pub fn sections_of(text: Str) -> List<Section> {
  job = sheet.read(text)
  summary.sections(job, layers.of_job(job))
}

pub fn titles_of(text: Str) -> List<Text> { sections_of(text).map(section => section.title) }

// The rows of every section whose title starts with `title`.
pub fn rows_of(text: Str, title: Str) -> List<Row> {
  sections_of(text)
    .filter(section => section.title.starts_with(title))
    .flat_map(section => section.rows)
}

// Each of those rows as "label | present | proposed".
pub fn lines_of(text: Str, title: Str) -> List<Text> {
  rows_of(text, title).map(row => "{row.label} | {joined_cells(row)}")
}

// Those that have this label, as "present | proposed".
pub fn cells_of(text: Str, title: Str, label: Str) -> List<Text> {
  rows_of(text, title).filter(row => row.label == label).map(joined_cells)
}

fn joined_cells(row: Row) -> Text { row.cells.map(cell => cell.text).join(" | ") }
