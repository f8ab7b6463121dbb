// What the summary is made of: sections of rows, with a cell for each setup.
import ./layers { Layer }

pub data Cell { text: Text, style: Style = :plain }
pub type Style = plain | changed | alert
pub data Row { label: Text, cells: List<Cell> }
pub data Section { title: Text, rows: List<Row> }

// A row of plain cells.
pub fn row_of(label: Str, layers: [Layer], explain: fn(Layer) -> Text) -> Row {
  Row { label, cells: layers.map(layer => Cell { text: explain(layer) }) }
}
