// Reads the rows of a product list as cells, for its header and its products alike.
import csv
import unicode

pub data BadList { line: Int, message: Text }

// Trims the cells, and passes over the empty rows that spreadsheets leave.
pub fn next_row(edit reader: csv.Reader) -> List<Text>? {
  loop {
    has_row = reader.next() catch e { fail BadList { line: e.line, message: "{e.kind.message()}" } }
    if not has_row { return none }
    cells: List<Text> = reader.row.map(cell => copy unicode.trim(cell))
    if cells.any(cell => not cell.is_empty()) { return cells }
  }
}
