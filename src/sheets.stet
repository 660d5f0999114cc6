// A product list as it was typed, to be written back.
import csv
import ./handling { Handling, HandlingColumn }

pub const byte_order_mark = "\u{feff}"

pub data Format { separator: csv.Separator, has_byte_order_mark: Bool, line_ending: csv.LineEnding }

// There's a row for each product. The headings and the cells have their surrounding blanks.
pub data Sheet {
  format: Format,
  headings: List<Text>,
  handling: List<HandlingColumn?>,  // for each column
  rows: List<List<Text>> = [],
}

// `header` must have just read the header of `text`.
pub fn Format.new(text: Str, separator: csv.Separator, header: csv.Reader) -> Format {
  last_line = header.line + header.row.sum(heading => heading.count("\n"))
  ending = text.split('\n').get(last_line - 1) else panic("the header is in the text")
  Format {
    separator,
    has_byte_order_mark: text.starts_with(byte_order_mark),
    line_ending: if ending.ends_with("\r") { :crlf } else { :lf },
  }
}

// Refills the handling columns where they stand, and adds the missing ones at the right.
pub fn Sheet.filled(self, handlings: [Handling]) -> Sheet {
  require handlings.size == @rows.size

  // No heading is changed or moved, and all three handling columns are there.
  claim result.format == @format and result.headings[..@headings.size] == @headings
  claim result.handling[..@handling.size] == @handling
  claim every column: HandlingColumn { result.handling.has(column) }

  // Each row keeps its place and its own cells, and has nothing left of its old handling.
  claim result.rows.size == @rows.size and every row in 0..@rows.size {
    result.rows[row].size == result.handling.size and every at in 0..result.handling.size {
      match result.handling[at] {
        some(:status) => result.rows[row][at] == handlings[row].status
        some(:instruction) => result.rows[row][at] == handlings[row].instruction
        some(:reason) => result.rows[row][at] == handlings[row].reason
        none => result.rows[row][at] == @rows[row][at]
      }
    }
  }

  missing = HandlingColumn.all.filter(column => not @handling.has(column))
  handling = @handling + missing.map(column => some(column))
  Sheet {
    format: @format,
    headings: @headings + missing.map(column => "{column.heading}"),
    handling,
    rows: List.filled_by(@rows.size, row => filled_row(@rows[row], handling, handlings[row])),
  }
}

fn filled_row(cells: [Text], columns: [HandlingColumn?], handling: Handling) -> List<Text> {
  List.filled_by(columns.size, at => {
    if columns[at] is some(column) { copy handling.cell(column) } else { cells[at] }
  })
}

pub fn Sheet.text(self) -> Text {
  var text: Text = if @format.has_byte_order_mark { byte_order_mark } else { "" }
  @format.add_row(edit text, @headings)
  for row in @rows { @format.add_row(edit text, row) }
  text
}

// csv.Writer nearly does this, but it also quotes a cell that starts with a byte-order mark.
fn Format.add_row(self, edit text: Text, cells: [Text]) {
  for column, cell in cells {
    if column > 0 { text.push(@separator) }
    if cell.bytes.any(byte => byte == @separator or byte is '"' | '\r' | '\n') {
      text.add("\"{cell.replace(`"`, `""`)}\"")
    } else {
      text.add(cell)
    }
  }

  text.add(@line_ending.text())
}
