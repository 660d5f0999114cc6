// Lets a list hold a " in a cell that doesn't start with one, as in 12" plate.
//
// csv.repair nearly does this, but the only blanks that it knows are spaces and tabs. After a
// no-break space, it would take "Mug, blue" for two cells with a quote in each.
import csv
import ./sheets { byte_order_mark }
import ./spacing { looks_blank }

// Puts quotes around each such cell, as csv.Reader expects. Every other cell is left as it is, to
// be read or refused, and the lines keep their numbers.
pub fn quote_cells(text: Str, separator: csv.Separator) -> Text {
  if not text.has('"') { return text }

  var quoted = "", copied = 0
  var start = if text.starts_with(byte_order_mark) { byte_order_mark.size } else { 0 }
  while start < text.size {
    (end, has_inch_mark) = scan_cell(text, start, separator)
    if has_inch_mark {
      quoted.add(text[copied..start])
      quoted.add("\"{text[start..end].replace(`"`, `""`)}\"")
      copied = end
    }

    start = end + 1
  }

  quoted.add(text[copied..])
  quoted
}

// What the quotes in a cell have been so far.
type Quotes = absent | inch_marks | open | closed

// Returns where the cell ends, and whether it has an inch mark.
fn scan_cell(text: Str, start: Int, separator: csv.Separator) -> (Int, Bool) {
  var quotes = Quotes.absent
  for at in start..text.size {
    if text[at] == '"' {
      quotes = match quotes {
        :absent => if looks_blank(text[start..at]) { :open } else { :inch_marks }
        :inch_marks => :inch_marks
        :open => :closed
        :closed => :open
      }
    } else if quotes is not :open and (text[at] == separator or text[at] is '\r' | '\n') {
      return (at, quotes is :inch_marks)
    }
  }

  (text.size, quotes is :inch_marks)
}
