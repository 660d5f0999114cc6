// Reads a product list: a CSV file with a header, and either a yes-or-no column for each trait or
// one column that lists them.
import csv
import ./answers { read_answer }
import ./headers { Layout, read_header }
import ./inch_marks { quote_cells }
import ./list_rows { BadList, next_row }
import ./separators { separator_of }
import ./sheets { Format, Sheet }
import ./traits { Membership }
import ./unused_columns { UnusedColumns }

pub data Product {
  line: Int,
  name: Text,
  membership: Membership,
  undrawn_traits: List<Text> = [],  // those it's listed with that the drawing has no box for
  old_instruction: Text = "",       // its cell under `handling instruction`
}

pub data ProductList {
  products: List<Product>,
  unused_columns: List<Text>,
  has_old_instructions: Bool = false,  // whether it has that column, however empty
  sheet: Sheet? = none,
}

// Only keeps the sheet if it's asked to, since a list may have many cells that no rule reads.
pub fn read(text: Str, trait_names: [Text], keeps_sheet: Bool = false) -> ProductList {
  claim if succeeds {
    (result.sheet is not none) == keeps_sheet
      and if result.sheet is some(kept) { kept.rows.size == result.products.size }
  }

  separator = separator_of(text, trait_names)
  quoted = quote_cells(text, separator)
  var reader = csv.reader(quoted, separator)
  layout = read_header(edit reader, trait_names)
  var sheet = Sheet {
    format: Format(quoted, separator, reader),
    headings: reader.row,
    handling: layout.handling,
  }

  var products = List<Product>(), unused = UnusedColumns(layout)
  while next_row(edit reader) is some(cells) {
    products.push(read_product(layout, cells, reader.line))
    unused.look_at_row(cells)
    if keeps_sheet { sheet.rows.push(reader.row) }
  }

  ProductList {
    products,
    unused_columns: unused.headings(),
    has_old_instructions: layout.instruction_column is not none,
    sheet: if keeps_sheet { sheet } else { none },
  }
}

fn read_product(layout: Layout, cells: [Text], line: Int) -> Product {
  if cells.size != layout.headings.size {
    fail BadList { line, message: "expected {layout.headings.size} cells, but found {cells.size}" }
  }

  name =
    layout.name_columns.map(column => cells[column]).filter(cell => not cell.is_empty()).join(" ")
  if name.is_empty() { fail BadList { line, message: "this product has no name" } }

  old_instruction: Text = if layout.instruction_column is some(column) { cells[column] } else { "" }
  match layout.traits {
    :one_each(columns) => {
      membership = columns.map(column => read_answer(layout.headings[column], cells[column], line))
      Product { line, name, membership, old_instruction }
    }
    :one_list(column, drawn) => {
      listed = drawn.listed_in(cells[column], line)
      Product {
        line,
        name,
        membership: drawn.keys.map(key => listed.has(key)),
        undrawn_traits: listed.filter((key, _) => not drawn.keys.has(key)).values(),
        old_instruction,
      }
    }
  }
}
