// Reads a product list: a CSV file with a header, and either a yes-or-no column for each trait or
// one column that lists them.
import csv
import ./headers { Layout, is_name_heading, read_header }
import ./inch_marks { quote_cells }
import ./list_rows { BadList, next_row }
import ./separators { separator_of }
import ./sheets { Format, Sheet }
import ./traits { Membership }

pub data Product {
  line: Int,
  name: Text,
  membership: Membership,
  undrawn_traits: List<Text> = [],  // those it's listed with that the drawing has no box for
  old_instruction: Text = "",       // its cell under `handling instruction`
}

pub data ProductList {
  products: List<Product>,
  unused_columns: List<Text>,
  has_old_instructions: Bool = false,  // whether it has that column, however empty
  sheet: Sheet? = none,
}

// Only keeps the sheet if it's asked to, since a list may have many cells that no rule reads.
pub fn read(text: Str, trait_names: [Text], keeps_sheet: Bool = false) -> ProductList {
  claim if succeeds {
    (result.sheet is not none) == keeps_sheet
      and if result.sheet is some(kept) { kept.rows.size == result.products.size }
  }

  separator = separator_of(text, trait_names)
  quoted = quote_cells(text, separator)
  var reader = csv.reader(quoted, separator)
  layout = read_header(edit reader, trait_names)
  var sheet = Sheet {
    format: Format(quoted, separator, reader),
    headings: reader.row,
    handling: layout.handling,
  }

  // The first column is taken for the name whatever its heading, but may be a trait with no box.
  first = layout.name_columns[0]
  var products = List<Product>(), could_be_trait = not is_name_heading(layout.headings[first])
  while next_row(edit reader) is some(cells) {
    products.push(read_product(layout, cells, reader.line))
    if keeps_sheet { sheet.rows.push(reader.row) }
    could_be_trait = could_be_trait
      and (cells[first].is_empty() or yes_or_no(cells[first].lower_ascii()) is not none)
  }

  names = if could_be_trait and not products.is_empty() {
    layout.name_columns[1..]
  } else {
    layout.name_columns[..]
  }

  ProductList {
    products,
    unused_columns: layout.headings_besides(names),
    has_old_instructions: layout.instruction_column is not none,
    sheet: if keeps_sheet { sheet } else { none },
  }
}

fn read_product(layout: Layout, cells: [Text], line: Int) -> Product {
  if cells.size != layout.headings.size {
    fail BadList { line, message: "expected {layout.headings.size} cells, but found {cells.size}" }
  }

  name =
    layout.name_columns.map(column => cells[column]).filter(cell => not cell.is_empty()).join(" ")
  if name.is_empty() { fail BadList { line, message: "this product has no name" } }

  old_instruction: Text = if layout.instruction_column is some(column) { cells[column] } else { "" }
  match layout.traits {
    :one_each(columns) => {
      membership = columns.map(column => has_trait(layout.headings[column], cells[column], line))
      Product { line, name, membership, old_instruction }
    }
    :one_list(column, drawn) => {
      listed = drawn.listed_in(cells[column], line)
      Product {
        line,
        name,
        membership: drawn.keys.map(key => listed.has(key)),
        undrawn_traits: listed.filter((key, _) => not drawn.keys.has(key)).values(),
        old_instruction,
      }
    }
  }
}

fn has_trait(heading: Str, cell: Str, line: Int) -> Bool {
  yes_or_no(cell.lower_ascii())
    else fail BadList { line, message: "expected yes or no under {heading}, but found \"{cell}\"" }
}

// A blank isn't a no. It may mean that nobody has checked.
table yes_or_no(cell: Str) -> Bool? {
  "yes" or "y" or "true" or "1" => true
  "no" or "n" or "false" or "0" => false
  _                             => none
}
