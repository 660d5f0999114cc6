// Reads a product list: a CSV file with a header, and either a yes-or-no column for each trait or
// one column that lists them.
import csv
import ./handling { HandlingColumn, is_handling_heading }
import ./inch_marks { quote_cells }
import ./list_rows { BadList, next_row }
import ./sheets { Format, Sheet }
import ./spelling { key_of }
import ./trait_cells { DrawnTraits }
import ./traits { Membership }

pub data Product {
  line: Int,
  name: Text,
  membership: Membership,
  undrawn_traits: List<Text> = [],  // those it's listed with that the drawing has no box for
  old_instruction: Text = "",       // its cell under `handling instruction`
}

pub data ProductList {
  products: List<Product>,
  unused_columns: List<Text>,
  has_old_instructions: Bool = false,  // whether it has that column, however empty
  sheet: Sheet? = none,
}

// Only keeps the sheet if it's asked to, since a list may have many cells that no rule reads.
pub fn read(text: Str, trait_names: [Text], keeps_sheet: Bool = false) -> ProductList {
  claim if succeeds {
    (result.sheet is not none) == keeps_sheet
      and if result.sheet is some(kept) { kept.rows.size == result.products.size }
  }

  separator = separator_of(text, trait_names)
  quoted = quote_cells(text, separator)
  var reader = csv.reader(quoted, separator)
  layout = read_header(edit reader, trait_names)
  var sheet = Sheet {
    format: Format(quoted, separator, reader),
    headings: reader.row,
    handling: layout.handling,
  }

  // The first column is taken for the name whatever its heading, but may be a trait with no box.
  first = layout.name_columns[0]
  var products = List<Product>(), could_be_trait = not is_name_heading(layout.headings[first])
  while next_row(edit reader) is some(cells) {
    products.push(layout.product(cells, reader.line))
    if keeps_sheet { sheet.rows.push(reader.row) }
    could_be_trait = could_be_trait
      and (cells[first].is_empty() or yes_or_no(cells[first].lower_ascii()) is not none)
  }

  names = if could_be_trait and not products.is_empty() {
    layout.name_columns[1..]
  } else {
    layout.name_columns[..]
  }

  ProductList {
    products,
    unused_columns: layout.headings_besides(names),
    has_old_instructions: layout.instruction_column is not none,
    sheet: if keeps_sheet { sheet } else { none },
  }
}

const separators: List<csv.Separator> = [',', ';', '\t', '|']

// One short row can mislead the guess, so the others are tried if it makes no sense of the header.
fn separator_of(text: Str, trait_names: [Text]) -> csv.Separator {
  // The handling columns outweigh the guess. --csv drops the quotes around a heading that has some
  // other separator in it, and its output still has to be read as it was written.
  candidates = ([csv.guess_separator(text)] + separators).sorted_by(
    each => -count_handling_headings(text, each)
  )

  // A quote in the header is only taken for an inch mark if no separator makes it a cell's quote.
  // The last try can't save the list, but gets a misplaced quote named as the mistake.
  candidates.first_where(each => has_header(text, each, trait_names))
    else candidates.first_where(each => has_header(quote_cells(text, each), each, trait_names))
    else candidates.first_where(each => has_header(text.replace(`"`, ""), each, trait_names))
    else candidates[0]
}

fn count_handling_headings(text: Str, separator: csv.Separator) -> Int {
  var reader = csv.reader(text, separator)
  headings = next_row(edit reader) catch _ { return 0 }
  headings?.count(is_handling_heading) else 0
}

fn has_header(text: Str, separator: csv.Separator, trait_names: [Text]) -> Bool {
  var reader = csv.reader(text, separator)
  _ = read_header(edit reader, trait_names) catch _ { return false }
  true
}

fn read_header(edit reader: csv.Reader, trait_names: [Text]) -> Layout {
  headings = next_row(edit reader) else fail BadList { line: 1, message: "there's no header row" }
  layout_of(headings, trait_names, reader.line)
}

// Which columns hold what.
type Layout {
  headings: List<Text>,
  name_columns: List<Int>,
  traits: TraitColumns,
  handling: List<HandlingColumn?>,  // for each column
  instruction_column: Int?,
}

// The columns and the keys are in the order of the drawing's traits.
type TraitColumns = one_each(List<Int>) | one_list(column: Int, DrawnTraits)

fn TraitColumns.has(self, column: Int) -> Bool {
  match self {
    :one_each(columns) => columns.has(column)
    :one_list(only, _) => column == only
  }
}

const name_headings: List<Text> = ["id", "sku", "product", "item", "name", "title"]

fn is_name_heading(heading: Str) -> Bool { name_headings.has(key_of(heading)) }

fn layout_of(headings: [Text], trait_names: [Text], line: Int) -> Layout {
  traits = find_trait_columns(headings, trait_names, line)
  handling = find_handling_columns(headings, traits, line)
  others =
    all_columns(headings).filter(column => not traits.has(column) and handling[column] is none)
  first = others.first() else fail BadList { line, message: "there's no column of product names" }
  name_columns = others.filter(column => column == first or is_name_heading(headings[column]))
  Layout {
    headings,
    name_columns,
    traits,
    handling,
    instruction_column: handling.find(:instruction),
  }
}

// A column that has a box's name is that box's, whatever the name.
fn find_handling_columns(
  headings: [Text],
  traits: TraitColumns,
  line: Int,
) -> List<HandlingColumn?> {
  var handling = List<HandlingColumn?>.filled(headings.size, none)
  for each in HandlingColumn.all {
    if find_column(headings, each.heading, line) is some(column) and not traits.has(column) {
      handling[column] = each
    }
  }

  handling
}

fn find_trait_columns(headings: [Text], trait_names: [Text], line: Int) -> TraitColumns {
  drawn = DrawnTraits(trait_names)
  if not drawn.keys.has("traits") and find_column(headings, "traits", line) is some(column) {
    if trait_names.first_where(name => find_column(headings, name, line) is not none)
        is some(name) {
      fail BadList { line, message: "use either a traits column or a column for {name}, not both" }
    }

    return :one_list(column, drawn)
  }

  :one_each(trait_names.map(name => {
    find_column(headings, name, line)
      else fail BadList { line, message: "there's no column for {name}, and no traits column" }
  }))
}

fn all_columns(headings: [Text]) -> List<Int> { List.filled_by(headings.size, column => column) }

fn find_column(headings: [Text], name: Str, line: Int) -> Int? {
  key = key_of(name)
  matches = all_columns(headings).filter(column => key_of(headings[column]) == key)
  if matches.size > 1 {
    fail BadList { line, message: "more than one column is named {name}" }
  }

  matches.first()
}

// Returns the headings of the columns that hold no trait or handling, and aren't in `name_columns`.
fn Layout.headings_besides(self, name_columns: [Int]) -> List<Text> {
  all_columns(@headings)
    .filter(column => not name_columns.has(column) and not @traits.has(column))
    .filter(column => @handling[column] is none)
    .map(column => if @headings[column].is_empty() {
      "column {column + 1}"
    } else {
      @headings[column]
    })
}

fn Layout.product(self, cells: [Text], line: Int) -> Product {
  if cells.size != @headings.size {
    fail BadList { line, message: "expected {@headings.size} cells, but found {cells.size}" }
  }

  name = @name_columns.map(column => cells[column]).filter(cell => not cell.is_empty()).join(" ")
  if name.is_empty() { fail BadList { line, message: "this product has no name" } }

  old_instruction: Text = if @instruction_column is some(column) { cells[column] } else { "" }
  match @traits {
    :one_each(columns) => {
      membership = columns.map(column => has_trait(@headings[column], cells[column], line))
      Product { line, name, membership, old_instruction }
    }
    :one_list(column, drawn) => {
      listed = drawn.listed_in(cells[column], line)
      Product {
        line,
        name,
        membership: drawn.keys.map(key => listed.has(key)),
        undrawn_traits: listed.filter((key, _) => not drawn.keys.has(key)).values(),
        old_instruction,
      }
    }
  }
}

fn has_trait(heading: Str, cell: Str, line: Int) -> Bool {
  yes_or_no(cell.lower_ascii())
    else fail BadList { line, message: "expected yes or no under {heading}, but found \"{cell}\"" }
}

// A blank isn't a no. It may mean that nobody has checked.
table yes_or_no(cell: Str) -> Bool? {
  "yes" or "y" or "true" or "1" => true
  "no" or "n" or "false" or "0" => false
  _                             => none
}
