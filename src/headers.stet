// Works out from a product list's header which columns hold what.
import csv
import ./handling { HandlingColumn }
import ./list_rows { BadList, next_row }
import ./spelling { name_key }
import ./trait_cells { DrawnTraits }

// The name columns are the first that holds no trait or handling, whatever its heading, and any
// later ones that have a name heading.
pub data Layout {
  headings: List<Text>,
  name_columns: List<Int>,
  traits: TraitColumns,
  handling: List<HandlingColumn?>,  // for each column
  instruction_column: Int?,         // found in `handling` once, to save searching it for every row
}

// The columns and the keys are in the order of the drawing's traits.
pub type TraitColumns = one_each(List<Int>) | one_list(column: Int, DrawnTraits)

fn TraitColumns.has(self, column: Int) -> Bool {
  match self {
    :one_each(columns) => columns.has(column)
    :one_list(only, _) => column == only
  }
}

const name_headings: List<Text> = ["id", "sku", "product", "item", "name", "title"]

pub fn is_name_heading(heading: Str) -> Bool { name_headings.has(name_key(heading)) }

pub fn read_header(edit reader: csv.Reader, trait_names: [Text]) -> Layout {
  headings = next_row(edit reader) else fail BadList { line: 1, message: "there's no header row" }
  layout_of(headings, trait_names, reader.line)
}

fn layout_of(headings: [Text], trait_names: [Text], line: Int) -> Layout {
  traits = find_trait_columns(headings, trait_names, line)
  handling = find_handling_columns(headings, traits, line)
  others =
    all_columns(headings).filter(column => not traits.has(column) and handling[column] is none)
  first = others.first() else fail BadList { line, message: "there's no column of product names" }
  name_columns = others.filter(column => column == first or is_name_heading(headings[column]))
  Layout {
    headings,
    name_columns,
    traits,
    handling,
    instruction_column: handling.find(:instruction),
  }
}

// A column that has a box's name is that box's, whatever the name.
fn find_handling_columns(
  headings: [Text],
  traits: TraitColumns,
  line: Int,
) -> List<HandlingColumn?> {
  var handling = List<HandlingColumn?>.filled(headings.size, none)
  for each in HandlingColumn.all {
    if find_column(headings, each.heading, line) is some(column) and not traits.has(column) {
      handling[column] = each
    }
  }

  handling
}

fn find_trait_columns(headings: [Text], trait_names: [Text], line: Int) -> TraitColumns {
  drawn = DrawnTraits(trait_names)
  if not drawn.keys.has("traits") and find_column(headings, "traits", line) is some(column) {
    if trait_names.first_where(name => find_column(headings, name, line) is not none)
        is some(name) {
      fail BadList { line, message: "use either a traits column or a column for {name}, not both" }
    }

    return :one_list(column, drawn)
  }

  :one_each(trait_names.map(name => {
    find_column(headings, name, line)
      else fail BadList { line, message: "there's no column for {name}, and no traits column" }
  }))
}

fn all_columns(headings: [Text]) -> List<Int> { List.filled_by(headings.size, column => column) }

fn find_column(headings: [Text], name: Str, line: Int) -> Int? {
  key = name_key(name)
  matches = all_columns(headings).filter(column => name_key(headings[column]) == key)
  if matches.size > 1 {
    fail BadList { line, message: "more than one column is named {name}" }
  }

  matches.first()
}

// Returns the headings of the columns that hold no trait or handling, and aren't in `name_columns`.
pub fn Layout.headings_besides(self, name_columns: [Int]) -> List<Text> {
  all_columns(@headings)
    .filter(column => not name_columns.has(column) and not @traits.has(column))
    .filter(column => @handling[column] is none)
    .map(column => if @headings[column].is_empty() {
      "column {column + 1}"
    } else {
      @headings[column]
    })
}
