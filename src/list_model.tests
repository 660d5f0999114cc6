// Writes generated product lists, and expects to read back what was written.
import csv
import unicode
import ./list_rows { BadList }
import ./products { Product, ProductList }

type Role = names_product | holds_trait | other

// Some headings are parts of others, so that only a whole one can match.
table Column | heading: Str | role: Role {
  sku        | "sku"        | :names_product
  title      | "Title"      | :names_product
  price      | "Price, EUR" | :other
  stocked    | "Cold store" | :other
  cold       | "Cold"       | :holds_trait
  cold_chain | "Cold chain" | :holds_trait
  eea        | "EEA"        | :holds_trait
  large      | "Over 40\""  | :holds_trait
  non_eea    | "Non-EEA"    | :holds_trait
  adults     | "Âge 18+"    | :holds_trait
  traits     | "Traits"     | :holds_trait
}

table Spelling | yes: Str | no: Str {
  words        | "yes"    | "no"
  letters      | "Y"      | "N"
  logical      | "TRUE"   | "False"
  digits       | "1"      | "0"
  padded       | " Yes"   | "no "
}

table Separator | text: Str {
  comma         | ","
  semicolon     | ";"
  tab           | "\t"
  bar           | "|"
}

table Name   | text: Str {
  plain      | "Mug"
  punctuated | "Mug, blue; 12\" | tall"
  two_lines  | "Floor\nmirror"
  like_a_yes | "1"
  inches     | "12\" plate"
  two_sizes  | " 8\" x 10\"\" frame"
  ends_so    | "Ruler 6\""
  starts_so  | " \"Chef\" knife"
}

type Gap = nothing | empty_line | spaces | empty_cells
type HeadingStyle = as_drawn | capitals | spaced_out | wrapped

// `answers` has one for each Column, so a column that isn't a trait looks just like one that is.
type Row { name: Name, answers: [(Bool, Spelling); 11], gap_before: Gap }

type TypedList {
  column_ranks: [u8; 11],
  box_ranks: [u8; 11],
  has_box: [Bool; 11],
  separator: Separator,
  heading_style: HeadingStyle,
  has_crlf: Bool,
  quotes_inch_marks: Bool,
  rows: List<Row>,
}

// Without a box of that name, a column named Traits would be taken to list them.
fn TypedList.columns(self) -> List<Column> {
  Column.all
    .filter(each => each is not :traits or @has_box[Int(each)])
    .sorted_by(each => @column_ranks[Int(each)])
}

// The drawing has some of the traits, in an order of its own.
fn TypedList.drawn(self) -> List<Column> {
  Column.all
    .filter(each => each is :cold_chain or (each.role is :holds_trait and @has_box[Int(each)]))
    .sorted_by(each => @box_ranks[Int(each)])
}

fn TypedList.line_of(self, cells: [Text]) -> Text {
  written = cells.map(cell => {
    needs_quotes = cell.contains(@separator.text)
      or cell.has('\n')
      or cell.trim().starts_with(`"`)
      or (@quotes_inch_marks and cell.has('"'))
    if needs_quotes { "\"{cell.replace(`"`, `""`)}\"" } else { cell }
  })

  written.join(@separator.text) + if @has_crlf { "\r\n" } else { "\n" }
}

fn TypedList.heading(self, column: Column) -> Text {
  match @heading_style {
    :as_drawn => column.heading
    :capitals => unicode.upper(column.heading)
    :spaced_out => column.heading.replace(" ", " \u{a0}")
    :wrapped => column.heading.replace(" ", "\n")
  }
}

fn TypedList.gap(self, gap: Gap) -> Text {
  match gap {
    :nothing => ""
    :empty_line => @line_of([])
    :spaces => @line_of(["  "])
    :empty_cells => @line_of(["", "", ""])
  }
}

fn Row.cell(self, column: Column) -> Text {
  if column is :title { return @name.text }
  (is_yes, spelling) = @answers[Int(column)]
  if is_yes { spelling.yes } else { spelling.no }
}

// Returns the file, and what it says.
fn TypedList.write(self) -> (Text, ProductList) {
  others = @columns().filter(each => not @drawn().has(each))
  shown = others.filter(each => each == others[0] or each.role is :names_product)

  var text = @line_of(@columns().map(each => @heading(each))), written = List<Product>()
  for row in @rows {
    text.add(@gap(row.gap_before))
    written.push(Product {
      line: text.count("\n") + 1,
      name: shown.map(each => "{row.cell(each).trim()}").join(" "),
      membership: @drawn().map(each => row.answers[Int(each)].0),
    })

    text.add(@line_of(@columns().map(each => row.cell(each))))
  }

  // Wherever a column of answers stands, it could be a trait that the drawing lacks.
  unused_columns = others
    .filter(each => not shown.has(each) or (each.role is not :names_product and @rows.size > 0))
    .map(each => @heading(each))
  (text, ProductList { products: written, unused_columns })
}

fn TypedList.read(self, text: Str) -> ProductList {
  products.read(text, @drawn().map(each => "{each.heading}"))
}

fn TypedList.refusal(self, text: Str) -> BadList? {
  _ = @read(text) catch mistake { return mistake }
  none
}

test "each trait is read from its own column, whatever the order" (typed: TypedList) {
  (text, written) = typed.write()
  expect typed.read(text) == written
}

table BadAnswer | text: Str {
  blank         | ""
  unsure        | "yes?"
  unknown       | "n/a"
  number        | "10"
}

test "an answer that's neither yes nor no is refused, with its line and its column" (
  typed: TypedList,
  row: Row,
  place: u8,
  answer: BadAnswer,
) {
  (start, _) = typed.write()
  spoiled = typed.drawn()[place % typed.drawn().size]
  cells =
    typed.columns().map(each => if each == spoiled { "{answer.text}" } else { row.cell(each) })
  expect typed.refusal(start + typed.line_of(cells)) == BadList {
    line: start.count("\n") + 1,
    message: "expected yes or no under {typed.heading(spoiled)}, but found \"{answer.text}\"",
  }
}

// Some names have the separators of a traits column in them, and some begin as others do.
const box_names: List<Text> = ["Books", "Books, rare", "Books, rare; signed", "Cold", "Wet; or dry"]

test "a traits column gives a product just the traits that it lists" (picks: List<u8>) {
  listed = picks.map(pick => box_names[pick % box_names.size])
  cell = listed.join(each(",", ", ", "; ", " | "))
  product = products.read("sku,traits\nA,\"{cell}\"", box_names).products[0]
  expect product.membership == box_names.map(name => listed.has(name))
  expect product.undrawn_traits.is_empty()
}

// Ways to start a cell with a quote, of which only the first two are good CSV.
const quoted_cells: List<Text> = [
  `"Mug, 9"" tall"`,
  "\"Floor\nmirror 6\"",
  `"Big tray`,
  `"`,
  `"Chef" knife`,
  `"Chef"s 8" knife`,
  `"Mug" `,
]

const blanks: List<Text> = ["", " ", "\t", "\u{a0}", "\u{3000} ", "\u{200b}"]

// The strict reader says what's right, of the same list without its inch marks.
test "a cell that starts with a quote, blanks aside, is read or refused as strict CSV" {
  separator = each(Separator.all).text
  cell = each(blanks.filter(blank => blank != separator)) + each(quoted_cells)
  text = "Cold|name\nyes|12” plate\nno|{cell}\nyes|Mug\n".replace("|", separator)
  with_inch_marks = text.replace("”", `"`)

  rows = csv.rows(text, csv.guess_separator(text.lines()[0])) catch e {
    _ = products.read(with_inch_marks, ["Cold"]) catch refusal {
      expect refusal == BadList { line: e.line, message: "{e.kind.message()}" }
      return
    }

    panic("it was accepted")
  }

  expect products.read(with_inch_marks, ["Cold"]).products.map(each => each.name)
    == rows[1..].map(row => row[1].replace("”", `"`))
}
