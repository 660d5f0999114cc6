// Runs --csv on generated lists with awkward cells, and compares all that it prints with a slow
// model's. Then it runs it again on its own output.
import server/scenarios { CommandResult, run_command, write_file }
import ./test_helpers/command { with_files }

const drawing = """
  +- Wet -----------+  +- Big -+  +- Big -+
  | Dry, then "tag" |  | Lift  |  | Drag  |
  +-----------------+  +-------+  +-------+
  Ship
  """

// `gets` is the product's instruction, and `meaning` is the same for instructions that are.
table Traits | cell: Str  | status: Str  | gets: Str         | meaning: Int | reason: Str {
  plain      | " "        | "assigned"   | "Ship"            | 1            | ""
  wet        | "WET"      | "assigned"   | `Dry, then "tag"` | 2            | ""
  big        | "Big|"     | "conflicted" | ""                | 0            | "Big, but not Wet: its regions contradict each other"
  both       | "Big; Wet" | "uncovered"  | ""                | 0            | "Wet and Big: the drawing has no such region"
}

table OldInstruction | cell: Str               | shown: Str          | meaning: Int {
  empty              | ""                      | "nothing"           | 0
  invisible          | " \u{200b}"             | "nothing"           | 0
  ship               | "Ship"                  | `"Ship"`            | 1
  capitals           | " SH\u{200b}IP "        | "\"SH\u{200b}IP\""  | 1
  wrapped            | "dry,  then\r\n\"tag\"" | `"dry, then "tag""` | 2
  a_word             | "nothing"               | `"nothing"`         | 3
  a_trait            | "Wet"                   | `"Wet"`             | 4
  separators         | "a,b;c|d\te"            | `"a,b;c|d e"`       | 5
}

// With another separator, the last three would make a header of their own.
table Column  | heading: Str {
  sku         | " SKU"
  traits      | "Traits"
  status      | "Handling  status "
  instruction | "HANDLING\ninstruction"
  reason      | "handling rea\u{200b}son"
  size        | `Size "`
  commas      | "a,traits,b,c,d,e,f,g,h,i"
  bars        | "a|traits|b|c|d|e|f|g|h|i"
  semicolons  | "a;traits;b;c;d;e;f;g;h;i"
}

const pieces: List<Text> = [
  "x",
  " ",
  ",",
  ";",
  "\t",
  "|",
  `"`,
  "\n",
  "\r",
  "\r\n",
  "\u{feff}",
  "=é",
]

const separators: List<Text> = [",", ";", "\t", "|"]

type Row {
  traits: Traits,
  before: OldInstruction,
  note: [u8?; 4],
  quotes_all: Bool,
  has_crlf: Bool,
  follows_gap: Bool,
}

type TypedList {
  ranks: [u8; 9],
  has_column: [Bool; 9],
  separator: u8,
  has_mark: Bool,
  has_crlf: Bool,
  rows: [Row?; 6],
}

fn TypedList.between_cells(self) -> Text { separators[@separator % separators.size] }

// The sku comes before the notes, so that it alone names a product.
fn TypedList.columns(self) -> List<Column> {
  var columns = Column.all
    .filter(each => each is :sku | :traits or @has_column[Int(each)])
    .sorted_by(each => @ranks[Int(each)])
  first = columns.find_where(each => each is :sku or is_note(each)) else panic("there's a sku")
  columns.swap(first, columns.find(:sku) else panic("there's a sku"))
  columns
}

fn is_note(column: Column) -> Bool { column is :size | :commas | :bars | :semicolons }

fn Row.typed(self, column: Column) -> Text {
  match column {
    :sku => " P "
    :traits => @traits.cell
    :status => "assigned"
    :instruction => @before.cell
    else => @note.filter_map(pick => pick.map(at => pieces[at % pieces.size])).join("")
  }
}

fn Row.filled(self, column: Column) -> Text {
  match column {
    :status => @traits.status
    :instruction => @traits.gets
    :reason => @traits.reason
    else => @typed(column)
  }
}

fn TypedList.line_of(self, cells: [Text], quotes_all: Bool, has_crlf: Bool) -> Text {
  written = cells.map(cell => {
    needs_quotes = [@between_cells(), `"`, "\r", "\n"].any(each => cell.contains(each))
    if quotes_all or needs_quotes { "\"{cell.replace(`"`, `""`)}\"" } else { cell }
  })

  written.join(@between_cells()) + if has_crlf { "\r\n" } else { "\n" }
}

fn TypedList.mark(self) -> Text {
  if @has_mark { "\u{feff}" } else { "" }
}

// Returns the file, and each product with its line. Quotes make the header's separator plain.
fn TypedList.write(self) -> (Text, List<(Row, Int)>) {
  var text = @mark() + @line_of(@columns().map(each => "{each.heading}"), true, @has_crlf)
  var products = List<(Row, Int)>()
  for row in @rows.filter_map(each => each) {
    if row.follows_gap { text.add(@line_of([" ", ""], false, row.has_crlf)) }
    products.push((row, text.count("\n") + 1))
    text.add(@line_of(@columns().map(each => row.typed(each)), row.quotes_all, row.has_crlf))
  }

  (text, products)
}

fn TypedList.expected_list(self) -> Text {
  missing = [Column.status, :instruction, :reason].filter(each => not @columns().has(each))
  headings = @columns().map(each => "{each.heading}") + missing.map(each => "handling {each.name}")
  lines = @rows.filter_map(each => each).map(row => {
    @line_of((@columns() + missing).map(each => row.filled(each)), false, @has_crlf)
  })

  @mark() + @line_of(headings, false, @has_crlf) + lines.join("")
}

// `changed` is none if the list has no old instructions.
fn TypedList.expected_summary(self, changed: [(Row, Int)]?) -> Text {
  var text = """
    Contradictions
      If a product is Big, but not Wet:
        "Lift" at line 2, column 24
        "Drag" at line 2, column 35

    """
  var groups = Map<(Int, Int), Text>()
  for (row, line) in changed else [] {
    now = if row.traits.gets.is_empty() { "nothing" } else { "\"{row.traits.gets}\"" }
    heading = "  from {row.before.shown} to {now}\n"
    groups.get_or_insert((row.before.meaning, row.traits.meaning), heading)
      .add("    P (line {line})\n")
  }

  if groups.size > 0 { text.add("\nChanged products\n{groups.values().join("")}") }
  ignored = @columns().filter(is_note).map(each => "  {each.heading}\n").join("")
  if ignored != "" {
    text.add("\nColumns that were ignored, since no box has their name\n{ignored}")
  }

  rows = @rows.filter_map(each => each)
  counts = ["assigned", "conflicted", "uncovered"].map(
    status => "{rows.count(row => row.traits.status == status)} {status}"
  )
  text.add("\n{rows.size} product{if rows.size == 1 { "" } else { "s" }}: {counts.join(", ")}")
  if changed is some(products) { text.add(" ({products.size} changed)") }
  text + "\n"
}

test "--csv prints what a model does, and the same again from its own output" (typed: TypedList)
    with scenarios {
  (list, products) = typed.write()
  changed = products.filter(((row, _)) => row.before.meaning != row.traits.meaning)
  stdout = typed.expected_list()
  stderr = typed.expected_summary(if typed.columns().has(:instruction) { changed } else { none })
  with_files(drawing, list, () => {
    expect run_command("--csv d.txt p.csv") == CommandResult { exit_code: 1, stdout, stderr }

    write_file("p.csv", stdout)
    expect run_command("--csv d.txt p.csv")
      == CommandResult { exit_code: 1, stdout, stderr: typed.expected_summary([]) }
  })
}
