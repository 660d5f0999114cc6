// Runs --ignore on generated lists, and expects what the same lists get without it, once their tags
// have been stripped by hand.
import csv
import shlex
import unicode
import server/scenarios { CommandResult, run_command, write_file }
import ./test_helpers/command { with_drawing }

const drawing = """
  +- Fragile -+  +- Big, heavy -+  +- Big, heavy -+
  | Wrap      |  | Lift         |  | Drag         |
  +-----------+  +--------------+  +--------------+
  Ship
  """

// Some are parts of others, or nearly the same, so that only a whole one can match.
table Tag    | text: Str    | has_box: Bool {
  sale       | "Sale"       | false
  sale_item  | "Sale item"  | false
  new_in     | "New in"     | false
  newin      | "Newin"      | false
  summer     | "Été -20%"   | false
  misspelled | "Fragil"     | false
  fragile    | "Fragile"    | true
  big_heavy  | "Big, heavy" | true
}

type Spelling = as_is | capitals | spaced_out | with_invisible

table Separator | text: Str {
  semicolon     | "; "
  comma         | ","
  bar           | "|"
  blank_piece   | ";\u{200b} |"
}

type Typed { tag: Tag, spelling: Spelling, separator: Separator }

// What's typed in a cell, or after one --ignore.
type Tags = [Typed?; 3]

fn Typed.text(self) -> Text {
  name: Text = match @spelling {
    :as_is => @tag.text
    :capitals => unicode.upper(@tag.text)
    :spaced_out => " {@tag.text.replace(" ", " \u{a0}")} "
    :with_invisible => "\u{2060}{@tag.text}\u{200b}"
  }

  name + @separator.text
}

fn text_of(tags: Tags, without: [Tag] = []) -> Text {
  tags
    .filter_map(each => each)
    .filter(each => not without.has(each.tag))
    .map(each => each.text())
    .join("")
}

type Before = wrap | ship
type Row { traits: Tags, before: Before }

fn list_of(rows: [Row], without: [Tag] = []) -> Text {
  lines = rows.map(row => "P,\"{text_of(row.traits, without)}\",{row.before.name}\n")
  "sku,traits,handling instruction\n{lines.join("")}"
}

// Puts the tags back into the traits column of what --csv printed.
fn with_tags(filled: Str, rows: [Row]) -> List<List<Text>> {
  var cells = csv.rows(filled, ',')
  for index, row in rows { cells[index + 1][1] = text_of(row.traits) }
  cells
}

test "--ignore gives the answers that stripping the tags by hand does" (
  options: [Tags?; 3],
  some_rows: [Row?; 6],
) with scenarios {
  given = options.filter_map(each => each)
  rows = some_rows.filter_map(each => each)
  ignore = given.map(tags => shlex.join(["--ignore", text_of(tags)])).join(" ")
  named = given.flat_map(tags => tags.filter_map(each => each?.tag))
  with_drawing(drawing, () => {
    write_file("tagged.csv", list_of(rows))
    write_file("stripped.csv", list_of(rows, without: named.filter(tag => not tag.has_box)))
    expect run_command("{ignore} d.txt tagged.csv") == run_command("d.txt stripped.csv")

    filled = run_command("--csv {ignore} d.txt tagged.csv")
    by_hand = run_command("--csv d.txt stripped.csv")
    expect filled == CommandResult { ..by_hand, stdout: filled.stdout }
    expect csv.rows(filled.stdout, ',') == with_tags(by_hand.stdout, rows)

    write_file("filled.csv", filled.stdout)
    again = run_command("--csv {ignore} d.txt filled.csv")
    expect again.stdout == filled.stdout and again.stderr.ends_with("(0 changed)\n")
  })
}
