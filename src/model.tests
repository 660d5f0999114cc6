// Draws generated boxes, and compares what the program reads with what a slow model knows was
// drawn.
import ./audit { Audit }
import ./drawings
import ./grid { Grid }
import ./outlines
import ./pages { Cell, Page, Style }
import ./policy { Verdict }
import ./products
import ./small_boxes { Shape, page_of }

type Note = blank | x | y

// The names of the boxes around a cell, as in "a;c".
fn traits_at(page: Page, cell: Cell) -> Text {
  Set.of(page.names_around(cell)).keys().sorted().join(";")
}

test "the boxes that are found are those that were drawn" (shapes: [Shape; 16], style: Style) {
  page = page_of(shapes, style)
  text = page.text()
  found =
    outlines.find_boxes(Grid(text)).map(box => (box.top, box.left, box.bottom, box.right, box.name))
  drawn = page.outlines.map(each => (each.top, each.left, each.bottom, each.right, each.name))
  expect found == drawn.sorted()
}

const combinations: List<Text> = ["", "a", "b", "c", "a;b", "a;c", "b;c", "a;b;c"]

test "each combination of traits gets what was typed for it" (
  shapes: [Shape; 6],
  notes: [Note; 7],
  style: Style,
) {
  var page = page_of(shapes, style), typed = List<(Text, Note)>()
  for index, cells in page.regions() {
    cell = cells.first_where(each => page.has(each)) else continue
    note = notes[index % notes.size]
    if note is :blank { continue }
    page.ink[cell] = note.name
    typed.push_unique((traits_at(page, cell), note))
  }

  drawing = drawings.read(page.text())
  rows = combinations.map(traits => "item,\"{traits}\"\n").join("")
  audit = Audit(drawing.regions, products.read("name,traits\n{rows}", drawing.trait_names).products)
  outcomes =
    (audit.assigned + audit.conflicted + audit.uncovered).sorted_by(each => each.product.line)

  expected = combinations.map(traits => match typed.filter(each => each.0 == traits) {
    [] => Verdict.uncovered
    [(_, only)] => Verdict.assigned(only.name)
    else => Verdict.conflicted
  })

  expect outcomes.map(each => each.verdict) == expected
}

table Slip   | text: Str {
  dropped    | ""
  space      | " "
  plus       | "+"
  dash       | "-"
  bar        | "|"
  corner     | "┌"
  wide       | "易"
  line_break | "\n"
}

fn corners_in(text: Str) -> List<(Int, Int, Int, Int)> {
  outlines.find_boxes(Grid(text)).map(box => (box.top, box.left, box.bottom, box.right))
}

test "a slip in an outline is refused, or leaves the boxes where they were" (
  shapes: [Shape; 6],
  style: Style,
  place: u16,
  slip: Slip,
) {
  var page = page_of(shapes, style)
  intact = page.text()
  cell = page.ink.keys()[place % page.ink.size]
  page.ink[cell] = slip.text
  _ = drawings.read(page.text()) catch _ { return }
  expect corners_in(page.text()) == corners_in(intact)
}

test "a comment on any line of a box is refused at that line" (
  shapes: [Shape; 6],
  style: Style,
  place: u8,
) {
  page = page_of(shapes, style)
  outline = page.outlines[place % page.outlines.size]
  row = each(outline.top..=outline.bottom)
  var text = ""
  for index, line in page.text().lines() {
    text.add("{if index == row { "#" } else { " " }} {line}\n")
  }

  _ = drawings.read(text) catch mistake {
    expect mistake.problem.name == "hidden_by_comment" and mistake.at.row == row
    return
  }

  panic("it was accepted")
}
