// Types notes in the regions of generated boxes, and compares each combination's verdict with what
// a slow model knows was typed for it.
import ./audit { Audit }
import ./drawings
import ./policy { Verdict }
import ./products
import ./test_helpers/pages { Cell, Page, Style }
import ./test_helpers/small_boxes { Shape, page_of }

type Note = blank | x | y

// The names of the boxes around a cell, as in "a;c".
fn traits_at(page: Page, cell: Cell) -> Text {
  Set.of(page.names_around(cell)).keys().sorted().join(";")
}

const combinations: List<Text> = ["", "a", "b", "c", "a;b", "a;c", "b;c", "a;b;c"]

test "each combination of traits gets what was typed for it" (
  shapes: [Shape; 6],
  notes: [Note; 7],
  style: Style,
) {
  var page = page_of(shapes, style), typed = List<(Text, Note)>()
  for index, cells in page.regions() {
    cell = cells.first_where(each => page.has(each)) else continue
    note = notes[index % notes.size]
    if note is :blank { continue }
    page.ink[cell] = note.name
    typed.push_unique((traits_at(page, cell), note))
  }

  drawing = drawings.read(page.text())
  rows = combinations.map(traits => "item,\"{traits}\"\n").join("")
  audit = Audit(drawing.regions, products.read("name,traits\n{rows}", drawing.trait_names).products)
  outcomes =
    (audit.assigned + audit.conflicted + audit.uncovered).sorted_by(each => each.product.line)

  expected = combinations.map(traits => match typed.filter(each => each.0 == traits) {
    [] => Verdict.uncovered
    [(_, only)] => Verdict.assigned(only.name)
    else => Verdict.conflicted
  })

  expect outcomes.map(each => each.verdict) == expected
}
