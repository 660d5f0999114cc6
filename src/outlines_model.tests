// Draws generated boxes, whole or damaged, and compares the outlines that the program finds with
// those that a slow model knows were drawn.
import ./drawings
import ./grid { Grid }
import ./outlines
import ./test_helpers/pages { Style }
import ./test_helpers/small_boxes { Shape, page_of }

test "the boxes that are found are those that were drawn" (shapes: [Shape; 16], style: Style) {
  page = page_of(shapes, style)
  text = page.text()
  found =
    outlines.find_boxes(Grid(text)).map(box => (box.top, box.left, box.bottom, box.right, box.name))
  drawn = page.outlines.map(each => (each.top, each.left, each.bottom, each.right, each.name))
  expect found == drawn.sorted()
}

table Slip   | text: Str {
  dropped    | ""
  space      | " "
  plus       | "+"
  dash       | "-"
  bar        | "|"
  corner     | "┌"
  wide       | "易"
  line_break | "\n"
}

fn corners_in(text: Str) -> List<(Int, Int, Int, Int)> {
  outlines.find_boxes(Grid(text)).map(box => (box.top, box.left, box.bottom, box.right))
}

test "a slip in an outline is refused, or leaves the boxes where they were" (
  shapes: [Shape; 6],
  style: Style,
  place: u16,
  slip: Slip,
) {
  var page = page_of(shapes, style)
  intact = page.text()
  cell = page.ink.keys()[place % page.ink.size]
  page.ink[cell] = slip.text
  _ = drawings.read(page.text()) catch _ { return }
  expect corners_in(page.text()) == corners_in(intact)
}

test "a comment on any line of a box is refused at that line" (
  shapes: [Shape; 6],
  style: Style,
  place: u8,
) {
  page = page_of(shapes, style)
  outline = page.outlines[place % page.outlines.size]
  row = each(outline.top..=outline.bottom)
  var text = ""
  for index, line in page.text().lines() {
    text.add("{if index == row { "#" } else { " " }} {line}\n")
  }

  _ = drawings.read(text) catch mistake {
    expect mistake.problem.name == "hidden_by_comment" and mistake.at.row == row
    return
  }

  panic("it was accepted")
}
