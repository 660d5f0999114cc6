// Rubs out part of an edge among generated boxes. A box is only read if some line still parts its
// inside from its outside, between every two sides.
import ./grid { Grid }
import ./outlines
import ./pages { Cell, Page, Style }
import ./small_boxes { Shape, page_of }

// Edges are on even rows, so each corner has a side next to it, and is found without a dash.
fn page_with_clear_corners(shapes: [Shape], style: Style) -> Page {
  page_of(
    shapes.map(each => Shape {
      ..each,
      top: each.top / 2 * 2,
      extra_height: each.extra_height / 2 * 2,
    }),
    style,
  )
}

// Returns each stretch of an edge from one side to the next, unless a name is in or beside it.
fn stretches_of(page: Page) -> List<List<Cell>> {
  sides = Set.of(page.outlines.flat_map(outline => outline.sides()))
  edges = page.outlines.flat_map(outline => outline.edges())
  stretches = edges.split_where(cell => sides.has(cell)).filter(cells => cells.size > 0)
  stretches.map(cells => copy cells).filter(cells => {
    (row, column) = cells[0]
    [column - 2, column].all(near => page.ink.get((row, near)) is not some("a" | "b" | "c"))
  })
}

table Blank | text: Str {
  space     | " "
  no_break  | "\u{a0}"
}

test "an edge is refused just where it's blank for two columns or more between two sides" (
  shapes: [Shape; 6],
  style: Style,
  choice: u8,
  kept: u8?,
  blank: Blank,
) {
  var page = page_with_clear_corners(shapes, style)
  stretches = stretches_of(page)
  cells = stretches[choice % stretches.size]
  for index, cell in cells {
    if kept.map(place => place % cells.size) != index { page.ink[cell] = blank.text }
  }

  (row, column) = cells[0]
  is_open = kept is none and cells.size >= 2
  boxes = outlines.find_boxes(Grid(page.text())) catch mistake {
    expect is_open and mistake.problem.name == "blank_edge"
    expect (mistake.at.row, mistake.at.column) == (row, column - 1)
    return
  }

  expect not is_open
  expect boxes.map(box => (box.top, box.left, box.bottom, box.right, box.name))
    == page.outlines.map(box => (box.top, box.left, box.bottom, box.right, box.name)).sorted()
}
