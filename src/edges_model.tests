// Rubs out part of an edge among generated boxes. A box is only read if some line still parts its
// inside from its outside, between every two sides.
import ./grid { Grid }
import ./outlines
import ./test_helpers/pages { Cell, Page, Style }
import ./test_helpers/small_boxes { Shape, page_of }

// Edges are on even rows, so each corner has a side next to it, and is found without a dash.
fn page_with_clear_corners(shapes: [Shape], style: Style) -> Page {
  page_of(
    shapes.map(each => Shape {
      ..each,
      top: each.top / 2 * 2,
      extra_height: each.extra_height / 2 * 2,
    }),
    style,
  )
}

fn is_name(ink: Str) -> Bool { ink is "a" | "b" | "c" }

// Returns each stretch of an edge from one side to the next, unless a name is in it.
fn stretches_of(page: Page) -> List<List<Cell>> {
  sides = Set.of(page.outlines.flat_map(outline => outline.sides()))
  edges = page.outlines.flat_map(outline => outline.edges())
  stretches = edges.split_where(cell => sides.has(cell)).filter(cells => cells.size > 0)
  stretches.map(cells => copy cells).filter(cells => not is_name(page.ink.get(cells[0]) else ""))
}

// Whether at most one dash leads from a name to the cell. With a blank there, a crossing on the way
// could be the sign in "Grade A+", which NOTES.md has refused.
fn is_near_name(page: Page, cell: Cell) -> Bool {
  before: List<Text> = List.filled_by(cell.1, column => page.ink.get((cell.0, column)) else " ")
  name = before.find_last_where(is_name) else return false
  not before[name..].has(" ") and before[name..].count(ink => ink == "-") <= 1
}

table Blank | text: Str {
  space     | " "
  no_break  | "\u{a0}"
}

test "an edge is refused just where it's blank for two columns or more between two sides" (
  shapes: [Shape; 6],
  style: Style,
  choice: u8,
  kept: u8?,
  blank: Blank,
) {
  var page = page_with_clear_corners(shapes, style)
  stretches = stretches_of(page)
  if stretches.is_empty() { return }  // Names and crossings fill every edge.
  cells = stretches[choice % stretches.size]
  for index, cell in cells {
    if kept.map(place => place % cells.size) != index { page.ink[cell] = blank.text }
  }

  (row, column) = cells[0]
  is_open = kept is none and cells.size >= 2
  boxes = outlines.find_boxes(Grid(page.text())) catch mistake {
    if not is_open and is_near_name(page, cells[0]) {
      expect mistake.problem.name == "unclear_crossing"
      return
    }

    expect is_open and mistake.problem.name == "blank_edge"
    expect (mistake.at.row, mistake.at.column) == (row, column - 1)
    return
  }

  expect not is_open
  expect boxes.map(box => (box.top, box.left, box.bottom, box.right, box.name))
    == page.outlines.map(box => (box.top, box.left, box.bottom, box.right, box.name)).sorted()
}
