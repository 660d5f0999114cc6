// Types a # before each line of a generated box, wherever it stands among the others.
import ./drawings
import ./test_helpers/pages { Cell, Outline, Page, Style }
import ./test_helpers/small_boxes { Shape, page_of }

const margin = 7

type Gap = Int where 0 <= it <= 3

// One more box, in the page's top left corner. It's around the others, beside them all, or beside
// only the upper ones, so that some of a box's lines are comments.
table Neighbor | bottom: Int | right: Int {
  around       | 38          | 38
  beside_all   | 38          | 2
  beside_some  | 14          | 2
}

type Layout { shapes: [Shape; 3], style: Style, choice: u8, gaps: [Gap; 5] }

// Returns the page, and the box that's to be set aside, which alone is named z.
fn Layout.draw(self, neighbor: Neighbor) -> (Page, Outline) {
  var page = page_of(@shapes, @style, margin)
  chosen = copy page.outlines[@choice % page.outlines.size]
  for cell in chosen.edges() {
    if page.ink.get(cell) == chosen.name { page.ink[cell] = "z" }
  }

  outline = Outline { name: "n", top: 0, left: 0, bottom: neighbor.bottom, right: neighbor.right }
  expect page.draw(outline, @style)
  page.ink[(0, 1)] = outline.name
  (page, chosen)
}

// For each of the box's lines, the cell for its #, and then those between that and the box.
fn Layout.before_lines(self, box: Outline) -> List<List<Cell>> {
  List.filled_by(box.bottom - box.top + 1, step => {
    width = @gaps[step % @gaps.size] + 1
    List.filled_by(width, index => (box.top + step, box.left - width + index))
  })
}

fn type_hashes(edit page: Page, lines: [List<Cell>]) {
  for cells in lines {
    for index, cell in cells {
      page.ink[cell] = if index == 0 { "#" } else { " " }
    }
  }
}

fn has_room(page: Page, lines: [List<Cell>]) -> Bool {
  lines.all(cells => cells.all(cell => not page.ink.has(cell)))
}

test "a box with a # before each line is never in force, whatever those are typed over" (
  layout: Layout,
  neighbor: Neighbor,
) {
  (blank_page, box) = layout.draw(neighbor)
  var page = blank_page
  type_hashes(edit page, layout.before_lines(box))
  drawing = drawings.read(page.text()) catch _ { return }
  expect not drawing.trait_names.has("z")
}

test "on another box's lines, it's refused at the top #" (layout: Layout) {
  (blank_page, box) = layout.draw(each(Neighbor.around, :beside_all))
  var page = blank_page
  lines = layout.before_lines(box)
  if not has_room(page, lines) { return }
  type_hashes(edit page, lines)
  _ = drawings.read(page.text()) catch mistake {
    expect mistake.problem.name == "set_aside"
      and (mistake.at.row, mistake.at.column) == lines[0][0]
    return
  }

  panic("it was accepted")
}

test "inside another box, it stays in force if any one line has no #" (layout: Layout, place: u8) {
  (blank_page, box) = layout.draw(:around)
  var page = blank_page, lines = layout.before_lines(box)
  _ = lines.remove(place % lines.size)
  if not has_room(page, lines) { return }
  type_hashes(edit page, lines)
  expect drawings.read(page.text()).trait_names.has("z")
}
