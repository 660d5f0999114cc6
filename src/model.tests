// Draws generated boxes, and compares what the program reads with what a slow model knows was
// drawn.
import ./audit { Audit }
import ./drawings
import ./grid { Grid }
import ./outlines
import ./policy { Verdict }
import ./products

const page_size = 24

type Offset = Int where 0 <= it <= 11
type Name = a | b | c
type Note = blank | x | y

table Style    | corners: [Str; 4]    | horizontal: Str | vertical: Str | crossing: Str {
  pluses       | ["+", "+", "+", "+"] | "-"             | "|"           | "+"
  edges_on_top | ["+", "+", "+", "+"] | "-"             | "|"           | "-"
  sides_on_top | ["+", "+", "+", "+"] | "-"             | "|"           | "|"
  box_drawing  | ["┌", "┐", "└", "┘"] | "─"             | "│"           | "┼"
}

type Shape { name: Name, top: Offset, left: Offset, extra_height: Offset, extra_width: Offset }

fn Shape.bottom(self) -> Int { @top + 2 + @extra_height }

fn Shape.right(self) -> Int { @left + 2 + @extra_width }

type Cell = (Int, Int)

fn Shape.corners(self) -> List<Cell> {
  [(@top, @left), (@top, @right()), (@bottom(), @left), (@bottom(), @right())]
}

fn Shape.edges(self) -> List<Cell> {
  [@top, @bottom()].flat_map(row => List.filled_by(@extra_width + 3, step => (row, @left + step)))
}

fn Shape.sides(self) -> List<Cell> {
  [@left, @right()].flat_map(side => List.filled_by(@extra_height + 3, step => (@top + step, side)))
}

type Page { shapes: List<Shape> = [], ink: Map<Cell, Text> = Map() }

// Leaves out a box that would share a line with an earlier one, or that can't show every name.
fn Page.draw(edit self, shape: Shape, style: Style) {
  var ink = @ink
  for (cells, own, across) in [
    (shape.edges(), style.horizontal, style.vertical),
    (shape.sides(), style.vertical, style.horizontal),
  ] {
    for cell in cells {
      if @ink.get(cell) is some(drawn) and (drawn != across or shape.corners().has(cell)) { return }
      ink[cell] = if @ink.has(cell) { style.crossing } else { own }
    }
  }

  for index, corner in shape.corners() { ink[corner] = style.corners[index] }
  free = shape.edges().filter(cell => not @ink.has(cell) and not shape.corners().has(cell))
  ink[free.first() else return] = shape.name.name
  @ink = ink
  @shapes.push(shape)
}

fn Page.text(self) -> Text {
  var text = ""
  for row in 0..=page_size {
    var line = ""
    for column in 0..=page_size { line.add(@ink.get((row, column)) else " ") }
    text.add("{line.trim_end()}\n")
  }

  text
}

// Floods the page, and returns one cell of each region.
fn Page.region_cells(self) -> List<Cell> {
  var seen = Set.of(@ink.keys()), found = List<Cell>()
  for row in 0..=page_size {
    for column in 0..=page_size {
      if seen.has((row, column)) { continue }
      found.push((row, column))
      var waiting: List<Cell> = [(row, column)]
      while waiting.pop() is some((y, x)) {
        if -1 <= y <= page_size + 1 and -1 <= x <= page_size + 1 and seen.add((y, x)) {
          waiting.extend([(y - 1, x), (y + 1, x), (y, x - 1), (y, x + 1)])
        }
      }
    }
  }

  found
}

// The names of the boxes around a cell, as in "a;c".
fn Page.names_around(self, cell: Cell) -> Text {
  around =
    @shapes.filter(each => each.top < cell.0 < each.bottom() and each.left < cell.1 < each.right())
  Name.all.filter(name => around.any(each => each.name == name)).map(name => name.name).join(";")
}

fn page_of(shapes: [Shape], style: Style) -> Page {
  var page = Page {}
  for shape in shapes { page.draw(shape, style) }
  page
}

test "the boxes that are found are those that were drawn" (shapes: [Shape; 16], style: Style) {
  page = page_of(shapes, style)
  text = page.text()
  found =
    outlines.find_boxes(Grid(text)).map(box => (box.top, box.left, box.bottom, box.right, box.name))
  drawn: List<(Int, Int, Int, Int, Text)> = page.shapes.map(
    each => (Int(each.top), Int(each.left), each.bottom(), each.right(), "{each.name.name}")
  )
  expect found == drawn.sorted()
}

const combinations: List<Text> = ["", "a", "b", "c", "a;b", "a;c", "b;c", "a;b;c"]

test "each combination of traits gets what was typed for it" (
  shapes: [Shape; 6],
  notes: [Note; 7],
  style: Style,
) {
  var page = page_of(shapes, style), typed = List<(Text, Note)>()
  for index, cell in page.region_cells() {
    note = notes[index % notes.size]
    if note is :blank { continue }
    page.ink[cell] = note.name
    typed.push_unique((page.names_around(cell), note))
  }

  drawing = drawings.read(page.text())
  rows = combinations.map(traits => "item,\"{traits}\"\n").join("")
  audit = Audit(drawing.regions, products.read("name,traits\n{rows}", drawing.trait_names).products)
  outcomes =
    (audit.assigned + audit.conflicted + audit.uncovered).sorted_by(each => each.product.line)

  expected = combinations.map(traits => match typed.filter(each => each.0 == traits) {
    [] => Verdict.uncovered
    [(_, only)] => Verdict.assigned(only.name)
    else => Verdict.conflicted
  })

  expect outcomes.map(each => each.verdict) == expected
}

table Slip   | text: Str {
  dropped    | ""
  space      | " "
  plus       | "+"
  dash       | "-"
  bar        | "|"
  corner     | "┌"
  wide       | "易"
  line_break | "\n"
}

fn corners_in(text: Str) -> List<(Int, Int, Int, Int)> {
  outlines.find_boxes(Grid(text)).map(box => (box.top, box.left, box.bottom, box.right))
}

test "a slip in an outline is refused, or leaves the boxes where they were" (
  shapes: [Shape; 6],
  style: Style,
  place: u16,
  slip: Slip,
) {
  var page = page_of(shapes, style)
  intact = page.text()
  cell = page.ink.keys()[place % page.ink.size]
  page.ink[cell] = slip.text
  _ = drawings.read(page.text()) catch _ { return }
  expect corners_in(page.text()) == corners_in(intact)
}
